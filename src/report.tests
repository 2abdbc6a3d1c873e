// Which withdrawals the report describes, and in what words.
import server/scenarios
import ./command { expect_report_before }

test "differing bundles are reported, and a routine withdrawal isn't" with scenarios {
  expect_report_before(
    :last_counts,
    """
      2027-01-04 08:00 refill 5x100 50x200 50x500
      2027-01-04 09:00 withdraw 500
      2027-01-04 09:05 withdraw 600
      """,
    """
      2027-01-04 09:05 withdraw 600: bundles differ
        old  presented 1x500 1x100; left 48x500 50x200 4x100
        new  presented 3x200; left 49x500 47x200 5x100
      """,
  )
}

test "each kind of refusal is reported" with scenarios {
  expect_report_before(
    :last_counts,
    """
      2027-01-04 08:00 refill 50x200 50x500
      2027-01-04 09:00 withdraw 300
      2027-01-04 09:05 withdraw 600
      2027-01-04 09:10 misfeed 200 skew
      2027-01-04 09:10 misfeed 200 skew at 2
      2027-01-04 09:10 misfeed 200 double at 3
      2027-01-04 09:15 withdraw 700
      """,
    """
      2027-01-04 09:00 withdraw 300
        old  refused, no combination exists; left 50x500 50x200
        new  refused, no combination exists; left 50x500 50x200

      2027-01-04 09:05 withdraw 600
        old  refused, though it had 3x200; left 50x500 50x200
        new  presented 3x200; left 50x500 47x200

      2027-01-04 09:15 withdraw 700
        old  refused, too many misfeeds; rejected 3x500 4x200; left 47x500 46x200
        new  presented 1x500 1x200; rejected 4x200; left 49x500 42x200
      """,
  )
}

test "uncollected cash, misfeeds and running out are reported when the cores agree" with scenarios {
  expect_report_before(
    :last_counts,
    """
      2027-01-04 08:00 refill 4x50
      2027-01-04 09:00 withdraw 50 uncollected
      2027-01-04 09:01 misfeed 50 skew
      2027-01-04 09:02 withdraw 50
      2027-01-04 09:03 withdraw 50
      """,
    """
      2027-01-04 09:00 withdraw 50 uncollected
        old  presented 1x50; left 3x50
        new  presented 1x50; left 3x50

      2027-01-04 09:02 withdraw 50
        old  presented 1x50; rejected 1x50; left 1x50
        new  presented 1x50; rejected 1x50; left 1x50

      2027-01-04 09:03 withdraw 50
        old  presented 1x50; ran out of 50s; left nothing
        new  presented 1x50; ran out of 50s; left nothing
      """,
  )
}
