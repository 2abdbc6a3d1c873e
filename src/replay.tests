// Whole reports, from the first description to the totals.
import server/scenarios { CommandResult, run_command }
import ./command { expect_output, with_tool }
import ./drawn_journals { Few, LightStep, journal_of, light_entries }
import ./model_report { model_report }

test "three misfeeds cost the old core its customer and three stacks" with scenarios {
  expect_output(
    "",
    """
      2027-01-04 08:00 refill 9x100 9x500
      2027-01-04 08:01 misfeed 100 skew
      2027-01-04 08:02 misfeed 100 skew at 2
      2027-01-04 08:03 misfeed 100 double at 3
      2027-01-04 08:04 withdraw 600
      """,
    """
      2027-01-04 08:04 withdraw 600
        old  refused, too many misfeeds; rejected 3x500 4x100; left 6x500 5x100
        new  presented 1x500 1x100; rejected 4x100; left 8x500 4x100

      At the end
      note  core  loaded  paid  rejected  uncollected  left  ran out
       100  old        9     0         4            0     5  -
       100  new        9     1         4            0     4  -
       500  old        9     0         3            0     6  -
       500  new        9     1         0            0     8  -

      Withdrawals: 1, of which 0 had differing bundles
                                        old  new
      bundles presented                   0    1
      refused, no combination exists      0    0
      refused, though it had the notes    0    0
      refused, too many misfeeds          1    0
      small notes used                    4    5
      notes rejected                      7    4
      notes uncollected                   0    0
      """,
  )
}

test "one misfeed may cost the new core a customer whom the old one pays" with scenarios {
  expect_output(
    "",
    """
      2027-01-04 08:00 refill 3x50 1x100 1x200
      2027-01-04 08:01 misfeed 50 double at 2
      2027-01-04 08:02 withdraw 300
      """,
    """
      2027-01-04 08:02 withdraw 300
        old  presented 1x200 1x100; ran out of 200s; ran out of 100s; left 3x50
        new  refused, no combination exists; rejected 1x200 3x50; ran out of 200s; ran out of 50s; left 1x100

      At the end
      note  core  loaded  paid  rejected  uncollected  left  ran out
        50  old        3     0         0            0     3  -
        50  new        3     0         3            0     0  2027-01-04 08:02
       100  old        1     1         0            0     0  2027-01-04 08:02
       100  new        1     0         0            0     1  -
       200  old        1     1         0            0     0  2027-01-04 08:02
       200  new        1     0         1            0     0  2027-01-04 08:02

      Withdrawals: 1, of which 0 had differing bundles
                                        old  new
      bundles presented                   1    0
      refused, no combination exists      0    1
      refused, though it had the notes    0    0
      refused, too many misfeeds          0    0
      small notes used                    1    3
      notes rejected                      0    4
      notes uncollected                   0    0
      """,
  )
}

test "a later flaw replaces an earlier one, and no flaw reaches past the last note" with scenarios {
  expect_output(
    "",
    """
      2027-01-04 08:00 refill 3x200
      2027-01-04 08:01 misfeed 200 double
      2027-01-04 08:02 misfeed 200 skew
      2027-01-04 08:03 misfeed 200 double at 3
      2027-01-04 08:04 misfeed 200 skew at 4
      2027-01-04 08:05 withdraw 200
      2027-01-04 08:06 withdraw 200
      """,
    """
      2027-01-04 08:05 withdraw 200
        old  presented 1x200; rejected 1x200; left 1x200
        new  presented 1x200; rejected 1x200; left 1x200

      2027-01-04 08:06 withdraw 200
        old  refused, no combination exists; rejected 1x200; ran out of 200s; left nothing
        new  refused, no combination exists; rejected 1x200; ran out of 200s; left nothing

      At the end
      note  core  loaded  paid  rejected  uncollected  left  ran out
       200  old        3     1         2            0     0  2027-01-04 08:06
       200  new        3     1         2            0     0  2027-01-04 08:06

      Withdrawals: 2, of which 0 had differing bundles
                                        old  new
      bundles presented                   1    1
      refused, no combination exists      1    1
      refused, though it had the notes    0    0
      refused, too many misfeeds          0    0
      small notes used                    0    0
      notes rejected                      2    2
      notes uncollected                   0    0
      """,
  )
}

test "the whole report agrees with a model's" (
  opening: [Few; 6],
  steps: List<LightStep>,
  is_summary: Bool,
) with scenarios {
  entries = light_entries(opening, steps)
  with_tool(() => {
    ran = run_command(if is_summary { "--summary" } else { "" }, input: journal_of(entries))
    expect ran == CommandResult { stdout: model_report(entries, is_summary) }
  })
}
