// The tables of cassette counts and totals.
import server/scenarios { CommandResult, run_command }
import ./command { morning, with_journal_file, with_tool }

const morning_summary: Str = embed "../test/morning.summary"

test "the example's cassette counts and totals" with scenarios {
  with_journal_file(morning, () => {
    expect run_command("--summary journal") == CommandResult { stdout: morning_summary }
  })
}

test "an empty cassette keeps the moment that it ran out until it's swapped" with scenarios {
  journal = """
    2027-01-04 08:00 refill 1x50 1x100
    2027-01-04 09:00 withdraw 150
    2027-01-04 12:00 refill 2x100
    2027-01-04 12:00 refill 0x200
    """
  with_tool(() => {
    sections = run_command("--summary", input: journal).stdout.split_text("\n\n").list()
    expect sections.size == 3  // The second refill has nothing to report.
    expect sections[1] == """
      At the end
      note  core  loaded  paid  rejected  uncollected  left  ran out
        50  old        0     0         0            0     0  2027-01-04 09:00
        50  new        0     0         0            0     0  2027-01-04 09:00
       100  old        2     0         0            0     2  -
       100  new        2     0         0            0     2  -
      """
  })
}

test "the totals count each kind of refusal" with scenarios {
  journal = """
    2027-01-04 08:00 refill 9x200 9x500
    2027-01-04 09:00 withdraw 300
    2027-01-04 09:10 misfeed 200 skew
    2027-01-04 09:10 misfeed 200 skew at 2
    2027-01-04 09:10 misfeed 200 skew at 3
    2027-01-04 09:15 withdraw 200
    """
  with_tool(() => {
    expect run_command("--summary", input: journal).stdout.contains("""
      bundles presented                   0    1
      refused, no combination exists      1    1
      refused, though it had the notes    0    0
      refused, too many misfeeds          1    0
      """)
  })
}
