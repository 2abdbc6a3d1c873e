// These tests run the real main, and the real C, on a simulated machine.
import server/scenarios { CommandResult, run_command, start_command }

const morning: Str = embed "../examples/morning.txt"
const morning_summary: Str = embed "../test/morning.summary"

// Checks the part of the report that comes before the closing tables.
fn expect_report(journal: Str, expected: Str) {
  scenarios.run(main, autostart: false, files: [("journal", journal)], () => {
    ran = run_command("journal")
    expect ran.exit_code == 0 and ran.stderr == ""
    expect ran.stdout.cut_text("\n\nAt the end\n").0 == expected
  })
}

test "differing bundles are reported, and a routine withdrawal isn't" with scenarios {
  expect_report(
    """
      2027-01-04 08:00 refill 5x100 50x200 50x500
      2027-01-04 09:00 withdraw 500
      2027-01-04 09:05 withdraw 600
      """,
    """
      2027-01-04 09:05 withdraw 600: bundles differ
        old  presented 1x500 1x100; left 48x500 50x200 4x100
        new  presented 3x200; left 49x500 47x200 5x100
      """,
  )
}

test "each kind of refusal is reported" with scenarios {
  expect_report(
    """
      2027-01-04 08:00 refill 50x200 50x500
      2027-01-04 09:00 withdraw 300
      2027-01-04 09:05 withdraw 600
      2027-01-04 09:10 misfeed 200 skew
      2027-01-04 09:10 misfeed 200 skew at 2
      2027-01-04 09:10 misfeed 200 double at 3
      2027-01-04 09:15 withdraw 700
      """,
    """
      2027-01-04 09:00 withdraw 300
        old  refused, no combination exists; left 50x500 50x200
        new  refused, no combination exists; left 50x500 50x200

      2027-01-04 09:05 withdraw 600
        old  refused, though it had 3x200; left 50x500 50x200
        new  presented 3x200; left 50x500 47x200

      2027-01-04 09:15 withdraw 700
        old  refused, too many misfeeds; rejected 3x500 4x200; left 47x500 46x200
        new  presented 1x500 1x200; rejected 4x200; left 49x500 42x200
      """,
  )
}

test "uncollected cash, misfeeds and running out are reported when the cores agree" with scenarios {
  expect_report(
    """
      2027-01-04 08:00 refill 4x50
      2027-01-04 09:00 withdraw 50 uncollected
      2027-01-04 09:01 misfeed 50 skew
      2027-01-04 09:02 withdraw 50
      2027-01-04 09:03 withdraw 50
      """,
    """
      2027-01-04 09:00 withdraw 50 uncollected
        old  presented 1x50; left 3x50
        new  presented 1x50; left 3x50

      2027-01-04 09:02 withdraw 50
        old  presented 1x50; rejected 1x50; left 1x50
        new  presented 1x50; rejected 1x50; left 1x50

      2027-01-04 09:03 withdraw 50
        old  presented 1x50; ran out of 50s; left nothing
        new  presented 1x50; ran out of 50s; left nothing
      """,
  )
}

test "the example's cassette counts and totals" with scenarios {
  scenarios.run(main, autostart: false, files: [("journal", morning)], () => {
    expect run_command("--summary journal") == CommandResult { stdout: morning_summary }
  })
}

test "an empty cassette keeps the moment that it ran out until it's swapped" with scenarios {
  journal = """
    2027-01-04 08:00 refill 1x50 1x100
    2027-01-04 09:00 withdraw 150
    2027-01-04 12:00 refill 2x100
    2027-01-04 12:00 refill 0x200
    """
  with_tool(() => {
    sections = run_command("--summary", input: journal).stdout.split_text("\n\n").list()
    expect sections.size == 3  // The second refill has nothing to report.
    expect sections[1] == """
      At the end
      note  core  loaded  paid  rejected  uncollected  left  ran out
        50  old        0     0         0            0     0  2027-01-04 09:00
        50  new        0     0         0            0     0  2027-01-04 09:00
       100  old        2     0         0            0     2  -
       100  new        2     0         0            0     2  -
      """
  })
}

test "the totals count each kind of refusal" with scenarios {
  journal = """
    2027-01-04 08:00 refill 9x200 9x500
    2027-01-04 09:00 withdraw 300
    2027-01-04 09:10 misfeed 200 skew
    2027-01-04 09:10 misfeed 200 skew at 2
    2027-01-04 09:10 misfeed 200 skew at 3
    2027-01-04 09:15 withdraw 200
    """
  with_tool(() => {
    expect run_command("--summary", input: journal).stdout.contains("""
      bundles presented                   0    1
      refused, no combination exists      1    1
      refused, though it had the notes    0    0
      refused, too many misfeeds          1    0
      """)
  })
}

fn with_tool(scene: fn()) {
  files = [("journal", "2027-01-04 09:00 withdraw 50\n")]
  scenarios.run(main, autostart: false, files: files.map(x => (x.0, x.1.bytes)), scene)
}

test "a mistake is reported by its line, with no report" with scenarios {
  with_tool(() => {
    expect run_command("", input: "2027-01-04 09:00 withdraw 50\n\n2027-01-04 09:01 refill 5x30")
      == CommandResult {
        exit_code: 1,
        stderr: "which-notes: line 3: a note is 20, 50, 100, 200, 500 or 1000 pesos\n",
      }
  })
}

test "a missing journal, a wrong option and --help" with scenarios {
  with_tool(() => {
    expect run_command("x")
      == CommandResult { exit_code: 2, stderr: "which-notes: \"x\": no such file or folder\n" }
    expect run_command("--fast").exit_code == 2
    expect run_command("--help").stdout.contains("usage")
  })
}

test "a reader that goes away ends the tool with 141" with scenarios {
  with_tool(() => {
    process = start_command("journal")
    process.close_output()
    expect process.wait_for_exit(1m) == 141
  })
}
