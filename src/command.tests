// Helpers for the tests that run the real main, and the real C, on a simulated machine.
import server/scenarios { CommandResult, run_command }
import ./main

// Journals that the tests of several modules use.
pub const morning: Str = embed "../examples/morning.txt"
pub const only_100s: Str = "2027-01-04 08:00 refill 0x20 10x100\n2027-01-04 09:00 withdraw 100\n"

pub const fifty_1000s: Str = """
  2027-01-04 08:00 refill 7x20 5000x1000
  2027-01-04 09:00 withdraw 40000
  2027-01-04 10:00 withdraw 10000
  """

// Runs a scene in which the file named "journal" holds `journal`.
pub fn with_journal_file(journal: Str, scene: fn()) {
  scenarios.run(main.main, autostart: false, files: [("journal", journal)], scene)
}

pub fn with_tool(scene: fn()) { scenarios.run(main.main, autostart: false, scene) }

// Checks all that the tool prints for a journal on its standard input.
pub fn expect_output(args: Str, journal: Str, expected: Str) {
  with_tool(() => {
    expect run_command(args, input: journal) == CommandResult { stdout: "{expected}\n" }
  })
}

pub fn expect_failure(args: Str, journal: Str, exit_code: u8, message: Str) {
  with_tool(() => {
    expect run_command(args, input: journal)
      == CommandResult { exit_code, stderr: "which-notes: {message}\n" }
  })
}

// The two tables that end every report.
pub table ClosingTable | heading: Str {
  last_counts          | "At the end\n"
  totals               | "Withdrawals: "
}

// Checks all of the report that comes before `closing`.
pub fn expect_report_before(closing: ClosingTable, journal: Str, expected: Str) {
  with_journal_file(journal, () => {
    ran = run_command("journal")
    expect ran.exit_code == 0 and ran.stderr == ""
    expect ran.stdout.cut_text("\n\n{closing.heading}").0 == expected
  })
}

// What `--advise` prints when both cores get the same advice.
pub fn for_both_cores(advised: Str) -> Text { "old  {advised}\nnew  {advised}" }
