// The command's options and exit codes. What it prints is tested beside the module that decides it.
import server/scenarios { CommandResult, run_command, start_command }
import ./command { expect_failure, fifty_1000s, only_100s, with_journal_file, with_tool }

test "a missing journal, a wrong option and --help" with scenarios {
  with_tool(() => {
    expect run_command("x")
      == CommandResult { exit_code: 2, stderr: "which-notes: \"x\": no such file or folder\n" }
    expect run_command("--fast").exit_code == 2
    expect run_command("--help").stdout.contains("usage")
  })
}

test "a reader that goes away ends the tool with 141" with scenarios {
  with_journal_file("2027-01-04 09:00 withdraw 50\n", () => {
    process = start_command("journal")
    process.close_output()
    expect process.wait_for_exit(1m) == 141
  })
}

test "a malformed load is reported before the journal is read" with scenarios {
  (list, message) = each(
    ("", "expected cassettes as COUNTxNOTE, such as 2000x500"),
    ("10000x100", "a cassette holds 0 to 9999 notes"),
    ("5x30", "a note is 20, 50, 100, 200, 500 or 1000 pesos"),
    ("5x100,6x100", "there's only one cassette for each note"),
  )
  expect_failure("--load={list}", each(only_100s, "nonsense"), 2, "--load: {message}")
}

test "--advise goes with neither --load nor --summary" with scenarios {
  args = each("--advise --load 50x100", "--summary --advise")
  expect_failure(args, only_100s, 2, "--advise can't go with --load or --summary (see --help)")
}

test "a wrong --reserve is reported before the journal is read" with scenarios {
  (args, message) = each(
    ("--advise --reserve 0", "must be 1 to 9900"),
    ("--advise --reserve -40", "must be 1 to 9900"),
    ("--advise --reserve 9901", "must be 1 to 9900"),
    ("--advise --reserve 99999999999999999999", "is out of range"),
    ("--advise --reserve 40.5", "has to be an integer"),
    ("--advise --reserve=", "has to be an integer"),
    ("--advise --reserve", "needs a value after it: N"),
    ("--advise --reserve 50 --reserve 50", "was given twice"),
    ("--reserve 40", "needs --advise"),
    ("--summary --reserve 50", "needs --advise"),
    ("--load 100x20 --reserve 50", "needs --advise"),
  )
  expect_failure(args, each(fifty_1000s, "nonsense"), 2, "--reserve {message} (see --help)")
}

test "a flag may still be given twice" with scenarios {
  flag = each("--advise", "--summary")
  with_tool(() => {
    expect run_command("{flag} {flag}", input: fifty_1000s) == run_command(flag, input: fifty_1000s)
  })
}

test "--help describes --reserve" with scenarios {
  with_tool(() => {
    expect run_command("--help").stdout.contains(
      "--reserve N  with --advise, keep this many notes in each cassette, in place of 40 (1 to 9900)\n"
    )
  })
}
