// which-notes [--summary] [JOURNAL]
//
// Exits with 1 for a mistake in the journal, 2 for a wrong option or a journal that can't be read,
// and 3 if output was lost. Differences between the cores are expected, so they exit with 0.
must terminate

import cli
import io
import ./journal { Entry, Journal, Problem }
import ./report
import ./shadow { Shadow }
import ./tally { Tally }

// Replays a cash machine's journal on the old C core and on the new one, and reports how they
// differ.
data Options {
  journal: cli.File?,  // the events, one to a line. Without it, standard input is read
  summary: Bool,       // print only the cassette counts and the totals
}

Options is cli.Cli { journal as "JOURNAL" }

fn replay(entries: [Entry], is_summary: Bool, print: fn([u8]) fails io.Error) {
  var machines = Shadow.new(), tally = Tally.new()
  for entry in entries {
    match entry.event {
      :refill(refill) => {
        if tally.has_served_since_refill {
          print("Before the refill at {entry.when}\n{tally.cassette_table(machines)}\n")
        }

        machines.refill(refill)
        tally.add_refill(refill)
      }
      :misfeed(slot, position, misfeed) => machines.flaw(slot, position, misfeed)
      :withdraw(withdrawal) => {
        served = machines.withdraw(withdrawal)
        tally.add_withdrawal(entry.when, served)
        if is_summary { continue }
        if report.describe_withdrawal(entry.when, withdrawal, served) is some(text) { print(text) }
      }
    }
  }

  print("At the end\n{tally.cassette_table(machines)}\n{tally.totals()}")
}

fn main() -> u8 {
  options = cli.read<Options>("which-notes") catch e { return cli.report(e) }

  // All of it is read first, so that a mistake can't leave half a report.
  var events = Journal.new(), line_number = 0
  io.reader_or_stdin(options.journal?.path()).each_line(line => {
    line_number += 1
    events.add_line(line)
  }) catch e {
    return match e {
      Problem(problem) => io.report(1, "which-notes: line {line_number}: {problem.message}")
      io.Error(reason) => io.report(2, "which-notes: {reason}")
    }
  }

  io.with_stdout(print => replay(events.entries, options.summary, print)) catch e {
    return io.report(3, "which-notes: the report is incomplete: {e}")
  }

  0
}
