// which-notes [--summary] [--load LIST] [JOURNAL]
// which-notes --advise [--reserve N] [JOURNAL]
//
// Exits with 1 for a mistake in the journal, 2 for a wrong option or a journal that can't be read,
// and 3 if output was lost. Differences between the cores are expected, so they exit with 0.
must terminate

import cli
import io
import ./advice
import ./journal { Entry, Journal, Problem }
import ./loads { Load }
import ./notes { pesos }
import ./report
import ./shadow { Shadow }
import ./tally { Tally }
import ./trial { Reserve, default_reserve }

// Replays a cash machine's journal on the old C core and on the new one, and reports how they
// differ.
data Options {
  journal: cli.File?,  // the events, one to a line. Without it, standard input is read
  summary: Bool,       // print only the cassette counts and the totals
  load: List<Text>,    // replay as if the refills had said these counts, such as 200x50,300x100
  advise: Bool,        // print only a load for each core that would have lasted
  reserve: Reserve?,   // with --advise, keep this many notes in each cassette, in place of 40
}
  where not advise or (load.is_empty() and not summary),
    "--advise can't go with --load or --summary",
    advise or reserve is none, "--reserve needs --advise"

Options is cli.Cli {
  journal as "JOURNAL", load as "--load LIST", reserve as "--reserve N"
}

fn replay(entries: [Entry], is_summary: Bool, print: fn([u8]) fails io.Error) {
  // The machines get every entry once, in order, and nothing else.
  claim before Shadow.refill(_, refill) { entries.get(events_played())?.event == :refill(refill) }
  claim before Shadow.flaw(_, slot, position, misfeed) {
    entries.get(events_played())?.event == :misfeed(slot, position, misfeed)
  }

  claim before Shadow.withdraw(_, withdrawal) {
    entries.get(events_played())?.event == :withdraw(withdrawal)
  }

  claim if succeeds { events_played() == entries.size }

  // Each withdrawal is counted and described once, as it was served, under its own time.
  claim before Tally.add_withdrawal(_, when, served) {
    Tally.add_withdrawal.calls.size == Shadow.withdraw.calls.size - 1
      and last Shadow.withdraw returned served
      and entries.get(events_played() - 1) is some(entry)
      and when == entry.when
  }

  claim before report.describe_withdrawal(when, withdrawal, served) {
    report.describe_withdrawal.calls.size == Shadow.withdraw.calls.size - 1
      and last Shadow.withdraw returned served
      and entries.get(events_played() - 1) is some(entry)
      and when == entry.when
      and entry.event == :withdraw(withdrawal)
  }

  claim if succeeds {
    Tally.add_withdrawal.calls.size == Shadow.withdraw.calls.size
      and report.describe_withdrawal.calls.size
        == if is_summary { 0 } else { Shadow.withdraw.calls.size }
  }

  // Neither the machines nor the tally start again, and the tally hears of just the real refills.
  claim Shadow.new.calls.size == 1 and Tally.new.calls.size == 1
  claim before Tally.add_refill(_, refill) {
    entries.get(events_played() - 1)?.event == :refill(refill)
  }

  var machines = Shadow.new(), tally = Tally.new()
  for at, entry in entries {
    invariant events_played() == at and tally.marks_empty_cassettes(machines)
    invariant Tally.add_withdrawal.calls.size == Shadow.withdraw.calls.size
    invariant report.describe_withdrawal.calls.size
      == if is_summary { 0 } else { Shadow.withdraw.calls.size }

    match entry.event {
      :refill(refill) => {
        if tally.has_served_since_refill {
          print("Before the refill at {entry.when}\n{tally.cassette_table(machines)}\n")
        }

        machines.refill(refill)
        tally.add_refill(refill)
      }
      :misfeed(slot, position, misfeed) => machines.flaw(slot, position, misfeed)
      :withdraw(withdrawal) => {
        served = machines.withdraw(withdrawal)
        tally.add_withdrawal(entry.when, served)
        if is_summary { continue }
        if report.describe_withdrawal(entry.when, withdrawal, served) is some(text) { print(text) }
      }
    }
  }

  print("At the end\n{tally.cassette_table(machines)}\n{tally.totals()}")
}

// How many events the machines have been given so far.
spec fn events_played() -> Int {
  Shadow.refill.calls.size + Shadow.flaw.calls.size + Shadow.withdraw.calls.size
}

fn print_advice(entries: [Entry], reserve: Reserve) -> u8 {
  first = advice.first_load(entries)
    else return io.report(2, "which-notes: --advise: the journal loads no notes")
  older = advice.advise(:older, first, entries, reserve).describe(:older)
  newer = advice.advise(:newer, first, entries, reserve).describe(:newer)
  io.with_stdout(print => print(older + newer)) catch e {
    return io.report(3, "which-notes: the advice is incomplete: {e}")
  }

  0
}

fn main() -> u8 {
  options = cli.read<Options>("which-notes", reject_repeats: true) catch e { return cli.report(e) }
  var load: Load? = none
  if not options.load.is_empty() {
    load = loads.parse(options.load.join(",")) catch problem {
      return io.report(2, "which-notes: --load: {problem.message}")
    }
  }

  // All of it is read first, so that a mistake can't leave half a report.
  var events = Journal.new(), line_number = 0
  io.reader_or_stdin(options.journal?.path()).each_line(line => {
    line_number += 1
    events.add_line(line)
  }) catch e {
    return match e {
      Problem(problem) => io.report(1, "which-notes: line {line_number}: {problem.message}")
      io.Error(reason) => io.report(2, "which-notes: {reason}")
    }
  }

  var entries = events.into_entries()
  if options.advise {
    return print_advice(entries, options.reserve else default_reserve)
  }

  if load is some(counts) {
    if loads.first_never_loaded(counts, entries) is some(slot) {
      return io.report(2, "which-notes: --load: the journal never loads {pesos[slot]}s")
    }

    loads.edit_refills(edit entries, counts)
  }

  io.with_stdout(print => replay(entries, options.summary, print)) catch e {
    return io.report(3, "which-notes: the report is incomplete: {e}")
  }

  0
}
