// which-notes [--summary] [--load LIST] [JOURNAL]
// which-notes --advise [--reserve N] [JOURNAL]
//
// Exits with 1 for a mistake in the journal, 2 for a wrong option or a journal that can't be read,
// and 3 if output was lost. Differences between the cores are expected, so they exit with 0.
must terminate

import cli
import io
import ./advice
import ./journal { Entry, Journal, Problem }
import ./loads { Load }
import ./notes { pesos }
import ./replay { replay }
import ./trial { Reserve, default_reserve }

// Replays a cash machine's journal on the old C core and on the new one, and reports how they
// differ.
data Options {
  journal: cli.File?,  // the events, one to a line. Without it, standard input is read
  summary: Bool,       // print only the cassette counts and the totals
  load: List<Text>,    // replay as if the refills had said these counts, such as 200x50,300x100
  advise: Bool,        // print only a load for each core that would have lasted
  reserve: Reserve?,   // with --advise, keep this many notes in each cassette, in place of 40
}
  where not advise or (load.is_empty() and not summary),
    "--advise can't go with --load or --summary",
    advise or reserve is none, "--reserve needs --advise"

Options is cli.Cli {
  journal as "JOURNAL", load as "--load LIST", reserve as "--reserve N"
}

fn print_advice(entries: [Entry], reserve: Reserve) -> u8 {
  first = advice.first_load(entries)
    else return io.report(2, "which-notes: --advise: the journal loads no notes")
  older = advice.advise(:older, first, entries, reserve).describe(:older)
  newer = advice.advise(:newer, first, entries, reserve).describe(:newer)
  io.with_stdout(print => print(older + newer)) catch e {
    return io.report(3, "which-notes: the advice is incomplete: {e}")
  }

  0
}

fn main() -> u8 {
  options = cli.read<Options>("which-notes", reject_repeats: true) catch e { return cli.report(e) }
  var load: Load? = none
  if not options.load.is_empty() {
    load = loads.parse(options.load.join(",")) catch problem {
      return io.report(2, "which-notes: --load: {problem.message}")
    }
  }

  // All of it is read first, so that a mistake can't leave half a report.
  var events = Journal.new(), line_number = 0
  io.reader_or_stdin(options.journal?.path()).each_line(line => {
    line_number += 1
    events.add_line(line)
  }) catch e {
    return match e {
      Problem(problem) => io.report(1, "which-notes: line {line_number}: {problem.message}")
      io.Error(reason) => io.report(2, "which-notes: {reason}")
    }
  }

  var entries = events.into_entries()
  if options.advise {
    return print_advice(entries, options.reserve else default_reserve)
  }

  if load is some(counts) {
    if loads.first_never_loaded(counts, entries) is some(slot) {
      return io.report(2, "which-notes: --load: the journal never loads {pesos[slot]}s")
    }

    loads.edit_refills(edit entries, counts)
  }

  io.with_stdout(print => replay(entries, options.summary, print)) catch e {
    return io.report(3, "which-notes: the report is incomplete: {e}")
  }

  0
}
