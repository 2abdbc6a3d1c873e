// Advice on generated journals, against a model and against what `--load` then shows. The fixed
// cases are in advice.tests.
import server/scenarios { CommandResult, run_command }
import ./advice { Advice }
import ./command { with_tool }
import ./drawn_journals { HeavyJournal, journal_of }
import ./journal { Entry }
import ./loads { Load }
import ./model { faces }
import ./model_advice { model_advice }
import ./shadow { Core }
import ./trial { try_load }

// Each strap of a reserve takes another replay, so the largest are left to the fixed cases.
type SmallReserve = Int where 1 <= it < 40
type LargeReserve = Int where 40 <= it <= 250

fn expect_model_advice(args: Str, reserve: Int, entries: [Entry]) {
  expected = model_advice(entries, reserve)
  with_tool(() => {
    expect run_command(args, input: journal_of(entries)) == CommandResult { stdout: expected }
  })
}

test "the advice agrees with a model's" (drawn: HeavyJournal) with scenarios {
  expect_model_advice("--advise", 40, drawn.entries())
}

test "the advice for a small reserve agrees with a model's" (
  drawn: HeavyJournal,
  reserve: SmallReserve,
) with scenarios {
  expect_model_advice("--advise --reserve {reserve}", reserve, drawn.entries())
}

test "the advice for a large reserve agrees with a model's" (
  drawn: HeavyJournal,
  reserve: LargeReserve,
) with scenarios {
  expect_model_advice("--advise --reserve {reserve}", reserve, drawn.entries())
}

fn advised_list(advised: Str, core: Str) -> Text {
  (advised.cut_text("{core}  load ").1 else panic("no load was found")).cut(':').0
}

fn filled_up(list: Str) -> Text {
  list.split(',').map(item => "9999x{item.cut('x').1 else ""}").join(",")
}

// One core's refusals for lack of notes, in a summary.
fn refusals_for_notes(summary: Str, core: Str) -> List<Text> {
  var counts = List<Text>()
  for line in summary.lines() {
    if not line.starts_with("refused") or line.contains("misfeeds") { continue }
    words = line.words().list()
    counts.push(words[words.size - if core == "old" { 2 } else { 1 }])
  }

  counts
}

test "an advised load that's pasted after --load lasts, and full cassettes would pay nobody else" (
  drawn: HeavyJournal,
  is_old: Bool,
) with scenarios {
  journal = journal_of(drawn.entries())
  core = if is_old { "old" } else { "new" }
  with_tool(() => {
    advised = run_command("--advise", input: journal).stdout
    list = advised_list(advised, core)
    ran = run_command("--summary --load {list}", input: journal)
    expect ran.exit_code == 0

    // A cassette is at its lowest before a refill or at the end, which is when it's in a table.
    for line in ran.stdout.lines() {
      [_, label, loaded, _, _, _, left, ran_out, ..] = line.words().list() else continue
      if label != core { continue }
      expect ran_out == "-" and (loaded == "0" or left.to_int() is some(count) and count >= 40)
    }

    with_full = run_command("--summary --load {filled_up(list)}", input: journal).stdout
    expect refusals_for_notes(ran.stdout, core).size == 2
    expect refusals_for_notes(ran.stdout, core) == refusals_for_notes(with_full, core)
  })
}

test "an advised load keeps the chosen reserve after --load, and pays as many as full cassettes" (
  drawn: HeavyJournal,
  small: SmallReserve?,
  large: LargeReserve,
) with scenarios {
  reserve: Int = small else large
  journal = journal_of(drawn.entries())
  with_tool(() => {
    advised = run_command("--advise --reserve {reserve}", input: journal).stdout
    for core in ["old", "new"] {
      list = advised_list(advised, core)
      summary = run_command("--summary --load {list}", input: journal).stdout
      for line in summary.lines() {
        [_, label, loaded, _, _, _, left, ran_out, ..] = line.words().list() else continue
        if label != core { continue }
        expect ran_out == "-"
          and (loaded == "0" or left.to_int() is some(count) and count >= reserve)
      }

      with_full = run_command("--summary --load {filled_up(list)}", input: journal).stdout
      expect bundles_presented(summary, core) >= bundles_presented(with_full, core)
    }
  })
}

fn bundles_presented(summary: Str, core: Str) -> Int {
  counts =
    (summary.cut_text("bundles presented").1 else panic("there are no totals")).words().list()
  counts[if core == "old" { 0 } else { 1 }].to_int() else panic("a total is a number")
}

// What one core's loaded cassettes have left, by note, in each table of `report`.
fn counts_left(report: Str, core: Core) -> List<(Text, Int)> {
  var counts = List<(Text, Int)>()
  for line in report.lines() {
    [note, label, loaded, _, _, _, left, _, ..] = line.words().list() else continue
    if label == core.label and loaded.to_int() is some(count) and count > 0 {
      counts.push(("{note}s", left.to_int() else panic("a count is a number")))
    }
  }

  counts
}

// The words are the same for any load that's turned down, and 9900 notes take too long to use up.
test "what's said of a load that's turned down is what --load shows" (
  drawn: HeavyJournal,
  reserve: SmallReserve,
) with scenarios {
  core = each(Core.all)

  // Every note is loaded once, so that `--load` can list them all.
  entries = drawn.entries(earlier: [:refill([1; 6]), :refill([0; 6])])
  load: Load = [100; 6]
  trial = try_load(:on_paper, core, load, entries, reserve)
  said = Advice { load, reserve, trial }.describe(core).cut_text("no load found: ").1 else return
  when = said.trim().last_bytes(16)
  with_tool(() => {
    args = "--load {faces.map(face => "100x{face}").join(",")}"
    match said.words().list() {
      [note, "fall", "below", ..] => {
        so_far = journal_of(entries.filter(entry => entry.when <= when))
        report = run_command("--summary {args}", input: so_far).stdout
        fallen = counts_left(report, core).filter(((_, left)) => left < reserve)
        expect fallen.first() is some((smallest, _)) and smallest == note
      }
      ["too", "few", note, ..] => {
        report = run_command(args, input: journal_of(entries)).stdout
        expect counts_left(report, core).all(((_, left)) => left >= reserve)
        description = (report.cut_text("{when} withdraw").1 else "").cut_text("\n\n").0
        account = (description.cut_text("{core.label}  ").1 else "").cut('\n').0
        expect account.starts_with("refused")
        left = (account.cut_text("; left ").1 else "").words().list()
        expect left.any(item => {
          (count, face) = item.cut('x')
          "{face else ""}s" == note and count.to_int() is some(notes) and notes < 40
        })
      }
      else => panic("no reason was given")
    }
  })
}
