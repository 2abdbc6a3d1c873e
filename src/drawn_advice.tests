// Advice on generated journals, against a model and against what `--load` then shows. The fixed
// cases are in advice.tests.
import server/scenarios { CommandResult, run_command }
import ./advice { Advice }
import ./command { with_tool }
import ./drawn_journals { HeavySteps, ask, heavy_entries, journal_of, swap_one }
import ./journal { Entry, Event }
import ./loads { Load }
import ./model { faces }
import ./model_advice { model_advice }
import ./notes { Slot }
import ./printed_tables { Tables, read_tables }
import ./service { Core }
import ./trial { try_load }
import ./works { Works }

// Each strap of a reserve takes another replay, so the largest are left to the fixed cases.
type SmallReserve = Int where 1 <= it < 40
type LargeReserve = Int where 40 <= it <= 250

fn expect_model_advice(args: Str, reserve: Int, entries: [Entry]) {
  expected = model_advice(entries, reserve)
  with_tool(() => {
    expect run_command(args, input: journal_of(entries)) == CommandResult { stdout: expected }
  })
}

test "the advice agrees with a model's" (first: Slot, others: [Bool?; 6], steps: HeavySteps)
    with scenarios {
  expect_model_advice("--advise", 40, heavy_entries(first, others, steps))
}

test "the advice for a small reserve agrees with a model's" (
  first: Slot,
  others: [Bool?; 6],
  steps: HeavySteps,
  reserve: SmallReserve,
) with scenarios {
  expect_model_advice("--advise --reserve {reserve}", reserve, heavy_entries(first, others, steps))
}

test "the advice for a large reserve agrees with a model's" (
  first: Slot,
  others: [Bool?; 6],
  steps: HeavySteps,
  reserve: LargeReserve,
) with scenarios {
  expect_model_advice("--advise --reserve {reserve}", reserve, heavy_entries(first, others, steps))
}

fn advised_list(advised: Str, core: Core) -> Text {
  (advised.cut_text("{core.label}  load ").1 else panic("no load was found")).cut(':').0
}

fn filled_up(list: Str) -> Text {
  list.split(',').map(item => "9999x{item.cut('x').1 else ""}").join(",")
}

fn tables_under(list: Str, journal: Str, core: Core) -> Tables {
  ran = run_command("--summary --load {list}", input: journal)
  expect ran.exit_code == 0
  read_tables(ran.stdout, core)
}

// Pastes each core's advice after `--load`, and compares that replay with one from full cassettes.
fn expect_advice_to_last(args: Str, reserve: Int, entries: [Entry]) {
  journal = journal_of(entries)
  with_tool(() => {
    advice = run_command(args, input: journal).stdout
    for core in Core.all {
      list = advised_list(advice, core)
      advised = tables_under(list, journal, core)
      full = tables_under(filled_up(list), journal, core)

      // A cassette is at its lowest before a refill or at the end, which is when it's in a table.
      for row in advised.cassettes {
        expect not row.has_run_out and (row.loaded == 0 or row.left >= reserve)
      }

      expect advised.total("bundles presented") >= full.total("bundles presented")

      // With less than a full bundle left, the same customer may be refused for another reason.
      if reserve < 40 { continue }
      for label in ["refused, no combination exists", "refused, though it had the notes"] {
        expect advised.total(label) == full.total(label)
      }
    }
  })
}

test "an advised load that's pasted after --load lasts, and full cassettes would pay nobody else" (
  first: Slot,
  others: [Bool?; 6],
  steps: HeavySteps,
) with scenarios {
  expect_advice_to_last("--advise", 40, heavy_entries(first, others, steps))
}

test "an advised load keeps the chosen reserve after --load, and pays as many as full cassettes" (
  first: Slot,
  others: [Bool?; 6],
  steps: HeavySteps,
  small: SmallReserve?,
  large: LargeReserve,
) with scenarios {
  reserve: Int = small else large
  expect_advice_to_last(
    "--advise --reserve {reserve}",
    reserve,
    heavy_entries(first, others, steps),
  )
}

// The words are the same for any load that's turned down, and 9900 notes take too long to use up.
// So this tries 100 of each note, and the journal has to load them all.
fn expect_true_reason(core: Core, reserve: Int, entries: [Entry]) {
  load: Load = [100; 6]
  trial = try_load(Works.new_on_paper(), core, load, entries, reserve)
  said = Advice { load, reserve, trial }.describe(core).cut_text("no load found: ").1 else return
  when = said.trim().last_bytes(16)
  with_tool(() => {
    list = faces.map(face => "100x{face}").join(",")
    match said.words().list() {
      [note, "fall", "below", ..] => {
        so_far = journal_of(entries.filter(entry => entry.when <= when))
        rows = tables_under(list, so_far, core).cassettes
        expect rows.first_where(row => row.loaded > 0 and row.left < reserve) is some(smallest)
          and "{smallest.note}s" == note
      }
      ["too", "few", note, ..] => {
        report = run_command("--load {list}", input: journal_of(entries)).stdout
        expect read_tables(report, core).cassettes
          .all(row => row.loaded == 0 or row.left >= reserve)
        description = (report.cut_text("{when} withdraw").1 else "").cut_text("\n\n").0
        account = (description.cut_text("{core.label}  ").1 else "").cut('\n').0
        expect account.starts_with("refused")
        left = (account.cut_text("; left ").1 else "").words().list()
        expect left.any(item => {
          (count, face) = item.cut('x')
          "{face else ""}s" == note and count.to_int() is some(notes) and notes < 40
        })
      }
      else => panic("no reason was given")
    }
  })
}

// Loads every note once, so that `--load` can list them all.
const load_and_unload: List<Event> = [:refill([1; 6]), :refill([0; 6])]

test "what's said of a load that's turned down is what --load shows" (
  first: Slot,
  others: [Bool?; 6],
  steps: HeavySteps,
  reserve: SmallReserve,
) with scenarios {
  entries = heavy_entries(first, others, steps, earlier: load_and_unload)
  expect_true_reason(each(Core.all), reserve, entries)
}

// Few drawn journals have such a customer. This one asks for 21 notes when 20 are left.
test "what's said is what --load shows, after a customer for whom there were too few" (
  slot: Slot,
  first: Slot,
  others: [Bool?; 6],
  steps: HeavySteps,
  reserve: SmallReserve,
) with scenarios {
  customers = [40, 40, 21].map(count => ask(count * faces[slot]))
  earlier = load_and_unload + [swap_one(slot, 1)] + customers
  entries = heavy_entries(first, others, steps, earlier)
  expect_true_reason(each(Core.all), reserve, entries)
}
