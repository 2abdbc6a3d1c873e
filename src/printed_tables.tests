// Reads back what a printed report's tables say of one core.
import ./service { Core }

// `cassettes` has the rows of every table in turn, and `totals` goes by the label of each row.
pub data Tables { cassettes: List<CassetteRow> = [], totals: Map<Text, Int> = Map() }
pub data CassetteRow { note: Int, loaded: Int, left: Int, has_run_out: Bool }

pub fn read_tables(report: Str, core: Core) -> Tables {
  var tables = Tables {}
  for section in report.split_text("\n\n") {
    // A table has a title and a line of headings, and then its rows.
    lines = section.lines()
    if section.starts_with("Before the refill") or section.starts_with("At the end") {
      for line in lines[2..] { tables.add_cassette(line.words().list(), core) }
    } else if section.starts_with("Withdrawals: ") {
      for line in lines[2..] { tables.add_total(line.words().list(), core) }
    }
  }

  tables
}

pub fn Tables.total(self, label: Str) -> Int {
  @totals.get(label) else panic("there's no such total")
}

fn Tables.add_cassette(edit self, words: [Str], core: Core) {
  [note, label, loaded, _, _, _, left, ran_out, ..] = words else panic("a row has eight cells")
  if label != core.label { return }
  @cassettes.push(CassetteRow {
    note: number(note),
    loaded: number(loaded),
    left: number(left),
    has_run_out: ran_out != "-",
  })
}

fn Tables.add_total(edit self, words: [Str], core: Core) {
  [older, newer] = words.last_items(2) else panic("a row has a total for each core")
  @totals[words[..words.size - 2].join(" ")] = number(if core is :older { older } else { newer })
}

fn number(cell: Str) -> Int { cell.to_int() else panic("a count is a number") }
