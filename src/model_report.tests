// The report that a journal should give, worked out from README.md and NOTES.md on two model
// machines. Of the program's code it only uses `choose` and `value`, which have their own tests.
import unicode
import ./choice { choose }
import ./journal { Entry }
import ./machine { Refill }
import ./model { Model, faces }
import ./notes { Notes }

pub fn model_report(entries: [Entry], is_summary: Bool) -> Text {
  older = Side { label: "old", model: Model.new(:older) }
  newer = Side { label: "new", model: Model.new(:newer) }
  var report = ModelReport { sides: [older, newer], is_summary }
  for entry in entries {
    match entry.event {
      :refill(counts) => report.refill(entry.when, counts)
      :misfeed(slot, position, misfeed) => for edit side in report.sides {
        side.model.flaw(slot, position, misfeed)
      }
      :withdraw(asked) => report.withdraw(entry.when, asked.amount, asked.is_collected)
    }
  }

  report.whole()
}

// One machine, with what has happened to it since the last refill.
type Side {
  label: Text,
  model: Model,
  loaded: Notes = [0; 6],
  paid: Notes = [0; 6],
  uncollected: Notes = [0; 6],
  ran_out: List<Text> = List.filled(6, "-"),
  totals: Map<Text, Int> = Map(),  // for the whole run, by the label of their row
}

const total_labels: List<Text> = [
  "bundles presented",
  "refused, no combination exists",
  "refused, though it had the notes",
  "refused, too many misfeeds",
  "small notes used",
  "notes rejected",
  "notes uncollected",
]

fn Side.count(edit self, label: Str, number: Int) { @totals.get_or_insert(label, 0) += number }

// Returns the bundle, and what the report says before the notes that are left.
fn Side.withdraw(edit self, when: Str, amount: Int, is_collected: Bool) -> (Notes?, Text) {
  stock = @model.stock()
  in_bin = @model.rejected
  bundle = @model.withdraw(amount)
  left = @model.stock()

  var text = ""
  if bundle is some(notes) {
    text.add("presented {in_words(notes)}")
    @count("bundles presented", 1)
    if not is_collected { @count("notes uncollected", notes.sum()) }
    edit place = if is_collected { @paid } else { @uncollected }
    for slot in 0..6 { place[slot] += notes[slot] }
  } else if @model.has_given_up {
    text.add("refused, too many misfeeds")
    @count("refused, too many misfeeds", 1)
  } else if choose(amount, left, 40) is some(notes) {
    text.add("refused, though it had {in_words(notes)}")
    @count("refused, though it had the notes", 1)
  } else {
    text.add("refused, no combination exists")
    @count("refused, no combination exists", 1)
  }

  var rejected = copy @model.rejected
  for slot in 0..6 { rejected[slot] -= in_bin[slot] }
  if rejected.sum() > 0 { text.add("; rejected {in_words(rejected)}") }
  @count("notes rejected", rejected.sum())
  @count("small notes used", stock[..3].sum() - left[..3].sum())

  for slot in [5, 4, 3, 2, 1, 0] {
    if left[slot] > 0 or stock[slot] == 0 { continue }
    text.add("; ran out of {faces[slot]}s")
    @ran_out[slot] = when
  }

  (bundle, text)
}

fn in_words(notes: Notes) -> Text {
  var text = ""
  for slot, count in notes {
    if count != 0 { text = "{count}x{faces[slot]} {text}" }
  }

  if text == "" { "nothing" } else { text.trim() }
}

type ModelReport {
  sides: List<Side>,
  is_summary: Bool,
  printed: Text = "",
  withdrawals: Int = 0,
  withdrawals_at_refill: Int = 0,
  differing: Int = 0,
}

fn ModelReport.refill(edit self, when: Str, counts: Refill) {
  if @withdrawals > @withdrawals_at_refill {
    @printed.add("Before the refill at {when}\n{@cassettes()}\n")
  }

  @withdrawals_at_refill = @withdrawals
  for edit side in @sides {
    side.model.refill(counts)
    for slot in 0..6 {
      if counts[slot] is not none { side.ran_out[slot] = "-" }
    }

    side.loaded = side.model.stock()
    side.paid = [0; 6]
    side.uncollected = [0; 6]
  }
}

fn ModelReport.withdraw(edit self, when: Str, amount: Int, is_collected: Bool) {
  (old_bundle, old_text) = @sides[0].withdraw(when, amount, is_collected)
  (new_bundle, new_text) = @sides[1].withdraw(when, amount, is_collected)
  do_differ = old_bundle is not none and new_bundle is not none and old_bundle != new_bundle
  @withdrawals += 1
  if do_differ { @differing += 1 }

  has_news = ["refused", "rejected", "ran out"].any(word => (old_text + new_text).contains(word))
  if @is_summary or (is_collected and not do_differ and not has_news) { return }

  @printed.add("{when} withdraw {amount}")
  if not is_collected { @printed.add(" uncollected") }
  if do_differ { @printed.add(": bundles differ") }
  @printed.add("\n  old  {old_text}; left {in_words(@sides[0].model.stock())}")
  @printed.add("\n  new  {new_text}; left {in_words(@sides[1].model.stock())}\n\n")
}

fn ModelReport.cassettes(self) -> Text {
  var rows: List<List<Text>> = [
    ["note", "core", "loaded", "paid", "rejected", "uncollected", "left", "ran out"],
  ]
  for slot, face in faces {
    if @sides.all(side => side.loaded[slot] == 0 and side.ran_out[slot] == "-") { continue }
    for side in @sides {
      var row: List<Text> = ["{face}", side.label]
      for place in [
        side.loaded,
        side.paid,
        side.model.rejected,
        side.uncollected,
        side.model.stock(),
      ] {
        row.push("{place[slot]}")
      }

      rows.push(row + [side.ran_out[slot]])
    }
  }

  unicode.format_table(rows, [:right, :left, :right, :right, :right, :right, :right, :left])
}

fn ModelReport.whole(self) -> Text {
  var rows: List<List<Text>> = [["", "old", "new"]]
  for label in total_labels {
    rows.push([label] + @sides.map(side => "{side.totals.get(label) else 0}"))
  }

  "{@printed}At the end\n{@cassettes()}\n"
    + "Withdrawals: {@withdrawals}, of which {@differing} had differing bundles\n"
    + unicode.format_table(rows, [:left, :right, :right])
}
