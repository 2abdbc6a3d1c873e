// Adds up a run, and lays out the tables of cassette counts and totals.
import unicode
import ./machine { Machine, Refill }
import ./notes { Notes, Slot, is_small, note_count, pesos, slots }
import ./service { Core, Service }
import ./shadow { Both, Shadow, bundles_differ }

// One core's totals for the whole run.
type Score {
  presented: Int = 0,
  no_combination: Int = 0,
  overlooked: Int = 0,
  gave_up: Int = 0,
  small_notes_used: Int = 0,
  notes_rejected: Int = 0,
  notes_uncollected: Int = 0,
  ran_out_at: [Text?; slots] = [none; slots],  // for the cassettes that are in the machine now
}

// Whether this is `earlier` with one more service counted.
spec fn Score.has_added(self, earlier: Score, when: Str, service: Service) -> Bool {
  Service { outcome, before, after } = service
  @presented == earlier.presented + one_if(outcome is :presented(_))
    and @no_combination == earlier.no_combination + one_if(outcome is :no_combination)
    and @overlooked == earlier.overlooked + one_if(outcome is :overlooked(_))
    and @gave_up == earlier.gave_up + one_if(outcome is :gave_up)
    and @small_notes_used
      == earlier.small_notes_used + small_count(before.cassettes) - small_count(after.cassettes)
    and @notes_rejected
      == earlier.notes_rejected + note_count(after.rejected) - note_count(before.rejected)
    and @notes_uncollected
      == earlier.notes_uncollected + note_count(after.uncollected) - note_count(before.uncollected)
    and every slot in 0..slots {
      if before.cassettes[slot] != 0 and after.cassettes[slot] == 0 {
        @ran_out_at[slot] is some(moment) and moment == when
      } else {
        @ran_out_at[slot] == earlier.ran_out_at[slot]
      }
    }
}

spec fn one_if(condition: Bool) -> Int {
  if condition { 1 } else { 0 }
}

// The 20s, 50s and 100s.
spec fn small_count(notes: Notes) -> Int { notes[0] + notes[1] + notes[2] }

fn Score.add(edit self, when: Str, service: Service) {
  claim @has_added(old self, when, service)

  match service.outcome {
    :presented(_) => @presented += 1
    :no_combination => @no_combination += 1
    :overlooked(_) => @overlooked += 1
    :gave_up => @gave_up += 1
  }

  Service { before, after, .. } = service
  for slot in 0..slots {
    if is_small(slot) {
      @small_notes_used += before.cassettes[slot] - after.cassettes[slot]
    }

    @notes_rejected += after.rejected[slot] - before.rejected[slot]
    @notes_uncollected += after.uncollected[slot] - before.uncollected[slot]
    if service.ran_out(slot) { @ran_out_at[slot] = when }
  }
}

pub type Tally {
  scores: Both<Score>,
  withdrawals: Int = 0,
  differing: Int = 0,
  pub readonly has_served_since_refill: Bool = false,
}
  // Each core has one outcome counted for every withdrawal.
  claim every core: Core {
    score = @scores.of(core)
    score.presented + score.no_combination + score.overlooked + score.gave_up == @withdrawals
  }

pub fn Tally.new() -> Tally {
  claim result.withdrawals == 0 and result.differing == 0 and not result.has_served_since_refill
  claim every core: Core {
    score = result.scores.of(core)
    every count in [
      score.presented,
      score.no_combination,
      score.overlooked,
      score.gave_up,
      score.small_notes_used,
      score.notes_rejected,
      score.notes_uncollected,
    ] {
      count == 0
    }
  }

  Tally { scores: Both { older: Score {}, newer: Score {} } }
}

pub fn Tally.add_withdrawal(edit self, when: Str, served: Both<Service>) {
  claim every core: Core {
    @scores.of(core).has_added((old @scores).of(core), when, served.of(core))
  }

  claim @withdrawals == old @withdrawals + 1 and @has_served_since_refill
  claim @differing
    == old @differing + one_if(
      served.older.outcome is :presented(_)
        and served.newer.outcome is :presented(_)
        and served.older.outcome != served.newer.outcome
    )

  @scores.older.add(when, served.older)
  @scores.newer.add(when, served.newer)
  @withdrawals += 1
  if bundles_differ(served) { @differing += 1 }
  @has_served_since_refill = true
}

pub fn Tally.add_refill(edit self, refill: Refill) {
  // The totals carry on, and only a cassette that's swapped loses the moment that it ran out.
  claim every core: Core {
    score = @scores.of(core)
    earlier = (old @scores).of(core)
    score == Score { ..earlier, ran_out_at: score.ran_out_at } and every slot in 0..slots {
      score.ran_out_at[slot] == if refill[slot] is none { earlier.ran_out_at[slot] } else { none }
    }
  }

  claim @withdrawals == old @withdrawals
    and @differing == old @differing
    and not @has_served_since_refill

  for slot in 0..slots {
    if refill[slot] is none { continue }
    @scores.older.ran_out_at[slot] = none
    @scores.newer.ran_out_at[slot] = none
  }

  @has_served_since_refill = false
}

// Whether every cassette that has been drained has a time, and none that still has notes does.
pub spec fn Tally.marks_empty_cassettes(self, machines: Shadow) -> Bool {
  every core: Core {
    machine = machines.of(core)
    every slot in 0..slots {
      if @scores.of(core).ran_out_at[slot] is none {
        machine.counts.cassettes[slot] > 0 or machine.loaded[slot] == 0
      } else {
        machine.counts.cassettes[slot] == 0
      }
    }
  }
}

// Says where the notes have gone since the last refill.
pub fn Tally.cassette_table(self, machines: Shadow) -> Text {
  proved require @marks_empty_cassettes(machines)
  claim last unicode.format_table returned result

  // It has just the cassettes that were loaded or ran out, and each row is true of its own machine.
  claim before unicode.format_table(rows, _) { @has_rows_below(slots, rows, machines) }

  var rows: List<List<Text>> = [
    ["note", "core", "loaded", "paid", "rejected", "uncollected", "left", "ran out"],
  ]
  for slot in 0..slots {
    invariant @has_rows_below(slot, rows, machines)

    is_in_use = Core.all.any(core => {
      machines.of(core).loaded[slot] > 0 or @scores.of(core).ran_out_at[slot] is not none
    })

    if not is_in_use { continue }

    for core in Core.all {
      rows.push(cassette_row(slot, core, machines.of(core), @scores.of(core)))
    }
  }

  unicode.format_table(rows, [:right, :left, :right, :right, :right, :right, :right, :left])
}

// Whether `rows` is the headings, and then both cores' rows for each slot in use below `end`.
spec fn Tally.has_rows_below(self, end: Int, rows: [List<Text>], machines: Shadow) -> Bool {
  decreases end

  if not (0 < end <= slots) {
    return rows
      == [["note", "core", "loaded", "paid", "rejected", "uncollected", "left", "ran out"]]
  }

  slot = end - 1
  is_unused = every core: Core {
    machines.of(core).loaded[slot] == 0 and @scores.of(core).ran_out_at[slot] is none
  }

  if is_unused { return @has_rows_below(slot, rows, machines) }
  rows.size >= 2
    and @has_rows_below(slot, rows[..rows.size - 2], machines)
    and @is_row_for(rows[rows.size - 2], machines, slot, :older)
    and @is_row_for(rows[rows.size - 1], machines, slot, :newer)
}

spec fn Tally.is_row_for(self, row: [Text], machines: Shadow, slot: Slot, core: Core) -> Bool {
  machine = machines.of(core)
  row.size == 8
    and shows(row[0], pesos[slot])
    and row[1] == (if core is :older { "old" } else { "new" })
    and shows(row[2], machine.loaded[slot])
    and shows(row[3], machine.counts.paid[slot])
    and shows(row[4], machine.counts.rejected[slot])
    and shows(row[5], machine.counts.uncollected[slot])
    and shows(row[6], machine.counts.cassettes[slot])
    and row[7] == (@scores.of(core).ran_out_at[slot] else "-")
}

spec fn shows(cell: Str, number: Int) -> Bool { cell.bytes == signed_decimal(number) }

fn cassette_row(slot: Slot, core: Core, machine: Machine, score: Score) -> List<Text> {
  counts = machine.counts
  [
    "{pesos[slot]}",
    core.label,
    "{machine.loaded[slot]}",
    "{counts.paid[slot]}",
    "{counts.rejected[slot]}",
    "{counts.uncollected[slot]}",
    "{counts.cassettes[slot]}",
    score.ran_out_at[slot] else "-",
  ]
}

pub fn Tally.totals(self) -> Text {
  claim any unicode.format_table(_, _) returned table {
    result == "Withdrawals: {@withdrawals}, of which {@differing} had differing bundles\n{table}"
  }

  // Each total is beside its own label, and under its own core.
  claim before unicode.format_table(rows, _) {
    rows.size == 8 and rows[0] == ["", "old", "new"] and every core: Core {
      score = @scores.of(core)
      column = if core is :older { 1 } else { 2 }
      is_total(rows[1], "bundles presented", column, score.presented)
        and is_total(rows[2], "refused, no combination exists", column, score.no_combination)
        and is_total(rows[3], "refused, though it had the notes", column, score.overlooked)
        and is_total(rows[4], "refused, too many misfeeds", column, score.gave_up)
        and is_total(rows[5], "small notes used", column, score.small_notes_used)
        and is_total(rows[6], "notes rejected", column, score.notes_rejected)
        and is_total(rows[7], "notes uncollected", column, score.notes_uncollected)
    }
  }

  Both { older, newer } = @scores
  rows: List<List<Text>> = [
    ["", Core.older.label, Core.newer.label],
    total_row("bundles presented", older.presented, newer.presented),
    total_row("refused, no combination exists", older.no_combination, newer.no_combination),
    total_row("refused, though it had the notes", older.overlooked, newer.overlooked),
    total_row("refused, too many misfeeds", older.gave_up, newer.gave_up),
    total_row("small notes used", older.small_notes_used, newer.small_notes_used),
    total_row("notes rejected", older.notes_rejected, newer.notes_rejected),
    total_row("notes uncollected", older.notes_uncollected, newer.notes_uncollected),
  ]
  "Withdrawals: {@withdrawals}, of which {@differing} had differing bundles\n"
    + unicode.format_table(rows, [:left, :right, :right])
}

fn total_row(label: Str, older: Int, newer: Int) -> List<Text> { [label, "{older}", "{newer}"] }

spec fn is_total(row: [Text], label: Str, column: Int, total: Int) -> Bool {
  row.size == 3 and row[0] == label and row.get(column) is some(cell) and shows(cell, total)
}
