// Adds up a run, and lays out the tables of cassette counts and totals.
import unicode
import ./machine { Machine, Refill }
import ./notes { Slot, is_small, pesos, slots }
import ./shadow { Both, Core, Service, Shadow, bundles_differ }

// One core's totals for the whole run.
type Score {
  presented: Int = 0,
  no_combination: Int = 0,
  overlooked: Int = 0,
  gave_up: Int = 0,
  small_notes_used: Int = 0,
  notes_rejected: Int = 0,
  notes_uncollected: Int = 0,
  ran_out_at: [Text?; slots] = [none; slots],  // for the cassettes that are in the machine now
}

fn Score.add(edit self, when: Str, service: Service) {
  match service.outcome {
    :presented(_) => @presented += 1
    :no_combination => @no_combination += 1
    :overlooked(_) => @overlooked += 1
    :gave_up => @gave_up += 1
  }

  Service { before, after, .. } = service
  for slot in 0..slots {
    if is_small(slot) {
      @small_notes_used += before.cassettes[slot] - after.cassettes[slot]
    }

    @notes_rejected += after.rejected[slot] - before.rejected[slot]
    @notes_uncollected += after.uncollected[slot] - before.uncollected[slot]
    if service.ran_out(slot) { @ran_out_at[slot] = when }
  }
}

pub type Tally {
  scores: Both<Score>,
  withdrawals: Int = 0,
  differing: Int = 0,
  pub readonly has_served_since_refill: Bool = false,
}

pub fn Tally.new() -> Tally { Tally { scores: Both { older: Score {}, newer: Score {} } } }

pub fn Tally.add_withdrawal(edit self, when: Str, served: Both<Service>) {
  @scores.older.add(when, served.older)
  @scores.newer.add(when, served.newer)
  @withdrawals += 1
  if bundles_differ(served) { @differing += 1 }
  @has_served_since_refill = true
}

pub fn Tally.add_refill(edit self, refill: Refill) {
  for slot in 0..slots {
    if refill[slot] is none { continue }
    @scores.older.ran_out_at[slot] = none
    @scores.newer.ran_out_at[slot] = none
  }

  @has_served_since_refill = false
}

// Says where the notes have gone since the last refill.
pub fn Tally.cassette_table(self, machines: Shadow) -> Text {
  var rows: List<List<Text>> = [
    ["note", "core", "loaded", "paid", "rejected", "uncollected", "left", "ran out"],
  ]
  for slot in 0..slots {
    is_in_use = Core.all.any(core => {
      machines.of(core).loaded[slot] > 0 or @scores.of(core).ran_out_at[slot] is not none
    })

    if not is_in_use { continue }

    for core in Core.all {
      rows.push(cassette_row(slot, core, machines.of(core), @scores.of(core)))
    }
  }

  unicode.format_table(rows, [:right, :left, :right, :right, :right, :right, :right, :left])
}

fn cassette_row(slot: Slot, core: Core, machine: Machine, score: Score) -> List<Text> {
  counts = machine.counts
  [
    "{pesos[slot]}",
    core.label,
    "{machine.loaded[slot]}",
    "{counts.paid[slot]}",
    "{counts.rejected[slot]}",
    "{counts.uncollected[slot]}",
    "{counts.cassettes[slot]}",
    score.ran_out_at[slot] else "-",
  ]
}

pub fn Tally.totals(self) -> Text {
  Both { older, newer } = @scores
  rows: List<List<Text>> = [
    ["", Core.older.label, Core.newer.label],
    total_row("bundles presented", older.presented, newer.presented),
    total_row("refused, no combination exists", older.no_combination, newer.no_combination),
    total_row("refused, though it had the notes", older.overlooked, newer.overlooked),
    total_row("refused, too many misfeeds", older.gave_up, newer.gave_up),
    total_row("small notes used", older.small_notes_used, newer.small_notes_used),
    total_row("notes rejected", older.notes_rejected, newer.notes_rejected),
    total_row("notes uncollected", older.notes_uncollected, newer.notes_uncollected),
  ]
  "Withdrawals: {@withdrawals}, of which {@differing} had differing bundles\n"
    + unicode.format_table(rows, [:left, :right, :right])
}

fn total_row(label: Str, older: Int, newer: Int) -> List<Text> { [label, "{older}", "{newer}"] }
