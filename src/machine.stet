// One cash machine: its works, and books that say where its notes should be.
//
// Nothing can be proved about C, so the claims are about the books. Each move is made in both, and
// then the works are audited against the books.
import ./dispenser { Counts, Feed, Misfeed, Position, Reply }
import ./notes { Amount, Count, Notes, Slot, max_bundle, no_notes, note_count, slots, value }
import ./works { Works }

// The count in each cassette that the crew swaps in, or none for a slot that they leave alone.
pub type Refill = [Count?; slots]

pub type Machine {
  works: Works,
  pub readonly loaded: Notes = no_notes,  // what the cassettes held after the last refill
  pub readonly counts: Counts = Counts {},
}
  // No note appears or vanishes.
  claim every slot in 0..slots { total_in(@counts, slot) == @loaded[slot] }

fn total_in(counts: Counts, slot: Slot) -> Int {
  counts.cassettes[slot]
    + counts.stacker[slot]
    + counts.tray[slot]
    + counts.rejected[slot]
    + counts.uncollected[slot]
    + counts.paid[slot]
}

pub fn Machine.new(take works: Works) -> Machine { Machine { works } }

pub spec fn Machine.is_in_c(self) -> Bool { @works is :in_c(_) }

// Whether the machine is between customers.
pub spec fn Machine.is_idle(self) -> Bool {
  @counts.stacker == no_notes and @counts.tray == no_notes
}

// Whether notes have only moved from the cassettes toward the tray or the bin.
pub spec fn Machine.has_only_fed_since(self, before: Machine) -> Bool {
  @is_in_c() == before.is_in_c()
    and @loaded == before.loaded
    and @counts.uncollected == before.counts.uncollected
    and @counts.paid == before.counts.paid
    and every slot in 0..slots {
      @counts.cassettes[slot] <= before.counts.cassettes[slot]
        and @counts.rejected[slot] >= before.counts.rejected[slot]
    }
}

// The crew swaps cassettes, and takes away the old ones and what's in the bin.
pub fn Machine.refill(edit self, refill: Refill) {
  require @counts.stacker == no_notes and @counts.tray == no_notes

  // Nothing from the bin goes back into a cassette.
  claim every slot in 0..slots {
    @counts.cassettes[slot] == (refill[slot] else (old @counts).cassettes[slot])
  }

  claim @counts == Counts { cassettes: @loaded }

  // Flaws leave with their cassette, so it matters which are swapped even if the counts stay.
  claim before Works.swap_cassette(_, slot, count) { refill[slot] == count }
  claim every slot in 0..slots {
    if refill[slot] is some(count) { Works.swap_cassette(_, slot, count) called }
  }

  var cassettes = @counts.cassettes
  for slot in 0..slots {
    count = refill[slot] else continue
    @works.swap_cassette(slot, count)
    cassettes[slot] = count
  }

  @works.sweep(:settle)
  @loaded = cassettes
  @counts = Counts { cassettes }
  @works.audit(@counts)
}

// Makes a note misfeed when it's picked. Neither core can see that coming.
pub fn Machine.flaw(edit self, slot: Slot, position: Position, misfeed: Misfeed) {
  claim @counts == old @counts and @loaded == old @loaded

  // The books know nothing of flaws, so no audit would notice one that went astray.
  claim Works.flaw.calls.size == 1
    and Works.flaw(_, slot, @counts.cassettes[slot], position, misfeed) called

  @works.flaw(slot, @counts.cassettes[slot], position, misfeed)
  @works.audit(@counts)
}

pub fn Machine.pick(edit self, slot: Slot) -> Feed {
  proved require @counts.cassettes[slot] > 0 and note_count(@counts.stacker) < max_bundle

  // A sound note reaches the stacker, and a misfeed takes nothing else to the bin with it.
  claim every other in 0..slots {
    before = old @counts
    stacked = if other == slot and result is :stacked { 1 } else { 0 }
    misfed = if other == slot and result is :misfed(misfeed) { misfeed.notes } else { 0 }
    @counts.cassettes[other] == before.cassettes[other] - stacked - misfed
      and @counts.stacker[other] == before.stacker[other] + stacked
      and @counts.rejected[other] == before.rejected[other] + misfed
  }

  // A misfeed is only ever what the works reported.
  claim Works.pick.calls.size == 1
    and Works.pick(_, slot, (old @counts).cassettes[slot]) returned result

  feed = @works.pick(slot, @counts.cassettes[slot])
  match feed {
    :stacked => {
      @counts.cassettes[slot] -= 1
      @counts.stacker[slot] += 1
    }
    :misfed(misfeed) => {
      @counts.cassettes[slot] -= misfeed.notes
      @counts.rejected[slot] += misfeed.notes
    }
  }

  @works.audit(@counts)
  feed
}

// Drops the whole stack into the bin.
pub fn Machine.purge(edit self) {
  claim @counts == Counts { ..old @counts, stacker: no_notes, rejected: @counts.rejected }
  claim every slot in 0..slots {
    @counts.rejected[slot] == (old @counts).rejected[slot] + (old @counts).stacker[slot]
  }

  @works.sweep(:purge)
  move_all(edit @counts.stacker, edit @counts.rejected)
  @works.audit(@counts)
}

pub fn Machine.present(edit self) {
  proved require @counts.tray == no_notes
  claim @counts == Counts { ..old @counts, stacker: no_notes, tray: (old @counts).stacker }

  @works.sweep(:present)
  move_all(edit @counts.stacker, edit @counts.tray)
  @works.audit(@counts)
}

pub fn Machine.collect(edit self) {
  @works.sweep(:collect)
  move_all(edit @counts.tray, edit @counts.paid)
  @works.audit(@counts)
}

// Pulls back a bundle that nobody took.
pub fn Machine.retract(edit self) {
  @works.sweep(:retract)
  move_all(edit @counts.tray, edit @counts.uncollected)
  @works.audit(@counts)
}

// The old core makes its own moves, so the books take its counts once they've kept to the rules.
pub fn Machine.run_old_core(edit self, amount: Amount) -> Reply {
  proved require @is_idle()
  claim @has_only_fed_since(old self) and @counts.stacker == no_notes
  claim if result is :presented { value(@counts.tray) == amount } else { @counts.tray == no_notes }
  claim note_count(@counts.tray) <= max_bundle

  // The reply is the old core's own, to one request for this amount.
  claim Works.run_old_core.calls.size == 1 and Works.run_old_core(_, _, amount) returned result

  var counters = @counts
  reply = @works.run_old_core(edit counters, amount)
  @check_old_core(amount, reply, counters)
  @counts = counters
  reply
}

// Panics unless a core that keeps the rules could have gone from the books to `counters`.
fn Machine.check_old_core(self, amount: Amount, reply: Reply, counters: Counts) {
  owed = if reply is :presented { amount } else { 0 }
  if value(counters.tray) != owed or note_count(counters.tray) > max_bundle {
    panic("the old core presented {counters.tray} for {owed} pesos")
  }

  is_balanced = every slot in 0..slots { total_in(counters, slot) == @loaded[slot] }
  if not is_balanced or not has_only_fed(@counts, counters) or counters.stacker != no_notes {
    panic("the old core's counts can't go from {@counts} to {counters}")
  }
}

// The claims use `has_only_fed_since` and not this, so that they'd catch a slip in it.
fn has_only_fed(before: Counts, after: Counts) -> Bool {
  after.uncollected == before.uncollected and after.paid == before.paid and every slot in 0..slots {
    after.cassettes[slot] <= before.cassettes[slot]
      and after.rejected[slot] >= before.rejected[slot]
  }
}

fn move_all(edit from: Notes, edit to: Notes) {
  claim from == no_notes
    and every slot in 0..slots { to[slot] == (old to)[slot] + (old from)[slot] }

  for slot in 0..slots { to[slot] += from[slot] }
  from = no_notes
}
