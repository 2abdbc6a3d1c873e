// One cash machine: the C mechanics, and books that say where its notes should be.
//
// Nothing can be proved about C, so the claims are about the books. Each move is made in both, and
// then the C counters have to match the books. A machine on paper has the same books and no C,
// which makes it many times faster.
import ./dispenser { Counts, Dispenser, Feed, Mechanics, Misfeed, Position, Reply }
import ./notes { Amount, Count, Notes, Slot, max_bundle, no_notes, note_count, slots, value }
import ./paper { Paper }

// The count in each cassette that the crew swaps in, or none for a slot that they leave alone.
pub type Refill = [Count?; slots]

pub type Kind = in_c | on_paper

type Works = in_c(Mechanics) | on_paper(Paper)

pub type Machine {
  works: Works,
  pub readonly loaded: Notes = no_notes,  // what the cassettes held after the last refill
  pub readonly counts: Counts = Counts {},
}
  // No note appears or vanishes.
  claim every slot in 0..slots { total_in(@counts, slot) == @loaded[slot] }

fn total_in(counts: Counts, slot: Slot) -> Int {
  counts.cassettes[slot]
    + counts.stacker[slot]
    + counts.tray[slot]
    + counts.rejected[slot]
    + counts.uncollected[slot]
    + counts.paid[slot]
}

pub fn Machine.new(kind: Kind = :in_c) -> Machine {
  match kind {
    :in_c => Machine { works: :in_c(Mechanics.new()) }
    :on_paper => Machine { works: :on_paper(Paper.new()) }
  }
}

pub spec fn Machine.is_in_c(self) -> Bool { @works is :in_c(_) }

// Whether the machine is between customers.
pub spec fn Machine.is_idle(self) -> Bool {
  @counts.stacker == no_notes and @counts.tray == no_notes
}

// Whether notes have only moved from the cassettes toward the tray or the bin.
pub spec fn Machine.has_only_fed_since(self, before: Machine) -> Bool {
  @is_in_c() == before.is_in_c()
    and @loaded == before.loaded
    and @counts.uncollected == before.counts.uncollected
    and @counts.paid == before.counts.paid
    and every slot in 0..slots {
      @counts.cassettes[slot] <= before.counts.cassettes[slot]
        and @counts.rejected[slot] >= before.counts.rejected[slot]
    }
}

// The test that's run on the old core. The claims don't use it, so that they'd catch a slip in it.
fn has_only_fed(before: Counts, after: Counts) -> Bool {
  after.uncollected == before.uncollected and after.paid == before.paid and every slot in 0..slots {
    after.cassettes[slot] <= before.cassettes[slot]
      and after.rejected[slot] >= before.rejected[slot]
  }
}

// The crew swaps cassettes, and takes away the old ones and what's in the bin.
pub fn Machine.refill(edit self, refill: Refill) {
  require @counts.stacker == no_notes and @counts.tray == no_notes

  // Nothing from the bin goes back into a cassette.
  claim every slot in 0..slots {
    @counts.cassettes[slot] == (refill[slot] else (old @counts).cassettes[slot])
  }

  claim @counts == Counts { cassettes: @loaded }

  // Flaws leave with their cassette, so it matters which are swapped even if the counts stay.
  claim before Dispenser.load(_, slot, count) { refill[slot] == count }
  claim before Paper.swap_cassette(_, slot) { refill[slot] is not none }
  claim every slot in 0..slots {
    if refill[slot] is some(count) {
      if @is_in_c() {
        Dispenser.load(_, slot, count) called
      } else {
        Paper.swap_cassette(_, slot) called
      }
    }
  }

  var cassettes = @counts.cassettes
  for slot in 0..slots {
    count = refill[slot] else continue
    match edit @works {
      :in_c(mechanics) => mechanics.load(slot, count)
      :on_paper(paper) => paper.swap_cassette(slot)
    }

    cassettes[slot] = count
  }

  if edit @works is :in_c(mechanics) { mechanics.settle() }
  @loaded = cassettes
  @counts = Counts { cassettes }
  @audit()
}

// Makes a note misfeed when it's picked. Neither core can see that coming.
pub fn Machine.flaw(edit self, slot: Slot, position: Position, misfeed: Misfeed) {
  claim @counts == old @counts and @loaded == old @loaded

  // The books know nothing of flaws, so no audit would notice one that went astray.
  claim if @is_in_c() {
    Dispenser.flaw.calls.size == 1 and Dispenser.flaw(_, slot, position, misfeed) called
  } else {
    Paper.flaw.calls.size == 1
      and Paper.flaw(_, slot, @counts.cassettes[slot], position, misfeed) called
  }

  match edit @works {
    :in_c(mechanics) => mechanics.flaw(slot, position, misfeed)
    :on_paper(paper) => paper.flaw(slot, @counts.cassettes[slot], position, misfeed)
  }

  @audit()
}

pub fn Machine.pick(edit self, slot: Slot) -> Feed {
  proved require @counts.cassettes[slot] > 0 and note_count(@counts.stacker) < max_bundle

  // A sound note reaches the stacker, and a misfeed takes nothing else to the bin with it.
  claim every other in 0..slots {
    before = old @counts
    stacked = if other == slot and result is :stacked { 1 } else { 0 }
    misfed = if other == slot and result is :misfed(misfeed) { misfeed.notes } else { 0 }
    @counts.cassettes[other] == before.cassettes[other] - stacked - misfed
      and @counts.stacker[other] == before.stacker[other] + stacked
      and @counts.rejected[other] == before.rejected[other] + misfed
  }

  // A misfeed is only ever what the mechanics reported.
  claim if @is_in_c() {
    Dispenser.pick.calls.size == 1 and Dispenser.pick(_, slot) returned result
  } else {
    Paper.feed(_, slot, (old @counts).cassettes[slot]) returned result
  }

  feed = match edit @works {
    :in_c(mechanics) => mechanics.pick(slot)
    :on_paper(paper) => paper.feed(slot, @counts.cassettes[slot])
  }

  match feed {
    :stacked => {
      @counts.cassettes[slot] -= 1
      @counts.stacker[slot] += 1
    }
    :misfed(misfeed) => {
      @counts.cassettes[slot] -= misfeed.notes
      @counts.rejected[slot] += misfeed.notes
    }
  }

  @audit()
  feed
}

// Drops the whole stack into the bin.
pub fn Machine.purge(edit self) {
  claim @counts == Counts { ..old @counts, stacker: no_notes, rejected: @counts.rejected }
  claim every slot in 0..slots {
    @counts.rejected[slot] == (old @counts).rejected[slot] + (old @counts).stacker[slot]
  }

  if edit @works is :in_c(mechanics) { mechanics.purge() }
  move_all(edit @counts.stacker, edit @counts.rejected)
  @audit()
}

pub fn Machine.present(edit self) {
  proved require @counts.tray == no_notes
  claim @counts == Counts { ..old @counts, stacker: no_notes, tray: (old @counts).stacker }

  if edit @works is :in_c(mechanics) { mechanics.present() }
  move_all(edit @counts.stacker, edit @counts.tray)
  @audit()
}

pub fn Machine.collect(edit self) {
  if edit @works is :in_c(mechanics) { mechanics.collect() }
  move_all(edit @counts.tray, edit @counts.paid)
  @audit()
}

// Pulls back a bundle that nobody took.
pub fn Machine.retract(edit self) {
  if edit @works is :in_c(mechanics) { mechanics.retract() }
  move_all(edit @counts.tray, edit @counts.uncollected)
  @audit()
}

// The old core makes its own moves, so the books take its counts once they've kept to the rules.
pub fn Machine.run_old_core(edit self, amount: Amount) -> Reply {
  proved require @is_idle()
  claim @has_only_fed_since(old self) and @counts.stacker == no_notes
  claim if result is :presented { value(@counts.tray) == amount } else { @counts.tray == no_notes }
  claim note_count(@counts.tray) <= max_bundle

  // The reply is the old core's own, to one request for this amount.
  claim if @is_in_c() {
    Dispenser.run_old_core.calls.size == 1 and Dispenser.run_old_core(_, amount) returned result
  } else {
    Paper.run_old_core.calls.size == 1 and Paper.run_old_core(_, _, amount) returned result
  }

  var counters = @counts
  reply = match edit @works {
    :in_c(mechanics) => mechanics.run_old_core(amount)
    :on_paper(paper) => paper.run_old_core(edit counters, amount)
  }

  if @works is :in_c(mechanics) { counters = mechanics.counts() }
  owed = if reply is :presented { amount } else { 0 }
  if value(counters.tray) != owed or note_count(counters.tray) > max_bundle {
    panic("the old core presented {counters.tray} for {owed} pesos")
  }

  is_balanced = every slot in 0..slots { total_in(counters, slot) == @loaded[slot] }
  if not is_balanced or not has_only_fed(@counts, counters) or counters.stacker != no_notes {
    panic("the old core's counts can't go from {@counts} to {counters}")
  }

  @counts = counters
  reply
}

fn move_all(edit from: Notes, edit to: Notes) {
  claim from == no_notes
    and every slot in 0..slots { to[slot] == (old to)[slot] + (old from)[slot] }

  for slot in 0..slots { to[slot] += from[slot] }
  from = no_notes
}

fn Machine.audit(self) {
  :in_c(mechanics) = @works else return
  counters = mechanics.counts()
  if counters != @counts {
    panic("the C module counts {counters}, but the books have {@counts}")
  }
}
