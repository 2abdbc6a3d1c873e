// The C module in legacy/, as Stet sees it. dispenser.c is the glue.
import ./notes { Amount, Count, Notes, Slot, no_notes }

// Where the notes are. The reject bin has two compartments, `rejected` and `uncollected`.
pub data Counts {
  cassettes: Notes = no_notes,
  stacker: Notes = no_notes,
  tray: Notes = no_notes,
  rejected: Notes = no_notes,
  uncollected: Notes = no_notes,
  paid: Notes = no_notes,
}

// How a pick can go wrong, and how many notes that sends to the bin.
pub table Misfeed | notes: Count {
  skew            | 1
  double          | 2
}

pub type Feed = stacked | misfed(Misfeed)

// A note's place in its cassette. The next one to be picked is 1.
pub type Position = Count where it >= 1

// A core's answer to a request. After `presented`, the bundle is in the tray.
pub type Reply = presented | refused(Refusal)
pub type Refusal = lack_of_notes | misfeeds

pub foreign type Mechanics

pub port Dispenser {
  Mechanics.new() -> Mechanics
  Mechanics.counts(self) readonly -> Counts
  Mechanics.load(edit self, slot: Slot, count: Count)
  Mechanics.settle(edit self)
  Mechanics.flaw(edit self, slot: Slot, position: Position, misfeed: Misfeed)
  Mechanics.pick(edit self, slot: Slot) -> Feed
  Mechanics.purge(edit self)
  Mechanics.present(edit self)
  Mechanics.collect(edit self)
  Mechanics.retract(edit self)
  Mechanics.run_old_core(edit self, amount: Amount) -> Reply
}
