// What makes a machine's moves: the C mechanics, or their copy on paper, which is many times
// faster.
//
// The C counts its own notes. Paper doesn't, so it's told what the machine's books say.
import ./dispenser { Counts, Dispenser, Feed, Mechanics, Misfeed, Position, Reply }
import ./notes { Amount, Count, Slot }
import ./paper { Paper }

pub type Works = in_c(Mechanics) | on_paper(Paper)

pub fn Works.new_in_c() -> Works { :in_c(Mechanics.new()) }
pub fn Works.new_on_paper() -> Works { :on_paper(Paper.new()) }

// The moves that empty a whole place and report nothing. In `settle`, the crew takes away what's in
// the bin.
pub type Sweep = settle | purge | present | collect | retract

pub fn Works.swap_cassette(edit self, slot: Slot, count: Count) {
  claim before Dispenser.load(_, in_slot, loaded) { (in_slot, loaded) == (slot, count) }
  claim before Paper.swap_cassette(_, in_slot) { in_slot == slot }
  claim if self is :in_c(_) {
    Dispenser.load(_, slot, count) called
  } else {
    Paper.swap_cassette(_, slot) called
  }

  match edit self {
    :in_c(mechanics) => mechanics.load(slot, count)
    :on_paper(paper) => paper.swap_cassette(slot)
  }
}

// Here and in `pick`, `left` is how many notes the cassette has.
pub fn Works.flaw(edit self, slot: Slot, left: Count, position: Position, misfeed: Misfeed) {
  claim if self is :in_c(_) {
    Dispenser.flaw.calls.size == 1 and Dispenser.flaw(_, slot, position, misfeed) called
  } else {
    Paper.flaw.calls.size == 1 and Paper.flaw(_, slot, left, position, misfeed) called
  }

  match edit self {
    :in_c(mechanics) => mechanics.flaw(slot, position, misfeed)
    :on_paper(paper) => paper.flaw(slot, left, position, misfeed)
  }
}

pub fn Works.pick(edit self, slot: Slot, left: Count) -> Feed {
  claim if self is :in_c(_) {
    Dispenser.pick.calls.size == 1 and Dispenser.pick(_, slot) returned result
  } else {
    Paper.feed(_, slot, left) returned result
  }

  match edit self {
    :in_c(mechanics) => mechanics.pick(slot)
    :on_paper(paper) => paper.feed(slot, left)
  }
}

// Paper only keeps track of flaws, so it has nothing to sweep.
pub fn Works.sweep(edit self, sweep: Sweep) {
  if edit self is :in_c(mechanics) {
    match sweep {
      :settle => mechanics.settle()
      :purge => mechanics.purge()
      :present => mechanics.present()
      :collect => mechanics.collect()
      :retract => mechanics.retract()
    }
  }
}

// Moves the notes in `counts` to where the old core left them.
pub fn Works.run_old_core(edit self, edit counts: Counts, amount: Amount) -> Reply {
  claim if self is :in_c(_) {
    Dispenser.run_old_core.calls.size == 1 and Dispenser.run_old_core(_, amount) returned result
  } else {
    Paper.run_old_core.calls.size == 1 and Paper.run_old_core(_, _, amount) returned result
  }

  match edit self {
    :in_c(mechanics) => {
      reply = mechanics.run_old_core(amount)
      counts = mechanics.counts()
      reply
    }
    :on_paper(paper) => paper.run_old_core(edit counts, amount)
  }
}

// Panics unless the C counters match `books`.
pub fn Works.audit(self, books: Counts) {
  :in_c(mechanics) = self else return
  counters = mechanics.counts()
  if counters != books {
    panic("the C module counts {counters}, but the books have {books}")
  }
}
