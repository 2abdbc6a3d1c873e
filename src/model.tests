// A model that follows each note by itself. A cassette is a queue of notes, each sound or flawed.
import ./choice { choose }
import ./dispenser { Misfeed }
import ./machine { Refill }
import ./notes { Notes, Slot, value }
import ./service { Core }

pub const faces = [20, 50, 100, 200, 500, 1000]

pub type Model {
  core: Core,
  queues: List<List<Misfeed?>> = List.filled(6, []),
  pub readonly rejected: Notes = [0; 6],
  pub readonly has_given_up: Bool = false,  // whether the last request ended at its third misfeed
}

pub fn Model.new(core: Core) -> Model { Model { core } }

// Swaps in cassettes of sound notes, and empties the bin.
pub fn Model.refill(edit self, counts: Refill) {
  for slot in 0..6 {
    if counts[slot] is some(count) { @queues[slot] = List.filled(count, none) }
  }

  @rejected = [0; 6]
}

pub fn Model.flaw(edit self, slot: Slot, position: Int, misfeed: Misfeed) {
  if position <= @queues[slot].size { @queues[slot][position - 1] = misfeed }
}

// Returns the bundle, or none for a refusal.
pub fn Model.withdraw(edit self, amount: Int) -> Notes? {
  match @core {
    :older => @old_bundle(amount)
    :newer => @new_bundle(amount)
  }
}

pub fn Model.stock(self) -> Notes {
  var stock: Notes = [0; 6]
  for slot, queue in @queues { stock[slot] = queue.size }
  stock
}

// Picks `plan` from the largest note down, and returns false at a misfeed.
fn Model.stack(edit self, plan: Notes, edit stacked: Notes) -> Bool {
  for slot in reverse 0..6 {
    for _ in 0..plan[slot] {
      if @queues[slot].remove(0) is some(misfeed) {
        @rejected[slot] += 1
        if misfeed is :double and not @queues[slot].is_empty() {
          _ = @queues[slot].remove(0)
          @rejected[slot] += 1
        }

        return false
      }

      stacked[slot] += 1
    }
  }

  true
}

fn Model.purge(edit self, stacked: Notes) {
  for slot in 0..6 { @rejected[slot] += stacked[slot] }
}

fn Model.old_bundle(edit self, amount: Int) -> Notes? {
  @has_given_up = false
  for _ in 0..3 {
    var plan: Notes = [0; 6], owed = amount, stacked: Notes = [0; 6]
    for slot in reverse 0..6 {
      while owed >= faces[slot] and plan[slot] < @queues[slot].size {
        plan[slot] += 1
        owed -= faces[slot]
      }
    }

    if owed > 0 or plan.sum() > 40 { return none }
    if @stack(plan, edit stacked) { return stacked }
    @purge(stacked)
  }

  @has_given_up = true
  none
}

// This models the recovery. It shares `choose`, which has a model of its own in choice.tests.
fn Model.new_bundle(edit self, amount: Int) -> Notes? {
  while choose(amount, @stock(), 40) is not none {
    var stacked: Notes = [0; 6]
    while choose(amount - value(stacked), @stock(), 40 - stacked.sum()) is some(plan) {
      if @stack(plan, edit stacked) { return stacked }
    }

    @purge(stacked)
  }

  none
}
