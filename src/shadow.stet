// Serves each withdrawal on two machines, one with the old core and one with the new.
import ./choice { choose, is_best }
import ./dispenser { Counts, Misfeed, Position, Reply }
import ./machine { Machine, Refill }
import ./new_core
import ./notes { Amount, Notes, Slot, max_bundle, no_notes, note_count, pays, slots, value }

pub table Core | label: Str {
  older        | "old"
  newer        | "new"
}

pub data Withdrawal { amount: Amount, is_collected: Bool = true }

pub type Outcome =
  | presented(Notes)
  | no_combination
  | overlooked(Notes)  // refused for lack of notes, though these would have done
  | gave_up            // refused after too many misfeeds

// What one machine did with a withdrawal.
pub data Service { outcome: Outcome, before: Counts, after: Counts }

pub fn Service.rejected(self) -> Notes {
  var notes = no_notes
  for slot in 0..slots { notes[slot] = @after.rejected[slot] - @before.rejected[slot] }
  notes
}

pub fn Service.ran_out(self, slot: Slot) -> Bool {
  @before.cassettes[slot] > 0 and @after.cassettes[slot] == 0
}

pub data Both<T> { older: T, newer: T }

pub fn Both.of(self, core: Core) -> read T {
  match core {
    :older => @older
    :newer => @newer
  }
}

pub fn bundles_differ(served: Both<Service>) -> Bool {
  served.older.outcome is :presented(one)
    and served.newer.outcome is :presented(other)
    and one != other
}

pub type Shadow { older: Machine, newer: Machine }
  claim @older.is_idle() and @newer.is_idle()

pub fn Shadow.new() -> Shadow { Shadow { older: Machine.new(), newer: Machine.new() } }

pub fn Shadow.of(self, core: Core) -> read Machine {
  match core {
    :older => @older
    :newer => @newer
  }
}

pub fn Shadow.refill(edit self, refill: Refill) {
  @older.refill(refill)
  @newer.refill(refill)
}

pub fn Shadow.flaw(edit self, slot: Slot, position: Position, misfeed: Misfeed) {
  @older.flaw(slot, position, misfeed)
  @newer.flaw(slot, position, misfeed)
}

pub fn Shadow.withdraw(edit self, withdrawal: Withdrawal) -> Both<Service> {
  Both {
    older: serve(edit @older, :older, withdrawal),
    newer: serve(edit @newer, :newer, withdrawal),
  }
}

fn serve(edit machine: Machine, core: Core, withdrawal: Withdrawal) -> Service {
  proved require machine.is_idle()
  claim machine.is_idle()
    and result.before == (old machine).counts
    and result.after == machine.counts

  claim if result.outcome is :presented(bundle) {
    value(bundle) == withdrawal.amount and note_count(bundle) <= max_bundle
  }

  // The new core has no other way to refuse, and either core's is only called this if it's true.
  claim if core is :newer { result.outcome is :presented(_) | :no_combination }
  claim if result.outcome is :no_combination {
    every bundle: Notes {
      not pays(bundle, withdrawal.amount, result.after.cassettes, max_bundle)
    }
  }

  claim if result.outcome is :overlooked(bundle) {
    is_best(bundle, withdrawal.amount, result.after.cassettes, max_bundle)
  }

  // Nothing enters a cassette or leaves the bin.
  claim every slot in 0..slots {
    result.after.cassettes[slot] <= result.before.cassettes[slot]
      and result.after.rejected[slot] >= result.before.rejected[slot]
  }

  // The bundle goes to the customer or to the bin, and nothing else does.
  claim every slot in 0..slots {
    shown = if result.outcome is :presented(bundle) { bundle[slot] } else { 0 }
    taken = if withdrawal.is_collected { shown } else { 0 }
    result.after.paid[slot] == result.before.paid[slot] + taken
      and result.after.uncollected[slot] == result.before.uncollected[slot] + shown - taken
  }

  before = machine.counts
  reply: Reply = match core {
    :older => machine.run_old_core(withdrawal.amount)
    :newer => if new_core.dispense(edit machine, withdrawal.amount) {
      :presented
    } else {
      :refused(:lack_of_notes)
    }
  }

  outcome: Outcome = match reply {
    :presented => :presented(machine.counts.tray)
    :refused(:misfeeds) => :gave_up
    :refused(:lack_of_notes) => match choose(
      withdrawal.amount, machine.counts.cassettes, max_bundle,
    ) {
      some(bundle) => :overlooked(bundle)
      none => :no_combination
    }
  }

  if reply is :presented {
    if withdrawal.is_collected { machine.collect() } else { machine.retract() }
  }

  Service { outcome, before, after: machine.counts }
}
