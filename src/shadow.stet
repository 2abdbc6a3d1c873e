// Serves each withdrawal on two machines, one with the old core and one with the new.
import ./choice { choose, is_best }
import ./dispenser { Counts, Misfeed, Position, Reply }
import ./machine { Machine, Refill }
import ./new_core
import ./notes { Amount, Notes, Slot, max_bundle, no_notes, note_count, pays, slots, value }
import ./works { Works }

pub table Core | label: Str {
  older        | "old"
  newer        | "new"
}

pub data Withdrawal { amount: Amount, is_collected: Bool = true }

pub type Outcome =
  | presented(Notes)
  | no_combination
  | overlooked(Notes)  // refused for lack of notes, though these would have done
  | gave_up            // refused after too many misfeeds

// What one machine did with a withdrawal.
pub data Service { outcome: Outcome, before: Counts, after: Counts }

pub fn Service.rejected(self) -> Notes {
  claim every slot in 0..slots {
    @before.rejected[slot] + result[slot] == @after.rejected[slot]
  }

  var notes = no_notes
  for slot in 0..slots { notes[slot] = @after.rejected[slot] - @before.rejected[slot] }
  notes
}

pub fn Service.ran_out(self, slot: Slot) -> Bool {
  @before.cassettes[slot] > 0 and @after.cassettes[slot] == 0
}

// The rules that bind both cores.
spec fn Service.is_fair(self, withdrawal: Withdrawal) -> Bool {
  @has_true_outcome(withdrawal.amount) and @moves_notes_forward(withdrawal.is_collected)
}

// A bundle is exact, and a refusal is only put down to a lack of notes if that's true.
spec fn Service.has_true_outcome(self, amount: Int) -> Bool {
  match @outcome {
    :presented(bundle) => value(bundle) == amount and note_count(bundle) <= max_bundle
    :no_combination => every bundle: Notes {
      not pays(bundle, amount, @after.cassettes, max_bundle)
    }
    :overlooked(bundle) => is_best(bundle, amount, @after.cassettes, max_bundle)
    :gave_up => true
  }
}

// Nothing enters a cassette or leaves the bin. The bundle goes to the customer or to the bin, and
// all else that left a cassette was rejected.
spec fn Service.moves_notes_forward(self, is_collected: Bool) -> Bool {
  every slot in 0..slots {
    shown = if @outcome is :presented(bundle) { bundle[slot] } else { 0 }
    taken = if is_collected { shown } else { 0 }
    rejected = @after.rejected[slot] - @before.rejected[slot]
    rejected >= 0
      and @after.cassettes[slot] == @before.cassettes[slot] - shown - rejected
      and @after.paid[slot] == @before.paid[slot] + taken
      and @after.uncollected[slot] == @before.uncollected[slot] + shown - taken
  }
}

// The new core has only one way to refuse. Unless it rejects a note, a customer who could be paid
// on arrival gets the best bundle.
spec fn Service.keeps_new_rules(self, amount: Int) -> Bool {
  has_rejected = @after.rejected != @before.rejected
  match @outcome {
    :presented(bundle) => has_rejected or is_best(bundle, amount, @before.cassettes, max_bundle)
    :no_combination => has_rejected
      or every bundle: Notes { not pays(bundle, amount, @before.cassettes, max_bundle) }
    :overlooked(_) | :gave_up => false
  }
}

pub data Both<T> { older: T, newer: T }

pub fn Both.of(self, core: Core) -> read T {
  claim identical(result, if core is :older { @older } else { @newer })

  match core {
    :older => @older
    :newer => @newer
  }
}

pub fn bundles_differ(served: Both<Service>) -> Bool {
  served.older.outcome is :presented(one)
    and served.newer.outcome is :presented(other)
    and one != other
}

pub type Shadow { older: Machine, newer: Machine }
  claim @older.is_idle() and @newer.is_idle()
  claim @older.is_in_c() and @newer.is_in_c()

pub fn Shadow.new() -> Shadow {
  Shadow { older: Machine.new(Works.new_in_c()), newer: Machine.new(Works.new_in_c()) }
}

pub fn Shadow.of(self, core: Core) -> read Machine {
  claim identical(result, if core is :older { @older } else { @newer })

  match core {
    :older => @older
    :newer => @newer
  }
}

pub fn Shadow.refill(edit self, refill: Refill) {
  // Both machines get the cassettes that it names, keep their others, and have their bins emptied.
  claim every core: Core {
    machine = @of(core)
    machine.counts == Counts { cassettes: machine.loaded } and every slot in 0..slots {
      machine.loaded[slot] == (refill[slot] else (old self).of(core).counts.cassettes[slot])
    }
  }

  claim before Machine.refill(_, given) { given == refill }
  claim every core: Core {
    any Machine.refill(machine, _) returned _ { identical(machine, @of(core)) }
  }

  @older.refill(refill)
  @newer.refill(refill)
}

pub fn Shadow.flaw(edit self, slot: Slot, position: Position, misfeed: Misfeed) {
  // Each machine gets this flaw and no other, and no note moves.
  claim Machine.flaw.calls.size == 2
  claim every core: Core {
    any Machine.flaw(machine, _, _, _) returned _ { identical(machine, @of(core)) }
  }

  claim before Machine.flaw(_, in_slot, at, kind) {
    (in_slot, at, kind) == (slot, position, misfeed)
  }

  claim every core: Core {
    @of(core).counts == (old self).of(core).counts
      and @of(core).loaded == (old self).of(core).loaded
  }

  @older.flaw(slot, position, misfeed)
  @newer.flaw(slot, position, misfeed)
}

pub fn Shadow.withdraw(edit self, withdrawal: Withdrawal) -> Both<Service> {
  // Each core is asked once, for this amount, on its own machine.
  claim Machine.run_old_core.calls.size == 1 and new_core.dispense.calls.size == 1
  claim before Machine.run_old_core(machine, amount) {
    identical(machine, old @older) and amount == withdrawal.amount
  }

  claim before new_core.dispense(machine, amount) {
    identical(machine, old @newer) and amount == withdrawal.amount
  }

  claim never uses Machine.pick except [new_core.dispense]

  // Each service is a true account of its own machine, and keeps the rules that bind both cores.
  claim every core: Core {
    service = result.of(core)
    service.before == (old self).of(core).counts
      and service.after == @of(core).counts
      and @of(core).loaded == (old self).of(core).loaded
      and service.is_fair(withdrawal)
  }

  // The old core's outcome is what the C replied.
  claim match result.older.outcome {
    :presented(_) => Machine.run_old_core returned :presented
    :gave_up => Machine.run_old_core returned :refused(:misfeeds)
    :no_combination | :overlooked(_) => Machine.run_old_core returned :refused(:lack_of_notes)
  }

  claim result.newer.keeps_new_rules(withdrawal.amount)
  claim if Machine.pick never returned :misfed(_) {
    result.newer.after.rejected == result.newer.before.rejected
  }

  Both {
    older: serve(edit @older, :older, withdrawal),
    newer: serve(edit @newer, :newer, withdrawal),
  }
}

pub fn serve(edit machine: Machine, core: Core, withdrawal: Withdrawal) -> Service {
  proved require machine.is_idle()
  claim machine.is_idle()
    and result.before == (old machine).counts
    and result.after == machine.counts
  claim result.is_fair(withdrawal) and machine.loaded == (old machine).loaded
  claim if core is :newer { result.keeps_new_rules(withdrawal.amount) }

  before = machine.counts
  reply: Reply = match core {
    :older => machine.run_old_core(withdrawal.amount)
    :newer => if new_core.dispense(edit machine, withdrawal.amount) {
      :presented
    } else {
      :refused(:lack_of_notes)
    }
  }

  outcome: Outcome = match reply {
    :presented => :presented(machine.counts.tray)
    :refused(:misfeeds) => :gave_up
    :refused(:lack_of_notes) => match choose(
      withdrawal.amount, machine.counts.cassettes, max_bundle,
    ) {
      some(bundle) => :overlooked(bundle)
      none => :no_combination
    }
  }

  if reply is :presented {
    if withdrawal.is_collected { machine.collect() } else { machine.retract() }
  }

  Service { outcome, before, after: machine.counts }
}
