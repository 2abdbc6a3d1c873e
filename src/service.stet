// Serves one withdrawal on one machine, with either core.
import ./choice { choose, is_best }
import ./dispenser { Counts, Reply }
import ./machine { Machine }
import ./new_core
import ./notes { Amount, Notes, Slot, max_bundle, no_notes, note_count, pays, slots, value }

pub table Core | label: Str {
  older        | "old"
  newer        | "new"
}

pub data Withdrawal { amount: Amount, is_collected: Bool = true }

pub type Outcome =
  | presented(Notes)
  | no_combination
  | overlooked(Notes)  // refused for lack of notes, though these would have done
  | gave_up            // refused after too many misfeeds

// What one machine did with a withdrawal.
pub data Service { outcome: Outcome, before: Counts, after: Counts }

pub fn Service.rejected(self) -> Notes {
  claim every slot in 0..slots {
    @before.rejected[slot] + result[slot] == @after.rejected[slot]
  }

  var notes = no_notes
  for slot in 0..slots { notes[slot] = @after.rejected[slot] - @before.rejected[slot] }
  notes
}

pub fn Service.ran_out(self, slot: Slot) -> Bool {
  @before.cassettes[slot] > 0 and @after.cassettes[slot] == 0
}

pub fn serve(edit machine: Machine, core: Core, withdrawal: Withdrawal) -> Service {
  proved require machine.is_idle()
  claim machine.is_idle()
    and result.before == (old machine).counts
    and result.after == machine.counts
  claim result.is_fair(withdrawal) and machine.loaded == (old machine).loaded
  claim if core is :newer { result.keeps_new_rules(withdrawal.amount) }

  before = machine.counts
  reply: Reply = match core {
    :older => machine.run_old_core(withdrawal.amount)
    :newer => if new_core.dispense(edit machine, withdrawal.amount) {
      :presented
    } else {
      :refused(:lack_of_notes)
    }
  }

  outcome: Outcome = match reply {
    :presented => :presented(machine.counts.tray)
    :refused(:misfeeds) => :gave_up
    :refused(:lack_of_notes) => match choose(
      withdrawal.amount, machine.counts.cassettes, max_bundle,
    ) {
      some(bundle) => :overlooked(bundle)
      none => :no_combination
    }
  }

  if reply is :presented {
    if withdrawal.is_collected { machine.collect() } else { machine.retract() }
  }

  Service { outcome, before, after: machine.counts }
}

// The rest is what the claims hold the code to.

// The rules that bind both cores.
pub spec fn Service.is_fair(self, withdrawal: Withdrawal) -> Bool {
  @has_true_outcome(withdrawal.amount) and @moves_notes_forward(withdrawal.is_collected)
}

// A bundle is exact, and a refusal is only put down to a lack of notes if that's true.
spec fn Service.has_true_outcome(self, amount: Int) -> Bool {
  match @outcome {
    :presented(bundle) => value(bundle) == amount and note_count(bundle) <= max_bundle
    :no_combination => every bundle: Notes {
      not pays(bundle, amount, @after.cassettes, max_bundle)
    }
    :overlooked(bundle) => is_best(bundle, amount, @after.cassettes, max_bundle)
    :gave_up => true
  }
}

// Nothing enters a cassette or leaves the bin. The bundle goes to the customer or to the bin, and
// all else that left a cassette was rejected.
spec fn Service.moves_notes_forward(self, is_collected: Bool) -> Bool {
  every slot in 0..slots {
    shown = if @outcome is :presented(bundle) { bundle[slot] } else { 0 }
    taken = if is_collected { shown } else { 0 }
    rejected = @after.rejected[slot] - @before.rejected[slot]
    rejected >= 0
      and @after.cassettes[slot] == @before.cassettes[slot] - shown - rejected
      and @after.paid[slot] == @before.paid[slot] + taken
      and @after.uncollected[slot] == @before.uncollected[slot] + shown - taken
  }
}

// The new core has only one way to refuse. Unless it rejects a note, a customer who could be paid
// on arrival gets the best bundle.
pub spec fn Service.keeps_new_rules(self, amount: Int) -> Bool {
  has_rejected = @after.rejected != @before.rejected
  match @outcome {
    :presented(bundle) => has_rejected or is_best(bundle, amount, @before.cassettes, max_bundle)
    :no_combination => has_rejected
      or every bundle: Notes { not pays(bundle, amount, @before.cassettes, max_bundle) }
    :overlooked(_) | :gave_up => false
  }
}
