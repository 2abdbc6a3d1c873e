// The new core: it picks the notes that `choose` plans, and plans again after a misfeed.
import ./choice { choose, is_best }
import ./machine { Machine }
import ./notes { Amount, Notes, max_bundle, no_notes, note_count, pays, slots, value }

// Puts `amount` in the tray and returns true, or refuses for lack of notes.
//
// A misfeed only costs the notes that misfed. Those that are already stacked stay, unless nothing
// that's left can complete them. There's no limit on tries, since each misfeed uses up a note.
pub fn dispense(edit machine: Machine, amount: Amount) -> Bool {
  proved require machine.is_idle()

  claim if result { value(machine.counts.tray) == amount } else { machine.counts.tray == no_notes }
  claim note_count(machine.counts.tray) <= max_bundle and machine.counts.stacker == no_notes

  // It only refuses if no allowed combination is left.
  claim if not result {
    every bundle: Notes {
      not pays(bundle, amount, machine.counts.cassettes, max_bundle)
    }
  }

  // It can't get there by throwing notes away: without a misfeed, nothing goes to the bin.
  claim if Machine.pick never returned :misfed(_) {
    machine.counts.rejected == (old machine).counts.rejected
  }

  // Good notes only go to the bin in a purge, of a stack that a misfeed has left with no way to be
  // completed.
  claim before Machine.purge(stuck) {
    stacked = stuck.counts.stacker
    last Machine.pick returned :misfed(_) and every rest: Notes {
      not pays(
        rest,
        amount - value(stacked),
        stuck.counts.cassettes,
        max_bundle - note_count(stacked),
      )
    }
  }

  // So a misfeed costs its own one or two notes, and at worst a stack that was one short.
  claim newly_rejected(old machine, machine)
    <= 2 * misfeeds() + (max_bundle - 1) * Machine.purge.calls.size
  claim if succeeds { Machine.purge.calls.size <= misfeeds() }

  // Notes are only picked for a plan.
  claim never uses Machine.pick except [stack]

  // Every plan is the best one for what's still owed, from what's in the cassettes by then.
  claim before stack(planned, plan) {
    stacked = planned.counts.stacker
    is_best(
      plan,
      amount - value(stacked),
      planned.counts.cassettes,
      max_bundle - note_count(stacked),
    )
  }

  // If nothing is rejected, the first plan is what's presented.
  claim if result and machine.counts.rejected == (old machine).counts.rejected {
    is_best(machine.counts.tray, amount, (old machine).counts.cassettes, max_bundle)
  }

  claim machine.has_only_fed_since(old machine)

  loop {
    // A misfeed uses up a note, and a purge empties the stacker.
    decreases (note_count(machine.counts.cassettes), note_count(machine.counts.stacker))
    invariant machine.has_only_fed_since(old machine)  // The prover is slow to find this.
    invariant if Machine.pick never returned :misfed(_) { machine.counts == (old machine).counts }
    invariant machine.counts == (old machine).counts or newly_rejected(old machine, machine) > 0
    invariant if machine.counts.stacker != no_notes { last Machine.pick returned :misfed(_) }
    invariant note_count(machine.counts.stacker) < max_bundle

    // A stack at this point is what a misfeed left behind, so each purge has a misfeed of its own.
    invariant Machine.purge.calls.size + min(note_count(machine.counts.stacker), 1) <= misfeeds()

    stacked = machine.counts.stacker
    room = max_bundle - note_count(stacked)
    if choose(amount - value(stacked), machine.counts.cassettes, room) is some(rest) {
      if stack(edit machine, rest) {
        machine.present()
        return true
      }
    } else if stacked == no_notes {
      return false
    } else {
      machine.purge()
    }
  }
}

// How many picks have misfed so far.
spec fn misfeeds() -> Int {
  Machine.pick.calls.count(call => call.result is some(:misfed(_)))
}

spec fn newly_rejected(before: Machine, after: Machine) -> Int {
  note_count(after.counts.rejected) - note_count(before.counts.rejected)
}

// Adds `plan` to the stacker, or returns false at the first misfeed. Large notes go first, so that
// a stack that has to be purged seldom has small ones in it.
fn stack(edit machine: Machine, plan: Notes) -> Bool {
  proved require every slot in 0..slots { plan[slot] <= machine.counts.cassettes[slot] }
  proved require note_count(machine.counts.stacker) + note_count(plan) <= max_bundle
  claim if result {
    every slot in 0..slots {
      machine.counts.stacker[slot] == (old machine).counts.stacker[slot] + plan[slot]
    }
  } else {
    note_count(machine.counts.cassettes) < note_count((old machine).counts.cassettes)
  }

  // It only picks what the plan still lacks, from the largest note down, and stops at a misfeed.
  claim before Machine.pick(picking, slot) {
    Machine.pick never returned :misfed(_) and every other in slot..slots {
      lacking = (old machine).counts.stacker[other] + plan[other] - picking.counts.stacker[other]
      if other == slot { lacking > 0 } else { lacking == 0 }
    }
  }

  claim misfeeds() == if result { 0 } else { 1 }
  claim if not result {
    last Machine.pick returned :misfed(_) and note_count(machine.counts.stacker) < max_bundle
  }

  claim if result {
    newly_rejected(old machine, machine) == 0
  } else {
    1 <= newly_rejected(old machine, machine) <= 2
  }

  claim machine.has_only_fed_since(old machine) and machine.counts.tray == (old machine).counts.tray

  var left = plan
  while left.find_last_where(count => count > 0) is some(next) {
    decreases note_count(left)  // Each pick that doesn't end the loop is one less to make.
    invariant every slot in 0..slots {
      left[slot] <= machine.counts.cassettes[slot]
        and machine.counts.stacker[slot] + left[slot]
          == (old machine).counts.stacker[slot] + plan[slot]
    }

    if machine.pick(next) is :misfed(_) { return false }
    left[next] -= 1
  }

  true
}
