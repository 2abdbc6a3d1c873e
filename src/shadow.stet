// Serves each withdrawal on two machines, one with the old core and one with the new.
import ./dispenser { Counts, Misfeed, Position }
import ./machine { Machine, Refill }
import ./new_core
import ./notes { Slot, slots }
import ./service { Core, Service, Withdrawal, serve }
import ./works { Works }

pub data Both<T> { older: T, newer: T }

pub fn Both.of(self, core: Core) -> read T {
  claim identical(result, if core is :older { @older } else { @newer })

  match core {
    :older => @older
    :newer => @newer
  }
}

pub fn bundles_differ(served: Both<Service>) -> Bool {
  served.older.outcome is :presented(one)
    and served.newer.outcome is :presented(other)
    and one != other
}

pub type Shadow { older: Machine, newer: Machine }
  claim @older.is_idle() and @newer.is_idle()
  claim @older.is_in_c() and @newer.is_in_c()

pub fn Shadow.new() -> Shadow {
  Shadow { older: Machine.new(Works.new_in_c()), newer: Machine.new(Works.new_in_c()) }
}

pub fn Shadow.of(self, core: Core) -> read Machine {
  claim identical(result, if core is :older { @older } else { @newer })

  match core {
    :older => @older
    :newer => @newer
  }
}

pub fn Shadow.refill(edit self, refill: Refill) {
  // Both machines get the cassettes that it names, keep their others, and have their bins emptied.
  claim every core: Core {
    machine = @of(core)
    machine.counts == Counts { cassettes: machine.loaded } and every slot in 0..slots {
      machine.loaded[slot] == (refill[slot] else (old self).of(core).counts.cassettes[slot])
    }
  }

  claim before Machine.refill(_, given) { given == refill }
  claim every core: Core {
    any Machine.refill(machine, _) returned _ { identical(machine, @of(core)) }
  }

  @older.refill(refill)
  @newer.refill(refill)
}

pub fn Shadow.flaw(edit self, slot: Slot, position: Position, misfeed: Misfeed) {
  // Each machine gets this flaw and no other, and no note moves.
  claim Machine.flaw.calls.size == 2
  claim every core: Core {
    any Machine.flaw(machine, _, _, _) returned _ { identical(machine, @of(core)) }
  }

  claim before Machine.flaw(_, in_slot, at, kind) {
    (in_slot, at, kind) == (slot, position, misfeed)
  }

  claim every core: Core {
    @of(core).counts == (old self).of(core).counts
      and @of(core).loaded == (old self).of(core).loaded
  }

  @older.flaw(slot, position, misfeed)
  @newer.flaw(slot, position, misfeed)
}

pub fn Shadow.withdraw(edit self, withdrawal: Withdrawal) -> Both<Service> {
  // Each core is asked once, for this amount, on its own machine.
  claim Machine.run_old_core.calls.size == 1 and new_core.dispense.calls.size == 1
  claim before Machine.run_old_core(machine, amount) {
    identical(machine, old @older) and amount == withdrawal.amount
  }

  claim before new_core.dispense(machine, amount) {
    identical(machine, old @newer) and amount == withdrawal.amount
  }

  claim never uses Machine.pick except [new_core.dispense]

  // Each service is a true account of its own machine, and keeps the rules that bind both cores.
  claim every core: Core {
    service = result.of(core)
    service.before == (old self).of(core).counts
      and service.after == @of(core).counts
      and @of(core).loaded == (old self).of(core).loaded
      and service.is_fair(withdrawal)
  }

  // The old core's outcome is what the C replied.
  claim match result.older.outcome {
    :presented(_) => Machine.run_old_core returned :presented
    :gave_up => Machine.run_old_core returned :refused(:misfeeds)
    :no_combination | :overlooked(_) => Machine.run_old_core returned :refused(:lack_of_notes)
  }

  claim result.newer.keeps_new_rules(withdrawal.amount)
  claim if Machine.pick never returned :misfed(_) {
    result.newer.after.rejected == result.newer.before.rejected
  }

  Both {
    older: serve(edit @older, :older, withdrawal),
    newer: serve(edit @newer, :newer, withdrawal),
  }
}
