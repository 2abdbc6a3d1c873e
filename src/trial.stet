// Replays a journal on one core alone, to see whether a load lasts.
import ./choice { choose }
import ./dispenser { Dispenser }
import ./journal { Entry }
import ./loads { Load, edited, is_edit_of, is_left_in, was_met }
import ./machine { Machine }
import ./notes {
  Amount, Count, Notes, Slot, SlotSet, cassette_capacity, fullest_load, max_bundle, no_notes,
  note_count, pays, slots, value,
}
import ./paper { old_choice }
import ./service { Core, Service, serve }
import ./works { Works }

// The fewest notes that a withdrawal may leave in a cassette. No advice could hold a larger one.
pub type Reserve = Int where 1 <= it <= fullest_load

// A cassette that still has a full bundle can do its part of any withdrawal.
pub const default_reserve: Reserve = max_bundle

pub type Trial = lasted(Usage) | fell_short(Shortfall)

// What a core did with a load. A cassette that no withdrawal took from has no low point.
pub data Usage { refused: Int = 0, lowest: [LowPoint?; slots] = [none; slots] }
pub data LowPoint { count: Count, when: Text }

// The withdrawal that a load is turned down for, and each cassette that was short at it.
pub data Shortfall { cause: Cause, when: Text, is_short: SlotSet }

pub type Cause =
  | below_reserve  // it left cassettes below the reserve
  | too_few        // it was refused, though full cassettes would have paid it

// It stops at the first withdrawal that leaves a cassette below the reserve, since nothing after
// that could make the load last. It plays on past the first customer for whom there are too few
// notes, who only decides the trial of a load that keeps the reserve.
pub fn try_load(
  take works: Works,
  core: Core,
  load: Load,
  entries: [Entry],
  reserve: Reserve,
) -> Trial {
  // One machine gets each entry once, in order, with its refills edited as `--load` edits them.
  claim Machine.new.calls.size == 1 and Dispenser.new never called
  claim before Machine.new(given) { identical(given, works) }
  claim before Machine.refill(_, given) {
    entries.get(events_played())?.event is some(:refill(written))
      and is_edit_of(given, written, load)
  }

  claim before Machine.flaw(_, slot, position, misfeed) {
    entries.get(events_played())?.event == :misfeed(slot, position, misfeed)
  }

  claim before serve(_, by_core, withdrawal) {
    by_core == core and entries.get(events_played())?.event == :withdraw(withdrawal)
  }

  // A load only lasts if no withdrawal in the whole journal left a cassette short.
  claim if result is :lasted(_) {
    events_played() == entries.size and has_lasted_so_far(reserve)
  }

  // So it has at least the reserve of each note that a withdrawal meets.
  claim if result is :lasted(_) { holds_reserve_where_met(load, entries, reserve) }

  // A fall is reported if there was one, and only then.
  claim if result is :fell_short(shortfall) {
    (shortfall.cause is :below_reserve) == not has_lasted_so_far(reserve)
  }

  // It's a true account of the first withdrawal that left a cassette short.
  claim before serve(_, _, _) { has_lasted_so_far(reserve) }
  claim if result is :fell_short(shortfall) and not has_lasted_so_far(reserve) {
    last serve returned service
      and entries.get(events_played() - 1) is some(entry)
      and shortfall.when == entry.when
      and shortfall.is_short.has(true)
      and every slot in 0..slots {
        shortfall.is_short[slot] == leaves_short(service, slot, reserve)
      }
  }

  // A load that kept the reserve is only turned down if the reserve is less than a full bundle, and
  // somebody was refused an amount that the loaded kinds of note can make.
  claim if result is :fell_short(shortfall) and has_lasted_so_far(reserve) {
    reserve < 40
      and events_played() == entries.size
      and shortfall.is_short.has(true)
      and has_refused_a_payable_amount()
  }

  // Under a load that lasts, the new core only refuses what fuller cassettes couldn't pay either.
  claim if result is :lasted(_) and core is :newer {
    every serve(_, _, withdrawal) returned service {
      pays_if_any_load_could(service, withdrawal.amount)
    }
  }

  // The refusals are all counted, and each cassette has the fewest notes that a withdrawal left.
  claim if result is :lasted(usage) { usage.is_true_so_far() }
  claim before Usage.add(_, when, service) {
    last serve returned service
      and entries.get(events_played() - 1) is some(entry)
      and when == entry.when
  }

  var machine = Machine.new(works), usage = Usage {}
  var first_too_few: Shortfall? = none
  for at, entry in entries {
    invariant events_played() == at and has_lasted_so_far(reserve) and usage.is_true_so_far()
    invariant every slot in 0..slots {
      if load[slot] is some(count) and count > 0 and is_left_in(slot, entries[..at]) {
        0 < machine.counts.cassettes[slot] <= count
      }
    }

    invariant if first_too_few is some(shortfall) {
      shortfall.cause is :too_few
        and reserve < 40
        and shortfall.is_short.has(true)
        and has_refused_a_payable_amount()
    }

    match entry.event {
      :refill(refill) => machine.refill(edited(refill, load))
      :misfeed(slot, position, misfeed) => machine.flaw(slot, position, misfeed)
      :withdraw(withdrawal) => {
        service = serve(edit machine, core, withdrawal)
        is_below = cassettes_below_reserve(service, reserve)
        if is_below.has(true) {
          return :fell_short(Shortfall {
            cause: :below_reserve,
            when: entry.when,
            is_short: is_below,
          })
        }

        usage.add(entry.when, service)
        if first_too_few is none
            and cassettes_with_too_few(core, withdrawal.amount, service) is some(has_too_few) {
          first_too_few = Shortfall { cause: :too_few, when: entry.when, is_short: has_too_few }
        }
      }
    }
  }

  if first_too_few is some(shortfall) { :fell_short(shortfall) } else { :lasted(usage) }
}

// A trial ends before any cassette can be found drained. So one that's empty when a customer
// arrives isn't loaded yet, or its latest refill said 0, and it doesn't count.
fn cassettes_below_reserve(service: Service, reserve: Reserve) -> SlotSet {
  var is_below = [false; slots]
  for slot in 0..slots {
    is_below[slot] = service.before.cassettes[slot] > 0 and service.after.cassettes[slot] < reserve
  }

  is_below
}

// The cassettes that had too few notes for the bundle that full ones would have paid. Returns none
// unless `service` is a refusal that full ones would have avoided.
fn cassettes_with_too_few(core: Core, amount: Amount, service: Service) -> SlotSet? {
  proved require every slot in 0..slots {
    (service.before.cassettes[slot] == 0) == (service.after.cassettes[slot] == 0)
  }

  // A cassette only has too few if it has less than a full bundle, and the amount can be made.
  claim if result is some(has_too_few) {
    has_too_few.has(true)
      and not pays_if_any_load_could(service, amount)
      and every slot in 0..slots {
        if has_too_few[slot] { 0 < service.after.cassettes[slot] < 40 }
      }
  }

  claim if result is none and core is :newer and service.outcome is :no_combination {
    pays_if_any_load_could(service, amount)
      or any bundle: Notes { pays(bundle, amount, service.after.cassettes, 40) }
  }

  if service.outcome is :presented(_) | :gave_up { return none }

  // A cassette that still has a full bundle can't have too few. That's the usual case, and seeing
  // it here saves planning a bundle at every refusal.
  left = service.after.cassettes
  if left.all(count => count == 0 or count >= max_bundle) { return none }

  var full = no_notes
  for slot in 0..slots {
    if left[slot] > 0 { full[slot] = cassette_capacity }
  }

  bundle = try match core {
    :older => old_choice(amount, full)
    :newer => choose(amount, full, max_bundle)
  }

  var has_too_few = [false; slots]
  for slot in 0..slots { has_too_few[slot] = left[slot] < bundle[slot] }
  if has_too_few.has(true) { has_too_few } else { none }
}

fn Usage.add(edit self, when: Str, service: Service) {
  // A low point only moves for a count that's lower still, so a tie keeps the earlier time.
  claim every slot in 0..slots {
    earlier = (old @lowest)[slot]
    left = service.after.cassettes[slot]
    if takes_from(service, slot)
        and (earlier is none or earlier is some(low) and left < low.count) {
      @lowest[slot] is some(low) and low.count == left and low.when == when
    } else {
      @lowest[slot] == earlier
    }
  }

  claim @refused == old @refused + if service.outcome is :presented(_) { 0 } else { 1 }

  if service.outcome is not :presented(_) { @refused += 1 }
  for slot in 0..slots {
    count = service.after.cassettes[slot]
    if count == service.before.cassettes[slot] { continue }
    if @lowest[slot] is some(earlier) and earlier.count <= count { continue }
    @lowest[slot] = LowPoint { count, when }
  }
}

// The rest is what the claims hold the code to.

// How many events the machine has been given so far.
spec fn events_played() -> Int {
  Machine.refill.calls.size + Machine.flaw.calls.size + serve.calls.size
}

spec fn has_lasted_so_far(reserve: Int) -> Bool {
  every serve(_, _, _) returned service {
    every slot in 0..slots { not leaves_short(service, slot, reserve) }
  }
}

spec fn holds_reserve_where_met(load: Load, entries: [Entry], reserve: Int) -> Bool {
  every slot in 0..slots {
    if load[slot] is some(count) and count > 0 and was_met(slot, entries) { count >= reserve }
  }
}

spec fn leaves_short(service: Service, slot: Slot, reserve: Int) -> Bool {
  service.before.cassettes[slot] != 0 and service.after.cassettes[slot] <= reserve - 1
}

spec fn Usage.is_true_so_far(self) -> Bool {
  @refused == serve.calls.count(
    call => call.result is some(service) and service.outcome is not :presented(_)
  )
    and every slot in 0..slots {
      (every serve(_, _, _) returned service {
        if takes_from(service, slot) {
          @lowest[slot] is some(low) and low.count <= service.after.cassettes[slot]
        }
      })
        and if @lowest[slot] is some(low) {
          any serve(_, _, _) returned service {
            takes_from(service, slot) and service.after.cassettes[slot] == low.count
          }
        }
    }
}

spec fn takes_from(service: Service, slot: Slot) -> Bool {
  service.after.cassettes[slot] != service.before.cassettes[slot]
}

spec fn has_refused_a_payable_amount() -> Bool {
  any serve(_, _, withdrawal) returned service {
    not pays_if_any_load_could(service, withdrawal.amount)
  }
}

// Whether the customer was paid, unless no 40 notes of the loaded kinds make the amount.
spec fn pays_if_any_load_could(service: Service, amount: Int) -> Bool {
  service.outcome is :presented(_) or every bundle: Notes {
    value(bundle) != amount
      or note_count(bundle) > 40
      or any slot in 0..slots { bundle[slot] > 0 and service.before.cassettes[slot] == 0 }
  }
}
