// Finds a standing load that would have lasted, by the steps that the operator would take by hand.
import ./dispenser { Dispenser }
import ./journal { Entry }
import ./loads { Load, is_ever_loaded, is_ever_met, was_loaded, was_met }
import ./notes { Slot, SlotSet, fullest_load, pesos, slots, strap }
import ./service { Core }
import ./trial { Reserve, Shortfall, Trial, Usage, try_load }
import ./works { Works }

// The last load that was tried, and how it did. If it fell short, no load was found.
pub data Advice { load: Load, reserve: Reserve, trial: Trial }

// A strap of each note that the journal ever loads, or none if it loads nothing.
pub fn first_load(entries: [Entry]) -> Load? {
  claim every slot in 0..slots {
    count = if result is some(load) { load[slot] } else { none }
    if was_loaded(slot, entries) { count == 100 } else { count is none }
  }

  claim if result is some(load) {
    any slot in 0..slots { load[slot] is not none }
  }

  var load: Load = [none; slots]
  for slot in 0..slots {
    if is_ever_loaded(slot, entries) { load[slot] = strap }
  }

  if load == [none; slots] { none } else { load }
}

pub fn advise(core: Core, first: Load, entries: [Entry], reserve: Reserve) -> Advice {
  proved require is_in_straps(first)

  // A call into the C costs far more than the move that it makes. So however many loads are tried,
  // just one replay is on the C mechanics.
  claim Dispenser.new.calls.size == 1

  // No advised count is below the reserve, and no strap is spent on a note that nobody could get.
  claim if result.trial is :lasted(_) {
    every slot in 0..slots {
      if result.load[slot] is some(count) {
        count >= reserve and (was_met(slot, entries) or count - 100 < reserve)
      }
    }
  }

  // Every other count is the search's, and so is whether a load is found.
  claim before search(on_core, from, searched, to_keep) {
    (on_core, from, to_keep) == (core, first, reserve) and identical(searched, entries)
  }

  claim last search returned found and found.trial == result.trial and every slot in 0..slots {
    if was_met(slot, entries) or result.trial is :fell_short(_) {
      result.load[slot] == found.load[slot]
    }
  }

  claim is_in_straps(result.load)
    and has_same_notes(result.load, first)
    and result.reserve == reserve

  // What's said of the load is what its replay on the C showed.
  claim last try_load(on_works, on_core, tried, replayed, to_keep) returned outcome
    and on_works is :in_c(_)
    and (on_core, tried, to_keep) == (core, result.load, reserve)
    and identical(replayed, entries)
    and outcome == result.trial

  var advice = search(core, first, entries, reserve)
  if advice.trial is :lasted(_) {
    advice.load = with_reserve_where_unmet(advice.load, entries, reserve)
  }

  advice.check_on_c(core, entries)
  advice
}

// A replay shows nothing about a note that no withdrawal meets, so it gets the fewest straps that
// hold the reserve.
fn with_reserve_where_unmet(take load: Load, entries: [Entry], reserve: Reserve) -> Load {
  for slot in 0..slots {
    if load[slot] is not none and not is_ever_met(slot, entries) {
      load[slot] = reserve.round_up(strap)
    }
  }

  load
}

// The search was on paper. This panics unless the C does the same with the load that it ended at.
fn Advice.check_on_c(self, core: Core, entries: [Entry]) {
  if try_load(Works.new_in_c(), core, @load, entries, @reserve) != @trial {
    panic("the C module and its model on paper disagree about a load")
  }
}

fn search(core: Core, first: Load, entries: [Entry], reserve: Reserve) -> Advice {
  proved require is_in_straps(first)
  claim Dispenser.new never called

  // It follows the steps, and stops at the first load that lasts.
  claim before try_load(_, on_core, tried, replayed, to_keep) {
    on_core == core
      and identical(replayed, entries)
      and to_keep == reserve
      and if try_load never called {
        tried == first
      } else {
        last try_load(_, _, earlier, _, _) returned outcome
          and outcome is :fell_short(shortfall)
          and is_next_step(tried, earlier, shortfall.is_short)
      }
  }

  // The load is the one that was tried, and it only gives up once every note is at 9900.
  claim last try_load(_, _, tried, _, _) returned outcome
    and tried == result.load
    and outcome == result.trial
  claim is_in_straps(result.load)
    and has_same_notes(result.load, first)
    and result.reserve == reserve
  claim if result.trial is :fell_short(_) { room_in(result.load) == 0 }

  var load = first
  loop {
    decreases room_in(load)

    // A larger load changes the core's earlier choices too, so each trial is from the start.
    trial = try_load(Works.new_on_paper(), core, load, entries, reserve)
    :fell_short(shortfall) = trial else return Advice { load, reserve, trial }
    load = next_load(load, shortfall.is_short) else return Advice { load, reserve, trial }
  }
}

// Adds to the cassettes that fell short or, if they're full, to the others. Returns none if every
// cassette is full.
fn next_load(load: Load, is_short: SlotSet) -> Load? {
  proved require is_in_straps(load)
  claim if result is some(next) {
    is_next_step(next, load, is_short)
      and is_in_straps(next)
      and has_same_notes(next, load)
      and 0 <= room_in(next) < room_in(load)
  } else {
    room_in(load) == 0
  }

  add_straps(load, is_short) else add_straps(load, [true; slots])
}

// Returns none if there's no room in any of the chosen cassettes.
fn add_straps(load: Load, is_chosen: SlotSet) -> Load? {
  proved require is_in_straps(load)
  claim (result is none)
    == every slot in 0..slots { not is_chosen[slot] or room_at(load, slot) == 0 }
  claim if result is some(larger) {
    every slot in 0..slots {
      if is_chosen[slot] and load[slot] is some(count) and count != 9900 {
        larger[slot] == count + 100
      } else {
        larger[slot] == load[slot]
      }
    }
  }

  var larger = load
  for slot in 0..slots {
    if is_chosen[slot] and load[slot] is some(count) and count < fullest_load {
      larger[slot] = count + strap
    }
  }

  if larger == load { none } else { larger }
}

pub fn Advice.describe(self, core: Core) -> Text {
  match @trial {
    :lasted(usage) => "{core.label}  {describe_load(@load, usage)}"
    :fell_short(shortfall) => "{core.label}  {describe_shortfall(shortfall, @reserve)}"
  }
}

fn describe_load(load: Load, usage: Usage) -> Text {
  var items = List<Text>(), total = 0, details = ""
  for slot in 0..slots {
    count = load[slot] else continue
    items.push("{count}x{pesos[slot]}")
    total += count * pesos[slot]
    details.add(match usage.lowest[slot] {
      some(low) => "  {pesos[slot]}s lowest {low.count} at {low.when}\n"
      none => "  {pesos[slot]}s unused\n"
    })
  }

  "load {items.join(",")}: {total} pesos, {usage.refused} refused\n{details}"
}

fn describe_shortfall(shortfall: Shortfall, reserve: Reserve) -> Text {
  smallest = shortfall.is_short.find(true) else panic("a shortfall has a short cassette")
  reason = match shortfall.cause {
    :below_reserve => "{pesos[smallest]}s fall below {reserve}"
    :too_few => "too few {pesos[smallest]}s for a customer"
  }

  "no load found: {reason} at {shortfall.when}\n"
}

// The rest is what the claims hold the code to. They spell out 100 and 9900, so that they'd catch
// a slip in `strap` or `fullest_load`.

// Whether each count is of whole straps that fit in a cassette.
spec fn is_in_straps(load: Load) -> Bool {
  every slot in 0..slots {
    if load[slot] is some(count) { 100 <= count <= 9900 and count % 100 == 0 }
  }
}

spec fn has_same_notes(one: Load, other: Load) -> Bool {
  every slot in 0..slots { (one[slot] is none) == (other[slot] is none) }
}

// Step 3 of the advice.
spec fn is_next_step(load: Load, earlier: Load, is_short: SlotSet) -> Bool {
  are_short_ones_full = every slot in 0..slots { not is_short[slot] or room_at(earlier, slot) == 0 }
  every slot in 0..slots {
    grows = room_at(earlier, slot) > 0 and (is_short[slot] or are_short_ones_full)
    room_at(load, slot) == room_at(earlier, slot) - if grows { 100 } else { 0 }
  }
}

spec fn room_at(load: Load, slot: Slot) -> Int { 9900 - (load[slot] else 9900) }

spec fn room_in(load: Load) -> Int {
  room_at(load, 0)
    + room_at(load, 1)
    + room_at(load, 2)
    + room_at(load, 3)
    + room_at(load, 4)
    + room_at(load, 5)
}
