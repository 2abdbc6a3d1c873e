// A standing load: counts that take the place of those in a journal's refills.
import ./journal { Entry, parse_cassettes }
import ./machine { Refill }
import ./notes { Count, Slot, slots }

// The count for each note, or none for one that keeps the journal's own counts.
pub type Load = [Count?; slots]

// Reads a list such as 200x50,300x100.
pub fn parse(list: Str) -> Load { parse_cassettes(list.split(',').list()) }

// Whether any refill has a count above 0 for this note.
pub fn is_ever_loaded(slot: Slot, entries: [Entry]) -> Bool {
  claim result == was_loaded(slot, entries)

  entries.any(entry => entry.event is :refill(refill) and refill[slot] is some(count) and count > 0)
}

// Whether this note is in the machine during any withdrawal, even a refused one.
pub fn is_ever_met(slot: Slot, entries: [Entry]) -> Bool {
  claim result == was_met(slot, entries)

  var is_in = false, has_met = false
  for at, entry in entries {
    invariant is_in == is_left_in(slot, entries[..at]) and has_met == was_met(slot, entries[..at])

    if entry.event is :refill(refill) and refill[slot] is some(count) { is_in = count > 0 }
    if entry.event is :withdraw(_) and is_in { has_met = true }
  }

  has_met
}

// The smallest listed note that `load` could make no difference to.
pub fn first_never_loaded(load: Load, entries: [Entry]) -> Slot? {
  claim if result is some(slot) { load[slot] is not none and not was_loaded(slot, entries) }
  claim if result is none {
    every slot in 0..slots { load[slot] is none or was_loaded(slot, entries) }
  }

  for slot in 0..slots {
    if load[slot] is not none and not is_ever_loaded(slot, entries) { return slot }
  }

  none
}

// What a refill says under `load`. It names the same cassettes, and an empty one stays empty.
pub fn edited(refill: Refill, load: Load) -> Refill {
  claim is_edit_of(result, refill, load)

  var counts = refill
  for slot in 0..slots {
    if refill[slot] is some(count) and count > 0 { counts[slot] = load[slot] else count }
  }

  counts
}

pub fn edit_refills(edit entries: [Entry], load: Load) {
  // Every entry keeps its place and its time, and only a refill's counts change.
  claim entries.size == (old entries).size and every at in 0..entries.size {
    written = (old entries)[at]
    entries[at].when == written.when
      and if written.event is :refill(refill) {
        entries[at].event is :refill(given) and is_edit_of(given, refill, load)
      } else {
        entries[at].event == written.event
      }
  }

  for edit entry in entries {
    if entry.event is :refill(refill) { entry.event = :refill(edited(refill, load)) }
  }
}

// The rest is what the claims hold the code to.

// Whether any refill puts the note in the machine.
pub spec fn was_loaded(slot: Slot, entries: [Entry]) -> Bool {
  any entry in entries {
    entry.event is :refill(refill) and (refill[slot] else 0) != 0
  }
}

// Whether `given` is what the operator would make of `written` by hand.
pub spec fn is_edit_of(given: Refill, written: Refill, load: Load) -> Bool {
  every slot in 0..slots {
    is_kept = written[slot] is none or written[slot] == 0 or load[slot] is none
    given[slot] == if is_kept { written[slot] } else { load[slot] }
  }
}

// Whether the note is ever in the machine during a withdrawal.
pub spec fn was_met(slot: Slot, entries: [Entry]) -> Bool {
  latest = entries.last() else return false
  earlier = entries[..entries.size - 1]
  was_met(slot, earlier) or (latest.event is :withdraw(_) and is_left_in(slot, earlier))
}

// Whether the latest refill to name the note said more than 0.
pub spec fn is_left_in(slot: Slot, entries: [Entry]) -> Bool {
  latest = entries.last() else return false
  if latest.event is :refill(refill) and refill[slot] is some(count) { return count != 0 }
  is_left_in(slot, entries[..entries.size - 1])
}
