// A standing load: counts that take the place of those in a journal's refills.
import ./journal { Entry, parse_cassettes }
import ./machine { Refill }
import ./notes { Count, Slot, slots }

// The count for each note, or none for one that keeps the journal's own counts.
pub type Load = [Count?; slots]

// Reads a list such as 200x50,300x100.
pub fn parse(list: Str) -> Load { parse_cassettes(list.split(',').list()) }

// Whether any refill has a count above 0 for this note.
pub fn is_ever_loaded(slot: Slot, entries: [Entry]) -> Bool {
  entries.any(entry => entry.event is :refill(refill) and refill[slot] is some(count) and count > 0)
}

// The smallest listed note that `load` could make no difference to.
pub fn first_never_loaded(load: Load, entries: [Entry]) -> Slot? {
  for slot in 0..slots {
    if load[slot] is not none and not is_ever_loaded(slot, entries) { return slot }
  }

  none
}

// What a refill says under `load`. It names the same cassettes, and an empty one stays empty.
pub fn edited(refill: Refill, load: Load) -> Refill {
  var counts = refill
  for slot in 0..slots {
    if refill[slot] is some(count) and count > 0 { counts[slot] = load[slot] else count }
  }

  counts
}

pub fn edit_refills(edit entries: [Entry], load: Load) {
  for edit entry in entries {
    if entry.event is :refill(refill) { entry.event = :refill(edited(refill, load)) }
  }
}
