// Peso banknotes, counted by denomination.

// A machine has one cassette slot for each denomination, from the smallest to the largest.
pub const slots = 6
pub type Slot = Int where 0 <= it < slots
pub const pesos: [Int; slots] = [20, 50, 100, 200, 500, 1000]

// The most notes that a cassette holds, and that the presenter can hand over at once.
pub const cassette_capacity = 9999
pub const max_bundle = 40

// Notes come in straps, and advice only loads whole ones.
pub const strap = 100
pub const fullest_load = cassette_capacity / strap * strap

pub type Count = Int where 0 <= it <= cassette_capacity

// The pesos that a customer asks for.
pub type Amount = Int where it >= 1

// How many notes of each denomination are in one place, by slot.
pub type Notes = [Count; slots]
pub const no_notes: Notes = [0; slots]

// Whether each slot is one of those meant.
pub type SlotSet = [Bool; slots]

pub fn is_small(slot: Slot) -> Bool { pesos[slot] <= 100 }

pub fn value(notes: Notes) -> Int {
  20 * notes[0] + 50 * notes[1] + 100 * notes[2] + 200 * notes[3] + 500 * notes[4] + 1000 * notes[5]
}

pub fn note_count(notes: Notes) -> Int {
  notes[0] + notes[1] + notes[2] + notes[3] + notes[4] + notes[5]
}

// The code and its claims both use these two, so a slip in one would change both.
claim every notes: Notes {
  value(notes) == range_list(0, slots).sum(slot => pesos[slot] * notes[slot])
    and note_count(notes) == notes.sum()
}

// Whether `bundle` is an allowed combination: it's exact, has at most `room` notes, and is in
// stock.
pub spec fn pays(bundle: Notes, amount: Int, stock: Notes, room: Int) -> Bool {
  value(bundle) == amount
    and note_count(bundle) <= room
    and every slot in 0..slots { bundle[slot] <= stock[slot] }
}

test "a note is worth its denomination" {
  slot = each(0..slots)
  var notes = no_notes
  notes[slot] = 3
  expect value(notes) == 3 * pesos[slot] and note_count(notes) == 3
}
