// The new choice of notes.
//
// A note's price is the share of its cassette that it takes, and a small note counts double. The
// cheapest allowed combination wins. So a cassette gets dearer as it drains, and the others take
// over its work before it's empty.
import ./notes {
  Count, Notes, Slot, is_small, max_bundle, no_notes, note_count, pays, pesos, slots, value,
}

// The price of a whole cassette of large notes. It's large so that shares can be whole numbers.
const whole_cassette = 1_000_000_000_000

type Price = Int where 0 <= it <= 2 * whole_cassette
type Prices = [Price; slots]
pub type Room = Int where 0 <= it <= max_bundle

fn price(slot: Slot, left: Count) -> Price {
  if left == 0 { return 0 }  // No bundle has such a note, so any price would do.
  weight = if is_small(slot) { 2 } else { 1 }
  weight * whole_cassette / left
}

fn prices_for(stock: Notes) -> Prices {
  [
    price(0, stock[0]),
    price(1, stock[1]),
    price(2, stock[2]),
    price(3, stock[3]),
    price(4, stock[4]),
    price(5, stock[5]),
  ]
}

fn cost(bundle: Notes, prices: Prices) -> Int {
  bundle[0] * prices[0]
    + bundle[1] * prices[1]
    + bundle[2] * prices[2]
    + bundle[3] * prices[3]
    + bundle[4] * prices[4]
    + bundle[5] * prices[5]
}

// Whether `bundle` is allowed, and no other allowed combination should win over it.
pub spec fn is_best(bundle: Notes, amount: Int, stock: Notes, room: Int) -> Bool {
  pays(bundle, amount, stock, room) and every other: Notes {
    if pays(other, amount, stock, room) { is_as_good(bundle, other, stock) }
  }
}

// The cheaper one wins, and an exact tie goes to the most of the largest note, then of the next.
spec fn is_as_good(one: Notes, other: Notes, stock: Notes) -> Bool {
  exact_cost(one, stock) <= exact_cost(other, stock)
    and if exact_cost(one, stock) == exact_cost(other, stock) {
      largest_first(one) >= largest_first(other)
    }
}

spec fn largest_first(bundle: Notes) -> (Int, Int, Int, Int, Int, Int) {
  (bundle[5], bundle[4], bundle[3], bundle[2], bundle[1], bundle[0])
}

// The sum of a bundle's shares, with 20s, 50s and 100s counting double.
spec fn exact_cost(bundle: Notes, stock: Notes) -> Int {
  2 * bundle[0] * share(0, stock)
    + 2 * bundle[1] * share(1, stock)
    + 2 * bundle[2] * share(2, stock)
    + bundle[3] * share(3, stock)
    + bundle[4] * share(4, stock)
    + bundle[5] * share(5, stock)
}

// One note's share of its cassette, as a numerator over `product(stock)`.
spec fn share(slot: Slot, stock: Notes) -> Int {
  // Nothing is rounded.
  claim result > 0 and if stock[slot] > 0 { result * stock[slot] == product(stock) }

  var others = stock
  others[slot] = 1
  product(others)
}

// Multiplies the counts that aren't 0.
spec fn product(counts: Notes) -> Int {
  max(counts[0], 1) * max(counts[1], 1) * max(counts[2], 1) * max(counts[3], 1) * max(counts[4], 1)
    * max(counts[5], 1)
}

// Returns the cheapest bundle of at most `room` notes from `stock` that totals `amount`. Of equally
// cheap ones, it's the one with the most of the largest note, then of the next, and so on.
pub fn choose(amount: Int, stock: Notes, room: Room) -> Notes? {
  claim if result is some(bundle) { is_best(bundle, amount, stock, room) }

  // If any combination is allowed then there's an answer, and none is cheaper.
  claim every other: Notes {
    if pays(other, amount, stock, room) { is_as_cheap(result, other, prices_for(stock)) }
  }

  // Every note is a multiple of 10, and the search would be slow to find that out.
  if amount < 0 or amount % 10 != 0 { return none }
  Search { amount, stock, room, prices: prices_for(stock) }.improve(none, no_notes, slots)
}

type Search { amount: Int, stock: Notes, room: Room, prices: Prices }

spec fn is_as_cheap(best: Notes?, other: Notes, prices: Prices) -> Bool {
  best is some(bundle) and cost(bundle, prices) <= cost(other, prices)
}

spec fn Search.allows(self, bundle: Notes) -> Bool { pays(bundle, @amount, @stock, @room) }

// Whether `bundle` has the same notes as `start` in all but the first `open` slots.
spec fn completes(bundle: Notes, start: Notes, open: Int) -> Bool {
  every slot in 0..slots {
    if slot >= open { bundle[slot] == start[slot] }
  }
}

// Tries each way to fill the first `open` slots of `start`, and returns the cheapest of those
// bundles and `best`.
fn Search.improve(self, best: Notes?, start: Notes, open: Int) -> Notes? {
  proved require 0 <= open <= slots
  proved require every slot in 0..slots {
    start[slot] <= if slot < open { 0 } else { @stock[slot] }
  }

  proved require value(start) <= @amount and note_count(start) <= @room
  proved require if best is some(bundle) { @allows(bundle) }
  claim if result is some(bundle) { @allows(bundle) }
  claim if best is some(bundle) { is_as_cheap(result, bundle, @prices) }
  claim every other: Notes {
    if @allows(other) and completes(other, start, open) { is_as_cheap(result, other, @prices) }
  }

  decreases open

  if best is some(bundle) and cost(bundle, @prices) <= cost(start, @prices) { return best }
  owed = @amount - value(start)
  if owed == 0 { return start }
  if open == 0 { return best }

  slot = open - 1
  room = @room - note_count(start)
  if owed > room * pesos[slot] { return best }

  var found = best
  for count in reverse 0..min(owed / pesos[slot], min(room, @stock[slot])) + 1 {
    invariant every other: Notes {
      if @allows(other) and completes(other, start, open) and other[slot] >= count {
        is_as_cheap(found, other, @prices)
      }
    }

    var longer = start
    longer[slot] = count
    found = @improve(found, longer, slot)
  }

  found
}
