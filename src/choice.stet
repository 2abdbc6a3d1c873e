// The new choice of notes.
//
// A note's price is the share of its cassette that it takes, and a small note counts double. The
// cheapest allowed combination wins. So a cassette gets dearer as it drains, and the others take
// over its work before it's empty.
//
// This file has that rule. Its parts have the search for the winner, and what the search's proof
// needs.
import ./notes {
  Notes, Slot, is_small, max_bundle, no_notes, note_count, pays, pesos, slots, value,
}

part choice_search, choice_proof

pub type Room = Int where 0 <= it <= max_bundle

// Returns the cheapest bundle of at most `room` notes from `stock` that totals `amount`. Of equally
// cheap ones, it's the one with the most of the largest note, then of the next, and so on.
pub fn choose(amount: Int, stock: Notes, room: Room) -> Notes? {
  claim if result is some(bundle) { is_best(bundle, amount, stock, room) }

  // If any combination is allowed then there's an answer.
  claim if result is none {
    every other: Notes { not pays(other, amount, stock, room) }
  }

  // Every note is a multiple of 10, and the search would be slow to find that out.
  if amount < 0 or amount % 10 != 0 { return none }
  prices = prices_for(stock)
  search = Search { amount, stock, room, prices, rates: rates_for(prices, stock) }
  search.improve(none, Priced { notes: no_notes, cost: 0 }, slots)?.notes
}

type Prices = [i128; slots]

// The price of a whole cassette of large notes. Every count in stock divides it, so that no share
// has to be rounded. With six full cassettes it's nearly 10^24, which is too large for an Int.
fn whole_cassette(stock: Notes) -> i128 {
  claim result == product(stock)

  i128(max(stock[0], 1)) * max(stock[1], 1) * max(stock[2], 1) * max(stock[3], 1) * max(stock[4], 1)
    * max(stock[5], 1)
}

fn price(slot: Slot, stock: Notes) -> i128 {
  claim if stock[slot] > 0 {
    result == (if slot <= 2 { 2 } else { 1 }) * share(slot, stock)
  }

  if stock[slot] == 0 { return 0 }  // No bundle has such a note, so any price would do.
  weight = if is_small(slot) { 2 } else { 1 }
  weight * (whole_cassette(stock) / stock[slot])
}

fn prices_for(stock: Notes) -> Prices {
  [
    price(0, stock),
    price(1, stock),
    price(2, stock),
    price(3, stock),
    price(4, stock),
    price(5, stock),
  ]
}

// The rest is the rule that the claims hold the code to. It's written separately from the prices on
// purpose, so that one slip can't change both.

// Whether `bundle` is allowed, and no other allowed combination should win over it.
pub spec fn is_best(bundle: Notes, amount: Int, stock: Notes, room: Int) -> Bool {
  pays(bundle, amount, stock, room) and every other: Notes {
    if pays(other, amount, stock, room) { is_as_good(bundle, other, stock) }
  }
}

// The cheaper one wins, and an exact tie goes to the most of the largest note, then of the next.
spec fn is_as_good(one: Notes, other: Notes, stock: Notes) -> Bool {
  opaque  // Proofs in other modules get lost in the products.

  exact_cost(one, stock) <= exact_cost(other, stock)
    and if exact_cost(one, stock) == exact_cost(other, stock) {
      largest_first(one) >= largest_first(other)
    }
}

spec fn largest_first(bundle: Notes) -> (Int, Int, Int, Int, Int, Int) {
  (bundle[5], bundle[4], bundle[3], bundle[2], bundle[1], bundle[0])
}

// The sum of a bundle's shares, with 20s, 50s and 100s counting double.
spec fn exact_cost(bundle: Notes, stock: Notes) -> Int {
  2 * bundle[0] * share(0, stock)
    + 2 * bundle[1] * share(1, stock)
    + 2 * bundle[2] * share(2, stock)
    + bundle[3] * share(3, stock)
    + bundle[4] * share(4, stock)
    + bundle[5] * share(5, stock)
}

// One note's share of its cassette, as a numerator over `product(stock)`.
spec fn share(slot: Slot, stock: Notes) -> Int {
  // Nothing is rounded.
  claim result > 0 and if stock[slot] > 0 { result * stock[slot] == product(stock) }

  var others = stock
  others[slot] = 1
  product(others)
}

// Multiplies the counts that aren't 0.
spec fn product(counts: Notes) -> Int {
  max(counts[0], 1) * max(counts[1], 1) * max(counts[2], 1) * max(counts[3], 1) * max(counts[4], 1)
    * max(counts[5], 1)
}
