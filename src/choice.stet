// The new choice of notes.
//
// A note's price is the share of its cassette that it takes, and a small note counts double. The
// cheapest allowed combination wins. So a cassette gets dearer as it drains, and the others take
// over its work before it's empty.
import ./notes {
  Notes, Slot, is_small, max_bundle, no_notes, note_count, pays, pesos, slots, value,
}

pub type Room = Int where 0 <= it <= max_bundle

// Whether `bundle` is allowed, and no other allowed combination should win over it.
pub spec fn is_best(bundle: Notes, amount: Int, stock: Notes, room: Int) -> Bool {
  pays(bundle, amount, stock, room) and every other: Notes {
    if pays(other, amount, stock, room) { is_as_good(bundle, other, stock) }
  }
}

// The cheaper one wins, and an exact tie goes to the most of the largest note, then of the next.
spec fn is_as_good(one: Notes, other: Notes, stock: Notes) -> Bool {
  opaque  // Proofs in other modules get lost in the products.

  exact_cost(one, stock) <= exact_cost(other, stock)
    and if exact_cost(one, stock) == exact_cost(other, stock) {
      largest_first(one) >= largest_first(other)
    }
}

spec fn largest_first(bundle: Notes) -> (Int, Int, Int, Int, Int, Int) {
  (bundle[5], bundle[4], bundle[3], bundle[2], bundle[1], bundle[0])
}

// The sum of a bundle's shares, with 20s, 50s and 100s counting double.
spec fn exact_cost(bundle: Notes, stock: Notes) -> Int {
  2 * bundle[0] * share(0, stock)
    + 2 * bundle[1] * share(1, stock)
    + 2 * bundle[2] * share(2, stock)
    + bundle[3] * share(3, stock)
    + bundle[4] * share(4, stock)
    + bundle[5] * share(5, stock)
}

// One note's share of its cassette, as a numerator over `product(stock)`.
spec fn share(slot: Slot, stock: Notes) -> Int {
  // Nothing is rounded.
  claim result > 0 and if stock[slot] > 0 { result * stock[slot] == product(stock) }

  var others = stock
  others[slot] = 1
  product(others)
}

// Multiplies the counts that aren't 0.
spec fn product(counts: Notes) -> Int {
  max(counts[0], 1) * max(counts[1], 1) * max(counts[2], 1) * max(counts[3], 1) * max(counts[4], 1)
    * max(counts[5], 1)
}

// Returns the cheapest bundle of at most `room` notes from `stock` that totals `amount`. Of equally
// cheap ones, it's the one with the most of the largest note, then of the next, and so on.
pub fn choose(amount: Int, stock: Notes, room: Room) -> Notes? {
  claim if result is some(bundle) { is_best(bundle, amount, stock, room) }

  // If any combination is allowed then there's an answer.
  claim if result is none {
    every other: Notes { not pays(other, amount, stock, room) }
  }

  // Every note is a multiple of 10, and the search would be slow to find that out.
  if amount < 0 or amount % 10 != 0 { return none }
  prices = prices_for(stock)
  search = Search { amount, stock, room, prices, rates: rates_for(prices, stock) }
  search.improve(none, Priced { notes: no_notes, cost: 0 }, slots)?.notes
}

type Prices = [i128; slots]

// The price of a whole cassette of large notes. Every count in stock divides it, so that no share
// has to be rounded. With six full cassettes it's nearly 10^24, which is too large for an Int.
fn whole_cassette(stock: Notes) -> i128 {
  claim result == product(stock)

  i128(max(stock[0], 1)) * max(stock[1], 1) * max(stock[2], 1) * max(stock[3], 1) * max(stock[4], 1)
    * max(stock[5], 1)
}

fn price(slot: Slot, stock: Notes) -> i128 {
  claim if stock[slot] > 0 {
    result == (if slot <= 2 { 2 } else { 1 }) * share(slot, stock)
  }

  if stock[slot] == 0 { return 0 }  // No bundle has such a note, so any price would do.
  weight = if is_small(slot) { 2 } else { 1 }
  weight * (whole_cassette(stock) / stock[slot])
}

fn prices_for(stock: Notes) -> Prices {
  [
    price(0, stock),
    price(1, stock),
    price(2, stock),
    price(3, stock),
    price(4, stock),
    price(5, stock),
  ]
}

// For each slot, the least that 1000 pesos cost in one kind of note, of those in stock that are no
// larger than its own. It's none if they've all run out.
type Rates = [i128?; slots]

const per_thousand: [Int; slots] = [50, 20, 10, 5, 2, 1]

fn rates_for(prices: Prices, stock: Notes) -> Rates {
  claim are_floors(result, prices, stock)

  var rates: Rates = [none; slots], lowest: i128? = none
  for slot in 0..slots {
    if stock[slot] > 0 {
      rate = prices[slot] * per_thousand[slot]
      lowest = min(lowest else rate, rate)
    }

    rates[slot] = lowest
  }

  rates
}

spec fn are_floors(rates: Rates, prices: Prices, stock: Notes) -> Bool {
  every slot in 0..slots {
    every smaller in 0..=slot {
      if stock[smaller] > 0 {
        rates[slot] is some(rate) and rate * pesos[smaller] <= 1000 * prices[smaller]
      }
    }
  }
}

type Search { amount: Int, stock: Notes, room: Room, prices: Prices, rates: Rates }
  claim @prices == prices_for(@stock) and are_floors(@rates, @prices, @stock)

// The search keeps a running cost, since adding it up at each step would take most of its time.
type Priced { notes: Notes, cost: i128 }

spec fn Search.allows(self, bundle: Notes) -> Bool { pays(bundle, @amount, @stock, @room) }

spec fn Search.is_valid(self, best: Priced?) -> Bool {
  if best is some(bundle) {
    @allows(bundle.notes) and bundle.cost == exact_cost(bundle.notes, @stock)
  }
}

spec fn Search.is_no_worse(self, best: Priced?, other: Notes) -> Bool {
  best is some(bundle) and is_as_good(bundle.notes, other, @stock)
}

// Whether `bundle` has the same notes as `start` in all but the first `open` slots.
spec fn completes(bundle: Notes, start: Notes, open: Int) -> Bool {
  every slot in 0..slots {
    if slot >= open { bundle[slot] == start[slot] }
  }
}

// The notes that `bundle` adds to `start`, none larger than those in `slot`, cost at least its
// rate.
proof fn costs_at_least(search: Search, rate: Int, slot: Slot, start: Notes, bundle: Notes) {
  require search.rates[slot] is some(lowest) and lowest == rate
  require completes(bundle, start, slot + 1)
  require every each_slot in 0..slots {
    bundle[each_slot] <= search.stock[each_slot] and (each_slot > slot or start[each_slot] == 0)
  }

  claim (value(bundle) - value(start)) * rate
    <= 1000 * (exact_cost(bundle, search.stock) - exact_cost(start, search.stock))

  prove every at in 0..slots {
    added = bundle[at] - start[at]
    added * pesos[at] * rate
      <= 1000 * added * (if at <= 2 { 2 } else { 1 }) * share(at, search.stock)
  }
}

// Whether `start` would cost at least as much as `best`, even if all that's still owed were paid at
// the lowest rate of the notes up to `slot`.
fn Search.is_hopeless(self, best: Priced?, start: Priced, slot: Slot) -> Bool {
  proved require every at in 0..=slot { start.notes[at] == 0 }
  proved require start.cost == exact_cost(start.notes, @stock) and value(start.notes) < @amount
  claim if result {
    every other: Notes {
      if @allows(other) and completes(other, start.notes, slot + 1) {
        best is some(bundle) and bundle.cost <= exact_cost(other, @stock)
      }
    }
  }

  rate = @rates[slot] else return true
  owed = @amount - value(start.notes)
  prove every other: Notes {
    if @allows(other) and completes(other, start.notes, slot + 1) {
      owed * rate <= 1000 * (exact_cost(other, @stock) - start.cost)
    }
  } by {
    costs_at_least(self, rate, slot, start.notes, other)
  }

  best is some(bundle) and 1000 * (bundle.cost - start.cost) <= owed * rate
}

// Tries each way to fill the first `open` slots of `start`, and returns the cheapest of those
// bundles and `best`. Larger notes are tried first, so a tie goes to the bundle that's found first.
fn Search.improve(self, best: Priced?, start: Priced, open: Int) -> Priced? {
  proved require 0 <= open <= slots
  proved require every slot in 0..slots {
    start.notes[slot] <= if slot < open { 0 } else { @stock[slot] }
  }

  proved require value(start.notes) <= @amount and note_count(start.notes) <= @room
  proved require start.cost == exact_cost(start.notes, @stock) and @is_valid(best)

  // `best` came earlier in that order than anything that's tried here.
  proved require if best is some(bundle) {
    largest_first(bundle.notes) > largest_first(start.notes)
      and not completes(bundle.notes, start.notes, open)
  }

  claim @is_valid(result)
  claim result == best or result is some(bundle) and completes(bundle.notes, start.notes, open)
  claim if best is some(bundle) { @is_no_worse(result, bundle.notes) }
  claim every other: Notes {
    if @allows(other) and completes(other, start.notes, open) { @is_no_worse(result, other) }
  }

  decreases open

  prove every other: Notes {
    if completes(other, start.notes, open) { start.cost <= exact_cost(other, @stock) }
  }

  if best is some(bundle) and bundle.cost <= start.cost { return best }
  owed = @amount - value(start.notes)
  if owed == 0 { return start }
  if open == 0 { return best }

  slot = open - 1
  room = @room - note_count(start.notes)
  if owed > room * pesos[slot] { return best }
  if @is_hopeless(best, start, slot) { return best }

  var found = best
  for count in reverse 0..min(owed / pesos[slot], min(room, @stock[slot])) + 1 {
    invariant found == best
      or found is some(bundle)
        and completes(bundle.notes, start.notes, open)
        and bundle.notes[slot] >= count
    invariant every other: Notes {
      if @allows(other) and completes(other, start.notes, open) and other[slot] >= count {
        @is_no_worse(found, other)
      }
    }

    var longer = start
    longer.notes[slot] = count
    longer.cost += count * @prices[slot]
    found = @improve(found, longer, slot)
  }

  found
}
