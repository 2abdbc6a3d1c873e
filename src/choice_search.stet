// The search for the cheapest bundle. It settles how many of the largest note to take, then of the
// next, and drops each branch that can't beat the best bundle so far.
part of choice

type Search { amount: Int, stock: Notes, room: Room, prices: Prices, rates: Rates }
  claim @prices == prices_for(@stock) and are_floors(@rates, @prices, @stock)

// The search keeps a running cost, since adding it up at each step would take most of its time.
type Priced { notes: Notes, cost: i128 }

// Returns the cheapest of `best` and the bundles that filling the first `open` slots of `start`
// could make. Larger notes are tried first, so a tie goes to the bundle that's found first, and a
// branch that could only tie is dropped too.
fn Search.improve(self, best: Priced?, start: Priced, open: Int) -> Priced? {
  proved require 0 <= open <= slots
  proved require every slot in 0..slots {
    start.notes[slot] <= if slot < open { 0 } else { @stock[slot] }
  }

  proved require value(start.notes) <= @amount and note_count(start.notes) <= @room
  proved require start.cost == exact_cost(start.notes, @stock) and @is_valid(best)

  // `best` came earlier in that order than anything that's tried here.
  proved require if best is some(bundle) {
    largest_first(bundle.notes) > largest_first(start.notes)
      and not completes(bundle.notes, start.notes, open)
  }

  claim @is_valid(result)
  claim result == best or result is some(bundle) and completes(bundle.notes, start.notes, open)
  claim if best is some(bundle) { @is_no_worse(result, bundle.notes) }
  claim every other: Notes {
    if @allows(other) and completes(other, start.notes, open) { @is_no_worse(result, other) }
  }

  decreases open

  prove every other: Notes {
    if completes(other, start.notes, open) { start.cost <= exact_cost(other, @stock) }
  }

  // More notes would only add to the cost.
  if best is some(bundle) and bundle.cost <= start.cost { return best }

  owed = @amount - value(start.notes)
  if owed == 0 { return start }  // It's complete, and cheaper than `best`.
  if open == 0 { return best }   // No kind of note is left to pay the rest.

  // Even the largest note that's still open can't pay the rest within the room.
  slot = open - 1
  room = @room - note_count(start.notes)
  if owed > room * pesos[slot] { return best }

  // The rest can't be paid cheaply enough.
  if @is_hopeless(best, start, slot) { return best }

  var found = best
  for count in reverse 0..min(owed / pesos[slot], min(room, @stock[slot])) + 1 {
    invariant found == best
      or found is some(bundle)
        and completes(bundle.notes, start.notes, open)
        and bundle.notes[slot] >= count
    invariant every other: Notes {
      if @allows(other) and completes(other, start.notes, open) and other[slot] >= count {
        @is_no_worse(found, other)
      }
    }

    var longer = start
    longer.notes[slot] = count
    longer.cost += count * @prices[slot]
    found = @improve(found, longer, slot)
  }

  found
}

// Whether `start` would cost at least as much as `best`, even if all that's still owed were paid at
// the lowest rate of the notes up to `slot`.
fn Search.is_hopeless(self, best: Priced?, start: Priced, slot: Slot) -> Bool {
  proved require every at in 0..=slot { start.notes[at] == 0 }
  proved require start.cost == exact_cost(start.notes, @stock) and value(start.notes) < @amount
  claim if result {
    every other: Notes {
      if @allows(other) and completes(other, start.notes, slot + 1) {
        best is some(bundle) and bundle.cost <= exact_cost(other, @stock)
      }
    }
  }

  rate = @rates[slot] else return true  // Those notes have all run out.
  owed = @amount - value(start.notes)
  prove every other: Notes {
    if @allows(other) and completes(other, start.notes, slot + 1) {
      owed * rate <= 1000 * (exact_cost(other, @stock) - start.cost)
    }
  } by {
    costs_at_least(self, rate, slot, start.notes, other)
  }

  best is some(bundle) and 1000 * (bundle.cost - start.cost) <= owed * rate
}

// For each slot, the least that 1000 pesos cost in one kind of note, of those in stock that are no
// larger than its own. It's none if they've all run out.
//
// A rate is for 1000 pesos because every note divides that amount, so no rate has to be rounded.
type Rates = [i128?; slots]

// How many of each note make 1000 pesos.
const notes_per_thousand: [Int; slots] = [50, 20, 10, 5, 2, 1]

fn rates_for(prices: Prices, stock: Notes) -> Rates {
  claim are_floors(result, prices, stock)

  var rates: Rates = [none; slots], lowest: i128? = none
  for slot in 0..slots {
    if stock[slot] > 0 {
      rate = prices[slot] * notes_per_thousand[slot]
      lowest = min(lowest else rate, rate)
    }

    rates[slot] = lowest
  }

  rates
}
