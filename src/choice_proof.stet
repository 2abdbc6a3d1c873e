// The terms and the lemma that the search's proof uses. None of this runs.
part of choice

// Whether no note in stock, up to each slot, pays 1000 pesos for less than that slot's rate.
spec fn are_floors(rates: Rates, prices: Prices, stock: Notes) -> Bool {
  every slot in 0..slots {
    every smaller in 0..=slot {
      if stock[smaller] > 0 {
        rates[slot] is some(rate) and rate * pesos[smaller] <= 1000 * prices[smaller]
      }
    }
  }
}

spec fn Search.allows(self, bundle: Notes) -> Bool { pays(bundle, @amount, @stock, @room) }

spec fn Search.is_valid(self, best: Priced?) -> Bool {
  if best is some(bundle) {
    @allows(bundle.notes) and bundle.cost == exact_cost(bundle.notes, @stock)
  }
}

spec fn Search.is_no_worse(self, best: Priced?, other: Notes) -> Bool {
  best is some(bundle) and is_as_good(bundle.notes, other, @stock)
}

// Whether `bundle` has the same notes as `start` in all but the first `open` slots.
spec fn completes(bundle: Notes, start: Notes, open: Int) -> Bool {
  every slot in 0..slots {
    if slot >= open { bundle[slot] == start[slot] }
  }
}

// The notes that `bundle` adds to `start`, none larger than those in `slot`, cost at least its
// rate.
proof fn costs_at_least(search: Search, rate: Int, slot: Slot, start: Notes, bundle: Notes) {
  require search.rates[slot] is some(lowest) and lowest == rate
  require completes(bundle, start, slot + 1)
  require every each_slot in 0..slots {
    bundle[each_slot] <= search.stock[each_slot] and (each_slot > slot or start[each_slot] == 0)
  }

  claim (value(bundle) - value(start)) * rate
    <= 1000 * (exact_cost(bundle, search.stock) - exact_cost(start, search.stock))

  prove every at in 0..slots {
    added = bundle[at] - start[at]
    added * pesos[at] * rate
      <= 1000 * added * (if at <= 2 { 2 } else { 1 }) * share(at, search.stock)
  }
}
