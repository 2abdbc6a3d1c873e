// Notes are listed as [20s, 50s, 100s, 200s, 500s, 1000s].
const even_load: Notes = [0, 1000, 1000, 1000, 1000, 0]

test "with plenty of everything, large notes pay" {
  expect choose(1750, even_load, 40) == [0, 1, 0, 1, 3, 0]
}

test "three 200s save a 100, unless the 200s are the scarce ones" {
  expect choose(600, [0, 0, 300, 1000, 1000, 0], 40) == [0, 0, 0, 3, 0, 0]
  expect choose(600, [0, 0, 1000, 300, 1000, 0], 40) == [0, 0, 1, 0, 1, 0]
}

test "two 100s stand in for a 200 only if they hold over twice as much money" {
  expect choose(200, [0, 0, 400, 100, 0, 0], 40) == [0, 0, 0, 1, 0, 0]
  expect choose(200, [0, 0, 401, 100, 0, 0], 40) == [0, 0, 2, 0, 0, 0]
}

test "amounts that defeat largest-first are paid" {
  expect choose(60, [9, 9, 0, 0, 0, 0], 40) == [3, 0, 0, 0, 0, 0]
  expect choose(110, [9, 9, 9, 0, 0, 0], 40) == [3, 1, 0, 0, 0, 0]
  expect choose(800, [0, 0, 0, 9, 9, 0], 40) == [0, 0, 0, 4, 0, 0]
}

test "a bundle may fill the presenter, and no more" {
  expect choose(20_000, even_load, 40) == [0, 0, 0, 0, 40, 0]
  expect choose(20_050, even_load, 40) is none
}

test "an amount that no notes make has no bundle" {
  expect choose(each(-20, 10, 30, 105, Int.max_value() - 7), [9999; 6], 40) is none
  expect choose(20, no_notes, 40) is none
}

// Every bundle that can be made from `stock`.
fn all_bundles(stock: Notes) -> List<Notes> {
  var bundles: List<Notes> = [no_notes]
  for slot in 0..6 {
    var longer = List<Notes>()
    for bundle in bundles {
      for count in 0..=stock[slot] {
        var next = bundle
        next[slot] = count
        longer.push(next)
      }
    }

    bundles = longer
  }

  bundles
}

type Few = Int where 0 <= it <= 4

// The model's shares are exact, in twelfths, so rounding may break a tie differently.
test "agrees with trying every bundle" (few: [Few; 6], wanted: [Few; 6], room: Room) {
  stock: Notes = [few[0], few[1], few[2], few[3], few[4], few[5]]
  amount = worth([wanted[0], wanted[1], wanted[2], wanted[3], wanted[4], wanted[5]])
  allowed = all_bundles(stock).filter(bundle => worth(bundle) == amount and bundle.sum() <= room)
  chosen = choose(amount, stock, room) else {
    expect allowed.is_empty()
    return
  }

  expect allowed.has(chosen)
  expect allowed.all(other => twelfths(chosen, stock) <= twelfths(other, stock))
}

fn worth(bundle: Notes) -> Int {
  var total = 0
  for slot, face in [20, 50, 100, 200, 500, 1000] { total += face * bundle[slot] }
  total
}

fn twelfths(bundle: Notes, stock: Notes) -> Int {
  var total = 0
  for slot, weight in [2, 2, 2, 1, 1, 1] {
    if bundle[slot] > 0 { total += weight * 12 * bundle[slot] / stock[slot] }
  }

  total
}
