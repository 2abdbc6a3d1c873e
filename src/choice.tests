// Notes are listed as [20s, 50s, 100s, 200s, 500s, 1000s].
const even_load: Notes = [0, 1000, 1000, 1000, 1000, 0]

test "with plenty of everything, large notes pay" {
  expect choose(1750, even_load, 40) == [0, 1, 0, 1, 3, 0]
}

test "three 200s save a 100, unless the 200s are the scarce ones" {
  expect choose(600, [0, 0, 300, 1000, 1000, 0], 40) == [0, 0, 0, 3, 0, 0]
  expect choose(600, [0, 0, 1000, 300, 1000, 0], 40) == [0, 0, 1, 0, 1, 0]
}

test "two 100s stand in for a 200 only if they hold over twice as much money" {
  expect choose(200, [0, 0, 400, 100, 0, 0], 40) == [0, 0, 0, 1, 0, 0]
  expect choose(200, [0, 0, 401, 100, 0, 0], 40) == [0, 0, 2, 0, 0, 0]
}

test "amounts that defeat largest-first are paid" {
  expect choose(60, [9, 9, 0, 0, 0, 0], 40) == [3, 0, 0, 0, 0, 0]
  expect choose(110, [9, 9, 9, 0, 0, 0], 40) == [3, 1, 0, 0, 0, 0]
  expect choose(800, [0, 0, 0, 9, 9, 0], 40) == [0, 0, 0, 4, 0, 0]
}

test "a bundle may fill the presenter, and no more" {
  expect choose(20_000, even_load, 40) == [0, 0, 0, 0, 40, 0]
  expect choose(20_050, even_load, 40) is none
}

test "an amount that no notes make has no bundle" {
  expect choose(each(-20, 10, 30, 105, Int.max_value() - 7), [9999; 6], 40) is none
  expect choose(20, no_notes, 40) is none
}

// Every allowed combination, in order of the most of the largest note, then of the next.
fn allowed_bundles(amount: Int, stock: Notes, room: Room) -> List<Notes> {
  var bundles: List<Notes> = [no_notes]
  for slot in reverse 0..6 {
    var longer = List<Notes>()
    for bundle in bundles {
      most = min(stock[slot], room - bundle.sum())
      for count in reverse 0..=most {
        var next = bundle
        next[slot] = count
        if worth(next) == amount or slot > 0 and worth(next) < amount { longer.push(next) }
      }
    }

    bundles = longer
  }

  bundles
}

fn worth(bundle: Notes) -> Int {
  var total = 0
  for slot, face in [20, 50, 100, 200, 500, 1000] { total += face * bundle[slot] }
  total
}

// Adds up the differences between the two bundles' shares as a fraction.
fn is_cheaper(one: Notes, other: Notes, stock: Notes) -> Bool {
  var numerator: i128 = 0, denominator: i128 = 1
  for slot, weight in [2, 2, 2, 1, 1, 1] {
    if one[slot] == other[slot] { continue }
    numerator = numerator * stock[slot] + weight * (one[slot] - other[slot]) * denominator
    denominator *= stock[slot]
  }

  numerator < 0
}

fn first_of_the_cheapest(amount: Int, stock: Notes, room: Room) -> Notes? {
  allowed = allowed_bundles(amount, stock, room)
  var best = try allowed.first()
  for bundle in allowed {
    if is_cheaper(bundle, best, stock) { best = bundle }
  }

  best
}

type Few = Int where 0 <= it <= 4

test "agrees with trying every bundle" (few: [Few; 6], wanted: [Few; 6], room: Room) {
  stock: Notes = [few[0], few[1], few[2], few[3], few[4], few[5]]
  amount = worth([wanted[0], wanted[1], wanted[2], wanted[3], wanted[4], wanted[5]])
  expect choose(amount, stock, room) == first_of_the_cheapest(amount, stock, room)
}

type Tens = Int where 1 <= it <= 200

test "agrees with trying every bundle, at any counts" (stock: Notes, tens: Tens) {
  expect choose(10 * tens, stock, 40) == first_of_the_cheapest(10 * tens, stock, 40)
}

// Multiples of this load make a peso cost the same in every cassette.
const level_load: Notes = [100, 40, 20, 5, 2, 1]

type Multiple = Int where 1 <= it <= 99
type Cassette = level | one_short | one_over | empty

test "agrees with trying every bundle, among ties and near ties" (
  multiple: Multiple,
  cassettes: [Cassette; 6],
  tens: Tens,
) {
  var stock = no_notes
  for slot, cassette in cassettes {
    stock[slot] = match cassette {
      :level => multiple * level_load[slot]
      :one_short => multiple * level_load[slot] - 1
      :one_over => multiple * level_load[slot] + 1
      :empty => 0
    }
  }

  expect choose(10 * tens, stock, 40) == first_of_the_cheapest(10 * tens, stock, 40)
}

test "shares are exact with six cassettes that are full or nearly so" {
  stock: Notes = each([9999; 6], [9999, 9998, 9997, 9995, 9991, 9989])
  amount = each(60, 1110, 1990)
  expect choose(amount, stock, 40) == first_of_the_cheapest(amount, stock, 40)
  expect choose(40_000, stock, 40) == [0, 0, 0, 0, 0, 40]
}
