// Notes are listed as [20s, 50s, 100s, 200s, 500s, 1000s].
import server/scenarios
import ./command { expect_report_before }

const even_load: Notes = [0, 1000, 1000, 1000, 1000, 0]

test "with plenty of everything, large notes pay" {
  expect choose(1750, even_load, 40) == [0, 1, 0, 1, 3, 0]
}

test "three 200s save a 100, unless the 200s are the scarce ones" {
  expect choose(600, [0, 0, 300, 1000, 1000, 0], 40) == [0, 0, 0, 3, 0, 0]
  expect choose(600, [0, 0, 1000, 300, 1000, 0], 40) == [0, 0, 1, 0, 1, 0]
}

test "two 100s stand in for a 200 only if they hold over twice as much money" {
  expect choose(200, [0, 0, 400, 100, 0, 0], 40) == [0, 0, 0, 1, 0, 0]
  expect choose(200, [0, 0, 401, 100, 0, 0], 40) == [0, 0, 2, 0, 0, 0]
}

test "amounts that defeat largest-first are paid" {
  expect choose(60, [9, 9, 0, 0, 0, 0], 40) == [3, 0, 0, 0, 0, 0]
  expect choose(110, [9, 9, 9, 0, 0, 0], 40) == [3, 1, 0, 0, 0, 0]
  expect choose(800, [0, 0, 0, 9, 9, 0], 40) == [0, 0, 0, 4, 0, 0]
}

test "a bundle may fill the presenter, and no more" {
  expect choose(20_000, even_load, 40) == [0, 0, 0, 0, 40, 0]
  expect choose(20_050, even_load, 40) is none
}

test "an amount that no notes make has no bundle" {
  expect choose(each(-20, 10, 30, 105, Int.max_value() - 7), [9999; 6], 40) is none
  expect choose(20, no_notes, 40) is none
}

// Every allowed combination, in order of the most of the largest note, then of the next.
fn allowed_bundles(amount: Int, stock: Notes, room: Room) -> List<Notes> {
  var bundles: List<Notes> = [no_notes]
  for slot in reverse 0..6 {
    var longer = List<Notes>()
    for bundle in bundles {
      most = min(stock[slot], room - bundle.sum())
      for count in reverse 0..=most {
        var next = bundle
        next[slot] = count
        if worth(next) == amount or slot > 0 and worth(next) < amount { longer.push(next) }
      }
    }

    bundles = longer
  }

  bundles
}

fn worth(bundle: Notes) -> Int {
  var total = 0
  for slot, face in [20, 50, 100, 200, 500, 1000] { total += face * bundle[slot] }
  total
}

// Adds up the differences between the two bundles' shares as a fraction.
fn is_cheaper(one: Notes, other: Notes, stock: Notes) -> Bool {
  var numerator: i128 = 0, denominator: i128 = 1
  for slot, weight in [2, 2, 2, 1, 1, 1] {
    if one[slot] == other[slot] { continue }
    numerator = numerator * stock[slot] + weight * (one[slot] - other[slot]) * denominator
    denominator *= stock[slot]
  }

  numerator < 0
}

fn first_of_the_cheapest(amount: Int, stock: Notes, room: Room) -> Notes? {
  allowed = allowed_bundles(amount, stock, room)
  var best = try allowed.first()
  for bundle in allowed {
    if is_cheaper(bundle, best, stock) { best = bundle }
  }

  best
}

type Few = Int where 0 <= it <= 4

test "agrees with trying every bundle" (few: [Few; 6], wanted: [Few; 6], room: Room) {
  stock: Notes = [few[0], few[1], few[2], few[3], few[4], few[5]]
  amount = worth([wanted[0], wanted[1], wanted[2], wanted[3], wanted[4], wanted[5]])
  expect choose(amount, stock, room) == first_of_the_cheapest(amount, stock, room)
}

type Tens = Int where 1 <= it <= 200

test "agrees with trying every bundle, at any counts" (stock: Notes, tens: Tens) {
  expect choose(10 * tens, stock, 40) == first_of_the_cheapest(10 * tens, stock, 40)
}

// Multiples of this load make a peso cost the same in every cassette.
const level_load: Notes = [100, 40, 20, 5, 2, 1]

type Multiple = Int where 1 <= it <= 99
type Cassette = level | one_short | one_over | empty

test "agrees with trying every bundle, among ties and near ties" (
  multiple: Multiple,
  cassettes: [Cassette; 6],
  tens: Tens,
) {
  var stock = no_notes
  for slot, cassette in cassettes {
    stock[slot] = match cassette {
      :level => multiple * level_load[slot]
      :one_short => multiple * level_load[slot] - 1
      :one_over => multiple * level_load[slot] + 1
      :empty => 0
    }
  }

  expect choose(10 * tens, stock, 40) == first_of_the_cheapest(10 * tens, stock, 40)
}

test "shares are exact with six cassettes that are full or nearly so" {
  stock: Notes = each([9999; 6], [9999, 9998, 9997, 9995, 9991, 9989])
  amount = each(60, 1110, 1990)
  expect choose(amount, stock, 40) == first_of_the_cheapest(amount, stock, 40)
  expect choose(40_000, stock, 40) == [0, 0, 0, 0, 0, 40]
}

// Ties and near ties, as the report shows them.

test "a tie is paid in the larger notes" with scenarios {
  expect_report_before(
    :totals,
    """
      2027-01-04 08:00 refill 1200x100 300x200
      2027-01-04 09:00 withdraw 2000
      """,
    """
      At the end
      note  core  loaded  paid  rejected  uncollected  left  ran out
       100  old     1200     0         0            0  1200  -
       100  new     1200     0         0            0  1200  -
       200  old      300    10         0            0   290  -
       200  new      300    10         0            0   290  -
      """,
  )
}

test "a tie with five 200s is paid in 500s" with scenarios {
  expect_report_before(
    :totals,
    """
      2027-01-04 08:00 refill 127x50 195x100 1015x200 406x500
      2027-01-04 09:00 withdraw 1000
      """,
    """
      At the end
      note  core  loaded  paid  rejected  uncollected  left  ran out
        50  old      127     0         0            0   127  -
        50  new      127     0         0            0   127  -
       100  old      195     0         0            0   195  -
       100  new      195     0         0            0   195  -
       200  old     1015     0         0            0  1015  -
       200  new     1015     0         0            0  1015  -
       500  old      406     2         0            0   404  -
       500  new      406     2         0            0   404  -
      """,
  )
}

test "a tie between large notes goes to the larger" with scenarios {
  expect_report_before(
    :totals,
    """
      2027-01-04 08:00 refill 600x500 300x1000
      2027-01-04 09:00 withdraw 1000 uncollected
      """,
    """
      2027-01-04 09:00 withdraw 1000 uncollected
        old  presented 1x1000; left 299x1000 600x500
        new  presented 1x1000; left 299x1000 600x500

      At the end
      note  core  loaded  paid  rejected  uncollected  left  ran out
       500  old      600     0         0            0   600  -
       500  new      600     0         0            0   600  -
      1000  old      300     0         0            1   299  -
      1000  new      300     0         0            1   299  -
      """,
  )
}

test "a tie after a misfeed is paid in the larger notes" with scenarios {
  expect_report_before(
    :totals,
    """
      2027-01-04 08:00 refill 12x100 4x200
      2027-01-04 09:00 misfeed 200 skew
      2027-01-04 09:00 withdraw 200
      """,
    """
      2027-01-04 09:00 withdraw 200
        old  presented 1x200; rejected 1x200; left 2x200 12x100
        new  presented 1x200; rejected 1x200; left 2x200 12x100

      At the end
      note  core  loaded  paid  rejected  uncollected  left  ran out
       100  old       12     0         0            0    12  -
       100  new       12     0         0            0    12  -
       200  old        4     1         1            0     2  -
       200  new        4     1         1            0     2  -
      """,
  )
}

test "a refusal names the larger notes of a tie" with scenarios {
  expect_report_before(
    :totals,
    """
      2027-01-04 08:00 refill 9x20 1x50 12x100 3x200
      2027-01-04 09:00 withdraw 260
      """,
    """
      2027-01-04 09:00 withdraw 260
        old  refused, though it had 1x200 3x20; left 3x200 12x100 1x50 9x20
        new  presented 1x200 3x20; left 2x200 12x100 1x50 6x20

      At the end
      note  core  loaded  paid  rejected  uncollected  left  ran out
        20  old        9     0         0            0     9  -
        20  new        9     3         0            0     6  -
        50  old        1     0         0            0     1  -
        50  new        1     0         0            0     1  -
       100  old       12     0         0            0    12  -
       100  new       12     0         0            0    12  -
       200  old        3     0         0            0     3  -
       200  new        3     1         0            0     2  -
      """,
  )
}

test "one more 100 in the cassette breaks the tie" with scenarios {
  expect_report_before(
    :totals,
    """
      2027-01-04 08:00 refill 1201x100 300x200
      2027-01-04 09:00 withdraw 2000
      """,
    """
      2027-01-04 09:00 withdraw 2000: bundles differ
        old  presented 10x200; left 290x200 1201x100
        new  presented 20x100; left 300x200 1181x100

      At the end
      note  core  loaded  paid  rejected  uncollected  left  ran out
       100  old     1201     0         0            0  1201  -
       100  new     1201    20         0            0  1181  -
       200  old      300    10         0            0   290  -
       200  new      300     0         0            0   300  -
      """,
  )
}

test "the largest note wins when it's very slightly cheaper" with scenarios {
  expect_report_before(
    :totals,
    """
      2027-01-04 08:00 refill 3550x100 3703x200 3514x500 1882x1000
      2027-01-04 09:00 withdraw 1100
      """,
    """
      At the end
      note  core  loaded  paid  rejected  uncollected  left  ran out
       100  old     3550     1         0            0  3549  -
       100  new     3550     1         0            0  3549  -
       200  old     3703     0         0            0  3703  -
       200  new     3703     0         0            0  3703  -
       500  old     3514     0         0            0  3514  -
       500  new     3514     0         0            0  3514  -
      1000  old     1882     1         0            0  1881  -
      1000  new     1882     1         0            0  1881  -
      """,
  )
}

test "the largest note loses when it's very slightly dearer" with scenarios {
  expect_report_before(
    :totals,
    """
      2027-01-04 08:00 refill 2371x100 3077x200 2673x500 1978x1000
      2027-01-04 09:00 withdraw 1100
      """,
    """
      2027-01-04 09:00 withdraw 1100: bundles differ
        old  presented 1x1000 1x100; left 1977x1000 2673x500 3077x200 2370x100
        new  presented 1x500 3x200; left 1978x1000 2672x500 3074x200 2371x100

      At the end
      note  core  loaded  paid  rejected  uncollected  left  ran out
       100  old     2371     1         0            0  2370  -
       100  new     2371     0         0            0  2371  -
       200  old     3077     0         0            0  3077  -
       200  new     3077     3         0            0  3074  -
       500  old     2673     0         0            0  2673  -
       500  new     2673     1         0            0  2672  -
      1000  old     1978     1         0            0  1977  -
      1000  new     1978     0         0            0  1978  -
      """,
  )
}
