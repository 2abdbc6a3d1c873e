// Notes are listed as [20s, 50s, 100s, 200s, 500s, 1000s].
import ./journal { Journal }

// Tries 100 of each note, in C and on paper, on events that are a minute apart from 08:00.
fn try_hundreds(core: Core, events: [Str], reserve: Reserve = 40) -> Trial {
  var journal = Journal.new()
  for minute, event in events {
    journal.add_line("2027-01-04 08:{minute.zero_pad(2)} {event}")
  }

  hundreds: Load = [100; 6]
  trial = try_load(Works.new_in_c(), core, hundreds, journal.entries, reserve)
  expect try_load(Works.new_on_paper(), core, hundreds, journal.entries, reserve) == trial
  trial
}

fn at(minute: Int) -> Text { "2027-01-04 08:{minute.zero_pad(2)}" }

// What a core that only took 1000s did.
fn thousands(count: Count, minute: Int, refused: Int = 0) -> Trial {
  var usage = Usage { refused }
  usage.lowest[5] = LowPoint { count, when: at(minute) }
  :lasted(usage)
}

fn short_of_thousands(minute: Int, cause: Cause = :below_reserve) -> Trial {
  :fell_short(Shortfall {
    cause,
    when: at(minute),
    is_short: [false, false, false, false, false, true],
  })
}

test "exactly 40 notes are enough, and 39 aren't" {
  core = each(Core.all)
  expect try_hundreds(core, ["refill 1x1000", "withdraw 40000", "withdraw 20000"])
    == thousands(40, 2)
  expect try_hundreds(core, ["refill 1x1000", "withdraw 40000", "withdraw 21000", "withdraw 1000"])
    == short_of_thousands(2)
}

test "exactly the chosen reserve is enough, and one note fewer isn't" {
  core = each(Core.all)
  reserve = each(1, 10, 19)
  down_to_reserve = "withdraw {(20 - reserve) * 1000}"
  events: [Str; 5] = [
    "refill 1x1000",
    "withdraw 40000",
    "withdraw 40000",
    down_to_reserve,
    "withdraw 1000",
  ]
  expect try_hundreds(core, events[..4], reserve) == thousands(reserve, 3)
  expect try_hundreds(core, events, reserve) == short_of_thousands(4)
}

test "a reserve above the load leaves a cassette short at any withdrawal, but not at a refill" {
  core = each(Core.all)
  expect try_hundreds(core, ["refill 1x1000", "withdraw 105"], 100) == :lasted(Usage { refused: 1 })
  expect try_hundreds(core, ["refill 1x1000", "withdraw 105"], 101) == short_of_thousands(1)
  expect try_hundreds(core, ["refill 1x1000"], 101) == :lasted(Usage {})
}

test "rejected and uncollected notes are gone" {
  events = ["refill 1x1000", "withdraw 40000 uncollected", "misfeed 1000 skew", "withdraw 20000"]
  expect try_hundreds(each(Core.all), events) == short_of_thousands(3)
}

test "a cassette that isn't loaded yet, or whose latest refill said 0, doesn't count" {
  events = ["withdraw 50", "refill 1x50", "refill 0x50 1x1000", "refill 1x20", "withdraw 1000"]
  expect try_hundreds(each(Core.all), events) == thousands(99, 4, refused: 1)
}

test "a cassette that a refill leaves alone still counts" {
  events = ["refill 1x1000", "withdraw 40000", "refill 1x20", "withdraw 21000"]
  expect try_hundreds(each(Core.all), events) == short_of_thousands(3)
}

test "the lowest count keeps the first time that it was reached" {
  events = [
    "refill 1x1000", "withdraw 2000", "withdraw 105", "refill 1x1000", "withdraw 1000",
    "withdraw 1000",
  ]
  expect try_hundreds(each(Core.all), events) == thousands(98, 1, refused: 1)
}

test "a cassette is used even if its notes only went to the bin" {
  flaws = ["misfeed 1000 skew", "misfeed 1000 skew at 2", "misfeed 1000 skew at 3"]
  expect try_hundreds(:older, ["refill 1x1000", flaws[0], flaws[1], flaws[2], "withdraw 1000"])
    == thousands(97, 4, refused: 1)
}

test "a shortfall has every cassette that its withdrawal left below 40" {
  events = [
    "refill 1x20 1x500 1x1000",
    "withdraw 40000",
    "refill 0x1000",
    "withdraw 20000",
    "withdraw 10000",
    "refill 1x1000",
    "withdraw 40000",
    "withdraw 20000",
    "withdraw 1500",
  ]
  expect try_hundreds(each(Core.all), events) == :fell_short(Shortfall {
    cause: :below_reserve,
    when: at(8),
    is_short: [false, false, false, false, true, true],
  })
}

// These leave 20 of the 1000s, at 08:02.
const down_to_20: List<Str> = ["refill 1x1000", "withdraw 40000", "withdraw 40000"]

test "a load that keeps the reserve doesn't last if fuller cassettes would have paid somebody" {
  events = down_to_20 + ["withdraw 21000", "withdraw 22000", "refill 1x1000", "withdraw 1000"]
  expect try_hundreds(each(Core.all), events, 10) == short_of_thousands(3, :too_few)
}

test "a cassette that falls below the reserve counts ahead of an earlier refusal" {
  events = down_to_20 + ["withdraw 21000", "withdraw 11000"]
  expect try_hundreds(each(Core.all), events, 10) == short_of_thousands(4)
}

test "a refusal counts if it's a misfeed that left too few notes" {
  events = down_to_20 + ["misfeed 1000 skew", "withdraw 20000"]
  expect try_hundreds(each(Core.all), events, 10) == short_of_thousands(4, :too_few)
}

test "a refusal is put down to just the cassettes that had too few notes for it" {
  events = down_to_20 + ["refill 1x20", "withdraw 800", "withdraw 800", "withdraw 21020"]
  expect try_hundreds(each(Core.all), events, 10) == short_of_thousands(6, :too_few)
}

test "a load still lasts if it only refuses what full cassettes would" {
  events = down_to_20 + [each("withdraw 105", "withdraw 500", "withdraw 41000")]
  expect try_hundreds(each(Core.all), events, 10) == thousands(20, 2, refused: 1)
}

test "the old core's needless refusal only counts if full cassettes would have avoided it" {
  events = down_to_20 + ["refill 1x200 1x500"]
  expect try_hundreds(:older, events + ["withdraw 600"], 10) == thousands(20, 2, refused: 1)

  // With 19 of the 500s left, it takes them all and can't make up the rest in 200s.
  odd_500s: List<Str> = [
    "refill 1x200 1x500", "withdraw 20000", "withdraw 20000", "withdraw 500", "withdraw 10000",
  ]
  expect try_hundreds(:older, odd_500s, 10) == :fell_short(Shortfall {
    cause: :too_few,
    when: at(4),
    is_short: [false, false, false, false, true, false],
  })
}

test "the old core's third misfeed isn't put down to the load" {
  flaws: List<Str> = ["misfeed 1000 skew", "misfeed 1000 skew at 2", "misfeed 1000 skew at 3"]
  expect try_hundreds(:older, down_to_20 + flaws + ["withdraw 1000"], 10)
    == thousands(17, 6, refused: 1)
}
