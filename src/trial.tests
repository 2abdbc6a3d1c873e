// Notes are listed as [20s, 50s, 100s, 200s, 500s, 1000s].
import ./journal { Journal }

// Tries 100 of each note, on events that are a minute apart from 08:00.
fn try_hundreds(core: Core, events: [Str], reserve: Reserve = 40) -> Trial {
  var journal = Journal.new()
  for minute, event in events {
    journal.add_line("2027-01-04 08:{minute.zero_pad(2)} {event}")
  }

  try_load(core, [100, 100, 100, 100, 100, 100], journal.entries, reserve)
}

fn at(minute: Int) -> Text { "2027-01-04 08:{minute.zero_pad(2)}" }

// What a core that only took 1000s did.
fn thousands(count: Count, minute: Int, refused: Int = 0) -> Trial {
  var usage = Usage { refused }
  usage.lowest[5] = LowPoint { count, when: at(minute) }
  :lasted(usage)
}

fn short_of_thousands(minute: Int) -> Trial {
  :fell_short(Shortfall { when: at(minute), is_short: [false, false, false, false, false, true] })
}

test "exactly 40 notes are enough, and 39 aren't" {
  core = each(Core.all)
  expect try_hundreds(core, ["refill 1x1000", "withdraw 40000", "withdraw 20000"])
    == thousands(40, 2)
  expect try_hundreds(core, ["refill 1x1000", "withdraw 40000", "withdraw 21000", "withdraw 1000"])
    == short_of_thousands(2)
}

test "exactly the chosen reserve is enough, and one note fewer isn't" {
  core = each(Core.all)
  reserve = each(1, 10, 19)
  down_to_reserve = "withdraw {(20 - reserve) * 1000}"
  events: [Str; 5] = [
    "refill 1x1000",
    "withdraw 40000",
    "withdraw 40000",
    down_to_reserve,
    "withdraw 1000",
  ]
  expect try_hundreds(core, events[..4], reserve) == thousands(reserve, 3)
  expect try_hundreds(core, events, reserve) == short_of_thousands(4)
}

test "a reserve above the load leaves a cassette short at any withdrawal, but not at a refill" {
  core = each(Core.all)
  expect try_hundreds(core, ["refill 1x1000", "withdraw 105"], 100) == :lasted(Usage { refused: 1 })
  expect try_hundreds(core, ["refill 1x1000", "withdraw 105"], 101) == short_of_thousands(1)
  expect try_hundreds(core, ["refill 1x1000"], 101) == :lasted(Usage {})
}

test "rejected and uncollected notes are gone" {
  events = ["refill 1x1000", "withdraw 40000 uncollected", "misfeed 1000 skew", "withdraw 20000"]
  expect try_hundreds(each(Core.all), events) == short_of_thousands(3)
}

test "a cassette that isn't loaded yet, or whose latest refill said 0, doesn't count" {
  events = ["withdraw 50", "refill 1x50", "refill 0x50 1x1000", "refill 1x20", "withdraw 1000"]
  expect try_hundreds(each(Core.all), events) == thousands(99, 4, refused: 1)
}

test "a cassette that a refill leaves alone still counts" {
  events = ["refill 1x1000", "withdraw 40000", "refill 1x20", "withdraw 21000"]
  expect try_hundreds(each(Core.all), events) == short_of_thousands(3)
}

test "the lowest count keeps the first time that it was reached" {
  events = [
    "refill 1x1000", "withdraw 2000", "withdraw 105", "refill 1x1000", "withdraw 1000",
    "withdraw 1000",
  ]
  expect try_hundreds(each(Core.all), events) == thousands(98, 1, refused: 1)
}

test "a cassette is used even if its notes only went to the bin" {
  flaws = ["misfeed 1000 skew", "misfeed 1000 skew at 2", "misfeed 1000 skew at 3"]
  expect try_hundreds(:older, ["refill 1x1000", flaws[0], flaws[1], flaws[2], "withdraw 1000"])
    == thousands(97, 4, refused: 1)
}

test "a shortfall has every cassette that its withdrawal left below 40" {
  events = [
    "refill 1x20 1x500 1x1000",
    "withdraw 40000",
    "refill 0x1000",
    "withdraw 20000",
    "withdraw 10000",
    "refill 1x1000",
    "withdraw 40000",
    "withdraw 20000",
    "withdraw 1500",
  ]
  expect try_hundreds(each(Core.all), events)
    == :fell_short(Shortfall { when: at(8), is_short: [false, false, false, false, true, true] })
}
