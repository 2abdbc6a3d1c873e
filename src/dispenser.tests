// These tests call the real C. Notes are listed as [20s, 50s, 100s, 200s, 500s, 1000s].

fn with_hundreds(count: Count) -> Mechanics {
  var mechanics = Mechanics.new()
  mechanics.load(2, count)
  mechanics
}

fn hundreds(count: Count) -> Notes { [0, 0, count, 0, 0, 0] }

test "notes go from the cassette to the stacker, the tray and the customer" {
  var mechanics = with_hundreds(5)
  expect mechanics.pick(2) == :stacked and mechanics.pick(2) == :stacked
  expect mechanics.counts() == Counts { cassettes: hundreds(3), stacker: hundreds(2) }
  mechanics.present()
  expect mechanics.counts() == Counts { cassettes: hundreds(3), tray: hundreds(2) }
  mechanics.collect()
  expect mechanics.counts() == Counts { cassettes: hundreds(3), paid: hundreds(2) }
}

test "purged and retracted notes stay in the bin until the crew takes them" {
  var mechanics = with_hundreds(5)
  _ = mechanics.pick(2)
  mechanics.purge()
  _ = mechanics.pick(2)
  mechanics.present()
  mechanics.retract()
  expect mechanics.counts()
    == Counts { cassettes: hundreds(3), rejected: hundreds(1), uncollected: hundreds(1) }
  mechanics.settle()
  expect mechanics.counts() == Counts { cassettes: hundreds(3) }
}

test "a skew rejects one note, and a double rejects two, whatever the second's flaw" {
  var mechanics = with_hundreds(6)
  mechanics.flaw(2, 2, :skew)
  mechanics.flaw(2, 3, :double)
  mechanics.flaw(2, 4, :skew)
  for feed in [Feed.stacked, :misfed(:skew), :misfed(:double), :stacked] {
    expect mechanics.pick(2) == feed
  }

  expect mechanics.counts()
    == Counts { cassettes: hundreds(1), stacker: hundreds(2), rejected: hundreds(3) }
}

test "the last note can't double" {
  var mechanics = with_hundreds(1)
  mechanics.flaw(2, 1, :double)
  expect mechanics.pick(2) == :misfed(:skew)
  expect mechanics.counts() == Counts { rejected: hundreds(1) }
}

test "a flaw past the last note does nothing, and flaws leave with their cassette" {
  var mechanics = with_hundreds(1)
  mechanics.flaw(2, each(2, 9999), :skew)
  expect mechanics.pick(2) == :stacked
  mechanics.load(2, 9999)
  mechanics.flaw(2, 1, :skew)
  mechanics.load(2, 9999)
  expect mechanics.pick(2) == :stacked
}
