import sim
import tasks
import ./dispenser { Dispenser }

fn stocked() -> Machine {
  var machine = Machine.new(Works.new_in_c())
  machine.refill([none, none, 10, none, 10, none])
  machine
}

test "the books follow a misfeed, a purge, a retract and a collection" {
  var machine = stocked()
  machine.flaw(2, 1, :double)
  expect machine.pick(4) == :stacked and machine.pick(2) == :misfed(:double)
  machine.purge()
  _ = machine.pick(2)
  machine.present()
  machine.retract()
  _ = machine.pick(4)
  machine.present()
  machine.collect()
  expect machine.counts == Counts {
    cassettes: [0, 0, 7, 0, 8, 0],
    rejected: [0, 0, 2, 0, 1, 0],
    uncollected: [0, 0, 1, 0, 0, 0],
    paid: [0, 0, 0, 0, 1, 0],
  }
}

test "a refill swaps the cassettes that it names, and the bin's notes don't come back" {
  var machine = stocked()
  _ = machine.pick(2)
  _ = machine.pick(4)
  machine.purge()
  machine.refill([5, none, none, none, 3, none])
  expect machine.counts == Counts { cassettes: [5, 0, 9, 0, 3, 0] }
}

test "mechanics that put purged notes back in the cassette are caught" {
  sim.allow_panics(1)
  expect tasks.isolated(() => {
    var machine = stocked()
    _ = machine.pick(2)
    Dispenser.counts.answer_next(Counts { cassettes: machine.loaded })
    machine.purge()
  }) fails tasks.StopReport { reason: :panic, .. }
}

type Move = refill | flaw | pick | purge | present | collect | retract
type Place = cassettes | stacker | tray | rejected | uncollected | paid

fn Machine.make(edit self, move: Move) {
  match move {
    :refill => @refill([5, none, none, none, none, none])
    :flaw => @flaw(2, 1, :skew)
    :pick => _ = @pick(2)
    :purge => @purge()
    :present => @present()
    :collect => @collect()
    :retract => @retract()
  }
}

fn with_extra_note(take counts: Counts, place: Place) -> Counts {
  match place {
    :cassettes => counts.cassettes[2] += 1
    :stacker => counts.stacker[2] += 1
    :tray => counts.tray[2] += 1
    :rejected => counts.rejected[2] += 1
    :uncollected => counts.uncollected[2] += 1
    :paid => counts.paid[2] += 1
  }

  counts
}

test "mechanics that miscount one note are caught, after any move and in any place" {
  move = each(Move.all)
  place = each(Place.all)
  var sound = stocked()
  sound.make(move)

  sim.allow_panics(1)
  expect tasks.isolated(() => {
    var machine = stocked()
    Dispenser.counts.answer_next(with_extra_note(sound.counts, place))
    machine.make(move)
  }) fails tasks.StopReport { reason: :panic, .. }
}

test "the old core takes the largest notes first" {
  var machine = stocked()
  expect machine.run_old_core(1700) == :presented
  expect machine.counts == Counts { cassettes: [0, 0, 8, 0, 7, 0], tray: [0, 0, 2, 0, 3, 0] }
}

test "the old core refuses when largest-first leaves a remainder, or too many notes" {
  var machine = Machine.new(Works.new_in_c())
  machine.refill([none, none, none, 99, 9, none])
  expect machine.run_old_core(each(600, 10_900, Int.max_value())) == :refused(:lack_of_notes)
  expect machine.counts == Counts { cassettes: machine.loaded }
}

test "the old core may fill the presenter" {
  var machine = Machine.new(Works.new_in_c())
  machine.refill([none, none, none, 99, 9, none])
  expect machine.run_old_core(10_700) == :presented and machine.counts.tray == [0, 0, 0, 31, 9, 0]
}

test "a huge amount isn't cut down to one that the old core can pay" {
  var machine = Machine.new(Works.new_in_c())
  machine.refill([none, none, none, none, 1, 1])
  for amount in [(1 << 32) + 1000, (1000 << 32) + 1000, (1 << 62) + 1500] {
    expect machine.run_old_core(amount) == :refused(:lack_of_notes)
  }

  expect machine.counts == Counts { cassettes: machine.loaded }
}

test "the old core purges its whole stack after a misfeed" {
  var machine = stocked()
  machine.flaw(2, 2, :skew)
  expect machine.run_old_core(1200) == :presented
  expect machine.counts.tray == [0, 0, 2, 0, 2, 0] and machine.counts.rejected == [0, 0, 2, 0, 2, 0]
}

test "the old core gives up at its third misfeed" {
  var machine = stocked()
  misfeeds = each(2, 3)
  for position in 1..=misfeeds { machine.flaw(2, position, :skew) }
  expect machine.run_old_core(600) == if misfeeds == 3 { :refused(:misfeeds) } else { :presented }
}

// Each is what the counters might show after a request for 500, with one 100 already in the bin.
table Fault     | counters: Counts {
  short_bundle  | Counts { cassettes: [0, 0, 5, 0, 10, 0], tray: [0, 0, 4, 0, 0, 0], rejected: one_100 }
  lost_note     | Counts { cassettes: [0, 0, 9, 0, 8, 0], tray: one_500, rejected: one_100 }
  reused_reject | Counts { cassettes: [0, 0, 10, 0, 9, 0], tray: one_500 }
  left_stacked  | Counts { cassettes: [0, 0, 9, 0, 8, 0], stacker: one_500, tray: one_500, rejected: one_100 }
}

const one_100: Notes = [0, 0, 1, 0, 0, 0]
const one_500: Notes = [0, 0, 0, 0, 1, 0]

test "an old core that breaks a rule is caught" {
  fault = each(Fault.all)
  sim.allow_panics(1)
  expect tasks.isolated(() => {
    var machine = stocked()
    _ = machine.pick(2)
    machine.purge()
    Dispenser.counts.answer_next(fault.counters)
    _ = machine.run_old_core(500)
  }) fails tasks.StopReport { reason: :panic, .. }
}
