import sim
import tasks
import ./dispenser { Dispenser }

fn stocked() -> Machine {
  var machine = Machine.new()
  machine.refill([none, none, 10, none, 10, none])
  machine
}

test "the books follow a misfeed, a purge, a retract and a collection" {
  var machine = stocked()
  machine.flaw(2, 1, :double)
  expect machine.pick(4) == :stacked and machine.pick(2) == :misfed(:double)
  machine.purge()
  _ = machine.pick(2)
  machine.present()
  machine.retract()
  _ = machine.pick(4)
  machine.present()
  machine.collect()
  expect machine.counts == Counts {
    cassettes: [0, 0, 7, 0, 8, 0],
    rejected: [0, 0, 2, 0, 1, 0],
    uncollected: [0, 0, 1, 0, 0, 0],
    paid: [0, 0, 0, 0, 1, 0],
  }
}

test "a refill swaps the cassettes that it names, and the bin's notes don't come back" {
  var machine = stocked()
  _ = machine.pick(2)
  _ = machine.pick(4)
  machine.purge()
  machine.refill([5, none, none, none, 3, none])
  expect machine.counts == Counts { cassettes: [5, 0, 9, 0, 3, 0] }
}

test "mechanics that put purged notes back in the cassette are caught" {
  sim.allow_panics(1)
  expect tasks.isolated(() => {
    var machine = stocked()
    _ = machine.pick(2)
    Dispenser.counts.answer_next(Counts { cassettes: machine.loaded })
    machine.purge()
  }) fails tasks.StopReport { reason: :panic, .. }
}
