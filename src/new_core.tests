// Notes are listed as [20s, 50s, 100s, 200s, 500s, 1000s].
import ./dispenser { Counts }
import ./works { Works }

fn holding(notes: Notes) -> Machine {
  var machine = Machine.new(Works.new_in_c())
  machine.refill([notes[0], notes[1], notes[2], notes[3], notes[4], notes[5]])
  machine
}

test "the chosen notes reach the tray" {
  var machine = holding([0, 9, 9, 9, 9, 0])
  expect dispense(edit machine, 1250)
  expect machine.counts == Counts { cassettes: [0, 8, 9, 8, 7, 0], tray: [0, 1, 0, 1, 2, 0] }
}

test "a request with no combination moves nothing" {
  var machine = holding([0, 9, 9, 9, 9, 0])
  expect not dispense(edit machine, each(1, 70, 7700))
  expect machine.counts == Counts { cassettes: [0, 9, 9, 9, 9, 0] }
}

test "a misfeed costs only the notes that misfed" {
  var machine = holding([0, 0, 9, 0, 9, 0])
  machine.flaw(2, 2, :double)
  expect dispense(edit machine, 1200)
  expect machine.counts.tray == [0, 0, 2, 0, 2, 0]
  expect machine.counts.rejected == [0, 0, 2, 0, 0, 0]
}

test "other notes stand in when a misfeed empties a cassette" {
  var machine = holding([0, 2, 1, 0, 1, 0])
  machine.flaw(2, 1, :skew)
  expect dispense(edit machine, 600)
  expect machine.counts == Counts { tray: [0, 2, 0, 0, 1, 0], rejected: [0, 0, 1, 0, 0, 0] }
}

test "a stack that can't be completed is purged, and another combination is paid" {
  var machine = holding([0, 0, 20, 3, 9, 0])
  for position in 1..=20 { machine.flaw(2, position, :skew) }
  expect dispense(edit machine, 600)
  expect machine.counts.tray == [0, 0, 0, 3, 0, 0]
  expect machine.counts.rejected == [0, 0, 20, 0, 1, 0]
}

test "a refusal after a misfeed leaves nothing in the stacker" {
  var machine = holding([0, 0, 1, 0, 1, 0])
  machine.flaw(2, 1, :skew)
  expect not dispense(edit machine, 600)
  expect machine.counts == Counts { rejected: [0, 0, 1, 0, 1, 0] }
}

test "a bundle stays within the presenter's limit after a misfeed" {
  var machine = holding([0, 9, 40, 0, 0, 0])
  machine.flaw(2, 40, :skew)
  expect not dispense(edit machine, 4000)  // 39 100s and two 50s would be 41 notes.
  expect machine.counts == Counts { cassettes: [0, 9, 0, 0, 0, 0], rejected: [0, 0, 40, 0, 0, 0] }
}
