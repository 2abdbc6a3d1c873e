// Notes are listed as [20s, 50s, 100s, 200s, 500s, 1000s].
import sim
import tasks
import ./journal { Journal }
import ./trial { Cause }

const large_notes: SlotSet = [false, false, false, false, true, true]

test "a strap is added to each cassette that fell short, unless it's full" {
  expect next_load([100, none, none, none, 100, 9800], large_notes)
    == [100, none, none, none, 200, 9900]
  expect next_load([100, none, none, none, 100, 9900], large_notes)
    == [100, none, none, none, 200, 9900]
}

test "if all that fell short are full, a strap is added to every other note with room" {
  expect next_load([100, none, 9900, 9800, 9900, 9900], large_notes)
    == [200, none, 9900, 9900, 9900, 9900]
}

expect next_load([9900, none, none, none, 9900, 9900], large_notes) is none

test "no load found names the cause, and the smallest note that was short" {
  (cause, reason) =
    each((Cause.fall, "500s fall below 10"), (Cause.refusal, "too few 500s for a customer"))
  expect describe_shortfall(
    Shortfall { cause, when: "2027-01-04 13:29", is_short: large_notes },
    10,
  ) == "no load found: {reason} at 2027-01-04 13:29\n"
}

test "no advice is given if the C does something else than was worked out on paper" {
  var journal = Journal.new()
  journal.add_line("2027-01-04 08:00 refill 1x500")
  journal.add_line("2027-01-04 08:01 withdraw 500")
  sim.allow_panics(1)
  expect tasks.isolated(() => {
    Dispenser.run_old_core.answer_next(:refused(:misfeeds))
    _ = advise(:older, [none, none, none, none, 100, none], journal.entries, 40)
  }) fails tasks.StopReport { reason: :panic, .. }
}
