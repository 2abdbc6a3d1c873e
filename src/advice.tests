// Notes are listed as [20s, 50s, 100s, 200s, 500s, 1000s].
import sim
import tasks
import server/scenarios
import ./command { expect_failure, expect_output, fifty_1000s, for_both_cores }
import ./journal { Journal }
import ./trial { Cause }

const large_notes: SlotSet = [false, false, false, false, true, true]

test "a strap is added to each cassette that fell short, unless it's full" {
  expect next_load([100, none, none, none, 100, 9800], large_notes)
    == [100, none, none, none, 200, 9900]
  expect next_load([100, none, none, none, 100, 9900], large_notes)
    == [100, none, none, none, 200, 9900]
}

test "if all that fell short are full, a strap is added to every other note with room" {
  expect next_load([100, none, 9900, 9800, 9900, 9900], large_notes)
    == [200, none, 9900, 9900, 9900, 9900]
}

expect next_load([9900, none, none, none, 9900, 9900], large_notes) is none

test "no load found names the cause, and the smallest note that was short" {
  (cause, reason) = each(
    (Cause.below_reserve, "500s fall below 10"),
    (Cause.too_few, "too few 500s for a customer"),
  )
  expect describe_shortfall(
    Shortfall { cause, when: "2027-01-04 13:29", is_short: large_notes },
    10,
  ) == "no load found: {reason} at 2027-01-04 13:29\n"
}

test "no advice is given if the C does something else than was worked out on paper" {
  var journal = Journal.new()
  journal.add_line("2027-01-04 08:00 refill 1x500")
  journal.add_line("2027-01-04 08:01 withdraw 500")
  sim.allow_panics(1)
  expect tasks.isolated(() => {
    Dispenser.run_old_core.answer_next(:refused(:misfeeds))
    _ = advise(:older, [none, none, none, none, 100, none], journal.entries, 40)
  }) fails tasks.StopReport { reason: :panic, .. }
}

// Advice at the usual reserve.

test "advice leaves exactly 40 notes, and names a note that's unused" with scenarios {
  expect_output(
    "--advise",
    """
      2027-01-04 08:00 refill 7x20 5000x1000
      2027-01-04 09:00 withdraw 40000
      2027-01-04 10:00 withdraw 20000
      2027-01-05 08:00 refill 30x1000
      2027-01-05 09:00 withdraw 30000
      2027-01-05 10:00 withdraw 30000
      """,
    for_both_cores("""
      load 100x20,100x1000: 102000 pesos, 0 refused
        20s unused
        1000s lowest 40 at 2027-01-04 10:00
      """),
  )
}

test "advice allows for each core's own rejected and uncollected notes" with scenarios {
  expect_output(
    "--advise",
    """
      2027-01-04 08:00 refill 10x100
      2027-01-04 09:00 withdraw 4000 uncollected
      2027-01-04 09:30 misfeed 100 skew at 5
      2027-01-04 10:00 withdraw 1900
      2027-01-04 11:00 withdraw 105
      """,
    """
      old  load 200x100: 20000 pesos, 1 refused
        100s lowest 136 at 2027-01-04 10:00
      new  load 100x100: 10000 pesos, 1 refused
        100s lowest 40 at 2027-01-04 10:00
      """,
  )
}

test "advice follows partial refills, and ignores a cassette that's left empty" with scenarios {
  expect_output(
    "--advise",
    """
      2027-01-04 08:00 refill 10x50 10x500
      2027-01-04 09:00 withdraw 450
      2027-01-04 09:10 withdraw 16000
      2027-01-05 08:00 refill 10x500
      2027-01-05 09:00 withdraw 450
      2027-01-05 09:10 withdraw 15450
      2027-01-05 09:20 withdraw 450
      2027-01-05 09:25 withdraw 450
      2027-01-05 09:30 withdraw 450
      2027-01-05 09:40 withdraw 15450
      2027-01-06 08:00 refill 0x50 10x500
      2027-01-06 09:00 withdraw 550
      2027-01-06 09:10 withdraw 500
      """,
    for_both_cores("""
      load 200x50,100x500: 60000 pesos, 1 refused
        50s lowest 137 at 2027-01-05 09:40
        500s lowest 40 at 2027-01-05 09:40
      """),
  )
}

test "advice counts each core's own refusals" with scenarios {
  expect_output(
    "--advise",
    """
      2027-01-04 08:00 refill 50x200 50x500
      2027-01-04 08:01 withdraw 600
      2027-01-04 08:02 withdraw 5000
      2027-01-04 08:03 withdraw 5000
      2027-01-04 08:04 withdraw 5000
      2027-01-04 08:05 withdraw 5000
      2027-01-04 08:06 withdraw 5000
      2027-01-04 08:07 withdraw 5000
      2027-01-04 08:08 withdraw 5000
      2027-01-04 08:09 withdraw 800
      """,
    """
      old  load 100x200,200x500: 120000 pesos, 2 refused
        200s unused
        500s lowest 130 at 2027-01-04 08:08
      new  load 100x200,200x500: 120000 pesos, 0 refused
        200s lowest 93 at 2027-01-04 08:09
        500s lowest 130 at 2027-01-04 08:08
      """,
  )
}

test "there's no advice for a journal that loads nothing" with scenarios {
  journal = each("", "2027-01-04 08:00 refill 0x20\n2027-01-04 09:00 withdraw 100")
  expect_failure("--advise", journal, 2, "--advise: the journal loads no notes")
}

// Advice at a chosen reserve.

test "exactly the chosen reserve is enough, and an unused note has to keep it too" with scenarios {
  expect_output("--advise --reserve 150", fifty_1000s, for_both_cores("""
    load 200x20,200x1000: 204000 pesos, 0 refused
      20s unused
      1000s lowest 150 at 2027-01-04 10:00
    """))
}

test "a reserve of one more note takes another strap" with scenarios {
  expect_output("--reserve 151 --advise", fifty_1000s, for_both_cores("""
    load 200x20,300x1000: 304000 pesos, 0 refused
      20s unused
      1000s lowest 250 at 2027-01-04 10:00
    """))
}

test "a small reserve lets a cassette run lower" with scenarios {
  expect_output(
    "--advise --reserve 10",
    """
      2027-01-04 08:00 refill 500x500
      2027-01-04 09:00 withdraw 15000
      2027-01-04 10:00 withdraw 15000
      2027-01-04 11:00 withdraw 15000
      2027-01-05 08:00 refill 500x500
      2027-01-05 09:00 withdraw 20000
      """,
    for_both_cores("""
      load 100x500: 50000 pesos, 0 refused
        500s lowest 10 at 2027-01-04 11:00
      """),
  )
}

test "a small reserve allows for each core's own rejected notes" with scenarios {
  expect_output(
    "--advise --reserve 25",
    """
      2027-01-04 08:00 refill 10x100
      2027-01-04 08:30 withdraw 105
      2027-01-04 09:00 withdraw 4000 uncollected
      2027-01-04 09:30 misfeed 100 skew at 5
      2027-01-04 10:00 withdraw 3400
      """,
    """
      old  load 200x100: 20000 pesos, 1 refused
        100s lowest 121 at 2027-01-04 10:00
      new  load 100x100: 10000 pesos, 1 refused
        100s lowest 25 at 2027-01-04 10:00
      """,
  )
}

test "a large reserve ignores a cassette that's empty or not loaded yet" with scenarios {
  expect_output(
    "--advise --reserve 250",
    """
      2027-01-04 08:00 refill 10x50 10x500
      2027-01-04 09:00 withdraw 450
      2027-01-04 09:10 withdraw 16000
      2027-01-05 08:00 refill 0x50 10x200
      2027-01-05 09:00 withdraw 15000
      2027-01-05 09:10 withdraw 2600
      """,
    """
      old  load 300x50,300x200,400x500: 275000 pesos, 1 refused
        50s lowest 291 at 2027-01-04 09:00
        200s unused
        500s lowest 338 at 2027-01-05 09:00
      new  load 300x50,300x200,400x500: 275000 pesos, 0 refused
        50s lowest 291 at 2027-01-04 09:00
        200s lowest 297 at 2027-01-05 09:10
        500s lowest 334 at 2027-01-05 09:10
      """,
  )
}

test "no load found gives the chosen reserve" with scenarios {
  expect_output(
    "--advise --reserve 9900",
    """
      2027-01-04 08:00 refill 10x20 10x1000
      2027-01-04 09:00 withdraw 2000
      """,
    for_both_cores("no load found: 1000s fall below 9900 at 2027-01-04 09:00"),
  )
}

test "a small reserve isn't kept by turning a customer away" with scenarios {
  expect_output(
    "--advise --reserve 10",
    """
      2027-01-04 08:00 refill 500x500
      2027-01-04 09:00 withdraw 20000
      2027-01-04 10:00 withdraw 20000
      2027-01-04 11:00 withdraw 15000
      """,
    for_both_cores("""
      load 200x500: 100000 pesos, 0 refused
        500s lowest 90 at 2027-01-04 11:00
      """),
  )
}

test "only the cassette with too few for a customer gets another strap" with scenarios {
  expect_output(
    "--advise --reserve 5",
    """
      2027-01-04 08:00 refill 1x20 1x500
      2027-01-04 08:01 withdraw 20000
      2027-01-04 08:02 withdraw 20000
      2027-01-04 08:03 withdraw 10520
      """,
    for_both_cores("""
      load 100x20,200x500: 102000 pesos, 0 refused
        20s lowest 99 at 2027-01-04 08:03
        500s lowest 99 at 2027-01-04 08:03
      """),
  )
}

test "an advised load may still have the old core's third misfeed" with scenarios {
  expect_output(
    "--advise --reserve 10",
    """
      2027-01-04 08:00 refill 1x1000
      2027-01-04 08:01 withdraw 40000
      2027-01-04 08:02 withdraw 40000
      2027-01-04 08:03 misfeed 1000 skew
      2027-01-04 08:04 misfeed 1000 skew at 2
      2027-01-04 08:05 misfeed 1000 skew at 3
      2027-01-04 08:06 withdraw 1000
      """,
    """
      old  load 100x1000: 100000 pesos, 1 refused
        1000s lowest 17 at 2027-01-04 08:06
      new  load 100x1000: 100000 pesos, 0 refused
        1000s lowest 16 at 2027-01-04 08:06
      """,
  )
}

// Notes that no withdrawal meets.

test "a note that's loaded after the last withdrawal still holds the reserve" with scenarios {
  expect_output(
    "--advise --reserve 150",
    """
      2027-01-04 08:00 refill 1x500
      2027-01-04 08:01 withdraw 500
      2027-01-04 08:02 refill 1x200
      """,
    for_both_cores("""
      load 200x200,200x500: 140000 pesos, 0 refused
        200s unused
        500s lowest 199 at 2027-01-04 08:01
      """),
  )
}

test "exactly the reserve is enough for a note that's taken out before any withdrawal"
    with scenarios {
  expect_output(
    "--advise --reserve 200",
    """
      2027-01-04 08:00 refill 1x50 1x500
      2027-01-04 08:01 refill 0x50
      2027-01-04 08:02 withdraw 500
      2027-01-04 08:03 withdraw 1000
      """,
    for_both_cores("""
      load 200x50,300x500: 160000 pesos, 0 refused
        50s unused
        500s lowest 297 at 2027-01-04 08:03
      """),
  )
}

test "a note that only a refused withdrawal meets is advised by the steps" with scenarios {
  expect_output(
    "--advise --reserve 200",
    """
      2027-01-04 08:00 refill 1x500
      2027-01-04 08:01 withdraw 500
      2027-01-04 08:02 refill 1x200
      2027-01-04 08:03 withdraw 105
      """,
    for_both_cores("""
      load 200x200,300x500: 190000 pesos, 1 refused
        200s unused
        500s lowest 299 at 2027-01-04 08:01
      """),
  )
}

test "a journal with no withdrawal gets the reserve of each note, in whole straps" with scenarios {
  expect_output(
    "--advise --reserve 9801",
    "2027-01-04 08:00 refill 1x100 1x1000",
    for_both_cores("""
      load 9900x100,9900x1000: 10890000 pesos, 0 refused
        100s unused
        1000s unused
      """),
  )
}
