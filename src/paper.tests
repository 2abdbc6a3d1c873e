// A machine on paper has to do just what one in C does.
import ./drawn_journals { Few, LightStep, ask, flaws_in_a_row, light_entries, swap_one }
import ./journal { Event }
import ./machine { Machine }
import ./service { Core, serve }
import ./works { Works }

fn expect_same_as_c(core: Core, events: [Event]) {
  var on_paper = Machine.new(Works.new_on_paper()), in_c = Machine.new(Works.new_in_c())
  for event in events {
    match event {
      :refill(refill) => {
        on_paper.refill(refill)
        in_c.refill(refill)
      }
      :misfeed(slot, position, misfeed) => {
        on_paper.flaw(slot, position, misfeed)
        in_c.flaw(slot, position, misfeed)
      }
      :withdraw(withdrawal) => {
        expect serve(edit on_paper, core, withdrawal) == serve(edit in_c, core, withdrawal)
      }
    }
  }
}

test "paper and C serve every customer alike" (opening: [Few; 6], steps: List<LightStep>) {
  expect_same_as_c(each(Core.all), light_entries(opening, steps).map(entry => entry.event))
}

test "they agree on each way to flaw three notes of a cassette that runs out" {
  var events: List<Event> = [swap_one(2, 4), swap_one(4, 9)]
  for _ in 0..3 {
    events.push(:misfeed(2, each(1, 2, 4, 5), each(Misfeed.all)))
  }

  expect_same_as_c(each(Core.all), events + [ask(700), ask(600)])
}

test "they agree on the old core's third misfeed" {
  refills: List<Event> = [swap_one(2, 9), swap_one(4, 9)]
  flaws = flaws_in_a_row(2, 1, :skew, each(2, 3, 4))
  expect_same_as_c(:older, refills + flaws + [ask(600), ask(600)])
}

test "they agree that a flaw leaves with its cassette, and with no other" {
  expect_same_as_c(each(Core.all), [
    swap_one(2, 9),
    swap_one(4, 9),
    :misfeed(2, 1, :skew),
    :misfeed(4, 1, :double),
    swap_one(2, 9),
    ask(600),
  ])
}

test "they agree on full cassettes, full bundles and huge amounts" {
  expect_same_as_c(each(Core.all), [
    swap_one(5, 9999),
    :misfeed(5, 9999, :double),
    :misfeed(5, 40, :double),
    ask(each(40_000, 41_000, Int.max_value()), is_collected: false),
  ])
}
