// A machine on paper has to do just what one in C does.
import ./machine { Machine, Refill }
import ./model { Few, Near }
import ./shadow { Core, Withdrawal, serve }

type Step = swap(Slot, Count) | flaw(Slot, Position, Misfeed) | withdraw(Amount, is_collected: Bool)

fn expect_same_as_c(core: Core, steps: [Step]) {
  var on_paper = Machine.new(:on_paper), in_c = Machine.new(:in_c)
  for step in steps {
    match step {
      :swap(slot, count) => {
        var refill: Refill = [none; 6]
        refill[slot] = count
        on_paper.refill(refill)
        in_c.refill(refill)
      }
      :flaw(slot, position, misfeed) => {
        on_paper.flaw(slot, position, misfeed)
        in_c.flaw(slot, position, misfeed)
      }
      :withdraw(amount, is_collected) => {
        withdrawal = Withdrawal { amount, is_collected }
        expect serve(edit on_paper, core, withdrawal) == serve(edit in_c, core, withdrawal)
      }
    }
  }
}

type SmallStep =
  | swap(Slot, Few)
  | flaw(Slot, Near, Misfeed)
  | withdraw(two_hundreds: Few, tens: Few, is_collected: Bool)

test "paper and C serve every customer alike" (load: [Few; 6], drawn: List<SmallStep>) {
  var steps = List<Step>()
  for slot, count in load { steps.push(:swap(slot, count)) }
  for step in drawn {
    steps.push(match step {
      :swap(slot, count) => :swap(slot, count)
      :flaw(slot, position, misfeed) => :flaw(slot, position, misfeed)
      :withdraw(two_hundreds, tens, is_collected) =>
        :withdraw(200 * two_hundreds + 10 * tens + 20, is_collected)
    })
  }

  expect_same_as_c(each(Core.all), steps)
}

test "they agree on each way to flaw three notes of a cassette that runs out" {
  var steps: List<Step> = [:swap(2, 4), :swap(4, 9)]
  for _ in 0..3 { steps.push(:flaw(2, each(1, 2, 4, 5), each(Misfeed.all))) }
  expect_same_as_c(each(Core.all), steps + [:withdraw(700, true), :withdraw(600, true)])
}

test "they agree on the old core's third misfeed" {
  var steps: List<Step> = [:swap(2, 9), :swap(4, 9)]
  for position in 1..=each(2, 3, 4) { steps.push(:flaw(2, position, :skew)) }
  expect_same_as_c(:older, steps + [:withdraw(600, true), :withdraw(600, true)])
}

test "they agree that a flaw leaves with its cassette, and with no other" {
  expect_same_as_c(each(Core.all), [
    :swap(2, 9),
    :swap(4, 9),
    :flaw(2, 1, :skew),
    :flaw(4, 1, :double),
    :swap(2, 9),
    :withdraw(600, true),
  ])
}

test "they agree on full cassettes, full bundles and huge amounts" {
  expect_same_as_c(each(Core.all), [
    :swap(5, 9999),
    :flaw(5, 9999, :double),
    :flaw(5, 40, :double),
    :withdraw(each(40_000, 41_000, Int.max_value()), false),
  ])
}
