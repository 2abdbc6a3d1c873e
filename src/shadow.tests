// Notes are listed as [20s, 50s, 100s, 200s, 500s, 1000s].
import ./drawn_journals { Few, LightStep, light_entries }
import ./model { Model }
import ./notes { Notes }

test "the old core overlooks a combination that the new one pays" {
  var shadow = Shadow.new()
  shadow.refill([none, none, none, 5, 5, none])
  served = shadow.withdraw(Withdrawal { amount: 600 })
  expect served.older.outcome == :overlooked([0, 0, 0, 3, 0, 0])
  expect served.newer.outcome == :presented([0, 0, 0, 3, 0, 0])
}

test "uncollected notes can't pay the next customer" {
  core = each(Core.all)
  var shadow = Shadow.new()
  shadow.refill([none, none, none, none, 2, none])
  first = shadow.withdraw(Withdrawal { amount: 1000, is_collected: false })
  expect first.of(core).after == Counts { uncollected: [0, 0, 0, 0, 2, 0] }
  expect first.of(core).ran_out(4) and not first.of(core).ran_out(3)

  second = shadow.withdraw(Withdrawal { amount: 500 })
  expect second.of(core).outcome == :no_combination and not second.of(core).ran_out(4)
}

test "both machines get the same flawed notes, and only the old core gives up" {
  var shadow = Shadow.new()
  shadow.refill([none, none, 9, none, 9, none])
  for position in 1..=3 { shadow.flaw(2, position, :skew) }
  served = shadow.withdraw(Withdrawal { amount: 600 })
  expect served.older.outcome == :gave_up and served.older.rejected() == [0, 0, 3, 0, 3, 0]
  expect served.newer.outcome == :presented([0, 0, 1, 0, 1, 0])
  expect served.newer.rejected() == [0, 0, 3, 0, 0, 0]
}

test "both machines agree with a model that follows each note" (
  opening: [Few; 6],
  steps: List<LightStep>,
) {
  core = each(Core.all)
  var shadow = Shadow.new(), model = Model.new(core)
  for entry in light_entries(opening, steps) {
    match entry.event {
      :refill(refill) => {
        shadow.refill(refill)
        model.refill(refill)
      }
      :misfeed(slot, position, misfeed) => {
        shadow.flaw(slot, position, misfeed)
        model.flaw(slot, position, misfeed)
      }
      :withdraw(withdrawal) => {
        served = shadow.withdraw(withdrawal)
        service = served.of(core)
        bundle: Notes? = if service.outcome is :presented(notes) { notes } else { none }
        expect bundle == model.withdraw(withdrawal.amount)
        expect service.after.cassettes == model.stock() and service.after.rejected == model.rejected
      }
    }
  }
}
