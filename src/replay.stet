// Plays a journal on both machines, and prints the report as it goes.
import io
import ./journal { Entry }
import ./report
import ./shadow { Shadow }
import ./tally { Tally }

pub fn replay(entries: [Entry], is_summary: Bool, print: fn([u8]) fails io.Error) {
  // The machines get every entry once, in order, and nothing else.
  claim before Shadow.refill(_, refill) { entries.get(events_played())?.event == :refill(refill) }
  claim before Shadow.flaw(_, slot, position, misfeed) {
    entries.get(events_played())?.event == :misfeed(slot, position, misfeed)
  }

  claim before Shadow.withdraw(_, withdrawal) {
    entries.get(events_played())?.event == :withdraw(withdrawal)
  }

  claim if succeeds { events_played() == entries.size }

  // Each withdrawal is counted and described once, as it was served, under its own time.
  claim before Tally.add_withdrawal(_, when, served) {
    Tally.add_withdrawal.calls.size == Shadow.withdraw.calls.size - 1
      and last Shadow.withdraw returned served
      and entries.get(events_played() - 1) is some(entry)
      and when == entry.when
  }

  claim before report.describe_withdrawal(when, withdrawal, served) {
    report.describe_withdrawal.calls.size == Shadow.withdraw.calls.size - 1
      and last Shadow.withdraw returned served
      and entries.get(events_played() - 1) is some(entry)
      and when == entry.when
      and entry.event == :withdraw(withdrawal)
  }

  claim if succeeds {
    Tally.add_withdrawal.calls.size == Shadow.withdraw.calls.size
      and report.describe_withdrawal.calls.size
        == if is_summary { 0 } else { Shadow.withdraw.calls.size }
  }

  // Neither the machines nor the tally start again, and the tally hears of just the real refills.
  claim Shadow.new.calls.size == 1 and Tally.new.calls.size == 1
  claim before Tally.add_refill(_, refill) {
    entries.get(events_played() - 1)?.event == :refill(refill)
  }

  var machines = Shadow.new(), tally = Tally.new()
  for at, entry in entries {
    invariant events_played() == at and tally.marks_empty_cassettes(machines)
    invariant Tally.add_withdrawal.calls.size == Shadow.withdraw.calls.size
    invariant report.describe_withdrawal.calls.size
      == if is_summary { 0 } else { Shadow.withdraw.calls.size }

    match entry.event {
      :refill(refill) => {
        if tally.has_served_since_refill {
          print("Before the refill at {entry.when}\n{tally.cassette_table(machines)}\n")
        }

        machines.refill(refill)
        tally.add_refill(refill)
      }
      :misfeed(slot, position, misfeed) => machines.flaw(slot, position, misfeed)
      :withdraw(withdrawal) => {
        served = machines.withdraw(withdrawal)
        tally.add_withdrawal(entry.when, served)
        if is_summary { continue }
        if report.describe_withdrawal(entry.when, withdrawal, served) is some(text) { print(text) }
      }
    }
  }

  print("At the end\n{tally.cassette_table(machines)}\n{tally.totals()}")
}

// How many events the machines have been given so far.
spec fn events_played() -> Int {
  Shadow.refill.calls.size + Shadow.flaw.calls.size + Shadow.withdraw.calls.size
}
