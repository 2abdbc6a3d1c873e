// The advice that a journal should get, worked out from README.md's steps on a model machine. Each
// replay notes every withdrawal, and the advice is read from those notes afterward.
import ./journal { Entry }
import ./machine { Refill }
import ./model { Model, faces }
import ./notes { Notes, Slot }
import ./service { Core }

data Visit {
  when: Text,
  said: Notes,  // by each cassette's latest refill
  before: Notes,
  after: Notes,
  is_refused: Bool,
  below_reserve: List<Slot>,
  too_few: List<Slot>,
}

fn visits(core: Core, load: Notes, entries: [Entry], reserve: Int) -> List<Visit> {
  var model = Model.new(core), said = no_load, seen = List<Visit>()
  for entry in entries {
    match entry.event {
      :refill(written) => {
        var counts: Refill = [none; 6]
        for slot in 0..6 {
          said[slot] = if (written[slot] else continue) == 0 { 0 } else { load[slot] }
          counts[slot] = said[slot]
        }

        model.refill(counts)
      }
      :misfeed(slot, position, misfeed) => model.flaw(slot, position, misfeed)
      :withdraw(asked) => {
        before = model.stock()
        bundle = model.withdraw(asked.amount)
        after = model.stock()
        below_reserve = every_slot.filter(slot => said[slot] != 0 and after[slot] < reserve)
        is_refused = bundle is none
        too_few = if is_refused and not model.has_given_up {
          slots_with_too_few(core, asked.amount, after)
        } else {
          List<Slot>()
        }

        seen.push(Visit {
          when: entry.when,
          said,
          before,
          after,
          is_refused,
          below_reserve,
          too_few,
        })
      }
    }
  }

  seen
}

// Asks a second machine, which has plenty of each note that's left, and sees what it took more of.
fn slots_with_too_few(core: Core, amount: Int, left: Notes) -> List<Slot> {
  var plenty: Refill = [none; 6], fuller = Model.new(core)
  for slot in 0..6 {
    if left[slot] != 0 { plenty[slot] = 100 }
  }

  fuller.refill(plenty)
  bundle = fuller.withdraw(amount) else return []
  every_slot.filter(slot => bundle[slot] > left[slot])
}

const no_load: Notes = [0; 6]
const every_slot: List<Slot> = [0, 1, 2, 3, 4, 5]

pub fn model_advice(entries: [Entry], reserve: Int) -> Text {
  "old  {advice_for(:older, entries, reserve)}new  {advice_for(:newer, entries, reserve)}"
}

// An hour's journal can't use up 9900 notes, so test/advice.sh has the cases that do.
fn advice_for(core: Core, entries: [Entry], reserve: Int) -> Text {
  covered = every_slot.filter(slot => {
    entries.any(entry => entry.event is :refill(written) and (written[slot] else 0) != 0)
  })

  var load = no_load
  for slot in covered { load[slot] = 100 }
  var seen = visits(core, load, entries, reserve)
  loop {
    if seen.first_where(visit => not visit.below_reserve.is_empty()) is some(visit) {
      for slot in visit.below_reserve { load[slot] += 100 }
    } else if seen.first_where(visit => not visit.too_few.is_empty()) is some(visit) {
      for slot in visit.too_few { load[slot] += 100 }
    } else {
      break
    }

    seen = visits(core, load, entries, reserve)
  }

  for slot in covered {
    if seen.any(visit => visit.said[slot] > 0) { continue }
    load[slot] = 100
    while load[slot] < reserve { load[slot] += 100 }
  }

  list = covered.map(slot => "{load[slot]}x{faces[slot]}").join(",")
  pesos = covered.sum(slot => load[slot] * faces[slot])
  refused = seen.count(visit => visit.is_refused)
  var text = "load {list}: {pesos} pesos, {refused} refused\n"
  for slot in covered {
    takers = seen.filter(visit => visit.after[slot] < visit.before[slot])
    if takers.is_empty() {
      text.add("  {faces[slot]}s unused\n")
    } else {
      lowest = takers.sorted_by(visit => visit.after[slot])[0]
      text.add("  {faces[slot]}s lowest {lowest.after[slot]} at {lowest.when}\n")
    }
  }

  text
}
