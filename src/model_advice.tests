// The advice that a journal should get, worked out from README.md's steps on a model machine. Each
// replay notes every withdrawal, and the advice is read from those notes afterward.
import ./dispenser { Misfeed }
import ./machine { Refill }
import ./model { Model, faces }
import ./notes { Notes, Slot }
import ./shadow { Core }

// In a refill, a count is only ever 0 or not, since the load takes its place.
pub type Happening = refill([Bool?; 6]) | flaw(Slot, Int, Misfeed) | ask(Int, is_collected: Bool)

pub fn time_of(minute: Int) -> Text { "2027-01-04 09:{minute.zero_pad(2)}" }

data Visit {
  when: Text,
  said: Notes,  // by each cassette's latest refill
  before: Notes,
  after: Notes,
  is_refused: Bool,
  short: List<Slot>,
  wanting: List<Slot>,
}

fn visits(core: Core, load: Notes, happenings: [Happening], reserve: Int) -> List<Visit> {
  var model = Model.new(core), said = no_load, seen = List<Visit>()
  for minute, happening in happenings {
    match happening {
      :refill(has_notes) => {
        var counts: Refill = [none; 6]
        for slot in 0..6 {
          said[slot] = if has_notes[slot] else continue { load[slot] } else { 0 }
          counts[slot] = said[slot]
        }

        model.refill(counts)
      }
      :flaw(slot, position, misfeed) => model.flaw(slot, position, misfeed)
      :ask(amount, _) => {
        before = model.stock()
        bundle = model.withdraw(amount)
        after = model.stock()
        short = every_slot.filter(slot => said[slot] != 0 and after[slot] < reserve)
        is_refused = bundle is none
        wanting = if is_refused and not model.has_given_up {
          too_few(core, amount, after)
        } else {
          List<Slot>()
        }

        seen.push(Visit { when: time_of(minute), said, before, after, is_refused, short, wanting })
      }
    }
  }

  seen
}

// Asks a second machine, which has plenty of each note that's left, and sees what it took more of.
fn too_few(core: Core, amount: Int, left: Notes) -> List<Slot> {
  var plenty: Refill = [none; 6], fuller = Model.new(core)
  for slot in 0..6 {
    if left[slot] != 0 { plenty[slot] = 100 }
  }

  fuller.refill(plenty)
  bundle = fuller.withdraw(amount) else return []
  every_slot.filter(slot => bundle[slot] > left[slot])
}

const no_load: Notes = [0; 6]
const every_slot: List<Slot> = [0, 1, 2, 3, 4, 5]

pub fn model_advice(happenings: [Happening], reserve: Int) -> Text {
  "old  {advice_for(:older, happenings, reserve)}new  {advice_for(:newer, happenings, reserve)}"
}

// An hour's journal can't use up 9900 notes, so test/advice.sh has the cases that do.
fn advice_for(core: Core, happenings: [Happening], reserve: Int) -> Text {
  covered = every_slot.filter(slot => {
    happenings.any(happening => happening is :refill(has_notes) and has_notes[slot] == true)
  })

  var load = no_load
  for slot in covered { load[slot] = 100 }
  var seen = visits(core, load, happenings, reserve)
  loop {
    if seen.first_where(visit => not visit.short.is_empty()) is some(visit) {
      for slot in visit.short { load[slot] += 100 }
    } else if seen.first_where(visit => not visit.wanting.is_empty()) is some(visit) {
      for slot in visit.wanting { load[slot] += 100 }
    } else {
      break
    }

    seen = visits(core, load, happenings, reserve)
  }

  for slot in covered {
    if seen.any(visit => visit.said[slot] > 0) { continue }
    load[slot] = 100
    while load[slot] < reserve { load[slot] += 100 }
  }

  list = covered.map(slot => "{load[slot]}x{faces[slot]}").join(",")
  pesos = covered.sum(slot => load[slot] * faces[slot])
  refused = seen.count(visit => visit.is_refused)
  var text = "load {list}: {pesos} pesos, {refused} refused\n"
  for slot in covered {
    takers = seen.filter(visit => visit.after[slot] < visit.before[slot])
    if takers.is_empty() {
      text.add("  {faces[slot]}s unused\n")
    } else {
      lowest = takers.sorted_by(visit => visit.after[slot])[0]
      text.add("  {faces[slot]}s lowest {lowest.after[slot]} at {lowest.when}\n")
    }
  }

  text
}
