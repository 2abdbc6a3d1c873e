// Journals for the tests that have generated inputs. A step is only a way to draw likely events,
// and only this file looks inside one.
//
// A test should take its steps as a parameter of their own. Inside a record, a list is drawn much
// shorter, and the test finds fewer bugs.
import time
import ./dispenser { Misfeed, Position }
import ./journal { Entry, Event }
import ./machine { Refill }
import ./model { faces }
import ./notes { Amount, Count, Slot }
import ./service { Withdrawal }

pub type Few = Int where 0 <= it <= 15
type Near = Int where 1 <= it <= 4

// Few notes and small amounts, so that flaws are met and cassettes run out. `ask_for` requests what
// some notes add up to, which can usually be paid, and `ask` any amount.
pub type LightStep =
  | swap(Slot, Few)
  | refill(Slot, Few, others: [Few?; 6])
  | flaw(Slot, Near, Misfeed)
  | flaw_three(Slot, Misfeed)
  | ask_for(Slot, Near, Slot, Few, is_collected: Bool)
  | ask(two_hundreds: Few, tens: Few, is_collected: Bool)

// The events of one step share a time.
pub fn light_entries(opening: [Few; 6], steps: [LightStep]) -> List<Entry> {
  var counts: Refill = [none; 6]
  for slot, count in opening { counts[slot] = count }

  var entries: List<Entry> = [Entry { when: time_of(0), event: :refill(counts) }]
  for at, step in steps {
    for event in step.events() { entries.push(Entry { when: time_of(at + 1), event }) }
  }

  entries
}

fn LightStep.events(self) -> List<Event> {
  match self {
    :swap(slot, count) => [swap_one(slot, count)]
    :refill(slot, count, others) => {
      var counts: Refill = [none; 6]
      for other in 0..6 { counts[other] = others[other] else continue }
      counts[slot] = count
      [:refill(counts)]
    }
    :flaw(slot, position, misfeed) => [:misfeed(slot, position, misfeed)]
    :flaw_three(slot, misfeed) => flaws_in_a_row(slot, 1, misfeed, 3)
    :ask_for(slot, count, other_slot, other_count, is_collected) => [
      ask(count * faces[slot] + other_count * faces[other_slot], is_collected),
    ]
    :ask(two_hundreds, tens, is_collected) => [
      ask(200 * two_hundreds + 10 * tens + 20, is_collected),
    ]
  }
}

type Bundle = Int where 15 <= it <= 41
type Depth = Int where 1 <= it <= 120

// Large bundles, so that a few withdrawals use up a strap, and flaws on either side of its end.
// These are for advice, where a refill's count only matters in being 0 or not.
pub type HeavyStep =
  | refill(Slot, has_notes: Bool, others: [Bool?; 6])
  | flaw(Slot, Depth, Misfeed, in_a_row: Near)
  | ask(Slot, Bundle, tens: Few?, is_collected: Bool, times: Near)

pub type HeavySteps = List<HeavyStep> where it.size <= 10

// Each event has its own time, so that a time in the advice names just one withdrawal.
pub fn heavy_entries(
  first: Slot,
  others: [Bool?; 6],
  steps: [HeavyStep],
  earlier: List<Event> = [],
) -> List<Entry> {
  opening: HeavyStep = :refill(first, true, others)
  var events = earlier, entries = List<Entry>()
  for step in [opening] + steps { events += step.events(refill_count: events.size + 1) }
  for minute, event in events { entries.push(Entry { when: time_of(minute), event }) }
  entries
}

fn HeavyStep.events(self, refill_count: Count) -> List<Event> {
  match self {
    :refill(slot, has_notes, others) => {
      var counts: Refill = [none; 6]
      for other in 0..6 {
        is_filled = (if other == slot { has_notes } else { others[other] }) else continue
        counts[other] = if is_filled { refill_count } else { 0 }
      }

      [:refill(counts)]
    }
    :flaw(slot, depth, misfeed, in_a_row) => flaws_in_a_row(slot, depth, misfeed, in_a_row)
    :ask(slot, count, tens, is_collected, times) => {
      List.filled(times, ask(count * faces[slot] + 10 * (tens else 0), is_collected))
    }
  }
}

// A refill of just one cassette.
pub fn swap_one(slot: Slot, count: Count) -> Event {
  var counts: Refill = [none; 6]
  counts[slot] = count
  :refill(counts)
}

pub fn flaws_in_a_row(slot: Slot, first: Position, misfeed: Misfeed, count: Int) -> List<Event> {
  List.filled_by(count, behind => Event.misfeed(slot, first + behind, misfeed))
}

pub fn ask(amount: Amount, is_collected: Bool = true) -> Event {
  :withdraw(Withdrawal { amount, is_collected })
}

fn time_of(minute: Int) -> Text {
  start = time.parse("2027-01-04T09:00:00Z") else panic("that's a real time")
  time.format(start + 1m * minute).first_bytes(16).replace("T", " ")
}

// The text of a journal that has these entries.
pub fn journal_of(entries: [Entry]) -> Text {
  entries.map(entry => "{entry.when} {words_for(entry.event)}\n").join("")
}

fn words_for(event: Event) -> Text {
  match event {
    :refill(counts) => {
      var words = "refill"
      for slot in 0..6 {
        if counts[slot] is some(count) { words.add(" {count}x{faces[slot]}") }
      }

      words
    }
    :misfeed(slot, position, misfeed) => "misfeed {faces[slot]} {misfeed.name} at {position}"
    :withdraw(withdrawal) =>
      "withdraw {withdrawal.amount}{if withdrawal.is_collected { "" } else { " uncollected" }}"
  }
}
