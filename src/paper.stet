// The mechanics and the old core of legacy/, worked out on paper, for replays that are too many to
// call the C. A machine's books already count the notes, so this only keeps track of their flaws.
import ./dispenser { Counts, Feed, Misfeed, Position, Reply }
import ./notes { Amount, Count, Notes, Slot, max_bundle, no_notes, note_count, pesos, slots }

// How many misfeeds make the old core give up.
const old_core_tries = 3

// Each list starts at the back of its cassette, and any notes past its end are sound.
pub type Paper { flaws: [List<Misfeed?>; slots] }

pub fn Paper.new() -> Paper { Paper { flaws: [[], [], [], [], [], []] } }

// Flaws leave with their cassette.
pub fn Paper.swap_cassette(edit self, slot: Slot) { @flaws[slot].clear() }

// Here and in `feed`, `left` is how many notes the cassette has.
pub fn Paper.flaw(edit self, slot: Slot, left: Count, position: Position, misfeed: Misfeed) {
  if position > left { return }
  if @flaws[slot].size < left { @flaws[slot].grow_to(left, none) }
  @flaws[slot][left - position] = misfeed
}

// What picking the cassette's next note would do.
pub fn Paper.feed(self, slot: Slot, left: Count) -> Feed {
  if left > @flaws[slot].size { return :stacked }
  misfeed = @flaws[slot][left - 1] else return :stacked

  // The last note has nothing to stick to.
  :misfed(if left == 1 { :skew } else { misfeed })
}

// Moves the notes as legacy/core.c would. The stacker and the tray have to be empty.
pub fn Paper.run_old_core(self, edit counts: Counts, amount: Amount) -> Reply {
  for _ in 0..old_core_tries {
    before = counts.cassettes
    plan = old_choice(amount, before) else return :refused(:lack_of_notes)
    if @pick_all(edit counts.cassettes, plan) {
      counts.tray = plan
      return :presented
    }

    for slot in 0..slots {
      counts.rejected[slot] += before[slot] - counts.cassettes[slot]
    }
  }

  :refused(:misfeeds)
}

// Takes `plan` out of the cassettes, from the largest note down, or returns false at a misfeed.
fn Paper.pick_all(self, edit cassettes: Notes, plan: Notes) -> Bool {
  for slot in reverse 0..slots {
    for _ in 0..plan[slot] {
      if @feed(slot, cassettes[slot]) is :misfed(misfeed) {
        cassettes[slot] -= misfeed.notes
        return false
      }

      cassettes[slot] -= 1
    }
  }

  true
}

// The bundle that legacy/core.c would plan. The C only answers by dispensing, so it can't be asked.
pub fn old_choice(amount: Amount, stock: Notes) -> Notes? {
  var bundle = no_notes, owed: Int = amount
  for slot in reverse 0..slots {
    bundle[slot] = min(owed / pesos[slot], stock[slot])
    owed -= bundle[slot] * pesos[slot]
  }

  if owed == 0 and note_count(bundle) <= max_bundle { bundle } else { none }
}
