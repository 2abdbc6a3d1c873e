// Finds a standing load that would have lasted, by the steps that the operator would take by hand.
import ./journal { Entry }
import ./loads { Load, is_ever_loaded }
import ./notes { SlotSet, pesos, slots }
import ./shadow { Core }
import ./trial { Shortfall, Trial, Usage, reserve, try_load }

// Notes come in straps, and a cassette only takes whole ones.
const strap = 100
const fullest = 9900

// The last load that was tried, and how it did. If it fell short, no load was found.
pub data Advice { load: Load, trial: Trial }

// A strap of each note that the journal ever loads, or none if it loads nothing.
pub fn first_load(entries: [Entry]) -> Load? {
  var load: Load = [none; slots]
  for slot in 0..slots {
    if is_ever_loaded(slot, entries) { load[slot] = strap }
  }

  if load == [none; slots] { none } else { load }
}

pub fn advise(core: Core, first: Load, entries: [Entry]) -> Advice {
  var load = first
  loop {
    // A larger load changes the core's earlier choices too, so each trial is from the start.
    trial = try_load(core, load, entries)
    :fell_short(shortfall) = trial else return Advice { load, trial }
    load = next_load(load, shortfall.is_short) else return Advice { load, trial }
  }
}

// Adds to the cassettes that fell short or, if they're full, to the others. Returns none if every
// cassette is full.
fn next_load(load: Load, is_short: SlotSet) -> Load? {
  add_straps(load, is_short) else add_straps(load, [true; slots])
}

// Returns none if there's no room in any of the chosen cassettes.
fn add_straps(load: Load, is_chosen: SlotSet) -> Load? {
  var larger = load
  for slot in 0..slots {
    if is_chosen[slot] and load[slot] is some(count) and count < fullest {
      larger[slot] = count + strap
    }
  }

  if larger == load { none } else { larger }
}

pub fn Advice.describe(self, core: Core) -> Text {
  match @trial {
    :lasted(usage) => "{core.label}  {describe_load(@load, usage)}"
    :fell_short(shortfall) => "{core.label}  {describe_shortfall(shortfall)}"
  }
}

fn describe_load(load: Load, usage: Usage) -> Text {
  var items = List<Text>(), total = 0, details = ""
  for slot in 0..slots {
    count = load[slot] else continue
    items.push("{count}x{pesos[slot]}")
    total += count * pesos[slot]
    details.add(match usage.lowest[slot] {
      some(low) => "  {pesos[slot]}s lowest {low.count} at {low.when}\n"
      none => "  {pesos[slot]}s unused\n"
    })
  }

  "load {items.join(",")}: {total} pesos, {usage.refused} refused\n{details}"
}

fn describe_shortfall(shortfall: Shortfall) -> Text {
  smallest = shortfall.is_short.find(true) else panic("a shortfall has a short cassette")
  "no load found: {pesos[smallest]}s fall below {reserve} at {shortfall.when}\n"
}
