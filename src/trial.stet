// Replays a journal on one core alone, to see whether a load lasts.
import ./journal { Entry }
import ./loads { Load, edited }
import ./machine { Machine }
import ./notes { Count, SlotSet, max_bundle, slots }
import ./shadow { Core, Service, serve }

// A cassette that still has a full bundle can do its part of any withdrawal.
pub const reserve = max_bundle

pub type Trial = lasted(Usage) | fell_short(Shortfall)

// What a core did with a load. A cassette that no withdrawal took from has no low point.
pub data Usage { refused: Int = 0, lowest: [LowPoint?; slots] = [none; slots] }
pub data LowPoint { count: Count, when: Text }

// The first withdrawal to leave a cassette below the reserve, and each one that it left so.
pub data Shortfall { when: Text, is_short: SlotSet }

// It stops at the first shortfall, since nothing after that could make the load last.
pub fn try_load(core: Core, load: Load, entries: [Entry]) -> Trial {
  var machine = Machine.new(), usage = Usage {}
  for entry in entries {
    match entry.event {
      :refill(refill) => machine.refill(edited(refill, load))
      :misfeed(slot, position, misfeed) => machine.flaw(slot, position, misfeed)
      :withdraw(withdrawal) => {
        service = serve(edit machine, core, withdrawal)
        is_short = short_cassettes(service)
        if is_short.has(true) { return :fell_short(Shortfall { when: entry.when, is_short }) }
        usage.add(entry.when, service)
      }
    }
  }

  :lasted(usage)
}

// A trial ends before any cassette can be found drained. So one that's empty when a customer
// arrives isn't loaded yet, or its latest refill said 0, and it doesn't count.
fn short_cassettes(service: Service) -> SlotSet {
  var is_short = [false; slots]
  for slot in 0..slots {
    is_short[slot] = service.before.cassettes[slot] > 0 and service.after.cassettes[slot] < reserve
  }

  is_short
}

fn Usage.add(edit self, when: Str, service: Service) {
  if service.outcome is not :presented(_) { @refused += 1 }
  for slot in 0..slots {
    count = service.after.cassettes[slot]
    if count == service.before.cassettes[slot] { continue }
    if @lowest[slot] is some(earlier) and earlier.count <= count { continue }
    @lowest[slot] = LowPoint { count, when }
  }
}
