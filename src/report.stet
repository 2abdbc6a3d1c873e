// Puts what the two machines did into words.
import ./notes { Notes, Slot, no_notes, pesos, slots }
import ./service { Core, Service, Withdrawal }
import ./shadow { Both, bundles_differ }

// Returns none for a routine withdrawal, which is most of them.
pub fn describe_withdrawal(when: Str, withdrawal: Withdrawal, served: Both<Service>) -> Text? {
  // Nothing that the operator asked to see is left out, and nothing else is shown.
  claim (result is not none)
    == (served.older.outcome != served.newer.outcome
      or not withdrawal.is_collected
      or any core: Core { is_eventful(served.of(core)) })

  // Each core's line is about its own service.
  claim if result is some(text) {
    text.bytes
      == heading(when, withdrawal, served)
        + "\n  old  ".bytes
        + account(served.older)
        + "\n  new  ".bytes
        + account(served.newer)
        + "\n\n".bytes
  }

  if served.older.outcome == served.newer.outcome
      and withdrawal.is_collected
      and is_routine(served.older)
      and is_routine(served.newer) {
    return none
  }

  var text = "{when} withdraw {withdrawal.amount}"
  if not withdrawal.is_collected { text.add(" uncollected") }
  if bundles_differ(served) { text.add(": bundles differ") }
  for core in Core.all {
    text.add("\n  {core.label}  {describe_service(served.of(core))}")
  }

  text + "\n\n"
}

fn is_routine(service: Service) -> Bool {
  service.outcome is :presented(_)
    and service.after.rejected == service.before.rejected
    and every slot in 0..slots { not service.ran_out(slot) }
}

fn describe_service(service: Service) -> Text {
  claim result.bytes == account(service)

  var text = match service.outcome {
    :presented(bundle) => "presented {describe_notes(bundle)}"
    :no_combination => "refused, no combination exists"
    :overlooked(bundle) => "refused, though it had {describe_notes(bundle)}"
    :gave_up => "refused, too many misfeeds"
  }

  rejected = service.rejected()
  if rejected != no_notes { text.add("; rejected {describe_notes(rejected)}") }
  spec opening = text.bytes
  for slot in reverse 0..slots {
    invariant text.bytes == opening + run_outs(service, slot)

    if service.ran_out(slot) { text.add("; ran out of {pesos[slot]}s") }
  }

  text + "; left {describe_notes(service.after.cassettes)}"
}

fn describe_notes(notes: Notes) -> Text {
  claim result.bytes == listing(notes)

  var parts = List<Text>()
  for slot in reverse 0..slots {
    invariant parts.map(part => part.bytes) == items(notes, slot)
    invariant parts.is_empty() == every done in slot..slots { notes[done] == 0 }

    if notes[slot] > 0 { parts.push("{notes[slot]}x{pesos[slot]}") }
  }

  if parts.is_empty() { "nothing" } else { parts.join(" ") }
}

// The rest is what the claims hold the code to. It's written separately from the code on purpose,
// so that one slip can't change both.

// Whether the machine refused, rejected a note or emptied a cassette.
spec fn is_eventful(service: Service) -> Bool {
  service.outcome is not :presented(_) or any slot in 0..slots {
    service.after.rejected[slot] != service.before.rejected[slot] or has_emptied(service, slot)
  }
}

spec fn heading(when: Str, withdrawal: Withdrawal, served: Both<Service>) -> [u8] {
  do_differ = served.older.outcome is :presented(_)
    and served.newer.outcome is :presented(_)
    and served.older.outcome != served.newer.outcome
  when.bytes
    + " withdraw ".bytes
    + signed_decimal(withdrawal.amount)
    + only_if(not withdrawal.is_collected, " uncollected")
    + only_if(do_differ, ": bundles differ")
}

spec fn account(service: Service) -> [u8] {
  outcome = match service.outcome {
    :presented(bundle) => "presented ".bytes + listing(bundle)
    :no_combination => "refused, no combination exists".bytes
    :overlooked(bundle) => "refused, though it had ".bytes + listing(bundle)
    :gave_up => "refused, too many misfeeds".bytes
  }

  rejected = service.rejected()
  outcome
    + only_if(rejected != no_notes, "; rejected ".bytes + listing(rejected))
    + run_outs(service, 0)
    + "; left ".bytes
    + listing(service.after.cassettes)
}

// Each cassette that it emptied, from the largest note down to the one in `slot`.
spec fn run_outs(service: Service, slot: Int) -> [u8] {
  decreases slots - slot

  if not (0 <= slot < slots) { return [] }
  run_outs(service, slot + 1) + only_if(
    has_emptied(service, slot),
    "; ran out of ".bytes + signed_decimal(pesos[slot]) + "s".bytes,
  )
}

spec fn has_emptied(service: Service, slot: Slot) -> Bool {
  service.before.cassettes[slot] != 0 and service.after.cassettes[slot] == 0
}

spec fn listing(notes: Notes) -> [u8] {
  if notes == no_notes { "nothing".bytes } else { items(notes, 0).join(" ") }
}

// Each count that isn't 0, with its note, from the largest down to the one in `slot`.
spec fn items(notes: Notes, slot: Int) -> [[u8]] {
  decreases slots - slot

  if not (0 <= slot < slots) { return [] }
  item = signed_decimal(notes[slot]) + "x".bytes + signed_decimal(pesos[slot])
  if notes[slot] == 0 { items(notes, slot + 1) } else { items(notes, slot + 1) + [item] }
}

spec fn only_if(condition: Bool, text: [u8]) -> [u8] {
  if condition { text } else { [] }
}
