// Puts what the two machines did into words.
import ./notes { Notes, no_notes, pesos, slots }
import ./shadow { Both, Core, Service, Withdrawal, bundles_differ }

// Returns none for a routine withdrawal, which is most of them.
pub fn describe_withdrawal(when: Str, withdrawal: Withdrawal, served: Both<Service>) -> Text? {
  // Nothing that the operator asked to see is left out.
  claim if served.older.outcome != served.newer.outcome { result is not none }
  claim if served.newer.outcome is not :presented(_) { result is not none }
  claim every slot in 0..slots {
    if served.older.ran_out(slot) or served.newer.ran_out(slot) { result is not none }
  }

  if served.older.outcome == served.newer.outcome
      and withdrawal.is_collected
      and is_routine(served.older)
      and is_routine(served.newer) {
    return none
  }

  var text = "{when} withdraw {withdrawal.amount}"
  if not withdrawal.is_collected { text.add(" uncollected") }
  if bundles_differ(served) { text.add(": bundles differ") }
  for core in Core.all {
    text.add("\n  {core.label}  {describe_service(served.of(core))}")
  }

  text + "\n\n"
}

fn is_routine(service: Service) -> Bool {
  service.outcome is :presented(_)
    and service.after.rejected == service.before.rejected
    and every slot in 0..slots { not service.ran_out(slot) }
}

fn describe_service(service: Service) -> Text {
  var text = match service.outcome {
    :presented(bundle) => "presented {describe_notes(bundle)}"
    :no_combination => "refused, no combination exists"
    :overlooked(bundle) => "refused, though it had {describe_notes(bundle)}"
    :gave_up => "refused, too many misfeeds"
  }

  rejected = service.rejected()
  if rejected != no_notes { text.add("; rejected {describe_notes(rejected)}") }
  for slot in reverse 0..slots {
    if service.ran_out(slot) { text.add("; ran out of {pesos[slot]}s") }
  }

  text + "; left {describe_notes(service.after.cassettes)}"
}

fn describe_notes(notes: Notes) -> Text {
  var parts = List<Text>()
  for slot in reverse 0..slots {
    if notes[slot] > 0 { parts.push("{notes[slot]}x{pesos[slot]}") }
  }

  if parts.is_empty() { "nothing" } else { parts.join(" ") }
}
