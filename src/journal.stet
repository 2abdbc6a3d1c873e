// Reads the journal, which has a line for each thing that happens to the machine:
//
//   2027-01-04 08:00 refill 300x50 2000x500
//   2027-01-04 09:10 misfeed 500 double at 3
//   2027-01-04 09:15 withdraw 1550 uncollected
import time
import ./dispenser { Misfeed, Position }
import ./machine { Refill }
import ./notes { Amount, Count, Slot, pesos, slots }
import ./service { Withdrawal }

pub type Event = refill(Refill) | misfeed(Slot, Position, Misfeed) | withdraw(Withdrawal)

// `when` is the date and the time as they were written.
pub data Entry { when: Text, event: Event }

pub table Problem | message: LogLine {
  not_utf8        | "the line isn't UTF-8"
  bad_line_end    | "a line has to end in LF or CR LF"
  bad_time        | "expected a date and a time, such as 2027-01-04 09:15"
  out_of_order    | "the time is earlier than the last event's"
  bad_event       | "expected refill, misfeed or withdraw"
  bad_refill      | "expected cassettes as COUNTxNOTE, such as 2000x500"
  bad_count       | "a cassette holds 0 to 9999 notes"
  bad_note        | "a note is 20, 50, 100, 200, 500 or 1000 pesos"
  repeated_note   | "there's only one cassette for each note"
  bad_misfeed     | "expected misfeed NOTE skew or misfeed NOTE double, and then perhaps at POSITION"
  bad_position    | "a position is from 1 to 9999"
  bad_withdrawal  | "expected withdraw AMOUNT, and then perhaps uncollected"
  bad_amount      | "an amount is a whole number of pesos, from 1 to 9223372036854775807"
}

// A time as it's compared. Parsing a Moment drops what's below a millisecond, so this also has the
// digits of the second's fraction, without the zeros at their end.
type Stamp { moment: Moment, fraction: Text }

Stamp is Ordered

pub type Journal { pub readonly entries: List<Entry>, latest: Stamp? }

pub fn Journal.new() -> Journal { Journal { entries: [], latest: none } }

pub fn Journal.into_entries(take self) -> List<Entry> { @entries }

pub fn Journal.add_line(edit self, line: [u8]) {
  (before_comment, _) = line.cut('#')
  text = before_comment.utf8() else fail Problem.not_utf8
  if has_line_break(line.trim()) { fail Problem.bad_line_end }

  words = text.words().list()
  if words.is_empty() { return }

  [date, clock, ..] = words else fail Problem.bad_time
  stamp = parse_stamp(date, clock) else fail Problem.bad_time
  if @latest is some(latest) and stamp < latest { fail Problem.out_of_order }

  event: Event = match words.get(2) else "" {
    "refill" => :refill(parse_cassettes(words[3..]))
    "misfeed" => parse_misfeed(words[3..])
    "withdraw" => parse_withdrawal(words[3..])
    else => fail Problem.bad_event
  }

  @entries.push(Entry { when: "{date} {clock}", event })
  @latest = stamp
}

// Lines are only split at LF, but an editor may start a new one at any of these. A comment would
// then run on over events that seem to have lines of their own.
fn has_line_break(line: [u8]) -> Bool {
  ["\r", "\u{b}", "\u{c}", "\u{85}", "\u{2028}", "\u{2029}"].any(mark => line.contains(mark))
}

fn parse_stamp(date: Str, clock: Str) -> Stamp? {
  day = try time.Date.parse(date)
  moment = day.at(try time.TimeOfDay.parse(clock))
  (_, fraction) = clock.cut('.')
  Stamp { moment, fraction: (fraction else "").trim_end_chars("0") }
}

// Reads words such as 2000x500, in any order.
pub fn parse_cassettes(words: [Str]) -> Refill {
  if words.is_empty() { fail Problem.bad_refill }

  var refill: Refill = [none; slots]
  for word in words {
    (count, some(note)) = word.cut('x') else fail Problem.bad_refill
    slot = parse_note(note)
    if refill[slot] is not none { fail Problem.repeated_note }
    number = count.to_int() else fail Problem.bad_count
    refill[slot] = Count.of(number) else fail Problem.bad_count
  }

  refill
}

fn parse_misfeed(words: [Str]) -> Event {
  (note, kind, place) = match words {
    [note, kind] => (note, kind, "1")
    [note, kind, "at", place] => (note, kind, place)
    else => fail Problem.bad_misfeed
  }

  misfeed = Misfeed.from_name(kind) else fail Problem.bad_misfeed
  number = place.to_int() else fail Problem.bad_position
  position = Position.of(number) else fail Problem.bad_position
  :misfeed(parse_note(note), position, misfeed)
}

fn parse_withdrawal(words: [Str]) -> Event {
  [digits] | [digits, "uncollected"] = words else fail Problem.bad_withdrawal
  number = digits.to_int() else fail Problem.bad_amount
  amount = Amount.of(number) else fail Problem.bad_amount
  :withdraw(Withdrawal { amount, is_collected: words.size == 1 })
}

fn parse_note(word: Str) -> Slot {
  note = word.to_int() else fail Problem.bad_note
  pesos.find(note) else fail Problem.bad_note
}
