import server/scenarios { CommandResult, run_command }
import ./command { expect_failure, morning, with_journal_file, with_tool }

fn entries_in(text: Str) -> List<Entry> {
  var journal = Journal.new()
  for line in text.lines() { journal.add_line(line) }
  journal.entries
}

fn event(text: Str) -> Event { entries_in("2027-01-04 09:15 {text}")[0].event }

expect event("refill 9999x500 0x20") == :refill([0, none, none, none, 9999, none])
expect event("misfeed 50 skew") == :misfeed(1, 1, :skew)
expect event("misfeed 1000 double at 9999") == :misfeed(5, 9999, :double)
expect event("withdraw 1") == :withdraw(Withdrawal { amount: 1 })

expect event("withdraw\t 600  uncollected # left in a hurry")
  == :withdraw(Withdrawal { amount: 600, is_collected: false })

test "comments and blank lines are skipped, and events may share a time" {
  text = "# Monday\n\n2027-01-04 09:15 withdraw 50\n \n2027-01-04 09:15:00 withdraw 20"
  expect entries_in(text).map(entry => entry.when) == ["2027-01-04 09:15", "2027-01-04 09:15:00"]
}

test "a stray CR or a page break at either end of a line hides nothing, so it's allowed" {
  stray = each("\r", "\u{c}")
  expect entries_in("{stray}2027-01-04 09:15 withdraw 50 # paid{stray}\r\n").size == 1
}

test "a time has to be real, and in order" {
  expect entries_in(each("withdraw", "withdraw 50", "2027-02-29 09:15 withdraw 50")) fails :bad_time
  expect entries_in("2027-01-04 24:00 withdraw 50") fails :bad_time
  expect entries_in(
    "2027-01-05 09:15 withdraw 50\n2027-01-04 23:00 withdraw 50"
  ) fails :out_of_order
}

test "a time is compared with the event just before it, of any kind" {
  times = ["2026-12-31 23:59:59", "2027-01-01 00:00", "2027-01-01 00:00:01", "9999-12-31 23:59"]
  events = ["refill 5x50", "misfeed 50 skew", "withdraw 50"]
  earlier = each(0..4)
  later = each(0..4)
  text = "{times[0]} withdraw 50\n{times[earlier]} {events[each(0..3)]}\n# a comment\n"
    + "{times[later]} {events[each(0..3)]}"
  if later < earlier {
    expect entries_in(text) fails :out_of_order
  } else {
    expect entries_in(text).size == 3
  }
}

test "a time can't go backward by less than a millisecond" {
  expect entries_in(
    "2027-01-04 09:15:00.0009 withdraw 50\n2027-01-04 09:15:00.0001 refill 5x50"
  ) fails :out_of_order
}

// The digits of a time's seconds, and then of its fraction. Few values, so that times often tie.
type Digit = Int where 0 <= it <= 2
type Digits = List<Digit> where it.size <= 7

// Writes a time in the minute 09:15, and gives its distance from the start of that in picoseconds.
fn time_with(digits: [Digit]) -> (Text, Int) {
  var text = "2027-01-04 09:15", picoseconds = 0
  for place, digit in digits {
    text.add("{if place == 0 { ":" } else if place == 2 { "." } else { "" }}{digit}")
    picoseconds += digit * 10.pow(13 - place)
  }

  (if digits.size == 1 { text + "0" } else { text }, picoseconds)
}

test "times are ordered by every digit that's written" (same: Digits, one: Digits, other: Digits) {
  (first, first_at) = time_with(same + one)
  (second, second_at) = time_with(same + other)
  text = "{first} withdraw 50\n{second} withdraw 50"
  if second_at < first_at {
    expect entries_in(text) fails :out_of_order
  } else {
    expect entries_in(text).map(entry => entry.when) == [first, second]
  }
}

expect event(each("", "deposit 50")) fails :bad_event
expect event(each("refill", "refill 500")) fails :bad_refill
expect event(each("refill 10000x50", "refill -1x50", "refill x50")) fails :bad_count
expect event(each("refill 5x10", "refill 5x", "misfeed 25 skew")) fails :bad_note
expect event("refill 5x50 6x50") fails :repeated_note
expect event(each("misfeed 50", "misfeed 50 jam", "misfeed 50 skew 3")) fails :bad_misfeed
expect event(each("misfeed 50 skew at 0", "misfeed 50 skew at 10000")) fails :bad_position
expect event(each("withdraw", "withdraw 50 later")) fails :bad_withdrawal
expect event("withdraw {each("0", "-50", "50.5", "9223372036854775808")}") fails :bad_amount

test "only a comment may be in another encoding" {
  var journal = Journal.new()
  journal.add_line(['#', 0xf1])
  expect journal.add_line([0xf1]) fails :not_utf8
}

test "a damaged line is read or refused, and never panics" (at: u8, byte: u8?) {
  text = each("refill 30x50 20x500", "misfeed 500 double at 3", "withdraw 1550 uncollected")
  var line = concat(["2027-01-04 09:15 {text}"]), journal = Journal.new()
  index = Int(at) % line.size
  if byte is some(new_byte) { line[index] = new_byte } else { line.truncate(index) }
  journal.add_line(line) catch _ { expect journal.entries.is_empty() }
}

// Mistakes and line ends, as the command reports them.

test "a mistake is reported by its line, with no report" with scenarios {
  with_tool(() => {
    expect run_command("", input: "2027-01-04 09:00 withdraw 50\n\n2027-01-04 09:01 refill 5x30")
      == CommandResult {
        exit_code: 1,
        stderr: "which-notes: line 3: a note is 20, 50, 100, 200, 500 or 1000 pesos\n",
      }
  })
}

test "a mistake exits with 1, even in a journal that loads nothing" with scenarios {
  expect_failure(
    each("--load 5x100", "--advise"),
    "2027-01-04 09:00 withdraw 50\n2027-01-04 09:01 deposit 50",
    1,
    "line 2: expected refill, misfeed or withdraw",
  )
}

test "a journal whose lines end in CR isn't taken for one long comment" with scenarios {
  with_tool(() => {
    expect run_command("", input: morning.replace("\n", "\r")) == CommandResult {
      exit_code: 1,
      stderr: "which-notes: line 1: a line has to end in LF or CR LF\n",
    }
  })
}

// All that Unicode counts as the end of a line.
table LineEnd         | mark: Str {
  lf                  | "\n"
  cr_lf               | "\r\n"
  cr                  | "\r"
  vertical_tab        | "\u{b}"
  form_feed           | "\u{c}"
  next_line           | "\u{85}"
  line_separator      | "\u{2028}"
  paragraph_separator | "\u{2029}"
}

data Line { has_event: Bool, has_comment: Bool, end: LineEnd }
type Lines = List<Line> where it.size <= 4

test "however its lines end, a journal is refused or has every event counted" (lines: Lines)
    with scenarios {
  var journal = ""
  for line in lines {
    if line.has_event { journal.add("2027-01-04 09:00 withdraw 50") }
    if line.has_comment { journal.add(" # señor") }
    journal.add(line.end.mark)
  }

  with_tool(() => {
    ran = run_command("--summary", input: journal)
    if ran.exit_code == 0 {
      expect ran.stdout.contains("Withdrawals: {lines.count(line => line.has_event)},")
    } else {
      expect ran.exit_code == 1 and ran.stdout == ""
      expect lines.any(line => line.end is not :lf and line.end is not :cr_lf)
    }
  })
}

test "a file may have comments, CR LF, a fraction of a second and no last line end" with scenarios {
  text = "# Monday\r\n\r\n2027-01-04 08:00 refill 2x50 1x500 # crew\r\n"
    + "2027-01-04 09:15:07.250 withdraw 600"
  expected = """
    2027-01-04 09:15:07.250 withdraw 600
      old  presented 1x500 2x50; ran out of 500s; ran out of 50s; left nothing
      new  presented 1x500 2x50; ran out of 500s; ran out of 50s; left nothing

    At the end
    note  core  loaded  paid  rejected  uncollected  left  ran out
      50  old        2     2         0            0     0  2027-01-04 09:15:07.250
      50  new        2     2         0            0     0  2027-01-04 09:15:07.250
     500  old        1     1         0            0     0  2027-01-04 09:15:07.250
     500  new        1     1         0            0     0  2027-01-04 09:15:07.250

    Withdrawals: 1, of which 0 had differing bundles
                                      old  new
    bundles presented                   1    1
    refused, no combination exists      0    0
    refused, though it had the notes    0    0
    refused, too many misfeeds          0    0
    small notes used                    2    2
    notes rejected                      0    0
    notes uncollected                   0    0
    """
  with_journal_file(text, () => {
    expect run_command("journal") == CommandResult { stdout: "{expected}\n" }
  })
}

test "a journal can't follow the clocks when they go back" with scenarios {
  expect_failure(
    "--load 5x20",
    """
      2027-11-07 01:00 refill 5x500
      2027-11-07 01:50 withdraw 500
      2027-11-07 01:05 withdraw 500
      """,
    1,
    "line 3: the time is earlier than the last event's",
  )
}
