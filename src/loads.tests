// Notes are listed as [20s, 50s, 100s, 200s, 500s, 1000s].
import server/scenarios { CommandResult, run_command }
import ./command { expect_failure, expect_output, only_100s, with_tool }
import ./drawn_journals { Few, LightStep, journal_of, light_entries }
import ./model { faces }
import ./model_report { model_report }

expect parse("9999x1000,0x20,300x100") == [0, none, 300, none, none, 9999]
expect parse(each("", ",", "5x50,", ",5x50", "5x50,,5x100", "50", "5X50")) fails :bad_refill
expect parse(each("10000x50", "-1x50", "x50", "1.5x50", "5x50, 5x100")) fails :bad_count
expect parse(each("5x10", "5x", "5x50 5x100", "5x50x100")) fails :bad_note
expect parse(each("5x50,5x50", "0x50,5x100,6x050")) fails :repeated_note

test "a load only changes a listed count that's above 0" {
  expect edited([none, 0, 1, 5, 5, none], [7, 7, 7, 0, none, none]) == [none, 0, 7, 0, 5, none]
}

test "a load replaces the counts that it lists, but not a 0" with scenarios {
  expect_output(
    each("--load 3x100,2x50", "--load 2x50 --load 3x100"),
    """
      2027-01-04 08:00 refill 5x50 1x100 10x500
      2027-01-04 08:30 misfeed 100 skew at 2
      2027-01-04 09:00 withdraw 700
      2027-01-05 08:00 refill 0x50 9x100
      2027-01-05 09:00 withdraw 650
      """,
    """
      2027-01-04 09:00 withdraw 700: bundles differ
        old  presented 1x500 1x100 2x50; rejected 1x500 2x100; ran out of 100s; ran out of 50s; left 8x500
        new  presented 1x500 2x100; rejected 1x100; ran out of 100s; left 9x500 2x50

      Before the refill at 2027-01-05 08:00
      note  core  loaded  paid  rejected  uncollected  left  ran out
        50  old        2     2         0            0     0  2027-01-04 09:00
        50  new        2     0         0            0     2  -
       100  old        3     1         2            0     0  2027-01-04 09:00
       100  new        3     2         1            0     0  2027-01-04 09:00
       500  old       10     1         1            0     8  -
       500  new       10     1         0            0     9  -

      2027-01-05 09:00 withdraw 650
        old  refused, no combination exists; left 8x500 3x100
        new  refused, no combination exists; left 9x500 3x100

      At the end
      note  core  loaded  paid  rejected  uncollected  left  ran out
       100  old        3     0         0            0     3  -
       100  new        3     0         0            0     3  -
       500  old        8     0         0            0     8  -
       500  new        9     0         0            0     9  -

      Withdrawals: 2, of which 1 had differing bundles
                                        old  new
      bundles presented                   1    1
      refused, no combination exists      1    1
      refused, though it had the notes    0    0
      refused, too many misfeeds          0    0
      small notes used                    5    3
      notes rejected                      3    1
      notes uncollected                   0    0
      """,
  )
}

test "a load can't list a note that the journal never loads" with scenarios {
  (args, note) = each(("--summary --load 50x20", 20), ("--load 5x100,0x500", 500))
  expect_failure(args, only_100s, 2, "--load: the journal never loads {note}s")
}

test "a load may empty a cassette, and leaves an unlisted note's count alone" with scenarios {
  expect_output(
    "--summary --load 0x100 --load 4x200",
    """
      2027-01-04 08:00 refill 9x100 9x200
      2027-01-04 08:01 refill 2x500
      2027-01-04 08:02 withdraw 600 uncollected
      2027-01-04 08:03 withdraw 700
      """,
    """
      At the end
      note  core  loaded  paid  rejected  uncollected  left  ran out
       200  old        4     1         0            0     3  -
       200  new        4     1         0            3     0  2027-01-04 08:03
       500  old        2     1         0            0     1  -
       500  new        2     1         0            0     1  -

      Withdrawals: 2, of which 0 had differing bundles
                                        old  new
      bundles presented                   1    2
      refused, no combination exists      0    0
      refused, though it had the notes    1    0
      refused, too many misfeeds          0    0
      small notes used                    0    0
      notes rejected                      0    0
      notes uncollected                   0    3
      """,
  )
}

// Writes `load` in place of the counts above 0, or returns none if a listed note has no such count.
// It's what `--load` is checked against, so it mustn't call loads.stet.
fn edited_by_hand(take entries: List<Entry>, load: [Few?; 6]) -> List<Entry>? {
  var unwritten = load
  for edit entry in entries {
    if edit entry.event is :refill(counts) {
      for slot in 0..6 {
        if load[slot] is some(listed) and (counts[slot] else 0) != 0 {
          counts[slot] = listed
          unwritten[slot] = none
        }
      }
    }
  }

  if unwritten.all(listed => listed is none) { entries } else { none }
}

test "a load gives the report of a journal that's edited by hand" (
  opening: [Few; 6],
  steps: List<LightStep>,
  slot: Slot,
  count: Few,
  others: [Few?; 6],
  is_summary: Bool,
) with scenarios {
  written = light_entries(opening, steps)
  var load = others, items = List<Text>()
  load[slot] = count
  for listed in [3, 0, 5, 1, 4, 2] { items.push("{load[listed] else continue}x{faces[listed]}") }

  with_tool(() => {
    summary = if is_summary { " --summary" } else { "" }
    ran = run_command("--load {items.join(",")}{summary}", input: journal_of(written))
    if edited_by_hand(written, load) is some(by_hand) {
      expect ran == CommandResult { stdout: model_report(by_hand, is_summary) }
      expect ran == run_command(summary.trim(), input: journal_of(by_hand))
    } else {
      expect ran.exit_code == 2 and ran.stdout == ""
    }
  })
}
