# Which Notes Come Out

Replays a cash machine's journal on two simulated dispensers, and reports differing bundles, refusals, cassette counts and the moment each denomination runs out. Both use the C mechanics in legacy/, which count the notes in the cassettes, the reject bin and the tray.

| | The old core, in C | The new core, in Stet |
|-|-|-|
| Choice of notes | Largest first. It refuses if that leaves a remainder. | The cheapest allowed combination. A note costs the exact share of its cassette that it takes, and 20s, 50s and 100s count double. A tie goes to the most of the largest note, then of the next. |
| After a misfeed | It purges the whole stack and starts again, and gives up at the third misfeed. | It keeps the stack and plans the rest again, and only purges a stack that can't be completed. |

An allowed combination has at most 40 notes.

## Running it
It needs a C compiler to build. Keep tmp/main.foreign beside the program.

    stet build
    tmp/main examples/morning.txt
    awk -v days=7 -f examples/busy_days.awk | tmp/main --summary

It prints each withdrawal that had differing bundles, a refusal, a misfeed, uncollected cash or a cassette running out:

    2027-01-04 10:45 withdraw 800: bundles differ
      old  presented 1x500 1x200 1x100; ran out of 100s; left 3x500 19x200 1x50
      new  presented 4x200; left 8x500 10x200 3x100 1x50

Both machines' cassette counts are printed before each refill and at the end, followed by totals. `--summary` prints only those. It exits with 0 whether or not the cores differ, 1 for a mistake in the journal, 2 for a wrong option or an unreadable file, 3 if output was lost, 101 after a panic and 141 if the reader closed the pipe.

On the busy days above, the old core runs out of 100s every evening, and the new one never runs out of a small note. That depends on the load, and **on others the new core does worse**. It spends a well-stocked small note even where large ones would do, so it can run out hours earlier and refuse more customers. The cure is a better load, which `--load` and `--advise` help to find. This is the first busy day, with two other loads:

| Load | 50s run out, old / new | 100s run out, old / new | Refusals, old / new |
|-|-|-|-|
| `2000x50 2000x100 1000x200 1000x500`, too little money for the day | 21:55 / 19:33 | 18:08 / 19:27 | 184 / 212 |
| `300x50 100x100 500x200 2500x500`, enough money | 17:09 / 16:00 | 10:29 / 16:00 | 132 / 258 |

## Trying a load
    tmp/main --load 200x50,300x100 examples/morning.txt

This prints the usual report or summary, as if every refill that loads 50s or 100s had said those counts. Each refill still swaps only the cassettes that it names, a count of 0 in the journal stays 0, and unlisted notes keep their counts. The list is in any order, with counts from 0 to 9999 and each note at most once. It exits with 2 for a malformed list, or a listed note that the journal never loads above 0.

## Advice
    awk -v days=7 -f examples/busy_days.awk | tmp/main --advise

This prints only a standing load for each core that would have lasted through the whole journal. It covers each note that the journal ever loads above 0, and you can paste it after `--load`.

    old  no load found: 1000s fall below 40 at 2027-01-04 13:29
    new  load 100x20,200x500,9900x1000: 10002000 pesos, 3 refused
      20s unused
      500s lowest 160 at 2027-01-04 13:29
      1000s lowest 50 at 2027-01-04 13:29

A load lasts if no withdrawal leaves one of that core's cassettes with fewer notes than the reserve. That's 40, which is one full bundle, unless you choose another. A cassette that isn't loaded yet, or whose latest refill said 0, doesn't count. The advice **needn't be the smallest load that lasts**, and **"no load found" doesn't mean that none exists**, since fewer of one note can spare another. The advice is the load that these steps reach, in straps of 100:

1. Begin with 100 of each note.
2. Replay the journal from its start. If the load lasts, that's the advice.
3. Otherwise stop at the first withdrawal that leaves any cassette below the reserve, and add 100 to each that it leaves so, unless it's at 9900. If those are all at 9900, add 100 to every other note that isn't. Go back to step 2.
4. If every note is at 9900, no load is found. That names the smallest note that this withdrawal left below the reserve.

A note that's never in the machine during a withdrawal is then advised at the fewest whole straps that hold the reserve, whatever the steps gave it. A cassette is in the machine if its latest refill said more than 0, and a refused withdrawal counts.

"Refused" counts that core's refusals of every kind, under that load. "Lowest" is the fewest notes left by a withdrawal that took from that cassette, at the first time that was reached. "Unused" means that none took from it, even to the bin. It exits with 0 whether or not a load is found, and with 2 if the journal loads nothing, or beside `--load` or `--summary`.

## Choosing the reserve
    tmp/main --advise --reserve 150 examples/morning.txt

This advises loads that keep 150 notes in each cassette, in place of 40, and "no load found" gives that number. It's any whole number from 1 to 9900, for every note and both cores. Exactly the reserve is enough. Above 100, even an unused note may get more than one strap. It exits with 2 for any other value, or if `--reserve` is given twice or without `--advise`.

**Below 40, a cassette can keep its reserve and still have too few notes for a customer.** Such a load isn't advised. If a replay keeps the reserve to the journal's end, but refuses somebody whom that core would have paid from full cassettes, step 3 takes the first such refusal as the shortfall, and adds to the cassettes that had too few notes for it. If every note is already at 9900, "no load found" gives the smallest of those and the time of the refusal. If a cassette does fall below the reserve, even later, it reports that fall instead.

    old  no load found: too few 1000s for a customer at 2027-01-04 12:08

## The journal
Each line is a date, a time and an event, in order of time, and ends in LF or CR LF. `#` starts a comment. The machines start empty.

The last line needs no line end. So **a journal that's cut off inside a line may be taken as whole**, as when `withdraw 1500` is cut to `withdraw 15`. Before you join two journals, see that each has its last line end, or the first line of one may be lost in a comment of the other. Times never go backward, so keep one clock through the night when the clocks go back.

| Event | Meaning |
|-|-|
| `2027-01-04 08:00 refill 300x100 2000x500` | Swaps in cassettes with these counts, from 0 to 9999, and empties the bin. Other cassettes stay. There's one slot each for 20, 50, 100, 200, 500 and 1000 pesos. |
| `2027-01-04 09:15 withdraw 1500` | A customer asks for 1,500 pesos. |
| `2027-01-04 09:20 withdraw 600 uncollected` | The same, but nobody takes the bundle, so it's pulled into the bin. |
| `2027-01-04 09:30 misfeed 500 skew` | The next 500 will go to the bin when it's picked. |
| `2027-01-04 09:30 misfeed 100 double at 3` | The third 100 from the front will go to the bin, with the note behind it. |

## How sure is it?
Nothing is proved about the C. The Stet side keeps books of where every note is, and the proofs are about those. On every run, the C counters are compared with the books after each move that the Stet side makes, and the program stops with a panic if they differ. The old core makes its own moves, so its counts are checked once it has answered.

Calls into the C are slow, so the search for a load replays the journal on paper, which is a copy in Stet of the mechanics and the old core.

For both cores, whether a combination is left is judged at the refusal, after any misfeeds and purges. So there may have been one when the customer arrived.

**Proved of the new core:**
- A presented bundle totals exactly the amount requested, in at most 40 notes.
- It refuses only if no allowed combination is left in its cassettes.
- No allowed combination is cheaper, by exact shares, than the one that it plans, and a tie goes to the most of the largest note, then of the next. After a misfeed, the same goes for its plan for what's still owed.
- Without a misfeed it rejects no notes, and a customer who can be paid gets the planned bundle.
- It only picks the notes that it has planned, largest first, and only purges a stack that a misfeed has left with no way to be completed. A misfeed costs its own one or two notes, and at worst one stack.
- A withdrawal finishes, provided that each call into the C returns.

**Proved of the replay:**
- Both machines get each event that the replay is given, once and in order. One is served by the old core and the other by the new, and the old core's outcome is what the C replied.
- A refill puts in just the counts that it names. A flaw is passed to the C just as it was read, but what the C does with it is only tested.
- In the books, a withdrawal never adds a note to a cassette or takes one from the bin, an uncollected bundle goes to the bin, and every loaded note is in exactly one place.
- When the old core refuses for lack of notes, that's put down to "no combination exists" only if none is left. Otherwise the combination named is the one that the new core would plan from those cassettes.

**Proved of the report,** up to where its text is handed over for printing:
- Without `--summary`, a withdrawal is described if, and only if, the bundles differ, a core refused, a note was rejected, the cash was uncollected or a cassette ran out. The whole description is proved, with each core's outcome and its rejected, exhausted and remaining notes.
- The totals start at zero, and each withdrawal adds its own outcome and notes to them once.
- A cassette gets the time of the withdrawal that took its last note, and keeps it until it's swapped. No table shows a drained cassette without a time, or a time beside one that has notes.
- Each cell of a table has the right count, for the right core. The proof stops at the rows that go to the library that lines them up.

**Proved of loads and advice,** up to where the advice is put into words. These are about the journal that you gave, and promise nothing for other days:
- Putting a load into the journal changes just the listed counts above 0 in its refills. Every other count, event and time stays.
- The search starts from 100 of each note that the journal loads, follows step 3, and ends. It stops at the first load that a replay on paper accepts, and only gives up when every note is at 9900 and that load is turned down too.
- No advised count is below the reserve. A note that's never in the machine during a withdrawal gets the fewest whole straps that hold it, and every other note gets the count that the search reached.
- Each replay for advice gives one core each event once and in order, with the refills edited by the same rule as for `--load`.
- A load is accepted only if no withdrawal in the whole journal left a loaded cassette below the reserve. If any did, the replay ends at the first, and the search is told of that one. A load is said to have fallen below the reserve only if it did, and to have had too few for a customer only if it kept the reserve to the end.
- A load that keeps the reserve is only turned down if the reserve is below 40, and the core refused an amount that full cassettes could make in at most 40 notes. Only the cassettes that were loaded at the time count.
- Under its advised load, at any reserve, the new core pays every amount that those full cassettes could pay.
- "Refused" counts every refusal, and "lowest" is the fewest notes left by a withdrawal that took from that cassette. Only a lower count changes its time.

**Checked on every call of the old core:** exact bundles of at most 40 notes, no note returning to a cassette, and no note appearing or vanishing. The replay's proofs rest on this check for the old machine.

**Checked whenever advice is given:** the advised load, or 9900 of each note if none was found, is replayed on the C. The program stops with a panic unless that replay has the same outcome, refusals, low points and times as on paper.

**Only tested:**
- The C mechanics and the old core, including that their calls return, against a model that follows each note.
- That a replay on paper does what the C would, for the loads that the search turns down on its way. The two are compared on generated withdrawals, flaws and refills.
- Reading the journal and giving all of it to the replay, and that the descriptions and tables are printed, in the right places. For these, the whole output is compared with a model's on generated journals.
- Reading a `--load` list, and that it prints what a journal edited by hand would, on generated journals.
- The words of the advice, including its pesos and which note "no load found" names. It's compared with a model's on generated journals, which are too short to reach 9900 notes, so that has only a few fixed cases. What "no load found" says is also compared with what `--load` shows, on generated journals with 100 of each note.
- That the search is given the whole journal, the starting load and your `--reserve`, or 40 without one, and that each core's advice is printed under its own name.
- With a reserve below 40, which refusal turns a load down, which cassettes then get more notes, and whether the old core would have paid from full cassettes.
- That pasting an advised load after `--load` gives a replay that lasts too, and that the old core then refuses nobody for want of fuller cassettes.
- That the C counters are compared with the books after each move.
- Messages and exit codes, and that no journal makes the program panic.
- That small notes last longer, and only with the busy days' own load.

A year of busy days, some 370,000 withdrawals, takes about 10 seconds. With six full cassettes, a hard amount can take a millisecond or more, and each misfeed repeats that search.

Advice replays the journal up to 589 times for each core on paper, each time until a cassette falls below the reserve, and then once on the C. `stet build && slow/years.sh` checks that the last four of these take under a minute each:

| Journal of 336 days | `--advise` takes |
|-|-|
| Busy days | 9 s |
| Without the refills of 24 to 27 December | 25 s |
| With 50s in the first refill only | 7 s |
| With each withdrawal of 20 December written twice | 14 s |
| `refill 2000x500` and 300 times `withdraw 7000` each day, at `--reserve 1` | 8 s |

It's still slow when hundreds of loads each fall short only near the end of a long journal, since every replay starts from the beginning. A year of busy days and then one that needs 9900 of all six notes took 80 seconds, and such a time grows in step with the journal's length.
