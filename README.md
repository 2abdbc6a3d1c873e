# Which Notes Come Out

The operator of a Mexican cash machine wants its small peso notes, the 20s, 50s and 100s, to last until the next refill. This command shows whether a new way of choosing notes would help, and advises how many of each note to load.

You give it a *journal*, which is a text file of one machine's refills, withdrawals and misfeeds. It replays the journal on two simulated machines. Each has a cassette for each kind of note, a tray for the customer's bundle, and a bin for rejected and uncollected notes. They differ only in their *core*, which is the code that chooses the notes and recovers when one misfeeds. The report says where the bundles differ, who was refused and when each note ran out.

| | The old core, in C | The new core, in Stet |
|-|-|-|
| Choice of notes | Largest first. It refuses if that leaves a remainder. | The cheapest allowed combination. A note costs the exact share of its cassette that it takes, and 20s, 50s and 100s count double. A tie goes to the most of the largest note, then of the next. |
| After a misfeed | It purges the whole stack and starts again, and gives up at the third misfeed. | It keeps the stack and plans the rest again, and only purges a stack that can't be completed. |

An allowed combination totals the amount in at most 40 notes, from what's in the cassettes at the time.

## Comparing the cores
Run `stet build`, which needs a C compiler. It writes the program as tmp/main, and tmp/main.foreign, which has to stay beside it. Then name a journal, or send one to standard input:

    $ tmp/main examples/morning.txt
    2027-01-04 09:05 withdraw 600: bundles differ
      old  presented 1x500 1x100; left 10x500 20x200 2x100 4x50
      new  presented 3x200; left 11x500 17x200 3x100 4x50
    ...

Here the new core spared a 100 by paying in three 200s. The report describes each withdrawal that had differing bundles, a refusal, a misfeed, uncollected cash or a cassette running out. "Refused, though it had" marks a needless refusal by the old core. Whether a combination is left is judged at the refusal, after any misfeeds and purges, so there may have been one when the customer arrived.

Both machines' cassette counts are printed before each refill and at the end, followed by totals. `--summary` prints only those. This tries it on a week of made-up busy days:

    $ awk -v days=7 -f examples/busy_days.awk | tmp/main --summary
    ...

On those days, the old core runs out of 100s every evening, and the new one never runs out of a small note. That depends on the *load*, which is how many of each note a refill puts in, and **on other loads the new core does worse**. It spends a well-stocked small note even where large ones would do, so it can run out hours earlier and refuse more customers. The cure is a better load, which `--load` and `--advise` help to find. This is the first busy day, with two other loads:

| Load | 50s run out, old / new | 100s run out, old / new | Refusals, old / new |
|-|-|-|-|
| `2000x50 2000x100 1000x200 1000x500`, too little money for the day | 21:55 / 19:33 | 18:08 / 19:27 | 184 / 212 |
| `300x50 100x100 500x200 2500x500`, enough money | 17:09 / 16:00 | 10:29 / 16:00 | 132 / 258 |

The command exits with 0 whether or not the cores differ, 1 for a mistake in the journal, 2 for a wrong option or an unreadable file, 3 if output was lost, 101 after a panic and 141 if the reader closed the pipe.

## The journal
Each line is a date, a time and an event, in order of time, and ends in LF or CR LF. `#` starts a comment. The machines start empty.

| Event | Meaning |
|-|-|
| `2027-01-04 08:00 refill 300x100 2000x500` | Swaps in cassettes with these counts, from 0 to 9999, and empties the bin. Other cassettes stay. There's one slot each for 20, 50, 100, 200, 500 and 1000 pesos. |
| `2027-01-04 09:15 withdraw 1500` | A customer asks for 1,500 pesos. |
| `2027-01-04 09:20 withdraw 600 uncollected` | The same, but nobody takes the bundle, so it's pulled into the bin. |
| `2027-01-04 09:30 misfeed 500 skew` | The next 500 will go to the bin when it's picked. |
| `2027-01-04 09:30 misfeed 100 double at 3` | The third 100 from the front will go to the bin, with the note behind it. |

The last line needs no line end. So **a journal that's cut off inside a line may be taken as whole**, as when `withdraw 1500` is cut to `withdraw 15`. Before you join two journals, see that each has its last line end, or the first line of one may be lost in a comment of the other. Times never go backward, so keep one clock through the night when the clocks go back.

## Trying a load
    $ tmp/main --load 200x50,300x100 examples/morning.txt
    ...

This prints the usual report or summary, as if every refill that loads 50s or 100s had said those counts. Each refill still swaps only the cassettes that it names, a count of 0 in the journal stays 0, and unlisted notes keep their counts. The list is in any order, with counts from 0 to 9999 and each note at most once. It exits with 2 for a malformed list, or a listed note that the journal never loads above 0.

## Advice
`--advise` prints only a standing load for each core that would have lasted through the whole journal. It covers each note that the journal ever loads above 0, and you can paste it after `--load`.

    $ awk -v days=7 -f examples/busy_days.awk | tmp/main --advise
    old  load 200x50,400x100,700x200,2300x500: 1340000 pesos, 0 refused
      50s lowest 107 at 2027-01-07 22:59
      100s lowest 45 at 2027-01-06 22:55
      200s lowest 63 at 2027-01-03 22:58
      500s lowest 85 at 2027-01-02 22:59
    new  load 200x50,200x100,1300x200,2100x500: 1340000 pesos, 0 refused
      50s lowest 107 at 2027-01-07 22:59
      100s lowest 54 at 2027-01-07 22:56
      200s lowest 73 at 2027-01-03 22:58
      500s lowest 108 at 2027-01-02 22:59

"Refused" counts that core's refusals of every kind, under that load. "Lowest" is the fewest notes left by a withdrawal that took from that cassette, at the first time that was reached. "Unused" means that none took from it, even to the bin. It exits with 0 whether or not a load is found, and with 2 if the journal loads nothing, or beside `--load` or `--summary`.

A load lasts if no withdrawal leaves one of that core's cassettes with fewer notes than the *reserve*. That's 40, which is one full bundle, unless you choose another. A cassette that isn't loaded yet, or whose latest refill said 0, doesn't count. The advice **needn't be the smallest load that lasts**, and **"no load found" doesn't mean that none exists**, since fewer of one note can spare another. The advice is the load that these steps reach, in straps of 100:

1. Begin with 100 of each note.
2. Replay the journal from its start. If the load lasts, that's the advice.
3. Otherwise stop at the first withdrawal that leaves any cassette below the reserve, and add 100 to each that it leaves so, unless it's at 9900. If those are all at 9900, add 100 to every other note that isn't. Go back to step 2.
4. If every note is at 9900, no load is found. That names the smallest note that this withdrawal left below the reserve.

A note that's never in the machine during a withdrawal is then advised at the fewest whole straps that hold the reserve, whatever the steps gave it. A cassette is in the machine if its latest refill said more than 0, and a refused withdrawal counts.

## Choosing the reserve
    $ tmp/main --advise --reserve 150 examples/morning.txt
    old  load 200x50,200x100,200x200,200x500: 170000 pesos, 0 refused
    ...

This advises loads that keep 150 notes in each cassette, in place of 40. The reserve is any whole number from 1 to 9900, for every note and both cores. Exactly the reserve is enough. Above 100, even an unused note may get more than one strap. It exits with 2 for any other value, or if `--reserve` is given twice or without `--advise`.

When no load is found, the advice gives the reserve that it couldn't keep:

    $ tmp/main --advise --reserve 9900 examples/morning.txt
    old  no load found: 500s fall below 9900 at 2027-01-04 08:40
    new  no load found: 500s fall below 9900 at 2027-01-04 08:40

**Below 40, a cassette can keep its reserve and still have too few notes for a customer.** Such a load isn't advised. If a replay keeps the reserve to the journal's end, but refuses somebody whom that core would have paid from full cassettes, step 3 takes the first such refusal as the shortfall, and adds to the cassettes that had too few notes for it. If every note is already at 9900, "no load found" gives the smallest of those and the time of the refusal, as in "too few 1000s for a customer at 2027-01-04 12:08". If a cassette does fall below the reserve, even later, it reports that fall instead.

## How sure is it?
Nothing is proved about the C, which has the old core and both machines' mechanics. The Stet side keeps books of where every note is, and the proofs are about those. Calls into the C are slow, so the search for a load replays the journal *on paper*, which is a copy of the C in Stet.

**These are proved:**
- The new core's bundle totals exactly the amount, in at most 40 notes. It refuses only if no allowed combination is left, and it finishes if each call into the C returns.
- Each of its plans is the cheapest, with ties settled as above. It rejects nothing without a misfeed, and only purges a stack that can't be completed.
- Both machines get each event that the replay is given, once and in order, and "no combination exists" is only said when it's true. In the books, no note appears or vanishes, and none that was rejected or uncollected returns to a cassette.
- The report describes just the withdrawals listed above, and its descriptions, counts, totals and times of running out match the books. That holds up to where the tables are lined up and the text is printed.
- Putting a load into the journal changes just the listed counts above 0 in its refills.
- The search for a load follows the steps above, on paper, and ends. An advised load keeps the reserve, and has the right "refused" and "lowest" counts. Under it, the new core pays every amount that full cassettes of the loaded notes could. This is about your journal, and promises nothing for other days.

**These are checked on every run,** which stops with a panic if one fails:
- The C counters match the books after each move that the Stet side makes.
- The old core's bundles are exact and have at most 40 notes, and it makes no note appear, vanish or return to a cassette. The proofs about the old machine rest on this check.
- The advised load, or 9900 of each note if none was found, does the same on the C as it did on paper.

**These are only tested,** most of them against a model on generated journals:
- The C mechanics and the old core do what this page says, and their calls return. Paper does the same for the loads that the search turns down, and the checks above are made.
- The journal and the options are read correctly, and reach the replay or the search, as does the starting load. The report and the advice are printed in the right places, and the advice has the right words and pesos. Loads that reach 9900 notes have only a few fixed cases.
- `--load` prints what a journal edited by hand would. An advised load lasts when it's pasted there, and the old core then refuses nobody for want of fuller cassettes.
- With a reserve below 40, the right refusal turns a load down, and the right cassettes get more notes.
- Messages and exit codes are right, and no journal makes the program panic.
- Small notes last longer, which is only tested with the busy days' own load.

## How long does it take?
A year of busy days, some 370,000 withdrawals, takes about 10 seconds. With six full cassettes, a hard amount can take a millisecond or more, and each misfeed repeats that search.

Advice replays the journal up to 589 times for each core on paper, each time until a cassette falls below the reserve, and then once on the C. `stet build && slow/years.sh` checks that the last four of these take under a minute each:

| Journal of 336 days | `--advise` takes |
|-|-|
| Busy days | 9 s |
| Without the refills of 24 to 27 December | 25 s |
| With 50s in the first refill only | 7 s |
| With each withdrawal of 20 December written twice | 14 s |
| `refill 2000x500` and 300 times `withdraw 7000` each day, at `--reserve 1` | 8 s |

It's still slow when hundreds of loads each fall short only near the end of a long journal, since every replay starts from the beginning. A year of busy days and then one that needs 9900 of all six notes took 80 seconds, and such a time grows in step with the journal's length.

## Changing it
**A change in legacy/ has to be made in src/paper.stet too,** and in the tests' model, src/model.tests. The three are written separately on purpose, as is each spec function and the code that it checks, so that one slip can't change both. NOTES.md has the rules that must always hold. To check a change, run `stet prove --thorough` and `stet test --thorough --scripts`.

| Job | Modules in src/ |
|-|-|
| The command and its input | main, journal, loads |
| The report on two machines | replay, shadow, report, tally |
| Advice | advice, trial |
| One withdrawal, and the new core | service, new_core, choice and its two parts |
| One machine, in C or on paper | machine, works, dispenser, paper, notes |

A rule's tests are in the .tests file of the module that decides it, and drawn_advice.tests tries advice on generated journals. The other .tests files hold the models and helpers that tests share.
