# Which Notes Come Out

Replays a cash machine's journal on two simulated dispensers, and reports differing bundles, refusals, cassette counts and the moment each denomination runs out. Both use the C mechanics in legacy/, which count the notes in the cassettes, the reject bin and the tray.

| | The old core, in C | The new core, in Stet |
|-|-|-|
| Choice of notes | Largest first. It refuses if that leaves a remainder. | The cheapest allowed combination. A note costs the exact share of its cassette that it takes, and 20s, 50s and 100s count double. A tie goes to the most of the largest note, then of the next. |
| After a misfeed | It purges the whole stack and starts again, and gives up at the third misfeed. | It keeps the stack and plans the rest again, and only purges a stack that can't be completed. |

An allowed combination has at most 40 notes.

## Running it
It needs a C compiler to build. Keep tmp/main.foreign beside the program.

    stet build
    tmp/main examples/morning.txt
    awk -v days=7 -f examples/busy_days.awk | tmp/main --summary

It prints each withdrawal that had differing bundles, a refusal, a misfeed, uncollected cash or a cassette running out:

    2027-01-04 10:45 withdraw 800: bundles differ
      old  presented 1x500 1x200 1x100; ran out of 100s; left 3x500 19x200 1x50
      new  presented 4x200; left 8x500 10x200 3x100 1x50

Both machines' cassette counts are printed before each refill and at the end, followed by totals. `--summary` prints only those. It exits with 0 whether or not the cores differ, 1 for a mistake in the journal, 2 for a wrong option or an unreadable file, and 3 if output was lost.

On the busy days above, the old core runs out of 100s every evening, and the new one never runs out of a small note. The gain depends on the load. If the machine is simply short of money, both run out at about the same time, and the new core can be a few withdrawals earlier.

## The journal
Each line is a date, a time and an event, in order of time. `#` starts a comment. The machines start empty.

| Event | Meaning |
|-|-|
| `2027-01-04 08:00 refill 300x100 2000x500` | Swaps in cassettes with these counts, from 0 to 9999, and empties the bin. Other cassettes stay. There's one slot each for 20, 50, 100, 200, 500 and 1000 pesos. |
| `2027-01-04 09:15 withdraw 1500` | A customer asks for 1,500 pesos. |
| `2027-01-04 09:20 withdraw 600 uncollected` | The same, but nobody takes the bundle, so it's pulled into the bin. |
| `2027-01-04 09:30 misfeed 500 skew` | The next 500 will go to the bin when it's picked. |
| `2027-01-04 09:30 misfeed 100 double at 3` | The third 100 from the front will go to the bin, with the note behind it. |

## How sure is it?
Nothing is proved about the C. The Stet side keeps books of where every note is, and the proofs are about those. On every run, the C counters are compared with the books after each move, and the program stops with a panic if they differ.

**Proved of the new core:**
- A presented bundle totals exactly the amount requested, in at most 40 notes.
- It refuses only if no allowed combination is left in its cassettes. Without a misfeed it rejects no notes.
- A withdrawal never adds a note to a cassette or takes one from the bin, and an uncollected bundle goes to the bin. A refill puts in just the counts that it names.
- Every loaded note is in exactly one place.
- No allowed combination is cheaper, by exact shares, than the one that it plans, and a tie goes to the most of the largest note, then of the next. Without a misfeed, that's the bundle that it presents. After one, it holds of the plan for what's still owed.

**Checked on every call of the old core:** exact bundles of at most 40 notes, no note returning to a cassette, and no note appearing or vanishing. The old core does refuse requests that it could pay. It's proved that such a refusal is told apart from one where no combination exists, and that the combination found for it is the cheapest, with ties broken in the same way.

**Only tested:** the C mechanics and both recoveries, against a model that follows each note; that a withdrawal finishes; that both machines get the same events; reading the journal; the report's text and totals; and that small notes last longer.

A year of busy days, some 370,000 withdrawals, takes about 20 seconds. With six full cassettes, a hard amount takes a millisecond or more, and each misfeed repeats that search.
