# Notes

## Open questions about the spec
- **Do the three rules bind the old core too?** Exact bundles and "never return" are enforced on both. The old core does refuse requests that it could have paid, as largest-first cores do. That's taken to be what shadowing should expose, so the report marks those refusals and the C isn't mended.
- **What's an "allowed combination"?** Taken as at most 40 notes, which is what a usual presenter holds, all from what's in the cassettes now.
- **Which notes are "small"?** Taken as 20, 50 and 100 pesos.
- **Should small notes be spared at any price?** No. Always paying the fewest small notes drains the 200s, and on some loads the 100s then run out sooner than under the old core. So the new core weighs how much is left in each cassette.
- **Should the new core ever give up on a cassette?** The spec gives no limit, so it keeps picking through misfeeds while a combination is left. A cassette of nothing but flawed notes would all end up in the bin.

## Rules that must always hold
1. The bundle that I'm handed totals exactly what I asked for.
2. The new core tells me that it lacks the notes only if no allowed combination is left in its cassettes.
3. A note that was rejected, or that nobody collected, is never available for dispensing again.
4. No note appears or vanishes: each one that was loaded is in a cassette, in the bin or with a customer.
5. Of the allowed combinations, the new core plans the one that's easiest on scarce and small notes.
6. Both cores get the same withdrawals, flawed notes and refills, and the report hides no difference in what they present, no refusal and no cassette running out.

## Other rules
- Rule 2 is judged when the refusal is made. A request that could be paid at first is refused if misfeeds then use up the notes, and what was stacked goes to the bin.
- Both cores pick the largest notes first. Of equally cheap combinations, the new core takes the one with the most of the largest note, then of the next.
- An amount that no notes can make, such as 105, is a refusal and not a mistake in the journal.
- A flaw belongs to a note, so each machine meets it when its own core gets that far. It leaves with its cassette. A position past the last note does nothing, and a second flaw for a note replaces the first.
- A double on a cassette's last note rejects just that note.
- The bin never fills up.
- A cassette runs out at the withdrawal that takes its last note, even to the bin. The tables keep that moment until it's swapped. Loading an empty cassette isn't running out.
- After a refill, "loaded" for a cassette that stayed is what it still held, which may differ between the machines.
- A refill with no withdrawal since the last one prints no table.
- "Small notes used" counts all that left the cassettes, including rejected and uncollected ones.
- Times have no zone, may have seconds, and are printed as they were written. A time that goes backward is a mistake, even when the clocks change.
- A mistake anywhere in the journal means that no report is printed.
