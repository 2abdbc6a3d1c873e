# Notes

## Open questions about the spec
- **Do the three rules bind the old core too?** Exact bundles and "never return" are enforced on both. The old core does refuse requests that it could have paid, as largest-first cores do. That's taken to be what shadowing should expose, so the report marks those refusals and the C isn't mended.
- **What's an "allowed combination"?** Taken as at most 40 notes, which is what a usual presenter holds, all from what's in the cassettes now.
- **Which notes are "small"?** Taken as 20, 50 and 100 pesos.
- **Should small notes be spared at any price?** No. Always paying the fewest small notes drains the 200s, and on some loads the 100s then run out sooner than under the old core. So the new core weighs how much is left in each cassette.

## Rules that must always hold
1. The bundle that I'm handed totals exactly what I asked for.
2. The new core tells me that it lacks the notes only if no allowed combination is left in its cassettes.
3. A note that was rejected, or that nobody collected, is never available for dispensing again.
4. No note appears or vanishes: each one that was loaded is in a cassette, in the bin or with a customer.
5. Of the allowed combinations, the new core plans the one that's easiest on scarce and small notes.
6. Both cores get the same withdrawals, flawed notes and refills, and the report hides no difference in what they present, no refusal and no cassette running out.
