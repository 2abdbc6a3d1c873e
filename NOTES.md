# Notes

## Open questions about the spec
1. **Is the cost rule still wanted where it makes small notes run out sooner?** The program follows it exactly, and on some loads the new core then runs out of a small note hours before the old one, and refuses more customers. README.md has two such loads. The alternative is to hold back a reserve of small notes for amounts that need them, which would change rule 5.
2. **May the new core refuse a customer whom the old one pays, after one misfeed?** With `3x50 1x100` and a skew on the third 50, a request for 150 gets 1x100 1x50 from the old core. The new one plans 3x50, which is cheaper, then bins all three and says that no combination exists. The alternative is to prefer a plan that can survive a misfeed, which would also change rule 5.
3. **Should both machines meet the same number of misfeeds?** A flaw's position counts from each machine's own next note, and a second flaw for a note replaces the first. So if one core picks no 100 between two lines of `misfeed 100 skew`, it meets one misfeed where the other meets two. That flatters the core that spares the note, in "notes rejected" and "small notes used". The alternative is to move the second flaw to the next sound note.
4. **Should a last line with no line end be a mistake?** It's read like any other, since people write journals by hand. So if a journal is cut short within `withdraw 1000`, it may be replayed as `withdraw 100` with no warning.

## Rules that must always hold
1. The bundle that I'm handed totals exactly what I asked for.
2. The new core tells me that it lacks the notes only if no allowed combination is left in its cassettes.
3. A note that was rejected, or that nobody collected, is never available for dispensing again.
4. No note appears or vanishes: each one that was loaded is in a cassette, in the bin or with a customer.
5. No allowed combination is cheaper, by exact shares, than the one that the new core plans.
6. Of equally cheap combinations, it plans the one with the most of the largest note, then of the next.
7. Both cores get the same withdrawals, flawed notes and refills, and the report hides no difference in what they present, no refusal and no cassette running out.
8. The new core only sends sound, stacked notes to the bin when a misfeed has left no way to complete the stack.
9. Every withdrawal ends, in a bundle or a refusal.

## Other rules
- An allowed combination has at most 40 notes, from what's in the cassettes now.
- Small notes are 20s, 50s and 100s. They're weighed by scarcity, and not spared at any price.
- A combination's cost is the exact sum of its notes' shares of their cassettes, with small notes counting double. The cheaper one wins, however small the difference, at any counts.
- Rules 5 and 6 also hold for a plan after a misfeed, and for the combination named in "refused, though it had". After a misfeed, the plan is for what's still owed, and its shares are of what's then left in the cassettes.
- The old core keeps its needless refusals, and the report marks them. Rules 1, 3 and 4 bind both cores.
- The new core keeps picking through misfeeds while a combination is left, so a cassette of nothing but flawed notes can all end up in the bin.
- Rule 2 is judged when the refusal is made. A request that could be paid at first is refused if misfeeds then use up the notes, and what was stacked goes to the bin.
- Both cores pick the largest notes first.
- An amount that no notes can make, such as 105, is a refusal and not a mistake in the journal.
- A flaw's position counts from each machine's own next note, which is what rule 7 means by the same flawed notes. The flaw then stays with that note, so each machine meets it when its own core gets that far. It leaves with its cassette. A position past the last note does nothing, and a second flaw for a note replaces the first.
- A double on a cassette's last note rejects just that note.
- The bin never fills up.
- A cassette runs out at the withdrawal that takes its last note, even to the bin. The tables keep that moment until it's swapped. Loading an empty cassette isn't running out.
- After a refill, "loaded" for a cassette that stayed is what it still held, which may differ between the machines.
- A refill with no withdrawal since the last one prints no table.
- "Small notes used" counts all that left the cassettes, including rejected and uncollected ones.
- Times have no zone, may have seconds and a fraction of any length, and are printed as they were written. A time that goes backward is a mistake, even when the clocks change.
- Any other line break than LF or CR LF, such as a lone CR, is a mistake inside a line, even in a comment, since it could hide an event.
- A mistake anywhere in the journal means that no report is printed.
