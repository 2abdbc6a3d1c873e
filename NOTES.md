# Notes

## Open questions about the spec
None.

## Rules that must always hold
1. The bundle that I'm handed totals exactly what I asked for.
2. The new core tells me that it lacks the notes only if no allowed combination is left in its cassettes.
3. A note that was rejected, or that nobody collected, is never available for dispensing again.
4. No note appears or vanishes: each one that was loaded is in a cassette, in the bin or with a customer.
5. No allowed combination is cheaper, by exact shares, than the one that the new core plans.
6. Of equally cheap combinations, it plans the one with the most of the largest note, then of the next.
7. Both cores get the same withdrawals, flawed notes and refills, and the report hides no difference in what they present, no refusal and no cassette running out.
8. The new core only sends sound, stacked notes to the bin when a misfeed has left no way to complete the stack.
9. Every withdrawal ends, in a bundle or a refusal.
10. When I replay an advised load with `--load`, no loaded cassette of that core falls below the reserve that I chose, or 40 notes if I chose none, and at any reserve it refuses nobody for want of fuller cassettes.
11. `--load` prints just what the journal would if I had edited its refills by hand.
12. What "no load found" says is what I see when I replay 9900 of each note with `--load`.
13. No advised count is below my reserve.

## Other rules
- An allowed combination has at most 40 notes, from what's in the cassettes now.
- Small notes are 20s, 50s and 100s. They're weighed by scarcity, and not spared at any price.
- A combination's cost is the exact sum of its notes' shares of their cassettes, with small notes counting double. The cheaper one wins, however small the difference, at any counts. That stands even on a load where it makes small notes run out sooner, since the cure is a better load.
- Rules 5 and 6 also hold for a plan after a misfeed, and for the combination named in "refused, though it had". After a misfeed, the plan is for what's still owed, and its shares are of what's then left in the cassettes.
- The old core keeps its needless refusals, and the report marks them. Rules 1, 3 and 4 bind both cores.
- The new core keeps picking through misfeeds while a combination is left, so a cassette of nothing but flawed notes can all end up in the bin.
- Rule 2 is judged when the refusal is made. A request that could be paid at first is refused if misfeeds then use up the notes, and what was stacked goes to the bin. So with nearly empty cassettes, one misfeed may cost the new core a customer whom the old one pays.
- Both cores pick the largest notes first.
- An amount that no notes can make, such as 105, is a refusal and not a mistake in the journal.
- A flaw's position counts from each machine's own next note, which is what rule 7 means by the same flawed notes. The flaw then stays with that note, so each machine meets it when its own core gets that far. It leaves with its cassette. A position past the last note does nothing, and a second flaw for a note replaces the first.
- A double on a cassette's last note rejects just that note.
- The bin never fills up.
- A cassette runs out at the withdrawal that takes its last note, even to the bin. The tables keep that moment until it's swapped. Loading an empty cassette isn't running out.
- After a refill, "loaded" for a cassette that stayed is what it still held, which may differ between the machines.
- A refill with no withdrawal since the last one prints no table.
- "Small notes used" counts all that left the cassettes, including rejected and uncollected ones.
- Times have no zone, may have seconds and a fraction of any length, and are printed as they were written. A time that goes backward is a mistake.
- Any other line break than LF or CR LF, such as a lone CR, is a mistake inside a line, even in a comment, since it could hide an event.
- A mistake anywhere in the journal means that no report or advice is printed.
- An item of `--load` is spelled as in a refill. The list has at least one, with commas between them and no spaces. A second `--load` adds to the list.
- A reserve may be written with a plus sign or leading zeros.
- A malformed list, or options that don't go together, are reported before the journal is read. A mistake in the journal is reported before a listed note that it never loads, and before there being nothing to advise on.
- Advice is worked out on each core alone, with its own load, so rule 7's same refills are those of a report.
- A refusal in rule 10 is for want of fuller cassettes if more notes in the loaded ones would have avoided it. An advised load may still have others: an amount that the loaded notes can't make in 40, and the old core's needless refusals and third misfeeds.
- Such a refusal is one for lack of notes, where the same core would pay if each loaded cassette were full of sound notes. It can only happen under a reserve below 40.
- If a replay keeps the reserve to the journal's end but has such a refusal, the first one counts as its shortfall. The short cassettes are those with too few notes for the bundle that full ones would have paid.
- A replay for advice ends at the first withdrawal that leaves a cassette below the reserve, so "no load found" doesn't name a smaller note that would fall later.
- Any withdrawal can leave a cassette short, even a refused one, but a refill can't.
