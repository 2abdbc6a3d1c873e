# Notes

## Open questions about the spec
None.

## Rules that must always hold
1. The bundle that either core hands me totals exactly what I asked for.
2. The new core tells me that it lacks the notes only if no allowed combination is left in its cassettes when it refuses.
3. In either machine, a note that was rejected, or that nobody collected, is never available for dispensing again.
4. No note appears or vanishes: each one that was loaded into either machine is in a cassette, in the bin or with a customer.
5. The new core plans the cheapest allowed combination by exact shares, and of equally cheap ones, the one with the most of the largest note, then of the next. After a misfeed, the plan is for what's still owed, and its shares are of what's then left. "Refused, though it had" names a combination by the same rule.
6. Both cores get the same withdrawals, flawed notes and refills, and the report hides no difference in what they present, no refusal and no cassette running out. Only in advice does each core have its own load.
7. The new core only sends sound, stacked notes to the bin when a misfeed has left no way to complete the stack.
8. Every withdrawal ends, in a bundle or a refusal.
9. `--load` prints just what the journal would if I had edited its refills by hand.
10. No advised count is below my reserve, and when I replay an advised load with `--load`, no loaded cassette of that core falls below it.
11. At any reserve, an advised load refuses nobody for want of fuller cassettes. That means a refusal for lack of notes, where the same core would pay if each loaded cassette were full of sound notes, and the cassettes with "too few" are those that couldn't do their part of that bundle. Other refusals may remain: an amount that the loaded notes can't make in 40, and the old core's needless refusals and third misfeeds.
12. What "no load found" says is what I see when I replay 9900 of each note with `--load`.

## Other rules
Dispensing:
- Both cores pick the largest notes first.
- The new core keeps picking through misfeeds while a combination is left, so a cassette of nothing but flawed notes can all end up in the bin.
- If misfeeds use up the notes for a request, it's refused, and what was stacked goes to the bin. So with nearly empty cassettes, one misfeed may cost the new core a customer whom the old one pays.
- A flaw's position counts from each machine's own next note. The flaw then stays with that note, so each machine meets it when its own core gets that far, and it leaves with its cassette. A position past the last note does nothing, and a second flaw for a note replaces the first.
- A double on a cassette's last note rejects just that note.
- The bin never fills up.

The report:
- A cassette runs out at the withdrawal that takes its last note, even to the bin. The tables keep that moment until it's swapped. Loading an empty cassette isn't running out.
- After a refill, "loaded" for a cassette that stayed is what it still held, which may differ between the machines.
- A refill with no withdrawal since the last one prints no table.
- "Small notes used" counts all that left the cassettes, including rejected and uncollected ones.

The journal:
- An amount that no notes can make, such as 105, is a refusal and not a mistake in the journal.
- Times have no zone, may have seconds and a fraction of any length, and are printed as they were written.
- Any other line break than LF or CR LF, such as a lone CR, is a mistake inside a line, even in a comment, since it could hide an event.
- A mistake anywhere in the journal means that no report or advice is printed.

Options and advice:
- An item of `--load` is spelled as in a refill. The list has at least one, with commas between them and no spaces. A second `--load` adds to the list.
- A reserve may be written with a plus sign or leading zeros.
- A malformed list, or options that don't go together, are reported before the journal is read. A mistake in the journal is reported before a listed note that it never loads, and before there being nothing to advise on.
- Any withdrawal can leave a cassette below the reserve, even a refused one, but a refill can't.
