# Reviews

## 2027-01-07, at 87585d2
No wrong answer was found, apart from the gaps that are listed for the owner. There's one bug, in the speed of `--advise`.

**Tried:**
- Some 38,000 generated journals, against a separate model written from README.md and NOTES.md: reports, `--summary`, `--load`, and advice at reserves from 1 to 9850. They had ties, nearly empty and full cassettes, partial refills, counts of 0, misfeeds and uncollected cash. All agreed.
- Odd dates, times, numbers, line ends and comments, a 50 MB line, an empty journal, the same journal twice, and a report fed back in.
- A journal through a link or a pipe, closed input and output, and wrong or repeated options.
- A year of busy days with four and six cassettes, whole cassettes of flawed notes, and README.md's table of two other loads.

### Bug: advice takes minutes for a year that has a busy day in December
**Input:** 336 busy days, with twice the customers on 20 December.

    awk -v days=336 -f examples/busy_days.awk |
      awk '{ print } $1 == "2027-12-20" && $3 == "withdraw"' > peak
    tmp/main --advise peak

**Right answer:** the same advice, in seconds. A year with a peak before Christmas is an ordinary journal. A plain C program that follows the same steps, replaying from the start each time, reached the same two loads in 8 s on the same machine.

**What it did:** it printed the right loads after 285 s. This journal's summary takes 9 s, and advice takes 13 s if the doubled day is 1 January. With all six notes loaded it took 200 s, and the C program 6 s. README.md warns that a late heavy day is slow, but its example has six times the customers.

**A small reserve can be as slow with no heavy day,** which README.md doesn't say. The input is less likely: 336 days, each with `refill 2000x500` and 300 times `withdraw 7000`. `--advise` took 9 s, and `--advise --reserve 1` took 153 s to advise the same `4300x500`.

### For the owner to decide
README.md or NOTES.md names each of these, and each was seen.

1. **"No load found" can report a fall that never happened.** After `refill 1x1000` and 248 times `withdraw 40000`, `--advise --reserve 10` prints "no load found: 1000s fall below 10". But `--load 9900x1000` ends with 20 left, and what went wrong is that the last customer was refused. The ticket's steps would advise that load, with "1 refused". If the answer to the open question in NOTES.md stays as built, should this case have its own words?
2. **An advised load can leave a cassette below the reserve.** After `refill 1x500`, `withdraw 500` and `refill 1x200`, `--advise --reserve 150` advises `100x200,200x500`, and `--load` then ends with a hundred 200s. The ticket says that only a withdrawal makes a cassette fall short, but as a standing load this one is short at its first customer.
3. **One misfeed can cost the new core a customer whom the old one pays.** After `refill 3x50 1x100 1x200` and `misfeed 50 double at 2`, the old core pays `withdraw 300` with `1x200 1x100`. The new one bins the 200 and all three 50s, and says "refused, no combination exists". SPEC.md's rule on refusals holds only as judged after the purge.
4. **The new core can run out of small notes sooner, and refuse more.** With `--load 300x50,100x100,500x200,2500x500`, the first busy day has 258 refusals to the old core's 132, as README.md says. NOTES.md has this as settled.
5. **A journal that's cut off inside an amount is taken as whole,** since the last line needs no line end. If `withdraw 1500` is cut to `withdraw 15`, both cores are charged with a refusal, and it exits with 0.

## 2027-01-07, at 6ccb6d6
A second look at the same code. The slow advice above is still there, and is much worse on two other ordinary journals. One rule in NOTES.md doesn't hold. No wrong bundle, count or refusal was found.

**Tried:**
- 1,200 generated journals, against builds from before `--load` and before `--reserve`. Reports, and advice at 40, are as before. So are repeated flags.
- The 2,376 loads advised for those, at reserves from 1 to 250, replayed with `--load`. Each kept its reserve at every withdrawal, and had the refusals that it said. Of their refusals for lack of notes, 15,000 were put to full cassettes, which paid none.
- Killing the C module's process, signals, a 15 s suspension, a journal emptied during the run, a stalled reader, non-blocking pipes and a limit on the output's size. Each gave the whole report or a failing exit code.
- Odd file names, a FIFO, a byte-order mark, UTF-16, Latin-1 comments and zero bytes. Running through a link, with no environment, and without main.foreign.
- Times on one core, with eight runs at once, for amounts up to 20,000 on five loads, and for a year of busy days at reserves from 1 to 9000. That year's advice took 16 s at most.

### Bug: advice takes 24 minutes for a year with a few missed refills
This may be the same bug as the one above, so try a cure on these too. Neither journal has any extra customers, and both use the usual reserve.

**Input:** a year of busy days in which the crew doesn't come from 24 to 27 December, or in which the 50s are put in once and never swapped.

    awk -v days=336 -f examples/busy_days.awk > year
    grep -vE '^2027-12-2[4-7] 06:00 refill' year > missed
    awk '$3 == "refill" && n++ { sub(/ 200x50 /, " ") } { print }' year > once
    tmp/main --advise missed
    tmp/main --advise once

**Right answer:** the same advice, in seconds. A plain C program that follows the same steps, replaying from the start each time, reached the same answers in 27 s for `missed` and 7 s for `once`.

**What it did:** `missed` took 1,438 s, and `once` took 323 s to say "no load found" for both cores. Other runs shared the machine for part of that time. The summary of `missed` takes 13 s, and advice takes 19 s if the four missed mornings are in January.

### Small bug: a note that no withdrawal ever meets isn't always advised at 100
**Input:** `--advise`, on `refill 1x500 1x1000`, then 500 times `withdraw 20000`, and last `refill 1x20`.

**Right answer:** `100x20`, by the last line of NOTES.md: "a note that's never in the machine during a withdrawal is advised at 100, whatever the reserve". But README.md's step 3, which is the owner's, adds to every other note once the short ones are at 9900, and that gives 400. They can't both hold, and it's probably the line in NOTES.md that says too much.

**What it did:** it advised `400x20,400x500,9900x1000` for the new core, with "20s unused".

### For the owner to decide
These are besides the five above. Each was seen, and each follows from a rule in README.md or NOTES.md.

1. **"No load found" doesn't mean that no load lasts.** After `refill 1x100 1x200 1x500`, `withdraw 600` and 9,860 times `withdraw 100`, it says so for the new core. Yet under `--load 9900x100,9900x200,100x500` that core keeps 40 of every note, and pays everybody. The steps are followed, but README.md only warns that the advice needn't be the smallest load.
2. **Joining two journals can lose an event without warning,** since the last line needs no line end. If the first ends in `withdraw 2500 # last` with none, `cat` puts the second's opening refill inside that comment. With `refill 5x500` and `withdraw 2500` in each, both cores are charged with a refusal, and it exits with 0.
3. **A journal in local time can't be replayed across the night when the clocks go back,** as they still do along the northern border. A withdrawal at 01:50 and then one at 01:05 exits with 1, and there's no report or advice for any of it until the times are edited.
