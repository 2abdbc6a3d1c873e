# Reviews

## 2027-01-07, at 87585d2
No wrong answer was found, apart from the gaps that are listed for the owner. There's one bug, in the speed of `--advise`.

**Tried:**
- Some 38,000 generated journals, against a separate model written from README.md and NOTES.md: reports, `--summary`, `--load`, and advice at reserves from 1 to 9850. They had ties, nearly empty and full cassettes, partial refills, counts of 0, misfeeds and uncollected cash. All agreed.
- Odd dates, times, numbers, line ends and comments, a 50 MB line, an empty journal, the same journal twice, and a report fed back in.
- A journal through a link or a pipe, closed input and output, and wrong or repeated options.
- A year of busy days with four and six cassettes, whole cassettes of flawed notes, and README.md's table of two other loads.

### Bug: advice takes minutes for a year that has a busy day in December
**Input:** 336 busy days, with twice the customers on 20 December.

    awk -v days=336 -f examples/busy_days.awk |
      awk '{ print } $1 == "2027-12-20" && $3 == "withdraw"' > peak
    tmp/main --advise peak

**Right answer:** the same advice, in seconds. A year with a peak before Christmas is an ordinary journal. A plain C program that follows the same steps, replaying from the start each time, reached the same two loads in 8 s on the same machine.

**What it did:** it printed the right loads after 285 s. This journal's summary takes 9 s, and advice takes 13 s if the doubled day is 1 January. With all six notes loaded it took 200 s, and the C program 6 s. README.md warns that a late heavy day is slow, but its example has six times the customers.

**A small reserve can be as slow with no heavy day,** which README.md doesn't say. The input is less likely: 336 days, each with `refill 2000x500` and 300 times `withdraw 7000`. `--advise` took 9 s, and `--advise --reserve 1` took 153 s to advise the same `4300x500`.

### For the owner to decide
README.md or NOTES.md names each of these, and each was seen.

1. **"No load found" can report a fall that never happened.** After `refill 1x1000` and 248 times `withdraw 40000`, `--advise --reserve 10` prints "no load found: 1000s fall below 10". But `--load 9900x1000` ends with 20 left, and what went wrong is that the last customer was refused. The ticket's steps would advise that load, with "1 refused". If the answer to the open question in NOTES.md stays as built, should this case have its own words?
2. **An advised load can leave a cassette below the reserve.** After `refill 1x500`, `withdraw 500` and `refill 1x200`, `--advise --reserve 150` advises `100x200,200x500`, and `--load` then ends with a hundred 200s. The ticket says that only a withdrawal makes a cassette fall short, but as a standing load this one is short at its first customer.
3. **One misfeed can cost the new core a customer whom the old one pays.** After `refill 3x50 1x100 1x200` and `misfeed 50 double at 2`, the old core pays `withdraw 300` with `1x200 1x100`. The new one bins the 200 and all three 50s, and says "refused, no combination exists". SPEC.md's rule on refusals holds only as judged after the purge.
4. **The new core can run out of small notes sooner, and refuse more.** With `--load 300x50,100x100,500x200,2500x500`, the first busy day has 258 refusals to the old core's 132, as README.md says. NOTES.md has this as settled.
5. **A journal that's cut off inside an amount is taken as whole,** since the last line needs no line end. If `withdraw 1500` is cut to `withdraw 15`, both cores are charged with a refusal, and it exits with 0.
