#!/bin/sh
# Asks the built program for advice where cassettes reach 9900, which takes a hundred replays or
# more. That's too slow on the simulated machine of src/advice.tests.
set -eu

# Prints $1 withdrawals of $2 pesos, a minute apart from 08:01 on the day $3.
withdrawals() {
  awk -v count="$1" -v amount="$2" -v day="$3" 'BEGIN {
    for (n = 1; n <= count; n++) printf "%s %02d:%02d withdraw %d\n", day, 8 + n / 60, n % 60, amount
  }'
}

# Once the 1000s are at 9900, more 500s help the new core, but not the old one.
{
  echo '2027-01-04 08:00 refill 2000x500 2000x1000'
  withdrawals 329 30000 2027-01-04
} | "$PROGRAM" --advise > out
cmp - out <<END
old  no load found: 1000s fall below 40 at 2027-01-04 13:29
new  load 200x500,9900x1000: 10000000 pesos, 0 refused
  500s lowest 160 at 2027-01-04 13:29
  1000s lowest 50 at 2027-01-04 13:29
END

# The last replay ends at its first shortfall, so the 20s of the next day aren't named.
{
  echo '2027-01-04 08:00 refill 1x1000'
  withdrawals 250 40000 2027-01-04
  echo '2027-01-05 08:00 refill 1x20'
  withdrawals 250 800 2027-01-05
} | "$PROGRAM" --advise > out
cmp - out <<END
old  no load found: 1000s fall below 40 at 2027-01-04 12:07
new  no load found: 1000s fall below 40 at 2027-01-04 12:07
END

# 9900 notes keep a reserve of 10, but only by refusing the last customer.
{
  echo '2027-01-04 08:00 refill 1x1000'
  withdrawals 248 40000 2027-01-04
} > journal
"$PROGRAM" --advise --reserve 10 journal > out
cmp - out <<END
old  no load found: too few 1000s for a customer at 2027-01-04 12:08
new  no load found: too few 1000s for a customer at 2027-01-04 12:08
END

# A real fall counts ahead of that refusal.
echo '2027-01-04 12:09 withdraw 15000' >> journal
"$PROGRAM" --advise --reserve 10 journal > out
cmp - out <<END
old  no load found: 1000s fall below 10 at 2027-01-04 12:09
new  no load found: 1000s fall below 10 at 2027-01-04 12:09
END

# The 20s come after the last withdrawal, so they don't grow with the 500s.
{
  echo '2027-01-04 08:00 refill 1x500 1x1000'
  withdrawals 246 40000 2027-01-04
  for minute in 07 08 09 10; do echo "2027-01-04 12:$minute withdraw 20000"; done
  echo '2027-01-04 12:11 refill 1x20'
} | "$PROGRAM" --advise > out
cmp - out <<END
old  no load found: 1000s fall below 40 at 2027-01-04 12:08
new  load 100x20,200x500,9900x1000: 10002000 pesos, 0 refused
  20s unused
  500s lowest 80 at 2027-01-04 12:10
  1000s lowest 40 at 2027-01-04 12:09
END

# Each core's advice for a week of busy days lasts when it's pasted after --load.
awk -v days=7 -f "$(dirname "$0")/../examples/busy_days.awk" > journal
for reserve in 1 40 150; do
  "$PROGRAM" --advise --reserve "$reserve" journal > "advice.$reserve"
  for core in old new; do
    list=$(sed -n "s/^$core  load \(.*\): [0-9]* pesos, 0 refused$/\1/p" "advice.$reserve")
    "$PROGRAM" --summary --load "$list" journal | awk -v core="$core" -v reserve="$reserve" '
      $2 == core && NF >= 8 { rows++; if ($7 < reserve) wrong++ }
      /^refused/ { if ($(core == "old" ? NF - 1 : NF) != 0) wrong++ }
      END { exit wrong || rows != 7 * 4 }
    '
  done
done
"$PROGRAM" --advise journal | cmp - advice.40
