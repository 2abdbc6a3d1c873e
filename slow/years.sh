#!/bin/sh
# Asks the built program for advice on years in which many loads only fall short late. Each is
# wanted within a minute. That takes an optimized build, which the scripts in test/ don't get:
#
#   stet build && slow/years.sh
set -eu

project=$(cd "$(dirname "$0")/.." && pwd)
work=$(mktemp -d)
trap 'rm -r "$work"' EXIT
cd "$work"

advise() { timeout 60 "${PROGRAM:-$project/tmp/main}" --advise "$@" > out; }

awk -v days=336 -f "$project/examples/busy_days.awk" > year

# The crew doesn't come over Christmas.
grep -vE '^2027-12-2[4-7] 06:00 refill' year | advise
cmp - out <<END
old  no load found: 500s fall below 40 at 2027-12-27 14:31
new  load 600x50,900x100,6100x200,9900x500: 6290000 pesos, 0 refused
  50s lowest 169 at 2027-12-27 22:54
  100s lowest 209 at 2027-12-27 22:59
  200s lowest 128 at 2027-12-27 22:59
  500s lowest 48 at 2027-12-27 22:58
END

# The 50s are never swapped.
awk '$3 == "refill" && n++ { sub(/ 200x50 /, " ") } { print }' year | advise
cmp - out <<END
old  no load found: 50s fall below 40 at 2027-05-09 09:49
new  no load found: 50s fall below 40 at 2027-05-09 09:49
END

# 20 December has twice the customers.
awk '{ print } $1 == "2027-12-20" && $3 == "withdraw"' year | advise
cmp - out <<END
old  load 300x50,700x100,1300x200,4600x500: 2645000 pesos, 0 refused
  50s lowest 136 at 2027-12-20 22:42
  100s lowest 64 at 2027-12-20 22:59
  200s lowest 116 at 2027-12-20 22:56
  500s lowest 73 at 2027-12-20 22:59
new  load 300x50,300x100,2400x200,4200x500: 2625000 pesos, 0 refused
  50s lowest 120 at 2027-12-20 22:59
  100s lowest 59 at 2027-12-20 22:59
  200s lowest 63 at 2027-12-20 22:56
  500s lowest 74 at 2027-12-20 22:59
END

# Most loads keep a reserve of 1 all year, by refusing customers.
awk '$3 == "refill" {
  print $1, $2, "refill 2000x500"
  for (n = 0; n < 300; n++) printf "%s %02d:%02d withdraw 7000\n", $1, 7 + n / 60, n % 60
}' year | advise --reserve 1
cmp - out <<END
old  load 4300x500: 2150000 pesos, 0 refused
  500s lowest 100 at 2027-01-01 11:59
new  load 4300x500: 2150000 pesos, 0 refused
  500s lowest 100 at 2027-01-01 11:59
END
