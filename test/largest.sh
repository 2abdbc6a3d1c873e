#!/bin/sh
# Runs the built program on full cassettes, the largest amounts and a cassette of nothing but flaws.
set -eu

at='9999-12-31 23:59'
full="$at refill 9999x20 9999x50 9999x100 9999x200 9999x500 9999x1000"
{
  echo "$full"
  for amount in 40000 40020 9223372036854775800 9223372036854775807; do
    echo "$at withdraw $amount"
  done

  echo "$full"
  seq 9999 | sed "s/^/$at misfeed 20 skew at /"
  echo "$at withdraw 20"
} > journal
"$PROGRAM" < journal > out

grep -qE '^1000  new +9999 +40 +0 +0 +9959  -$' out
grep -qE '^  20  new +9999 +0 +9999 +0 +0  9999-12-31 23:59$' out
grep -qE '^bundles presented +1 +1$' out
grep -qE '^refused, no combination exists +3 +4$' out
grep -qE '^refused, too many misfeeds +1 +0$' out

sed 's/9999x/1x/g' journal | "$PROGRAM" --load "$(echo "${full#* refill }" | tr ' ' ,)" | cmp - out

# The new core bins every 20 that it's given, so it takes 197 replays to find that no load lasts.
"$PROGRAM" --advise journal > out
grep -qxF 'old  load 100x20,100x50,100x100,100x200,100x500,100x1000: 187000 pesos, 4 refused' out
grep -qxF "new  no load found: 20s fall below 40 at $at" out

"$PROGRAM" --advise --reserve 9900 journal > out
grep -qxF "old  no load found: 1000s fall below 9900 at $at" out
grep -qxF "new  no load found: 1000s fall below 9900 at $at" out
