#!/bin/sh
# Runs the built program on full cassettes, the largest amounts and a cassette of nothing but flaws.
set -eu

at='9999-12-31 23:59'
full="$at refill 9999x20 9999x50 9999x100 9999x200 9999x500 9999x1000"
{
  echo "$full"
  for amount in 40000 40020 9223372036854775800 9223372036854775807; do
    echo "$at withdraw $amount"
  done

  echo "$full"
  seq 9999 | sed "s/^/$at misfeed 20 skew at /"
  echo "$at withdraw 20"
} | "$PROGRAM" > out

grep -qE '^1000  new +9999 +40 +0 +0 +9959  -$' out
grep -qE '^  20  new +9999 +0 +9999 +0 +0  9999-12-31 23:59$' out
grep -qE '^bundles presented +1 +1$' out
grep -qE '^refused, no combination exists +3 +4$' out
grep -qE '^refused, too many misfeeds +1 +0$' out
