#!/bin/sh
# Runs two weeks of busy days through the built program, and checks that the operator's wish is met.
set -eu

awk -v days=14 -f "$(dirname "$0")/../examples/busy_days.awk" > journal
"$PROGRAM" journal > out
grep -q '^Withdrawals: 14280,' out

# The old core runs out of 100s every day. The new one never runs out of a small note, or refuses.
test "$(grep -c '^  old .*ran out of 100s' out)" = 14
test "$(grep -cE '^  new .*(ran out of (50|100)s|refused)' out)" = 0

# Each printed bundle adds up to the amount above it, and each printed cassette's notes add up.
awk '
  $3 == "withdraw" { amount = $4 + 0 }
  $2 == "presented" && /^  (old|new)/ {
    split($0, parts, ";")
    total = 0
    for (i = split(parts[1], words, " "); i > 2; i--) {
      split(words[i], notes, "x")
      total += notes[1] * notes[2]
    }
    bundles++
    if (total != amount) { print "wrong total: " $0; wrong++ }
  }
  $2 == "old" || $2 == "new" {
    if (NF < 8) next
    rows++
    if ($3 != $4 + $5 + $6 + $7) { print "unbalanced: " $0; wrong++ }
  }
  END { exit wrong || bundles < 1000 || rows != 14 * 8 }
' out
