#!/bin/sh
# Runs each command that README.md shows after a $, and compares what it prints with the lines below
# it. A last line of ... stands for the rest of the output.
set -eu

project=$(cd "$(dirname "$0")/.." && pwd)
mkdir tmp
ln -s "$PROGRAM" tmp/main
ln -s "$project/examples" examples

awk '
  !/^    / { shown = "" }
  /^    \$ / { n++; print substr($0, 7) > (n ".command"); shown = n ".shown"; next }
  shown { print substr($0, 5) > shown }
' "$project/README.md"

for command in *.command; do
  shown=${command%.command}.shown
  sh "$command" > out
  if [ "$(tail -n 1 "$shown")" = ... ]; then
    awk -v last="$(wc -l < "$shown")" 'NR < last + 0; END { print "..." }' out | diff "$shown" -
  else
    diff "$shown" out
  fi
done
