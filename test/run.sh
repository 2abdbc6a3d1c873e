#!/bin/sh
# Runs the built program, $PROGRAM, with its C module.
set -eu

printf '2027-01-04 08:00 refill 5x200 5x500\r\n2027-01-04 09:00 withdraw 600\r\n' > journal
"$PROGRAM" journal > out
grep -qxF '  old  refused, though it had 3x200; left 5x500 5x200' out
grep -qxF '  new  presented 3x200; left 5x500 2x200' out
"$PROGRAM" < journal | cmp - out

code=0
"$PROGRAM" missing 2> err || code=$?
test "$code" = 2
grep -qF 'no such file or folder' err

# A report that can't be written mustn't look like a finished one. Not every system has /dev/full.
if [ -c /dev/full ]; then
  code=0
  "$PROGRAM" journal > /dev/full 2> err || code=$?
  test "$code" = 3
  grep -qF 'the report is incomplete' err

  code=0
  "$PROGRAM" --advise journal > /dev/full 2> err || code=$?
  test "$code" = 3
  grep -qF 'the advice is incomplete' err
fi
