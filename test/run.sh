#!/bin/sh
# Tries the built program, $PROGRAM. It runs in an empty folder.
set -eu

"$PROGRAM" plan --shops 7 --rank close > out
grep -q '^close  *4  *4  *4 of 7' out

code=0
"$PROGRAM" plan --copies 6 2> err || code=$?
[ "$code" = 2 ]
grep -q 'more than the number of shops' err

# Output that can't be written isn't a success.
if [ -w /dev/full ]; then
  code=0
  "$PROGRAM" plan > /dev/full 2> err || code=$?
  [ "$code" = 3 ]
  grep -q 'the output is incomplete' err
fi
