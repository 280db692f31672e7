#!/bin/sh
# Tries the built program, $PROGRAM. It runs in an empty folder.
set -eu

"$PROGRAM" plan --shops 7 --rank close > out
grep -q '^close  *4  *4  *4 of 7' out

code=0
"$PROGRAM" plan --copies 6 2> err || code=$?
[ "$code" = 2 ]
grep -q 'more than the number of shops' err
