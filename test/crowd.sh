#!/bin/sh
# An amend in doubt holds up a close, an amend and a look at every other shop. A cancel can proceed.
set -eu

# Takes the number of shops, and the time at which the amend's shop goes dark.
crowd() {
  echo shops $(seq -f s%g "$1")
  printf '08:59 add s2 linen\n09:00 amend s1 s2-1 silk\n%s off s1\n' "$2"
  for i in $(seq 2 "$1"); do
    at=09:$(printf %02d "$i")
    printf "$at close s$i\n$at amend s$i s2-1 wool\n$at look s$i\n"
  done
}

while read -r shops off on loss seed; do
  echo "$shops shops, --loss $loss, --seed $seed"
  { crowd "$shops" "$off"; printf '10:00 cancel s3 s2-1\n%s on s1\n' "$on"; } |
    "$PROGRAM" run - --rank close --loss "$loss" --seed "$seed" > out
  grep -q 'add, cancel, cut can proceed; close, amend, look must wait (in doubt: s1)' out
  grep ' cancel s2-1' out
  grep -q '^10:0.* cancel s2-1: canceled' out
  if grep 'still waits' out; then exit 1; fi
done <<END
15 09:00:03 17:00 50 2
15 09:00:03 10:11 50 4
15 09:00:03 10:11 50 7
15 09:00:03 10:11 50 11
20 09:00:02 10:11 40 8
END

echo "With no message lost, the cancel doesn't wait at all."
{ crowd 15 09:00:00.220; echo '09:16 cancel s3 s2-1'; } |
  "$PROGRAM" run - --rank close --summary > out
diff - out <<END
operation  asked  at once  waited for power  for others  undone  longest wait
add            1        1                 0           0       0             -
cancel         1        1                 0           0       0             -
close         14        0                 0           0      14             -
cut            0        0                 0           0       0             -
amend         15        0                 0           0      15             -
look          14        0                 0           0      14             -
END
