#!/bin/sh
# A close that waits for hours behind thousands of orders takes seconds to play.
set -eu

orders() { yes "$1 add b 10 m of linen" | head -"$2"; }

# Plays standard input, with at most this many seconds of processor time.
play_within() (
  ulimit -t "$1"
  shift
  exec "$PROGRAM" run - "$@" > out
)

echo "The close is in doubt."
{
  echo shops a b c d e f g h i j
  orders 08:00 5000
  printf '09:00 close a\n09:00:00.300 off a\n17:00 on a\n'
} | play_within 40
grep -q '(in doubt: a)' out
grep -q '^17:00:0.* close: list 1 has 5,000 orders' out
grep -q '^close  *1  *0  *1  *0  *0  *8h 0m$' out

# Takes the time of a close, which an amend in doubt holds up.
behind_a_doubt() {
  echo shops a b c d e f g h i j k l m n o p q r s t
  {
    printf '07:00:00 add a silk\n07:30:00 off b\n'
    orders 08:00:00 5000
    printf '09:00:00 amend a a-1 wool\n09:00:00.250 off a\n09:01:00 on b\n17:00:00 on a\n'
    echo "$1 close b"
  } | LC_ALL=C sort
}

echo "The close is asked for after the orders are taken, and then while they wait."
start=$(date +%s)
behind_a_doubt 09:30:00 | play_within 120 --rank close
grep -q '^17:00:0.* close: list 1 has 5,001 orders' out
seconds=$(($(date +%s) - start))

behind_a_doubt 08:30:00 | play_within $((2 * seconds + 10)) --rank close
grep -q '(in doubt: a)' out
grep -q '^17:00:0.* close: list 1 has 5,001 orders' out
grep -q '^close  *1  *0  *0  *1  *0  *8h 30m$' out
grep -q '^amend  *1  *0  *1  *0  *0  *8h 0m$' out

echo "Longer waits, behind fewer orders, have the right totals."
{
  echo shops a b c d e f g h i j
  orders 00:10 300
  printf '01:00 close a\n01:00:00.300 off a\n13:00 on a\n'
} | play_within 60 --summary
diff - out <<END
operation  asked  at once  waited for power  for others  undone  longest wait
add          300      300                 0           0       0             -
cancel         0        0                 0           0       0             -
close          1        0                 1           0       0        12h 0m
cut            0        0                 0           0       0             -
amend          0        0                 0           0       0             -
look           0        0                 0           0       0             -
END

{
  printf 'shops a b c d e f g h i j\n00:01 add a silk\n00:05 off b\n'
  orders 00:10 300
  printf '00:30 close b\n01:00 amend a a-1 wool\n01:00:00.220 off a\n01:10:40 on b\n23:00 on a\n'
} | play_within 60 --rank close --summary
diff - out <<END
operation  asked  at once  waited for power  for others  undone  longest wait
add          301        1               300           0       0         1h 1m
cancel         0        0                 0           0       0             -
close          1        0                 0           1       0       22h 30m
cut            0        0                 0           0       0             -
amend          1        0                 1           0       0        22h 0m
look           0        0                 0           0       0             -
END
