#!/bin/sh
# Plays a very busy day under each ranking, and audits the printed timeline as a customer would.
set -eu

for rank in add cancel close; do
  "$PROGRAM" simulate --requests 3000 --loss 10 --rank "$rank" > out
  awk '
    function complain(why) { print why ", at line " NR ": " $0; failed = 1 }

    / taken as / { for (i = 1; i < NF; i++) if ($i == "as") taken[$(i + 1)]++ }
    $3 == "cancel" && $5 == "canceled" { canceled[substr($4, 1, length($4) - 1)] = 1 }
    $3 == "close:" && $4 == "list" { lists++ }
    $3 == "cut:" && $4 == "list" && cut[$5]++ { complain("a list was cut twice") }
    / still waits/ { complain("a request was never served") }
    $1 ~ /^shop[0-9]+-[0-9]+:$/ {
      ticket = substr($1, 1, length($1) - 1)
      if (taken[ticket] != 1) complain("a listed order was not taken once before")
      if (listed[ticket]++) complain("an order is on two lists")
    }

    END {
      for (ticket in canceled) if (ticket in listed) complain(ticket " was canceled and listed")
      if (lists < 100) complain("too few lists were closed")
      exit failed
    }
  ' out
done
