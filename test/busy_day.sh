#!/bin/sh
# Plays a very busy day under each ranking, and audits the printed timeline as a customer would.
set -eu

for rank in add cancel close look; do
  "$PROGRAM" simulate --requests 3000 --loss 10 --rank "$rank" > out
  awk '
    function complain(why) { print why ", at line " NR ": " $0; failed = 1 }
    function without_colon(word) { return substr(word, 1, length(word) - 1) }

    # Lines of a list are indented, and any other line ends it.
    /^[^ ]/ && owed { complain("a list has more or fewer lines than it says"); owed = 0 }
    /^[^ ]/ { is_look = $3 ~ /^look/ }

    / taken as / {
      for (i = 1; i < NF; i++) if ($i == "as") ticket = $(i + 1)
      if (taken[ticket]++) complain("two orders have one ticket")
      cloths[ticket] = $4 " " without_colon($7)
      has_had[ticket, cloths[ticket]] = 1
      answers++
    }
    $3 == "cancel" && $5 !~ /^waits/ { answers++ }
    $3 == "cancel" && $5 == "canceled" { canceled[without_colon($4)] = 1 }
    $3 == "cancel" && $5 == "too" && listed[without_colon($4)] != $10 {
      complain("the order is not on the list that made it too late")
    }
    $3 == "amend" && $9 !~ /^waits/ { answers++ }
    $3 == "amend" && $9 == "amended" {
      if (cloths[$4] != $11 " " $14) complain("an amend replaced other cloth than the latest")
      if ($4 in listed) complain("a listed order was amended")
      cloths[$4] = $5 " " without_colon($8)
      has_had[$4, cloths[$4]] = 1
      amends++
    }
    $3 == "amend" && $12 == "on" && listed[$4] != $14 {
      complain("the order is not on the list that made it too late")
    }
    $3 == "amend" && $12 == "canceled" && !($4 in canceled) {
      complain("the order is not canceled")
    }
    $3 == "look:" && $4 !~ /^waits/ { answers++; owed = $4 }
    $3 == "look" && $5 !~ /^waits/ {
      answers++
      owed = $5 != "no"
      ticket = without_colon($4)
      if ($5 == "canceled" && !(ticket in canceled)) complain("the order is not canceled")
      if ($5 == "on" && listed[ticket] != $7) complain("the order is not on that list")
      if ($5 == "cut" && (listed[ticket] != $8 || !cut[$8])) complain("the order is not cut")
    }
    $3 ~ /^(close|cut):$/ && $4 !~ /^waits/ { answers++ }
    $3 == "close:" && $4 == "list" {
      if ($5 != ++lists) complain("a list is out of turn")
      owed = $7
    }
    $3 == "cut:" && $4 == "list" {
      if (cut[$5]++) complain("a list was cut twice")
      if ($5 != ++cuts || cuts > lists) complain("a list was cut out of turn")
    }
    / still waits/ { complain("a request was never served") }
    $1 ~ /^shop[0-9]+-[0-9]+:$/ {
      ticket = without_colon($1)
      if (taken[ticket] != 1) complain("a listed order was not taken once before")
      owed--
      if (is_look) {
        if (!has_had[ticket, $2 " " $5]) complain("a look shows cloth that the order never had")
        next
      }

      if (cloths[ticket] != $2 " " $5) complain("a listed order has other cloth than its latest")
      if (listed[ticket]) complain("an order is on two lists")
      listed[ticket] = lists
    }

    END {
      for (ticket in canceled) if (ticket in listed) complain(ticket " was canceled and listed")
      if (lists < 100) complain("too few lists were closed")
      if (amends < 20) complain("too few orders were amended")
      if (answers != 3000) complain(answers " requests were answered")
      exit failed
    }
  ' out
done
