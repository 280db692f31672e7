# Notes

## Open questions about the spec
- **May rule 11 change when a starved request is served?** With ten shops or more, closes that a doubt
  holds up can overtake a cancel or an order for hours, though its line says that it can proceed.
  Rules 9 and 11 are taken to outrank keeping every time as it was, so those closes give way after a
  few minutes (see below). Giving way sooner would shorten that wait, and change more runs' times.

## Rules that must always hold
1. Whenever one operation must see another, its read size plus the other's write size exceeds the
   number of shops.
2. A closed cutting list contains exactly the orders completed and not canceled before it, apart
   from those on an earlier list. So no order is lost, and none is on two lists.
3. If I'm told that my order is canceled, it's never on a cutting list.
4. No list is cut twice.
5. An operation that can't reach its quorum waits. It's never answered from fewer shops, and it's
   never dropped.
6. No operation needs more shops than it has to, given those that the owner ranked above it.
7. A request is answered at most once, and about what it asked.
8. A shop with no power does nothing, and no message crosses a link that's down.
9. Rivals don't overtake each other forever.
10. A request that had to wait takes in what was completed while it waited.
11. If an outage's line says that an operation can proceed in a group, then a request for it there is
    served, so long as no further outage comes and no message is lost.
12. The summary counts each request in one column, and a wait under the cause that took most of it.

## Other rules
- Cutting is an operation of its own. It hands the oldest closed list to the cutters, once.
- An entry is in doubt at a shop that has recorded it and hasn't heard whether it was completed, as
  when its maker goes dark or is cut off. Whatever must see the entry waits for it, even if it changes
  nothing, unless a read quorum is free of doubt. Taking orders never waits for this.
- An outage's line lists an operation under "must wait" if its group has too few shops, or too few
  that are free of doubt about what it must see. In the second case the line ends with the makers of
  all those entries, once each, in the order of the shops: `(in doubt: a, d)`.
- The line counts only a doubt that nobody in the group can settle, as the entry's maker or by knowing
  its verdict. An entry or a verdict that's on its way, over a link that's up, counts as having
  arrived. But a shop that has yet to get an entry isn't counted on to settle it for others.
- A cancel doesn't wait for an order whose ticket hasn't been given out. If it overtakes the order,
  even at the same shop, it's told that there's no such order, and the order stands.
- An order that's taken before a close is asked for comes before it, and one that's taken after the
  close is completed comes after it. One that's taken while the list is being closed goes on that
  list or the next, as their timestamps decide, though its line may be printed above the list's.
- A close, a cancel or a cut that was held up starts afresh once its quorum has answered, which takes
  about half a second more. An outage of a few seconds during that last attempt only slows it, and
  isn't a wait for rule 10. So an order that's taken in that outage goes on that list or the next.
- If a request is overtaken forty times in a row, which takes a few minutes, those that could
  overtake it put off their next attempts until it has got through.
- Operations that `--rank` leaves out come last, in the order add, cancel, close, cut.
- A shop serves each operation's requests in the order that they came. One operation never queues
  behind another.
- A shop numbers its orders from 1. Canceling an order twice says "canceled" both times.
- A close with no open orders makes an empty list. A cut with no list ready says so, and doesn't wait
  for one. A list is in the order of the shops, and then of their tickets.
- A request at a shop with no power waits there until the power is back.
- A message takes 10 to 80 ms. A request is shown as waiting at once if its shop is dark or its
  quorum is out of reach, and otherwise after 5 seconds. The reason is what holds it up at that
  moment, and isn't updated.
- The summary counts a completed request as "at once" if it wasn't shown as waiting. Otherwise the
  time from its asking to its answer is split into all the time that its own shop was dark, and the
  rest. It "waited for power" if the dark time is at least as long as the rest, and "for others" if
  not, whatever reason was shown. The longest wait leaves out what's undone.
- Only a whole line of a scenario can be a comment. A shop's name that begins with `#` is refused. A
  `#` inside a name, or anywhere in an order's cloth, is an ordinary character.
- After a scenario's last step, the run goes on ten minutes at a time until nothing more is
  completed. What's left is shown as still waiting, and counted as undone.
- A random day runs from 08:00 to 18:00, and every shop has power again at its end.
