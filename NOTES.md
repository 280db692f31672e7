# Notes

## Open questions about the spec
None.

## Rules that must always hold
1. Whenever one operation must see another, its read size plus the other's write size exceeds the
   number of shops.
2. A closed cutting list contains exactly the orders completed and not canceled before it, apart
   from those on an earlier list. So no order is lost, and none is on two lists. The list has each
   order's latest cloth, and never changes afterwards.
3. If I'm told that my order is canceled, it's never on a cutting list.
4. No list is cut twice.
5. An operation that can't reach its quorum waits. It's never answered from fewer shops, and it's
   never dropped.
6. No operation needs more shops than it has to, given those that the owner ranked above it.
7. A request is answered at most once, and about what it asked.
8. A shop with no power does nothing, and no message crosses a link that's down.
9. Rivals don't overtake each other forever. They give way after forty overtakings.
10. A request that had to wait takes in what was completed while it waited.
11. If an outage's line says that an operation can proceed in a group, then a request for it there is
    served, so long as no further outage comes and no message is lost.
12. The summary counts each request in one column, and a wait under the cause that took most of it.
13. If I'm told that my order is amended, then any list that has it has that cloth, unless a later
    amend replaced it. Later means later in the book, as shops share no clock. An amend is sure to be
    the later one only if it's asked for later at the same shop, or after the other's answer.
14. A look shows the book as it stood at one moment, with all that was completed before I asked, and
    nothing that wasn't completed by its answer. The moment is a place in the book's order, and not
    a time on the clock.
15. Looking never changes the book. A look records nothing, so it's never in doubt, and nobody waits
    for one whose shop has gone dark.
16. An amend that races with a close, a cancel or another amend comes wholly before or after it, and
    the answers agree on which.
17. However many looks there are, they starve no other request, and none starves them.
18. If I ask a shop to cancel or amend an order, then a close that's asked for later at that shop
    never makes me too late.
19. A close never leaves for a later list an order that was asked for earlier at its shop.
20. No request waits its turn behind a later one, or behind one at another shop.
21. Requests that must wait never starve one that can proceed, even when messages are lost.
22. With `--dark 100`, nothing is served before 18:00.

## Other rules
- Cutting is an operation of its own. It hands the oldest closed list to the cutters, once.
- An amend replaces an open order's cloth, from any shop and as often as wanted, and tells the cloth
  that it replaced, even if that's the same. The order keeps its ticket and its place on the list.
  An amend of an order that's listed, cut, canceled or unknown changes nothing.
- A look at a ticket tells where the order is, and its latest cloth, even if it's canceled. A look
  with no ticket lists the open orders as a close would, and counts the closed lists that aren't
  cut.
- A look's write size is always 0, and `--copies` doesn't apply to it. A ranking that names neither
  amend nor look gives the other four the sizes that they'd have without those two.
- An entry is in doubt at a shop that has recorded it and hasn't heard whether it was completed, as
  when its maker goes dark or is cut off. Whatever must see the entry waits for it, even if it changes
  nothing, unless a read quorum is free of doubt. Taking orders never waits for this. So an amend in
  doubt holds up closes, amends and looks, but no add, cancel or cut.
- An outage's line lists an operation under "must wait" if its group has too few shops, or too few
  that are free of doubt about what it must see. In the second case the line ends with the makers of
  all those entries, once each, in the order of the shops: `(in doubt: a, d)`.
- The line counts only a doubt that nobody in the group can settle, as the entry's maker or by knowing
  its verdict. An entry or a verdict that's on its way, over a link that's up, counts as having
  arrived. But a shop that has yet to get an entry isn't counted on to settle it for others.
  With close timing, a line can say "must wait" of what's then served.
- A quorum's shops need only answer within a few seconds of each other. So if they have power by quick
  turns, a request can be completed while every line says that it must wait.
- A cancel, an amend or a look doesn't wait for an order whose ticket hasn't been given out. If it
  overtakes the order, even at the same shop, it's told that there's no such order, and the order
  stands.
- An order that's taken before a close is asked for comes before it, and one that's taken after the
  close is completed comes after it. One that's taken while the list is being closed goes on that
  list or the next, as their timestamps decide, though its line may be printed above the list's.
- Any request but an add that was held up starts afresh once its quorum has answered, which takes
  about half a second more. An outage of a few seconds during that last attempt only slows it, and
  isn't a wait for rule 10. So an order that's taken in that outage goes on that list or the next.
- If rivals overtake a request forty times in a row, which takes a few minutes, the rivals that
  could overtake it put off their next attempts until it has got through.
- Looks give way at once to a request that one of them has overtaken, but only for its next attempt.
  That usually holds them up for a second or two, and longer if they overtake it again, as when
  messages are lost. It doesn't count among the forty, and looks don't give way to anything else.
- Operations that `--rank` leaves out come last, in the order add, cancel, close, cut, amend, look.
  They're printed in that order too, and the plan, the outages' lines and the summary cover all six.
- A shop serves each operation's requests in the order that they came. A close also waits until its
  shop's earlier adds, cancels and amends have been answered, and a cut until its shop's earlier
  closes have. Each then goes ahead at once. Earlier means on an earlier line, even in the same
  millisecond. Adds, cancels, amends and looks queue only behind their own kind.
- A cut doesn't wait for a close while the latest outage's line says that cut can proceed and close
  must wait, and the shop finds that the close is indeed held up, which takes about half a second.
  If either ends before the cut is answered, it goes back to waiting its turn within a quarter of a
  second. A cut that goes first gets an older list, or is told that none is ready.
- A wait for its turn is shown and counted like a wait behind a request of the same kind. So the
  reason is what would hold up the request itself, or else that the network is busy.
- A shop numbers its orders from 1. Canceling an order twice says "canceled" both times.
- A close with no open orders makes an empty list. A cut with no list ready says so, and doesn't wait
  for one. A list is in the order of the shops, and then of their tickets.
- A request at a shop with no power waits there until the power is back.
- A message takes 10 to 80 ms. A request is shown as waiting at once if its shop is dark or its
  quorum is out of reach, and otherwise after 5 seconds. The reason is what holds it up at that
  moment, and isn't updated.
- The summary counts a completed request as "at once" if it wasn't shown as waiting. Otherwise the
  time from its asking to its answer is split into all the time that its own shop was dark, and the
  rest. It "waited for power" if the dark time is at least as long as the rest, and "for others" if
  not, whatever reason was shown. The longest wait leaves out what's undone.
- Only a whole line of a scenario can be a comment. A shop's name that begins with `#` is refused. A
  `#` inside a name, or anywhere in an order's cloth, is an ordinary character.
- After a scenario's last step, the run goes on ten minutes at a time until nothing more is
  completed. What's left is shown as still waiting, and counted as undone.
- A random day runs from 08:00 to 18:00, and every shop has power again at its end. About a tenth of
  its requests are amends, and a tenth are looks. Amends, and about half of the looks, are for one
  of the last three tickets.
- Over many seeds, a shop is dark for the `--dark` percentage of a random day, and of any hour in it,
  so it may be dark from 08:00. Its power never changes twice in one instant. A power cut lasts up to
  40 minutes, but at 100 each shop goes off once, at 08:00, and comes on once, at 18:00.
