# Notes

## Open questions about the spec
None.

## Rules that must always hold
1. Whenever one operation must see another, its read size plus the other's write size exceeds the
   number of shops. No operation needs more shops than it has to, given those ranked above it.
2. A closed cutting list contains exactly the orders completed and not canceled before it, apart
   from those on an earlier list. So no order is lost, none is on two lists, and if I'm told that my
   order is canceled, it's never on a list. A list never changes, and is never cut twice.
3. A list has each order's latest cloth. So if I'm told that my order is amended, any list that has
   it has that cloth, unless an amend that's later in the book replaced it. An amend is sure to be
   the later one only if it's asked for later at the same shop, or after the other's answer.
4. An amend that races with a close, a cancel or another amend comes wholly before or after it, and
   the answers agree on which.
5. A look shows the book as it stood at one place in its order, with all that was completed before I
   asked, and nothing that wasn't completed by its answer. It records nothing, so it never changes
   the book, it's never in doubt, and nobody waits for one whose shop has gone dark.
6. A request that can't reach its quorum waits. It's never answered from fewer shops, and never
   dropped. It's answered at most once, and about what it asked.
7. A request that had to wait takes in what was completed while it waited.
8. A close comes after the adds, cancels and amends that were asked for earlier at its shop. So it
   never makes such a cancel or amend too late, and never leaves such an order for a later list.
9. No request waits its turn behind a later one, or behind one at another shop.
10. Requests don't starve each other. Rivals don't overtake each other forever, and requests that
    must wait never starve one that can proceed, even when messages are lost. However many looks
    there are, they starve no other request, and none starves them.
11. If an outage's line says that an operation can proceed in a group, then a request for it there
    is served, so long as no further outage comes and no message is lost.
12. A shop with no power does nothing, and no message crosses a link that's down. So with
    `--dark 100`, nothing is served before 18:00.
13. The summary counts each request in one column, and a wait under the cause that took most of it.

## Other rules

### Answers
- A shop numbers its orders from 1. Canceling an order twice says "canceled" both times.
- A close with no open orders makes an empty list. A cut with no list ready says so, and doesn't
  wait for one. A list is in the order of the shops, and then of their tickets.
- An order can be amended from any shop, as often as wanted, and even to the cloth that it has. It
  keeps its ticket and its place on the list. An amend that's refused changes nothing.
- A look with no ticket lists the open orders as a close would, and counts the closed lists that
  aren't cut.
- An order that's taken after a close is completed comes after it. One that's taken while the list
  is being closed goes on that list or the next, as their timestamps decide, though its line may be
  printed above the list's.

### Waiting
- A request at a shop with no power waits there until the power is back.
- An entry is left in doubt when its maker goes dark or is cut off. Whatever must see the entry
  waits for it, even if it changes nothing, unless a read quorum is free of doubt. So an amend in
  doubt holds up closes, amends and looks, but no add, cancel or cut.
- A quorum's shops need only answer within a few seconds of each other. So if their power comes and
  goes quickly, a request can be completed while every line says that it must wait.
- Any request but an add that was held up starts afresh once its quorum has answered, which takes
  about half a second more. An outage of a few seconds during that last attempt only slows it, and
  isn't a wait for rule 7. So an order that's taken in that outage goes on that list or the next.
- If rivals overtake a request forty times in a row, which takes a few minutes, the rivals that
  could overtake it put off their next attempts until it has got through.
- Looks give way at once to a request that one of them has overtaken, but only for its next attempt.
  That usually holds them up for a second or two, and longer if they overtake it again, as when
  messages are lost. It doesn't count among the forty, and looks don't give way to anything else.

### Turns
- Turns follow the scenario's lines, even within one millisecond. Adds, cancels, amends and looks
  queue only behind their own kind.
- A cut only goes ahead of a close once its shop finds that the close is held up, which takes about
  half a second. If that ends before the cut is answered, or the outage's line no longer lets it go
  first, it goes back to waiting its turn within a quarter of a second. A cut that goes first gets
  an older list, or is told that none is ready.

### What's printed
- Operations that `--rank` leaves out come last, in the order add, cancel, close, cut, amend, look.
  The plan, the outages' lines and the summary always have all six, in that order.
- An outage's line lists an operation under "must wait" if its group has too few shops, or too few
  that are free of doubt about what it must see. In the second case the line ends with the makers of
  all those entries, once each, in the order of the shops: `(in doubt: a, d)`.
- The line counts only a doubt that nobody in the group can settle, as the entry's maker or by
  knowing its verdict. An entry or a verdict that's on its way, over a link that's up, counts as
  having arrived. But a shop that has yet to get an entry isn't counted on to settle it for others.
  With close timing, a line can say "must wait" of what's then served.
- A request is shown as waiting at once if its shop is dark or its quorum is out of reach, and
  otherwise after 5 seconds. The reason is what holds it up at that moment, and isn't updated. For
  one that waits its turn, that's what would hold up the request itself, or else a busy network.
- The summary counts a completed request as "at once" if it wasn't shown as waiting. Otherwise its
  wait runs from its asking to its answer, and all the time that its shop was dark is added up,
  whatever reason was shown. The longest wait leaves out what's undone.

### Scenarios and random days
- A shop's name that begins with `#` is refused. A `#` inside a name, or anywhere in an order's
  cloth, is an ordinary character.
- A message takes 10 to 80 ms.
- After a scenario's last step, the run goes on ten minutes at a time until nothing more is
  completed. What's left is shown as still waiting, and counted as undone.
- A random day runs from 08:00 to 18:00, and every shop has power again at its end. About a tenth of
  its requests are amends, and a tenth are looks. Amends, and about half of the looks, are for one
  of the last three tickets.
- Over many seeds, a shop is dark for the `--dark` percentage of any hour in a random day, so it may
  be dark from 08:00. Below `--dark 100`, a power cut lasts up to 40 minutes.
