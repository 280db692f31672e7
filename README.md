# orderbook

This program simulates a fabric wholesaler's order book, which is kept by several shops that often
lose power. Each operation gathers a *history* of the book from some of the shops, and has some
record its result as a new *entry*. Those are its read and write *quorums*, and it waits while
either is out of reach.

The owner ranks the operations, and the program makes each one's quorums as small as those above it
allow. With the default ranking, a lone shop can still take orders while closing and cutting must
wait. The program then plays requests and outages on a simulated network, and shows which operations
could proceed.

There are six operations. One *must see* another if its answer can depend on it.

| Operation | What it does | Must see |
|-|-|-|
| `add` | takes an order, and gives it a ticket such as `north-1` | nothing |
| `cancel` | cancels an order, unless it's already on a list | add, close |
| `close` | closes a cutting list of all the open orders | add, cancel, close, amend |
| `cut` | hands the oldest uncut list to the cutters | close, cut |
| `amend` | replaces an open order's cloth | add, cancel, close, amend |
| `look` | tells where an order is, or lists the open orders, and records nothing | all five others |

## Running it

A scenario names its shops, and then has a line for each request or outage. This one is
examples/outage.txt, in which a close has to wait for a shop that has no power.

    shops north mill quay
    09:00 add north 12 m of linen
    09:01 off quay
    09:02 add mill 30 m of denim
    09:03 close north
    09:10 on quay
    09:11 cut mill

Build the program, and play the scenario:

    stet build
    tmp/main run examples/outage.txt

It prints the quorum sizes, what happened, and a summary.

    operation  reads  writes   needs  must see
    add            0       1  1 of 3  nothing
    cancel         3       1  3 of 3  add, close
    close          3       2  3 of 3  add, cancel, close, amend
    cut            2       2  2 of 3  close, cut
    amend          3       1  3 of 3  add, cancel, close, amend
    look           3       0  3 of 3  add, cancel, close, cut, amend

    09:00:00  north  add 12 m of linen: taken as north-1
    09:01:00         POWER OFF at quay
                       2 of 3 (north, mill): add, cut can proceed; cancel, close, amend, look must wait
    09:02:00  mill   add 30 m of denim: taken as mill-1
    09:03:00  north  close: waits, as it needs 3 shops and can reach 2
    09:10:00         POWER ON at quay
                       3 of 3 (north, mill, quay): everything can proceed
    09:10:00  north  close: list 1 has 2 orders (waited 7m 0s)
                       north-1: 12 m of linen
                       mill-1: 30 m of denim
    09:11:00  mill   cut: list 1 goes to the cutters

    operation  asked  at once  waited for power  for others  undone  longest wait
    add            2        2                 0           0       0             -
    cancel         0        0                 0           0       0             -
    close          1        0                 0           1       0         7m 0s
    cut            1        1                 0           0       0             -
    amend          0        0                 0           0       0             -
    look           0        0                 0           0       0             -

Under each outage, such as `POWER OFF at quay`, there's a line for each group of shops that can
reach each other. This is the *outage's line*, and it says what that group can do.

A shop that has recorded an entry, and hasn't heard whether its request was completed, is *in
doubt*. If an operation has enough shops, but too few of them are free of doubt, the outage's line
names the shop that knows how the request ended:

    2 of 3 (b, c): add, cut can proceed; cancel, close, amend, look must wait (in doubt: a)

The summary counts a wait under "waited for power", which no ranking can help, if the request's own
shop was dark for at least half of it. Otherwise it's under "for others".

### Commands and options

    tmp/main plan --shops 7 --rank cancel,add   # prints just the sizes
    tmp/main run examples/storm.txt             # plays a scenario, and prints examples/storm.out
    tmp/main simulate --dark 30                 # plays a random day
    tmp/main simulate --requests 500 --rank close --summary

`--rank` lists operations, most important first, and `--copies N` records every result but a look's
at N shops or more. `--loss` is the percentage of messages lost, `--seed` decides all that's random,
and `--summary` prints only the summary. `--dark` is the percentage of a random day for which each
shop has no power. The exit code is 2 for bad options or a bad scenario, 3 if output was lost, and
otherwise 0.

### Writing a scenario

The lines have to be in the order of their times, and a comment needs a line of its own. Use `run -`
to read a scenario from standard input. This one has every kind of line.

    shops north mill quay
    09:00 add north 12 m of linen
    09:00:20 amend quay north-1 15 m of linen
    09:00:40 look mill north-1
    09:01 cancel mill north-1
    09:01:30 look quay
    # Power fails and returns.
    09:02 off mill quay
    09:03 close north
    09:04:30.250 on mill quay
    # These shops can reach each other and no others, until all links are joined again.
    09:05 split north mill
    09:06 cut quay
    09:07 join

An amend answers `amended from 12 m of linen`, `too late, it's on list 2`, `too late, it's canceled`
or `no such order is in the book`. A look at a ticket answers `open`, `canceled`, `on list 2` or
`cut with list 2`, with the order's latest cloth under it, or else that there's no such order. A
look with no ticket answers like `2 open orders, 1 list to cut`, with the open orders under it.

### Which request comes first

Shops share no clock. Instead, each completed request has a timestamp, which is a counter and not a
time of day. The timestamps put all the requests in one order, and every answer is the one that a
single shop would give if it served them in that order. *Later in the book* means later in that
order.

Of two requests that wait at different shops, either may be later in the book. So two such amends of
one order can both be answered `amended`, and the list can have the cloth that was asked for first.
To be sure of replacing an amend, ask at the same shop, or after its answer.

Within one shop, a request waits its *turn*. A shop serves each operation's requests in the order of
their lines. A close also waits until its shop's earlier adds, cancels and amends have been
answered, and a cut until its shop's earlier closes have. The one exception is an outage whose line
says that cut can proceed and close must wait: a cut then goes ahead of a close that's held up.
Turns don't reach across shops, so a later close at another shop can still make a waiting cancel too
late.

NOTES.md has the finer rules.

### How long a run takes

Shops send each other whole histories of the book, so a run's time grows with the square of its
requests, and steeply with its shops. With five shops, a day of 5,000 takes two seconds, and one of
20,000 about half a minute. So does a day of 5,000 with twenty shops. Each outage's line looks at
every message on its way, so ten thousand outages among 5,000 orders, all in one millisecond, take
over a minute. Spread over a few seconds, they take a few seconds.

Shops that wait or are in doubt ask each other four times a second. They soon repeat only
timestamps, so a wait costs no more for a large book. Eight hours of one doubt take about three
seconds with ten shops, and seven with twenty. Hours with hundreds of orders in doubt, or dozens of
requests held up, add tens of seconds.

## What's proved

The compiler proves each of these for every input.

**The sizes.** These are proved in src/quorums.stet.

- Whenever one operation must see another, its read size plus the other's write size exceeds the
  number of shops. A look's write size is 0, and every other is at least `--copies`.
- Within those rules, no operation could do with fewer shops unless one ranked above it needed more.
- No add, cancel or amend has a larger read or write size than a close, which may wait for them.

**The book.** These hold for any number of shops, however power is cut or messages are lost, delayed
or repeated. They're proved in src/desk.stet, src/cluster.stet and src/ledger.stet.

- Nothing is completed until a read quorum has given its histories and a write quorum has recorded
  it. A shop completes each operation's requests in the order that it got them. No shop ever records
  a look, so none is in doubt about one.
- Every outcome is right for all that's earlier in the book. A closed list has exactly the orders
  before it that weren't canceled or on an earlier list, once each and with their latest cloth.
  Lists are numbered 1, 2, 3 and so on, and are cut oldest first. Only an open order is amended, and
  the answer gives the cloth that it had.
- So a canceled order is on no list, no order is on two lists or lost, and no list is cut twice.
- A run has the scenario's requests and no others. Each completed one is logged as completed once,
  and the rest are logged as still waiting. An outcome is about its own request's cloth or ticket,
  the book has nothing that wasn't asked for, and no two orders have one ticket.

**By the clock.** These are about the times in a scenario, and are proved in
src/proofs/promises.stet.

- An order that was taken before a close was asked for is on that list, unless it was canceled or
  put on an earlier list by the time of the close's answer. A list or a look has only orders that
  were taken by its answer, with cloth that they had been given by then.
- If I'm told that my order is amended, then any list that has it has that cloth, unless an amend
  that's later in the book replaced it. So does any look that's asked for afterwards. An amend is
  sure to be the later one only if it's asked for later at the same shop, or after the other's
  answer.
- A look shows the book as it stood at one moment, with all that was completed before I asked, and
  nothing that wasn't completed by its answer. So it never calls an order open that was canceled or
  listed before I asked.
- Looking never changes the book.
- Someone who was given a ticket before they ask to cancel, amend or look is never told that there's
  no such order.
- Cutters are told that no list is ready only if all that were closed before they asked are cut.

**In turn.** Here, earlier means on an earlier line of the scenario. These are proved in
src/proofs/promises.stet and src/cluster.stet.

- A close is answered only after its shop's earlier adds, cancels and amends have all been answered.
- So if I ask a shop to cancel or amend an order, a close that's asked for later there never makes
  me too late. An order that was asked for earlier there is on the close's list, unless it was
  canceled or is on an earlier list, and is on no later list.
- A cut is answered only after its shop's earlier closes, if no outage's line in the whole run says
  that this shop can cut but not close. With the default ranking and three shops or more, one dark
  shop brings such a line for all the others. So in most runs with an outage, a cut's turn is only
  tested.
- No request waits its turn behind a later one, or behind one at another shop. That it goes ahead at
  once when its turn comes is only tested.

**The outages.** These are proved in src/simulation.stet, src/network.stet and src/forecast.stet.

- A power cut ends whatever a shop was attempting. While it's dark it begins nothing, and no message
  or tick reaches it. A message only reaches a shop over a link that's up as it arrives.
- An outage's line never says that an operation can proceed in a group that has too few shops for
  it. If it has enough and must still wait, the line names a shop. Finding the groups and the
  doubts, and so naming the right shops, is only tested.

**A random day.** This is proved in src/random_day.stet.

- The power cuts that are drawn for a shop never change its power twice in one instant. With
  `--dark 100` there's just one, from 08:00 to 18:00. Joining them into a day is only tested.

### Where the proofs stop

- The proofs take it that shops follow these rules, that no message is forged, and that a power cut
  leaves what a shop has on its disk. The disk is simulated, and the program writes no files.
- They allow an order that's taken after a close was asked for, and before its answer, to go on a
  later list, however long the close waited.
- They allow a cancel or an amend to overtake an order that has no ticket yet, even at the same
  shop. It's told that there's no such order, and the order then goes on a list unchanged.
- A look's moment is a place in the book, and not a time on the clock. Of two orders that are taken
  at different shops during a look, it may show only the second.
- A look can delay a request that it overtakes, and so change which of two racing requests is first.
- No proof says that a request is ever completed, or that a run ends without a panic.
- "Before", by the clock, means in an earlier millisecond. That the simulated clock never goes back
  is checked at run time.
- The proofs begin once the scenario and options are read, and end before the answers are put into
  words. That a run is played with the sizes that are printed above it isn't proved either.

## What's only tested

Tests check each of these, but nothing proves them.

- A request is served once its turn has come and its quorum can be reached, unless a doubt holds it
  up. The reason that's given for a wait is the true one, but a wait for nothing but its turn is put
  down to a busy network. Random runs compare every outcome with a one-shop model.
- What an outage's line says can proceed is served, if no further outage comes and no message is
  lost, even among a crowd of requests that must wait. The shops that it names are those whose
  entries stay in doubt.
- Requests that must wait starve none that can proceed, among up to 20 shops and with up to 60% of
  the messages lost. They soon stop overtaking, and are served when the outage ends.
- During a long wait, no message has an entry in it. A script times waits behind 5,000 orders.
- A cut goes ahead of its shop's earlier close only while the latest outage's line says that cut can
  proceed and close must wait, or up to a quarter of a second afterwards.
- The summary counts each request once, and a wait under the cause that took most of it. Random
  storms check its counts against the scenario's lines.
- Any request but an add that had to wait takes in what was completed while it waited (NOTES.md has
  the exception).
- A played request isn't completed unless its shop could reach enough shops while it waited. The
  proofs above cover each message, and random storms check whole runs against the scenario's lines.
- Rivals don't overtake each other forever. A test times their messages so that they would, but for
  the random rest.
- A flood of looks starves no other request, even if half of the messages are lost, and a flood of
  other requests starves no look. Nobody waits for a look whose shop goes dark.
- A ranking that names neither amend nor look sizes the other four as if there were no more.
- The orders under a list or a look are in the order of their tickets.
- An order that's taken in the same millisecond as a later line's close at another shop is on its
  list.
- On average, a random day is as dark as was asked for, at every setting. With `--dark 100`, nothing
  is served before 18:00.
- Outages happen at the scenario's times, and messages are delayed and lost as they should be.
- Scenarios and options are read correctly, and the answers are put into the right words.

## How a shop works

A shop (src/shop.stet) has a *keeper* for its copy of the book, and a *desk* for each operation. It
numbers its requests, and starts each at its desk as soon as its turn has come. A desk serves a
request in three rounds:

1. It calls the roll, and picks a timestamp that's later than any that those shops have seen.
2. It gathers histories from a read quorum, and works out the outcome. Those shops then refuse any
   earlier entry that it should have seen, so its maker has to try again with a later timestamp.
3. It records the outcome at a write quorum. The operation is then completed, and the desk says so.

A look is completed after the second round.

If a desk had to ask again in the first two rounds, its timestamp may be older than what was
completed meanwhile, so it goes through them once more before it records anything. A desk that's
overtaken again and again rests for longer, and in the end asks its rivals to give way. One
that a look overtakes tries again at once, and asks all looks to hold back for that attempt.

A desk that gets no new history for a few seconds keeps its timestamp, and goes on asking only to
learn when the wait is over. It then begins anew. So a request that must wait soon stops overtaking.
These rules of resting and giving way are in src/pacing.stet.

A keeper that holds an entry and hasn't heard whether it was completed gives no history to those
who must see it. So a request that has waited its turn passes on what was completed meanwhile, as it
gathers. src/cluster.stet joins the shops, src/ledger.stet keeps what each customer asked and was
told, src/simulation.stet plays the network, and src/forecast.stet works out the outages' lines. A
shop is told one thing that no message brings: whether its line lets a cut go first.

## Working on it

Run `stet prove --thorough` for the proofs, and `stet test --thorough --scripts` for the tests. A
module's own tests are beside it. Those in src/runs/ play whole runs, those in src/command/ check
what the command prints, and the scripts in test/ try the built program on large inputs.

Spec functions and the tests' models, such as src/model.tests and src/runs/reach.tests, look like
copies of the code on purpose. Keep them apart from what they check, or one slip would change both.
