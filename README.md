# orderbook

A fabric wholesaler's order book, kept by several shops that often lose power. Each operation has
its own quorum sizes, so a lone shop can still take orders while closing and cutting must wait. The
command picks the sizes from the owner's ranking, and plays outages on a simulated network.

| Operation | What it does | Must see |
|-|-|-|
| `add` | takes an order, and gives it a ticket such as `north-1` | nothing |
| `cancel` | cancels an order, unless it's already on a list | add, close |
| `close` | closes a cutting list of all the open orders | add, cancel, close |
| `cut` | hands the oldest uncut list to the cutters | close, cut |

## Running it

    stet build                                  # writes tmp/main
    tmp/main plan --shops 7 --rank cancel,add   # prints the sizes
    tmp/main run examples/storm.txt             # plays a scenario, and prints examples/storm.out
    tmp/main simulate --dark 30                 # plays a random day
    tmp/main simulate --requests 500 --rank close --summary

`--rank` lists operations, most important first, and `--copies N` records every result at N shops or
more. `--loss` is the percentage of messages lost, and `--seed` decides all that's random. The exit
code is 2 for bad options or a bad scenario, 3 if output was lost, and otherwise 0.

A scenario names its shops, and then has a line for each step, in the order of their times. Use `-`
to read one from standard input.

    shops north mill quay
    09:00 add north 12 m of linen
    09:01 cancel mill north-1
    # Power fails and returns.
    09:02 off mill quay
    09:03 close north
    09:04:30.250 on mill quay
    # These shops can reach each other and no others, until all links are joined again.
    09:05 split north mill
    09:06 cut quay
    09:07 join

## How a shop works

A shop (src/shop.stet) has a *keeper* for its copy of the book, and a *desk* for each operation. A
desk serves a request in three rounds:

1. It calls the roll, and picks a timestamp that's later than any that those shops have seen.
2. It gathers histories from a read quorum, and works out the outcome. Those shops then refuse any
   earlier entry that it should have seen, so its maker has to try again with a later timestamp.
3. It records the outcome at a write quorum. The operation is then completed, and the desk says so.

A keeper that holds an entry and hasn't heard whether it was completed gives no history to those
who must see it. src/cluster.stet joins the shops, and src/simulation.stet plays the network.

Histories are sent whole, so a run's time grows with the square of its requests. A day of 5,000
takes a few seconds, and one of 20,000 about a minute.

## What's proved

- Whenever one operation must see another, its read size plus the other's write size exceeds the
  number of shops. No such sizes, with as many copies, let an operation do with fewer shops unless
  one ranked above it needs more.
- Nothing is completed until a read quorum has given its histories and a write quorum has recorded
  it.
- For any number of shops, and however power is cut or messages are lost, delayed or repeated, every
  completed outcome is right for all that was completed with an earlier timestamp. A closed list has
  exactly the orders completed before it that weren't canceled or on an earlier list.
- So a canceled order is on no list, no order is on two lists or lost, and no list is cut twice.

The proofs take it that shops follow these rules, that no message is forged, and that a power cut
leaves what a shop has on its disk. The disk is simulated, and the program writes no files.

## What's only tested

- A request is served once its quorum can be reached (but see NOTES.md's first question), and none
  is dropped, served twice or given another's answer. Lists are numbered 1, 2, 3 and so on, and name
  an order once. Random runs compare every outcome with a one-shop model.
- Timestamps agree with real time: where either of two operations must see the other, one that was
  completed before the other was asked for has the earlier timestamp.
- The simulated network, reading scenarios and options, and all that's printed.
