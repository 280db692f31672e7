# Notes

## Open questions about the spec
- **Is an order completed if its shop lost power while recording it?** Only that shop knows whether
  its customer was told so, and a closed list must hold *exactly* the completed orders. So whatever
  must see that order waits until the shop is back, even if a quorum can be reached, unless some
  quorum is in no doubt about it. Taking orders never waits for this.
- **Is cutting an operation of its own?** The spec says that "cutting and closing must wait", so it
  is: it hands the oldest closed list to the cutters, once.

## Rules that must always hold
1. Whenever one operation must see another, its read size plus the other's write size exceeds the
   number of shops.
2. A closed cutting list contains exactly the orders completed and not canceled before it, apart
   from those on an earlier list. So no order is lost, and none is on two lists.
3. If I'm told that my order is canceled, it's never on a cutting list.
4. No list is cut twice.
5. An operation that can't reach its quorum waits. It's never answered from fewer shops, and it's
   never dropped.
6. No operation needs more shops than it has to, given those that the owner ranked above it.
