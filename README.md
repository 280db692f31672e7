# orderbook

A fabric wholesaler's order book, in which each operation has its own quorum sizes.
