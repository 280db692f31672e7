# Reviews

## 2027-01-08, at 33669db

Tried on the built program:
- 200,000 drawn scenarios of 1 to 9 shops, with outages, losses and drawn rankings. A separate script
  checked what was printed: the answers against a one-shop book, the turns, the outages' lines and
  the summary's totals. It checked all but the answers for 1,500 crowded ones, of up to 22 shops.
- Floods of looks, adds and cancels, 40 shops racing as power returns, 20,000 orders before a close,
  and random days of up to 100 shops or 20,000 requests.
- Odd names, tickets, times, line ends and options, a folder for a file, and a full disk.

No answer broke a rule of NOTES.md. There's one bug, and it's one of speed.

### Bug: a single close that's in doubt makes a run take minutes

    { echo shops a b c d e f g h i j
      yes '08:00 add b 10 m of linen' | head -5000
      printf '09:00 close a\n09:00:00.300 off a\n17:00 on a\n'
    } | tmp/main run -

This should take seconds, as nothing is asked or answered from 09:01 to 17:00. With the power cut at
`09:00:00.100`, the close waits just as long and gives the same list, and the run takes 1 s. As it
stands, the answer is right but took **4 min 7 s**. With five shops it took 45 s, where README.md
gives two seconds for 5,000 requests. README.md warns of tens of seconds for hundreds of orders in
doubt, but here every order was taken an hour before, and only the one close is in doubt.

### For the owner to decide

NOTES.md or README.md allows each of these, but a user could be hurt. The counts are of seeds 1 to
200, and the shops are `a b c`.

1. **A cut often goes ahead of its shop's earlier close,** though the last ticket says that it waits.
   This is NOTES.md's open question. Take the ticket's own example, with `09:01 off a c` in place of
   `off a`, and `10:00:01 on c` at the end. For all 200 seeds the cutters wait 29 minutes, and are told
   `no list is ready` about two seconds before list 1 is closed. With `10:00:00.600 on c`, 6 seeds
   still do that, and seed 60 does it under the line `everything can proceed`. It's common: over seeds
   1 to 40 of `simulate --requests 500`, 346 of 2,084 cuts went first, and 109 of those got no list.
2. **A cancel or an amend can overtake its own order, which then goes on the list unchanged.** With
   `09:00 off a`, `09:01 add a linen`, `09:02 add a silk`, `09:05 cancel a a-2`, `09:30 close a`,
   `10:00 on a`, the cancel gets `no such order is in the book`, and a-2 is on list 1. That happens for
   115 seeds with `--rank close`, and for 2 with the default ranking. It's settled as built, but it's
   the same harm that the last ticket set out to end.
3. **A later close at another shop can still make a cancel too late.** With `09:00 add a linen`,
   `09:01 off c`, `09:05 cancel a a-1`, `09:30 close b`, `10:00 on c`, it does for 113 seeds.
4. **A list can leave out an order that was taken while its close was shown as waiting.** With five
   shops, `--loss 60`, `09:00 close a` and `09:00:10 add b linen`, the order is printed above an empty
   list for 70 seeds, such as 5. The order stays open for the next list.
5. **An outage's line can say "must wait" of what's then served at once.** With `--rank look`,
   `09:00 add a silk`, `09:00:00.063 cancel c a-1`, `09:00:00.155 off a`, `09:02 look b`, the line is
   `everything must wait (in doubt: a)`, and yet the look is answered, for 31 seeds, such as 8. It
   takes close timing, and was seen in 4 of the 200,000 drawn scenarios.
