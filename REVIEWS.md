# Reviews

## 2027-01-08, at 33669db

Tried on the built program:
- 200,000 drawn scenarios of 1 to 9 shops, with outages, losses and drawn rankings. A separate script
  checked what was printed: the answers against a one-shop book, the turns, the outages' lines and
  the summary's totals. It checked all but the answers for 1,500 crowded ones, of up to 22 shops.
- Floods of looks, adds and cancels, 40 shops racing as power returns, 20,000 orders before a close,
  and random days of up to 100 shops or 20,000 requests.
- Odd names, tickets, times, line ends and options, a folder for a file, and a full disk.

No answer broke a rule of NOTES.md. There's one bug, and it's one of speed.

### Bug: a single close that's in doubt makes a run take minutes

    { echo shops a b c d e f g h i j
      yes '08:00 add b 10 m of linen' | head -5000
      printf '09:00 close a\n09:00:00.300 off a\n17:00 on a\n'
    } | tmp/main run -

This should take seconds, as nothing is asked or answered from 09:01 to 17:00. With the power cut at
`09:00:00.100`, the close waits just as long and gives the same list, and the run takes 1 s. As it
stands, the answer is right but took **4 min 7 s**. With five shops it took 45 s, where README.md
gives two seconds for 5,000 requests. README.md warns of tens of seconds for hundreds of orders in
doubt, but here every order was taken an hour before, and only the one close is in doubt.

### For the owner to decide

NOTES.md or README.md allows each of these, but a user could be hurt. The counts are of seeds 1 to
200, and the shops are `a b c`.

1. **A cut often goes ahead of its shop's earlier close,** though the last ticket says that it waits.
   This is NOTES.md's open question. Take the ticket's own example, with `09:01 off a c` in place of
   `off a`, and `10:00:01 on c` at the end. For all 200 seeds the cutters wait 29 minutes, and are told
   `no list is ready` about two seconds before list 1 is closed. With `10:00:00.600 on c`, 6 seeds
   still do that, and seed 60 does it under the line `everything can proceed`. It's common: over seeds
   1 to 40 of `simulate --requests 500`, 346 of 2,084 cuts went first, and 109 of those got no list.
2. **A cancel or an amend can overtake its own order, which then goes on the list unchanged.** With
   `09:00 off a`, `09:01 add a linen`, `09:02 add a silk`, `09:05 cancel a a-2`, `09:30 close a`,
   `10:00 on a`, the cancel gets `no such order is in the book`, and a-2 is on list 1. That happens for
   115 seeds with `--rank close`, and for 2 with the default ranking. It's settled as built, but it's
   the same harm that the last ticket set out to end.
3. **A later close at another shop can still make a cancel too late.** With `09:00 add a linen`,
   `09:01 off c`, `09:05 cancel a a-1`, `09:30 close b`, `10:00 on c`, it does for 113 seeds.
4. **A list can leave out an order that was taken while its close was shown as waiting.** With five
   shops, `--loss 60`, `09:00 close a` and `09:00:10 add b linen`, the order is printed above an empty
   list for 70 seeds, such as 5. The order stays open for the next list.
5. **An outage's line can say "must wait" of what's then served at once.** With `--rank look`,
   `09:00 add a silk`, `09:00:00.063 cancel c a-1`, `09:00:00.155 off a`, `09:02 look b`, the line is
   `everything must wait (in doubt: a)`, and yet the look is answered, for 31 seeds, such as 8. It
   takes close timing, and was seen in 4 of the 200,000 drawn scenarios.

## 2027-01-08, second review, at 1851b07

This one looked where the first didn't. Tried on the built program:
- Crowds of held-up requests at 5 to 60 shops, with and without lost messages. With none lost, all
  that a line promised was served in 265 drawn crowds, though often only after three or four minutes.
- Half an hour of steady looks, amends or closes against one other request, at 5 and 15 shops, with
  no messages lost and with half. None was starved.
- 90 random days, over five rankings, up to `--dark 100` and `--loss 60`. Nothing was left undone.
- The plans of all 720 rankings, from one shop to 2^63 - 1, and the dark share of a random day.
- Power that flickers, names that look like tickets, a 5 MB cloth, control characters, a file that's
  cut short or reached through a link, and the program's output as its input.

No answer was wrong for the book, and nothing panicked. There's one serious bug, and two small ones.

### Bug 1: when messages are lost, requests that must wait starve a cancel that can proceed

    { echo shops $(seq -f s%g 15)
      printf '08:59 add s2 linen\n09:00 amend s1 s2-1 silk\n09:00:03 off s1\n'
      for i in $(seq 2 15); do at=09:$(printf %02d $i)
        printf "$at close s$i\n$at amend s$i s2-1 wool\n$at look s$i\n"; done
      printf '10:00 cancel s3 s2-1\n17:00 on s1\n'
    } | tmp/main run - --rank close --loss 50 --seed 2

The line says `add, cancel, cut can proceed; close, amend, look must wait (in doubt: s1)`, and the
cancel needs 8 of the 14 shops that it can reach. It should be answered `canceled` within minutes.
Rule 11 doesn't cover lost messages, but rule 9 does: rivals give way after forty overtakings, "until
it has got through". NOTES.md also says that an amend in doubt holds up no cancel, and README.md that
a request is served once its quorum can be reached. Without the `for` loop, the same seed and loss
give `canceled` in 2 seconds.

The program kept the cancel waiting until s1 was back, and **the order went on the list**:

    10:00:05  s3   cancel s2-1: waits, as the network is busy or losing messages
    17:02:18  s3   cancel s2-1: too late, it's on list 1 (waited 7h 2m)

Without `17:00 on s1`, the run ends with the cancel undone. Of the first eight seeds that leave the
amend in doubt, four (2, 4, 7 and 11) end as above, and the rest wait from 13 minutes to over an hour.
With 20 shops, seven of eight wait the seven hours. With 10 shops, seed 42 waits three hours. It also
happens with less loss: 20 shops, `--loss 40`, `09:00:02 off s1` and seed 8 give 7h 6m.

### Bug 2: a close that waits its turn, and then for a doubt, makes a run ten times slower

    { echo shops a b c d e f g h i j k l m n o p q r s t
      printf '07:00 add a silk\n07:30 off b\n'
      yes '08:00 add b 10 m of linen' | head -5000
      printf '08:30 close b\n09:00 amend a a-1 wool\n09:00:00.250 off a\n09:01 on b\n17:00 on a\n'
    } | tmp/main run - --rank close

This should take seconds. If the close is asked for at 09:30 instead, when its turn has already come,
it waits for the same doubt until 17:00, its list has the same 5,001 orders, and the run takes 7 s. As
it stands, the answer is right but took **68 s**. It differs from the first review's slow run in that
the close isn't in doubt. Only one small amend is.

### Bug 3: a small `--dark` gives as little as half of the darkness that was asked for

`--help` calls it "the percentage of the day that each shop has no power". Adding up the outages of
`simulate --shops 10 --requests 0 --dark N` over seeds 1 to 200 gives 0.52% for 1, 1.13% for 2, 3.7%
for 5 and 8.9% for 10. So an owner whose shops are seldom dark sees too few outages, and isn't told.
From 20 up, it's within about a point.

### For the owner to decide

The first review's five gaps stand, as the code hasn't changed. These two are new.

1. **An older amend can replace a newer one, and its cloth goes on the list.** With `shops a b c`,
   `09:00 add a linen`, `09:01 off c`, `09:02 amend a a-1 silk`, `09:50 amend b a-1 wool`, `10:00 on c`,
   `10:30 close c`, list 1 has silk for 147 seeds of 200, though wool was asked for 48 minutes later and
   was answered `amended`. Rule 13 allows it only if "a later amend" means later in the book, which
   neither NOTES.md nor README.md says. With the default ranking, one dark shop holds up every amend.
2. **A close can be completed while every line says that it must wait.** With `shops a b c`,
   `09:00 off b c` and `09:01 close a`, let b and c have power by turns, a second each, from 09:02. The
   close needs 3 shops and can never reach more than 2 at once, and yet it's answered at 09:02:04. All
   three did answer it, so the list is right. It matters only if "an unreachable quorum means waiting"
   is meant of shops that can be reached together.
