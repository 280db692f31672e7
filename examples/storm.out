operation  reads  writes   needs  must see
add            0       1  1 of 5  nothing
cancel         5       1  5 of 5  add, close
close          5       3  5 of 5  add, cancel, close, amend
cut            3       3  3 of 5  close, cut
amend          5       1  5 of 5  add, cancel, close, amend
look           5       0  5 of 5  add, cancel, close, cut, amend

09:00:00  north  add 12 m of linen: taken as north-1
09:01:00  mill   add 30 m of denim: taken as mill-1
09:02:00  quay   cancel mill-1: canceled
09:03:00         POWER OFF at mill, quay
                   3 of 5 (north, hill, east): add, cut can proceed; cancel, close, amend, look must wait
09:04:00  north  close: waits, as it needs 5 shops and can reach 3
09:05:00         LINKS DOWN between east and the rest
                   2 of 5 (north, hill): add can proceed; cancel, close, cut, amend, look must wait
                   1 of 5 (east): add can proceed; cancel, close, cut, amend, look must wait
09:06:00  east   add 8 m of tweed: taken as east-1
09:07:00  hill   cut: waits, as it needs 3 shops and can reach 2
09:08:00         LINKS UP
                   3 of 5 (north, hill, east): add, cut can proceed; cancel, close, amend, look must wait
09:08:00  hill   cut: no list is ready (waited 1m 0s)
09:10:00         POWER ON at mill, quay
                   5 of 5 (north, mill, quay, hill, east): everything can proceed
09:10:00  north  close: list 1 has 2 orders (waited 6m 0s)
                   north-1: 12 m of linen
                   east-1: 8 m of tweed
09:11:00  east   cancel north-1: too late, it's on list 1
09:12:00  hill   cut: list 1 goes to the cutters

operation  asked  at once  waited for power  for others  undone  longest wait
add            3        3                 0           0       0             -
cancel         2        2                 0           0       0             -
close          1        0                 0           1       0         6m 0s
cut            2        1                 0           1       0         1m 0s
amend          0        0                 0           0       0             -
look           0        0                 0           0       0             -
