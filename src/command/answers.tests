// What a run prints for each kind of answer, and of wait.
import server/scenarios
import ../main { printed, printout }
import ./tables { Row, plan_table, summary_table, three_shops, three_with_close_first, two_shops }

with scenarios

test "run prints every kind of outcome, and says when nothing can proceed" {
  input = """
    shops a b c
    09:00 close a
    09:01 add b silk
    09:02 add a linen
    09:03 add a wool
    09:04 close c
    09:05 cancel c b-1
    09:06 cancel c b-2
    09:07 cut b
    09:08 off b c
    09:09 cut a
    09:10 off a
    10:14 cut c
    10:15 on a c
    """

  run = printout("run - --rank close", input)
  expect run.plan == three_with_close_first
  expect run.timeline == """
    09:00:00  a  close: list 1 has 0 orders
    09:01:00  b  add silk: taken as b-1
    09:02:00  a  add linen: taken as a-1
    09:03:00  a  add wool: taken as a-2
    09:04:00  c  close: list 2 has 3 orders
                   a-1: linen
                   a-2: wool
                   b-1: silk
    09:05:00  c  cancel b-1: too late, it's on list 2
    09:06:00  c  cancel b-2: no such order is in the book
    09:07:00  b  cut: list 1 goes to the cutters
    09:08:00     POWER OFF at b, c
                   1 of 3 (a): everything must wait
    09:09:00  a  cut: waits, as it needs 2 shops and can reach 1
    09:10:00     POWER OFF at a
                   0 of 3: everything must wait
    10:14:00  c  cut: waits, as the shop has no power
    10:15:00     POWER ON at a, c
                   2 of 3 (a, c): everything can proceed
    10:15:00  c  cut: list 2 goes to the cutters (waited 1m 0s)
    10:15:01  a  cut: no list is ready (waited 1h 6m)
    """

  expect run.summary == summary_table([
    Row { operation: :add, at_once: 3 },
    Row { operation: :cancel, at_once: 2 },
    Row { operation: :close, at_once: 2 },
    Row { operation: :cut, at_once: 1, for_power: 2, longest: "1h 6m" },
  ])
}

test "run says why each request waits" {
  input = """
    shops a b c
    09:00:00 add a linen
    09:00:00.150 off a
    09:00:01 close b
    09:00:02 cut a
    """

  output = printed("run - --rank close", input)
  expect output.contains("09:00:02  a  cut: waits, as the shop has no power\n")
  expect output.contains("close: still waits, as only a knows if its add was completed\n")
  expect printed("run - --loss 100", "shops a b\n09:00 cut a")
    .contains("09:00:05  a  cut: waits, as the network is busy or losing messages\n")
}

test "an order is amended and looked at, all the way to the cutters" {
  input = """
    shops a b c
    09:00 add b 30 m of denim
    09:01 add a 12 m of linen
    09:02 amend c a-1 15 m of linen
    09:03 amend b a-1 15 m of silk #2
    09:04 look a a-1
    09:05 look c
    09:06 close b
    09:07 amend a a-1 20 m of silk
    09:08 look c a-1
    09:09 add c tweed
    09:10 look b
    09:11 cut a
    09:12 look b a-1
    09:13 amend b b-1 wool
    """

  run = printout("run -", input)
  expect run.plan == three_shops
  expect run.timeline == """
    09:00:00  b  add 30 m of denim: taken as b-1
    09:01:00  a  add 12 m of linen: taken as a-1
    09:02:00  c  amend a-1 15 m of linen: amended from 12 m of linen
    09:03:00  b  amend a-1 15 m of silk #2: amended from 15 m of linen
    09:04:00  a  look a-1: open
                   a-1: 15 m of silk #2
    09:05:00  c  look: 2 open orders, 0 lists to cut
                   a-1: 15 m of silk #2
                   b-1: 30 m of denim
    09:06:00  b  close: list 1 has 2 orders
                   a-1: 15 m of silk #2
                   b-1: 30 m of denim
    09:07:00  a  amend a-1 20 m of silk: too late, it's on list 1
    09:08:00  c  look a-1: on list 1
                   a-1: 15 m of silk #2
    09:09:00  c  add tweed: taken as c-1
    09:10:00  b  look: 1 open order, 1 list to cut
                   c-1: tweed
    09:11:00  a  cut: list 1 goes to the cutters
    09:12:00  b  look a-1: cut with list 1
                   a-1: 15 m of silk #2
    09:13:00  b  amend b-1 wool: too late, it's on list 1
    """

  expect run.summary == summary_table([
    Row { operation: :add, at_once: 3 },
    Row { operation: :close, at_once: 1 },
    Row { operation: :cut, at_once: 1 },
    Row { operation: :amend, at_once: 4 },
    Row { operation: :look, at_once: 5 },
  ])
}

test "an amend that's asked for after another's answer replaces it" {
  input = """
    shops a b
    09:00 add a linen
    09:02 amend b a-1 silk
    09:02:01 amend a a-1 wool
    09:03 close b
    """

  run = printout("run -", input)
  expect run.plan == two_shops
  expect run.timeline == """
    09:00:00  a  add linen: taken as a-1
    09:02:00  b  amend a-1 silk: amended from linen
    09:02:01  a  amend a-1 wool: amended from silk
    09:03:00  b  close: list 1 has 1 order
                   a-1: wool
    """

  expect run.summary == summary_table([
    Row { operation: :add, at_once: 1 },
    Row { operation: :close, at_once: 1 },
    Row { operation: :amend, at_once: 2 },
  ])
}

test "an unknown or canceled order isn't amended" {
  input = """
    shops a b c
    09:00 look a a-1
    09:01 amend b a-1 wool
    09:02 add a silk
    09:03 amend c a-1 silk
    09:04 amend a a-1 velvet
    09:05 cancel b a-1
    09:06 amend c a-1 denim
    09:07 look c a-1
    09:08 look a
    09:09 close b
    """

  run = printout("--rank close run -", input)
  expect run.plan == three_with_close_first
  expect run.timeline == """
    09:00:00  a  look a-1: no such order is in the book
    09:01:00  b  amend a-1 wool: no such order is in the book
    09:02:00  a  add silk: taken as a-1
    09:03:00  c  amend a-1 silk: amended from silk
    09:04:00  a  amend a-1 velvet: amended from silk
    09:05:00  b  cancel a-1: canceled
    09:06:00  c  amend a-1 denim: too late, it's canceled
    09:07:00  c  look a-1: canceled
                   a-1: velvet
    09:08:00  a  look: 0 open orders, 0 lists to cut
    09:09:00  b  close: list 1 has 0 orders
    """

  expect run.summary == summary_table([
    Row { operation: :add, at_once: 1 },
    Row { operation: :cancel, at_once: 1 },
    Row { operation: :close, at_once: 1 },
    Row { operation: :amend, at_once: 4 },
    Row { operation: :look, at_once: 3 },
  ])
}

test "a lone shop can look, if that's ranked first" {
  input = """
    shops a b c
    09:00 add b silk
    09:01 amend c b-1 wool
    09:02 off b c
    09:03 look a b-1
    09:04 amend a b-1 denim
    09:05 look a
    09:06 look b
    """

  run = printout("--rank look run -", input)
  expect run.plan == plan_table(3, [(0, 3), (1, 3), (1, 3), (1, 3), (1, 3), (1, 0)])
  expect run.timeline == """
    09:00:00  b  add silk: taken as b-1
    09:01:00  c  amend b-1 wool: amended from silk
    09:02:00     POWER OFF at b, c
                   1 of 3 (a): look can proceed; add, cancel, close, cut, amend must wait
    09:03:00  a  look b-1: open
                   b-1: wool
    09:04:00  a  amend b-1 denim: waits, as it needs 3 shops and can reach 1
    09:05:00  a  look: 1 open order, 0 lists to cut
                   b-1: wool
    09:06:00  b  look: waits, as the shop has no power
    09:16:00  a  amend b-1 denim: still waits, as it needs 3 shops and can reach 1
    09:16:00  b  look: still waits, as the shop has no power
    """

  expect run.summary == summary_table([
    Row { operation: :add, at_once: 1 },
    Row { operation: :amend, at_once: 1, undone: 1 },
    Row { operation: :look, at_once: 2, undone: 1 },
  ])
}

test "an order can be canceled twice, and a list follows the order of the shops" {
  input = """
    shops quay mill
    09:00 add mill denim
    09:01 add quay linen
    09:02 add quay silk
    09:03 cancel mill quay-1
    09:04 cancel quay quay-1
    09:05 close mill
    09:06 cancel quay mill-1
    09:07 cancel mill quay-3
    """

  run = printout("run monday.txt", files: [("monday.txt", input.bytes)])
  expect run.plan == two_shops
  expect run.timeline == """
    09:00:00  mill  add denim: taken as mill-1
    09:01:00  quay  add linen: taken as quay-1
    09:02:00  quay  add silk: taken as quay-2
    09:03:00  mill  cancel quay-1: canceled
    09:04:00  quay  cancel quay-1: canceled
    09:05:00  mill  close: list 1 has 2 orders
                      quay-2: silk
                      mill-1: denim
    09:06:00  quay  cancel mill-1: too late, it's on list 1
    09:07:00  mill  cancel quay-3: no such order is in the book
    """

  expect run.summary == summary_table([
    Row { operation: :add, at_once: 3 },
    Row { operation: :cancel, at_once: 4 },
    Row { operation: :close, at_once: 1 },
  ])
}

test "when every message is lost, only an order is served" {
  input = """
    shops a b c
    09:00 add a linen
    09:01 cut b
    """

  run = printout("--loss 100 run -", input)
  expect run.plan == three_shops
  expect run.timeline == """
    09:00:00  a  add linen: taken as a-1
    09:01:05  b  cut: waits, as the network is busy or losing messages
    09:11:00  b  cut: still waits, as the network is busy or losing messages
    """

  expect run.summary
    == summary_table([Row { operation: :add, at_once: 1 }, Row { operation: :cut, undone: 1 }])
}

test "a shop that's cut off can't take an order that needs two copies" {
  input = """
    shops a b c
    09:00 split a
    09:01 add a linen
    09:02 add b silk
    09:03 close c
    """

  run = printout("--copies 2 run -", input)
  expect run.plan == plan_table(3, [(0, 2), (2, 2), (2, 2), (2, 2), (2, 2), (2, 0)])
  expect run.timeline == """
    09:00:00     LINKS DOWN between a and the rest
                   1 of 3 (a): everything must wait
                   2 of 3 (b, c): everything can proceed
    09:01:00  a  add linen: waits, as it needs 2 shops and can reach 1
    09:02:00  b  add silk: taken as b-1
    09:03:00  c  close: list 1 has 1 order
                   b-1: silk
    09:23:00  a  add linen: still waits, as it needs 2 shops and can reach 1
    """

  expect run.summary == summary_table([
    Row { operation: :add, at_once: 1, undone: 1 },
    Row { operation: :close, at_once: 1 },
  ])
}
