// What a run prints when a close or a cut waits its turn.
import server/scenarios
import ../main { printed, printout }
import ./tables { Row, one_shop, summary_table, three_shops, three_with_close_first, two_shops }

with scenarios

test "a close waits for the amends that were asked for before it" {
  input = """
    shops a
    08:00 add a 10 m of linen
    09:01 off a
    09:05 amend a a-1 12 m of linen
    09:10 amend a a-1 15 m of linen
    09:30 close a
    11:00 on a
    """

  run = printout("run -", input)
  expect run.plan == one_shop
  expect run.timeline == """
    08:00:00  a  add 10 m of linen: taken as a-1
    09:01:00     POWER OFF at a
                   0 of 1: everything must wait
    09:05:00  a  amend a-1 12 m of linen: waits, as the shop has no power
    09:10:00  a  amend a-1 15 m of linen: waits, as the shop has no power
    09:30:00  a  close: waits, as the shop has no power
    11:00:00     POWER ON at a
                   1 of 1 (a): everything can proceed
    11:00:00  a  amend a-1 12 m of linen: amended from 10 m of linen (waited 1h 55m)
    11:00:00  a  amend a-1 15 m of linen: amended from 12 m of linen (waited 1h 50m)
    11:00:00  a  close: list 1 has 1 order (waited 1h 30m)
                   a-1: 15 m of linen
    """

  expect run.summary == summary_table([
    Row { operation: :add, at_once: 1 },
    Row { operation: :close, for_power: 1, longest: "1h 30m" },
    Row { operation: :amend, for_power: 2, longest: "1h 55m" },
  ])
}

test "a close waits for orders from earlier lines of the same millisecond" {
  input = """
    shops a
    09:01 off a
    09:30 add a linen
    09:30 add a silk
    09:30 add a wool
    09:30 close a
    11:00 on a
    """

  run = printout("run -", input)
  expect run.plan == one_shop
  expect run.timeline == """
    09:01:00     POWER OFF at a
                   0 of 1: everything must wait
    09:30:00  a  add linen: waits, as the shop has no power
    09:30:00  a  add silk: waits, as the shop has no power
    09:30:00  a  add wool: waits, as the shop has no power
    09:30:00  a  close: waits, as the shop has no power
    11:00:00     POWER ON at a
                   1 of 1 (a): everything can proceed
    11:00:00  a  add linen: taken as a-1 (waited 1h 30m)
    11:00:00  a  add silk: taken as a-2 (waited 1h 30m)
    11:00:00  a  add wool: taken as a-3 (waited 1h 30m)
    11:00:00  a  close: list 1 has 3 orders (waited 1h 30m)
                   a-1: linen
                   a-2: silk
                   a-3: wool
    """

  expect run.summary == summary_table([
    Row { operation: :add, for_power: 3, longest: "1h 30m" },
    Row { operation: :close, for_power: 1, longest: "1h 30m" },
  ])
}

test "an order isn't held up by a close that waits its turn" {
  input = """
    shops a b c
    09:00 add a linen
    09:01 off c
    09:02 cancel a a-1
    09:03 close a
    09:04 add a silk
    09:05 amend a a-2 wool
    """

  run = printout("run -", input)
  expect run.plan == three_shops
  expect run.timeline == """
    09:00:00  a  add linen: taken as a-1
    09:01:00     POWER OFF at c
                   2 of 3 (a, b): add, cut can proceed; cancel, close, amend, look must wait
    09:02:00  a  cancel a-1: waits, as it needs 3 shops and can reach 2
    09:03:00  a  close: waits, as it needs 3 shops and can reach 2
    09:04:00  a  add silk: taken as a-2
    09:05:00  a  amend a-2 wool: waits, as it needs 3 shops and can reach 2
    09:15:00  a  cancel a-1: still waits, as it needs 3 shops and can reach 2
    09:15:00  a  close: still waits, as it needs 3 shops and can reach 2
    09:15:00  a  amend a-2 wool: still waits, as it needs 3 shops and can reach 2
    """

  expect run.summary == summary_table([
    Row { operation: :add, at_once: 2 },
    Row { operation: :cancel, undone: 1 },
    Row { operation: :close, undone: 1 },
    Row { operation: :amend, undone: 1 },
  ])
}

test "no request waits its turn behind one at another shop" {
  input = """
    shops a b c
    09:00 add a linen
    09:01 off a
    09:02 cancel a a-1
    09:03 close a
    09:04 close b
    09:05 cut c
    """

  run = printout("--rank close run -", input)
  expect run.plan == three_with_close_first
  expect run.timeline == """
    09:00:00  a  add linen: taken as a-1
    09:01:00     POWER OFF at a
                   2 of 3 (b, c): everything can proceed
    09:02:00  a  cancel a-1: waits, as the shop has no power
    09:03:00  a  close: waits, as the shop has no power
    09:04:00  b  close: list 1 has 1 order
                   a-1: linen
    09:05:00  c  cut: list 1 goes to the cutters
    09:25:00  a  cancel a-1: still waits, as the shop has no power
    09:25:00  a  close: still waits, as the shop has no power
    """

  expect run.summary == summary_table([
    Row { operation: :add, at_once: 1 },
    Row { operation: :cancel, undone: 1 },
    Row { operation: :close, at_once: 1, undone: 1 },
    Row { operation: :cut, at_once: 1 },
  ])
}

test "a cancel, a close and a cut that waited for power are served in turn" {
  input = """
    shops a
    08:00 add a linen
    08:01 add a silk
    09:01 off a
    09:05 cancel a a-1
    09:30 close a
    09:31 cut a
    11:00 on a
    """

  run = printout("run -", input)
  expect run.plan == one_shop
  expect run.timeline == """
    08:00:00  a  add linen: taken as a-1
    08:01:00  a  add silk: taken as a-2
    09:01:00     POWER OFF at a
                   0 of 1: everything must wait
    09:05:00  a  cancel a-1: waits, as the shop has no power
    09:30:00  a  close: waits, as the shop has no power
    09:31:00  a  cut: waits, as the shop has no power
    11:00:00     POWER ON at a
                   1 of 1 (a): everything can proceed
    11:00:00  a  cancel a-1: canceled (waited 1h 55m)
    11:00:00  a  close: list 1 has 1 order (waited 1h 30m)
                   a-2: silk
    11:00:00  a  cut: list 1 goes to the cutters (waited 1h 29m)
    """

  expect run.summary == summary_table([
    Row { operation: :add, at_once: 2 },
    Row { operation: :cancel, for_power: 1, longest: "1h 55m" },
    Row { operation: :close, for_power: 1, longest: "1h 30m" },
    Row { operation: :cut, for_power: 1, longest: "1h 29m" },
  ])
}

test "cuts wait for all the closes that were asked for before them" {
  input = """
    shops a
    08:00 add a linen
    09:01 off a
    09:10 close a
    09:20 close a
    09:30 cut a
    09:40 cut a
    11:00 on a
    """

  run = printout("run -", input)
  expect run.plan == one_shop
  expect run.timeline == """
    08:00:00  a  add linen: taken as a-1
    09:01:00     POWER OFF at a
                   0 of 1: everything must wait
    09:10:00  a  close: waits, as the shop has no power
    09:20:00  a  close: waits, as the shop has no power
    09:30:00  a  cut: waits, as the shop has no power
    09:40:00  a  cut: waits, as the shop has no power
    11:00:00     POWER ON at a
                   1 of 1 (a): everything can proceed
    11:00:00  a  close: list 1 has 1 order (waited 1h 50m)
                   a-1: linen
    11:00:00  a  close: list 2 has 0 orders (waited 1h 40m)
    11:00:00  a  cut: list 1 goes to the cutters (waited 1h 30m)
    11:00:00  a  cut: list 2 goes to the cutters (waited 1h 20m)
    """

  expect run.summary == summary_table([
    Row { operation: :add, at_once: 1 },
    Row { operation: :close, for_power: 2, longest: "1h 50m" },
    Row { operation: :cut, for_power: 2, longest: "1h 30m" },
  ])
}

test "a cut waits for its shop's earlier close, even with no outage" {
  input = """
    shops a b
    09:00 add b denim
    09:30 close a
    09:30 cut a
    """

  run = printout("run -", input)
  expect run.plan == two_shops
  expect run.timeline == """
    09:00:00  b  add denim: taken as b-1
    09:30:00  a  close: list 1 has 1 order
                   b-1: denim
    09:30:00  a  cut: list 1 goes to the cutters
    """

  expect run.summary == summary_table([
    Row { operation: :add, at_once: 1 },
    Row { operation: :close, at_once: 1 },
    Row { operation: :cut, at_once: 1 },
  ])
}

test "a cut goes first if the outage's line says that only it can proceed" {
  input = """
    shops a b c
    09:00 close b
    09:01 off c
    09:02 close a
    09:03 cut a
    """

  expect printed("run -", input).contains("""
    09:01:00     POWER OFF at c
                   2 of 3 (a, b): add, cut can proceed; cancel, close, amend, look must wait
    09:02:00  a  close: waits, as it needs 3 shops and can reach 2
    09:03:00  a  cut: list 1 goes to the cutters
    09:23:00  a  close: still waits, as it needs 3 shops and can reach 2
    """)
}

test "a close that a cut has gone ahead of holds up no later order" {
  input = """
    shops a b c
    08:59 add c tweed
    09:00 close b
    09:01 off c
    09:02 close a
    09:03 cut a
    09:04 add b wool
    """

  run = printout("run -", input)
  expect run.plan == three_shops
  expect run.timeline == """
    08:59:00  c  add tweed: taken as c-1
    09:00:00  b  close: list 1 has 1 order
                   c-1: tweed
    09:01:00     POWER OFF at c
                   2 of 3 (a, b): add, cut can proceed; cancel, close, amend, look must wait
    09:02:00  a  close: waits, as it needs 3 shops and can reach 2
    09:03:00  a  cut: list 1 goes to the cutters
    09:04:00  b  add wool: taken as b-1
    09:24:00  a  close: still waits, as it needs 3 shops and can reach 2
    """

  expect run.summary == summary_table([
    Row { operation: :add, at_once: 2 },
    Row { operation: :close, at_once: 1, undone: 1 },
    Row { operation: :cut, at_once: 1 },
  ])
}
