// What a run prints when an entry is in doubt.
import server/scenarios
import ../main { printed, printout }
import ./tables { Row, summary_table, three_with_close_first }

with scenarios

test "an outage's line says what a doubt holds up" {
  input = """
    shops a b c
    09:00 add a silk
    09:00:00.150 off a
    09:01 close b
    09:05 on a
    """

  run = printout("--rank close run -", input)
  expect run.plan == three_with_close_first
  expect run.timeline == """
    09:00:00     POWER OFF at a
                   2 of 3 (b, c): add, cut can proceed; cancel, close, amend, look must wait (in doubt: a)
    09:00:05  a  add silk: waits, as the shop has no power
    09:01:05  b  close: waits, as only a knows if its add was completed
    09:05:00     POWER ON at a
                   3 of 3 (a, b, c): everything can proceed
    09:05:00  a  add silk: taken as a-1 (waited 5m 0s)
    09:05:00  b  close: list 1 has 1 order (waited 4m 0s)
                   a-1: silk
    """

  expect run.summary == summary_table([
    Row { operation: :add, for_power: 1, longest: "5m 0s" },
    Row { operation: :close, for_others: 1, longest: "4m 0s" },
  ])
}

test "each later outage's line names a doubt, while the group has enough shops" {
  input = """
    shops a b c
    09:00 add a silk
    09:00:00.150 split a
    09:01 close b
    09:02 cut c
    09:03 off c
    09:04 on c
    09:05 join
    """

  run = printout("--rank close run -", input)
  expect run.plan == three_with_close_first
  expect run.timeline == """
    09:00:00     LINKS DOWN between a and the rest
                   1 of 3 (a): everything must wait
                   2 of 3 (b, c): add, cut can proceed; cancel, close, amend, look must wait (in doubt: a)
    09:00:05  a  add silk: waits, as it needs 2 shops and can reach 1
    09:01:05  b  close: waits, as only a knows if its add was completed
    09:02:00  c  cut: no list is ready
    09:03:00     POWER OFF at c
                   1 of 3 (a): everything must wait
                   1 of 3 (b): everything must wait
    09:04:00     POWER ON at c
                   1 of 3 (a): everything must wait
                   2 of 3 (b, c): add, cut can proceed; cancel, close, amend, look must wait (in doubt: a)
    09:05:00     LINKS UP
                   3 of 3 (a, b, c): everything can proceed
    09:05:00  a  add silk: taken as a-1 (waited 5m 0s)
    09:05:00  b  close: list 1 has 1 order (waited 4m 0s)
                   a-1: silk
    """

  expect run.summary == summary_table([
    Row { operation: :add, for_others: 1, longest: "5m 0s" },
    Row { operation: :close, for_others: 1, longest: "4m 0s" },
    Row { operation: :cut, at_once: 1 },
  ])
}

test "an outage's line leaves out a doubt whose verdict is on its way" {
  input = """
    shops a b c
    09:00 add a silk
    09:00:00.180 off a
    09:01 close b
    """

  run = printout("--rank close run -", input)
  expect run.plan == three_with_close_first
  expect run.timeline == """
    09:00:00  a  add silk: taken as a-1
    09:00:00     POWER OFF at a
                   2 of 3 (b, c): everything can proceed
    09:01:00  b  close: list 1 has 1 order
                   a-1: silk
    """

  expect run.summary
    == summary_table([Row { operation: :add, at_once: 1 }, Row { operation: :close, at_once: 1 }])
}

test "an outage's line names a doubt whose entry is still on its way from a dark shop" {
  input = "shops a b c\n09:00 add a silk\n09:00:00.100 off a\n09:01 close b"
  output = printed("--rank close run -", input)
  expect output.contains("close: still waits, as only a knows if its add was completed\n")
  expect output.contains(
    "(b, c): add, cut can proceed; cancel, close, amend, look must wait (in doubt: a)\n"
  )
}

test "an amend in doubt holds up closes, amends and looks" {
  input = """
    shops a b c
    09:00 add a silk
    09:01 amend a a-1 wool
    09:01:00.140 off a
    09:02 look b a-1
    09:03 add c tweed
    09:04 close c
    """

  run = printout("--rank close run -", input)
  expect run.plan == three_with_close_first
  expect run.timeline == """
    09:00:00  a  add silk: taken as a-1
    09:01:00     POWER OFF at a
                   2 of 3 (b, c): add, cancel, cut can proceed; close, amend, look must wait (in doubt: a)
    09:01:05  a  amend a-1 wool: waits, as the shop has no power
    09:02:05  b  look a-1: waits, as only a knows if its amend was completed
    09:03:00  c  add tweed: taken as c-1
    09:04:05  c  close: waits, as only a knows if its amend was completed
    09:14:00  a  amend a-1 wool: still waits, as the shop has no power
    09:14:00  b  look a-1: still waits, as only a knows if its amend was completed
    09:14:00  c  close: still waits, as only a knows if its amend was completed
    """

  expect run.summary == summary_table([
    Row { operation: :add, at_once: 2 },
    Row { operation: :close, undone: 1 },
    Row { operation: :amend, undone: 1 },
    Row { operation: :look, undone: 1 },
  ])
}
