// What the summary counts.
import server/scenarios
import ../main { printed }
import ./tables { Row, summary_table }

with scenarios

test "the summary tells a dark shop from a missing quorum" {
  input = """
    shops a b c
    09:00:00 off b c
    09:00:00 add a linen
    09:00:00 add b wool
    09:00:00 cut a
    09:00:00 close a
    09:00:30 on b
    """

  expect printed("run - --summary", input) == summary_table([
    Row { operation: :add, at_once: 1, for_power: 1, longest: "30s" },
    Row { operation: :close, undone: 1 },
    Row { operation: :cut, for_others: 1, longest: "30s" },
  ])
}

test "the summary counts the waits of amends and looks" {
  input = """
    shops a b c
    08:00 add a linen
    08:30 off c
    09:00 amend a a-1 silk
    09:30 look c a-1
    09:40 look b
    11:00:20 on c
    """

  expect printed("--summary run -", input) == summary_table([
    Row { operation: :add, at_once: 1 },
    Row { operation: :amend, for_others: 1, longest: "2h 0m" },
    Row { operation: :look, for_power: 1, for_others: 1, longest: "1h 30m" },
  ])
}

test "a minute in the dark doesn't hide eight hours of waiting for others" {
  input = """
    shops a b c
    09:00 off a b
    09:01 close a
    09:01 add a linen
    09:02 on a
    17:00 on b
    """

  expect printed("--summary run -", input) == summary_table([
    Row { operation: :add, for_power: 1, longest: "1m 0s" },
    Row { operation: :close, for_others: 1, longest: "7h 59m" },
  ])
}

test "a wait that began for others counts under power if that took most of it" {
  input = """
    shops a b c
    09:00 off b
    09:01 close a
    09:02 off a
    09:03 on b
    17:00 on a
    """

  expect printed("--summary run -", input)
    == summary_table([Row { operation: :close, for_power: 1, longest: "7h 59m" }])
}

test "all of a shop's power cuts during a wait are added up" {
  input = """
    shops a b c
    08:00 add a linen
    08:30 off b c
    09:00 close a
    09:00 cancel c a-9
    09:20 off a
    09:30 on c
    10:00 on a
    10:20 off a
    11:00 on a
    11:20 on b
    """

  expect printed("--summary run -", input) == summary_table([
    Row { operation: :add, at_once: 1 },
    Row { operation: :cancel, for_others: 1, longest: "2h 20m" },
    Row { operation: :close, for_power: 1, longest: "2h 20m" },
  ])
}

test "a tie between the dark time and the rest counts under power" {
  input = "shops a\n09:00 off a\n09:00 add a linen\n09:00 on a"
  expect printed("--summary run -", input)
    .contains("add            1        0                 1           0       0           0ms\n")
}
