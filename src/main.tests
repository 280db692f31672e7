// These tests run the real main on a simulated machine.
import server/scenarios { CommandResult, run_command }
import ./tables { Row, plan_table, summary_table }

with scenarios

// Runs the command on a machine whose disk has just these files.
fn orderbook(arguments: Str, input: Str = "", files: [(Str, [u8])] = []) -> CommandResult {
  var ended = CommandResult {}
  scenarios.run(main, autostart: false, files: files, () => {
    ended = run_command(arguments, input: input)
  })

  ended
}

// What a command prints, which has to succeed without complaint.
fn printed(arguments: Str, input: Str = "") -> Text {
  ended = orderbook(arguments, input)
  expect ended.exit_code == 0 and ended.stderr.is_empty()
  ended.stdout
}

// All that a run prints, cut at its two blank lines.
data Printout { plan: Text, timeline: Text, summary: Text }

fn printout(arguments: Str, input: Str = "") -> Printout {
  output = printed(arguments, input)
  [plan, timeline, summary] = output.split_text("\n\n").list() else panic("a part is missing")
  Printout { plan: "{plan}\n", timeline, summary }
}

fn refused(message: Str) -> CommandResult {
  CommandResult { exit_code: 2, stderr: "orderbook: {message}\n" }
}

// The plans that most of these runs print. The first three are for the default ranking.
const one_shop = plan_table(1, [(0, 1), (1, 1), (1, 1), (1, 1), (1, 1), (1, 0)])
const two_shops = plan_table(2, [(0, 1), (2, 1), (2, 1), (2, 1), (2, 1), (2, 0)])
const three_shops = plan_table(3, [(0, 1), (3, 1), (3, 2), (2, 2), (3, 1), (3, 0)])
const three_with_close_first = plan_table(3, [(0, 2), (2, 2), (2, 2), (2, 2), (2, 2), (2, 0)])

test "plan prints the sizes" {
  expect printed("plan --copies 2")
    == plan_table(5, [(0, 2), (4, 2), (4, 3), (3, 3), (4, 2), (4, 0)])
}

test "options that make no sense are refused" {
  expect orderbook("plan --rank add,add") == refused("--rank names an operation twice")
  expect orderbook("plan --rank sew")
    == refused("--rank takes add, cancel, close, cut, amend and look, with commas between")
  expect orderbook("plan --copies 6") == refused("--copies is more than the number of shops")
  expect orderbook("plan --shops 0").exit_code == 2
}

const storm: [u8] = embed "../examples/storm.txt"
const storm_output: [u8] = embed "../examples/storm.out"

test "run tells the story of a scenario" {
  expect orderbook("run storm.txt", files: [("storm.txt", storm)])
    == CommandResult { stdout: storm_output.utf8_lossy() }
}

test "run says why each request waits" {
  input = """
    shops a b c
    09:00:00 add a linen
    09:00:00.150 off a
    09:00:01 close b
    09:00:02 cut a
    """

  output = printed("run - --rank close", input)
  expect output.contains("09:00:02  a  cut: waits, as the shop has no power\n")
  expect output.contains("close: still waits, as only a knows if its add was completed\n")
  expect printed("run - --loss 100", "shops a b\n09:00 cut a")
    .contains("09:00:05  a  cut: waits, as the network is busy or losing messages\n")
}

test "run prints every kind of outcome, and says when nothing can proceed" {
  input = """
    shops a b c
    09:00 close a
    09:01 add b silk
    09:02 add a linen
    09:03 add a wool
    09:04 close c
    09:05 cancel c b-1
    09:06 cancel c b-2
    09:07 cut b
    09:08 off b c
    09:09 cut a
    09:10 off a
    10:14 cut c
    10:15 on a c
    """

  run = printout("run - --rank close", input)
  expect run.plan == three_with_close_first
  expect run.timeline == """
    09:00:00  a  close: list 1 has 0 orders
    09:01:00  b  add silk: taken as b-1
    09:02:00  a  add linen: taken as a-1
    09:03:00  a  add wool: taken as a-2
    09:04:00  c  close: list 2 has 3 orders
                   a-1: linen
                   a-2: wool
                   b-1: silk
    09:05:00  c  cancel b-1: too late, it's on list 2
    09:06:00  c  cancel b-2: no such order is in the book
    09:07:00  b  cut: list 1 goes to the cutters
    09:08:00     POWER OFF at b, c
                   1 of 3 (a): everything must wait
    09:09:00  a  cut: waits, as it needs 2 shops and can reach 1
    09:10:00     POWER OFF at a
                   0 of 3: everything must wait
    10:14:00  c  cut: waits, as the shop has no power
    10:15:00     POWER ON at a, c
                   2 of 3 (a, c): everything can proceed
    10:15:00  c  cut: list 2 goes to the cutters (waited 1m 0s)
    10:15:01  a  cut: no list is ready (waited 1h 6m)
    """

  expect run.summary == summary_table([
    Row { operation: :add, at_once: 3 },
    Row { operation: :cancel, at_once: 2 },
    Row { operation: :close, at_once: 2 },
    Row { operation: :cut, at_once: 1, for_power: 2, longest: "1h 6m" },
  ])
}

test "the options reach the run" {
  input = "shops a b\n09:00 off b\n09:01 add a linen"
  expect printed("run -", input).contains("taken as a-1")
  expect printed("run - --copies 2", input)
    .contains("add linen: still waits, as it needs 2 shops and can reach 1")

  lossy = "shops a b\n" + "09:00 cut a\n".repeat(9)
  expect orderbook("run - --loss 50", lossy) != orderbook("run - --loss 50 --seed 2", lossy)

  expect printed("simulate").contains("POWER OFF")
  expect not printed("simulate --dark 0").contains("POWER OFF")
}

test "a bad scenario is refused before anything is played" {
  expect orderbook("run -", "shops a\n09:00 cut a\n09:01 cut b")
    == refused("line 3: no shop is named b")
  expect orderbook("run missing") == refused("\"missing\": no such file or folder")
  expect orderbook("run latin1", files: [("latin1", [u8(0xe9)])])
    == refused("the scenario isn't UTF-8")
}

// The runs share a machine, so each would get another time and other random numbers from it.
test "simulate gives the same day for the same seed" {
  day = "simulate --shops 3 --dark 1 --requests 9"
  scenarios.run(main, autostart: false, () => {
    first = run_command(day)
    expect first.exit_code == 0 and first.stdout.contains("taken as shop")
    expect run_command(day) == first
    expect run_command("{day} --seed 2") != first
  })
}

test "a day that's all dark has one power cut at each shop" {
  run = printout("simulate --shops 2 --requests 0 --dark 100")
  expect run.plan == two_shops
  expect run.timeline == """
    08:00:00    POWER OFF at shop1
                  1 of 2 (shop2): add can proceed; cancel, close, cut, amend, look must wait
    08:00:00    POWER OFF at shop2
                  0 of 2: everything must wait
    18:00:00    POWER ON at shop1
                  1 of 2 (shop1): add can proceed; cancel, close, cut, amend, look must wait
    18:00:00    POWER ON at shop2
                  2 of 2 (shop1, shop2): everything can proceed
    """

  expect run.summary == summary_table([])

  taken = printed("simulate --shops 2 --requests 6 --dark 100")
    .lines()
    .filter_map(line => if line.contains("taken as") { "{line[..5]}" } else { none })
  expect not taken.is_empty() and taken.all(time => time == "18:00")
}

test "a day that's never dark has none" {
  expect printed("simulate --shops 2 --requests 0 --dark 0") == "{two_shops}\n\n{summary_table([])}"
}

test "the summary tells a dark shop from a missing quorum" {
  input = """
    shops a b c
    09:00:00 off b c
    09:00:00 add a linen
    09:00:00 add b wool
    09:00:00 cut a
    09:00:00 close a
    09:00:30 on b
    """

  expect printed("run - --summary", input) == summary_table([
    Row { operation: :add, at_once: 1, for_power: 1, longest: "30s" },
    Row { operation: :close, undone: 1 },
    Row { operation: :cut, for_others: 1, longest: "30s" },
  ])
}

test "an outage's line says what a doubt holds up" {
  input = """
    shops a b c
    09:00 add a silk
    09:00:00.150 off a
    09:01 close b
    09:05 on a
    """

  run = printout("--rank close run -", input)
  expect run.plan == three_with_close_first
  expect run.timeline == """
    09:00:00     POWER OFF at a
                   2 of 3 (b, c): add, cut can proceed; cancel, close, amend, look must wait (in doubt: a)
    09:00:05  a  add silk: waits, as the shop has no power
    09:01:05  b  close: waits, as only a knows if its add was completed
    09:05:00     POWER ON at a
                   3 of 3 (a, b, c): everything can proceed
    09:05:00  a  add silk: taken as a-1 (waited 5m 0s)
    09:05:00  b  close: list 1 has 1 order (waited 4m 0s)
                   a-1: silk
    """

  expect run.summary == summary_table([
    Row { operation: :add, for_power: 1, longest: "5m 0s" },
    Row { operation: :close, for_others: 1, longest: "4m 0s" },
  ])
}

test "each later line says so too, while the group has enough shops" {
  input = """
    shops a b c
    09:00 add a silk
    09:00:00.150 split a
    09:01 close b
    09:02 cut c
    09:03 off c
    09:04 on c
    09:05 join
    """

  run = printout("--rank close run -", input)
  expect run.plan == three_with_close_first
  expect run.timeline == """
    09:00:00     LINKS DOWN between a and the rest
                   1 of 3 (a): everything must wait
                   2 of 3 (b, c): add, cut can proceed; cancel, close, amend, look must wait (in doubt: a)
    09:00:05  a  add silk: waits, as it needs 2 shops and can reach 1
    09:01:05  b  close: waits, as only a knows if its add was completed
    09:02:00  c  cut: no list is ready
    09:03:00     POWER OFF at c
                   1 of 3 (a): everything must wait
                   1 of 3 (b): everything must wait
    09:04:00     POWER ON at c
                   1 of 3 (a): everything must wait
                   2 of 3 (b, c): add, cut can proceed; cancel, close, amend, look must wait (in doubt: a)
    09:05:00     LINKS UP
                   3 of 3 (a, b, c): everything can proceed
    09:05:00  a  add silk: taken as a-1 (waited 5m 0s)
    09:05:00  b  close: list 1 has 1 order (waited 4m 0s)
                   a-1: silk
    """

  expect run.summary == summary_table([
    Row { operation: :add, for_others: 1, longest: "5m 0s" },
    Row { operation: :close, for_others: 1, longest: "4m 0s" },
    Row { operation: :cut, at_once: 1 },
  ])
}

test "a doubt isn't counted if its verdict is on its way" {
  input = """
    shops a b c
    09:00 add a silk
    09:00:00.180 off a
    09:01 close b
    """

  run = printout("--rank close run -", input)
  expect run.plan == three_with_close_first
  expect run.timeline == """
    09:00:00  a  add silk: taken as a-1
    09:00:00     POWER OFF at a
                   2 of 3 (b, c): everything can proceed
    09:01:00  b  close: list 1 has 1 order
                   a-1: silk
    """

  expect run.summary
    == summary_table([Row { operation: :add, at_once: 1 }, Row { operation: :close, at_once: 1 }])
}

test "a doubt is counted if its entry is still on its way from a dark shop" {
  input = "shops a b c\n09:00 add a silk\n09:00:00.100 off a\n09:01 close b"
  output = printed("--rank close run -", input)
  expect output.contains("close: still waits, as only a knows if its add was completed\n")
  expect output.contains(
    "(b, c): add, cut can proceed; cancel, close, amend, look must wait (in doubt: a)\n"
  )
}

test "a minute in the dark doesn't hide eight hours of waiting for others" {
  input = """
    shops a b c
    09:00 off a b
    09:01 close a
    09:01 add a linen
    09:02 on a
    17:00 on b
    """

  expect printed("--summary run -", input) == summary_table([
    Row { operation: :add, for_power: 1, longest: "1m 0s" },
    Row { operation: :close, for_others: 1, longest: "7h 59m" },
  ])
}

test "a wait that began for others counts under power if that took most of it" {
  input = """
    shops a b c
    09:00 off b
    09:01 close a
    09:02 off a
    09:03 on b
    17:00 on a
    """

  expect printed("--summary run -", input)
    == summary_table([Row { operation: :close, for_power: 1, longest: "7h 59m" }])
}

test "all of a shop's power cuts during a wait are added up" {
  input = """
    shops a b c
    08:00 add a linen
    08:30 off b c
    09:00 close a
    09:00 cancel c a-9
    09:20 off a
    09:30 on c
    10:00 on a
    10:20 off a
    11:00 on a
    11:20 on b
    """

  expect printed("--summary run -", input) == summary_table([
    Row { operation: :add, at_once: 1 },
    Row { operation: :cancel, for_others: 1, longest: "2h 20m" },
    Row { operation: :close, for_power: 1, longest: "2h 20m" },
  ])
}

test "a tie between the dark time and the rest counts under power" {
  input = "shops a\n09:00 off a\n09:00 add a linen\n09:00 on a"
  expect printed("--summary run -", input)
    .contains("add            1        0                 1           0       0           0ms\n")
}

test "a comment on the shops line is refused" {
  expect orderbook("run -", "# Monday\nshops a b # two shops\n09:00 add a linen\n")
    == refused("line 2: a shop's name can't begin with #, and a comment needs a line of its own")
}

test "a # inside a name, or anywhere in a cloth, is an ordinary character" {
  input = """
    shops a no#2
      # An indented comment.
    09:00 add no#2 linen #4 blue # rush
    09:01 close a
    """

  run = printout("run -", input)
  expect run.plan == two_shops
  expect run.timeline == """
    09:00:00  no#2  add linen #4 blue # rush: taken as no#2-1
    09:01:00  a     close: list 1 has 1 order
                      no#2-1: linen #4 blue # rush
    """

  expect run.summary
    == summary_table([Row { operation: :add, at_once: 1 }, Row { operation: :close, at_once: 1 }])
}

test "amend and look are ranked like the others, but a look writes nowhere" {
  expect printed("plan --shops 5 --rank look --copies 2")
    == plan_table(5, [(0, 5), (1, 5), (1, 5), (1, 5), (1, 5), (1, 0)])

  expect printed("plan --shops 4 --rank amend,look")
    == plan_table(4, [(0, 3), (2, 3), (2, 3), (2, 3), (2, 3), (2, 0)])
}

test "an order is amended and looked at, all the way to the cutters" {
  input = """
    shops a b c
    09:00 add b 30 m of denim
    09:01 add a 12 m of linen
    09:02 amend c a-1 15 m of linen
    09:03 amend b a-1 15 m of silk #2
    09:04 look a a-1
    09:05 look c
    09:06 close b
    09:07 amend a a-1 20 m of silk
    09:08 look c a-1
    09:09 add c tweed
    09:10 look b
    09:11 cut a
    09:12 look b a-1
    09:13 amend b b-1 wool
    """

  run = printout("run -", input)
  expect run.plan == three_shops
  expect run.timeline == """
    09:00:00  b  add 30 m of denim: taken as b-1
    09:01:00  a  add 12 m of linen: taken as a-1
    09:02:00  c  amend a-1 15 m of linen: amended from 12 m of linen
    09:03:00  b  amend a-1 15 m of silk #2: amended from 15 m of linen
    09:04:00  a  look a-1: open
                   a-1: 15 m of silk #2
    09:05:00  c  look: 2 open orders, 0 lists to cut
                   a-1: 15 m of silk #2
                   b-1: 30 m of denim
    09:06:00  b  close: list 1 has 2 orders
                   a-1: 15 m of silk #2
                   b-1: 30 m of denim
    09:07:00  a  amend a-1 20 m of silk: too late, it's on list 1
    09:08:00  c  look a-1: on list 1
                   a-1: 15 m of silk #2
    09:09:00  c  add tweed: taken as c-1
    09:10:00  b  look: 1 open order, 1 list to cut
                   c-1: tweed
    09:11:00  a  cut: list 1 goes to the cutters
    09:12:00  b  look a-1: cut with list 1
                   a-1: 15 m of silk #2
    09:13:00  b  amend b-1 wool: too late, it's on list 1
    """

  expect run.summary == summary_table([
    Row { operation: :add, at_once: 3 },
    Row { operation: :close, at_once: 1 },
    Row { operation: :cut, at_once: 1 },
    Row { operation: :amend, at_once: 4 },
    Row { operation: :look, at_once: 5 },
  ])
}

test "an amend that's asked for after another's answer replaces it" {
  input = """
    shops a b
    09:00 add a linen
    09:02 amend b a-1 silk
    09:02:01 amend a a-1 wool
    09:03 close b
    """

  run = printout("run -", input)
  expect run.plan == two_shops
  expect run.timeline == """
    09:00:00  a  add linen: taken as a-1
    09:02:00  b  amend a-1 silk: amended from linen
    09:02:01  a  amend a-1 wool: amended from silk
    09:03:00  b  close: list 1 has 1 order
                   a-1: wool
    """

  expect run.summary == summary_table([
    Row { operation: :add, at_once: 1 },
    Row { operation: :close, at_once: 1 },
    Row { operation: :amend, at_once: 2 },
  ])
}

test "an unknown or canceled order isn't amended" {
  input = """
    shops a b c
    09:00 look a a-1
    09:01 amend b a-1 wool
    09:02 add a silk
    09:03 amend c a-1 silk
    09:04 amend a a-1 velvet
    09:05 cancel b a-1
    09:06 amend c a-1 denim
    09:07 look c a-1
    09:08 look a
    09:09 close b
    """

  run = printout("--rank close run -", input)
  expect run.plan == three_with_close_first
  expect run.timeline == """
    09:00:00  a  look a-1: no such order is in the book
    09:01:00  b  amend a-1 wool: no such order is in the book
    09:02:00  a  add silk: taken as a-1
    09:03:00  c  amend a-1 silk: amended from silk
    09:04:00  a  amend a-1 velvet: amended from silk
    09:05:00  b  cancel a-1: canceled
    09:06:00  c  amend a-1 denim: too late, it's canceled
    09:07:00  c  look a-1: canceled
                   a-1: velvet
    09:08:00  a  look: 0 open orders, 0 lists to cut
    09:09:00  b  close: list 1 has 0 orders
    """

  expect run.summary == summary_table([
    Row { operation: :add, at_once: 1 },
    Row { operation: :cancel, at_once: 1 },
    Row { operation: :close, at_once: 1 },
    Row { operation: :amend, at_once: 4 },
    Row { operation: :look, at_once: 3 },
  ])
}

test "a lone shop can look, if that's ranked first" {
  input = """
    shops a b c
    09:00 add b silk
    09:01 amend c b-1 wool
    09:02 off b c
    09:03 look a b-1
    09:04 amend a b-1 denim
    09:05 look a
    09:06 look b
    """

  run = printout("--rank look run -", input)
  expect run.plan == plan_table(3, [(0, 3), (1, 3), (1, 3), (1, 3), (1, 3), (1, 0)])
  expect run.timeline == """
    09:00:00  b  add silk: taken as b-1
    09:01:00  c  amend b-1 wool: amended from silk
    09:02:00     POWER OFF at b, c
                   1 of 3 (a): look can proceed; add, cancel, close, cut, amend must wait
    09:03:00  a  look b-1: open
                   b-1: wool
    09:04:00  a  amend b-1 denim: waits, as it needs 3 shops and can reach 1
    09:05:00  a  look: 1 open order, 0 lists to cut
                   b-1: wool
    09:06:00  b  look: waits, as the shop has no power
    09:16:00  a  amend b-1 denim: still waits, as it needs 3 shops and can reach 1
    09:16:00  b  look: still waits, as the shop has no power
    """

  expect run.summary == summary_table([
    Row { operation: :add, at_once: 1 },
    Row { operation: :amend, at_once: 1, undone: 1 },
    Row { operation: :look, at_once: 2, undone: 1 },
  ])
}

test "an amend in doubt holds up closes, amends and looks" {
  input = """
    shops a b c
    09:00 add a silk
    09:01 amend a a-1 wool
    09:01:00.140 off a
    09:02 look b a-1
    09:03 add c tweed
    09:04 close c
    """

  run = printout("--rank close run -", input)
  expect run.plan == three_with_close_first
  expect run.timeline == """
    09:00:00  a  add silk: taken as a-1
    09:01:00     POWER OFF at a
                   2 of 3 (b, c): add, cancel, cut can proceed; close, amend, look must wait (in doubt: a)
    09:01:05  a  amend a-1 wool: waits, as the shop has no power
    09:02:05  b  look a-1: waits, as only a knows if its amend was completed
    09:03:00  c  add tweed: taken as c-1
    09:04:05  c  close: waits, as only a knows if its amend was completed
    09:14:00  a  amend a-1 wool: still waits, as the shop has no power
    09:14:00  b  look a-1: still waits, as only a knows if its amend was completed
    09:14:00  c  close: still waits, as only a knows if its amend was completed
    """

  expect run.summary == summary_table([
    Row { operation: :add, at_once: 2 },
    Row { operation: :close, undone: 1 },
    Row { operation: :amend, undone: 1 },
    Row { operation: :look, undone: 1 },
  ])
}

test "the summary counts the waits of amends and looks" {
  input = """
    shops a b c
    08:00 add a linen
    08:30 off c
    09:00 amend a a-1 silk
    09:30 look c a-1
    09:40 look b
    11:00:20 on c
    """

  expect printed("--summary run -", input) == summary_table([
    Row { operation: :add, at_once: 1 },
    Row { operation: :amend, for_others: 1, longest: "2h 0m" },
    Row { operation: :look, for_power: 1, for_others: 1, longest: "1h 30m" },
  ])
}

test "an amend with no cloth, or a look with more than a ticket, is refused" {
  step = each("amend b a-1", "look b a-1 linen")
  expect orderbook("run -", "shops a b\n09:00 add a linen\n09:01 {step}\n") == refused(
    "line 3: expected add SHOP CLOTH, cancel SHOP TICKET, close SHOP, cut SHOP, "
      + "amend SHOP TICKET CLOTH, look SHOP TICKET, look SHOP, off SHOPS, on SHOPS, "
      + "split SHOPS or join"
  )
}

test "a close waits for the amends that were asked for before it" {
  input = """
    shops a
    08:00 add a 10 m of linen
    09:01 off a
    09:05 amend a a-1 12 m of linen
    09:10 amend a a-1 15 m of linen
    09:30 close a
    11:00 on a
    """

  run = printout("run -", input)
  expect run.plan == one_shop
  expect run.timeline == """
    08:00:00  a  add 10 m of linen: taken as a-1
    09:01:00     POWER OFF at a
                   0 of 1: everything must wait
    09:05:00  a  amend a-1 12 m of linen: waits, as the shop has no power
    09:10:00  a  amend a-1 15 m of linen: waits, as the shop has no power
    09:30:00  a  close: waits, as the shop has no power
    11:00:00     POWER ON at a
                   1 of 1 (a): everything can proceed
    11:00:00  a  amend a-1 12 m of linen: amended from 10 m of linen (waited 1h 55m)
    11:00:00  a  amend a-1 15 m of linen: amended from 12 m of linen (waited 1h 50m)
    11:00:00  a  close: list 1 has 1 order (waited 1h 30m)
                   a-1: 15 m of linen
    """

  expect run.summary == summary_table([
    Row { operation: :add, at_once: 1 },
    Row { operation: :close, for_power: 1, longest: "1h 30m" },
    Row { operation: :amend, for_power: 2, longest: "1h 55m" },
  ])
}

test "a close waits for orders from earlier lines of the same millisecond" {
  input = """
    shops a
    09:01 off a
    09:30 add a linen
    09:30 add a silk
    09:30 add a wool
    09:30 close a
    11:00 on a
    """

  run = printout("run -", input)
  expect run.plan == one_shop
  expect run.timeline == """
    09:01:00     POWER OFF at a
                   0 of 1: everything must wait
    09:30:00  a  add linen: waits, as the shop has no power
    09:30:00  a  add silk: waits, as the shop has no power
    09:30:00  a  add wool: waits, as the shop has no power
    09:30:00  a  close: waits, as the shop has no power
    11:00:00     POWER ON at a
                   1 of 1 (a): everything can proceed
    11:00:00  a  add linen: taken as a-1 (waited 1h 30m)
    11:00:00  a  add silk: taken as a-2 (waited 1h 30m)
    11:00:00  a  add wool: taken as a-3 (waited 1h 30m)
    11:00:00  a  close: list 1 has 3 orders (waited 1h 30m)
                   a-1: linen
                   a-2: silk
                   a-3: wool
    """

  expect run.summary == summary_table([
    Row { operation: :add, for_power: 3, longest: "1h 30m" },
    Row { operation: :close, for_power: 1, longest: "1h 30m" },
  ])
}

test "no request waits its turn behind one at another shop" {
  input = """
    shops a b c
    09:00 add a linen
    09:01 off a
    09:02 cancel a a-1
    09:03 close a
    09:04 close b
    09:05 cut c
    """

  run = printout("--rank close run -", input)
  expect run.plan == three_with_close_first
  expect run.timeline == """
    09:00:00  a  add linen: taken as a-1
    09:01:00     POWER OFF at a
                   2 of 3 (b, c): everything can proceed
    09:02:00  a  cancel a-1: waits, as the shop has no power
    09:03:00  a  close: waits, as the shop has no power
    09:04:00  b  close: list 1 has 1 order
                   a-1: linen
    09:05:00  c  cut: list 1 goes to the cutters
    09:25:00  a  cancel a-1: still waits, as the shop has no power
    09:25:00  a  close: still waits, as the shop has no power
    """

  expect run.summary == summary_table([
    Row { operation: :add, at_once: 1 },
    Row { operation: :cancel, undone: 1 },
    Row { operation: :close, at_once: 1, undone: 1 },
    Row { operation: :cut, at_once: 1 },
  ])
}

test "an order isn't held up by a close that waits its turn" {
  input = """
    shops a b c
    09:00 add a linen
    09:01 off c
    09:02 cancel a a-1
    09:03 close a
    09:04 add a silk
    09:05 amend a a-2 wool
    """

  run = printout("run -", input)
  expect run.plan == three_shops
  expect run.timeline == """
    09:00:00  a  add linen: taken as a-1
    09:01:00     POWER OFF at c
                   2 of 3 (a, b): add, cut can proceed; cancel, close, amend, look must wait
    09:02:00  a  cancel a-1: waits, as it needs 3 shops and can reach 2
    09:03:00  a  close: waits, as it needs 3 shops and can reach 2
    09:04:00  a  add silk: taken as a-2
    09:05:00  a  amend a-2 wool: waits, as it needs 3 shops and can reach 2
    09:15:00  a  cancel a-1: still waits, as it needs 3 shops and can reach 2
    09:15:00  a  close: still waits, as it needs 3 shops and can reach 2
    09:15:00  a  amend a-2 wool: still waits, as it needs 3 shops and can reach 2
    """

  expect run.summary == summary_table([
    Row { operation: :add, at_once: 2 },
    Row { operation: :cancel, undone: 1 },
    Row { operation: :close, undone: 1 },
    Row { operation: :amend, undone: 1 },
  ])
}

test "a cancel, a close and a cut that waited for power are served in turn" {
  input = """
    shops a
    08:00 add a linen
    08:01 add a silk
    09:01 off a
    09:05 cancel a a-1
    09:30 close a
    09:31 cut a
    11:00 on a
    """

  run = printout("run -", input)
  expect run.plan == one_shop
  expect run.timeline == """
    08:00:00  a  add linen: taken as a-1
    08:01:00  a  add silk: taken as a-2
    09:01:00     POWER OFF at a
                   0 of 1: everything must wait
    09:05:00  a  cancel a-1: waits, as the shop has no power
    09:30:00  a  close: waits, as the shop has no power
    09:31:00  a  cut: waits, as the shop has no power
    11:00:00     POWER ON at a
                   1 of 1 (a): everything can proceed
    11:00:00  a  cancel a-1: canceled (waited 1h 55m)
    11:00:00  a  close: list 1 has 1 order (waited 1h 30m)
                   a-2: silk
    11:00:00  a  cut: list 1 goes to the cutters (waited 1h 29m)
    """

  expect run.summary == summary_table([
    Row { operation: :add, at_once: 2 },
    Row { operation: :cancel, for_power: 1, longest: "1h 55m" },
    Row { operation: :close, for_power: 1, longest: "1h 30m" },
    Row { operation: :cut, for_power: 1, longest: "1h 29m" },
  ])
}

test "cuts wait for all the closes that were asked for before them" {
  input = """
    shops a
    08:00 add a linen
    09:01 off a
    09:10 close a
    09:20 close a
    09:30 cut a
    09:40 cut a
    11:00 on a
    """

  run = printout("run -", input)
  expect run.plan == one_shop
  expect run.timeline == """
    08:00:00  a  add linen: taken as a-1
    09:01:00     POWER OFF at a
                   0 of 1: everything must wait
    09:10:00  a  close: waits, as the shop has no power
    09:20:00  a  close: waits, as the shop has no power
    09:30:00  a  cut: waits, as the shop has no power
    09:40:00  a  cut: waits, as the shop has no power
    11:00:00     POWER ON at a
                   1 of 1 (a): everything can proceed
    11:00:00  a  close: list 1 has 1 order (waited 1h 50m)
                   a-1: linen
    11:00:00  a  close: list 2 has 0 orders (waited 1h 40m)
    11:00:00  a  cut: list 1 goes to the cutters (waited 1h 30m)
    11:00:00  a  cut: list 2 goes to the cutters (waited 1h 20m)
    """

  expect run.summary == summary_table([
    Row { operation: :add, at_once: 1 },
    Row { operation: :close, for_power: 2, longest: "1h 50m" },
    Row { operation: :cut, for_power: 2, longest: "1h 30m" },
  ])
}

test "a cut waits for a close without an outage too" {
  input = """
    shops a b
    09:00 add b denim
    09:30 close a
    09:30 cut a
    """

  run = printout("run -", input)
  expect run.plan == two_shops
  expect run.timeline == """
    09:00:00  b  add denim: taken as b-1
    09:30:00  a  close: list 1 has 1 order
                   b-1: denim
    09:30:00  a  cut: list 1 goes to the cutters
    """

  expect run.summary == summary_table([
    Row { operation: :add, at_once: 1 },
    Row { operation: :close, at_once: 1 },
    Row { operation: :cut, at_once: 1 },
  ])
}

test "a cut goes first if the outage's line says that only it can proceed" {
  input = """
    shops a b c
    09:00 close b
    09:01 off c
    09:02 close a
    09:03 cut a
    """

  expect printed("run -", input).contains("""
    09:01:00     POWER OFF at c
                   2 of 3 (a, b): add, cut can proceed; cancel, close, amend, look must wait
    09:02:00  a  close: waits, as it needs 3 shops and can reach 2
    09:03:00  a  cut: list 1 goes to the cutters
    09:23:00  a  close: still waits, as it needs 3 shops and can reach 2
    """)
}
