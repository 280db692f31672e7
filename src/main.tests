// These tests run the real main on a simulated machine. They try its options and what it refuses,
// and those in command/ try what a run prints.
import server/scenarios { CommandResult, run_command }
import ./command/tables { Row, plan_table, summary_table, two_shops }

with scenarios

// Runs the command on a machine whose disk has just these files.
fn orderbook(arguments: Str, input: Str = "", files: [(Str, [u8])] = []) -> CommandResult {
  var command = CommandResult {}
  scenarios.run(main, autostart: false, files: files, () => {
    command = run_command(arguments, input: input)
  })

  command
}

// What a command prints, which has to succeed without complaint.
pub fn printed(arguments: Str, input: Str = "", files: [(Str, [u8])] = []) -> Text {
  command = orderbook(arguments, input, files)
  expect command.exit_code == 0 and command.stderr.is_empty()
  command.stdout
}

// All that a run prints, cut at its two blank lines.
pub data Printout { plan: Text, timeline: Text, summary: Text }

pub fn printout(arguments: Str, input: Str = "", files: [(Str, [u8])] = []) -> Printout {
  output = printed(arguments, input, files)
  [plan, timeline, summary] = output.split_text("\n\n").list() else panic("a part is missing")
  Printout { plan: "{plan}\n", timeline, summary }
}

fn refused(message: Str) -> CommandResult {
  CommandResult { exit_code: 2, stderr: "orderbook: {message}\n" }
}

test "plan prints the sizes" {
  expect printed("plan --copies 2")
    == plan_table(5, [(0, 2), (4, 2), (4, 3), (3, 3), (4, 2), (4, 0)])
  expect printed("plan --shops 7 --rank cancel,add")
    == plan_table(7, [(0, 7), (1, 1), (7, 7), (4, 4), (7, 1), (7, 0)])
}

test "amend and look are ranked like the others, but a look writes nowhere" {
  expect printed("plan --shops 5 --rank look --copies 2")
    == plan_table(5, [(0, 5), (1, 5), (1, 5), (1, 5), (1, 5), (1, 0)])

  expect printed("plan --shops 4 --rank amend,look")
    == plan_table(4, [(0, 3), (2, 3), (2, 3), (2, 3), (2, 3), (2, 0)])
}

test "the options reach the run" {
  input = "shops a b\n09:00 off b\n09:01 add a linen"
  expect printed("run -", input).contains("taken as a-1")
  expect printed("run - --copies 2", input)
    .contains("add linen: still waits, as it needs 2 shops and can reach 1")

  lossy = "shops a b\n" + "09:00 cut a\n".repeat(9)
  expect orderbook("run - --loss 50", lossy) != orderbook("run - --loss 50 --seed 2", lossy)

  expect printed("simulate").contains("POWER OFF")
  expect not printed("simulate --dark 0").contains("POWER OFF")
}

const storm: [u8] = embed "../examples/storm.txt"
const storm_output: [u8] = embed "../examples/storm.out"

test "run tells the story of a scenario" {
  expect orderbook("run storm.txt", files: [("storm.txt", storm)])
    == CommandResult { stdout: storm_output.utf8_lossy() }
}

const readme: [u8] = embed "../README.md"
const outage: [u8] = embed "../examples/outage.txt"

// Whether README.md has all of these lines together, as one indented block.
fn readme_shows(text: Str) -> Bool {
  block = text.lines().map(line => if line.is_empty() { "" } else { "    {line}" }).join("\n")
  readme.contains("\n\n{block}\n\n")
}

test "README.md's example runs as shown" {
  expect readme_shows(outage.utf8_lossy())
  expect readme_shows(printed("run examples/outage.txt", files: [("examples/outage.txt", outage)]))
}

test "a # inside a name, or anywhere in a cloth, is an ordinary character" {
  input = """
    shops a no#2
      # An indented comment.
    09:00 add no#2 linen #4 blue # rush
    09:01 close a
    """

  run = printout("run -", input)
  expect run.plan == two_shops
  expect run.timeline == """
    09:00:00  no#2  add linen #4 blue # rush: taken as no#2-1
    09:01:00  a     close: list 1 has 1 order
                      no#2-1: linen #4 blue # rush
    """

  expect run.summary
    == summary_table([Row { operation: :add, at_once: 1 }, Row { operation: :close, at_once: 1 }])
}

// The runs share a machine, so each would get another time and other random numbers from it.
test "simulate gives the same day for the same seed" {
  day = "simulate --shops 3 --dark 1 --requests 9"
  scenarios.run(main, autostart: false, () => {
    first = run_command(day)
    expect first.exit_code == 0 and first.stdout.contains("taken as shop")
    expect run_command(day) == first
    expect run_command("{day} --seed 2") != first
  })
}

test "a day that's all dark has one power cut at each shop" {
  run = printout("simulate --shops 2 --requests 0 --dark 100")
  expect run.plan == two_shops
  expect run.timeline == """
    08:00:00    POWER OFF at shop1
                  1 of 2 (shop2): add can proceed; cancel, close, cut, amend, look must wait
    08:00:00    POWER OFF at shop2
                  0 of 2: everything must wait
    18:00:00    POWER ON at shop1
                  1 of 2 (shop1): add can proceed; cancel, close, cut, amend, look must wait
    18:00:00    POWER ON at shop2
                  2 of 2 (shop1, shop2): everything can proceed
    """

  expect run.summary == summary_table([])

  taken = printed("simulate --shops 2 --requests 6 --dark 100")
    .lines()
    .filter_map(line => if line.contains("taken as") { "{line[..5]}" } else { none })
  expect not taken.is_empty() and taken.all(time => time == "18:00")
}

test "a day that's never dark has no power cut" {
  expect printed("simulate --shops 2 --requests 0 --dark 0") == "{two_shops}\n\n{summary_table([])}"
}

test "options that make no sense are refused" {
  expect orderbook("plan --rank add,add") == refused("--rank names an operation twice")
  expect orderbook("plan --shops 3 --rank close,add,close")
    == refused("--rank names an operation twice")
  expect orderbook("plan --rank sew")
    == refused("--rank takes add, cancel, close, cut, amend and look, with commas between")
  expect orderbook("plan --copies 6") == refused("--copies is more than the number of shops")
  expect orderbook("plan --shops 0").exit_code == 2
}

test "a bad scenario is refused before anything is played" {
  expect orderbook("run -", "shops a\n09:00 cut a\n09:01 cut b")
    == refused("line 3: no shop is named b")
  expect orderbook("run -", "shops a b\n09:00 add a linen\n08:59 close b\n")
    == refused("line 3: this is earlier than the line before")
  expect orderbook("run missing") == refused("\"missing\": no such file or folder")
  expect orderbook("run latin1", files: [("latin1", [u8(0xe9)])])
    == refused("the scenario isn't UTF-8")
}

test "a comment on the shops line is refused" {
  expect orderbook("run -", "# Monday\nshops a b # two shops\n09:00 add a linen\n")
    == refused("line 2: a shop's name can't begin with #, and a comment needs a line of its own")
}

test "an amend with no cloth, or a look with more than a ticket, is refused" {
  step = each("amend b a-1", "look b a-1 linen")
  expect orderbook("run -", "shops a b\n09:00 add a linen\n09:01 {step}\n") == refused(
    "line 3: expected add SHOP CLOTH, cancel SHOP TICKET, close SHOP, cut SHOP, "
      + "amend SHOP TICKET CLOTH, look SHOP TICKET, look SHOP, off SHOPS, on SHOPS, "
      + "split SHOPS or join"
  )
}
