// The orderbook command. Only this module reads arguments and files, or prints.
import cli
import io
import system
import ./operations { Operation }
import ./quorums { Plan, ShopCount }
import ./random_day
import ./report
import ./scenario { Scenario }
import ./simulation { Percent }

// Picks quorum sizes for a fabric wholesaler's order book, and simulates its shops' outages.
data Options {
  rank: Text = "add,cancel,close,cut,amend,look",  // the operations, most important first
  copies: ShopCount = 1,                           // the fewest shops that record any result
  loss: Percent = 0,                               // the percentage of messages that are lost
  seed: Int = 1,                                   // decides all that's random
  summary: Bool,                                   // print only the totals of a run
  command: Command,
}

type Command =
  | plan(PlanOptions)          // print each operation's quorum sizes
  | run(file: cli.FileOrDash)  // play a file of requests and outages
  | simulate(DayOptions)       // play a random day of requests and power cuts

data PlanOptions {
  shops: ShopCount = 5,  // how many shops there are
}

data DayOptions {
  shops: ShopCount = 5,  // how many shops there are
  requests: Size = 40,   // how many requests are made
  dark: Percent = 20,    // the percentage of the day that each shop has no power
}

Options is cli.Cli { command as "COMMAND" }

// A mistake in what the user gave.
data BadInput { message: Text }

fn pick_plan(shops: ShopCount, options: Options) -> Plan {
  var named = List<Operation>()
  for word in options.rank.split(',') {
    operation = Operation.from_name(word.trim()) else fail BadInput {
      message: "--rank takes add, cancel, close, cut, amend and look, with commas between",
    }

    named.push(operation)
  }

  ranking = quorums.complete_ranking(named)
    else fail BadInput { message: "--rank names an operation twice" }
  if options.copies > shops {
    fail BadInput { message: "--copies is more than the number of shops" }
  }

  quorums.pick(shops, ranking, options.copies)
}

fn read_scenario(file: cli.FileOrDash) -> Scenario {
  bytes = io.reader_or_stdin(file.path()).read_all() catch e { fail BadInput { message: "{e}" } }
  text = bytes.utf8() else fail BadInput { message: "the scenario isn't UTF-8" }
  scenario.parse(text) catch e { fail BadInput { message: "line {e.number}: {e.problem}" } }
}

fn play(day: Scenario, options: Options) -> Text {
  plan = pick_plan(day.shops.size, options)
  run = simulation.play(day, plan, options.loss, options.seed)
  summary = report.summary(run, plan)
  if options.summary { return summary }
  "{report.plan_table(plan)}\n{report.timeline(run, plan, day.shops)}\n{summary}"
}

fn output_of(options: Options) -> Text {
  match options.command {
    :plan(plan) => report.plan_table(pick_plan(plan.shops, options))
    :run(file) => play(read_scenario(file), options)
    :simulate(day) =>
      play(random_day.make(day.shops, day.requests, day.dark, options.seed), options)
  }
}

fn main() -> u8 {
  options = cli.read<Options>("orderbook") catch e { return cli.report(e) }
  output = output_of(options) catch e {
    return io.report(2, "orderbook: {system.unquoted_line(e.message)}")
  }

  io.with_stdout(add => add(output)) catch e {
    return io.report(3, "orderbook: the output is incomplete: {e}")
  }

  0
}
