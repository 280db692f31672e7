// The orderbook command. Only this module reads arguments and files, or prints.
import cli
import io
import system
import ./operations { Operation }
import ./quorums { Plan, ShopCount }
import ./report

// Picks quorum sizes for a fabric wholesaler's order book.
type Command =
  | plan(PlanOptions)  // print each operation's quorum sizes

data PlanOptions {
  shops: ShopCount = 5,                 // how many shops there are
  rank: Text = "add,cancel,close,cut",  // the operations, most important first
  copies: ShopCount = 1,                // the fewest shops that record any result
}

Command is cli.Cli
PlanOptions is cli.Cli

// A mistake in what the user gave.
data BadInput { message: Text }

fn pick_plan(shops: ShopCount, rank: Str, copies: ShopCount) -> Plan {
  var named = List<Operation>()
  for word in rank.split(',') {
    named.push(Operation.from_name(word.trim()) else fail BadInput {
      message: "--rank takes add, cancel, close and cut, with commas between them",
    })
  }

  ranking = quorums.complete_ranking(named)
    else fail BadInput { message: "--rank names an operation twice" }
  if copies > shops {
    fail BadInput { message: "--copies is more than the number of shops" }
  }

  quorums.pick(shops, ranking, copies)
}

fn output_of(command: Command) -> Text {
  match command {
    :plan(options) => report.plan_table(pick_plan(options.shops, options.rank, options.copies))
  }
}

fn main() -> u8 {
  command = cli.read<Command>("orderbook") catch e { return cli.report(e) }
  output = output_of(command) catch e {
    return io.report(2, "orderbook: {system.unquoted_line(e.message)}")
  }

  io.with_stdout(add => add(output)) catch e {
    return io.report(3, "orderbook: the output is incomplete: {e}")
  }

  0
}
