// The two tables that the command should print. They're laid out by hand, apart from report.stet.
import ../operations { Operation }

const must_see_column: List<Text> = [
  "nothing",
  "add, close",
  "add, cancel, close, amend",
  "close, cut",
  "add, cancel, close, amend",
  "add, cancel, close, cut, amend",
]

const row_order: List<Operation> = [:add, :cancel, :close, :cut, :amend, :look]

fn column(number: Int, width: Size) -> Text { "{number}".pad_start(width) }

// `sizes` has the reads and writes of add, cancel, close, cut, amend and look.
pub fn plan_table(shops: Int, sizes: [(Int, Int)]) -> Text {
  var text = "operation  reads  writes   needs  must see\n"
  for at, (reads, writes) in sizes {
    text.add(row_order[at].name.pad_end(9) + column(reads, 7) + column(writes, 8))
    text.add("  {max(reads, writes)} of {shops}  {must_see_column[at]}\n")
  }

  text
}

// The plans that most of the tests' runs print. The first three are for the default ranking.
pub const one_shop = plan_table(1, [(0, 1), (1, 1), (1, 1), (1, 1), (1, 1), (1, 0)])
pub const two_shops = plan_table(2, [(0, 1), (2, 1), (2, 1), (2, 1), (2, 1), (2, 0)])
pub const three_shops = plan_table(3, [(0, 1), (3, 1), (3, 2), (2, 2), (3, 1), (3, 0)])
pub const three_with_close_first = plan_table(3, [(0, 2), (2, 2), (2, 2), (2, 2), (2, 2), (2, 0)])

// What became of one operation's requests.
pub data Row {
  operation: Operation,
  at_once: Int = 0,
  for_power: Int = 0,
  for_others: Int = 0,
  undone: Int = 0,
  longest: Text = "-",
}

// An operation that isn't among the rows was never asked for.
pub fn summary_table(rows: [Row]) -> Text {
  var text = "operation  asked  at once  waited for power  for others  undone  longest wait\n"
  for operation in row_order {
    row = rows.first_where(each => each.operation == operation) else Row { operation }
    asked = row.at_once + row.for_power + row.for_others + row.undone
    text.add(operation.name.pad_end(9) + column(asked, 7) + column(row.at_once, 9))
    text.add(column(row.for_power, 18) + column(row.for_others, 12) + column(row.undone, 8))
    text.add(row.longest.pad_start(14) + "\n")
  }

  text
}
