// Words what the command prints.
import unicode
import ./operations { Operation, must_see }
import ./quorums { Plan }

fn names(operations: [Operation]) -> Text {
  if operations.is_empty() { "nothing" } else { operations.map(each => each.name).join(", ") }
}

pub fn plan_table(plan: Plan) -> Text {
  var rows: List<List<Text>> = [["operation", "reads", "writes", "needs", "must see"]]
  for operation in Operation.all {
    quorum = plan.quorum(operation)
    rows.push([
      operation.name,
      "{quorum.reads}",
      "{quorum.writes}",
      "{quorum.needs()} of {plan.shops}",
      names(Operation.all.filter(other => must_see(operation, other))),
    ])
  }

  unicode.format_table(rows, [:left, :right, :right, :right])
}
