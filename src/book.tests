fn ticket(number: Int) -> Ticket { Ticket { shop: 0, number } }
fn order(number: Int) -> Order { Order { ticket: ticket(number), cloth: "linen" } }

fn list(number: Int, orders: [Int]) -> CuttingList {
  CuttingList { number, orders: orders.map(each => order(each)) }
}

fn answer(request: Request, past: [Outcome]) -> Outcome {
  entries = past.map(outcome => Entry {
    stamp: Stamp { time: 1, shop: 0, operation: outcome.operation() },
    outcome,
  })

  decide(request, ticket(9), entries)
}

expect answer(:add("linen"), []) == :added(order(9))

test "a list has the open orders once each, however the histories were joined" {
  expect answer(:close, []) == :closed(list(1, []))
  expect answer(:close, [
    :canceled(ticket(2)),
    :added(order(4)),
    :closed(list(1, [1])),
    :added(order(2)),
    :added(order(3)),
    :added(order(1)),
    :added(order(4)),
    :closed(list(1, [1])),
    :no_such_order(ticket(3)),
  ]) == :closed(list(2, [3, 4]))
}

test "an order can be canceled until it's on a list" {
  past: List<Outcome> = [:added(order(1)), :closed(list(1, [1])), :added(order(2))]
  expect answer(:cancel(ticket(1)), past) == :too_late(ticket(1), 1)
  expect answer(:cancel(ticket(2)), past) == :canceled(ticket(2))
  expect answer(:cancel(ticket(3)), past) == :no_such_order(ticket(3))
}

test "lists are cut oldest first, and once" {
  past: List<Outcome> = [:closed(list(3, [7])), :closed(list(1, [])), :closed(list(2, [5]))]
  expect answer(:cut, past + [Outcome.cut(list(1, []))]) == :cut(list(2, [5]))
  expect answer(:cut, [:cut(list(1, [])), :closed(list(1, []))]) == :nothing_to_cut
}
