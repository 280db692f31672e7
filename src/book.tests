import random

fn ticket(number: Int) -> Ticket { Ticket { shop: 0, number } }
fn order(number: Int) -> Order { Order { ticket: ticket(number), cloth: "linen" } }

fn list(number: Int, orders: [Int]) -> CuttingList {
  CuttingList { number, orders: orders.map(each => order(each)) }
}

fn answer(request: Request, past: [Outcome]) -> Outcome {
  entries = past.map(outcome => {
    Entry(Stamp { time: 1, shop: 0, operation: outcome.operation() }, outcome)
  })

  decide(request, ticket(9), entries)
}

expect answer(:add("linen"), []) == :added(order(9))

test "a list has the open orders once each, however the histories were joined" {
  expect answer(:close, []) == :closed(list(1, []))
  expect answer(:close, [
    :canceled(ticket(2)),
    :added(order(4)),
    :closed(list(1, [1])),
    :added(order(2)),
    :added(order(3)),
    :added(order(1)),
    :added(order(4)),
    :closed(list(1, [1])),
    :no_such_order(ticket(3)),
  ]) == :closed(list(2, [3, 4]))
}

test "an order can be canceled until it's on a list" {
  past: List<Outcome> = [:added(order(1)), :closed(list(1, [1])), :added(order(2))]
  expect answer(:cancel(ticket(1)), past) == :too_late(ticket(1), 1)
  expect answer(:cancel(ticket(2)), past) == :canceled(ticket(2))
  expect answer(:cancel(ticket(3)), past) == :no_such_order(ticket(3))
}

test "lists are cut oldest first, and once" {
  past: List<Outcome> = [:closed(list(3, [7])), :closed(list(1, [])), :closed(list(2, [5]))]
  expect answer(:cut, past + [Outcome.cut(list(1, []))]) == :cut(list(2, [5]))
  expect answer(:cut, [:cut(list(1, [])), :closed(list(1, []))]) == :nothing_to_cut
}

fn order_of(cloth: Str) -> Order { Order { ticket: ticket(1), cloth } }

test "only an open order can be amended" {
  silk = order_of("silk")
  taken: List<Outcome> = [:added(order(1))]
  expect answer(:amend(silk), taken) == :amended(silk, "linen")
  expect answer(:amend(order(1)), taken) == :amended(order(1), "linen")
  expect answer(:amend(order(2)), taken) == :not_amended(order(2), :no_such_order)
  expect answer(:amend(silk), taken + [Outcome.canceled(ticket(1))])
    == :not_amended(silk, :canceled)
  expect answer(:amend(silk), taken + [Outcome.closed(list(2, [1]))])
    == :not_amended(silk, :on_list(2))
}

// Order 1 is amended to silk and then to wool, at the same logical time. An amend to tweed has the
// latest stamp, but changes nothing.
fn jumbled_amends(seed: Int) -> List<Entry> {
  outcomes: List<(Int, ShopId, Outcome)> = [
    (1, 0, :added(order(1))),
    (2, 0, :added(order(2))),
    (3, 0, :amended(order_of("silk"), "linen")),
    (3, 1, :amended(order_of("wool"), "silk")),
    (4, 0, :not_amended(order_of("tweed"), :canceled)),
  ]

  var past = (outcomes + outcomes).map(((time, shop, outcome)) => {
    Entry(Stamp { time, shop, operation: outcome.operation() }, outcome)
  })

  var rng = random.new(seed)
  rng.shuffle(edit past)
  past
}

test "an order keeps its place and has its latest cloth, however the histories were joined" (
  seed: Int,
) {
  past = jumbled_amends(seed)
  expect decide(:amend(order(1)), ticket(9), past) == :amended(order(1), "wool")
  expect decide(:close, ticket(9), past)
    == :closed(CuttingList { number: 1, orders: [order_of("wool"), order(2)] })
  expect decide(:look(ticket(1)), ticket(9), past) == :found(order_of("wool"), :open)
  expect decide(:look(none), ticket(9), past) == :overview([order_of("wool"), order(2)], [])
}

test "a look tells where each order is, and counts each list to cut once" {
  closes: List<Outcome> = [:closed(list(3, [])), :closed(list(1, [1])), :closed(list(2, [2]))]
  past = List.filled_by(4, at => Outcome.added(order(at + 1)))
    + closes
    + closes
    + [Outcome.cut(list(1, [1])), :canceled(ticket(3))]
  expect answer(:look(ticket(1)), past) == :found(order(1), :cut_with(1))
  expect answer(:look(ticket(2)), past) == :found(order(2), :on_list(2))
  expect answer(:look(ticket(3)), past) == :found(order(3), :canceled)
  expect answer(:look(ticket(4)), past) == :found(order(4), :open)
  expect answer(:look(ticket(5)), past) == :not_found(ticket(5))
  expect answer(:look(none), past) == :overview([order(4)], [2, 3])
}
