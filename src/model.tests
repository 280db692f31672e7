// An order book for one shop that does one thing at a time, written from the spec's words.
import ./book { CuttingList, Entry, Order, Outcome, Request, Ticket }

type Model {
  open: List<Order> = [],
  canceled: List<Order> = [],
  lists: List<CuttingList> = [],
  cut_count: Size = 0,
}

fn order_in(orders: [Order], ticket: Ticket) -> Order? {
  orders.first_where(order => order.ticket == ticket)
}

fn Model.open_in_order(self) -> List<Order> {
  @open.sorted_by(order => (order.ticket.shop, order.ticket.number))
}

fn Model.list_with(self, ticket: Ticket) -> CuttingList? {
  @lists.first_where(list => list.orders.any(order => order.ticket == ticket))
}

fn Model.serve(edit self, request: Request, next_ticket: Ticket) -> Outcome {
  match request {
    :add(cloth) => {
      order = Order { ticket: next_ticket, cloth }
      @open.push(order)
      :added(order)
    }
    :cancel(ticket) => {
      if @list_with(ticket) is some(list) { return :too_late(ticket, list.number) }
      if order_in(@open, ticket) is some(order) { @canceled.push(order) }
      @open.retain(order => order.ticket != ticket)
      if order_in(@canceled, ticket) is not none {
        :canceled(ticket)
      } else {
        :no_such_order(ticket)
      }
    }
    :close => {
      list = CuttingList { number: @lists.size + 1, orders: @open_in_order() }
      @open.clear()
      @lists.push(list)
      :closed(list)
    }
    :cut => {
      list = @lists.get(@cut_count) else return :nothing_to_cut
      @cut_count += 1
      :cut(list)
    }
    :amend(order) => {
      if @list_with(order.ticket) is some(list) {
        return :not_amended(order, :on_list(list.number))
      }

      if order_in(@canceled, order.ticket) is not none { return :not_amended(order, :canceled) }
      at = @open.find_where(each => each.ticket == order.ticket)
        else return :not_amended(order, :no_such_order)
      :amended(order, replace(edit @open[at], order).cloth)
    }
    :look(some(ticket)) => {
      if order_in(@open, ticket) is some(order) { return :found(order, :open) }
      if order_in(@canceled, ticket) is some(order) { return :found(order, :canceled) }
      for at, list in @lists {
        order = order_in(list.orders, ticket) else continue
        return :found(order, if at < @cut_count { :cut_with(at + 1) } else { :on_list(at + 1) })
      }

      :not_found(ticket)
    }
    :look(none) => :overview(@open_in_order(), @lists[@cut_count..].map(list => list.number))
  }
}

// A request, its position from 1 among those of its kind at its shop, and what came of it.
pub data Served { request: Request, number: Int, entry: Entry }

// Expects the same outcomes as if one shop had served the requests in the order of their stamps.
pub fn expect_one_book(served: [Served]) {
  var model = Model {}
  in_order = served.sorted_by(each => {
    stamp = each.entry.stamp
    (stamp.time, stamp.shop, Int(stamp.operation))
  })

  for each in in_order {
    ticket = Ticket { shop: each.entry.stamp.shop, number: each.number }
    expect each.entry.outcome.value == model.serve(each.request, ticket)
  }
}

// Whether a shop serves a request only after this earlier one of its own.
pub fn comes_after(request: Request, earlier: Request) -> Bool {
  request.operation() == earlier.operation()
    or (request == :close and earlier is :add(_) | :cancel(_) | :amend(_))
    or (request == :cut and earlier == :close)
}

const first_ticket = Ticket { shop: 0, number: 1 }

pub const one_of_each: List<Request> = [
  :add("silk"),
  :cancel(first_ticket),
  :close,
  :cut,
  :amend(Order { ticket: first_ticket, cloth: "wool" }),
  :look(first_ticket),
  :look(none),
]

pub const writes: List<Request> = one_of_each.filter(request => request is not :look(_))
