// An order book for one shop that does one thing at a time, written from the spec's words.
import ./book { CuttingList, Entry, Order, Outcome, Request, Ticket }

type Model {
  open: List<Order> = [],
  canceled: List<Ticket> = [],
  lists: List<CuttingList> = [],
  cut_count: Size = 0,
}

fn Model.list_with(self, ticket: Ticket) -> CuttingList? {
  @lists.first_where(list => list.orders.any(order => order.ticket == ticket))
}

fn Model.serve(edit self, request: Request, next_ticket: Ticket) -> Outcome {
  match request {
    :add(cloth) => {
      order = Order { ticket: next_ticket, cloth }
      @open.push(order)
      :added(order)
    }
    :cancel(ticket) => {
      if @list_with(ticket) is some(list) { return :too_late(ticket, list.number) }
      if @open.any(order => order.ticket == ticket) { @canceled.push(ticket) }
      @open.retain(order => order.ticket != ticket)
      if @canceled.has(ticket) { :canceled(ticket) } else { :no_such_order(ticket) }
    }
    :close => {
      orders = @open.sorted_by(order => (order.ticket.shop, order.ticket.number))
      list = CuttingList { number: @lists.size + 1, orders }
      @open.clear()
      @lists.push(list)
      :closed(list)
    }
    :cut => {
      list = @lists.get(@cut_count) else return :nothing_to_cut
      @cut_count += 1
      :cut(list)
    }
    :amend(order) => {
      if @list_with(order.ticket) is some(list) {
        return :not_amended(order, :on_list(list.number))
      }

      if @canceled.has(order.ticket) { return :not_amended(order, :canceled) }
      at = @open.find_where(each => each.ticket == order.ticket)
        else return :not_amended(order, :no_such_order)
      :amended(order, replace(edit @open[at], order).cloth)
    }
  }
}

// A request, its position from 1 among those of its kind at its shop, and what came of it.
pub data Served { request: Request, number: Int, entry: Entry }

// Expects the same outcomes as if one shop had served the requests in the order of their stamps.
pub fn expect_one_book(served: [Served]) {
  var model = Model {}
  in_order = served.sorted_by(each => {
    stamp = each.entry.stamp
    (stamp.time, stamp.shop, Int(stamp.operation))
  })

  for each in in_order {
    ticket = Ticket { shop: each.entry.stamp.shop, number: each.number }
    expect each.entry.outcome == model.serve(each.request, ticket)
  }
}

const first_ticket = Ticket { shop: 0, number: 1 }

pub const one_of_each: List<Request> = [
  :add("silk"),
  :cancel(first_ticket),
  :close,
  :cut,
  :amend(Order { ticket: first_ticket, cloth: "wool" }),
]
