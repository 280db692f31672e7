// The order book's entries, and how a request is answered from the entries before it.
import ./operations { Operation, must_see }

// A shop's position among the shops.
pub type ShopId = Size

// The shop that took an order, and its number there.
pub data Ticket { shop: ShopId, number: Int }
pub data Order { ticket: Ticket, cloth: Text }
pub data CuttingList { number: Int, orders: List<Order> }

pub type Request = add(cloth: Text) | cancel(Ticket) | close | cut

pub type Outcome =
  | added(Order)
  | canceled(Ticket)
  | too_late(Ticket, list: Int)
  | no_such_order(Ticket)
  | closed(CuttingList)
  | cut(CuttingList)
  | nothing_to_cut

// An operation's place in the book. The time is a logical one, so no clock has to be right.
pub data Stamp { time: Int, shop: ShopId, operation: Operation }

pub data Entry { stamp: Stamp, outcome: Outcome }

pub fn Request.operation(self) -> Operation {
  match self {
    :add(_) => :add
    :cancel(_) => :cancel
    :close => :close
    :cut => :cut
  }
}

pub fn Outcome.operation(self) -> Operation {
  match self {
    :added(_) => :add
    :canceled(_) | :too_late(_, _) | :no_such_order(_) => :cancel
    :closed(_) => :close
    :cut(_) | :nothing_to_cut => :cut
  }
}

pub fn Stamp.is_before(self, other: Stamp) -> Bool {
  if @time != other.time { return @time < other.time }
  if @shop != other.shop { return @shop < other.shop }
  Int(@operation) < Int(other.operation)
}

// Whether the operation with this stamp would be wrong to miss the other one.
pub fn Stamp.depends_on(self, other: Stamp) -> Bool {
  must_see(@operation, other.operation) and other.is_before(self)
}

// The outcome is about what was asked: the same cloth, the same ticket, the same operation.
pub spec fn Outcome.answers(self, request: Request) -> Bool {
  match self {
    :added(order) => request is :add(cloth) and cloth == order.cloth
    :canceled(ticket) | :too_late(ticket, _) | :no_such_order(ticket) => request == :cancel(ticket)
    :closed(_) => request is :close
    :cut(_) | :nothing_to_cut => request is :cut
  }
}

// The two have different stamps, and if they're orders, different tickets.
pub spec fn Entry.is_apart_from(self, other: Entry) -> Bool {
  @stamp != other.stamp
    and if @outcome is :added(a) and other.outcome is :added(b) { a.ticket != b.ticket }
}

pub spec fn was_added(past: [Entry], ticket: Ticket) -> Bool {
  any entry in past { entry.outcome is :added(order) and order.ticket == ticket }
}

pub spec fn was_listed(past: [Entry], ticket: Ticket) -> Bool {
  any entry in past {
    entry.outcome is :closed(list) and any order in list.orders { order.ticket == ticket }
  }
}

pub spec fn was_canceled(past: [Entry], ticket: Ticket) -> Bool {
  any entry in past { entry.outcome == :canceled(ticket) }
}

pub spec fn was_cut(past: [Entry], number: Int) -> Bool {
  any entry in past { entry.outcome is :cut(list) and list.number == number }
}

pub spec fn is_open(past: [Entry], order: Order) -> Bool {
  (any entry in past { entry.outcome == :added(order) })
    and not was_canceled(past, order.ticket)
    and not was_listed(past, order.ticket)
}

spec fn has_no_repeats(orders: [Order]) -> Bool {
  every i, order in orders {
    every j in 0..i { orders[j] != order }
  }
}

// Lists are numbered 1, 2, 3 and so on.
spec fn is_next_number(past: [Entry], number: Int) -> Bool {
  number >= 1
    and (every entry in past {
      if entry.outcome is :closed(list) { list.number < number }
    })
    and (number == 1
      or any entry in past { entry.outcome is :closed(list) and list.number == number - 1 })
}

// What it means for an outcome to be right, when `past` is all that was completed before it.
pub spec fn is_right(outcome: Outcome, past: [Entry]) -> Bool {
  match outcome {
    :added(_) => true
    :canceled(ticket) => was_added(past, ticket) and not was_listed(past, ticket)
    :no_such_order(ticket) => not was_added(past, ticket)
    :too_late(ticket, number) => any entry in past {
      entry.outcome is :closed(list)
        and list.number == number
        and any order in list.orders { order.ticket == ticket }
    }
    :closed(list) => (every order in list.orders { is_open(past, order) })
      and has_no_repeats(list.orders)
      and is_next_number(past, list.number)
      and every entry in past {
        if entry.outcome is :added(order) and is_open(past, order) { list.orders.has(order) }
      }
    :cut(list) => (any entry in past { entry.outcome == :closed(list) })
      and not was_cut(past, list.number)
      and every entry in past {
        if entry.outcome is :closed(other) and other.number < list.number {
          was_cut(past, other.number)
        }
      }
    :nothing_to_cut => every entry in past {
      if entry.outcome is :closed(list) { was_cut(past, list.number) }
    }
  }
}

pub spec fn before(stamp: Stamp, entries: [Entry]) -> [Entry] {
  entries.filter(entry => entry.stamp.is_before(stamp))
}

// The stamps put the entries in one order, and each outcome is right for all that's before it.
pub spec fn is_one_book(entries: [Entry]) -> Bool {
  every entry in entries {
    is_right(entry.outcome, before(entry.stamp, entries))
      and every other in entries { other.stamp != entry.stamp or other == entry }
  }
}

fn cancel(ticket: Ticket, past: [Entry]) -> Outcome {
  claim is_right(result, past) and result.answers(:cancel(ticket))

  for entry in past {
    if entry.outcome is :closed(list) and list.orders.any(order => order.ticket == ticket) {
      return :too_late(ticket, list.number)
    }
  }

  is_known = past.any(entry => entry.outcome is :added(order) and order.ticket == ticket)
  if is_known { :canceled(ticket) } else { :no_such_order(ticket) }
}

// The tickets of the orders that were canceled or put on a list.
fn settled_tickets(past: [Entry]) -> Set<Ticket> {
  claim every ticket: Ticket {
    result.has(ticket) == (was_canceled(past, ticket) or was_listed(past, ticket))
  }

  var tickets = Set<Ticket>()
  for at, entry in past {
    invariant every ticket: Ticket {
      tickets.has(ticket) == (was_canceled(past[..at], ticket) or was_listed(past[..at], ticket))
    }

    if entry.outcome is :canceled(ticket) { tickets.add(ticket) }
    if entry.outcome is :closed(list) { tickets.extend(list.orders.map(order => order.ticket)) }
  }

  tickets
}

fn open_orders(past: [Entry]) -> List<Order> {
  claim every order: Order { result.has(order) == is_open(past, order) }
  claim has_no_repeats(result)

  settled = settled_tickets(past)
  var orders = Set<Order>()
  for at, entry in past {
    invariant every order: Order {
      orders.has(order)
        == (not settled.has(order.ticket)
          and any seen in past[..at] { seen.outcome == :added(order) })
    }

    if entry.outcome is :added(order) and not settled.has(order.ticket) { orders.add(order) }
  }

  orders.keys().sorted_by(order => (order.ticket.shop, order.ticket.number))
}

fn close(past: [Entry]) -> Outcome {
  claim is_right(result, past) and result.answers(:close)

  var latest = 0
  for entry in past {
    if entry.outcome is :closed(list) { latest = max(latest, list.number) }
  }

  :closed(CuttingList { number: latest + 1, orders: open_orders(past) })
}

fn cut_numbers(past: [Entry]) -> Set<Int> {
  claim every number: Int { result.has(number) == was_cut(past, number) }

  var numbers = Set<Int>()
  for entry in past {
    if entry.outcome is :cut(list) { numbers.add(list.number) }
  }

  numbers
}

fn cut(past: [Entry]) -> Outcome {
  claim is_right(result, past) and result.answers(:cut)

  done = cut_numbers(past)
  var oldest: Outcome = :nothing_to_cut
  for entry in past {
    if entry.outcome is :closed(list) and not done.has(list.number) {
      if not (oldest is :cut(best) and best.number <= list.number) { oldest = :cut(list) }
    }
  }

  oldest
}

// `past` may be in any order and repeat entries, as it's joined from several shops' histories. A
// new order gets `next_ticket`.
pub fn decide(request: Request, next_ticket: Ticket, past: [Entry]) -> Outcome {
  claim is_right(result, past)
  claim result.answers(request) and result.operation() == request.operation()
  claim if result is :added(order) { order.ticket == next_ticket }

  match request {
    :add(cloth) => :added(Order { ticket: next_ticket, cloth })
    :cancel(ticket) => cancel(ticket, past)
    :close => close(past)
    :cut => cut(past)
  }
}

// What must never happen to a customer or a cutter, anywhere in the book.
pub proof fn does_no_harm(entries: [Entry], a: Entry, b: Entry, ticket: Ticket) {
  require is_one_book(entries), entries.has(a), entries.has(b)

  // A canceled order is on no list, whether that was closed before or after.
  claim not (a.outcome == :canceled(ticket) and lists(b, ticket))

  // No order is on two lists, no two lists have one number, and no list is cut twice.
  claim if lists(a, ticket) and lists(b, ticket) { a == b }
  claim if a.outcome is :closed(x) and b.outcome is :closed(y) and x.number == y.number { a == b }
  claim if a.outcome is :cut(x) and b.outcome is :cut(y) and x.number == y.number { a == b }

  // No order is lost. Once a later list is closed, it's on a list or was canceled.
  claim if a.outcome is :added(order) and b.outcome is :closed(_) and a.stamp.is_before(b.stamp) {
    was_listed(entries, order.ticket) or was_canceled(entries, order.ticket)
  }
}

spec fn lists(entry: Entry, ticket: Ticket) -> Bool {
  entry.outcome is :closed(list) and any order in list.orders { order.ticket == ticket }
}
