// The order book's entries, and how a request is answered from the entries before it.
import ./operations { Operation, must_see }

// A shop's position among the shops.
pub type ShopId = Size

// The shop that took an order, and its number there.
pub data Ticket { shop: ShopId, number: Int }
pub data Order { ticket: Ticket, cloth: Text }
pub data CuttingList { number: Int, orders: List<Order> }

pub type Request = add(cloth: Text) | cancel(Ticket) | close | cut | amend(Order) | look(Ticket?)

// Why an order can't be amended.
pub type Refusal = on_list(Int) | canceled | no_such_order

// Where an order is.
pub type Standing = open | canceled | on_list(Int) | cut_with(Int)

pub type Outcome =
  | added(Order)
  | canceled(Ticket)
  | too_late(Ticket, list: Int)
  | no_such_order(Ticket)
  | closed(CuttingList)
  | cut(CuttingList)
  | nothing_to_cut
  | amended(Order, old_cloth: Text)
  | not_amended(Order, Refusal)
  | found(Order, Standing)
  | not_found(Ticket)
  | overview(open: List<Order>, lists_to_cut: List<Int>)

// An operation's place in the book. The time is a logical one, so no clock has to be right.
pub data Stamp { time: Int, shop: ShopId, operation: Operation }

// Every history has a copy of each entry, so the copies share their outcome.
pub data Entry { stamp: Stamp, outcome: Frozen<Outcome> }

pub fn Entry.new(stamp: Stamp, take outcome: Outcome) -> Entry {
  Entry { stamp, outcome: Frozen.of(outcome) }
}

pub fn Request.operation(self) -> Operation {
  match self {
    :add(_) => :add
    :cancel(_) => :cancel
    :close => :close
    :cut => :cut
    :amend(_) => :amend
    :look(_) => :look
  }
}

pub fn Outcome.operation(self) -> Operation {
  match self {
    :added(_) => :add
    :canceled(_) | :too_late(_, _) | :no_such_order(_) => :cancel
    :closed(_) => :close
    :cut(_) | :nothing_to_cut => :cut
    :amended(_, _) | :not_amended(_, _) => :amend
    :found(_, _) | :not_found(_) | :overview(_, _) => :look
  }
}

pub fn Stamp.is_before(self, other: Stamp) -> Bool {
  if @time != other.time { return @time < other.time }
  if @shop != other.shop { return @shop < other.shop }
  Int(@operation) < Int(other.operation)
}

// Whether the operation with this stamp would be wrong to miss the other one.
pub fn Stamp.depends_on(self, other: Stamp) -> Bool {
  must_see(@operation, other.operation) and other.is_before(self)
}

// The outcome is about what was asked: the same cloth, the same ticket, the same operation.
pub spec fn Outcome.answers(self, request: Request) -> Bool {
  match self {
    :added(order) => request is :add(cloth) and cloth == order.cloth
    :canceled(ticket) | :too_late(ticket, _) | :no_such_order(ticket) => request == :cancel(ticket)
    :closed(_) => request is :close
    :cut(_) | :nothing_to_cut => request is :cut
    :amended(order, _) | :not_amended(order, _) => request == :amend(order)
    :found(order, _) => request == :look(order.ticket)
    :not_found(ticket) => request == :look(ticket)
    :overview(_, _) => request == :look(none)
  }
}

// The two have different stamps, and if they're orders, different tickets.
pub spec fn Entry.is_apart_from(self, other: Entry) -> Bool {
  @stamp != other.stamp
    and if @outcome is :added(a) and other.outcome is :added(b) { a.ticket != b.ticket }
}

pub spec fn was_added(past: [Entry], ticket: Ticket) -> Bool {
  any entry in past { entry.outcome is :added(order) and order.ticket == ticket }
}

pub spec fn includes(orders: [Order], ticket: Ticket) -> Bool {
  any order in orders { order.ticket == ticket }
}

pub spec fn was_listed(past: [Entry], ticket: Ticket) -> Bool {
  any entry in past {
    entry.outcome is :closed(list) and includes(list.orders, ticket)
  }
}

pub spec fn is_on_list(past: [Entry], ticket: Ticket, number: Int) -> Bool {
  any entry in past {
    entry.outcome is :closed(list) and list.number == number and includes(list.orders, ticket)
  }
}

pub spec fn was_canceled(past: [Entry], ticket: Ticket) -> Bool {
  any entry in past { entry.outcome.value == :canceled(ticket) }
}

pub spec fn was_closed(past: [Entry], number: Int) -> Bool {
  any entry in past { entry.outcome is :closed(list) and list.number == number }
}

pub spec fn was_cut(past: [Entry], number: Int) -> Bool {
  any entry in past { entry.outcome is :cut(list) and list.number == number }
}

pub spec fn is_open(past: [Entry], ticket: Ticket) -> Bool {
  was_added(past, ticket) and not was_canceled(past, ticket) and not was_listed(past, ticket)
}

// The order as this outcome left it, if it took the order or replaced its cloth.
pub spec fn Outcome.version(self) -> Order? {
  if self is :added(order) | :amended(order, _) { order } else { none }
}

// The order was given this cloth, and hasn't been given any since.
pub spec fn is_latest(past: [Entry], order: Order) -> Bool {
  any entry in past {
    entry.outcome.version() == order and not was_changed_after(past, order.ticket, entry.stamp)
  }
}

pub spec fn was_changed_after(past: [Entry], ticket: Ticket, stamp: Stamp) -> Bool {
  any entry in past {
    entry.outcome.version()?.ticket == ticket and stamp.is_before(entry.stamp)
  }
}

spec fn has_no_repeats(orders: [Order]) -> Bool {
  every i, order in orders {
    every j in 0..i { orders[j].ticket != order.ticket }
  }
}

// These are all the open orders, once each and with their latest cloth.
pub spec fn are_the_open_orders(orders: [Order], past: [Entry]) -> Bool {
  (every order in orders { is_open(past, order.ticket) and is_latest(past, order) })
    and has_no_repeats(orders)
    and every ticket: Ticket {
      if is_open(past, ticket) { includes(orders, ticket) }
    }
}

// Lists are numbered 1, 2, 3 and so on.
spec fn is_next_number(past: [Entry], number: Int) -> Bool {
  number >= 1
    and (every entry in past {
      if entry.outcome is :closed(list) { list.number < number }
    })
    and (number == 1 or was_closed(past, number - 1))
}

// These are the numbers of all the closed lists that haven't been cut, once each.
pub spec fn are_the_lists_to_cut(numbers: [Int], past: [Entry]) -> Bool {
  (every number: Int {
    numbers.has(number) == (was_closed(past, number) and not was_cut(past, number))
  })
    and every i, number in numbers {
      every j in 0..i { numbers[j] != number }
    }
}

pub spec fn stands_at(past: [Entry], ticket: Ticket, standing: Standing) -> Bool {
  was_added(past, ticket) and match standing {
    :open => is_open(past, ticket)
    :canceled => was_canceled(past, ticket)
    :on_list(number) => is_on_list(past, ticket, number) and not was_cut(past, number)
    :cut_with(number) => is_on_list(past, ticket, number) and was_cut(past, number)
  }
}

// What it means for an outcome to be right, when `past` is all that was completed before it.
pub spec fn is_right(outcome: Outcome, past: [Entry]) -> Bool {
  match outcome {
    :added(_) => true
    :canceled(ticket) => was_added(past, ticket) and not was_listed(past, ticket)
    :no_such_order(ticket) => not was_added(past, ticket)
    :too_late(ticket, number) => is_on_list(past, ticket, number)
    :closed(list) => are_the_open_orders(list.orders, past) and is_next_number(past, list.number)
    :cut(list) => (any entry in past { entry.outcome.value == :closed(list) })
      and not was_cut(past, list.number)
      and every entry in past {
        if entry.outcome is :closed(other) and other.number < list.number {
          was_cut(past, other.number)
        }
      }
    :nothing_to_cut => every entry in past {
      if entry.outcome is :closed(list) { was_cut(past, list.number) }
    }
    :amended(order, cloth) =>
      is_open(past, order.ticket) and is_latest(past, Order { ticket: order.ticket, cloth })
    :not_amended(order, :on_list(number)) => is_on_list(past, order.ticket, number)
    :not_amended(order, :canceled) => was_canceled(past, order.ticket)
    :not_amended(order, :no_such_order) => not was_added(past, order.ticket)
    :found(order, standing) => is_latest(past, order) and stands_at(past, order.ticket, standing)
    :not_found(ticket) => not was_added(past, ticket)
    :overview(orders, lists) =>
      are_the_open_orders(orders, past) and are_the_lists_to_cut(lists, past)
  }
}

pub spec fn before(stamp: Stamp, entries: [Entry]) -> [Entry] {
  entries.filter(entry => entry.stamp.is_before(stamp))
}

// The stamps put the entries in one order, and each outcome is right for all that's before it.
pub spec fn is_one_book(entries: [Entry]) -> Bool {
  every entry in entries {
    is_right(entry.outcome, before(entry.stamp, entries))
      and every other in entries { other.stamp != entry.stamp or other == entry }
  }
}

// The number of the list that has the order.
fn list_of(ticket: Ticket, past: [Entry]) -> Int? {
  claim match result {
    some(number) => is_on_list(past, ticket, number)
    none => not was_listed(past, ticket)
  }

  for entry in past {
    if entry.outcome is :closed(list) and list.orders.any(order => order.ticket == ticket) {
      return list.number
    }
  }

  none
}

fn is_known(ticket: Ticket, past: [Entry]) -> Bool {
  claim result == was_added(past, ticket)

  past.any(entry => entry.outcome is :added(order) and order.ticket == ticket)
}

fn is_canceled(ticket: Ticket, past: [Entry]) -> Bool {
  claim result == was_canceled(past, ticket)

  past.any(entry => entry.outcome.value == :canceled(ticket))
}

fn cancel(ticket: Ticket, past: [Entry]) -> Outcome {
  claim is_right(result, past) and result.answers(:cancel(ticket))

  if list_of(ticket, past) is some(number) { return :too_late(ticket, number) }
  if is_known(ticket, past) { :canceled(ticket) } else { :no_such_order(ticket) }
}

// An order, and the stamp of the entry that gave it this cloth.
data Version { stamp: Stamp, order: Order }

// The orders that have these tickets, each with its latest cloth.
fn latest_orders(tickets: Set<Ticket>, past: [Entry]) -> List<Order> {
  claim every order in result { tickets.has(order.ticket) and is_latest(past, order) }
  claim every ticket in tickets {
    if was_added(past, ticket) { includes(result, ticket) }
  }

  claim has_no_repeats(result)

  var latest = Map<Ticket, Version>()
  for at, entry in past {
    invariant every ticket, version in latest {
      version.order.ticket == ticket
        and tickets.has(ticket)
        and (any seen in past[..at] {
          seen.stamp == version.stamp and seen.outcome.version() == version.order
        })
        and not was_changed_after(past[..at], ticket, version.stamp)
    }

    invariant every seen in past[..at] {
      if seen.outcome.version() is some(order) and tickets.has(order.ticket) {
        latest.has(order.ticket)
      }
    }

    if entry.outcome is :added(order) | :amended(order, _) and tickets.has(order.ticket) {
      if not (latest.get(order.ticket) is some(best) and not best.stamp.is_before(entry.stamp)) {
        latest[order.ticket] = Version { stamp: entry.stamp, order }
      }
    }
  }

  latest.map((_, version) => version.order)
}

// Returns none if no order has the ticket.
fn latest_order(ticket: Ticket, past: [Entry]) -> Order? {
  claim (result is not none) == was_added(past, ticket)
  claim if result is some(order) { order.ticket == ticket and is_latest(past, order) }

  if not is_known(ticket, past) { return none }
  latest_orders(Set.of([ticket]), past)[0]
}

fn amend(order: Order, past: [Entry]) -> Outcome {
  claim is_right(result, past) and result.answers(:amend(order))

  current = latest_order(order.ticket, past) else return :not_amended(order, :no_such_order)
  if list_of(order.ticket, past) is some(number) { return :not_amended(order, :on_list(number)) }
  if is_canceled(order.ticket, past) { return :not_amended(order, :canceled) }
  :amended(order, current.cloth)
}

fn canceled_or_listed_tickets(past: [Entry]) -> Set<Ticket> {
  claim every ticket: Ticket {
    result.has(ticket) == (was_canceled(past, ticket) or was_listed(past, ticket))
  }

  var tickets = Set<Ticket>()
  for at, entry in past {
    invariant every ticket: Ticket {
      tickets.has(ticket) == (was_canceled(past[..at], ticket) or was_listed(past[..at], ticket))
    }

    if entry.outcome is :canceled(ticket) { tickets.add(ticket) }
    if entry.outcome is :closed(list) { tickets.extend(list.orders.map(order => order.ticket)) }
  }

  tickets
}

fn open_orders(past: [Entry]) -> List<Order> {
  claim are_the_open_orders(result, past)

  excluded = canceled_or_listed_tickets(past)
  var open = Set<Ticket>()
  for at, entry in past {
    invariant every ticket: Ticket {
      open.has(ticket) == (was_added(past[..at], ticket) and not excluded.has(ticket))
    }

    if entry.outcome is :added(order) and not excluded.has(order.ticket) { open.add(order.ticket) }
  }

  latest_orders(open, past).sorted_by(order => (order.ticket.shop, order.ticket.number))
}

fn close(past: [Entry]) -> Outcome {
  claim is_right(result, past) and result.answers(:close)

  var latest = 0
  for entry in past {
    if entry.outcome is :closed(list) { latest = max(latest, list.number) }
  }

  :closed(CuttingList { number: latest + 1, orders: open_orders(past) })
}

fn cut_numbers(past: [Entry]) -> Set<Int> {
  claim every number: Int { result.has(number) == was_cut(past, number) }

  var numbers = Set<Int>()
  for entry in past {
    if entry.outcome is :cut(list) { numbers.add(list.number) }
  }

  numbers
}

fn cut(past: [Entry]) -> Outcome {
  claim is_right(result, past) and result.answers(:cut)

  done = cut_numbers(past)
  var oldest: Outcome = :nothing_to_cut
  for entry in past {
    if entry.outcome is :closed(list) and not done.has(list.number) {
      if not (oldest is :cut(best) and best.number <= list.number) { oldest = :cut(list) }
    }
  }

  oldest
}

fn look_up(ticket: Ticket, past: [Entry]) -> Outcome {
  claim is_right(result, past) and result.answers(:look(ticket))

  order = latest_order(ticket, past) else return :not_found(ticket)
  :found(order, match list_of(ticket, past) {
    some(number) if cut_numbers(past).has(number) => :cut_with(number)
    some(number) => :on_list(number)
    none if is_canceled(ticket, past) => :canceled
    none => :open
  })
}

fn lists_to_cut(past: [Entry]) -> List<Int> {
  claim are_the_lists_to_cut(result, past)

  done = cut_numbers(past)
  var numbers = Set<Int>()
  for at, entry in past {
    invariant every number: Int {
      numbers.has(number) == (was_closed(past[..at], number) and not done.has(number))
    }

    if entry.outcome is :closed(list) and not done.has(list.number) { numbers.add(list.number) }
  }

  numbers.keys().sorted()
}

// `past` may be in any order and repeat entries, as it's joined from several shops' histories. A
// new order gets `next_ticket`.
pub fn decide(request: Request, next_ticket: Ticket, past: [Entry]) -> Outcome {
  claim is_right(result, past)
  claim result.answers(request) and result.operation() == request.operation()
  claim if result is :added(order) { order.ticket == next_ticket }

  match request {
    :add(cloth) => :added(Order { ticket: next_ticket, cloth })
    :cancel(ticket) => cancel(ticket, past)
    :close => close(past)
    :cut => cut(past)
    :amend(order) => amend(order, past)
    :look(some(ticket)) => look_up(ticket, past)
    :look(none) => :overview(open_orders(past), lists_to_cut(past))
  }
}

// What must never happen to a customer or a cutter, anywhere in the book.
pub proof fn does_no_harm(entries: [Entry], a: Entry, b: Entry, ticket: Ticket) {
  require is_one_book(entries), entries.has(a), entries.has(b)

  // A canceled order is on no list, whether that was closed before or after.
  claim not (a.outcome.value == :canceled(ticket) and lists(b, ticket))

  // No order is on two lists, no two lists have one number, and no list is cut twice.
  claim if lists(a, ticket) and lists(b, ticket) { a == b }
  claim if a.outcome is :closed(x) and b.outcome is :closed(y) and x.number == y.number { a == b }
  claim if a.outcome is :cut(x) and b.outcome is :cut(y) and x.number == y.number { a == b }

  // No order is lost. Once a later list is closed, it's on a list or was canceled.
  claim if a.outcome is :added(order) and b.outcome is :closed(_) and a.stamp.is_before(b.stamp) {
    was_listed(entries, order.ticket) or was_canceled(entries, order.ticket)
  }
}

spec fn lists(entry: Entry, ticket: Ticket) -> Bool {
  entry.outcome is :closed(list) and includes(list.orders, ticket)
}
