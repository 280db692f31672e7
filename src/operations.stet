// The order book's operations, and which of them must see which.

// They're declared in the default ranking, most important first.
pub type Operation = add | cancel | close | cut

pub const operation_count = Operation.all.size

// Whether the answer to `reader` can depend on an earlier `writer`.
pub table must_see(reader: Operation, writer: Operation) -> Bool {
  :cancel | :add or :close            => true  // Was the order taken, and is it too late?
  :close  | :add or :cancel or :close => true  // Which orders are still open?
  :cut    | :close or :cut            => true  // Which list is next?
  _       | _                         => false
}
