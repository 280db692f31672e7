// The order book's operations, which of them must see which, and which wait their turn.

// They're declared in the default ranking, most important first.
pub type Operation = add | cancel | close | cut | amend | look

pub const operation_count = Operation.all.size

// Whether it leaves an entry with the shops.
pub fn Operation.records(self) -> Bool { self != :look }

// Whether the answer to `reader` can depend on an earlier `writer`.
pub table must_see(reader: Operation, writer: Operation) -> Bool {
  :cancel | :add or :close                      => true  // Was the order taken, and is it too late?
  :close  | :add or :cancel or :close or :amend => true  // Which orders are open, and for what?
  :cut    | :close or :cut                      => true  // Which list is next?
  :amend  | :add or :cancel or :close or :amend => true  // Is the order open, and for what?
  :look   | :look                               => false
  :look   | _                                   => true  // Where does everything stand?
  _       | _                                   => false
}

// Whether a request waits until one of another kind, asked for earlier at its shop, is answered.
pub table waits_for(later: Operation, earlier: Operation) -> Bool {
  :close | :add or :cancel or :amend => true
  :cut   | :close                    => true
  _      | _                         => false
}

// Whether a request keeps its turn behind one that was asked for earlier at its shop. Each does
// behind its own kind, as they share a queue. A cut that's let go first needn't behind a close.
pub spec fn keeps_turn_behind(
  later: Operation,
  earlier: Operation,
  is_cut_let_first: Bool,
) -> Bool {
  later == earlier or (waits_for(later, earlier) and not (later == :cut and is_cut_let_first))
}
