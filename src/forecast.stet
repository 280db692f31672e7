// Which operations a group of shops can serve, if no further outage comes and no message is lost.
import ./book { Entry, ShopId, Stamp }
import ./cluster { Cluster }
import ./messages { Message }
import ./operations { Operation, must_see }
import ./quorums { Plan }

pub data Forecast {
  group: List<ShopId>,
  can_proceed: List<Operation>,
  // The makers of the entries that hold up an operation which has enough shops.
  in_doubt: List<ShopId>,
}

// If so, a cut that waited for a close would break the forecast's promise.
pub fn Forecast.lets_cut_first(self) -> Bool {
  @can_proceed.has(:cut) and not @can_proceed.has(:close)
}

// For each shop of the group, the doubts that it will be left with, as nobody there can settle
// them.
fn lasting_doubts(
  cluster: Cluster,
  group: [ShopId],
  incoming: [List<Message>],
) -> List<List<Stamp>> {
  doubts = group.map(shop => cluster.shops[shop].keeper.doubts_after(incoming[shop]))
  var lasting = Set<Entry>()
  for entries in doubts { lasting.add_all(entries) }

  // An entry's maker can settle it, and so can a shop that has the entry and its verdict. One that
  // has yet to get the entry can't be counted on, since a new reader may make it refuse the entry.
  for at, shop in group {
    keeper = cluster.shops[shop].keeper
    lasting.retain(entry => {
      will_know = keeper.has_recorded(entry) and not doubts[at].has(entry)
      entry.stamp.shop != shop and not will_know
    })
  }

  doubts.map(entries => entries.intersection(lasting).map(entry => entry.stamp))
}

// How many shops are free of doubt about what the operation must see.
fn free_count(doubts: [List<Stamp>], operation: Operation) -> Int {
  claim result == doubts.size or any stamps in doubts {
    any stamp in stamps { must_see(operation, stamp.operation) }
  }

  doubts.count(stamps => not stamps.any(stamp => must_see(operation, stamp.operation)))
}

// `doubts` has the lasting doubts of each shop of the group.
fn judge(plan: Plan, group: [ShopId], doubts: [List<Stamp>]) -> Forecast {
  require doubts.size == group.size

  // Nothing is promised without its quorum, and what has its quorum never waits unexplained.
  claim every operation in result.can_proceed { plan.can_proceed(operation, group.size) }
  claim every operation: Operation {
    if plan.can_proceed(operation, group.size) and result.in_doubt.is_empty() {
      result.can_proceed.has(operation)
    }
  }

  in_reach = Operation.all.filter(operation => plan.can_proceed(operation, group.size))
  held_up =
    in_reach.filter(operation => free_count(doubts, operation) < plan.quorum(operation).reads)
  in_the_way = doubts.flat_map(stamps => {
    stamps.filter(stamp => held_up.any(operation => must_see(operation, stamp.operation)))
  })

  prove every _ in held_up { not in_the_way.is_empty() }
  makers = Set.of(in_the_way.map(stamp => stamp.shop))
  prove if not in_the_way.is_empty() { makers.has(in_the_way[0].shop) }
  Forecast {
    group,
    can_proceed: in_reach.filter(operation => not held_up.has(operation)),
    in_doubt: makers.keys().sorted(),
  }
}

// `incoming` has the messages that are about to reach each of the cluster's shops, in order. They
// count because an entry or a verdict may outlive its sender's power.
pub fn Forecast.new(cluster: Cluster, group: [ShopId], incoming: [List<Message>]) -> Forecast {
  judge(cluster.plan, group, lasting_doubts(cluster, group, incoming))
}
