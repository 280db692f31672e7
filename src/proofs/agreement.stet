// Why shops that each follow their own rules keep one book between them.
part of cluster

// An entry is completed when its own shop says so.
spec fn is_completed(shops: [Shop], entry: Entry) -> Bool {
  is_true(shops, 0, :verdict(entry, :completed))
}

proof fn quorums_meet(readers: Set<ShopId>, writers: Set<ShopId>, count: Int) {
  require every shop in readers { shop < count }, every shop in writers { shop < count }
  require count >= 0, readers.size + writers.size > count

  claim any shop in readers { writers.has(shop) }

  if not any shop in readers { writers.has(shop) } {
    pigeonhole_in_range(readers.keys() + writers.keys(), shop => shop, 0, count)
  }
}

// The heart of it. Some shop both recorded the entry and gave the reader its history, and it stands
// by that history.
proof fn reader_sees(
  shops: [Shop],
  plan: Plan,
  heard: [Said],
  reader: Stamp,
  readers: Set<ShopId>,
  past: [Entry],
  entry: Entry,
) {
  require is_sound(shops, plan), every said in heard { is_true(shops, said.from, said.message) }
  require is_gathered(heard, reader, readers, past)
  require readers.size >= plan.quorum(reader.operation).reads
  require is_completed(shops, entry), reader.depends_on(entry.stamp)

  claim past.has(entry)

  spec desk = shops[entry.stamp.shop].desks[Int(entry.stamp.operation)]
  spec writes = plan.quorum(entry.stamp.operation).writes
  prove is_written(desk.heard, entry, writes)
  prove every writers: Set<ShopId> {
    if writers.size >= writes and is_recorded(desk.heard, entry, writers) { past.has(entry) }
  } by {
    prove every shop in writers { shop < shops.size and shops[shop].keeper.holds(entry) }
    quorums_meet(readers, writers, shops.size)
  }
}

// The table is enough: the entries that an operation needn't see can't change its outcome.
proof fn unseen_entries_dont_matter(outcome: Outcome, seen: [Entry], past: [Entry]) {
  require every entry in seen { past.has(entry) }
  require every entry in past {
    if must_see(outcome.operation(), entry.outcome.operation()) { seen.has(entry) }
  }

  require is_right(outcome, seen)

  claim is_right(outcome, past)
}

proof fn completed_entry_is_right(shops: [Shop], plan: Plan, entry: Entry, earlier: [Entry]) {
  require is_sound(shops, plan), is_completed(shops, entry)
  require every other: Entry {
    earlier.has(other) == (is_completed(shops, other) and other.stamp.is_before(entry.stamp))
  }

  claim is_right(entry.outcome, earlier)

  spec desk = shops[entry.stamp.shop].desks[Int(entry.stamp.operation)]
  spec reads = plan.quorum(entry.stamp.operation).reads

  // An operation that reads nothing has nothing that it must see.
  if reads == 0 and is_right(entry.outcome, []) {
    unseen_entries_dont_matter(entry.outcome, [], earlier)
    return
  }

  // The outcome is right for what some read quorum told the desk.
  prove is_decided(desk.heard, entry, reads)
  prove every said in desk.heard { is_true(shops, said.from, said.message) }
  prove every readers: Set<ShopId> {
    every past: List<Entry> {
      if readers.size >= reads
          and is_gathered(desk.heard, entry.stamp, readers, past)
          and is_right(entry.outcome, past) {
        is_right(entry.outcome, earlier)
      }
    }
  } by {
    prove every other in earlier {
      if must_see(entry.outcome.operation(), other.outcome.operation()) { past.has(other) }
    } by {
      reader_sees(shops, plan, desk.heard, entry.stamp, readers, past, other)
    }

    // And the readers gave nothing but completed, earlier entries.
    prove every other in past { earlier.has(other) }
    unseen_entries_dont_matter(entry.outcome, past, earlier)
  }
}

proof fn completed_entry_has_a_slot(cluster: Cluster, entry: Entry) {
  claim is_completed(cluster.shops, entry) == any slot: Slot { cluster.entry_at(slot) == entry }

  if is_completed(cluster.shops, entry) {
    spec desk = cluster.shops[entry.stamp.shop].desks[Int(entry.stamp.operation)]
    if desk.completed.find(entry) is some(position) {
      spec slot = Slot { shop: entry.stamp.shop, operation: entry.stamp.operation, position }
      prove cluster.entry_at(slot) == entry
    }
  }
}

spec fn stays_true(before: [Shop], after: [Shop]) -> Bool {
  every from: ShopId {
    every message: Message {
      if is_true(before, from, message) { is_true(after, from, message) }
    }
  }
}

// The histories that the reader was given are as good later as they were then. So they have every
// entry that it will ever depend on, and those had been completed.
proof fn reader_was_completed_last(
  before: [Shop],
  after: [Shop],
  plan: Plan,
  reader: Entry,
  entry: Entry,
) {
  require is_sound(before, plan), is_sound(after, plan), stays_true(before, after)
  require is_completed(before, reader), is_completed(after, entry)

  claim if reader.stamp.depends_on(entry.stamp) { is_completed(before, entry) }

  if not reader.stamp.depends_on(entry.stamp) { return }
  spec desk = before[reader.stamp.shop].desks[Int(reader.stamp.operation)]
  spec reads = plan.quorum(reader.stamp.operation).reads
  prove reads > 0 and is_decided(desk.heard, reader, reads)
  prove every said in desk.heard { is_true(before, said.from, said.message) }
  prove every said in desk.heard { is_true(after, said.from, said.message) }
  prove every readers: Set<ShopId> {
    every past: List<Entry> {
      if readers.size >= reads and is_gathered(desk.heard, reader.stamp, readers, past) {
        is_completed(before, entry)
      }
    }
  } by {
    reader_sees(after, plan, desk.heard, reader.stamp, readers, past, entry)
  }
}
