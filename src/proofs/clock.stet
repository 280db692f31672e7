// Why stamps agree with the order in which things really happened, though no shop has a clock.
part of cluster

spec fn latest_times(shops: [Shop]) -> [Int] { shops.map(shop => shop.keeper.latest_time) }

// The keepers that recorded an entry have reached its time.
proof fn completed_entry_has_spread(cluster: Cluster, slot: Slot, asked: Submission) {
  require asked.times == latest_times(cluster.shops)

  claim if cluster.entry_at(slot) is some(entry) { has_spread(asked, cluster.plan, entry) }

  if cluster.entry_at(slot) is some(entry) {
    spec desk = cluster.shops[slot.shop].desks[Int(slot.operation)]
    prove every writers: Set<ShopId> {
      if is_recorded(desk.heard, entry, writers) {
        asked.were_at_or_after(writers, entry.stamp.time)
      }
    }
  }
}

// One of the keepers that had reached the one time is among those that the other time passed.
proof fn passed_time_is_later(
  asked: Submission,
  passing: Int,
  callers: Int,
  reached: Int,
  writers: Int,
) {
  require asked.is_passed_by(passing, callers), asked.had_reached(reached, writers)
  require callers + writers > asked.times.size

  claim reached < passing

  prove every behind: Set<ShopId> {
    every ahead: Set<ShopId> {
      if behind.size + ahead.size > asked.times.size
          and asked.were_before(behind, passing)
          and asked.were_at_or_after(ahead, reached) {
        reached < passing
      }
    }
  } by {
    quorums_meet(behind, ahead, asked.times.size)
  }
}
