// Picks each operation's read and write quorum sizes from the owner's ranking.
import ./operations { Operation, must_see, operation_count }

pub type ShopCount = Int where it >= 1

// Every operation, most important first.
pub type Ranking = List<Operation>
  where it.size == operation_count and Operation.all.all(each => it.has(each))

// How many shops an operation gathers histories from, and how many record its result.
pub data Quorum { reads: Int, writes: Int }

// The same shops can be read and written, so the larger size is how many have to be reachable.
pub fn Quorum.needs(self) -> Int {
  claim result >= @reads and result >= @writes and (result == @reads or result == @writes)

  max(@reads, @writes)
}

// A quorum for each operation.
pub type Plan { pub readonly shops: ShopCount, quorums: List<Quorum> }
  claim is_safe(@quorums, @shops)

pub spec fn is_safe(quorums: [Quorum], shops: Int) -> Bool {
  quorums.size == operation_count
    and (every quorum in quorums { 0 <= quorum.reads <= shops and 0 <= quorum.writes <= shops })
    and (every operation: Operation {
      (quorums[Int(operation)].writes == 0) == (operation == :look)
    })
    and every reader: Operation {
      every writer: Operation {
        if must_see(reader, writer) {
          quorums[Int(reader)].reads + quorums[Int(writer)].writes > shops
        }
      }
    }
}

pub fn Plan.quorum(self, operation: Operation) -> Quorum { @quorums[Int(operation)] }

pub fn Plan.can_proceed(self, operation: Operation, reachable: Int) -> Bool {
  claim result == (reachable >= @quorum(operation).reads and reachable >= @quorum(operation).writes)

  reachable >= @quorum(operation).needs()
}

// Puts the operations that the owner left out last. Returns none if one is named twice.
pub fn complete_ranking(named: [Operation]) -> Ranking? {
  claim if result is some(ranking) { named.is_prefix_of(ranking) }

  Ranking.of(named + Operation.all.filter(operation => not named.has(operation)))
}

// The smallest number of shops that's sure to include one of any `others`.
fn to_overlap(others: Int, shops: ShopCount) -> Int { shops - others + 1 }

fn must_meet(a: Operation, b: Operation) -> Bool { must_see(a, b) or must_see(b, a) }

// How many shops the operation needs, to be sure of sharing one with the other.
fn to_meet(
  operation: Operation,
  other: Operation,
  needs: [Int; operation_count],
  shops: ShopCount,
) -> Int {
  if other == operation { shops / 2 + 1 } else { to_overlap(needs[Int(other)], shops) }
}

fn fewest_writes(operation: Operation, copies: Int) -> Int {
  if operation.records() { copies } else { 0 }
}

// The operation couldn't do with one shop fewer. It would keep too few copies, have no shop at all,
// or miss itself or an operation above it.
spec fn is_tight(
  operation: Operation,
  above: [Operation],
  needs: [Int],
  shops: Int,
  copies: Int,
) -> Bool {
  require needs.size == operation_count

  fewer = needs[Int(operation)] - 1
  fewer < (if operation == :look { 1 } else { copies })
    or (must_see(operation, operation) and fewer + fewer <= shops)
    or any other in above {
      (must_see(operation, other) or must_see(other, operation))
        and fewer + needs[Int(other)] <= shops
    }
}

// The fewest shops that the operation can do with, if the others need these.
fn fewest_shops(
  operation: Operation,
  needs: [Int; operation_count],
  shops: ShopCount,
  copies: Int,
) -> Int {
  claim result >= fewest_writes(operation, copies) and every other: Operation {
    if must_meet(operation, other) { result >= to_meet(operation, other, needs, shops) }
  }

  claim result == fewest_writes(operation, copies) or any other: Operation {
    must_meet(operation, other) and result == to_meet(operation, other, needs, shops)
  }

  var fewest = fewest_writes(operation, copies)
  for other in Operation.all {
    if must_meet(operation, other) {
      fewest = max(fewest, to_meet(operation, other, needs, shops))
    }
  }

  fewest
}

// Goes down the ranking, and gives each operation the fewest shops that those above it allow. One
// that's yet to be sized counts as needing every shop, which asks nothing of the rest.
fn shops_needed(shops: ShopCount, ranking: Ranking, copies: ShopCount) -> [Int; operation_count] {
  require copies <= shops

  claim can_all_meet(result, shops, copies)
  claim every place, operation in ranking {
    is_tight(operation, ranking[..place], result, shops, copies)
  }

  var needs: [Int; operation_count] = [shops; operation_count]
  for at, operation in ranking {
    invariant can_all_meet(needs, shops, copies)
    invariant every other: Operation { ranking[..at].has(other) or needs[Int(other)] == shops }
    invariant every place in 0..at {
      is_tight(ranking[place], ranking[..place], needs, shops, copies)
    }

    needs[Int(operation)] = fewest_shops(operation, needs, shops, copies)
  }

  needs
}

// There are safe sizes that need no more shops than these.
spec fn can_all_meet(needs: [Int; operation_count], shops: Int, copies: Int) -> Bool {
  every reader: Operation {
    fewest_writes(reader, copies) <= needs[Int(reader)] <= shops and every writer: Operation {
      if must_see(reader, writer) { needs[Int(reader)] + needs[Int(writer)] > shops }
    }
  }
}

// The fewest shops that every reader is sure to meet, given how many it may need.
fn write_size(
  writer: Operation,
  needs: [Int; operation_count],
  shops: ShopCount,
  copies: Int,
) -> Int {
  claim result >= fewest_writes(writer, copies) and every reader: Operation {
    if must_see(reader, writer) { result + needs[Int(reader)] > shops }
  }

  claim result == fewest_writes(writer, copies) or any reader: Operation {
    must_see(reader, writer) and result + needs[Int(reader)] == shops + 1
  }

  var writes = fewest_writes(writer, copies)
  for reader in Operation.all {
    if must_see(reader, writer) { writes = max(writes, to_overlap(needs[Int(reader)], shops)) }
  }

  writes
}

// The fewest shops that are sure to meet every writer that the reader must see.
fn read_size(reader: Operation, writes: [Int], shops: ShopCount) -> Int {
  require writes.size == operation_count

  claim result >= 0 and every writer: Operation {
    if must_see(reader, writer) { result + writes[Int(writer)] > shops }
  }

  claim result == 0 or any writer: Operation {
    must_see(reader, writer) and result + writes[Int(writer)] == shops + 1
  }

  var reads = 0
  for writer in Operation.all {
    if must_see(reader, writer) { reads = max(reads, to_overlap(writes[Int(writer)], shops)) }
  }

  reads
}

// Every result but a look's is written to at least `copies` shops.
pub fn pick(shops: ShopCount, ranking: Ranking, copies: ShopCount) -> Plan {
  require copies <= shops

  claim result.shops == shops
  claim every operation: Operation {
    operation == :look or result.quorum(operation).writes >= copies
  }

  // A close that has its quorum never waits its turn behind a request that hasn't.
  claim every operation: Operation {
    if operation is :add | :cancel | :amend {
      result.quorum(operation).reads <= result.quorum(:close).reads
        and result.quorum(operation).writes <= result.quorum(:close).writes
    }
  }

  claim every place, operation in ranking {
    is_tight(
      operation,
      ranking[..place],
      result.quorums.map(quorum => quorum.needs()),
      shops,
      copies,
    )
  }

  needs = shops_needed(shops, ranking, copies)
  writes = Operation.all.map(writer => write_size(writer, needs, shops, copies))
  quorums = Operation.all.map(operation => Quorum {
    reads: read_size(operation, writes, shops),
    writes: writes[Int(operation)],
  })

  prove every operation: Operation { quorums[Int(operation)].needs() <= needs[Int(operation)] }
  Plan { shops, quorums }
}

// No safe sizes serve an operation with fewer shops, unless one that's ranked above it needs more.
pub proof fn nothing_is_better(
  shops: ShopCount,
  ranking: Ranking,
  copies: ShopCount,
  rival: [Quorum; operation_count],
  place: Int,
) {
  require copies <= shops, 0 <= place < operation_count
  require is_safe(rival, shops)
  require every operation: Operation {
    operation == :look or rival[Int(operation)].writes >= copies
  }

  require every above in ranking[..place] {
    rival[Int(above)].needs() <= pick(shops, ranking, copies).quorum(above).needs()
  }

  claim pick(shops, ranking, copies).quorum(ranking[place]).needs()
    <= rival[Int(ranking[place])].needs()
}
