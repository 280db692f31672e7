// Picks each operation's read and write quorum sizes from the owner's ranking.
import ./operations { Operation, must_see, operation_count }

pub type ShopCount = Int where it >= 1

// Every operation, most important first.
pub type Ranking = List<Operation>
  where it.size == operation_count and Operation.all.all(each => it.has(each))

// How many shops an operation gathers histories from, and how many record its result.
pub data Quorum { reads: Int, writes: Int }

// The same shops can be read and written, so the larger size is how many have to be reachable.
pub fn Quorum.needs(self) -> Int {
  claim result >= @reads and result >= @writes and (result == @reads or result == @writes)

  max(@reads, @writes)
}

// A quorum for each operation.
pub type Plan { pub readonly shops: ShopCount, quorums: [Quorum; operation_count] }
  claim is_safe(@quorums, @shops)

pub spec fn is_safe(quorums: [Quorum; operation_count], shops: Int) -> Bool {
  (every quorum in quorums { 0 <= quorum.reads <= shops and 0 <= quorum.writes <= shops })
    and (every operation: Operation {
      (quorums[Int(operation)].writes == 0) == (operation == :look)
    })
    and every reader: Operation {
      every writer: Operation {
        if must_see(reader, writer) {
          quorums[Int(reader)].reads + quorums[Int(writer)].writes > shops
        }
      }
    }
}

pub fn Plan.quorum(self, operation: Operation) -> Quorum { @quorums[Int(operation)] }

pub fn Plan.can_proceed(self, operation: Operation, reachable: Int) -> Bool {
  claim result == (reachable >= @quorum(operation).reads and reachable >= @quorum(operation).writes)

  reachable >= @quorum(operation).needs()
}

// Puts the operations that the owner left out last. Returns none if one is named twice.
pub fn complete_ranking(named: [Operation]) -> Ranking? {
  claim if result is some(ranking) { named.is_prefix_of(ranking) }

  Ranking.of(named + Operation.all.filter(operation => not named.has(operation)))
}

// The smallest number of shops that's sure to include one of any `others`.
fn to_overlap(others: Int, shops: ShopCount) -> Int { shops - others + 1 }

fn fewest_writes(operation: Operation, copies: Int) -> Int {
  if operation.records() { copies } else { 0 }
}

// Gives each operation in turn the fewest shops that those above it allow. One that hasn't had its
// turn counts as needing every shop, which asks nothing of the rest.
fn shops_needed(shops: ShopCount, ranking: Ranking, copies: ShopCount) -> [Int; operation_count] {
  var needs: [Int; operation_count] = [shops; operation_count]
  for operation in ranking {
    var fewest = fewest_writes(operation, copies)
    for other in Operation.all {
      if must_see(operation, other) or must_see(other, operation) {
        bound = if other == operation {
          shops / 2 + 1
        } else {
          to_overlap(needs[Int(other)], shops)
        }

        fewest = max(fewest, bound)
      }
    }

    needs[Int(operation)] = fewest
  }

  needs
}

// The operation at this place in the ranking couldn't do with one shop fewer. It would keep too few
// copies, have no shop at all, or miss itself or an operation above it.
spec fn is_tight(plan: Plan, ranking: Ranking, copies: Int, place: Int) -> Bool {
  require 0 <= place < operation_count

  operation = ranking[place]
  fewer = plan.quorum(operation).needs() - 1
  fewer < (if operation == :look { 1 } else { copies })
    or (must_see(operation, operation) and fewer + fewer <= plan.shops)
    or any above in ranking[..place] {
      (must_see(operation, above) or must_see(above, operation))
        and fewer + plan.quorum(above).needs() <= plan.shops
    }
}

// Every result but a look's is written to at least `copies` shops.
pub fn pick(shops: ShopCount, ranking: Ranking, copies: ShopCount) -> Plan {
  require copies <= shops

  claim result.shops == shops
  claim every operation: Operation {
    operation == :look or result.quorum(operation).writes >= copies
  }

  claim every place in 0..operation_count { is_tight(result, ranking, copies, place) }

  needs = shops_needed(shops, ranking, copies)
  var quorums = [Quorum { reads: 0, writes: 0 }; operation_count]
  for writer in Operation.all {
    edit writes = quorums[Int(writer)].writes
    writes = fewest_writes(writer, copies)
    for reader in Operation.all {
      if must_see(reader, writer) { writes = max(writes, to_overlap(needs[Int(reader)], shops)) }
    }
  }

  for reader in Operation.all {
    for writer in Operation.all {
      if must_see(reader, writer) {
        reads = to_overlap(quorums[Int(writer)].writes, shops)
        quorums[Int(reader)].reads = max(quorums[Int(reader)].reads, reads)
      }
    }
  }

  Plan { shops, quorums }
}

// No safe sizes serve an operation with fewer shops, unless one that's ranked above it needs more.
pub proof fn nothing_is_better(
  shops: ShopCount,
  ranking: Ranking,
  copies: ShopCount,
  rival: [Quorum; operation_count],
  place: Int,
) {
  require copies <= shops, 0 <= place < operation_count
  require is_safe(rival, shops)
  require every operation: Operation {
    operation == :look or rival[Int(operation)].writes >= copies
  }

  require every above in ranking[..place] {
    rival[Int(above)].needs() <= pick(shops, ranking, copies).quorum(above).needs()
  }

  claim pick(shops, ranking, copies).quorum(ranking[place]).needs()
    <= rival[Int(ranking[place])].needs()
}
