// Few enough shops for a generated test to play quickly.
pub type FewShops = Int where 1 <= it <= 5

// The plan of an owner who ranks just one operation.
pub fn plan_for(shops: ShopCount, first: Operation, copies: ShopCount = 1) -> Plan {
  pick(shops, complete_ranking([first]) else panic("a repeat"), copies)
}

// The reads and writes of add, cancel, close, cut, amend and look.
fn sizes(shops: ShopCount, named: [Operation], copies: ShopCount) -> Text {
  plan = pick(shops, complete_ranking(named) else panic("a repeat"), copies)
  plan.quorums.map(quorum => "{quorum.reads}/{quorum.writes}").join(" ")
}

test sizes {
  5, [:add], 1          => "0/1 5/1 5/3 3/3 5/1 5/0"
  5, [:add], 2          => "0/2 4/2 4/3 3/3 4/2 4/0"
  5, [:cancel], 1       => "0/5 1/1 5/5 3/3 5/1 5/0"
  5, [:close], 1        => "0/3 3/3 3/3 3/3 3/3 3/0"
  1, [:cut], 1          => "0/1 1/1 1/1 1/1 1/1 1/0"
  3, [:cut], 3          => "0/3 1/3 1/3 1/3 1/3 1/0"
  5, [:look], 2         => "0/5 1/5 1/5 1/5 1/5 1/0"
  4, [:amend, :look], 1 => "0/3 2/3 2/3 2/3 2/3 2/0"
  5, [:amend], 1        => "0/3 3/3 3/3 3/3 3/3 3/0"
}

test "the largest number of shops doesn't overflow" {
  plan = pick(Int.max_value(), [:add, :cancel, :close, :cut, :amend, :look], 1)
  expect plan.quorum(:close).reads == Int.max_value()
}

expect complete_ranking([:cut, :cancel]) == [Operation.cut, :cancel, :add, :close, :amend, :look]
expect complete_ranking([:cut, :cut]) is none

// The sizes of add, cancel, close and cut, picked as if there were no other operations.
fn sizes_of_four(shops: Int, ranking: [Operation], copies: Int) -> List<Quorum> {
  var needs = List.filled(4, shops)
  for operation in ranking {
    needs[Int(operation)] = max(
      copies,
      ranking
          .map(other => {
            if not must_see(operation, other) and not must_see(other, operation) { return 0 }
            if other == operation { shops / 2 + 1 } else { shops + 1 - needs[Int(other)] }
          })
          .max()
        else 0,
    )
  }

  writes = Operation.all[..4].map(writer => {
    readers = ranking.filter(reader => must_see(reader, writer))
    max(copies, readers.map(reader => shops + 1 - needs[Int(reader)]).max() else 0)
  })

  Operation.all[..4].map(reader => {
    writers = ranking.filter(writer => must_see(reader, writer))
    reads = writers.map(writer => shops + 1 - writes[Int(writer)]).max() else 0
    Quorum { reads, writes: writes[Int(reader)] }
  })
}

test "a ranking that names neither amend nor look sizes the others as if there were just four" {
  var four: List<Operation> = [:add, :cancel, :close, :cut], named = List<Operation>()
  while not four.is_empty() { named.push(four.remove(each(0..four.size))) }
  for shops in 1..=12 {
    for copies in 1..=shops {
      plan = pick(shops, complete_ranking(named) else panic("a repeat"), copies)
      expect plan.quorums[..4] == sizes_of_four(shops, named, copies)
    }
  }
}
