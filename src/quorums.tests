// The reads and writes of add, cancel, close, cut, amend and look.
fn sizes(shops: ShopCount, named: [Operation], copies: ShopCount) -> Text {
  plan = pick(shops, complete_ranking(named) else panic("a repeat"), copies)
  plan.quorums.map(quorum => "{quorum.reads}/{quorum.writes}").join(" ")
}

test sizes {
  5, [:add], 1          => "0/1 5/1 5/3 3/3 5/1 5/0"
  5, [:add], 2          => "0/2 4/2 4/3 3/3 4/2 4/0"
  5, [:cancel], 1       => "0/5 1/1 5/5 3/3 5/1 5/0"
  5, [:close], 1        => "0/3 3/3 3/3 3/3 3/3 3/0"
  1, [:cut], 1          => "0/1 1/1 1/1 1/1 1/1 1/0"
  3, [:cut], 3          => "0/3 1/3 1/3 1/3 1/3 1/0"
  5, [:look], 2         => "0/5 1/5 1/5 1/5 1/5 1/0"
  4, [:amend, :look], 1 => "0/3 2/3 2/3 2/3 2/3 2/0"
  5, [:amend], 1        => "0/3 3/3 3/3 3/3 3/3 3/0"
}

test "the largest number of shops doesn't overflow" {
  plan = pick(Int.max_value(), [:add, :cancel, :close, :cut, :amend, :look], 1)
  expect plan.quorum(:close).reads == Int.max_value()
}

expect complete_ranking([:cut, :cancel]) == [Operation.cut, :cancel, :add, :close, :amend, :look]
expect complete_ranking([:cut, :cut]) is none
