import ./book { CuttingList, Order }
import ./pacing { giving_way_ticks, patience, starving_streak }
import ./quorums { plan_for }

// Shop 0's desk, of three shops that each operation needs two of, with one request under way.
fn desk_with(request: Request) -> Desk {
  var desk = Desk.new(plan_for(3, :close), 0, request.operation())
  desk.submit(0, request, proof_only([]))
  expect desk.start(0) == messages.to_all(0, 3, :roll_call(desk.stamp))
  desk
}

fn order(shop: ShopId) -> Order { Order { ticket: Ticket { shop, number: 1 }, cloth: "linen" } }

fn added(shop: ShopId) -> Entry {
  Entry(Stamp { time: 1, shop, operation: :add }, :added(order(shop)))
}

// A desk that has asked the shops to record `added(0)`.
fn recording_desk() -> Desk {
  var desk = desk_with(:add("linen"))
  expect desk.hear(0, :present(added(0).stamp, 0)).is_empty()
  expect desk.hear(1, :present(added(0).stamp, 0)) == messages.to_all(0, 3, :record(added(0)))
  desk
}

test "a close calls the roll, joins two histories and records the list" {
  var desk = desk_with(:close)
  first = Stamp { time: 1, shop: 0, operation: :close }
  stamp = Stamp { ..first, time: 8 }
  expect desk.hear(1, :present(first, 7)).is_empty()
  expect desk.hear(2, :present(first, 3)) == messages.to_all(0, 3, :gather(stamp, []))

  entry = Entry(stamp, :closed(CuttingList { number: 1, orders: [order(1), order(2)] }))
  expect desk.hear(0, :history(first, [])).is_empty()  // This answers some other question.
  expect desk.hear(2, :history(stamp, [added(2)])).is_empty()
  expect desk.hear(1, :history(stamp, [added(1)])) == messages.to_all(0, 3, :record(entry))

  expect desk.hear(0, :recorded(entry)).is_empty()
  expect desk.hear(1, :recorded(entry)) == messages.to_all(0, 3, :verdict(entry, :completed))
  expect desk.completed == [entry] and desk.queue.is_empty()
}

test "a look is completed by its histories, and sends nothing more" {
  var desk = desk_with(:look(none))
  for shop in [1, 2] { _ = desk.hear(shop, :present(desk.stamp, 7)) }
  stamp = desk.stamp
  expect desk.hear(2, :history(stamp, [added(2)])).is_empty() and desk.completed.is_empty()
  expect desk.hear(1, :history(stamp, [added(1)])).is_empty()
  expect desk.completed == [Entry(stamp, :overview([order(1), order(2)], []))]
}

test "a desk attempts no request until it's started" {
  var desk = recording_desk()
  desk.submit(1, :add("wool"), proof_only([]))
  expect desk.hear(0, :recorded(added(0))).is_empty()
  expect desk.hear(1, :recorded(added(0))) == messages.to_all(0, 3, :verdict(added(0), :completed))
  for _ in 0..2 * patience { expect desk.tick(0).is_empty() }
  expect desk.start(7) == messages.to_all(0, 3, :roll_call(Stamp { ..added(0).stamp, time: 8 }))
}

test "one shop's answer counts once, and only the others are asked again" {
  var desk = recording_desk()
  for _ in 0..2 { expect desk.hear(1, :recorded(added(0))).is_empty() }
  expect desk.tick(0).is_empty()  // The question gets one whole tick to be answered.
  expect desk.tick(0).map(each => each.to) == [0, 2]
  expect desk.completed.is_empty() and desk.verdict_on(added(0)) is none
}

// Shops 1 and 2 answer the roll and give their histories, each time after this many ticks. Returns
// what the desk sends at the end.
fn Desk.gather_after(edit self, ticks: Int) -> List<Envelope> {
  for _ in 0..ticks { _ = @tick(0) }
  for shop in [1, 2] { _ = @hear(shop, :present(@stamp, 0)) }
  for _ in 0..ticks { _ = @tick(0) }
  _ = @hear(1, :history(@stamp, []))
  @hear(2, :history(@stamp, []))
}

test "a request that was held up starts afresh once, however slow its fresh attempt is" {
  var desk = desk_with(:cut)
  expect desk.gather_after(2) == messages.to_all(0, 3, :roll_call(desk.stamp))
  expect desk.gather_after(each(0..2 * patience))[0].message is :record(_)
}

test "a request that's answered before it asks again needs no fresh start" {
  var desk = desk_with(:cut)
  expect desk.gather_after(each(0, 1))[0].message is :record(_)
}

test "each request in the queue gets a fresh start of its own" {
  var desk = desk_with(:cut)
  desk.submit(1, :cut, proof_only([]))
  _ = desk.gather_after(2)
  _ = desk.gather_after(0)
  entry = Entry(desk.stamp, :nothing_to_cut)
  for shop in [1, 2] { _ = desk.hear(shop, :recorded(entry)) }
  expect desk.completed == [entry]
  _ = desk.start(0)
  expect desk.gather_after(2) == messages.to_all(0, 3, :roll_call(desk.stamp))
}

test "a request whose fresh attempt is cut off has to start afresh again" {
  var desk = desk_with(:cut)
  _ = desk.gather_after(2)
  if each(true, false) {
    desk.lose_power()
  } else {
    for _ in 0..2 * patience { _ = desk.tick(0) }
  }

  _ = desk.tick(0)
  expect desk.gather_after(2) == messages.to_all(0, 3, :roll_call(desk.stamp))
}

test "a request that's stuck as it gathers keeps its stamp, and later begins anew" {
  var desk = desk_with(:cut)
  for shop in [1, 2] { _ = desk.hear(shop, :present(desk.stamp, 0)) }
  stamp = desk.stamp
  _ = desk.hear(1, :history(stamp, []))
  _ = desk.tick(0)
  for _ in 0..4 * patience {
    expect desk.tick(0) == [0, 2].map(to => Envelope { from: 0, to, message: :gather(stamp, []) })
    expect desk.is_held_up()
  }

  // Shop 1 may be long gone, so these two answers don't show that the wait is over.
  expect desk.hear(2, :history(stamp, [])) == messages.to_all(0, 3, :roll_call(desk.stamp))
  if each(false, true) {
    expect desk.gather_after(2) == messages.to_all(0, 3, :roll_call(desk.stamp))
  }

  expect desk.gather_after(0)[0].message is :record(_)
}

type Mishap = overtaken | silence | power_cut

test "an abandoned attempt is never completed, and its request is tried again" {
  var desk = recording_desk()
  match each(Mishap.all) {
    :overtaken => _ = desk.hear(2, :overtaken(added(0).stamp, 5, :close))
    :silence => for _ in 0..patience { _ = desk.tick(0) }
    :power_cut => desk.lose_power()
  }

  for shop in 0..3 { expect desk.hear(shop, :recorded(added(0))).is_empty() }
  expect desk.hear(1, :inquiry(added(0).stamp))
    == [Envelope { from: 0, to: 1, message: :verdict(added(0), :abandoned) }]
  expect desk.tick(0) == messages.to_all(0, 3, :roll_call(desk.stamp))
}

test "each new answer renews a desk's patience, and it tells every shop when that runs out" {
  var desk = recording_desk()
  for _ in 1..patience { _ = desk.tick(0) }
  _ = desk.hear(1, :recorded(added(0)))
  for _ in 1..patience {
    expect desk.tick(0).all(each => each.message == :record(added(0)))
  }

  expect desk.tick(0) == messages.to_all(0, 3, :verdict(added(0), :abandoned))
}

// Of 60 throws of the dice, how many would make the desk call the roll.
fn Desk.eagerness(self) -> Int {
  var count = 0
  for dice in 0..60 {
    var desk = copy self
    if not desk.tick(dice).is_empty() { count += 1 }
  }

  count
}

test "a desk rests longer each time that it's overtaken, and starts afresh with the next request" {
  var desk = desk_with(:add("linen"))
  desk.submit(1, :add("wool"), proof_only([]))
  for eagerness in [30, 20, 15, 12] {
    _ = desk.hear(1, :overtaken(desk.stamp, 0, :close))
    expect desk.eagerness() == eagerness
    _ = desk.tick(0)
  }

  for shop in 0..2 { _ = desk.hear(shop, :present(desk.stamp, 0)) }
  entry = Entry { ..added(0), stamp: desk.stamp }
  for shop in 0..2 { _ = desk.hear(shop, :recorded(entry)) }
  _ = desk.start(0)
  _ = desk.hear(1, :overtaken(desk.stamp, 0, :close))
  expect desk.completed == [entry] and desk.eagerness() == 30
}

fn starved_plea(operation: Operation) -> Message { :starved(Stamp { time: 1, shop: 1, operation }) }

fn starved_desk() -> Desk {
  var desk = desk_with(:close)
  for _ in 0..starving_streak {
    expect desk.tick(1).is_empty()
    _ = desk.hear(1, :overtaken(desk.stamp, 0, :close))
  }

  desk
}

test "a starved desk says so while it rests, and gives way to nobody" {
  var desk = starved_desk()
  desk.give_way(starved_plea(:close))
  expect desk.tick(1) == messages.to_all(0, 3, :starved(desk.stamp))
  expect desk.tick(0) == messages.to_all(0, 3, :roll_call(desk.stamp))
}

test "a starved desk that loses its quorum stops holding the others back" {
  var desk = starved_desk()
  for _ in 0..=patience { _ = desk.tick(0) }
  expect desk.round == :resting and desk.tick(1).is_empty()
}

test "a starved desk that a doubt holds up stops holding the others back" {
  var desk = starved_desk()
  _ = desk.hear(1, :overtaken(desk.stamp, 0, :look))
  _ = desk.tick(0)
  for shop in [1, 2] { _ = desk.hear(shop, :present(desk.stamp, 0)) }
  for _ in 0..patience { _ = desk.tick(0) }
  expect desk.tick(1) == messages.to_all(0, 3, :gather(desk.stamp, []))
    and not desk.pacing.is_starved()
}

test "a desk gives way only to what it could overtake, and only for a moment" {
  var desk = desk_with(:cut)
  desk.lose_power()
  starved = each(Operation.add, :close)
  desk.give_way(starved_plea(starved))
  if starved == :close {
    for _ in 0..giving_way_ticks { expect desk.tick(0).is_empty() }
  }

  expect desk.tick(0) == messages.to_all(0, 3, :roll_call(desk.stamp))
}

// For how many ticks the desk's next tick asks looks to hold back. Its dice would have it rest.
fn Desk.next_plea(edit self) -> Int? {
  @tick(1)
    .filter_map(each => if each.message is :hold_looks(_, ticks) { ticks } else { none })
    .first()
}

test "a request that a look overtakes tries again at once, and holds looks for longer each time" {
  var desk = desk_with(:close)
  _ = desk.hear(1, :overtaken(desk.stamp, 0, :cut))
  for count in 1..=starving_streak {
    _ = desk.hear(1, :overtaken(desk.stamp, 0, :look))
    expect desk.next_plea() == count * giving_way_ticks and desk.round is :calling(_)
  }

  expect not desk.pacing.is_starved()
}

test "a request holds looks for just one attempt, however that ends" {
  var desk = desk_with(:add("linen"))
  desk.submit(1, :add("wool"), proof_only([]))
  _ = desk.hear(1, :overtaken(desk.stamp, 0, :look))
  expect desk.next_plea() is not none
  match Mishap.all.get(each(0..=Mishap.all.size)) {
    some(:overtaken) => _ = desk.hear(1, :overtaken(desk.stamp, 0, :close))
    some(:silence) => for _ in 0..patience { _ = desk.tick(0) }
    some(:power_cut) => desk.lose_power()
    none => {  // It's completed.
      for shop in 0..2 { _ = desk.hear(shop, :present(desk.stamp, 0)) }
      entry = Entry { ..added(0), stamp: desk.stamp }
      for shop in 0..2 { _ = desk.hear(shop, :recorded(entry)) }
      _ = desk.start(0)
    }
  }

  expect desk.next_plea() is none
}

test "a request that's stopped abandons its attempt, and holds back no look" {
  var desk = desk_with(:cut)
  _ = desk.hear(1, :overtaken(desk.stamp, 0, :look))
  expect desk.next_plea() is not none
  :record(entry) = desk.gather_after(0)[0].message else panic("it isn't recording")
  expect desk.stop() == messages.to_all(0, 3, :verdict(entry, :abandoned))
  expect desk.tick(0).is_empty() and desk.is_waiting()
}

test "a look that's asked for during a plea waits it out, and heeds no other" {
  var desk = Desk.new(plan_for(3, :close), 0, :look)
  desk.give_way(:hold_looks(added(1).stamp, 3))
  expect desk.is_busy()
  desk.submit(0, :look(none), proof_only([]))
  expect desk.start(0).is_empty()
  for _ in 0..3 { expect desk.tick(0).is_empty() }
  desk.give_way(starved_plea(:close))
  expect desk.tick(0) == messages.to_all(0, 3, :roll_call(desk.stamp))
}
