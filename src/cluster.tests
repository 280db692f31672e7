import random
import ./book { Order, Ticket }
import ./model { Served, one_of_each }
import ./operations { Operation, must_see }
import ./quorums { FewShops, plan_for }

// Every entry that any shop has completed. No one shop need know them all.
pub fn completed_entries(cluster: Cluster) -> List<Entry> {
  cluster.shops.flat_map(shop => shop.desks.flat_map(desk => desk.completed))
}

// `earlier` is all that had been completed, anywhere, when the request was made.
data Asked { shop: ShopId, request: Request, earlier: List<Entry> }

// A cluster, and a record of what its customers asked.
type Trial { cluster: Cluster, rng: random.Rng, asked: List<Asked> = [], cuts_wait: Bool = true }

fn Trial.new(plan: Plan, seed: Int) -> Trial {
  Trial { cluster: Cluster.new(plan), rng: random.new(seed) }
}

fn Trial.ask(edit self, shop: ShopId, request: Request) {
  @asked.push(Asked { shop, request, earlier: completed_entries(@cluster) })
  @cluster.submit(shop, request)
}

fn Trial.any_shop(edit self) -> ShopId { @rng.below(@cluster.shops.size) }

fn Trial.any_ticket(edit self) -> Ticket {
  Ticket { shop: @any_shop(), number: @rng.between(1, 2) }
}

fn Trial.any_request(edit self) -> Request {
  match @rng.below(10) {
    0 | 1 => :add("bolt {@asked.size}")
    2 | 3 => :cancel(@any_ticket())
    4 => :close
    5 => :cut
    6 => :look(@any_ticket())
    7 => :look(none)
    else => :amend(Order { ticket: @any_ticket(), cloth: "bolt {@asked.size}" })
  }
}

fn Trial.any_message(edit self) -> Int? { @rng.choice(@cluster.in_flight.keys()) }

// Makes a request, cuts the power, or delivers, repeats or loses any message, however old.
fn Trial.take_any_step(edit self) {
  roll = @rng.below(100)
  shop = @any_shop()
  if roll < 3 { return @ask(shop, @any_request()) }
  if roll < 4 { return @cluster.lose_power(shop) }
  if roll < 7 or @cluster.in_flight.is_empty() { return @cluster.tick(shop, @rng.below(1000)) }
  number = @any_message() else panic("a message is in flight")
  if roll >= 14 { @cluster.deliver(number) }
  if roll < 93 { @cluster.discard(number) }
}

// Lets only these shops work and hear each other, until they've had time to finish.
fn Trial.work_among(edit self, reachable: [ShopId]) {
  for _ in 0..300 {
    while @any_message() is some(number) {
      envelope = @cluster.in_flight[number]
      if reachable.has(envelope.from) and reachable.has(envelope.to) { @cluster.deliver(number) }
      @cluster.discard(number)
    }

    if not reachable.any(shop => @cluster.shops[shop].is_busy()) { return }
    for shop in reachable { @cluster.tick(shop, @rng.below(1000)) }
  }
}

fn Trial.expect_all_served_rightly(self) {
  var served = List<Served>(), counts = Map<(ShopId, Operation), Int>()
  for index, asked in @asked {
    operation = asked.request.operation()
    counts.increment((asked.shop, operation))
    number = counts[(asked.shop, operation)]
    entry = @cluster.shops[asked.shop].desks[Int(operation)].completed[number - 1]
    served.push(Served { request: asked.request, number, entry })

    // The book's order agrees with what the customers saw happen first, wherever that matters.
    for other in asked.earlier {
      if must_see(operation, other.stamp.operation) or must_see(other.stamp.operation, operation) {
        expect other.stamp.is_before(entry.stamp)
      }
    }

    // So it does with the order in which one shop was asked, where a request waits its turn.
    for other in served[..index] {
      if asked.request == :cut and other.request == :close and not @cuts_wait { continue }
      if other.entry.stamp.shop == asked.shop and model.comes_after(asked.request, other.request) {
        expect other.entry.stamp.is_before(entry.stamp)
      }
    }
  }

  expect completed_entries(@cluster).size == @asked.size
  model.expect_one_book(served)
}

test "shops that act at once on a hostile network keep one book, and drop no request" (
  shops: FewShops,
  copies: FewShops,
  first: Operation,
  seed: Int,
) {
  set_time_limit(120s)
  var trial = Trial.new(plan_for(shops, first, min(copies, shops)), seed)
  for _ in 0..1000 { trial.take_any_step() }
  trial.work_among(List.filled_by(shops, shop => shop))
  trial.expect_all_served_rightly()
}

test "shops keep one book though their cuts are let go first, and called back, at any moment" (
  shops: FewShops,
  first: Operation,
  seed: Int,
) {
  set_time_limit(120s)
  var trial = Trial { ..Trial.new(plan_for(shops, first), seed), cuts_wait: false }
  for _ in 0..100 {
    trial.cluster.let_cut_first(trial.any_shop(), trial.rng.below(4) > 0)
    for _ in 0..10 { trial.take_any_step() }
  }

  trial.work_among(List.filled_by(shops, shop => shop))
  trial.expect_all_served_rightly()
}

test "an operation proceeds exactly when its quorum can be reached, and otherwise waits" {
  set_time_limit(120s)
  var trial = Trial.new(plan_for(4, each(Operation.all), copies: each(1, 2)), 0)
  request = each(one_of_each)
  reachable = each(1..5)
  trial.ask(0, request)
  trial.work_among(List.filled_by(reachable, shop => shop))
  quorum = trial.cluster.plan.quorum(request.operation())
  expect completed_entries(trial.cluster).is_empty()
    == (reachable < max(quorum.reads, quorum.writes))

  trial.work_among([0, 1, 2, 3])
  trial.expect_all_served_rightly()
}

test "a shop in doubt learns the verdict from another, while the entry's own shop is away" {
  var trial = Trial.new(plan_for(3, :close), 0)
  trial.ask(0, :add("linen"))
  while trial.cluster.in_flight.keys().min() is some(number) {
    envelope = trial.cluster.in_flight[number]
    if not (envelope.to == 2 and envelope.message is :verdict(_, _)) {
      trial.cluster.deliver(number)
    }

    trial.cluster.discard(number)
  }

  expect trial.cluster.shops[2].keeper.doubts.size == 1
  trial.ask(1, :close)
  trial.work_among([1, 2])
  trial.expect_all_served_rightly()
}

// Shops 0 and 1 tick alternately. A message arrives at once, except that a request to record is
// held back until the other shop has ticked, which is the worst moment for it.
fn Trial.play_rivals(edit self, dice_sides: Size) {
  for count in 0..200 {
    held = @cluster.in_flight.keys().filter(number => @is_record(number))
    @cluster.tick(count % 2, @rng.below(dice_sides))
    @deliver_all_but_records()
    for number in held { @pass_on(number) }
    @deliver_all_but_records()
  }
}

fn Trial.deliver_all_but_records(edit self) {
  while @cluster.in_flight.keys().filter(number => not @is_record(number)).min() is some(next) {
    @pass_on(next)
  }
}

fn Trial.is_record(self, number: Int) -> Bool { @cluster.in_flight[number].message is :record(_) }

fn Trial.pass_on(edit self, number: Int) {
  @cluster.deliver(number)
  @cluster.discard(number)
}

// Shop 1 has gathered its histories by the time that shop 0 is asked.
fn rivals(request: Request, seed: Int) -> Trial {
  var trial = Trial.new(plan_for(3, :close), seed)
  trial.ask(1, request)
  trial.deliver_all_but_records()
  trial.ask(0, request)
  trial
}

test "rivals don't overtake each other forever" (seed: Int) {
  var trial = rivals(each(Request.close, :cut), seed)
  trial.play_rivals(1000)
  trial.expect_all_served_rightly()
}

// This shows that `play_rivals` is hard enough. A desk that throws 0 never rests.
test "rivals that never rest do overtake each other forever" {
  var trial = rivals(each(Request.close, :cut), 0)
  trial.play_rivals(1)
  expect completed_entries(trial.cluster).is_empty()
}
