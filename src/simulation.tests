// These try the simulated network, and what only the simulation can see. The tests of whole runs
// are in runs/.
import ./cluster { completed_entries }
import ./model { one_of_each }
import ./operations { Operation }
import ./quorums { plan_for }
import ./runs/helpers { answered_at, completion_of, play_steps, play_text }

// A simulation that other modules' tests can play a step at a time.
pub type Playback { simulation: Simulation }

pub fn Playback.new(plan: Plan, loss: Percent, seed: Int) -> Playback {
  Playback { simulation: Simulation.new(plan, loss, seed) }
}

pub fn Playback.ledger(self) -> read Ledger { @simulation.ledger }

pub fn Playback.groups(self) -> List<List<ShopId>> { @simulation.network.groups() }

pub fn Playback.forecasts(self) -> List<Forecast> { @simulation.forecasts() }

pub fn Playback.set_loss(edit self, loss: Percent) { @simulation.loss = loss }

pub fn Playback.act(edit self, action: Action) { @simulation.act(action) }

pub fn Playback.wait(edit self, length: Duration) {
  @simulation.run_until(@simulation.ledger.now + length)
}

pub fn Playback.leave_in_doubt(edit self, request: Request) { @simulation.leave_in_doubt(request) }

pub fn Playback.finish(edit self) { @simulation.finish() }

test "a message takes 10 to 80 ms, and none is lost unless that's asked for" {
  var simulation = Simulation.new(plan_for(2000, :add), 0, 1)
  simulation.act(:ask(0, :add("linen")))
  delays = simulation.agenda.unordered()
    .filter_map(each => if each.event is :arrival(_) { each.at } else { none })
    .sorted()
  expect delays.size == 2000
  expect (delays[0], delays[1], delays[1999]) == (0ms, 10ms, 80ms)
}

test "a shop takes orders though every message between shops is lost" {
  run = play_text(:add, "09:00 add a linen", loss: 100)
  expect answered_at(run, 0) == 9h
}

// Three shops, of which an order needs two, this long after the first of them was given one.
fn taking_an_order(ms: Int) -> Simulation {
  var simulation = Simulation.new(plan_for(3, :close), 0, 1)
  simulation.act(:ask(0, :add("linen")))
  simulation.run_until(Duration.from_ms(ms))
  simulation
}

test "a shop with no power hears nothing and does nothing, whatever was on its way" {
  var simulation = taking_an_order(each(0..30) * 10)
  shop = each(0, 1)
  simulation.act(:change(:power_off([shop])))
  as_it_was = simulation.ledger.cluster.shops[shop]
  simulation.act(:ask(shop, :cut))
  simulation.run_until(10s)
  now = simulation.ledger.cluster.shops[shop]
  expect now.keeper.doubts == as_it_was.keeper.doubts
  for at, desk in now.desks {
    was = as_it_was.desks[at]
    expect (desk.stamp, desk.queue, desk.completed) == (was.stamp, was.queue, was.completed)
  }
}

test "a message that's on its way doesn't cross a link that has gone down" {
  var simulation = taking_an_order(each(0..30) * 10)
  simulation.act(:change(:split([0])))
  completed = completed_entries(simulation.ledger.cluster)
  doubts = simulation.ledger.cluster.shops[1..].map(shop => shop.keeper.doubts)
  simulation.run_until(10s)
  expect completed_entries(simulation.ledger.cluster) == completed
  for at, shop in simulation.ledger.cluster.shops[1..] {
    expect doubts[at].has_all(shop.keeper.doubts)
  }
}

test "a message that's sent while its link is down isn't kept for later" {
  run = play_text(:close, "09:00 split a\n09:00 add a linen\n09:00:00.001 join")
  expect answered_at(run, 0) > 9h + tick_interval
}

test "the briefest power cut makes a shop start its request again" {
  undisturbed = completion_of(play_text(:close, "09:00 add a linen"), 0)
  ms = each(0..30) * 10
  at = "09:00:00.{ms.zero_pad(3)}"
  disturbed = completion_of(play_text(:close, "09:00 add a linen\n{at} off a\n{at} on a"), 0)
  if undisturbed.at <= 9h + Duration.from_ms(ms) {
    expect disturbed == undisturbed
  } else {
    expect disturbed.at > 9h + tick_interval
    expect undisturbed.entry.stamp.is_before(disturbed.entry.stamp)
  }
}

// Shop 0 is given the request, and goes dark just as it has asked the others to record the entry.
// So they're left in doubt, apart from those in `cut_off`, whose links go down at that moment.
fn Simulation.leave_in_doubt(edit self, request: Request, cut_off: [ShopId] = []) {
  @act(:ask(0, request))
  while @ledger.cluster.shops[0].keeper.doubts.is_empty() {
    next = @agenda.pop(is_sooner) else panic("the request has stopped")
    @ledger.advance_to(next.at)
    @happen(next.event)
  }

  for shop in cut_off { @act(:change(:split([shop]))) }
  @act(:change(:power_off([0])))
}

test "a doubt holds up only what must see it, and only if no quorum is free of it" {
  // A close needs three of the five shops, and this many of them get shop 0's order.
  doubters = each(0..=4)
  var simulation = Simulation.new(plan_for(5, :close), 0, 1)
  others: List<ShopId> = [1, 2, 3, 4]
  simulation.leave_in_doubt(:add("linen"), cut_off: others[doubters..])
  simulation.run_until(1s)
  simulation.act(:change(:join))

  request = each(Request.add("wool"), :close, :cut)
  simulation.act(:ask(4, request))
  is_held_up = request == :close and doubters > 1
  expect (simulation.obstacle(1) is some(:in_doubt(_))) == is_held_up

  simulation.run_until(1m)
  expect (simulation.ledger.jobs[1].completion is none) == is_held_up

  // A doubt isn't blamed once its shop is back.
  simulation.act(:change(:power_on([0])))
  expect simulation.obstacle(1) is none
  simulation.run_until(2m)
  expect simulation.ledger.jobs.all(job => job.completion is not none)
}

test "nobody waits for a look whose shop goes dark halfway, and it leaves no trace in the book" {
  set_time_limit(120s)
  var simulation = Simulation.new(plan_for(3, :close), 0, 1)
  simulation.act(:ask(0, :look(none)))
  simulation.run_until(10ms * each(0..30))
  simulation.act(:change(:power_off([0])))
  expect simulation.forecasts()[0].can_proceed == Operation.all
  simulation.run_until(1s)
  expect simulation.ledger.cluster.shops.all(shop => shop.keeper.doubts.is_empty())
  simulation.act(:ask(1, each(one_of_each)))
  simulation.run_until(2s)
  expect simulation.ledger.jobs[1].completion is not none
}

test "messages are foreseen in the order of their arrival, so a verdict may come too early" {
  var simulation = Simulation.new(plan_for(20, :add), 0, 1)
  simulation.act(:ask(0, :add("linen")))

  // The order is taken at once, so its entry and verdict set out together.
  simulation.run_until(0s)
  incoming = simulation.incoming()
  foreseen =
    simulation.ledger.cluster.shops.map(shop => shop.keeper.doubts_after(incoming[shop.id]))
  simulation.run_until(80ms)
  expect foreseen == simulation.ledger.cluster.shops.map(shop => shop.keeper.doubts)
  expect foreseen.any(doubts => not doubts.is_empty())
}

test "a backlog is served to its end, however long after the last step that is" {
  set_time_limit(120s)
  steps = List.filled(4000, Step { at: 9h, action: :ask(0, :add("linen")) })
  run = play_steps(steps, plan_for(2, :add, copies: 2), 0, 1)
  expect answered_at(run, 3999) > 9h + 10m
}
