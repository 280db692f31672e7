import ./book { Order, Ticket }
import ./model { one_of_each }
import ./operations { Operation }
import ./quorums { plan_for }
import ./report
import ./runs/drawing { any_outage, any_plan, flurry }
import ./runs/helpers {
  all_clear, answered_at, cloths_listed, completion_of, outcome_of, play_steps, play_text,
  shop_names,
}
import ./runs/reach { reached_count }

fn Run.obstacles(self) -> List<Obstacle> {
  @log.filter_map(((_, note)) => if note is :waits(_, obstacle) { obstacle } else { none })
}

test "a lone shop takes orders while its close waits" {
  run = play_text(:add, """
    09:00:00 off b c
    09:00:01 close a
    09:00:02 add a linen
    09:00:03 add b wool
    09:00:10 on b
    09:00:20 on c
    """)

  expect run.obstacles() == [Obstacle.too_few(1), :no_power]
  expect answered_at(run, 1) == 9h + 2s and answered_at(run, 2) == 9h + 10s
  expect answered_at(run, 0) > 9h + 20s and cloths_listed(run, 0) == ["linen", "wool"]
}

test "a close that waits for its quorum takes in an order from the last second of its wait" {
  run = play_text(:add, """
    08:00:00 off c
    08:00:00 close b
    08:30:00 on c
    09:00:00 off c
    09:01:00 close a
    09:09:02 add b linen
    09:09:03 on c
    """)

  expect answered_at(run, 2) == 9h + 9m + 2s and cloths_listed(run, 1) == ["linen"]
}

test "a close that waits for a doubt takes in an order from the last second of its wait" {
  run = play_text(:close, """
    09:00:00 add a silk
    09:00:00.150 off a
    09:01:00 close b
    09:09:02 add c linen
    09:09:03 on a
    """)

  expect run.obstacles() is [:no_power, :in_doubt(_)]
  expect answered_at(run, 2) < 9h + 9m + 3s and cloths_listed(run, 1).has("linen")
}

// Wherever the cut falls, the first list has the order only if it was completed by then.
test "a shop loses power at each moment of taking an order" {
  set_time_limit(120s)
  run = play_text(:close, """
    09:00:00 add a linen
    09:00:00.{(each(0..30) * 10).zero_pad(3)} off a
    09:00:01 close b
    09:00:10 on a
    09:00:20 close c
    """)

  expect cloths_listed(run, 1) + cloths_listed(run, 2) == ["linen"]
  if answered_at(run, 0) < 9h + 1s { expect cloths_listed(run, 1) == ["linen"] }
  if answered_at(run, 0) > answered_at(run, 1) { expect cloths_listed(run, 1).is_empty() }
  if answered_at(run, 1) > 9h + 10s { expect run.obstacles() is [:no_power, :in_doubt(_)] }
}

test "a request whose quorum never comes back still waits at the end" {
  run = play_text(:close, "09:00 split a\n09:00 cut a\n09:00 cut b")
  expect outcome_of(run, 1) is :nothing_to_cut
  expect run.log.last() is some((_, :still_waits(0, :too_few(1))))
}

// Three shops, of which an order needs two, this long after the first of them was given one.
fn taking_an_order(ms: Int) -> Simulation {
  var simulation = Simulation.new(plan_for(3, :close), 0, 1)
  simulation.act(:ask(0, :add("linen")))
  simulation.run_until(Duration.from_ms(ms))
  simulation
}

test "a shop with no power hears nothing and does nothing, whatever was on its way" {
  var simulation = taking_an_order(each(0..30) * 10)
  shop = each(0, 1)
  simulation.act(:change(:power_off([shop])))
  as_it_was = simulation.ledger.cluster.shops[shop]
  simulation.act(:ask(shop, :cut))
  simulation.run_until(10s)
  now = simulation.ledger.cluster.shops[shop]
  expect now.keeper.doubts == as_it_was.keeper.doubts
  for at, desk in now.desks {
    was = as_it_was.desks[at]
    expect (desk.stamp, desk.queue, desk.completed) == (was.stamp, was.queue, was.completed)
  }
}

test "a message that's on its way doesn't cross a link that has gone down" {
  var simulation = taking_an_order(each(0..30) * 10)
  simulation.act(:change(:split([0])))
  completed = simulation.ledger.cluster.completed()
  doubts = simulation.ledger.cluster.shops[1..].map(shop => shop.keeper.doubts)
  simulation.run_until(10s)
  expect simulation.ledger.cluster.completed() == completed
  for at, shop in simulation.ledger.cluster.shops[1..] {
    expect doubts[at].has_all(shop.keeper.doubts)
  }
}

test "a message that's sent while its link is down isn't kept for later" {
  run = play_text(:close, "09:00 split a\n09:00 add a linen\n09:00:00.001 join")
  expect answered_at(run, 0) > 9h + tick_interval
}

test "the briefest power cut makes a shop start its request again" {
  undisturbed = completion_of(play_text(:close, "09:00 add a linen"), 0)
  ms = each(0..30) * 10
  at = "09:00:00.{ms.zero_pad(3)}"
  disturbed = completion_of(play_text(:close, "09:00 add a linen\n{at} off a\n{at} on a"), 0)
  if undisturbed.at <= 9h + Duration.from_ms(ms) {
    expect disturbed == undisturbed
  } else {
    expect disturbed.at > 9h + tick_interval
    expect undisturbed.entry.stamp.is_before(disturbed.entry.stamp)
  }
}

// Each job that was answered without another that it must see, though that was completed sooner.
// It comes with the time at which the other was completed.
fn Run.misses(self) -> List<(Job, Duration)> {
  var misses = List<(Job, Duration)>()
  for reader in @jobs {
    answer = reader.completion else continue
    for writer in @jobs {
      done = writer.completion else continue
      if must_see(reader.request.operation(), writer.request.operation())
          and done.at < answer.at
          and answer.entry.stamp.is_before(done.entry.stamp) {
        misses.push((reader, done.at))
      }
    }
  }

  misses
}

// The day so far has put the shops' logical times well ahead of an idle desk's.
fn early_orders() -> List<Step> {
  List.filled(60, Step { at: 8h, action: :ask(0, :add("linen")) })
}

// Adds requests in quick succession, mostly orders, and returns a time just after the last.
fn add_rush(edit steps: List<Step>, edit rng: random.Rng, shops: Int, start: Duration) -> Duration {
  var at = start
  for _ in 0..rng.between(1, 12) {
    request: Request = if rng.below(8) == 0 { :close } else { :add("wool") }
    steps.push(Step { at, action: :ask(rng.below(shops), request) })
    at += Duration.from_ms(rng.below(400))
  }

  at
}

fn any_reader(edit rng: random.Rng, shops: Int) -> Action {
  ticket = Ticket { shop: 1, number: 1 }
  readers: List<Request> = [
    :close,
    :cut,
    :cancel(ticket),
    :amend(Order { ticket, cloth: "tweed" }),
    :look(ticket),
    :look(none),
  ]
  :ask(rng.below(shops), readers[rng.below(readers.size)])
}

// Some of the shops lose their power or their links.
fn any_loss(edit rng: random.Rng, shops: Int) -> Action {
  lost: List<ShopId> = [rng.below(shops), rng.below(shops)]
  :change(if rng.below(2) == 0 { :power_off(lost) } else { :split(lost) })
}

test "a request misses nothing that was completed before its quorum first came within reach" (
  first: Operation,
  is_lossy: Bool,
  seed: Int,
) {
  set_time_limit(120s)
  shops = each(2..=5)
  var steps = early_orders(), rng = random.new(seed), at = 9h
  for _ in 0..8 {
    steps.push(Step { at, action: any_loss(edit rng, shops) })
    steps.push(Step { at, action: any_reader(edit rng, shops) })
    at = add_rush(edit steps, edit rng, shops, at)
    steps.append(all_clear(shops, at))
    at += 1m
  }

  plan = plan_for(shops, first)
  for (job, missed_at) in play_steps(steps, plan, if is_lossy { 20 } else { 0 }, seed).misses() {
    needs = plan.quorum(job.request.operation()).needs()
    expect reached_count(steps, plan, job, missed_at) >= needs
  }
}

// What still waits a minute after the last outage is held up by a dark shop, a broken link or a
// doubt. It may have had its quorum and lost it again, in any round.
test "a request misses nothing that was completed during a long wait, up to its last moment" (
  first: Operation,
  seed: Int,
) {
  set_time_limit(120s)
  shops = each(2..=5)
  var steps = early_orders(), rng = random.new(seed), at = 9h
  var rushes = List<(Duration, Duration)>()
  for _ in 0..4 {
    for _ in 0..rng.between(1, 3) {
      steps.append(all_clear(shops, at))
      for shop in 0..shops { steps.push(Step { at, action: :ask(shop, :add("silk")) }) }
      steps.push(Step { at, action: any_reader(edit rng, shops) })
      at += Duration.from_ms(rng.below(900))
      steps.push(Step { at, action: any_loss(edit rng, shops) })
      at += Duration.from_ms(rng.below(3000))
    }

    end = add_rush(edit steps, edit rng, shops, at + 1m)
    steps.append(all_clear(shops, end))
    rushes.push((at + 1m, end))
    at = end + 1m
  }

  for (job, missed_at) in play_steps(steps, plan_for(shops, first), 0, seed).misses() {
    expect not rushes.any(((start, end)) => job.asked_at < start <= missed_at < end)
  }
}

// Shop 0 is given the request, and goes dark just as it has asked the others to record the entry.
// So they're left in doubt, apart from those in `cut_off`, whose links go down at that moment.
fn Simulation.leave_in_doubt(edit self, request: Request, cut_off: [ShopId] = []) {
  @act(:ask(0, request))
  while @ledger.cluster.shops[0].keeper.doubts.is_empty() {
    next = @agenda.pop(is_sooner) else panic("the request has stopped")
    @ledger.advance_to(next.at)
    @happen(next.event)
  }

  for shop in cut_off { @act(:change(:split([shop]))) }
  @act(:change(:power_off([0])))
}

test "a doubt holds up only what must see it, and only if no quorum is free of it" {
  // A close needs three of the five shops, and this many of them get shop 0's order.
  doubters = each(0..=4)
  var simulation = Simulation.new(plan_for(5, :close), 0, 1)
  others: List<ShopId> = [1, 2, 3, 4]
  simulation.leave_in_doubt(:add("linen"), cut_off: others[doubters..])
  simulation.run_until(1s)
  simulation.act(:change(:join))

  request = each(Request.add("wool"), :close, :cut)
  simulation.act(:ask(4, request))
  is_held_up = request == :close and doubters > 1
  expect (simulation.obstacle(1) is some(:in_doubt(_))) == is_held_up

  simulation.run_until(1m)
  expect (simulation.ledger.jobs[1].completion is none) == is_held_up

  // A doubt isn't blamed once its shop is back.
  simulation.act(:change(:power_on([0])))
  expect simulation.obstacle(1) is none
  simulation.run_until(2m)
  expect simulation.ledger.jobs.all(job => job.completion is not none)
}

// What the last outage's line tells the shop's group. A dark shop has no line.
fn Run.last_forecast(self, plan: Plan, shop: ShopId) -> Text? {
  var forecast: Text? = none
  for line in report.timeline(self, plan, shop_names(plan)).lines() {
    if line.contains("POWER") or line.contains("LINKS") { forecast = none }
    if line.cut_text("): ") is (who, some(rest)) and who.contains("shop{shop}") { forecast = rest }
  }

  forecast
}

test "whatever the last outage's line says can proceed is served" (seed: Int) {
  set_time_limit(120s)
  var rng = random.stream(seed, each(1..=8))
  plan = any_plan(edit rng)
  var steps = flurry(edit rng, plan.shops)
  var at = steps[steps.size - 1].at + Duration.from_ms(rng.below(200))
  steps.push(Step { at, action: any_outage(edit rng, plan.shops) })
  at += [0ms, 30ms, 10s][rng.below(3)]
  for shop in 0..plan.shops {
    for request in one_of_each { steps.push(Step { at, action: :ask(shop, request) }) }
  }

  run = play_steps(steps, plan, 0, seed)
  for job in run.jobs.filter(each => each.completion is none) {
    forecast = run.last_forecast(plan, job.shop) else continue
    if forecast.cut_text(" can proceed") is (promised, some(_)) {
      expect promised != "everything" and not promised.contains(job.request.operation().name)
    }
  }
}

// What the line should have told a group, judging by the doubts that time hasn't settled.
fn Simulation.hindsight(self, group: [ShopId]) -> Text {
  var can = List<Text>(), cannot = List<Text>(), blamed = List<Text>()
  for operation in Operation.all {
    quorum = @ledger.cluster.plan.quorum(operation)
    doubts = group.map(shop => {
      @ledger.cluster.shops[shop].keeper.doubts
        .map(doubt => doubt.stamp)
        .filter(stamp => must_see(operation, stamp.operation) and not group.has(stamp.shop))
    })

    if group.size < quorum.needs() {
      cannot.push(operation.name)
    } else if doubts.count(stamps => stamps.is_empty()) < quorum.reads {
      cannot.push(operation.name)
      for stamps in doubts {
        for stamp in stamps { blamed.push_unique("shop{stamp.shop}") }
      }
    } else {
      can.push(operation.name)
    }
  }

  ending = if blamed.is_empty() { "" } else { " (in doubt: {blamed.sorted().join(", ")})" }
  if cannot.is_empty() { return "everything can proceed" }
  if can.is_empty() { return "everything must wait{ending}" }
  "{can.join(", ")} can proceed; {cannot.join(", ")} must wait{ending}"
}

fn expect_last_forecast_was_exact(steps: [Step], plan: Plan, seed: Int) {
  var simulation = Simulation.new(plan, 0, seed)
  for step in steps {
    simulation.run_until(step.at)
    simulation.act(step.action)
  }

  simulation.run_until(simulation.ledger.now + 2s)
  expected = simulation.network.groups().map(group => (group[0], simulation.hindsight(group)))
  run = simulation.ledger.into_run()
  for (shop, line) in expected { expect run.last_forecast(plan, shop) == line }
}

test "a line that cuts a request short names just the doubts that will last" (seed: Int) {
  set_time_limit(120s)
  var rng = random.new(seed)
  plan = any_plan(edit rng)
  lost: List<ShopId> = [0, rng.below(2)]
  outage: Outage = if rng.below(3) == 0 { :split(lost) } else { :power_off(lost) }
  steps = [
    Step { at: 9h, action: :ask(0, one_of_each[rng.below(one_of_each.size)]) },
    Step { at: 9h + 20ms * each(0..20), action: :change(outage) },
  ]

  expect_last_forecast_was_exact(steps, plan, seed)
}

test "a line after a storm names just the doubts that will last" (seed: Int) {
  set_time_limit(120s)
  var rng = random.stream(seed, each(1..=20))
  plan = any_plan(edit rng)
  var steps = flurry(edit rng, plan.shops)
  steps.push(Step { at: 9h + 30s, action: any_outage(edit rng, plan.shops) })
  expect_last_forecast_was_exact(steps, plan, seed)
}

test "messages are foreseen in the order of their arrival, so a verdict may come too early" {
  var simulation = Simulation.new(plan_for(20, :add), 0, 1)
  simulation.act(:ask(0, :add("linen")))

  // The order is taken at once, so its entry and verdict set out together.
  simulation.run_until(0s)
  incoming = simulation.incoming()
  foreseen =
    simulation.ledger.cluster.shops.map(shop => shop.keeper.doubts_after(incoming[shop.id]))
  simulation.run_until(80ms)
  expect foreseen == simulation.ledger.cluster.shops.map(shop => shop.keeper.doubts)
  expect foreseen.any(doubts => not doubts.is_empty())
}

// Shop 0 goes dark while it records a cancel, which holds up only what must see it. Each other
// shop is then asked for a close, `gap` after the one before.
fn with_stuck_closes(shops: Int, gap: Duration, seed: Int) -> Simulation {
  var simulation = Simulation.new(plan_for(shops, :close), 0, seed)
  simulation.leave_in_doubt(:cancel(Ticket { shop: 0, number: 1 }))
  for shop in 1..shops {
    simulation.run_until(simulation.ledger.now + gap)
    simulation.act(:ask(shop, :close))
  }

  simulation
}

test "a cancel that can proceed is served, though fourteen closes keep trying" {
  set_time_limit(120s)
  var simulation = with_stuck_closes(15, 165ms, 2)
  expect simulation.forecasts()[0].can_proceed == [Operation.add, :cancel, :cut]
  simulation.act(:ask(1, :cancel(Ticket { shop: 1, number: 1 })))
  simulation.run_until(simulation.ledger.now + final_wait)
  expect simulation.ledger.jobs[15].completion is not none
}

test "requests that must wait never starve those that can proceed" {
  set_time_limit(120s)
  seed = each(1..=8)
  var rng = random.new(seed)
  shops = rng.between(10, 24)
  spread = Duration.from_ms(rng.between(2000, 5000))
  var simulation = with_stuck_closes(shops, spread / shops, seed)
  for _ in 0..rng.between(1, 3) {
    for request in one_of_each { simulation.act(:ask(rng.between(1, shops - 1), request)) }
  }

  simulation.finish()
  for job in simulation.ledger.jobs[1..] {
    expect (job.completion is none) == (job.request is :close | :amend(_) | :look(_))
  }

  // Nor are the closes any the worse for it.
  simulation.act(:change(:power_on([0])))
  simulation.finish()
  expect simulation.ledger.jobs.all(job => job.completion is not none)
}

const writes: List<Request> = one_of_each.filter(request => request is not :look(_))

// Each of these shops is asked for one of the requests about five times a second, from 09:00 on.
fn flood(edit rng: random.Rng, shops: Int, requests: [Request], length: Duration) -> List<Step> {
  var steps = List<Step>(), at = 9h
  while at < 9h + length {
    steps.push(Step { at, action: :ask(rng.below(shops), requests[rng.below(requests.size)]) })
    at += Duration.from_ms(rng.below(400 / shops))
  }

  steps
}

// Plays the flood, and returns the longest that any of the other steps' requests took.
fn longest_wait(flood: [Step], others: [Step], plan: Plan, loss: Percent, seed: Int) -> Duration {
  run = play_steps((flood + others).sorted_by(step => step.at), plan, loss, seed)
  var longest = 0s
  for index, job in run.jobs {
    wait = answered_at(run, index) - job.asked_at
    if others.has(Step { at: job.asked_at, action: :ask(job.shop, job.request) }) {
      longest = max(longest, wait)
    }
  }

  longest
}

test "a flood of looks starves no other request" {
  set_time_limit(120s)
  seed = each(1..=6)
  var rng = random.new(seed)
  plan = plan_for(rng.between(3, 8), each(Operation.add, :close, :look))
  looks = flood(edit rng, plan.shops, [Request.look(none)], 1m)
  others = List.filled_by(writes.size, at => {
    Step { at: 9h + 8s * (at + 1), action: :ask(at % plan.shops, writes[at]) }
  })

  expect longest_wait(looks, others, plan, 0, seed) < noticeable_wait
}

test "nor does it when half of the messages are lost, and the looks take most of an hour" {
  set_time_limit(120s)
  seed = each(1..=3)
  var rng = random.new(seed)
  looks = flood(edit rng, 12, [Request.look(none)], 40s)
  close = Step { at: 9h + 10s, action: :ask(0, :close) }
  expect longest_wait(looks, [close], plan_for(12, :add), 50, seed) < 2m
}

test "a flood of other requests, and of other shops' looks, starves no look" {
  set_time_limit(120s)
  seed = each(1..=4)
  var rng = random.new(seed)
  plan = plan_for(rng.between(3, 5), each(Operation.add, :close, :look))
  requests = flood(edit rng, plan.shops, writes, 30s)
    + flood(edit rng, plan.shops - 1, [Request.look(none)], 30s)
  looks = List.filled_by(3, at => Step {
    at: 9h + 5s * (at + 1),
    action: :ask(plan.shops - 1, :look(none)),
  })

  expect longest_wait(requests, looks, plan, 0, seed) < 15s
}

test "crowds of closes, amends and looks that must wait starve nothing that can proceed" {
  set_time_limit(120s)
  seed = each(1..=4)
  var rng = random.new(seed)
  shops = rng.between(10, 20)
  var simulation = with_stuck_closes(shops, 150ms, seed)
  for shop in 1..shops {
    for request in one_of_each.filter(each => each is :amend(_) | :look(none)) {
      simulation.run_until(simulation.ledger.now + Duration.from_ms(rng.below(200)))
      simulation.act(:ask(shop, request))
    }
  }

  for request in writes { simulation.act(:ask(rng.between(1, shops - 1), request)) }
  simulation.run_until(simulation.ledger.now + final_wait)
  for job in simulation.ledger.jobs[1..] {
    expect (job.completion is none) == (job.request is :close | :amend(_) | :look(_))
  }
}

// Whether a job is unanswered, though an outage's line would now say that it can proceed.
fn Simulation.owes_an_answer(self) -> Bool {
  @forecasts().any(line => {
    @ledger.jobs.any(job => {
      job.completion is none
        and line.group.has(job.shop)
        and line.can_proceed.has(job.request.operation())
    })
  })
}

fn Simulation.expect_answers_within(edit self, limit: Duration) {
  deadline = @ledger.now + limit
  while @owes_an_answer() {
    expect @ledger.now < deadline
    @run_until(@ledger.now + 1s)
  }
}

test "nor do they when messages are lost" {
  set_time_limit(120s)
  var rng = random.new(each(1..=8))
  plan = plan_for(rng.between(12, 20), :close)
  in_doubt = writes.filter(request => request is :cancel(_) | :amend(_))[rng.below(2)]
  loss = rng.between(30, 60)
  var simulation = Simulation.new(plan, 0, rng.below(1000))
  simulation.leave_in_doubt(in_doubt)
  simulation.loss = loss
  for shop in 1..plan.shops {
    for request in one_of_each.filter(each => each is :close | :amend(_) | :look(none)) {
      simulation.run_until(simulation.ledger.now + Duration.from_ms(rng.below(200)))
      simulation.act(:ask(shop, request))
    }
  }

  expect simulation.forecasts()[0].can_proceed == [Operation.add, :cancel, :cut]
  for request in writes {
    simulation.act(:ask(rng.between(1, plan.shops - 1), request))
  }

  simulation.expect_answers_within(2m)
}

// Each shop is asked for everything, amid a doubt and one more outage of any kind. By the end, only
// requests that must wait are left, and they've been waiting for a minute.
fn any_standstill(seed: Int) -> Simulation {
  var rng = random.new(seed)
  plan = any_plan(edit rng)
  in_doubt = writes[rng.below(writes.size)]
  loss = rng.below(3) * 20
  var simulation = Simulation.new(plan, loss, rng.below(1000))
  simulation.leave_in_doubt(in_doubt)
  for shop in 0..plan.shops {
    for request in one_of_each { simulation.act(:ask(shop, request)) }
  }

  simulation.run_until(simulation.ledger.now + Duration.from_ms(rng.below(1000)))
  simulation.act(any_outage(edit rng, plan.shops))
  simulation.expect_answers_within(10m)
  simulation.run_until(simulation.ledger.now + 1m)
  simulation
}

// A request is only overtaken by a later stamp, and a shop's time keeps up with all that it's
// shown.
test "requests that must wait soon stop overtaking, and are served when the outage ends" (
  seed: Int,
) {
  set_time_limit(120s)
  var simulation = any_standstill(seed)
  times = simulation.ledger.cluster.shops.map(shop => shop.keeper.latest_time)
  simulation.run_until(simulation.ledger.now + 30s)
  expect simulation.ledger.cluster.shops.map(shop => shop.keeper.latest_time) == times

  for step in all_clear(times.size, simulation.ledger.now) { simulation.act(step.action) }
  simulation.expect_answers_within(10m)
  expect simulation.ledger.jobs.all(job => job.completion is not none)
}

// A message's size has no bound if it has entries, since one of them can hold a whole list.
fn has_entries(message: Message) -> Bool {
  match message {
    :roll_call(_) | :present(_, _) | :overtaken(_, _, _) | :inquiry(_) => false
    :starved(_) | :hold_looks(_, _) => false
    :gather(_, completed) => not completed.is_empty()
    :history(_, _) | :record(_) | :recorded(_) | :verdict(_, _) => true
  }
}

test "shops repeat only stamps during a wait, so it costs no more for a large book" (seed: Int) {
  set_time_limit(120s)
  var simulation = any_standstill(seed)
  for _ in 0..5000 / fastest_message_ms {
    simulation.run_until(simulation.ledger.now + Duration.from_ms(fastest_message_ms))
    on_the_way = simulation.ledger.cluster.in_flight.map((_, envelope) => envelope.message)
    expect on_the_way.filter(has_entries).first_items(1) == []
  }
}

test "nobody waits for a look whose shop goes dark halfway, and it leaves no trace in the book" {
  set_time_limit(120s)
  var simulation = Simulation.new(plan_for(3, :close), 0, 1)
  simulation.act(:ask(0, :look(none)))
  simulation.run_until(10ms * each(0..30))
  simulation.act(:change(:power_off([0])))
  expect simulation.forecasts()[0].can_proceed == Operation.all
  simulation.run_until(1s)
  expect simulation.ledger.cluster.shops.all(shop => shop.keeper.doubts.is_empty())
  simulation.act(:ask(1, each(one_of_each)))
  simulation.run_until(2s)
  expect simulation.ledger.jobs[1].completion is not none
}

test "a backlog is served to its end, however long after the last step that is" {
  set_time_limit(120s)
  steps = List.filled(4000, Step { at: 9h, action: :ask(0, :add("linen")) })
  run = play_steps(steps, plan_for(2, :add, copies: 2), 0, 1)
  expect answered_at(run, 3999) > 9h + 10m
}

test "a message takes 10 to 80 ms, and none is lost unless that's asked for" {
  var simulation = Simulation.new(plan_for(2000, :add), 0, 1)
  simulation.act(:ask(0, :add("linen")))
  delays = simulation.agenda.unordered()
    .filter_map(each => if each.event is :arrival(_) { each.at } else { none })
    .sorted()
  expect delays.size == 2000
  expect (delays[0], delays[1], delays[1999]) == (0ms, 10ms, 80ms)
}

test "a shop takes orders though every message between shops is lost" {
  run = play_text(:add, "09:00 add a linen", loss: 100)
  expect answered_at(run, 0) == 9h
}
