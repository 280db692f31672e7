// A crowd of requests that must wait starves none that can proceed, and costs little as it waits.
import random
import ../book { Request, Ticket }
import ../messages { Message }
import ../model { one_of_each, writes }
import ../operations { Operation }
import ../quorums { plan_for }
import ../simulation { Playback }
import ./drawing { any_outage, any_plan }
import ./helpers { all_clear }

// Shop 0 goes dark while it records a cancel, which holds up closes, amends and looks. Each other
// shop is then asked for a close, `gap` after the one before.
fn with_stuck_closes(shops: Int, gap: Duration, seed: Int) -> Playback {
  var playback = Playback.new(plan_for(shops, :close), 0, seed)
  playback.leave_in_doubt(:cancel(Ticket { shop: 0, number: 1 }))
  for shop in 1..shops {
    playback.wait(gap)
    playback.act(:ask(shop, :close))
  }

  playback
}

// Asks each shop but the dark one for all of the requests, up to 200 ms apart.
fn Playback.ask_every_shop(edit self, edit rng: random.Rng, requests: [Request]) {
  for shop in 1..@ledger().cluster.plan.shops {
    for request in requests {
      @wait(Duration.from_ms(rng.below(200)))
      @act(:ask(shop, request))
    }
  }
}

// Asks for each of the requests at once, at any shop but the dark one.
fn Playback.ask_any_shop(edit self, edit rng: random.Rng, requests: [Request]) {
  shops = @ledger().cluster.plan.shops
  for request in requests { @act(:ask(rng.between(1, shops - 1), request)) }
}

// The first job is the one in doubt.
fn Playback.expect_only_the_crowd_waits(self) {
  for job in @ledger().jobs[1..] {
    expect (job.completion is none) == (job.request is :close | :amend(_) | :look(_))
  }
}

// Whether a job is unanswered, though an outage's line would now say that it can proceed.
fn Playback.owes_an_answer(self) -> Bool {
  @forecasts().any(line => {
    @ledger().jobs.any(job => {
      job.completion is none
        and line.group.has(job.shop)
        and line.can_proceed.has(job.request.operation())
    })
  })
}

fn Playback.expect_answers_within(edit self, limit: Duration) {
  deadline = @ledger().now + limit
  while @owes_an_answer() {
    expect @ledger().now < deadline
    @wait(1s)
  }
}

test "a cancel that can proceed is served, though fourteen closes keep trying" {
  set_time_limit(120s)
  var playback = with_stuck_closes(15, 165ms, 2)
  expect playback.forecasts()[0].can_proceed == [Operation.add, :cancel, :cut]
  playback.act(:ask(1, :cancel(Ticket { shop: 1, number: 1 })))
  playback.wait(10m)
  playback.expect_only_the_crowd_waits()
}

test "a crowd of closes starves nothing that can proceed, and is served when the doubt ends" {
  set_time_limit(120s)
  seed = each(1..=8)
  var rng = random.new(seed)
  shops = rng.between(10, 24)
  spread = Duration.from_ms(rng.between(2000, 5000))
  var playback = with_stuck_closes(shops, spread / shops, seed)
  for _ in 0..rng.between(1, 3) { playback.ask_any_shop(edit rng, one_of_each) }
  playback.finish()
  playback.expect_only_the_crowd_waits()

  playback.act(:change(:power_on([0])))
  playback.finish()
  expect playback.ledger().jobs.all(job => job.completion is not none)
}

test "a crowd of closes, amends and looks starves nothing that can proceed" {
  set_time_limit(120s)
  seed = each(1..=4)
  var rng = random.new(seed)
  var playback = with_stuck_closes(rng.between(10, 20), 150ms, seed)
  playback.ask_every_shop(edit rng, one_of_each.filter(each => each is :amend(_) | :look(none)))
  playback.ask_any_shop(edit rng, writes)
  playback.wait(10m)
  playback.expect_only_the_crowd_waits()
}

test "a crowd starves nothing that can proceed, even when messages are lost" {
  set_time_limit(120s)
  var rng = random.new(each(1..=8))
  plan = plan_for(rng.between(12, 20), :close)
  in_doubt = writes.filter(request => request is :cancel(_) | :amend(_))[rng.below(2)]
  loss = rng.between(30, 60)
  var playback = Playback.new(plan, 0, rng.below(1000))
  playback.leave_in_doubt(in_doubt)
  playback.set_loss(loss)
  crowd = one_of_each.filter(each => each is :close | :amend(_) | :look(none))
  playback.ask_every_shop(edit rng, crowd)
  expect playback.forecasts()[0].can_proceed == [Operation.add, :cancel, :cut]
  playback.ask_any_shop(edit rng, writes)
  playback.expect_answers_within(2m)
}

// Each shop is asked for everything, amid a doubt and one more outage of any kind. By the end, only
// requests that must wait are left, and they've been waiting for a minute.
fn any_standstill(seed: Int) -> Playback {
  var rng = random.new(seed)
  plan = any_plan(edit rng)
  in_doubt = writes[rng.below(writes.size)]
  loss = rng.below(3) * 20
  var playback = Playback.new(plan, loss, rng.below(1000))
  playback.leave_in_doubt(in_doubt)
  for shop in 0..plan.shops {
    for request in one_of_each { playback.act(:ask(shop, request)) }
  }

  playback.wait(Duration.from_ms(rng.below(1000)))
  playback.act(any_outage(edit rng, plan.shops))
  playback.expect_answers_within(10m)
  playback.wait(1m)
  playback
}

// A request is only overtaken by a later stamp, and a shop's time keeps up with all that it's
// shown.
test "requests that must wait soon stop overtaking, and are served when the outage ends" (
  seed: Int,
) {
  set_time_limit(120s)
  var playback = any_standstill(seed)
  times = playback.ledger().cluster.shops.map(shop => shop.keeper.latest_time)
  playback.wait(30s)
  expect playback.ledger().cluster.shops.map(shop => shop.keeper.latest_time) == times

  for step in all_clear(times.size, playback.ledger().now) { playback.act(step.action) }
  playback.expect_answers_within(10m)
  expect playback.ledger().jobs.all(job => job.completion is not none)
}

// A message's size has no bound if it has entries, since one of them can hold a whole list.
fn has_entries(message: Message) -> Bool {
  match message {
    :roll_call(_) | :present(_, _) | :overtaken(_, _, _) | :inquiry(_) => false
    :starved(_) | :hold_looks(_, _) => false
    :gather(_, completed) => not completed.is_empty()
    :history(_, _) | :record(_) | :recorded(_) | :verdict(_, _) => true
  }
}

test "shops repeat only stamps during a wait, so it costs no more for a large book" (seed: Int) {
  set_time_limit(120s)
  var playback = any_standstill(seed)

  // No message between shops takes less than 10 ms, so this sees all that five seconds bring.
  for _ in 0..500 {
    playback.wait(10ms)
    on_the_way = playback.ledger().cluster.in_flight.map((_, envelope) => envelope.message)
    expect on_the_way.filter(has_entries).first_items(1) == []
  }
}
