// What the last outage's line tells the shop's group. A dark shop has no line.
import random
import ./ledger { Run }
import ./model { one_of_each }
import ./report
import ./runs/drawing { any_outage, any_plan, flurry }
import ./runs/helpers { play_steps, shop_names }
import ./scenario { Outage, Step }
import ./simulation { Playback }

fn Run.last_forecast(self, plan: Plan, shop: ShopId) -> Text? {
  var forecast: Text? = none
  for line in report.timeline(self, plan, shop_names(plan)).lines() {
    if line.contains("POWER") or line.contains("LINKS") { forecast = none }
    if line.cut_text("): ") is (who, some(rest)) and who.contains("shop{shop}") { forecast = rest }
  }

  forecast
}

test "whatever the last outage's line says can proceed is served" (seed: Int) {
  set_time_limit(120s)
  var rng = random.stream(seed, each(1..=8))
  plan = any_plan(edit rng)
  var steps = flurry(edit rng, plan.shops)
  var at = steps[steps.size - 1].at + Duration.from_ms(rng.below(200))
  steps.push(Step { at, action: any_outage(edit rng, plan.shops) })
  at += [0ms, 30ms, 10s][rng.below(3)]
  for shop in 0..plan.shops {
    for request in one_of_each { steps.push(Step { at, action: :ask(shop, request) }) }
  }

  run = play_steps(steps, plan, 0, seed)
  for job in run.jobs.filter(each => each.completion is none) {
    forecast = run.last_forecast(plan, job.shop) else continue
    if forecast.cut_text(" can proceed") is (promised, some(_)) {
      expect promised != "everything" and not promised.contains(job.request.operation().name)
    }
  }
}

// What the line should have told a group, judging by the doubts that time hasn't settled.
fn hindsight(cluster: Cluster, group: [ShopId]) -> Text {
  var can = List<Text>(), cannot = List<Text>(), blamed = List<Text>()
  for operation in Operation.all {
    quorum = cluster.plan.quorum(operation)
    doubts = group.map(shop => {
      cluster.shops[shop].keeper.doubts
        .map(doubt => doubt.stamp)
        .filter(stamp => must_see(operation, stamp.operation) and not group.has(stamp.shop))
    })

    if group.size < quorum.needs() {
      cannot.push(operation.name)
    } else if doubts.count(stamps => stamps.is_empty()) < quorum.reads {
      cannot.push(operation.name)
      for stamps in doubts {
        for stamp in stamps { blamed.push_unique("shop{stamp.shop}") }
      }
    } else {
      can.push(operation.name)
    }
  }

  ending = if blamed.is_empty() { "" } else { " (in doubt: {blamed.sorted().join(", ")})" }
  if cannot.is_empty() { return "everything can proceed" }
  if can.is_empty() { return "everything must wait{ending}" }
  "{can.join(", ")} can proceed; {cannot.join(", ")} must wait{ending}"
}

fn expect_last_forecast_was_exact(steps: [Step], plan: Plan, seed: Int) {
  var playback = Playback.new(plan, 0, seed)
  for step in steps {
    playback.wait(step.at - playback.ledger().now)
    playback.act(step.action)
  }

  playback.wait(2s)
  cluster = playback.ledger().cluster
  expected = playback.groups().map(group => (group[0], hindsight(cluster, group)))
  run = playback.ledger().into_run()
  for (shop, line) in expected { expect run.last_forecast(plan, shop) == line }
}

test "the line of an outage that cuts a request short names just the doubts that will last" (
  seed: Int,
) {
  set_time_limit(120s)
  var rng = random.new(seed)
  plan = any_plan(edit rng)
  lost: List<ShopId> = [0, rng.below(2)]
  outage: Outage = if rng.below(3) == 0 { :split(lost) } else { :power_off(lost) }
  steps = [
    Step { at: 9h, action: :ask(0, one_of_each[rng.below(one_of_each.size)]) },
    Step { at: 9h + 20ms * each(0..20), action: :change(outage) },
  ]

  expect_last_forecast_was_exact(steps, plan, seed)
}

test "an outage's line after a storm names just the doubts that will last" (seed: Int) {
  set_time_limit(120s)
  var rng = random.stream(seed, each(1..=20))
  plan = any_plan(edit rng)
  var steps = flurry(edit rng, plan.shops)
  steps.push(Step { at: 9h + 30s, action: any_outage(edit rng, plan.shops) })
  expect_last_forecast_was_exact(steps, plan, seed)
}
