// However many looks there are, they starve no other request, and none starves them.
import random
import ../book { Request }
import ../model { writes }
import ../operations { Operation }
import ../quorums { Plan, plan_for }
import ../scenario { Step }
import ../simulation { Percent }
import ./helpers { answered_at, play_steps }

// Each of these shops is asked for one of the requests about five times a second, from 09:00 on.
fn flood(edit rng: random.Rng, shops: Int, requests: [Request], length: Duration) -> List<Step> {
  var steps = List<Step>(), at = 9h
  while at < 9h + length {
    steps.push(Step { at, action: :ask(rng.below(shops), requests[rng.below(requests.size)]) })
    at += Duration.from_ms(rng.below(400 / shops))
  }

  steps
}

// Plays the flood, and returns the longest that any of the other steps' requests took.
fn longest_wait(flood: [Step], others: [Step], plan: Plan, loss: Percent, seed: Int) -> Duration {
  run = play_steps((flood + others).sorted_by(step => step.at), plan, loss, seed)
  var longest = 0s
  for index, job in run.jobs {
    wait = answered_at(run, index) - job.asked_at
    if others.has(Step { at: job.asked_at, action: :ask(job.shop, job.request) }) {
      longest = max(longest, wait)
    }
  }

  longest
}

test "a flood of looks starves no other request" {
  set_time_limit(120s)
  seed = each(1..=6)
  var rng = random.new(seed)
  plan = plan_for(rng.between(3, 8), each(Operation.add, :close, :look))
  looks = flood(edit rng, plan.shops, [Request.look(none)], 1m)
  others = List.filled_by(writes.size, at => {
    Step { at: 9h + 8s * (at + 1), action: :ask(at % plan.shops, writes[at]) }
  })

  expect longest_wait(looks, others, plan, 0, seed) < 5s
}

// The looks take most of an hour.
test "a flood of looks starves no close, though half of the messages are lost" {
  set_time_limit(120s)
  seed = each(1..=3)
  var rng = random.new(seed)
  looks = flood(edit rng, 12, [Request.look(none)], 40s)
  close = Step { at: 9h + 10s, action: :ask(0, :close) }
  expect longest_wait(looks, [close], plan_for(12, :add), 50, seed) < 2m
}

test "a flood of other requests, and of other shops' looks, starves no look" {
  set_time_limit(120s)
  seed = each(1..=4)
  var rng = random.new(seed)
  plan = plan_for(rng.between(3, 5), each(Operation.add, :close, :look))
  requests = flood(edit rng, plan.shops, writes, 30s)
    + flood(edit rng, plan.shops - 1, [Request.look(none)], 30s)
  looks = List.filled_by(3, at => Step {
    at: 9h + 5s * (at + 1),
    action: :ask(plan.shops - 1, :look(none)),
  })

  expect longest_wait(requests, looks, plan, 0, seed) < 15s
}
