// A request waits while its quorum is out of reach, and then takes in what was completed meanwhile.
import random
import ../book { Order, Request, ShopId, Ticket }
import ../ledger { Job, Obstacle, Run }
import ../operations { Operation, must_see }
import ../quorums { plan_for }
import ../scenario { Action, Step }
import ./helpers { all_clear, answered_at, cloths_listed, outcome_of, play_steps, play_text }
import ./reach { reached_count }

fn Run.obstacles(self) -> List<Obstacle> {
  @log.filter_map(((_, note)) => if note is :waits(_, obstacle) { obstacle } else { none })
}

test "a lone shop takes orders while its close waits" {
  run = play_text(:add, """
    09:00:00 off b c
    09:00:01 close a
    09:00:02 add a linen
    09:00:03 add b wool
    09:00:10 on b
    09:00:20 on c
    """)

  expect run.obstacles() == [Obstacle.too_few(1), :no_power]
  expect answered_at(run, 1) == 9h + 2s and answered_at(run, 2) == 9h + 10s
  expect answered_at(run, 0) > 9h + 20s and cloths_listed(run, 0) == ["linen", "wool"]
}

test "a request whose quorum never comes back still waits at the end" {
  run = play_text(:close, "09:00 split a\n09:00 cut a\n09:00 cut b")
  expect outcome_of(run, 1) is :nothing_to_cut
  expect run.log.last() is some((_, :still_waits(0, :too_few(1))))
}

test "a close that waits for its quorum takes in an order from the last second of its wait" {
  run = play_text(:add, """
    08:00:00 off c
    08:00:00 close b
    08:30:00 on c
    09:00:00 off c
    09:01:00 close a
    09:09:02 add b linen
    09:09:03 on c
    """)

  expect answered_at(run, 2) == 9h + 9m + 2s and cloths_listed(run, 1) == ["linen"]
}

test "a close that waits for a doubt takes in an order from the last second of its wait" {
  run = play_text(:close, """
    09:00:00 add a silk
    09:00:00.150 off a
    09:01:00 close b
    09:09:02 add c linen
    09:09:03 on a
    """)

  expect run.obstacles() is [:no_power, :in_doubt(_)]
  expect answered_at(run, 2) < 9h + 9m + 3s and cloths_listed(run, 1).has("linen")
}

// Wherever the cut falls, the first list has the order only if it was completed by then.
test "an order is on exactly one list, wherever a power cut interrupts its taking" {
  set_time_limit(120s)
  run = play_text(:close, """
    09:00:00 add a linen
    09:00:00.{(each(0..30) * 10).zero_pad(3)} off a
    09:00:01 close b
    09:00:10 on a
    09:00:20 close c
    """)

  expect cloths_listed(run, 1) + cloths_listed(run, 2) == ["linen"]
  if answered_at(run, 0) < 9h + 1s { expect cloths_listed(run, 1) == ["linen"] }
  if answered_at(run, 0) > answered_at(run, 1) { expect cloths_listed(run, 1).is_empty() }
  if answered_at(run, 1) > 9h + 10s { expect run.obstacles() is [:no_power, :in_doubt(_)] }
}

// Each job that was answered without another that it must see, though that was completed sooner.
// It comes with the time at which the other was completed.
fn Run.misses(self) -> List<(Job, Duration)> {
  var misses = List<(Job, Duration)>()
  for reader in @jobs {
    answer = reader.completion else continue
    for writer in @jobs {
      done = writer.completion else continue
      if must_see(reader.request.operation(), writer.request.operation())
          and done.at < answer.at
          and answer.entry.stamp.is_before(done.entry.stamp) {
        misses.push((reader, done.at))
      }
    }
  }

  misses
}

// The day so far has put the shops' logical times well ahead of an idle desk's.
fn early_orders() -> List<Step> {
  List.filled(60, Step { at: 8h, action: :ask(0, :add("linen")) })
}

// Adds requests in quick succession, mostly orders, and returns a time just after the last.
fn add_rush(edit steps: List<Step>, edit rng: random.Rng, shops: Int, start: Duration) -> Duration {
  var at = start
  for _ in 0..rng.between(1, 12) {
    request: Request = if rng.below(8) == 0 { :close } else { :add("wool") }
    steps.push(Step { at, action: :ask(rng.below(shops), request) })
    at += Duration.from_ms(rng.below(400))
  }

  at
}

fn any_reader(edit rng: random.Rng, shops: Int) -> Action {
  ticket = Ticket { shop: 1, number: 1 }
  readers: List<Request> = [
    :close,
    :cut,
    :cancel(ticket),
    :amend(Order { ticket, cloth: "tweed" }),
    :look(ticket),
    :look(none),
  ]
  :ask(rng.below(shops), readers[rng.below(readers.size)])
}

// Some of the shops lose their power or their links.
fn any_loss(edit rng: random.Rng, shops: Int) -> Action {
  lost: List<ShopId> = [rng.below(shops), rng.below(shops)]
  :change(if rng.below(2) == 0 { :power_off(lost) } else { :split(lost) })
}

test "a request misses nothing that was completed before its quorum first came within reach" (
  first: Operation,
  is_lossy: Bool,
  seed: Int,
) {
  set_time_limit(120s)
  shops = each(2..=5)
  var steps = early_orders(), rng = random.new(seed), at = 9h
  for _ in 0..8 {
    steps.push(Step { at, action: any_loss(edit rng, shops) })
    steps.push(Step { at, action: any_reader(edit rng, shops) })
    at = add_rush(edit steps, edit rng, shops, at)
    steps.append(all_clear(shops, at))
    at += 1m
  }

  plan = plan_for(shops, first)
  for (job, missed_at) in play_steps(steps, plan, if is_lossy { 20 } else { 0 }, seed).misses() {
    needs = plan.quorum(job.request.operation()).needs()
    expect reached_count(steps, plan, job, missed_at) >= needs
  }
}

// What still waits a minute after the last outage is held up by a dark shop, a broken link or a
// doubt. It may have had its quorum and lost it again, in any round.
test "a request misses nothing that was completed during a long wait, up to its last moment" (
  first: Operation,
  seed: Int,
) {
  set_time_limit(120s)
  shops = each(2..=5)
  var steps = early_orders(), rng = random.new(seed), at = 9h
  var rushes = List<(Duration, Duration)>()
  for _ in 0..4 {
    for _ in 0..rng.between(1, 3) {
      steps.append(all_clear(shops, at))
      for shop in 0..shops { steps.push(Step { at, action: :ask(shop, :add("silk")) }) }
      steps.push(Step { at, action: any_reader(edit rng, shops) })
      at += Duration.from_ms(rng.below(900))
      steps.push(Step { at, action: any_loss(edit rng, shops) })
      at += Duration.from_ms(rng.below(3000))
    }

    end = add_rush(edit steps, edit rng, shops, at + 1m)
    steps.append(all_clear(shops, end))
    rushes.push((at + 1m, end))
    at = end + 1m
  }

  for (job, missed_at) in play_steps(steps, plan_for(shops, first), 0, seed).misses() {
    expect not rushes.any(((start, end)) => job.asked_at < start <= missed_at < end)
  }
}
