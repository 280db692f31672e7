import ./book { Ticket }
import ./model { Served }
import ./quorums
import ./scenario { Step }

fn plan_for(shops: Int, first: Operation) -> Plan {
  quorums.pick(shops, quorums.complete_ranking([first]) else panic("a repeat"), 1)
}

fn play_text(first: Operation, text: Str) -> Run {
  play(scenario.parse("shops a b c\n{text}"), plan_for(3, first), 0, 1)
}

fn Run.obstacles(self) -> List<Obstacle> {
  @log.filter_map(((_, note)) => if note is :waits(_, obstacle) { obstacle } else { none })
}

fn Run.completion(self, job: Size) -> Completion {
  @jobs[job].completion else panic("the job still waits")
}

fn Run.listed(self, job: Size) -> List<Text> {
  :closed(list) = @completion(job).entry.outcome else panic("the job isn't a close")
  list.orders.map(order => order.cloth)
}

test "a lone shop takes orders while its close waits" {
  run = play_text(:add, """
    09:00:00 off b c
    09:00:01 close a
    09:00:02 add a linen
    09:00:03 add b wool
    09:00:10 on b
    09:00:20 on c
    """)

  expect run.obstacles() == [Obstacle.too_few(1), :no_power]
  expect run.completion(1).at == 9h + 2s and run.completion(2).at == 9h + 10s
  expect run.completion(0).at > 9h + 20s and run.listed(0) == ["linen", "wool"]
}

// Wherever the cut falls, the first list has the order only if it was completed by then.
test "a shop loses power at each moment of taking an order" {
  set_time_limit(120s)
  run = play_text(:close, """
    09:00:00 add a linen
    09:00:00.{(each(0..30) * 10).zero_pad(3)} off a
    09:00:01 close b
    09:00:10 on a
    09:00:20 close c
    """)

  expect run.listed(1) + run.listed(2) == ["linen"]
  if run.completion(0).at < 9h + 1s { expect run.listed(1) == ["linen"] }
  if run.completion(0).at > run.completion(1).at { expect run.listed(1).is_empty() }
  if run.completion(1).at > 9h + 10s { expect run.obstacles() is [:no_power, :in_doubt(_)] }
}

test "a request whose quorum never comes back still waits at the end" {
  run = play_text(:close, "09:00 split a\n09:00 cut a\n09:00 cut b")
  expect run.completion(1).entry.outcome == :nothing_to_cut
  expect run.log.last() is some((_, :still_waits(0, :too_few(1))))
}

fn any_action(edit rng: random.Rng, shops: Int) -> Action {
  shop = rng.below(shops)
  match rng.below(12) {
    0..=2 => :ask(shop, :add("linen"))
    3 | 4 => :ask(shop, :cancel(Ticket { shop: rng.below(shops), number: rng.between(1, 3) }))
    5 => :ask(shop, :close)
    6 => :ask(shop, :cut)
    7 => :change(:power_off([shop]))
    8 => :change(:split([shop, rng.below(shops)]))
    9 => :change(:join)
    else => :change(:power_on([shop]))
  }
}

type FewShops = Int where 1 <= it <= 5

test "a busy, stormy minute keeps one book" (shops: FewShops, first: Operation, seed: Int) {
  set_time_limit(120s)
  var rng = random.new(seed), steps = List<Step>(), at = 9h
  for _ in 0..60 {
    at += Duration.from_ms(rng.below(400))
    steps.push(Step { at, action: any_action(edit rng, shops) })
  }

  steps.push(Step { at, action: :change(:join) })
  steps.push(Step { at, action: :change(:power_on(List.filled_by(shops, shop => shop))) })
  names = List.filled_by(shops, shop => "shop{shop}")
  run = play(Scenario { shops: names, steps }, plan_for(shops, first), 20, seed)

  var served = List<Served>()
  for index, job in run.jobs {
    number = run.jobs[..index + 1].count(other => {
      other.shop == job.shop and other.request.operation() == job.request.operation()
    })

    served.push(Served { request: job.request, number, entry: run.completion(index).entry })
  }

  model.expect_one_book(served)
}
