// Plays a scenario on a cluster, in simulated time, and logs what happens.
import random
import ./book { Request, ShopId }
import ./forecast { Forecast }
import ./ledger { Job, Ledger, Note, Obstacle, Run, steps_of }
import ./messages { Message }
import ./network { Network }
import ./operations { must_see }
import ./quorums { Plan }
import ./scenario { Action, Outage, Scenario, Step }

const fastest_message_ms = 10
const slowest_message_ms = 80
const tick_interval = 250ms

// A request that takes this long is logged as waiting, even if its quorum can be reached.
const noticeable_wait = 5s

// After the last step, the run ends once this long has passed with nothing completed.
const final_wait = 10m

pub type Percent = Int where 0 <= it <= 100

type Event = arrival(message: Int) | tick(ShopId) | check_on(job: Size)

data Scheduled { at: Duration, order: Int, event: Event }

fn is_sooner(a: Scheduled, b: Scheduled) -> Bool { (a.at, a.order) < (b.at, b.order) }

type Simulation {
  ledger: Ledger,
  network: Network,
  is_ticking: List<Bool>,  // For each shop, whether the agenda has a tick.
  rng: random.Rng,
  loss: Percent,
  agenda: Heap<Scheduled> = Heap(),
  scheduled_count: Int = 0,
  routed_count: Int = 0,  // How many of the cluster's messages have been scheduled or lost.
}
  // A power cut ends all of a shop's attempts, and it begins none until the power is back. A shop
  // that has power keeps no job at its door.
  claim @network.shop_count() == @ledger.cluster.shops.size
  claim every id, shop in @ledger.cluster.shops {
    if @network.is_dark(id) { shop.is_resting() } else { @ledger.doors[id].is_empty() }
  }

  // What was asked never changes.
  claim every method except [ask, act] { steps_of(@ledger.jobs) == steps_of(old @ledger.jobs) }

fn Simulation.new(plan: Plan, loss: Percent, seed: Int) -> Simulation {
  Simulation {
    ledger: Ledger.new(plan),
    network: Network.new(plan.shops),
    is_ticking: List.filled(plan.shops, false),
    rng: random.new(seed),
    loss,
  }
}

fn Simulation.schedule(edit self, delay: Duration, event: Event) {
  @agenda.push(Scheduled { at: @ledger.now + delay, order: @scheduled_count, event }, is_sooner)
  @scheduled_count += 1
}

// A shop's messages to itself don't cross the network.
fn Simulation.route(edit self, message: Int) {
  from = @ledger.cluster.in_flight[message].from
  to = @ledger.cluster.in_flight[message].to
  if from == to {
    @schedule(0s, :arrival(message))
  } else if @network.carries(from, to) and @rng.below(100) >= @loss {
    delay = Duration.from_ms(@rng.between(fastest_message_ms, slowest_message_ms))
    @schedule(delay, :arrival(message))
  } else {
    @ledger.discard(message)
  }
}

// Takes in what a shop has just done: sends its messages, and keeps it ticking while it's busy.
fn Simulation.follow_up(edit self, shop: ShopId) {
  for message in @routed_count..@ledger.cluster.sent_count { @route(message) }
  @routed_count = @ledger.cluster.sent_count

  if @ledger.cluster.shops[shop].is_busy() and not @is_ticking[shop] {
    @is_ticking[shop] = true
    @schedule(tick_interval, :tick(shop))
  }
}

// Returns none if nothing but the network's speed holds the job up.
fn Simulation.obstacle(self, job: Size) -> Obstacle? {
  asked = @ledger.jobs[job]
  if not @network.has_power(asked.shop) { return :no_power }
  operation = asked.request.operation()
  reachable = @network.reachable_from(asked.shop)
  if not @ledger.cluster.plan.can_proceed(operation, reachable.size) {
    return :too_few(reachable.size)
  }

  doubts = reachable.filter_map(shop => {
    @ledger.cluster.shops[shop].keeper.doubts.map(doubt => doubt.stamp).first_where(stamp => {
      must_see(operation, stamp.operation) and not reachable.has(stamp.shop)
    })
  })

  if reachable.size - doubts.size >= @ledger.cluster.plan.quorum(operation).reads { return none }
  :in_doubt(doubts[0])
}

// For each shop, the messages that will reach it if no further outage comes, in order.
fn Simulation.incoming(self) -> List<List<Message>> {
  var incoming = List.filled(@ledger.cluster.plan.shops, List<Message>())
  for scheduled in @agenda.unordered().sorted_by(each => (each.at, each.order)) {
    :arrival(message) = scheduled.event else continue
    envelope = @ledger.cluster.in_flight[message]
    if @network.carries(envelope.from, envelope.to) { incoming[envelope.to].push(envelope.message) }
  }

  incoming
}

fn Simulation.forecasts(self) -> List<Forecast> {
  incoming = @incoming()
  @network.groups().map(group => Forecast.new(@ledger.cluster, group, incoming))
}

// An event only reaches a shop that has power, and a message only over a link that's up as it
// arrives.
spec fn Simulation.reaches(self, event: Event, shop: ShopId) -> Bool {
  not @network.is_dark(shop) and match event {
    :arrival(message) => @ledger.cluster.in_flight.get(message) is some(envelope)
      and envelope.to == shop
      and @network.links(envelope.from, shop)
    :tick(ticking) => ticking == shop
    :check_on(_) => false
  }
}

fn Simulation.happen(edit self, event: Event) {
  claim identical(@network, old @network)
  claim every id, shop in @ledger.cluster.shops {
    identical(shop, (old @ledger).cluster.shops[id]) or (old self).reaches(event, id)
  }

  // A shop's dice are really thrown, or it would never rest after being overtaken.
  claim before Ledger.tick(_, _, dice) { last random.Rng.below returned dice }

  match event {
    :arrival(message) => {
      to = @ledger.cluster.in_flight[message].to
      arrives = @network.carries(@ledger.cluster.in_flight[message].from, to)
      if arrives { @ledger.deliver(message) }
      @ledger.discard(message)
      if arrives { @follow_up(to) }
    }
    :tick(shop) => {
      @is_ticking[shop] = false
      if not @network.has_power(shop) { return }
      @ledger.tick(shop, @rng.below(1 << 30))
      @follow_up(shop)
    }
    :check_on(job) => if @ledger.jobs[job].completion is none {
      @ledger.note(:waits(job, @obstacle(job) else :slow_network))
    }
  }
}

fn Simulation.run_until(edit self, end: Duration) {
  claim @ledger.now == end

  while @agenda.peek() is some(next) and next.at <= end {
    scheduled = @agenda.pop(is_sooner) else panic("the agenda isn't empty")
    @ledger.advance_to(scheduled.at)
    @happen(scheduled.event)
  }

  @ledger.advance_to(end)
}

fn Simulation.ask(edit self, shop: ShopId, take request: Request) {
  claim steps_of(@ledger.jobs)
    == steps_of(old @ledger.jobs) + [Step { at: (old @ledger).now, action: :ask(shop, request) }]

  job = @ledger.jobs.size
  @ledger.ask(shop, request)
  if @network.has_power(shop) { @ledger.open_door(shop) }
  match @obstacle(job) {
    // A doubt may be about to clear, if the verdict is on its way.
    none | some(:in_doubt(_)) => @schedule(noticeable_wait, :check_on(job))
    some(obstacle) => @ledger.note(:waits(job, obstacle))
  }

  if @network.has_power(shop) { @follow_up(shop) }
}

fn Simulation.change(edit self, outage: Outage) {
  @network.apply(outage)
  match outage {
    :power_off(shops) => for at, shop in shops {
      invariant every id, each in @ledger.cluster.shops {
        if @network.is_dark(id) {
          each.is_resting() or shops[at..].has(id)
        } else {
          @ledger.doors[id].is_empty()
        }
      }

      @ledger.lose_power(shop)
    }
    :power_on(shops) => {
      for at, shop in shops {
        invariant @network.shop_count() == @ledger.cluster.shops.size
        invariant every id, each in @ledger.cluster.shops {
          if @network.is_dark(id) {
            each.is_resting()
          } else {
            @ledger.doors[id].is_empty() or shops[at..].has(id)
          }
        }

        @ledger.open_door(shop)
      }

      for shop in shops { @follow_up(shop) }
    }
    :split(_) | :join => {}
  }

  @ledger.announce(outage, @forecasts())
}

fn Simulation.act(edit self, action: Action) {
  claim steps_of(@ledger.jobs) == match action {
    :ask(_, _) => steps_of(old @ledger.jobs) + [Step { at: (old @ledger).now, action }]
    :change(_) => steps_of(old @ledger.jobs)
  }

  match action {
    :ask(shop, request) => @ask(shop, request)
    :change(outage) => @change(outage)
  }
}

spec fn tells_what_still_waits(log: [(Duration, Note)], jobs: [Job]) -> Bool {
  every index, job in jobs {
    job.completion is not none
      or any (_, note) in log { note is :still_waits(waiting, _) and waiting == index }
  }
}

fn Simulation.finish(edit self) {
  claim tells_what_still_waits(@ledger.log, @ledger.jobs)

  loop {
    logged = @ledger.log.size
    @run_until(@ledger.now + final_wait)
    if not @ledger.log[logged..].any(((_, note)) => note is :completed(_)) { break }
  }

  for job in 0..@ledger.jobs.size {
    invariant job <= @ledger.jobs.size and tells_what_still_waits(@ledger.log, @ledger.jobs[..job])

    if @ledger.jobs[job].completion is none {
      @ledger.note(:still_waits(job, @obstacle(job) else :slow_network))
    }
  }
}

// `loss` is the share of messages that are lost even between shops that can reach each other.
pub fn play(scenario: Scenario, plan: Plan, loss: Percent, seed: Int) -> Run {
  require plan.shops == scenario.shops.size

  // The run has the scenario's requests and no others, and tells what became of each.
  claim steps_of(result.jobs) == scenario.steps.filter(step => step.action is :ask(_, _))
  claim tells_what_still_waits(result.log, result.jobs)

  var simulation = Simulation.new(plan, loss, seed)
  for at, step in scenario.steps {
    invariant steps_of(simulation.ledger.jobs)
      == scenario.steps[..at].filter(each => each.action is :ask(_, _))

    simulation.run_until(step.at)
    simulation.act(step.action)
    prove scenario.steps[..at + 1] == scenario.steps[..at] + [step]
  }

  simulation.finish()
  simulation.ledger.into_run()
}
