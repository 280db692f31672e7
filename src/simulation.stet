// Plays a scenario on a cluster, in simulated time, and logs what happens.
import random
import ./book { Entry, Request, ShopId, Stamp }
import ./cluster { Cluster }
import ./network { Network }
import ./operations { Operation, must_see }
import ./quorums { Plan }
import ./scenario { Action, Outage, Scenario }

const fastest_message_ms = 10
const slowest_message_ms = 80
const tick_interval = 250ms

// A request that takes this long is logged as waiting, even if its quorum can be reached.
const noticeable_wait = 5s

// After the last step, the run ends once this long has passed with nothing completed.
const final_wait = 10m

pub type Percent = Int where 0 <= it <= 100

// Why a request is waiting. Only the simulation can tell: a shop just hears nothing.
pub type Obstacle =
  | no_power
  | too_few(reachable: Int)
  | in_doubt(Stamp)  // This attempt's shop went out of reach before it gave a verdict.
  | slow_network

pub data Completion { at: Duration, entry: Entry }

// A request, and what became of it.
pub data Job {
  shop: ShopId,
  request: Request,
  asked_at: Duration,
  obstacle: Obstacle? = none,  // What it first had to wait for.
  completion: Completion? = none,
}

// A job is given by its position among the run's jobs.
pub type Note =
  | changed(Outage, groups: List<List<ShopId>>)
  | waits(job: Size, Obstacle)
  | completed(job: Size)
  | still_waits(job: Size, Obstacle)

pub data Run { jobs: List<Job>, log: List<(Duration, Note)> }

type Event = arrival(message: Int) | tick(ShopId) | check_on(job: Size)

data Scheduled { at: Duration, order: Int, event: Event }

fn is_sooner(a: Scheduled, b: Scheduled) -> Bool { (a.at, a.order) < (b.at, b.order) }

// What the simulation tracks of one shop.
data Counter {
  is_ticking: Bool = false,
  at_the_door: List<Size> = [],  // These jobs came while the shop had no power.
  at_desks: List<Deque<Size>> = List.filled(Operation.all.size, Deque()),
}

type Simulation {
  cluster: Cluster,
  network: Network,
  counters: List<Counter>,
  rng: random.Rng,
  loss: Percent,
  now: Duration = 0s,
  agenda: Heap<Scheduled> = Heap(),
  scheduled_count: Int = 0,
  routed_count: Int = 0,  // How many of the cluster's messages have been scheduled or lost.
  run: Run = Run { jobs: [], log: [] },
}

fn Simulation.new(plan: Plan, loss: Percent, seed: Int) -> Simulation {
  Simulation {
    cluster: Cluster.new(plan),
    network: Network.new(plan.shops),
    counters: List.filled(plan.shops, Counter {}),
    rng: random.new(seed),
    loss,
  }
}

fn Simulation.schedule(edit self, delay: Duration, event: Event) {
  @agenda.push(Scheduled { at: @now + delay, order: @scheduled_count, event }, is_sooner)
  @scheduled_count += 1
}

fn Simulation.note(edit self, take note: Note) { @run.log.push((@now, note)) }

// A shop's messages to itself don't cross the network.
fn Simulation.route(edit self, message: Int) {
  from = @cluster.in_flight[message].from
  to = @cluster.in_flight[message].to
  if from == to {
    @schedule(0s, :arrival(message))
  } else if @network.carries(from, to) and @rng.below(100) >= @loss {
    delay = Duration.from_ms(@rng.between(fastest_message_ms, slowest_message_ms))
    @schedule(delay, :arrival(message))
  } else {
    @cluster.discard(message)
  }
}

// Takes in what a shop has just done: the messages that it sent, and the jobs that it completed.
fn Simulation.follow_up(edit self, shop: ShopId) {
  for message in @routed_count..@cluster.sent_count { @route(message) }
  @routed_count = @cluster.sent_count

  for desk in 0..Operation.all.size {
    if @counters[shop].at_desks[desk].size > @cluster.shops[shop].desks[desk].queue.size {
      job = @counters[shop].at_desks[desk].pop_front() else panic("the desk has a job")
      entry = @cluster.shops[shop].desks[desk].completed.last() else panic("it completed the job")
      @run.jobs[job].completion = Completion { at: @now, entry }
      @note(:completed(job))
    }
  }

  if @cluster.shops[shop].is_busy() and not @counters[shop].is_ticking {
    @counters[shop].is_ticking = true
    @schedule(tick_interval, :tick(shop))
  }
}

// Returns none if nothing but the network's speed holds the job up.
fn Simulation.obstacle(self, job: Job) -> Obstacle? {
  if not @network.has_power(job.shop) { return :no_power }
  operation = job.request.operation()
  reachable = @network.reachable_from(job.shop)
  if not @cluster.plan.can_proceed(operation, reachable.size) { return :too_few(reachable.size) }

  doubts = reachable.filter_map(shop => {
    @cluster.shops[shop].keeper.doubts.map(doubt => doubt.stamp).first_where(stamp => {
      must_see(operation, stamp.operation) and not reachable.has(stamp.shop)
    })
  })

  if reachable.size - doubts.size >= @cluster.plan.quorum(operation).reads { return none }
  :in_doubt(doubts[0])
}

fn Simulation.note_wait(edit self, job: Size, obstacle: Obstacle) {
  @run.jobs[job].obstacle = obstacle
  @note(:waits(job, obstacle))
}

fn Simulation.happen(edit self, event: Event) {
  match event {
    :arrival(message) => {
      to = @cluster.in_flight[message].to
      arrives = @network.carries(@cluster.in_flight[message].from, to)
      if arrives { @cluster.deliver(message) }
      @cluster.discard(message)
      if arrives { @follow_up(to) }
    }
    :tick(shop) => {
      @counters[shop].is_ticking = false
      if not @network.has_power(shop) { return }
      @cluster.tick(shop, @rng.below(1 << 30))
      @follow_up(shop)
    }
    :check_on(job) => if @run.jobs[job].completion is none {
      @note_wait(job, @obstacle(@run.jobs[job]) else :slow_network)
    }
  }
}

fn Simulation.run_until(edit self, end: Duration) {
  while @agenda.peek() is some(next) and next.at <= end {
    scheduled = @agenda.pop(is_sooner) else panic("the agenda isn't empty")
    @now = scheduled.at
    @happen(scheduled.event)
  }

  @now = end
}

fn Simulation.serve_the_door(edit self, shop: ShopId) {
  if not @network.has_power(shop) { return }
  for job in replace(edit @counters[shop].at_the_door, []) {
    request = @run.jobs[job].request
    @counters[shop].at_desks[Int(request.operation())].push_back(job)
    @cluster.submit(shop, request)
  }

  @follow_up(shop)
}

fn Simulation.act(edit self, action: Action) {
  match action {
    :ask(shop, request) => {
      job = @run.jobs.size
      @run.jobs.push(Job { shop, request, asked_at: @now })
      match @obstacle(@run.jobs[job]) {
        // A doubt may be about to clear, if the verdict is on its way.
        none | some(:in_doubt(_)) => @schedule(noticeable_wait, :check_on(job))
        some(obstacle) => @note_wait(job, obstacle)
      }

      @counters[shop].at_the_door.push(job)
      @serve_the_door(shop)
    }
    :change(outage) => {
      @network.apply(outage)
      @note(:changed(outage, @network.groups()))
      match outage {
        :power_off(shops) => for shop in shops { @cluster.lose_power(shop) }
        :power_on(shops) => for shop in shops { @serve_the_door(shop) }
        :split(_) | :join => {}
      }
    }
  }
}

fn Simulation.finish(edit self) {
  loop {
    logged = @run.log.size
    @run_until(@now + final_wait)
    if not @run.log[logged..].any(((_, note)) => note is :completed(_)) { break }
  }

  for job in 0..@run.jobs.size {
    if @run.jobs[job].completion is none {
      @note(:still_waits(job, @obstacle(@run.jobs[job]) else :slow_network))
    }
  }
}

// `loss` is the share of messages that are lost even between shops that can reach each other.
pub fn play(scenario: Scenario, plan: Plan, loss: Percent, seed: Int) -> Run {
  require plan.shops == scenario.shops.size

  var simulation = Simulation.new(plan, loss, seed)
  for step in scenario.steps {
    simulation.run_until(step.at)
    simulation.act(step.action)
  }

  simulation.finish()
  simulation.run
}
