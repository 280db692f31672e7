// A cluster as its customers meet it: what each one asked for, when, and what they were told.

part proofs/promises

import ./book { CuttingList, Entry, Order, Outcome, Request, ShopId, Stamp, Ticket }
import ./cluster { Cluster, Slot }
import ./forecast { Forecast }
import ./operations { keeps_turn_behind, must_see }
import ./quorums { Plan }
import ./scenario { Outage, Step }

// Why a request is waiting. Only the simulation can tell: a shop just hears nothing.
pub type Obstacle =
  | no_power
  | too_few(reachable: Int)
  | in_doubt(Stamp)  // This attempt's shop went out of reach before it gave a verdict.
  | slow_network

pub data Completion { at: Duration, entry: Entry }

// A request, and what became of it.
pub data Job {
  shop: ShopId,
  request: Request,
  asked_at: Duration,
  slot: Slot? = none,          // It has none while it's at the shop's door.
  obstacle: Obstacle? = none,  // What it first had to wait for.
  completion: Completion? = none,
}

// A job is given by its position among the run's jobs.
pub type Note =
  | changed(Outage, List<Forecast>)  // There's one for each group of shops.
  | waits(job: Size, Obstacle)
  | completed(job: Size)
  | still_waits(job: Size, Obstacle)

pub type Run { pub readonly jobs: List<Job>, pub readonly log: List<(Duration, Note)> }
  // The outcomes that customers were given make one book.
  claim book.is_one_book(entries_of(@jobs))

  // Each is its own shop's answer to its own request.
  claim every job in @jobs {
    if job.completion is some(done) {
      done.entry.outcome.answers(job.request)
        and done.entry.stamp.shop == job.shop
        and done.entry.stamp.operation == job.request.operation()
        and job.asked_at <= done.at
    }
  }
  claim every i, job in @jobs {
    every j in 0..i {
      if job.entry() is some(a) and @jobs[j].entry() is some(b) { a.is_apart_from(b) }
    }
  }
  claim tells_each_completion(@log, @jobs)
  claim sees_only_the_past(@jobs) and follows_the_clock(@jobs)
  claim keeps_turns(@jobs, @log)

pub spec fn Job.entry(self) -> Entry? { @completion?.entry }

pub spec fn entries_of(jobs: [Job]) -> [Entry] { jobs.filter_map(job => job.entry()) }

// The steps of a scenario that would ask for these jobs.
pub spec fn steps_of(jobs: [Job]) -> [Step] {
  jobs.map(job => Step { at: job.asked_at, action: :ask(job.shop, job.request) })
}

// The log has each completed job once, at the time of its completion, and calls no other completed.
spec fn tells_each_completion(log: [(Duration, Note)], jobs: [Job]) -> Bool {
  (every index, job in jobs {
    if job.completion is some(done) { log.has((done.at, :completed(index))) }
  })
    and every line, (at, note) in log {
      if note is :completed(index) {
        jobs.get(index)?.completion?.at == at and every above in 0..line { log[above].1 != note }
      }
    }
}

// By the clock, whatever an outcome depends on was completed no later than it was.
spec fn sees_only_the_past(jobs: [Job]) -> Bool {
  every reader in jobs {
    every writer in jobs {
      if reader.completion is some(a)
          and writer.completion is some(b)
          and a.entry.stamp.depends_on(b.entry.stamp) {
        b.at <= a.at
      }
    }
  }
}

// Where either of two jobs must see the other, and one was completed before the other was asked
// for, that one comes first in the book.
spec fn follows_the_clock(jobs: [Job]) -> Bool {
  every first in jobs {
    every second in jobs {
      if first.precedes(second) and first.entry() is some(a) and second.entry() is some(b) {
        if must_see(a.stamp.operation, b.stamp.operation)
            or must_see(b.stamp.operation, a.stamp.operation) {
          a.stamp.is_before(b.stamp)
        }
      }
    }
  }
}

// An outage's line told the shop that cut can proceed and close must wait.
spec fn could_only_cut(log: [(Duration, Note)], shop: ShopId) -> Bool {
  any (_, note) in log {
    note is :changed(_, forecasts) and any forecast in forecasts {
      forecast.group.has(shop)
        and forecast.can_proceed.has(:cut)
        and not forecast.can_proceed.has(:close)
    }
  }
}

// A job that keeps its turn behind an earlier one at its shop is only completed if that is, and is
// later in the book.
spec fn keeps_turns(jobs: [Job], log: [(Duration, Note)]) -> Bool {
  every j, later in jobs {
    every i in 0..j {
      if jobs[i].shop == later.shop
          and keeps_turn_behind(
            later.request.operation(),
            jobs[i].request.operation(),
            could_only_cut(log, later.shop),
          )
          and later.entry() is some(b) {
        jobs[i].entry() is some(a) and a.stamp.is_before(b.stamp)
      }
    }
  }
}

// By the clock, this job was completed before the other was asked for.
pub spec fn Job.precedes(self, other: Job) -> Bool {
  @completion is some(done) and done.at < other.asked_at
}

pub type Ledger {
  pub readonly cluster: Cluster,
  pub readonly doors: List<Deque<Size>>,  // For each shop, the jobs that it hasn't been given yet.
  pub readonly now: Duration = 0s,
  pub readonly jobs: List<Job> = [],
  pub readonly log: List<(Duration, Note)> = [],
  jobs_by_slot: Map<Slot, Size> = Map(),
}
  // No job is dropped. It's at its shop's door, or else it has a slot, and that slot's entry.
  claim @doors.size == @cluster.plan.shops
  claim every index, job in @jobs {
    job.shop < @doors.size and match job.slot {
      none => job.completion is none and @doors[job.shop].has(index)
      some(slot) => @jobs_by_slot.get(slot) == index
        and slot.shop == job.shop
        and @cluster.submission_at(slot)?.request == job.request
        and @cluster.entry_at(slot) == job.entry()
    }
  }

  // The shops serve nothing else, and are given no job twice.
  claim every slot: Slot {
    if @cluster.submission_at(slot) is not none { @jobs_by_slot.has(slot) }
  }
  claim every slot, index in @jobs_by_slot { index < @jobs.size and @jobs[index].slot == slot }
  claim every shop, door in @doors {
    every index in door {
      index < @jobs.size and @jobs[index].shop == shop and @jobs[index].slot is none
    }
  }
  claim every door in @doors { is_rising(door.items()) }

  // A shop is given its jobs in the order that they were asked for.
  claim every j, later in @jobs {
    every i in 0..j {
      if @jobs[i].shop == later.shop and later.slot is some(second) {
        @jobs[i].slot is some(first) and @cluster.came_before(first, second)
      }
    }
  }
  claim every id, shop in @cluster.shops {
    if shop.was_let_cut_first { could_only_cut(@log, id) }
  }
  claim tells_each_completion(@log, @jobs)
  claim sees_only_the_past(@jobs)
  claim every job in @jobs {
    job.asked_at <= @now and if job.completion is some(done) { job.asked_at <= done.at <= @now }
  }
  claim every first in @jobs {
    every second in @jobs {
      if first.completion is some(done)
          and second.slot is some(slot)
          and done.at < second.asked_at {
        @cluster.was_asked_after(slot, done.entry)
      }
    }
  }

  // What was asked never changes.
  claim every method except [ask] { steps_of(@jobs) == steps_of(old @jobs) }

spec fn is_rising(jobs: [Size]) -> Bool {
  every j in 0..jobs.size {
    every i in 0..j { jobs[i] < jobs[j] }
  }
}

// No other shop has changed, and nor has the line at its door.
pub spec fn Ledger.differs_only_at(self, before: Ledger, shop: ShopId) -> Bool {
  @cluster.plan == before.cluster.plan and every other in 0..@cluster.shops.size {
    other == shop
      or (identical(@cluster.shops[other], before.cluster.shops[other])
        and @doors[other] == before.doors[other])
  }
}

pub fn Ledger.new(plan: Plan) -> Ledger {
  Ledger { cluster: Cluster.new(plan), doors: List.filled(plan.shops, Deque()) }
}

pub fn Ledger.advance_to(edit self, now: Duration) {
  require now >= @now

  @now = now
}

// Adds a job, which waits at the shop's door.
pub fn Ledger.ask(edit self, shop: ShopId, take request: Request) {
  claim steps_of(@jobs) == steps_of(old @jobs) + [Step { at: @now, action: :ask(shop, request) }]

  @doors[shop].push_back(@jobs.size)
  @jobs.push(Job { shop, request, asked_at: @now })
}

// Gives the shop the first job at its door.
fn Ledger.let_one_in(edit self, shop: ShopId) {
  claim @differs_only_at(old self, shop)

  job = @doors[shop].pop_front() else panic("nobody is at the door")
  slot = @cluster.submit(shop, @jobs[job].request)
  @jobs[job].slot = slot
  @jobs_by_slot[slot] = job
}

pub fn Ledger.open_door(edit self, shop: ShopId) {
  claim @differs_only_at(old self, shop) and @doors[shop].is_empty()

  while not @doors[shop].is_empty() { @let_one_in(shop) }
}

pub fn Ledger.deliver(edit self, message: Int) {
  claim (old @cluster).in_flight.get(message) is some(envelope)
    and @differs_only_at(old self, envelope.to)

  (slot, entry) = @cluster.deliver(message) else return
  job = @jobs_by_slot[slot]
  @jobs[job].completion = Completion { at: @now, entry }
  @log.push((@now, :completed(job)))
}

pub fn Ledger.discard(edit self, message: Int) { @cluster.discard(message) }

pub fn Ledger.tick(edit self, shop: ShopId, dice: Size) { @cluster.tick(shop, dice) }

pub fn Ledger.lose_power(edit self, shop: ShopId) {
  claim @differs_only_at(old self, shop) and @cluster.shops[shop].is_resting()

  @cluster.lose_power(shop)
}

// Only a delivery can complete a job.
pub fn Ledger.note(edit self, take note: Note) {
  require note is not :completed(_)

  if note is :waits(job, obstacle) { @jobs[job].obstacle = obstacle }
  @log.push((@now, note))
}

// Logs an outage's lines, and tells each shop what its own means for its cuts.
pub fn Ledger.announce(edit self, outage: Outage, forecasts: [Forecast]) {
  @note(:changed(outage, forecasts))
  for forecast in forecasts {
    for shop in forecast.group { @cluster.let_cut_first(shop, forecast.lets_cut_first()) }
  }
}

pub fn Ledger.into_run(take self) -> Run {
  claim result.jobs == @jobs and result.log == @log

  // Each job has its slot's entry, so the cluster's lemmas hold of jobs. The prover finds those
  // that have an `about` by itself.
  proof cluster.keeps_one_book(@cluster, entries_of(@jobs))

  Run { jobs: @jobs, log: @log }
}
