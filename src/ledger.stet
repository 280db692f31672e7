// A cluster as its customers meet it: what each one asked for, when, and what they were told.
import ./book { Entry, Request, ShopId, Stamp }
import ./cluster { Cluster, Turn }
import ./quorums { Plan }
import ./scenario { Outage }

// Why a request is waiting. Only the simulation can tell: a shop just hears nothing.
pub type Obstacle =
  | no_power
  | too_few(reachable: Int)
  | in_doubt(Stamp)  // This attempt's shop went out of reach before it gave a verdict.
  | slow_network

pub data Completion { at: Duration, entry: Entry }

// A request, and what became of it.
pub data Job {
  shop: ShopId,
  request: Request,
  asked_at: Duration,
  turn: Turn? = none,          // It has none while it's at the shop's door.
  obstacle: Obstacle? = none,  // What it first had to wait for.
  completion: Completion? = none,
}

// A job is given by its position among the run's jobs.
pub type Note =
  | changed(Outage, groups: List<List<ShopId>>)
  | waits(job: Size, Obstacle)
  | completed(job: Size)
  | still_waits(job: Size, Obstacle)

pub type Run { pub readonly jobs: List<Job>, pub readonly log: List<(Duration, Note)> }

pub type Ledger {
  pub readonly cluster: Cluster,
  pub readonly doors: List<Deque<Size>>,  // For each shop, the jobs that it hasn't been given yet.
  pub readonly now: Duration = 0s,
  pub readonly jobs: List<Job> = [],
  pub readonly log: List<(Duration, Note)> = [],
  jobs_by_turn: Map<Turn, Size> = Map(),
}

pub fn Ledger.new(plan: Plan) -> Ledger {
  Ledger { cluster: Cluster.new(plan), doors: List.filled(plan.shops, Deque()) }
}

pub fn Ledger.advance_to(edit self, now: Duration) {
  require now >= @now

  @now = now
}

// Adds a job, which waits at the shop's door.
pub fn Ledger.ask(edit self, shop: ShopId, take request: Request) {
  @doors[shop].push_back(@jobs.size)
  @jobs.push(Job { shop, request, asked_at: @now })
}

// Gives the shop the first job at its door.
fn Ledger.let_one_in(edit self, shop: ShopId) {
  job = @doors[shop].pop_front() else panic("nobody is at the door")
  turn = @cluster.submit(shop, @jobs[job].request)
  @jobs[job].turn = turn
  @jobs_by_turn[turn] = job
}

pub fn Ledger.open_door(edit self, shop: ShopId) {
  while not @doors[shop].is_empty() { @let_one_in(shop) }
}

pub fn Ledger.deliver(edit self, message: Int) {
  (turn, entry) = @cluster.deliver(message) else return
  job = @jobs_by_turn[turn]
  @jobs[job].completion = Completion { at: @now, entry }
  @log.push((@now, :completed(job)))
}

pub fn Ledger.discard(edit self, message: Int) { @cluster.discard(message) }

pub fn Ledger.tick(edit self, shop: ShopId, dice: Size) { @cluster.tick(shop, dice) }

pub fn Ledger.lose_power(edit self, shop: ShopId) { @cluster.lose_power(shop) }

// Only a delivery can complete a job.
pub fn Ledger.note(edit self, take note: Note) {
  require note is not :completed(_)

  if note is :waits(job, obstacle) { @jobs[job].obstacle = obstacle }
  @log.push((@now, note))
}

pub fn Ledger.into_run(take self) -> Run { Run { jobs: @jobs, log: @log } }
