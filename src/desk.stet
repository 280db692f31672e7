// Serves one shop's requests for one operation, in the order that they came. An attempt at a
// request has three rounds: call the roll, gather histories from a read quorum, and record the
// outcome at a write quorum. One that's overtaken or hears nothing is abandoned, and the request is
// tried again.
import ./book { Entry, Request, ShopId, Stamp, Ticket }
import ./messages { Envelope, Message, Verdict }
import ./operations { Operation }
import ./quorums { Plan, Quorum }

// A round is abandoned after this many ticks without a new answer.
const patience = 8

type Round =
  | resting
  // This finds a stamp that's later than all that's been completed. It also keeps a request that
  // has no quorum from leaving fences and doubts in others' way.
  | calling(latest_time: Int)
  | gathering(past: List<Entry>)
  | recording(Entry)

pub type Desk {
  plan: Plan,
  // A power cut leaves these three.
  pub readonly stamp: Stamp,  // The current attempt's. All earlier attempts have ended.
  pub readonly queue: Deque<Request> = Deque(),
  pub readonly completed: List<Entry> = [],
  round: Round = :resting,
  answered: Set<ShopId> = Set(),
  quiet_ticks: Int = 0,
  setbacks: Size = 0,  // How often the first request has been overtaken.
}

pub fn Desk.new(plan: Plan, shop: ShopId, operation: Operation) -> Desk {
  Desk { plan, stamp: Stamp { time: 1, shop, operation } }
}

fn Desk.quorum(self) -> Quorum { @plan.quorum(@stamp.operation) }

// Returns none if the entry's attempt hasn't ended.
fn Desk.verdict_on(self, entry: Entry) -> Verdict? {
  if entry.stamp.shop != @stamp.shop or entry.stamp.operation != @stamp.operation { return none }
  if entry.stamp.time >= @stamp.time { return none }
  if @completed.has(entry) { :completed } else { :abandoned }
}

// Puts this round's question to each shop that hasn't answered it.
fn Desk.ask(self) -> List<Envelope> {
  question: Message = match @round {
    :resting => return []
    :calling(_) => :roll_call(@stamp)
    :gathering(_) => :gather(@stamp)
    :recording(entry) => :record(entry)
  }

  messages.to_all(@stamp.shop, @plan.shops, question).filter(each => not @answered.has(each.to))
}

fn Desk.begin(edit self, take round: Round) -> List<Envelope> {
  @round = round
  @answered.clear()
  @quiet_ticks = 0
  @ask()
}

fn Desk.call_roll(edit self) -> List<Envelope> {
  if @round is not :resting or @queue.is_empty() { return [] }
  @begin(:calling(0))
}

fn Desk.record_outcome(edit self, past: [Entry]) -> List<Envelope> {
  request = @queue.first() else panic("an attempt has no request")
  ticket = Ticket { shop: @stamp.shop, number: @completed.size + 1 }
  @begin(:recording(Entry { stamp: @stamp, outcome: book.decide(request, ticket, past) }))
}

// The next attempt's stamp is later than this one's, and than `latest_time`.
fn Desk.abandon(edit self, latest_time: Int) -> List<Envelope> {
  round = replace(edit @round, :resting)
  @stamp.time = max(@stamp.time, latest_time) + 1
  :recording(entry) = round else return []
  messages.to_all(@stamp.shop, @plan.shops, :verdict(entry, :abandoned))
}

fn Desk.note_answer(edit self, from: ShopId) -> Bool {
  is_new = @answered.add(from)
  if is_new { @quiet_ticks = 0 }
  is_new
}

fn Desk.hear_present(edit self, from: ShopId, stamp: Stamp, time: Int) -> List<Envelope> {
  :calling(before) = @round else return []
  if stamp != @stamp or not @note_answer(from) { return [] }
  latest_time = max(before, time)
  @round = :calling(latest_time)
  if @answered.size < @quorum().needs() { return [] }
  @stamp.time = max(@stamp.time, latest_time + 1)
  if @quorum().reads == 0 { @record_outcome([]) } else { @begin(:gathering([])) }
}

fn Desk.hear_history(edit self, from: ShopId, stamp: Stamp, history: [Entry]) -> List<Envelope> {
  if @round is not :gathering(_) or stamp != @stamp or not @note_answer(from) { return [] }
  var past = List<Entry>()
  if edit @round is :gathering(gathered) { past = replace(edit gathered, []) }
  past.extend(history)
  if @answered.size >= @quorum().reads { return @record_outcome(past) }
  @round = :gathering(past)
  []
}

// This is the moment at which an operation is completed.
fn Desk.hear_recorded(edit self, from: ShopId, entry: Entry) -> List<Envelope> {
  if not (@round is :recording(current) and current == entry) { return [] }
  if not @note_answer(from) or @answered.size < @quorum().writes { return [] }
  @round = :resting
  @stamp.time += 1
  @completed.push(entry)
  @queue.pop_front()
  @setbacks = 0
  messages.to_all(@stamp.shop, @plan.shops, :verdict(entry, :completed)) + @call_roll()
}

pub fn Desk.hear(edit self, from: ShopId, message: Message) -> List<Envelope> {
  match message {
    :present(stamp, time) => @hear_present(from, stamp, time)
    :history(stamp, history) => @hear_history(from, stamp, history)
    :recorded(entry) => @hear_recorded(from, entry)
    :overtaken(stamp, time) => {
      if stamp != @stamp { return [] }
      @setbacks += 1
      @abandon(time)
    }
    :inquiry(entry) => {
      verdict = @verdict_on(entry) else return []
      [Envelope { from: @stamp.shop, to: from, message: :verdict(entry, verdict) }]
    }
    :roll_call(_) | :gather(_) | :record(_) | :verdict(_, _) => []  // For a keeper.
  }
}

pub fn Desk.submit(edit self, take request: Request) -> List<Envelope> {
  require request.operation() == @stamp.operation

  @queue.push_back(request)
  if @queue.size == 1 { @call_roll() } else { [] }
}

// `dice` is a random number. The more often a request is overtaken, the longer it tends to rest, so
// that rivals don't overtake each other forever.
pub fn Desk.tick(edit self, dice: Size) -> List<Envelope> {
  if @round is :resting {
    return if dice % (@setbacks + 1) == 0 { @call_roll() } else { [] }
  }

  @quiet_ticks += 1
  if @quiet_ticks < patience { @ask() } else { @abandon(0) }
}

// A shop with no power announces nothing, so the others have to inquire about its last attempt.
pub fn Desk.lose_power(edit self) {
  _ = @abandon(0)
  @setbacks = 0
}
