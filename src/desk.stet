// Serves one shop's requests for one operation, in the order that they came, each when the shop
// starts it. An attempt at a request has three rounds: call the roll, gather histories from a read
// quorum, and record the outcome at a write quorum. If it's overtaken or hears nothing, the request
// is tried again. A look has no third round, as it records nothing. When to try again is left to
// pacing.stet.
import ./book { Entry, Request, ShopId, Stamp, Ticket }
import ./evidence { Submission, Said, is_decided, is_gathered, is_recorded, is_written }
import ./messages { Envelope, Message, Verdict }
import ./operations { Operation, waits_for }
import ./pacing { Pacing }
import ./quorums { Plan, Quorum }

type Round =
  | resting
  // This finds a stamp that's later than all that's been completed. It also keeps a request that
  // has no quorum from leaving fences and doubts in others' way.
  | calling(latest_time: Int)
  | gathering(past: List<Entry>)
  | recording(Entry)

// Who has answered the current round's question.
data Poll { answered: Set<ShopId> = Set(), ticks: Int = 0, quiet_ticks: Int = 0 }

// Returns false if the shop had answered already.
fn Poll.add(edit self, shop: ShopId) -> Bool {
  is_new = @answered.add(shop)
  if is_new { @quiet_ticks = 0 }
  is_new
}

// A shop numbers its requests, of all kinds, in the order that they came.
pub data Queued { number: Size, request: Request }

pub type Desk {
  pub readonly plan: Plan,
  // A power cut leaves these six.
  pub readonly stamp: Stamp,  // The current attempt's. All earlier attempts have ended.
  pub readonly queue: Deque<Queued> = Deque(),
  pub readonly is_started: Bool = false,  // Whether the first request may be attempted.
  pub readonly completed: List<Entry> = [],
  pub readonly awaited: List<Entry> = [],  // What was completed while it waited its turn.
  proposed: Map<Stamp, Entry> = Map(),     // Each entry that it has asked the shops to record.
  round: Round = :resting,
  poll: Poll = Poll {},
  pacing: Pacing,
  pub readonly heard: ProofOnly<List<Said>> = proof_only([]),
  pub readonly asked: ProofOnly<List<Submission>> = proof_only([]),  // Every request so far.
}
  // No request is dropped or served twice. The first ones have an answer each, and the rest wait.
  claim @asked.size == @completed.size + @queue.size
  claim every i, entry in @completed { entry.outcome.answers(@asked[i].request) }
  claim every i, queued in @queue { queued.request == @asked[@completed.size + i].request }
  claim every i, queued in @queue { queued.number == @asked[@completed.size + i].number }
  claim every i, asked in @asked {
    every j in 0..i { @asked[j].number < asked.number }
  }
  claim if @is_started { not @queue.is_empty() } else { @round is :resting }

  // Nothing is completed without both of its quorums.
  claim every entry in @completed {
    is_decided(@heard, entry, @plan.quorum(@stamp.operation).reads)
      and is_written(@heard, entry, @plan.quorum(@stamp.operation).writes)
  }
  claim every entry in @completed {
    @has_ended(entry.stamp) and entry.outcome.operation() == @stamp.operation
  }
  claim every i, entry in @completed {
    every j in 0..i { @completed[j].stamp.time < entry.stamp.time }
  }
  // No two orders have the same ticket.
  claim every i, entry in @completed { has_ticket(entry, i + 1) }
  claim every queued in @queue { queued.request.operation() == @stamp.operation }
  claim if @round is :gathering(past) { is_gathered(@heard, @stamp, @poll.answered, past) }
  claim if @round is :recording(entry) {
    @stamp.operation != :look and @can_record(entry) and is_recorded(@heard, entry, @poll.answered)
  }

  // A stamp is later than a quorum's times were when its request was made.
  claim every i, entry in @completed {
    @asked[i].is_passed_by(entry.stamp.time, @plan.quorum(@stamp.operation).needs())
  }
  claim if @round is :calling(latest_time) {
    @asked[@completed.size].were_before(@poll.answered, latest_time + 1)
  }
  claim if @round is :gathering(_) | :recording(_) { @has_late_stamp() }

spec fn Desk.has_late_stamp(self) -> Bool {
  @asked.get(@completed.size) is some(asked)
    and asked.is_passed_by(@stamp.time, @plan.quorum(@stamp.operation).needs())
}

// Whether the desk may have called the roll with this stamp.
spec fn Desk.has_used(self, stamp: Stamp) -> Bool {
  @has_ended(stamp) or (stamp == @stamp and not @queue.is_empty())
}

// No roll call is ahead of the desk, so an answer to the current one is newer than its request.
pub spec fn Desk.is_timely(self, from: ShopId, message: Message) -> Bool {
  match message {
    :roll_call(stamp) => @has_used(stamp)
    :present(stamp, time) => @has_used(stamp) and (stamp != @stamp or @is_fresh(from, time))
    else => true
  }
}

pub spec fn Desk.is_fresh(self, from: ShopId, time: Int) -> Bool {
  @asked.get(@completed.size) is some(asked)
    and from < asked.times.size
    and asked.times[from] <= time
}

spec fn has_ticket(entry: Entry, number: Int) -> Bool {
  if entry.outcome is :added(order) {
    order.ticket.shop == entry.stamp.shop and order.ticket.number == number
  }
}

spec fn Desk.can_record(self, entry: Entry) -> Bool {
  entry.stamp == @stamp
    and (@queue.first() is some(first) and entry.outcome.answers(first.request))
    and has_ticket(entry, @completed.size + 1)
    and entry.outcome.operation() == @stamp.operation
    and is_decided(@heard, entry, @plan.quorum(@stamp.operation).reads)
}

pub spec fn Desk.is_resting(self) -> Bool { @round is :resting }

pub spec fn Desk.has_ended(self, stamp: Stamp) -> Bool {
  stamp.shop == @stamp.shop and stamp.operation == @stamp.operation and stamp.time < @stamp.time
}

pub spec fn Desk.has_ruled(self, entry: Entry, verdict: Verdict) -> Bool {
  @has_ended(entry.stamp) and @completed.has(entry) == (verdict == :completed)
}

// Each request that came before this number has been answered, with a stamp before this time.
pub spec fn Desk.has_answered_before(self, number: Int, time: Int) -> Bool {
  every i, asked in @asked {
    if asked.number < number { i < @completed.size and @completed[i].stamp.time < time }
  }
}

// Whatever the desk has completed or begun comes after the other's earlier requests.
pub spec fn Desk.comes_after(self, other: Desk) -> Bool {
  (every i, entry in @completed {
    other.has_answered_before(@asked[i].number, entry.stamp.time)
  })
    and if @is_started {
      other.has_answered_before(@asked[@completed.size].number, @stamp.time)
    }
}

// The desk hasn't gone back on a verdict, and has sent none but its own. Nor has it spoken for a
// keeper.
pub spec fn Desk.follows(self, before: Desk, sent: [Envelope]) -> Bool {
  @plan == before.plan
    and @stamp.shop == before.stamp.shop
    and @stamp.operation == before.stamp.operation
    and @stamp.time >= before.stamp.time
    and before.completed.is_prefix_of(@completed)
    and before.asked.is_prefix_of(@asked)
    and (every entry in @awaited { before.awaited.has(entry) })
    and (@stamp != before.stamp or @completed == before.completed)
    and (every entry: Entry {
      if before.has_ended(entry.stamp) { @completed.has(entry) == before.completed.has(entry) }
    })
    and every envelope in sent {
      envelope.from == @stamp.shop and match envelope.message {
        :verdict(entry, verdict) => @has_ruled(entry, verdict)
        :roll_call(stamp) => @has_used(stamp)
        :gather(_, completed) => every entry in completed { before.awaited.has(entry) }
        :record(entry) => entry.stamp.operation != :look
        :present(_, _) | :history(_, _) | :recorded(_) => false
        else => true
      }
    }
}

pub fn Desk.new(plan: Plan, shop: ShopId, operation: Operation) -> Desk {
  Desk { plan, stamp: Stamp { time: 1, shop, operation }, pacing: Pacing.new(operation) }
}

pub fn Desk.asked_count(self) -> Size { @completed.size + @queue.size }

// Whether it has a request that the shop has yet to start.
pub fn Desk.is_waiting(self) -> Bool { not @queue.is_empty() and not @is_started }

// Whether it has had to ask again, and can't finish before a read quorum answers.
pub fn Desk.is_held_up(self) -> Bool { @pacing.must_start_over() and @round is not :recording(_) }

// Whether its first request has to wait for the other's.
pub fn Desk.is_behind(self, other: Desk) -> Bool {
  waits_for(@stamp.operation, other.stamp.operation)
    and @queue.first() is some(mine)
    and other.queue.first() is some(theirs)
    and theirs.number < mine.number
}

// Whether a tick could change anything that matters.
pub fn Desk.is_busy(self) -> Bool { not @queue.is_empty() or @pacing.is_holding_back() }

fn Desk.quorum(self) -> Quorum { @plan.quorum(@stamp.operation) }

// Returns none if the entry's attempt hasn't ended.
fn Desk.verdict_on(self, entry: Entry) -> Verdict? {
  if entry.stamp.shop != @stamp.shop or entry.stamp.operation != @stamp.operation { return none }
  if entry.stamp.time >= @stamp.time { return none }
  if @completed.has(entry) { :completed } else { :abandoned }
}

// Puts this round's question to each shop that hasn't answered it.
fn Desk.ask(self) -> List<Envelope> {
  question: Message = match @round {
    :resting => return []
    :calling(_) => :roll_call(@stamp)
    :gathering(_) => :gather(@stamp, @awaited)
    :recording(entry) => :record(entry)
  }

  messages.to_all(@stamp.shop, @plan.shops, question)
    .filter(each => not @poll.answered.has(each.to))
}

fn Desk.begin(edit self, take round: Round) -> List<Envelope> {
  proved require @is_started
  proved require if round is :recording(entry) { @stamp.operation != :look and @can_record(entry) }
  proved require if round is :gathering(past) { past.is_empty() }
  proved require round is :calling(_) or @has_late_stamp()
  claim @follows(old self, result) and @heard == old @heard

  if round is :recording(entry) { @proposed[entry.stamp] = entry }
  @round = round
  @poll = Poll {}
  @ask()
}

fn Desk.call_roll(edit self) -> List<Envelope> {
  claim @follows(old self, result) and @heard == old @heard

  if @round is not :resting or not @is_started or @pacing.is_holding_back() { return [] }
  @begin(:calling(0))
}

fn Desk.entry_after(self, past: [Entry]) -> Entry {
  claim result.stamp == @stamp and result.outcome.operation() == @stamp.operation
  claim @queue.first() is some(first) and result.outcome.answers(first.request)
  claim book.is_right(result.outcome, past) and has_ticket(result, @completed.size + 1)

  first = @queue.first() else panic("an attempt has no request")
  ticket = Ticket { shop: @stamp.shop, number: @completed.size + 1 }
  Entry(@stamp, book.decide(first.request, ticket, past))
}

// The next attempt's stamp is later than this one's, and than `latest_time`.
fn Desk.abandon(edit self, latest_time: Int) -> List<Envelope> {
  claim @follows(old self, result) and @heard == old @heard

  round = replace(edit @round, :resting)
  @stamp.time = max(@stamp.time, latest_time) + 1
  :recording(entry) = round else return []
  messages.to_all(@stamp.shop, @plan.shops, :verdict(entry, :abandoned))
}

fn Desk.start_over(edit self) -> List<Envelope> {
  claim @follows(old self, result) and @heard == old @heard

  sent = @abandon(0)
  @pacing.start_over()
  sent + @call_roll()
}

// This is the moment at which an operation is completed.
fn Desk.complete(edit self, entry: Entry) {
  proved require @can_record(entry) and @has_late_stamp()
  proved require is_written(@heard, entry, @quorum().writes)
  claim @follows(old self, []) and @heard == old @heard
  claim @completed == old @completed + [entry] and @asked == old @asked

  @round = :resting
  @stamp.time += 1
  @completed.push(entry)
  @queue.pop_front()
  @is_started = false
  @awaited.clear()
  @pacing.forget_request()
}

fn Desk.hear_present(edit self, from: ShopId, stamp: Stamp, time: Int) -> List<Envelope> {
  proved require stamp != @stamp or @is_fresh(from, time)
  claim @follows(old self, result) and @heard == old @heard

  :calling(before) = @round else return []
  if stamp != @stamp or not @poll.add(from) { return [] }
  latest_time = max(before, time)
  @round = :calling(latest_time)
  if @poll.answered.size < @quorum().needs() { return [] }
  @stamp.time = max(@stamp.time, latest_time + 1)
  if @quorum().reads > 0 { return @begin(:gathering([])) }
  @begin(:recording(@entry_after([])))
}

fn Desk.hear_history(
  edit self,
  from: ShopId,
  stamp: Stamp,
  history: List<Entry>,
) -> List<Envelope> {
  proved require @heard.has(Said { from, message: :history(stamp, history) })
  claim @follows(old self, result) and @heard == old @heard

  if @round is not :gathering(_) or stamp != @stamp or not @poll.add(from) { return [] }
  if edit @round is :gathering(past) { past.extend(history) }
  if @round is :gathering(past) and @poll.answered.size >= @quorum().reads {
    if @pacing.must_start_over() { return @start_over() }
    entry = @entry_after(past)
    if @stamp.operation.records() { return @begin(:recording(entry)) }
    prove is_recorded(@heard, entry, Set<ShopId>())
    @complete(entry)
  }

  []
}

fn Desk.hear_recorded(edit self, from: ShopId, entry: Entry) -> List<Envelope> {
  proved require @heard.has(Said { from, message: :recorded(entry) })
  claim @follows(old self, result) and @heard == old @heard

  if not (@round is :recording(current) and current == entry) { return [] }
  if not @poll.add(from) or @poll.answered.size < @quorum().writes { return [] }
  @complete(entry)
  messages.to_all(@stamp.shop, @plan.shops, :verdict(entry, :completed))
}

pub fn Desk.hear(edit self, from: ShopId, message: Message) -> List<Envelope> {
  proved require if message is :present(stamp, time) { stamp != @stamp or @is_fresh(from, time) }
  claim @follows(old self, result) and @heard == old @heard + [Said { from, message }]
  claim @asked == old @asked and @completed.size <= (old @completed).size + 1

  // Only a request that's been started is completed, and the next one isn't started.
  claim if @completed.size == (old @completed).size {
    @is_started == old @is_started
  } else {
    old @is_started and not @is_started and @completed[@completed.size - 1].stamp == old @stamp
  }

  @heard = proof_only(@heard + [Said { from, message }])
  match message {
    :present(stamp, time) => @hear_present(from, stamp, time)
    :history(stamp, history) => @hear_history(from, stamp, history)
    :recorded(entry) => @hear_recorded(from, entry)
    :overtaken(stamp, time, by) => {
      if stamp != @stamp { return [] }
      @pacing.note_overtaken(by)
      @abandon(time)
    }
    :inquiry(stamp) => {
      entry = @proposed.get(stamp) else return []
      verdict = @verdict_on(entry) else return []
      [Envelope { from: @stamp.shop, to: from, message: :verdict(entry, verdict) }]
    }
    :roll_call(_) | :gather(_, _) | :record(_) | :verdict(_, _) => []  // For a keeper.
    :starved(_) | :hold_looks(_, _) => []                              // For `give_way`.
  }
}

pub fn Desk.give_way(edit self, plea: Message) { @pacing.hear_plea(plea) }

// `times` has each keeper's latest time, which the desk itself doesn't know.
pub fn Desk.submit(edit self, number: Size, take request: Request, times: ProofOnly<List<Int>>) {
  require request.operation() == @stamp.operation
  proved require every asked in @asked { asked.number < number }

  claim @follows(old self, []) and @heard == old @heard
  claim @asked == old @asked + [Submission { number, request, times }]
  claim @completed == old @completed

  @asked = proof_only(@asked + [Submission { number, request, times }])
  @queue.push_back(Queued { number, request })
}

// Another of the shop's desks has completed the entry. A request that waits for it passes that on
// when it gathers, or it would often be held up again by a shop that's still in doubt.
pub fn Desk.note_completion(edit self, entry: Entry) {
  if @is_waiting() and waits_for(@stamp.operation, entry.stamp.operation) { @awaited.push(entry) }
}

// Begins on the first request, which will have a stamp that's later than `latest_time`.
pub fn Desk.start(edit self, latest_time: Int) -> List<Envelope> {
  require @is_waiting()

  claim @follows(old self, result) and @heard == old @heard
  claim @asked == old @asked and @completed == old @completed

  @is_started = true
  @stamp.time = max(@stamp.time, latest_time + 1)
  @call_roll()
}

// Spends a tick between attempts.
fn Desk.rest(edit self, dice: Size) -> List<Envelope> {
  claim @follows(old self, result) and @heard == old @heard
  claim @asked == old @asked and @completed == old @completed

  if @pacing.has_rested(dice) { return @call_roll() }
  if not @pacing.is_starved() { return [] }
  messages.to_all(@stamp.shop, @plan.shops, :starved(@stamp))
}

// Spends a tick waiting for this round's answers.
fn Desk.await_answers(edit self) -> List<Envelope> {
  claim @follows(old self, result) and @heard == old @heard
  claim @asked == old @asked and @completed == old @completed

  @poll.ticks += 1
  @poll.quiet_ticks += 1
  if @poll.ticks == 1 { return [] }  // The question may only just have set out.
  @pacing.note_asking_again()
  if not @pacing.is_out_of_patience(@poll.quiet_ticks) { return @ask() }

  is_gathering = @round is :gathering(_)
  @pacing.give_up(is_gathering)
  if not is_gathering { return @abandon(0) }
  @awaited.clear()  // These may be thousands, and a shop that still needs one will inquire.
  @ask()
}

// `dice` is a random number.
pub fn Desk.tick(edit self, dice: Size) -> List<Envelope> {
  claim @follows(old self, result) and @heard == old @heard
  claim @asked == old @asked and @completed == old @completed

  is_giving_way = @pacing.spend_tick()
  if is_giving_way and @round is :resting { return [] }
  sent = if @round is :resting { @rest(dice) } else { @await_answers() }
  ticks = @pacing.pause_for_looks() else return sent
  sent + messages.to_all(@stamp.shop, @plan.shops, :hold_looks(@stamp, ticks))
}

// The first request goes back to waiting its turn, and nobody gives way to it meanwhile.
pub fn Desk.stop(edit self) -> List<Envelope> {
  claim @follows(old self, result) and @heard == old @heard
  claim @asked == old @asked and @completed == old @completed

  @pacing.forget_request()
  sent = @abandon(0)
  @is_started = false
  sent
}

// A shop with no power announces nothing, so the others have to inquire about its last attempt.
pub fn Desk.lose_power(edit self) {
  claim @follows(old self, []) and @heard == old @heard
  claim @asked == old @asked and @completed == old @completed
  claim @is_resting()

  @pacing = Pacing.new(@stamp.operation)
  _ = @abandon(0)
}
