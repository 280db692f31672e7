// One node. It takes an event, and returns the messages to send. Each operation has a desk of its
// own, so a close that has to wait never holds up an order. The shop starts each request as soon as
// its turn has come.
import ./book { Entry, Request, ShopId }
import ./desk { Desk }
import ./evidence { Said }
import ./keeper { Keeper }
import ./messages { Envelope, Message, Verdict }
import ./operations { Operation, keeps_turn_behind, operation_count, waits_for }
import ./quorums { Plan }

pub type Shop {
  pub readonly id: ShopId,
  pub readonly plan: Plan,
  pub readonly keeper: Keeper,
  pub readonly desks: List<Desk>,  // These are in the order of Operation's cases.
  request_count: Size = 0,
  may_cut_first: Bool = false,
  pub readonly was_let_cut_first: ProofOnly<Bool> = proof_only(false),  // At any time so far.
}
  claim @desks.size == operation_count
  claim every at, desk in @desks {
    desk.plan == @plan and desk.stamp.shop == @id and Int(desk.stamp.operation) == at
  }
  claim every desk in @desks {
    every entry in desk.awaited {
      any maker in @desks { maker.has_ruled(entry, :completed) }
    }
  }

  // Each request keeps its turn.
  claim every desk in @desks {
    every asked in desk.asked { asked.number < @request_count }
  }
  claim if @may_cut_first { @was_let_cut_first }
  claim every desk in @desks {
    every other in @desks {
      if keeps_turn_behind(desk.stamp.operation, other.stamp.operation, @was_let_cut_first) {
        desk.comes_after(other)
      }
    }
  }

// Whether the shop knows at first hand that the message is true.
pub spec fn Shop.attests(self, message: Message) -> Bool {
  match message {
    :verdict(entry, verdict) => any desk in @desks { desk.has_ruled(entry, verdict) }
    :gather(_, completed) => every entry in completed {
      any desk in @desks { desk.has_ruled(entry, :completed) }
    }
    else => @keeper.vouches_for(message)
  }
}

pub spec fn Shop.has_heard(self, said: Said) -> Bool {
  any desk in @desks { desk.heard.has(said) }
}

// What holds of every step that a shop takes. It goes back on nothing, believes only what it was
// told, and says only what it attests, or a verdict that it was told.
pub spec fn Shop.follows(self, before: Shop, received: Said?, sent: [Envelope]) -> Bool {
  @id == before.id
    and @plan == before.plan
    and @was_let_cut_first == before.was_let_cut_first
    and (every message: Message {
      if before.attests(message) { @attests(message) }
    })
    and (every said: Said {
      if @has_heard(said) { before.has_heard(said) or received == said }
    })
    and (every entry: Entry {
      if @keeper.holds(entry) {
        before.keeper.holds(entry) or (received is some(said) and said.message == :record(entry))
      }
    })
    and (every entry: Entry {
      every verdict: Verdict {
        if @keeper.knows(entry, verdict) {
          before.keeper.knows(entry, verdict)
            or (received is some(said) and said.message.tells(entry, verdict))
        }
      }
    })
    and every envelope in sent {
      envelope.from == @id and (@attests(envelope.message) or @keeper.vouches_for(envelope.message))
    }
}

pub spec fn Shop.is_timely(self, from: ShopId, message: Message) -> Bool {
  @desks[Int(message.stamp().operation)].is_timely(from, message)
}

// What else holds of every step. The shop's time doesn't go back, it calls no roll but its own, and
// it answers one only when it's called, with the time that it has.
pub spec fn Shop.keeps_time(self, before: Shop, received: Message?, sent: [Envelope]) -> Bool {
  @keeper.latest_time >= before.keeper.latest_time
    and (every from: ShopId {
      every message: Message {
        if before.is_timely(from, message) { @is_timely(from, message) }
      }
    })
    and every envelope in sent {
      match envelope.message {
        :roll_call(stamp) => stamp.shop == @id and @is_timely(@id, envelope.message)
        :present(stamp, time) => received == :roll_call(stamp) and time == @keeper.latest_time
        else => true
      }
    }
}

// The first request of each kind has been started, unless it's a close or a cut, and the shop has
// yet to answer an earlier one that it must wait for.
pub spec fn Shop.is_prompt(self) -> Bool {
  every desk in @desks {
    desk.is_started or desk.queue.is_empty() or @has_cause_to_wait(desk)
  }
}

spec fn Shop.has_cause_to_wait(self, desk: Desk) -> Bool {
  any other in @desks {
    desk.queue.first() is some(mine)
      and other.queue.first() is some(theirs)
      and theirs.number < mine.number
      and (mine.request, theirs.request) is (:close, :add(_) | :cancel(_) | :amend(_))
        | (:cut, :close)
  }
}

// No attempt is under way.
pub spec fn Shop.is_resting(self) -> Bool {
  every desk in @desks { desk.is_resting() }
}

// No desk has been asked or has completed anything since.
pub spec fn Shop.has_served_the_same(self, before: Shop) -> Bool {
  every at in 0..operation_count {
    @desks[at].asked == before.desks[at].asked
      and @desks[at].completed == before.desks[at].completed
  }
}

// A step in which the shop is told nothing, and answers nothing.
spec fn Shop.is_quiet_step(self, before: Shop, sent: [Envelope]) -> Bool {
  @follows(before, none, sent)
    and @keeps_time(before, none, sent)
    and @has_served_the_same(before)
    and identical(@keeper, before.keeper)
}

pub fn Shop.new(plan: Plan, id: ShopId) -> Shop {
  claim result.id == id and result.plan == plan and not result.was_let_cut_first
  claim every desk in result.desks { desk.heard.is_empty() and desk.asked.is_empty() }
  claim every entry: Entry { not result.keeper.holds(entry) }

  desks = Operation.all.map(operation => Desk.new(plan, id, operation))
  Shop { id, plan, keeper: Keeper.new(), desks }
}

// Whether a tick could make the shop do anything.
pub fn Shop.is_busy(self) -> Bool {
  not @keeper.doubts.is_empty() or @desks.any(desk => desk.is_busy())
}

// Whether the first close is held up, or a request that it waits for is.
fn Shop.is_close_held_up(self) -> Bool {
  close = @desks[Int(Operation.close)]
  close.is_held_up() or @desks.any(other => close.is_behind(other) and other.is_held_up())
}

// Whether the operation's first request has its turn, or is a cut that needn't wait for it.
fn Shop.may_attempt(self, operation: Operation) -> Bool {
  not @desks.any(other => @desks[Int(operation)].is_behind(other))
    or (operation == :cut and @may_cut_first and @is_close_held_up())
}

// The request comes later in the book than those that it has waited for.
fn Shop.start(edit self, operation: Operation) -> List<Envelope> {
  proved require @may_attempt(operation)
  claim @is_quiet_step(old self, result)

  var latest_time = 0
  for at, desk in @desks {
    invariant every other in @desks[..at] {
      if waits_for(operation, other.stamp.operation) {
        every entry in other.completed { entry.stamp.time <= latest_time }
      }
    }

    if waits_for(operation, desk.stamp.operation) and desk.completed.last() is some(entry) {
      latest_time = max(latest_time, entry.stamp.time)
    }
  }

  @desks[Int(operation)].start(latest_time)
}

// Starts each request whose turn has come, and stops a cut that may no longer go first.
fn Shop.take_turns(edit self) -> List<Envelope> {
  claim @is_quiet_step(old self, result) and @is_prompt()

  var sent = List<Envelope>()
  for at, operation in Operation.all {
    invariant @is_quiet_step(old self, sent)
    invariant every desk in @desks[..at] { not desk.is_waiting() or @has_cause_to_wait(desk) }

    if @desks[Int(operation)].is_waiting() and @may_attempt(operation) {
      sent.append(@start(operation))
    }
  }

  if not @may_attempt(:cut) and @desks[Int(Operation.cut)].is_started {
    sent.append(@desks[Int(Operation.cut)].stop())
  }

  sent
}

fn Shop.note_completion(edit self, entry: Entry) {
  proved require @attests(:verdict(entry, :completed))
  claim @is_quiet_step(old self, [])

  for edit desk in @desks { desk.note_completion(entry) }
}

// Tells the shop whether an outage has left it able to cut but not to close, which it couldn't tell
// from lost messages. If so, its cuts don't wait for a close that's held up.
pub fn Shop.let_cut_first(edit self, may_cut_first: Bool) {
  @may_cut_first = may_cut_first
  @was_let_cut_first = proof_only(@was_let_cut_first or may_cut_first)
}

pub fn Shop.submit(
  edit self,
  take request: Request,
  times: ProofOnly<List<Int>>,
) -> List<Envelope> {
  claim @follows(old self, none, result) and @keeps_time(old self, none, result)

  @desks[Int(request.operation())].submit(@request_count, request, times)
  @request_count += 1
  @take_turns()
}

pub fn Shop.receive(edit self, envelope: Envelope) -> List<Envelope> {
  proved require envelope.message.stamp().shop != @id or @is_timely(envelope.from, envelope.message)
  claim @follows(old self, Said { from: envelope.from, message: envelope.message }, result)
  claim @keeps_time(old self, envelope.message, result)
  claim if (old self).is_prompt() { @is_prompt() }

  // It completes at most one request, at the desk that the message is for.
  claim every at in 0..operation_count {
    was = (old @desks)[at]
    @desks[at].asked == was.asked
      and was.completed.is_prefix_of(@desks[at].completed)
      and @desks[at].completed.size
        <= was.completed.size + if at == Int(envelope.message.stamp().operation) { 1 } else { 0 }
  }

  if envelope.message is :starved(_) | :hold_looks(_, _) {
    for edit desk in @desks { desk.give_way(envelope.message) }
    return []
  }

  operation = envelope.message.stamp().operation
  position = @desks[Int(operation)].completed.size
  var sent = @desks[Int(operation)].hear(envelope.from, envelope.message)
  if @keeper.answer(envelope.message) is some(reply) {
    sent.push(Envelope { from: @id, to: envelope.from, message: reply })
  }

  prove @follows(old self, Said { from: envelope.from, message: envelope.message }, sent)
  if @desks[Int(operation)].completed.get(position) is some(entry) { @note_completion(entry) }
  sent + @take_turns()
}

// Asks again whatever hasn't been answered. Any shop that knows a verdict may pass it on.
pub fn Shop.tick(edit self, dice: Size) -> List<Envelope> {
  claim @follows(old self, none, result) and @keeps_time(old self, none, result)
  claim @has_served_the_same(old self) and @is_prompt()

  var sent = List<Envelope>()
  for edit desk in @desks { sent.append(desk.tick(dice)) }
  for doubt in @keeper.doubts {
    sent.append(messages.to_all(@id, @plan.shops, :inquiry(doubt.stamp)))
  }

  prove @is_quiet_step(old self, sent)
  sent + @take_turns()
}

pub fn Shop.lose_power(edit self) {
  claim @follows(old self, none, []) and @keeps_time(old self, none, [])
  claim @has_served_the_same(old self) and @is_resting()

  for edit desk in @desks { desk.lose_power() }
}
