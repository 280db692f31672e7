// All the shops, and the messages between them. Its caller plays the network, and may take these
// steps in any order.

part proofs/agreement, proofs/clock

import ./book { Entry, Outcome, Request, ShopId, Stamp, is_right }
import ./evidence { Submission, Said, is_decided, is_gathered, is_recorded, is_written }
import ./messages { Envelope, Message, Verdict }
import ./operations { Operation, keeps_turn_behind, must_see }
import ./quorums { Plan }
import ./shop { Shop }

// A request's position among all that a shop has been asked for one operation, from 0.
pub data Slot { shop: ShopId, operation: Operation, position: Size }

// Messages are numbered from 0, in the order that they were sent.
pub type Cluster {
  pub readonly plan: Plan,
  pub readonly shops: List<Shop>,
  pub readonly in_flight: Map<Int, Envelope> = Map(),
  pub readonly sent_count: Int = 0,
}
  // Whatever a shop believes, or a message says, is true.
  claim is_sound(@shops, @plan)
  claim every _, envelope in @in_flight { is_true(@shops, envelope.from, envelope.message) }

  // No shop ever records a look, so none is in doubt about one.
  claim every shop in @shops {
    every entry: Entry {
      if shop.keeper.holds(entry) { entry.stamp.operation != :look }
    }
  }

  // No request waits its turn behind a later one or another shop's, or for a moment too long.
  claim every shop in @shops { shop.is_prompt() }

  // A roll call's answers are newer than its request, and no keeper's time has gone back since.
  claim every _, envelope in @in_flight { is_timely(@shops, envelope.from, envelope.message) }
  claim times_have_passed(@shops)

spec fn is_timely(shops: [Shop], from: ShopId, message: Message) -> Bool {
  if message is :roll_call(stamp) | :present(stamp, _) {
    stamp.shop < shops.size and shops[stamp.shop].is_timely(from, message)
  }
}

spec fn times_have_passed(shops: [Shop]) -> Bool {
  every shop in shops {
    every desk in shop.desks {
      every asked in desk.asked {
        asked.times.size == shops.size
          and every id, time in asked.times { time <= shops[id].keeper.latest_time }
      }
    }
  }
}

// A verdict is true if the entry's own shop attests it, and any other message if its sender does.
spec fn is_true(shops: [Shop], from: Int, message: Message) -> Bool {
  witness = if message is :verdict(entry, _) { entry.stamp.shop } else { from }
  0 <= witness < shops.size and shops[witness].attests(message)
}

spec fn believes_the_truth(shop: Shop, shops: [Shop]) -> Bool {
  (every said: Said {
    if shop.has_heard(said) { is_true(shops, said.from, said.message) }
  })
    and every entry: Entry {
      every verdict: Verdict {
        if shop.keeper.knows(entry, verdict) { is_true(shops, shop.id, :verdict(entry, verdict)) }
      }
    }
}

spec fn is_sound(shops: [Shop], plan: Plan) -> Bool {
  shops.size == plan.shops and every id, shop in shops {
    shop.id == id and shop.plan == plan and believes_the_truth(shop, shops)
  }
}

pub spec fn Cluster.submission_at(self, slot: Slot) -> Submission? {
  (try @shops.get(slot.shop)).desks[Int(slot.operation)].asked.get(slot.position)
}

pub spec fn Cluster.entry_at(self, slot: Slot) -> Entry? {
  (try @shops.get(slot.shop)).desks[Int(slot.operation)].completed.get(slot.position)
}

// The entry's write quorum had recorded it by the time of this slot's request.
pub spec fn Cluster.was_asked_after(self, slot: Slot, entry: Entry) -> Bool {
  @submission_at(slot) is some(asked) and has_spread(asked, @plan, entry)
}

spec fn has_spread(asked: Submission, plan: Plan, entry: Entry) -> Bool {
  asked.had_reached(entry.stamp.time, plan.quorum(entry.stamp.operation).writes)
}

// The first slot's request reached the shop before the second's.
pub spec fn Cluster.came_before(self, first: Slot, second: Slot) -> Bool {
  @submission_at(first) is some(a) and @submission_at(second) is some(b) and a.number < b.number
}

// Nothing has been asked or completed since.
pub spec fn Cluster.has_served_the_same(self, before: Cluster) -> Bool {
  @plan == before.plan and every slot: Slot {
    @submission_at(slot) == before.submission_at(slot) and @entry_at(slot) == before.entry_at(slot)
  }
}

pub fn Cluster.new(plan: Plan) -> Cluster {
  claim result.plan == plan and every slot: Slot { result.submission_at(slot) is none }

  Cluster { plan, shops: List.filled_by(plan.shops, id => Shop.new(plan, id)) }
}

// An entry answers the request whose slot it has.
pub proof fn entry_answers_request(cluster: Cluster, slot: Slot) {
  about cluster.entry_at(slot)

  claim if cluster.entry_at(slot) is some(entry) {
    cluster.submission_at(slot) is some(asked)
      and entry.outcome.answers(asked.request)
      and entry.stamp.shop == slot.shop
      and entry.stamp.operation == asked.request.operation()
  }
}

// No entry answers two requests, and no two orders have one ticket.
pub proof fn entries_differ(cluster: Cluster, a: Slot, b: Slot) {
  about cluster.entry_at(a), cluster.entry_at(b)

  claim if a != b and cluster.entry_at(a) is some(x) and cluster.entry_at(b) is some(y) {
    x.is_apart_from(y)
  }
}

// An operation's stamp is later than that of any entry which it must see, and was asked after.
pub proof fn sees_what_came_first(cluster: Cluster, slot: Slot, entry: Entry) {
  about cluster.was_asked_after(slot, entry)

  claim if cluster.entry_at(slot) is some(reader)
      and cluster.was_asked_after(slot, entry)
      and must_see(reader.stamp.operation, entry.stamp.operation) {
    entry.stamp.is_before(reader.stamp)
  }

  if cluster.entry_at(slot) is some(reader)
      and cluster.submission_at(slot) is some(asked)
      and has_spread(asked, cluster.plan, entry)
      and must_see(reader.stamp.operation, entry.stamp.operation) {
    spec needs = cluster.plan.quorum(reader.stamp.operation).needs()
    spec writes = cluster.plan.quorum(entry.stamp.operation).writes
    passed_time_is_later(asked, reader.stamp.time, needs, entry.stamp.time, writes)
  }
}

// A request that keeps its turn behind an earlier one at its shop is answered after it, and has a
// later stamp.
pub proof fn keeps_its_turn(cluster: Cluster, first: Slot, second: Slot) {
  about cluster.came_before(first, second)

  claim if first.shop == second.shop
      and cluster.came_before(first, second)
      and keeps_turn_behind(
        second.operation,
        first.operation,
        cluster.shops[second.shop].was_let_cut_first,
      )
      and cluster.entry_at(second) is some(later) {
    cluster.entry_at(first) is some(earlier) and earlier.stamp.is_before(later.stamp)
  }
}

pub proof fn keeps_one_book(cluster: Cluster, entries: [Entry]) {
  require every entry: Entry {
    entries.has(entry) == any slot: Slot { cluster.entry_at(slot) == entry }
  }

  claim book.is_one_book(entries)

  prove every entry: Entry { entries.has(entry) == is_completed(cluster.shops, entry) } by {
    completed_entry_has_a_slot(cluster, entry)
  }

  prove every entry in entries { is_right(entry.outcome, book.before(entry.stamp, entries)) } by {
    completed_entry_is_right(cluster.shops, cluster.plan, entry, book.before(entry.stamp, entries))
  }
}

fn Cluster.post(edit self, take sent: List<Envelope>) {
  proved require every envelope in sent { is_true(@shops, envelope.from, envelope.message) }
  proved require every envelope in sent { is_timely(@shops, envelope.from, envelope.message) }
  claim identical(@shops, old @shops) and @plan == old @plan

  for envelope in take sent {
    @in_flight[@sent_count] = envelope
    @sent_count += 1
  }
}

pub fn Cluster.submit(edit self, shop: ShopId, take request: Request) -> ignorable Slot {
  claim @plan == old @plan and result.shop == shop and (old self).submission_at(result) is none
  claim @submission_at(result) is some(asked) and asked.request == request
  claim every slot: Slot {
    slot == result or @submission_at(slot) == (old self).submission_at(slot)
  }

  claim every id, each in @shops { id == shop or identical(each, (old @shops)[id]) }
  claim every slot: Slot { @entry_at(slot) == (old self).entry_at(slot) }
  claim every slot: Slot {
    if @entry_at(slot) is some(entry) { @was_asked_after(result, entry) }
  }

  claim every slot: Slot {
    if slot.shop == shop and (old self).submission_at(slot) is not none {
      @came_before(slot, result)
    }
  }

  operation = request.operation()
  position = @shops[shop].desks[Int(operation)].asked_count()
  spec times = latest_times(@shops)
  prove every slot: Slot {
    if @entry_at(slot) is some(entry) {
      has_spread(Submission { number: 0, request, times }, @plan, entry)
    }
  } by {
    completed_entry_has_spread(self, slot, Submission { number: 0, request, times })
  }

  sent = @shops[shop].submit(request, proof_only(times))
  @post(sent)
  Slot { shop, operation, position }
}

pub fn Cluster.tick(edit self, shop: ShopId, dice: Size) {
  claim @has_served_the_same(old self)

  sent = @shops[shop].tick(dice)
  @post(sent)
}

pub fn Cluster.let_cut_first(edit self, shop: ShopId, may_cut_first: Bool) {
  claim @has_served_the_same(old self)

  @shops[shop].let_cut_first(may_cut_first)
}

pub fn Cluster.lose_power(edit self, shop: ShopId) {
  claim @has_served_the_same(old self)

  @shops[shop].lose_power()
}

// Returns the request that this completes, if there is one. The message stays in flight, so it can
// be delivered again.
pub fn Cluster.deliver(edit self, number: Int) -> ignorable (Slot, Entry)? {
  claim @plan == old @plan
    and every slot: Slot { @submission_at(slot) == (old self).submission_at(slot) }
  claim every slot: Slot {
    if result is some((served, entry)) and served == slot {
      (old self).entry_at(slot) is none and @entry_at(slot) == entry
    } else {
      @entry_at(slot) == (old self).entry_at(slot)
    }
  }

  // It reaches no other shop.
  claim every id, shop in @shops {
    id == (old @in_flight).get(number)?.to or identical(shop, (old @shops)[id])
  }

  // Nothing is completed behind the back of a completed operation that had to see it.
  claim every slot: Slot {
    if result is some((_, entry)) and (old self).entry_at(slot) is some(reader) {
      not reader.stamp.depends_on(entry.stamp)
    }
  }

  envelope = @in_flight.get(number) else panic("no such message is in flight")
  shop = envelope.to
  operation = envelope.message.stamp().operation
  position = @shops[shop].desks[Int(operation)].completed.size
  sent = @shops[shop].receive(envelope)
  prove stays_true(old @shops, @shops)
  prove believes_the_truth(@shops[shop], @shops)
  prove every each in sent { is_true(@shops, each.from, each.message) }
  @post(sent)

  entry = try @shops[shop].desks[Int(operation)].completed.get(position)
  prove not (old @shops)[shop].desks[Int(operation)].completed.has(entry)

  // The entry is newly completed, so no reader that was completed before can have needed it.
  prove is_completed(@shops, entry) and not is_completed(old @shops, entry)
  prove every reader: Entry {
    if is_completed(old @shops, reader) { not reader.stamp.depends_on(entry.stamp) }
  } by {
    reader_was_completed_last(old @shops, @shops, @plan, reader, entry)
  }

  (Slot { shop, operation, position }, entry)
}

pub fn Cluster.discard(edit self, number: Int) {
  claim @has_served_the_same(old self)

  @in_flight.swap_remove(number)
}
