// Draws plans, requests and outages for the tests of whole runs.
import random
import ../book { Order, Ticket }
import ../operations { Operation }
import ../quorums { Plan }
import ../scenario { Action, Step }

pub fn any_plan(edit rng: random.Rng) -> Plan {
  var ranking = Operation.all.map(operation => operation)
  rng.shuffle(edit ranking)
  quorums.pick(rng.between(3, 6), ranking, rng.between(1, 2))
}

fn any_ticket(edit rng: random.Rng, shops: Int) -> Ticket {
  Ticket { shop: rng.below(shops), number: rng.between(1, 3) }
}

pub fn any_action(edit rng: random.Rng, shops: Int) -> Action {
  shop = rng.below(shops)
  match rng.below(16) {
    0..=2 => :ask(shop, :add("linen"))
    3 | 4 => :ask(shop, :cancel(any_ticket(edit rng, shops)))
    5 => :ask(shop, :close)
    6 => :ask(shop, :cut)
    7 => :change(:power_off([shop]))
    8 => :change(:split([shop, rng.below(shops)]))
    9 => :change(:join)
    10 | 11 => :change(:power_on([shop]))
    12 => :ask(shop, :look(any_ticket(edit rng, shops)))
    13 => :ask(shop, :look(none))
    else => {
      ticket = any_ticket(edit rng, shops)
      :ask(shop, :amend(Order { ticket, cloth: "bolt {rng.below(1000)}" }))
    }
  }
}

pub fn any_outage(edit rng: random.Rng, shops: Int) -> Action {
  loop {
    action = any_action(edit rng, shops)
    if action is :change(_) { return action }
  }
}

// Requests and outages, about five a second.
pub fn stormy_steps(shops: Int, seed: Int) -> List<Step> {
  var rng = random.new(seed), steps = List<Step>(), at = 9h
  for _ in 0..60 {
    at += Duration.from_ms(rng.below(400))
    steps.push(Step { at, action: any_action(edit rng, shops) })
  }

  steps
}

// Requests and outages so close together that many messages outlive their links or their senders.
pub fn flurry(edit rng: random.Rng, shops: Int) -> List<Step> {
  var steps = List<Step>(), at = 9h
  for _ in 0..rng.between(1, 20) {
    at += Duration.from_ms(rng.below(100))
    steps.push(Step { at, action: any_action(edit rng, shops) })
  }

  steps
}
