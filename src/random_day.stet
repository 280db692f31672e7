// Makes up a working day of requests and power cuts.
import random
import ./book { Order, Request, ShopId, Ticket }
import ./quorums { ShopCount }
import ./scenario { Scenario, Step }
import ./simulation { Percent }

const opening = 8h
const closing = 18h
const longest_cut = 40m
const shortest_spell = 1s
const cloths: List<Text> = ["linen", "denim", "tweed", "poplin", "velvet", "silk", "wool", "calico"]

// Returns a whole number of seconds, from none to `longest`.
fn any_length(edit rng: random.Rng, longest: Duration) -> Duration {
  Duration.from_seconds(rng.between(0, longest.seconds()))
}

// A spell is a power cut, or the gap between two.
fn any_spell(edit rng: random.Rng, longest: Duration) -> Duration {
  shortest_spell + any_length(edit rng, longest - shortest_spell)
}

fn power_cut(shop: ShopId, start: Duration, end: Duration) -> List<Step> {
  [
    Step { at: start, action: :change(:power_off([shop])) },
    Step { at: end, action: :change(:power_on([shop])) },
  ]
}

// On average, the shop has no power for `dark` percent of the day. It has it again by closing time.
fn power_cuts(edit rng: random.Rng, shop: ShopId, dark: Percent) -> List<Step> {
  // Its power never changes twice in one instant.
  claim every i in 1..result.size { result[i - 1].at < result[i].at }
  claim if dark == 100 {
    result == [
      Step { at: 8h, action: :change(:power_off([shop])) },
      Step { at: 18h, action: :change(:power_on([shop])) },
    ]
  }

  if dark == 0 { return [] }
  if dark == 100 { return power_cut(shop, opening, closing) }

  // The average spell is half of its longest and its shortest together.
  longest_gap = (longest_cut + shortest_spell) * (100 - dark) / dark - shortest_spell
  var steps = List<Step>(), at = opening, is_dark = rng.below(100) < dark
  while at < closing {
    invariant every step in steps { step.at < at or (step.at == at and not is_dark) }

    longest = if is_dark { longest_cut } else { longest_gap }
    var length = any_spell(edit rng, longest)

    // The day opens partway through a spell, or the morning wouldn't get its share. What's left of
    // a spell at a random moment has the same odds as the shorter of two whole ones.
    if at == opening { length = min(length, any_spell(edit rng, longest)) }
    if is_dark { steps.append(power_cut(shop, at, min(at + length, closing))) }
    at += length
    is_dark = not is_dark
  }

  steps
}

fn any_cloth(edit rng: random.Rng) -> Text {
  "{rng.between(2, 60)} m of {cloths[rng.below(cloths.size)]}"
}

// Orders are the commonest requests. A ticket is always one of the last few.
fn any_request(edit rng: random.Rng, tickets: [Ticket]) -> Request {
  roll = rng.below(100)
  if roll < 10 { return :close }
  if roll < 20 { return :cut }
  if roll < 25 { return :look(none) }
  if roll < 55 and rng.choice(tickets.last_items(3)) is some(ticket) {
    if roll < 30 { return :look(ticket) }
    if roll < 45 { return :cancel(ticket) }
    return :amend(Order { ticket, cloth: any_cloth(edit rng) })
  }

  :add(any_cloth(edit rng))
}

fn requests(edit rng: random.Rng, shops: ShopCount, count: Size) -> List<Step> {
  var times = List<Duration>()
  for _ in 0..count {
    times.push(opening + any_length(edit rng, closing - opening))
  }

  var steps = List<Step>(), tickets = List<Ticket>(), order_counts = List.filled(shops, 0)
  for at in times.sorted() {
    shop = rng.below(shops)
    request = any_request(edit rng, tickets)
    if request is :add(_) {
      order_counts[shop] += 1
      tickets.push(Ticket { shop, number: order_counts[shop] })
    }

    steps.push(Step { at, action: :ask(shop, request) })
  }

  steps
}

pub fn make(shops: ShopCount, request_count: Size, dark: Percent, seed: Int) -> Scenario {
  // The simulation's own numbers come from `random.new(seed)`, and these are apart from them.
  var rng = random.stream(seed, 1), steps = List<Step>()
  for shop in 0..shops { steps.append(power_cuts(edit rng, shop, dark)) }
  steps.append(requests(edit rng, shops, request_count))
  Scenario {
    shops: List.filled_by(shops, shop => "shop{shop + 1}"),
    steps: steps.sorted_by(step => step.at),
  }
}
