// A day's requests and outages, and the file that describes one.
import time
import ./book { Order, Request, ShopId, Ticket }

pub type Outage =
  | power_off(List<ShopId>)
  | power_on(List<ShopId>)
  | split(List<ShopId>)  // These shops can reach each other, and no others.
  | join

pub type Action = ask(ShopId, Request) | change(Outage)

// `at` is the time since midnight.
pub data Step { at: Duration, action: Action }

// The steps are in the order of their times.
pub data Scenario { shops: List<Text>, steps: List<Step> } where shops.size >= 1

pub data BadLine { number: Int, problem: Text }

data Problem { text: Text }

const about_comments = "a comment needs a line of its own"

fn parse_names(words: [Str]) -> List<Text> {
  ["shops", _, ..] = words else fail Problem { text: "expected `shops` and the shops' names" }
  var names = Set<Text>()
  for name in words[1..] {
    if name.starts_with("#") {
      fail Problem { text: "a shop's name can't begin with #, and {about_comments}" }
    }

    if not names.add(name) { fail Problem { text: "{name} is named twice" } }
  }

  names.into_list()
}

fn parse_shop(name: Str, shops: [Text]) -> ShopId {
  if name.starts_with("#") {
    fail Problem { text: "no shop is named {name}, and {about_comments}" }
  }

  shops.find_where(shop => shop == name) else fail Problem { text: "no shop is named {name}" }
}

fn parse_shops(names: [Str], shops: [Text]) -> List<ShopId> {
  var named = List<ShopId>()
  for name in names { named.push_unique(parse_shop(name, shops)) }
  named
}

fn parse_ticket(word: Str, shops: [Text]) -> Ticket {
  if word.cut_last('-') is (name, some(digits)) and digits.parse_digits(10) is some(number) {
    return Ticket { shop: parse_shop(name, shops), number }
  }

  fail Problem { text: "expected a ticket such as {shops[0]}-1" }
}

fn parse_action(words: [Str], shops: [Text]) -> Action {
  match words {
    ["add", shop, _, ..] => :ask(parse_shop(shop, shops), :add(words[2..].join(" ")))
    ["cancel", shop, ticket] => :ask(parse_shop(shop, shops), :cancel(parse_ticket(ticket, shops)))
    ["close", shop] => :ask(parse_shop(shop, shops), :close)
    ["cut", shop] => :ask(parse_shop(shop, shops), :cut)
    ["amend", shop, ticket, _, ..] => :ask(
      parse_shop(shop, shops),
      :amend(Order { ticket: parse_ticket(ticket, shops), cloth: words[3..].join(" ") }),
    )
    ["look", shop, ticket] => :ask(parse_shop(shop, shops), :look(parse_ticket(ticket, shops)))
    ["look", shop] => :ask(parse_shop(shop, shops), :look(none))
    ["off", _, ..] => :change(:power_off(parse_shops(words[1..], shops)))
    ["on", _, ..] => :change(:power_on(parse_shops(words[1..], shops)))
    ["split", _, ..] => :change(:split(parse_shops(words[1..], shops)))
    ["join"] => :change(:join)
    else => fail Problem {
      text: "expected add SHOP CLOTH, cancel SHOP TICKET, close SHOP, cut SHOP, "
        + "amend SHOP TICKET CLOTH, look SHOP TICKET, look SHOP, off SHOPS, on SHOPS, "
        + "split SHOPS or join",
    }
  }
}

fn parse_step(words: [Str], shops: [Text], earliest: Duration) -> Step {
  clock = time.TimeOfDay.parse(words[0]) else fail Problem { text: "expected a time such as 09:30" }
  at = Duration.from_ms(clock.ms_since_midnight())
  if at < earliest {
    fail Problem { text: "this is earlier than the line before" }
  }

  Step { at, action: parse_action(words[1..], shops) }
}

pub fn parse(text: Str) -> Scenario {
  var shops = List<Text>(), steps = List<Step>()
  for index, line in text.lines() {
    words = line.words().list()
    if words.is_empty() or words[0].starts_with("#") { continue }
    {
      if shops.is_empty() {
        shops = parse_names(words)
      } else {
        steps.push(parse_step(words, shops, steps.last()?.at else 0s))
      }
    } catch problem {
      fail BadLine { number: index + 1, problem: problem.text }
    }
  }

  if shops.is_empty() {
    fail BadLine { number: 1, problem: "expected `shops` and the shops' names" }
  }

  Scenario { shops, steps }
}
