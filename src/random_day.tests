import ./operations { Operation }
import ./quorums { plan_for }

test "a day has the requests asked for, and ends with the power on" (dark: Percent, seed: Int) {
  day = make(3, 20, dark, seed)
  expect day.steps.count(step => step.action is :ask(_, _)) == 20
  expect day.steps.map(step => step.at).is_sorted()
  expect day.steps.all(step => opening <= step.at <= closing)
  expect day.steps.count(step => step.action is :change(:power_off(_)))
    == day.steps.count(step => step.action is :change(:power_on(_)))
}

test "each operation has its share of a day's requests" {
  asked = make(3, 10_000, 0, each(1..=3)).steps.filter_map(step => {
    if step.action is :ask(_, request) { request } else { none }
  })

  for (operation, percent) in [
    (Operation.add, 45),
    (:cancel, 15),
    (:close, 10),
    (:cut, 10),
    (:amend, 10),
    (:look, 10),
  ] {
    expect (asked.count(request => request.operation() == operation) - 100 * percent).abs() < 150
  }

  expect (asked.count(request => request == :look(none)) - 500).abs() < 100
}

test "a request names only one of the last three tickets" (seed: Int) {
  var tickets = List<Ticket>()
  for step in make(3, 100, 0, seed).steps {
    :ask(shop, request) = step.action else continue
    match request {
      :add(_) => tickets.push(Ticket { shop, number: tickets.count(each => each.shop == shop) + 1 })
      :cancel(ticket) | :look(some(ticket)) => expect tickets.last_items(3).has(ticket)
      :amend(order) => expect tickets.last_items(3).has(order.ticket)
      :close | :cut | :look(none) => {}
    }
  }
}

// For what percentage of the time from `start` to `end` the average shop is dark.
fn dark_share(day: Scenario, start: Duration, end: Duration) -> F64 {
  var total = 0s
  for step in day.steps {
    at = min(max(step.at, start), end)
    if step.action is :change(:power_off(_)) { total -= at }
    if step.action is :change(:power_on(_)) { total += at }
  }

  100.0 * total.float_seconds() / ((end - start) * day.shops.size).float_seconds()
}

test "a small share of darkness is right over two hundred seeds" {
  dark = each(1, 2, 5)
  shares = List.filled_by(200, at => dark_share(make(10, 0, dark, at + 1), opening, closing))
  expect (shares.sum() / 200.0 - F64(dark)).abs() < 0.1 * F64(dark)
}

// Each day has about 12,000 power cuts, so chance moves either share by about a hundredth of
// itself.
test "at every setting, the dark and the light are each within a twentieth of what was asked for" {
  dark = each(0..=100)
  share = dark_share(make(40_000 / max(dark, 1), 0, dark, dark), opening, closing)
  expect (share - F64(dark)).abs() <= 0.05 * F64(min(dark, 100 - dark))
}

test "every half hour of the day is about as dark as any other" {
  dark = each(1, 10, 50, 90)
  day = make(400_000 / dark, 0, dark, 1)
  for half_hour in 0..20 {
    start = opening + 30m * half_hour
    expect (dark_share(day, start, start + 30m) - F64(dark)).abs() <= 0.05 * F64(dark)
  }
}

test "a day that's all dark serves nothing before 18:00" (first: Operation, seed: Int) {
  set_time_limit(120s)
  shops = each(1..=3)
  run = simulation.play(make(shops, 20, 100, seed), plan_for(shops, first), 0, seed)
  expect run.jobs.all(job => job.completion is some(done) and done.at >= 18h)
}

test "on a day that's all dark, the shops go off before a request that comes at 08:00:00" {
  steps = make(2, 200_000, 100, 1).steps
  expect steps[2].at == opening and steps[2].action is :ask(_, _)
  expect steps[..2].all(step => step.action is :change(:power_off(_)))
}
