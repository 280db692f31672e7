// For what percentage of the time from `start` to `end` the average shop is dark.
fn dark_share(day: Scenario, start: Duration, end: Duration) -> F64 {
  var total = 0s
  for step in day.steps {
    at = min(max(step.at, start), end)
    if step.action is :change(:power_off(_)) { total -= at }
    if step.action is :change(:power_on(_)) { total += at }
  }

  100.0 * total.float_seconds() / ((end - start) * day.shops.size).float_seconds()
}

test "a small share of darkness is right over two hundred seeds" {
  dark = each(1, 2, 5)
  shares = List.filled_by(200, at => dark_share(make(10, 0, dark, at + 1), opening, closing))
  expect (shares.sum() / 200.0 - F64(dark)).abs() < 0.1 * F64(dark)
}
