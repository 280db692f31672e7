// Which shops could reach which, and when. It's worked out from a scenario's steps alone, and
// shares nothing with Network or Darkness, which it checks.
import ../book { ShopId }
import ../ledger { Job }
import ../quorums { Plan }
import ../scenario { Step }

// Whether a shop can reach another once the steps have been taken.
pub fn can_reach(steps: [Step], from: ShopId, to: ShopId) -> Bool {
  var is_linked = true, dark = List<ShopId>()
  for step in steps {
    :change(outage) = step.action else continue
    match outage {
      :power_off(shops) => dark.extend(shops)
      :power_on(shops) => dark.retain(shop => not shops.has(shop))
      :split(shops) => if shops.has(from) or shops.has(to) {
        is_linked = shops.has(from) and shops.has(to)
      }
      :join => is_linked = true
    }
  }

  is_linked and not dark.has(from) and not dark.has(to)
}

// Whether one shop could reach another at any moment from `start` to `end`.
pub fn could_reach(
  steps: [Step],
  from: ShopId,
  to: ShopId,
  start: Duration,
  end: Duration,
) -> Bool {
  for taken in steps.count(step => step.at < start)..=steps.count(step => step.at <= end) {
    if can_reach(steps[..taken], from, to) { return true }
  }

  false
}

// How many shops the job's own could reach at some moment from its request until `end`.
pub fn reached_count(steps: [Step], plan: Plan, job: Job, end: Duration) -> Int {
  List
    .filled_by(plan.shops, shop => shop)
    .count(shop => could_reach(steps, job.shop, shop, job.asked_at, end))
}

// How long the shop was dark from `start` to `end`.
pub fn time_in_the_dark(steps: [Step], shop: ShopId, start: Duration, end: Duration) -> Duration {
  var total = 0s
  for index, step in steps {
    span = min(steps.get(index + 1)?.at else end, end) - max(step.at, start)
    if span > 0s and not can_reach(steps[..index + 1], shop, shop) { total += span }
  }

  total
}
