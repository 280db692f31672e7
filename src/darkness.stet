// How long each shop had no power, between any two times of a run.
import ./book { ShopId }
import ./ledger { Run }

// A shop's state from `at` until its next reading, and how long it had been dark in all by `at`.
data Reading { at: Duration = 0s, is_dark: Bool = false, total: Duration = 0s }

// Each shop's readings are in the order of their times.
pub type Darkness { readings: List<List<Reading>> }

pub fn Darkness.new(run: Run, shop_count: Size) -> Darkness {
  var darkness = Darkness { readings: List.filled(shop_count, [Reading {}]) }
  for (at, note) in run.log {
    :changed(outage, _) = note else continue
    if outage is :power_off(shops) | :power_on(shops) {
      for shop in shops {
        total = darkness.total_by(shop, at)
        darkness.readings[shop].push(Reading { at, is_dark: outage is :power_off(_), total })
      }
    }
  }

  darkness
}

fn Darkness.total_by(self, shop: ShopId, at: Duration) -> Duration {
  readings = @readings[shop]
  latest = readings[readings.partition_point(reading => reading.at <= at) - 1]
  if latest.is_dark { latest.total + (at - latest.at) } else { latest.total }
}

pub fn Darkness.between(self, shop: ShopId, start: Duration, end: Duration) -> Duration {
  @total_by(shop, end) - @total_by(shop, start)
}
