// The expected sunshine. It decides when work is done, and never counts as supply.
import ./units { Watts }

// The panels' mean output in each hour from `made_at`. After the last hour, no sunshine is
// expected.
pub data Forecast { hourly_watts: List<Watts> = [], made_at: Duration = 0s }

// Returns the watt-hours that are expected between two times, rounded down.
pub fn Forecast.energy(self, from: Duration, until: Duration) -> Int {
  var watt_seconds = 0
  for hour, watts in @hourly_watts {
    begins = @made_at + 1h * hour
    if begins >= until { break }
    overlap = min(until, begins + 1h) - max(from, begins)
    watt_seconds += watts * max(overlap, 0s).seconds()
  }

  watt_seconds / 3600
}

test "only the hours that overlap count" {
  forecast = Forecast { hourly_watts: [100, 400, 200], made_at: 10m }
  expect forecast.energy(0s, forever) == 700
  expect forecast.energy(40m, 85m) == 150
  expect forecast.energy(190m, 24h) == 0
  expect forecast.energy(2h, 1h) == 0
}
