// The quantities that come in from outside. Their ranges are far beyond any cabin's, and are there
// so that sums and products fit in an Int.
import time

pub type Watts = Int where 0 <= it <= 1_000_000
pub type WattHours = Int where 0 <= it <= 1_000_000_000
pub type Millilitres = Int where 0 <= it <= 1_000_000_000
pub type HushSeconds = Int where 0 <= it <= 86_400
pub type Period = time.Seconds where 0s < it <= 8760h, "must be above 0 seconds, and at most a year"

// Returns the watt-hours that a draw uses in this time, rounded up. A negative time counts as none.
pub fn energy(watts: Int, duration: Duration) -> Int {
  claim covers(result, watts, duration) and not covers(result - 1, watts, duration)

  (watts * max(duration, 0s).round_up(1s).seconds()).ceil_div(3600)
}

// Whether this charge is enough for these watts, for this time in whole seconds.
pub spec fn covers(charge_wh: Int, watts: Int, time: Duration) -> Bool {
  watts * max(time, 0s).round_up(1s).seconds() <= charge_wh * 3600
}

expect energy(1500, 20m) == 500
expect energy(1, 1s) == 1
expect energy(1500, -1s) == 0
expect energy(1_000_000, 8760h) == 8_760_000_000
