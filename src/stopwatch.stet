// Adds up the time for which something has held, so that a short break doesn't begin it again.

pub type Stopwatch { earlier: Duration = 0s, since: Duration? = none }

pub fn Stopwatch.new() -> Stopwatch { Stopwatch {} }

pub fn Stopwatch.is_running(self) -> Bool { @since is not none }

pub fn Stopwatch.time(self, now: Duration) -> Duration { @earlier + (now - (@since else now)) }

pub fn Stopwatch.set(edit self, is_running: Bool, now: Duration) {
  self = Stopwatch { earlier: @time(now), since: if is_running { now } else { none } }
}

test "only the time for which it runs counts" {
  var watch = Stopwatch()
  for (is_running, now) in [(true, 1m), (true, 2m), (false, 3m), (false, 5m), (true, 9m)] {
    watch.set(is_running, now)
  }

  expect watch.time(10m) == 3m
}
