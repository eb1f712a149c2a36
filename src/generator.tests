type Bench { generator: Generator, log: List<Event> = [] }

// Returns a generator that was told to start at time 0.
fn starting() -> Bench {
  engine = Engine { watts: 3000, fuel_ml_per_hour: 1000 }
  var bench = Bench { generator: Generator.new(engine, Timing {}) }
  bench.start(0s)
  bench
}

fn Bench.start(edit self, now: Duration) { @generator.start(:deadline, now, edit @log) }

fn Bench.hear(edit self, report: Report, now: Duration) { @generator.hear(report, now, edit @log) }

// The battery can always take over here.
fn Bench.pass_time(edit self, now: Duration) {
  @generator.pass_time(now, edit @log)
  if @generator.is_owed_stop(now) { @generator.stop(now) }
}

fn Bench.fuel_ml(self) -> List<Int> {
  @log.filter_map(event => if event is :fuel(fuel) { fuel.ml } else { none })
}

test "its watts count only while it says that it's running, and hasn't been told to stop" {
  var bench = starting()
  expect bench.generator.confirmed_watts(1s) == 0
  bench.hear(:running, 10s)
  expect bench.generator.confirmed_watts(69s) == 3000 and bench.generator.confirmed_watts(70s) == 0
  bench.generator.stop(20s)
  bench.hear(:running, 21s)
  expect bench.generator.confirmed_watts(21s) == 0
}

test "a failed start is tried again after longer and longer rests" {
  var bench = starting(), now = 0s
  for rest in [30s, 2m, 10m, 10m] {
    bench.hear(:failed, now)
    now += rest
    bench.start(now - 1s)
    expect bench.generator.state == :off
    bench.start(now)
    expect bench.generator.state == :starting(now)
  }

  expect bench.fuel_ml() == []
}

test "a generator that never answers is told to stop, and then tried again" {
  var bench = starting()
  bench.pass_time(60s)
  expect bench.generator.state is :stopping(_)
  bench.pass_time(120s)
  bench.start(120s)
  expect bench.generator.state == :starting(120s)
}

test "fuel is logged every ten minutes and at the end, however the run ends" {
  var bench = starting()
  for minute in 0..=29 {
    bench.hear(:running, 1m * minute)
    bench.pass_time(1m * minute)
  }

  if each(false, true) { bench.generator.stop(29m) }
  bench.hear(each(:off, :failed), 30m)
  expect bench.fuel_ml() == [166, 167, 167] and bench.log.last() == :generator_off
}

test "a generator that goes quiet is taken to burn fuel until it's given up as off" {
  var bench = starting()
  bench.hear(:running, 0s)
  for now in [1m, 2m] { bench.pass_time(now) }
  expect bench.generator.state == :off and bench.fuel_ml() == [33]
}
