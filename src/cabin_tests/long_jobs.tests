// Jobs that are crowded out by a long turn, and how much of that turn the generator runs for.
import ../cabin { Bench, ready_bench }
import ../events { Need }

// Returns a charged cabin in which this appliance has just begun a run of 300 W.
fn busy_bench(name: Str, run: Duration, can_pause: Bool = true) -> Bench {
  var bench = ready_bench()
  _ = bench.charge(9000)
  expect bench.ask(name, 300, run, can_pause: can_pause) + bench.running(name, 300)
    == "start {name}"
  bench
}

test "a job that can't fit beside a turn starts the generator 15 minutes before that ends" {
  (deadline, need) = each<(Duration, Need)>((0s, :deadline), (24h, :work_piled_up))
  var bench = busy_bench(each("freezer", "washer"), 2h, can_pause: each(false, true))
  expect bench.ask("saw", 2851, 1h, deadline) + bench.wait(105m - 1us) == ""
  expect bench.wait(1us) == "start generator" and bench.needs() == [need]
}

test "a job that just fits beside a turn starts the generator at once, but not beside a lamp too" {
  (load_watts, orders) = each((300, "start generator"), (301, ""))
  var bench = busy_bench("freezer", 2h)
  expect bench.wait(5s) + bench.meter(load_watts) + bench.ask("saw", 2850, 1h) == orders
}

test "a turn is no obstacle to a job that may pause it, which takes being due" {
  (can_pause, deadline, orders) =
    each((true, 0s, "start generator"), (true, 9h, ""), (false, 0s, ""))
  var bench = busy_bench("saw", 5h, can_pause)
  expect bench.ask("pump", 2851, 1h, deadline) == orders
}

test "freeze protection starts the generator even if it can't fit yet" {
  var bench = busy_bench("washer", 2h, can_pause: false)
  expect bench.ask("heat_trace", 2851, 1h) == "start generator"
}

test "a job that can't fit beside a turn doesn't keep the generator on" {
  var bench = busy_bench("freezer", 20h)
  expect bench.engine(:running) + bench.ask("saw", 2851, 1h) + bench.wait(15m - 1us) == ""
  expect bench.wait(1us) == "stop generator" and bench.waiting() == "saw no_room"
}

test "a job that can't fit beside a turn holds up no other, unless its own wait is short" {
  (run, orders) = each((20h, "start washer"), (15m, ""))
  var bench = busy_bench("freezer", run)
  expect bench.wait(5s) + bench.engine(:running) + bench.ask("saw", 2851, 1h) == ""
  expect bench.ask("washer", 100, 5m, deadline: 9h) == orders
}

test "the generator stops with the charge for four hours' work, or for all of a longer cycle" {
  // Halfway is 5000 Wh. The cycle has 19 hours to go at the last reading.
  (can_pause, enough_wh) = each((true, 8200), (false, 20_200))
  var bench = ready_bench()
  _ = bench.engine(:running) + bench.charge(enough_wh - 1)
  expect bench.ask("freezer", 800, 20h, can_pause: can_pause) + bench.run("freezer")
    == "start freezer"
  expect bench.wait(1h - 10s) == "" and bench.charge(enough_wh) == "stop generator"
  expect bench.engine(:off) == ""
  expect bench.charge(if can_pause { 2259 } else { 17_000 }) == "start generator"
}
