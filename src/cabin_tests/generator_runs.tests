// Starting and stopping the generator, and one that stalls, goes quiet or misses a stop.
import ../cabin { Bench, new_bench, ready_bench }
import ../events { Fuel }
import ../supply { Reading }

// ---- Starting ----

test "a job that's too much for the battery waits until the generator says that it's running" {
  var bench = ready_bench()
  expect bench.ask("saw", 2000, 1h) == "start generator" and bench.needs() == [:deadline]
  expect bench.engine(:failed) == "" and bench.next_orders(30s) == "start generator"
  expect bench.engine(:running) == "start saw"
}

test "with no battery readings, freeze protection alone runs on the generator" {
  var bench = Bench { ..new_bench(), reading: none }
  _ = bench.wait(10s)
  expect bench.ask("pump", 700, 5m) == "" and bench.ask("heat_trace", 200, 1h) == "start generator"
  expect bench.engine(:running) == "start heat_trace" and bench.run("heat_trace") == ""
  expect bench.wait(30m) == "" and bench.done("heat_trace") == "stop generator"
}

test "no fuel is burned for a job that could never run" {
  (watts, run) = each((3001, 5m), (2900, 100h))
  var bench = new_bench()
  bench.reading = Reading { charge_wh: 6000, max_watts: 3000, load_watts: 200 }
  _ = bench.wait(10s)
  expect bench.ask("saw", watts, run) == "" and bench.wait(1h) == ""
  expect bench.delays("saw") == [:too_big]
}

// ---- Stopping ----

test "a run lasts at least 15 minutes, and gives up on filling the battery after 4 hours" {
  (charge_wh, run_time) = each((8000, 15m), (3000, 4h))
  var bench = ready_bench()
  _ = bench.engine(:running) + bench.charge(charge_wh)
  expect bench.next_orders(5h) == "stop generator" and bench.now == 10s + run_time
}

test "the generator leaves the rest of the charging to the sun, but at most half of it" {
  (sun_watts, charge_wh) = each((250, 6500), (5000, 5000))
  var bench = ready_bench()
  _ = bench.forecast(List.filled(24, sun_watts)) + bench.engine(:running)
  expect bench.charge(charge_wh - 1) == "" and bench.wait(1h) == ""
  expect bench.charge(charge_wh) == "stop generator"
}

test "the generator stays on under a load that the battery can't carry" {
  var bench = ready_bench()
  bench.reading = Reading { charge_wh: 20_000, max_watts: 1500, load_watts: 0 }
  _ = bench.engine(:running) + bench.wait(5s)
  expect bench.ask("saw", 2000, 1h) == "start saw" and bench.run("saw") == ""
  expect bench.wait(50m) == "" and bench.done("saw") == "stop generator"
}

// ---- A generator that doesn't do as it's told ----

test "when the generator stalls, the saw stops at once, and the wash goes on" {
  var bench = ready_bench()
  _ = bench.engine(:running)
  _ = bench.ask("washer", 1200, 1h, can_pause: false) + bench.run("washer")
  expect bench.ask("saw", 2000, 1h) == "start saw" and bench.run("saw") == ""
  expect bench.engine(:failed) == "stop saw"
}

test "a generator that goes quiet isn't stopped under the kettle" {
  var bench = ready_bench()
  expect bench.meter(1900, max_watts: 1500) + bench.engine(:running) == ""
  bench.is_generating = false
  for _ in 0..10 {
    expect bench.wait(30s) + bench.meter(1900, max_watts: 1500) == ""
  }

  expect bench.meter(1500, max_watts: 1500) == "stop generator"
}

test "a generator that goes quiet isn't stopped until the saw is off" {
  var bench = ready_bench()
  bench.reading = Reading { charge_wh: 9500, max_watts: 1500, load_watts: 0 }
  _ = bench.engine(:running) + bench.wait(5s)
  expect bench.ask("saw", 2000, 1h) + bench.run("saw") == "start saw"
  bench.is_generating = false
  expect bench.wait(1m) == "stop saw" and bench.off("saw") == "stop generator"
}

test "a quiet generator that's heard from again before it's stopped is supply again" {
  var bench = ready_bench()
  bench.reading = Reading { charge_wh: 9500, max_watts: 1500, load_watts: 1900 }
  expect bench.wait(5s) + bench.engine(:running) == ""
  bench.is_generating = false
  expect bench.wait(2m) + bench.ask_motor("pump", 2100, 700) == ""
  expect bench.engine(:running) == "start pump"
}

test "a stop that the generator missed isn't repeated under the kettle" {
  var bench = ready_bench()
  expect bench.meter(1900, max_watts: 1500) + bench.engine(:running) + bench.wait(20m) == ""
  expect bench.meter(0, max_watts: 1500) == "stop generator"
  expect bench.meter(1900, max_watts: 1500) + bench.wait(30s) == ""
  expect bench.meter(0, max_watts: 1500) == "stop generator"
}

test "a stop that has to wait doesn't keep a dead generator from being started for the pipes" {
  var bench = ready_bench()
  expect bench.meter(30) + bench.engine(:running) == ""
  bench.is_generating = false
  expect bench.wait(1m) + bench.ask("heat_trace", 200, 1h) == ""
  expect bench.wait(29s) == "" and bench.wait(1s) == "start generator"
  expect bench.engine(:running) == "start heat_trace"
  expect bench.log.has(:fuel(Fuel { seconds: 90, ml: 30 }))
}

test "a generator that missed its stop is used for the pipes, if the stop can't be repeated" {
  var bench = ready_bench()
  expect bench.engine(:running) + bench.wait(20m) + bench.meter(30) == "stop generator"
  expect bench.meter(30, max_watts: 0) + bench.ask("heat_trace", 200, 1h) == ""
  expect bench.wait(65s) == "" and bench.wait(5s) == "start heat_trace"
}
