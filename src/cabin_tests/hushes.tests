// Hushing the generator.
import ../cabin { new_bench, ready_bench, resting_bench, usual, washing_bench }
import ../events { Need }
import ../supply { Reading }

// ---- How long a hush lasts ----

test "no job starts the generator until exactly the end of a hush" {
  (name, watts, run, deadline, waiting, need) = each<(Str, Int, Duration, Duration, Str, Need)>(
    ("washer", 1200, 2h, 24h, "washer gathering", :work_piled_up),
    ("saw", 2000, 10m, 1h, "saw no_room", :deadline),
    ("pump", 2000, 10m, 0s, "pump no_room", :deadline),
    ("pump", 1000, 4h, 0s, "pump low_charge", :deadline),
  )
  var bench = ready_bench()
  expect bench.hush(8h) + bench.ask(name, watts, run, deadline) + bench.wait(8h - 1us) == ""
  expect bench.waiting() == waiting
  expect bench.wait(1us) == "start generator" and bench.needs() == [need]
}

test "a second hush message moves the end of the hush, either way" {
  length = each(1s, 10m, 24h)
  var bench = ready_bench()
  expect bench.hush(2h) + bench.ask("saw", 2000, 10m) + bench.wait(1h) == ""
  expect bench.hush(length) + bench.wait(length - 1us) == ""
  expect bench.wait(1us) == "start generator"
}

test "a hush that begins as the last one ends is a new one, and cuts that one's run short" {
  (time, orders) = each((5m - 1us, ""), (5m, "stop generator"))
  var bench = ready_bench()
  expect bench.hush(5m) + bench.engine(:running) + bench.wait(time) == ""
  expect bench.hush(1h) == orders
}

test "once the hush is over, a run has its shortest run and fills the battery" {
  var bench = ready_bench()
  expect bench.charge(2000) + bench.engine(:running) + bench.hush(5m) == "start generator"
  expect (if each(false, true) { bench.hush(0s) } else { bench.wait(5m) }) == ""
  if each(false, true) {
    expect bench.charge(7999) + bench.wait(1h) == "" and bench.charge(8000) == "stop generator"
  } else {
    expect bench.charge(8000) + bench.next_orders(1h) == "stop generator" and bench.now == 15s + 15m
  }
}

// ---- What still starts ----

test "during a hush, the reserve and freeze protection start the generator when they would have" {
  var bench = ready_bench()
  _ = bench.hush(each(0s, 8h))
  if each(false, true) {
    expect bench.charge(2060) == "" and bench.charge(2059) == "start generator"
  } else {
    // It allows 345 seconds for the generator and its own start.
    expect bench.ask("heat_trace", 2000, 20m, deadline: 1h) + bench.wait(40m - 346s) == ""
    expect bench.wait(1s) == "start generator" and bench.engine(:running) == "start heat_trace"
  }
}

test "a hush doesn't delay a start for a threat that's ahead, or for a heat trace beside a wash" {
  var bench = washing_bench()
  _ = bench.hush(each(0s, 8h))
  if each(false, true) {
    // The wash still needs 1496 Wh at the first reading, and 1494 at the second.
    expect bench.charge(3556) == "" and bench.charge(3553) == "start generator"
  } else {
    expect bench.ask("heat_trace", 751, 20m) == "start generator"
  }
}

test "during a hush, a heavy job that's due runs on the battery" {
  var bench = ready_bench()
  expect bench.hush(8h) + bench.ask("washer", 1200, 2h, deadline: 3h) + bench.wait(58m) == ""
  expect bench.next_orders(1m) == "start washer"
}

// ---- Which runs have a shortest run ----

test "a run from before the hush is stopped at once, or as soon as it says that it's running" {
  var bench = ready_bench()
  if each(false, true) {
    expect bench.engine(:running) + bench.wait(each(0s, 1m, 1h)) == ""
    expect bench.hush(8h) == "stop generator"
  } else {
    // The job that it was started for isn't granted, whether or not the battery could carry it.
    expect bench.ask("saw", each(1200, 2000), 2h, deadline: 24h) == "start generator"
    expect bench.hush(8h) + bench.hush(7h) + bench.engine(:off) + bench.wait(20s) == ""
    expect bench.engine(:running) == "stop generator"
  }
}

test "a run that's started during the hush, even in its first moment, has just its shortest run" {
  var bench = ready_bench()
  expect bench.hush(8h) == ""
  if each(false, true) { expect bench.charge(2000) == "start generator" }
  expect bench.engine(:running) + bench.charge(3000) + bench.hush(1h) + bench.wait(15m - 6s) == ""
  expect bench.wait(1s) == "stop generator"
}

test "a run that follows one from before the hush has its shortest run, however that one ended" {
  var bench = ready_bench()
  expect bench.meter(30, max_watts: 0) + bench.ask("heat_trace", 200, 1h) == "start generator"
  if each(false, true) { _ = bench.engine(:running) + bench.run("heat_trace") }
  expect bench.hush(8h) == ""

  // If it only goes quiet, the lights keep it from being told to stop before it's started again.
  bench.is_generating = false
  if each(false, true) { _ = bench.engine(:failed) }
  expect (bench.wait(1m) + bench.off("heat_trace") + bench.wait(30s)).ends_with("start generator")
  expect bench.done("heat_trace") + bench.engine(:running) + bench.charge(6000) == ""
  expect bench.wait(15m - 6s) == "" and bench.wait(1s) == "stop generator"
}

test "a run that missed the hush's stop still has no shortest run" {
  var bench = ready_bench()
  expect bench.engine(:running) + bench.hush(8h) == "stop generator"
  expect bench.meter(1900, max_watts: 1500) + bench.wait(80s) == ""
  expect bench.generator_state() is :running(_) and bench.meter(0) == "stop generator"
}

// ---- What holds up the stop ----

test "a threatened reserve holds up the hush's stop, and the jobs that wait for charge don't" {
  var bench = ready_bench()
  expect bench.charge(2000) + bench.engine(:running) == "start generator"
  expect bench.ask("washer", 600, 2h) + bench.hush(8h) + bench.wait(each(0s, 1h)) == ""
  expect bench.charge(2059) == "" and bench.charge(2060) == "stop generator"
  expect bench.waiting() == "washer low_charge"
}

test "during a hush, the generator stays on until the battery can see the wash through" {
  var bench = ready_bench()
  _ = bench.engine(:running) + bench.charge(2500)
  expect bench.ask("washer", 1200, 1h, can_pause: false) + bench.run("washer") == "start washer"
  expect bench.hush(8h) + bench.wait(30m - 10s) == ""
  expect bench.charge(2659) == "" and bench.charge(2660) == "stop generator"
}

test "a hush's stop doesn't count on sunshine to see a wash through, this hour's or the dawn's" {
  first_watts = each(0, 979, 980, 5000)
  var bench = ready_bench()
  _ = bench.engine(:running) + bench.charge(2500)
  expect bench.ask("washer", 1200, 2h, can_pause: false) + bench.run("washer") == "start washer"
  expect bench.forecast([first_watts, 5000]) + bench.hush(8h) == ""
}

test "the hush's stop waits for a load that the battery can't carry, but not for the next one" {
  var bench = ready_bench()
  bench.reading = Reading { charge_wh: 9000, max_watts: 1500, load_watts: 0 }
  _ = bench.wait(5s) + bench.engine(:running)
  expect bench.ask("saw", 2000, 1h, can_pause: each(false, true)) + bench.run("saw") == "start saw"
  expect bench.ask("washer", 2000, 1h) + bench.hush(8h) + bench.wait(50m) == ""
  expect bench.done("saw") == "stop generator" and bench.waiting() == "washer no_room"
}

test "a hush doesn't keep the generator trying to charge a frozen battery" {
  var bench = resting_bench()
  is_older = each(false, true)
  if not is_older { _ = bench.hush(24h) }
  expect bench.wait(4h - 5s) == "" and bench.wait(5s) + bench.engine(:running) == "start generator"
  if is_older { expect bench.hush(24h) == "" }
  expect bench.wait(15m - 5s) == "" and bench.wait(5s) == "stop generator"
}

test "during a hush, freeze protection that needs the generator keeps it on until it's done" {
  var bench = new_bench()
  bench.reading = none
  expect bench.engine(:running) + bench.ask("heat_trace", 200, 5m, deadline: each(0s, 9h)) == ""
  expect bench.hush(8h) + bench.wait(10s) + bench.run("heat_trace") == "start heat_trace"
  expect bench.wait(5m) == "" and bench.done("heat_trace") == "stop generator"
}

test "freeze protection that waits for another motor holds up a hush's stop only if it needs to" {
  (watts, run, charge_wh, orders) = each(
    (1500, 5m, 6000, "stop generator"),
    (1501, 5m, 6000, ""),
    (3001, 5m, 6000, "stop generator"),  // It's too big.
    (400, 1h, 2169, "stop generator"),
    (400, 1h, 2168, ""),
  )
  var bench = ready_bench()
  _ = bench.engine(:running) + bench.charge(charge_wh)
  expect bench.ask("pump", 100, 5m) + bench.ask("heat_trace", watts, run, deadline: 9h)
    == "start pump"
  expect bench.hush(8h) == orders
}

test "two heat traces that fit on the battery only one at a time hold up a hush's stop" {
  (watts, orders) = each((1000, "stop generator"), (1001, ""))
  var config = copy usual
  for name in ["saw", "washer"] { config.appliances[name] = :freeze_protection }
  var bench = new_bench(config)
  _ = bench.wait(5s) + bench.engine(:running) + bench.ask("saw", 1000, 5m)
  expect bench.ask("washer", watts, 5m) + bench.hush(8h) == orders
}

test "a long heat trace doesn't hold up a hush's stop, with a turn or waiting for one" {
  var bench = ready_bench()
  expect bench.engine(:running) + bench.ask("pump", 100, 5m) == "start pump"
  _ = bench.ask("heat_trace", 400, 168h, can_pause: false)
  if each(false, true) { expect bench.run("pump") == "start heat_trace" }
  expect bench.hush(8h) == "stop generator"
}
