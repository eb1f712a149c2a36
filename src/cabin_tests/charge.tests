// The charge that cycles and essential work need, and what counts as a threat to the reserve.
import ../cabin { Bench, new_bench, ready_bench }
import ../supply { Reading }
import ../units { Watts }

// Returns a hushed cabin with 540 Wh to spare.
fn lean_bench() -> Bench {
  var bench = ready_bench()
  expect bench.hush(9h) + bench.charge(2600) == ""
  bench
}

type Charge = Int where 2060 <= it <= 6000
type Sun = Int where 0 <= it <= 5000

// ---- Cycles ----

test "a job starts only if the charge above the reserve will see it and the cycles through" {
  // That leaves 440 Wh to spare, and the washer takes 400.
  var bench = new_bench()
  bench.reading = Reading { charge_wh: 2500, max_watts: 3000, load_watts: 0 }
  _ = bench.wait(10s)
  expect bench.ask("washer", 400, 1h, can_pause: false) == "start washer"
  _ = bench.run("washer")
  _ = bench.ask("saw", 600, 5m, deadline: 9h)
  expect bench.delays("saw") == [:low_charge]
  expect bench.ask("pump", 360, 5m) == "start pump"
}

test "after a stall, the saw isn't left to use up the charge that the wash needs to finish" {
  var bench = ready_bench()
  _ = bench.engine(:running)
  _ = bench.ask("washer", 600, 1h, can_pause: false) + bench.run("washer")
  expect bench.ask("saw", 1200, 1h) == "start saw" and bench.run("saw") == ""
  expect bench.engine(:failed) == "" and bench.charge(2700) == ""
  expect bench.charge(2670) == "stop saw" and bench.off("saw") == ""
}

test "whatever the forecast, the generator runs for a wash that the battery can't see through" (
  charge_wh: Charge,
  hourly_watts: List<Sun>,
  is_hushed: Bool,
  has_stalled: Bool,
) {
  var bench = ready_bench()
  _ = bench.engine(:running) + bench.forecast(hourly_watts.map(watts => Watts(watts)))
  expect bench.ask("washer", 1200, 3h, can_pause: false) + bench.run("washer") == "start washer"
  _ = bench.charge(charge_wh)
  if is_hushed { _ = bench.hush(8h) }
  if has_stalled { _ = bench.engine(:failed) }
  _ = bench.wait(30s)

  // The wash has 3587 Wh to go, and must stay above 2060.
  if charge_wh < 5647 { expect bench.generator_state() is :starting(_) | :running(_) }
}

// ---- A threat to the reserve ----

test "a threat to the reserve starts the generator, which runs until the battery is charged" {
  var bench = ready_bench()
  expect bench.charge(2060) == "" and bench.charge(2059) == "start generator"
  expect bench.needs() == [:reserve_threatened]
  _ = bench.engine(:running)
  expect bench.charge(7999) == "" and bench.wait(1h) == ""
  expect bench.charge(8000) == "stop generator"
}

test "a forecast is no supply, and doesn't excuse a battery that's at the reserve" {
  var bench = ready_bench()
  _ = bench.forecast(List.filled(24, 1_000_000))
  expect bench.charge(2000) == "start generator"
  expect bench.ask("pump", 700, 5m) == "" and bench.ask("heat_trace", 1501, 5m) == ""
}

test "sunshine counts against a threat to the reserve only while no cycle has a turn" {
  (name, can_pause, orders) =
    each(("washer", true, ""), ("heat_trace", false, ""), ("washer", false, "start generator"))
  var bench = ready_bench()
  _ = bench.forecast([1200])
  expect bench.ask(name, 1200, 10m, can_pause: can_pause) + bench.run(name) == "start {name}"
  expect bench.charge(2100) == orders
}

test "a cycle that's past its time still has a turn, so no sunshine counts" {
  var bench = ready_bench()
  expect bench.ask("washer", 100, 10s, can_pause: false) + bench.run("washer") == "start washer"
  _ = bench.forecast([1200]) + bench.ask("heat_trace", 1200, 1h) + bench.run("heat_trace")
  expect bench.wait(30s) + bench.charge(2100) == "start generator"
}

test "a long heat trace is no threat to a charged battery, even if it can't pause" {
  var bench = ready_bench()
  expect bench.ask("heat_trace", 400, 168h, can_pause: each(false, true)) == "start heat_trace"
  expect bench.run("heat_trace") + bench.charge(2160) == ""
  expect bench.charge(2159) == "start generator"
}

// ---- Essential work goes first ----

test "once the pump is due, the saw is paused for its charge, and the wash and the freezer go on" {
  var bench = lean_bench()
  _ = bench.ask("washer", 100, 30m, can_pause: false) + bench.run("washer")
  _ = bench.ask("freezer", 100, 30m) + bench.run("freezer")
  expect bench.ask("saw", 100, 30m) + bench.run("saw") == "start saw"
  expect bench.ask("pump", 900, 1h, deadline: 65m) + bench.wait(225s - 1us) == ""
  expect bench.wait(1us) == "stop saw" and bench.causes("saw") == [:making_room]
  expect bench.off("saw") == "" and bench.status().turns == ["washer", "freezer"]
  expect bench.waiting() == "saw urgent_job_first, pump low_charge"
  expect bench.charge(3200) == "start pump" and bench.run("pump") == "start saw"
}

test "no cycle begins behind a pump that's short of charge, but the freezer and heat trace do" {
  var bench = lean_bench()
  expect bench.ask("pump", 900, 1h) + bench.ask("washer", 100, 5m, can_pause: false) == ""
  expect bench.ask("saw", 600, 1h) == ""
  expect bench.ask("freezer", 100, 5m) + bench.run("freezer") == "start freezer"
  expect bench.ask("heat_trace", 100, 5m) + bench.run("heat_trace") == "start heat_trace"
  expect bench.waiting() == "saw low_charge, washer urgent_job_first, pump low_charge"
}

test "a saw isn't started and paused by turns beside a pump that waits for the generator" {
  // The pump takes 507 Wh.
  (watts, orders) = each((396, "start saw"), (397, ""))
  var bench = lean_bench()
  expect bench.ask("pump", 1600, 1125s) + bench.ask("saw", watts, 5m) == orders
  if orders != "" { expect bench.run("saw") == "" }
  expect bench.wait(1m) == ""
}
