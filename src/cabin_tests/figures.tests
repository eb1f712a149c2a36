// Appliances that say that they draw more than they asked for, and the lapse of a wild figure.
import ../cabin { Bench, ready_bench, washing_bench }
import ../events { About, Event }
import ../messages { Named }
import ../supply { Reading }

// Returns a 3000 W cabin in which the washer is on a cycle for which it asked for 600 W.
fn light_wash_bench() -> Bench {
  var bench = ready_bench()
  expect bench.ask("washer", 600, 20m, can_pause: false) + bench.run("washer") == "start washer"
  bench
}

// Returns a cabin whose heat trace has just been stopped for saying that it draws 30000 W.
fn wild_bench() -> Bench {
  var bench = ready_bench()
  expect bench.ask_motor("heat_trace", 300, 300) == "start heat_trace"
  expect bench.running("heat_trace", 30_000) + bench.off("heat_trace") == "stop heat_trace"
  bench
}

fn lapse(name: Str) -> Event { :figure_lapsed(About { appliance: name }) }

// ---- A higher figure ----

test "what a washer says that it draws counts, whenever it says so" {
  (watts, orders) = each((0, "start pump"), (900, "start pump"), (901, ""), (1700, ""), (1900, ""))
  var bench = ready_bench()
  expect bench.meter(0) + bench.ask_motor("washer", 1800, 300) == "start washer"
  if each(none, 2s, 6s) is some(delay) {
    expect bench.running("washer", 300) + bench.wait(delay) == ""
  }

  // The lower figure changes nothing.
  expect bench.running("washer", watts) + bench.running("washer", 100) == ""
  expect bench.ask_motor("pump", 2100, 700) + bench.wait(5s) == orders
}

test "a saw that said in its surge that it draws more than the battery has is stopped at a stall" {
  var bench = ready_bench()
  expect bench.meter(0) + bench.engine(:running) + bench.ask_motor("saw", 4200, 1400) == "start saw"
  expect bench.running("saw", 3500) + bench.wait(5s) == ""
  expect bench.engine(:failed) == "stop saw"
}

test "a saw that drew too much waits for room at that figure, however it repeats its request" {
  var bench = washing_bench()
  expect bench.ask_motor("saw", 1200, 400) == "start saw"
  expect bench.running("saw", 2000) == "stop saw"
  if each(false, true) { expect bench.ask_motor("saw", 1200, 400) == "" }
  expect bench.off("saw") + bench.ask_motor("saw", 1200, 400) + bench.wait(10m) == ""
  expect bench.done("washer") == "start saw"
}

test "what a saw says that it draws without a turn counts for its next one" {
  var bench = washing_bench()
  if each(false, true) {
    // It says so only as it's being stopped.
    expect bench.ask_motor("saw", 1200, 400) == "start saw" and bench.wait(10s) == "stop saw"
    expect bench.running("saw", 2000) == ""
  } else {
    expect bench.running("saw", 2000) == "stop saw"
  }

  expect bench.off("saw") + bench.ask_motor("saw", 1200, 400) + bench.wait(10m) == ""
  expect bench.done("washer") == "start saw"
}

test "giving up a job doesn't forget what the saw drew, but its saying that it's done does" {
  var bench = washing_bench()
  expect bench.ask_motor("saw", 1200, 400) == "start saw"
  for _ in 0..2 {
    expect bench.send(:failed(Named { appliance: "saw" })) + bench.next_orders(2m) == "start saw"
  }

  expect bench.running("saw", 2000) == "stop saw"
  expect bench.log.has(:gave_up(About { appliance: "saw" }))
  expect bench.off("saw") + bench.ask_motor("saw", 1200, 400) + bench.wait(10m) == ""
  expect bench.done("saw") + bench.ask_motor("saw", 1200, 400) == "start saw"
}

test "a wash goes on if the meter shows its rise first, but the allowance still holds up a start" {
  var bench = light_wash_bench()
  expect bench.meter(2000) + bench.running("washer", 2000) == ""
  expect bench.ask_motor("freezer", 900, 120) == "" and bench.meter(2000) == "start freezer"
}

test "the saw gives way to a wash that draws more, and goes on afterwards" {
  var bench = light_wash_bench()
  expect bench.ask_motor("saw", 2000, 1400) + bench.run("saw") == "start saw"
  expect bench.running("washer", 1600) == "" and bench.running("washer", 2000) == "stop saw"
  expect bench.off("saw") == "" and bench.done("washer") == "start saw"
}

// ---- A figure that lapses ----

test "a wild report keeps the heat trace off for ten minutes, however often it asks" {
  var bench = wild_bench()
  is_repeated = each(false, true)
  for _ in 0..119 {
    if is_repeated { expect bench.ask_motor("heat_trace", 300, 300) == "" }
    expect bench.wait(5s) == ""
  }

  expect bench.count(lapse("heat_trace")) == 0 and bench.wait(5s) == "start heat_trace"
  expect bench.count(lapse("heat_trace")) == 1
}

test "a job whose figure has lapsed counts for its latest request, surge and all" {
  (surge_watts, orders) = each((2000, "start heat_trace"), (2001, ""))
  var bench = wild_bench()
  bench.reading = Reading { charge_wh: 6000, max_watts: 3000, load_watts: 1000 }
  expect bench.wait(5m) + bench.ask_motor("heat_trace", surge_watts, 400) == ""
  expect bench.wait(5m) == orders and bench.count(lapse("heat_trace")) == 1
}

test "a second wild report is held for ten minutes of its own" {
  var bench = wild_bench()
  expect bench.wait(10m) == "start heat_trace"
  expect bench.running("heat_trace", 30_000) + bench.off("heat_trace") == "stop heat_trace"
  expect bench.wait(10m - 5s) == "" and bench.wait(5s) == "start heat_trace"
}

test "only the time as too big counts toward a lapse, and a break doesn't begin it again" {
  var bench = ready_bench()
  expect bench.running("saw", 30_000) + bench.off("saw") + bench.wait(1h) == "stop saw"
  expect bench.ask_motor("saw", 1200, 400) + bench.wait(5m) == ""
  bench.reading = none
  expect bench.wait(20m) + bench.charge(6000) == ""
    and bench.delays("saw") == [:too_big, :no_reading]
  expect bench.wait(4m - 5s) == "" and bench.wait(5s) == "start saw"
}

test "nothing lapses for a job that waits for room, or that asked for too much itself" {
  var bench = washing_bench()
  expect bench.running("saw", 2000) + bench.off("saw") + bench.ask_motor("saw", 1200, 400)
    == "stop saw"
  expect bench.running("pump", 7000) + bench.off("pump") + bench.ask_motor("pump", 7000, 7000)
    == "stop pump"
  expect bench.wait(20m) == "" and not bench.log.any(event => event is :figure_lapsed(_))
}

test "a wild figure stays counted for an appliance that won't stop, until it's off" {
  var bench = ready_bench()
  expect bench.engine(:running) + bench.running("saw", 30_000) == "stop saw"
  expect bench.ask("heat_trace", 300, 20m) == ""
  for _ in 0..40 {
    expect not (bench.wait(30s) + bench.running("saw", 800)).contains("start heat_trace")
  }

  expect bench.off("saw") == "start heat_trace"
}
