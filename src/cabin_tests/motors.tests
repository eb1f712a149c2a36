// No two motors start at once, even if one is stopped as it starts, or is started by hand.
import ../cabin { ready_bench }
import ../supply { Reading }

test "a saw that's stopped as it starts holds up the next motor, whatever its figures" {
  (surge_watts, reported_watts) = each((900, 400), (900, 900), (400, 400))
  var bench = ready_bench()
  expect bench.ask_motor("saw", surge_watts, 400) == "start saw"
  expect bench.running("saw", reported_watts) == ""
  bench.reading = Reading { charge_wh: 2000, max_watts: 3000, load_watts: 0 }
  expect bench.wait(500ms) == "stop saw, start generator"
  expect bench.ask_motor("heat_trace", 200, 200) == ""
  expect bench.delays("heat_trace") == [:staggered]
  if each(false, true) {
    expect bench.off("saw") == "start heat_trace"
  } else {
    expect bench.wait(9s) == "" and bench.wait(1s) == "stop saw, start heat_trace"
  }
}

test "a saw that's started by hand holds up the pump for five seconds, or until it's off" {
  var bench = ready_bench()
  if each(false, true) { expect bench.ask("saw", 400, 2h, deadline: 24h) == "" }
  expect bench.running("saw", 800) == "stop saw" and bench.ask_motor("pump", 2100, 700) == ""
  expect bench.delays("pump") == [:staggered]
  expect bench.wait(4s) + bench.running("saw", 800) == ""
  orders = if each(false, true) { bench.off("saw") } else { bench.wait(1s) }
  expect orders == "start pump"
}

test "a start by hand ends no turn, even in another motor's surge" {
  var bench = ready_bench()
  expect bench.ask_motor("pump", 2100, 700) + bench.running("pump", 700) == "start pump"
  expect bench.wait(3s) + bench.running("saw", 2000) == "stop saw"
  expect bench.ask_motor("freezer", 200, 100) + bench.wait(4s) == ""
  expect bench.wait(1s) == "start freezer"
}
