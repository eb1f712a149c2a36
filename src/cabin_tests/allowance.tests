// The allowance for draw that the worker didn't grant, such as a kettle, and its lapse.
import ../cabin { ready_bench }
import ../supply { Reading }

test "a reading during the freezer's start doesn't put the pump on top of the kettle" {
  var bench = ready_bench()
  expect bench.meter(1000) + bench.ask_motor("freezer", 1200, 120) == "start freezer"
  if each(false, true) { expect bench.meter(1000) == "" }
  expect bench.running("freezer", 120) + bench.ask_motor("pump", 2100, 700) == ""
  expect bench.wait(2s) + bench.meter(1120) + bench.wait(30s) == ""
  expect bench.meter(901) == "" and bench.meter(900) == "start pump"
}

test "a reading during the freezer's surge doesn't turn the generator off under the kettle" {
  var bench = ready_bench()
  bench.reading = Reading { charge_wh: 9500, max_watts: 1500, load_watts: 1900 }
  expect bench.wait(5s) + bench.engine(:running) + bench.wait(20m) == ""
  expect bench.ask_motor("freezer", 1200, 120) == "start freezer"
  expect bench.running("freezer", 120) + bench.wait(2s) == ""
  expect bench.meter(2020, max_watts: 1500) + bench.wait(30s) == ""
  expect bench.meter(1500, max_watts: 1500) == "stop generator"
}

test "a reading between a stop and its answer doesn't hide the kettle" {
  var bench = ready_bench()
  expect bench.meter(1000) + bench.running("saw", 800) == "stop saw"
  expect bench.wait(9s) + bench.meter(1000) + bench.off("saw") == ""
  expect bench.ask_motor("pump", 2100, 700) == ""
}

test "an appliance that won't stop doesn't keep the kettle counted" {
  var bench = ready_bench()
  expect bench.meter(1000) + bench.running("saw", 800) == "stop saw"
  expect bench.ask_motor("pump", 2100, 700) == "" and bench.wait(10s) == "stop saw"
  expect bench.meter(800) == "start pump"
}

test "the generator stays on under the kettle when the readings end" {
  var bench = ready_bench()
  expect bench.meter(1900, max_watts: 1500) + bench.engine(:running) + bench.wait(20m) == ""
  expect bench.meter(1500, max_watts: 1500) == "stop generator"
}

test "freeze protection isn't started on top of the kettle when the readings end" {
  (surge_watts, orders) = each((1100, "start heat_trace"), (1101, ""))
  var bench = ready_bench()
  expect bench.meter(1900) + bench.engine(:running) + bench.wait(1m) == ""
  expect bench.ask_motor("heat_trace", surge_watts, 200) == orders
}

test "a dead meter's lights keep the generator on for half an hour" {
  var bench = ready_bench()
  expect bench.meter(40) + bench.engine(:running) + bench.wait(30m - 5s) == ""
  expect bench.wait(5s) == "stop generator"
}

test "a dead meter's kettle keeps the heat trace off for half an hour" {
  var bench = ready_bench()
  expect bench.meter(2800) + bench.wait(1m) + bench.ask("heat_trace", 300, 20m) == ""
  expect bench.wait(29m - 5s) == "" and bench.wait(5s) == "start generator"
  expect bench.engine(:running) == "start heat_trace"
}

test "a lapse of the allowance is logged once, and the next reading sets it as usual" {
  var bench = ready_bench()
  expect bench.meter(0) + bench.wait(1h) == "" and bench.count(:allowance_lapsed) == 0
  for lapses in 1..=2 {
    expect bench.meter(1000) + bench.ask_motor("pump", 2100, 700) + bench.done("pump") == ""
    expect bench.wait(1h) == "" and bench.count(:allowance_lapsed) == lapses
  }
}
