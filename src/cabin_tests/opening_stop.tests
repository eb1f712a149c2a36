// The stop that every appliance gets as the worker begins, and its repeats.
import ../cabin { new_bench }
import ../events { About }
import ../messages { Message, Named }
import ../supply { Reading }

test "nothing starts until the appliances have had time to stop, and then one at a time" {
  var bench = new_bench()
  expect bench.ask("saw", 500, 5m) == "" and bench.ask("washer", 500, 5m) == ""
  expect bench.wait(10s) == "start saw"
  expect bench.run("saw") == "start washer"
  expect bench.delays("washer") == [:starting_up, :staggered]
}

test "an opening stop is repeated each minute, until any report answers it" {
  var bench = new_bench(silent: "washer")
  for _ in 0..3 {
    expect bench.wait(1m - 1us) == "" and bench.wait(1us) == "stop washer"
  }

  expect bench.log == [:not_stopping(About { appliance: "washer" })]

  washer = Named { appliance: "washer" }
  if each<Message?>(:off(washer), :done(washer), :failed(washer), none) is some(answer) {
    expect bench.send(answer) + bench.wait(10m) == ""
  } else {
    // Now it's known to be on, and is stopped like any appliance that has no turn.
    expect bench.running("washer", 600) == "stop washer"
    expect bench.wait(50s).count("stop washer") == 5
  }
}

test "a request doesn't answer an opening stop, but a turn ends it" {
  var bench = new_bench(silent: "washer")
  expect bench.ask("washer", 600, 1h, deadline: 24h) + bench.wait(70s) == "stop washer"
  expect bench.ask("washer", 600, 1h) + bench.run("washer") + bench.wait(10m) == "start washer"
}

test "a repeated opening stop holds up only its own appliance, until it answers or has had time" {
  var bench = new_bench(silent: "pump")
  expect bench.wait(1m) + bench.ask("pump", 100, 5m) == "stop pump"
  expect bench.waiting() == "pump still_stopping"
  expect bench.ask("saw", 1500, 5m) + bench.run("saw") == "start saw"
  orders = if each(false, true) { bench.off("pump") } else { bench.wait(5s) }
  expect orders == "start pump"
}

test "a repeated opening stop doesn't keep a reading from lowering the allowance" {
  var bench = new_bench(silent: "washer")
  expect bench.wait(1m) + bench.meter(1000) + bench.ask_motor("pump", 2100, 700) == "stop washer"
  expect bench.meter(900) == "start pump"
}

test "a repeated opening stop doesn't end a run for which its appliance's job is waiting" {
  var bench = new_bench(silent: "pump")
  bench.reading = Reading { charge_wh: 5000, max_watts: 6000, load_watts: 0 }
  expect bench.tank(0) + bench.wait(10s) + bench.engine(:running) + bench.ask("pump", 4000, 4h)
    == ""
  expect bench.wait(1h) == List.filled(60, "stop pump").join(", ")
}
