// What the log and the status say of the jobs.
import ../cabin { ready_bench }
import ../events { Ignored }

test "an appliance that isn't in the config gets nothing" {
  var bench = ready_bench()
  expect bench.ask("sauna", 700, 5m) == ""
  expect bench.log == [:ignored(Ignored { problem: "sauna isn't in the config" })]
}

test "a job that's paused for another is logged as waiting at once" {
  var bench = ready_bench()
  expect bench.ask("saw", 900, 20m) == "start saw" and bench.run("saw") == ""
  expect bench.ask("pump", 1100, 5m) == "stop saw"
  expect bench.delays("saw") == [:still_stopping]
}

test "the status is in the config's order, and has the reason that each job waits for now" {
  var bench = ready_bench()
  _ = bench.ask("washer", 600, 1h, deadline: 24h) + bench.ask("saw", 4000, 5m)
  _ = bench.ask("heat_trace", 100, 1h) + bench.ask("pump", 100, 1h)
  expect bench.waiting() == "saw too_big, washer gathering, pump staggered"
  expect bench.run("heat_trace") + bench.run("pump") == "start pump"
  expect bench.status().turns == ["pump", "heat_trace"]

  // The washer comes back to a reason that isn't logged again.
  _ = bench.charge(2500)
  expect bench.waiting() == "saw too_big, washer low_charge"
  _ = bench.charge(6000)
  expect bench.waiting() == "saw too_big, washer gathering"
}
