// Heavy jobs wait for company, sunshine or their deadlines.
import ../cabin { ready_bench }

test "heavy jobs wait until enough have piled up, and then share one run" {
  var bench = ready_bench()
  expect bench.ask("washer", 600, 1h, deadline: 24h, can_pause: false) == ""
    and bench.wait(2h) == ""
  expect bench.delays("washer") == [:gathering]
  expect bench.ask("pump", 700, 5m, deadline: 24h) == "start pump"
  _ = bench.run("pump") + bench.done("pump")
  expect bench.ask("saw", 1400, 1h, deadline: 24h) == "start generator"
  expect bench.needs() == [:work_piled_up]
  expect bench.engine(:running) == "start washer" and bench.run("washer") == "start saw"
}

test "a heavy job joins a run that began for the reserve" {
  var bench = ready_bench()
  _ = bench.ask("washer", 600, 1h, deadline: 24h)
  expect bench.charge(2000) == "start generator" and bench.engine(:running) == ""
  expect bench.charge(2100) == "start washer"
}

test "heavy jobs that are too few for a run use the battery, in time to finish one after the other" {
  var bench = ready_bench()
  _ = bench.ask("washer", 900, 1h, deadline: 5h) + bench.ask("saw", 1090, 1h, deadline: 301m)
  expect bench.wait(178m) == "" and bench.next_orders(2m) == "start washer"
  expect bench.run("washer") == "" and bench.wait(1h - 5s) == ""
  expect bench.done("washer") == "" and bench.next_orders(2m) == "start saw"
  expect bench.now + 1h <= 301m and bench.needs() == []
}

test "a heavy job needn't wait if the battery would still be charged after it" {
  var bench = ready_bench()
  _ = bench.ask("washer", 600, 1h, deadline: 24h)
  expect bench.charge(8599) == "" and bench.charge(8600) == "start washer"
}

test "heavy jobs wait for sunshine that comes before their deadlines, and then use no fuel" {
  var bench = ready_bench()
  _ = bench.forecast(List.filled(10, 0) + List.filled(6, 1000))
  expect bench.ask("washer", 600, 1h, deadline: 24h) == ""
  expect bench.ask("saw", 1400, 1h, deadline: 24h) == ""
  expect bench.wait(6h) == "" and bench.next_orders(1h) == "start washer"
  expect bench.needs() == []
}

test "sunshine doesn't put off a run if it comes too late, or if the forecast is withdrawn" {
  var bench = ready_bench()
  _ = bench.forecast(List.filled(10, 0) + List.filled(6, 1000))
  _ = bench.ask("washer", 600, 1h, deadline: 24h)
  if each(false, true) {
    expect bench.ask("saw", 1400, 1h, deadline: 24h) == ""
    expect bench.forecast([]) == "start generator"
  } else {
    expect bench.ask("saw", 1400, 90m, deadline: 9h) == "start generator"
  }
}
