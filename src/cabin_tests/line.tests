// Who goes next, and who is paused for whom.
import ../cabin { new_bench, ready_bench }
import ../events { Finished }

test "the more important job goes first, and then the one with less time to spare" {
  var bench = new_bench()
  _ = bench.ask("saw", 100, 5m, deadline: 2h)
  _ = bench.ask("washer", 100, 70m, deadline: 3h)
  _ = bench.ask("pump", 100, 5m, deadline: 9h)
  expect bench.wait(10s) == "start pump"
  expect bench.run("pump") == "start washer" and bench.run("washer") == "start saw"
}

test "the pump pauses the saw once it's due, and the saw resumes after the pump's surge" {
  var bench = ready_bench()
  expect bench.ask("saw", 900, 20m) == "start saw" and bench.run("saw") == ""
  expect bench.ask("pump", 1100, 5m, deadline: 10m) == "" and bench.wait(3m) == ""
  expect bench.next_orders(1m) == "stop saw"
  expect bench.off("saw") == "start pump" and bench.run("pump") == "start saw"
}

test "even freeze protection waits for an unbreakable cycle, and nothing jumps ahead of it" {
  var bench = ready_bench()
  expect bench.ask("washer", 900, 20m, can_pause: false) == "start washer"
  expect bench.run("washer") == ""
  expect bench.ask("heat_trace", 1100, 1h, deadline: 2h) == ""
  expect bench.ask("saw", 100, 5m, deadline: 1h) == "" and bench.wait(15m) == ""
  expect bench.delays("saw") == [:urgent_job_first]
  expect bench.done("washer") == "start heat_trace"
}

test "nothing is paused if that wouldn't make enough room" {
  var bench = ready_bench()
  _ = bench.ask("washer", 900, 20m, can_pause: false) + bench.run("washer")
  expect bench.ask("saw", 100, 5m) == "start saw" and bench.run("saw") == ""
  expect bench.ask("heat_trace", 1100, 1h, deadline: 2h) == ""
}

test "a saw that's paused after its time is up isn't resumed, and its next request is a new job" {
  var bench = ready_bench()
  expect bench.ask("saw", 900, 10s) + bench.run("saw") + bench.wait(13s) == "start saw"
  expect bench.ask("pump", 1100, 5m) == "stop saw" and bench.off("saw") == "start pump"
  expect bench.run("pump") + bench.done("pump") == "" and bench.delays("saw") == []
  expect bench.ask("saw", 900, 5m, deadline: 1h) == "start saw"
  expect bench.run("saw") + bench.done("saw") == ""
  expect bench.log.last() == :finished(Finished { appliance: "saw", seconds_late: 0 })
}

test "when the readings end, so do the turns" {
  var bench = ready_bench()
  expect bench.ask("pump", 700, 5m) == "start pump"
  expect bench.run("pump") == ""
  bench.reading = none
  expect bench.wait(59s) == "" and bench.wait(1s) == "stop pump"
}
