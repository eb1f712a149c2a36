// Appliances that fail to start, and their rests.
import ../cabin { Bench, ready_bench }

// The pump is started and never answers, so it's stopped, and goes back to repeating its request.
fn Bench.jam_pump(edit self) -> Text {
  expect @wait(10s) == "stop pump"
  @off("pump") + @ask("pump", 700, 5m)
}

test "a stop is repeated until it's answered, and then the start is tried again" {
  var bench = ready_bench()
  expect bench.ask("pump", 700, 5m) == "start pump"
  expect bench.wait(20s) == "stop pump, stop pump"
  expect bench.off("pump") == ""
  expect bench.wait(20s) == "start pump"
  expect bench.delays("pump") == [:still_stopping, :retry_delay]
}

test "a jammed pump rests for ten minutes after its third failure, although it asks again" {
  var bench = ready_bench()
  expect bench.ask("pump", 700, 5m) == "start pump"
  for rest in [30s, 2m, 10m] {
    expect bench.jam_pump() + bench.wait(rest - 1s) == "" and bench.wait(1s) == "start pump"
  }
}

test "a jammed pump that keeps asking doesn't keep the generator on" {
  var bench = ready_bench()
  expect bench.engine(:running) + bench.ask("pump", 700, 5m) == "start pump"
  for _ in 0..2 {
    expect bench.jam_pump() + bench.next_orders(2m) == "start pump"
  }

  expect bench.jam_pump() + bench.next_orders(10m) == "start pump"
  for _ in 0..2 {
    expect bench.jam_pump() + bench.next_orders(2m) == "start pump"
  }

  expect bench.jam_pump() + bench.charge(9000) == "stop generator"
}
