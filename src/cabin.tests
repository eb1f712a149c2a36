import json
import ./events { Delay }
import ./messages { Request, Running }
import ./supply { Reading }

// A cabin whose devices say only what a test has them say, apart from a steady battery reading.
type Bench {
  cabin: Cabin,
  now: Duration = 0s,
  reading: Reading? = Reading { charge_wh: 6000, max_watts: 3000, load_watts: 0 },
  orders: List<Text> = [],
  log: List<Event> = [],
}

const config_json = `
  {
    "appliances": {
      "saw": "optional",
      "washer": "optional",
      "pump": "essential",
      "heat_trace": "freeze_protection"
    },
    "reserve_wh": 2000
  }
  `

fn new_bench() -> Bench {
  config = json.try_decode<Config>(config_json) else panic("the config is valid")
  Bench { cabin: Cabin.new(config) }
}

fn ready_bench() -> Bench {
  var bench = new_bench()
  _ = bench.wait(10s)
  bench
}

fn Bench.step(edit self, message: Message?) {
  outcome = @cabin.step(message, @now)
  @log.extend(outcome.log)
  for order in outcome.orders {
    @orders.push(match order {
      :start(start) => "start {start.appliance}"
      :stop(stop) => "stop {stop.appliance}"
    })
  }
}

// This and the methods below return the orders that they lead to.
fn Bench.send(edit self, message: Message) -> Text {
  @step(message)
  replace(edit @orders, []).join(", ")
}

fn Bench.wait(edit self, time: Duration) -> Text {
  end = @now + time
  while @now < end {
    @now = min(@now + 5s, end)
    @step(if @reading is some(reading) { :battery(reading) } else { none })
  }

  replace(edit @orders, []).join(", ")
}

// The surge is twice the steady draw.
fn Bench.ask(
  edit self,
  name: Str,
  watts: Int,
  run: Duration,
  deadline: Duration = 0s,
  can_pause: Bool = true,
) -> Text {
  @send(:request(Request {
    appliance: name,
    surge_watts: watts * 2,
    steady_watts: watts,
    run,
    deadline,
    can_pause,
  }))
}

// Says that the appliance is running, and waits for its surge to pass.
fn Bench.run(edit self, name: Str) -> Text {
  @step(:running(Running { appliance: name, watts: 0 }))
  @wait(5s)
}

fn Bench.off(edit self, name: Str) -> Text { @send(:off(Named { appliance: name })) }

fn Bench.done(edit self, name: Str) -> Text { @send(:done(Named { appliance: name })) }

fn Bench.delays(self, name: Str) -> List<Delay> {
  @log.filter_map(event => if event is :postponed(entry) and entry.appliance == name {
    entry.reason
  } else {
    none
  })
}

test "nothing starts until the appliances have had time to stop, and then one at a time" {
  var bench = new_bench()
  expect bench.ask("saw", 500, 5m) == "" and bench.ask("washer", 500, 5m) == ""
  expect bench.wait(10s) == "start saw"
  expect bench.run("saw") == "start washer"
  expect bench.delays("washer") == [:starting_up, :staggered]
}

test "a stop is repeated until it's answered, and then the start is tried again" {
  var bench = ready_bench()
  expect bench.ask("pump", 700, 5m) == "start pump"
  expect bench.wait(20s) == "stop pump, stop pump"
  expect bench.off("pump") == ""
  expect bench.wait(20s) == "start pump"
  expect bench.delays("pump") == [:still_stopping, :retry_delay]
}

test "when the readings end, so do the turns" {
  var bench = ready_bench()
  expect bench.ask("pump", 700, 5m) == "start pump"
  expect bench.run("pump") == ""
  bench.reading = none
  expect bench.wait(59s) == "" and bench.wait(1s) == "stop pump"
}

test "an appliance that isn't in the config gets nothing" {
  var bench = ready_bench()
  expect bench.ask("sauna", 700, 5m) == ""
  expect bench.log == [:ignored(Ignored { problem: "sauna isn't in the config" })]
}

test "the more important job goes first, and then the one with less time to spare" {
  var bench = new_bench()
  _ = bench.ask("saw", 100, 5m, deadline: 2h)
  _ = bench.ask("washer", 100, 70m, deadline: 3h)
  _ = bench.ask("pump", 100, 5m, deadline: 9h)
  expect bench.wait(10s) == "start pump"
  expect bench.run("pump") == "start washer" and bench.run("washer") == "start saw"
}

test "the pump pauses the saw once it's due, and the saw resumes after the pump's surge" {
  var bench = ready_bench()
  expect bench.ask("saw", 900, 20m) == "start saw" and bench.run("saw") == ""
  expect bench.ask("pump", 1100, 5m, deadline: 10m) == "" and bench.wait(3m) == ""
  while bench.wait(5s) != "stop saw" { expect bench.now < 6m }
  expect bench.off("saw") == "start pump" and bench.run("pump") == "start saw"
}

test "even freeze protection waits for an unbreakable cycle, and nothing jumps ahead of it" {
  var bench = ready_bench()
  expect bench.ask("washer", 900, 20m, can_pause: false) == "start washer"
  expect bench.run("washer") == ""
  expect bench.ask("heat_trace", 1100, 1h, deadline: 2h) == ""
  expect bench.ask("saw", 100, 5m, deadline: 1h) == "" and bench.wait(15m) == ""
  expect bench.delays("saw") == [:urgent_job_first]
  expect bench.done("washer") == "start heat_trace"
}

test "nothing is paused if that wouldn't make enough room" {
  var bench = ready_bench()
  _ = bench.ask("washer", 900, 20m, can_pause: false) + bench.run("washer")
  expect bench.ask("saw", 100, 5m) == "start saw" and bench.run("saw") == ""
  expect bench.ask("heat_trace", 1100, 1h, deadline: 2h) == ""
}

test "a job starts only if the charge above the reserve will see it and the cycles through" {
  // That leaves 440 Wh to spare, and the washer takes 400.
  var bench = new_bench()
  bench.reading = Reading { charge_wh: 2500, max_watts: 3000, load_watts: 0 }
  _ = bench.wait(10s)
  expect bench.ask("washer", 400, 1h, can_pause: false) == "start washer"
  _ = bench.run("washer")
  _ = bench.ask("saw", 600, 5m, deadline: 9h)
  expect bench.delays("saw") == [:low_charge]
  expect bench.ask("pump", 360, 5m) == "start pump"
}
