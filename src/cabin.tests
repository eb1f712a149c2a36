// The bench for the tests of Cabin.step. Those are in src/cabin_tests/, a file for each subject.
import ./config { Engine }
import ./events { Delay, HushLength, Level, Need, StopCause }
import ./messages { GeneratorReport, Request, Running, Sunshine }
import ./supply { Reading }
import ./units { Watts }

// A cabin whose devices say only what a test has them say, apart from a steady battery reading and
// a running generator's reports.
pub data Bench {
  cabin: Cabin,
  now: Duration = 0s,
  reading: Reading? = Reading { charge_wh: 6000, max_watts: 3000, load_watts: 0 },
  is_generating: Bool = false,
  orders: List<Text> = [],
  log: List<Event> = [],
}

// Halfway is 5000 Wh, and a shortest run takes 300 ml. At the bench's 3000 W, other work than
// freeze protection stops at 2060 Wh.
pub const usual = Config {
  appliances: Map.of_pairs([
    ("saw", :optional),
    ("washer", :optional),
    ("pump", :essential),
    ("freezer", :essential),
    ("heat_trace", :freeze_protection),
  ]),
  reserve_wh: 2000,
  charged_wh: 8000,
  generator: Engine { watts: 3000, fuel_ml_per_hour: 1200, reserve_ml: 4000 },
}

// ---- Cabins to begin with ----

// Returns a new cabin in which every appliance has answered its opening stop, but the silent one.
pub fn new_bench(config: Config = usual, silent: Str? = none) -> Bench {
  var bench = Bench { cabin: Cabin.new(config) }
  for name in config.appliances.keys() {
    if silent != name { _ = bench.off(name) }
  }

  bench
}

pub fn ready_bench() -> Bench {
  var bench = new_bench()
  _ = bench.wait(10s)
  bench
}

// Returns a 3000 W cabin in which the washer draws 1500 W.
pub fn washing_bench() -> Bench {
  var bench = ready_bench()
  expect bench.ask("washer", 1500, 1h, can_pause: false) + bench.run("washer") == "start washer"
  bench
}

// Returns a cabin whose charge is stuck at the reserve, and whose generator has just started.
pub fn frozen_bench() -> Bench {
  var bench = ready_bench()
  bench.reading = Reading { charge_wh: 2000, max_watts: 3000, load_watts: 40 }
  expect bench.wait(5s) + bench.engine(:running) == "start generator"
  bench
}

// Returns a cabin whose generator has given up on its frozen battery, and is off.
pub fn resting_bench() -> Bench {
  var bench = frozen_bench()
  expect bench.wait(4h) + bench.engine(:off) == "stop generator" and bench.count(:not_charging) == 1
  bench
}

// ---- Acting on a cabin ----

pub fn Bench.step(edit self, message: Message?) {
  outcome = @cabin.step(message, @now)
  @log.extend(outcome.log)
  for order in outcome.orders {
    @orders.push(match order {
      :start(start) => "start {start.appliance}"
      :stop(stop) => "stop {stop.appliance}"
      :start_generator => "start generator"
      :stop_generator => "stop generator"
    })
  }
}

// Each of these returns the orders that it leads to.

pub fn Bench.send(edit self, message: Message) -> Text {
  @step(message)
  replace(edit @orders, []).join(", ")
}

pub fn Bench.wait(edit self, time: Duration) -> Text {
  end = @now + time
  while @now < end {
    @now = min(@now + 5s, end)
    if @is_generating { @step(:generator(GeneratorReport { state: :running })) }
    @step(if @reading is some(reading) { :battery(reading) } else { none })
  }

  replace(edit @orders, []).join(", ")
}

// Waits for the next orders, but no longer than this.
pub fn Bench.next_orders(edit self, limit: Duration) -> Text {
  end = @now + limit
  while @now < end {
    orders = @wait(5s)
    if orders != "" { return orders }
  }

  ""
}

// The surge is twice the steady draw.
pub fn Bench.ask(
  edit self,
  name: Str,
  watts: Int,
  run: Duration,
  deadline: Duration = 0s,
  can_pause: Bool = true,
) -> Text {
  @send(:request(Request {
    appliance: name,
    surge_watts: watts * 2,
    steady_watts: watts,
    run,
    deadline,
    can_pause,
  }))
}

// Asks for five minutes within the next half hour.
pub fn Bench.ask_motor(edit self, name: Str, surge_watts: Watts, steady_watts: Watts) -> Text {
  @send(:request(Request {
    appliance: name,
    surge_watts,
    steady_watts,
    run: 5m,
    deadline: 30m,
    can_pause: true,
  }))
}

pub fn Bench.running(edit self, name: Str, watts: Watts) -> Text {
  @send(:running(Running { appliance: name, watts }))
}

// Says that the appliance is running, and waits for its surge to pass.
pub fn Bench.run(edit self, name: Str) -> Text {
  @step(:running(Running { appliance: name, watts: 0 }))
  @wait(5s)
}

pub fn Bench.off(edit self, name: Str) -> Text { @send(:off(Named { appliance: name })) }

pub fn Bench.done(edit self, name: Str) -> Text { @send(:done(Named { appliance: name })) }

pub fn Bench.charge(edit self, charge_wh: Int) -> Text {
  @reading = Reading { charge_wh, max_watts: 3000, load_watts: 0 }
  @wait(5s)
}

// Sends one reading of a full battery, and no more until the next call.
pub fn Bench.meter(edit self, load_watts: Watts, max_watts: Watts = 3000) -> Text {
  @reading = none
  @send(:battery(Reading { charge_wh: 9500, max_watts, load_watts }))
}

pub fn Bench.forecast(edit self, hourly_watts: [Watts]) -> Text {
  @send(:forecast(Sunshine { hourly_watts: copy hourly_watts }))
}

pub fn Bench.engine(edit self, state: generator.Report) -> Text {
  @is_generating = state is :running
  @send(:generator(GeneratorReport { state }))
}

pub fn Bench.tank(edit self, ml: Int) -> Text { @send(:tank(Level { ml })) }

pub fn Bench.hush(edit self, length: Duration) -> Text {
  @send(:hush(HushLength { seconds: length.seconds() }))
}

// ---- Looking at a cabin ----

pub fn Bench.status(edit self) -> Status {
  some(:status(status)) = @cabin.step(:status, @now).notices.last() else panic("it's answered")
  status
}

// The jobs that the status has as waiting, with their reasons.
pub fn Bench.waiting(edit self) -> Text {
  @status().waiting.map(job => "{job.appliance} {job.reason}").join(", ")
}

pub fn Bench.generator_state(self) -> generator.State { @cabin.generator.state }

pub fn Bench.count(self, event: Event) -> Int { @log.count(logged => logged == event) }

pub fn Bench.needs(self) -> List<Need> {
  @log.filter_map(event => if event is :generator_starting(entry) { entry.reason } else { none })
}

pub fn Bench.delays(self, name: Str) -> List<Delay> {
  @log.filter_map(event => if event is :postponed(entry) and entry.appliance == name {
    entry.reason
  } else {
    none
  })
}

pub fn Bench.causes(self, name: Str) -> List<StopCause> {
  @log.filter_map(event => if event is :stopped(entry) and entry.appliance == name {
    entry.reason
  } else {
    none
  })
}

pub fn Bench.alarms(self) -> List<Int> {
  @log.filter_map(event => if event is :low_fuel(level) { Int(level.ml) } else { none })
}
