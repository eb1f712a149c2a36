// A week in a cabin with a physical battery, panels, generator and appliances. These tests judge
// the worker by what happens there, and not by what it believes.
import ./cabin { Cabin }
import ./config { Config, Engine, Priority }
import ./events { Event }
import ./messages { GeneratorReport, Message, Named, Order, Request, Running, Sunshine }
import ./supply { Reading }
import ./units { Watts }

const time_step = 5s
const capacity_wh = 10_000
const reserve_wh = 2000
const inverter_watts = 3000
const generator_watts = 3000
const lights_watts = 30

// Each asks for its first run at `first`, and for another each `period`.
table Device | priority: Priority | surge: Int | steady: Int | run: Duration | first: Duration
    | period: Duration | deadline: Duration | can_pause: Bool {
  heat_trace | :freeze_protection | 200  | 200  | 20m | 0s  | 1h  | 30m | true
  pump       | :essential         | 2100 | 700  | 5m  | 0s  | 3h  | 90m | true
  freezer    | :essential         | 900  | 120  | 15m | 0s  | 1h  | 55m | false
  washer     | :optional          | 1800 | 600  | 80m | 8h  | 24h | 20h | false
  saw        | :optional          | 4200 | 1400 | 30m | 11h | 24h | 20h | true
  compressor | :optional          | 3600 | 1000 | 40m | 16h | 24h | 20h | true
}

table Weather   | noon_watts: Int | forecast_watts: Int {
  dark          | 0               | 0
  sunny         | 1200            | 1200
  false_promise | 0               | 1200
}

// `balky` fails two starts in three, and `dry` runs out of fuel for the third day.
type Health = sound | balky | dry

data Machine { left: Duration = 0s, on_since: Duration? = none, runs_done: Int = 0 }

type World {
  cabin: Cabin,
  weather: Weather,
  health: Health,
  now: Duration = 0s,
  joules: Int = 7000 * 3600,
  machines: List<Machine> = Device.all.map(_ => Machine {}),
  cranking_until: Duration? = none,
  is_generating: Bool = false,
  mail: Deque<Message> = Deque(),
  log: List<Event> = [],
  start_attempts: Int = 0,
  generator_runs: Int = 0,
  generator_time: Duration = 0s,
  broken_cycles: Int = 0,
}

fn usual_config() -> Config {
  Config {
    appliances: Map.of(Device.all, device => ("{device.name}", device.priority)),
    reserve_wh,
    charged_wh: 9000,
    generator: Engine { watts: generator_watts, fuel_ml_per_hour: 1200 },
  }
}

fn live_a_week(weather: Weather, health: Health) -> World {
  var world = World { cabin: Cabin.new(usual_config()), weather, health }
  while world.now < 168h {
    world.flow()
    world.now += time_step
    world.report()
    world.deliver()
  }

  world
}

// The sun rises at 6 and sets at 18.
fn sun_watts(noon_watts: Int, time: Duration) -> Int {
  noon_watts * max(6 - ((time / 1h) % 24 - 12).abs(), 0) / 6
}

// Moves the energy of one step, and checks that no harm comes of it.
fn World.flow(edit self) {
  var load = lights_watts, surges = 0
  for device in Device.all {
    since = @machines[Int(device)].on_since else continue
    if since == @now { surges += 1 }
    load += if since == @now { device.surge } else { device.steady }
    @machines[Int(device)].left -= time_step
    expect device.priority is :freeze_protection or @joules >= reserve_wh * 3600
  }

  generated = if @is_generating { generator_watts } else { 0 }
  expect surges <= 1 and load <= inverter_watts + generated
  net_watts = generated + sun_watts(@weather.noon_watts, @now) - load
  @joules = min(@joules + net_watts * time_step.seconds(), capacity_wh * 3600)
  if @is_generating { @generator_time += time_step }
}

fn World.report(edit self) {
  is_report_due = @now % 30s == 0s
  if @now % 6h == time_step {
    hourly_watts: List<Watts> =
      List.filled_by(36, hour => sun_watts(@weather.forecast_watts, @now + 1h * hour))
    @mail.push_back(:forecast(Sunshine { hourly_watts }))
  }

  @run_generator(is_report_due)
  for device in Device.all { @run_machine(device) }
  if is_report_due {
    running = Device.all.filter(device => @machines[Int(device)].on_since is not none)
    load_watts = lights_watts + running.sum(device => device.steady)
    @mail.push_back(:battery(Reading {
      charge_wh: @joules / 3600,
      max_watts: inverter_watts,
      load_watts,
    }))
  }
}

fn World.run_generator(edit self, is_report_due: Bool) {
  has_fuel = not (@health is :dry and 48h <= @now < 72h)
  is_cranked = @cranking_until == @now
  if is_cranked {
    @start_attempts += 1
    @is_generating = has_fuel and (@health is not :balky or @start_attempts % 3 == 0)
    if @is_generating { @generator_runs += 1 }
  }

  if is_cranked or (@is_generating and is_report_due) {
    @is_generating = @is_generating and has_fuel
    @mail.push_back(:generator(GeneratorReport {
      state: if @is_generating { :running } else { :failed },
    }))
  }
}

fn World.run_machine(edit self, device: Device) {
  edit machine = @machines[Int(device)]
  if machine.on_since == @now - time_step {
    @mail.push_back(:running(Running { appliance: device.name, watts: device.steady }))
  }

  if machine.on_since is not none and machine.left <= 0s {
    machine = Machine { runs_done: machine.runs_done + 1 }
    @mail.push_back(:done(Named { appliance: device.name }))
  }

  if machine.left == 0s and (@now - time_step) % device.period == device.first {
    machine.left = device.run
    @mail.push_back(:request(Request {
      appliance: device.name,
      surge_watts: device.surge,
      steady_watts: device.steady,
      run: device.run,
      deadline: device.deadline,
      can_pause: device.can_pause,
    }))
  }
}

fn World.deliver(edit self) {
  loop {
    outcome = @cabin.step(@mail.pop_front(), @now)
    @log.extend(outcome.log)
    for order in outcome.orders { @obey(order) }
    if @mail.is_empty() { return }
  }
}

fn World.obey(edit self, order: Order) {
  match order {
    :start(start) => @machines[Int(device_named(start.appliance))].on_since = @now
    :stop(stop) => {
      device = device_named(stop.appliance)
      edit machine = @machines[Int(device)]
      if machine.on_since.take() is not none and not device.can_pause {
        machine.left = device.run
        @broken_cycles += 1
      }

      @mail.push_back(:off(stop))
    }
    :start_generator => @cranking_until = @now + 15s
    :stop_generator => {
      @is_generating = false
      @mail.push_back(:generator(GeneratorReport { state: :off }))
    }
  }
}

fn device_named(name: Str) -> Device { Device.from_name(name) else panic("it's in the config") }

fn World.late_jobs(self) -> List<Text> {
  @log.filter_map(event => if event is :finished(job) and job.seconds_late > 0 {
    job.appliance
  } else {
    none
  })
}

fn World.runs_done(self, device: Device) -> Int { @machines[Int(device)].runs_done }

// The saw can't start without the generator, and its requests don't overlap. So it takes a run for
// each of them, and no schedule could do with fewer.
test "in any weather, every job is on time, with no more generator runs than the saw alone needs" {
  world = live_a_week(each(Weather.all), each(:sound, :balky))
  expect world.late_jobs() == [] and world.broken_cycles == 0
  expect [Device.heat_trace, :pump, :freezer, :washer].map(device => world.runs_done(device))
    == [168, 56, 168, 7]

  // The last day's tools aren't due until the week is over.
  expect world.runs_done(:saw) >= 6 and world.runs_done(:compressor) >= 6
  expect world.generator_runs == world.runs_done(:saw)
}

test "a day without fuel never costs freeze protection a run" {
  world = live_a_week(each(Weather.all), :dry)
  expect world.runs_done(:heat_trace) == 168 and not world.late_jobs().has("heat_trace")
  expect world.broken_cycles == 0
}

test "the log accounts for all of the generator's time and fuel" {
  World { cabin, now, log, generator_time, generator_runs, .. } =
    live_a_week(:dark, each(Health.all))
  fuel = (log + cabin.shut_down(now).log).filter_map(event => if event is :fuel(entry) {
    entry
  } else {
    none
  })

  expect fuel.sum(entry => entry.seconds) == generator_time.seconds()

  // Each run's total is rounded down to a whole millilitre.
  expect 0 <= generator_time.seconds() / 3 - fuel.sum(entry => entry.ml) <= generator_runs
}
