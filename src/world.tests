// A cabin with a physical battery, panels, generator and appliances. The tests that use it judge
// the worker by what happens there, and not by what it believes.
import ./cabin { Cabin }
import ./config { Config, Engine, Priority }
import ./events { Event, Fuel, HushLength, Level }
import ./messages { GeneratorReport, Message, Named, Order, Request, Running, Sunshine }
import ./supply { Reading }
import ./units { Watts }

const time_step = 5s

pub data Site {
  capacity_wh: Int,
  reserve_wh: Int,
  charged_wh: Int,
  first_charge_wh: Int,
  inverter_watts: Int,
  generator_watts: Int,
  lights_watts: Int,
  reserve_ml: Int = 0,
  devices: List<Device>,
}

// It asks for its first run at `first`, and for another each `period` unless it's still at work.
pub data Device {
  name: Text,
  priority: Priority,
  surge: Int,
  steady: Int,
  run: Duration,
  first: Duration,
  period: Duration,
  deadline: Duration,
  can_pause: Bool,
}

pub table Weather | noon_watts: Int | forecast_watts: Int {
  dark            | 0               | 0
  sunny           | 1200            | 1200
  false_promise   | 0               | 1200
}

// `balky` fails two starts in three, and `dry` runs out of fuel for the third day.
pub type Health = sound | balky | dry

data Machine { left: Duration = 0s, on_since: Duration? = none, runs_done: Int = 0 }

pub type World {
  cabin: Cabin,
  site: Site,
  weather: Weather,
  health: Health,
  now: Duration = 0s,
  joules: Int,
  is_frozen: Bool = false,
  was_frozen: Bool = false,
  machines: List<Machine>,
  cranking_until: Duration? = none,
  is_generating: Bool = false,
  pub readonly fuel_time: Duration = forever,  // how long the tank would keep the generator going
  mail: Deque<Message> = Deque(),
  pub readonly log: List<Event> = [],
  is_asking: Bool = true,
  start_attempts: Int = 0,
  idle_time: Duration = 0s,
  // The longest that the generator has run with the battery charged and no appliance on.
  pub readonly longest_idle_run: Duration = 0s,
  spare_time: Duration = 0s,
  // The longest that it has run with nothing starting, and the battery charged and easily able to
  // carry the load for four hours.
  pub readonly longest_spare_run: Duration = 0s,
  pub readonly generator_runs: Int = 0,
  pub readonly generator_time: Duration = 0s,
  pub readonly charging_time: Duration = 0s,  // the part of that with no appliance on
  pub readonly broken_cycles: Int = 0,
}

pub fn World.new(site: Site, weather: Weather, health: Health) -> World {
  config = Config {
    appliances: Map.of(site.devices, device => (device.name, device.priority)),
    reserve_wh: site.reserve_wh,
    charged_wh: site.charged_wh,
    generator: Engine {
      watts: site.generator_watts,
      fuel_ml_per_hour: 1200,
      reserve_ml: site.reserve_ml,
    },
  }

  World {
    cabin: Cabin.new(config),
    site,
    weather,
    health,
    joules: site.first_charge_wh * 3600,
    machines: site.devices.map(_ => Machine {}),
  }
}

pub fn World.live(edit self, time: Duration) {
  end = @now + time
  while @now < end {
    @flow()
    @now += time_step
    @report()
    @deliver()
  }
}

// Lives what's left of the first day, after which the appliances make no new requests.
pub fn World.end_day_of_requests(edit self) {
  @live(24h - @now)
  @is_asking = false
}

// Lives long enough for the work that's been asked for to be done.
pub fn World.catch_up(edit self) { @live(48h) }

// A frozen battery takes no charge, so the lights may drain it.
pub fn World.freeze(edit self) { (@is_frozen, @was_frozen) = (true, true) }

pub fn World.thaw(edit self) { @is_frozen = false }

pub fn World.fill_tank(edit self, ml: Int) {
  @fuel_time = 3s * ml
  @read_gauge(ml)
}

// The gauge may be wrong.
pub fn World.read_gauge(edit self, ml: Int) { @mail.push_back(:tank(Level { ml })) }

pub fn World.hush(edit self, length: Duration) {
  @mail.push_back(:hush(HushLength { seconds: length.seconds() }))
}

// The sun rises at 6 and sets at 18.
fn sun_watts(noon_watts: Int, time: Duration) -> Int {
  noon_watts * max(6 - ((time / 1h) % 24 - 12).abs(), 0) / 6
}

// Moves the energy of one step, and checks that no harm comes of it.
fn World.flow(edit self) {
  var load = @site.lights_watts, surges = 0
  for index, device in @site.devices {
    since = @machines[index].on_since else continue
    if since == @now { surges += 1 }
    load += if since == @now { device.surge } else { device.steady }
    @machines[index].left -= time_step
    expect device.priority is :freeze_protection or @joules >= @site.reserve_wh * 3600
  }

  generated = if @is_generating { @site.generator_watts } else { 0 }
  expect surges <= 1 and load <= @site.inverter_watts + generated
  var net_watts = generated + sun_watts(@weather.noon_watts, @now) - load
  if @is_frozen { net_watts = min(net_watts, 0) }
  @joules = (@joules + net_watts * time_step.seconds()).clamp(0, @site.capacity_wh * 3600)
  expect @joules > 0 or @site.first_charge_wh < @site.reserve_wh or @was_frozen
  if @is_generating {
    @generator_time += time_step
    @fuel_time -= time_step
  }

  is_only_charging = @is_generating and @machines.all(machine => machine.on_since is none)
  if is_only_charging { @charging_time += time_step }

  is_idle = is_only_charging and @joules >= @site.charged_wh * 3600
  @idle_time = if is_idle { @idle_time + time_step } else { 0s }
  @longest_idle_run = max(@longest_idle_run, @idle_time)

  is_light = load <= @site.inverter_watts and load * 4 < (@site.charged_wh - @site.reserve_wh) / 2
  is_spare = @is_generating and surges == 0 and is_light and @joules >= @site.charged_wh * 3600
  @spare_time = if is_spare { @spare_time + time_step } else { 0s }
  @longest_spare_run = max(@longest_spare_run, @spare_time)
}

fn World.report(edit self) {
  is_report_due = @now % 30s == 0s
  if @now % 6h == time_step {
    hourly_watts: List<Watts> =
      List.filled_by(36, hour => sun_watts(@weather.forecast_watts, @now + 1h * hour))
    @mail.push_back(:forecast(Sunshine { hourly_watts }))
  }

  @run_generator(is_report_due)
  for index in 0..@machines.size { @run_machine(index) }
  if is_report_due {
    var load_watts = @site.lights_watts
    for index, machine in @machines {
      if machine.on_since is not none { load_watts += @site.devices[index].steady }
    }

    @mail.push_back(:battery(Reading {
      charge_wh: @joules / 3600,
      max_watts: @site.inverter_watts,
      load_watts,
    }))
  }
}

fn World.run_generator(edit self, is_report_due: Bool) {
  has_fuel = @fuel_time > 0s and not (@health is :dry and 48h <= @now < 72h)
  is_cranked = @cranking_until == @now
  if is_cranked {
    @start_attempts += 1
    @is_generating = has_fuel and (@health is not :balky or @start_attempts % 3 == 0)
    if @is_generating { @generator_runs += 1 }
  }

  if is_cranked or (@is_generating and is_report_due) {
    @is_generating = @is_generating and has_fuel
    @mail.push_back(:generator(GeneratorReport {
      state: if @is_generating { :running } else { :failed },
    }))
  }
}

fn World.run_machine(edit self, index: Size) {
  device = @site.devices[index]
  edit machine = @machines[index]
  if machine.on_since == @now - time_step {
    @mail.push_back(:running(Running { appliance: device.name, watts: device.steady }))
  }

  if machine.on_since is not none and machine.left <= 0s {
    machine = Machine { runs_done: machine.runs_done + 1 }
    @mail.push_back(:done(Named { appliance: device.name }))
  }

  if @is_asking and machine.left == 0s and (@now - time_step) % device.period == device.first {
    machine.left = device.run
    @mail.push_back(:request(Request {
      appliance: device.name,
      surge_watts: device.surge,
      steady_watts: device.steady,
      run: device.run,
      deadline: device.deadline,
      can_pause: device.can_pause,
    }))
  }
}

fn World.deliver(edit self) {
  loop {
    outcome = @cabin.step(@mail.pop_front(), @now)
    @log.extend(outcome.log)
    for order in outcome.orders { @obey(order) }
    if @mail.is_empty() { return }
  }
}

fn World.obey(edit self, order: Order) {
  match order {
    :start(start) => @machines[@index_of(start.appliance)].on_since = @now
    :stop(stop) => {
      index = @index_of(stop.appliance)
      device = @site.devices[index]
      edit machine = @machines[index]
      if machine.on_since.take() is not none and not device.can_pause {
        machine.left = device.run
        @broken_cycles += 1

        // Nothing else fails here, so only the reserve may break a cycle, with 71 seconds in hand.
        expect @joules < (@site.reserve_wh + 1) * 3600 + @site.inverter_watts * 71
      }

      @mail.push_back(:off(stop))
    }
    :start_generator => @cranking_until = @now + 15s
    :stop_generator => {
      @is_generating = false
      @mail.push_back(:generator(GeneratorReport { state: :off }))
    }
  }
}

fn World.index_of(self, name: Str) -> Size {
  @site.devices.find_where(device => device.name == name) else panic("it's in the config")
}

pub fn World.late_jobs(self) -> List<Text> {
  @log.filter_map(event => if event is :finished(job) and job.seconds_late > 0 {
    job.appliance
  } else {
    none
  })
}

pub fn World.runs_done(self, name: Str) -> Int { @machines[@index_of(name)].runs_done }

pub fn World.has_work(self, name: Str) -> Bool { @machines[@index_of(name)].left > 0s }

// Shuts the worker down, and compares the fuel in its log with the time that the generator ran.
pub fn World.check_fuel(self) {
  log = @log + @cabin.shut_down(@now).log
  fuel: List<Fuel> = log.filter_map(event => if event is :fuel(entry) { entry } else { none })
  expect fuel.sum(entry => entry.seconds) == @generator_time.seconds()

  // Each run's total is rounded down to a whole millilitre.
  expect 0 <= @generator_time.seconds() / 3 - fuel.sum(entry => entry.ml) <= @generator_runs
}
