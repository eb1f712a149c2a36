// Generated cabins, of many sizes and with many mixes of jobs. The world checks the safety rules as
// it goes, and these tests check that the work gets done and that the generator is turned off.
import random
import ./world { Device, Health, Site, Weather, World }

data Chore {
  is_essential: Bool,
  steady: Int,
  surge_factor: Int,
  run_minutes: Int,
  first_hour: Int,
  period_hours: Int,
  slack_hours: Int,  // how long it can wait and still be on time
  can_pause: Bool,
}

data Plan {
  capacity_wh: Int,
  first_percent: Int,
  inverter_watts: Int,
  generator_watts: Int,
  lights_watts: Int,
  heat_watts: Int,
  heat_run: Duration = 20m,
  can_heat_pause: Bool = true,
  chores: List<Chore>,
}

fn between(edit rng: random.Rng, low: Int, high: Int) -> Int { low + rng.below(high - low + 1) }

// Generated numbers lean to the ends of their ranges, where few cabins are, so these are drawn from
// a seed. Small batteries and light jobs are the commonest.
fn Plan.draw(seed: u64) -> Plan {
  var rng = random.new(seed), chores = List<Chore>()
  for _ in 0..between(edit rng, 0, 6) {
    most_watts = between(edit rng, 50, 3000)
    chores.push(Chore {
      is_essential: rng.below(2) == 0,
      steady: between(edit rng, 50, most_watts),
      surge_factor: between(edit rng, 1, 4),
      run_minutes: between(edit rng, 1, 180),
      first_hour: between(edit rng, 0, 23),
      period_hours: between(edit rng, 1, 24),
      slack_hours: between(edit rng, 1, 24),
      can_pause: rng.below(2) == 0,
    })
  }

  most_wh = between(edit rng, 2000, 20_000)
  Plan {
    capacity_wh: between(edit rng, 2000, most_wh),
    first_percent: between(edit rng, 0, 100),
    inverter_watts: between(edit rng, 800, 6000),
    generator_watts: between(edit rng, 800, 6000),
    lights_watts: between(edit rng, 0, 300),
    heat_watts: between(edit rng, 0, 300),
    chores,
  }
}

fn Plan.site(self) -> Site {
  var devices: List<Device> = [
    Device {
      name: "heat_trace",
      priority: :freeze_protection,
      surge: @heat_watts,
      steady: @heat_watts,
      run: @heat_run,
      first: 0s,
      period: 1h,
      deadline: @heat_run + 10m,
      can_pause: @can_heat_pause,
    },
  ]

  for index, chore in @chores {
    run = 1m * chore.run_minutes
    devices.push(Device {
      name: "chore{index}",
      priority: if chore.is_essential { :essential } else { :optional },
      surge: chore.steady * chore.surge_factor,
      steady: chore.steady,
      run,
      first: 1h * (chore.first_hour % chore.period_hours),
      period: 1h * chore.period_hours,
      deadline: run + 1h * chore.slack_hours,
      can_pause: chore.can_pause,
    })
  }

  Site {
    capacity_wh: @capacity_wh,
    reserve_wh: @capacity_wh / 5,
    charged_wh: @capacity_wh * 9 / 10,
    first_charge_wh: @capacity_wh * @first_percent / 100,
    inverter_watts: @inverter_watts,
    generator_watts: @generator_watts,
    lights_watts: @lights_watts,
    devices,
  }
}

// What the generator has left for chores.
fn Plan.room(self) -> Int { @generator_watts - @lights_watts - @heat_watts }

// Whether the device could run beside the lights and the heat trace, with the generator on and a
// battery that starts out charged. A tenth of the battery is left for the worker's margins.
fn Plan.can_run(self, device: Device) -> Bool {
  device.surge <= @inverter_watts + @room()
    and (device.steady - @room()) * device.run.seconds() <= @capacity_wh * 6 / 10 * 3600
}

fn Plan.runnable(self) -> List<Device> { @site().devices.filter(device => @can_run(device)) }

// Whether the battery starts above the reserve, and no chore ever has to wait for another to end.
fn Plan.is_roomy(self) -> Bool {
  total = @chores.sum(chore => chore.steady)
  @first_percent > 25
    and total <= @room()
    and @chores.all(
      chore => total + chore.steady * (chore.surge_factor - 1) <= @inverter_watts + @room()
    )
}

fn ask_and_catch_up(edit world: World) {
  world.end_day_of_requests()
  world.catch_up()
}

fn check_cabin(plan: Plan, weather: Weather, health: Health) {
  var world = World.new(plan.site(), weather, health)
  ask_and_catch_up(edit world)
  for device in plan.runnable() {
    expect world.runs_done(device.name) > 0 and not world.has_work(device.name)
  }

  if health is :sound and plan.is_roomy() {
    expect world.late_jobs() == [] and world.broken_cycles == 0
  }

  // Its shortest run is 15 minutes.
  expect world.longest_idle_run <= 15m
  world.check_fuel()
}

test "in any cabin, every job that can be done is done, and the generator is turned off" (
  seed: u64,
  weather: Weather,
  is_balky: Bool,
) {
  check_cabin(Plan.draw(seed), weather, if is_balky { :balky } else { :sound })
}

test "in a hundred fixed cabins, every job that can be done is done, and the generator stops" {
  set_time_limit(120s)
  seed = each(0..100)
  check_cabin(
    Plan.draw(u64(seed)),
    Weather.all[seed % 3],
    if seed % 2 == 0 { :balky } else { :sound },
  )
}

test "no cabin burns fuel for a job that its inverter and generator couldn't start" (seed: u64) {
  plan = Plan { ..Plan.draw(seed), first_percent: 50, lights_watts: 0, heat_watts: 0 }
  most_watts = plan.inverter_watts + plan.generator_watts
  chores = plan.chores.map(chore => Chore { ..chore, steady: most_watts / chore.surge_factor + 1 })

  var world = World.new(Plan { ..plan, chores }.site(), :dark, :sound)
  world.live(48h)
  expect world.generator_runs == 0
}

test "no cabin keeps trying to charge a frozen battery, and each catches up after the thaw" (
  seed: u64,
  is_balky: Bool,
) {
  set_time_limit(120s)
  plan = Plan.draw(seed)
  var world = World.new(plan.site(), :dark, if is_balky { :balky } else { :sound })
  world.freeze()
  world.end_day_of_requests()

  // It may take four hours to find out, and after that there's a shortest run every four hours.
  before = world.charging_time
  world.catch_up()
  expect world.charging_time - before <= 4h + 15m * 12
  expect world.runs_done("heat_trace") == 24
    and world.log.count(event => event is :not_charging) <= 1

  world.thaw()
  world.catch_up()
  for device in plan.runnable() { expect not world.has_work(device.name) }

  world.check_fuel()
}

// Returns an optional job that can't pause, and is asked for at once.
fn cycle(steady: Int, surge_factor: Int, run_minutes: Int, period_hours: Int) -> Chore {
  Chore {
    is_essential: false,
    steady,
    surge_factor,
    run_minutes,
    first_hour: 0,
    period_hours,
    slack_hours: 1,
    can_pause: false,
  }
}

// The short cycle is started on a reading that's about to fall to the reserve, and has to run
// again.
test "a small cabin that starts with an empty battery catches up" {
  plan = Plan {
    capacity_wh: 2000,
    first_percent: 0,
    inverter_watts: 800,
    generator_watts: 809,
    lights_watts: 0,
    heat_watts: 4,
    chores: [cycle(50, 1, 1, 1), cycle(1004, 1, 32, 1)],
  }

  check_cabin(plan, :sunny, each(:sound, :balky))
}

// It starts as soon as the generator has charged the battery enough, so it has nothing to spare.
test "a cycle that's more than the generator can carry isn't broken just before its end" {
  (steady, generator_watts) = (each(900, 1000, 1200), each(800, 810, 820, 830, 840))
  plan = Plan {
    capacity_wh: 4000,
    first_percent: 10,
    inverter_watts: 6000,
    generator_watts,
    lights_watts: 200,
    heat_watts: 0,
    chores: [cycle(steady, 4, 120, 24)],
  }

  var world = World.new(plan.site(), :dark, :sound)
  world.live(12h)
  expect world.runs_done("chore0") == 1 and world.broken_cycles == 0
}

test "a gauge that wrongly says that the tank is empty costs only optional work" (
  seed: u64,
  weather: Weather,
) {
  set_time_limit(120s)
  plan = Plan.draw(seed)
  var world = World.new(plan.site(), weather, :sound)
  world.live(1m * Int(seed % 1440))
  world.read_gauge(0)
  ask_and_catch_up(edit world)
  expect world.runs_done("heat_trace") == 24
  for device in plan.runnable().filter(device => device.priority is :essential) {
    expect not world.has_work(device.name)
  }

  if plan.is_roomy() { expect world.broken_cycles == 0 }
  expect world.longest_idle_run <= 15m
}

test "while fuel is low, no optional job that can pause starts the generator" (seed: u64) {
  set_time_limit(120s)
  drawn = Plan.draw(seed)
  chores = drawn.chores.map(chore => Chore { ..chore, is_essential: false, can_pause: true })
  plan = Plan { ..drawn, first_percent: 100, lights_watts: 0, heat_watts: 0, chores }
  var world = World.new(plan.site(), :dark, :sound)
  world.read_gauge(0)
  world.live(48h)
  expect world.generator_runs == 0
}

test "in any cabin, a hush costs freeze protection no run, and the other jobs catch up" (
  seed: u64,
  weather: Weather,
) {
  set_time_limit(120s)
  plan = Plan.draw(seed)
  var world = World.new(plan.site(), weather, :sound)
  world.live(1m * Int(seed % 1440))
  world.hush(1h * Int(1 + seed / 1440 % 24))
  ask_and_catch_up(edit world)
  expect world.runs_done("heat_trace") == 24 and not world.late_jobs().has("heat_trace")
  for device in plan.runnable() {
    expect world.runs_done(device.name) > 0 and not world.has_work(device.name)
  }

  if plan.is_roomy() { expect world.broken_cycles == 0 }
  world.check_fuel()
}

test "no cycle is lost to a hush's stop just before the sun is strong enough for it" {
  var world = World.new(Plan.draw(each(1272, 3886, 4585)).site(), :sunny, :sound)
  for _ in 0..2 {
    world.hush(24h)
    world.live(22h)
  }

  expect world.broken_cycles == 0
}

// The supply never fails here, so nothing could call for the heat trace to be paused.
test "in any cabin, a heat trace that can't pause is given and costs just what one that can does" (
  seed: u64,
  weather: Weather,
  is_hushed: Bool,
) {
  set_time_limit(120s)
  plan = Plan { ..Plan.draw(seed), heat_run: [20m, 3h, 168h][Int(seed % 3)] }
  logs = [false, true].map(can_heat_pause => {
    var world = World.new(Plan { ..plan, can_heat_pause }.site(), weather, :sound)
    if is_hushed { world.hush(12h) }
    world.live(24h)
    copy world.log
  })

  expect logs[0] == logs[1]
}

// Lives two days beside a freezer that runs throughout. The last chore only just fits without it.
fn check_long_run(seed: u64) {
  drawn = Plan.draw(seed)
  freezer = Chore {
    ..cycle(20 + Int(seed % 100), 1, 168 * 60, 24),
    is_essential: true,
    can_pause: true,
  }

  saw = Chore { ..cycle((drawn.inverter_watts + drawn.room()) / 4, 4, 10, 24), first_hour: 9 }
  plan = Plan { ..drawn, chores: [freezer] + drawn.chores + [saw] }
  var world = World.new(plan.site(), :dark, :sound)
  world.live(48h)

  // After its shortest run it may wait 15 minutes for a turn to end, as it does for seed 435.
  expect world.longest_spare_run <= 15m + 15m
}

test "in any cabin, a long job doesn't leave the generator running for nothing" (seed: u64) {
  set_time_limit(120s)
  check_long_run(seed)
}

test "in fifty fixed cabins, a long job doesn't leave the generator running for nothing" {
  set_time_limit(120s)
  check_long_run(u64(each(0..50)))
}
