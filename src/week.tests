// A week in the usual cabin.
import ./config { Priority }
import ./world { Device, Health, Site, Weather, World }

table Usual | priority: Priority | surge: Int | steady: Int | run: Duration | first: Duration
    | period: Duration | deadline: Duration | can_pause: Bool {
  heat_trace | :freeze_protection | 200  | 200  | 20m | 0s  | 1h  | 30m | true
  pump       | :essential         | 2100 | 700  | 5m  | 0s  | 3h  | 90m | true
  freezer    | :essential         | 900  | 120  | 15m | 0s  | 1h  | 55m | false
  washer     | :optional          | 1800 | 600  | 80m | 8h  | 24h | 20h | false
  saw        | :optional          | 4200 | 1400 | 30m | 11h | 24h | 20h | true
  compressor | :optional          | 3600 | 1000 | 40m | 16h | 24h | 20h | true
}

fn usual_site() -> Site {
  Site {
    capacity_wh: 10_000,
    reserve_wh: 2000,
    charged_wh: 9000,
    first_charge_wh: 7000,
    inverter_watts: 3000,
    generator_watts: 3000,
    lights_watts: 30,
    devices: Usual.all.map(usual => Device {
      name: usual.name,
      priority: usual.priority,
      surge: usual.surge,
      steady: usual.steady,
      run: usual.run,
      first: usual.first,
      period: usual.period,
      deadline: usual.deadline,
      can_pause: usual.can_pause,
    }),
  }
}

fn live_a_week(weather: Weather, health: Health) -> World {
  var world = World.new(usual_site(), weather, health)
  world.live(168h)
  world
}

// The saw can't start without the generator, and its requests don't overlap. So it takes a run for
// each of them, and no schedule could do with fewer.
test "in any weather, every job is on time, with no more generator runs than the saw alone needs" {
  world = live_a_week(each(Weather.all), each(:sound, :balky))
  expect world.late_jobs() == [] and world.broken_cycles == 0
  expect ["heat_trace", "pump", "freezer", "washer"].map(name => world.runs_done(name))
    == [168, 56, 168, 7]

  // The last day's tools aren't due until the week is over.
  expect world.runs_done("saw") >= 6 and world.runs_done("compressor") >= 6
  expect world.generator_runs == world.runs_done("saw")
}

test "a day without fuel never costs freeze protection a run" {
  world = live_a_week(each(Weather.all), :dry)
  expect world.runs_done("heat_trace") == 168 and not world.late_jobs().has("heat_trace")
  expect world.broken_cycles == 0
}

test "the log accounts for all of the generator's time and fuel" {
  live_a_week(:dark, each(Health.all)).check_fuel()
}

test "with no sun and 20 litres, a reserve of 12 keeps the cabin going for twelve days" {
  var world = World.new(Site { ..usual_site(), reserve_ml: 12_000 }, :dark, :sound)
  world.fill_tank(20_000)
  world.live(24h * 12)
  expect ["heat_trace", "pump", "freezer"].map(name => world.runs_done(name)) == [288, 96, 288]
  expect world.runs_done("washer") > 0 and world.runs_done("saw") > 0
  expect world.late_jobs() == [] and world.broken_cycles == 0
  expect world.log.count(event => event is :low_fuel(_)) == 1
}

// Returns the world, and how long the generator ran between ten at night and seven in the morning.
fn live_seven_nights(weather: Weather, is_hushed: Bool) -> (World, Duration) {
  var world = World.new(usual_site(), weather, :sound), night_time = 0s
  world.live(7h)
  for _ in 0..7 {
    world.live(15h)
    if is_hushed { world.hush(9h) }
    before = world.generator_time
    world.live(9h)
    night_time += world.generator_time - before
  }

  (world, night_time)
}

test "a hush at ten each night keeps the generator quiet, and costs no essential work" {
  weather = each(Weather.all)
  (world, night_time) = live_seven_nights(weather, is_hushed: true)
  expect night_time == 0s
  expect ["heat_trace", "pump", "freezer"].map(name => world.runs_done(name)) == [175, 59, 175]
  expect world.broken_cycles == 0
  world.check_fuel()
}

test "without a hush, the generator runs in the night" {
  expect live_seven_nights(:sunny, is_hushed: false).1 > 1h
}
