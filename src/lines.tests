// The lines that the worker reads and writes, for src/main.tests. They're spelled out here, and not
// made by the worker's own encoder, so that a change to the format fails a test.
import ./events { Delay }

// Returns a JSON object with these members, which are written with single quotes.
fn object(members: Str) -> Text { "\{{members}}".replace("'", `"`) }

// ---- What the devices and the owner say ----

pub fn meter(load_watts: Int, charge_wh: Int = 6000, max_watts: Int = 3000) -> Text {
  object(
    "'type':'battery','charge_wh':{charge_wh},'max_watts':{max_watts},'load_watts':{load_watts}"
  )
}

pub fn forecast(hourly_watts: [Int]) -> Text {
  object("'type':'forecast','hourly_watts':{hourly_watts}")
}

// A message that only lets time pass.
pub const no_sun: Text = forecast([])

pub fn asks(
  name: Str,
  surge_watts: Int,
  steady_watts: Int,
  run: Duration,
  can_pause: Bool,
  deadline: Duration = 2h,
) -> Text {
  object(
    "'type':'request','appliance':'{name}','surge_watts':{surge_watts},"
      + "'steady_watts':{steady_watts},'run_seconds':{run.float_seconds()},"
      + "'deadline_seconds':{deadline.float_seconds()},'can_pause':{can_pause}"
  )
}

pub fn running(name: Str, watts: Int) -> Text {
  object("'type':'running','appliance':'{name}','watts':{watts}")
}

pub fn off(name: Str) -> Text { object("'type':'off','appliance':'{name}'") }

pub fn done(name: Str) -> Text { object("'type':'done','appliance':'{name}'") }

pub fn failed(name: Str) -> Text { object("'type':'failed','appliance':'{name}'") }

pub fn tank(ml: Int) -> Text { object("'type':'tank','ml':{ml}") }

pub fn hush(seconds: Int) -> Text { object("'type':'hush','seconds':{seconds}") }

pub const generator_running = `{"type":"generator","state":"running"}`
pub const generator_off = `{"type":"generator","state":"off"}`
pub const generator_failed = `{"type":"generator","state":"failed"}`
pub const status = `{"type":"status"}`

// ---- What the worker answers ----

pub fn start(name: Str, run_seconds: Int) -> Text {
  object("'type':'start','appliance':'{name}','run_seconds':{run_seconds}")
}

pub fn stop(name: Str) -> Text { object("'type':'stop','appliance':'{name}'") }

pub const start_generator = `{"type":"start_generator"}`
pub const stop_generator = `{"type":"stop_generator"}`

pub fn alarm(ml: Int) -> Text { object("'type':'low_fuel','ml':{ml}") }

pub fn status_of(turns: [Str] = [], waiting: [(Str, Delay)] = [], fuel_ml: Int? = none) -> Text {
  level = fuel_ml.map(ml => "{ml}") else "null"
  names = turns.map(name => "'{name}'").join(",")
  jobs = waiting.map(((name, reason)) => object("'appliance':'{name}','reason':'{reason}'"))
  object("'type':'status','fuel_ml':{level},'turns':[{names}],'waiting':[{jobs.join(",")}]")
}
