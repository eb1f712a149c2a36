// What the worker and the devices say to each other, as a line of JSON for each message.
import json { Json }
import time
import ./events { HushLength, Level, Postponed }
import ./generator
import ./supply { Reading }
import ./units { Millilitres, Period, Watts }

pub type Message =
  | battery(Reading)
  | forecast(Sunshine)
  | request(Request)
  | running(Running)
  | off(Named)
  | done(Named)
  | failed(Named)
  | generator(GeneratorReport)
  | tank(Level)
  | hush(HushLength)
  | status

pub Message is Json { tag = :member("type") }

pub data Sunshine { hourly_watts: List<Watts> }

pub data Request {
  appliance: Text,
  surge_watts: Watts,
  steady_watts: Watts,
  run: Period,
  deadline: TimeLeft,  // how soon it should have finished
  can_pause: Bool,
}
  where steady_watts <= surge_watts,
    "surge_watts is the whole draw, so it can't be below steady_watts"

pub Request is Json {
  run as "run_seconds"
  deadline as "deadline_seconds"
}

pub type TimeLeft = time.Seconds where 0s <= it <= 8760h, "must be from 0 seconds to a year"

pub data Running { appliance: Text, watts: Watts }
pub data GeneratorReport { state: generator.Report }
pub data Named { appliance: Text }

pub type Order = start(Start) | stop(Named) | start_generator | stop_generator

pub Order is Json { tag = :member("type") }

pub data Start { appliance: Text, run_seconds: Int }

// A line for the owner, which no device has to obey.
pub type Notice = low_fuel(Level) | status(Status)

pub Notice is Json { tag = :member("type") }

pub data Status { fuel_ml: Millilitres?, turns: List<Text>, waiting: List<Postponed> }

pub Status is Json { writes_null = true }

test "a request has to state all of its needs, and they have to make sense" {
  line = `{"type":"request","appliance":"pump","surge_watts":2000,"steady_watts":700,`
    + `"run_seconds":300,"deadline_seconds":900,"can_pause":true}`
  expect json.decode<Message>(line) is :request(Request { run: 5m, deadline: 15m, .. })
  (from, to) =
    each((`,"can_pause":true`, ""), ("2000", "699"), ("700", "-1"), ("300", "0"), ("900", "1e30"))
  expect json.decode<Message>(line.replace(from, to)) fails json.Error { .. }
}
