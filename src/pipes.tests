// A cabin with a sound generator, and a heat trace that wants 300 W for 20 minutes of each hour.
// Whatever the worker has been told, the pipes mustn't be left to freeze.
import ./cabin { Cabin }
import ./config { Config, Engine }
import ./messages { GeneratorReport, Message, Named, Order, Request, Running }
import ./supply { Reading }
import ./units { Watts }

const time_step = 10s

type HeatedCabin {
  worker: Cabin,
  now: Duration = 0s,
  reading: Reading?,
  is_generating: Bool = false,
  is_heating: Bool = false,
  heat_left: Duration = 0s,
  runs_done: Int = 0,
  generator_time: Duration = 0s,
  mail: Deque<Message> = Deque(),
}

fn HeatedCabin.new(max_watts: Watts) -> HeatedCabin {
  config = Config {
    appliances: Map.of_pairs([("heat_trace", :freeze_protection), ("saw", :optional)]),
    reserve_wh: 2000,
    charged_wh: 9000,
    generator: Engine { watts: 3000, fuel_ml_per_hour: 1200 },
  }

  HeatedCabin {
    worker: Cabin.new(config),
    reading: Reading { charge_wh: 9500, max_watts, load_watts: 0 },
  }
}

fn HeatedCabin.live(edit self, time: Duration) {
  end = @now + time
  while @now < end {
    if @now % 1h == 0s { @heat_left = 20m }
    if @is_generating { @generator_time += time_step }
    @now += time_step
    @report()
    loop {
      for order in @worker.step(@mail.pop_front(), @now).orders { @obey(order) }
      if @mail.is_empty() { break }
    }
  }
}

fn HeatedCabin.report(edit self) {
  if @reading is some(reading) { @mail.push_back(:battery(reading)) }
  if @is_generating {
    @mail.push_back(:generator(GeneratorReport { state: :running }))
  }

  if @is_heating {
    @heat_left -= time_step
    if @heat_left == 0s {
      (@is_heating, @runs_done) = (false, @runs_done + 1)
      @mail.push_back(:done(Named { appliance: "heat_trace" }))
    }
  } else if @heat_left > 0s {
    @mail.push_back(:request(Request {
      appliance: "heat_trace",
      surge_watts: 300,
      steady_watts: 300,
      run: @heat_left,
      deadline: 30m,
      can_pause: true,
    }))
  }
}

fn HeatedCabin.obey(edit self, order: Order) {
  match order {
    :start(start) => {
      @is_heating = true
      @mail.push_back(:running(Running { appliance: start.appliance, watts: 300 }))
    }
    :stop(stop) => {
      if stop.appliance == "heat_trace" { @is_heating = false }
      @mail.push_back(:off(stop))
    }
    :start_generator => @is_generating = true
    :stop_generator => {
      @is_generating = false
      @mail.push_back(:generator(GeneratorReport { state: :off }))
    }
  }
}

type Minute = Int where 1 <= it <= 60
type BatteryWatts = Int where 0 <= it <= 6000

test "one wild report, of any size and at any time, costs the heat trace no run" (
  max_watts: BatteryWatts,
  minute: Minute,
  watts: Watts,
  is_from_saw: Bool,
) {
  var cabin = HeatedCabin.new(max_watts)
  cabin.live(1m * minute)
  appliance = if is_from_saw { "saw" } else { "heat_trace" }
  cabin.mail.push_back(:running(Running { appliance, watts }))
  cabin.live(3h - cabin.now)
  expect cabin.runs_done == 3
}

type Load = Int where 0 <= it <= 7000

test "whatever a dead meter last said, the generator goes on to run for the heat trace alone" (
  max_watts: BatteryWatts,
  minute: Minute,
  load_watts: Load,
  wild_watts: Watts?,
) {
  var cabin = HeatedCabin.new(max_watts)
  cabin.live(1m * minute)
  cabin.mail.push_back(:battery(Reading { charge_wh: 9500, max_watts, load_watts }))
  if wild_watts is some(watts) {
    cabin.mail.push_back(:running(Running { appliance: "heat_trace", watts }))
  }

  cabin.reading = none
  cabin.live(2h - cabin.now)
  (cabin.runs_done, cabin.generator_time) = (0, 0s)
  cabin.live(6h)

  // The heat trace waits a step for the generator's first report.
  expect cabin.runs_done == 6 and cabin.generator_time == (20m + time_step) * 6
}
