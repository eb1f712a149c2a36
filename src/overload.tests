// A cabin with honest devices, and a kettle that asks nobody. The inverter mustn't be overloaded by
// watts that the worker has been shown, and that are still being drawn.
import ./cabin { Cabin }
import ./config { Config, Engine }
import ./events { HushLength }
import ./messages { GeneratorReport, Message, Named, Order, Request, Running }
import ./supply { Reading }

const generator_watts = 1500

table Device | surge: Int | steady: Int {
  heat_trace | 600        | 200
  freezer    | 1200       | 120
  washer     | 1800       | 300
  pump       | 2100       | 700
}

table Kettle | watts: Int {
  off        | 0
  low        | 1000
  high       | 1900
}

table Battery | watts: Int {
  warm        | 3000
  cold        | 1500
}

table Gap | time: Duration {
  moment  | 2s
  surge   | 5s
  answer  | 10s
  minute  | 1m
}

// What a device says that it draws, against the steady watts that it asked for.
table Figure | extra_watts: Int {
  less       | -100
  same       | 0
  more       | 500
  much_more  | 1400
}

// A meter may catch a motor that's starting or stopping at its peak, or drawing nothing.
type Step =
  | ask(Device)
  | running(Device, Figure)
  | switch_off(Device)
  | obey_stop(Device)
  | kettle(Kettle)
  | meter(is_at_peak: Bool)
  | battery(Battery)
  | start_generator
  | hush(Gap)
  | wait(Gap)

// A device that may be drawing power.
data Machine {
  watts: Int,  // what it goes on drawing
  peak_watts: Int,
  running_since: Duration? = none,
  stopped_at: Duration? = none,  // when it was first told to stop
}

type KettleCabin {
  worker: Cabin,
  now: Duration = 10s,
  machines: Map<Device, Machine> = Map(),
  // What each has been seen to draw in its present job. It draws that again when it's restarted.
  job_watts: Map<Device, Int> = Map(),
  reported_at: Map<Device, Duration> = Map(),  // when each first said what it draws in that job
  kettle_watts: Int = 0,
  shown_watts: Int = 0,  // the kettle's watts that a reading has shown, and that are still on
  battery: Battery = :warm,
  read_at: Duration = 0s,
  is_generating: Bool = false,
}

fn KettleCabin.new() -> KettleCabin {
  config = Config {
    appliances: Map.of(
      Device.all,
      device => (
        "{device.name}",
        if device is :heat_trace { :freeze_protection } else { :essential },
      ),
    ),
    reserve_wh: 2000,
    charged_wh: 9000,
    generator: Engine { watts: generator_watts, fuel_ml_per_hour: 1200, min_run: 5s },
  }

  // They all answer their opening stops.
  var cabin = KettleCabin { worker: Cabin.new(config) }
  for device in Device.all { cabin.send(:off(Named { appliance: device.name })) }
  cabin
}

fn KettleCabin.known_watts(self) -> Int {
  @shown_watts + @machines.values().sum(machine => machine.watts)
}

// An old reading is no supply.
fn KettleCabin.battery_watts(self) -> Int {
  if @now - @read_at < 1m { @battery.watts } else { 0 }
}

fn KettleCabin.send(edit self, message: Message?) {
  if @now - @read_at >= 30m { @shown_watts = 0 }  // The allowance has lapsed.
  outcome = @worker.step(message, @now)
  for event in outcome.log {
    // After ten minutes the worker may take a figure for a wild one, and here it's right.
    :figure_lapsed(entry) = event else continue
    device = device_named(entry.appliance)
    expect @now - @reported_at[device] >= 10m
    _ = @job_watts.swap_remove(device)
  }

  for order in outcome.orders { @obey(order) }
}

fn KettleCabin.obey(edit self, order: Order) {
  match order {
    :start(start) => {
      device = device_named(start.appliance)
      supply = @battery_watts() + if @is_generating { generator_watts } else { 0 }
      watts = @job_watts.get(device) else device.steady
      peak_watts = max(device.surge, watts)
      expect @known_watts() + peak_watts <= supply
      @machines[device] = Machine { watts, peak_watts }
    }
    :stop(stop) => {
      edit machine = @machines[device_named(stop.appliance)]
      machine.stopped_at = machine.stopped_at else @now
    }
    :start_generator => {}
    :stop_generator => {
      if @is_generating { expect @known_watts() <= @battery_watts() }
      @is_generating = false
      @send(:generator(GeneratorReport { state: :off }))
    }
  }
}

fn device_named(name: Str) -> Device { Device.from_name(name) else panic("it's in the config") }

fn Machine.is_changing(self, now: Duration) -> Bool {
  if @stopped_at is some(at) {
    // One that first says that it's running within its time to answer still has its whole surge.
    return now - at < 10s
      or (@running_since is some(first) and first - at < 10s and now - first < 5s)
  }

  not (@running_since is some(since) and now - since >= 5s)
}

fn KettleCabin.read_meter(edit self, is_at_peak: Bool) {
  var load_watts = @kettle_watts, is_kettle_hidden = false
  for _, machine in @machines {
    if not machine.is_changing(@now) {
      load_watts += machine.watts
    } else if is_at_peak {
      load_watts += machine.peak_watts
    } else {
      is_kettle_hidden = true
    }
  }

  if not is_kettle_hidden { @shown_watts = @kettle_watts }
  @read_at = @now
  @send(:battery(Reading { charge_wh: 9500, max_watts: @battery.watts, load_watts }))
}

fn KettleCabin.ask(edit self, device: Device) {
  @send(:request(Request {
    appliance: device.name,
    surge_watts: device.surge,
    steady_watts: device.steady,
    run: 5m,
    deadline: 30m,
    can_pause: device is not :washer,
  }))
}

fn KettleCabin.play(edit self, step: Step) {
  match step {
    :ask(device) => @ask(device)
    :running(device, figure) => {
      if not @machines.has(device) { return }
      edit machine = @machines[device]
      machine.running_since = machine.running_since else @now
      watts = device.steady + figure.extra_watts
      machine.watts = max(machine.watts, watts)
      machine.peak_watts = max(machine.peak_watts, watts)
      if not @job_watts.has(device) { @reported_at[device] = @now }
      @job_watts[device] = machine.watts
      @send(:running(Running { appliance: device.name, watts }))
    }
    :switch_off(device) => {
      _ = @machines.swap_remove(device)
      _ = @job_watts.swap_remove(device)
      @send(:done(Named { appliance: device.name }))
    }
    :obey_stop(device) => {
      if @machines.get(device)?.stopped_at is none { return }
      _ = @machines.swap_remove(device)
      @send(:off(Named { appliance: device.name }))
      @ask(device)
    }
    :kettle(kettle) => {
      (@kettle_watts, @shown_watts) = (kettle.watts, min(@shown_watts, kettle.watts))
    }
    :meter(is_at_peak) => @read_meter(is_at_peak)
    :battery(battery) => {
      @battery = battery
      @read_meter(false)
    }
    :start_generator => {
      @is_generating = true
      @send(:generator(GeneratorReport { state: :running }))
    }
    :hush(gap) => @send(:hush(HushLength { seconds: gap.time.seconds() }))
    :wait(gap) => {
      @now += gap.time
      if @is_generating { @play(:start_generator) } else { @send(none) }
    }
  }
}

fn check_steps(kettle: Kettle, figure: Figure, steps: List<Step>) {
  var cabin = KettleCabin.new()
  for step in [Step.kettle(kettle), :meter(false)] + steps { cabin.play(step) }

  // Whatever state that has led to, a start or the generator's stop has to be safe.
  for device in Device.all {
    cabin.play(:ask(device))
    cabin.play(:running(device, figure))
    cabin.play(:wait(:surge))
  }

  // So does a second try, by those that were stopped.
  for device in Device.all { cabin.play(:obey_stop(device)) }
  for step in [Step.wait(:minute), :meter(false)] { cabin.play(step) }
}

test "watts that were shown never overload the inverter" (
  kettle: Kettle,
  figure: Figure,
  steps: List<Step>,
) {
  check_steps(kettle, figure, steps)
}

test "a surge that outlasts the time to answer a stop hides the kettle only until it's over" {
  late_start: List<Step> = [
    :ask(:heat_trace),
    :kettle(:low),
    :wait(:minute),
    :wait(:moment),
    :wait(:surge),
    :running(:heat_trace, :same),
    :wait(:moment),
    :wait(:moment),
    :meter(false),
  ]

  check_steps(:off, :same, late_start)
  check_steps(:off, :same, late_start + [:wait(:moment), :meter(false)])
}

test "a figure that has lapsed no longer counts" {
  wild: List<Step> = [
    :ask(:heat_trace),
    :running(:heat_trace, :much_more),
    :battery(:cold),
    :wait(:minute),
    :obey_stop(:heat_trace),
  ]
  check_steps(:off, :same, wild + List.filled(10, Step.wait(:minute)) + [:start_generator])
}

test "an allowance that has lapsed no longer counts" {
  check_steps(:high, :same, [Step.start_generator] + List.filled(30, Step.wait(:minute)))
}
