import ./config { Engine }

const heat_trace = 0
const pump = 1
const washer = 2
const saw = 3

type Bench { board: Switchboard, log: List<Event> = [], now: Duration = 0s }

fn bench_with(battery_watts: Watts) -> Bench {
  config = Config {
    appliances: Map.of_pairs([
      ("heat_trace", :freeze_protection),
      ("pump", :essential),
      ("washer", :optional),
      ("saw", :optional),
    ]),
    reserve_wh: 0,
    charged_wh: 8000,
    generator: Engine { watts: 3000, fuel_ml_per_hour: 1000 },
  }

  var bench = Bench { board: Switchboard.new(config) }
  bench.set_supply(battery_watts)
  bench
}

fn Bench.set_supply(edit self, battery_watts: Watts, spare_wh: Int? = 1000) {
  @board.set_supply(Supply { battery_watts, spare_wh }, @now, edit @log)
}

// Asks for a turn with a surge of 500 W above the steady draw.
fn Bench.ask(edit self, index: Size, steady_watts: Watts, can_pause: Bool = true) -> Delay? {
  surge_watts = steady_watts + 500
  @board.request(index, Job { surge_watts, steady_watts, remaining: 1h, deadline: 2h, can_pause })
  @board.grant(index, @now, edit @log)
}

fn Bench.run(edit self, index: Size, steady_watts: Watts, can_pause: Bool = true) {
  expect @ask(index, steady_watts, can_pause) is none
  @board.hear(index, :running(steady_watts), @now, edit @log)
  @wait(5s)
}

fn Bench.wait(edit self, time: Duration) {
  @now += time
  @board.pass_time(Timing {}, @now, edit @log)
}

fn Bench.turns(self) -> Text {
  @board.appliances.filter(unit => unit.has_turn()).map(unit => unit.name).join(" ")
}

test "a surge has to fit beside what's running, and beside the lights" {
  var bench = bench_with(2000)
  bench.run(pump, 700)
  bench.board.read_meter(800, Timing {}, bench.now, edit bench.log)
  expect bench.ask(saw, 701) == :no_room
  expect bench.ask(saw, 700) is none
}

test "motors start one at a time, however much power there is" {
  var bench = bench_with(9000)
  expect bench.ask(pump, 700) is none
  expect bench.ask(saw, 700) == :staggered
}

test "a paused appliance's watts aren't handed on until it's off" {
  var bench = bench_with(2000)
  bench.run(saw, 1200)
  bench.board.pause(saw, :making_room, bench.now, edit bench.log)
  expect bench.ask(pump, 700) == :no_room
  bench.board.hear(saw, :off, bench.now, edit bench.log)
  expect bench.ask(pump, 700) is none
}

test "only freeze protection runs on the reserve" {
  var bench = bench_with(9000)
  bench.run(heat_trace, 200)
  bench.run(washer, 500, can_pause: false)
  bench.set_supply(9000, spare_wh: -1)
  expect bench.turns() == "heat_trace" and bench.ask(pump, 700) == :reserve
}

test "as the supply falls, the least important work goes first, and an unbreakable cycle last" {
  var bench = bench_with(9000)
  bench.run(washer, 500, can_pause: false)
  bench.run(saw, 300)
  bench.run(pump, 300)
  bench.run(heat_trace, 200)
  bench.board.pause(washer, :making_room, bench.now, edit bench.log)
  for (watts, turns) in [
    (1300, "heat_trace pump washer saw"),
    (1299, "heat_trace pump washer"),
    (999, "heat_trace washer"),
    (500, "washer"),
    (499, ""),
  ] {
    bench.set_supply(watts)
    expect bench.turns() == turns
  }
}

test "a small job isn't shed for one that can't go on anyway" {
  var bench = bench_with(9000)
  bench.run(washer, 500, can_pause: false)
  bench.run(pump, 2000, can_pause: false)
  bench.set_supply(1000)
  expect bench.turns() == "washer"
}

test "an appliance that won't stop displaces only work that can pause" {
  var bench = bench_with(2000)
  bench.run(washer, 500, can_pause: false)
  bench.run(pump, 700)
  bench.board.hear(saw, :running(1800), bench.now, edit bench.log)
  bench.wait(10s)
  bench.set_supply(2000)
  expect bench.turns() == "washer"
}

test "a small cycle isn't broken if a big one has to go anyway" {
  var bench = bench_with(9000)
  bench.run(washer, 300, can_pause: false)
  bench.run(heat_trace, 1500, can_pause: false)
  bench.run(pump, 1500, can_pause: false)
  bench.set_supply(2000)
  expect bench.turns() == "heat_trace washer"
}

test "a small job isn't paused if a big one has to go anyway" {
  var bench = bench_with(9000)
  bench.run(saw, 300)
  bench.run(heat_trace, 1500)
  bench.run(pump, 1500)
  bench.set_supply(2000)
  expect bench.turns() == "heat_trace saw"
}

type Hundreds = Int where 1 <= it <= 15
type Load = cycle(Hundreds) | can_pause(Hundreds) | stuck(Hundreds)

fn bench_running(loads: [Load; 4], is_reversed: Bool) -> Bench {
  var bench = bench_with(9000)
  for at in 0..4 {
    index = if is_reversed { 3 - at } else { at }
    match loads[index] {
      :cycle(size) => bench.run(index, size * 100, can_pause: false)
      :can_pause(size) => bench.run(index, size * 100)
      :stuck(size) => {
        bench.board.hear(index, :running(size * 100), bench.now, edit bench.log)
        bench.wait(5s)
      }
    }
  }

  bench.wait(10s)
  bench
}

fn check_fall(loads: [Load; 4], is_reversed: Bool, supply: Watts) {
  var bench = bench_running(loads, is_reversed)
  before = copy bench.board.appliances
  bench.set_supply(supply)
  for index, unit in before {
    if not unit.has_turn() or bench.board.appliances[index].has_turn() { continue }

    var watts = unit.draw()
    for other, load in loads {
      goes_on = bench.board.appliances[other].has_turn()
      is_lesser = unit.priority.outranks(before[other].priority)
      comes_before = match load {
        :cycle(_) => goes_on and not (unit.is_unbreakable() and is_lesser)
        :stuck(_) => not unit.is_unbreakable()
        :can_pause(_) => goes_on and not unit.is_unbreakable() and not is_lesser
      }

      if comes_before { watts += before[other].draw() }
    }

    expect watts > supply
  }
}

test "a turn ends only if it can't fit beside the work that goes on and comes before it" (
  loads: [Load; 4],
  is_reversed: Bool,
) {
  for supply in 0..=6000 by 100 { check_fall(loads, is_reversed, supply) }
}

fn check_rise(loads: [Load; 4], is_reversed: Bool, index: Size, watts: Watts, kettle_watts: Watts) {
  var bench = bench_running(loads, is_reversed)
  supply = bench.board.draw() + 200
  bench.set_supply(supply)
  bench.board.read_meter(bench.board.draw() + kettle_watts, Timing {}, bench.now, edit bench.log)

  // If the cycle fits, the rest ends as it would if the supply had fallen by as much.
  var firm_watts = watts, model = copy bench
  for other, load in loads {
    if other != index and load is :cycle(size) | :stuck(size) { firm_watts += size * 100 }
  }

  if firm_watts <= supply {
    model.set_supply(supply - (watts - bench.board.appliances[index].draw()))
  } else {
    model.board.hear(index, :done, model.now, edit model.log)
  }

  bench.board.hear(index, :running(watts), bench.now, edit bench.log)
  expect bench.turns() == model.turns()
}

test "a cycle that draws more displaces work that can pause, and never another cycle" (
  loads: [Load; 4],
  is_reversed: Bool,
  has_kettle: Bool,
) {
  for index, load in loads {
    :cycle(size) = load else continue
    for watts in size * 100..=6000 by 100 {
      check_rise(loads, is_reversed, index, watts, if has_kettle { 1400 } else { 0 })
    }
  }
}
