// The fuel level, and what's kept from optional work. The fuel reserve is 4000 ml.
import ../cabin { Bench, new_bench, ready_bench, usual }
import ../config { Config, Engine }
import ../generator
import ../messages { GeneratorReport, Named }
import ../supply { Reading }

// The saw is running when the level comes. Halfway is 2500 Wh, which is little above the reserve.
fn small_bench(ml: Int) -> Bench {
  var bench = new_bench(Config { ..usual, charged_wh: 3000 })
  _ = bench.wait(10s)
  expect bench.ask("saw", 1400, 2h) + bench.run("saw") + bench.tank(ml) == "start saw"
  bench
}

type Millis = Int where 0 <= it <= 200_000

// ---- The level and its alarm ----

test "the level falls by what's burned after the tank message, and not below 0" {
  var bench = ready_bench()
  _ = bench.charge(3000) + bench.engine(:running) + bench.wait(7m)
  expect bench.status().fuel_ml is none
  _ = bench.tank(500) + bench.wait(6m)
  expect bench.status().fuel_ml == 380
  _ = bench.engine(:failed) + bench.wait(1h)
  expect bench.status().fuel_ml == 380
  _ = bench.engine(:running) + bench.wait(20m)
  expect bench.status().fuel_ml == 0
  _ = bench.tank(100) + bench.wait(3s)
  expect bench.status().fuel_ml == 99
}

test "the level falls by just what the fuel lines add up to" (
  steps: List<(generator.Report?, Millis)>,
) {
  var bench = ready_bench()
  _ = bench.tank(1_000_000_000)
  for (report, millis) in steps {
    bench.now += 1ms * millis
    bench.step(report.map(state => :generator(GeneratorReport { state })))
  }

  level_ml = bench.status().fuel_ml
  log = bench.log + bench.cabin.shut_down(bench.now).log
  expect level_ml
    == 1_000_000_000 - log.sum(event => if event is :fuel(fuel) { fuel.ml } else { 0 })
}

test "burning down to the fuel reserve brings one alarm" {
  var bench = ready_bench()
  _ = bench.charge(3000) + bench.tank(4100) + bench.engine(:running) + bench.wait(299s)
  expect bench.alarms() == []
  _ = bench.wait(1s)
  expect bench.alarms() == [4000]
  _ = bench.wait(1h)
  expect bench.alarms() == [4000]
}

test "the alarm comes again only after there was spare fuel for a shortest run" {
  var bench = ready_bench()
  for ml in [4001, 4000, 4299, 3900, 0, 4300, 4001, 3950, 3950] { _ = bench.tank(ml) }
  expect bench.alarms() == [4000, 3950]
}

test "a generator that burns nothing doesn't make the alarm nag" {
  var bench =
    new_bench(Config { ..usual, generator: Engine { ..usual.generator, fuel_ml_per_hour: 0 } })
  for ml in [4000, 4000, 4001, 3999] { _ = bench.tank(ml) + bench.wait(1m) }
  expect bench.alarms() == [4000, 3999]
}

// ---- What no level holds back ----

test "essential work, freeze protection and the reserve get the generator at a level of 0" {
  var bench = ready_bench()
  _ = bench.tank(0)
  if each(none, "pump", "heat_trace") is some(name) {
    expect bench.ask(name, 2000, 1h) == "start generator"
    expect bench.engine(:running) == "start {name}"
  } else {
    expect bench.charge(2000) == "start generator"
  }
}

test "an empty tank leaves the generator on for a cycle that needs it" {
  (watts, charge_wh) = each((2000, 9000), (1000, 5500))
  var bench = ready_bench()
  bench.reading = Reading { charge_wh, max_watts: 1500, load_watts: 0 }
  _ = bench.engine(:running) + bench.wait(5s)
  expect bench.ask("washer", watts, 1h, can_pause: false) + bench.run("washer") == "start washer"
  expect bench.tank(0) + bench.wait(25m) == "" and bench.done("washer") == "stop generator"
}

test "while fuel is low, a run goes past halfway for an essential job that needs the charge" {
  var bench = ready_bench()
  bench.reading = Reading { charge_wh: 5000, max_watts: 6000, load_watts: 0 }
  _ = bench.tank(0) + bench.wait(5s) + bench.engine(:running)
  expect bench.ask("pump", 4000, 4h) + bench.wait(1h) == ""
  bench.reading = Reading { charge_wh: 6200, max_watts: 6000, load_watts: 0 }
  expect bench.wait(5s) == "start pump"
}

// ---- Jobs that are short of fuel ----

test "an optional job gets the generator only if the spare fuel would last" {
  (run, can_pause, enough_ml) =
    each((1h, true, 4300), (5m, false, 4300), (1h, false, 5200), (3601s, false, 5201))
  var bench = ready_bench()
  expect bench.tank(enough_ml - 1) + bench.ask("saw", 2000, run, can_pause: can_pause) == ""
  expect bench.wait(3h) == "" and bench.delays("saw") == [:low_fuel]
  expect bench.tank(enough_ml) == "start generator" and bench.engine(:running) == "start saw"
}

test "a job that's short of fuel doesn't count toward a batch" {
  var bench = ready_bench()
  _ = bench.tank(4300) + bench.charge(7000)
  expect bench.ask("washer", 600, 1h, deadline: 24h, can_pause: false) == ""
  expect bench.ask("saw", 1400, 1h, deadline: 24h) == ""
  expect bench.waiting() == "saw gathering, washer gathering"
  expect bench.tank(5200) == "start generator" and bench.needs() == [:work_piled_up]
}

test "a job that's short of fuel neither joins a run nor prolongs it" {
  var bench = ready_bench()
  _ = bench.tank(4299) + bench.charge(9000) + bench.engine(:running)
  expect bench.ask("saw", 500, 5m) == "" and bench.next_orders(1h) == "stop generator"
  bench.is_generating = false
  expect bench.now == 15s + 15m and bench.wait(5s) == "" and bench.waiting() == "saw low_fuel"
  expect bench.engine(:off) == "start saw"
}

test "a job that's short of fuel doesn't keep the generator on for a retry" {
  var bench = ready_bench()
  _ = bench.tank(12_000) + bench.engine(:running)
  expect bench.ask("saw", 2000, 1h) == "start saw" and bench.run("saw") == ""
  expect bench.wait(20m) + bench.send(:failed(Named { appliance: "saw" })) == ""
  expect bench.charge(9000) == ""
  expect bench.tank(4299) == "stop generator"
}

test "a job that's short of fuel has to leave the battery halfway, after longer turns too" {
  var bench = ready_bench()
  _ = bench.tank(4100) + bench.charge(5399)
  expect bench.ask("heat_trace", 300, 1h) == "start heat_trace"
  expect bench.ask("saw", 1200, 5m) + bench.run("heat_trace") == ""
  expect bench.waiting() == "saw low_fuel" and bench.charge(5400) == "start saw"
}

test "a job that's short of fuel and doesn't fit holds up nothing, and starts when it does fit" {
  var bench = ready_bench()
  _ = bench.tank(0) + bench.charge(8000)
  expect bench.ask("pump", 1100, 5m) + bench.run("pump") == "start pump"
  expect bench.ask("saw", 1000, 5m) == "" and bench.waiting() == "saw low_fuel"
  expect bench.ask("washer", 100, 5m, deadline: 9h) + bench.run("washer") == "start washer"
  expect bench.done("pump") == "start saw"
}

test "a job that's short of fuel doesn't hold the line while another appliance stops" {
  var bench = ready_bench()
  _ = bench.tank(0) + bench.running("freezer", 1500) + bench.wait(5s)
  expect bench.ask("saw", 1000, 5m) == "" and bench.waiting() == "saw no_room"
  expect bench.ask("washer", 100, 5m, deadline: 9h) == "start washer"
}

test "a job that's short of fuel doesn't bring the pump's generator run forward" {
  (ml, orders) = each((4299, ""), (4300, "start generator"))
  var bench = ready_bench()
  _ = bench.tank(ml) + bench.ask("pump", 1600, 5m, deadline: 2h)
  expect bench.ask("saw", 500, 3h, deadline: 4h) + bench.next_orders(55m) == orders
}

test "heavy jobs that are short of fuel still leave time for each other" {
  var bench = ready_bench()
  _ = bench.tank(0) + bench.charge(7500)
  _ = bench.ask("washer", 900, 1h, deadline: 5h) + bench.ask("saw", 1090, 1h, deadline: 301m)
  expect bench.wait(178m) == "" and bench.next_orders(2m) == "start washer"
}

test "low_fuel is the reason even at the reserve, but not for a job that's too big" {
  var bench = ready_bench()
  _ = bench.tank(0) + bench.charge(each(2000, 2100, 4000))
  _ = bench.ask("saw", 3001, 5m) + bench.ask("washer", 600, 1h, deadline: 24h)
  expect bench.waiting() == "saw too_big, washer low_fuel"
}

test "fuel that's short but not low pauses nothing" {
  var bench = ready_bench()
  expect bench.tank(4299) + bench.ask("saw", 600, 30m) + bench.run("saw") == "start saw"
  expect bench.charge(4000) + bench.engine(:running) + bench.wait(10m) == ""
}

// ---- While fuel is low ----

test "burning down to the fuel reserve pauses the saw, and the wash and the pump go on" {
  var bench = ready_bench()
  _ = bench.tank(4600) + bench.engine(:running) + bench.charge(5500)
  _ = bench.ask("washer", 600, 29m, can_pause: false) + bench.run("washer") + bench.wait(1m)
  _ = bench.ask("saw", 600, 2h) + bench.run("saw") + bench.ask("pump", 600, 2h) + bench.run("pump")
  expect bench.next_orders(1h) == "stop saw" and bench.now == 10s + 30m
  expect bench.off("saw") == "" and bench.status().turns == ["washer", "pump"]
  expect bench.causes("saw") == [:low_fuel] and bench.waiting() == "saw low_fuel"
}

test "while fuel is low, the saw is paused below halfway or when the generator runs" {
  var bench = ready_bench()
  expect bench.tank(4000) + bench.ask("saw", 600, 30m) + bench.run("saw") == "start saw"
  expect bench.charge(5000) == ""
  orders = if each(false, true) { bench.charge(4999) } else { bench.engine(:running) }
  expect orders == "stop saw"
}

test "while fuel is low, a run ends at halfway, but not before its shortest run" {
  var bench = ready_bench()
  _ = bench.tank(4000) + bench.charge(4999) + bench.engine(:running)
  if each(false, true) {
    expect bench.wait(1h) == "" and bench.charge(5000) == "stop generator"
  } else {
    expect bench.charge(5000) + bench.next_orders(1h) == "stop generator" and bench.now == 15s + 15m
  }
}

test "a halfway of 5000.5 Wh is rounded up for low fuel, and down for the sun's share" {
  (ml, sun_watts, enough_wh) = each((4000, 0, 5001), (20_000, 5000, 5000))
  var bench = new_bench(Config { ..usual, charged_wh: 8001 })
  _ = bench.tank(ml) + bench.forecast(List.filled(24, sun_watts)) + bench.charge(enough_wh - 1)
  expect bench.engine(:running) + bench.wait(1h) == ""
  expect bench.charge(enough_wh) == "stop generator"
}

test "while fuel is low, a saw that will be paused at halfway is no threat to the reserve" {
  (ml, orders) = each((4000, ""), (4001, "start generator"))
  var bench = small_bench(ml)
  bench.reading = Reading { charge_wh: 2500, max_watts: 10_000, load_watts: 1400 }
  expect bench.wait(5s) == orders
}

test "while fuel is low, a saw that will be paused at halfway doesn't leave the pump short" {
  (ml, orders) = each((4000, "start pump"), (4001, "stop saw, start pump"))
  var bench = small_bench(ml)
  expect bench.charge(2600) + bench.ask("pump", 400, 1h) == orders
}

test "while fuel is low, the saw's turn doesn't end the generator's rest from a frozen battery" {
  var bench = ready_bench()
  bench.reading = Reading { charge_wh: 5500, max_watts: 6000, load_watts: 0 }
  _ = bench.engine(:running)
  expect bench.next_orders(5h) == "stop generator" and bench.log.has(:not_charging)
  expect bench.engine(:off) + bench.tank(4000) + bench.ask("pump", 4000, 4h, deadline: 24h) == ""
  expect bench.ask("saw", 500, 5m) + bench.run("saw") == "start saw"
}

test "while fuel is low, the saw's turn counts against the next optional job" {
  var bench = ready_bench()
  expect bench.tank(4000) + bench.ask("saw", 900, 1h) + bench.run("saw") == "start saw"
  expect bench.ask("washer", 200, 1h) == "" and bench.waiting() == "washer low_fuel"
}
