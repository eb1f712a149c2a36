// A battery that takes no charge.
import ../cabin { frozen_bench, ready_bench, resting_bench }
import ../events { Need }
import ../messages { Request }
import ../supply { Reading }

// ---- Finding out ----

test "the generator gives up only on a gain of less than 100 Wh, under less than half its watts" {
  (charge_wh, load_watts, is_refused) =
    each((2099, 1499, true), (2100, 1499, false), (2099, 1500, false), (1500, 40, true))
  var bench = frozen_bench()
  bench.reading = Reading { charge_wh, max_watts: 3000, load_watts }
  expect bench.wait(4h) == if is_refused { "stop generator" } else { "" }
  expect bench.count(:not_charging) == if is_refused { 1 } else { 0 }
}

test "a battery that's stuck well above the reserve is logged too, but not one that's charged" {
  (charge_wh, lines) = each((7999, 1), (8000, 0))
  var bench = ready_bench()
  bench.reading = Reading { charge_wh, max_watts: 0, load_watts: 40 }
  expect bench.wait(5s) + bench.engine(:running) + bench.wait(9h) == ""  // Rule 6 keeps it on.
  expect bench.count(:not_charging) == lines
}

test "a kettle or a stall every hour doesn't keep the generator trying for ever" {
  is_kettle = each(false, true)
  var bench = frozen_bench()
  for _ in 0..4 {
    expect bench.wait(55m) == ""
    if is_kettle {
      expect bench.send(:battery(Reading { charge_wh: 2000, max_watts: 3000, load_watts: 1900 }))
        == ""
    } else {
      expect bench.engine(:failed) + bench.next_orders(10m) + bench.engine(:running)
        == "start generator"
    }
  }

  expect bench.wait(19m) == "" and bench.next_orders(2m) == "stop generator"
}

test "what a heavy load takes from a sound battery doesn't hide its gains" {
  var bench = frozen_bench()
  for _ in 0..6 {
    bench.reading = Reading { charge_wh: 1000, max_watts: 3000, load_watts: 4000 }
    expect bench.wait(1m) + bench.charge(1100) + bench.wait(1h) == ""
  }

  expect bench.count(:not_charging) == 0
}

test "charging is tried as usual again once a reading is 100 Wh above the lowest since" {
  var bench = resting_bench()
  expect bench.charge(1500) + bench.charge(1599) + bench.charge(1400) + bench.charge(1499) == ""
  expect bench.charge(1500) == "start generator"
  expect bench.engine(:running) + bench.wait(4h - 5s) == "" and bench.wait(5s) == "stop generator"
  expect bench.count(:not_charging) == 2
}

// ---- After `not_charging` ----

test "a battery that takes no charge gets one shortest run after each four hours off" {
  var bench = frozen_bench()
  expect bench.wait(4h - 5s) == "" and bench.wait(5s) == "stop generator"
  for _ in 0..3 {
    expect bench.engine(:off) + bench.wait(4h - 5s) == "" and bench.wait(5s) == "start generator"
    expect bench.engine(:running) + bench.wait(15m - 5s) == ""
      and bench.wait(5s) == "stop generator"
  }
}

test "the generator runs for a frozen battery while the heat trace has a turn" {
  var bench = resting_bench()
  for _ in 0..6 {
    expect bench.ask("heat_trace", 300, 20m) == "start heat_trace, start generator"
    expect bench.run("heat_trace") + bench.engine(:running) + bench.wait(20m) == ""
    expect bench.done("heat_trace") + bench.engine(:off) + bench.wait(40m) == "stop generator"
  }

  expect bench.count(:not_charging) == 1
}

test "jobs that wait for a frozen battery's charge don't run the generator" {
  var bench = resting_bench()
  expect bench.ask("pump", 700, 5m) + bench.ask("saw", 1400, 2h) + bench.wait(4h - 5s) == ""
  expect bench.wait(5s) == "start generator"
  expect bench.engine(:running) + bench.wait(15m) == "stop generator"
}

test "jobs that wait behind the pump don't run the generator for a frozen battery" {
  var bench = ready_bench()
  bench.reading = Reading { charge_wh: 2500, max_watts: 6000, load_watts: 0 }
  _ = bench.engine(:running)
  expect bench.next_orders(5h) + bench.engine(:off) == "stop generator"
  expect bench.ask("pump", 4000, 1h) + bench.ask("saw", each(100, 1000), 1h) == ""
  expect bench.wait(4h - 5s) == "" and bench.wait(5s) == "start generator"
  expect bench.engine(:running) + bench.wait(15m) == "stop generator"
}

test "a job that the generator's own watts can see through starts it beside a frozen battery" {
  (watts, deadline, need) = each<(Int, Duration, Need?)>(
    (1400, 0s, :deadline),
    (1400, 24h, :work_piled_up),
    (3050, 0s, none),
  )
  var bench = resting_bench()
  expect bench.charge(2099) == ""
  bench.log = []
  _ = bench.send(:request(Request {
    appliance: "saw",
    surge_watts: watts,
    steady_watts: watts,
    run: 2h,
    deadline,
    can_pause: true,
  }))

  expect bench.delays("saw") == [:low_charge] and bench.needs().last() == need
  expect bench.engine(:running) == if need is none { "" } else { "start saw" }
}
