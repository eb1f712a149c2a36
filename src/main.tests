// These tests run the real main on a simulated machine, and are grouped by subject. Most cut some
// timings short, and the tests of Cabin.step have the same rules at the default timings.
import json
import tasks
import server/scenarios {
  DiskFault, HostProcess, power_loss, read_file, run_command, set_disk_fault, start_command, wait,
  write_file,
}
import ./lines {
  alarm, asks, done, failed, forecast, generator_failed, generator_off, generator_running, hush,
  meter, no_sun, off, running, start, start_generator, status, status_of, stop, stop_generator,
  tank,
}
import ./setup { Engine, Setup, Timing }

// This is less than the time between two lines, so a timing that's cut to it is over by the next.
const instant = 0.05

const usual = Setup {}
const hasty = Setup { timing: Timing { answer_seconds: instant, surge_seconds: instant } }
const hasty_but_for_surges = Setup { timing: Timing { answer_seconds: instant } }
const with_fuel_reserve = Setup { ..hasty, generator: Engine { reserve_ml: 4000 } }

const short_runs = Engine { min_run_seconds: instant }
const short_tries = Engine { ..short_runs, max_charge_seconds: instant }

const pump_asks: Text = asks("pump", 2100, 700, 5m, true, deadline: 30m)
const freezer_asks: Text = asks("freezer", 1200, 120, 15m, true, deadline: 50m)
const wash_asks: Text = asks("washer", 1800, 600, 80m, false, deadline: 20h)

fn light_request(name: Str) -> Text { asks(name, 2000, 700, 5m, true, deadline: 15m) }

fn with_cabin(config: Setup, scene: fn()) {
  scenarios.run(main, autostart: false, files: [("cabin.json", config.file())], scene)
}

fn send(process: HostProcess, line: Str) {
  process.type_text("{line}\n")
  wait(100ms)
}

// Returns a worker that has a fresh reading, and is ready to grant turns.
fn ready_worker() -> HostProcess {
  process = start_command("cabin.json state")
  wait(11s)
  send(process, meter(0))
  process
}

fn stop_all() -> List<Text> { usual.appliances.keys().map(name => stop(name)) }

// What a worker has written since its opening stops.
fn orders(process: HostProcess) -> List<Text> {
  (lines, opening) = (process.stdout().lines().map(line => "{line}"), stop_all())
  expect process.stdout() == lines.join("\n") + "\n" and lines[..opening.size] == opening
  copy lines[opening.size..]
}

// Runs a worker on these lines, and returns what it writes between its opening and closing stops.
fn answers(lines: [Text]) -> List<Text> {
  process = start_command("cabin.json state")
  wait(100ms)
  for line in lines { send(process, line) }
  process.close_input()
  expect process.wait_for_exit(1s) == 0

  (written, closing) = (orders(process), stop_all() + [stop_generator])
  expect written.last_items(closing.size) == closing
  copy written[..written.size - closing.size]
}

fn log_lines() -> List<Text> {
  log = read_file("state/log.jsonl") else panic("there's no log")
  log.lines().map(line => "{line}")
}

// The kind of each event in the log.
fn logged() -> List<Text> {
  log_lines().map(line => "{json.parse(line).at("event").text()}")
}

// ---- Starting and exiting ----

// Runs the worker with this config file, and returns its complaint.
fn config_error(file: Str) -> Text {
  write_file("bad.json", file)
  outcome = run_command("bad.json state")
  expect outcome.exit_code == 2 and outcome.stdout == ""
  outcome.stderr
}

test "a mistake in the config is named, and nothing runs" with scenarios {
  with_cabin(usual, () => {
    expect run_command("cabin.json state").exit_code == 0
    expect config_error(usual.file().replace("reserve_wh", "reserve")).contains("reserve_wh")
    expect config_error(usual.file().replace("optional", "urgent"))
      .contains("must be freeze_protection, essential or optional")

    for (config, complaint) in [
      (Setup { charged_wh: 2000 }, "charged_wh has to be above reserve_wh"),
      (Setup { reserve_wh: -1 }, "reserve_wh"),
      (Setup { generator: Engine { reserve_ml: 1_000_000_001 } }, "reserve_ml"),
      (Setup { timing: Timing { answer_seconds: 0.0 } }, "above 0 seconds"),
    ] {
      expect config_error(config.file()).contains(complaint)
    }
  })
}

test "a second worker refuses to start, and sends nothing" with scenarios {
  with_cabin(usual, () => {
    _ = ready_worker()
    second = run_command("cabin.json state")
    expect second.exit_code == 2
      and second.stdout == ""
      and second.stderr.contains("another worker")
  })
}

test "a washer that misses its opening stop after a crash is told again until it answers"
    with scenarios {
  with_cabin(hasty, () => {
    crashed = ready_worker()
    for line in [asks("washer", 1800, 600, 2h, false, deadline: 2h), running("washer", 600)] {
      send(crashed, line)
    }

    crashed.signal(:kill)
    _ = crashed.wait_for_exit(1s)

    process = start_command("cabin.json state")
    for name in ["heat_trace", "pump", "freezer", "saw"] { send(process, off(name)) }
    send(process, meter(600, charge_wh: 2500))
    for stops in 1..=3 {
      wait(if stops == 1 { 59s } else { 1m })
      expect process.stdout().count(stop("washer")) == stops
    }

    send(process, off("washer"))
    wait(10m)
    expect process.stdout().count(`"stop"`) == 7
    expect logged().count(name => name == "not_stopping") == 1
  })
}

test "everything is stopped when the input ends, or at a signal" with scenarios {
  is_signal = each(false, true)
  with_cabin(usual, () => {
    process = ready_worker()
    send(process, light_request("pump"))
    if is_signal { process.signal(:term) } else { process.close_input() }
    expect process.wait_for_exit(1s) == if is_signal { 143 } else { 0 }
    expect orders(process) == [start("pump", 300)] + stop_all() + [stop_generator]
    expect logged() == ["granted", "dropped"]
  })
}

test "the worker ends if its orders can't be sent" with scenarios {
  with_cabin(usual, () => {
    process = ready_worker()
    process.close_output()
    send(process, light_request("pump"))
    expect process.wait_for_exit(1s) == 3
    expect process.stderr().contains("lost the link to the devices")
  })
}

// ---- Input and time ----

test "a line that can't be read is skipped" with scenarios {
  with_cabin(usual, () => {
    process = ready_worker()
    for line in ["", "][", `{"type":"battery"}`, light_request("pump")] { send(process, line) }
    expect orders(process) == [start("pump", 300)]
    expect logged() == ["ignored", "ignored", "granted"]
  })
}

test "a request that makes no sense gets nothing, and a pump that fails has to rest"
    with scenarios {
  with_cabin(hasty, () => {
    sound_request = asks("pump", 2100, 700, 5m, true, deadline: 15m)
    lines: List<Text> = [
      meter(0),
      "][",
      asks("sauna", 900, 300, 5m, true, deadline: 15m),
      asks("pump", 699, 700, 5m, true, deadline: 15m),
      status,
      sound_request,
      failed("pump"),
      sound_request,
      status,
    ]

    expect answers(lines)
      == [status_of(), start("pump", 300), status_of(waiting: [("pump", :retry_delay)])]
  })
}

test "the timers run while the input is silent" with scenarios {
  with_cabin(usual, () => {
    process = ready_worker()
    send(process, light_request("pump"))
    expect orders(process) == [start("pump", 300)]
    wait(11s)
    expect orders(process) == [start("pump", 300), stop("pump")]
  })
}

test "a reading that piled up while the worker was suspended isn't taken for a fresh one"
    with scenarios {
  with_cabin(usual, () => {
    process = ready_worker()
    process.signal(:stop)
    for line in [meter(0), light_request("saw")] { send(process, line) }
    wait(10m)
    process.signal(:cont)
    expect process.wait_for_exit(1s) == 3 and process.stderr().contains("held up for 600 seconds")
    expect orders(process) == stop_all() + [stop_generator]
  })
}

type HoldUpSeconds = Int where 0 <= it <= 200

test "after any hold-up, a job is started if its supply's word is still fresh, and not otherwise" (
  seconds: HoldUpSeconds,
  is_on_generator: Bool,
) with scenarios {
  (supply, name) = if is_on_generator {
    (generator_running, "heat_trace")
  } else {
    (meter(0), "saw")
  }

  with_cabin(usual, () => {
    process = start_command("cabin.json state")
    wait(11s)
    send(process, off(name))
    process.signal(:stop)
    process.type_text("{supply}\n{light_request(name)}\n")
    wait(1s * seconds)
    process.signal(:cont)
    wait(1s)
    expect orders(process).has(start(name, 300)) == (seconds < 60)
  })
}

// ---- The log ----

test "a postponed request is logged with the time and the reason, after earlier runs' lines"
    with scenarios {
  with_cabin(usual, () => {
    for _ in 0..2 {
      expect run_command("cabin.json state", input: light_request("saw")).exit_code == 0
    }

    expect logged() == ["postponed", "dropped", "postponed", "dropped"]
    line = log_lines()[0]
    expect line.starts_with(`{"event":"postponed","at":"20`)
    expect line.ends_with(`Z","appliance":"saw","reason":"starting_up"}`)
  })
}

test "the log names a battery that takes no charge, and each lapse, once" with scenarios {
  with_cabin(Setup { generator: short_tries }, () => {
    process = ready_worker()
    frozen = meter(40, charge_wh: 2000)
    for line in [frozen, generator_running, frozen, frozen, running("heat_trace", 30_000)] {
      send(process, line)
    }

    send(process, off("heat_trace"))
    send(process, asks("heat_trace", 300, 300, 20m, true))
    wait(40m)
    names: List<Text> = ["not_charging", "figure_lapsed", "allowance_lapsed"]
    expect logged().filter(name => names.has(name)) == names
    lines = log_lines()
    expect lines.any(
      line => line.contains("figure_lapsed") and line.contains(`"appliance":"heat_trace"`)
    )
  })
}

test "a full or hung disk holds up no order, and its lines go to standard error" with scenarios {
  is_hung = each(false, true)
  with_cabin(usual, () => {
    process = ready_worker()
    set_disk_fault(if is_hung { :stalled("state") } else { :full })
    for line in [light_request("pump"), done("pump"), light_request("saw")] { send(process, line) }

    expect orders(process) == [start("pump", 300), start("saw", 300)]
    process.close_input()
    expect process.wait_for_exit(30s) == 1
    expect process.stderr().count(`"event":`) == 4
  })
}

// ---- One motor at a time ----

test "appliances that ask at the same time start one at a time" with scenarios {
  with_cabin(usual, () => {
    process = ready_worker()
    _ = tasks.map(["saw", "pump", "heat_trace"], name => send(process, light_request(name)))
    expect orders(process).size == 1
    expect logged() == ["granted", "postponed", "postponed"]
  })
}

test "the pump waits for a saw that was started by hand, until that's off" with scenarios {
  with_cabin(hasty_but_for_surges, () => {
    var lines: List<Text> = [meter(0, charge_wh: 8000), running("saw", 800), pump_asks]
    var wanted: List<Text> = [stop("saw"), stop("saw")]
    if each(false, true) {
      lines.push(off("saw"))
      wanted.push(start("pump", 300))
    }

    expect answers(lines) == wanted
  })
}

// ---- Draw that the worker didn't grant ----

test "the pump waits for a reading after the freezer's surge to show that there's room"
    with scenarios {
  (before, during) = each((1000, 1120), (0, 2200))
  with_cabin(hasty_but_for_surges, () => {
    lines: List<Text> = [
      meter(before),
      freezer_asks,
      running("freezer", 120),
      meter(during),
      done("freezer"),
      pump_asks,
    ]
    if each(false, true) {
      expect answers(lines) == [start("freezer", 900)]
    } else {
      expect answers(lines + [meter(900)]) == [start("freezer", 900), start("pump", 300)]
    }
  })
}

test "the generator stays on after a reading during the freezer's surge" with scenarios {
  with_cabin(Setup { ..hasty_but_for_surges, generator: short_runs }, () => {
    lines: List<Text> = [
      meter(1900, charge_wh: 9500, max_watts: 1500),
      generator_running,
      freezer_asks,
      running("freezer", 120),
      meter(2020, charge_wh: 9500, max_watts: 1500),
      no_sun,
      done("freezer"),
    ]

    expect answers(lines) == [start("freezer", 900)]
  })
}

// ---- Appliances that draw more than they asked for ----

fn washing() -> List<Text> {
  [meter(0, charge_wh: 8000), asks("washer", 1800, 600, 20m, false), running("washer", 600), no_sun]
}

test "the pump starts only if it fits beside the watts in the washer's first report"
    with scenarios {
  (watts, does_pump_fit) = each((1700, false), (900, true))
  with_cabin(hasty, () => {
    washer_asks = asks("washer", 1800, 300, 20m, false, deadline: 50m)
    var wanted: List<Text> = [start("washer", 1200)]
    if does_pump_fit { wanted.push(start("pump", 300)) }
    lines: List<Text> = [meter(0), washer_asks, running("washer", watts), no_sun, pump_asks]
    expect answers(lines) == wanted
  })
}

test "a stall stops a saw whose first report was more than the battery can carry" with scenarios {
  with_cabin(hasty, () => {
    saw_asks = asks("saw", 4200, 1400, 10m, true)
    lines: List<Text> = [
      meter(0, charge_wh: 8000),
      generator_running,
      saw_asks,
      running("saw", 3500),
      no_sun,
      generator_failed,
    ]

    expect answers(lines) == [start("saw", 600), stop("saw")]
  })
}

test "a wash whose rise is on the meter first goes on, and the freezer waits" with scenarios {
  with_cabin(hasty, () => {
    lines = washing() + [
      meter(2000, charge_wh: 8000),
      running("washer", 2000),
      asks("freezer", 900, 120, 15m, true),
    ]
    expect answers(lines) == [start("washer", 1200)]
  })
}

test "the saw is paused for a wash that draws more" with scenarios {
  with_cabin(hasty, () => {
    lines = washing()
      + [asks("saw", 2000, 1400, 10m, true), running("saw", 1400), no_sun, running("washer", 2000)]
    expect answers(lines) == [start("washer", 1200), start("saw", 600), stop("saw")]
  })
}

test "if two cycles don't fit, the one that reported more is stopped" with scenarios {
  with_cabin(hasty, () => {
    lines: List<Text> = [
      meter(0, charge_wh: 8000),
      asks("freezer", 900, 120, 15m, false),
      running("freezer", 120),
      no_sun,
      asks("washer", 1800, 1200, 20m, false),
      running("washer", 1200),
      no_sun,
      running("freezer", 2000),
    ]

    wanted: List<Text> = [start("freezer", 900), start("washer", 1200), stop("freezer")]
    expect answers(lines) == wanted
  })
}

// ---- A supply that falls ----

test "as the supply falls, the saw goes before the pump, and the wash and the heat trace go on"
    with scenarios {
  with_cabin(hasty, () => {
    lines: List<Text> = [
      meter(0, charge_wh: 8000),
      asks("washer", 1000, 500, 30m, false),
      running("washer", 500),
      asks("heat_trace", 200, 200, 20m, true, deadline: 30m),
      running("heat_trace", 200),
      asks("pump", 600, 300, 10m, true),
      running("pump", 300),
      asks("saw", 600, 300, 10m, true),
      running("saw", 300),
      meter(1300, charge_wh: 8000, max_watts: 1300),
      status,
      meter(1300, charge_wh: 8000, max_watts: 1299),
      off("saw"),
      meter(1000, charge_wh: 8000, max_watts: 999),
      off("pump"),
      status,
    ]

    expect answers(lines) == [
      start("washer", 1800),
      start("heat_trace", 1200),
      start("pump", 600),
      start("saw", 600),
      status_of(["heat_trace", "pump", "washer", "saw"]),
      stop("saw"),
      stop("pump"),
      status_of(["heat_trace", "washer"], [("pump", :no_room), ("saw", :no_room)]),
    ]
  })
}

test "a saw that loses its turn with no time left is next started for a new job" with scenarios {
  with_cabin(hasty, () => {
    lines: List<Text> = [
      meter(0, charge_wh: 8000),
      asks("saw", 2000, 1400, 50ms, true),
      running("saw", 1400),
      no_sun,
      meter(1400, charge_wh: 8000, max_watts: 1000),
      off("saw"),
      meter(0, charge_wh: 8000),
      asks("saw", 2000, 1400, 10m, true),
    ]

    expect answers(lines) == [start("saw", 1), stop("saw"), start("saw", 600)]
  })
}

// ---- The charge for cycles and essential work ----

// Other work stops 52 Wh above the reserve, which is 62 seconds at the battery's 3000 W.
test "the reserve breaks a wash but not the heat trace, and the wash begins again" with scenarios {
  with_cabin(hasty, () => {
    lines: List<Text> = [
      meter(0),
      asks("washer", 1800, 600, 40m, false),
      running("washer", 600),
      asks("heat_trace", 300, 300, 20m, true, deadline: 30m),
      running("heat_trace", 300),
      meter(900, charge_wh: 2052),
      status,
      meter(900, charge_wh: 2051),
      off("washer"),
      generator_running,
      status,
      meter(300, charge_wh: 2100),
      running("washer", 600),
      status,
    ]

    both = status_of(["heat_trace", "washer"])
    expect answers(lines) == [
      start("washer", 2400),
      start("heat_trace", 1200),
      start_generator,
      both,
      stop("washer"),
      status_of(["heat_trace"], [("washer", :reserve)]),
      start("washer", 2400),
      both,
    ]
  })
}

test "sunshine that's still to come doesn't keep the generator from a wash" with scenarios {
  with_cabin(hasty, () => {
    lines: List<Text> = [
      meter(0, charge_wh: 3400),
      forecast([0, 2500, 2500]),
      asks("washer", 1800, 600, 2h, false),
      running("washer", 600),
      status,
      asks("heat_trace", 1000, 1000, 1h, true, deadline: 90m),
      running("heat_trace", 1000),
      status,
    ]

    expect answers(lines) == [
      start("washer", 7200),
      status_of(["washer"]),
      start("heat_trace", 3600),
      start_generator,
      status_of(["heat_trace", "washer"]),
    ]
  })
}

test "the pump starts at once beside a week's run of a heat trace that can't pause" with scenarios {
  with_cabin(Setup { ..hasty, generator: Engine { watts: 1000 } }, () => {
    lines: List<Text> = [
      meter(0, charge_wh: 10_000),
      generator_running,
      asks("heat_trace", 400, 400, 168h, false, deadline: 169h),
      running("heat_trace", 400),
      asks("pump", 2100, 700, 5m, true, deadline: 5m),
      running("pump", 700),
      status,
    ]

    expect answers(lines)
      == [start("heat_trace", 604_800), start("pump", 300), status_of(["heat_trace", "pump"])]
  })
}

test "the saw waits behind a pump that's short of charge, if the pump is due" with scenarios {
  with_cabin(hasty, () => {
    waits: List<Text> = [meter(0, charge_wh: 2300), hush(32_400)]
    saw_asks = asks("saw", 600, 600, 5m, true, deadline: 15m)
    sawing: List<Text> = [running("saw", 600), status]
    due_pump = asks("pump", 2100, 700, 30m, true, deadline: 30m)
    expect answers(waits + [due_pump, saw_asks, status, done("pump")] + sawing) == [
      status_of(waiting: [("pump", :low_charge), ("saw", :urgent_job_first)]),
      start("saw", 300),
      status_of(["saw"]),
    ]

    later_pump = asks("pump", 2100, 700, 30m, true, deadline: 20h)
    expect answers(waits + [later_pump, saw_asks] + sawing)
      == [start("saw", 300), status_of(["saw"], [("pump", :low_charge)])]
  })
}

test "a saw that's on is paused for the charge that a due pump needs" with scenarios {
  with_cabin(hasty, () => {
    lines: List<Text> = [
      meter(0, charge_wh: 2600),
      hush(32_400),
      asks("saw", 1400, 1400, 20m, true, deadline: 20m),
      running("saw", 1400),
      asks("pump", 2100, 700, 30m, true, deadline: 30m),
      off("saw"),
      running("pump", 700),
      status,
    ]

    expect answers(lines) == [
      start("saw", 1200),
      stop("saw"),
      start("pump", 1800),
      status_of(["pump"], [("saw", :low_charge)]),
    ]
  })
}

test "beside a due pump that waits for room, the saw starts only if it leaves the pump's charge"
    with scenarios {
  with_cabin(hasty, () => {
    lines: List<Text> = [
      meter(0, charge_wh: 2600),
      hush(32_400),
      asks("pump", 3200, 1600, 1125s, true, deadline: 0s),
      asks("saw", 1200, 600, 5m, true, deadline: 15m),
      status,
      asks("saw", 1000, 500, 5m, true, deadline: 15m),
      running("saw", 500),
      status,
    ]

    expect answers(lines) == [
      status_of(waiting: [("pump", :no_room), ("saw", :urgent_job_first)]),
      start("saw", 300),
      status_of(["saw"], [("pump", :no_room)]),
    ]
  })
}

// ---- Long jobs ----

test "a saw that can't fit beside the freezer starts the generator only once that's done"
    with scenarios {
  with_cabin(hasty, () => {
    lines: List<Text> = [
      meter(0, charge_wh: 9500),
      asks("freezer", 300, 300, 20h, true, deadline: 20h),
      running("freezer", 300),
      asks("saw", 5800, 1400, 30m, true, deadline: 30m),
      status,
      done("freezer"),
      status,
    ]

    expect answers(lines) == [
      start("freezer", 72_000),
      status_of(["freezer"], [("saw", :no_room)]),
      start_generator,
      status_of(waiting: [("saw", :no_room)]),
    ]
  })
}

test "while the generator runs, a saw that's crowded out doesn't hold up the washer"
    with scenarios {
  with_cabin(hasty, () => {
    lines: List<Text> = [
      meter(0, charge_wh: 9500),
      generator_running,
      asks("freezer", 300, 300, 20h, true, deadline: 20h),
      running("freezer", 300),
      asks("saw", 5800, 1400, 30m, true, deadline: 30m),
      asks("washer", 200, 100, 5m, true, deadline: 9h),
      running("washer", 100),
      status,
    ]

    expect answers(lines) == [
      start("freezer", 72_000),
      start("washer", 300),
      status_of(["freezer", "washer"], [("saw", :no_room)]),
    ]
  })
}

test "a week's run of the freezer doesn't keep the generator on once the battery is charged"
    with scenarios {
  with_cabin(Setup { ..hasty, generator: short_runs }, () => {
    lines: List<Text> = [
      meter(0),
      generator_running,
      asks("freezer", 200, 200, 168h, true, deadline: 169h),
      running("freezer", 200),
      status,
      meter(200, charge_wh: 9500),
      generator_off,
      status,
    ]

    freezing = status_of(["freezer"])
    expect answers(lines) == [start("freezer", 604_800), freezing, stop_generator, freezing]
  })
}

// ---- A battery that takes no charge ----

test "the generator is stopped once a reading shows that the battery takes no charge"
    with scenarios {
  with_cabin(Setup { generator: short_tries }, () => {
    frozen = meter(40, charge_wh: 2000)
    lines: List<Text> = [frozen, generator_running, no_sun, frozen, no_sun]
    expect answers(lines) == [start_generator, stop_generator]
  })
}

test "the generator runs for a battery that takes no charge until the heat trace is done"
    with scenarios {
  with_cabin(Setup { ..hasty, generator: short_tries }, () => {
    var lines: List<Text> = [
      meter(40, charge_wh: 2000),
      asks("heat_trace", 300, 300, 20m, true),
      running("heat_trace", 300),
      generator_running,
      no_sun,
      meter(340, charge_wh: 2000),
      no_sun,
    ]

    var wanted: List<Text> = [start_generator, start("heat_trace", 1200)]
    if each(false, true) {
      lines.push(done("heat_trace"))
      wanted.push(stop_generator)
    }

    expect answers(lines) == wanted
  })
}

// ---- The fuel level and its alarm ----

test "the status has the last level that made sense, or null" with scenarios {
  with_cabin(with_fuel_reserve, () => {
    expect answers([
      meter(0),
      status,
      tank(12_000),
      pump_asks,
      running("pump", 700),
      no_sun,
      wash_asks,
      tank(-5),
      tank(1_000_000_001),
      status,
    ])
      == [
        status_of(),
        start("pump", 300),
        status_of(["pump"], [("washer", :gathering)], fuel_ml: 12_000),
      ]
  })
}

test "an empty tank brings the alarm, and the heat trace still gets the generator" with scenarios {
  with_cabin(hasty, () => {
    lines: List<Text> = [
      tank(0),
      asks("heat_trace", 300, 300, 20m, true, deadline: 20m),
      generator_running,
      running("heat_trace", 300),
      status,
    ]

    expect answers(lines) == [
      alarm(0),
      start_generator,
      start("heat_trace", 1200),
      status_of(["heat_trace"], fuel_ml: 0),
    ]

    line = log_lines()[0]
    expect line.starts_with(`{"event":"low_fuel","at":"20`) and line.ends_with(`Z","ml":0}`)
  })
}

test "a restart keeps the level, and brings the alarm again" with scenarios {
  with_cabin(with_fuel_reserve, () => {
    expect answers([tank(1_000_000_000), tank(3000)]) == [alarm(3000)]
    expect answers([
      meter(0, charge_wh: 8000),
      status,
      tank(4299),
      tank(3900),
      tank(4300),
      tank(3950),
      status,
    ]) == [alarm(3000), status_of(fuel_ml: 3000), alarm(3950), status_of(fuel_ml: 3950)]
    expect answers([]) == [alarm(3950)]
  })
}

// ---- Saving the level ----

const level_files: List<Text> = ["state/tank.json", "state/tank-copy.json"]

// The level that a new worker begins with.
fn saved_level() -> Int? {
  line = answers([status]).last() else panic("the status is answered")
  json.parse(line).at("fuel_ml").opt_int()
}

// Keeps the generator running for a battery that's never full. It burns 20 ml a minute.
fn burn(process: HostProcess, minutes: Int) {
  for _ in 0..minutes * 2 {
    process.type_text("{meter(0, charge_wh: 3000)}\n{generator_running}\n")
    wait(30s)
  }
}

test "an exit forgets no fuel" with scenarios {
  is_signal = each(false, true)
  with_cabin(with_fuel_reserve, () => {
    process = start_command("cabin.json state")
    send(process, tank(12_000))
    burn(process, 12)
    wait(15s)
    if is_signal { process.signal(:term) } else { process.close_input() }
    expect process.wait_for_exit(1s) == if is_signal { 143 } else { 0 }
    expect saved_level() == 12_000 - 245
  })
}

test "a crash forgets a minute's fuel at most" with scenarios {
  (minutes, is_power_cut) = (each(0, 1, 9, 25), each(false, true))
  with_cabin(with_fuel_reserve, () => {
    process = start_command("cabin.json state")
    send(process, tank(12_000))
    burn(process, minutes)
    if is_power_cut { power_loss() } else { process.signal(:kill) }
    _ = process.wait_for_exit(1s)
    expect saved_level() is some(ml) and 0 <= ml - (12_000 - 20 * minutes) <= min(minutes, 1) * 20
  })
}

test "a crash or a failure during a save leaves the old level or the new one" with scenarios {
  torn_earlier = each(none, level_files[0], level_files[1])
  with_cabin(with_fuel_reserve, () => {
    _ = answers([tank(987_654_321)])
    if torn_earlier is some(name) { write_file(name, `{"ml":98`) }
    simulate(() => { _ = run_command("cabin.json state", input: tank(12_345)) })
    expect saved_level() is some(987_654_321 | 12_345)
  })
}

test "if the first copy of the level is torn, the second is read" with scenarios {
  with_cabin(hasty, () => {
    _ = answers([])
    write_file(level_files[0], `{"ml":98`)
    write_file(level_files[1], `{"ml":12000,"crc32":2320053320}` + "\n")
    expect answers([status]) == [status_of(fuel_ml: 12_000)]
  })
}

test "a saved level that can't be read is logged, and is unknown until the next tank message"
    with scenarios {
  damaged = each("", "\{}", `{"ml":12`, `{"ml":12000,"crc32":1}`, "junk".repeat(99))
  with_cabin(with_fuel_reserve, () => {
    _ = answers([tank(12_000)])
    for name in level_files { write_file(name, damaged) }
    expect answers([status, tank(5000)]) == [status_of()]
    expect saved_level() == 5000 and logged() == ["level_unreadable"]
  })
}

test "a level that can't be saved holds up no order, and is saved once the disk works"
    with scenarios {
  fault = each(0..3)
  with_cabin(with_fuel_reserve, () => {
    _ = answers([tank(12_000)])
    process = ready_worker()
    set_disk_fault([DiskFault.error, :stalled("state"), :stalled("state/tank.json")][fault])
    for line in [tank(9000), tank(8000), pump_asks] { send(process, line) }
    expect process.stdout().contains(start("pump", 300))
    wait(1m)
    set_disk_fault(:ok)
    wait(30s)
    process.signal(:kill)
    _ = process.wait_for_exit(1s)
    expect saved_level() == 8000
    reports = process.stderr() + (read_file("state/log.jsonl") else "")
    expect reports.count("level_not_saved") == 1
  })
}

test "a hung disk doesn't keep the worker from ending" with scenarios {
  with_cabin(with_fuel_reserve, () => {
    _ = answers([tank(12_000)])
    process = ready_worker()
    set_disk_fault(:stalled("state/tank.json"))
    for line in [tank(9000), tank(8000)] { send(process, line) }
    process.signal(:term)
    expect process.wait_for_exit(31s) == 143 and logged() == ["level_not_saved"]
  })
}

// ---- Short and low fuel ----

test "the saw starts the generator only with spare fuel for a shortest run" with scenarios {
  with_cabin(with_fuel_reserve, () => {
    saw_asks = asks("saw", 4200, 1400, 10m, true, deadline: 10m)
    expect answers([meter(0, charge_wh: 8000), tank(4299), saw_asks, status, tank(4300)])
      == [status_of(waiting: [("saw", :low_fuel)], fuel_ml: 4299), start_generator]
  })
}

test "a wash joins a run only with spare fuel for all of it" with scenarios {
  with_cabin(with_fuel_reserve, () => {
    expect answers([
      meter(0, charge_wh: 4000),
      tank(5599),
      generator_running,
      wash_asks,
      status,
      tank(5600),
    ]) == [status_of(waiting: [("washer", :low_fuel)], fuel_ml: 5599), start("washer", 4800)]
  })
}

test "low fuel pauses the saw, and the wash and the pump go on" with scenarios {
  with_cabin(with_fuel_reserve, () => {
    lines: List<Text> = [
      meter(0),
      tank(12_000),
      generator_running,
      wash_asks,
      running("washer", 600),
      no_sun,
      asks("saw", 2000, 1400, 10m, true),
      running("saw", 1400),
      no_sun,
      tank(4000),
      off("saw"),
      no_sun,
      pump_asks,
      running("pump", 700),
      status,
    ]

    expect answers(lines) == [
      start("washer", 4800),
      start("saw", 600),
      stop("saw"),
      alarm(4000),
      start("pump", 300),
      status_of(["pump", "washer"], [("saw", :low_fuel)], fuel_ml: 4000),
    ]
  })
}

test "while fuel is low, the saw uses only the battery's upper half" with scenarios {
  with_cabin(with_fuel_reserve, () => {
    lines: List<Text> = [
      meter(0, charge_wh: 5550),
      tank(3000),
      asks("saw", 2000, 1200, 5m, true),
      status,
      meter(0, charge_wh: 5700),
      running("saw", 1200),
      no_sun,
      meter(1200, charge_wh: 5500),
      status,
      meter(1200, charge_wh: 5499),
      off("saw"),
      status,
    ]

    expect answers(lines) == [
      alarm(3000),
      status_of(waiting: [("saw", :low_fuel)], fuel_ml: 3000),
      start("saw", 300),
      status_of(["saw"], fuel_ml: 3000),
      stop("saw"),
      status_of(waiting: [("saw", :low_fuel)], fuel_ml: 3000),
    ]
  })
}

test "while fuel is low, the generator fills the battery only halfway" with scenarios {
  with_cabin(Setup { ..hasty, generator: Engine { ..short_runs, reserve_ml: 4000 } }, () => {
    lines: List<Text> = [
      tank(3000),
      meter(0, charge_wh: 2000),
      generator_running,
      no_sun,
      meter(0, charge_wh: 5499),
      status,
      meter(0, charge_wh: 5500),
      generator_off,
    ]

    expect answers(lines)
      == [alarm(3000), start_generator, status_of(fuel_ml: 3000), stop_generator]
  })
}

// ---- The hush ----

test "only a hush of 1 to 86,400 whole seconds stops the generator" with scenarios {
  with_cabin(hasty, () => {
    lines: List<Text> = [
      meter(0),
      generator_running,
      hush(0),
      hush(-1),
      hush(86_401),
      `{"type":"hush","seconds":1.5}`,
      `{"type":"hush","seconds":"60"}`,
      `{"type":"hush"}`,
      status,
      hush(86_400),
      generator_off,
      status,
    ]

    expect answers(lines) == [status_of(), stop_generator, status_of()]
    expect logged().count(name => name == "ignored") == 5
  })
}

test "each hush is logged with its seconds, and a restart forgets it" with scenarios {
  with_cabin(hasty, () => {
    expect answers([hush(0), hush(86_400)]) == []
    lines = log_lines()
    expect logged() == ["hush", "hush"]
    expect lines[0].ends_with(`Z","seconds":0}`) and lines[1].ends_with(`Z","seconds":86400}`)
    expect answers([meter(0), asks("saw", 4200, 1400, 30m, true, deadline: 0s)])
      == [start_generator]
  })
}

test "a hush runs out while the input is silent" with scenarios {
  with_cabin(usual, () => {
    process = ready_worker()
    for line in [hush(30), asks("saw", 4200, 1400, 30m, true, deadline: 0s)] { send(process, line) }
    wait(29s)
    expect orders(process) == []
    wait(2s)
    expect orders(process) == [start_generator]
  })
}

test "work that has piled up starts the generator only once the hush is ended" with scenarios {
  with_cabin(hasty, () => {
    washer_asks = asks("washer", 1800, 1200, 2h, false, deadline: 20h)
    gathering = status_of(waiting: [("washer", :gathering)])
    expect answers([meter(0), hush(28_800), washer_asks, status, hush(0), status])
      == [gathering, start_generator, gathering]
  })
}

test "during a hush the saw waits although it's due, and the pump runs" with scenarios {
  with_cabin(hasty, () => {
    lines: List<Text> = [
      meter(0, charge_wh: 8000),
      hush(28_800),
      asks("saw", 4200, 1400, 30m, true, deadline: 30m),
      status,
      pump_asks,
      running("pump", 700),
      no_sun,
      done("pump"),
      status,
      hush(0),
    ]

    no_room = status_of(waiting: [("saw", :no_room)])
    expect answers(lines) == [no_room, start("pump", 300), no_room, start_generator]
  })
}

test "during a hush the heat trace still gets the generator" with scenarios {
  with_cabin(hasty, () => {
    lines: List<Text> = [
      hush(28_800),
      asks("heat_trace", 300, 300, 20m, true, deadline: 20m),
      status,
      generator_running,
      running("heat_trace", 300),
      status,
    ]

    expect answers(lines) == [
      start_generator,
      status_of(waiting: [("heat_trace", :no_room)]),
      start("heat_trace", 1200),
      status_of(["heat_trace"]),
    ]
  })
}

test "a run from before the hush is stopped once the reserve is safe" with scenarios {
  with_cabin(hasty, () => {
    lines: List<Text> = [
      meter(0, charge_wh: 2000),
      generator_running,
      hush(28_800),
      status,
      meter(0, charge_wh: 3000),
      generator_off,
      status,
    ]

    expect answers(lines) == [start_generator, status_of(), stop_generator, status_of()]
  })
}

test "a generator that was told to start before a hush is stopped once it's running"
    with scenarios {
  with_cabin(hasty, () => {
    lines: List<Text> = [
      meter(0),
      asks("washer", 1800, 1200, 2h, false, deadline: 20h),
      done("washer"),
      hush(28_800),
      status,
      generator_running,
      generator_off,
      status,
    ]

    expect answers(lines) == [start_generator, status_of(), stop_generator, status_of()]
  })
}

test "a run that's started during the hush isn't cut short by a second message" with scenarios {
  with_cabin(hasty, () => {
    lines: List<Text> = [
      meter(0),
      hush(28_800),
      status,
      meter(0, charge_wh: 2000),
      generator_running,
      meter(0, charge_wh: 3000),
      hush(3600),
      status,
    ]

    expect answers(lines) == [status_of(), start_generator, status_of()]
  })
}

test "during a hush, the generator doesn't stay on to fill the battery after its shortest run"
    with scenarios {
  with_cabin(Setup { ..hasty, generator: short_runs }, () => {
    lines: List<Text> = [
      hush(28_800),
      meter(0, charge_wh: 2000),
      generator_running,
      no_sun,
      status,
      meter(0, charge_wh: 3000),
      generator_off,
      status,
    ]

    expect answers(lines) == [start_generator, status_of(), stop_generator, status_of()]
  })
}

test "a hush's stop waits for a saw that the battery can't carry" with scenarios {
  with_cabin(hasty, () => {
    lines: List<Text> = [
      meter(0, charge_wh: 9000, max_watts: 1500),
      generator_running,
      asks("saw", 2400, 2000, 1h, true, deadline: 1h),
      running("saw", 2000),
      hush(28_800),
      status,
      done("saw"),
      generator_off,
      status,
    ]

    expect answers(lines) == [start("saw", 3600), status_of(["saw"]), stop_generator, status_of()]
  })
}

test "a hush doesn't stop the generator under a wash that needs the sun" with scenarios {
  with_cabin(hasty, () => {
    lines: List<Text> = [
      meter(0, charge_wh: 2400),
      generator_running,
      forecast([700, 700]),
      asks("washer", 1800, 600, 80m, false, deadline: 100m),
      running("washer", 600),
      hush(6000),
      status,
      meter(600, charge_wh: 2800),
      status,
      meter(600, charge_wh: 2900),
      generator_off,
      status,
    ]

    washing_only = status_of(["washer"])
    expect answers(lines)
      == [start("washer", 4800), washing_only, washing_only, stop_generator, washing_only]
  })
}
