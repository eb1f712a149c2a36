// Checks the rules in NOTES.md from outside. The referee sees only the messages, the orders and the
// log, and shares no code with the worker.
import ./cabin { Cabin, Outcome }
import ./config { Config, Engine }
import ./events { About, Event, GeneratorStarting, HushLength, Postponed, Stopped }
import ./generator
import ./messages { GeneratorReport, Message, Named, Request, Running, Status, Sunshine }
import ./supply { Reading }

type Name = heat_trace | pump | washer | saw

table Need | surge: Int | steady: Int | run: Duration {
  small    | 400        | 200         | 2m
  flat     | 300        | 300         | 5m
  motor    | 2000       | 700         | 20m
  heavy    | 1500       | 1200        | 2h
  huge     | 4500       | 2000        | 1h
}

table Level | charge_wh: Int | max_watts: Int {
  full      | 9000           | 3000
  half      | 5000           | 3000
  cold      | 5000           | 1000
  low       | 2100           | 3000
  reserve   | 2000           | 3000
}

// The fuel reserve is 4000 ml.
table Gauge | ml: Int {
  empty     | 0
  reserve   | 4000
  short     | 4200
  one_run   | 4400
  plenty    | 20_000
}

table Gap | time: Duration {
  moment  | 1s
  surge   | 5s
  answer  | 10s
  minute  | 1m
  long    | 20m
}

// Devices may say anything in any order. `cooperate` is the usual course of things, which takes a
// run to the busy states that chance alone would seldom reach.
type Step =
  | ask(Name, Need, is_due: Bool, can_pause: Bool)
  | cooperate(Gap)
  | silence(Gap)
  | battery(Level)
  | sunshine
  | tank(Gauge)
  | hush(Gap?)
  | status
  | engine(generator.Report)
  | running(Name)
  | off(Name)
  | done(Name)
  | failed(Name)

// What the referee knows about one appliance.
data Seen {
  asked: Request? = none,    // the request that it hasn't been granted
  granted: Request? = none,  // the request of its present or last turn
  has_turn: Bool = false,
  granted_at: Duration = 0s,
  running_since: Duration? = none,
  run: Duration = 0s,            // the time in its order to start
  time_up_at: Duration? = none,  // when that ends, if its job can pause
  stopped_at: Duration? = none,  // when it was first told to stop its last turn
  may_be_on: Bool = false,       // It was started, and hasn't said that it's off.
  may_be_surging: Bool = false,
  hand_started_at: Duration? = none,  // when it came on without being told to
  is_delay_logged: Bool = false,
  job_watts: Int? = none,   // what its job is expected to draw, until that job is over
  overdraw_watts: Int = 0,  // what it has said that it draws, where that's more than it asked for
}

// An appliance's rest after a failure, and how often its present job has failed.
data Rest { until: Duration = 0s, failures: Int = 0 }

// An order to stop that an appliance hasn't answered, and when it was last given.
data Unanswered { at: Duration, is_opening: Bool }

type Referee {
  cabin: Cabin,
  now: Duration = 10s,
  seen: Map<Text, Seen>,
  rests: Map<Text, Rest> = Map(),
  unanswered: Map<Text, Unanswered>,
  level: Level = :full,
  read_at: Duration? = none,
  engine_heard_at: Duration? = none,
  is_engine_wanted: Bool = false,
  // While an order to stop the generator is unanswered, this is when it was given or last defied.
  engine_quiet_since: Duration? = none,
  engine_last_stop: Duration = 0s,
  most_ml: Int? = none,  // the last level that the worker was told of, or has given
  hush_end: Duration = 0s,
}

fn Referee.new() -> Referee {
  config = Config {
    appliances: Map.of_pairs([
      ("heat_trace", :freeze_protection),
      ("pump", :essential),
      ("washer", :optional),
      ("saw", :optional),
    ]),
    reserve_wh: 2000,
    charged_wh: 8000,
    generator: Engine { watts: 3000, fuel_ml_per_hour: 1200, reserve_ml: 4000 },
  }

  Referee {
    cabin: Cabin.new(config),
    seen: Map.of(Name.all, name => ("{name.name}", Seen {})),
    unanswered: Map.of(Name.all, name => ("{name.name}", Unanswered { at: 0s, is_opening: true })),
  }
}

fn Referee.is_fresh(self, heard_at: Duration?) -> Bool { heard_at is some(at) and @now - at < 60s }

fn Referee.battery_watts(self) -> Int {
  if @is_fresh(@read_at) { @level.max_watts } else { 0 }
}

fn Referee.supply(self) -> Int {
  @battery_watts() + if @is_fresh(@engine_heard_at) { 3000 } else { 0 }
}

fn Referee.is_reserve_safe(self) -> Bool { @is_fresh(@read_at) and @level.charge_wh > 2000 }

fn Referee.is_surging(self, seen: Seen) -> Bool {
  if not seen.may_be_surging { return false }
  if seen.running_since is some(since) { return @now - since < 5s }
  not (seen.stopped_at is some(at) and @now - at >= 10s)
}

fn Referee.watts(self, seen: Seen) -> Int {
  request = seen.granted else return 0
  if @is_surging(seen) {
    request.surge_watts
  } else if seen.may_be_on {
    request.steady_watts
  } else {
    0
  }
}

fn Referee.draw(self) -> Int { @seen.values().sum(seen => @watts(seen)) }

fn Seen.is_unbreakable(self) -> Bool {
  @has_turn and @granted is some(request) and not request.can_pause
}

fn Seen.start(edit self, run: Duration, now: Duration) {
  request = @asked else @granted else panic("it was started without ever asking")
  self = Seen {
    granted: Request {
      ..request,
      surge_watts: max(request.surge_watts, @overdraw_watts),
      steady_watts: max(request.steady_watts, @overdraw_watts),
    },
    has_turn: true,
    granted_at: now,
    run,
    may_be_on: true,
    may_be_surging: true,
    job_watts: @job_watts,
    overdraw_watts: @overdraw_watts,
  }
}

fn Referee.send(edit self, message: Message?) {
  outcome = @cabin.step(message, @now)
  for event in outcome.log {
    @follow_rests(event)
    match event {
      :postponed(entry) => @seen[entry.appliance].is_delay_logged = true
      :presumed_off(entry) => @seen[entry.appliance].switch_off()
      :finished(entry) => {
        edit seen = @seen[entry.appliance]
        (seen.job_watts, seen.overdraw_watts, seen.is_delay_logged) = (none, 0, false)
      }
      :gave_up(entry) => @seen[entry.appliance].job_watts = none
      :stopped(entry) if @is_job_over(entry) => {
        @seen[entry.appliance].job_watts = none
        @end_job(entry.appliance)
      }
      else => {}
    }
  }

  if not @is_fresh(@engine_quiet_since) { @engine_quiet_since = none }
  @follow_orders(outcome)
  @follow_answers(message, outcome.log)
  @check_stops(outcome)
  if @most_ml is some(ml) and ml <= 4000 { @check_low_fuel(outcome) }
  if @now < @hush_end and outcome.orders.has(:start_generator) { @check_hushed_start(outcome) }
  if outcome.notices.last() is some(:status(status)) { @check_status(status) }
  if @seen["pump"].asked?.deadline == 0s { @check_due_pump(outcome) }

  // Rule 1
  expect @seen.values().filter(seen => seen.has_turn).sum(seen => @watts(seen)) <= @supply()
  for name, seen in @seen {
    expect not seen.has_turn or name == "heat_trace" or @is_reserve_safe()  // Rule 2
    expect seen.job_watts is none or seen.has_turn or seen.is_delay_logged  // Rule 7
  }
}

fn Referee.follow_answers(edit self, message: Message?, log: [Event]) {
  match message {
    some(:off(from) | :done(from) | :failed(from)) => _ = @unanswered.swap_remove(from.appliance)
    some(:running(from)) =>
      @unanswered.retain((name, stop) => name != from.appliance or not stop.is_opening)
    else => {}
  }

  @unanswered.retain((name, _) => not log.has(:presumed_off(About { appliance: name })))
}

// Rule 14, for a stop of any kind.
fn Referee.check_stops(edit self, outcome: Outcome) {
  for order in outcome.orders {
    if order is :start(start) and @unanswered.swap_remove(start.appliance) is some(last) {
      expect last.is_opening and @now - last.at >= 10s
    }

    :stop(stop) = order else continue
    edit last =
      @unanswered.get_or_insert(stop.appliance, Unanswered { at: @now, is_opening: false })
    if last.is_opening {
      expect @now - last.at >= 60s
      expect outcome.log.has(:not_stopping(About { appliance: stop.appliance })) == (last.at == 0s)
    }

    last.at = @now
  }

  for _, stop in @unanswered {
    expect @now - stop.at < if stop.is_opening { 60s } else { 10s }
  }
}

// Rule 10, and what optional work may use meanwhile. Halfway is 5000 Wh.
fn Referee.check_low_fuel(self, outcome: Outcome) {
  for name in ["washer", "saw"] {
    seen = @seen[name]
    is_new = is_started(name, outcome)
    if seen.has_turn and (is_new or not seen.is_unbreakable()) {
      expect not @is_fresh(@engine_heard_at) and @level.charge_wh >= 5000
    }

    if is_new and seen.granted is some(job) {
      expect (@level.charge_wh - 5000) * 3600 >= job.steady_watts * seen.run.seconds()
    }
  }

  if outcome.orders.has(:start_generator) {
    expect @level.charge_wh <= 2100
      or @seen.any((_, seen) => seen.is_unbreakable())
      or ["heat_trace", "pump"].any(name => @seen[name].job_watts is not none)
  }
}

// Rule 13. Only a cycle, or a charge just above the reserve, can be a threat to it here.
fn Referee.check_hushed_start(self, outcome: Outcome) {
  if outcome.log.has(:generator_starting(GeneratorStarting { reason: :reserve_threatened })) {
    expect @level.charge_wh <= 2100 or @seen.any((_, seen) => seen.is_unbreakable())
  } else {
    expect @seen["heat_trace"].job_watts is not none and not @seen["heat_trace"].has_turn
  }
}

// Rule 16. Nor may optional work that can pause stay on, or be started only to be paused.
fn Referee.check_due_pump(self, outcome: Outcome) {
  var cabin = copy @cabin
  next = cabin.step(:status, @now)
  some(:status(status)) = next.notices.last() else panic("it's answered")
  if not status.waiting.has(Postponed { appliance: "pump", reason: :low_charge }) { return }

  for name in ["washer", "saw"] {
    expect not is_started(name, next)
    if not @seen[name].is_unbreakable() {
      expect not is_started(name, outcome) and not status.turns.any(turn => turn == name)
    }
  }
}

fn is_started(name: Str, outcome: Outcome) -> Bool {
  outcome.orders.any(order => order is :start(start) and start.appliance == name)
}

fn Referee.check_status(edit self, status: Status) {
  expect (status.fuel_ml is none) == (@most_ml is none)
  expect (status.fuel_ml else 0) <= (@most_ml else 0)  // Rule 12
  @most_ml = status.fuel_ml.map(ml => Int(ml))
  expect status.turns == @seen.keys().filter(name => @seen[name].has_turn)
  expect status.waiting.map(job => job.appliance)
    == @seen.keys().filter(name => not @seen[name].has_turn and @seen[name].job_watts is not none)
}

fn Referee.is_job_over(self, stop: Stopped) -> Bool {
  is_time_up = @seen[stop.appliance].time_up_at is some(at) and @now >= at
  stop.reason is :overrun or (is_time_up and stop.reason is not :no_turn)
}

fn Referee.follow_rests(edit self, event: Event) {
  match event {
    :stopped(Stopped { appliance, reason: :failed | :no_answer | :overdraw }) => {
      edit rest = @rests.get_or_insert(appliance, Rest {})
      rest.until = @now + [30s, 2m, 10m][min(rest.failures, 2)]
      rest.failures += 1
    }
    :finished(entry) => @end_job(entry.appliance)
    :gave_up(entry) => @end_job(entry.appliance)
    else => {}
  }
}

fn Referee.end_job(edit self, name: Str) { @rests.get_or_insert(name, Rest {}).failures = 0 }

fn Referee.follow_orders(edit self, outcome: Outcome) {
  cycles_watts = @seen.values().filter(seen => seen.is_unbreakable()).sum(seen => @watts(seen))
  for order in outcome.orders {
    match order {
      :start(start) => {
        expect not @seen.any((_, seen) => @is_surging(seen))  // Rule 4
        expect not @seen.any((_, seen) => seen.hand_started_at is some(at) and @now - at < 5s)
        expect @now >= (@rests.get(start.appliance)?.until else 0s)
        @seen[start.appliance].start(1s * start.run_seconds, @now)
        expect start.run_seconds > 0
        expect @draw() <= @supply()  // Rule 5
      }
      :stop(stop) => {
        seen = @seen[stop.appliance]
        if seen.is_unbreakable() {
          is_on_reserve = stop.appliance != "heat_trace" and not @is_reserve_safe()
          expect cycles_watts > @supply() or is_on_reserve or @is_at_fault(seen)  // Rule 3
        }

        if seen.has_turn {
          @seen[stop.appliance] = Seen { ..seen, has_turn: false, stopped_at: @now }
        }
      }
      :start_generator => @is_engine_wanted = true
      :stop_generator => {
        expect @draw() <= @battery_watts()  // Rule 6
        (@is_engine_wanted, @engine_heard_at, @engine_last_stop) = (false, none, @now)
        @engine_quiet_since = @engine_quiet_since else @now
      }
    }
  }
}

fn Referee.is_at_fault(self, seen: Seen) -> Bool {
  request = seen.granted else return false
  if seen.running_since is some(since) {
    @now - since >= request.run + 2m
  } else {
    @now - seen.granted_at >= 10s
  }
}

fn Referee.play(edit self, step: Step) {
  match step {
    :ask(name, need, is_due, can_pause) => {
      request = Request {
        appliance: name.name,
        surge_watts: need.surge,
        steady_watts: need.steady,
        run: need.run,
        deadline: if is_due { 0s } else { 6h },
        can_pause,
      }

      edit seen = @seen[name.name]
      if not seen.has_turn {
        (seen.asked, seen.job_watts) = (request, max(need.steady, seen.overdraw_watts))
      }

      @send(:request(request))
    }
    :cooperate(gap) => {
      end = @now + gap.time
      while @now < end {
        @answer_orders()
        @now = min(@now + 30s, end)
        @play(:battery(@level))
      }
    }
    :silence(gap) => {
      @now += gap.time
      @send(none)
    }
    :battery(level) => {
      (@level, @read_at) = (level, @now)
      @send(:battery(Reading {
        charge_wh: level.charge_wh,
        max_watts: level.max_watts,
        load_watts: 0,
      }))
    }
    :sunshine => @send(:forecast(Sunshine { hourly_watts: List.filled(12, 5000) }))
    :tank(gauge) => {
      @most_ml = gauge.ml
      @send(:tank(events.Level { ml: gauge.ml }))
    }
    :hush(gap) => @hush(gap?.time else 0s)
    :status => {
      var unasked = copy @cabin
      _ = unasked.step(none, @now)
      @send(:status)
      expect @cabin == unasked
    }
    :engine(state) => {
      if state is not :running {
        (@engine_heard_at, @engine_quiet_since) = (none, none)
      } else if @engine_quiet_since is none or @now - @engine_last_stop >= 70s {
        (@engine_heard_at, @engine_quiet_since) = (@now, none)
      } else {
        @engine_quiet_since = @now
      }

      @send(:generator(GeneratorReport { state }))
    }
    :running(name) => {
      // One that hasn't started in the time to answer won't start at all.
      if not @is_surging(@seen[name.name]) { @seen[name.name].may_be_surging = false }
      edit seen = @seen[name.name]
      if seen.has_turn and not seen.is_unbreakable() {
        seen.time_up_at = seen.time_up_at else (@now + seen.run)
      }

      if not seen.may_be_on { seen.hand_started_at = @now }
      (seen.may_be_on, seen.running_since) = (true, seen.running_since else @now)
      watts = seen.granted?.steady_watts else 0
      if watts > (seen.job_watts else 0) {
        seen.overdraw_watts = max(seen.overdraw_watts, watts)
        seen.job_watts = seen.job_watts.map(_ => watts)
      }

      @send(:running(Running { appliance: name.name, watts }))
    }
    :off(name) => {
      seen = @seen[name.name]
      if not seen.has_turn or seen.running_since is not none { @seen[name.name].switch_off() }
      @send(:off(Named { appliance: name.name }))
    }
    :done(name) => {
      @seen[name.name] = Seen {}
      @send(:done(Named { appliance: name.name }))
    }
    :failed(name) => {
      @seen[name.name].switch_off()
      @send(:failed(Named { appliance: name.name }))
    }
  }
}

fn Referee.hush(edit self, length: Duration) {
  @hush_end = @now + length
  @send(:hush(HushLength { seconds: length.seconds() }))
}

fn Seen.switch_off(edit self) {
  (@has_turn, @may_be_on, @may_be_surging, @hand_started_at) = (false, false, false, none)
}

fn Referee.answer_orders(edit self) {
  if @is_engine_wanted { @play(:engine(:running)) }
  for name in Name.all {
    if @seen[name.name].may_be_on {
      @play(if @seen[name.name].has_turn { :running(name) } else { :off(name) })
    }
  }
}

test "the rules hold whatever the devices say" (level: Level, steps: List<(Step, Bool)>) {
  play_all(Referee.new(), level, steps)
}

test "the rules hold whatever the tank holds" (
  gauge: Gauge,
  level: Level,
  steps: List<(Step, Bool)>,
) {
  var referee = Referee.new()
  referee.play(:tank(gauge))
  play_all(referee, level, steps)
}

test "the rules hold through a long hush" (
  is_running: Bool,
  level: Level,
  steps: List<(Step, Bool)>,
) {
  var referee = Referee.new()
  if is_running { referee.play(:engine(:running)) }
  referee.play(:battery(level))
  referee.hush(24h)
  play_all(referee, level, steps)
}

test "the rules hold while a due pump waits through a hush" (
  need: Need,
  level: Level,
  steps: List<(Step, Bool)>,
) {
  var referee = Referee.new()
  referee.hush(24h)
  referee.play(:ask(:pump, need, true, true))
  play_all(referee, level, steps)
}

fn play_all(take referee: Referee, level: Level, steps: [(Step, Bool)]) {
  referee.play(:battery(level))
  for (step, is_answered) in steps {
    referee.play(step)
    if is_answered { referee.play(:cooperate(:surge)) }
  }
}
