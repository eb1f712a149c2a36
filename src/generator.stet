// Starting and stopping the generator, and counting its fuel. When to run it is the planner's
// business.
import ./appliance { retry_delay }
import ./config { Engine, Timing }
import ./events {
  Event, Fault, Fuel, GeneratorFailed, GeneratorStarting, Need, logged_ml, logged_seconds,
}
import ./units { Watts }

// Fuel is logged in instalments, so that a crash loses little of the record.
const fuel_interval = 10m

pub type Generator {
  pub readonly engine: Engine,
  pub readonly timing: Timing,
  pub readonly state: State = :off,
  failures: Int = 0,
  pub readonly retry_at: Duration = 0s,
  ran_until: Duration = 0s,  // when its last run ended
}

pub type State =
  | off
  | starting(ordered_at: Duration)
  | running(Run)
  // It hasn't reported in time, so it's no supply. But it may be running, and may be carrying the
  // cabin, so it hasn't yet been told to stop.
  | quiet(run: Run?)
  | stopping(Stop)

pub data Run { since: Duration, heard_at: Duration, logged_until: Duration }

// `run` is none if it never said that it was running.
pub data Stop { since: Duration, ordered_at: Duration, run: Run? }

pub type Report = running | off | failed

// The running time and the fuel of its present run, up to `now`, that aren't in the log yet.
pub spec fn Generator.unlogged_seconds(self, now: Duration) -> Int {
  run = @run() else return 0
  (now - run.since).seconds() - (run.logged_until - run.since).seconds()
}

pub spec fn Generator.unlogged_ml(self, now: Duration) -> Int {
  run = @run() else return 0
  burned_ml(@engine, now - run.since) - burned_ml(@engine, run.logged_until - run.since)
}

spec fn burned_ml(engine: Engine, time: Duration) -> Int {
  time.seconds() * engine.fuel_ml_per_hour / 3600
}

// What has been burned up to `now`, whether it's in these lines or still to be logged. Nothing that
// happens at that moment may change it, so no fuel is left out of the log or entered twice.
pub spec fn Generator.fuel_account(self, log: [Event], now: Duration) -> (Int, Int) {
  (logged_seconds(log) + @unlogged_seconds(now), logged_ml(log) + @unlogged_ml(now))
}

// Only a generator that was starting or running begins a rest, and that's ten minutes at most.
pub spec fn Generator.rests_fairly(self, before: Generator, now: Duration) -> Bool {
  @retry_at == before.retry_at
    or (@retry_at <= now + 10m and before.state is :starting(_) | :running(_))
}

// It hasn't been told to stop since it was `before`, not even as a repeat.
pub spec fn State.has_no_new_stop(self, before: State) -> Bool {
  if self is :stopping(stop) {
    before is :stopping(earlier) and earlier.ordered_at == stop.ordered_at
  }
}

pub fn Generator.new(engine: Engine, timing: Timing) -> Generator { Generator { engine, timing } }

pub fn Generator.confirmed_watts(self, now: Duration) -> Watts {
  if @state is :running(run) and now - run.heard_at < @timing.report_lifetime {
    @engine.watts
  } else {
    0
  }
}

// Whether it's taken to be burning fuel. It may be, without being supply.
pub fn Generator.is_burning(self) -> Bool { @run() is not none }

pub fn Generator.time_off(self, now: Duration) -> Duration {
  if @run() is none { now - @ran_until } else { 0s }
}

// Does nothing unless it's off or quiet, and has had its rest after a failure.
pub fn Generator.start(edit self, reason: Need, now: Duration, edit log: List<Event>) {
  if @state is not (:off | :quiet(_)) or now < @retry_at { return }
  @end_run(now, edit log)
  @state = :starting(now)
  log.push(:generator_starting(GeneratorStarting { reason }))
}

// Whether it has gone quiet, or has had its time to answer a stop.
pub fn Generator.is_owed_stop(self, now: Duration) -> Bool {
  @state is :quiet(_) or (@state is :stopping(stop) and now - stop.ordered_at >= @timing.answer)
}

// Tells it to stop, or repeats that. Nothing else here does, since only the caller knows whether
// the battery can take over.
pub fn Generator.stop(edit self, now: Duration) {
  if @state is :running(_) { @failures = 0 }
  since = if @state is :stopping(stop) { stop.since } else { now }
  @state = :stopping(Stop { since, ordered_at: now, run: @run() })
}

pub fn Generator.hear(edit self, report: Report, now: Duration, edit log: List<Event>) {
  claim @fuel_account(log, now) == (old self).fuel_account(old log, now)

  // A run lasts from its saying that it's running until it says otherwise.
  claim (@run() is not none) == (report is :running)
  claim if @run() is some(run) { run.heard_at == now }
  claim @rests_fairly(old self, now) and @state.has_no_new_stop(old @state)

  if report is :running { return @hear_running(now, edit log) }
  match copy @state {
    :off => {}
    // An "off" may have been sent before the order to start arrived.
    :starting(_) => if report is :failed {
      @note_failure(:failed_to_start, now, edit log)
      @state = :off
    }
    :running(_) => {
      @note_failure(:stalled, now, edit log)
      @end_run(now, edit log)
    }
    :quiet(_) | :stopping(_) => @end_run(now, edit log)
  }
}

// A generator that somebody else started is used like any other. So is one that's still running
// long after its last stop, which the load has kept from being repeated.
fn Generator.hear_running(edit self, now: Duration, edit log: List<Event>) {
  if @run() is none { log.push(:generator_running) }
  earlier = @run() else Run { since: now, heard_at: now, logged_until: now }
  run = Run { ..earlier, heard_at: now }
  if @state is :stopping(stop)
      and now - stop.ordered_at < @timing.answer + @timing.report_lifetime {
    @set_run(run)
  } else {
    @state = :running(run)
  }
}

pub fn Generator.pass_time(edit self, now: Duration, edit log: List<Event>) {
  claim @fuel_account(log, now) == (old self).fuel_account(old log, now)
  claim if @run() is some(run) { now - run.logged_until < 10m }

  // Time ends a run only after a report's lifetime of silence.
  claim if (old self).run() is some(run) and @run() is none {
    now - run.heard_at >= @timing.report_lifetime
  }

  // It goes on counting as running for just as long as its last report does.
  claim if old @state is :running(before) and now - before.heard_at < @timing.report_lifetime {
    @state is :running(run) and run.heard_at == before.heard_at and @retry_at == old @retry_at
  } else {
    @state is not :running(_)
  }

  claim @rests_fairly(old self, now) and @state.has_no_new_stop(old @state)

  if @run() is some(run) and now - run.logged_until >= fuel_interval { @log_fuel(now, edit log) }
  match copy @state {
    :off | :quiet(_) => {}
    :starting(ordered_at) => if now - ordered_at >= @engine.start { @abandon(now, edit log) }
    :running(run) => if now - run.heard_at >= @timing.report_lifetime { @abandon(now, edit log) }
    :stopping(stop) => if now - max(stop.since, stop.run?.heard_at else 0s)
        >= @timing.report_lifetime {
      @end_run(now, edit log)
    }
  }
}

fn Generator.abandon(edit self, now: Duration, edit log: List<Event>) {
  @note_failure(:no_answer, now, edit log)
  @state = :quiet(@run())
}

// There's no last attempt, since freeze protection may depend on the next.
fn Generator.note_failure(edit self, reason: Fault, now: Duration, edit log: List<Event>) {
  @failures += 1
  @retry_at = now + retry_delay(@failures)
  log.push(:generator_failed(GeneratorFailed { reason, failures_in_a_row: @failures }))
}

fn Generator.end_run(edit self, now: Duration, edit log: List<Event>) {
  @log_fuel(now, edit log)
  if @run() is not none {
    log.push(:generator_off)
    @ran_until = now
  }

  @state = :off
}

// Logs the fuel since the last instalment. They add up to the whole run's, however they're rounded.
pub fn Generator.log_fuel(edit self, now: Duration, edit log: List<Event>) {
  run = @run() else return
  (before, after) = ((run.logged_until - run.since).seconds(), (now - run.since).seconds())
  log.push(:fuel(Fuel { seconds: after - before, ml: @burned_between(run.logged_until, now) }))
  @set_run(Run { ..run, logged_until: now })
}

// The millilitres that it burns between two times in its present run, or 0 if it has none.
pub fn Generator.burned_between(self, from: Duration, until: Duration) -> Int {
  run = @run() else return 0
  (before, after) = ((from - run.since).seconds(), (until - run.since).seconds())
  after * @engine.fuel_ml_per_hour / 3600 - before * @engine.fuel_ml_per_hour / 3600
}

fn Generator.run(self) -> Run? {
  match @state {
    :running(run) => run
    :quiet(run) => run
    :stopping(stop) => stop.run
    :off | :starting(_) => none
  }
}

fn Generator.set_run(edit self, run: Run) {
  match edit @state {
    :running(held) => held = run
    :quiet(held) => held = run
    :stopping(stop) => stop.run = run
    :off | :starting(_) => panic("it has a run")
  }
}
