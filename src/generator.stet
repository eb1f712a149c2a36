// Starting and stopping the generator, and counting its fuel. When to run it is the planner's
// business.
import ./appliance { retry_delay }
import ./config { Engine, Timing }
import ./events {
  Event, Fault, Fuel, GeneratorFailed, GeneratorStarting, Need, logged_ml, logged_seconds,
}
import ./units { Watts }

// Fuel is logged in instalments, so that a crash loses little of the record.
const fuel_interval = 10m

pub type Generator {
  pub readonly engine: Engine,
  pub readonly timing: Timing,
  pub readonly state: State = :off,
  failures: Int = 0,
  pub readonly retry_at: Duration = 0s,
}

pub type State = off | starting(ordered_at: Duration) | running(Run) | stopping(Stop)

pub data Run { since: Duration, heard_at: Duration, logged_until: Duration }

// `run` is none if it never said that it was running.
pub data Stop { since: Duration, ordered_at: Duration, run: Run? }

pub type Report = running | off | failed

// The running time and the fuel of its present run, up to `now`, that aren't in the log yet.
pub spec fn Generator.unlogged_seconds(self, now: Duration) -> Int {
  run = @run() else return 0
  (now - run.since).seconds() - (run.logged_until - run.since).seconds()
}

pub spec fn Generator.unlogged_ml(self, now: Duration) -> Int {
  run = @run() else return 0
  burned_ml(@engine, now - run.since) - burned_ml(@engine, run.logged_until - run.since)
}

spec fn burned_ml(engine: Engine, time: Duration) -> Int {
  time.seconds() * engine.fuel_ml_per_hour / 3600
}

// What has been burned up to `now`, whether it's in these lines or still to be logged. Nothing that
// happens at that moment may change it, so no fuel is left out of the log or entered twice.
pub spec fn Generator.fuel_account(self, log: [Event], now: Duration) -> (Int, Int) {
  (logged_seconds(log) + @unlogged_seconds(now), logged_ml(log) + @unlogged_ml(now))
}

// Only a generator that was starting or running begins a rest, and that's ten minutes at most.
pub spec fn Generator.rests_fairly(self, before: Generator, now: Duration) -> Bool {
  @retry_at == before.retry_at
    or (@retry_at <= now + 10m and before.state is :starting(_) | :running(_))
}

pub fn Generator.new(engine: Engine, timing: Timing) -> Generator { Generator { engine, timing } }

pub fn Generator.confirmed_watts(self, now: Duration) -> Watts {
  if @state is :running(run) and now - run.heard_at < @timing.report_lifetime {
    @engine.watts
  } else {
    0
  }
}

// Does nothing unless it's off, and has had its rest after a failure.
pub fn Generator.start(edit self, reason: Need, now: Duration, edit log: List<Event>) {
  if @state is not :off or now < @retry_at { return }
  @state = :starting(now)
  log.push(:generator_starting(GeneratorStarting { reason }))
}

pub fn Generator.stop(edit self, now: Duration) {
  :running(run) = @state else return
  @state = :stopping(Stop { since: now, ordered_at: now, run })
  @failures = 0
}

pub fn Generator.hear(edit self, report: Report, now: Duration, edit log: List<Event>) {
  claim @fuel_account(log, now) == (old self).fuel_account(old log, now)

  // A run lasts from its saying that it's running until it says otherwise.
  claim (@run() is not none) == (report is :running)
  claim if @run() is some(run) { run.heard_at == now }
  claim @rests_fairly(old self, now)

  if report is :running { return @hear_running(now, edit log) }
  match copy @state {
    :off => {}
    // An "off" may have been sent before the order to start arrived.
    :starting(_) => if report is :failed {
      @note_failure(:failed_to_start, now, edit log)
      @state = :off
    }
    :running(_) => {
      @note_failure(:stalled, now, edit log)
      @end_run(now, edit log)
    }
    :stopping(_) => @end_run(now, edit log)
  }
}

// A generator that somebody else started is used like any other.
fn Generator.hear_running(edit self, now: Duration, edit log: List<Event>) {
  if @run() is none { log.push(:generator_running) }
  earlier = @run() else Run { since: now, heard_at: now, logged_until: now }
  @set_run(Run { ..earlier, heard_at: now })
}

pub fn Generator.pass_time(edit self, now: Duration, edit log: List<Event>) {
  claim @fuel_account(log, now) == (old self).fuel_account(old log, now)
  claim if @run() is some(run) { now - run.logged_until < 10m }

  // Time ends a run only after a report's lifetime of silence.
  claim if (old self).run() is some(run) and @run() is none {
    now - run.heard_at >= @timing.report_lifetime
  }

  // It goes on counting as running for just as long as its last report does.
  claim if old @state is :running(before) and now - before.heard_at < @timing.report_lifetime {
    @state is :running(run) and run.heard_at == before.heard_at and @retry_at == old @retry_at
  } else {
    @state is not :running(_)
  }

  claim @rests_fairly(old self, now)

  if @run() is some(run) and now - run.logged_until >= fuel_interval { @log_fuel(now, edit log) }
  match copy @state {
    :off => {}
    :starting(ordered_at) => if now - ordered_at >= @engine.start { @abandon(now, edit log) }
    :running(run) => if now - run.heard_at >= @timing.report_lifetime { @abandon(now, edit log) }
    :stopping(stop) => if now - max(stop.since, stop.run?.heard_at else 0s)
        >= @timing.report_lifetime {
      @end_run(now, edit log)
    } else if now - stop.ordered_at >= @timing.answer {
      @state = :stopping(Stop { ..stop, ordered_at: now })
    }
  }
}

// It has gone quiet, but may be running, so it has to be told to stop.
fn Generator.abandon(edit self, now: Duration, edit log: List<Event>) {
  @note_failure(:no_answer, now, edit log)
  @state = :stopping(Stop { since: now, ordered_at: now, run: @run() })
}

// There's no last attempt, since freeze protection may depend on the next.
fn Generator.note_failure(edit self, reason: Fault, now: Duration, edit log: List<Event>) {
  @failures += 1
  @retry_at = now + retry_delay(@failures)
  log.push(:generator_failed(GeneratorFailed { reason, failures_in_a_row: @failures }))
}

fn Generator.end_run(edit self, now: Duration, edit log: List<Event>) {
  @log_fuel(now, edit log)
  if @run() is not none { log.push(:generator_off) }
  @state = :off
}

// Logs the fuel since the last instalment. They add up to the whole run's, however they're rounded.
pub fn Generator.log_fuel(edit self, now: Duration, edit log: List<Event>) {
  run = @run() else return
  (before, after) = ((run.logged_until - run.since).seconds(), (now - run.since).seconds())
  ml = after * @engine.fuel_ml_per_hour / 3600 - before * @engine.fuel_ml_per_hour / 3600
  log.push(:fuel(Fuel { seconds: after - before, ml }))
  @set_run(Run { ..run, logged_until: now })
}

fn Generator.run(self) -> Run? {
  match @state {
    :running(run) => run
    :stopping(stop) => stop.run
    :off | :starting(_) => none
  }
}

fn Generator.set_run(edit self, run: Run) {
  if edit @state is :stopping(stop) { stop.run = run } else { @state = :running(run) }
}
