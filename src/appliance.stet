// One appliance's way from a request, through a turn, to being off again. Whether it may have a
// turn is the switchboard's business.
//
// Times are counted from the worker's start.
import ./config { Priority, Timing }
import ./events { About, Delay, Event, Finished, Postponed, StopCause, Stopped }
import ./stopwatch { Stopwatch }
import ./units { Watts, energy }

// Freeze protection is tried for as long as it takes, and anything else this many times.
const max_attempts = 3

// How long a job waits as too big before its appliance's higher figure is dropped.
const figure_lifetime = 10m

pub data Job {
  surge_watts: Watts,  // the whole draw as it starts
  steady_watts: Watts,
  remaining: Duration,  // the running time that it still needs, as of the start of its turn
  deadline: Duration,
  can_pause: Bool,
  failures: Int = 0,
  logged_delays: List<Delay> = [],
  raised_from: Asked? = none,  // This is none unless a report has raised its watts.
} where steady_watts <= surge_watts

// What a job asked for, and how long it has waited as too big at a higher figure.
pub data Asked { surge_watts: Watts, steady_watts: Watts, too_big: Stopwatch = Stopwatch() }
  where steady_watts <= surge_watts

// An appliance is `starting` until it says that it's running, and then `surging` for a short while.
pub type Stage = starting | surging | steady

// `since` is when the turn was granted, and then when the appliance said that it was running.
pub data Turn { job: Job, stage: Stage, since: Duration }

// An order to stop, which the appliance hasn't confirmed. It may not have obeyed, so it goes on
// through the stages of its turn, and a surge lasts at least until the time to answer has passed.
pub data Stop {
  surge_watts: Watts,
  steady_watts: Watts,
  stage: Stage,
  since: Duration,
  ordered_at: Duration,
  heard_at: Duration,
  is_ignored: Bool = false,  // whether the time to answer has passed
  // When it came on without a turn, if that's less than a surge's time ago. It holds up the other
  // motors, but it's `steady`, since it's counted for just the watts that it reports.
  hand_started_at: Duration? = none,
  next: Job?,
} where steady_watts <= surge_watts

fn Stop.of_turn(turn: Turn, now: Duration, take next: Job?) -> Stop {
  Stop {
    surge_watts: turn.job.surge_watts,
    steady_watts: turn.job.steady_watts,
    stage: turn.stage,
    since: turn.since,
    ordered_at: now,
    heard_at: now,
    next,
  }
}

fn Stop.without_turn(watts: Watts, now: Duration, take next: Job?) -> Stop {
  Stop {
    surge_watts: watts,
    steady_watts: watts,
    stage: :steady,
    since: now,
    ordered_at: now,
    heard_at: now,
    hand_started_at: now,
    next,
  }
}

// What it may still be drawing.
fn Stop.watts(self) -> Watts {
  if @stage is :steady { @steady_watts } else { @surge_watts }
}

pub type State = idle | waiting(Job) | granted(Turn) | stopping(Stop)

// The stop that every appliance is given as the worker starts, at time 0. The appliance is most
// likely off, so this counts for no watts, and isn't a State.
pub type OpeningStop = first | repeat(ordered_at: Duration)

// An order to stop that an appliance has yet to answer. Each repeat is a new one.
pub type PendingStop = opening(OpeningStop) | counted(ordered_at: Duration)

pub data Appliance {
  name: Text,
  priority: Priority,
  state: State = :idle,
  // The most that it has said that it draws, where that was more than it had asked for. Its
  // requests don't know of that, so they count for at least this much until it has finished a job,
  // or the figure has lapsed.
  overdraw_watts: Watts = 0,
  // When its rest after a failure ends. It's the motor that rests, so a new job has to wait too.
  retry_at: Duration = 0s,
  delay: Delay = :starting_up,          // why it was last postponed
  opening_stop: OpeningStop? = :first,  // This is none once it has answered or had a turn.
}

pub type Report = running(Watts) | off | done | failed

pub fn Job.energy(self) -> Int { energy(@steady_watts, @remaining) }

// The surge and the steady draw in its request.
pub spec fn Job.asked_watts(self) -> (Int, Int) {
  if @raised_from is some(asked) {
    (asked.surge_watts, asked.steady_watts)
  } else {
    (@surge_watts, @steady_watts)
  }
}

fn Job.at_least(self, watts: Watts) -> Job {
  if watts <= @steady_watts { return self }
  Job {
    ..self,
    surge_watts: max(@surge_watts, watts),
    steady_watts: watts,
    raised_from: @raised_from else Asked { surge_watts: @surge_watts, steady_watts: @steady_watts },
  }
}

fn Job.with_too_big(self, too_big: Stopwatch) -> Job {
  Job { ..self, raised_from: @raised_from.map(asked => Asked { ..asked, too_big }) }
}

pub fn Turn.watts(self) -> Watts {
  if @stage is :steady { @job.steady_watts } else { @job.surge_watts }
}

pub fn Turn.remaining(self, now: Duration) -> Duration {
  if @stage is :starting { @job.remaining } else { max(@job.remaining - (now - @since), 0s) }
}

pub fn Appliance.has_turn(self) -> Bool { @state is :granted(_) }

pub fn Appliance.turn(self) -> Turn? {
  if @state is :granted(turn) { turn } else { none }
}

// The job that's waiting for a turn.
pub fn Appliance.next_job(self) -> Job? {
  match @state {
    :waiting(job) => job
    :stopping(stop) => stop.next
    :idle | :granted(_) => none
  }
}

// Its job, whether that has a turn or is waiting for one.
pub spec fn Appliance.job(self) -> Job? {
  match @state {
    :idle => none
    :waiting(job) => job
    :granted(turn) => turn.job
    :stopping(stop) => stop.next
  }
}

fn Appliance.job_watts(self) -> Watts {
  if @state is :granted(turn) { turn.job.steady_watts } else { @next_job()?.steady_watts else 0 }
}

pub spec fn Appliance.is_waiting(self) -> Bool { @job() is not none and @state is not :granted(_) }

// Whether it has a job, other than one that can pause and has run for all of its time.
pub spec fn Appliance.has_work(self, now: Duration) -> Bool {
  :granted(turn) = @state else return @job() is not none
  not turn.job.can_pause or turn.stage is :starting or now - turn.since < turn.job.remaining
}

// Whether its job is marked as having had a reason for its wait logged.
pub spec fn Appliance.is_marked_logged(self) -> Bool {
  @job() is some(job) and job.logged_delays.size > 0
}

pub fn Appliance.is_unbreakable(self) -> Bool {
  @state is :granted(turn) and not turn.job.can_pause
}

// Whether it was told to start, and hasn't yet said that it's running.
pub spec fn Appliance.is_starting(self) -> Bool {
  @state is :granted(Turn { stage: :starting, .. }) | :stopping(Stop { stage: :starting, .. })
}

// When its surge is counted from, or none if it isn't in one.
pub spec fn Appliance.surge_began(self) -> Duration? {
  match @state {
    :granted(turn) if turn.stage is not :steady => turn.since
    :stopping(stop) if stop.stage is not :steady => stop.since
    else => none
  }
}

// A motor that was told to stop as it started may be surging too.
pub fn Appliance.is_surging(self) -> Bool {
  claim result == (@surge_began() is not none)

  match @state {
    :idle | :waiting(_) => false
    :granted(turn) => turn.stage is not :steady
    :stopping(stop) => stop.stage is not :steady
  }
}

pub fn Appliance.hand_started_at(self) -> Duration? {
  if @state is :stopping(stop) { stop.hand_started_at } else { none }
}

// Whether it's starting, surging or within its time to answer a first stop. If so, it may be
// drawing far less than it's counted for.
pub fn Appliance.is_settling(self) -> Bool {
  @is_surging() or (@state is :stopping(stop) and not stop.is_ignored)
}

pub fn Appliance.granted_watts(self) -> Watts {
  if @state is :granted(turn) { turn.watts() } else { 0 }
}

// What its turn will draw once the surge is over.
pub fn Appliance.settled_watts(self) -> Watts {
  if @state is :granted(turn) { turn.job.steady_watts } else { 0 }
}

// What it's known to go on drawing once any surge is over.
pub spec fn Appliance.lasting_watts(self) -> Int {
  match @state {
    :idle | :waiting(_) => 0
    :granted(turn) => turn.job.steady_watts
    :stopping(stop) => stop.steady_watts
  }
}

// The most that it may be drawing, with a turn or without one.
pub fn Appliance.draw(self) -> Watts {
  claim result >= @lasting_watts()

  if @state is :stopping(stop) { stop.watts() } else { @granted_watts() }
}

// What it may be drawing although it has had time to stop.
pub fn Appliance.stuck_watts(self) -> Watts {
  if @state is :stopping(stop) and stop.is_ignored { stop.watts() } else { 0 }
}

pub fn Appliance.pending_stop(self) -> PendingStop? {
  match @state {
    :idle | :waiting(_) => :opening(try @opening_stop)
    :stopping(stop) => :counted(stop.ordered_at)
    :granted(_) => none
  }
}

// Whether it's within its time to answer a repeat of the opening stop.
pub fn Appliance.owes_answer(self, timing: Timing, now: Duration) -> Bool {
  @opening_stop is some(:repeat(at)) and now - at < timing.answer
}

// Appliances repeat a request until it's granted. So one that comes during a turn is an echo, and
// repeating one can't push its deadline back.
pub fn Appliance.request(edit self, asked: Job) {
  job = asked.at_least(@overdraw_watts)
  match edit @state {
    :idle => @state = :waiting(job)
    :waiting(earlier) => earlier = repeated(earlier, job)
    :granted(_) => {}
    :stopping(stop) => stop.next = if stop.next is some(earlier) {
      repeated(earlier, job)
    } else {
      job
    }
  }
}

fn repeated(earlier: Job, job: Job) -> Job {
  Job {
    ..job.with_too_big(earlier.raised_from?.too_big else Stopwatch()),
    deadline: min(earlier.deadline, job.deadline),
    failures: earlier.failures,
    logged_delays: copy earlier.logged_delays,
  }
}

// Logs each reason once for each wait.
pub fn Appliance.postpone(edit self, reason: Delay, edit log: List<Event>) {
  var job = @next_job() else return
  @delay = reason
  if job.logged_delays.has(reason) { return }
  job.logged_delays.push(reason)
  log.push(:postponed(Postponed { appliance: @name, reason }))
  @set_next_job(job)
}

// One wild report mustn't keep a job waiting for good, so its figure lapses if it's too big for
// long.
pub fn Appliance.age_figure(edit self, is_too_big: Bool, now: Duration, edit log: List<Event>) {
  job = @next_job() else return
  var asked = job.raised_from else return
  asked.too_big.set(is_too_big, now)
  if is_too_big and asked.too_big.time(now) >= figure_lifetime {
    @set_next_job(Job {
      ..job,
      surge_watts: asked.surge_watts,
      steady_watts: asked.steady_watts,
      raised_from: none,
    })

    @overdraw_watts = 0
    log.push(:figure_lapsed(About { appliance: @name }))
  } else {
    @set_next_job(Job { ..job, raised_from: asked })
  }
}

fn Appliance.set_next_job(edit self, take job: Job) {
  if edit @state is :stopping(stop) { stop.next = job } else { @state = :waiting(job) }
}

pub fn Appliance.start(edit self, now: Duration, edit log: List<Event>) {
  :waiting(job) = @state else panic("only a waiting job is granted a turn")
  afresh = Job { ..job.with_too_big(Stopwatch()), logged_delays: [] }
  @state = :granted(Turn { job: afresh, stage: :starting, since: now })
  @opening_stop = none
  log.push(:granted(About { appliance: @name }))
}

// Ends the turn, and keeps what's left of the job for a later one.
pub fn Appliance.interrupt(edit self, cause: StopCause, now: Duration, edit log: List<Event>) {
  proved require if @job() is some(job) { job.remaining > 0s }

  claim @surge_began() == (old self).surge_began() and @draw() == (old self).draw()
  claim @hand_started_at() is none
  claim (@job() is not none) == (old self).has_work(now)
  claim if (old self).job() is some(earlier) and @job() is some(job) {
    job.surge_watts == earlier.surge_watts
      and job.steady_watts == earlier.steady_watts
      and job.asked_watts() == earlier.asked_watts()
      and job.can_pause == earlier.can_pause
      and job.logged_delays == earlier.logged_delays
      and job.remaining > 0s
  }

  claim log == old log + [:stopped(Stopped { appliance: @name, reason: cause })]

  :granted(turn) = @state else panic("only a turn can be interrupted")
  @end_turn(turn, unfinished(turn, now), cause, now, edit log)
}

// A cycle that can't pause has to begin again. Any other job is over if it has no time left.
fn unfinished(turn: Turn, now: Duration) -> Job? {
  if not turn.job.can_pause { return turn.job }
  remaining = turn.remaining(now)
  if remaining > 0s { Job { ..turn.job, remaining } } else { none }
}

fn Appliance.end_turn(
  edit self,
  turn: Turn,
  take next: Job?,
  cause: StopCause,
  now: Duration,
  edit log: List<Event>,
) {
  @order_stop(Stop.of_turn(turn, now, next), cause, edit log)
}

// Ends a turn that went wrong, and keeps the job if it has attempts left.
fn Appliance.fail_turn(
  edit self,
  turn: Turn,
  cause: StopCause,
  now: Duration,
  edit log: List<Event>,
) {
  @end_turn(turn, none, cause, now, edit log)
  if @retry(turn, now, edit log) is some(job) { @request(job) }
}

fn Appliance.order_stop(edit self, take stop: Stop, cause: StopCause, edit log: List<Event>) {
  @state = :stopping(stop)
  log.push(:stopped(Stopped { appliance: @name, reason: cause }))
}

// `free_watts` is how much more its turn may draw.
pub fn Appliance.hear(
  edit self,
  report: Report,
  free_watts: Int,
  now: Duration,
  edit log: List<Event>,
) {
  @opening_stop = none
  if report is :running(watts) and watts > @job_watts() {
    @overdraw_watts = max(@overdraw_watts, watts)
  }

  if report is :done { @overdraw_watts = 0 }
  match copy @state {
    :idle => if report is :running(watts) {
      @order_stop(Stop.without_turn(watts, now, none), :no_turn, edit log)
    }
    :waiting(job) => match report {
      :running(watts) =>
        @order_stop(Stop.without_turn(watts, now, job.at_least(watts)), :no_turn, edit log)
      :done => @finish(job, now, edit log)
      :off | :failed => {}
    }
    :granted(turn) => match report {
      :running(watts) => @hear_running(turn, watts, free_watts, now, edit log)
      // Until it has started, an "off" may be a late answer to an earlier stop. After that,
      // somebody has switched it off, and wouldn't expect it to start again.
      :off => if turn.stage is not :starting { @finish(turn.job, now, edit log) }
      :done => @finish(turn.job, now, edit log)
      :failed => {
        log.push(:stopped(Stopped { appliance: @name, reason: :failed }))
        @wait_with(@retry(turn, now, edit log))
      }
    }
    :stopping(stop) => match report {
      :running(watts) => @state = :stopping(Stop {
        ..stop,
        surge_watts: max(stop.surge_watts, watts),
        steady_watts: max(stop.steady_watts, watts),
        stage: if stop.stage is :starting { :surging } else { stop.stage },
        since: if stop.stage is :starting { now } else { stop.since },
        heard_at: now,
        next: stop.next.map(job => job.at_least(watts)),
      })
      :off | :failed => @wait_with(stop.next)
      :done => if stop.next is some(job) { @finish(job, now, edit log) } else { @state = :idle }
    }
  }
}

// An appliance that draws more than it asked for keeps its turn only if the rest is free.
fn Appliance.hear_running(
  edit self,
  before: Turn,
  watts: Watts,
  free_watts: Int,
  now: Duration,
  edit log: List<Event>,
) {
  turn = Turn {
    job: before.job.at_least(watts),
    stage: if before.stage is :starting { :surging } else { before.stage },
    since: if before.stage is :starting { now } else { before.since },
  }

  if turn.watts() - before.watts() <= max(free_watts, 0) {
    @state = :granted(turn)
  } else {
    @fail_turn(turn, :overdraw, now, edit log)
  }
}

// An appliance that has been unplugged never says that it's off, and would hold its watts for ever.
// So a silent one counts as off once the whole cabin draws no more than half of what it would.
pub fn Appliance.check_meter(
  edit self,
  load_watts: Watts,
  timing: Timing,
  now: Duration,
  edit log: List<Event>,
) {
  :stopping(stop) = copy @state else return
  is_silent = stop.is_ignored and now - stop.heard_at >= timing.report_lifetime
  if is_silent and load_watts * 2 <= stop.steady_watts {
    log.push(:presumed_off(About { appliance: @name }))
    @wait_with(stop.next)
  }
}

fn Appliance.finish(edit self, job: Job, now: Duration, edit log: List<Event>) {
  seconds_late = max(now - job.deadline, 0s).seconds()
  log.push(:finished(Finished { appliance: @name, seconds_late }))
  (@state, @overdraw_watts) = (:idle, 0)
}

fn Appliance.wait_with(edit self, take next: Job?) {
  @state = if take next is some(job) { :waiting(job) } else { :idle }
}

// Begins a rest, and returns the job that has just failed if it's to be tried again.
fn Appliance.retry(edit self, turn: Turn, now: Duration, edit log: List<Event>) -> Job? {
  failures = turn.job.failures + 1
  @retry_at = now + retry_delay(failures)
  if failures >= max_attempts and @priority is not :freeze_protection {
    log.push(:gave_up(About { appliance: @name }))
    return none
  }

  unfinished(turn, now).map(job => Job { ..job, failures })
}

pub table retry_delay(failures: Int) -> Duration {
  1    => 30s
  2    => 2m
  else => 10m
}

pub fn Appliance.pass_time(edit self, timing: Timing, now: Duration, edit log: List<Event>) {
  match copy @state {
    :idle | :waiting(_) => @repeat_opening_stop(timing, now, edit log)
    :granted(turn) => if turn.stage is :starting {
      // It may have started all the same, so it has to be told to stop.
      if now - turn.since >= timing.answer { @fail_turn(turn, :no_answer, now, edit log) }
    } else if now - turn.since >= turn.job.remaining + timing.overrun {
      @end_turn(turn, none, :overrun, now, edit log)
    } else if now - turn.since >= timing.surge {
      @state = :granted(Turn { ..turn, stage: :steady })
    }
    :stopping(before) => {
      var stop = before
      if now - stop.ordered_at >= timing.answer {
        if not stop.is_ignored { log.push(:not_stopping(About { appliance: @name })) }
        (stop.ordered_at, stop.is_ignored) = (now, true)
      }

      if stop.is_ignored and now - stop.since >= timing.surge { stop.stage = :steady }
      if stop.hand_started_at is some(at) and now - at >= timing.surge {
        stop.hand_started_at = none
      }

      @state = :stopping(stop)
    }
  }
}

// An unanswered opening stop is repeated after each report lifetime. The first repeat is logged.
fn Appliance.repeat_opening_stop(edit self, timing: Timing, now: Duration, edit log: List<Event>) {
  last = @opening_stop else return
  ordered_at = if last is :repeat(at) { at } else { 0s }
  if now - ordered_at < timing.report_lifetime { return }
  if last is :first { log.push(:not_stopping(About { appliance: @name })) }
  @opening_stop = :repeat(now)
}
