// The safety rules. Every turn begins and ends here, so they hold whatever a planner asks for.
import ./appliance { Appliance, Job, Report }
import ./config { Config, Timing }
import ./events { About, Delay, Event, Postponed, StopCause, has_postponed, has_same_fuel }
import ./supply { Supply }
import ./units { Watts }

pub type Switchboard {
  pub readonly appliances: List<Appliance>,
  pub readonly supply: Supply = Supply {},
  // The allowance for what the meter has shown beyond the appliances' draw, such as the lights.
  pub readonly unmanaged_watts: Watts = 0,
}
  // Granted loads, with their surges, never exceed the confirmed supply.
  claim @appliances.sum(unit => unit.granted_watts()) <= @supply.watts()
  // Only freeze protection has a turn, unless the reserve is known to be safe.
  claim every unit in @appliances {
    if unit.has_turn() {
      unit.priority is :freeze_protection or @supply.is_reserve_safe()
    }
  }
  // No appliance becomes freeze protection, or takes another's name.
  claim every method { keeps_roles((old self).appliances, @appliances) }
  // The worker starts no two motors at once.
  claim @appliances.count(unit => unit.is_surging()) <= 1
  // Nothing that's done for another appliance ends an unbreakable cycle. The three exceptions each
  // claim when they may.
  claim every method except [hear, pass_time, set_supply] {
    keeps_cycles((old self).appliances, @appliances)
  }
  // An appliance's watts stay counted until it or the meter shows that they've gone.
  claim every method except [hear, read_meter] { keeps_watts((old self).appliances, @appliances) }
  // No job, with a turn or waiting for one, counts for less than its appliance was seen to need.
  claim every unit in @appliances {
    if unit.job() is some(job) { job.steady_watts >= unit.overdraw_watts }
  }
  // Only the appliance itself can take that figure back, unless it lapses.
  claim every method except [hear, age_figure] {
    keeps_overdraws((old self).appliances, @appliances)
  }
  // An order to stop doesn't end a surge. The three exceptions each claim what may.
  claim every method except [hear, pass_time, read_meter] {
    keeps_surges((old self).appliances, @appliances)
  }
  // A job isn't lost, even with its turn. The exceptions each claim when it may be.
  claim every method except [hear, pass_time, pause, set_supply] {
    every now: Duration { keeps_jobs((old self).appliances, @appliances, now) }
  }
  // Only a new request or a lapse can lower a job's watts.
  claim every method except [request, age_figure] {
    keeps_needs((old self).appliances, @appliances)
  }
  // Only a new request can change what it asked for, or make an unbreakable one able to pause.
  claim every method except [request] { keeps_requests((old self).appliances, @appliances) }
  // Only a grant begins a turn.
  claim every method except [grant] { begins_no_turn((old self).appliances, @appliances) }
  // Nothing that the worker decides makes what's counted more than the supply.
  claim every method except [hear, pass_time, read_meter, set_supply] {
    adds_no_overload(old self, self)
  }
  // No job waits for a turn, or is given one, with no time to run.
  claim have_time_to_run(@appliances)
  // Each wait is logged afresh.
  claim every unit in @appliances {
    if unit.is_marked_logged() { unit.is_waiting() }
  }
  // Only a reading can show that ungranted draw has gone, unless the allowance lapses.
  claim every method except [read_meter, lapse_allowance] {
    @unmanaged_watts == (old self).unmanaged_watts
  }

spec fn have_time_to_run(appliances: [Appliance]) -> Bool {
  every unit in appliances {
    if unit.job() is some(job) { job.remaining > 0s }
  }
}

spec fn keeps_roles(before: [Appliance], after: [Appliance]) -> Bool {
  after.size == before.size and every i in 0..before.size {
    after[i].name == before[i].name and after[i].priority == before[i].priority
  }
}

pub spec fn begins_no_turn(before: [Appliance], after: [Appliance]) -> Bool {
  after.size == before.size
    and every i in 0..before.size { before[i].has_turn() or not after[i].has_turn() }
}

// Each job that has a turn, or could be granted one, needs just what it did.
pub spec fn keeps_figures(before: [Appliance], after: [Appliance]) -> Bool {
  after.size == before.size and every i in 0..before.size {
    if after[i].state is :waiting(_) | :granted(_) {
      before[i].state is :waiting(_) | :granted(_)
        and after[i].priority == before[i].priority
        and before[i].job() is some(earlier)
        and after[i].job() is some(job)
        and job.surge_watts == earlier.surge_watts
        and job.steady_watts == earlier.steady_watts
        and job.remaining == earlier.remaining
        and job.deadline == earlier.deadline
        and job.can_pause == earlier.can_pause
    }
  }
}

pub spec fn adds_no_overload(before: Switchboard, after: Switchboard) -> Bool {
  excess_watts(before) > 0 or excess_watts(after) <= 0
}

spec fn excess_watts(board: Switchboard) -> Int {
  board.appliances.sum(unit => unit.draw()) + board.unmanaged_watts - board.supply.watts()
}

spec fn keeps_cycles(before: [Appliance], after: [Appliance]) -> Bool {
  after.size == before.size and every i in 0..before.size {
    if before[i].is_unbreakable() { after[i].is_unbreakable() }
  }
}

spec fn keeps_watts(before: [Appliance], after: [Appliance]) -> Bool {
  after.size == before.size
    and every i in 0..before.size { after[i].lasting_watts() >= before[i].lasting_watts() }
}

spec fn keeps_overdraws(before: [Appliance], after: [Appliance]) -> Bool {
  after.size == before.size
    and every i in 0..before.size { after[i].overdraw_watts == before[i].overdraw_watts }
}

pub spec fn keeps_jobs(before: [Appliance], after: [Appliance], now: Duration) -> Bool {
  after.size == before.size
    and every i in 0..before.size { not before[i].has_work(now) or after[i].has_work(now) }
}

spec fn keeps_needs(before: [Appliance], after: [Appliance]) -> Bool {
  after.size == before.size and every i in 0..before.size {
    if before[i].job() is some(earlier) and after[i].job() is some(job) {
      job.surge_watts >= earlier.surge_watts and job.steady_watts >= earlier.steady_watts
    }
  }
}

spec fn keeps_requests(before: [Appliance], after: [Appliance]) -> Bool {
  after.size == before.size and every i in 0..before.size {
    if before[i].job() is some(earlier) and after[i].job() is some(job) {
      job.asked_watts() == earlier.asked_watts() and job.can_pause == earlier.can_pause
    }
  }
}

spec fn keeps_surges(before: [Appliance], after: [Appliance]) -> Bool {
  after.size == before.size and every i in 0..before.size {
    keeps_surge(before[i], after[i]) and after[i].hand_started_at() == before[i].hand_started_at()
  }
}

spec fn keeps_surge(before: Appliance, after: Appliance) -> Bool {
  before.surge_began() is none
    or (after.surge_began() == before.surge_began() and after.draw() >= before.draw())
}

// A change logs no fuel, and marks no wait as logged unless the log has a line for it.
pub spec fn keeps_records(
  before: [Appliance],
  log_before: [Event],
  after: [Appliance],
  log_after: [Event],
) -> Bool {
  has_same_fuel(log_before, log_after) and keeps_marks(before, log_before, after, log_after)
}

pub spec fn keeps_marks(
  before: [Appliance],
  log_before: [Event],
  after: [Appliance],
  log_after: [Event],
) -> Bool {
  after.size == before.size and every i in 0..before.size {
    after[i].name == before[i].name
      and if lacks_line(after[i], log_after) { lacks_line(before[i], log_before) }
  }
}

spec fn lacks_line(unit: Appliance, log: [Event]) -> Bool {
  unit.is_marked_logged() and not has_postponed(log, unit.name)
}

spec fn keeps_through_stops(before: [Appliance], after: [Appliance], now: Duration) -> Bool {
  begins_no_turn(before, after)
    and keeps_surges(before, after)
    and keeps_jobs(before, after, now)
    and keeps_needs(before, after)
    and keeps_requests(before, after)
    and keeps_watts(before, after)
    and keeps_overdraws(before, after)
}

spec fn only_pauses(before: [Appliance], after: [Appliance], now: Duration) -> Bool {
  after.size == before.size and every i in 0..before.size {
    identical(after[i], before[i]) or is_paused(before[i], after[i], now)
  }
}

// It had a turn that could pause, and has been told to stop. It's counted just as it was.
spec fn is_paused(before: Appliance, after: Appliance, now: Duration) -> Bool {
  before.has_turn()
    and not before.is_unbreakable()
    and after.state is :stopping(_)
    and after.draw() == before.draw()
    and after.surge_began() == before.surge_began()
    and after.lasting_watts() == before.lasting_watts()
    and after.overdraw_watts == before.overdraw_watts
    and (after.job() is not none) == before.has_work(now)
}

spec fn granted_load(appliances: [Appliance]) -> Int {
  appliances.sum(unit => unit.granted_watts())
}

spec fn cycle_load(appliances: [Appliance]) -> Int {
  appliances.sum(unit => if unit.is_unbreakable() { unit.granted_watts() } else { 0 })
}

spec fn stuck_load(appliances: [Appliance]) -> Int {
  appliances.sum(unit => if unit.state is :stopping(stop) and stop.is_ignored {
    unit.draw()
  } else {
    0
  })
}

pub fn Switchboard.new(config: Config) -> Switchboard {
  // Each appliance has the priority that the owner gave it.
  claim every unit in result.appliances { config.appliances.get(unit.name) == unit.priority }

  Switchboard {
    appliances: config.appliances.map((name, priority) => Appliance { name, priority }),
  }
}

// The most that the cabin may be drawing.
pub fn Switchboard.draw(self) -> Int { @appliances.sum(unit => unit.draw()) + @unmanaged_watts }

pub fn Switchboard.request(edit self, index: Size, job: Job) {
  proved require job.logged_delays.is_empty() and job.raised_from is none
  proved require job.remaining > 0s

  // Outside its own turn, the request is taken as it stands, but for what the appliance has drawn.
  spec before = (old @appliances)[index]
  claim if not before.has_turn() {
    @appliances[index].job() is some(taken)
      and taken.surge_watts == max(job.surge_watts, before.overdraw_watts)
      and taken.steady_watts == max(job.steady_watts, before.overdraw_watts)
      and taken.asked_watts() == (job.surge_watts, job.steady_watts)
      and taken.can_pause == job.can_pause
      and taken.remaining == job.remaining
      and taken.deadline <= job.deadline
  }

  @appliances[index].request(job)
}

pub fn Switchboard.postpone(edit self, index: Size, reason: Delay, edit log: List<Event>) {
  // Each reason is logged once for each wait.
  spec before = (old @appliances)[index]
  claim if before.is_waiting() and before.job() is some(job) and not job.logged_delays.has(reason) {
    log == old log + [:postponed(Postponed { appliance: before.name, reason })]
      and @appliances[index].job() is some(marked)
      and marked.logged_delays == job.logged_delays + [reason]
  } else {
    log == old log and identical(@appliances[index].state, before.state)
  }

  // Nothing else changes, but that a waiting appliance keeps this as its latest reason.
  claim keeps_figures(old @appliances, @appliances)
  claim @supply == old @supply and @appliances[index].retry_at == before.retry_at
  claim @appliances[index].delay == if before.is_waiting() { reason } else { before.delay }
  claim every i, unit in old @appliances { i == index or identical(@appliances[i], unit) }
  claim keeps_records(old @appliances, old log, @appliances, log)

  @appliances[index].postpone(reason, edit log)
}

// `is_too_big` is whether the appliance's job is waiting for that reason.
pub fn Switchboard.age_figure(
  edit self,
  index: Size,
  is_too_big: Bool,
  now: Duration,
  edit log: List<Event>,
) {
  // A higher figure lapses after ten minutes of that, and the job counts for what it asked for.
  spec before = (old @appliances)[index]
  claim if is_too_big
      and before.is_waiting()
      and before.job() is some(earlier)
      and earlier.raised_from is some(asked)
      and asked.too_big.time(now) >= 10m {
    @appliances[index].overdraw_watts == 0
      and @appliances[index].job() is some(job)
      and (job.surge_watts, job.steady_watts) == earlier.asked_watts()
      and log == old log + [:figure_lapsed(About { appliance: before.name })]
  } else {
    keeps_overdraws(old @appliances, @appliances)
      and keeps_needs(old @appliances, @appliances)
      and log == old log
  }

  claim every i, unit in old @appliances { i == index or identical(@appliances[i], unit) }
  claim keeps_records(old @appliances, old log, @appliances, log)

  @appliances[index].age_figure(is_too_big, now, edit log)
}

// Grants a waiting appliance its turn if that's safe, or else returns why it isn't.
pub fn Switchboard.grant(edit self, index: Size, now: Duration, edit log: List<Event>) -> Delay? {
  // A new turn also leaves room for the appliances that haven't yet said that they're off.
  claim if result is none {
    @appliances[index].has_turn()
      and @appliances.sum(unit => unit.draw()) + @unmanaged_watts <= @supply.watts()
  }

  // It refuses only for a reason that's true.
  claim if result is some(reason) {
    match reason {
      :no_reading =>
        @supply.spare_wh is none and @appliances[index].priority is not :freeze_protection
      :reserve => @supply.spare_wh is some(spare_wh)
        and spare_wh < 0
        and @appliances[index].priority is not :freeze_protection
      :staggered => any unit in @appliances {
        unit.surge_began() is not none or unit.hand_started_at() is not none
      }
      :no_room => @appliances[index].job() is some(asked)
        and @appliances.sum(unit => unit.draw()) + @unmanaged_watts + asked.surge_watts
          > @supply.watts()
      else => false
    }
  }

  claim if result is not none { identical(self, old self) }
  claim keeps_figures(old @appliances, @appliances)
  claim every i, unit in old @appliances { i == index or identical(@appliances[i], unit) }

  // The other claims see the turn as it was requested: with its whole surge, and unbreakable if it
  // can't pause.
  claim if result is none and (old @appliances)[index].state is :waiting(asked) {
    @appliances[index].granted_watts() == asked.surge_watts
      and @appliances[index].is_surging()
      and @appliances[index].is_unbreakable() == not asked.can_pause
  }

  // It's the only motor in its surge, and starts at no less than it was last seen to need.
  claim if result is none {
    @appliances[index].surge_began() == now
      and every unit in old @appliances {
        unit.surge_began() is none and unit.hand_started_at() is none
      }
      and @appliances[index].draw() >= (old @appliances)[index].overdraw_watts
  }

  claim keeps_records(old @appliances, old log, @appliances, log)

  :waiting(job) = @appliances[index].state else panic("only a waiting job is offered a turn")
  if @appliances[index].priority is not :freeze_protection and not @supply.is_reserve_safe() {
    return if @supply.spare_wh is none { :no_reading } else { :reserve }
  }

  if @appliances.any(unit => unit.is_surging() or unit.hand_started_at() is not none) {
    return :staggered
  }

  if @draw() + job.surge_watts > @supply.watts() { return :no_room }
  @appliances[index].start(now, edit log)
  none
}

// Pauses an appliance, if it has a turn that can pause.
pub fn Switchboard.pause(
  edit self,
  index: Size,
  cause: StopCause,
  now: Duration,
  edit log: List<Event>,
) {
  claim @appliances[index].is_unbreakable() or not @appliances[index].has_turn()
  claim every i, unit in old @appliances { i == index or identical(@appliances[i], unit) }
  claim keeps_figures(old @appliances, @appliances)
  claim keeps_jobs(old @appliances, @appliances, now)
  claim keeps_records(old @appliances, old log, @appliances, log)

  if @appliances[index].has_turn() and not @appliances[index].is_unbreakable() {
    @appliances[index].interrupt(cause, now, edit log)
  }
}

pub fn Switchboard.hear(
  edit self,
  index: Size,
  report: Report,
  now: Duration,
  edit log: List<Event>,
) {
  // What one appliance says can't end another's turn, except that work which can pause gives way to
  // a cycle that draws more and goes on.
  spec before = (old @appliances)[index]
  claim @appliances.size == (old @appliances).size
  claim every i, unit in old @appliances {
    if i != index and not identical(@appliances[i], unit) {
      is_paused(unit, @appliances[i], now)
        and @appliances[index].is_unbreakable()
        and @appliances[index].draw() > before.draw()
    }
  }

  // A higher figure counts whenever it comes, and a lower one changes nothing.
  claim if report is :running(watts) {
    @appliances[index].lasting_watts() == max((old @appliances)[index].lasting_watts(), watts)
  }

  // Saying that it's running costs it its turn only if it draws more, and there's no room for that.
  claim if report is :running(watts) and before.has_turn() and not @appliances[index].has_turn() {
    watts > before.draw()
      and @appliances.sum(unit => unit.draw()) + @unmanaged_watts > @supply.watts()
  }

  // A cycle needs room only beside the other cycles and the appliances that won't stop.
  claim if report is :running(watts) and before.is_unbreakable() {
    @appliances[index].is_unbreakable()
      == (watts <= before.draw()
        or cycle_load(old @appliances) - before.draw() + watts + stuck_load(old @appliances)
          <= @supply.watts())
  }

  // A figure above what its job asked for is kept until it has finished a job.
  claim @appliances[index].overdraw_watts == match report {
    :running(watts) if watts > (before.job()?.steady_watts else 0) =>
      max(before.overdraw_watts, watts)
    :done => 0
    :off if before.state is :granted(turn) and turn.stage is not :starting => 0
    else => before.overdraw_watts
  }

  // An appliance that says that it has stopped frees its watts. A waiting job stays until it's
  // withdrawn.
  claim if report is :done | :failed or (report is :off and not before.has_turn()) {
    @appliances[index].draw() == 0
  }

  claim if before.is_waiting() and report is not :done { @appliances[index].is_waiting() }

  // Saying that it's running doesn't end a surge, and the first such report begins it afresh.
  claim if report is :running(_) { @appliances[index].draw() >= before.draw() }
  claim if report is :running(_) {
    @appliances[index].surge_began()
      == if before.is_starting() { now } else { before.surge_began() }
  }

  // A start by hand counts from its first report, and later ones don't prolong it.
  claim @appliances[index].hand_started_at() == match report {
    :running(_) => if before.state is :idle | :waiting(_) { now } else { before.hand_started_at() }
    :off | :done | :failed => none
  }

  claim keeps_records(old @appliances, old log, @appliances, log)

  cycle_watts = unbreakable_watts(@appliances)
  taken_watts = if @appliances[index].is_unbreakable() {
    cycle_watts + stuck_watts(@appliances)
  } else {
    @draw()
  }

  @appliances[index].hear(report, @supply.watts() - taken_watts, now, edit log)
  if unbreakable_watts(@appliances) > cycle_watts {
    pause_to_fit(edit @appliances, @supply.watts(), :making_room, now, edit log)
  }
}

pub fn Switchboard.pass_time(edit self, timing: Timing, now: Duration, edit log: List<Event>) {
  // Time ends a turn only if the appliance has failed to start, or has overrun.
  claim @appliances.size == (old @appliances).size
  claim every i, unit in old @appliances {
    if unit.state is :granted(turn) and not @appliances[i].has_turn() {
      now - turn.since
        >= if turn.stage is :starting { timing.answer } else { turn.job.remaining + timing.overrun }
    }
  }

  // No appliance that has overrun keeps its turn.
  claim every unit in @appliances {
    if unit.state is :granted(turn) and turn.stage is not :starting {
      now - turn.since < turn.job.remaining + timing.overrun
    }
  }

  claim every i, unit in old @appliances {
    if unit.is_waiting() { @appliances[i].is_waiting() }
  }

  // A surge doesn't hold up the other motors for longer than it has to.
  claim every unit in @appliances {
    if unit.surge_began() is some(began) {
      match unit.state {
        :stopping(stop) if not stop.is_ignored => now - stop.ordered_at < timing.answer
        :granted(turn) if turn.stage is :starting => now - began < timing.answer
        else => now - began < timing.surge
      }
    }
  }

  // A start by hand holds them up for just a surge's time.
  claim every i, unit in old @appliances {
    @appliances[i].hand_started_at()
      == if unit.hand_started_at() is some(began) and now - began < timing.surge {
        began
      } else {
        none
      }
  }

  // Time ends a surge only when it has lasted its whole length, and not while the appliance is
  // within its time to answer an order.
  claim every i, unit in old @appliances {
    if unit.surge_began() is some(began) and not keeps_surge(unit, @appliances[i]) {
      now - began >= timing.surge and match unit.state {
        :stopping(stop) => stop.is_ignored or now - stop.ordered_at >= timing.answer
        else => not unit.is_starting()
      }
    }
  }

  claim keeps_records(old @appliances, old log, @appliances, log)

  for edit unit in @appliances {
    invariant keeps_records(old @appliances, old log, @appliances, log)

    unit.pass_time(timing, now, edit log)
  }
}

pub fn Switchboard.read_meter(
  edit self,
  load_watts: Watts,
  timing: Timing,
  now: Duration,
  edit log: List<Event>,
) {
  // Every watt on the meter is counted.
  claim @appliances.sum(unit => unit.draw()) + @unmanaged_watts >= load_watts

  // The meter shows that an appliance's watts have gone only if it reads half of them or less.
  claim @appliances.size == (old @appliances).size
  claim every i, unit in old @appliances {
    @appliances[i].lasting_watts() == unit.lasting_watts() or load_watts * 2 <= unit.lasting_watts()
  }

  claim every i, unit in old @appliances {
    (keeps_surge(unit, @appliances[i])
        and @appliances[i].hand_started_at() == unit.hand_started_at())
      or load_watts * 2 <= unit.lasting_watts()
  }

  // While an appliance is counted for watts that it may not be drawing, a reading can't show that
  // anything has gone. Any other sets the allowance afresh.
  spec is_in_doubt = (old @appliances).any(
    unit => unit.is_surging() or (unit.state is :stopping(stop) and not stop.is_ignored)
  )
  spec least_watts = if is_in_doubt { old @unmanaged_watts } else { 0 }
  claim @unmanaged_watts == max(load_watts - @appliances.sum(unit => unit.draw()), least_watts)

  claim keeps_records(old @appliances, old log, @appliances, log)

  kept_watts = if @appliances.any(unit => unit.is_settling()) { @unmanaged_watts } else { 0 }
  for edit unit in @appliances {
    invariant keeps_records(old @appliances, old log, @appliances, log)

    unit.check_meter(load_watts, timing, now, edit log)
  }

  @unmanaged_watts = max(load_watts - @appliances.sum(unit => unit.draw()), kept_watts)
}

pub fn Switchboard.lapse_allowance(edit self, edit log: List<Event>) {
  claim @unmanaged_watts == 0
  claim log == if old @unmanaged_watts > 0 { old log + [:allowance_lapsed] } else { old log }
  claim keeps_records(old @appliances, old log, @appliances, log)

  if @unmanaged_watts > 0 { log.push(:allowance_lapsed) }
  @unmanaged_watts = 0
}

// Ends the turns that this supply can't carry.
pub fn Switchboard.set_supply(edit self, supply: Supply, now: Duration, edit log: List<Event>) {
  claim @supply == supply
  claim keeps_jobs(old @appliances, @appliances, now)

  // It ends no turn that it needn't.
  spec is_enough = (old @appliances).sum(unit => unit.draw()) <= supply.watts()
    and (supply.is_reserve_safe() or not (old @supply).is_reserve_safe())
  claim if is_enough { identical(@appliances, old @appliances) }

  // A cycle is broken only if the cycles alone are more than the supply, or to save the reserve.
  claim @appliances.size == (old @appliances).size
  claim every i, unit in old @appliances {
    if unit.is_unbreakable() and not @appliances[i].is_unbreakable() {
      cycle_load(old @appliances) > supply.watts()
        or (unit.priority is not :freeze_protection and not supply.is_reserve_safe())
    }
  }

  claim keeps_records(old @appliances, old log, @appliances, log)

  prove cycle_load(@appliances) <= @appliances.sum(unit => unit.draw())
    and granted_load(@appliances) + stuck_load(@appliances) <= @appliances.sum(unit => unit.draw())

  @supply = supply
  if not supply.is_reserve_safe() {
    cause: StopCause = if supply.spare_wh is none { :no_reading } else { :reserve }
    for index in 0..@appliances.size {
      invariant cycle_load(@appliances) <= cycle_load(old @appliances)
      invariant keeps_through_stops(old @appliances, @appliances, now)
      invariant if is_enough { identical(@appliances, old @appliances) }
      invariant keeps_records(old @appliances, old log, @appliances, log)

      if @appliances[index].has_turn() and @appliances[index].priority is not :freeze_protection {
        @appliances[index].interrupt(cause, now, edit log)
      }
    }
  }

  spec after_reserve = @appliances
  while unbreakable_watts(@appliances) > supply.watts() {
    invariant cycle_load(after_reserve) > supply.watts() or identical(@appliances, after_reserve)
    invariant keeps_through_stops(old @appliances, @appliances, now)
    invariant if is_enough { identical(@appliances, old @appliances) }
    invariant keeps_records(old @appliances, old log, @appliances, log)

    index = next_to_shed(@appliances, true, supply.watts()) else panic("a cycle is drawing power")
    @appliances[index].interrupt(:supply_fell, now, edit log)
  }

  pause_to_fit(edit @appliances, supply.watts(), :supply_fell, now, edit log)
}

// Pauses the work that doesn't fit beside the cycles and the appliances that won't stop.
fn pause_to_fit(
  edit appliances: List<Appliance>,
  supply_watts: Int,
  cause: StopCause,
  now: Duration,
  edit log: List<Event>,
) {
  proved require have_time_to_run(appliances)

  claim have_time_to_run(appliances)
  claim if cycle_load(old appliances) <= supply_watts { granted_load(appliances) <= supply_watts }
  claim if granted_load(old appliances) + stuck_load(old appliances) <= supply_watts {
    identical(appliances, old appliances)
  }

  claim only_pauses(old appliances, appliances, now) and keeps_cycles(old appliances, appliances)
  claim keeps_through_stops(old appliances, appliances, now)
  claim keeps_records(old appliances, old log, appliances, log)

  while appliances.sum(unit => unit.granted_watts()) + stuck_watts(appliances) > supply_watts {
    invariant cycle_load(appliances) == cycle_load(old appliances)
    invariant if granted_load(old appliances) + stuck_load(old appliances) <= supply_watts {
      identical(appliances, old appliances)
    }

    invariant only_pauses(old appliances, appliances, now)
    invariant keeps_through_stops(old appliances, appliances, now)
    invariant keeps_records(old appliances, old log, appliances, log)

    room = supply_watts - unbreakable_watts(appliances) - stuck_watts(appliances)
    index = next_to_shed(appliances, false, room) else break
    appliances[index].interrupt(cause, now, edit log)
  }
}

fn stuck_watts(appliances: [Appliance]) -> Int { appliances.sum(unit => unit.stuck_watts()) }

fn unbreakable_watts(appliances: [Appliance]) -> Int {
  appliances.sum(unit => if unit.is_unbreakable() { unit.granted_watts() } else { 0 })
}

// Chooses among the unbreakable turns, or among the others. They fill the room by priority and then
// by age, and the first that doesn't fit has to go. That may leave room for those behind it.
fn next_to_shed(appliances: [Appliance], is_unbreakable: Bool, room: Int) -> Size? {
  claim if result is none {
    every unit in appliances {
      not unit.has_turn() or unit.is_unbreakable() != is_unbreakable
    }
  }

  claim if result is some(index) {
    index < appliances.size
      and appliances[index].has_turn()
      and appliances[index].is_unbreakable() == is_unbreakable
  }

  var chosen: Size? = none, chosen_rank = (false, (0, 0s))
  for index, unit in appliances {
    :granted(turn) = unit.state else continue
    place = (Int(unit.priority), turn.since)
    rank = (watts_through(appliances, is_unbreakable, place) <= room, place)
    if unit.is_unbreakable() == is_unbreakable and (chosen is none or rank < chosen_rank) {
      (chosen, chosen_rank) = (index, rank)
    }
  }

  chosen
}

// What the turns of one kind draw, up to and including the one with this priority and age.
fn watts_through(appliances: [Appliance], is_unbreakable: Bool, place: (Int, Duration)) -> Int {
  appliances.sum(unit => {
    :granted(turn) = unit.state else return 0
    is_counted =
      unit.is_unbreakable() == is_unbreakable and (Int(unit.priority), turn.since) <= place
    if is_counted { turn.watts() } else { 0 }
  })
}
