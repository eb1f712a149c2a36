// The policy: who goes next, and who waits. It only proposes, and the switchboard decides what's
// safe.
part planner/sums

import ./appliance { Appliance, Job, Turn, retry_delay }
import ./charging { Charging }
import ./config { Config, Priority }
import ./events { Delay, Need }
import ./hush { Hush }
import ./progress {
  counted_watts, cycle_turn, has_charge_for, have_essentials_charge, is_at_reserve,
  is_charging_futile, is_clear, is_cycle_short, is_due, is_fuel_wasted, is_generator_idle,
  is_generator_spare, is_generator_unwanted, is_generator_useless, is_halfway,
  is_protection_stranded, is_ready, is_reserve_clear, is_safe_to_hush, is_shut_out, is_stranded,
  is_within_fuel, lacks_fuel, longer_uses_more, surge_wh, time_ahead, turn_wh, unrationed_turn_wh,
  unrationed_wh, used_wh, watt_hours,
}
import ./sunshine { Forecast }
import ./switchboard { Switchboard }
import ./tank { Tank }
import ./units { Watts, covers, energy, less_is_covered }

// How far ahead to look for a threat to the reserve.
const lookahead = 15m

// The generator may run for a job that waits this long for a turn to end, but no longer.
const short_wait = 15m

// The generator can stop with the charge for this much of the work that can pause.
const work_window = 4h

pub data Outlook {
  config: read Config,
  board: read Switchboard,
  forecast: read Forecast,
  charging: Charging,
  tank: Tank,
  hush: Hush,
  is_burning: Bool,  // whether the generator is running, even if it's no supply
  now: Duration,
} where board.supply.generator_watts <= config.generator.watts

// A waiting job's place in the line.
pub data Place {
  index: Size,
  priority: Priority,
  job: Job,
  start_by: Duration,  // the latest that it can be set going, and still meet its deadline
}

// What to do with a waiting job: log why it's held back, or else offer it a turn.
pub type Proposal = hold(Delay) | offer(Offer)

// If there's no room for the job, `pause` is the turns that give way to it, and `holds_line` says
// whether the jobs behind it have to wait too.
pub data Offer { pause: List<Size>, holds_line: Bool }

// Returns each waiting appliance's index and what to do with it, in the order that they're served.
pub fn Outlook.proposals(self) -> List<(Size, Proposal)> {
  claim every i, unit in @board.appliances {
    if unit.is_waiting() {
      any entry in result { entry.0 == i }
    }
  }

  claim every i, unit in @board.appliances {
    if is_clear(@board) and is_ready(@config, @board, @tank, unit, @now) {
      any entry in result { entry.0 == i and entry.1 is :offer(_) }
    }
  }

  claim every entry in result {
    if entry.1 is :offer(_) {
      entry.0 < @board.appliances.size
        and @board.appliances[entry.0].job() is some(job)
        and is_within_fuel(
          @config,
          @board.supply,
          @tank,
          @is_burning,
          @board.appliances[entry.0].priority,
          job,
        )
    }
  }

  claim if has_starved_job(@config, @board.appliances, result, @now) {
    every entry in result {
      if entry.1 is :offer(_) { @board.appliances[entry.0].priority is not :optional }
    }
  }

  line = @line()
  favored = @favored_demands(line)
  prove every place in line {
    if place.priority is :essential
        and is_due(@config, place.job, @now)
        and @hold(place) is some(:low_charge) {
      any demand in favored { @lacks_charge(demand) }
    }
  }

  prove if is_clear(@board) and have_essentials_charge(@config, @board, @now) { favored.size == 0 }
  line.map(place => (place.index, @propose(place, favored)))
}

// Whether an essential job that's due is held back for want of charge.
pub spec fn has_starved_job(
  config: Config,
  appliances: [Appliance],
  proposals: [(Size, Proposal)],
  now: Duration,
) -> Bool {
  opaque
  any entry in proposals {
    entry.1 is :hold(:low_charge)
      and entry.0 < appliances.size
      and appliances[entry.0].priority is :essential
      and appliances[entry.0].job() is some(job)
      and is_due(config, job, now)
  }
}

spec fn has_all_waiting(line: [Place], appliances: [Appliance]) -> Bool {
  every i, unit in appliances {
    if unit.is_waiting() {
      any place in line { place.index == i }
    }
  }
}

// Whether the place has its appliance's job, and is due in time to start the generator and run.
spec fn Outlook.is_fair(self, place: Place) -> Bool {
  time_to_start = @config.generator.start + @config.timing.answer + @config.timing.surge
  place.index < @board.appliances.size
    and place.priority == @board.appliances[place.index].priority
    and @board.appliances[place.index].job() == place.job
    and @board.appliances[place.index].is_waiting()
    and place.start_by <= place.job.deadline - (time_to_start + place.job.remaining)
}

fn Outlook.line(self) -> List<Place> {
  claim every place in result { @is_fair(place) }
  claim has_all_waiting(result, @board.appliances)

  var line = List<Place>()
  for index, unit in @board.appliances {
    invariant has_all_waiting(line, @board.appliances[..index])
    invariant every earlier in line { @is_fair(earlier) }

    job = unit.next_job() else continue
    var place = Place { index, priority: unit.priority, job, start_by: job.deadline }
    place.start_by -= @time_needed(place)
    line.push(place)
  }

  // Heavy jobs may not fit side by side, so each has to leave time for those that follow it. But
  // one that's short of fuel mustn't hurry a job that may start the generator.
  line.sort_by(place => place.job.deadline)
  var next_start_by = forever, next_fueled_start_by = forever
  for index in reverse 0..line.size {
    edit place = line[index]
    if @is_heavy(place) and not @is_too_big(place) {
      is_fueled = not @is_short_of_fuel(place)
      end_by = if is_fueled { next_fueled_start_by } else { next_start_by }
      place.start_by = min(place.start_by, end_by - @time_needed(place))
      next_start_by = min(next_start_by, place.start_by)
      if is_fueled { next_fueled_start_by = place.start_by }
    }
  }

  line.sort_by(place => (Int(place.priority), place.start_by))
  line
}

// The job's running time, and what it takes to start the generator and then the appliance. A job
// that can't run without the generator allows for two failed starts.
fn Outlook.time_needed(self, place: Place) -> Duration {
  attempt = @config.generator.start
  retries = if @exceeds_battery(place) { attempt * 2 + retry_delay(1) + retry_delay(2) } else { 0s }
  retries + attempt + @config.timing.answer + @config.timing.surge + place.job.remaining
}

fn Outlook.propose(self, place: Place, favored: [Demand]) -> Proposal {
  // This isn't part of `hold`, since so short a wait shouldn't change the plans for the generator.
  is_stopping = @board.appliances[place.index].owes_answer(@config.timing, @now)
  if is_stopping and @now >= @config.timing.answer { return :hold(:still_stopping) }

  if @hold(place) is some(reason) { return :hold(reason) }
  if @must_leave_charge(place, favored) { return :hold(:urgent_job_first) }
  is_urgent = @is_due(place) or place.priority is :freeze_protection

  // The jobs that it held up would keep the generator on in its place.
  would_waste_run = @board.supply.generator_watts > 0 and @is_crowded_out(place)
  :offer(Offer {
    pause: if is_urgent { @turns_to_pause(place, @board.supply.watts()) else [] } else { [] },
    holds_line: is_urgent
      and not @is_short_of_fuel(place)
      and not would_waste_run
      and @lasting_watts(place) + place.job.surge_watts <= @board.supply.watts(),
  })
}

fn Outlook.is_due(self, place: Place) -> Bool { @now >= place.start_by }

// The demands of the essential jobs that are due and can't start, for want of charge or of room.
// They go ahead of optional work for the charge.
fn Outlook.favored_demands(self, line: [Place]) -> List<Demand> {
  favored = line.filter(
    place => @is_due_essential(place) and match @hold(place) {
      none => @settled_watts() + place.job.surge_watts > @board.supply.watts()
      some(reason) => reason is :low_charge
    }
  )

  favored.map(place => @demand(place.job))
}

fn Outlook.is_due_essential(self, place: Place) -> Bool {
  place.priority is :essential and @is_due(place)
}

// Whether it's optional, and one of those jobs is short of charge. Nor may it start if that would
// make one short, and so get it paused again at once. A rationed turn makes none short.
fn Outlook.must_leave_charge(self, place: Place, favored: [Demand]) -> Bool {
  would_be_paused = place.job.can_pause and not @is_fuel_low()
  place.priority is :optional
    and favored.any(
      demand => @lacks_charge(demand)
        or (would_be_paused and @lacks_charge(demand.beside(place.job)))
    )
}

fn Outlook.is_heavy(self, place: Place) -> Bool {
  place.priority is not :freeze_protection
    and (place.job.energy() >= @config.heavy_wh or @exceeds_battery(place))
}

fn Outlook.exceeds_battery(self, place: Place) -> Bool {
  @lasting_watts(place) + place.job.surge_watts > @board.supply.battery_watts
}

fn Outlook.hold(self, place: Place) -> Delay? {
  claim if @is_fair(place)
      and is_clear(@board)
      and is_ready(@config, @board, @tank, @board.appliances[place.index], @now) {
    result is none
  }

  claim if @is_fair(place) and is_stranded(@config, @board, @board.appliances[place.index], @now) {
    result is none
  }

  claim if result is none {
    is_within_fuel(@config, @board.supply, @tank, @is_burning, place.priority, place.job)
  }

  if @now < @config.timing.answer { return :starting_up }
  if @board.appliances[place.index].state is :stopping(_) { return :still_stopping }
  is_protection = place.priority is :freeze_protection
  if @board.supply.spare_wh is none and not is_protection { return :no_reading }
  if @is_too_big(place) { return :too_big }
  if @is_short_of_fuel(place) and not @can_do_without_fuel(place.job) { return :low_fuel }
  if @now < @board.appliances[place.index].retry_at { return :retry_delay }
  if is_protection { return none }

  spare_wh = @board.supply.spare_wh else return :no_reading
  if spare_wh < 0 { return :reserve }
  if @lacks_charge(@demand(place.job)) { return :low_charge }
  if @is_heavy(place) and not @is_time_for_heavy(place) { return :gathering }
  none
}

fn Outlook.is_fuel_low(self) -> Bool { @tank.is_low(@config.generator) }

fn Outlook.is_short_of_fuel(self, place: Place) -> Bool {
  claim result == (place.priority is :optional and lacks_fuel(@config, @tank, place.job))

  engine = @config.generator
  run = if place.job.can_pause { engine.min_run } else { max(engine.min_run, place.job.remaining) }
  place.priority is :optional and @tank.is_short_for(engine, run)
}

// Whether the battery alone can carry the job beside the turns, and be left at least halfway once
// they've all ended.
fn Outlook.can_do_without_fuel(self, job: Job) -> Bool {
  turns = @turns()
  span = max(job.remaining, turns.map(turn => turn.remaining(@now)).max() else 0s)
  not @is_burning
    and @settled_watts() + job.surge_watts <= @board.supply.battery_watts
    and @is_at_least_halfway(@board.supply.charge_wh - job.energy() - @energy_with(turns, span))
}

// Draining the battery for a heavy job brings the next generator run closer. So the job waits for a
// run, for its deadline, or for charge that the battery can do without.
fn Outlook.is_time_for_heavy(self, place: Place) -> Bool {
  if @board.supply.generator_watts > 0 or @is_due(place) { return true }
  charge_after = @board.supply.charge_wh - @demand(place.job).charge()
  not @exceeds_battery(place) and @counts_as_charged(charge_after)
}

// Whether the job couldn't run even with the generator and a charged battery, so that no fuel
// should be burned for it.
fn Outlook.is_too_big(self, place: Place) -> Bool {
  claim if counted_watts(@board) + place.job.surge_watts <= @board.supply.watts()
      and (place.priority is :freeze_protection
        or has_charge_for(@config, @board, place.job, @now)) {
    not result
  }

  claim if place.priority is :freeze_protection
      and counted_watts(@board) + place.job.surge_watts
        <= @board.supply.battery_watts + @config.generator.watts {
    not result
  }

  supply = @board.supply
  room = @config.generator.watts - @lasting_watts(place)
  if place.job.surge_watts > supply.battery_watts + room { return true }
  if place.priority is :freeze_protection { return false }

  spare_wh = supply.spare_wh else return false
  spare_when_charged = spare_wh + max(@config.charged_wh - supply.charge_wh, 0)
  @least_charge(place) > spare_when_charged
}

// Whether the job wouldn't fit beside the draw that will last, even with the generator.
fn Outlook.is_crowded_out(self, place: Place) -> Bool {
  claim if is_shut_out(@config, @board, place.priority, place.job, @now) { result }
  claim if place.priority is :freeze_protection { not result }

  if place.priority is :freeze_protection { return false }
  taken_watts = @background_watts() + @board.appliances.sum(unit => @watts_kept_from(place, unit))
  taken_watts + place.job.surge_watts > @board.supply.battery_watts + @config.generator.watts
}

// What the appliance's turn draws, unless that will soon be over or the job may pause it.
fn Outlook.watts_kept_from(self, place: Place, unit: Appliance) -> Watts {
  turn = unit.turn() else return 0
  may_pause = @is_due(place) and turn.job.can_pause and place.priority.outranks(unit.priority)
  if may_pause or turn.remaining(@now) <= short_wait { 0 } else { turn.job.steady_watts }
}

// Whether the job waits for the battery to be charged, and the generator's watts wouldn't do.
fn Outlook.needs_charging(self, place: Place) -> Bool {
  @hold(place) is some(:reserve | :low_charge)
    and @board.supply.spare_wh is some(spare_wh)
    and @least_charge(place) > spare_wh
}

// While an appliance has a turn, the generator at least keeps that from draining the battery.
fn Outlook.has_given_up_charging(self) -> Bool {
  claim if is_at_reserve(@board) or not @is_fuel_low() or not result {
    result == is_charging_futile(@board, @charging)
  }

  @charging.is_refused
    and not @board.appliances.any(unit => unit.has_turn() and not @is_rationed(unit))
}

// Returns why the generator, which has been off for this long, should be started, if it should.
pub fn Outlook.generator_need(self, time_off: Duration) -> Need? {
  spec is_too_soon = time_off < @config.generator.max_charge
  claim if is_at_reserve(@board) and not (is_charging_futile(@board, @charging) and is_too_soon) {
    result == :reserve_threatened
  }

  claim if is_generator_useless(@board, @charging, @now) and is_too_soon { result is none }
  claim if is_fuel_wasted(@config, @board, @tank) { result is none }
  claim if is_generator_unwanted(@config, @board, @now) { result is none }
  claim if @now < @hush.until and is_safe_to_hush(@board, @now) { result is none }
  claim if is_protection_stranded(@config, @board, @now) { result is not none }
  claim if is_cycle_short(@config, @board, @tank, @now) { result == :reserve_threatened }

  may_charge = not @has_given_up_charging() or time_off >= @config.generator.max_charge
  if may_charge and @is_reserve_threatened() { return :reserve_threatened }
  var line = @generator_line()
  line.retain(place => not @is_short_of_fuel(place) and (may_charge or not @needs_charging(place)))
  if @hush.is_on(@now) { line.retain(place => place.priority is :freeze_protection) }

  // At the reserve every job needs charging, so any that's left is held for another reason.
  prove if is_generator_useless(@board, @charging, @now) and is_too_soon {
    every place in line { @hold(place) is some(:starting_up | :too_big) }
  }

  prove every place in line { @is_fair(place) }
  prove if is_generator_unwanted(@config, @board, @now) { line.size == 0 }
  prove if @now < @hush.until and is_safe_to_hush(@board, @now) { line.size == 0 }
  if line.any(place => @is_due(place) and @needs_generator(place)) { return :deadline }
  piled_wh = @piled_up_work(line)
  if piled_wh > 0 and piled_wh >= @config.batch_wh { :work_piled_up } else { none }
}

// The waiting jobs that the generator could be of use to. One that has to leave the charge to
// essential work couldn't start, so it's for that work to call for the generator.
fn Outlook.generator_line(self) -> List<Place> {
  claim every place in result {
    @is_fair(place) and not is_shut_out(@config, @board, place.priority, place.job, @now)
  }

  claim every i, unit in @board.appliances {
    if unit.is_waiting() and unit.priority is :freeze_protection {
      any place in result { place.index == i }
    }
  }

  line = @line()
  favored = @favored_demands(line)
  line.filter(place => not @is_crowded_out(place) and not @must_leave_charge(place, favored))
}

// The energy of the waiting heavy jobs that the sun isn't expected to pay for before they're due.
fn Outlook.piled_up_work(self, line: [Place]) -> Int {
  claim result == 0 or any place in line { @hold(place) is some(:gathering | :low_charge) }

  var piled_wh = 0, sun_spent_wh = 0
  for place in line.sorted_by(place => place.start_by) {
    if not @is_heavy(place) or @hold(place) is not some(:gathering | :low_charge) { continue }
    job_wh = place.job.energy()
    if not @exceeds_battery(place)
        and sun_spent_wh + job_wh <= @forecast.energy(@now, place.start_by) {
      sun_spent_wh += job_wh
    } else {
      piled_wh += job_wh
    }
  }

  piled_wh
}

fn Outlook.is_reserve_threatened(self) -> Bool {
  claim if is_at_reserve(@board) or is_cycle_short(@config, @board, @tank, @now) { result }
  claim if is_reserve_clear(@board, @now) or is_fuel_wasted(@config, @board, @tank) { not result }

  span = max(lookahead, @time_to_end_cycles())
  prove if is_reserve_clear(@board, @now) and @board.supply.spare_wh is some(spare_wh) {
    0 <= used_wh(@board, @now, span) <= spare_wh
  }

  prove if is_fuel_wasted(@config, @board, @tank) and @board.supply.spare_wh is some(spare_wh) {
    span == 15m and 0 <= spare_wh and @running_energy(span) <= spare_wh
  }

  prove every unit in @board.appliances {
    if cycle_turn(unit) is some(turn) {
      unrationed_wh(@config, @board, @tank, @now, turn.remaining(@now))
        <= unrationed_wh(@config, @board, @tank, @now, span)
    }
  } by {
    if cycle_turn(unit) is some(turn) {
      longer_uses_more(@config, @board, @tank, @now, turn.remaining(@now), span)
    }
  }

  @would_reach_reserve(span, 0)
}

// Whether the reserve would be threatened once these jobs of freeze protection had started.
fn Outlook.would_threaten_reserve(self, jobs: [Job]) -> Bool {
  span = max(lookahead, @time_to_end_cycles())
  @would_reach_reserve(span, jobs.sum(job => energy(job.steady_watts, min(job.remaining, span))))
}

// Whether what's running, and this much more energy, would reach the reserve in this time.
fn Outlook.would_reach_reserve(self, span: Duration, extra_wh: Int) -> Bool {
  claim if is_at_reserve(@board) { result }
  claim if @board.supply.spare_wh is some(spare)
      and spare < @running_energy(span) + extra_wh
      and (any unit in @board.appliances { cycle_turn(unit) is not none }) {
    result
  }

  claim if result {
    @board.supply.spare_wh is some(spare) and spare < max(@running_energy(span) + extra_wh, 0)
  }

  spare_wh = @board.supply.spare_wh else return false

  // A cycle can't wait for sunshine that comes late, or doesn't come.
  sun_wh = if @cycles().is_empty() { @forecast.energy(@now, @now + span) } else { 0 }
  spare_wh < max(@running_energy(span) + extra_wh - sun_wh, 0)
}

fn Outlook.needs_generator(self, place: Place) -> Bool {
  match @hold(place) {
    none => @turns_to_pause(place, @board.supply.watts()) is none
    some(reason) => reason is :reserve | :low_charge
  }
}

// Whether the generator, which has run for this long, has done all that it can to put off the next
// run.
pub fn Outlook.is_generator_done(self, run_time: Duration) -> Bool {
  claim if is_generator_idle(@config, @board, run_time) { result }
  claim if is_generator_spare(@config, @board, run_time, @now) { result }
  claim if is_at_reserve(@board) and not is_charging_futile(@board, @charging) { not result }
  claim if is_cycle_short(@config, @board, @tank, @now) { not result }
  claim if is_generator_useless(@board, @charging, @now) {
    result == (run_time >= @config.generator.min_run)
  }

  claim if is_fuel_wasted(@config, @board, @tank)
      and run_time >= @config.generator.min_run
      and (@board.supply.spare_wh is none or is_halfway(@config, @board.supply.charge_wh))
      and @is_burning
      and (every unit in @board.appliances { not unit.has_turn() }) {
    result
  }

  prove if is_generator_unwanted(@config, @board, @now) { @generator_line().size == 0 }
  if run_time < @config.generator.min_run { return false }
  if @has_given_up_charging() {
    return not @generator_line().any(place => @can_share_run(place) and not @needs_charging(place))
  }

  if @is_reserve_threatened() or @generator_line().any(place => @can_share_run(place)) {
    return false
  }

  spare_wh = @board.supply.spare_wh else return true
  work_wh = @work_energy()
  if run_time >= @config.generator.max_charge { return work_wh <= spare_wh }

  charge_wh = @board.supply.charge_wh
  is_filled = @counts_as_charged(charge_wh) or (@is_fuel_low() and @is_at_least_halfway(charge_wh))
  is_filled and work_wh <= min(spare_wh, charge_wh - @halfway_wh())
}

// The charge that the generator has to leave for the work that's on.
fn Outlook.work_energy(self) -> Int {
  claim if every unit in @board.appliances { not unit.has_turn() } { result == 0 }
  claim result == 0 or any unit in @board.appliances {
    unit.priority is not :freeze_protection
      and unit.state is :granted(turn)
      and result <= used_wh(@board, @now, time_ahead(turn, @now))
  }

  @running_energy(max(min(@time_to_end_work(), work_window), @time_to_end_cycles()))
}

// Whether a hush calls for the generator, which has run for this long, to be stopped.
pub fn Outlook.is_generator_hushed(self, run_time: Duration) -> Bool {
  spec is_time =
    @now < @hush.until and (@hush.is_run_older or run_time >= @config.generator.min_run)
  claim if result { is_time }
  claim if is_time and is_safe_to_hush(@board, @now) { result }
  claim if is_at_reserve(@board) and not is_charging_futile(@board, @charging) { not result }
  claim if is_cycle_short(@config, @board, @tank, @now) { not result }

  has_had_min_run = run_time >= @config.generator.min_run
  if not @hush.is_on(@now) or not (has_had_min_run or @hush.is_run_older) { return false }

  // A battery that takes no charge would threaten the reserve all night.
  is_try_over = has_had_min_run and @has_given_up_charging()
  (is_try_over or not @is_reserve_threatened()) and not @is_needed_for_protection()
}

// Whether the freeze protection that's about to start would call for the generator, if it were off.
fn Outlook.is_needed_for_protection(self) -> Bool {
  claim if is_safe_to_hush(@board, @now) { not result }

  places = @line().filter(
    place => place.priority is :freeze_protection
      and @hold(place) is none | some(:starting_up)
      and not @is_too_big(place)
  )
  prove if places.size > 0 {
    places[0].priority is :freeze_protection and not is_safe_to_hush(@board, @now)
  }

  jobs = places.map(place => place.job)
  room = @board.supply.battery_watts - jobs.sum(job => job.steady_watts)
  places.any(place => @turns_to_pause(place, room + place.job.steady_watts) is none)
    or (jobs.size > 0 and @would_threaten_reserve(jobs))
}

fn Outlook.can_share_run(self, place: Place) -> Bool {
  reason = @hold(place) else return true

  // The generator waits only for one job's retries. Freeze protection's never end, and nor do those
  // of an appliance that keeps asking again.
  if reason is :retry_delay {
    place.priority is not :freeze_protection and place.job.failures > 0
  } else {
    reason is :reserve | :low_charge
  }
}

// Returns the less important turns to pause so that this job fits in this supply, or none if that
// wouldn't be enough.
fn Outlook.turns_to_pause(self, place: Place, supply_watts: Int) -> List<Size>? {
  claim if place.job.surge_watts > supply_watts { result is none }

  var missing_watts = @settled_watts() + place.job.surge_watts - supply_watts
  var candidates = List<(Size, Priority, Turn)>()
  for index, unit in @board.appliances {
    invariant candidates.sum(entry => entry.2.job.steady_watts)
      <= @board.appliances[..index].sum(earlier => earlier.settled_watts())

    if unit.state is :granted(turn)
        and turn.job.can_pause
        and place.priority.outranks(unit.priority) {
      candidates.push((index, unit.priority, turn))
    }
  }

  candidates.sort_by(((_, priority, turn)) => (Int(priority), turn.job.steady_watts))
  var chosen = List<Size>()
  while missing_watts > 0 {
    invariant missing_watts - candidates.sum(entry => entry.2.job.steady_watts)
      >= place.job.surge_watts - supply_watts

    (index, _, turn) = try candidates.pop()
    chosen.push(index)
    missing_watts -= turn.job.steady_watts
  }

  chosen
}

// Returns the turns to pause because they're about to use the charge that an unbreakable cycle
// needs to finish. That can happen after the generator has failed.
pub fn Outlook.turns_starving_cycles(self) -> List<Size> {
  span = @time_to_end_cycles()
  spare_wh = @board.supply.spare_wh else return []
  var yielding = List<Size>(), needed_wh = energy(@background_watts(), span)
  for index, unit in @board.appliances {
    turn = unit.turn() else continue
    can_yield = turn.job.can_pause and unit.priority is not :freeze_protection
    if can_yield { yielding.push(index) }

    // A turn that can yield only needs the charge to last until the next reading.
    time = if can_yield { min(span, @config.timing.report_lifetime) } else { span }
    needed_wh += energy(turn.job.steady_watts, min(turn.remaining(@now), time))
  }

  if min(needed_wh, energy(max(@net_watts(), 0), span)) > spare_wh { yielding } else { [] }
}

// Returns the optional turns to pause because an essential job is due and waits for charge.
pub fn Outlook.turns_starving_essentials(self) -> List<Size> {
  var yielding = List<Size>()
  for index, unit in @board.appliances {
    if unit.priority is :optional and unit.has_turn() and not unit.is_unbreakable() {
      yielding.push(index)
    }
  }

  if yielding.is_empty() { return [] }
  is_starved = @line().any(place => @is_due_essential(place) and @hold(place) is some(:low_charge))
  if is_starved { yielding } else { [] }
}

// Returns the turns to pause because they'd use the fuel reserve, or charge that it has paid for.
pub fn Outlook.turns_out_of_fuel(self) -> List<Size> {
  claim every i, unit in @board.appliances {
    if @is_rationed(unit) and (@is_burning or not is_halfway(@config, @board.supply.charge_wh)) {
      result.has(i)
    }
  }

  var indexes = List<Size>()
  if not @is_burning and @is_at_least_halfway(@board.supply.charge_wh) { return indexes }
  for index, unit in @board.appliances {
    if @is_rationed(unit) { indexes.push(index) }
  }

  indexes
}

// Whether it has a turn that may only use the battery's upper half.
fn Outlook.is_rationed(self, unit: Appliance) -> Bool {
  @is_fuel_low() and unit.priority is :optional and unit.has_turn() and not unit.is_unbreakable()
}
