// When to start the generator, and when to stop it.
part of planner

// How far ahead to look for a threat to the reserve.
const lookahead = 15m

// The generator can stop with the charge for this much of the work that can pause.
const work_window = 4h

// ---- Starting ----

// Returns why the generator, which has been off for this long, should be started, if it should.
pub fn Outlook.generator_need(self, time_off: Duration) -> Need? {
  spec is_too_soon = time_off < @config.generator.max_charge
  claim if is_at_reserve(@board) and not (is_charging_futile(@board, @charging) and is_too_soon) {
    result == :reserve_threatened
  }

  claim if could_only_try_charging(@board, @charging, @now) and is_too_soon { result is none }
  claim if is_fuel_wasted(@config, @board, @tank) { result is none }
  claim if are_all_jobs_crowded_out(@config, @board, @now) { result is none }
  claim if @now < @hush.until and is_safe_to_hush(@board, @now) { result is none }
  claim if is_protection_stranded(@config, @board, @now) { result is not none }
  claim if is_cycle_short(@config, @board, @tank, @now) { result == :reserve_threatened }

  may_charge = not @has_given_up_charging() or time_off >= @config.generator.max_charge
  if may_charge and @is_reserve_threatened() { return :reserve_threatened }
  var line = @generator_line()
  line.retain(place => not @is_short_of_fuel(place) and (may_charge or not @needs_charging(place)))
  if @hush.is_on(@now) { line.retain(place => place.priority is :freeze_protection) }

  // At the reserve every job needs charging, so any that's left is held for another reason.
  prove if could_only_try_charging(@board, @charging, @now) and is_too_soon {
    every place in line { @hold(place) is some(:starting_up | :too_big) }
  }

  prove every place in line { @is_fair(place) }
  prove if are_all_jobs_crowded_out(@config, @board, @now) { line.size == 0 }
  prove if @now < @hush.until and is_safe_to_hush(@board, @now) { line.size == 0 }
  if line.any(place => @is_due(place) and @needs_generator(place)) { return :deadline }
  piled_wh = @piled_up_work(line)
  if piled_wh > 0 and piled_wh >= @config.batch_wh { :work_piled_up } else { none }
}

fn Outlook.needs_generator(self, place: Place) -> Bool {
  match @hold(place) {
    none => @turns_to_pause(place, @board.supply.watts()) is none
    some(reason) => reason is :reserve | :low_charge
  }
}

// The energy of the waiting heavy jobs that the sun isn't expected to pay for before they're due.
fn Outlook.piled_up_work(self, line: [Place]) -> Int {
  claim result == 0 or any place in line { @hold(place) is some(:gathering | :low_charge) }

  var piled_wh = 0, sun_spent_wh = 0
  for place in line.sorted_by(place => place.start_by) {
    if not @is_heavy(place) or @hold(place) is not some(:gathering | :low_charge) { continue }
    job_wh = place.job.energy()
    if not @exceeds_battery(place)
        and sun_spent_wh + job_wh <= @forecast.energy(@now, place.start_by) {
      sun_spent_wh += job_wh
    } else {
      piled_wh += job_wh
    }
  }

  piled_wh
}

// ---- Stopping ----

// Whether the generator, which has run for this long, has done all that it can to put off the next
// run.
pub fn Outlook.is_generator_done(self, run_time: Duration) -> Bool {
  claim if is_charged_with_no_work(@config, @board, run_time) { result }
  claim if is_charged_for_all_work(@config, @board, run_time, @now) { result }
  claim if is_at_reserve(@board) and not is_charging_futile(@board, @charging) { not result }
  claim if is_cycle_short(@config, @board, @tank, @now) { not result }
  claim if could_only_try_charging(@board, @charging, @now) {
    result == (run_time >= @config.generator.min_run)
  }

  claim if is_fuel_wasted(@config, @board, @tank)
      and run_time >= @config.generator.min_run
      and (@board.supply.spare_wh is none or is_halfway(@config, @board.supply.charge_wh))
      and @is_burning
      and (every unit in @board.appliances { not unit.has_turn() }) {
    result
  }

  if run_time < @config.generator.min_run { return false }
  if @has_given_up_charging() {
    return not @generator_line().any(place => @can_share_run(place) and not @needs_charging(place))
  }

  if @is_reserve_threatened() or @generator_line().any(place => @can_share_run(place)) {
    return false
  }

  spare_wh = @board.supply.spare_wh else return true
  work_wh = @work_energy()
  if run_time >= @config.generator.max_charge { return work_wh <= spare_wh }

  charge_wh = @board.supply.charge_wh
  is_filled = @counts_as_charged(charge_wh) or (@is_fuel_low() and charge_wh >= @halfway_wh(:up))
  is_filled and work_wh <= min(spare_wh, charge_wh - @halfway_wh(:down))
}

fn Outlook.can_share_run(self, place: Place) -> Bool {
  reason = @hold(place) else return true

  // The generator waits only for one job's retries. Freeze protection's never end, and nor do those
  // of an appliance that keeps asking again.
  if reason is :retry_delay {
    place.priority is not :freeze_protection and place.job.failures > 0
  } else {
    reason is :reserve | :low_charge
  }
}

// The charge that the generator has to leave for the work that's on.
fn Outlook.work_energy(self) -> Int {
  claim if every unit in @board.appliances { not unit.has_turn() } { result == 0 }
  claim result == 0 or any unit in @board.appliances {
    unit.priority is not :freeze_protection
      and unit.state is :granted(turn)
      and result <= used_wh(@board, @now, time_ahead(turn, @now))
  }

  @running_energy(max(min(@time_to_end_work(), work_window), @time_to_end_cycles()))
}

// Whether a hush calls for the generator, which has run for this long, to be stopped.
pub fn Outlook.is_generator_hushed(self, run_time: Duration) -> Bool {
  spec is_time =
    @now < @hush.until and (@hush.is_run_older or run_time >= @config.generator.min_run)
  claim if result { is_time }
  claim if is_time and is_safe_to_hush(@board, @now) { result }
  claim if is_at_reserve(@board) and not is_charging_futile(@board, @charging) { not result }
  claim if is_cycle_short(@config, @board, @tank, @now) { not result }

  has_had_min_run = run_time >= @config.generator.min_run
  if not @hush.is_on(@now) or not (has_had_min_run or @hush.is_run_older) { return false }

  // A battery that takes no charge would threaten the reserve all night.
  is_try_over = has_had_min_run and @has_given_up_charging()
  (is_try_over or not @is_reserve_threatened()) and not @is_needed_for_protection()
}

// Whether the freeze protection that's about to start would call for the generator, if it were off.
fn Outlook.is_needed_for_protection(self) -> Bool {
  claim if is_safe_to_hush(@board, @now) { not result }

  places = @line().filter(
    place => place.priority is :freeze_protection
      and @hold(place) is none | some(:starting_up)
      and not @is_too_big(place)
  )
  prove if places.size > 0 {
    places[0].priority is :freeze_protection and not is_safe_to_hush(@board, @now)
  }

  jobs = places.map(place => place.job)
  room = @board.supply.battery_watts - jobs.sum(job => job.steady_watts)
  places.any(place => @turns_to_pause(place, room + place.job.steady_watts) is none)
    or (jobs.size > 0 and @would_threaten_reserve(jobs))
}

// ---- What both go by ----

// The waiting jobs that the generator could be of use to. One that has to leave the charge to
// essential work couldn't start, so it's for that work to call for the generator.
fn Outlook.generator_line(self) -> List<Place> {
  claim every place in result {
    @is_fair(place) and not is_shut_out(@config, @board, place.priority, place.job, @now)
  }

  claim every i, unit in @board.appliances {
    if unit.is_waiting() and unit.priority is :freeze_protection {
      any place in result { place.index == i }
    }
  }

  var line = @line()
  favored = @favored_demands(line)
  line.retain(place => not @is_crowded_out(place) and not @must_leave_charge(place, favored))
  line
}

// The reserve is threatened if it would be reached within this time.
fn Outlook.threat_span(self) -> Duration { max(lookahead, @time_to_end_cycles()) }

fn Outlook.is_reserve_threatened(self) -> Bool {
  claim if is_at_reserve(@board) or is_cycle_short(@config, @board, @tank, @now) { result }
  claim if is_reserve_clear(@board, @now) or is_fuel_wasted(@config, @board, @tank) { not result }

  span = @threat_span()
  prove if is_reserve_clear(@board, @now) and @board.supply.spare_wh is some(spare_wh) {
    0 <= used_wh(@board, @now, span) <= spare_wh
  }

  prove if is_fuel_wasted(@config, @board, @tank) and @board.supply.spare_wh is some(spare_wh) {
    span == 15m and 0 <= spare_wh and @running_energy(span) <= spare_wh
  }

  prove every unit in @board.appliances {
    if cycle_turn(unit) is some(turn) {
      unrationed_wh(@config, @board, @tank, @now, turn.remaining(@now))
        <= unrationed_wh(@config, @board, @tank, @now, span)
    }
  } by {
    if cycle_turn(unit) is some(turn) {
      longer_uses_more(@config, @board, @tank, @now, turn.remaining(@now), span)
    }
  }

  @would_reach_reserve(span, 0)
}

// Whether the reserve would be threatened once these jobs of freeze protection had started.
fn Outlook.would_threaten_reserve(self, jobs: [Job]) -> Bool {
  span = @threat_span()
  @would_reach_reserve(span, jobs.sum(job => energy(job.steady_watts, min(job.remaining, span))))
}

// Whether what's running, and this much more energy, would reach the reserve in this time.
fn Outlook.would_reach_reserve(self, span: Duration, extra_wh: Int) -> Bool {
  claim if is_at_reserve(@board) { result }
  claim if @board.supply.spare_wh is some(spare)
      and spare < @running_energy(span) + extra_wh
      and (any unit in @board.appliances { cycle_turn(unit) is not none }) {
    result
  }

  claim if result {
    @board.supply.spare_wh is some(spare) and spare < max(@running_energy(span) + extra_wh, 0)
  }

  spare_wh = @board.supply.spare_wh else return false

  // A cycle can't wait for sunshine that comes late, or doesn't come.
  sun_wh = if @cycles().is_empty() { @forecast.energy(@now, @now + span) } else { 0 }
  spare_wh < max(@running_energy(span) + extra_wh - sun_wh, 0)
}

// While an appliance has a turn, the generator at least keeps that from draining the battery.
fn Outlook.has_given_up_charging(self) -> Bool {
  claim if is_at_reserve(@board) or not @is_fuel_low() or not result {
    result == is_charging_futile(@board, @charging)
  }

  @charging.is_refused
    and not @board.appliances.any(unit => unit.has_turn() and not @is_rationed(unit))
}

// Whether the job waits for the battery to be charged, and the generator's watts wouldn't do.
fn Outlook.needs_charging(self, place: Place) -> Bool {
  @hold(place) is some(:reserve | :low_charge)
    and @board.supply.spare_wh is some(spare_wh)
    and @least_charge(place) > spare_wh
}
