// The policy: who goes next, and who waits. It only proposes, and the switchboard decides what's
// safe.
part planner/runs, planner/pauses, planner/sums

import ./appliance { Appliance, Job, Turn, retry_delay }
import ./charging { Charging }
import ./config { Config, Priority }
import ./events { Delay, Need }
import ./hush { Hush }
import ./progress {
  counted_watts, cycle_turn, has_charge_for, have_essentials_charge, is_at_reserve,
  is_charging_futile, is_clear, is_cycle_short, is_due, is_fuel_wasted, is_generator_idle,
  is_generator_spare, is_generator_unwanted, is_generator_useless, is_halfway,
  is_protection_stranded, is_ready, is_reserve_clear, is_safe_to_hush, is_shut_out, is_stranded,
  is_within_fuel, lacks_fuel, longer_uses_more, surge_wh, time_ahead, turn_wh, unrationed_turn_wh,
  unrationed_wh, used_wh, watt_hours,
}
import ./sunshine { Forecast }
import ./switchboard { Switchboard }
import ./tank { Tank }
import ./units { Watts, covers, energy, less_is_covered }

// The generator may run for a job that waits this long for a turn to end, but no longer.
const short_wait = 15m

pub data Outlook {
  config: read Config,
  board: read Switchboard,
  forecast: read Forecast,
  charging: Charging,
  tank: Tank,
  hush: Hush,
  is_burning: Bool,  // whether the generator is running, even if it's no supply
  now: Duration,
} where board.supply.generator_watts <= config.generator.watts

// A waiting job's place in the line.
pub data Place {
  index: Size,
  priority: Priority,
  job: Job,
  start_by: Duration,  // the latest that it can be set going, and still meet its deadline
}

// What to do with a waiting job: log why it's held back, or else offer it a turn.
pub type Proposal = hold(Delay) | offer(Offer)

// If there's no room for the job, `pause` is the turns that give way to it, and `holds_line` says
// whether the jobs behind it have to wait too.
pub data Offer { pause: List<Size>, holds_line: Bool }

// Returns each waiting appliance's index and what to do with it, in the order that they're served.
pub fn Outlook.proposals(self) -> List<(Size, Proposal)> {
  claim every i, unit in @board.appliances {
    if unit.is_waiting() {
      any entry in result { entry.0 == i }
    }
  }

  claim every i, unit in @board.appliances {
    if is_clear(@board) and is_ready(@config, @board, @tank, unit, @now) {
      any entry in result { entry.0 == i and entry.1 is :offer(_) }
    }
  }

  claim every entry in result {
    if entry.1 is :offer(_) {
      entry.0 < @board.appliances.size
        and @board.appliances[entry.0].job() is some(job)
        and is_within_fuel(
          @config,
          @board.supply,
          @tank,
          @is_burning,
          @board.appliances[entry.0].priority,
          job,
        )
    }
  }

  claim if has_starved_job(@config, @board.appliances, result, @now) {
    every entry in result {
      if entry.1 is :offer(_) { @board.appliances[entry.0].priority is not :optional }
    }
  }

  line = @line()
  favored = @favored_demands(line)
  prove every place in line {
    if place.priority is :essential
        and is_due(@config, place.job, @now)
        and @hold(place) is some(:low_charge) {
      any demand in favored { @lacks_charge(demand) }
    }
  }

  prove if is_clear(@board) and have_essentials_charge(@config, @board, @now) { favored.size == 0 }
  line.map(place => (place.index, @propose(place, favored)))
}

// Whether an essential job that's due is held back for want of charge.
pub spec fn has_starved_job(
  config: Config,
  appliances: [Appliance],
  proposals: [(Size, Proposal)],
  now: Duration,
) -> Bool {
  opaque
  any entry in proposals {
    entry.1 is :hold(:low_charge)
      and entry.0 < appliances.size
      and appliances[entry.0].priority is :essential
      and appliances[entry.0].job() is some(job)
      and is_due(config, job, now)
  }
}

spec fn has_all_waiting(line: [Place], appliances: [Appliance]) -> Bool {
  every i, unit in appliances {
    if unit.is_waiting() {
      any place in line { place.index == i }
    }
  }
}

// Whether the place has its appliance's job, and is due in time to start the generator and run.
spec fn Outlook.is_fair(self, place: Place) -> Bool {
  time_to_start = @config.generator.start + @config.timing.answer + @config.timing.surge
  place.index < @board.appliances.size
    and place.priority == @board.appliances[place.index].priority
    and @board.appliances[place.index].job() == place.job
    and @board.appliances[place.index].is_waiting()
    and place.start_by <= place.job.deadline - (time_to_start + place.job.remaining)
}

fn Outlook.line(self) -> List<Place> {
  claim every place in result { @is_fair(place) }
  claim has_all_waiting(result, @board.appliances)

  var line = List<Place>()
  for index, unit in @board.appliances {
    invariant has_all_waiting(line, @board.appliances[..index])
    invariant every earlier in line { @is_fair(earlier) }

    job = unit.next_job() else continue
    var place = Place { index, priority: unit.priority, job, start_by: job.deadline }
    place.start_by -= @time_needed(place)
    line.push(place)
  }

  // Heavy jobs may not fit side by side, so each has to leave time for those that follow it. But
  // one that's short of fuel mustn't hurry a job that may start the generator.
  line.sort_by(place => place.job.deadline)
  var next_start_by = forever, next_fueled_start_by = forever
  for index in reverse 0..line.size {
    edit place = line[index]
    if @is_heavy(place) and not @is_too_big(place) {
      is_fueled = not @is_short_of_fuel(place)
      end_by = if is_fueled { next_fueled_start_by } else { next_start_by }
      place.start_by = min(place.start_by, end_by - @time_needed(place))
      next_start_by = min(next_start_by, place.start_by)
      if is_fueled { next_fueled_start_by = place.start_by }
    }
  }

  line.sort_by(place => (Int(place.priority), place.start_by))
  line
}

// The job's running time, and what it takes to start the generator and then the appliance. A job
// that can't run without the generator allows for two failed starts.
fn Outlook.time_needed(self, place: Place) -> Duration {
  attempt = @config.generator.start
  retries = if @exceeds_battery(place) { attempt * 2 + retry_delay(1) + retry_delay(2) } else { 0s }
  retries + attempt + @config.timing.answer + @config.timing.surge + place.job.remaining
}

fn Outlook.propose(self, place: Place, favored: [Demand]) -> Proposal {
  // This isn't part of `hold`, since so short a wait shouldn't change the plans for the generator.
  is_stopping = @board.appliances[place.index].owes_answer(@config.timing, @now)
  if is_stopping and @now >= @config.timing.answer { return :hold(:still_stopping) }

  if @hold(place) is some(reason) { return :hold(reason) }
  if @must_leave_charge(place, favored) { return :hold(:urgent_job_first) }
  is_urgent = @is_due(place) or place.priority is :freeze_protection

  // The jobs that it held up would keep the generator on in its place.
  would_waste_run = @board.supply.generator_watts > 0 and @is_crowded_out(place)
  :offer(Offer {
    pause: if is_urgent { @turns_to_pause(place, @board.supply.watts()) else [] } else { [] },
    holds_line: is_urgent
      and not @is_short_of_fuel(place)
      and not would_waste_run
      and @lasting_watts(place) + place.job.surge_watts <= @board.supply.watts(),
  })
}

fn Outlook.is_due(self, place: Place) -> Bool { @now >= place.start_by }

// The demands of the essential jobs that are due and can't start, for want of charge or of room.
// They go ahead of optional work for the charge.
fn Outlook.favored_demands(self, line: [Place]) -> List<Demand> {
  favored = line.filter(
    place => @is_due_essential(place) and match @hold(place) {
      none => @settled_watts() + place.job.surge_watts > @board.supply.watts()
      some(reason) => reason is :low_charge
    }
  )

  favored.map(place => @demand(place.job))
}

fn Outlook.is_due_essential(self, place: Place) -> Bool {
  place.priority is :essential and @is_due(place)
}

// Whether it's optional, and one of those jobs is short of charge. Nor may it start if that would
// make one short, and so get it paused again at once. A rationed turn makes none short.
fn Outlook.must_leave_charge(self, place: Place, favored: [Demand]) -> Bool {
  would_be_paused = place.job.can_pause and not @is_fuel_low()
  place.priority is :optional
    and favored.any(
      demand => @lacks_charge(demand)
        or (would_be_paused and @lacks_charge(demand.beside(place.job)))
    )
}

fn Outlook.is_heavy(self, place: Place) -> Bool {
  place.priority is not :freeze_protection
    and (place.job.energy() >= @config.heavy_wh or @exceeds_battery(place))
}

fn Outlook.exceeds_battery(self, place: Place) -> Bool {
  @lasting_watts(place) + place.job.surge_watts > @board.supply.battery_watts
}

fn Outlook.hold(self, place: Place) -> Delay? {
  claim if @is_fair(place)
      and is_clear(@board)
      and is_ready(@config, @board, @tank, @board.appliances[place.index], @now) {
    result is none
  }

  claim if @is_fair(place) and is_stranded(@config, @board, @board.appliances[place.index], @now) {
    result is none
  }

  claim if result is none {
    is_within_fuel(@config, @board.supply, @tank, @is_burning, place.priority, place.job)
  }

  if @now < @config.timing.answer { return :starting_up }
  if @board.appliances[place.index].state is :stopping(_) { return :still_stopping }
  is_protection = place.priority is :freeze_protection
  if @board.supply.spare_wh is none and not is_protection { return :no_reading }
  if @is_too_big(place) { return :too_big }
  if @is_short_of_fuel(place) and not @can_do_without_fuel(place.job) { return :low_fuel }
  if @now < @board.appliances[place.index].retry_at { return :retry_delay }
  if is_protection { return none }

  spare_wh = @board.supply.spare_wh else return :no_reading
  if spare_wh < 0 { return :reserve }
  if @lacks_charge(@demand(place.job)) { return :low_charge }
  if @is_heavy(place) and not @is_time_for_heavy(place) { return :gathering }
  none
}

fn Outlook.is_fuel_low(self) -> Bool { @tank.is_low(@config.generator) }

fn Outlook.is_short_of_fuel(self, place: Place) -> Bool {
  claim result == (place.priority is :optional and lacks_fuel(@config, @tank, place.job))

  engine = @config.generator
  run = if place.job.can_pause { engine.min_run } else { max(engine.min_run, place.job.remaining) }
  place.priority is :optional and @tank.is_short_for(engine, run)
}

// Whether the battery alone can carry the job beside the turns, and be left at least halfway once
// they've all ended.
fn Outlook.can_do_without_fuel(self, job: Job) -> Bool {
  turns = @turns()
  span = max(job.remaining, turns.map(turn => turn.remaining(@now)).max() else 0s)
  not @is_burning
    and @settled_watts() + job.surge_watts <= @board.supply.battery_watts
    and @is_at_least_halfway(@board.supply.charge_wh - job.energy() - @energy_with(turns, span))
}

// Draining the battery for a heavy job brings the next generator run closer. So the job waits for a
// run, for its deadline, or for charge that the battery can do without.
fn Outlook.is_time_for_heavy(self, place: Place) -> Bool {
  if @board.supply.generator_watts > 0 or @is_due(place) { return true }
  charge_after = @board.supply.charge_wh - @demand(place.job).charge()
  not @exceeds_battery(place) and @counts_as_charged(charge_after)
}

// Whether the job couldn't run even with the generator and a charged battery, so that no fuel
// should be burned for it.
fn Outlook.is_too_big(self, place: Place) -> Bool {
  claim if counted_watts(@board) + place.job.surge_watts <= @board.supply.watts()
      and (place.priority is :freeze_protection
        or has_charge_for(@config, @board, place.job, @now)) {
    not result
  }

  claim if place.priority is :freeze_protection
      and counted_watts(@board) + place.job.surge_watts
        <= @board.supply.battery_watts + @config.generator.watts {
    not result
  }

  supply = @board.supply
  room = @config.generator.watts - @lasting_watts(place)
  if place.job.surge_watts > supply.battery_watts + room { return true }
  if place.priority is :freeze_protection { return false }

  spare_wh = supply.spare_wh else return false
  spare_when_charged = spare_wh + max(@config.charged_wh - supply.charge_wh, 0)
  @least_charge(place) > spare_when_charged
}

// Whether the job wouldn't fit beside the draw that will last, even with the generator.
fn Outlook.is_crowded_out(self, place: Place) -> Bool {
  claim if is_shut_out(@config, @board, place.priority, place.job, @now) { result }
  claim if place.priority is :freeze_protection { not result }

  if place.priority is :freeze_protection { return false }
  taken_watts = @background_watts() + @board.appliances.sum(unit => @watts_kept_from(place, unit))
  taken_watts + place.job.surge_watts > @board.supply.battery_watts + @config.generator.watts
}

// What the appliance's turn draws, unless that will soon be over or the job may pause it.
fn Outlook.watts_kept_from(self, place: Place, unit: Appliance) -> Watts {
  turn = unit.turn() else return 0
  may_pause = @is_due(place) and turn.job.can_pause and place.priority.outranks(unit.priority)
  if may_pause or turn.remaining(@now) <= short_wait { 0 } else { turn.job.steady_watts }
}
