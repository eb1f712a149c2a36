// The reasons for a job to wait.
part of planner

// The generator may run for a job that waits this long for a turn to end, but no longer.
const short_wait = 15m

// Whether a job is judged for a start at this moment, or for the plans about the generator and the
// charge. The wait after a repeat of its opening stop is too short to change any plan.
type Purpose = to_start | to_plan

// Returns the job's own reason to wait, if it has one.
fn Outlook.hold(self, place: Place, purpose: Purpose = :to_plan) -> Delay? {
  claim if @is_fair(place)
      and is_clear(@board)
      and is_ready(@config, @board, @tank, @board.appliances[place.index], @now) {
    result is none
  }

  claim if purpose is :to_plan
      and @is_fair(place)
      and is_stranded(@config, @board, @board.appliances[place.index], @now) {
    result is none
  }

  claim if result is none {
    is_within_fuel(@config, @board.supply, @tank, @is_burning, place.priority, place.job)
  }

  if @now < @config.timing.answer { return :starting_up }
  unit = @board.appliances[place.index]
  if unit.state is :stopping(_) { return :still_stopping }
  if purpose is :to_start and unit.owes_answer(@config.timing, @now) { return :still_stopping }

  is_protection = place.priority is :freeze_protection
  if @board.supply.spare_wh is none and not is_protection { return :no_reading }
  if @is_too_big(place) { return :too_big }
  if @is_short_of_fuel(place) and not @can_do_without_fuel(place.job) { return :low_fuel }
  if @now < unit.retry_at { return :retry_delay }
  if is_protection { return none }

  spare_wh = @board.supply.spare_wh else return :no_reading
  if spare_wh < 0 { return :reserve }
  if @lacks_charge(@demand(place.job)) { return :low_charge }
  if @is_heavy(place) and not @is_time_for_heavy(place) { return :gathering }
  none
}

// Whether the job couldn't run even with the generator and a charged battery, so that no fuel
// should be burned for it.
fn Outlook.is_too_big(self, place: Place) -> Bool {
  claim if counted_watts(@board) + place.job.surge_watts <= @board.supply.watts()
      and (place.priority is :freeze_protection
        or has_charge_for(@config, @board, place.job, @now)) {
    not result
  }

  claim if place.priority is :freeze_protection
      and counted_watts(@board) + place.job.surge_watts
        <= @board.supply.battery_watts + @config.generator.watts {
    not result
  }

  supply = @board.supply
  room = @config.generator.watts - @lasting_watts(place)
  if place.job.surge_watts > supply.battery_watts + room { return true }
  if place.priority is :freeze_protection { return false }

  spare_wh = supply.spare_wh else return false
  spare_when_charged = spare_wh + max(@config.charged_wh - supply.charge_wh, 0)
  @least_charge(place) > spare_when_charged
}

// Draining the battery for a heavy job brings the next generator run closer. So the job waits for a
// run, for its deadline, or for charge that the battery can do without.
fn Outlook.is_time_for_heavy(self, place: Place) -> Bool {
  if @board.supply.generator_watts > 0 or @is_due(place) { return true }
  charge_after = @board.supply.charge_wh - @demand(place.job).charge()
  not @exceeds_battery(place) and @counts_as_charged(charge_after)
}

// ---- Fuel ----

fn Outlook.is_fuel_low(self) -> Bool { @tank.is_low(@config.generator) }

fn Outlook.is_short_of_fuel(self, place: Place) -> Bool {
  claim result == (place.priority is :optional and lacks_fuel(@config, @tank, place.job))

  engine = @config.generator
  run = if place.job.can_pause { engine.min_run } else { max(engine.min_run, place.job.remaining) }
  place.priority is :optional and @tank.is_short_for(engine, run)
}

// Whether the battery alone can carry the job beside the turns, and be left at least halfway once
// they've all ended.
fn Outlook.can_do_without_fuel(self, job: Job) -> Bool {
  turns = @turns()
  span = max(job.remaining, turns.map(turn => turn.remaining(@now)).max() else 0s)
  not @is_burning
    and @settled_watts() + job.surge_watts <= @board.supply.battery_watts
    and @board.supply.charge_wh - job.energy() - @energy_with(turns, span) >= @halfway_wh(:up)
}

type Want = charge | room

// What the job can't start for want of, if it's essential and due.
fn Outlook.essential_want(self, place: Place) -> Want? {
  if place.priority is not :essential or not @is_due(place) { return none }
  match @hold(place) {
    some(:low_charge) => :charge
    none if @settled_watts() + place.job.surge_watts > @board.supply.watts() => :room
    else => none
  }
}

// The demands of the essential jobs that are due and can't start. They go ahead of optional work
// for the charge.
fn Outlook.favored_demands(self, line: [Place]) -> List<Demand> {
  line.filter(place => @essential_want(place) is not none).map(place => @demand(place.job))
}

// Whether it's optional, and a favored job is short of charge. Nor may it start if that would
// make one short, and so get it paused again at once. A rationed turn makes none short.
fn Outlook.must_leave_charge(self, place: Place, favored: [Demand]) -> Bool {
  would_be_paused = place.job.can_pause and not @is_fuel_low()
  place.priority is :optional
    and favored.any(
      demand => @lacks_charge(demand)
        or (would_be_paused and @lacks_charge(demand.beside(place.job)))
    )
}

// ---- Long turns ----

// Whether the job wouldn't fit beside the draw that will last, even with the generator.
fn Outlook.is_crowded_out(self, place: Place) -> Bool {
  claim if is_shut_out(@config, @board, place.priority, place.job, @now) { result }
  claim if place.priority is :freeze_protection { not result }

  if place.priority is :freeze_protection { return false }
  taken_watts = @background_watts() + @board.appliances.sum(unit => @watts_kept_from(place, unit))
  taken_watts + place.job.surge_watts > @board.supply.battery_watts + @config.generator.watts
}

// What the appliance's turn draws, unless that will soon be over or the job may pause it.
fn Outlook.watts_kept_from(self, place: Place, unit: Appliance) -> Watts {
  turn = unit.turn() else return 0
  may_pause = @is_due(place) and turn.job.can_pause and place.priority.outranks(unit.priority)
  if may_pause or turn.remaining(@now) <= short_wait { 0 } else { turn.job.steady_watts }
}
