// The terms in the claims of Cabin.step and its helpers, by subject. This file has no code, and
// src/progress.stet defines the cases that it speaks of. `before` is as the step found it.
part of cabin

// ---- The supply ----

// The switchboard's rules are about the supply that's confirmed at this moment.
spec fn Cabin.has_confirmed_supply(self, now: Duration) -> Bool {
  @board.supply == confirmed(@config, @battery, @generator.confirmed_watts(now), now)
}

// Only a `battery` message changes the reading.
spec fn Cabin.has_last_reading(self, before: Cabin, message: Message?, now: Duration) -> Bool {
  @battery
    == if message is some(:battery(reading)) {
      Battery { reading, read_at: now }
    } else {
      before.battery
    }
}

// The generator is supply only for as long as its own last word counts, and that was `running`.
spec fn Cabin.counts_generator_on_its_word(
  self,
  before: Cabin,
  message: Message?,
  now: Duration,
) -> Bool {
  :running(run) = @generator.state else return @board.supply.generator_watts == 0
  @board.supply.generator_watts == @config.generator.watts
    and now - run.heard_at < @config.timing.report_lifetime
    and if message is some(:generator(report)) {
      report.state is :running and run.heard_at == now
    } else {
      before.generator.state is :running(earlier) and run.heard_at == earlier.heard_at
    }
}

// Between readings the allowance stays as it was, until the last is thirty minutes old.
spec fn Cabin.ages_allowance(self, before: Cabin, message: Message?, now: Duration) -> Bool {
  has_lapsed = @battery is some(last) and now - last.read_at >= 30m
  if message is not some(:battery(_)) {
    @board.unmanaged_watts == if has_lapsed { 0 } else { before.board.unmanaged_watts }
  }
}

// ---- The orders ----

// An appliance is told to start just when it gets a turn, and to stop when one is taken from it.
// None is told to stop while it has one.
spec fn are_orders_for(orders: [Order], before: [Appliance], after: [Appliance]) -> Bool {
  after.size == before.size
    and every order in orders {
      match order {
        :start(start) => any i in 0..after.size {
          after[i].name == start.appliance
            and not before[i].has_turn()
            and after[i].state is :granted(turn)
            and start.run_seconds == turn.job.remaining.round_up(1s).seconds()
        }
        :stop(stop) => any unit in after { unit.name == stop.appliance and not unit.has_turn() }
        :start_generator | :stop_generator => true
      }
    }
    and every i in 0..after.size {
      if after[i].has_turn() and not before[i].has_turn() {
        any order in orders { order is :start(start) and start.appliance == after[i].name }
      } else if before[i].has_turn() and after[i].state is :stopping(_) {
        any order in orders { order is :stop(stop) and stop.appliance == after[i].name }
      } else {
        true
      }
    }
}

// The generator is told to start or to stop when that's decided, and at no other time.
spec fn are_generator_orders_for(
  orders: [Order],
  before: generator.State,
  after: generator.State,
) -> Bool {
  orders.has(:start_generator) == (after is :starting(_) and after != before)
    and orders.has(:stop_generator) == not after.has_no_new_stop(before)
}

// No appliance is told to start for no time.
spec fn has_no_empty_start(orders: [Order]) -> Bool {
  every order in orders {
    if order is :start(start) { start.run_seconds > 0 }
  }
}

// ---- The jobs ----

// A request is taken, and its job is kept until it has had a turn or is withdrawn.
spec fn Cabin.keeps_wanted_jobs(self, before: [Appliance], message: Message?) -> Bool {
  before.size == @board.appliances.size and every i, unit in before {
    if not unit.has_turn() and wants_turn(before, i, message) {
      @board.appliances[i].job() is not none
    }
  }
}

// Whether this message asks for a turn for the appliance, or leaves its earlier request standing.
spec fn wants_turn(appliances: [Appliance], index: Int, message: Message?) -> Bool {
  match message {
    some(:request(request)) if index_of(appliances, request.appliance) == index => true
    some(:done(from)) if from.appliance == appliances[index].name => false
    else => appliances[index].is_waiting()
  }
}

spec fn index_of(appliances: [Appliance], name: Str) -> Int? {
  appliances.find_where(unit => unit.name == name)
}

spec fn is_counted_for(unit: Appliance, request: Request) -> Bool {
  unit.job() is some(job)
    and job.surge_watts >= request.surge_watts
    and job.steady_watts >= request.steady_watts
    and job.can_pause == request.can_pause
}

// A job that has begun to wait, by a request or by losing its turn, is in this log as postponed.
spec fn Cabin.logs_new_waits(self, before: [Appliance], log: [Event]) -> Bool {
  before.size == @board.appliances.size and every i, unit in @board.appliances {
    if unit.is_waiting() and not before[i].is_waiting() { has_postponed(log, unit.name) }
  }
}

// No optional job starts while essential work is due and waiting for charge.
spec fn Cabin.puts_essentials_first(self, before: [Appliance], now: Duration) -> Bool {
  if any unit in @board.appliances { is_starved(@config, unit, now) } {
    before.size == @board.appliances.size and every i, unit in @board.appliances {
      if unit.priority is :optional and unit.has_turn() { before[i].has_turn() }
    }
  }
}

// ---- Starting the generator ----

spec fn Cabin.starts_needed_generator(self, now: Duration) -> Bool {
  @starts_for_reserve(now) and @starts_for_protection(now) and @starts_for_cycle(now)
}

// At the reserve, the generator is off only while it rests after a failure, or between its tries at
// a battery that takes no charge.
spec fn Cabin.starts_for_reserve(self, now: Duration) -> Bool {
  if is_at_reserve(@board) and @generator.state is :off | :quiet(_) {
    now < @generator.retry_at
      or (is_charging_futile(@board, @charging)
        and @generator.time_off(now) < @config.generator.max_charge)
  }
}

// When freeze protection is due and can't start without it, the generator is off only while it
// rests after a failure, hush or no hush.
spec fn Cabin.starts_for_protection(self, now: Duration) -> Bool {
  if is_protection_stranded(@config, @board, now) and @generator.state is :off | :quiet(_) {
    now < @generator.retry_at
  }
}

// When a cycle needs its charge, the generator is off only while it rests after a failure, whatever
// the forecast.
spec fn Cabin.starts_for_cycle(self, now: Duration) -> Bool {
  if is_cycle_short(@config, @board, @tank, now) and @generator.state is :off | :quiet(_) {
    now < @generator.retry_at
  }
}

// The generator isn't started for jobs that couldn't use it, for optional work while fuel is low,
// or while quiet is owed. A try at a battery that takes no charge comes only after `max_charge`
// off.
spec fn Cabin.may_start_generator(self, now: Duration) -> Bool {
  not are_all_jobs_crowded_out(@config, @board, now)
    and not is_fuel_wasted(@config, @board, @tank)
    and not @is_quiet_owed(now)
    and (not could_only_try_charging(@board, @charging, now)
      or @generator.time_off(now) >= @config.generator.max_charge)
}

// ---- Stopping the generator ----

// The generator is never told to stop under more than the battery can carry.
spec fn Cabin.may_stop_generator(self) -> Bool {
  counted_watts(@board) <= @board.supply.battery_watts
}

// A run that nothing needs is ended, and so is one that has gone quiet or hasn't answered a stop.
spec fn Cabin.stops_needless_generator(self, now: Duration) -> Bool {
  @ends_run_with_no_work(now)
    and @ends_run_once_charged_for_work(now)
    and @ends_try_at_charging(now)
    and @ends_low_fuel_run_at_halfway(now)
    and @ends_run_in_hush(now)
    and not is_stop_overdue(@config, @board, @generator.state, now)
}

// No run goes on once the battery is charged and no appliance wants anything.
spec fn Cabin.ends_run_with_no_work(self, now: Duration) -> Bool {
  if @generator.state is :running(run) {
    not is_charged_with_no_work(@config, @board, now - run.since)
  }
}

// Once the battery is charged for the work that's on, a run goes on only under a load that the
// battery can't carry.
spec fn Cabin.ends_run_once_charged_for_work(self, now: Duration) -> Bool {
  if @generator.state is :running(run)
      and is_charged_for_all_work(@config, @board, now - run.since, now) {
    counted_watts(@board) > @board.supply.battery_watts
  }
}

// A try at a battery that takes no charge is one shortest run, unless the battery can't take over.
spec fn Cabin.ends_try_at_charging(self, now: Duration) -> Bool {
  if could_only_try_charging(@board, @charging, now) and @generator.state is :running(run) {
    now - run.since < @config.generator.min_run
      or counted_watts(@board) > @board.supply.battery_watts
  }
}

// While fuel is low and only optional work wants it, a run ends at halfway, once it has had its
// shortest run and the battery can take over.
spec fn Cabin.ends_low_fuel_run_at_halfway(self, now: Duration) -> Bool {
  if is_fuel_wasted(@config, @board, @tank) and @generator.state is :running(run) {
    now - run.since < @config.generator.min_run
      or counted_watts(@board) > @board.supply.battery_watts
      or (@board.supply.spare_wh is not none and not is_halfway(@config, @board.supply.charge_wh))
  }
}

// While quiet is owed, a run goes on only under a load that the battery can't carry, or for its
// shortest run if it began in the hush.
spec fn Cabin.ends_run_in_hush(self, now: Duration) -> Bool {
  if @is_quiet_owed(now) and @generator.state is :running(run) {
    (not @hush.is_run_older and now - run.since < @config.generator.min_run)
      or counted_watts(@board) > @board.supply.battery_watts
  }
}

// ---- Fuel ----

// The level is the last `tank` message's, less just the fuel that's accounted for in the log.
// Nothing else raises it.
spec fn Cabin.is_level_right(self, before: Cabin, message: Message?, now: Duration) -> Bool {
  burned_ml = before.generator.unlogged_ml(now) - before.generator.unlogged_ml(before.tank.as_of)
  @tank.as_of == now
    and if message is some(:tank(level)) {
      @tank.level_ml == level.ml
    } else if before.tank.level_ml is some(earlier_ml) {
      @tank.level_ml is some(ml)
        and ml == max(earlier_ml - burned_ml, 0)
        and (ml <= earlier_ml or now < before.tank.as_of)
    } else {
      @tank.level_ml is none
    }
}

// While fuel is low, optional work that can pause has neither the generator nor the lower half.
spec fn Cabin.keeps_ration(self) -> Bool {
  every unit in @board.appliances {
    if is_fuel_low(@config, @tank)
        and unit.priority is :optional
        and unit.state is :granted(turn)
        and turn.job.can_pause {
      not @generator.is_burning() and is_halfway(@config, @board.supply.charge_wh)
    }
  }
}

// A job that's short of fuel starts only on the battery's upper half.
spec fn Cabin.starts_within_fuel(self, before: [Appliance]) -> Bool {
  before.size == @board.appliances.size and every i, unit in @board.appliances {
    if unit.state is :granted(turn) and not before[i].has_turn() {
      is_within_fuel(
        @config,
        @board.supply,
        @tank,
        @generator.is_burning(),
        unit.priority,
        turn.job,
      )
    }
  }
}

// The alarm comes when fuel is first low, and is in the log too. It comes again only once there has
// been spare fuel for a shortest run.
spec fn Cabin.is_alarm_right(self, had_warned: Bool, notices: [Notice], log: [Event]) -> Bool {
  is_low = is_fuel_low(@config, @tank)
  @tank.has_warned == (is_low or (had_warned and not has_fuel_for_run(@config, @tank)))
    and if is_low and not had_warned {
      notices.size > 0
        and notices[0] is :low_fuel(level)
        and @tank.level_ml == level.ml
        and log.has(:low_fuel(level))
    } else {
      every notice in notices { notice is not :low_fuel(_) }
    }
}

// ---- The hush ----

// Only a `hush` message sets the end of a hush. A run is older than the hush if the generator
// hasn't been off or started since that began.
spec fn Cabin.is_hush_right(
  self,
  before: Cabin,
  message: Message?,
  orders: [Order],
  now: Duration,
) -> Bool {
  until = if message is some(:hush(length)) { now + 1s * length.seconds } else { before.hush.until }
  begins_hush = message is some(:hush(_)) and now >= before.hush.until
  was_older = if begins_hush {
    before.generator.state is not :off
  } else {
    before.hush.is_run_older
  }

  @hush.until == until
    and @hush.is_run_older
      == (was_older and @generator.state is not :off and not orders.has(:start_generator))
}

// A hush is on, the reserve is safe, and no freeze protection is waiting.
spec fn Cabin.is_quiet_owed(self, now: Duration) -> Bool {
  now < @hush.until and is_safe_to_hush(@board, now)
}

// ---- Partway through the line, for the proof of Cabin.offer_turns ----

spec fn are_turns_offered(
  before: [Appliance],
  after: [Appliance],
  line: [(Size, Proposal)],
) -> Bool {
  after.size == before.size and every i, unit in after {
    if unit.has_turn() and not before[i].has_turn() {
      any entry in line { entry.0 == i and entry.1 is :offer(_) }
    }
  }
}

spec fn are_starved_in_line(
  config: Config,
  appliances: [Appliance],
  line: [(Size, Proposal)],
  now: Duration,
) -> Bool {
  every i, unit in appliances {
    if is_starved(config, unit, now) {
      any entry in line { entry.0 == i }
    }
  }
}

spec fn is_logged_or_in_line(appliances: [Appliance], line: [(Size, Proposal)]) -> Bool {
  every i, unit in appliances {
    if unit.is_waiting() and not unit.is_marked_logged() {
      any entry in line { entry.0 == i }
    }
  }
}
