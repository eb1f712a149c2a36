// What the worker owes the cabin. One that granted nothing, or never stopped the generator, would
// keep all of the safety rules, so Cabin.step also claims that it never leaves things like this.
//
// These are only for claims. They cover the plain cases, and share no code with the planner, which
// acts in many others too.
import ./appliance { Appliance, Job, Turn }
import ./charging { Charging }
import ./config { Config, Priority }
import ./generator
import ./supply { Supply }
import ./switchboard { Switchboard }
import ./tank { Tank }
import ./units { covers }

// A job is ready to go and nothing is in its way, and yet no motor is starting.
pub spec fn is_stalling(config: Config, board: Switchboard, tank: Tank, now: Duration) -> Bool {
  is_clear(board) and any unit in board.appliances { is_ready(config, board, tank, unit, now) }
}

// No motor is starting, and there's room for any of the waiting jobs, so none needs to hold up the
// others.
pub spec fn is_clear(board: Switchboard) -> Bool {
  every unit in board.appliances {
    unit.surge_began() is none
      and unit.hand_started_at() is none
      and if unit.state is :waiting(job) {
        counted_watts(board) + job.surge_watts <= board.supply.watts()
      }
  }
}

pub spec fn is_ready(
  config: Config,
  board: Switchboard,
  tank: Tank,
  unit: Appliance,
  now: Duration,
) -> Bool {
  :waiting(job) = unit.state else return false
  now >= config.timing.answer
    and now >= unit.retry_at
    and not (unit.opening_stop is some(:repeat(at)) and now - at < config.timing.answer)
    and not (unit.priority is :optional and lacks_fuel(config, tank, job))
    and (unit.priority is not :optional or can_essentials_share_charge(config, board, now))
    and (unit.priority is :freeze_protection
      or (has_charge_for(config, board, job, now) and is_worth_starting(config, board, job, now)))
}

// Each waiting essential job has the charge that it needs, or the time to wait for it.
pub spec fn can_essentials_share_charge(config: Config, board: Switchboard, now: Duration) -> Bool {
  every unit in board.appliances {
    if unit.priority is :essential and unit.state is :waiting(job) {
      has_charge_for(config, board, job, now) or has_time_to_spare(config, board, job, now)
    }
  }
}

// The job would be early even if all the waiting jobs ran one after another, with it last. No plan
// looks past `forever`, which is some thirty years from the worker's start.
pub spec fn has_time_to_spare(config: Config, board: Switchboard, job: Job, now: Duration) -> Bool {
  now.micros() + backlog_micros(config, board.appliances) < min(job.deadline, forever).micros()
}

pub spec fn backlog_micros(config: Config, appliances: [Appliance]) -> Int {
  appliances.sum(unit => if unit.is_waiting() and unit.job() is some(job) {
    slow_run_micros(config, job)
  } else {
    0
  })
}

// How long the job takes if the generator starts only at its third try, after its two rests.
pub spec fn slow_run_micros(config: Config, job: Job) -> Int {
  claim result >= 0

  time_to_start = config.generator.start * 3 + 30s + 2m + config.timing.answer + config.timing.surge
  time_to_start.micros() + max(job.remaining, 0s).micros()
}

// It's essential work that's due, and the reason given for its wait is `low_charge`.
pub spec fn is_starved(config: Config, unit: Appliance, now: Duration) -> Bool {
  :waiting(job) = unit.state else return false
  unit.priority is :essential and unit.delay is :low_charge and is_due(config, job, now)
}

// There's just the time to start the generator once, and run.
pub spec fn is_due(config: Config, job: Job, now: Duration) -> Bool {
  time_to_start = config.generator.start + config.timing.answer + config.timing.surge
  now >= job.deadline - (time_to_start + job.remaining)
}

pub spec fn is_fuel_low(config: Config, tank: Tank) -> Bool {
  tank.level_ml is some(ml) and ml - config.generator.reserve_ml <= 0
}

pub spec fn is_halfway(config: Config, charge_wh: Int) -> Bool {
  charge_wh - config.reserve_wh >= config.charged_wh - charge_wh
}

// Fuel is low, and nothing calls for the generator but optional work: no cycle has begun, no
// appliance has defied a stop, and the ungranted draw is no threat to the reserve.
pub spec fn is_fuel_wasted(config: Config, board: Switchboard, tank: Tank) -> Bool {
  is_fuel_low(config, tank)
    and (board.supply.spare_wh is none
      or covers(board.supply.spare_wh else 0, board.unmanaged_watts, 15m))
    and every unit in board.appliances {
      unit.state is :idle
        or (unit.priority is :optional and not unit.is_unbreakable() and unit.stuck_watts() == 0)
    }
}

// The spare fuel is gone, or wouldn't last a shortest run, or this job if it's a cycle.
pub spec fn lacks_fuel(config: Config, tank: Tank, job: Job) -> Bool {
  tank.level_ml is not none
    and (not has_fuel_for_run(config, tank)
      or not (job.can_pause or lasts(config, tank, job.remaining)))
}

pub spec fn has_fuel_for_run(config: Config, tank: Tank) -> Bool {
  not is_fuel_low(config, tank) and lasts(config, tank, config.generator.min_run)
}

spec fn lasts(config: Config, tank: Tank, time: Duration) -> Bool {
  ml = tank.level_ml else return false
  (ml - config.generator.reserve_ml) * 3_600_000_000
    >= config.generator.fuel_ml_per_hour * time.micros()
}

// The job isn't short of fuel, or else the battery could carry it alone and be left halfway.
pub spec fn is_within_fuel(
  config: Config,
  supply: Supply,
  tank: Tank,
  is_burning: Bool,
  priority: Priority,
  job: Job,
) -> Bool {
  if priority is :optional and lacks_fuel(config, tank, job) {
    not is_burning
      and job.surge_watts <= supply.battery_watts
      and is_halfway(config, supply.charge_wh - job.energy())
  }
}

// The spare charge alone could start this job, and carry it and all else until it and every
// unbreakable cycle have ended.
pub spec fn has_charge_for(config: Config, board: Switchboard, job: Job, now: Duration) -> Bool {
  charge_wh = board.supply.spare_wh else return false
  spare_wh = charge_wh - surge_wh(config, job)
  watts = counted_watts(board) + job.steady_watts
  covers(spare_wh, watts, job.remaining) and every unit in board.appliances {
    if cycle_turn(unit) is some(turn) { covers(spare_wh, watts, turn.remaining(now)) }
  }
}

// The appliance's turn, if that's a cycle which the reserve would break. The reserve never breaks
// freeze protection.
pub spec fn cycle_turn(unit: Appliance) -> Turn? {
  :granted(turn) = unit.state else return none
  if turn.job.can_pause or unit.priority is :freeze_protection { none } else { turn }
}

pub spec fn surge_wh(config: Config, job: Job) -> Int {
  seconds = (config.timing.answer + config.timing.surge).round_up(1s).seconds()
  ((job.surge_watts - job.steady_watts) * seconds).ceil_div(3600)
}

// The generator is running, or the job is due, or it's light.
pub spec fn is_worth_starting(config: Config, board: Switchboard, job: Job, now: Duration) -> Bool {
  board.supply.generator_watts > 0
    or is_due(config, job, now)
    or covers(config.heavy_wh - 1, job.steady_watts, job.remaining)
}

pub spec fn counted_watts(board: Switchboard) -> Int {
  board.appliances.sum(unit => unit.draw()) + board.unmanaged_watts
}

// The generator has run for this long and has nothing left to do: no appliance wants anything, the
// battery can carry the rest, and it's charged or has had its longest run.
pub spec fn is_charged_with_no_work(
  config: Config,
  board: Switchboard,
  run_time: Duration,
) -> Bool {
  spare_wh = board.supply.spare_wh else return false
  run_time >= config.generator.min_run
    and (board.supply.charge_wh >= config.charged_wh or run_time >= config.generator.max_charge)
    and board.unmanaged_watts <= board.supply.battery_watts
    and covers(spare_wh, board.unmanaged_watts, 15m)
    and every unit in board.appliances { unit.state is :idle }
}

// The reserve is safe, and no waiting job could use the generator.
pub spec fn are_all_jobs_crowded_out(config: Config, board: Switchboard, now: Duration) -> Bool {
  opaque
  is_reserve_clear(board, now) and every unit in board.appliances {
    if unit.is_waiting() and unit.job() is some(job) {
      is_shut_out(config, board, unit.priority, job, now)
    }
  }
}

// Even with the generator, the job wouldn't fit beside the ungranted draw, and the turns that it
// may never pause and that have over 15 minutes left.
pub spec fn is_shut_out(
  config: Config,
  board: Switchboard,
  priority: Priority,
  job: Job,
  now: Duration,
) -> Bool {
  taken_watts = board.appliances.sum(unit => watts_kept_from(priority, unit, now))
  priority is not :freeze_protection
    and ungranted_watts(board) + taken_watts + job.surge_watts
      > board.supply.battery_watts + config.generator.watts
}

spec fn watts_kept_from(priority: Priority, unit: Appliance, now: Duration) -> Int {
  :granted(turn) = unit.state else return 0
  can_yield = turn.job.can_pause and priority is :essential and unit.priority is :optional
  if turn.remaining(now) > 15m and not can_yield { turn.job.steady_watts } else { 0 }
}

// The generator has had its shortest run, and no waiting job could use it. The battery is charged,
// and could see each cycle through, and four hours of any other work, and be left halfway.
pub spec fn is_charged_for_all_work(
  config: Config,
  board: Switchboard,
  run_time: Duration,
  now: Duration,
) -> Bool {
  opaque
  spare_wh = board.supply.spare_wh else return false
  run_time >= config.generator.min_run
    and board.supply.charge_wh >= config.charged_wh
    and are_all_jobs_crowded_out(config, board, now)
    and every unit in board.appliances {
      if unit.state is :granted(turn) and unit.priority is not :freeze_protection {
        work_wh = used_wh(board, now, time_ahead(turn, now))
        work_wh <= spare_wh and is_halfway(config, board.supply.charge_wh - work_wh)
      }
    }
}

pub spec fn time_ahead(turn: Turn, now: Duration) -> Duration {
  if turn.job.can_pause { min(turn.remaining(now), 4h) } else { turn.remaining(now) }
}

// The battery can take over, and yet the generator is quiet or has left a stop unanswered.
pub spec fn is_stop_overdue(
  config: Config,
  board: Switchboard,
  state: generator.State,
  now: Duration,
) -> Bool {
  counted_watts(board) <= board.supply.battery_watts and match state {
    :quiet(_) => true
    :stopping(stop) => now - stop.ordered_at >= config.timing.answer
    :off | :starting(_) | :running(_) => false
  }
}

// A fresh reading shows that the battery is down to the reserve.
pub spec fn is_at_reserve(board: Switchboard) -> Bool {
  board.supply.spare_wh is some(spare_wh) and spare_wh < 0
}

// The battery takes no charge, and no appliance has a turn.
pub spec fn is_charging_futile(board: Switchboard, charging: Charging) -> Bool {
  charging.is_refused and every unit in board.appliances { not unit.has_turn() }
}

// The battery takes no charge, and the generator could do nothing but try again: no appliance is
// on, and any job that's waiting is kept off the reserve, and isn't resting after a failure.
pub spec fn could_only_try_charging(board: Switchboard, charging: Charging, now: Duration) -> Bool {
  charging.is_refused and every unit in board.appliances {
    unit.state is :idle
      or (unit.state is :waiting(_)
        and unit.priority is not :freeze_protection
        and is_at_reserve(board)
        and now >= unit.retry_at)
  }
}

// No freeze protection is waiting, and the reserve is safe.
pub spec fn is_safe_to_hush(board: Switchboard, now: Duration) -> Bool {
  is_reserve_clear(board, now) and every unit in board.appliances {
    not (unit.priority is :freeze_protection and unit.is_waiting())
  }
}

// What's running wouldn't reach the reserve in 15 minutes, or before the unbreakable cycles end,
// even with no sunshine. Without a fresh reading, nothing shows that it would.
pub spec fn is_reserve_clear(board: Switchboard, now: Duration) -> Bool {
  spare_wh = board.supply.spare_wh else return true
  used_wh(board, now, 15m) <= spare_wh and every unit in board.appliances {
    if cycle_turn(unit) is some(turn) { used_wh(board, now, turn.remaining(now)) <= spare_wh }
  }
}

// A cycle has begun, and the charge above the reserve won't last until its end. That leaves out the
// optional work that's paused at halfway while fuel is low.
pub spec fn is_cycle_short(config: Config, board: Switchboard, tank: Tank, now: Duration) -> Bool {
  spare_wh = board.supply.spare_wh else return false
  any unit in board.appliances {
    cycle_turn(unit) is some(turn)
      and unrationed_wh(config, board, tank, now, turn.remaining(now)) > spare_wh
  }
}

pub spec fn unrationed_wh(
  config: Config,
  board: Switchboard,
  tank: Tank,
  now: Duration,
  time: Duration,
) -> Int {
  watt_hours(ungranted_watts(board), time)
    + board.appliances.sum(unit => unrationed_turn_wh(config, tank, unit, now, time))
}

pub spec fn unrationed_turn_wh(
  config: Config,
  tank: Tank,
  unit: Appliance,
  now: Duration,
  time: Duration,
) -> Int {
  :granted(turn) = unit.state else return 0
  is_rationed = is_fuel_low(config, tank) and unit.priority is :optional and turn.job.can_pause
  if is_rationed { 0 } else { turn_wh(turn, now, time) }
}

pub proof fn longer_uses_more(
  config: Config,
  board: Switchboard,
  tank: Tank,
  now: Duration,
  time: Duration,
  longer: Duration,
) {
  claim if time <= longer {
    unrationed_wh(config, board, tank, now, time) <= unrationed_wh(config, board, tank, now, longer)
  }

  if time <= longer {
    prove every unit in board.appliances {
      unrationed_turn_wh(config, tank, unit, now, time)
        <= unrationed_turn_wh(config, tank, unit, now, longer)
    }
  }
}

// What the turns, and the draw that can't be switched off, will use in this much time.
pub spec fn used_wh(board: Switchboard, now: Duration, time: Duration) -> Int {
  watt_hours(ungranted_watts(board), time)
    + board.appliances.sum(unit => if unit.state is :granted(turn) {
      turn_wh(turn, now, time)
    } else {
      0
    })
}

spec fn ungranted_watts(board: Switchboard) -> Int {
  board.appliances.sum(unit => unit.stuck_watts()) + board.unmanaged_watts
}

pub spec fn turn_wh(turn: Turn, now: Duration, time: Duration) -> Int {
  claim result >= 0

  watt_hours(turn.job.steady_watts, min(turn.remaining(now), time))
}

pub spec fn watt_hours(watts: Int, time: Duration) -> Int {
  (watts * max(time, 0s).round_up(1s).seconds()).ceil_div(3600)
}

// It's freeze protection that's ready and due, and that the supply can't start without the
// generator.
pub spec fn is_stranded(
  config: Config,
  board: Switchboard,
  unit: Appliance,
  now: Duration,
) -> Bool {
  :waiting(job) = unit.state else return false
  unit.priority is :freeze_protection
    and now >= config.timing.answer
    and now >= unit.retry_at
    and is_due(config, job, now)
    and job.surge_watts > board.supply.watts()
    and counted_watts(board) + job.surge_watts
      <= board.supply.battery_watts + config.generator.watts
}

pub spec fn is_protection_stranded(config: Config, board: Switchboard, now: Duration) -> Bool {
  any unit in board.appliances { is_stranded(config, board, unit, now) }
}
