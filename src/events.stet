// What the log records.
import json { Json }
import ./units { HushSeconds, Millilitres }

pub type Event =
  | granted(About)
  | finished(Finished)
  | postponed(Postponed)
  | stopped(Stopped)
  | gave_up(About)
  | not_stopping(About)
  | presumed_off(About)
  | figure_lapsed(About)
  | allowance_lapsed
  | dropped(About)
  | ignored(Ignored)
  | generator_starting(GeneratorStarting)
  | generator_running
  | generator_failed(GeneratorFailed)
  | generator_off
  | not_charging
  | fuel(Fuel)
  | low_fuel(Level)
  | level_unreadable(Trouble)
  | level_not_saved(Trouble)
  | hush(HushLength)

pub Event is Json { tag = :member("event") }

pub data About { appliance: Text }
pub data Ignored { problem: Text }
pub data Trouble { problem: Text }
pub data Finished { appliance: Text, seconds_late: Int }
pub data Postponed { appliance: Text, reason: Delay }
pub data Stopped { appliance: Text, reason: StopCause }
pub data GeneratorStarting { reason: Need }
pub data GeneratorFailed { reason: Fault, failures_in_a_row: Int }
pub data Fuel { seconds: Int, ml: Int }
pub data Level { ml: Millilitres }
pub data HushLength { seconds: HushSeconds }

pub type Need = reserve_threatened | deadline | work_piled_up
pub type Fault = failed_to_start | stalled | no_answer

// Why a request has to wait.
pub type Delay =
  | starting_up       // The worker has only just told everything to stop.
  | retry_delay       // It failed a short while ago.
  | still_stopping    // The appliance hasn't said that it's off.
  | no_reading        // There's no fresh battery reading.
  | reserve           // The battery is down to the reserve.
  | too_big           // It's more than the battery and the generator together can carry.
  | low_fuel          // It's short of fuel, and can't run on the battery's upper half alone.
  | gathering         // It's heavy, and can wait for sunshine or a generator run.
  | low_charge        // The charge above the reserve wouldn't see it through.
  | urgent_job_first  // An urgent job is waiting for room, or for charge.
  | no_room           // Its surge doesn't fit in the supply.
  | staggered         // Another motor is starting.

// Why an appliance lost its turn, or was told to stop.
pub type StopCause =
  | failed
  | no_answer
  | overrun
  | overdraw
  | no_turn
  | making_room
  | supply_fell
  | no_reading
  | reserve
  | low_fuel

// The running time and the fuel that these lines record.
pub spec fn logged_seconds(log: [Event]) -> Int {
  log.sum(event => if event is :fuel(fuel) { fuel.seconds } else { 0 })
}

pub spec fn logged_ml(log: [Event]) -> Int {
  log.sum(event => if event is :fuel(fuel) { fuel.ml } else { 0 })
}

pub spec fn has_same_fuel(before: [Event], after: [Event]) -> Bool {
  logged_seconds(after) == logged_seconds(before) and logged_ml(after) == logged_ml(before)
}

pub spec fn has_postponed(log: [Event], appliance: Str) -> Bool {
  any event in log { event is :postponed(entry) and entry.appliance == appliance }
}
