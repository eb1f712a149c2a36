// The policy: who goes next, and who waits. It only proposes, and the switchboard decides what's
// safe. This file makes the proposals, and each part answers one kind of question for them or for
// the cabin.
part planner/line, planner/waits, planner/runs, planner/pauses, planner/sums, planner/terms

import ./appliance { Appliance, Job, Turn, retry_delay }
import ./charging { Charging }
import ./config { Config, Priority }
import ./events { Delay, Need }
import ./hush { Hush }
import ./progress {
  are_all_jobs_crowded_out, backlog_micros, can_essentials_share_charge, could_only_try_charging,
  counted_watts, cycle_turn, has_charge_for, is_at_reserve, is_charged_for_all_work,
  is_charged_with_no_work, is_charging_futile, is_clear, is_cycle_short, is_due, is_fuel_wasted,
  is_halfway, is_protection_stranded, is_ready, is_reserve_clear, is_safe_to_hush, is_shut_out,
  is_stranded, is_within_fuel, lacks_fuel, longer_uses_more, slow_run_micros, surge_wh, time_ahead,
  turn_wh, unrationed_turn_wh, unrationed_wh, used_wh, watt_hours,
}
import ./sunshine { Forecast }
import ./switchboard { Switchboard }
import ./tank { Tank }
import ./units { Watts, covers, energy }

pub data Outlook {
  config: read Config,
  board: read Switchboard,
  forecast: read Forecast,
  charging: Charging,
  tank: Tank,
  hush: Hush,
  is_burning: Bool,  // whether the generator is running, even if it's no supply
  now: Duration,
} where board.supply.generator_watts <= config.generator.watts

// What to do with a waiting job: log why it's held back, or else offer it a turn.
pub type Proposal = hold(Delay) | offer(Offer)

// If there's no room for the job, `pause` is the turns that give way to it, and `holds_line` says
// whether the jobs behind it have to wait too.
pub data Offer { pause: List<Size>, holds_line: Bool }

// Returns each waiting appliance's index and what to do with it, in the order that they're served.
pub fn Outlook.proposals(self) -> List<(Size, Proposal)> {
  claim every i, unit in @board.appliances {
    if unit.is_waiting() {
      any entry in result { entry.0 == i }
    }
  }

  claim every i, unit in @board.appliances {
    if is_clear(@board) and is_ready(@config, @board, @tank, unit, @now) {
      any entry in result { entry.0 == i and entry.1 is :offer(_) }
    }
  }

  claim every entry in result {
    if entry.1 is :offer(_) {
      entry.0 < @board.appliances.size
        and @board.appliances[entry.0].job() is some(job)
        and is_within_fuel(
          @config,
          @board.supply,
          @tank,
          @is_burning,
          @board.appliances[entry.0].priority,
          job,
        )
    }
  }

  claim if has_starved_job(@config, @board.appliances, result, @now) {
    every entry in result {
      if entry.1 is :offer(_) { @board.appliances[entry.0].priority is not :optional }
    }
  }

  line = @line()
  favored = @favored_demands(line)
  prove every place in line {
    if place.priority is :essential
        and is_due(@config, place.job, @now)
        and @hold(place) is some(:low_charge) {
      any demand in favored { @lacks_charge(demand) }
    }
  }

  prove if is_clear(@board) and can_essentials_share_charge(@config, @board, @now) {
    favored.size == 0
  }

  line.map(place => (place.index, @propose(place, favored)))
}

fn Outlook.propose(self, place: Place, favored: [Demand]) -> Proposal {
  if @hold(place, :to_start) is some(reason) { return :hold(reason) }
  if @must_leave_charge(place, favored) { return :hold(:urgent_job_first) }
  is_urgent = @is_due(place) or place.priority is :freeze_protection

  // The jobs that it held up would keep the generator on in its place.
  would_waste_run = @board.supply.generator_watts > 0 and @is_crowded_out(place)
  :offer(Offer {
    pause: if is_urgent { @turns_to_pause(place, @board.supply.watts()) else [] } else { [] },
    holds_line: is_urgent
      and not @is_short_of_fuel(place)
      and not would_waste_run
      and @lasting_watts(place) + place.job.surge_watts <= @board.supply.watts(),
  })
}
