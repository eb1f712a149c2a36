// The terms in the planner's claims that are about its own types. It has no code.
part of planner

// Whether an essential job that's due is held back for want of charge.
pub spec fn has_starved_job(
  config: Config,
  appliances: [Appliance],
  proposals: [(Size, Proposal)],
  now: Duration,
) -> Bool {
  opaque
  any entry in proposals {
    entry.1 is :hold(:low_charge)
      and entry.0 < appliances.size
      and appliances[entry.0].priority is :essential
      and appliances[entry.0].job() is some(job)
      and is_due(config, job, now)
  }
}

spec fn has_all_waiting(line: [Place], appliances: [Appliance]) -> Bool {
  every i, unit in appliances {
    if unit.is_waiting() {
      any place in line { place.index == i }
    }
  }
}

// Whether the place has its appliance's job, and is due in time to start the generator and run.
spec fn Outlook.is_fair(self, place: Place) -> Bool {
  time_to_start = @config.generator.start + @config.timing.answer + @config.timing.surge
  place.index < @board.appliances.size
    and place.priority == @board.appliances[place.index].priority
    and @board.appliances[place.index].job() == place.job
    and @board.appliances[place.index].is_waiting()
    and place.start_by <= place.job.deadline - (time_to_start + place.job.remaining)
}

// Whether `start_by` is at most this many microseconds before the job's deadline.
spec fn is_near_deadline(start_by: Duration, job: Job, micros: Int) -> Bool {
  min(job.deadline, forever).micros() - start_by.micros() <= micros
}

spec fn line_micros(config: Config, line: [Place]) -> Int {
  line.sum(place => slow_run_micros(config, place.job))
}
