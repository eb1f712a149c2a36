// The order in which the waiting jobs are served, and when each is due.
part of planner

// A waiting job's place in the line.
pub data Place {
  index: Size,
  priority: Priority,
  job: Job,
  start_by: Duration,  // the latest that it can be set going, and still meet its deadline
}

fn Outlook.line(self) -> List<Place> {
  claim every place in result { @is_fair(place) }
  claim has_all_waiting(result, @board.appliances)

  // No job is due sooner than it would have to be if every waiting job ran first.
  spec backlog = backlog_micros(@config, @board.appliances)
  claim every place in result { is_near_deadline(place.start_by, place.job, backlog) }

  var line = List<Place>()
  for index, unit in @board.appliances {
    invariant has_all_waiting(line, @board.appliances[..index])
    invariant every earlier in line { @is_fair(earlier) }
    invariant every earlier in line {
      is_near_deadline(earlier.start_by, earlier.job, slow_run_micros(@config, earlier.job))
    }

    job = unit.next_job() else continue
    var place = Place { index, priority: unit.priority, job, start_by: job.deadline }
    place.start_by -= @time_needed(place)
    line.push(place)
  }

  // Heavy jobs may not fit side by side, so each has to leave time for those that follow it. But
  // one that's short of fuel mustn't hurry a job that may start the generator.
  line.sort_by(place => place.job.deadline)
  spec by_deadline = line
  prove line_micros(@config, by_deadline) == backlog
  var next_start_by = forever, next_fueled_start_by = forever
  for index in reverse 0..line.size {
    // The jobs with later deadlines bring a start forward by no more than their own time.
    spec later = line_micros(@config, by_deadline[index..])

    invariant every i in 0..index { identical(line[i], by_deadline[i]) }
    invariant every i in 0..index {
      is_near_deadline(next_start_by, by_deadline[i].job, later)
        and is_near_deadline(next_fueled_start_by, by_deadline[i].job, later)
    }

    invariant every i in index..line.size { is_near_deadline(line[i].start_by, line[i].job, later) }

    edit place = line[index]
    if @is_heavy(place) and not @is_too_big(place) {
      is_fueled = not @is_short_of_fuel(place)
      end_by = if is_fueled { next_fueled_start_by } else { next_start_by }
      place.start_by = min(place.start_by, end_by - @time_needed(place))
      next_start_by = min(next_start_by, place.start_by)
      if is_fueled { next_fueled_start_by = place.start_by }
    }
  }

  line.sort_by(place => (Int(place.priority), place.start_by))
  line
}

// The job's running time, and what it takes to start the generator and then the appliance. A job
// that can't run without the generator allows for two failed starts.
fn Outlook.time_needed(self, place: Place) -> Duration {
  claim result.micros() <= slow_run_micros(@config, place.job)

  attempt = @config.generator.start
  retries = if @exceeds_battery(place) { attempt * 2 + retry_delay(1) + retry_delay(2) } else { 0s }
  retries + attempt + @config.timing.answer + @config.timing.surge + place.job.remaining
}

fn Outlook.is_due(self, place: Place) -> Bool { @now >= place.start_by }

fn Outlook.is_heavy(self, place: Place) -> Bool {
  place.priority is not :freeze_protection
    and (place.job.energy() >= @config.heavy_wh or @exceeds_battery(place))
}

fn Outlook.exceeds_battery(self, place: Place) -> Bool {
  @lasting_watts(place) + place.job.surge_watts > @board.supply.battery_watts
}
