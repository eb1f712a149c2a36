// The sums of watts and of charge that the other parts go by.
part of planner

// Sunshine that's expected this soon counts as filling the battery. Any longer, and a fine tomorrow
// would drain it overnight.
const sun_window = 6h

// What a job and all that's running would take from the battery in the time `span`: their energy,
// or else the watts that the generator doesn't give, for the whole time.
data Demand { span: Duration, energy_wh: Int, net_watts: Int, surge_wh: Int }

fn Demand.charge(self) -> Int { min(@energy_wh, energy(max(@net_watts, 0), @span)) }

fn Demand.beside(self, job: Job) -> Demand {
  Demand {
    ..self,
    energy_wh: @energy_wh + energy(job.steady_watts, min(job.remaining, @span)),
    net_watts: @net_watts + job.steady_watts,
  }
}

// Returns what it takes to see this job through, with all that's running. It looks as far as the
// end of every unbreakable cycle, so that the job can't use the charge that one of them needs.
fn Outlook.demand(self, job: Job) -> Demand {
  claim if has_charge_for(@config, @board, job, @now) {
    result.charge() + result.surge_wh <= (@board.supply.spare_wh else 0)
  }

  span = max(job.remaining, @time_to_end_cycles())
  spec spare_wh = (@board.supply.spare_wh else 0) - surge_wh(@config, job)
  prove if has_charge_for(@config, @board, job, @now) {
    covers(spare_wh, counted_watts(@board) + job.steady_watts, span)
  }

  Demand {
    span,
    energy_wh: job.energy() + @running_energy(span),
    net_watts: @net_watts() + job.steady_watts,
    surge_wh: @surge_energy(job),
  }
}

fn Outlook.lacks_charge(self, demand: Demand) -> Bool {
  @board.supply.spare_wh is some(spare_wh) and demand.charge() + demand.surge_wh > spare_wh
}

// The charge that the job takes even with the generator running.
fn Outlook.least_charge(self, place: Place) -> Int {
  room = @config.generator.watts - @lasting_watts(place)
  energy(max(place.job.steady_watts - room, 0), place.job.remaining) + @surge_energy(place.job)
}

// What the job's start takes beyond its steady draw. It's little, but a cycle that starts with just
// enough charge would be broken at its very end for the lack of it.
fn Outlook.surge_energy(self, job: Job) -> Int {
  claim result == surge_wh(@config, job)

  energy(job.surge_watts - job.steady_watts, @config.timing.answer + @config.timing.surge)
}

// The energy that what's running now will need in this much time. A rationed turn needs none, since
// it's paused at halfway, and mustn't be the reason for a generator run.
fn Outlook.running_energy(self, span: Duration) -> Int {
  claim result <= used_wh(@board, @now, span)
  claim result == unrationed_wh(@config, @board, @tank, @now, span)

  turns = @board.appliances.filter_map(unit => if @is_rationed(unit) { none } else { unit.turn() })
  prove turns.sum(turn => turn_wh(turn, @now, span))
    <= @board.appliances.sum(unit => if unit.state is :granted(turn) {
      turn_wh(turn, @now, span)
    } else {
      0
    })

  prove turns.sum(turn => turn_wh(turn, @now, span))
    == @board.appliances.sum(unit => unrationed_turn_wh(@config, @tank, unit, @now, span))

  @energy_with(turns, span)
}

// The energy that these turns and the background will use in this much time.
fn Outlook.energy_with(self, turns: [Turn], span: Duration) -> Int {
  claim result
    == watt_hours(@background_watts(), span) + turns.sum(turn => turn_wh(turn, @now, span))

  prove every turn in turns {
    energy(turn.job.steady_watts, min(turn.remaining(@now), span)) == turn_wh(turn, @now, span)
  }

  energy(@background_watts(), span)
    + turns.sum(turn => energy(turn.job.steady_watts, min(turn.remaining(@now), span)))
}

// Whether the battery has no use for the generator at this charge. However much sunshine is
// expected, that takes at least half of the way from the reserve to `charged_wh`, since forecasts
// can be wrong.
fn Outlook.counts_as_charged(self, charge_wh: Int) -> Bool {
  charge_wh >= @halfway_wh(:down)
    and charge_wh + @forecast.energy(@now, @now + sun_window) >= @config.charged_wh
}

type Rounding = up | down

// Halfway from the reserve to `charged_wh` may fall between two watt-hours. The fuel rules promise
// the owner at least halfway, so they round it up. Where it's only a rule of thumb for a battery
// that's full enough, no promise hangs on half a watt-hour, and it's rounded down.
fn Outlook.halfway_wh(self, rounding: Rounding) -> Int {
  sum_wh = @config.reserve_wh + @config.charged_wh
  if rounding is :up { sum_wh.ceil_div(2) } else { sum_wh / 2 }
}

// The draw that the worker can't switch off.
fn Outlook.background_watts(self) -> Int {
  @board.appliances.sum(unit => unit.stuck_watts()) + @board.unmanaged_watts
}

// The draw once the surges are over, and the appliances that were just told to stop have done so.
fn Outlook.settled_watts(self) -> Int {
  claim 0 <= result <= counted_watts(@board)

  @background_watts() + @board.appliances.sum(unit => unit.settled_watts())
}

// The draw that this job shouldn't wait to see the end of. Freeze protection may run all winter.
fn Outlook.lasting_watts(self, place: Place) -> Int {
  claim 0 <= result <= counted_watts(@board)

  if place.priority is :freeze_protection { return @background_watts() }
  @background_watts() + @board.appliances.sum(unit => if unit.priority is :freeze_protection {
    unit.settled_watts()
  } else {
    0
  })
}

// What the battery has to give once the surges are over. It's negative while that's being charged.
fn Outlook.net_watts(self) -> Int { @settled_watts() - @board.supply.generator_watts }

fn Outlook.turns(self) -> List<Turn> { @board.appliances.filter_map(unit => unit.turn()) }

// The turns that need the charge to finish. The reserve never breaks freeze protection, so that's
// no cycle here, even if it can't pause.
fn Outlook.cycles(self) -> List<Turn> {
  @board.appliances.filter_map(unit => {
    if unit.is_unbreakable() and unit.priority is not :freeze_protection {
      unit.turn()
    } else {
      none
    }
  })
}

// How long until every turn is over, apart from freeze protection's.
fn Outlook.time_to_end_work(self) -> Duration {
  claim result == 0s or any unit in @board.appliances {
    unit.priority is not :freeze_protection
      and unit.state is :granted(turn)
      and turn.remaining(@now) == result
  }

  workers = @board.appliances.filter(unit => unit.priority is not :freeze_protection)
  workers.filter_map(unit => unit.turn()).map(turn => turn.remaining(@now)).max() else 0s
}

fn Outlook.time_to_end_cycles(self) -> Duration {
  claim result == 0s or any unit in @board.appliances {
    cycle_turn(unit) is some(turn) and turn.remaining(@now) == result
  }

  claim every unit in @board.appliances {
    if cycle_turn(unit) is some(turn) { turn.remaining(@now) <= result }
  }

  @cycles().map(turn => turn.remaining(@now)).max() else 0s
}
