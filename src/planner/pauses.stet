// Which turns to pause: to make room for a job, to save charge, or to save fuel.
part of planner

// Returns the less important turns to pause so that this job fits in this supply, or none if that
// wouldn't be enough.
fn Outlook.turns_to_pause(self, place: Place, supply_watts: Int) -> List<Size>? {
  claim if place.job.surge_watts > supply_watts { result is none }

  var missing_watts = @settled_watts() + place.job.surge_watts - supply_watts
  var candidates = List<(Size, Priority, Turn)>()
  for index, unit in @board.appliances {
    invariant candidates.sum(entry => entry.2.job.steady_watts)
      <= @board.appliances[..index].sum(earlier => earlier.settled_watts())

    if unit.state is :granted(turn)
        and turn.job.can_pause
        and place.priority.outranks(unit.priority) {
      candidates.push((index, unit.priority, turn))
    }
  }

  candidates.sort_by(((_, priority, turn)) => (Int(priority), turn.job.steady_watts))
  var chosen = List<Size>()
  while missing_watts > 0 {
    invariant missing_watts - candidates.sum(entry => entry.2.job.steady_watts)
      >= place.job.surge_watts - supply_watts

    (index, _, turn) = try candidates.pop()
    chosen.push(index)
    missing_watts -= turn.job.steady_watts
  }

  chosen
}

// Returns the turns to pause because they're about to use the charge that an unbreakable cycle
// needs to finish. That can happen after the generator has failed.
pub fn Outlook.turns_starving_cycles(self) -> List<Size> {
  span = @time_to_end_cycles()
  spare_wh = @board.supply.spare_wh else return []
  var yielding = List<Size>(), needed_wh = energy(@background_watts(), span)
  for index, unit in @board.appliances {
    turn = unit.turn() else continue
    can_yield = turn.job.can_pause and unit.priority is not :freeze_protection
    if can_yield { yielding.push(index) }

    // A turn that can yield only needs the charge to last until the next reading.
    time = if can_yield { min(span, @config.timing.report_lifetime) } else { span }
    needed_wh += energy(turn.job.steady_watts, min(turn.remaining(@now), time))
  }

  if min(needed_wh, energy(max(@net_watts(), 0), span)) > spare_wh { yielding } else { [] }
}

// Returns the optional turns to pause because an essential job is due and waits for charge.
pub fn Outlook.turns_starving_essentials(self) -> List<Size> {
  var yielding = List<Size>()
  for index, unit in @board.appliances {
    if unit.priority is :optional and unit.has_turn() and not unit.is_unbreakable() {
      yielding.push(index)
    }
  }

  if yielding.is_empty() { return [] }
  is_starved = @line().any(place => @essential_want(place) is some(:charge))
  if is_starved { yielding } else { [] }
}

// Returns the turns to pause because they'd use the fuel reserve, or charge that it has paid for.
pub fn Outlook.turns_out_of_fuel(self) -> List<Size> {
  claim every i, unit in @board.appliances {
    if @is_rationed(unit) and (@is_burning or not is_halfway(@config, @board.supply.charge_wh)) {
      result.has(i)
    }
  }

  var indexes = List<Size>()
  if not @is_burning and @board.supply.charge_wh >= @halfway_wh(:up) { return indexes }
  for index, unit in @board.appliances {
    if @is_rationed(unit) { indexes.push(index) }
  }

  indexes
}

// Whether it has a turn that may only use the battery's upper half.
fn Outlook.is_rationed(self, unit: Appliance) -> Bool {
  @is_fuel_low() and unit.priority is :optional and unit.has_turn() and not unit.is_unbreakable()
}
