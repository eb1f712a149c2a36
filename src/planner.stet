// The policy: who goes next, and who waits. It only proposes, and the switchboard decides what's
// safe.
import ./appliance { Job, Turn }
import ./config { Config, Priority }
import ./events { Delay }
import ./switchboard { Switchboard }
import ./units { energy }

pub data Outlook { config: read Config, board: read Switchboard, now: Duration }

// A waiting job's place in the line.
pub data Place {
  index: Size,
  priority: Priority,
  job: Job,
  start_by: Duration,  // the latest that it can be set going, and still meet its deadline
}

// What to do with a waiting job: log why it's held back, or else offer it a turn.
pub type Proposal = hold(Delay) | offer(Offer)

// If there's no room for the job, `pause` is the turns that give way to it, and `holds_line` says
// whether the jobs behind it have to wait too.
pub data Offer { pause: List<Size>, holds_line: Bool }

// Returns each waiting appliance's index and what to do with it, in the order that they're served.
pub fn Outlook.proposals(self) -> List<(Size, Proposal)> {
  @line().map(place => (place.index, @propose(place)))
}

fn Outlook.line(self) -> List<Place> {
  lead = @config.timing.answer + @config.timing.surge
  var line = List<Place>()
  for index, unit in @board.appliances {
    job = unit.next_job() else continue
    line.push(Place {
      index,
      priority: unit.priority,
      job,
      start_by: job.deadline - job.remaining - lead,
    })
  }

  line.sort_by(place => (Int(place.priority), place.start_by))
  line
}

fn Outlook.propose(self, place: Place) -> Proposal {
  if @hold(place) is some(reason) { return :hold(reason) }
  is_urgent = @is_due(place) or place.priority is :freeze_protection
  :offer(Offer {
    pause: if is_urgent { @turns_to_pause(place) else [] } else { [] },
    holds_line: is_urgent
      and @lasting_watts(place) + place.job.surge_watts <= @board.supply.watts(),
  })
}

fn Outlook.is_due(self, place: Place) -> Bool { @now >= place.start_by }

fn Outlook.hold(self, place: Place) -> Delay? {
  if @now < @config.timing.answer { return :starting_up }
  if @board.appliances[place.index].state is :stopping(_) { return :still_stopping }
  if @now < place.job.retry_at { return :retry_delay }
  if place.priority is :freeze_protection { return none }

  spare_wh = @board.supply.spare_wh else return :no_reading
  if spare_wh < 0 { return :reserve }
  if @charge_needed(place.job) > spare_wh { return :low_charge }
  none
}

// Returns the less important turns to pause so that this job fits, or none if that wouldn't be
// enough.
fn Outlook.turns_to_pause(self, place: Place) -> List<Size>? {
  var missing_watts = @settled_watts() + place.job.surge_watts - @board.supply.watts()
  var candidates = List<(Size, Priority, Turn)>()
  for index, unit in @board.appliances {
    if unit.state is :granted(turn)
        and turn.job.can_pause
        and place.priority.outranks(unit.priority) {
      candidates.push((index, unit.priority, turn))
    }
  }

  candidates.sort_by(((_, priority, turn)) => (Int(priority), turn.job.steady_watts))
  var chosen = List<Size>()
  while missing_watts > 0 {
    (index, _, turn) = try candidates.pop()
    chosen.push(index)
    missing_watts -= turn.job.steady_watts
  }

  chosen
}

fn Outlook.turns(self) -> List<Turn> { @board.appliances.filter_map(unit => unit.turn()) }

// The draw that the worker can't switch off.
fn Outlook.background_watts(self) -> Int {
  @board.appliances.sum(unit => unit.stuck_watts()) + @board.unmanaged_watts
}

// The draw once the surges are over, and the appliances that were just told to stop have done so.
fn Outlook.settled_watts(self) -> Int {
  @background_watts() + @turns().sum(turn => turn.job.steady_watts)
}

// The draw that this job shouldn't wait to see the end of. Freeze protection may run all winter.
fn Outlook.lasting_watts(self, place: Place) -> Int {
  if place.priority is :freeze_protection { return @background_watts() }
  heaters = @board.appliances.filter(unit => unit.priority is :freeze_protection)
  @background_watts() + heaters.filter_map(unit => unit.turn()).sum(turn => turn.job.steady_watts)
}

// Returns the charge that it takes to see this job through, with all that's running. It looks as
// far as the end of every unbreakable cycle, so that the job can't use the charge that one of them
// needs.
fn Outlook.charge_needed(self, job: Job) -> Int {
  span = max(job.remaining, @time_to_end_cycles())
  energy(job.steady_watts, job.remaining) + @running_energy(span)
}

fn Outlook.time_to_end_cycles(self) -> Duration {
  @turns().filter(turn => not turn.job.can_pause).map(turn => turn.remaining(@now)).max() else 0s
}

// The energy that what's running now will use in this much time.
fn Outlook.running_energy(self, span: Duration) -> Int {
  energy(@background_watts(), span)
    + @turns().sum(turn => energy(turn.job.steady_watts, min(turn.remaining(@now), span)))
}
