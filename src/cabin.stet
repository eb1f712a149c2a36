// The worker's whole state, and the step that changes it. It uses no ports: a message and the time
// go in, and orders and log events come out.
part promises

import ./appliance { Appliance, Job, PendingStop, Report }
import ./charging { Charging }
import ./config { Config }
import ./events { About, Event, Ignored, Postponed, has_postponed, logged_ml, logged_seconds }
import ./generator { Generator }
import ./hush { Hush }
import ./messages { Message, Named, Notice, Order, Request, Start, Status }
import ./planner { Outlook, Proposal, has_starved_job }
import ./progress {
  are_all_jobs_crowded_out, can_essentials_share_charge, could_only_try_charging, counted_watts,
  has_fuel_for_run, is_at_reserve, is_charged_for_all_work, is_charged_with_no_work,
  is_charging_futile, is_clear, is_cycle_short, is_fuel_low, is_fuel_wasted, is_halfway,
  is_protection_stranded, is_ready, is_safe_to_hush, is_stalling, is_starved, is_stop_overdue,
  is_within_fuel,
}
import ./sunshine { Forecast }
import ./supply { Battery, confirmed }
import ./switchboard {
  Switchboard, adds_no_overload, begins_no_turn, keeps_figures, keeps_jobs, keeps_marks,
  keeps_records,
}
import ./tank { Tank }
import ./units { Millilitres }

// How long a dead meter's last reading keeps ungranted draw counted.
const allowance_lifetime = 30m

pub type Cabin {
  config: Config,
  board: Switchboard,
  generator: Generator,
  battery: Battery? = none,
  forecast: Forecast = Forecast {},
  charging: Charging = Charging(),
  tank: Tank,
  hush: Hush = Hush(),
}
  // The generator goes by the owner's figures.
  claim @generator.engine == @config.generator and @generator.timing == @config.timing

// The notices are written after the orders.
pub data Outcome {
  orders: List<Order> = [],
  notices: List<Notice> = [],
  log: List<Event> = [],
  level_to_save: Millilitres? = none,
}

pub fn Cabin.new(config: Config, saved_ml: Millilitres? = none) -> Cabin {
  Cabin {
    config,
    board: Switchboard.new(config),
    generator: Generator.new(config.generator, config.timing),
    tank: Tank(saved_ml),
  }
}

// An earlier worker may have left appliances running, so each run begins by stopping them all.
// Send these before the first `step`, which repeats the stops that aren't answered.
pub fn Cabin.opening_orders(self) -> List<Order> {
  @board.appliances.filter_map(unit => stop_order(unit, already_sent: none))
}

// Call this for each message, and with none when a tick passes without one. `now` is the time since
// the worker started. src/promises.stet spells out the claims, under the same headings.
pub fn Cabin.step(edit self, message: Message?, now: Duration) -> Outcome {
  spec before = old self

  // The supply
  claim @has_confirmed_supply(now)
  claim @has_last_reading(before, message, now)
  claim @counts_generator_on_its_word(before, message, now)
  claim @ages_allowance(before, message, now)

  // The orders
  claim are_orders_for(result.orders, before.board.appliances, @board.appliances)
  claim are_generator_orders_for(result.orders, before.generator.state, @generator.state)
  claim has_no_empty_start(result.orders)

  // The jobs
  claim @keeps_wanted_jobs(before.board.appliances, message)
  claim @logs_new_waits(before.board.appliances, result.log)
  claim not is_stalling(@config, @board, @tank, now)
  claim @puts_essentials_first(before.board.appliances, now)

  // Starting the generator
  claim @starts_needed_generator(now) and @generator.rests_fairly(before.generator, now)
  claim if result.orders.has(:start_generator) { @may_start_generator(now) }

  // Stopping the generator
  claim @stops_needless_generator(now)
  claim if result.orders.has(:stop_generator) { @may_stop_generator() }

  // Fuel
  claim @generator.fuel_account(result.log, now) == before.generator.fuel_account([], now)
  claim @is_level_right(before, message, now)
  claim @is_alarm_right(before.tank.has_warned, result.notices, result.log)
  claim @keeps_ration() and @starts_within_fuel(before.board.appliances)

  // The hush
  claim @is_hush_right(before, message, result.orders, now)

  (appliances_before, generator_before) = (copy @board.appliances, @generator.state)
  var log = List<Event>()
  @tank.drain(@generator, now)
  if message is some(news) { @hear(news, now, edit log) }
  @board.pass_time(@config.timing, now, edit log)
  @generator.pass_time(now, edit log)
  @age_allowance(now, edit log)
  prove @ages_allowance(before, message, now)

  @update_supply(now, edit log)
  @hush_generator(now, edit log)

  // The proof of the fuel lines is slow without this.
  prove @generator.fuel_account(log, now) == before.generator.fuel_account([], now)

  @age_figures(now, edit log)
  @pause_turns(now, edit log)
  @offer_turns(now, edit log)
  prove if @generator.state is :starting(_) { @generator.state == generator_before }
  @switch_generator(now, edit log)
  @hush.follow(generator_before, @generator.state)
  @time_charging(now)
  notices = @notify(message is some(:status), edit log)

  Outcome {
    orders: @orders_since(appliances_before, generator_before),
    notices,
    log,
    level_to_save: @tank.level_to_save(is_urgent: message is some(:tank(_))),
  }
}

// Nobody will be watching the supply, so everything stops.
pub fn Cabin.shut_down(take self, now: Duration) -> Outcome {
  // The last lines have all the fuel that's still to be logged.
  claim logged_seconds(result.log) == (old @generator).unlogged_seconds(now)
  claim logged_ml(result.log) == (old @generator).unlogged_ml(now)

  unfinished = @board.appliances.filter(unit => unit.has_turn() or unit.next_job() is not none)
  var log: List<Event> = unfinished.map(unit => :dropped(About { appliance: unit.name }))
  @tank.drain(@generator, now)
  @generator.log_fuel(now, edit log)
  stops: List<Order> = @board.appliances.map(unit => :stop(Named { appliance: unit.name }))
  Outcome {
    orders: stops + [:stop_generator],
    log,
    level_to_save: @tank.level_to_save(is_urgent: true),
  }
}

fn Cabin.hear(edit self, message: Message, now: Duration, edit log: List<Event>) {
  claim begins_no_turn(old @board.appliances, @board.appliances)
  claim if message is :generator(report) {
    @generator.rests_fairly(old @generator, now) and match @generator.state {
      :running(run) => report.state is :running and run.heard_at == now
      :off => true
      :starting(_) => @generator.state == (old @generator).state
      :quiet(_) => false
      :stopping(_) => @generator.state.has_no_new_stop((old @generator).state)
    }
  } else {
    identical(@generator, old @generator)
  }

  claim every i, unit in old @board.appliances {
    if not unit.has_turn() and wants_turn(old @board.appliances, i, message) {
      @board.appliances[i].is_waiting()
    }
  }

  claim if message is :hush(length) {
    @hush.until == now + 1s * length.seconds
      and @hush.is_run_older
        == if now < old @hush.until { old @hush.is_run_older } else { @generator.state is not :off }
  } else {
    identical(@hush, old @hush)
  }

  // The figures in each message reach the switchboard, for the appliance that it names.
  spec before = old @board.appliances
  claim match message {
    :battery(reading) => counted_watts(@board) >= reading.load_watts
    :request(request) => every i, unit in before {
      if index_of(before, request.appliance) == i and not unit.has_turn() {
        is_counted_for(@board.appliances[i], request)
      }
    }
    :running(from) => every i, unit in @board.appliances {
      if index_of(before, from.appliance) == i {
        unit.lasting_watts() >= from.watts
          and (unit.job()?.steady_watts else from.watts) >= from.watts
      }
    }
    else => true
  }

  claim @generator.fuel_account(log, now) == (old @generator).fuel_account(old log, now)
  claim keeps_marks(before, old log, @board.appliances, log)

  match message {
    :battery(reading) => {
      @battery = Battery { reading, read_at: now }
      @charging.read(@config, reading, now, edit log)
      @board.read_meter(reading.load_watts, @config.timing, now, edit log)
    }
    :forecast(sun) => @forecast = Forecast { hourly_watts: sun.hourly_watts, made_at: now }
    :request(request) => if @find(request.appliance, edit log) is some(index) {
      @board.request(index, Job {
        surge_watts: request.surge_watts,
        steady_watts: request.steady_watts,
        remaining: request.run,
        deadline: now + request.deadline,
        can_pause: request.can_pause,
      })
    }
    :running(from) => @hear_report(from.appliance, :running(from.watts), now, edit log)
    :off(from) => @hear_report(from.appliance, :off, now, edit log)
    :done(from) => @hear_report(from.appliance, :done, now, edit log)
    :failed(from) => @hear_report(from.appliance, :failed, now, edit log)
    :generator(report) => @generator.hear(report.state, now, edit log)
    :tank(level) => @tank.set_level(level.ml)
    :hush(length) => {
      @hush.ask(1s * length.seconds, @generator.state, now)
      log.push(:hush(length))
    }
    :status => {}
  }
}

fn Cabin.hear_report(edit self, name: Str, report: Report, now: Duration, edit log: List<Event>) {
  if @find(name, edit log) is some(index) { @board.hear(index, report, now, edit log) }
}

fn Cabin.find(self, name: Str, edit log: List<Event>) -> Size? {
  index = @board.appliances.find_where(unit => unit.name == name)
  if index is none {
    log.push(:ignored(Ignored { problem: "{name} isn't in the config" }))
  }

  index
}

fn Cabin.age_allowance(edit self, now: Duration, edit log: List<Event>) {
  if @battery is some(last) and now - last.read_at >= allowance_lifetime {
    @board.lapse_allowance(edit log)
  }
}

fn Cabin.update_supply(edit self, now: Duration, edit log: List<Event>) {
  claim begins_no_turn(old @board.appliances, @board.appliances)
  claim @has_confirmed_supply(now)
  claim keeps_jobs(old @board.appliances, @board.appliances, now)
  claim keeps_records(old @board.appliances, old log, @board.appliances, log)

  supply = confirmed(@config, @battery, @generator.confirmed_watts(now), now)
  @board.set_supply(supply, now, edit log)
}

fn Cabin.outlook(self, now: Duration) -> Outlook {
  Outlook {
    config: @config,
    board: @board,
    forecast: @forecast,
    charging: @charging,
    tank: @tank,
    hush: @hush,
    is_burning: @generator.is_burning(),
    now,
  }
}

// This comes before the grants, since a job that had just been started on the generator's watts
// would keep it on.
fn Cabin.hush_generator(edit self, now: Duration, edit log: List<Event>) {
  proved require @has_confirmed_supply(now)

  claim @has_confirmed_supply(now)
  claim @generator.retry_at == (old @generator).retry_at
  claim identical(@board.appliances, old @board.appliances)
  claim @generator.fuel_account(log, now) == (old @generator).fuel_account(old log, now)
  claim keeps_marks(old @board.appliances, old log, @board.appliances, log)
  claim @board.unmanaged_watts == old @board.unmanaged_watts
  claim @generator.state == (old @generator).state
    or (now < @hush.until
      and (old @generator).state is :running(run)
      and (@hush.is_run_older or now - run.since >= @config.generator.min_run)
      and @generator.state is :stopping(stop)
      and stop.ordered_at == now
      and counted_watts(@board) <= @board.supply.battery_watts
      and not is_cycle_short(@config, @board, @tank, now))

  if @generator.state is :running(run)
      and @outlook(now).is_generator_hushed(now - run.since)
      and @can_battery_take_over() {
    @generator.stop(now)
    @update_supply(now, edit log)
  }
}

fn Cabin.can_battery_take_over(self) -> Bool { @board.draw() <= @board.supply.battery_watts }

fn Cabin.age_figures(edit self, now: Duration, edit log: List<Event>) {
  claim begins_no_turn(old @board.appliances, @board.appliances)
  claim adds_no_overload(old @board, @board)
  claim @board.supply == old @board.supply
  claim keeps_jobs(old @board.appliances, @board.appliances, now)
  claim keeps_records(old @board.appliances, old log, @board.appliances, log)

  if @board.appliances.all(unit => unit.next_job()?.raised_from is none) { return }
  for (index, proposal) in @outlook(now).proposals() {
    @board.age_figure(index, proposal is :hold(:too_big), now, edit log)
  }
}

fn Cabin.pause_turns(edit self, now: Duration, edit log: List<Event>) {
  claim begins_no_turn(old @board.appliances, @board.appliances)
  claim @keeps_ration()
  claim adds_no_overload(old @board, @board)
  claim @board.supply == old @board.supply
  claim keeps_jobs(old @board.appliances, @board.appliances, now)
  claim keeps_records(old @board.appliances, old log, @board.appliances, log)

  out_of_fuel = @outlook(now).turns_out_of_fuel()
  for at, index in out_of_fuel {
    invariant every paused in out_of_fuel[..at] {
      paused < @board.appliances.size
        and (@board.appliances[paused].is_unbreakable() or not @board.appliances[paused].has_turn())
    }

    invariant begins_no_turn(old @board.appliances, @board.appliances)
    invariant keeps_figures(old @board.appliances, @board.appliances)

    @board.pause(index, :low_fuel, now, edit log)
  }

  for index in @outlook(now).turns_starving_cycles() {
    invariant @keeps_ration()

    @board.pause(index, :making_room, now, edit log)
  }

  for index in @outlook(now).turns_starving_essentials() {
    @board.pause(index, :making_room, now, edit log)
  }
}

fn Cabin.offer_turns(edit self, now: Duration, edit log: List<Event>) {
  claim @puts_essentials_first(old @board.appliances, now)
  claim @starts_within_fuel(old @board.appliances)
  claim adds_no_overload(old @board, @board)
  claim if (old self).keeps_ration() { @keeps_ration() }
  claim @board.supply == old @board.supply
  claim keeps_jobs(old @board.appliances, @board.appliances, now)
  claim not is_stalling(@config, @board, @tank, now)
  claim every unit in @board.appliances {
    if unit.is_waiting() { unit.is_marked_logged() }
  }

  claim keeps_records(old @board.appliances, old log, @board.appliances, log)

  var is_line_held = false
  proposals = @outlook(now).proposals()
  spec is_charge_short = has_starved_job(@config, @board.appliances, proposals, now)
  for at, (index, proposal) in proposals {
    invariant is_logged_or_in_line(@board.appliances, proposals[at..])
    invariant adds_no_overload(old @board, @board)
    invariant keeps_jobs(old @board.appliances, @board.appliances, now)
    invariant keeps_figures(old @board.appliances, @board.appliances)
    invariant are_turns_offered(old @board.appliances, @board.appliances, proposals)
    invariant is_charge_short
      or are_starved_in_line(@config, @board.appliances, proposals[at..], now)
    invariant if is_clear(@board) {
      not is_line_held and every i, unit in @board.appliances {
        if is_ready(@config, @board, @tank, unit, now) {
          any entry in proposals[at..] { entry.0 == i and entry.1 is :offer(_) }
        }
      }
    }

    invariant keeps_records(old @board.appliances, old log, @board.appliances, log)

    match proposal {
      :hold(reason) => {
        spec earlier = @board
        @board.postpone(index, reason, edit log)
        prove keeps_figures(old @board.appliances, @board.appliances)
        prove is_charge_short or not is_starved(@config, @board.appliances[index], now)
        prove counted_watts(@board) == counted_watts(earlier)
        prove if is_clear(@board) { is_clear(earlier) }
        prove if can_essentials_share_charge(@config, @board, now) {
          can_essentials_share_charge(@config, earlier, now)
        }
      }
      :offer(_) if is_line_held => @board.postpone(index, :urgent_job_first, edit log)
      :offer(offer) => {
        reason = @board.grant(index, now, edit log) else continue
        @board.postpone(index, reason, edit log)
        if reason is :no_room {
          for other in offer.pause {
            invariant is_logged_or_in_line(@board.appliances, proposals[at + 1..])
            invariant is_charge_short
              or are_starved_in_line(@config, @board.appliances, proposals[at + 1..], now)
            invariant not is_clear(@board)
            invariant adds_no_overload(old @board, @board)
            invariant keeps_jobs(old @board.appliances, @board.appliances, now)
            invariant keeps_figures(old @board.appliances, @board.appliances)
            invariant are_turns_offered(old @board.appliances, @board.appliances, proposals)
            invariant keeps_records(old @board.appliances, old log, @board.appliances, log)

            @board.pause(other, :making_room, now, edit log)
            @board.postpone(other, :still_stopping, edit log)
          }

          is_line_held = offer.holds_line
        }
      }
    }
  }
}

fn Cabin.switch_generator(edit self, now: Duration, edit log: List<Event>) {
  proved require @has_confirmed_supply(now)

  claim @has_confirmed_supply(now)
  claim @generator.retry_at == (old @generator).retry_at
  claim @generator.state == (old @generator).state or match (old @generator).state {
    :off => @generator.state is :starting(_)
    :running(_) | :stopping(_) => @generator.state is :stopping(_)
    :quiet(_) => @generator.state is :starting(_) | :stopping(_)
    :starting(_) => false
  }

  claim @starts_needed_generator(now)
  claim if @generator.state is :starting(_) and @generator.state != (old @generator).state {
    @may_start_generator(now)
  }

  claim @ends_run_with_no_work(now) and @ends_run_once_charged_for_work(now)
  claim @ends_try_at_charging(now) and @ends_run_in_hush(now)
  claim if (old self).keeps_ration() { @keeps_ration() and @ends_low_fuel_run_at_halfway(now) }
  claim if @generator.is_burning() { (old @generator).is_burning() }
  claim if is_at_reserve(@board) and (old @generator).state is :running(_) {
    @generator.state is :running(_) or is_charging_futile(@board, @charging)
  }

  claim if is_cycle_short(@config, @board, @tank, now) and (old @generator).state is :running(_) {
    @generator.state is :running(_)
  }

  claim if is_stalling(@config, @board, @tank, now) { is_stalling(@config, old @board, @tank, now) }

  // Stopping the generator takes no appliance's turn.
  claim identical(@board.appliances, old @board.appliances)
  claim @generator.fuel_account(log, now) == (old @generator).fuel_account(old log, now)
  claim keeps_marks(old @board.appliances, old log, @board.appliances, log)

  // The generator is never turned off under a load that the battery can't carry.
  claim if not @generator.state.has_no_new_stop((old @generator).state) {
    (old @board).appliances.sum(unit => unit.draw()) + (old @board).unmanaged_watts
        <= (old @board).supply.battery_watts
      and counted_watts(@board) <= @board.supply.battery_watts
  }

  claim not is_stop_overdue(@config, @board, @generator.state, now)

  is_stop_wanted = if @generator.state is :running(run) {
    outlook = @outlook(now)
    outlook.is_generator_done(now - run.since) or outlook.is_generator_hushed(now - run.since)
  } else {
    @generator.is_owed_stop(now)
  }

  if is_stop_wanted and @can_battery_take_over() {
    @generator.stop(now)
    @update_supply(now, edit log)
  } else if @outlook(now).generator_need(@generator.time_off(now)) is some(reason) {
    @generator.start(reason, now, edit log)
  }
}

fn Cabin.time_charging(edit self, now: Duration) {
  is_seen_running = @generator.state is :running(_) and @board.supply.spare_wh is not none
  @charging.time_trial(@config, if is_seen_running { @battery?.reading } else { none }, now)
}

fn Cabin.notify(edit self, is_status_wanted: Bool, edit log: List<Event>) -> List<Notice> {
  claim @is_alarm_right(old @tank.has_warned, result, log)
  claim @tank.level_ml == old @tank.level_ml and @tank.as_of == old @tank.as_of
  claim keeps_records(@board.appliances, old log, @board.appliances, log)

  var notices = List<Notice>()
  if @tank.alarm(@config.generator) is some(level) {
    notices.push(:low_fuel(level))
    log.push(:low_fuel(level))
  }

  if is_status_wanted { notices.push(:status(@status())) }
  notices
}

// Each step postpones every job that's left waiting, so the reasons are this moment's.
fn Cabin.status(self) -> Status {
  waiting = @board.appliances.filter(unit => unit.next_job() is not none)
  Status {
    fuel_ml: @tank.level_ml,
    turns: @board.appliances.filter(unit => unit.has_turn()).map(unit => unit.name),
    waiting: waiting.map(unit => Postponed { appliance: unit.name, reason: unit.delay }),
  }
}

fn Cabin.orders_since(self, appliances: [Appliance], was: generator.State) -> List<Order> {
  proved require appliances.size == @board.appliances.size

  claim are_orders_for(result, appliances, @board.appliances)
  claim are_generator_orders_for(result, was, @generator.state)

  var orders = orders_between(appliances, @board.appliances)
  if generator_order(was, @generator.state) is some(order) { orders.push(order) }
  orders
}

fn generator_order(before: generator.State, after: generator.State) -> Order? {
  match after {
    :starting(_) if after != before => :start_generator
    :stopping(stop)
      if not (before is :stopping(earlier) and earlier.ordered_at == stop.ordered_at) =>
        :stop_generator
    else => none
  }
}

// Orders are worked out from the switchboard's change, so they can't disagree with it. The stops
// come first.
fn orders_between(before: [Appliance], after: [Appliance]) -> List<Order> {
  proved require after.size == before.size

  claim are_orders_for(result, before, after)
  claim every order in result { order is :start(_) | :stop(_) }

  var orders = List<Order>()
  for index, unit in after {
    invariant are_orders_for(orders, before[..index], after[..index])

    if order_for(before[index], unit) is some(order) { orders.push(order) }
  }

  orders.sort_by(order => order is :start(_))
  orders
}

fn order_for(before: Appliance, after: Appliance) -> Order? {
  // An appliance is told to start just when it gets a turn, and to stop when one is taken from it.
  claim (result is some(:start(_))) == (after.has_turn() and not before.has_turn())
  claim if before.has_turn() and after.state is :stopping(_) { result is some(:stop(_)) }
  claim if result is some(:stop(_)) { not after.has_turn() }

  match after.state {
    :granted(turn) if not before.has_turn() => :start(Start {
      appliance: after.name,
      run_seconds: turn.job.remaining.round_up(1s).seconds(),
    })
    else => stop_order(after, already_sent: before.pending_stop())
  }
}

// Each stop that an appliance has to answer is sent once, be it the opening one or a repeat.
fn stop_order(unit: Appliance, already_sent: PendingStop?) -> Order? {
  pending = try unit.pending_stop()
  if already_sent == pending { none } else { :stop(Named { appliance: unit.name }) }
}
