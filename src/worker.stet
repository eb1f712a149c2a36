// The running worker. One task listens to the devices, while another owns the cabin's state and
// keeps its timers going.
import io
import json
import queue
import tasks
import ./cabin { Cabin, Outcome }
import ./config { Config, Timing }
import ./events { Event, Ignored }
import ./messages { Message }
import ./supply { tick }
import ./units { Millilitres }

type Input = message(Message) | unreadable(Text) | broken(Text)

shared port Inbox = queue.Queue<Input> { handle }

fn inbox(take request: queue.Request<Input>) -> queue.Response<Input> { Inbox.handle(request) }

// The worker can no longer hear the devices, or no longer reach them.
pub data LinkLost { reason: Text }

// Works until the input ends or the task is canceled, and then stops everything.
pub fn run(
  config: Config,
  saved_ml: Millilitres?,
  record: fn([Event]),
  save_level: fn(Millilitres),
) {
  with Inbox = queue.Queue<Input>.new(64) {
    tasks.cancel_when(
      () => control(config, saved_ml, record, save_level),
      () => {
        listen()
        queue.close(inbox)
        _ = tasks.sleep(forever)  // What's in the inbox is still to be handled.
      },
    )
  }
}

fn listen() {
  io.each_stdin_line(line => {
    if line.trim().is_empty() { return }
    input: Input = Input.message(json.decode<Message>(line)) catch e { :unreadable("{e}") }
    _ = queue.put(inbox, input)
  }) catch e {
    _ = queue.put(inbox, :broken("{e}"))
  }
}

fn control(
  config: Config,
  saved_ml: Millilitres?,
  record: fn([Event]),
  save_level: fn(Millilitres),
) {
  started = Clock.monotonic()
  var cabin = Cabin.new(config, saved_ml), failure: LinkLost? = none
  _ = serve(edit cabin, started, config.timing, record, save_level) catch e { failure = e }
  _ = carry_out(
    cabin.shut_down(Clock.monotonic() - started),
    config.timing.answer,
    record,
    save_level,
  ) catch e {
    failure = failure else e
  }

  if failure is some(lost) { fail lost }
}

fn serve(
  edit cabin: Cabin,
  started: MonotonicTime,
  timing: Timing,
  record: fn([Event]),
  save_level: fn(Millilitres),
) {
  carry_out(Outcome { orders: cabin.opening_orders() }, timing.answer, record, save_level)
  var now = 0s

  // The saved level may be low already.
  carry_out(cabin.step(none, now), timing.answer, record, save_level)
  while not tasks.is_canceled() {
    input = tasks.limit_waits(tick, () => queue.pop(inbox))
    before = replace(edit now, Clock.monotonic() - started)

    // Messages carry no time, so those that piled up in a long hold-up would pass for fresh ones.
    if now - before >= max(timing.report_lifetime, tick * 2) {
      fail LinkLost { reason: "the worker was held up for {(now - before).seconds()} seconds" }
    }

    outcome = match input {
      :not_yet => cabin.step(none, now)
      :ok(:message(message)) => cabin.step(message, now)
      :ok(:unreadable(problem)) => {
        // A stream of garbage mustn't hold up the timers.
        var noted = cabin.step(none, now)
        noted.log.push(:ignored(Ignored { problem }))
        noted
      }
      :ok(:broken(reason)) => fail LinkLost { reason }
      :done => return
    }

    carry_out(outcome, timing.answer, record, save_level)
  }
}

// Orders that can't be sent in time end the worker. Otherwise it would go on to take the readings
// that had piled up meanwhile for fresh ones.
fn carry_out(
  outcome: Outcome,
  time_limit: Duration,
  record: fn([Event]),
  save_level: fn(Millilitres),
) {
  record(outcome.log)
  if outcome.level_to_save is some(ml) { save_level(ml) }
  lines = outcome.orders.map(order => json.encode(order))
    + outcome.notices.map(notice => json.encode(notice))
  if lines.is_empty() { return }

  tasks.uncanceled(time_limit, () => io.write_stdout(lines.join("\n") + "\n")) catch e {
    fail LinkLost { reason: "{e}" }
  }
}
