// The log file. It has a task of its own, so that a slow or broken disk never holds up an order.
import cores
import format { Flat }
import io
import json { Json }
import queue
import system
import tasks
import ./events { Event }
import ./warnings { Warnings }

// How long the disk has to take a batch of lines.
pub const time_limit = 10s

data Line is Json { at: Moment, entry: Flat<Event> }

shared port Pending = queue.Queue<Text> { handle }

fn pending(take request: queue.Request<Text>) -> queue.Response<Text> { Pending.handle(request) }

// Runs `work`, and saves the events that it records meanwhile. Returns its result, and whether they
// all reached the file. Those that didn't are on standard error.
pub fn keep(file: Path, stderr: Warnings, work: fn(concurrent fn([Event])) -> u8) -> (u8, Bool) {
  // Each batch is dealt with in a limited time, so the queue needs no bound.
  with Pending = queue.Queue<Text>.new(system.no_limit) {
    tasks.all(
      () => {
        exit_code = work(record)
        queue.close(pending)
        exit_code
      },
      // The last events come after the signal that cancels the work.
      () => tasks.uncanceled(forever, () => save_pending(file, stderr)),
    )
  }
}

fn record(events: [Event]) {
  for event in events {
    line = json.encode(Line { at: Clock.now(), entry: Flat(event) })
    if not queue.try_put(pending, line) { panic("the queue is open until the work ends") }
  }
}

fn save_pending(file: Path, stderr: Warnings) -> Bool {
  var is_complete = true
  while queue.pop_many(pending, system.no_limit) is :ok(lines) {
    text = lines.join("\n") + "\n"
    _ = tasks.limit_waits(
      time_limit,
      () => cores.without_blocking(() => io.append_lines(file, text)),
    ) catch e {
      stderr.print(["cabin-power: can't write these lines to the log: {e}"] + lines)
      is_complete = false
    }
  }

  is_complete
}
