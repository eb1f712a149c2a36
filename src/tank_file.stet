// The fuel level on disk. It has a task of its own, so that a slow or broken disk never holds up an
// order.
//
// io.save would hold up every task while it renames, even in `without_blocking`. So the level is
// written in place, and since that can be cut short, there are two copies with checksums.
import cores
import crc
import io
import json { Json }
import queue
import system
import tasks
import ./events { Event, Trouble }
import ./units { Millilitres }

// How long the disk has to read or save the level, and how long until a failed save is tried again.
pub const time_limit = 10s

const first_copy = "tank.json"
const second_copy = "tank-copy.json"

data Saved { ml: Millilitres, crc32: u32 } where crc32 == checksum(ml), "the checksum is wrong"

Saved is Json { is_saved = true }

fn checksum(ml: Millilitres) -> u32 { crc.crc32(0, u32(ml).be_bytes()) }

shared port Levels = queue.Queue<Millilitres> { handle }

fn levels(take request: queue.Request<Millilitres>) -> queue.Response<Millilitres> {
  Levels.handle(request)
}

// Returns none if no level was saved, or if it can't be read.
pub fn load(folder: Path, record: fn([Event])) -> Millilitres? {
  tasks.limit_waits(time_limit, () => cores.without_blocking(() => read_level(folder))) catch e {
    record([:level_unreadable(Trouble { problem: "{e}" })])
    none
  }
}

fn read_level(folder: Path) -> Millilitres? {
  first = read_copy(folder, first_copy) catch e {
    return read_copy(folder, second_copy) else fail e
  }

  first else read_copy(folder, second_copy)
}

// Returns none if it's missing.
fn read_copy(folder: Path, name: Str) -> Millilitres? {
  contents = io.read("{folder}/{name}") catch io.Error { reason: :missing, .. } { return none }
  json.decode<Saved>(contents).ml
}

// Runs `work`, and saves the levels that it gives meanwhile. Returns its result.
pub fn keep(folder: Path, record: concurrent fn([Event]), work: fn(fn(Millilitres)) -> u8) -> u8 {
  // Each save takes a limited time and empties the queue, so that needs no bound.
  with Levels = queue.Queue<Millilitres>.new(system.no_limit) {
    (exit_code, _) = tasks.all(
      () => {
        code = work(offer)
        queue.close(levels)
        code
      },
      // The last level comes after the signal that cancels the work.
      () => tasks.uncanceled(forever, () => save_levels(folder, record)),
    )

    exit_code
  }
}

fn offer(ml: Millilitres) {
  if not queue.try_put(levels, ml) { panic("the queue is open until the work ends") }
}

// Only the latest level matters. One that couldn't be saved is tried again, lest a restart bring
// back an older one.
fn save_levels(folder: Path, record: fn([Event])) {
  var unsaved: Millilitres? = none
  loop {
    is_failing = unsaved is not none
    patience = if is_failing { time_limit } else { forever }
    next = tasks.limit_waits(patience, () => queue.pop_many(levels, system.no_limit))
    if next is :ok(batch) { unsaved = batch.last() }
    if unsaved is some(ml) {
      unsaved = none
      _ = tasks.limit_waits(
        time_limit,
        () => cores.without_blocking(() => write_level(folder, ml)),
      ) catch e {
        if not is_failing { record([:level_not_saved(Trouble { problem: "{e}" })]) }
        unsaved = ml
      }
    }

    if next is :done { return }
  }
}

fn write_level(folder: Path, ml: Millilitres) {
  // The copy that a restart would read stays whole until the other one is.
  is_first_whole = (read_copy(folder, first_copy) is not none) catch json.Error(_) { false }
  line = json.encode(Saved { ml, crc32: checksum(ml) }) + "\n"
  for name in if is_first_whole { [second_copy, first_copy] } else { [first_copy, second_copy] } {
    file = io.open_to_write("{folder}/{name}")
    file.write_at(0, line)
    file.resize(line.size)
    file.sync()
  }
}
