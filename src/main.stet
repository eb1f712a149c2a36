// cabin-power CONFIG FOLDER
//
// Reads the devices' messages from standard input, and writes their orders to standard output.
import cli
import io
import settings
import sockets
import ./config { Config }
import ./logbook
import ./tank_file
import ./warnings { Warnings }
import ./worker

// Grants appliances their turns at an off-grid cabin's power.
data Options {
  config: cli.File,  // the JSON file that describes the cabin
  folder: cli.File,  // where to keep log.jsonl and the fuel level
}

Options is cli.Cli {
  config as "CONFIG"
  folder as "FOLDER"
}

fn work(config: Config, folder: Path) -> u8 {
  // Two workers would each hand out the whole supply.
  io.make_folders(folder)
  _lock = io.lock("{folder}/", 0s) catch io.Error { reason: :busy, .. } {
    return io.report(2, "cabin-power: another worker is using {folder.display()}")
  }

  run_with_log(config, folder)
}

fn run_with_log(config: Config, folder: Path) -> u8 {
  // An ordinary print would block every task for as long as nobody was reading it.
  claim never uses Log except [io.append_lines, Warnings.print]
  claim never uses Console except [io.write_stdout]

  stderr = Warnings.open()
  (exit_code, is_log_complete) = logbook.keep("{folder}/log.jsonl", stderr, record => {
    saved_ml = tank_file.load(folder, record)
    tank_file.keep(folder, record, save_level => {
      worker.run(config, saved_ml, record, save_level) catch e {
        stderr.print(["cabin-power: lost the link to the devices: {e.reason}"])
        return 3
      }

      0
    })
  })

  if exit_code == 0 and not is_log_complete { 1 } else { exit_code }
}

fn main() -> u8 {
  options = cli.read<Options>("cabin-power") catch e { return cli.report(e) }
  config = settings.json_file<Config>(options.config.path()) catch e {
    return io.report(2, "cabin-power: {e}")
  }

  // After a signal, there may be orders on their way, and then the last ones to send. The same goes
  // for the log, and for the level, whose last save is tried twice.
  grace = (config.timing.answer + logbook.time_limit + warnings.time_limit) * 2
    + tank_file.time_limit * 3
    + 1s
  (exit_code, received) = sockets.until_signal([:int, :term, :hup], grace, () => {
    work(config, options.folder.path()) catch e { io.report(2, "cabin-power: {e}") }
  })

  if received is some(signal) { Signals.exit_with_signal(signal) }
  exit_code
}
