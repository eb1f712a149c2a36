// cabin-power CONFIG
//
// Reads the devices' messages from standard input, and writes their orders to standard output.
import cli
import io
import settings
import sockets
import system
import ./config { Config }
import ./worker

// Grants appliances their turns at an off-grid cabin's power.
data Options {
  config: cli.File,  // the JSON file that describes the cabin
}

Options is cli.Cli { config as "CONFIG" }

fn work(config: Config) -> u8 {
  worker.run(config) catch e {
    return io.report(
      3,
      "cabin-power: lost the link to the devices: {system.unquoted_line(e.reason)}",
    )
  }

  0
}

fn main() -> u8 {
  options = cli.read<Options>("cabin-power") catch e { return cli.report(e) }
  config = settings.json_file<Config>(options.config.path()) catch e {
    return io.report(2, "cabin-power: {e}")
  }

  // After a signal, there may be orders on their way, and then the last ones to send.
  grace = config.timing.answer * 2 + 1s
  (exit_code, received) = sockets.until_signal([:int, :term, :hup], grace, () => work(config))
  if received is some(signal) { Signals.exit_with_signal(signal) }
  exit_code
}
