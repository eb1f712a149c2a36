// cabin-power CONFIG
//
// Checks the owner's description of the cabin.
import cli
import io
import settings
import ./config { Config }

// Grants appliances their turns at an off-grid cabin's power.
data Options {
  config: cli.File,  // the JSON file that describes the cabin
}

Options is cli.Cli { config as "CONFIG" }

fn main() -> u8 {
  options = cli.read<Options>("cabin-power") catch e { return cli.report(e) }
  _ = settings.json_file<Config>(options.config.path()) catch e {
    return io.report(2, "cabin-power: {e}")
  }

  0
}
