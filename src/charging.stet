// Whether the battery takes a charge. A frozen one doesn't, however long the generator runs.
import ./config { Config }
import ./events { Event }
import ./stopwatch { Stopwatch }
import ./supply { Reading }
import ./units { WattHours }

// A rise of this much shows that it does.
const least_gain_wh = 100

pub type Charging {
  pub readonly is_refused: Bool = false,
  from_wh: WattHours = 0,  // what a rise is measured from
  // How long the generator has had power to spare for the battery, since the charge last rose.
  trial: Stopwatch = Stopwatch(),
}

pub fn Charging.new() -> Charging { Charging {} }

fn is_lightly_loaded(config: Config, reading: Reading) -> Bool {
  reading.load_watts * 2 < config.generator.watts
}

// `reading` is none unless it's fresh, and the generator is running.
pub fn Charging.time_trial(edit self, config: Config, reading: Reading?, now: Duration) {
  @trial.set(reading is some(fresh) and is_lightly_loaded(config, fresh), now)
}

pub fn Charging.read(
  edit self,
  config: Config,
  reading: Reading,
  now: Duration,
  edit log: List<Event>,
) {
  charge_wh = reading.charge_wh
  is_light = is_lightly_loaded(config, reading)
  is_on_trial = charge_wh < config.charged_wh and @trial.time(now) > 0s
  if charge_wh >= @from_wh + least_gain_wh or not (@is_refused or is_on_trial) {
    self = Charging { from_wh: charge_wh }
  } else if @is_refused {
    @from_wh = min(@from_wh, charge_wh)
  } else if is_light and @trial.time(now) >= config.generator.max_charge {
    self = Charging { is_refused: true, from_wh: charge_wh }
    log.push(:not_charging)
  } else if not (is_light and @trial.is_running()) {
    // What the cabin uses during a break in the trial mustn't hide what the battery gains in it.
    @from_wh = min(@from_wh, charge_wh)
  }
}
