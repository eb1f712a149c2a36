// The owner's description of the cabin. README.md explains each setting.
import json { Json }
import ./units { Millilitres, Period, WattHours, Watts }

// The most important comes first. The owner sets this, so no appliance can claim the reserve for
// itself.
pub type Priority = freeze_protection | essential | optional

pub fn Priority.outranks(self, other: Priority) -> Bool { Int(self) < Int(other) }

pub data Config {
  appliances: Map<Text, Priority>,
  reserve_wh: WattHours,
  charged_wh: WattHours,       // how full the generator should leave the battery
  heavy_wh: WattHours = 500,   // A job of this size waits to share a generator run.
  batch_wh: WattHours = 2000,  // This much heavy work is worth a run.
  generator: Engine,
  timing: Timing = Timing {},
} where reserve_wh < charged_wh, "charged_wh has to be above reserve_wh"

pub data Engine {
  watts: Watts,
  fuel_ml_per_hour: FuelRate,
  // The fuel that's kept from optional work.
  reserve_ml: Millilitres = 0,
  // How long it has to say that it's running.
  start: Period = 60s,
  min_run: Period = 15m,
  // It isn't kept running longer than this just to fill the battery, which may refuse a charge.
  // After `not_charging`, this is also its time off between tries.
  max_charge: Period = 4h,
}

pub type FuelRate = Int where 0 <= it <= 1_000_000

pub data Timing {
  // How long a battery reading, or the generator's word that it's running, can be relied on.
  report_lifetime: Period = 60s,
  // How long an appliance has to answer an order.
  answer: Period = 10s,
  // How long a surge is still counted after the appliance has said that it's running.
  surge: Period = 5s,
  // How long an appliance may run past the time that it asked for.
  overrun: Period = 2m,
}

pub Config is Json

pub Engine is Json {
  start as "start_seconds"
  min_run as "min_run_seconds"
  max_charge as "max_charge_seconds"
}

pub Timing is Json {
  report_lifetime as "report_lifetime_seconds"
  answer as "answer_seconds"
  surge as "surge_seconds"
  overrun as "overrun_seconds"
}
