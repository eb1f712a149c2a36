// What power and energy are confirmed to be there.
import ./config { Config }
import ./units { WattHours, Watts, energy }

// The longest that the worker goes without looking at the time.
pub const tick = 1s

pub data Reading {
  charge_wh: WattHours,
  max_watts: Watts,   // the most that the battery system can deliver
  load_watts: Watts,  // what the whole cabin is drawing
}

pub data Battery { reading: Reading, read_at: Duration }

pub data Supply {
  battery_watts: Watts = 0,
  generator_watts: Watts = 0,
  // The charge that any work may use. It's negative when the reserve is in danger, and none when
  // there's no fresh reading.
  spare_wh: Int? = none,
  charge_wh: WattHours = 0,  // This is 0 when there's no fresh reading.
}

pub fn Supply.watts(self) -> Int { @battery_watts + @generator_watts }

pub fn Supply.is_reserve_safe(self) -> Bool { @spare_wh is some(spare) and spare >= 0 }

// `generator_watts` is 0 unless the generator is confirmed to be running.
pub fn confirmed(
  config: Config,
  battery: Battery?,
  generator_watts: Watts,
  now: Duration,
) -> Supply {
  claim result.generator_watts == generator_watts
  claim match battery {
    some(last) if now - last.read_at < config.timing.report_lifetime =>
      result.battery_watts == last.reading.max_watts and result.spare_wh is not none
    else => result.battery_watts == 0 and not result.is_reserve_safe()
  }

  // Suppose that this reading is the last, and the battery runs flat out until the worker has
  // noticed that and the appliances have stopped. The reserve is still whole.
  claim if result.is_reserve_safe() and battery is some(last) {
    (last.reading.charge_wh - config.reserve_wh) * 3_600_000
      >= last.reading.max_watts * (config.timing.report_lifetime + tick + config.timing.answer).ms()
  }

  // No more than that is held back, to within the rounding.
  claim if battery is some(last) and result.spare_wh is some(spare_wh) {
    (last.reading.charge_wh - config.reserve_wh - spare_wh - 1) * 3_600_000
        < last.reading.max_watts
          * (config.timing.report_lifetime + tick + config.timing.answer + 1s).ms()
      and result.charge_wh == last.reading.charge_wh
  }

  last = battery else return Supply { generator_watts }
  if now - last.read_at >= config.timing.report_lifetime { return Supply { generator_watts } }

  blind_time = config.timing.report_lifetime + tick + config.timing.answer
  margin_wh = energy(last.reading.max_watts, blind_time)
  Supply {
    battery_watts: last.reading.max_watts,
    generator_watts,
    spare_wh: last.reading.charge_wh - config.reserve_wh - margin_wh,
    charge_wh: last.reading.charge_wh,
  }
}
