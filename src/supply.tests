import ./config { Engine }

fn config() -> Config {
  generator = Engine { watts: 3000, fuel_ml_per_hour: 1000 }
  Config { appliances: Map(), reserve_wh: 2000, charged_wh: 8000, generator }
}

fn supply_at(now: Duration, charge_wh: WattHours) -> Supply {
  reading = Reading { charge_wh, max_watts: 3600, load_watts: 0 }
  confirmed(config(), Battery { reading, read_at: 10s }, 0, now)
}

test "a reading counts until it's a minute old" {
  expect supply_at(69s, 5000).watts() == 3600
  expect supply_at(70s, 5000) == Supply {}
}

test "the spare charge leaves out the reserve, and 71 seconds at full power" {
  expect supply_at(10s, 5000).spare_wh == 2929
  expect supply_at(10s, 2071).is_reserve_safe()
  expect not supply_at(10s, 2070).is_reserve_safe()
}

test "without a reading, a generator gives power but the reserve isn't known to be safe" {
  supply = confirmed(config(), none, 3000, 0s)
  expect supply.watts() == 3000 and not supply.is_reserve_safe()
}
