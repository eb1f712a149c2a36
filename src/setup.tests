// The config file, for src/main.tests. Its names are README.md's and not the worker's own, and any
// value can be set, even a wrong one. A setting that's none is left out of the file.
import json { Json }

pub data Setup {
  appliances: Map<Text, Text> = Map.of_pairs([
    ("heat_trace", "freeze_protection"),
    ("pump", "essential"),
    ("freezer", "essential"),
    ("washer", "optional"),
    ("saw", "optional"),
  ]),
  reserve_wh: Int = 2000,
  charged_wh: Int = 9000,
  generator: Engine = Engine {},
  timing: Timing? = none,
}

pub data Engine {
  watts: Int = 3000,
  fuel_ml_per_hour: Int = 1200,
  reserve_ml: Int? = none,
  min_run_seconds: F64? = none,
  max_charge_seconds: F64? = none,
}

pub data Timing { answer_seconds: F64? = none, surge_seconds: F64? = none }

pub Setup is Json

pub fn Setup.file(self) -> Text { json.encode(self) }
