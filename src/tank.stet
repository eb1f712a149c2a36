// What's left in the generator's tank. It's an estimate: the last word of a gauge or of the owner,
// less what has been burned since.
import ./config { Engine }
import ./events { Level }
import ./generator { Generator }
import ./units { Millilitres }

// How often a falling level is saved. A crash may forget ten minutes' fuel, so this leaves time for
// a slow disk.
const save_interval = 1m

pub type Tank {
  pub readonly level_ml: Millilitres?,  // This is none while it's unknown.
  pub readonly as_of: Duration = 0s,
  pub readonly has_warned: Bool = false,
  saved_ml: Millilitres?,
  saved_at: Duration = 0s,
}

pub fn Tank.new(level_ml: Millilitres?) -> Tank { Tank { level_ml, saved_ml: level_ml } }

pub fn Tank.set_level(edit self, ml: Millilitres) { @level_ml = ml }

// Call this before anything that may end the generator's run.
pub fn Tank.drain(edit self, generator: Generator, now: Duration) {
  if @level_ml is some(ml) {
    @level_ml = max(ml - generator.burned_between(@as_of, now), 0)
  }

  @as_of = now
}

// Returns the level if it has changed, and it's time to save it.
pub fn Tank.level_to_save(edit self, is_urgent: Bool) -> Millilitres? {
  is_time = is_urgent or @as_of - @saved_at >= save_interval
  if @level_ml == @saved_ml or not is_time { return none }
  (@saved_ml, @saved_at) = (@level_ml, @as_of)
  @level_ml
}

pub fn Tank.is_low(self, engine: Engine) -> Bool {
  @level_ml is some(ml) and ml <= engine.reserve_ml
}

// Whether fuel is low, or the spare fuel wouldn't last a run of this length.
pub fn Tank.is_short_for(self, engine: Engine, run: Duration) -> Bool {
  ml = @level_ml else return false
  @is_low(engine)
    or i128(ml - engine.reserve_ml) * 1h.micros() < i128(engine.fuel_ml_per_hour) * run.micros()
}

// Returns the level if it's time to say that it's low. A sloshing gauge mustn't nag.
pub fn Tank.alarm(edit self, engine: Engine) -> Level? {
  ml = try @level_ml
  if not @is_short_for(engine, engine.min_run) { @has_warned = false }
  if @has_warned or not @is_low(engine) { return none }
  @has_warned = true
  Level { ml }
}

test "the largest numbers are compared exactly" {
  engine = Engine { watts: 3000, fuel_ml_per_hour: 1_000_000 }
  tank = Tank(1_000_000_000)
  expect not tank.is_short_for(engine, 1000h)
  expect tank.is_short_for(engine, each(1000h + 1us, 8760h))
}
