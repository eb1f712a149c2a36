// What's left in the generator's tank. It's an estimate: the last word of a gauge or of the owner,
// less what has been burned since.
import ./generator { Generator }
import ./units { Millilitres }

pub type Tank {
  pub readonly level_ml: Millilitres?,  // This is none while it's unknown.
  pub readonly as_of: Duration = 0s,
}

pub fn Tank.new(level_ml: Millilitres?) -> Tank { Tank { level_ml } }

pub fn Tank.set_level(edit self, ml: Millilitres) { @level_ml = ml }

// Call this before anything that may end the generator's run.
pub fn Tank.drain(edit self, generator: Generator, now: Duration) {
  if @level_ml is some(ml) {
    @level_ml = max(ml - generator.burned_between(@as_of, now), 0)
  }

  @as_of = now
}
