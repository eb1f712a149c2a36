// The time for which the owner has asked the generator to keep quiet.
import ./generator

pub type Hush {
  pub readonly until: Duration = 0s,
  // Whether the generator's present run, or its order to start, is from before the hush began. If
  // so, it has no shortest run.
  pub readonly is_run_older: Bool = false,
}

pub fn Hush.new() -> Hush { Hush {} }

pub fn Hush.is_on(self, now: Duration) -> Bool { now < @until }

pub fn Hush.ask(edit self, length: Duration, engine: generator.State, now: Duration) {
  if not @is_on(now) { @is_run_older = engine is not :off }
  @until = now + length
}

// Call this with the generator's state at the beginning and the end of each step.
pub fn Hush.follow(edit self, before: generator.State, after: generator.State) {
  if after is :off or (after is :starting(_) and after != before) { @is_run_older = false }
}
