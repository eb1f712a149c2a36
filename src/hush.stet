// The time for which the owner has asked the generator to keep quiet.

pub type Hush { pub readonly until: Duration = 0s }

pub fn Hush.new() -> Hush { Hush {} }

pub fn Hush.is_on(self, now: Duration) -> Bool { now < @until }

pub fn Hush.ask(edit self, length: Duration, now: Duration) { @until = now + length }
