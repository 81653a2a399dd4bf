// Tells the date without ever jumping, so that setting the machine's clock can't make a silence
// look longer than it was.
pub type SteadyClock { start: Moment, origin: MonotonicTime }

pub fn SteadyClock.new() -> SteadyClock {
  SteadyClock { start: Clock.now(), origin: Clock.monotonic() }
}

pub fn SteadyClock.now(self) -> Moment { @start + (Clock.monotonic() - @origin) }

// Returns how far the machine's clock has been set forward since the relay started.
pub fn SteadyClock.lag(self) -> Duration { Clock.now() - @now() }
