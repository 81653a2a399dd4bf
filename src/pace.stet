// What a farm has learned about its router, and which silence it should test next.
import ./policy { Policy }

// A router's timer isn't exact, so a farm works a tenth short of what it has survived.
pub fn with_margin(silence: Duration) -> Duration { silence - silence / 10 }

pub type Pace {
  pub readonly survived: Duration = 0s,  // The longest silence that the farm has survived.
}
  claim @survived >= 0s

pub fn Pace.new() -> Pace { Pace {} }

// Returns the working interval, which is zero until the farm has survived a silence.
pub fn Pace.interval(self) -> Duration {
  claim 0s <= result <= @survived

  with_margin(@survived)
}

pub fn Pace.survive(edit self, silence: Duration) {
  claim @survived == max(old @survived, silence)

  @survived = max(@survived, silence)
}

pub fn Pace.next_test(self, policy: Policy) -> Duration? {
  // A test is never a leap, so a robot that fails one isn't out of reach for long.
  claim if result is some(silence) { silence <= @survived * 2 and silence <= policy.longest }

  if @survived == 0s or @survived >= policy.longest { return none }
  min(@survived * 2, policy.longest)
}
