// What a farm has learned about its router, and which silence it should test next.
import ./policy { Policy }

// A ceiling is tried again after this long, in case the router has been replaced.
const ceiling_lifetime = 24h * 7

const max_setbacks = 7

// A silence that the router is known not to tolerate.
pub data Ceiling { silence: Duration, found: Moment }

// A random share of a wait, in thousandths.
pub type Jitter = Int where 0 <= it < 1000

type Setbacks = Int where 0 <= it <= max_setbacks

// A router's timer isn't exact, so a farm works a tenth short of what it has survived.
pub fn with_margin(silence: Duration) -> Duration { silence - silence / 10 }

pub type Pace {
  pub readonly survived: Duration = 0s,  // The longest silence that the farm has survived.
  pub readonly ceiling: Ceiling? = none,
  suspect: Duration? = none,  // A test that has timed out just once.
  setbacks: Setbacks = 0,     // How many outages have spoiled the search's current step.
  rests_until: Moment = Moment.epoch(),
}
  claim @survived >= 0s

pub fn Pace.new() -> Pace { Pace {} }

// Returns the working interval, which is zero until the farm has survived a silence.
pub fn Pace.interval(self) -> Duration {
  claim 0s <= result <= @survived

  with_margin(@survived)
}

pub fn Pace.survive(edit self, silence: Duration) {
  claim @survived == max(old @survived, silence)

  if silence <= @survived { return }
  @survived = silence
  @setbacks = 0
  @suspect = none
  if @ceiling is some(ceiling) and ceiling.silence <= silence { @ceiling = none }
}

// Records a test that ended in an idle timeout. One could be bad luck, so it takes two.
pub fn Pace.time_out(edit self, silence: Duration, now: Moment) {
  if silence <= @survived { return }  // The farm has survived that much since.
  if @suspect != silence and @ceiling?.silence != silence {
    @suspect = silence
    return
  }

  @ceiling = Ceiling { silence, found: now }
  @suspect = none
  @setbacks = 0
}

// Records a test that showed nothing, after `wasted` time. Each setback doubles the rest that
// follows, and the jitter parts farms whose tests keep failing together.
pub fn Pace.set_back(edit self, wasted: Duration, jitter: Jitter, now: Moment) {
  @setbacks = min(@setbacks + 1, max_setbacks)
  @rests_until = now + wasted * (2 << @setbacks) * jitter / 1000
}

// Doubles the silence until one is too long, and then halves the gap until it's small.
pub fn Pace.next_test(self, policy: Policy, now: Moment) -> Duration? {
  // A test is never a leap, so a robot that fails one isn't out of reach for long.
  claim if result is some(silence) { silence <= @survived * 2 and silence <= policy.longest }

  if @survived == 0s or @survived >= policy.longest or now < @rests_until { return none }
  doubled = min(@survived * 2, policy.longest)
  ceiling = @ceiling else return doubled
  gap = ceiling.silence - @survived
  if gap > @survived / 8 { return min(@survived + gap / 2, doubled) }
  if now >= ceiling.found + ceiling_lifetime { min(ceiling.silence, doubled) } else { none }
}
