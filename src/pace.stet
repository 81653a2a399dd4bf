// What a farm has learned about its router, and which silence it should test next.
//
// An ordinary loss never shortens the interval. Two in a row start a recheck, in which one robot
// climbs back up from the shortest silence. Only a timeout in that climb shortens the interval, and
// then to a silence that the climb has just survived.
//
// A technician's setting only ever holds the interval down. What the farm has learned is kept.
import ./outage { Window }
import ./policy { Policy }

// A ceiling may be a mistake, or the router may have been replaced, so it's tried again. The first
// wait is this many times its silence, and each try that times out doubles that, up to a week.
const silences_before_retry = 100
const longest_wait = 24h * 7

// The longest rest is then 128 times the lost test. That's rare enough for a whole region to take
// turns at failing without its looking like an outage.
const max_setbacks = 6

// A silence that the router seems not to tolerate.
pub data Ceiling {
  silence: Duration,
  found: Moment,                  // When it was last judged to have timed out.
  wait: Duration = longest_wait,  // How long after that it's tried. Older lessons have the default.
} where wait <= longest_wait

// The part of a pace that's saved.
pub data Lesson { survived: Duration = 0s, ceiling: Ceiling? = none }
  where survived >= 0s, if ceiling is some(known) { known.silence > survived }

// A random share of a wait, in thousandths.
pub type Jitter = Int where 0 <= it < 1000

// The interval that a technician wants.
pub type Setting = Duration where it > 0s

type Setbacks = Int where 0 <= it <= max_setbacks

// A router's timer isn't exact, so a farm works a tenth short of what it has survived.
pub fn with_margin(silence: Duration) -> Duration { silence - silence / 10 }

// Returns the longest interval that a farm could reach, in whole milliseconds.
pub fn longest_setting(policy: Policy) -> Setting { with_margin(policy.longest).round_down(1ms) }

// Returns the silence that a farm has to survive, to work at this interval.
fn without_margin(interval: Duration) -> Duration { interval + interval / 9 }

pub type Pace {
  // The longest silence that the farm has survived, and hasn't timed out in since.
  pub readonly survived: Duration = 0s,
  pub readonly ceiling: Ceiling? = none,
  pub readonly recheck: Duration? = none,  // How far a recheck has climbed.
  pub readonly setting: Setting? = none,
  missed_at: Moment? = none,  // When a trusted silence was lost, if none has been survived since.
  suspect: Duration? = none,  // A test that has timed out just once.
  setbacks: Setbacks = 0,     // How many outages have spoiled the search's current step.
  rests_until: Moment = Moment.epoch(),
}
  claim @survived >= 0s
  claim if @ceiling is some(ceiling) { ceiling.silence > @survived }
  claim if @recheck is some(climbed) { 0s < climbed <= @survived }

  // Only a timeout sets a ceiling, or moves its next try.
  claim every method except [time_out] { @ceiling is none or @ceiling == old @ceiling }

  // Nothing that a farm learns or loses changes its setting.
  claim every method except [set] { @setting == old @setting }

// The operator may have lowered the longest silence since the lesson was learned.
pub fn Pace.new(lesson: Lesson, policy: Policy) -> Pace {
  claim result.survived == min(lesson.survived, policy.longest)
  claim result.ceiling == lesson.ceiling

  Pace { survived: min(lesson.survived, policy.longest), ceiling: lesson.ceiling }
}

pub fn Pace.lesson(self) -> Lesson { Lesson { survived: @survived, ceiling: @ceiling } }

// Returns the working interval, which is zero until the farm has survived a silence.
pub fn Pace.interval(self) -> Duration {
  claim 0s <= result <= @survived

  // It's never over the setting, and is under it only if the farm has survived too little.
  claim if @setting is some(setting) { result <= setting }
  claim result == @setting or result == @survived - @survived / 10
  claim result <= @survived - @survived / 10

  learned = with_margin(@survived)
  if @setting is some(setting) { min(learned, setting) } else { learned }
}

pub fn Pace.set(edit self, setting: Setting?) {
  claim identical(self, Pace { ..old self, setting })

  @setting = setting
}

// The farm has a setting, and STATUS shows it. This silence is longer.
pub spec fn Pace.defies_setting(self, silence: Duration) -> Bool {
  @setting is some(setting) and setting <= @interval().round_up(1ms) and setting < silence
}

// This goes by whole milliseconds, as STATUS does.
fn Pace.is_at_setting(self) -> Bool { @setting is some(setting) and @interval() > setting - 1ms }

// Returns the longest silence that the setting leaves any reason to test.
fn Pace.goal(self) -> Duration? {
  setting = try @setting
  if @is_at_setting() { @interval() } else { without_margin(setting) }
}

pub fn Pace.is_needless(self, silence: Duration) -> Bool {
  // A farm needs no more than its interval once it's at its setting, or a ninth over that before.
  claim result
    == (@setting is some(setting)
      and silence > if setting - @interval() < 1ms { @interval() } else { setting + setting / 9 })

  @goal() is some(goal) and silence > goal
}

// Returns the longest silence that there's no reason to doubt.
pub fn Pace.trusted(self) -> Duration { @recheck else @survived }

// Returns the silence that the farm relies on, which leaves the margin below what it trusts.
pub fn Pace.heartbeat(self) -> Duration { min(with_margin(@trusted()), @interval()) }

pub fn Pace.is_in_doubt(self) -> Bool { @recheck is not none }

// Returns whether a test of this silence is a try of the ceiling.
pub fn Pace.is_retry(self, silence: Duration) -> Bool { @ceiling?.silence == silence }

// Returns whether one timeout in a test of this silence would shorten the interval.
pub fn Pace.hangs_on(self, silence: Duration) -> Bool { @is_in_doubt() and @suspect == silence }

pub fn Pace.survive(edit self, silence: Duration) {
  claim @survived == max(old @survived, silence)
  claim @ceiling
    == if old @ceiling is some(known) and known.silence > silence { known } else { none }

  if silence >= @heartbeat() { @missed_at = none }

  // A recheck may have climbed past a new setting, and then it ends with the next heartbeat.
  ends_recheck = @is_in_doubt() and silence >= @interval()
  if silence <= @trusted() and not ends_recheck { return }

  if @ceiling is some(ceiling) and ceiling.silence <= silence { @ceiling = none }
  @survived = max(@survived, silence)
  if @recheck is not none {
    @recheck = if silence < @interval() { silence } else { none }
  }

  @begin_step()
}

fn Pace.begin_step(edit self) {
  @suspect = none
  @setbacks = 0
}

// Records a loss in a trusted silence, and returns whether that starts a recheck. Robots that were
// lost together count as one loss.
pub fn Pace.miss(edit self, window: Window, policy: Policy) -> Bool {
  // A farm whose interval is the shortest silence has nothing shorter to try.
  if @interval() <= policy.shortest { return false }
  earlier = @missed_at else {
    @missed_at = window.until
    return false
  }

  if window.from < earlier { return false }
  @recheck = policy.shortest
  @missed_at = none
  @rests_until = window.until
  @begin_step()
  true
}

// Records a test that ended in an idle timeout. One could be bad luck, so it takes two.
pub fn Pace.time_out(edit self, silence: Duration, now: Moment) {
  claim @survived == old @survived or @survived == old @recheck

  // A try of the ceiling doubles its wait, and any other ceiling starts from the first.
  claim if old @ceiling is some(tried) and tried.silence == silence {
    @ceiling == Ceiling { silence, found: now, wait: min(tried.wait * 2, 168h) }
  } else {
    @ceiling == old @ceiling
      or @ceiling == Ceiling { silence, found: now, wait: min(silence * 100, 168h) }
  }

  if silence <= @trusted() { return }  // The farm has survived that much since.
  if @ceiling is some(tried) and @is_retry(silence) {
    @ceiling = Ceiling { silence, found: now, wait: min(tried.wait * 2, longest_wait) }
    return @begin_step()
  }

  if @suspect != silence {
    @suspect = silence
    return
  }

  @ceiling = Ceiling {
    silence,
    found: now,
    wait: min(silence * silences_before_retry, longest_wait),
  }

  if @recheck.take() is some(climbed) { @survived = climbed }
  @begin_step()
}

// Records a test that showed nothing, after `wasted` time. Each setback doubles the rest that
// follows, and the jitter parts farms whose tests keep failing together.
pub fn Pace.set_back(edit self, wasted: Duration, jitter: Jitter, now: Moment) {
  @setbacks = min(@setbacks + 1, max_setbacks)
  @rests_until = now + wasted * (2 << @setbacks) * jitter / 1000
}

// Returns the silence to test now, if any. A farm must rest while it awaits a verdict, or is a
// witness.
pub fn Pace.next_test(self, policy: Policy, must_rest: Bool, now: Moment) -> Duration? {
  // A test is never a leap, so a robot that fails one isn't out of reach for long.
  claim if result is some(silence) { 0s < silence <= @trusted() * 2 }

  // No test is longer than a setting needs.
  claim if result is some(silence) { not @defies_setting(silence) and not @is_needless(silence) }

  // A farm that's short of its setting climbs, unless it has a doubt, a rest or a ceiling to mind.
  claim if @setting is some(setting) and 0s < @interval() <= setting - 1ms {
    if @recheck is none and not must_rest and now >= @rests_until and @survived < policy.longest {
      if @ceiling is none or @is_needless(@ceiling?.silence else 0s) {
        result is some(silence) and silence > @survived
      }
    }
  }

  // A settled farm tests nothing until its wait and any rest are over, and then tries its ceiling.
  // That's unless a setting has no use for so long a silence.
  claim if @ceiling is some(ceiling) and ceiling.silence - @survived <= @survived / 8 {
    if @recheck is none
        and ceiling.silence <= policy.longest
        and not @is_needless(ceiling.silence) {
      result
        == if must_rest or now < max(@rests_until, ceiling.found + ceiling.wait) {
          none
        } else {
          some(ceiling.silence)
        }
    }
  }

  is_resting = must_rest or now < @rests_until
  if @recheck is some(climbed) {
    // Even at rest, one robot keeps to a silence that still works. So the farm stays within reach,
    // and is a sound witness for its neighbors.
    return min(if is_resting { with_margin(climbed) } else { climbed * 2 }, @interval())
  }

  if is_resting { none } else { @longer_test(policy, now) }
}

// Doubles the silence until one is too long, and then halves the gap until it's small.
fn Pace.longer_test(self, policy: Policy, now: Moment) -> Duration? {
  longest = min(policy.longest, @goal() else policy.longest)
  if @survived == 0s or @survived >= longest { return none }
  doubled = min(@survived * 2, longest)
  ceiling = @ceiling else return doubled
  if @is_needless(ceiling.silence) { return doubled }
  gap = ceiling.silence - @survived
  if gap > @survived / 8 { return min(@survived + gap / 2, doubled) }
  if now >= ceiling.found + ceiling.wait { min(ceiling.silence, doubled) } else { none }
}
