// A link can outlast a drop without anyone's noticing, so a farm that wasn't lost may still have
// been cut off. A farm that's summoned as a witness has to show that it's within reach, by being
// heard from.
import ./outage { Loss, Window }

// How long a summoned farm is left in silence before it's pinged.
pub fn pause(grace: Duration) -> Duration { grace / 4 }

// A drop has to last for nearly the whole grace to cost a ping, so this is a little shorter. It
// leaves a witness half of the grace to answer in.
fn longest_gap(grace: Duration) -> Duration { grace - pause(grace) }

pub data Summons {
  since: Moment,  // When the farm was last heard from, or else when the summons began.
  until: Moment,  // It ends once the farm has been heard from after this.
}

// Returns the time for which the farm has been out of reach, if it has been silent for too long.
pub fn Summons.gap(self, grace: Duration, now: Moment) -> Loss? {
  if now - @since <= longest_gap(grace) { return none }
  Loss { window: Window { from: @since, until: min(now, @until) }, is_expected: false }
}
