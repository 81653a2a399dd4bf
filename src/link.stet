// One robot's connection, and the timing of its pings.
pub type LinkId = distinct Int

// A ping that hasn't been answered yet, and how long the link had been silent before it.
pub data Ping {
  sent: Moment,
  silence: Duration,
  is_early: Bool,  // It was sent for a summons, before the link's own ping was due.
  // A session's frames may follow it, and still be on their way when it's answered.
  is_in_session: Bool,
}

pub data Link {
  id: LinkId,
  answered: Moment,         // When the robot signed in, or last answered a ping.
  heard: Moment,            // When anything last arrived.
  sent: Moment,             // When the robot was last sent anything but a ping, or else `answered`.
  told: Moment,             // When it's taken to have last heard anything.
  promised: Duration,       // The robot has been told to expect a ping this long after `answered`.
  was_long: Bool,           // That was over the farm's interval at the time.
  is_silent: Bool,          // Nothing has crossed the link since `answered`, or is about to.
  is_wanted: Bool = false,  // It needs a ping at once, as when a technician is waiting.
  ping: Ping? = none,
  was_held_up: Bool = false,  // What was sent as the silence began took too long to arrive.
}

// Returns how long the frame that announces a silence has to arrive. A test that's cut short can
// count from half of its length, so this stays within the tenth that an interval leaves out.
pub fn time_to_arrive(silence: Duration) -> Duration { silence / 20 }

// Returns when the link needs a ping for its own sake.
pub fn Link.next_ping(self, allowed: Duration) -> Moment {
  if @is_wanted { @answered } else { @answered + min(@promised, allowed) }
}

// Returns when the next ping should be sent, or when to give up on the one that's out.
pub fn Link.due(self, allowed: Duration, grace: Duration) -> Moment {
  // A witness's ping that's held up in a drop doesn't end the link before its own ping would have.
  claim if @ping is some(ping) and ping.is_early { result >= @next_ping(allowed) + grace }

  match @ping {
    some(ping) if ping.is_early => max(@next_ping(allowed), max(ping.sent, @heard)) + grace
    some(ping) => max(ping.sent, @heard) + grace
    none => @next_ping(allowed)
  }
}

// Returns how long nothing has crossed the link. Being late with a ping adds nothing to that, so
// that a test shows just what it set out to.
pub fn Link.silence(self, now: Moment) -> Duration {
  match @ping {
    some(ping) => ping.silence
    none => if @is_silent { min(now - @heard, @promised) } else { 0s }
  }
}

// Returns when a robot that hears nothing more will decide that the link is dead.
pub fn Link.abandoned_at(self, grace: Duration) -> Moment { @told + @promised + grace }
