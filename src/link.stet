// One robot's connection, and the timing of its pings.
pub type LinkId = distinct Int

// A ping that hasn't been answered yet, and how long the link had been silent before it.
pub data Ping { sent: Moment, silence: Duration }

pub data Link {
  id: LinkId,
  answered: Moment,    // When the robot signed in, or last answered a ping.
  heard: Moment,       // When anything last arrived.
  promised: Duration,  // The robot has been told to expect a ping this long after `answered`.
  ping: Ping? = none,
}

// Returns when the next ping should be sent, or when to give up on the one that's out.
pub fn Link.due(self, allowed: Duration, grace: Duration) -> Moment {
  match @ping {
    some(ping) => max(ping.sent, @heard) + grace
    none => @answered + min(@promised, allowed)
  }
}

// Returns how long nothing has crossed the link. Being late with a ping adds nothing to that, so
// that a test shows just what it set out to.
pub fn Link.silence(self, now: Moment) -> Duration {
  match @ping {
    some(ping) => ping.silence
    none => min(now - @heard, @promised)
  }
}

// Returns when a robot that hears nothing more will decide that the link is dead.
pub fn Link.abandoned_at(self, grace: Duration) -> Moment { @heard + @promised + grace }
