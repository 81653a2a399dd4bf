// One robot's connection, and the timing of its pings.
//
// A link is a series of silences. Each begins as the robot signs in or answers, and ends with a
// ping. The robot is promised a limit on each, and the two ends count that differently. The relay
// counts from `silence_began`, so its ping is never late. The robot counts from the last frame that
// it heard, so a session's frames put off the time at which it gives up.
pub type LinkId = distinct Int

// A ping that hasn't been answered yet, and how long the link had been silent before it.
pub data Ping {
  at: Moment,  // When the relay sent it.
  silence: Duration,
  is_early: Bool,  // It was sent for a summons, before the link's own ping was due.
  // A session's frames may follow it, and still be on their way when it's answered.
  is_in_session: Bool,
}

// The longest silence that a robot has been told to expect.
pub data Promise {
  silence: Duration,
  was_long: Bool,  // It was over the farm's interval when the silence began.
}

pub data Link {
  id: LinkId,
  promise: Promise,
  silence_began: Moment,    // When the robot signed in, or last answered a ping.
  // Each of these three starts again at `silence_began`.
  relay_heard: Moment,      // When anything last reached the relay.
  robot_heard: Moment,      // When anything is taken to have last reached the robot.
  frame_sent: Moment,       // When the relay last sent anything but a ping.
  is_silent: Bool,          // Nothing has crossed the link in this silence, or is about to.
  is_wanted: Bool = false,  // It needs a ping at once, as when a technician is waiting.
  ping: Ping? = none,
  was_held_up: Bool = false,  // What was sent as the silence began took too long to arrive.
}

// Returns how long the frame that announces a silence has to arrive. A test that's cut short can
// count from half of its length, so this stays within the tenth that an interval leaves out.
pub fn time_to_arrive(silence: Duration) -> Duration { silence / 20 }

// Returns when the link needs a ping for its own sake.
pub fn Link.next_ping(self, allowed: Duration) -> Moment {
  if @is_wanted { @silence_began } else { @silence_began + min(@promise.silence, allowed) }
}

// Returns when the next ping should be sent, or when to give up on the one that's out.
pub fn Link.due(self, allowed: Duration, grace: Duration) -> Moment {
  // A witness's ping that's held up in a drop doesn't end the link before its own ping would have.
  claim if @ping is some(ping) and ping.is_early { result >= @next_ping(allowed) + grace }

  match @ping {
    some(ping) if ping.is_early => max(@next_ping(allowed), max(ping.at, @relay_heard)) + grace
    some(ping) => max(ping.at, @relay_heard) + grace
    none => @next_ping(allowed)
  }
}

// Returns how long nothing has crossed the link. Being late with a ping adds nothing to that, so
// that a test shows just what it set out to.
pub fn Link.silence(self, now: Moment) -> Duration {
  match @ping {
    some(ping) => ping.silence
    none => if @is_silent { min(now - @relay_heard, @promise.silence) } else { 0s }
  }
}

// Returns when a robot that hears nothing more will decide that the link is dead.
pub fn Link.abandoned_at(self, grace: Duration) -> Moment {
  @robot_heard + @promise.silence + grace
}
