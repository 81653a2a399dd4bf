// The operator's options for time, and their defaults.
pub const max_silence = 8h  // TCP's own keepalive can't be put off for much longer than this.

pub type Silence = Duration where 100ms <= it <= max_silence
pub type Grace = Duration where 100ms <= it <= 10m

pub data Policy {
  shortest: Silence = 1s,  // The silence that a farm starts from.
  longest: Silence = 1h,   // No silence is longer than this.
  grace: Grace = 20s,      // How late a ping or its answer may be.
}

// Returns how long a reply to CONNECT or BOOK waits for a robot to answer its ping. A silent robot
// is lost after one grace, so this runs out only for one that keeps sending other frames.
pub fn Policy.answer_timeout(self) -> Duration { @grace * 2 }
