// Tells an idle timeout from an outage, by who else vanished.

// A loss is shared if at least one in this many of the region's other farms vanished too.
const outage_share = 20

// A farm that stays out of reach counts as vanished for this long. It may then have closed down.
const max_blackout = 24h

const max_losses_kept = 16

// A silent link dies unseen, at some time between when it was last heard and when it was missed.
pub data Window { from: Moment, until: Moment }

pub fn Window.overlaps(self, other: Window) -> Bool {
  @from <= other.until and other.from <= @until
}

// A loss is expected if it needs no outage to explain it. That's so in three cases:
// - The link had been silent for longer than its farm has survived.
// - It was in a test of such a silence, and was closed or reset early, but after a heartbeat's
//   time.
// - The relay restarted.
pub data Loss { window: Window, is_expected: Bool }

// Returns whether this loss, on another farm, suggests that `ours` was part of an outage. Farms
// that are learning at the same time often lose their tests together, so two expected losses don't
// excuse each other.
pub fn Loss.explains(self, ours: Loss) -> Bool {
  @window.overlaps(ours.window) and not (@is_expected and ours.is_expected)
}

// Returns the time for which a farm has been out of reach, if this loss took its last link.
pub fn Loss.blackout(self, now: Moment) -> Loss {
  from = @window.until
  Loss { ..self, window: Window { from, until: min(now, from + max_blackout) } }
}

// A farm's recent losses, oldest first.
pub type History { losses: List<Loss> = [] }

pub fn History.new() -> History { History {} }

pub fn History.explains(self, ours: Loss) -> Bool { @losses.any(loss => loss.explains(ours)) }

// Old losses are merged rather than dropped, so a farm that keeps vanishing can't push one out.
pub fn History.add(edit self, loss: Loss) {
  claim every ours: Loss {
    if loss.explains(ours) or (old self).explains(ours) { @explains(ours) }
  }

  if @losses.size >= max_losses_kept {
    (oldest, next) = (@losses.remove(0).window, @losses[0].window)
    window = Window { from: min(oldest.from, next.from), until: max(oldest.until, next.until) }
    @losses[0] = Loss { window, is_expected: false }
  }

  @losses.push(loss)
}

// What became of another farm in the region. One that has long been out of reach is `absent`.
pub type Testimony = vanished | stayed | absent

pub fn is_shared(neighbors: [Testimony]) -> Bool {
  vanished = neighbors.count(farm => farm is :vanished)
  stayed = neighbors.count(farm => farm is :stayed)
  vanished > 0 and vanished * outage_share >= vanished + stayed
}

// Returns how many of these neighbors it takes to show that a loss was shared.
pub fn quorum(neighbors: Size) -> Size {
  claim result <= neighbors <= 20 * result

  neighbors.ceil_div(outage_share)
}

pub type Verdict = idle_timeout | regional_outage | local_outage

// A router that has only forgotten a link lets the robot dial straight back.
pub fn judge(neighbors: [Testimony], came_back_on_time: Bool) -> Verdict {
  if is_shared(neighbors) { return :regional_outage }
  if came_back_on_time { :idle_timeout } else { :local_outage }
}
