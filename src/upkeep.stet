// The work that no connection does.
import shared_state
import tasks
import ./fleet { Shared }
import ./policy { Policy }
import ./steady { SteadyClock }

pub fn run(policy: Policy, clock: SteadyClock) {
  while tasks.sleep(policy.grace) is :woke {
    for hearing in shared_state.read(Shared, state => state.due_hearings(clock.now())) {
      jitter = Random.below(1000)
      shared_state.change(
        Shared,
        (state, tx) => state.conclude(edit tx, hearing, jitter, clock.now()),
      )

      // Each verdict asks a whole region, and an outage brings many at once.
      if not tasks.yield_now() { return }
    }
  }
}
