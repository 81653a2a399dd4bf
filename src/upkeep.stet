// The work that no connection does: verdicts, and saving. No heartbeat waits for the disk.
import shared_state
import tasks
import ./fleet { Shared }
import ./policy { Policy }
import ./saved
import ./steady { SteadyClock }

const farms_per_save = 10_000

pub fn run(policy: Policy, clock: SteadyClock) {
  while tasks.sleep(policy.grace) is :woke {
    give_verdicts(clock)
    save_lessons() catch e {
      Log.line("can't save what the farms have learned, so it will be tried again: {e}")
    }
  }
}

fn give_verdicts(clock: SteadyClock) {
  for hearing in shared_state.read(Shared, state => state.due_hearings(clock.now())) {
    jitter = Random.below(1000)
    shared_state.change(
      Shared,
      (state, tx) => state.conclude(edit tx, hearing, jitter, clock.now()),
    )

    // Each verdict asks a whole region, and an outage brings many at once.
    if not tasks.yield_now() { return }
  }
}

pub fn save_lessons() {
  on_disk = saved.load_lessons()
  lessons = shared_state.read(Shared, state => state.new_lessons(on_disk))
  for batch in lessons.chunks(farms_per_save) { saved.save_lessons(batch) }
}
