// Answers the commands that book a visit, remove one and list them.
import shared_state
import tasks
import server/listener
import ./booking { Booking }
import ./fleet { Shared }
import ./frames { milliseconds }
import ./steady { SteadyClock }

// The robot of a test that this calls off has `max_wait` to answer.
pub fn book(
  farm: Text,
  technician: Text,
  start: Duration,
  length: Duration,
  max_wait: Duration,
  clock: SteadyClock,
) -> Text {
  arrival = clock.now()
  visit = Booking { from: arrival + start, until: arrival + start + length }
  shared_state.change(
    Shared,
    (state, tx) => state.book(edit tx, farm, technician, visit, clock.now()),
  )
  _ = fleet.farm_news(farm).wait_until(max_wait, () => not is_calling_off(farm, visit))
  if tasks.is_canceled() { fail listener.EndReason.draining }

  ready = shared_state.read(Shared, state => state.ready_for(farm, visit))
  "BOOKED {milliseconds(ready - arrival)}\n"
}

fn is_calling_off(farm: Text, visit: Booking) -> Bool {
  shared_state.read(Shared, state => state.is_calling_off(farm, visit))
}

pub fn unbook(farm: Text, technician: Text) -> Text {
  shared_state.change(Shared, (state, _) => state.unbook(farm, technician))
  "OK\n"
}

pub fn list(farm: Text, now: Moment) -> Text {
  var rows = List<(Int, Text, Int)>()
  for technician, visit in shared_state.read(Shared, state => state.bookings(farm)) {
    if visit.has_ended(now) { continue }
    start = max(visit.from - now, 0s)
    rows.push((milliseconds(start), technician, milliseconds(visit.until - now)))
  }

  lines = rows.sorted().map(((start, technician, end)) => "{technician} {start} {end}\n")
  "VISITS {lines.size}\n" + lines.join("")
}
