// Answers the commands that book a visit, remove one and list them.
import shared_state
import tasks
import server/listener
import ./booking { Booking }
import ./fleet { Shared }
import ./frames { milliseconds }
import ./saved { Unsaved }
import ./steady { SteadyClock }

// Gives the fleet the bookings that were saved. A farm may have left the token file since.
pub fn restore(clock: SteadyClock) {
  bookings = saved.load_bookings()
  shared_state.change(Shared, (state, tx) => {
    for (farm, technician), visit in bookings {
      if state.has_farm(farm) { state.book(edit tx, farm, technician, visit, clock.now()) }
    }
  })
}

// Replaces or removes the technician's booking, on the disk and then in the fleet.
fn put(farm: Text, technician: Text, visit: Booking?, clock: SteadyClock) {
  // Nothing is changed or confirmed until it has been saved.
  claim if succeeds { saved.save_booking returned _ }
  claim before shared_state.change(_, _) { saved.save_booking returned _ }

  dated = visit?.moved_by(clock.lag())
  saved.save_booking(farm, technician, dated) catch e {
    Log.line("can't save {technician}'s booking of {farm}: {e}")
    fail Unsaved {}
  }

  // If the technician has booked again on another connection, it's for that one to tell the fleet.
  latest = saved.load_booking(farm, technician)
  shared_state.change(Shared, (state, tx) => {
    if latest is none { state.unbook(edit tx, farm, technician) }
    if latest == dated and visit is some(booked) {
      state.book(edit tx, farm, technician, booked, clock.now())
    }
  })
}

// The robot of a test that this calls off has `answer_timeout` to answer.
pub fn book(
  farm: Text,
  technician: Text,
  start: Duration,
  length: Duration,
  answer_timeout: Duration,
  clock: SteadyClock,
) -> Text {
  arrival = clock.now()
  visit = Booking { from: arrival + start, until: arrival + start + length }
  put(farm, technician, visit, clock)
  _ = fleet.farm_news(farm).wait_until(answer_timeout, () => not is_calling_off(farm, visit))
  if tasks.is_canceled() { fail listener.EndReason.draining }

  ready = shared_state.read(Shared, state => state.ready_for(farm, visit))
  "BOOKED {milliseconds(ready - arrival)}\n"
}

fn is_calling_off(farm: Text, visit: Booking) -> Bool {
  shared_state.read(Shared, state => state.is_calling_off(farm, visit))
}

pub fn unbook(farm: Text, technician: Text, clock: SteadyClock) -> Text {
  put(farm, technician, none, clock)
  "OK\n"
}

pub fn list(farm: Text, now: Moment) -> Text {
  var rows = List<(Int, Text, Int)>()
  for technician, visit in shared_state.read(Shared, state => state.bookings(farm)) {
    if visit.has_ended(now) { continue }
    start = max(visit.from - now, 0s)
    rows.push((milliseconds(start), technician, milliseconds(visit.until - now)))
  }

  lines = rows.sorted().map(((start, technician, end)) => "{technician} {start} {end}\n")
  "VISITS {lines.size}\n" + lines.join("")
}
