// The time that a technician has booked for a visit to a farm.
pub data Booking { from: Moment, until: Moment }

pub fn Booking.overlaps(self, start: Moment, length: Duration) -> Bool {
  start < @until and @from < start + length
}

pub fn Booking.has_ended(self, now: Moment) -> Bool { @until <= now }

pub fn Booking.moved_by(self, time: Duration) -> Booking {
  Booking { from: @from + time, until: @until + time }
}
