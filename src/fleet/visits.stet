// Passes each booking to its farm. The rules are in farm/visits.stet.
part of fleet

pub fn Fleet.bookings(self, farm: Str) -> Map<Text, Booking> { @farms.at(farm).bookings }

pub fn Fleet.book(
  edit self,
  edit tx: Tx,
  farm: Text,
  technician: Text,
  visit: Booking,
  now: Moment,
) {
  @farm_to_edit(edit tx, farm).book(technician, visit, now)
}

pub fn Fleet.unbook(edit self, edit tx: Tx, farm: Text, technician: Text) {
  // Tests resume with the next heartbeat, which is no sooner for this.
  @farm_to_edit(edit tx, farm, wakes: false).unbook(technician)
}

pub fn Fleet.is_calling_off(self, farm: Str, visit: Booking) -> Bool {
  @farms.at(farm).is_calling_off(visit)
}

pub fn Fleet.ready_for(self, farm: Str, visit: Booking) -> Moment {
  @farms.at(farm).ready_for(visit)
}
