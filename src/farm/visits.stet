// Booked visits, and the long silences that have to keep out of their way.
part of farm

// The robot has been told to expect a silence over its farm's interval, as that was then or is now.
spec fn Farm.expects_long_silence(self, robot: RobotName) -> Bool {
  @robots.get(robot)?.presence is some(:linked(link))
    and (link.promise.was_long or 0s < @pace.interval() < link.promise.silence)
}

// It has, and that silence, a cycle and twice the grace would together overlap the visit.
spec fn Farm.threatens(self, robot: RobotName, visit: Booking) -> Bool {
  @expects_long_silence(robot)
    and @robots.get(robot) is some(found)
    and found.presence is :linked(link)
    and link.robot_heard < visit.until
    and visit.from
      < link.robot_heard + (link.promise.silence + found.turn.cycle + @policy.grace * 2)
}

// The robot's silence threatens no visit. If it's long, it's marked so, and nobody is in line.
spec fn Farm.respects_plans(self, robot: RobotName) -> Bool {
  (every _, visit in @bookings { not @threatens(robot, visit) })
    and @robots.get(robot)?.presence is some(:linked(link))
    and link.promise.was_long == (0s < @pace.interval() < link.promise.silence)
    and if link.promise.was_long { @lines.is_empty() }
}

fn Farm.is_long(self, silence: Duration) -> Bool { @has_interval() and silence > @pace.interval() }

// The interval may have moved either way since the promise was made.
fn Farm.is_or_was_long(self, promise: Promise) -> Bool {
  promise.was_long or @is_long(promise.silence)
}

// Returns whether a loss in this silence could keep the robot out of reach in the visit. A robot
// that's lost takes a grace to notice, up to a cycle to dial, and a grace to get through.
fn Farm.could_spoil(
  self,
  visit: Booking,
  robot: RobotName,
  silence: Duration,
  start: Moment,
) -> Bool {
  visit.overlaps(start, silence + @robots[robot].turn.cycle + @policy.grace * 2)
}

fn Farm.must_put_off(self, robot: RobotName, silence: Duration, now: Moment) -> Bool {
  @is_long(silence)
    and (not @lines.is_empty()
      or @bookings.any((_, visit) => @could_spoil(visit, robot, silence, now)))
}

// This goes by the link and not the test. A robot whose test has been called off already, or whose
// farm's interval has just been shortened, still expects the longer silence.
fn Farm.is_in_the_way(self, robot: RobotName, visit: Booking) -> Bool {
  @link(robot) is some(link)
    and @is_or_was_long(link.promise)
    and @could_spoil(visit, robot, link.promise.silence, link.robot_heard)
}

spec fn Farm.is_wanted(self, robot: RobotName) -> Bool {
  @robots.get(robot)?.presence is some(:linked(link)) and link.is_wanted
}

// The robots are as they were, except that more of them may be wanted.
spec fn Farm.differs_only_in_wants(self, before: Farm) -> Bool {
  every name: RobotName {
    @robots.get(name) == before.robots.get(name)
      or (before.robots.get(name) is some(robot)
        and robot.presence is :linked(link)
        and @robots.get(name)
          == Robot { ..robot, presence: :linked(Link { ..link, is_wanted: true }) })
  }
}

// Replaces the technician's booking, and calls off any silence that's in its way.
pub fn Farm.book(edit self, technician: Text, visit: Booking, now: Moment) {
  // Nobody else loses a booking that has yet to end.
  claim @bookings.get(technician) == visit
  claim every other, theirs in old @bookings {
    if other != technician and now < theirs.until { @bookings.get(other) == theirs }
  }

  // A robot that threatens the visit is wanted at once, and the test ends just if it's that
  // robot's.
  claim every robot: RobotName {
    if @threatens(robot, visit) { @is_wanted(robot) }
  }

  claim @test
    == if old @test is some(test) and not @threatens(test.robot, visit) { test } else { none }
  claim @differs_only_in_wants(old self)
    and identical(@pace, old @pace)
    and @inquiry == old @inquiry

  @bookings.edit_value(bookings => {
    bookings.retain((_, other) => not other.has_ended(now))
    bookings[technician] = visit
  })

  if @test is some(test) and @is_in_the_way(test.robot, visit) { @test = none }
  names = @robots.keys()
  for index, robot in names {
    invariant @differs_only_in_wants(old self)
    invariant every done in names[..index] {
      if @threatens(done, visit) { @is_wanted(done) }
    }

    if @is_in_the_way(robot, visit) { @want(robot) }
  }
}

pub fn Farm.unbook(edit self, technician: Text) {
  claim every name: Text {
    @bookings.get(name) == if name == technician { none } else { (old @bookings).get(name) }
  }

  @bookings.edit_value(bookings => { _ = bookings.swap_remove(technician) })
}

// Returns whether a robot that was in this visit's way has yet to answer, or to be lost.
pub fn Farm.is_calling_off(self, visit: Booking) -> Bool {
  @robots.any((robot, _) => @is_in_the_way(robot, visit) and @live_link(robot).is_wanted)
}

// When the robot should be back, if it was lost in a silence over its farm's interval, then or now.
spec fn Farm.back_from_long_silence(self, robot: RobotName) -> Moment? {
  :away(absence) = try @robots.get(robot)?.presence else return none
  if absence.promise.was_long or 0s < @pace.interval() < absence.promise.silence {
    absence.back_by
  } else {
    none
  }
}

// Returns the visit's start or, if later, when every robot that's lost in a long silence should be
// back. One that's still in the way is taken to be lost.
pub fn Farm.ready_for(self, visit: Booking) -> Moment {
  claim visit.from <= result
  claim every name, _ in @robots {
    if @back_from_long_silence(name) is some(back) { back <= result }
  }

  claim result == visit.from or any name: RobotName {
    @back_from_long_silence(name) == result or @threatens(name, visit)
  }

  var ready = visit.from
  for name, robot in @robots {
    match robot.presence {
      :unseen => {}
      :away(absence) => if @is_or_was_long(absence.promise) { ready = max(ready, absence.back_by) }
      :linked(link) => if @is_in_the_way(name, visit) {
        robot_notices = max(@due(name), link.abandoned_at(@policy.grace))
        ready = max(ready, robot.turn.next_after(robot_notices))
      }
    }
  }

  ready
}
