// The end of a link, and what the farm makes of it.
part of farm

// Whether the robot can tell that its link has ended, or will only notice the missing ping.
pub type Ending = openly | silently

// If the robot's link is lost now, it may have died at the same moment as another farm's did. That
// leaves out the losses that say nothing of an outage, which NOTES.md gives.
spec fn Farm.is_lost_with(self, robot: RobotName, loss: Loss, now: Moment) -> Bool {
  @robots.get(robot)?.presence is some(:linked(link))
    and link.relay_heard <= loss.window.until
    and loss.window.from <= now
    and not loss.is_expected
    and (@pace.recheck is none or @is_testing(robot))
}

// What a lost link tells its farm.
type LossKind =
  | heartbeat   // The farm trusted that silence. Two such losses in a row start a recheck.
  | test(Test)  // It may have been an idle timeout, so it awaits a verdict.
  | doubted     // The robot was keeping to an interval that a recheck has put in doubt.
  | untested    // It teaches nothing, as in a farm's first silence, or a test that was called off.

// Decides what it means if this robot's link ends after being silent for so long.
//
// Some routers end a link at their timeout, where others forget it until the ping. So a test that
// has outlasted a heartbeat is lost as a whole, however much of it was left. It's judged unless the
// farm trusts its whole silence anyway. Any other link goes by how long it did last.
fn Farm.kind_of_loss(self, robot: RobotName, lasted: Duration) -> LossKind {
  if @test is some(test) and test.robot == robot {
    is_judged = lasted > @pace.heartbeat() and test.silence > @pace.trusted()
    return if is_judged { :test(test) } else { :heartbeat }
  }

  if lasted <= @pace.trusted() { return :heartbeat }
  if @pace.is_in_doubt() { :doubted } else { :untested }
}

pub fn Farm.lose(edit self, robot: RobotName, ending: Ending, now: Moment) {
  claim @link(robot) is none and @leaves_others_alone(old self, robot)
  claim @robots.get(robot)?.presence is some(:away(gone))
    and gone.promise == (old self).link(robot)?.promise
  claim @is_connected() or @last_link_lost?.window.until == now
  claim every loss: Loss {
    if (old self).is_lost_with(robot, loss, now) { @history.explains(loss) }
  }

  // The neighbors are asked about all the time in which a lost test's link may have died. It's
  // expected only if the test was of a longer silence than the farm has survived.
  claim if @inquiry != old @inquiry and @inquiry is some(inquiry) {
    old @link(robot) is some(lost)
      and inquiry.loss.window == Window { from: lost.relay_heard, until: now }
      and if inquiry.loss.is_expected {
        inquiry.test.silence > old @pace.survived and lost.silence(now) > old @pace.heartbeat()
      }
  }

  // A test of a longer silence than the farm trusts, such as a try of its ceiling, is judged if it
  // has outlasted a heartbeat, however the link ends. It casts no doubt on the interval.
  claim if old @test is some(test) and test.silence > old @pace.trusted() {
    if test.robot == robot
        and old @link(robot) is some(lost)
        and lost.silence(now) > min(@pace.interval(), pace.with_margin(old @pace.trusted())) {
      identical(@pace, old @pace) and @inquiry?.test == test
    }
  }

  link = @live_link(robot)
  @end_session(robot)
  robot_notices = match ending {
    :openly => now
    :silently => max(now, link.abandoned_at(@policy.grace))
  }

  back_by = @robots[robot].turn.next_after(robot_notices)
  lasted = link.silence(now)
  kind = @kind_of_loss(robot, lasted)
  silence = if kind is :test(test) { test.silence } else { lasted }
  window = Window { from: link.relay_heard, until: now }
  loss = Loss { window, is_expected: 0s < @pace.survived < silence }

  if @is_testing(robot) { @test = none }
  @robots[robot].presence = :away(Absence { loss, back_by, promise: link.promise })
  if not @is_connected() { @last_link_lost = loss }

  // If doubted losses were taken for an outage, a region whose routers all changed could never
  // adapt.
  if kind is not :doubted { @history.add(loss) }
  match kind {
    // A new recheck starts from nothing, so no earlier test has a say in it.
    :heartbeat => if @pace.miss(window, @policy) { (@test, @inquiry) = (none, none) }
    :test(test) => {
      was_cut_short = link.ping?.is_early == true
      @inquiry = Inquiry { test, loss, back_by: back_by + @policy.grace, was_cut_short }
    }
    :doubted | :untested => {}
  }
}
