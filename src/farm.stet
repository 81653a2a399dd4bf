// The robots behind one router. Nothing here waits, and each method is given the time.
//
// This file has the state, and the claims that every method keeps. farm/ has a part per subject.
part farm/links, farm/losses, farm/witnesses, farm/verdicts
part farm/sessions, farm/lines, farm/visits, farm/settings

import ./booking { Booking }
import ./link { Link, LinkId, Ping, Promise }
import ./outage { History, Loss, Testimony, Verdict, Window }
import ./pace { Jitter, Lesson, Pace, Setting }
import ./policy { Policy }
import ./roster { RobotName }
import ./session { SessionId }
import ./summons { Summons }
import ./turns { Turn }

// How a robot was lost, when it should be back, and what it had been promised.
pub data Absence { loss: Loss, back_by: Moment, promise: Promise }

pub type Presence = unseen | linked(Link) | away(Absence)
pub data Robot { turn: Turn, presence: Presence = :unseen }

// A robot that's being left in a silence other than the farm's interval.
pub data Test { robot: RobotName, silence: Duration }

pub type Farm {
  policy: Policy,
  pub readonly robots: Map<RobotName, Robot>,
  pub readonly pace: Pace,
  pub readonly test: Test? = none,
  pub readonly inquiry: Inquiry? = none,
  pub readonly sessions: Map<RobotName, SessionId> = Map(),
  // By technician, and some may have ended. They're shared, since each frame copies its farm.
  pub readonly bookings: Frozen<Map<Text, Booking>> = Frozen.of(Map()),
  pub readonly lines: Map<RobotName, List<Ticket>> = Map(),  // In order of arrival. None is empty.
  history: History = History(),
  last_link_lost: Loss? = none,  // While no robot is connected, the loss that made it so.
  summons: Summons? = none,
}
  // No robot is tested while a technician is at work anywhere on the farm.
  claim @test is none or @sessions.is_empty()

  // A test ends with its robot's link.
  claim if @test is some(test) { @robots.get(test.robot)?.presence is some(:linked(_)) }

  // Only an answered ping can lengthen the interval.
  claim every method except [answer] { @pace.survived <= old @pace.survived }

  // No loss shortens it by itself. That takes a verdict, or a setting.
  claim every method except [conclude, set] { @pace.interval() >= old @pace.interval() }
  claim every method except [conclude] { @pace.survived >= old @pace.survived }

  // A farm that's at its set interval has no test of a longer silence.
  claim if @test is some(test) { not @pace.defies_setting(test.silence) }

  // A robot keeps its turn.
  claim every method {
    every name: RobotName { @robots.get(name)?.turn == (old self).robots.get(name)?.turn }
  }

  // A link is silent only if nothing has arrived on it since the silence began.
  claim every _, robot in @robots {
    if robot.presence is :linked(link) and link.is_silent { link.relay_heard == link.silence_began }
  }

  // A silence begins only at a sign-in or an answer, and is measured only when its ping is sent.
  claim every method except [connect, answer, begin_silence, ping] {
    every name, robot in @robots {
      if robot.presence is :linked(link) {
        (old self).robots.get(name)?.presence is some(:linked(before))
          and link.silence_began == before.silence_began
          and link.promise == before.promise
          and link.ping == before.ping
          and (before.is_silent or not link.is_silent)
      }
    }
  }

  // Only technicians change the setting, the bookings and the lines.
  claim every method except [set] { @pace.setting == old @pace.setting }
  claim every method except [book, unbook] { identical(@bookings, old @bookings) }
  claim every method except [join_line, leave_line] { identical(@lines, old @lines) }

  // A summons is only ever extended, until it's dismissed or the farm is heard from after its end.
  claim every pub method except [connect, answer, hear, dismiss] {
    every time: Moment {
      if (old self).is_summoned_until(time) { @is_summoned_until(time) }
    }
  }

  // A farm stays out of reach until a robot dials.
  claim every method except [connect, lose] { @last_link_lost == old @last_link_lost }

  // A loss that's on record stays there, however long a neighbor's verdict takes.
  claim every method {
    every loss: Loss {
      if (old self).history.explains(loss) { @history.explains(loss) }
    }
  }

pub fn Farm.new(policy: Policy, turns: [(RobotName, Turn)], lesson: Lesson, now: Moment) -> Farm {
  claim every name, robot in result.robots { turns.has((name, robot.turn)) }
  claim every pair in turns { result.robots.has(pair.0) }

  // A restart doesn't hide an outage. A farm that the relay knew is out of reach until it dials.
  claim every loss: Loss, later: Moment {
    if lesson.survived > 0s and not loss.is_expected and now <= loss.window.until {
      if loss.window.from <= min(later, now + 24h) { result.has_vanished(loss, later) }
    }
  }

  // This loss is expected, so a farm that has closed down doesn't keep its neighbors from finding
  // their ceilings after each restart.
  restart = Loss { window: Window { from: now, until: now }, is_expected: true }
  Farm {
    policy,
    last_link_lost: if lesson.survived > 0s { restart } else { none },
    pace: Pace(lesson, policy),
    robots: Map.of(turns, ((name, turn)) => (name, Robot { turn })),
  }
}

pub fn Farm.link(self, robot: RobotName) -> Link? {
  if @robots[robot].presence is :linked(link) { link } else { none }
}

pub fn Farm.live_link(self, robot: RobotName) -> Link {
  @link(robot) else panic("the caller has checked that the robot is connected")
}

pub fn Farm.is_connected(self) -> Bool { @robots.any((_, robot) => robot.presence is :linked(_)) }

pub fn Farm.has_interval(self) -> Bool { @pace.survived > 0s }

pub fn Farm.is_testing(self, robot: RobotName) -> Bool {
  @test is some(test) and test.robot == robot
}

// Returns the longest that this robot may be left in silence now.
pub fn Farm.allowed_silence(self, robot: RobotName) -> Duration {
  if @test is some(test) and test.robot == robot { return test.silence }
  if @has_interval() { @pace.interval() } else { @policy.shortest }
}

// Returns when the robot should be pinged, or given up on if a ping is out.
pub fn Farm.due(self, robot: RobotName) -> Moment {
  // Unless it's the one under test, a robot is pinged within the interval.
  claim if not @is_testing(robot) and @pace.survived > 0s {
    if @link(robot) is some(link) and link.ping is none {
      result <= link.silence_began + @pace.interval()
    }
  }

  // One that's wanted is pinged at once.
  claim if @link(robot) is some(link) and link.ping is none and link.is_wanted {
    result <= link.silence_began
  }

  link = @live_link(robot)
  due = link.due(@allowed_silence(robot), @policy.grace)
  if @summons is some(current) and link.ping is none and @is_witness(link) {
    return min(due, current.since + summons.pause(@policy.grace))
  }

  due
}
