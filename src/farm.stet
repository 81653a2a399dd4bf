// The robots behind one router. Nothing here waits, and each method is given the time.
import ./link { Link, LinkId, Ping }
import ./pace { Pace }
import ./policy { Policy }
import ./roster { RobotName }
import ./turns { Turn }

pub data Absence { back_by: Moment }
pub type Presence = unseen | linked(Link) | away(Absence)
pub data Robot { turn: Turn, presence: Presence = :unseen }

// Whether the robot can tell that its link has ended, or will only notice the missing ping.
pub type Ending = openly | silently

// A robot that's being left in a silence other than the farm's interval.
pub data Test { robot: RobotName, silence: Duration }

pub type Farm {
  policy: Policy,
  pub readonly robots: Map<RobotName, Robot>,
  pub readonly pace: Pace = Pace(),
  pub readonly test: Test? = none,
}
  // Only an answered ping can lengthen the interval.
  claim every method except [answer] { @pace.survived <= old @pace.survived }

pub fn Farm.new(policy: Policy, turns: [(RobotName, Turn)]) -> Farm {
  Farm { policy, robots: Map.of(turns, ((name, turn)) => (name, Robot { turn })) }
}

pub fn Farm.link(self, robot: RobotName) -> Link? {
  if @robots[robot].presence is :linked(link) { link } else { none }
}

pub fn Farm.live_link(self, robot: RobotName) -> Link {
  @link(robot) else panic("the caller has checked that the robot is connected")
}

pub fn Farm.is_testing(self, robot: RobotName) -> Bool {
  @test is some(test) and test.robot == robot
}

// Returns the longest that this robot may be left in silence now.
pub fn Farm.allowed_silence(self, robot: RobotName) -> Duration {
  if @test is some(test) and test.robot == robot { return test.silence }
  if @pace.survived == 0s { @policy.shortest } else { @pace.interval() }
}

// Returns when the robot should be pinged, or given up on if a ping is out.
pub fn Farm.due(self, robot: RobotName) -> Moment {
  // Unless it's the one under test, a robot is pinged within a silence that its farm has survived.
  claim if not @is_testing(robot) and @pace.survived > 0s {
    if @link(robot) is some(link) and link.ping is none { result <= link.answered + @pace.survived }
  }

  @live_link(robot).due(@allowed_silence(robot), @policy.grace)
}

// ## A link's life

// Starts a new link, in place of any that the robot still seems to have.
pub fn Farm.connect(edit self, robot: RobotName, id: LinkId, now: Moment) {
  if @link(robot) is not none { @lose(robot, :openly, now) }
  @begin_silence(robot, id, now)
}

pub fn Farm.ping(edit self, robot: RobotName, now: Moment) {
  require @live_link(robot).ping is none

  // A silence is never taken to be longer than it was.
  claim @link(robot) is some(after)
    and after.ping is some(ping)
    and ping.silence <= now - after.heard

  link = @live_link(robot)
  @robots[robot].presence =
    :linked(Link { ..link, ping: Ping { sent: now, silence: link.silence(now) } })
}

// Records the answer to the ping that's out.
pub fn Farm.answer(edit self, robot: RobotName, now: Moment) {
  // The farm is credited with the silence that came before the ping, and no more.
  claim old @link(robot) is some(before)
    and before.ping is some(sent)
    and @pace.survived == max(old @pace.survived, sent.silence)

  link = @live_link(robot)
  ping = link.ping else panic("the caller has checked that a ping is out")
  @pace.survive(ping.silence)
  if @is_testing(robot) { @test = none }
  @begin_silence(robot, link.id, now)
}

fn Farm.begin_silence(edit self, robot: RobotName, id: LinkId, now: Moment) {
  // A test that's running is left to finish.
  claim if old @test is not none { @test == old @test }

  if @test is none and @pace.next_test(@policy, now) is some(silence) {
    @test = Test { robot, silence }
  }

  promised = @allowed_silence(robot)
  @robots[robot].presence = :linked(Link { id, answered: now, heard: now, promised })
}

pub fn Farm.lose(edit self, robot: RobotName, ending: Ending, now: Moment) {
  link = @live_link(robot)
  if @is_testing(robot) { @test = none }

  robot_notices = match ending {
    :openly => now
    :silently => max(now, link.abandoned_at(@policy.grace))
  }

  back_by = @robots[robot].turn.next_after(robot_notices)
  @robots[robot].presence = :away(Absence { back_by })
}
