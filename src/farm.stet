// The robots behind one router. Nothing here waits, and each method is given the time.
import ./link { Link, LinkId, Ping }
import ./policy { Policy }
import ./roster { RobotName }
import ./turns { Turn }

pub data Absence { back_by: Moment }
pub type Presence = unseen | linked(Link) | away(Absence)
pub data Robot { turn: Turn, presence: Presence = :unseen }

// Whether the robot can tell that its link has ended, or will only notice the missing ping.
pub type Ending = openly | silently

pub type Farm { policy: Policy, pub readonly robots: Map<RobotName, Robot> }

pub fn Farm.new(policy: Policy, turns: [(RobotName, Turn)]) -> Farm {
  Farm { policy, robots: Map.of(turns, ((name, turn)) => (name, Robot { turn })) }
}

pub fn Farm.link(self, robot: RobotName) -> Link? {
  if @robots[robot].presence is :linked(link) { link } else { none }
}

pub fn Farm.live_link(self, robot: RobotName) -> Link {
  @link(robot) else panic("the caller has checked that the robot is connected")
}

// Returns the longest that this robot may be left in silence now.
pub fn Farm.allowed_silence(self, _robot: RobotName) -> Duration { @policy.shortest }

// Returns when the robot should be pinged, or given up on if a ping is out.
pub fn Farm.due(self, robot: RobotName) -> Moment {
  @live_link(robot).due(@allowed_silence(robot), @policy.grace)
}

// ## A link's life

// Starts a new link, in place of any that the robot still seems to have.
pub fn Farm.connect(edit self, robot: RobotName, id: LinkId, now: Moment) {
  if @link(robot) is not none { @lose(robot, :openly, now) }
  @begin_silence(robot, id, now)
}

pub fn Farm.ping(edit self, robot: RobotName, now: Moment) {
  link = @live_link(robot)
  @robots[robot].presence =
    :linked(Link { ..link, ping: Ping { sent: now, silence: link.silence(now) } })
}

// Records the answer to the ping that's out.
pub fn Farm.answer(edit self, robot: RobotName, now: Moment) {
  link = @live_link(robot)
  @begin_silence(robot, link.id, now)
}

fn Farm.begin_silence(edit self, robot: RobotName, id: LinkId, now: Moment) {
  promised = @allowed_silence(robot)
  @robots[robot].presence = :linked(Link { id, answered: now, heard: now, promised })
}

pub fn Farm.lose(edit self, robot: RobotName, ending: Ending, now: Moment) {
  link = @live_link(robot)
  robot_notices = match ending {
    :openly => now
    :silently => max(now, link.abandoned_at(@policy.grace))
  }

  back_by = @robots[robot].turn.next_after(robot_notices)
  @robots[robot].presence = :away(Absence { back_by })
}
