// A technician's session with one robot.
import ./roster { RobotName }

pub type SessionId = distinct Int

pub type Stage =
  | knocking    // The robot has been pinged, and the session opens if it answers.
  | unanswered  // Its link ended first.
  | open
  | closed   // The robot ended the session.
  | cut_off  // The robot's link ended in the middle of it.

pub type Session { pub readonly robot: RobotName, pub stage: Stage = :knocking }

pub fn Session.new(robot: RobotName) -> Session { Session { robot } }
