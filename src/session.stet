// A technician's session with one robot.
//
// Each side may have only a window of bytes that the other hasn't acknowledged. So a slow reader
// never stops the relay from reading the robot's link, and a ping never waits behind much data.
import ./roster { RobotName }

pub const window = 64 << 10

pub type SessionId = distinct Int

pub type Stage =
  | knocking    // The robot has been pinged, and the session opens if it answers.
  | unanswered  // Its link ended first.
  | open
  | closed   // The robot ended the session.
  | cut_off  // The robot's link ended in the middle of it.

pub type Session {
  pub readonly robot: RobotName,
  pub stage: Stage = :knocking,
  pub readonly from_robot: List<u8> = [],  // What the technician has yet to be sent.
  pub readonly room: Int = window,         // How much more the robot may be sent.
}
  claim @from_robot.size <= window and 0 <= @room <= window

pub fn Session.new(robot: RobotName) -> Session { Session { robot } }

// Returns false if the robot has overrun its window.
pub fn Session.add_from_robot(edit self, bytes: [u8]) -> Bool {
  claim result == (old @from_robot.size + bytes.size <= window)
  claim @from_robot == if result { old @from_robot + bytes } else { old @from_robot }

  if @from_robot.size + bytes.size > window { return false }
  @from_robot.extend(bytes)
  true
}

pub fn Session.take_from_robot(edit self) -> List<u8> {
  claim result == old @from_robot and @from_robot.is_empty()

  replace(edit @from_robot, [])
}

pub fn Session.use_room(edit self, size: Size) {
  require size <= @room

  @room -= size
}

// Returns false if the robot has acknowledged more than it was sent.
pub fn Session.acknowledge(edit self, size: Size) -> Bool {
  if size > window - @room { return false }
  @room += size
  true
}
