// Speaks the protocol a line at a time, on a scene's named connections. It suits a test of just
// what is said and when, where the robots of callers.tests answer their pings by themselves.
import server/scenarios { write_bytes }
import ./relays { full_name, token_of }

// Sends text on the named connection, which stays open, and returns what arrives within 200 ms.
pub fn send(connection: Str, text: Str) -> Text {
  write_bytes(connection, text, 200ms).bytes().utf8_lossy()
}

// Each caller's connection is named after them.
pub fn sign_in(caller: Str) -> Text { sign_in_on(caller, caller) }

pub fn sign_in_on(connection: Str, caller: Str) -> Text {
  send(connection, "HELLO {token_of(caller)}\n")
}

// Waits for the relay to say something, or to hang up.
pub fn hear(connection: Str, timeout: Duration) -> Text {
  reply = write_bytes(connection, "", timeout)
  reply.bytes().utf8_lossy() + if reply.is_closed() { "(closed)" } else { "" }
}

// Answers the robot's next ping, and returns what the relay says then.
pub fn beat(robot: Str) -> Text {
  expect hear(robot, 5m).starts_with("PING ")
  send(robot, "PONG\n")
}

// Signs the robot in, and lets it survive silences of up to 8 seconds.
pub fn bring_online(robot: Str) {
  _ = sign_in(robot)
  for _ in 0..4 { _ = beat(robot) }
}

// Connects a technician who has signed in, and returns the session's number.
pub fn open_session(technician: Str, robot: Str) -> Text {
  expect send(technician, "CONNECT {full_name(robot)}\n") == ""
  expect hear(robot, 100ms).starts_with("PING ")
  id = send(robot, "PONG\n").cut_text("OPEN ").1 else panic("no session was opened")
  expect hear(technician, 100ms) == "CONNECTED\n"
  id.trim()
}
