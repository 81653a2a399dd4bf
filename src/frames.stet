// What the relay and a robot say to each other. README.md describes each frame.
import ./session { SessionId }

const max_header_size = 64

pub type ToRobot =
  | welcome(grace: Duration, cycle: Duration, until_turn: Duration)
  | quiet(Duration)
  | ping(until_turn: Duration)
  | open(SessionId)
  | close(SessionId)

pub type FromRobot = pong | close(SessionId)

// The robot sent something that the protocol doesn't allow.
pub data Violation {}

// Rounds up, so that nobody expects anything too early.
pub fn milliseconds(time: Duration) -> Int { time.round_up(1ms).ms() }

pub fn encode(frame: ToRobot) -> List<u8> {
  match frame {
    :welcome(grace, cycle, until_turn) =>
      concat(["WELCOME {milliseconds(grace)} {milliseconds(cycle)} {milliseconds(until_turn)}\n"])
    :quiet(silence) => concat(["QUIET {milliseconds(silence)}\n"])
    :ping(until_turn) => concat(["PING {milliseconds(until_turn)}\n"])
    :open(id) => concat(["OPEN {id}\n"])
    :close(id) => concat(["CLOSE {id}\n"])
  }
}

// Returns the first frame and its size in bytes, or none if it hasn't all arrived.
pub fn decode(input: [u8]) -> (FromRobot, Size)? {
  claim if succeeds and result is some((_, size)) { 0 < size <= input.size }

  end = input.first_items(max_header_size).find('\n') else {
    if input.size >= max_header_size { fail Violation {} }
    return none
  }

  header = input[..end].utf8() else fail Violation {}
  match header.words().list() {
    ["PONG"] => (:pong, end + 1)
    ["CLOSE", id] => (:close(parse_id(id)), end + 1)
    else => fail Violation {}
  }
}

fn parse_id(word: Str) -> SessionId { SessionId(word.parse_digits(10) else fail Violation {}) }
