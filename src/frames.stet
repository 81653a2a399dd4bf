// What the relay and a robot say to each other. README.md describes each frame.
import ./session { SessionId }

const max_header_size = 64
pub const max_data_size = 16 << 10

type DataSize = Int where 1 <= it <= max_data_size

pub type ToRobot =
  | welcome(grace: Duration, cycle: Duration, until_turn: Duration)
  | quiet(Duration)
  | ping(until_turn: Duration)
  | open(SessionId)
  | data(SessionId, List<u8>)
  | ack(SessionId, Size)
  | close(SessionId)

pub spec fn ToRobot.is_for_session(self) -> Bool {
  self is not :welcome(_, _, _) | :quiet(_) | :ping(_)
}

pub type FromRobot = pong | data(SessionId, List<u8>) | ack(SessionId, Size) | close(SessionId)

// The robot sent something that the protocol doesn't allow.
pub data Violation {}

// Rounds up, so that nobody expects anything too early.
pub fn milliseconds(time: Duration) -> Int { time.round_up(1ms).ms() }

pub fn encode(frame: ToRobot) -> List<u8> {
  match frame {
    :welcome(grace, cycle, until_turn) =>
      concat(["WELCOME {milliseconds(grace)} {milliseconds(cycle)} {milliseconds(until_turn)}\n"])
    :quiet(silence) => concat(["QUIET {milliseconds(silence)}\n"])
    :ping(until_turn) => concat(["PING {milliseconds(until_turn)}\n"])
    :open(id) => concat(["OPEN {id}\n"])
    :data(id, bytes) => concat(["DATA {id} {bytes.size}\n", bytes])
    :ack(id, size) => concat(["ACK {id} {size}\n"])
    :close(id) => concat(["CLOSE {id}\n"])
  }
}

// Returns the first frame and its size in bytes, or none if it hasn't all arrived.
pub fn decode(input: [u8]) -> (FromRobot, Size)? {
  claim if succeeds and result is some((_, size)) { 0 < size <= input.size }

  end = input.first_items(max_header_size).find('\n') else {
    if input.size >= max_header_size { fail Violation {} }
    return none
  }

  header = input[..end].utf8() else fail Violation {}
  match header.words().list() {
    ["PONG"] => (:pong, end + 1)
    ["DATA", number, size] => {
      id = parse_id(number)
      frame_size = end + 1 + (DataSize.of(parse_size(size)) else fail Violation {})
      bytes = try input.slice(end + 1, frame_size)
      (:data(id, bytes), frame_size)
    }
    ["ACK", id, size] => (:ack(parse_id(id), parse_size(size)), end + 1)
    ["CLOSE", id] => (:close(parse_id(id)), end + 1)
    else => fail Violation {}
  }
}

fn parse_id(word: Str) -> SessionId { SessionId(word.parse_digits(10) else fail Violation {}) }

fn parse_size(word: Str) -> Size {
  Size.of(word.parse_digits(10) else fail Violation {}) else fail Violation {}
}
