// What a technician may ask. README.md describes each command.

pub type Command =
  | status(robot: Text)
  | connect(robot: Text)
  | wait(robot: Text, limit: Duration)
  | book(farm: Text, start: Duration, length: Duration)
  | unbook(farm: Text)
  | visits(farm: Text)

// Returns none if the line isn't a command, or has a number that's malformed or out of range.
pub fn parse(line: Str) -> Command? {
  match line.words().list() {
    ["STATUS", robot] => :status(robot)
    ["CONNECT", robot] => :connect(robot)
    ["WAIT", robot, limit] => :wait(robot, try parse_time(limit, 1s, 2h))
    ["BOOK", farm, start, length] =>
      :book(farm, try parse_time(start, 0s, 24h * 30), try parse_time(length, 1s, 12h))
    ["UNBOOK", farm] => :unbook(farm)
    ["VISITS", farm] => :visits(farm)
    else => none
  }
}

fn parse_time(word: Str, least: Duration, most: Duration) -> Duration? {
  time = Duration.from_ms(try word.parse_digits(10))
  if least <= time <= most { time } else { none }
}

expect parse("BOOK north/hill 0 1000") == :book("north/hill", 0s, 1s)
expect parse("BOOK north/hill 2592000000 43200000") == :book("north/hill", 720h, 12h)

test "a booking's times are plain digits, within their limits" {
  times = each(
    "0 999",
    "0 43200001",
    "2592000001 1000",
    "-1 1000",
    "+1 1000",
    "1.5 1000",
    "0 1s",
    "0",
    "0 1000 0",
    "9223372036854775807 1000",
    "0 99999999999999999999",
  )
  expect parse("BOOK north/hill {times}") is none
}

test "a wait's limit is from a second to two hours" {
  for limit in [1s, 2h] { expect parse("WAIT a {limit.ms()}") == :wait("a", limit) }
  expect parse("WAIT a {each("", "999", "7200001", "-1000", "1e3")}") is none
}
