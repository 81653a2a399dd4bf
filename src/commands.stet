// What a technician may ask. README.md describes each command.
import ./pace { Setting }
import ./policy { Policy }

pub type Command =
  | status(robot: Text)
  | connect(robot: Text)
  | wait(robot: Text, limit: Duration)
  | book(farm: Text, start: Duration, length: Duration)
  | unbook(farm: Text)
  | visits(farm: Text)
  | set(farm: Text, setting: Setting?)

// Returns none if the line isn't a command, or has a number that's malformed or out of range.
pub fn parse(line: Str, policy: Policy) -> Command? {
  match line.words().list() {
    ["STATUS", robot] => :status(robot)
    ["CONNECT", robot] => :connect(robot)
    ["WAIT", robot, limit] => :wait(robot, try parse_time(limit, 1s, 2h))
    ["BOOK", farm, start, length] =>
      :book(farm, try parse_time(start, 0s, 24h * 30), try parse_time(length, 1s, 12h))
    ["UNBOOK", farm] => :unbook(farm)
    ["VISITS", farm] => :visits(farm)
    ["SET", farm, interval] =>
      :set(farm, try parse_time(interval, policy.shortest, pace.longest_setting(policy)))
    ["UNSET", farm] => :set(farm, none)
    else => none
  }
}

fn parse_time(word: Str, least: Duration, most: Duration) -> Duration? {
  time = Duration.from_ms(try word.parse_digits(10))
  if least <= time <= most { time } else { none }
}

expect parse("BOOK north/hill 0 1000", Policy {}) == :book("north/hill", 0s, 1s)
expect parse("BOOK north/hill 2592000000 43200000", Policy {}) == :book("north/hill", 720h, 12h)

test "a booking's times are plain digits, within their limits" {
  times = each(
    "0 999",
    "0 43200001",
    "2592000001 1000",
    "-1 1000",
    "+1 1000",
    "1.5 1000",
    "0 1s",
    "0",
    "0 1000 0",
    "9223372036854775807 1000",
    "0 99999999999999999999",
  )
  expect parse("BOOK north/hill {times}", Policy {}) is none
}

test "a wait's limit is from a second to two hours" {
  for limit in [1s, 2h] {
    expect parse("WAIT a {limit.ms()}", Policy {}) == :wait("a", limit)
  }

  expect parse("WAIT a {each("", "999", "7200001", "-1000", "1e3")}", Policy {}) is none
}

test "a setting is from the shortest silence to nine tenths of the longest" {
  for time in [1s, 54m] {
    expect parse("SET a {time.ms()}", Policy {}) == :set("a", time)
  }

  time = each("0", "999", "3240001", "-1000", "1s", "1000 1000", "9223372036854775807")
  expect parse("SET a {time}", Policy {}) is none
  expect parse("SET a 1000", Policy { longest: 1s }) is none
}
