// Runs the real main on a simulated network, disk and clock, for the tests of the whole server.
import server/scenarios
import ./main

// The relay's options. One that's left out has the relay's own default.
pub data Flags {
  shortest: Duration? = none,
  longest: Duration? = none,
  grace: Duration? = none,
  cycle: Duration? = none,
  has_tls: Bool = false,  // A scene's TLS passes bytes as they are, and reads neither file.
}

// Farms learn within seconds, and settle at 2880 ms.
pub const quick = Flags { shortest: 100ms, longest: 3200ms, grace: 300ms, cycle: 1s }

// The relay's defaults, except that farms settle at 18 seconds.
pub const unhurried = Flags { longest: 20s }

pub fn Flags.words(self) -> List<Text> {
  var words: List<Text> = ["--listen=127.0.0.1:8090", "--tokens=tokens"]
  if @shortest is some(time) { words.push("--shortest={time}") }
  if @longest is some(time) { words.push("--longest={time}") }
  if @grace is some(time) { words.push("--grace={time}") }
  if @cycle is some(time) { words.push("--cycle={time}") }
  if @has_tls { words += ["--certificate=pem", "--key=pem"] }
  words
}

pub fn token_of(caller: Str) -> Text { "token-of-{caller}-0123456789" }

// In these tests "hill" is short for north/hill/a, and "hill/b" for north/hill/b.
pub fn full_name(robot: Str) -> Text {
  match robot.count("/") {
    0 => "north/{robot}/a"
    1 => "north/{robot}"
    else => robot
  }
}

pub const moor = "south/moor/a"
pub const four_robots: [Str] = ["hill", "hill/b", "vale", moor]

// Returns a token file for these robots, and for the technicians tess, theo and una.
pub fn token_file(robots: [Str]) -> Text {
  var file = ""
  for name in ["tess", "theo", "una"] { file.add("{name} 2 {token_of(name)}\n") }
  for name in robots { file.add("{full_name(name)} 1 {token_of(name)}\n") }
  file
}

pub fn with_tokens(file: Str, flags: Flags = Flags {}, autostart: Bool = true, scene: fn()) {
  scenarios.run(main.main, autostart, flags.words(), [("tokens", file), ("pem", "")], scene)
}

pub fn with_relay(robots: [Str], flags: Flags, scene: fn()) {
  with_tokens(token_file(robots), flags, scene)
}

pub fn restart_with(flags: Flags) { scenarios.start(flags.words()) }
