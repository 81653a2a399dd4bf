// Plays robots and technicians on a scene's own sockets. Unlike the named connections of
// dialogs.tests, these can close just their sending side, and can tell a reset from a clean close.
import net
import tasks
import ./relays { Flags, four_robots, quick, token_of, with_relay }

pub type State = open | closed | reset

pub type Caller { pub socket: net.Conn, pub input: List<u8> = [], pub state: State = :open }

pub fn Caller.new(name: Str) -> Caller {
  :ok(socket) = Net.connect("127.0.0.1", 8090) else panic("the relay isn't listening")
  caller = Caller { socket }
  caller.say("HELLO {token_of(name)}\n")
  caller
}

pub fn Caller.say(self, text: Str) { _ = Net.write(@socket, text) }

// Waits up to this long for more input, and returns whether any came.
pub fn Caller.listen(edit self, time: Duration) -> Bool {
  if @state is not :open or time <= 0s { return false }
  match tasks.limit_waits(time, () => Net.read(@socket, edit @input, 1 << 20)) {
    :ok(_) => return true
    :closed => @state = :closed
    :malformed => @state = :reset
    :timed_out | :canceled => {}
  }

  false
}

// Returns all that has arrived since the last call, and what has become of the connection.
pub fn Caller.news(edit self) -> (Text, State) {
  while @listen(20ms) {}  // A scene's network takes a few milliseconds.
  (replace(edit @input, []).utf8_lossy(), @state)
}

// Returns what a technician who has just signed in is told at once.
pub fn ask(command: Str, technician: Str = "tess") -> Text {
  var caller = Caller(technician)
  caller.say("{command}\n")
  caller.news().0.trim_prefix("OK\n").trim()
}

// Signs a technician in, and sends a command whose reply is left for later.
pub fn begin(command: Str, technician: Str = "tess") -> Caller {
  var caller = Caller(technician)
  expect caller.news() == ("OK\n", :open)
  caller.say("{command}\n")
  caller
}

// Waits for a reply, and returns it with how long that took.
pub fn Caller.reply(edit self) -> (Text, Duration) {
  since = Clock.now()
  _ = @listen(3h)
  (replace(edit @input, []).utf8_lossy().trim(), Clock.now() - since)
}

// Has each technician send their command at the same time, and returns the replies.
pub fn ask_at_once(requests: [(Str, Str)]) -> List<Text> {
  tasks.map(requests, ((technician, command)) => {
    var caller = Caller(technician)
    expect caller.reply().0 == "OK"
    caller.say("{command}\n")
    caller.reply().0
  })
}

// Expects these bookings of hill, each with its start and end, to be listed in this order.
pub fn expect_visits(visits: [(Str, Duration, Duration)]) {
  reply = ask("VISITS north/hill")
  lines = reply.lines()
  expect lines[0] == "VISITS {visits.size}" and lines.size == visits.size + 1
  for index, (name, begins, end) in visits {
    [who, from, until] = lines[index + 1].words().list() else panic("that's no visit")
    expect who == name and begins - 200ms <= number(from) * 1ms <= begins
    expect end - 200ms <= number(until) * 1ms <= end
  }
}

pub type Robot {
  pub line: Caller,
  pub session: Text? = none,           // The one that it takes to be open.
  pub received: Int = 0,               // How many bytes it has had in that one.
  pub quiet: Duration = 0s,            // The silence that it was last told to expect.
  pub heard: Moment = Moment.epoch(),  // When anything last reached it.
  pub turn: Moment? = none,            // A time at which its turn to dial comes.
  pub cycle: Duration = 0s,            // How often it comes.
  pub grace: Duration = 0s,
  pub echoes: Bool = false,  // It acknowledges a session's bytes, and sends them back.
}

pub fn Robot.new(farm: Str) -> Robot { Robot { line: Caller(farm) } }

// Answers pings for this long, or until the link ends.
pub fn Robot.idle(edit self, time: Duration) {
  end = Clock.now() + time
  while @line.listen(end - Clock.now()) { @read_frames() }
}

pub fn Robot.read_frames(edit self) {
  @heard = Clock.now()
  while @line.input.find('\n') is some(end) {
    var size = end + 1
    match @line.input[..end].utf8_lossy().words().list() {
      ["WELCOME", grace, cycle, wait] => {
        (@grace, @cycle) = (number(grace) * 1ms, number(cycle) * 1ms)
        @turn = Clock.now() + number(wait) * 1ms
      }
      ["PING", _] => @line.say("PONG\n")
      ["QUIET", silence] => @quiet = number(silence) * 1ms
      ["OPEN", id] => (@session, @received) = (id, 0)
      ["CLOSE", _] => @session = none
      ["DATA", _, length] => {
        size += number(length)
        if size > @line.input.size { return }
        @received += number(length)
        if @echoes {
          @acknowledge(number(length))
          @send(@line.input[end + 1..size].utf8_lossy())
        }
      }
      else => {}
    }

    @line.input.remove_range(0, size)
  }
}

pub fn number(word: Str) -> Int { word.to_int() else panic("that's no number") }

pub fn Robot.id(self) -> Text { @session else panic("the robot has no session") }

pub fn Robot.send(self, text: Str) { @line.say("DATA {@id()} {text.size}\n{text}") }

pub fn Robot.acknowledge(self, size: Int) { @line.say("ACK {@id()} {size}\n") }

pub fn Robot.end_session(edit self) {
  @line.say("CLOSE {@id()}\n")
  @session = none
}

// Returns the first word of each frame that has arrived, and answers none of them.
pub fn Robot.overhear(edit self) -> List<Text> {
  @line.news().0.lines().map(line => "{line.cut(' ').0}")
}

// Connects a technician to hill's robot.
pub fn connect(edit robot: Robot, technician: Str = "tess") -> Caller {
  var caller = begin("CONNECT north/hill/a", technician)
  expect_connected(edit robot, edit caller)
  caller
}

// Has the robot answer, and expects that to open the session that the technician has asked for.
pub fn expect_connected(edit robot: Robot, edit technician: Caller) {
  robot.read_frames()
  robot.idle(50ms)
  expect technician.news() == ("CONNECTED\n", :open) and robot.session is not none
}

// Starts a relay, lets hill learn for a while, and connects tess to its robot. By default, that's
// long enough for it to settle.
pub fn with_session(
  flags: Flags = quick,
  after: Duration = 7s,
  scene: fn(edit Robot, edit Caller),
) {
  with_relay(four_robots, flags, () => {
    var robot = Robot("hill")
    robot.idle(after)
    var tess = connect(edit robot)
    scene(edit robot, edit tess)
  })
}
