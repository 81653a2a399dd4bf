// A session's bytes, on the whole server. endings.tests has how a session ends.
import net
import random
import tasks
import server/scenarios { close, write_bytes, write_bytes_until }
import ./callers { Caller, Robot, ask, connect, with_session }
import ./dialogs { beat, hear, open_session, send, sign_in, sign_in_on }
import ./relays { Flags, four_robots, unhurried, with_relay }

with scenarios

// How long hill takes to learn an interval of 7200, from the default shortest silence.
const learning_time = 16s

// Sends this, and returns the relay's reply.
fn Robot.exchange(edit self, text: Str) -> Text {
  @line.say(text)
  @line.news().0
}

test "bytes pass both ways, however they're split and whatever they look like" {
  with_session(unhurried, after: learning_time, (robot, tess) => {
    id = robot.id()
    tess.say("PING 1\n")
    expect robot.line.news() == ("DATA {id} 7\nPING 1\n", :open)

    expect robot.exchange("DATA {id} 5\nPO") == ""
    expect robot.exchange("NG\n") == "ACK {id} 5\n"
    robot.line.say("DATA {id} 3\nbyeCLOSE {id}\n")
    expect tess.news() == ("PONG\nbye", :closed)
  })
}

test "nothing reaches a technician from another robot, or from an earlier session" {
  with_session(unhurried, after: learning_time, (robot, tess) => {
    first = robot.id()
    _ = sign_in("vale")
    _ = send("vale", "DATA {first} 4\nevilCLOSE {first}\n")
    expect tess.news() == ("", :open)

    Net.close(tess.socket)
    expect robot.line.news() == ("CLOSE {first}\n", :open)
    var theo = connect(edit robot, "theo")
    robot.line.say("DATA {first} 3\noldCLOSE {first}\nDATA {robot.id()} 3\nnew")
    expect theo.news() == ("new", :open)
  })
}

test "a robot is sent one window at a time, and all that a technician sent before leaving" {
  with_session(unhurried, after: learning_time, (robot, tess) => {
    id = robot.id()
    tess.say("x".repeat(70_000))
    Net.close(tess.socket)
    expect robot.line.news().0.count("x") == 65_536
    rest = robot.exchange("ACK {id} 65536\n")
    expect rest.count("x") == 70_000 - 65_536
    expect not rest.contains("CLOSE")
    expect robot.exchange("ACK {id} {70_000 - 65_536}\n") == "CLOSE {id}\n"
  })
}

// Answers pings for this long, and returns whether the session has been closed by then.
fn Robot.is_free_after(edit self, time: Duration) -> Bool {
  @idle(time)
  @session is none
}

test "a robot that never makes room is freed soon after its technician leaves" {
  with_session(unhurried, after: learning_time, (robot, tess) => {
    tess.say("x".repeat(70_000))
    Net.close(tess.socket)
    expect robot.is_free_after(90s)
  })
}

test "over TLS alone, a session ends after ten minutes in which neither end does anything" {
  (has_tls, size) = (each(false, true), each(1, 70_000))
  with_session(Flags { has_tls }, after: learning_time, (robot, tess) => {
    expect not robot.is_free_after(9m)
    tess.say("x".repeat(size))
    expect not robot.is_free_after(9m)
    robot.send("x")
    expect not robot.is_free_after(9m)
    expect robot.is_free_after(2m) == has_tls
  })
}

test "a technician who stops reading doesn't hold up the robot's heartbeats" {
  with_session(unhurried, after: learning_time, (robot, _) => {
    id = robot.id()
    var room = 65_536
    while room > 0 {
      room -= 16_384
      room += 16_384 * robot.exchange("DATA {id} 16384\n" + "x".repeat(16_384)).count("ACK")
    }

    expect robot.line.reply().0.starts_with("PING ") and robot.exchange("PONG\n") == ""
    expect ask("STATUS north/hill/a", "theo") == "ONLINE 7200"
    expect robot.exchange("DATA {id} 1\nx") == "ERR bad\n"
  })
}

test "a robot can't acknowledge more than it was sent" {
  with_session(unhurried, after: learning_time, (robot, tess) => {
    tess.say("abc")
    robot.idle(20ms)
    expect robot.received == 3 and robot.exchange("ACK {robot.id()} 4\n") == "ERR bad\n"
    _ = tess.listen(1s)
    expect tess.news() == ("", :reset)
  })
}

// ## Several sessions at once

// Plays a robot until its session is closed. It echoes the technician's bytes, in pieces of any
// size, and sends each piece to the other session too. Returns all that it was sent.
fn echo(robot: Str, id: Str, other_id: Str, seed: u32) -> List<u8> {
  var rng = random.new(seed), input = List<u8>(), output = List<u8>(), received = List<u8>()
  loop {
    piece = output.first_items(1 + rng.below(40_000))
    reply = write_bytes(robot, piece, if piece.size < output.size { 1ms } else { 1s })
    expect not reply.is_closed()
    output.remove_range(0, piece.size)
    input.extend(reply.bytes())

    while input.find('\n') is some(end) {
      var frame_size = end + 1
      match input[..end].utf8_lossy().words().list() {
        ["PING", _] => output.extend("PONG\n")
        ["QUIET", _] => {}
        ["ACK", named, _] => expect named == id
        ["CLOSE", named] if named == id => return received
        ["DATA", named, size] if named == id => {
          frame_size += size.to_int() else panic("that's no size")
          bytes = input.slice(end + 1, frame_size) else break
          received.extend(bytes)
          output.extend("ACK {id} {size}\n")
          for to in [other_id, id] { output.extend(concat(["DATA {to} {size}\n", bytes])) }
        }
        else => panic("the robot got a frame that isn't its own")
      }

      input.remove_range(0, frame_size)
    }
  }
}

// Sends random bytes in bursts of these sizes, expects each back, and returns them all.
fn chat(technician: Str, sizes: [Burst], seed: u32) -> List<u8> {
  var rng = random.new(seed), sent = List<u8>()
  for size in sizes {
    burst = List.filled_by(size, _ => u8(rng.below(256)))
    reply = write_bytes_until(technician, burst, 10s, so_far => so_far.bytes().size >= size)
    expect reply.bytes() == burst
    sent.extend(burst)
  }

  close(technician)
  sent
}

type Burst = Int where 1 <= it <= 30_000
type Bursts = List<Burst> where it.size <= 5

test "two sessions at once each carry just their own bytes" (
  first: Bursts,
  second: Bursts,
  seed: u32,
  is_same_farm: Bool,
) {
  with_relay(four_robots, unhurried, () => {
    other = if is_same_farm { "hill/b" } else { "vale" }
    _ = tasks.map(["hill", other], robot => (sign_in(robot), beat(robot)))
    _ = tasks.map(["tess", "theo"], sign_in)
    (ours, theirs) =
      tasks.all(() => open_session("tess", "hill"), () => open_session("theo", other))

    ((tess_sent, we_got), (theo_sent, they_got)) = tasks.all(
      () => tasks.all(() => chat("tess", first, seed), () => echo("hill", ours, theirs, seed)),
      () => tasks.all(() => chat("theo", second, ~seed), () => echo(other, theirs, ours, ~seed)),
    )
    expect we_got == tess_sent and they_got == theo_sent
  })
}

test "while a session's bytes wait in the relay, nobody else is told anything of them" {
  with_session(unhurried, after: learning_time, (robot, tess) => {
    filler = each("x", "secret")
    tess.say(filler)

    // Tess reads nothing from here on, and her connection has room for five frames.
    for count in 1..=each(1, 6) {
      reply = robot.exchange("DATA {robot.id()} 16380\n" + filler.repeat(16380 / filler.size))
      expect reply.contains("ACK") == (count <= 5)
    }

    expect ask("CONNECT north/hill/a", "theo") == "BUSY"
    expect ask("STATUS north/hill/a", "theo") == "ONLINE 7200"
    expect send("stranger", "HELLO token-of-tess-0123456780\n") == "ERR denied\n"
    expect sign_in("hill/b").words().count() == 6

    // Nor is whoever takes the robot's place.
    expect sign_in_on("again", "hill").words().count() == 6
    expect hear("again", 1s) == ""
  })
}
