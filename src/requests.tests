// What STATUS and CONNECT tell a technician, on the whole server. lines.tests has WAIT.
import tasks
import server/scenarios { checkpoint, close, move_clock, wait, write_bytes }
import ./dialogs { beat, bring_online, hear, open_session, send, sign_in, sign_in_on }
import ./relays { four_robots, moor, quick, unhurried, with_relay }

with scenarios

fn ask_status(robot: Str) -> Text { send("tess", "STATUS {robot}\n") }

// Returns why the robot is away, and how far into a cycle it should be back, to the nearest second.
fn expected_return(command: Str) -> (Text, Int) {
  reply = write_bytes("tess", "{command}\n", 30s).bytes().utf8_lossy()
  ["AWAY", reason, back_in] = reply.words().list() else panic("it isn't away")
  (reason, (checkpoint().at + (back_in.to_int() else panic("no time")) + 500) % 120_000 / 1000)
}

test "a technician is told where a robot is, and when it should be back" {
  with_relay(four_robots, unhurried, () => {
    _ = sign_in("tess")
    expect expected_return("STATUS north/vale/a") == ("unseen", 90)
    _ = sign_in("vale")
    expect ask_status("north/vale/a").starts_with("AWAY arriving ")
    _ = beat("vale")
    expect ask_status("north/vale/a") == "ONLINE 900\n"

    close("vale")
    wait(1s)
    expect expected_return("STATUS north/vale/a") == ("redialing", 90)
    wait(2m)
    expect expected_return("STATUS north/vale/a") == ("overdue", 90)
  })
}

test "a technician is told of an outage until the neighbors are back" {
  with_relay(four_robots, unhurried, () => {
    for robot in ["hill", "vale", moor] { _ = sign_in(robot) }
    wait(30s)
    _ = sign_in("tess")
    expect expected_return("STATUS north/vale/a") == ("outage", 90)
    expect expected_return("STATUS south/moor/a") == ("redialing", 60)

    _ = sign_in_on("again", "hill")
    expect expected_return("STATUS north/vale/a") == ("redialing", 90)
  })
}

test "a technician can ask again after an unknown robot, but not after a bad command" {
  with_relay(four_robots, unhurried, () => {
    _ = sign_in("tess")
    for name in ["north/hill/c", "west/hill/a", "theo"] {
      expect ask_status(name) == "ERR unknown\n"
    }

    expect write_bytes("tess", "PONG\n", 1s).is_closed()
  })
}

test "a command may have 256 bytes, and a longer one ends the connection with no reply" {
  with_relay(four_robots, quick, () => {
    _ = sign_in("tess")
    expect send("tess", "STATUS ".pad_end(256, 'x') + "\n") == "ERR unknown\n"
    reply = write_bytes("tess", "STATUS ".pad_end(257, 'x') + "\n", 1s)
    expect reply.bytes().is_empty() and reply.is_closed()
  })
}

// ## Sessions

test "a session opens once the robot answers, and either end can close it" {
  with_relay(four_robots, unhurried, () => {
    bring_online("hill")
    _ = tasks.map(["tess", "theo"], sign_in)
    first = open_session("tess", "hill")
    expect send("theo", "CONNECT north/hill/a\n") == "BUSY\n"
    close("tess")
    expect hear("hill", 1s) == "CLOSE {first}\n"

    second = open_session("theo", "hill")
    _ = send("hill", "CLOSE {second}\n")
    expect hear("theo", 1s) == "(closed)"
  })
}

test "a technician who finds the tunnel dead is told when the robot should be back" {
  with_relay(four_robots, unhurried, () => {
    bring_online("vale")
    _ = sign_in("tess")
    expect expected_return("CONNECT north/vale/a") == ("redialing", 90)
    expect expected_return("CONNECT north/hill/b") == ("unseen", 30)
  })
}

test "a robot that keeps talking but never answers doesn't keep a technician waiting" {
  with_relay(four_robots, unhurried, () => {
    bring_online("hill")
    _ = tasks.map(["tess", "theo"], sign_in)
    expect send("tess", "CONNECT north/hill/a\n") == ""
    for _ in 0..6 {
      wait(10s)
      _ = send("hill", "CLOSE 0\n")
    }

    expect hear("tess", 100ms) == "AWAY arriving 0\n"

    // It's free for whoever asks next, and they get it if it answers after all.
    expect send("theo", "CONNECT north/hill/a\n") == ""
    expect send("hill", "PONG\n").contains("OPEN ")
    expect hear("theo", 100ms) == "CONNECTED\n"
  })
}

// What a robot may send, other than an answer. The last begins a frame that never ends.
table Noise | text: Str {
  close     | "CLOSE 0\n"
  ack       | "ACK 0 1\n"
  data      | "DATA 0 1\nx"
  long_data | "DATA 0 16384\n"
}

type Pause = Int where 1 <= it <= 25
data Remark { after_seconds: Pause, noise: Noise }
type Remarks = List<Remark> where it.size <= 8

test "whatever a robot sends in place of an answer, a technician is told within two graces" (
  remarks: Remarks,
) {
  with_relay(four_robots, unhurried, () => {
    bring_online("hill")
    _ = sign_in("tess")
    (reply, _) = tasks.all(
      () => write_bytes("tess", "CONNECT north/hill/a\n", 41s).bytes(),
      () => for remark in remarks {
        wait(remark.after_seconds * 1s)
        if write_bytes("hill", remark.noise.text, 1ms).is_closed() { break }
      },
    )
    expect reply.starts_with("AWAY ")
  })
}

test "a robot that's lost in a session ends it, and is free for the next" {
  with_relay(four_robots, unhurried, () => {
    bring_online("hill")
    _ = tasks.map(["tess", "theo"], sign_in)
    _ = open_session("tess", "hill")
    expect hear("tess", 1m) == "(closed)"

    close("hill")
    _ = sign_in("hill")
    _ = open_session("theo", "hill")
  })
}

test "no robot on the farm is tested during a session" {
  with_relay(four_robots, unhurried, () => {
    _ = sign_in("tess")
    bring_online("hill")
    expect sign_in("hill/b").ends_with("QUIET 7200\n")
    _ = open_session("tess", "hill/b")

    // The test of 16 seconds that hill-a had begun is cut short.
    expect hear("hill", 7s).starts_with("PING ")
    expect send("hill", "PONG\n") == "QUIET 7200\n"
    expect beat("hill/b") == ""

    close("tess")
    expect beat("hill") == "QUIET 16000\n"
  })
}

test "setting the machine's clock neither lengthens a silence that's cut short nor delays a ping" {
  with_relay(four_robots, unhurried, () => {
    bring_online("hill")
    _ = tasks.map(["tess", "theo"], sign_in)
    move_clock(each(1h, -1h))

    // This ends a test of 16 seconds that has only just begun.
    _ = open_session("tess", "hill")
    expect send("theo", "STATUS north/hill/a\n") == "ONLINE 7200\n"
    expect hear("hill", 8s).starts_with("PING ")
  })
}

test "of two technicians who want a robot at once, one gets it" {
  with_relay(four_robots, unhurried, () => {
    bring_online("hill")
    _ = tasks.map(["tess", "theo"], sign_in)
    (replies, _) = simulate(
      only: [],
      () => tasks.all(
        () => tasks.map(
          ["tess", "theo"],
          who => write_bytes(who, "CONNECT north/hill/a\n", 5s).bytes().utf8_lossy(),
        ),
        () => {
          wait(1s)
          beat("hill")
        },
      ),
    )
    expect replies.sorted() == ["BUSY\n", "CONNECTED\n"]
  })
}
