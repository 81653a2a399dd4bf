// When the whole server says that a robot will be back, if its link dies in or after a session.
import net
import server/scenarios { start, wait }
import ./callers { Caller, Robot, ask, begin, number, with_quick_relay }
import ./sites { wait_until }

with scenarios

// A scene's network takes a few milliseconds.
const slop = 5ms

// Lets hill settle at 18 seconds, and connects a technician to its robot.
fn with_session(scene: fn(edit Robot, edit Caller)) {
  with_quick_relay(["hill"], [], () => {
    start([
      "--listen=127.0.0.1:8090", "--tokens=tokens", "--shortest=10s", "--longest=20s",
      "--grace=300ms", "--cycle=1s",
    ])
    var robot = Robot("hill")
    robot.idle(31s)
    var tess = begin("CONNECT north/hill/a")
    robot.idle(20ms)
    expect tess.news() == ("CONNECTED\n", :open) and robot.quiet == 18s
    scene(edit robot, edit tess)
  })
}

fn Robot.turn_after(self, time: Moment) -> Moment {
  var turn = @turn else panic("it wasn't welcomed")
  while turn <= time { turn += 1s }
  turn
}

// Returns when the robot takes its link for dead, as README.md tells it to.
fn Robot.gives_up(self) -> Moment { @heard + @quiet + 300ms }

// Returns the time that a reply of this kind gives.
fn time_in(command: Str, kind: Str) -> Moment {
  asked = Clock.now()
  reply = ask(command, "theo")
  expect reply.starts_with(kind)
  asked + number(reply.trim_prefix(kind)) * 1ms
}

fn expected_back() -> Moment { time_in("STATUS north/hill/a", "AWAY redialing ") }

test "a robot that's lost after an idle session is expected by the CLOSE that it heard" {
  with_session((robot, tess) => {
    began = robot.heard
    robot.idle(12s)
    Net.shutdown(tess.socket)
    robot.idle(500ms)
    expect robot.session is none

    dials = robot.turn_after(began + 30.3s)
    wait_until(began + 18.3s + slop)
    while Clock.now() < dials - 50ms {
      expect dials - slop <= expected_back() <= dials + slop
      wait(200ms)
    }
  })
}
