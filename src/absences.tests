// When the whole server says that a robot will be back, if its link dies in or after a session.
import net
import server/scenarios { wait }
import ./callers { Caller, Robot, ask, number, with_session }
import ./relays { Flags, quick }
import ./sites { wait_until }

with scenarios

// A scene's network takes a few milliseconds.
const slop = 5ms

// Hill settles at 18 seconds, within 31.
const slow = Flags { ..quick, shortest: 10s, longest: 20s }

fn Robot.turn_after(self, time: Moment) -> Moment {
  var turn = @turn else panic("it wasn't welcomed")
  while turn <= time { turn += 1s }
  turn
}

// Returns when the robot takes its link for dead, as README.md tells it to.
fn Robot.gives_up(self) -> Moment { @heard + @quiet + 300ms }

// Returns the time that a reply of this kind gives.
fn time_in(command: Str, kind: Str) -> Moment {
  asked = Clock.now()
  reply = ask(command, "theo")
  expect reply.starts_with(kind)
  asked + number(reply.trim_prefix(kind)) * 1ms
}

fn expected_back() -> Moment { time_in("STATUS north/hill/a", "AWAY redialing ") }

test "a robot that's lost after an idle session is expected by the CLOSE that it heard" {
  with_session(slow, after: 31s, (robot, tess) => {
    expect robot.quiet == 18s
    began = robot.heard
    robot.idle(12s)
    Net.shutdown(tess.socket)
    robot.idle(500ms)
    expect robot.session is none

    dials = robot.turn_after(began + 30.3s)
    wait_until(began + 18.3s + slop)
    while Clock.now() < dials - 50ms {
      expect dials - slop <= expected_back() <= dials + slop
      wait(200ms)
    }
  })
}

// ## Any session

type Deed = tess_sends | tess_closes | robot_sends | robot_acknowledges | robot_closes
type Tenths = Int where 0 <= it <= 110
data Step { pause: Tenths, deed: Deed }
type Steps = List<Step> where it.size <= 5

// Takes these steps, up to one that ends the session.
fn play(edit robot: Robot, tess: Caller, steps: [Step]) {
  var acknowledged = 0
  for Step { pause, deed } in steps {
    robot.idle(pause * 100ms)
    if robot.session is none { return }
    match deed {
      :tess_sends => tess.say("x")
      :tess_closes => Net.shutdown(tess.socket)
      :robot_sends => robot.send("y")
      :robot_acknowledges => {
        robot.acknowledge(robot.received - acknowledged)
        acknowledged = robot.received
      }
      :robot_closes => robot.end_session()
    }

    robot.idle(30ms)
  }
}

// Waits for the relay's next ping, which the robot neither hears nor answers.
fn Robot.lose_ping(edit self) {
  while not @line.input.contains("PING") { expect @line.listen(20s) }
}

// A setting of 10 seconds makes the silence that was lost a long one, which BOOKED allows for.
test "whatever a session carried, AWAY and BOOKED give the turn at which the robot will dial" (
  steps: Steps,
  types_too_late: Bool,
) {
  with_session(slow, after: 31s, (robot, tess) => {
    expect robot.quiet == 18s
    play(edit robot, tess, steps)
    robot.lose_ping()
    if types_too_late { tess.say("x") }
    wait(300ms + slop)
    expect ask("SET north/hill 10000", "theo") == "OK"

    for (command, kind) in [
      ("STATUS north/hill/a", "AWAY redialing "),
      ("BOOK north/hill 0 60000", "BOOKED "),
    ] {
      (earliest, latest) = (robot.gives_up() - slop, robot.gives_up() + slop)
      if Clock.now() + slop >= robot.turn_after(earliest) { return }
      expect robot.turn_after(earliest) - slop
        <= time_in(command, kind)
        <= robot.turn_after(latest) + slop
    }
  })
}

test "a robot whose answer is stuck behind a download has heard what it was sent meanwhile" {
  with_session(slow, after: 31s, (robot, _) => {
    expect robot.quiet == 18s
    robot.lose_ping()
    for _ in 0..15 {
      robot.send("y")
      expect robot.overhear().has("ACK")
      robot.heard = Clock.now()
      wait(200ms)
    }

    wait(200ms)
    dials = robot.turn_after(robot.gives_up())
    expect dials - slop <= expected_back() <= dials + slop
  })
}
