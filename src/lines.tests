// Technicians who wait for a robot, on the whole server.
import net
import tasks
import server/scenarios { checkpoint, send_sigterm, start, wait }
import ./callers { Caller, Robot, ask, begin, expect_connected, number, with_session }
import ./relays { Flags, quick, with_relay }
import ./sites { Site, play }

with scenarios

const patiently = "WAIT north/hill/a 60000"

// How long hill takes to learn an interval of 360.
const learning_time = 750ms

fn expect_waiting(edit technician: Caller) { expect technician.news() == ("", :open) }

test "a robot that's free is connected as soon as it answers, with what was sent meanwhile" {
  with_relay(["hill"], quick, () => {
    var robot = Robot("hill")
    robot.idle(2s)
    var tess = begin("{patiently}\nabc")
    expect_connected(edit robot, edit tess)
    expect robot.received == 4
  })
}

test "the line gets the robot in order of arrival, and nobody slips in" {
  with_session(after: learning_time, (robot, tess) => {
    var theo = begin(patiently, "theo"), una = begin(patiently, "una")
    robot.idle(5s)
    expect_waiting(edit theo)

    // It has just answered, so no heartbeat comes in what follows.
    _ = robot.line.listen(1s)
    robot.read_frames()
    _ = tasks.all(
      () => {
        wait(40ms)
        Net.shutdown(tess.socket)
        expect robot.overhear() == ["CLOSE", "PING"]
        expect_waiting(edit theo)
        robot.line.say("PONG\n")
        expect_connected(edit robot, edit theo)
      },
      () => {
        var rival = Caller("tess")
        expect rival.reply().0 == "OK"
        for _ in 0..50 {
          rival.say("CONNECT north/hill/a\n")
          expect rival.reply().0 == "BUSY"
        }
      },
    )

    expect_waiting(edit una)
    robot.end_session()
    expect_connected(edit robot, edit una)
  })
}

test "whoever closes leaves the line, and nothing that they sent reaches the robot" {
  with_session(after: learning_time, (robot, tess) => {
    var theo = begin(patiently, "theo"), una = begin(patiently, "una")
    theo.say("CONNECT north/hill/a\n" + "x".repeat(each(0, 70_000)))
    robot.idle(100ms)

    // He goes while tess is at work, or while his ping is out, or just as it's answered.
    when = each(0, 1, 2)
    if when > 0 {
      Net.shutdown(tess.socket)
      expect robot.overhear() == ["CLOSE", "PING"]
    }

    is_half = each(true, false)
    _ = tasks.all(
      () => if is_half { Net.shutdown(theo.socket) } else { Net.close(theo.socket) },
      () => if when == 2 { robot.line.say("PONG\n") },
    )
    wait(10ms)
    if when == 0 { Net.shutdown(tess.socket) }
    if when == 1 { robot.line.say("PONG\n") }

    _ = robot.line.listen(20ms)
    expect not robot.line.input.contains("DATA")
    expect_connected(edit robot, edit una)
    expect robot.received == 0
    if is_half { expect theo.news().0 == "" and theo.state is not :open }
  })
}

test "at their limit a technician is told that the robot is busy, and may ask again" {
  with_session(after: learning_time, (robot, _) => {
    var theo = begin(patiently, "theo")
    limit = each(1s, 11m)
    var una = begin("WAIT north/hill/a {limit.ms()}", "una")
    head = each("", "STATUS ")  // Her next command may have begun already.
    una.say(head)
    robot.idle(limit - 50ms)
    expect_waiting(edit una)
    robot.idle(50ms)
    expect una.news() == ("BUSY\n", :open)

    robot.idle(5s)
    una.say("STATUS north/hill/a\n".trim_prefix(head))
    expect una.reply().0.starts_with("ONLINE ")
    expect theo.news().0 == if limit > 1m { "BUSY\n" } else { "" }
  })
}

// Lets hill learn an interval of 360, and switches its robot off.
fn switch_off() {
  var robot = Robot("hill")
  robot.idle(learning_time)
  Net.close(robot.line.socket)
}

test "a line outlasts the idle limit and a link that dies, and no long test begins meanwhile" {
  with_relay(["hill"], Flags { ..quick, has_tls: each(false, true) }, () => {
    switch_off()
    var tess = begin("WAIT north/hill/a 900000"), theo = begin("WAIT north/hill/a 900000", "theo")
    tess.say("abc")
    wait(11m)
    expect ask("CONNECT north/hill/a", "una").starts_with("AWAY overdue ")

    var dead = Robot("hill")
    expect dead.line.news().0.contains("QUIET 360\nPING ")
    wait(1s)
    expect_waiting(edit tess)

    var robot = Robot("hill")
    _ = robot.line.listen(1s)
    expect robot.line.input.contains("QUIET 200\n")  // The two losses have begun a recheck.
    expect_connected(edit robot, edit tess)
    robot.idle(5s)
    expect robot.received == 3
    expect_waiting(edit tess)
    expect_waiting(edit theo)

    // Once the line is gone, so is what held the tests back.
    Net.close(theo.socket)
    robot.end_session()
    robot.idle(2s)
    expect robot.quiet >= 800ms
  })
}

test "at their limit a technician is told where a robot that's away is, as STATUS would" {
  with_relay(["hill"], quick, () => {
    switch_off()
    var theo = begin(patiently, "theo")
    if each(true, false) { Net.close(theo.socket) }
    var tess = begin("WAIT north/hill/a 2000")
    ((reply, time), expected) = tasks.all(
      () => tess.reply(),
      () => {
        due = Clock.now() + 2s
        var una = Caller("una")
        expect una.reply().0 == "OK"
        wait(due - Clock.now())
        una.say("STATUS north/hill/a\n")
        una.reply().0
      },
    )
    expect 1990ms < time < 2020ms and reply.starts_with("AWAY overdue ")
    (ours, theirs) = (reply.trim_prefix("AWAY overdue "), expected.trim_prefix("AWAY overdue "))
    expect (number(ours) - number(theirs)).abs() < 10
  })
}

test "a robot that keeps talking but never answers is arriving for the first, and busy for the rest" {
  with_relay(["hill"], quick, () => {
    var robot = Robot("hill")
    robot.idle(learning_time)
    var tess = begin("WAIT north/hill/a 2000"), theo = begin("WAIT north/hill/a 1000", "theo")
    var una = begin(patiently, "una")
    for _ in 0..15 {
      robot.line.say("CLOSE 0\n")
      wait(200ms)
    }

    expect (tess.news().0, theo.news().0) == ("AWAY arriving 0\n", "BUSY\n")
    expect_connected(edit robot, edit una)
  })
}

test "a technician can wait for a new farm's robot, but not for one that's unknown" {
  with_relay(["hill"], quick, () => {
    var tess = begin("WAIT north/hill/b 1000\nWAIT north/hill 1000\n{patiently}")
    expect tess.news() == ("ERR unknown\nERR unknown\n", :open)
    expect ask("WAIT north/hill/a 7200001") == "ERR bad"

    var robot = Robot("hill")
    robot.idle(100ms)
    expect_connected(edit robot, edit tess)
    expect robot.quiet == 90ms
  })
}

test "a restart ends every wait, and doesn't wait for them" {
  with_relay(["hill"], quick, () => {
    switch_off()
    var tess = begin(patiently), theo = begin(patiently, "theo")
    wait(1s)
    since = checkpoint()
    send_sigterm()
    expect since.exit_codes() == [0] and checkpoint().at - since.at < 1000
    expect tess.news().0 == "" and tess.state is not :open
    expect theo.news().0 == "" and theo.state is not :open

    start([])
    var robot = Robot("hill"), una = begin("CONNECT north/hill/a", "una")
    expect_connected(edit robot, edit una)
  })
}

// ## Many at once

type Tenths = Int where 0 <= it <= 30
type Manner = connects | waits | gives_up

// A technician who asks at some time, is patient for a while, and works for a while if connected.
data Errand { at: Tenths, manner: Manner, patience: Tenths, work: Tenths }
type Errands = List<Errand> where 2 <= it.size <= 6

// When a technician asked, when they were answered or hung up, and when they were done.
data Outcome { asked: Moment, answered: Moment, reply: Text, done: Moment }

fn run_errand(errand: Errand, at: Moment) -> Outcome {
  var caller = Caller("tess")
  expect caller.reply().0 == "OK"
  wait(at - Clock.now())
  (asked, limit) = (Clock.now(), 1s + errand.patience * 300ms)
  caller.say(match errand.manner {
    :connects => "CONNECT north/hill/a\n"
    :waits => "WAIT north/hill/a {limit.ms()}\n"
    :gives_up => "{patiently}\n"
  })

  expect caller.listen(limit + 20ms) or errand.manner is :gives_up
  (answered, reply) = (Clock.now(), caller.input.utf8_lossy().trim())
  if reply == "CONNECTED" {
    _ = caller.listen(errand.work * 50ms)
  } else if errand.manner is not :connects {
    expect answered >= asked + limit
  }

  done = Clock.now()
  Net.close(caller.socket)
  Outcome { asked, answered, reply, done }
}

test "however technicians come and go, none gets the robot while an earlier one is in line" (
  errands: Errands,
  timeout: Tenths,
  hangs_up: Bool,
) {
  with_relay(["hill"], quick, () => {
    site = Site { farm: "hill", timeout: 300ms + timeout * 100ms, hangs_up }
    origin = Clock.now()
    (outcomes, _) = tasks.all(
      () => tasks.map_index(errands.size, index => {
        run_errand(errands[index], origin + 8s + errands[index].at * 100ms + index * 10ms)
      }),
      () => play(site, 24s),
    )
    for winner in outcomes.filter(outcome => outcome.reply == "CONNECTED") {
      for other in outcomes.filter(outcome => outcome.asked < winner.asked) {
        expect other.done < winner.answered + 5ms
      }
    }
  })
}
