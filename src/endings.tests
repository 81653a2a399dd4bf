// How a session ends, as its technician and its robot see it.
import net
import server/scenarios
import ./callers { Caller, Robot, with_quick_relay }

with scenarios

// A scene's TLS passes bytes as they are, and reads neither file.
const tls: List<Text> = ["--certificate=pem", "--key=pem"]

type Visit { tess: Caller, robot: Robot }

// Lets hill settle, and connects a technician to its robot.
fn Visit.new() -> Visit {
  var robot = Robot("hill")
  robot.idle(7s)
  Visit { tess: connect(edit robot), robot }
}

fn connect(edit robot: Robot) -> Caller {
  var tess = Caller("tess")
  tess.say("CONNECT north/hill/a\n")
  robot.idle(100ms)
  expect tess.news() == ("OK\nCONNECTED\n", :open)
  tess
}

// Has the technician send this many bytes, and close their sending side.
fn Visit.upload(edit self, size: Int) {
  @tess.say("x".repeat(size))
  Net.shutdown(@tess.socket)
}

// Expects the session to stay open for all but the last second of this time, and then to be reset.
fn Visit.expect_reset_in(edit self, time: Duration) {
  @robot.idle(time - 1s)
  expect @tess.news().1 == :open and @robot.session is not none
  @robot.idle(1100ms)
  expect @tess.news().1 == :reset and @robot.session is none
  _ = connect(edit @robot)  // It's free again.
}

test "an upload that the robot never makes room for is reset" {
  with_quick_relay(["hill"], [], () => {
    var visit = Visit()
    visit.upload(70_000)
    visit.robot.idle(1s)
    visit.robot.acknowledge(600)
    visit.expect_reset_in(1m)
  })
}

test "over TLS, a session that goes quiet halfway through a download is reset" {
  with_quick_relay(["hill"], tls, () => {
    var visit = Visit()
    visit.robot.send("half")
    expect visit.tess.news() == ("half", :open)
    visit.expect_reset_in(10m)
  })
}

test "over TLS, so is one that goes quiet halfway through an upload" {
  with_quick_relay(["hill"], tls, () => {
    var visit = Visit()
    visit.tess.say("x".repeat(each(1000, 70_000)))
    visit.expect_reset_in(10m)
  })
}
