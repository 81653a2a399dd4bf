// How a session ends, as its technician and its robot see it.
import net
import server/scenarios
import ./callers { Caller, Robot, State, ask }
import ./relays { Flags, quick, with_relay }

with scenarios

type Visit { tess: Caller, robot: Robot }

// Lets hill settle, and connects a technician to its robot.
fn Visit.new() -> Visit {
  var robot = Robot("hill")
  robot.idle(7s)
  Visit { tess: connect(edit robot), robot }
}

fn connect(edit robot: Robot) -> Caller {
  var tess = Caller("tess")
  tess.say("CONNECT north/hill/a\n")
  robot.idle(100ms)
  expect tess.news() == ("OK\nCONNECTED\n", :open)
  tess
}

// Has the technician send this many bytes, and close their sending side.
fn Visit.upload(edit self, size: Int) {
  @tess.say("x".repeat(size))
  Net.shutdown(@tess.socket)
}

// Expects the technician to read this, and the session to close cleanly at once.
fn Visit.expect_close_after(edit self, reply: Str) {
  @robot.idle(20ms)
  expect @tess.news() == (reply, :closed) and @robot.session is none
}

// Expects the session to stay open for all but the last second of this time, and then to be reset.
fn Visit.expect_reset_in(edit self, time: Duration) {
  @robot.idle(time - 1s)
  expect @tess.news().1 == :open and @robot.session is not none
  @robot.idle(1100ms)
  expect @tess.news().1 == :reset and @robot.session is none
  _ = connect(edit @robot)  // It's free again.
}

fn with_visit(scene: fn(edit Visit)) {
  with_relay(["hill"], quick, () => {
    var visit = Visit()
    scene(edit visit)
  })
}

test "an upload over a link that has died is reset" {
  with_visit(visit => {
    visit.upload(1000)
    _ = visit.tess.listen(4s)
    expect visit.tess.news() == ("", :reset)
  })
}

test "a session stays open until the robot has acknowledged the upload" {
  with_visit(visit => {
    visit.upload(1000)
    visit.robot.idle(1s)
    expect visit.robot.session is not none
    expect ask("CONNECT north/hill/a") == "BUSY"

    visit.robot.send("ok")
    visit.robot.acknowledge(1000)
    visit.expect_close_after("ok")
  })
}

test "a technician who has sent nothing gets a clean close at once" {
  with_visit(visit => {
    visit.upload(0)
    visit.expect_close_after("")
  })
}

test "an upload is reset a minute after the robot last acknowledged any, or made room for more" {
  with_visit(visit => {
    visit.upload(each(1000, 70_000))
    visit.robot.idle(1s)
    visit.robot.acknowledge(600)
    visit.expect_reset_in(1m)
  })
}

test "a slow robot has a minute for each acknowledgment" {
  with_visit(visit => {
    visit.upload(1000)
    for (pause, size) in [(1s, 600), (40s, 200), (40s, 200)] {
      visit.robot.idle(pause)
      expect visit.tess.news() == ("", :open)
      visit.robot.acknowledge(size)
    }

    visit.expect_close_after("")
  })
}

test "a robot that ends the session itself closes it cleanly, whatever it has acknowledged" {
  with_visit(visit => {
    visit.upload(1000)
    visit.robot.idle(100ms)
    visit.robot.send("no")
    visit.robot.end_session()
    visit.expect_close_after("no")
  })
}

test "a link that's lost just after the last acknowledgment doesn't spoil the upload" {
  with_visit(visit => {
    size = each(1000, 65_536)
    visit.upload(size)
    visit.robot.idle(100ms)
    visit.robot.acknowledge(size)
    Net.shutdown(visit.robot.line.socket)
    expect visit.tess.news() == ("", :closed)
  })
}

test "an upload that's still waiting when the relay stops is reset" {
  with_visit(visit => {
    visit.upload(each(1000, 70_000))
    visit.robot.idle(100ms)
    scenarios.send_sigterm()
    expect visit.tess.news() == ("", :reset)
  })
}

test "a farm isn't tested while an upload waits" {
  with_relay(["hill"], quick, () => {
    var robot = Robot("hill")
    robot.idle(1s)
    var visit = Visit { tess: connect(edit robot), robot }
    visit.upload(1000)
    visit.robot.idle(10s)
    expect visit.robot.quiet == 360ms

    visit.robot.acknowledge(1000)
    visit.robot.idle(10s)
    expect visit.robot.quiet == 2880ms
  })
}

test "an upload goes on after its technician has gone altogether, however much the robot says" {
  with_visit(visit => {
    size = each(1000, 70_000)
    visit.tess.say("x".repeat(size))
    Net.close(visit.tess.socket)
    for _ in 0..4 {
      visit.robot.idle(1s)
      visit.robot.send("working")
      visit.robot.acknowledge(size / 5)
    }

    visit.robot.idle(1s)
    expect visit.robot.received == size and visit.robot.session is not none
    visit.robot.acknowledge(size / 5)
    visit.robot.idle(20ms)
    expect visit.robot.session is none
  })
}

// Has the robot say more than the technician's connection has room for.
fn Visit.flood(edit self) {
  for _ in 0..6 {
    @robot.idle(100ms)
    @robot.send("x".repeat(16_384))
  }
}

test "a technician who is slow to read gets all of the reply, but one who misses any is reset" {
  with_visit(visit => {
    visit.upload(1000)
    visit.flood()
    visit.robot.acknowledge(1000)
    if each(true, false) {
      visit.robot.idle(50s)
      expect visit.tess.news() == ("x".repeat(6 * 16_384), :closed)
    } else {
      visit.robot.idle(70s)
      expect visit.tess.news().1 == :reset
    }
  })
}

test "bytes that were still to be sent when the link was lost are missed, even if no others are" {
  with_visit(visit => {
    visit.upload(70_000)
    visit.robot.idle(100ms)
    for _ in 0..4 { visit.robot.send("x".repeat(16_384)) }
    visit.robot.idle(100ms)

    // The relay learns that there's room, and is then held up by the technician until it's too
    // late.
    visit.robot.send("x".repeat(16_384))
    visit.robot.acknowledge(65_536)
    visit.robot.idle(100ms)
    Net.shutdown(visit.robot.line.socket)
    visit.robot.idle(100ms)
    expect visit.robot.received == 65_536 and visit.tess.news().1 == :reset
  })
}

test "over TLS, a session that goes quiet halfway through a download is reset" {
  with_relay(["hill"], Flags { ..quick, has_tls: true }, () => {
    var visit = Visit()
    visit.robot.send("half")
    expect visit.tess.news() == ("half", :open)
    visit.expect_reset_in(10m)
  })
}

test "over TLS, so is one that goes quiet halfway through an upload" {
  with_relay(["hill"], Flags { ..quick, has_tls: true }, () => {
    var visit = Visit()
    visit.tess.say("x".repeat(each(1000, 70_000)))
    visit.expect_reset_in(10m)
  })
}

// ## Any upload

type Quarters = Int where 0 <= it <= 4

// What a robot may do while a technician waits. It acknowledges a share of what it owes.
type Deed = acknowledge(Quarters) | talk | end_session | hang_up

// No number of these pauses comes within three seconds of a minute.
const pause_length = 7s

type Pauses = Int where 0 <= it <= 9
data Step { pauses: Pauses, deed: Deed }
type Steps = List<Step> where it.size <= 6
type Upload = Int where 0 <= it <= 150_000

// Has the robot take these steps, up to one that should end the session. Returns what the
// technician should then have read, and the state that their connection should be in.
fn Visit.play(edit self, size: Int, steps: [Step]) -> (Text, State) {
  var acknowledged = 0, stalled = 0s, said = ""
  for step in steps {
    if acknowledged == size { break }
    @robot.idle(step.pauses * pause_length + 50ms)
    stalled += step.pauses * pause_length
    if stalled > 1m { return (said, :reset) }

    expect @robot.session is not none
    match step.deed {
      :acknowledge(quarters) => {
        share = (@robot.received - acknowledged) * quarters / 4
        @robot.acknowledge(share)
        acknowledged += share
        if share > 0 { stalled = 0s }
      }
      :talk => {
        @robot.send("{acknowledged} ")
        said.add("{acknowledged} ")
        _ = @tess.listen(20ms)  // A reset would discard what they hadn't read.
      }
      :end_session => {
        @robot.end_session()
        return (said, :closed)
      }
      :hang_up => {
        Net.shutdown(@robot.line.socket)
        @robot.session = none
        return (said, :reset)
      }
    }
  }

  (said, if acknowledged == size { :closed } else { :open })
}

test "whatever the robot does, an upload closes cleanly just if it's acknowledged or refused" (
  size: Upload,
  steps: Steps,
) {
  with_visit(visit => {
    visit.upload(size)
    (said, state) = visit.play(size, steps)
    visit.robot.idle(50ms)
    expect visit.tess.news() == (said, state)
    expect (visit.robot.session is not none) == (state is :open)
  })
}

// ## Any download

// Has the robot send this many frames and close. All but the last four have been acknowledged,
// or all of them if the technician's connection has room.
fn Visit.download(edit self, frames: Int) -> Text {
  var said = ""
  for frame in 0..frames {
    piece = "{frame}".repeat(16_384)
    @robot.send(piece)
    said.add(piece)
    @robot.idle(20ms)
  }

  @robot.end_session()
  @robot.idle(20ms)
  said
}

type Frames = Int where 0 <= it <= 9
type Seconds = Int where 0 <= it <= 5  // README.md allows for resetting a much slower reader.
type Typing = nothing | key | paste
data Stint { pause: Seconds, typing: Typing }
type Stints = List<Stint> where it.size <= 9

// Each stint ends with her reading up to a frame's worth. A paste is more than a connection holds.
test "whatever a technician sends after the robot has closed, they get it all and it goes nowhere" (
  frames: Frames,
  stints: Stints,
  has_tls: Bool,
) {
  with_relay(["hill"], Flags { ..quick, has_tls }, () => {
    var visit = Visit()
    said = visit.download(frames)
    _theo = connect(edit visit.robot)  // The robot is free at once.
    edit tess = visit.tess
    for Stint { pause, typing } in stints {
      if tess.input.size == said.size { break }
      visit.robot.idle(pause * 1s + 20ms)
      if typing is not :nothing {
        expect Net.write(tess.socket, "k".repeat(if typing is :key { 1 } else { 300_000 })) is :sent
      }

      expect Net.read(tess.socket, edit tess.input, 16_384) is :ok(_)
    }

    expect tess.news() == (said, :closed)
    visit.robot.idle(20ms)
    expect visit.robot.received == 0
  })
}

test "a shutdown doesn't wait for one who has yet to close" {
  with_visit(visit => {
    said = visit.download(1)
    since = scenarios.checkpoint()
    scenarios.send_sigterm()
    expect since.exit_codes() == [0] and scenarios.checkpoint().at - since.at < 3000
    expect visit.tess.news() == (said, :closed)
  })
}

test "one who stops reading, or never closes, is let go after a minute, however much they send" {
  with_visit(visit => {
    _ = visit.download(each(0, 2, 9))
    if each(true, false) { _ = visit.tess.news() }
    since = Clock.now()
    while Net.write(visit.tess.socket, "k") is :sent {
      expect Clock.now() - since < 70s
      visit.robot.idle(1s)
    }

    expect Clock.now() - since > 59s
  })
}
