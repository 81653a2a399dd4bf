// How a session ends, as its technician and its robot see it.
import net
import server/scenarios
import ./callers { Caller, Robot, State, ask, connect, with_session }
import ./relays { Flags, quick }

with scenarios

// Has the technician send this many bytes, and close their sending side.
fn Caller.upload(self, size: Int) {
  @say("x".repeat(size))
  Net.shutdown(@socket)
}

// Expects the technician to read this, and the session to close cleanly at once.
fn expect_close_after(edit robot: Robot, edit tess: Caller, reply: Str) {
  robot.idle(20ms)
  expect tess.news() == (reply, :closed) and robot.session is none
}

// Expects the session to stay open for all but the last second of this time, and then to be reset.
fn expect_reset_in(edit robot: Robot, edit tess: Caller, time: Duration) {
  robot.idle(time - 1s)
  expect tess.news().1 == :open and robot.session is not none
  robot.idle(1100ms)
  expect tess.news().1 == :reset and robot.session is none
  _ = connect(edit robot)  // It's free again.
}

test "an upload over a link that has died is reset" {
  with_session((_, tess) => {
    tess.upload(1000)
    _ = tess.listen(4s)
    expect tess.news() == ("", :reset)
  })
}

test "a session stays open until the robot has acknowledged the upload" {
  with_session((robot, tess) => {
    tess.upload(1000)
    robot.idle(1s)
    expect robot.session is not none
    expect ask("CONNECT north/hill/a") == "BUSY"

    robot.send("ok")
    robot.acknowledge(1000)
    expect_close_after(edit robot, edit tess, "ok")
  })
}

test "a technician who has sent nothing gets a clean close at once" {
  with_session((robot, tess) => {
    tess.upload(0)
    expect_close_after(edit robot, edit tess, "")
  })
}

test "an upload is reset a minute after the robot last acknowledged any, or made room for more" {
  with_session((robot, tess) => {
    tess.upload(each(1000, 70_000))
    robot.idle(1s)
    robot.acknowledge(600)
    expect_reset_in(edit robot, edit tess, 1m)
  })
}

test "a slow robot has a minute for each acknowledgment" {
  with_session((robot, tess) => {
    tess.upload(1000)
    for (pause, size) in [(1s, 600), (40s, 200), (40s, 200)] {
      robot.idle(pause)
      expect tess.news() == ("", :open)
      robot.acknowledge(size)
    }

    expect_close_after(edit robot, edit tess, "")
  })
}

test "a robot that ends the session itself closes it cleanly, whatever it has acknowledged" {
  with_session((robot, tess) => {
    tess.upload(1000)
    robot.idle(100ms)
    robot.send("no")
    robot.end_session()
    expect_close_after(edit robot, edit tess, "no")
  })
}

test "a link that's lost just after the last acknowledgment doesn't spoil the upload" {
  with_session((robot, tess) => {
    size = each(1000, 65_536)
    tess.upload(size)
    robot.idle(100ms)
    robot.acknowledge(size)
    Net.shutdown(robot.line.socket)
    expect tess.news() == ("", :closed)
  })
}

test "an upload that's still waiting when the relay stops is reset" {
  with_session((robot, tess) => {
    tess.upload(each(1000, 70_000))
    robot.idle(100ms)
    scenarios.send_sigterm()
    expect tess.news() == ("", :reset)
  })
}

test "a farm isn't tested while an upload waits" {
  with_session(after: 1s, (robot, tess) => {
    tess.upload(1000)
    robot.idle(10s)
    expect robot.quiet == 360ms

    robot.acknowledge(1000)
    robot.idle(10s)
    expect robot.quiet == 2880ms
  })
}

test "an upload goes on after its technician has gone altogether, however much the robot says" {
  with_session((robot, tess) => {
    size = each(1000, 70_000)
    tess.say("x".repeat(size))
    Net.close(tess.socket)
    for _ in 0..4 {
      robot.idle(1s)
      robot.send("working")
      robot.acknowledge(size / 5)
    }

    robot.idle(1s)
    expect robot.received == size and robot.session is not none
    robot.acknowledge(size / 5)
    robot.idle(20ms)
    expect robot.session is none
  })
}

// Has the robot say more than the technician's connection has room for.
fn Robot.flood(edit self) {
  for _ in 0..6 {
    @idle(100ms)
    @send("x".repeat(16_384))
  }
}

test "a technician who is slow to read gets all of the reply, but one who misses any is reset" {
  with_session((robot, tess) => {
    tess.upload(1000)
    robot.flood()
    robot.acknowledge(1000)
    if each(true, false) {
      robot.idle(50s)
      expect tess.news() == ("x".repeat(6 * 16_384), :closed)
    } else {
      robot.idle(70s)
      expect tess.news().1 == :reset
    }
  })
}

test "bytes that were still to be sent when the link was lost are missed, even if no others are" {
  with_session((robot, tess) => {
    tess.upload(70_000)
    robot.idle(100ms)
    for _ in 0..4 { robot.send("x".repeat(16_384)) }
    robot.idle(100ms)

    // The relay learns that there's room, and is then held up by the technician until it's too
    // late.
    robot.send("x".repeat(16_384))
    robot.acknowledge(65_536)
    robot.idle(100ms)
    Net.shutdown(robot.line.socket)
    robot.idle(100ms)
    expect robot.received == 65_536 and tess.news().1 == :reset
  })
}

test "over TLS, a session that goes quiet halfway through a download is reset" {
  with_session(Flags { ..quick, has_tls: true }, (robot, tess) => {
    robot.send("half")
    expect tess.news() == ("half", :open)
    expect_reset_in(edit robot, edit tess, 10m)
  })
}

test "over TLS, so is one that goes quiet halfway through an upload" {
  with_session(Flags { ..quick, has_tls: true }, (robot, tess) => {
    tess.say("x".repeat(each(1000, 70_000)))
    expect_reset_in(edit robot, edit tess, 10m)
  })
}

// ## Any upload

type Quarters = Int where 0 <= it <= 4

// What a robot may do while a technician waits. It acknowledges a share of what it owes.
type Deed = acknowledge(Quarters) | talk | end_session | hang_up

// No number of these pauses comes within three seconds of a minute.
const pause_length = 7s

type Pauses = Int where 0 <= it <= 9
data Step { pauses: Pauses, deed: Deed }
type Steps = List<Step> where it.size <= 6
type Upload = Int where 0 <= it <= 150_000

// Has the robot take these steps, up to one that should end the session. Returns what the
// technician should then have read, and the state that their connection should be in.
fn play(edit robot: Robot, edit tess: Caller, size: Int, steps: [Step]) -> (Text, State) {
  var acknowledged = 0, stalled = 0s, said = ""
  for step in steps {
    if acknowledged == size { break }
    robot.idle(step.pauses * pause_length + 50ms)
    stalled += step.pauses * pause_length
    if stalled > 1m { return (said, :reset) }

    expect robot.session is not none
    match step.deed {
      :acknowledge(quarters) => {
        share = (robot.received - acknowledged) * quarters / 4
        robot.acknowledge(share)
        acknowledged += share
        if share > 0 { stalled = 0s }
      }
      :talk => {
        robot.send("{acknowledged} ")
        said.add("{acknowledged} ")
        _ = tess.listen(20ms)  // A reset would discard what they hadn't read.
      }
      :end_session => {
        robot.end_session()
        return (said, :closed)
      }
      :hang_up => {
        Net.shutdown(robot.line.socket)
        robot.session = none
        return (said, :reset)
      }
    }
  }

  (said, if acknowledged == size { :closed } else { :open })
}

test "whatever the robot does, an upload closes cleanly just if it's acknowledged or refused" (
  size: Upload,
  steps: Steps,
) {
  with_session((robot, tess) => {
    tess.upload(size)
    (said, state) = play(edit robot, edit tess, size, steps)
    robot.idle(50ms)
    expect tess.news() == (said, state)
    expect (robot.session is not none) == (state is :open)
  })
}

// ## Any download

// Has the robot send this many frames and close. All but the last four have been acknowledged,
// or all of them if the technician's connection has room.
fn Robot.download(edit self, frames: Int) -> Text {
  var said = ""
  for frame in 0..frames {
    piece = "{frame}".repeat(16_384)
    @send(piece)
    said.add(piece)
    @idle(20ms)
  }

  @end_session()
  @idle(20ms)
  said
}

type Frames = Int where 0 <= it <= 9
type Seconds = Int where 0 <= it <= 5  // README.md allows for resetting a much slower reader.
type Typing = nothing | key | paste
data Stint { pause: Seconds, typing: Typing }
type Stints = List<Stint> where it.size <= 9

// Each stint ends with her reading up to a frame's worth. A paste is more than a connection holds.
test "whatever a technician sends after the robot has closed, they get it all and it goes nowhere" (
  frames: Frames,
  stints: Stints,
  has_tls: Bool,
) {
  with_session(Flags { ..quick, has_tls }, (robot, tess) => {
    said = robot.download(frames)
    _theo = connect(edit robot)  // The robot is free at once.
    for Stint { pause, typing } in stints {
      if tess.input.size == said.size { break }
      robot.idle(pause * 1s + 20ms)
      if typing is not :nothing {
        expect Net.write(tess.socket, "k".repeat(if typing is :key { 1 } else { 300_000 })) is :sent
      }

      expect Net.read(tess.socket, edit tess.input, 16_384) is :ok(_)
    }

    expect tess.news() == (said, :closed)
    robot.idle(20ms)
    expect robot.received == 0
  })
}

test "a shutdown doesn't wait for one who has yet to close" {
  with_session((robot, tess) => {
    said = robot.download(1)
    since = scenarios.checkpoint()
    scenarios.send_sigterm()
    expect since.exit_codes() == [0] and scenarios.checkpoint().at - since.at < 3000
    expect tess.news() == (said, :closed)
  })
}

test "one who stops reading, or never closes, is let go after a minute, however much they send" {
  with_session((robot, tess) => {
    _ = robot.download(each(0, 2, 9))
    if each(true, false) { _ = tess.news() }
    since = Clock.now()
    while Net.write(tess.socket, "k") is :sent {
      expect Clock.now() - since < 70s
      robot.idle(1s)
    }

    expect Clock.now() - since > 59s
  })
}
