// Rechecks and their witnesses, on the whole server.
import tasks
import server/scenarios { checkpoint, close, send_sigterm, start, wait, write_bytes }
import ./dialogs { beat, hear, send, sign_in }
import ./relays { Flags, four_robots, with_relay }

with scenarios

fn status(robot: Str) -> Text { send("tess", "STATUS {robot}\n") }

// The north's line. Times are a checkpoint's, in milliseconds.
shared port North = Line { add_drop, delay }

type Line { drops: List<(Int, Int)> = [] }

fn Line.add_drop(edit self, from: Int, until: Int) { @drops.push((from, until)) }

// Returns how long what's sent at this time has to wait.
fn Line.delay(self, now: Int) -> Duration {
  (_, until) = @drops.first_where(((from, until)) => from <= now < until) else return 0s
  (until - now) * 1ms
}

// Farms settle at 14.4 seconds within the first minute, and are then put through ten more.
const settled_at = 60_000
const finished_at = 660_000

const brisk = Flags { longest: 16s, grace: 1s, cycle: 2s }

fn time_since(origin: Int) -> Int { checkpoint().at - origin }

// What goes wrong for a robot once its farm has settled.
type Trouble = no_trouble | forgets_after_5s | drops_on_each_ping

// Plays a robot that answers pings and echoes a session's lines. Returns how often it dialed.
fn play(robot: Str, trouble: Trouble, origin: Int) -> Int {
  var dials = 0
  while time_since(origin) < finished_at {
    dials += 1
    play_link(robot, trouble, origin)
    close(robot)
    wait(North.delay(time_since(origin)) + 500ms)
  }

  dials
}

fn play_link(robot: Str, trouble: Trouble, origin: Int) {
  var output = "HELLO token-of-{robot}-0123456789\n", quiet = 0
  while time_since(origin) < finished_at {
    before = time_since(origin)
    reply = write_bytes(robot, output, 20s)
    if reply.is_closed() { return }
    output = ""
    now = time_since(origin)
    if trouble is :forgets_after_5s and now > settled_at and now - before >= 5000 {
      expect hear(robot, 2s) == "(closed)"
      return
    }

    wait(North.delay(now))
    for line in reply.bytes().utf8_lossy().lines() {
      match line.words().list() {
        ["PING", _] => output.add("PONG\n")
        ["QUIET", silence] => quiet = silence.to_int() else panic("that's no time")
        ["DATA", id, size] => output.add("ACK {id} {size}\nDATA {id} {size}\n")
        ["line", _] => output.add("{line}\n")
        else => {}
      }
    }

    if trouble is :drops_on_each_ping and now > settled_at and quiet >= 2000 {
      North.add_drop(now + quiet - 50, now + quiet + 1050)
    }
  }
}

test "drops that fall on one farm's pings are blamed on the region" with North = Line {} {
  with_relay(four_robots, brisk, () => {
    since = checkpoint()
    _ = tasks.all(
      () => play("hill", :drops_on_each_ping, since.at),
      () => {
        wait(4s)
        play("vale", :no_trouble, since.at)
      },
      () => {
        _ = sign_in("tess")
        wait(1m)
        while time_since(since.at) < finished_at {
          for robot in ["north/hill/a", "north/vale/a"] {
            reply = status(robot)
            expect reply == "ONLINE 14400\n" or reply.starts_with("AWAY ")
          }
        }
      },
    )
    expect since.was_logged("lost north/hill/a in a test of 2s: regional_outage")
    expect not since.was_logged("idle_timeout")
  })
}

test "a farm adapts while its only neighbor is in a session, and the session is unharmed"
    with North = Line {} {
  with_relay(four_robots, brisk, () => {
    origin = checkpoint().at
    pause = each(300ms, 20s)
    (_, neighbor_dials, _) = tasks.all(
      () => play("hill", :forgets_after_5s, origin),
      () => play("vale", :no_trouble, origin),
      () => {
        _ = tasks.map(["tess", "theo"], sign_in)
        wait(55s)
        expect write_bytes("theo", "CONNECT north/vale/a\n", 1s).bytes() == "CONNECTED\n"
        while time_since(origin) < finished_at - 1000 {
          line = "line {time_since(origin)}\n"
          expect write_bytes("theo", line, 1s).bytes() == line.bytes
          expect status("north/vale/a") == "ONLINE 14400\n"

          // Soon after this, hill loses its link to a try of its ceiling.
          if finished_at - 60_000 < time_since(origin) < finished_at - 30_000 {
            interval = status("north/hill/a").strip_prefix("ONLINE ")?.trim().to_int()
            expect interval is some(ms) and 4000 <= ms <= 4500
          }

          wait(pause)
        }
      },
    )
    expect neighbor_dials == 1
  })
}

test "a neighbor that's still out of reach after a restart counts as vanished"
    with North = Line {} {
  with_relay(four_robots, brisk, () => {
    _ = sign_in("vale")
    _ = beat("vale")
    send_sigterm()
    start([])

    since = checkpoint()
    _ = play("hill", :drops_on_each_ping, since.at)
    expect since.was_logged("lost north/hill/a in a test of 2s: regional_outage")
    expect not since.was_logged("idle_timeout")
  })
}
