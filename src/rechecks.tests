// Rechecks and their witnesses, on the whole server. Each robot dials at its turn.
import tasks
import server/scenarios { checkpoint, send_sigterm, start, wait }
import ./callers { Robot, begin }
import ./relays { Flags, four_robots, with_relay }
import ./sites { Site, hill, play, status, watch }

with scenarios

// Farms settle at 14.4 seconds within the first minute, and are then put through ten more.
const brisk = Flags { longest: 16s, grace: 1s, cycle: 2s }
const settling = 1m
const length = 11m

// The line that hill and vale share. What's sent to a robot in a drop waits for its end.
shared port North = Line { add_drop, delay }

type Line { drops: List<(Moment, Moment)> = [] }

fn Line.add_drop(edit self, from: Moment, until: Moment) { @drops.push((from, until)) }

// Returns how long what's sent at this time has to wait.
fn Line.delay(self, now: Moment) -> Duration {
  (_, until) = @drops.first_where(((from, until)) => from <= now < until) else return 0s
  until - now
}

fn deliver_after_drop(edit robot: Robot) {
  wait(North.delay(Clock.now()))
  robot.read_frames()
}

// Once hill has settled, the line drops at each ping that ends a silence of two seconds or more.
fn play_unlucky_hill() {
  settled = Clock.now() + settling
  _ = play(hill, length, robot => {
    is_line_up = North.delay(Clock.now()) == 0s
    deliver_after_drop(edit robot)
    if is_line_up and Clock.now() > settled and robot.quiet >= 2s {
      next_ping = Clock.now() + robot.quiet
      North.add_drop(next_ping - 50ms, next_ping + 1050ms)
    }
  })
}

test "drops that fall on one farm's pings are blamed on the region" with North = Line {} {
  with_relay(four_robots, brisk, () => {
    since = checkpoint()
    _ = tasks.all(
      play_unlucky_hill,
      () => {
        wait(4s)
        play(Site { farm: "vale" }, length - 4s, deliver_after_drop)
      },
      () => {
        wait(settling)
        tasks.map(["hill", "vale"], farm => watch(farm, 14_400, length - settling))
      },
    )
    expect since.was_logged("lost north/hill/a in a test of 2s: regional_outage")
    expect not since.was_logged("idle_timeout")
  })
}

test "a farm adapts while its only neighbor is in a session, and the session is unharmed" {
  with_relay(four_robots, brisk, () => {
    end = Clock.now() + length
    pause = each(300ms, 20s)
    (_, theirs, _) = tasks.all(
      () => play(Site { ..hill, timeout: 5s, timeout_from: Clock.now() + settling }, length),
      () => play(Site { farm: "vale", echoes: true }, length),
      () => {
        wait(55s)
        var theo = begin("CONNECT north/vale/a", "theo")
        expect theo.news() == ("CONNECTED\n", :open)
        while Clock.now() < end - 1s {
          line = "line {Clock.now()}\n"
          theo.say(line)
          expect theo.news() == (line, :open) and status("vale") == "ONLINE 14400"

          // Soon after this, hill loses its link to a try of its ceiling.
          if end - 1m < Clock.now() < end - 30s {
            expect status("hill").strip_prefix("ONLINE ")?.to_int() is some(ms)
              and 4000 <= ms <= 4500
          }

          wait(pause)
        }
      },
    )
    expect theirs.count(notice => notice.is_sign_in) == 1
  })
}

test "a neighbor that's still out of reach after a restart counts as vanished"
    with North = Line {} {
  with_relay(four_robots, brisk, () => {
    var vale = Robot("vale")
    vale.idle(1.5s)
    expect status("vale") == "ONLINE 900"
    send_sigterm()
    start([])

    since = checkpoint()
    play_unlucky_hill()
    expect since.was_logged("lost north/hill/a in a test of 2s: regional_outage")
    expect not since.was_logged("idle_timeout")
  })
}
