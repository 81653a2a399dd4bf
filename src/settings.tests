// Set intervals, on the whole server. Each robot dials at its turn.
import net
import tasks
import server/scenarios { becomes_true, kill, power_loss, set_disk_fault, start, wait, write_file }
import ./callers { Robot, ask, ask_at_once, begin, expect_visits, with_session }
import ./relays { Flags, quick, restart_with, token_file, with_relay }
import ./sites { Site, expect_steady, hill, mid_test, status, tests_of, wait_until, with_farms }

with scenarios

const tick = 1010us  // A scene's network delivers this often, so no time is seen more exactly.

// Answers pings for this long, on one link. Returns when each came, and the silence that followed.
fn heartbeats(edit robot: Robot, length: Duration) -> List<(Duration, Duration)> {
  origin = Clock.now()
  var beats = List<(Duration, Duration)>()
  while robot.line.listen(origin + length - Clock.now()) {
    time = Clock.now() - origin
    robot.read_frames()
    robot.idle(20ms)
    beats.push((time, robot.quiet))
  }

  expect robot.line.state is :open
  beats
}

test "a farm's robots keep to its setting, which anyone may replace or remove" {
  names = ["hill", "hill/b", "dale"]
  with_relay(names, quick, () => {
    var robots = names.map(name => Robot(name))
    lead = each(10s, 11s, 12s)
    tasks.each(edit robots, (_, robot) => robot.idle(lead))
    expect status("hill") == "ONLINE 2880" and status("dale") == "ONLINE 2880"

    _ = tasks.all(
      () => tasks.each(edit robots, (index, robot) => {
        beats = heartbeats(edit robot, 10s)
        interval = if names[index] == "dale" { 2880ms } else { 1s }
        expect beats[0].0 < interval + 20ms and beats.size >= 9s / interval
        for at, (time, quiet) in beats {
          expect quiet == interval
          expect at == 0 or interval - tick <= time - beats[at - 1].0 < interval + 20ms
        }
      }),
      () => {
        expect ask("SET north/hill 1000") == "OK"
        expect status("hill") == "ONLINE 1000" and ask("STATUS north/hill/b") == "ONLINE 1000"
        expect status("dale") == "ONLINE 2880"
      },
    )

    expect ask("SET north/hill 2000", "theo") == "OK" and status("hill") == "ONLINE 2000"
    for _ in 0..2 {
      expect ask("UNSET north/hill", "una") == "OK" and status("hill") == "ONLINE 2880"
    }
  })
}

test "a ceiling's try waits until the setting is removed, and that doesn't double its wait" {
  with_relay(["hill", "dale"], quick, () => {
    (ours, _) = with_farms(Site { ..hill, timeout: 490ms }, 250s, origin => {
      wait(20s)
      expect status("hill") == "ONLINE 405"
      expect ask("SET north/hill 400") == "OK"
      expect_steady("hill", 400, origin + 140s)
      expect ask("UNSET north/hill") == "OK" and status("hill") == "ONLINE 405"
    })

    [only] = ours.filter(notice => 20s < notice.at < 140s) else panic("it wasn't told just once")
    expect only.silence == 400ms and not only.is_sign_in
    [_, found, first, second] = tests_of(500ms, ours) else panic("there weren't two tries")
    expect found < 17s and 140s < first < 141s and 100s < second - first < 105s
  })
}

test "a setting calls off a longer test, and the search goes on once it's removed" {
  with_relay(["hill", "dale"], quick, () => {
    (ours, _) = with_farms(hill, 22s, origin => {
      wait(mid_test)
      expect status("hill") == "ONLINE 1440"
      expect ask("SET north/hill 1000") == "OK"
      expect_steady("hill", 1000, origin + 15s)
      expect ask("UNSET north/hill") == "OK"
      wait_until(origin + 21s)
      expect status("hill") == "ONLINE 2880"
    })

    expect ours[5..].map(notice => notice.silence.ms()) == [3200, 1000, 3200, 2880]
    expect ours[6].at < mid_test + 100ms and ours[7].at > 15s
  })
}

test "the reply doesn't wait for the robot of a test that's called off" {
  with_relay(["hill"], quick, () => {
    var robot = Robot("hill")
    robot.idle(3600ms)
    expect robot.quiet == 3200ms
    var tess = begin("SET north/hill 1000")
    (reply, time) = tess.reply()
    expect reply == "OK" and time < 50ms and robot.overhear() == ["PING"]
  })
}

test "a farm that's set as it's installed climbs to its interval, and loses no robot" {
  with_relay(["hill", "dale"], quick, () => {
    expect ask("SET north/hill 430") == "OK"
    (ours, _) = with_farms(Site { ..hill, timeout: 490ms }, 120s, origin => {
      wait(350ms)
      expect status("hill") == "ONLINE 180"
      wait(1s)
      expect_steady("hill", 430, origin + 120s)
    })

    expect ours.map(notice => notice.silence.ms()) == [100, 200, 400, 478, 430]
  })
}

test "a farm whose router doesn't allow its setting adapts, with a set farm as its witness" {
  with_relay(["hill", "dale"], quick, () => {
    for farm in ["hill", "dale"] { expect ask("SET north/{farm} 1000") == "OK" }
    site = Site { ..hill, timeout: 490ms, timeout_from: Clock.now() + 10s }
    (_, theirs) = with_farms(site, 61s, _ => {
      wait(10s)
      expect status("hill") == "ONLINE 1000"
      wait(50s)
      expect status("hill") == "ONLINE 405" and status("dale") == "ONLINE 1000"
    })

    expect theirs.all(notice => notice.at < 10s)
  })
}

test "a setting doesn't disturb a session" {
  with_session((robot, tess) => {
    expect status("hill") == "ONLINE 2880"

    tess.say("x".repeat(1000))
    expect ask("SET north/hill 500", "theo") == "OK" and status("hill") == "ONLINE 500"
    robot.idle(3s)
    tess.say("x".repeat(1000))
    Net.shutdown(tess.socket)
    robot.idle(1s)
    expect robot.received == 2000 and robot.quiet == 500ms

    robot.send("done")
    robot.acknowledge(2000)
    robot.idle(20ms)
    expect tess.news() == ("done", :closed) and robot.session is none
  })
}

test "a setting has to be in range, and for a farm that's known" {
  with_relay(["hill"], quick, () => {
    var robot = Robot("hill")
    robot.idle(7s)
    var tess = begin("SET north/hill 100\nSET north/hill 2880")
    expect tess.news() == ("OK\nOK\n", :open)
    tess.say("SET north/nowhere 1000\nSET north/hill/a 1000\nUNSET north/nowhere\n")
    expect tess.news() == ("ERR unknown\n".repeat(3), :open)
    tess.say("SET north/hill{each(" 99", " 2881", " 1.5", "")}\n")
    expect tess.news() == ("ERR bad\n", :closed) and status("hill") == "ONLINE 2880"
  })
}

// ## Saving

// Runs the scene once hill and dale have shown 2880 for a second.
fn with_settled_farms(scene: fn()) {
  with_relay(["hill", "dale"], quick, () => {
    _ = with_farms(hill, 20s, _ => {
      wait(7s)
      expect status("dale") == "ONLINE 2880"
      expect_steady("hill", 2880, Clock.now() + 1s)
      scene()
    })
  })
}

// Returns what hill shows once its robot is back, which takes a cycle at most.
fn status_on_return() -> Text {
  expect becomes_true(1100ms, () => status("hill").starts_with("ONLINE "))
  status("hill")
}

fn crash(is_power_cut: Bool) {
  if is_power_cut { power_loss() } else { kill() }
}

test "a setting and its removal outlast a crash just after the reply" {
  is_power_cut = each(false, true)
  with_settled_farms(() => {
    for (command, interval) in [("SET north/hill 1000", 1000), ("UNSET north/hill", 2880)] {
      var tess = begin(command)
      expect tess.reply().0 == "OK"
      crash(is_power_cut)
      start([])
      expect status_on_return() == "ONLINE {interval}"
    }
  })
}

test "of several changes at once, the setting that the relay goes by is the one that it saved" {
  is_power_cut = each(false, true)
  with_settled_farms(() => {
    requests = [
      ("tess", "SET north/hill 1000"),
      ("theo", "SET north/hill 2000"),
      ("una", "UNSET north/hill"),
    ]
    expect simulate(only: [], () => ask_at_once(requests)) == ["OK", "OK", "OK"]

    before = status("hill")
    expect before is "ONLINE 1000" | "ONLINE 2000" | "ONLINE 2880"
    crash(is_power_cut)
    start([])
    expect status_on_return() == before
  })
}

test "a setting that new options put out of range counts as the nearest, and stays saved" {
  with_settled_farms(() => {
    expect ask("SET north/hill 2000") == "OK"
    restart_with(Flags { ..quick, shortest: 2500ms })
    expect status_on_return() == "ONLINE 2500"
    restart_with(quick)
    expect status_on_return() == "ONLINE 2000"
    restart_with(Flags { ..quick, longest: 1600ms })
    expect status_on_return() == "ONLINE 1440"
  })
}

test "a change that can't be saved is refused, and leaves the setting alone" {
  with_settled_farms(() => {
    expect ask("SET north/hill 2000") == "OK"
    set_disk_fault(each(:full, :error))
    for command in ["SET north/hill 1000", "UNSET north/hill"] {
      var tess = begin(command)
      expect tess.news() == ("ERR later\n", :closed)
      expect_steady("hill", 2000, Clock.now() + 1s)
    }

    kill()
    set_disk_fault(:ok)
    start([])
    expect status_on_return() == "ONLINE 2000"
  })
}

test "a farm that leaves the token file is unknown, and has its setting and booking when it's back" {
  with_settled_farms(() => {
    expect ask("SET north/hill 1000") == "OK"
    from = Clock.now() + 600s
    expect ask("BOOK north/hill 600000 10000") == "BOOKED 600000"

    // Hill is put back before its robot's turn comes, so that is never denied.
    write_file("tokens", token_file(["dale"]))
    start([])
    for command in ["VISITS north/hill", "UNSET north/hill", "STATUS north/hill/a"] {
      expect ask(command) == "ERR unknown"
    }

    write_file("tokens", token_file(["hill", "dale"]))
    start([])
    expect status_on_return() == "ONLINE 1000"
    expect_visits([("tess", from - Clock.now(), from + 10s - Clock.now())])
  })
}
