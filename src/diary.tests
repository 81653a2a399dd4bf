// Booked visits, on the whole server. Each farm has one robot, which dials at its turn.
import server/scenarios { kill, move_clock, power_loss, send_sigterm, set_disk_fault, start, wait }
import ./callers { Robot, ask, ask_at_once, begin, expect_visits, number }
import ./relays { quick, with_relay }
import ./sites { Site, expect_steady, hill, mid_test, status, tests_of, wait_until, with_farms }

with scenarios

test "a new farm keeps to its first interval in a visit, and learns afterward" {
  with_relay(["hill", "dale"], quick, () => {
    end = Clock.now() + 10s
    expect ask("BOOK north/hill 0 10000") == "BOOKED 0"
    (ours, theirs) = with_farms(hill, 21s, _ => {
      wait(200ms)
      expect_steady("hill", 90, end)
      wait(10s)
      expect status("hill") == "ONLINE 2880"
    })

    expect ours.all(notice => notice.at > 9900ms or notice.silence <= 100ms)
    expect theirs.map(notice => notice.silence.ms()) == [100, 200, 400, 800, 1600, 3200, 2880]
    expect theirs.all(notice => notice.at < 7s)
  })
}

test "a farm tests what it has time for before a visit, and the rest once nobody has it booked" {
  (is_removed, is_shared) = each((false, false), (true, false), (true, true))
  with_relay(["hill", "dale"], quick, () => {
    if is_shared {
      expect ask("BOOK north/hill 7000 5000", "theo") == "BOOKED 7000"
    }

    expect ask("BOOK north/hill 7000 5000") == "BOOKED 7000"
    free = if is_removed and not is_shared { 8s } else { 11900ms }
    (ours, _) = with_farms(hill, 19s, origin => {
      wait(6900ms)
      expect_steady("hill", 1440, origin + 8s)
      if is_removed { expect ask("UNBOOK north/hill") == "OK" }
      if free > 8s { expect_steady("hill", 1440, origin + free) }
      wait_until(origin + free + 6s)
      expect status("hill") == "ONLINE 2880"
    })

    expect ours.map(notice => notice.silence.ms()) == [100, 200, 400, 800, 1600, 1440, 3200, 2880]
    expect tests_of(3200ms, ours)[0] > free
  })
}

test "a booking calls off a test that's in its way, which shows the silence that it had" {
  with_relay(["hill", "dale"], quick, () => {
    _ = with_farms(hill, 26s, origin => {
      wait(mid_test)
      var tess = begin("BOOK north/hill 0 20000")
      (reply, time) = tess.reply()
      expect reply == "BOOKED 0" and time < 50ms
      interval = number(status("hill").trim_prefix("ONLINE "))
      expect 1750 <= interval <= 1850
      expect_steady("hill", interval, origin + mid_test + 20s)
    })
  })
}

test "if that test's robot is lost, everyone who books meanwhile is told when it will be back" {
  with_relay(["hill", "dale"], quick, () => {
    var ready = 0s
    (ours, _) = with_farms(Site { ..hill, timeout: 1900ms }, 25s, origin => {
      wait(mid_test)
      var tess = begin("BOOK north/hill 0 20000")
      arrival = Clock.now()
      var theo = begin("BOOK north/hill 0 1000", "theo")
      lag = Clock.now() - arrival
      (reply, time) = tess.reply()
      promised = number(reply.trim_prefix("BOOKED ")) * 1ms
      expect 290ms < lag + time < 330ms and 1450ms <= promised <= 2500ms
      expect is_near(theo.reply().0.trim_prefix("BOOKED "), promised - lag)
      expect ask("BOOK north/hill 5000 1000", "una") == "BOOKED 5000"

      ready = arrival + promised - origin
      wait_until(origin + ready + 20ms)
      expect_steady("hill", 1440, origin + 24900ms)
    })

    [last] = ours.filter(notice => notice.at > mid_test) else panic("it didn't keep one link")
    expect last.is_sign_in and last.silence == 1440ms and ready - 20ms < last.at < ready + 20ms
  })
}

fn is_near(word: Str, time: Duration) -> Bool { time - 20ms <= number(word) * 1ms <= time + 20ms }

test "a test that will be over in time runs on" {
  with_relay(["hill", "dale"], quick, () => {
    (ours, _) = with_farms(hill, 8s, _ => {
      wait(mid_test)
      expect ask("BOOK north/hill 10000 5000") == "BOOKED 10000"
    })

    expect ours.map(notice => notice.silence.ms()) == [100, 200, 400, 800, 1600, 3200, 2880]
  })
}

test "a robot that keeps talking but never answers delays a booking by only twice the grace" {
  with_relay(["hill"], quick, () => {
    var robot = Robot("hill")
    robot.idle(mid_test)
    var tess = begin("BOOK north/hill 0 20000")
    ((reply, time), _) = tasks.all(
      () => tess.reply(),
      () => for _ in 0..10 {
        wait(200ms)
        robot.line.say("CLOSE 0\n")
      },
    )
    expect 600ms <= time < 650ms and number(reply.trim_prefix("BOOKED ")) > 3500
  })
}

test "a ceiling's try waits for the end of a visit, and that doesn't double its wait" {
  with_relay(["hill", "dale"], quick, () => {
    expect ask("BOOK north/hill 40000 30000") == "BOOKED 40000"
    (ours, _) = with_farms(Site { ..hill, timeout: 490ms }, 180s, origin => {
      wait(39900ms)
      expect_steady("hill", 405, origin + 69900ms)
    })

    [_, found, first, second] = tests_of(500ms, ours) else panic("there weren't two tries")
    expect found < 17s and 69900ms < first < 71s and 100s < second - first < 105s
    expect not ours.any(notice => 30s < notice.at < first)
  })
}

test "a farm whose router allows less adapts in a visit, with a booked farm as its witness" {
  is_dale_booked = each(false, true)
  with_relay(["hill", "dale"], quick, () => {
    site = Site { ..hill, timeout: 490ms, timeout_from: Clock.now() + 10s }
    (_, theirs) = with_farms(site, 101s, origin => {
      wait(10s)
      expect status("hill") == "ONLINE 2880"
      expect ask("BOOK north/hill 0 60000") == "BOOKED 0"
      if is_dale_booked { expect ask("BOOK north/dale 0 60000") == "BOOKED 0" }
      wait_until(origin + 40s)
      expect_steady("hill", 360, origin + 70s)
      wait(30s)
      expect status("hill") == "ONLINE 405" and status("dale") == "ONLINE 2880"
    })

    expect theirs.all(notice => notice.at < 10s)
  })
}

test "each technician has one booking of a farm, and they're listed by start and then name" {
  with_relay(["hill", "dale"], quick, () => {
    expect ask("BOOK north/hill 60000 10000") == "BOOKED 60000"
    expect ask("BOOK north/hill 0 30000", "theo") == "BOOKED 0"
    wait(5s)
    expect ask("UNBOOK north/hill", "una") == "OK"
    expect ask("UNBOOK north/dale") == "OK"
    expect_visits([("theo", 0s, 25s), ("tess", 55s, 65s)])
    expect ask("VISITS north/dale") == "VISITS 0"

    expect ask("BOOK north/hill 0 1000") == "BOOKED 0"
    expect_visits([("tess", 0s, 1s), ("theo", 0s, 24900ms)])
    wait(1s)
    expect_visits([("theo", 0s, 23900ms)])
    expect ask("UNBOOK north/hill", "theo") == "OK"
    expect_visits([])
  })
}

test "a technician can ask again after an unknown farm, but not after a bad number" {
  with_relay(["hill"], quick, () => {
    var tess = begin("BOOK north/nowhere 0 1000\nBOOK north/hill/a 0 1000\nUNBOOK x\nVISITS north")
    expect tess.news() == ("ERR unknown\n".repeat(4), :open)
    tess.say(each("BOOK north/hill 0 999\n", "BOOK north/hill -1 1000\n"))
    expect tess.news() == ("ERR bad\n", :closed)
    expect_visits([])
  })
}

// ## Saving

test "bookings and their removal outlast a crash just after the reply, and run on meanwhile" {
  with_relay(["hill", "dale"], quick, () => {
    expect ask("BOOK north/hill 0 30000", "una") == "BOOKED 0"
    expect ask("UNBOOK north/hill", "una") == "OK"
    expect ask("BOOK north/hill 60000 10000") == "BOOKED 60000"
    var theo = begin("BOOK north/hill 0 30000", "theo")
    expect theo.reply().0 == "BOOKED 0"
    end = Clock.now() + 30s
    if each(true, false) { kill() } else { power_loss() }
    wait(5s)
    start([])

    expect_visits([("theo", 0s, 25s), ("tess", 55s, 65s)])
    expect ask("VISITS north/dale") == "VISITS 0"
    expect ask("BOOK north/hill 1000 1000") == "BOOKED 1000"
    expect ask("VISITS north/hill").starts_with("VISITS 2\n")
    _ = with_farms(hill, 25s, _ => {
      wait(200ms)
      expect_steady("hill", 90, end - 100ms)
    })
  })
}

test "a booking keeps its time when the machine's clock is set, or has been before a restart" {
  with_relay(["hill"], quick, () => {
    expect ask("BOOK north/hill 0 30000", "theo") == "BOOKED 0"
    move_clock(each(10s, -1h))
    expect ask("BOOK north/hill 60000 10000") == "BOOKED 60000"
    expect_visits([("theo", 0s, 30s), ("tess", 60s, 70s)])
    expect ask("UNBOOK north/hill", "theo") == "OK"
    send_sigterm()
    start([])
    expect_visits([("tess", 60s, 70s)])
  })
}

test "a change that can't be saved is refused, and leaves the bookings and the test alone" {
  with_relay(["hill", "dale"], quick, () => {
    expect ask("BOOK north/hill 60000 10000") == "BOOKED 60000"
    end = Clock.now() + 70s
    (ours, _) = with_farms(hill, 8s, _ => {
      wait(mid_test)
      set_disk_fault(each(:full, :error))
      var tess = begin(each("BOOK north/hill 0 20000", "UNBOOK north/hill"))
      expect tess.news() == ("ERR later\n", :closed)
      expect_visits([("tess", end - Clock.now() - 10s, end - Clock.now())])
    })

    expect ours.map(notice => notice.silence.ms()) == [100, 200, 400, 800, 1600, 3200, 2880]
    set_disk_fault(:ok)
    wait(30s)
    expect ask("BOOK north/dale 0 1000") == "BOOKED 0"
    kill()
    start([])
    expect_visits([("tess", end - Clock.now() - 10s, end - Clock.now())])
  })
}

test "a slow disk delays the reply, but not the visit" {
  with_relay(["hill"], quick, () => {
    set_disk_fault(:slow(each(2s, 2m)))
    var tess = begin("BOOK north/hill 600000 10000")
    (reply, time) = tess.reply()
    expect reply == "BOOKED 600000" and time >= 2s
    expect_visits([("tess", 600s - time + 10ms, 610s - time + 10ms)])
  })
}

// Returns hill's bookings, each with its length in seconds.
fn lengths() -> List<(Text, Int)> {
  ask("VISITS north/hill").lines()[1..].map(line => {
    [who, from, until] = line.words().list() else panic("that's no visit")
    ("{who}", (number(until) - number(from)) / 1000)
  })
}

test "of several changes at once, the one that the relay goes by is the one that it saved" {
  with_relay(["hill"], quick, () => {
    requests = [
      ("tess", "BOOK north/hill 60000 1000"),
      ("tess", "UNBOOK north/hill"),
      ("tess", "BOOK north/hill 60000 2000"),
      ("theo", "BOOK north/hill 30000 3000"),
    ]
    replies = simulate(only: [], () => ask_at_once(requests))
    expect replies == ["BOOKED 60000", "OK", "BOOKED 60000", "BOOKED 30000"]

    before = lengths()
    expect before.first() == ("theo", 3)
    power_loss()
    start([])
    expect lengths() == before
  })
}
