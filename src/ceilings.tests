// When the whole server tries a ceiling again. Each farm has one robot, which dials at its turn.
import tasks
import server/scenarios { send_sigterm, start, wait }
import ./relays { Flags, quick, restart_with, with_relay }
import ./sites { Notice, Site, hill, play, status, tests_of, wait_until, watch, with_farms }

with scenarios

test "a farm whose robot kept restarting soon gets its interval back" {
  with_relay(["hill", "dale"], quick, () => {
    _ = tasks.all(
      () => play(Site { farm: "hill", hangs_up: true }, 251s),
      () => play(Site { farm: "dale" }, 251s),
      () => {
        wait(9s)
        expect status("hill") == "ONLINE 2880"
        watch("dale", 2880, 62s)
        expect status("hill").trim_prefix("ONLINE ").to_int() is some(interval) and interval < 350
        watch("dale", 2880, 177s)
        expect status("hill") == "ONLINE 2880"
      },
    )
  })
}

// A wait counts from a verdict, which comes a few seconds after the test that it judges has begun.
fn expect_waits(tests: [Duration], waits: [Duration]) {
  expect tests.size == waits.size + 1
  for index, length in waits {
    expect length < tests[index + 1] - tests[index] < length + 5s
  }
}

test "a new region that two drops catch in the same test soon gets past it" {
  farms = ["hill", "dale", "vale", "moor"]
  with_relay(farms, quick, () => {
    _ = tasks.map(farms, farm => {
      (notices, _) = tasks.all(
        () => play(Site { farm, drops: 2 }, 121s),
        () => {
          wait(30s)
          expect status(farm) == "ONLINE 675"
          wait(89s)
          expect status(farm) == "ONLINE 2880"
        },
      )
      expect_waits(tests_of(800ms, notices)[1..], [80s])
    })
  })
}

// Plays a hill whose router forgets after 490 ms. It shows 405 from `settled` on.
fn play_hill(length: Duration, settled: Duration) -> List<Notice> {
  (notices, _, _) = tasks.all(
    () => play(Site { farm: "hill", timeout: 490ms }, length),
    () => play(Site { farm: "dale" }, length),
    () => {
      wait(settled)
      watch("hill", 405, length - settled)
    },
  )
  notices
}

test "a true ceiling is tried less and less often, and nothing is tested in between" {
  with_relay(["hill", "dale"], quick, () => {
    notices = play_hill(400s, 30s)
    expect_waits(tests_of(500ms, notices)[1..], [50s, 100s, 200s])
    expect notices.all(notice => notice.at < 30s or [405ms, 500ms].has(notice.silence))
  })
}

test "the wait and its start outlast a restart" {
  with_relay(["hill", "dale"], quick, () => {
    origin = Clock.now()
    before = tests_of(500ms, play_hill(235s, 30s))
    expect_waits(before[1..], [50s, 100s])
    if each(true, false) { send_sigterm() } else { scenarios.power_loss() }
    start([])

    restarted = Clock.now() - origin
    after = tests_of(500ms, play_hill(160s, 0s)).map(time => restarted + time)
    expect 55s < restarted - before[3] < 70s
    expect_waits(before[3..] + after, [200s])
  })
}

test "a farm settles if its router closes links between its interval and what it has survived" {
  with_relay(["hill", "dale"], Flags { ..quick, longest: 800ms }, () => {
    _ = with_farms(hill, 5s, origin => {
      wait_until(origin + 4s)
      for farm in ["hill", "dale"] { expect status(farm) == "ONLINE 720" }
    })

    restart_with(quick)
    (notices, _) = with_farms(Site { ..hill, timeout: 760ms, closes: true }, 150s, origin => {
      wait_until(origin + 149s)
      expect (status("hill"), status("dale")) == ("ONLINE 720", "ONLINE 2880")
    })

    dials = notices.filter(notice => notice.is_sign_in)
    expect dials.size <= 15 and dials.count(dial => dial.at >= 60s) <= 2
  })
}
