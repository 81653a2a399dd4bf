const start = Moment.epoch()

// Runs every test that the pace asks for, behind a router with this timeout.
fn search(edit pace: Pace, timeout: Duration, now: Moment = start) -> List<Duration> {
  var tested = List<Duration>()
  while pace.next_test(Policy {}, false, now) is some(silence) {
    tested.push(silence)
    if silence < timeout { pace.survive(silence) } else { pace.time_out(silence, now) }
  }

  tested
}

fn having_survived(silence: Duration) -> Pace {
  var pace = Pace {}
  pace.survive(silence)
  pace
}

test "tests double until they reach the longest silence" {
  var pace = Pace {}, tested = List<Duration>()
  pace.survive(1s)
  while pace.next_test(Policy { longest: 20s }, false, start) is some(silence) {
    tested.push(silence)
    pace.survive(silence)
  }

  expect tested == [2s, 4s, 8s, 16s, 20s]
  expect pace.interval() == 18s
}

test "a new farm has no interval, and nothing to test yet" {
  expect Pace {}.interval() == 0s
  expect Pace {}.next_test(Policy {}, false, start) is none
}

test "a silence that times out twice is a ceiling, and shorter ones are tried" {
  var pace = having_survived(16s)
  expect search(edit pace, 45s) == [32s, 64s, 64s, 48s, 48s, 40s, 44s]
  expect pace.interval() == 39.6s
}

type Timeout = Int where 2 <= it <= 3600

test "the search ends a little short of any router's timeout" (seconds: Timeout) {
  var pace = having_survived(1s)
  timeout = seconds * 1s
  expect search(edit pace, timeout).count(silence => silence >= timeout) <= 8
  expect timeout * 4 / 5 <= pace.interval() <= timeout * 9 / 10
}

test "one unlucky timeout is forgotten" {
  var pace = having_survived(16s)
  pace.time_out(32s, start)
  expect search(edit pace, 2h).first() == 32s
  expect pace.survived == 1h
}

// Expects the ceiling to be tried after just this wait, and returns when that is.
fn expect_try(pace: Pace, since: Moment, wait: Duration) -> Moment {
  expect pace.next_test(Policy {}, false, since + wait - 1ms) is none
  expect pace.next_test(Policy {}, false, since + wait) == pace.ceiling?.silence
  since + wait
}

// It has survived 44 seconds, and has a ceiling of 48.
fn settled() -> Pace {
  var pace = having_survived(16s)
  _ = search(edit pace, 45s)
  pace
}

test "a ceiling's wait doubles up to a week, and it's lifted if the router now allows more" {
  var pace = settled(), now = start
  for wait in [80m, 160m, 320m, 640m, 1280m, 2560m, 5120m, 168h, 168h] {
    now = expect_try(pace, now, wait) + 3m  // The verdict takes a while.
    expect search(edit pace, 45s, now) == [48s]
  }

  _ = search(edit pace, 2h, expect_try(pace, now, 168h))
  expect pace.survived == 1h
}

test "even a first wait is no longer than a week" {
  var pace = having_survived(7h)
  for _ in 0..2 { pace.time_out(7.5h, start) }
  expect pace.ceiling?.wait == 168h
}

test "a ceiling that's found in a recheck, or above one that was lifted, has the first wait" {
  var pace = settled()
  now = start + 80m
  _ = search(edit pace, 45s, now)
  if each(true, false) {
    expect not pace.miss_between(81m, 82m) and pace.miss_between(82m, 83m)
    _ = search(edit pace, 19s, now + 160m)
    _ = expect_try(pace, now + 160m, 100 * 20s)
  } else {
    _ = search(edit pace, 50s, now + 160m)
    _ = expect_try(pace, now + 160m, 100 * 54s)
  }
}

test "a ceiling that was saved with no wait keeps its week" {
  var pace =
    Pace(Lesson { survived: 44s, ceiling: Ceiling { silence: 48s, found: start } }, Policy {})
  now = expect_try(pace, start, 168h)
  expect search(edit pace, 45s, now) == [48s]
  _ = expect_try(pace, now, 168h)
}

test "each setback doubles the rest before the next test" {
  var pace = having_survived(16s)
  for rest in [2m, 4m, 8m] {
    pace.set_back(1m, 500, start)
    expect pace.next_test(Policy {}, false, start + rest - 1s) is none
    expect pace.next_test(Policy {}, false, start + rest) == 32s
  }
}

// ## Rechecks

fn Pace.miss_between(edit self, from: Duration, until: Duration) -> Bool {
  @miss(Window { from: start + from, until: start + until }, Policy {})
}

fn in_doubt() -> Pace {
  var pace = having_survived(1h)
  expect not pace.miss_between(0h, 1h)
  expect pace.miss_between(1h, 2h)
  pace
}

test "losses at the same time, or with a heartbeat between them, start no recheck" {
  var pace = having_survived(1h)
  expect not pace.miss_between(0m, 54m)
  expect not pace.miss_between(10m, 64m)
  pace.survive(54m)
  expect not pace.miss_between(2h, 3h)
}

test "a recheck that finds nothing wrong leaves the interval alone" {
  var pace = in_doubt()
  expect search(edit pace, 2h, start + 2h).last() == 54m
  expect pace.recheck is none and pace.interval() == 54m
}

test "a recheck that times out twice shortens the interval, and the search goes on from there" {
  var pace = in_doubt()
  expect search(edit pace, 45s, start + 2h) == [2s, 4s, 8s, 16s, 32s, 64s, 64s, 48s, 48s, 40s, 44s]
  expect pace.interval() == 39.6s
}

test "a recheck waits for its verdict at a silence that it has survived" {
  var pace = in_doubt()
  pace.survive(10s)
  expect pace.next_test(Policy {}, true, start + 2h) == 9s
}

test "a saved lesson is kept within the longest silence" {
  lesson = having_survived(1h).lesson()
  expect Pace(lesson, Policy {}).interval() == 54m
  expect Pace(lesson, Policy { longest: 10m }).interval() == 9m
}
