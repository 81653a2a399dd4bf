const start = Moment.epoch()

// Runs every test that the pace asks for, behind a router with this timeout.
fn search(edit pace: Pace, timeout: Duration, now: Moment = start) -> List<Duration> {
  var tested = List<Duration>()
  while pace.next_test(Policy {}, false, now) is some(silence) {
    tested.push(silence)
    if silence < timeout { pace.survive(silence) } else { pace.time_out(silence, now) }
  }

  tested
}

fn having_survived(silence: Duration) -> Pace {
  var pace = Pace {}
  pace.survive(silence)
  pace
}

test "tests double until they reach the longest silence" {
  var pace = Pace {}, tested = List<Duration>()
  pace.survive(1s)
  while pace.next_test(Policy { longest: 20s }, false, start) is some(silence) {
    tested.push(silence)
    pace.survive(silence)
  }

  expect tested == [2s, 4s, 8s, 16s, 20s]
  expect pace.interval() == 18s
}

test "a new farm has no interval, and nothing to test yet" {
  expect Pace {}.interval() == 0s
  expect Pace {}.next_test(Policy {}, false, start) is none
}

test "a silence that times out twice is a ceiling, and shorter ones are tried" {
  var pace = having_survived(16s)
  expect search(edit pace, 45s) == [32s, 64s, 64s, 48s, 48s, 40s, 44s]
  expect pace.interval() == 39.6s
}

type Timeout = Int where 2 <= it <= 3600

test "the search ends a little short of any router's timeout" (seconds: Timeout) {
  var pace = having_survived(1s)
  timeout = seconds * 1s
  expect search(edit pace, timeout).count(silence => silence >= timeout) <= 8
  expect timeout * 4 / 5 <= pace.interval() <= timeout * 9 / 10
}

test "one unlucky timeout is forgotten" {
  var pace = having_survived(16s)
  pace.time_out(32s, start)
  expect search(edit pace, 2h).first() == 32s
  expect pace.survived == 1h
}

// Expects the ceiling to be tried after just this wait, and returns when that is.
fn expect_try(pace: Pace, since: Moment, wait: Duration) -> Moment {
  expect pace.next_test(Policy {}, false, since + wait - 1ms) is none
  expect pace.next_test(Policy {}, false, since + wait) == pace.ceiling?.silence
  since + wait
}

// It has survived 44 seconds, and has a ceiling of 48.
fn settled() -> Pace {
  var pace = having_survived(16s)
  _ = search(edit pace, 45s)
  pace
}

test "a ceiling's wait doubles up to a week, and it's lifted if the router now allows more" {
  var pace = settled(), now = start
  for wait in [80m, 160m, 320m, 640m, 1280m, 2560m, 5120m, 168h, 168h] {
    now = expect_try(pace, now, wait) + 3m  // The verdict takes a while.
    expect search(edit pace, 45s, now) == [48s]
  }

  _ = search(edit pace, 2h, expect_try(pace, now, 168h))
  expect pace.survived == 1h
}

test "even a first wait is no longer than a week" {
  var pace = having_survived(7h)
  for _ in 0..2 { pace.time_out(7.5h, start) }
  expect pace.ceiling?.wait == 168h
}

test "a ceiling that's found in a recheck, or above one that was lifted, has the first wait" {
  var pace = settled()
  now = start + 80m
  _ = search(edit pace, 45s, now)
  if each(true, false) {
    expect not pace.miss_between(81m, 82m) and pace.miss_between(82m, 83m)
    _ = search(edit pace, 19s, now + 160m)
    _ = expect_try(pace, now + 160m, 100 * 20s)
  } else {
    _ = search(edit pace, 50s, now + 160m)
    _ = expect_try(pace, now + 160m, 100 * 54s)
  }
}

test "a ceiling that was saved with no wait keeps its week" {
  var pace =
    Pace(Lesson { survived: 44s, ceiling: Ceiling { silence: 48s, found: start } }, Policy {})
  now = expect_try(pace, start, 168h)
  expect search(edit pace, 45s, now) == [48s]
  _ = expect_try(pace, now, 168h)
}

test "each setback doubles the rest before the next test" {
  var pace = having_survived(16s)
  for rest in [2m, 4m, 8m] {
    pace.set_back(1m, 500, start)
    expect pace.next_test(Policy {}, false, start + rest - 1s) is none
    expect pace.next_test(Policy {}, false, start + rest) == 32s
  }
}

// ## Rechecks

fn Pace.miss_between(edit self, from: Duration, until: Duration) -> Bool {
  @miss(Window { from: start + from, until: start + until }, Policy {})
}

fn in_doubt() -> Pace {
  var pace = having_survived(1h)
  expect not pace.miss_between(0h, 1h)
  expect pace.miss_between(1h, 2h)
  pace
}

test "losses at the same time, or with a heartbeat between them, start no recheck" {
  var pace = having_survived(1h)
  expect not pace.miss_between(0m, 54m)
  expect not pace.miss_between(10m, 64m)
  pace.survive(54m)
  expect not pace.miss_between(2h, 3h)
}

test "a recheck that finds nothing wrong leaves the interval alone" {
  var pace = in_doubt()
  expect search(edit pace, 2h, start + 2h).last() == 54m
  expect pace.recheck is none and pace.interval() == 54m
}

test "a recheck that times out twice shortens the interval, and the search goes on from there" {
  var pace = in_doubt()
  expect search(edit pace, 45s, start + 2h) == [2s, 4s, 8s, 16s, 32s, 64s, 64s, 48s, 48s, 40s, 44s]
  expect pace.interval() == 39.6s
}

test "a recheck waits for its verdict at a silence that it has survived" {
  var pace = in_doubt()
  pace.survive(10s)
  expect pace.next_test(Policy {}, true, start + 2h) == 9s
}

test "a saved lesson is kept within the longest silence" {
  lesson = having_survived(1h).lesson()
  expect Pace(lesson, Policy {}).interval() == 54m
  expect Pace(lesson, Policy { longest: 10m }).interval() == 9m
}

// ## Settings

test "a setting holds the interval down, and removing it brings back what was learned" {
  var pace = settled()
  pace.set(30s)
  expect pace.interval() == 30s and pace.lesson() == settled().lesson()
  expect pace.next_test(Policy {}, false, start + 1000h) is none

  pace.set(none)
  expect pace.interval() == 39.6s
  _ = expect_try(pace, start, 80m)
}

test "a farm climbs to its setting, and tests no more than that takes" {
  var pace = having_survived(32s)
  pace.set(261s)
  expect pace.interval() == 28.8s
  expect search(edit pace, 5m) == [64s, 128s, 256s, 290s]
  expect pace.interval() == 261s
}

type Milliseconds = Int where 1000 <= it <= 3_240_000

test "a setting is reached with no loss if the router allows it, and otherwise changes little" (
  wanted: Milliseconds,
  seconds: Timeout,
) {
  var pace = having_survived(1s)
  (setting, timeout) = (wanted * 1ms, seconds * 1s)
  pace.set(setting)
  tested = search(edit pace, timeout)
  if setting < timeout * 9 / 10 {
    expect tested.all(silence => silence < timeout) and setting - 1ms < pace.interval() <= setting
  } else {
    expect timeout * 4 / 5 <= pace.interval() <= min(setting, timeout * 9 / 10)
  }
}

test "a settled farm tests at once for a setting below its ceiling, and waits for any other" {
  var pace = settled()
  pace.set(each(43.2s, 54m))
  _ = expect_try(pace, start, 80m)

  pace.set(40.05s)
  expect search(edit pace, 45s) == [44.5s] and pace.interval() == 40.05s
}

test "a farm is at its setting if its interval rounds up to that" {
  var pace = having_survived(4444ms)
  pace.set(4s)
  expect pace.interval() == 3999.6ms and search(edit pace, 2h).is_empty()
}

test "a heartbeat at the set interval parts two losses" {
  var pace = having_survived(1h)
  pace.set(1m)
  expect not pace.miss_between(0m, 1m)
  pace.survive(1m)
  expect not pace.miss_between(5m, 6m) and pace.miss_between(7m, 8m)
}

test "a recheck climbs just to the set interval, and can end below it" {
  var pace = in_doubt()
  pace.set(10s)
  if each(true, false) {
    expect search(edit pace, 2h, start + 2h) == [2s, 4s, 8s, 10s] and pace.survived == 1h
  } else {
    expect search(edit pace, 9s, start + 2h) == [2s, 4s, 8s, 10s, 10s, 9s, 9s]
    expect pace.interval() == 7.2s
  }

  expect pace.recheck is none
}

test "a recheck that has passed a new setting keeps to it, and ends" {
  var pace = in_doubt()
  pace.survive(32s)
  pace.set(10s)
  expect pace.next_test(Policy {}, each(true, false), start + 2h) == 10s
  pace.survive(10s)
  expect pace.recheck is none and pace.survived == 1h
}
