const a: RobotName = "north/hill/a"
const b: RobotName = "north/hill/b"

fn at(seconds: Int) -> Moment { Moment.from_seconds(seconds) }

// Both robots connect at time 0. Their turns come at 10 and 40 seconds past each minute.
fn hill() -> Farm {
  turns = [(a, Turn { offset: 10s, cycle: 1m }), (b, Turn { offset: 40s, cycle: 1m })]
  var farm = Farm(Policy {}, turns, Lesson {}, at(0))
  farm.connect(a, LinkId(1), at(0))
  farm.connect(b, LinkId(2), at(0))
  farm
}

test "a robot is pinged after its silence, and then has the grace to answer" {
  var farm = hill()
  expect farm.due(a) == at(1)
  farm.ping(a, at(1))
  expect farm.due(a) == at(21)
}

test "a robot is expected at its first turn after it can know that the link is dead" {
  var farm = hill()
  (ending, back_by) = each((Ending.openly, 10), (Ending.silently, 70))
  farm.lose(a, ending, at(1))
  expect farm.robots[a].presence is :away(absence) and absence.back_by == at(back_by)
}

test "a robot that dials again replaces its old link" {
  var farm = hill()
  farm.connect(a, LinkId(3), at(5))
  expect farm.link(a)?.id == LinkId(3)
  expect farm.link(b)?.id == LinkId(2)
}

// Pings the robot when that's due, and has it answer at once.
fn beat(edit farm: Farm, robot: RobotName) {
  now = farm.due(robot)
  farm.ping(robot, now)
  farm.answer(robot, now)
}

test "one robot is tested while the other keeps to the interval" {
  var farm = hill()
  for robot in [a, b] { farm.ping(robot, at(1)) }
  for robot in [a, b] { farm.answer(robot, at(1)) }
  expect farm.test == Test { robot: a, silence: 2s }
  expect (farm.due(a), farm.due(b)) == (at(3), at(1) + 900ms)

  beat(edit farm, a)
  expect farm.pace.interval() == 1800ms
  expect farm.due(b) == at(1) + 900ms  // It hasn't been told of the longer interval yet.
}

test "neither a late ping nor a slow answer adds to what the farm has survived" {
  var farm = hill()
  farm.ping(a, at(9))
  farm.answer(a, at(19))
  expect farm.pace.survived == 1s
}

// Has a's next ping go unanswered, and returns when it's due back.
fn miss(edit farm: Farm) -> Moment {
  farm.ping(a, farm.due(a))
  farm.lose(a, :silently, farm.due(a))
  :away(absence) = farm.robots[a].presence else panic("it was just lost")
  absence.back_by
}

test "a lost test is an idle timeout only if the robot is back on time, and alone in vanishing" {
  (lateness, neighbor, verdict) = each(
    (20s, Testimony.stayed, Verdict.idle_timeout),
    (21s, Testimony.stayed, Verdict.local_outage),
    (0s, Testimony.vanished, Verdict.regional_outage),
  )
  var farm = hill()
  beat(edit farm, a)
  back = miss(edit farm) + lateness
  farm.connect(a, LinkId(3), back)
  expect farm.test is none
  expect farm.conclude([neighbor], 0, back) == verdict
}

test "a verdict waits until the neighbors have been heard from, and the robot is back or late" {
  var farm = hill()
  beat(edit farm, a)
  expect miss(edit farm) == at(70)
  inquiry = farm.inquiry else panic("the test was lost")
  expect not inquiry.is_ready(at(23), at(1000))
  expect not inquiry.is_ready(at(24), at(90))
  expect inquiry.is_ready(at(24), at(91))
}

test "a link that ends within the interval says nothing about its test, and a later one is judged" {
  (lasted, is_judged) = each((900ms, false), (901ms, true), (1s, true))
  var farm = hill()
  beat(edit farm, a)
  farm.lose(a, :openly, at(1) + lasted)
  expect farm.test is none and (farm.inquiry is not none) == is_judged
}

// Loses a, and has it dial back on time.
fn miss_and_return(edit farm: Farm) -> Moment {
  back = miss(edit farm)
  farm.connect(a, LinkId(3), back)
  back
}

test "the same losses shorten the interval if they're the farm's alone, and not if they're shared" {
  (neighbor, interval) = each((Testimony.stayed, 3.6s), (Testimony.vanished, 54m))
  var farm = hill()
  while farm.pace.survived < 1h { beat(edit farm, a) }

  for _ in 0..2 { _ = miss_and_return(edit farm) }
  for _ in 0..2 { beat(edit farm, a) }
  expect farm.test == Test { robot: a, silence: 8s }

  for _ in 0..2 {
    expect farm.pace.interval() == 54m
    back = miss_and_return(edit farm)
    _ = farm.conclude([neighbor], 0, back)
    beat(edit farm, a)
  }

  expect farm.pace.interval() == interval
}

test "a session calls off the farm's test, and none starts until it's over" {
  var farm = hill()
  for _ in 0..4 { beat(edit farm, a) }
  expect farm.due(a) == at(15) + 16s

  farm.begin_session(each(a, b), SessionId(3))
  expect farm.test is none and farm.due(a) <= at(15) + 7.2s
  farm.ping(a, at(20))
  farm.answer(a, at(20))
  expect farm.test is none

  for robot in [a, b] { farm.end_session(robot) }
  beat(edit farm, a)
  expect farm.test == Test { robot: a, silence: 16s }
}

// What was sent behind the ping may still be crossing a slow link long after the answer has come.
test "a silence that begins just as a session ends shows nothing, and isn't a test" {
  var farm = hill()
  for _ in 0..4 { beat(edit farm, a) }
  farm.begin_session(a, SessionId(3))
  farm.ping(a, at(15))
  farm.end_session(a)
  farm.answer(a, at(15))
  expect farm.test is none

  farm.ping(a, farm.due(a))
  expect farm.live_link(a).ping?.silence == 0s
  farm.answer(a, at(23))
  expect farm.test == Test { robot: a, silence: 16s }
}

test "a test that the robot talks through shows nothing" {
  var farm = hill()
  beat(edit farm, a)
  farm.hear(a, at(2))
  beat(edit farm, a)
  expect farm.pace.survived == 1s
}

test "a test whose start was held up is run again if it's answered, and judged if it's lost" {
  var farm = hill()
  beat(edit farm, a)
  farm.hold_up(a)
  if each(true, false) {
    beat(edit farm, a)
    expect farm.pace.survived == 1s and farm.test == Test { robot: a, silence: 2s }
    beat(edit farm, a)
    expect farm.pace.survived == 2s
  } else {
    _ = miss(edit farm)
    expect farm.inquiry?.test == Test { robot: a, silence: 2s }
  }
}

test "a farm counts as vanished for as long as it's out of reach, up to a day" {
  var farm = hill()
  loss_at = [100, 86_000, 87_000].map(time => Loss {
    window: Window { from: at(time), until: at(time) },
    is_expected: false,
  })

  farm.lose(a, :openly, at(1))
  expect farm.testify(loss_at[0], at(90_000)) == :stayed

  farm.lose(b, :openly, at(1))
  expect loss_at.map(loss => farm.testify(loss, at(90_000))) == [:vanished, :vanished, :absent]
  farm.connect(a, LinkId(3), at(200))
  expect loss_at.map(loss => farm.testify(loss, at(90_000))) == [:vanished, :stayed, :stayed]
}

test "after a restart, a farm that hasn't dialed excuses all but an expected loss, for up to a day" {
  (survived, time, is_expected, testimony) = each(
    (1m, 86_000, false, Testimony.vanished),
    (1m, 87_000, false, Testimony.absent),
    (1m, 100, true, Testimony.absent),
    (0s, 100, false, Testimony.absent),  // It has never been connected.
  )
  farm = Farm(Policy {}, [(a, Turn { offset: 10s, cycle: 1m })], Lesson { survived }, at(0))
  loss = Loss { window: Window { from: at(time), until: at(time) }, is_expected }
  expect farm.testify(loss, at(90_000)) == testimony
}

// ## Trying a ceiling again

const due_ceiling = pace.Ceiling { silence: 45s, found: at(-4500), wait: 4500s }

// A farm that works at 36 seconds, whose robot a has begun a try of its ceiling at time 0.
fn retrying() -> Farm {
  turns = [(a, Turn { offset: 10s, cycle: 1m })]
  var farm = Farm(Policy {}, turns, Lesson { survived: 40s, ceiling: due_ceiling }, at(0))
  farm.connect(a, LinkId(1), at(0))
  expect farm.test == Test { robot: a, silence: 45s }
  farm
}

test "a lost try doubles the wait only if it ran its course and timed out" {
  (is_summoned, neighbor, lateness) =
    (each(false, true), each(Testimony.stayed, Testimony.vanished), each(0s, 1m))
  var farm = retrying()
  if is_summoned { farm.summon(Window { from: at(37), until: at(50) }) }
  back = miss(edit farm) + lateness
  farm.connect(a, LinkId(2), back)
  _ = farm.conclude([neighbor], 0, back)

  expect farm.pace.interval() == 36s
  expect farm.pace.ceiling
    == if not is_summoned and neighbor is :stayed and lateness == 0s {
      pace.Ceiling { silence: 45s, found: back, wait: 9000s }
    } else {
      due_ceiling
    }
}

// The router now closes a link after 38 seconds, which only a try ever reaches.
test "tries that are closed just past the interval don't put the interval in doubt" {
  var farm = retrying()
  for link in 2..=3 {
    now = farm.live_link(a).silence_began + min(farm.allowed_silence(a), 38s)
    if farm.is_testing(a) { farm.connect(a, LinkId(link), now) } else { beat(edit farm, a) }
  }

  // So two drops of the farm's own line, in what would be a recheck's first test, shorten nothing.
  for _ in 0..2 {
    back = miss_and_return(edit farm)
    if farm.inquiry is not none { _ = farm.conclude([:stayed], 0, back) }
    beat(edit farm, a)
  }

  expect farm.pace.interval() == 36s
}

test "a try whose link is closed past the interval is judged, and one that's closed sooner isn't" {
  (closed, is_judged) = each((36s, false), (36s + 1ms, true), (44s, true))
  var farm = retrying()
  farm.lose(a, :openly, at(0) + closed)
  expect (farm.inquiry is not none) == is_judged
}

test "a try that a session cuts short is run again afterward" {
  var farm = retrying()
  farm.begin_session(a, SessionId(3))
  farm.ping(a, at(42))
  farm.answer(a, at(42))
  farm.end_session(a)
  beat(edit farm, a)
  expect farm.pace.ceiling == due_ceiling and farm.test == Test { robot: a, silence: 45s }
}

// ## Visits

fn visit(from: Int, until: Int) -> Booking { Booking { from: at(from), until: at(until) } }

// Its next test is of 16 seconds, which with a cycle and two graces would last from 15 to 131.
test "a long test is put off just if it, a cycle and twice the grace would overlap a visit" {
  (booked, is_put_off) = each(
    (visit(0, 15), false),
    (visit(0, 16), true),
    (visit(50, 51), true),
    (visit(130, 200), true),
    (visit(131, 200), false),
  )
  var farm = hill()
  for _ in 0..3 { beat(edit farm, a) }
  farm.ping(a, at(15))
  farm.book("theo", visit(500, 600), at(0))
  farm.book("tess", booked, at(0))
  farm.answer(a, at(15))
  expect farm.live_link(a).promise.silence == if is_put_off { 7.2s } else { 16s }
}

test "a new farm gets its first interval in a visit, and is tested once no booking is in the way" {
  var farm = hill()
  for technician in ["tess", "theo"] { farm.book(technician, visit(0, 100), at(0)) }
  beat(edit farm, a)
  expect farm.pace.interval() == 900ms and farm.test is none

  farm.unbook("tess")
  beat(edit farm, a)
  expect farm.test is none

  farm.book("theo", visit(500, 600), at(2))
  beat(edit farm, a)
  expect farm.test == Test { robot: a, silence: 2s }
}

test "a recheck goes on in a visit" {
  var farm = hill()
  while farm.pace.survived < 1h { beat(edit farm, a) }
  farm.book("tess", visit(0, 40_000), at(0))
  for _ in 0..2 { _ = miss_and_return(edit farm) }
  for _ in 0..2 { beat(edit farm, a) }
  expect farm.test == Test { robot: a, silence: 8s }
}

// A farm that works at 28.8 seconds, whose robot a began a test of 64 at 63 seconds.
fn testing() -> Farm {
  var farm = hill()
  for _ in 0..6 { beat(edit farm, a) }
  farm.ping(b, at(63))
  farm.answer(b, at(63))
  expect farm.test == Test { robot: a, silence: 64s }
  farm
}

test "a booking calls off a long test just if that would overlap it" {
  (booked, is_called_off) = each((visit(226, 300), true), (visit(227, 300), false))
  var farm = testing()
  farm.book("tess", booked, at(70))
  expect (farm.test is none) == is_called_off and farm.is_calling_off(booked) == is_called_off
  expect (farm.due(a) <= at(70)) == is_called_off and farm.due(b) == at(63) + 28.8s

  farm.ping(a, at(70))
  farm.answer(a, at(70))
  expect not farm.is_calling_off(booked) and farm.ready_for(booked) == booked.from
}

// Its turns come at 130 and 190, and it gives up on a silent link at 147.
test "a farm is ready once a robot that's lost in a long silence should be back" {
  (ending, start, ready) = each(
    (some(Ending.silently), 70, 190),
    (some(Ending.silently), 200, 200),
    (some(Ending.openly), 70, 130),
    (none, 70, 190),
  )
  var farm = testing()
  farm.book("tess", visit(start, 300), at(70))
  farm.ping(a, at(70))
  if ending is some(how) { farm.lose(a, how, at(90)) }
  expect farm.ready_for(visit(start, 300)) == at(ready) and farm.inquiry is none
}

test "a robot that's lost within the interval, or before there is one, delays no visit" {
  var farm = if each(true, false) { testing() } else { hill() }
  farm.ping(a, at(70))
  if farm.has_interval() {
    farm.book("tess", visit(70, 300), at(70))
    farm.answer(a, at(70))
  }

  farm.lose(a, :silently, at(90))
  expect farm.ready_for(visit(70, 300)) == at(70)
}

test "a booking also ends a long silence that's left over from a session's calling it off" {
  var farm = testing()
  farm.begin_session(b, SessionId(3))
  expect farm.due(a) == at(63) + 28.8s
  farm.book("tess", visit(70, 300), at(70))
  expect farm.due(a) <= at(70) and farm.is_calling_off(visit(70, 300))
}

test "a try that a booking calls off keeps its wait, even if it's lost" {
  var farm = retrying()
  farm.book("tess", visit(44, 100), at(44))
  farm.ping(a, at(44))
  farm.lose(a, :silently, at(64))
  farm.connect(a, LinkId(2), at(70))
  expect farm.inquiry is none and farm.test is none

  beat(edit farm, a)
  expect farm.pace.ceiling == due_ceiling and farm.test == Test { robot: a, silence: 45s }
}

// ## Settings

// The test is of 64 seconds, which would make the interval 57.6.
test "a setting calls off a test just if it has no use for so long a silence" {
  (setting, is_called_off) = each((10s, true), (28.8s, true), (57s, true), (57.6s, false))
  var farm = testing()
  farm.set(setting)
  expect (farm.test is none) == is_called_off and (farm.due(a) <= at(63)) == is_called_off
  expect farm.due(b) == at(63) + min(setting, 28.8s)
}

test "a test that a setting calls off is followed by the one that it needs" {
  var farm = testing()
  farm.set(45s)
  beat(edit farm, a)
  expect farm.test == Test { robot: a, silence: 50s }
  beat(edit farm, a)
  expect farm.test is none and farm.live_link(a).promise.silence == 45s
}

test "a late answer that brings a farm to its setting ends another robot's test" {
  var farm = testing()
  farm.set(45s)
  for robot in [a, b] { farm.ping(robot, at(120)) }
  farm.hold_up(b)
  farm.answer(b, at(120))
  expect farm.test == Test { robot: b, silence: 50s }

  farm.answer(a, at(121))
  expect farm.test is none and farm.due(b) == at(120) + 45s
}

test "a try that a setting calls off keeps its wait, even if it's lost" {
  var farm = retrying()
  farm.set(30s)
  farm.ping(a, at(44))
  farm.lose(a, :silently, at(64))
  farm.connect(a, LinkId(2), at(70))
  expect farm.inquiry is none and farm.test is none

  farm.set(none)
  beat(edit farm, a)
  expect farm.pace.ceiling == due_ceiling and farm.test == Test { robot: a, silence: 45s }
}

// It gives up on its link at 23, and its next turn is at 70. By then 2 seconds is a short silence.
test "a booking allows for a robot whose silence was long when it began" {
  is_found_lost = each(true, false)
  var farm = hill()
  farm.ping(b, at(1))
  beat(edit farm, a)
  farm.set(1s)
  farm.set(none)
  farm.ping(a, at(2))
  farm.answer(b, at(2))
  for _ in 0..2 { beat(edit farm, b) }
  expect farm.live_link(a).promise.silence == 2s and farm.pace.interval() == 3.6s

  if is_found_lost { farm.lose(a, :silently, at(22)) }
  farm.book("tess", visit(22, 300), at(22))
  farm.ping(b, at(22))
  farm.answer(b, at(22))
  expect farm.ready_for(visit(22, 300)) == at(70)
}

// It's sent a frame at 90, so it gives up at 138.8, and its next turn is at 160.
test "a booking allows for a long silence that began again with a session's frame" {
  var farm = testing()
  farm.send(b, at(90))
  farm.set(10s)
  farm.ping(a, at(90))
  farm.answer(a, at(90))
  farm.book("tess", visit(200, 300), at(90))
  expect farm.is_calling_off(visit(200, 300)) and farm.ready_for(visit(150, 300)) == at(160)
}

test "a setting calls off a recheck's test only if that's longer" {
  (setting, is_called_off) = each((7s, true), (8s, false))
  var farm = hill()
  while farm.pace.survived < 1h { beat(edit farm, a) }
  for _ in 0..2 { _ = miss_and_return(edit farm) }
  for _ in 0..2 { beat(edit farm, a) }
  farm.set(setting)
  expect farm.test == if is_called_off { none } else { some(Test { robot: a, silence: 8s }) }
}

// ## Bearing witness

// A farm that has settled at 54 minutes, and is summoned from 100 to 120 seconds.
fn summoned() -> Farm {
  turns = [(a, Turn { offset: 10s, cycle: 1m }), (b, Turn { offset: 40s, cycle: 1m })]
  var farm = Farm(Policy {}, turns, Lesson { survived: 1h }, at(0))
  farm.connect(b, LinkId(1), at(0))
  farm.connect(a, LinkId(2), at(1))
  farm.summon(Window { from: at(100), until: at(120) })
  farm
}

const lost_test = Loss { window: Window { from: at(90), until: at(120) }, is_expected: false }

test "one robot answers a summons, every five seconds until it's over" {
  var farm = summoned()
  for time in [105, 110, 115, 120, 125] {
    expect (farm.due(a), farm.due(b)) == (at(time), at(0) + 54m)
    beat(edit farm, a)
  }

  expect farm.due(a) == at(125) + 54m
  expect farm.testify(lost_test, at(200)) == :stayed
}

test "a witness that takes over half the grace to answer was out of reach" {
  (answered, testimony) = each((at(115), Testimony.stayed), (at(115) + 1ms, Testimony.vanished))
  var farm = summoned()
  farm.ping(a, at(105))
  expect farm.testify(lost_test, answered) == testimony
  farm.answer(a, answered)
  expect farm.testify(lost_test, answered) == testimony
}

test "a witness keeps its link through a long drop, and is then told its turn again" {
  var farm = summoned()
  farm.ping(a, at(105))
  expect farm.due(a) == at(1) + 54m + 20s
  farm.answer(a, at(220))
  expect farm.due(a) == at(220)
  beat(edit farm, a)
  expect farm.due(a) == at(220) + 54m
}

test "a technician isn't kept waiting by a witness that doesn't answer" {
  var farm = summoned()
  farm.ping(a, at(105))
  farm.begin_session(a, SessionId(3))
  expect farm.due(a) == at(125)
}

test "a summons cuts a test short, which shows only the silence that it had" {
  var farm = hill()
  for _ in 0..5 { beat(edit farm, a) }
  expect farm.due(a) == at(31) + 32s

  farm.summon(Window { from: at(45), until: at(52) })
  beat(edit farm, a)
  expect farm.pace.survived == 19s and farm.test is none
  beat(edit farm, a)
  expect farm.test == Test { robot: a, silence: 38s }
}

// It has climbed to 4 seconds, and is testing 8.
test "a recheck's ping that's sent early is at stake just if losing it would be judged" {
  (silence, is_judged) = each((3.6s, false), (3.7s, true), (5s, true))
  var farm = hill()
  while farm.pace.survived < 1h { beat(edit farm, a) }
  for _ in 0..2 { _ = miss_and_return(edit farm) }
  for _ in 0..2 { beat(edit farm, a) }
  farm.ping(a, farm.live_link(a).silence_began + silence)
  expect (farm.ping_at_stake(a) is not none) == is_judged

  farm.lose(a, :silently, farm.due(a))
  expect (farm.inquiry is not none) == is_judged
}

test "a summons doesn't make a witness of a farm that's long gone" {
  var farm = hill()
  for robot in [a, b] { farm.lose(robot, :openly, at(1)) }
  window = Window { from: at(90_000), until: at(90_020) }
  farm.summon(window)
  expect farm.testify(Loss { window, is_expected: false }, at(90_100)) == :absent
}
