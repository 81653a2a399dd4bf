// The robots behind one router. Nothing here waits, and each method is given the time.
import ./booking { Booking }
import ./link { Link, LinkId, Ping, Promise }
import ./outage { History, Loss, Testimony, Verdict, Window }
import ./pace { Jitter, Lesson, Pace, Setting }
import ./policy { Policy }
import ./roster { RobotName }
import ./session { SessionId }
import ./summons { Summons }
import ./turns { Turn }

// How a robot was lost, when it should be back, and what it had been promised.
pub data Absence { loss: Loss, back_by: Moment, promise: Promise }

pub type Presence = unseen | linked(Link) | away(Absence)
pub data Robot { turn: Turn, presence: Presence = :unseen }

// Whether the robot can tell that its link has ended, or will only notice the missing ping.
pub type Ending = openly | silently

// A place in a robot's line.
pub type Ticket = distinct Int

// A robot that's being left in a silence other than the farm's interval.
pub data Test { robot: RobotName, silence: Duration }

// A lost test that has no verdict yet. The farm tries nothing new until it has one.
pub data Inquiry {
  test: Test,
  loss: Loss,
  back_by: Moment,
  was_cut_short: Bool,  // The robot was pinged early, as a witness.
  came_back_on_time: Bool = false,
}

pub type Farm {
  policy: Policy,
  pub readonly robots: Map<RobotName, Robot>,
  pub readonly pace: Pace,
  pub readonly test: Test? = none,
  pub readonly inquiry: Inquiry? = none,
  pub readonly sessions: Map<RobotName, SessionId> = Map(),
  // By technician, and some may have ended. They're shared, since each frame copies its farm.
  pub readonly bookings: Frozen<Map<Text, Booking>> = Frozen.of(Map()),
  pub readonly lines: Map<RobotName, List<Ticket>> = Map(),  // In order of arrival. None is empty.
  history: History = History(),
  last_link_lost: Loss? = none,  // While no robot is connected, the loss that made it so.
  summons: Summons? = none,
}
  // No robot is tested while a technician is at work anywhere on the farm.
  claim @test is none or @sessions.is_empty()

  // A test ends with its robot's link.
  claim if @test is some(test) { @robots.get(test.robot)?.presence is some(:linked(_)) }

  // Only an answered ping can lengthen the interval.
  claim every method except [answer] { @pace.survived <= old @pace.survived }

  // No loss shortens it by itself. That takes a verdict, or a setting.
  claim every method except [conclude, set] { @pace.interval() >= old @pace.interval() }
  claim every method except [conclude] { @pace.survived >= old @pace.survived }

  // A farm that's at its set interval has no test of a longer silence.
  claim if @test is some(test) { not @pace.defies_setting(test.silence) }

  // A robot keeps its turn.
  claim every method {
    every name: RobotName { @robots.get(name)?.turn == (old self).robots.get(name)?.turn }
  }

  // A link is silent only if nothing has arrived on it since the silence began.
  claim every _, robot in @robots {
    if robot.presence is :linked(link) and link.is_silent { link.relay_heard == link.silence_began }
  }

  // A silence begins only at a sign-in or an answer, and is measured only when its ping is sent.
  claim every method except [connect, answer, begin_silence, ping] {
    every name, robot in @robots {
      if robot.presence is :linked(link) {
        (old self).robots.get(name)?.presence is some(:linked(before))
          and link.silence_began == before.silence_began
          and link.promise == before.promise
          and link.ping == before.ping
          and (before.is_silent or not link.is_silent)
      }
    }
  }

  // Only technicians change the setting, the bookings and the lines.
  claim every method except [set] { @pace.setting == old @pace.setting }
  claim every method except [book, unbook] { identical(@bookings, old @bookings) }
  claim every method except [join_line, leave_line] { identical(@lines, old @lines) }

  // A summons is only ever extended, until it's dismissed or the farm is heard from after its end.
  claim every pub method except [connect, answer, hear, dismiss] {
    every time: Moment {
      if (old self).is_summoned_until(time) { @is_summoned_until(time) }
    }
  }

  // A farm stays out of reach until a robot dials.
  claim every method except [connect, lose] { @last_link_lost == old @last_link_lost }

  // A loss that's on record stays there, however long a neighbor's verdict takes.
  claim every method {
    every loss: Loss {
      if (old self).history.explains(loss) { @history.explains(loss) }
    }
  }

pub fn Farm.new(policy: Policy, turns: [(RobotName, Turn)], lesson: Lesson, now: Moment) -> Farm {
  claim every name, robot in result.robots { turns.has((name, robot.turn)) }
  claim every pair in turns { result.robots.has(pair.0) }

  // A restart doesn't hide an outage. A farm that the relay knew is out of reach until it dials.
  claim every loss: Loss, later: Moment {
    if lesson.survived > 0s and not loss.is_expected and now <= loss.window.until {
      if loss.window.from <= min(later, now + 24h) { result.has_vanished(loss, later) }
    }
  }

  // This loss is expected, so a farm that has closed down doesn't keep its neighbors from finding
  // their ceilings after each restart.
  restart = Loss { window: Window { from: now, until: now }, is_expected: true }
  Farm {
    policy,
    last_link_lost: if lesson.survived > 0s { restart } else { none },
    pace: Pace(lesson, policy),
    robots: Map.of(turns, ((name, turn)) => (name, Robot { turn })),
  }
}

pub fn Farm.link(self, robot: RobotName) -> Link? {
  if @robots[robot].presence is :linked(link) { link } else { none }
}

pub fn Farm.live_link(self, robot: RobotName) -> Link {
  @link(robot) else panic("the caller has checked that the robot is connected")
}

pub fn Farm.is_connected(self) -> Bool { @robots.any((_, robot) => robot.presence is :linked(_)) }

pub fn Farm.has_interval(self) -> Bool { @pace.survived > 0s }

pub fn Farm.is_testing(self, robot: RobotName) -> Bool {
  @test is some(test) and test.robot == robot
}

// Returns the longest that this robot may be left in silence now.
pub fn Farm.allowed_silence(self, robot: RobotName) -> Duration {
  if @test is some(test) and test.robot == robot { return test.silence }
  if @has_interval() { @pace.interval() } else { @policy.shortest }
}

// Returns when the robot should be pinged, or given up on if a ping is out.
pub fn Farm.due(self, robot: RobotName) -> Moment {
  // Unless it's the one under test, a robot is pinged within the interval.
  claim if not @is_testing(robot) and @pace.survived > 0s {
    if @link(robot) is some(link) and link.ping is none {
      result <= link.silence_began + @pace.interval()
    }
  }

  // One that's wanted is pinged at once.
  claim if @link(robot) is some(link) and link.ping is none and link.is_wanted {
    result <= link.silence_began
  }

  link = @live_link(robot)
  due = link.due(@allowed_silence(robot), @policy.grace)
  if @summons is some(current) and link.ping is none and @is_witness(link) {
    return min(due, current.since + summons.pause(@policy.grace))
  }

  due
}

// ## A link's life

spec fn Farm.leaves_others_alone(self, before: Farm, robot: RobotName) -> Bool {
  every other: RobotName {
    other == robot
      or (@robots.get(other) == before.robots.get(other)
        and @sessions.get(other) == before.sessions.get(other))
  }
}

// Starts a new link, in place of any that the robot still seems to have.
pub fn Farm.connect(edit self, robot: RobotName, id: LinkId, now: Moment) {
  // Dialing again doesn't hide that the old link was lost, or that the farm was out of reach.
  claim every loss: Loss {
    if (old self).is_lost_with(robot, loss, now) { @history.explains(loss) }
  }

  claim every loss: Loss {
    if (old self).link(robot) is none and (old self).is_blacked_out(loss, now) {
      @history.explains(loss)
    }
  }

  claim @remembers_drops(old self, now)
  claim @link(robot) is some(after)
    and after.id == id
    and after.silence_began == now
    and after.robot_heard == now
    and after.ping is none
  claim @leaves_others_alone(old self, robot)
  claim if @sessions.has(robot) { (old @sessions).has(robot) }
  claim @respects_plans(robot) and @respects_setting(robot)

  if @link(robot) is not none { @lose(robot, :openly, now) }
  if edit @inquiry is some(inquiry) and inquiry.test.robot == robot and now <= inquiry.back_by {
    inquiry.came_back_on_time = true
  }

  if @last_link_lost.take() is some(loss) { @history.add(loss.blackout(now)) }
  @begin_silence(robot, id, true, now)
}

pub fn Farm.ping(edit self, robot: RobotName, now: Moment) {
  require @live_link(robot).ping is none

  // A silence is never taken to be longer than it was.
  claim @link(robot) is some(after)
    and after.ping is some(ping)
    and ping.silence <= if after.is_silent { now - after.relay_heard } else { 0s }
  claim @link(robot) is some(after)
    and after.ping?.is_in_session == @sessions.has(robot)
    and old @link(robot) == Link { ..after, ping: none }
  claim @leaves_others_alone(old self, robot)

  link = @live_link(robot)
  is_early = now < link.next_ping(@allowed_silence(robot))
  is_in_session = @sessions.has(robot)
  ping = Ping { at: now, silence: link.silence(now), is_early, is_in_session }
  @robots[robot].presence = :linked(Link { ..link, ping })
}

// Records the answer to the ping that's out.
pub fn Farm.answer(edit self, robot: RobotName, now: Moment) {
  // The farm is credited with the silence that came before the ping, and no more.
  claim old @link(robot) is some(before)
    and before.ping is some(sent)
    and @pace.survived
      == max(old @pace.survived, if before.was_held_up { 0s } else { sent.silence })

  // The next silence starts now, and counts only if no session's frames can cross in it.
  claim @link(robot) is some(after)
    and after.silence_began == now
    and after.robot_heard == now
    and after.ping is none
    and after.is_silent
      == not (@sessions.has(robot) or (old self).link(robot)?.ping?.is_in_session == true)
  claim @leaves_others_alone(old self, robot)
  claim @remembers_drops(old self, now)
  claim @respects_plans(robot) and @respects_setting(robot)

  link = @live_link(robot)
  ping = link.ping else panic("the caller has checked that a ping is out")
  if not link.was_held_up { @pace.survive(ping.silence) }

  // A late answer can bring the farm to its set interval while another robot is being tested.
  if @test is some(test) and (test.robot == robot or @pace.is_needless(test.silence)) {
    @test = none
  }

  @begin_silence(robot, link.id, not ping.is_in_session, now)

  // A ping that was held up for so long has told the robot the wrong time for its turn.
  if ping.is_early and now > ping.at + @policy.grace { @want(robot) }
}

// A link is drained if no frame of an earlier session can still be on it.
fn Farm.begin_silence(edit self, robot: RobotName, id: LinkId, is_drained: Bool, now: Moment) {
  proved require not @is_testing(robot)

  claim @respects_plans(robot) and @respects_setting(robot)

  // A test that's running is left to finish.
  claim if old @test is not none { @test == old @test }
  claim @remembers_drops(old self, now)

  @show_reach(now)
  must_rest = @inquiry is not none or @is_summoned()
  var promise = Promise { silence: @allowed_silence(robot), was_long: false }
  if is_drained
      and @test is none
      and @sessions.is_empty()
      and @pace.next_test(@policy, must_rest, now) is some(silence)
      and not @must_put_off(robot, silence, now) {
    promise = Promise { silence, was_long: @is_long(silence) }
    @test = Test { robot, silence }
  }

  @robots[robot].presence = :linked(Link {
    id,
    promise,
    silence_began: now,
    relay_heard: now,
    frame_sent: now,
    robot_heard: now,
    is_silent: is_drained and not @sessions.has(robot),
  })
}

// Records input other than the answer to a ping.
pub fn Farm.hear(edit self, robot: RobotName, now: Moment) {
  claim @link(robot) is some(after) and not after.is_silent and after.relay_heard == now
  claim @remembers_drops(old self, now)

  // The link is alive, so the robot has heard all that it was sent, even if it has yet to answer.
  link = @live_link(robot)
  robot_heard = max(link.frame_sent, link.ping?.at else link.frame_sent)
  @robots[robot].presence =
    :linked(Link { ..link, relay_heard: now, robot_heard, is_silent: false })
  @show_reach(now)
}

// Records that frames other than a ping are going out. The robot is taken to hear them, unless they
// follow a ping that's unanswered.
pub fn Farm.send(edit self, robot: RobotName, now: Moment) {
  link = @live_link(robot)
  robot_heard = if link.ping is none { now } else { link.robot_heard }
  @robots[robot].presence = :linked(Link { ..link, frame_sent: now, robot_heard })
}

// Records that the router is seeing less of this silence than the relay is. A loss in it still
// counts, since a router that forgets in part of a silence would forget in all of it.
pub fn Farm.hold_up(edit self, robot: RobotName) {
  @robots[robot].presence = :linked(Link { ..@live_link(robot), was_held_up: true })
}

fn Farm.want(edit self, robot: RobotName) {
  @robots[robot].presence = :linked(Link { ..@live_link(robot), is_wanted: true })
}

// If the robot's link is lost now, it may have died at the same moment as another farm's did. That
// leaves out the losses that say nothing of an outage, which NOTES.md gives.
spec fn Farm.is_lost_with(self, robot: RobotName, loss: Loss, now: Moment) -> Bool {
  @robots.get(robot)?.presence is some(:linked(link))
    and link.relay_heard <= loss.window.until
    and loss.window.from <= now
    and not loss.is_expected
    and (@pace.recheck is none or @is_testing(robot))
}

// What a lost link tells its farm.
type LossKind =
  | heartbeat   // The farm trusted that silence. Two such losses in a row start a recheck.
  | test(Test)  // It may have been an idle timeout, so it awaits a verdict.
  | doubted     // The robot was keeping to an interval that a recheck has put in doubt.
  // It teaches nothing, as in a new farm's first silence, or a test that was called off.
  | untested

// Decides what it means if this robot's link ends after being silent for so long.
//
// Some routers end a link at their timeout, where others forget it until the ping. So a test that
// has outlasted a heartbeat is lost as a whole, however much of it was left. It's judged unless the
// farm trusts its whole silence anyway. Any other link goes by how long it did last.
fn Farm.kind_of_loss(self, robot: RobotName, lasted: Duration) -> LossKind {
  if @test is some(test) and test.robot == robot {
    is_judged = lasted > @pace.heartbeat() and test.silence > @pace.trusted()
    return if is_judged { :test(test) } else { :heartbeat }
  }

  if lasted <= @pace.trusted() { return :heartbeat }
  if @pace.is_in_doubt() { :doubted } else { :untested }
}

pub fn Farm.lose(edit self, robot: RobotName, ending: Ending, now: Moment) {
  claim @link(robot) is none and @leaves_others_alone(old self, robot)
  claim @robots.get(robot)?.presence is some(:away(gone))
    and gone.promise == (old self).link(robot)?.promise
  claim @is_connected() or @last_link_lost?.window.until == now
  claim every loss: Loss {
    if (old self).is_lost_with(robot, loss, now) { @history.explains(loss) }
  }

  // The neighbors are asked about all the time in which a lost test's link may have died. It's
  // expected only if the test was of a longer silence than the farm has survived.
  claim if @inquiry != old @inquiry and @inquiry is some(inquiry) {
    old @link(robot) is some(lost)
      and inquiry.loss.window == Window { from: lost.relay_heard, until: now }
      and if inquiry.loss.is_expected {
        inquiry.test.silence > old @pace.survived and lost.silence(now) > old @pace.heartbeat()
      }
  }

  // A test of a longer silence than the farm trusts, such as a try of its ceiling, is judged if it
  // has outlasted a heartbeat, however the link ends. It casts no doubt on the interval.
  claim if old @test is some(test) and test.silence > old @pace.trusted() {
    if test.robot == robot
        and old @link(robot) is some(lost)
        and lost.silence(now) > min(@pace.interval(), pace.with_margin(old @pace.trusted())) {
      identical(@pace, old @pace) and @inquiry?.test == test
    }
  }

  link = @live_link(robot)
  @end_session(robot)
  robot_notices = match ending {
    :openly => now
    :silently => max(now, link.abandoned_at(@policy.grace))
  }

  back_by = @robots[robot].turn.next_after(robot_notices)
  lasted = link.silence(now)
  kind = @kind_of_loss(robot, lasted)
  silence = if kind is :test(test) { test.silence } else { lasted }
  window = Window { from: link.relay_heard, until: now }
  loss = Loss { window, is_expected: 0s < @pace.survived < silence }

  if @is_testing(robot) { @test = none }
  @robots[robot].presence = :away(Absence { loss, back_by, promise: link.promise })
  if not @is_connected() { @last_link_lost = loss }

  // If doubted losses were taken for an outage, a region whose routers all changed could never
  // adapt.
  if kind is not :doubted { @history.add(loss) }
  match kind {
    // A new recheck starts from nothing, so no earlier test has a say in it.
    :heartbeat => if @pace.miss(window, @policy) { (@test, @inquiry) = (none, none) }
    :test(test) => {
      was_cut_short = link.ping?.is_early == true
      @inquiry = Inquiry { test, loss, back_by: back_by + @policy.grace, was_cut_short }
    }
    :doubted | :untested => {}
  }
}

// ## Sessions

// Calls off the farm's test, and makes this robot's ping due at once. So is the ping of a robot
// that the test has kept silent for longer than the interval.
pub fn Farm.begin_session(edit self, robot: RobotName, id: SessionId) {
  require @has_interval(), not @sessions.has(robot)

  claim @sessions.get(robot) == id

  @test = none
  @sessions[robot] = id
  @want(robot)
}

pub fn Farm.end_session(edit self, robot: RobotName) { @sessions.swap_remove(robot) }

// ## Lines

pub fn Farm.first_in_line(self, robot: RobotName) -> Ticket? { @lines.get(robot)?.first() }

pub spec fn Farm.line(self, robot: RobotName) -> [Ticket] { @lines.get(robot) else [] }

pub fn Farm.join_line(edit self, robot: RobotName, ticket: Ticket) {
  claim every name: RobotName {
    @line(name)
      == if name == robot { (old self).line(name) + [ticket] } else { (old self).line(name) }
  }

  @lines.get_or_insert(robot, []).push(ticket)
}

pub fn Farm.leave_line(edit self, robot: RobotName, ticket: Ticket) {
  claim @line(robot) == (old self).line(robot).filter(other => other != ticket)
  claim every name: RobotName { name == robot or @line(name) == (old self).line(name) }

  edit line = @lines.get(robot) else return
  line.retain(other => other != ticket)
  if line.is_empty() { @lines.swap_remove(robot) }
}

// ## Visits

// The robot has been told to expect a silence over its farm's interval, as that was then or is now.
spec fn Farm.expects_long_silence(self, robot: RobotName) -> Bool {
  @robots.get(robot)?.presence is some(:linked(link))
    and (link.promise.was_long or 0s < @pace.interval() < link.promise.silence)
}

// It has, and that silence, a cycle and twice the grace would together overlap the visit.
spec fn Farm.threatens(self, robot: RobotName, visit: Booking) -> Bool {
  @expects_long_silence(robot)
    and @robots.get(robot) is some(found)
    and found.presence is :linked(link)
    and link.robot_heard < visit.until
    and visit.from
      < link.robot_heard + (link.promise.silence + found.turn.cycle + @policy.grace * 2)
}

// The robot's silence threatens no visit. If it's long, it's marked so, and nobody is in line.
spec fn Farm.respects_plans(self, robot: RobotName) -> Bool {
  (every _, visit in @bookings { not @threatens(robot, visit) })
    and @robots.get(robot)?.presence is some(:linked(link))
    and link.promise.was_long == (0s < @pace.interval() < link.promise.silence)
    and if link.promise.was_long { @lines.is_empty() }
}

fn Farm.is_long(self, silence: Duration) -> Bool { @has_interval() and silence > @pace.interval() }

// The interval may have moved either way since the promise was made.
fn Farm.is_or_was_long(self, promise: Promise) -> Bool {
  promise.was_long or @is_long(promise.silence)
}

// Returns whether a loss in this silence could keep the robot out of reach in the visit. A robot
// that's lost takes a grace to notice, up to a cycle to dial, and a grace to get through.
fn Farm.could_spoil(
  self,
  visit: Booking,
  robot: RobotName,
  silence: Duration,
  start: Moment,
) -> Bool {
  visit.overlaps(start, silence + @robots[robot].turn.cycle + @policy.grace * 2)
}

fn Farm.must_put_off(self, robot: RobotName, silence: Duration, now: Moment) -> Bool {
  @is_long(silence)
    and (not @lines.is_empty()
      or @bookings.any((_, visit) => @could_spoil(visit, robot, silence, now)))
}

// This goes by the link and not the test. A robot whose test has been called off already, or whose
// farm's interval has just been shortened, still expects the longer silence.
fn Farm.is_in_the_way(self, robot: RobotName, visit: Booking) -> Bool {
  @link(robot) is some(link)
    and @is_or_was_long(link.promise)
    and @could_spoil(visit, robot, link.promise.silence, link.robot_heard)
}

spec fn Farm.is_wanted(self, robot: RobotName) -> Bool {
  @robots.get(robot)?.presence is some(:linked(link)) and link.is_wanted
}

// The robots are as they were, except that more of them may be wanted.
spec fn Farm.differs_only_in_wants(self, before: Farm) -> Bool {
  every name: RobotName {
    @robots.get(name) == before.robots.get(name)
      or (before.robots.get(name) is some(robot)
        and robot.presence is :linked(link)
        and @robots.get(name)
          == Robot { ..robot, presence: :linked(Link { ..link, is_wanted: true }) })
  }
}

// Replaces the technician's booking, and calls off any silence that's in its way.
pub fn Farm.book(edit self, technician: Text, visit: Booking, now: Moment) {
  // Nobody else loses a booking that has yet to end.
  claim @bookings.get(technician) == visit
  claim every other, theirs in old @bookings {
    if other != technician and now < theirs.until { @bookings.get(other) == theirs }
  }

  // A robot that threatens the visit is wanted at once, and the test ends just if it's that
  // robot's.
  claim every robot: RobotName {
    if @threatens(robot, visit) { @is_wanted(robot) }
  }

  claim @test
    == if old @test is some(test) and not @threatens(test.robot, visit) { test } else { none }
  claim @differs_only_in_wants(old self)
    and identical(@pace, old @pace)
    and @inquiry == old @inquiry

  @bookings.edit_value(bookings => {
    bookings.retain((_, other) => not other.has_ended(now))
    bookings[technician] = visit
  })

  if @test is some(test) and @is_in_the_way(test.robot, visit) { @test = none }
  names = @robots.keys()
  for index, robot in names {
    invariant @differs_only_in_wants(old self)
    invariant every done in names[..index] {
      if @threatens(done, visit) { @is_wanted(done) }
    }

    if @is_in_the_way(robot, visit) { @want(robot) }
  }
}

pub fn Farm.unbook(edit self, technician: Text) {
  claim every name: Text {
    @bookings.get(name) == if name == technician { none } else { (old @bookings).get(name) }
  }

  @bookings.edit_value(bookings => { _ = bookings.swap_remove(technician) })
}

// Returns whether a robot that was in this visit's way has yet to answer, or to be lost.
pub fn Farm.is_calling_off(self, visit: Booking) -> Bool {
  @robots.any((robot, _) => @is_in_the_way(robot, visit) and @live_link(robot).is_wanted)
}

// When the robot should be back, if it was lost in a silence over its farm's interval, then or now.
spec fn Farm.back_from_long_silence(self, robot: RobotName) -> Moment? {
  :away(absence) = try @robots.get(robot)?.presence else return none
  if absence.promise.was_long or 0s < @pace.interval() < absence.promise.silence {
    absence.back_by
  } else {
    none
  }
}

// Returns the visit's start or, if later, when every robot that's lost in a long silence should be
// back. One that's still in the way is taken to be lost.
pub fn Farm.ready_for(self, visit: Booking) -> Moment {
  claim visit.from <= result
  claim every name, _ in @robots {
    if @back_from_long_silence(name) is some(back) { back <= result }
  }

  claim result == visit.from or any name: RobotName {
    @back_from_long_silence(name) == result or @threatens(name, visit)
  }

  var ready = visit.from
  for name, robot in @robots {
    match robot.presence {
      :unseen => {}
      :away(absence) => if @is_or_was_long(absence.promise) { ready = max(ready, absence.back_by) }
      :linked(link) => if @is_in_the_way(name, visit) {
        robot_notices = max(@due(name), link.abandoned_at(@policy.grace))
        ready = max(ready, robot.turn.next_after(robot_notices))
      }
    }
  }

  ready
}

// ## Settings

// If the farm is at its set interval, the robot hasn't been told to expect a longer silence.
spec fn Farm.respects_setting(self, robot: RobotName) -> Bool {
  @robots.get(robot)?.presence is some(:linked(link))
    and not @pace.defies_setting(link.promise.silence)
}

// Replaces or removes the setting, and calls off a test that it has no use for.
pub fn Farm.set(edit self, setting: Setting?) {
  claim @pace.setting == setting
  claim @pace.lesson() == old @pace.lesson() and @pace.recheck == old @pace.recheck
  claim @differs_only_in_wants(old self) and identical(@sessions, old @sessions)

  // A test ends just if it's needless now, and then its robot is wanted at once.
  claim if old @test is some(test) {
    if @pace.is_needless(test.silence) {
      @test is none and @is_wanted(test.robot)
    } else {
      @test == test
    }
  }

  @pace.set(setting)
  test = @test else return
  if not @pace.is_needless(test.silence) { return }
  @test = none
  @want(test.robot)
}

// ## Bearing witness

// If losing this robot's ping would count against the farm's interval, returns the time that it has
// left to be answered in. The neighbors have to show that the line was up then.
pub fn Farm.ping_at_stake(self, robot: RobotName) -> Window? {
  if not @pace.is_in_doubt() or not @is_testing(robot) { return none }
  ping = try @live_link(robot).ping
  if @kind_of_loss(robot, ping.silence) is not :test(_) { return none }
  deadline = @due(robot)
  Window { from: deadline - @policy.grace, until: deadline }
}

// If this robot is in the test that decides a recheck, returns how long that may last. A router
// can forget a link in a drop at any time in the silence, so the line is watched for all of it.
pub fn Farm.deciding_test(self, robot: RobotName) -> Window? {
  test = try @test
  if test.robot != robot or not @pace.hangs_on(test.silence) { return none }
  link = @live_link(robot)
  Window { from: link.silence_began, until: link.abandoned_at(@policy.grace) }
}

pub spec fn Farm.is_summoned_until(self, time: Moment) -> Bool {
  @summons is some(current) and current.until >= time
}

// Has the farm show that it's within reach for all of this window, and once after it, so that no
// verdict waits for a heartbeat that those pings have put off. A farm with no link can't.
pub fn Farm.summon(edit self, window: Window) {
  claim if @is_connected() { @is_summoned_until(window.until) }
  claim if @is_connected() { @summons?.since == (old @summons?.since else window.from) }

  if not @is_connected() { return }
  current = @summons else Summons { since: window.from, until: window.until }
  @summons = Summons { ..current, until: max(current.until, window.until) }
}

pub fn Farm.is_summoned(self) -> Bool { @summons is not none }

pub fn Farm.dismiss(edit self) { @summons = none }

// One link answers for the farm. The one that was heard last is the likeliest to be alive.
fn Farm.is_witness(self, link: Link) -> Bool {
  not @robots.any((_, robot) => {
    robot.presence is :linked(other)
      and (other.relay_heard, Int(other.id)) > (link.relay_heard, Int(link.id))
  })
}

// The farm hasn't been heard from since before this drop, which is a long one, and it was summoned
// for some of the time that the drop and the loss have in common.
spec fn Farm.is_unheard_through(self, drop: Window, loss: Loss, now: Moment) -> Bool {
  @summons is some(current)
    and current.since <= drop.from
    and drop.until <= now
    and drop.overlaps(loss.window)
    and loss.window.from <= current.until
    and 4 * (drop.until - drop.from).micros() > 3 * @policy.grace.micros() + 3
}

// Whatever ends a drop leaves the drop on record.
spec fn Farm.remembers_drops(self, before: Farm, now: Moment) -> Bool {
  every drop: Window, loss: Loss {
    if before.is_unheard_through(drop, loss, now) { @history.explains(loss) }
  }
}

// Records that something has arrived from the farm.
fn Farm.show_reach(edit self, now: Moment) {
  claim @remembers_drops(old self, now)
  claim if now <= (old @summons?.until else now) { @summons?.until == old @summons?.until }

  current = @summons else return
  if current.gap(@policy.grace, now) is some(gap) { @history.add(gap) }
  @summons = if now > current.until { none } else { Summons { ..current, since: now } }
}

// ## Verdicts

// Returns the time up to which all of this farm's losses are known.
pub fn Farm.accounted_until(self, now: Moment) -> Moment {
  claim every _, robot in @robots {
    if robot.presence is :linked(link) { result <= link.relay_heard }
  }

  var earliest = now
  for _, robot in @robots {
    if robot.presence is :linked(link) { earliest = min(earliest, link.relay_heard) }
  }

  earliest
}

// The farm had no link at some time in this loss, and had lost its last one within a day.
spec fn Farm.is_blacked_out(self, loss: Loss, now: Moment) -> Bool {
  @last_link_lost is some(last)
    and not loss.is_expected
    and last.window.until <= loss.window.until
    and loss.window.from <= min(now, last.window.until + 24h)
}

// The farm lost a link at the time, or had none, or was a witness and was cut off for most of the
// grace, even if it kept its links.
pub spec fn Farm.has_vanished(self, loss: Loss, now: Moment) -> Bool {
  @history.explains(loss)
    or @is_blacked_out(loss, now)
    or any drop: Window { @is_unheard_through(drop, loss, now) }
}

// Says what became of this farm at the time of another's loss.
pub fn Farm.testify(self, loss: Loss, now: Moment) -> Testimony {
  claim if @has_vanished(loss, now) { result is :vanished }

  is_blacked_out = @last_link_lost is some(last) and last.blackout(now).explains(loss)
  is_silent = @summons?.gap(@policy.grace, now) is some(gap) and gap.explains(loss)
  @testimony(is_blacked_out or is_silent or @history.explains(loss))
}

// The same, but a farm whose robots have come back no longer counts as vanished.
pub fn Farm.testify_now(self, loss: Loss) -> Testimony {
  @testimony(@robots.any((_, robot) => {
    robot.presence is :away(absence) and absence.loss.explains(loss)
  }))
}

fn Farm.testimony(self, has_vanished: Bool) -> Testimony {
  if has_vanished { return :vanished }
  if @is_connected() { :stayed } else { :absent }
}

// A verdict waits for the robot, and for each neighbor's next heartbeat. That costs no data.
pub fn Inquiry.is_ready(self, region_accounted_until: Moment, now: Moment) -> Bool {
  region_accounted_until > @loss.window.until and (@came_back_on_time or now > @back_by)
}

// Ends the inquiry, given the testimony of every other farm in the region.
pub fn Farm.conclude(edit self, neighbors: [Testimony], jitter: Jitter, now: Moment) -> Verdict {
  spec vanished = neighbors.count(farm => farm is :vanished)
  spec stayed = neighbors.count(farm => farm is :stayed)

  // A loss that a twentieth of the neighbors shared teaches nothing about the router.
  claim if vanished >= 1 and stayed <= 19 * vanished {
    @pace.survived == old @pace.survived and @pace.ceiling == old @pace.ceiling
  }

  // A shorter interval is one that a recheck has just survived.
  claim @pace.survived == old @pace.survived or @pace.survived == old @pace.recheck

  // A try of the ceiling shortens nothing. Only a timeout in a whole one puts off the next.
  claim if old @inquiry is some(lost) and old @pace.ceiling?.silence == lost.test.silence {
    @pace.survived == old @pace.survived
      and if lost.was_cut_short or result is not :idle_timeout {
        @pace.ceiling == old @pace.ceiling
      } else {
        old @pace.ceiling is some(tried)
          and @pace.ceiling?.found == now
          and @pace.ceiling?.wait == min(tried.wait * 2, 168h)
      }
  }

  inquiry = @inquiry.take() else panic("the caller has checked that there's an inquiry")
  verdict = outage.judge(neighbors, inquiry.came_back_on_time)
  match verdict {
    :idle_timeout if inquiry.was_cut_short and @pace.is_retry(inquiry.test.silence) => {}
    :idle_timeout => @pace.time_out(inquiry.test.silence, now)
    :regional_outage | :local_outage => {
      @pace.set_back(inquiry.loss.window.until - inquiry.loss.window.from, jitter, now)
    }
  }

  verdict
}
