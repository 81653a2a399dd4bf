// When this farm needs witnesses, and how it answers as one.
part of farm

// If losing this robot's ping would count against the farm's interval, returns the time that it has
// left to be answered in. The neighbors have to show that the line was up then.
pub fn Farm.ping_at_stake(self, robot: RobotName) -> Window? {
  if not @pace.is_in_doubt() or not @is_testing(robot) { return none }
  ping = try @live_link(robot).ping
  if @kind_of_loss(robot, ping.silence) is not :test(_) { return none }
  deadline = @due(robot)
  Window { from: deadline - @policy.grace, until: deadline }
}

// If this robot is in the test that decides a recheck, returns how long that may last. A router
// can forget a link in a drop at any time in the silence, so the line is watched for all of it.
pub fn Farm.deciding_test(self, robot: RobotName) -> Window? {
  test = try @test
  if test.robot != robot or not @pace.hangs_on(test.silence) { return none }
  link = @live_link(robot)
  Window { from: link.silence_began, until: link.abandoned_at(@policy.grace) }
}

pub spec fn Farm.is_summoned_until(self, time: Moment) -> Bool {
  @summons is some(current) and current.until >= time
}

// Has the farm show that it's within reach for all of this window, and once after it, so that no
// verdict waits for a heartbeat that those pings have put off. A farm with no link can't.
pub fn Farm.summon(edit self, window: Window) {
  claim if @is_connected() { @is_summoned_until(window.until) }
  claim if @is_connected() { @summons?.since == (old @summons?.since else window.from) }

  if not @is_connected() { return }
  current = @summons else Summons { since: window.from, until: window.until }
  @summons = Summons { ..current, until: max(current.until, window.until) }
}

pub fn Farm.is_summoned(self) -> Bool { @summons is not none }

pub fn Farm.dismiss(edit self) { @summons = none }

// One link answers for the farm. The one that was heard last is the likeliest to be alive.
fn Farm.is_witness(self, link: Link) -> Bool {
  not @robots.any((_, robot) => {
    robot.presence is :linked(other)
      and (other.relay_heard, Int(other.id)) > (link.relay_heard, Int(link.id))
  })
}

// The farm hasn't been heard from since before this drop, which is a long one, and it was summoned
// for some of the time that the drop and the loss have in common.
spec fn Farm.is_unheard_through(self, drop: Window, loss: Loss, now: Moment) -> Bool {
  @summons is some(current)
    and current.since <= drop.from
    and drop.until <= now
    and drop.overlaps(loss.window)
    and loss.window.from <= current.until
    and 4 * (drop.until - drop.from).micros() > 3 * @policy.grace.micros() + 3
}

// Whatever ends a drop leaves the drop on record.
spec fn Farm.remembers_drops(self, before: Farm, now: Moment) -> Bool {
  every drop: Window, loss: Loss {
    if before.is_unheard_through(drop, loss, now) { @history.explains(loss) }
  }
}

// Records that something has arrived from the farm.
fn Farm.show_reach(edit self, now: Moment) {
  claim @remembers_drops(old self, now)
  claim if now <= (old @summons?.until else now) { @summons?.until == old @summons?.until }

  current = @summons else return
  if current.gap(@policy.grace, now) is some(gap) { @history.add(gap) }
  @summons = if now > current.until { none } else { Summons { ..current, since: now } }
}
