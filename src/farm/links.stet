// A link's life: signing in, pings and their answers, and the silence that each begins.
part of farm

spec fn Farm.leaves_others_alone(self, before: Farm, robot: RobotName) -> Bool {
  every other: RobotName {
    other == robot
      or (@robots.get(other) == before.robots.get(other)
        and @sessions.get(other) == before.sessions.get(other))
  }
}

// Starts a new link, in place of any that the robot still seems to have.
pub fn Farm.connect(edit self, robot: RobotName, id: LinkId, now: Moment) {
  // Dialing again doesn't hide that the old link was lost, or that the farm was out of reach.
  claim every loss: Loss {
    if (old self).is_lost_with(robot, loss, now) { @history.explains(loss) }
  }

  claim every loss: Loss {
    if (old self).link(robot) is none and (old self).is_blacked_out(loss, now) {
      @history.explains(loss)
    }
  }

  claim @remembers_drops(old self, now)
  claim @link(robot) is some(after)
    and after.id == id
    and after.silence_began == now
    and after.robot_heard == now
    and after.ping is none
  claim @leaves_others_alone(old self, robot)
  claim if @sessions.has(robot) { (old @sessions).has(robot) }
  claim @respects_plans(robot) and @respects_setting(robot)

  if @link(robot) is not none { @lose(robot, :openly, now) }
  if edit @inquiry is some(inquiry) and inquiry.test.robot == robot and now <= inquiry.back_by {
    inquiry.came_back_on_time = true
  }

  if @last_link_lost.take() is some(loss) { @history.add(loss.blackout(now)) }
  @begin_silence(robot, id, true, now)
}

pub fn Farm.ping(edit self, robot: RobotName, now: Moment) {
  require @live_link(robot).ping is none

  // A silence is never taken to be longer than it was.
  claim @link(robot) is some(after)
    and after.ping is some(ping)
    and ping.silence <= if after.is_silent { now - after.relay_heard } else { 0s }
  claim @link(robot) is some(after)
    and after.ping?.is_in_session == @sessions.has(robot)
    and old @link(robot) == Link { ..after, ping: none }
  claim @leaves_others_alone(old self, robot)

  link = @live_link(robot)
  is_early = now < link.next_ping(@allowed_silence(robot))
  is_in_session = @sessions.has(robot)
  ping = Ping { at: now, silence: link.silence(now), is_early, is_in_session }
  @robots[robot].presence = :linked(Link { ..link, ping })
}

// Records the answer to the ping that's out.
pub fn Farm.answer(edit self, robot: RobotName, now: Moment) {
  // The farm is credited with the silence that came before the ping, and no more.
  claim old @link(robot) is some(before)
    and before.ping is some(sent)
    and @pace.survived
      == max(old @pace.survived, if before.was_held_up { 0s } else { sent.silence })

  // The next silence starts now, and counts only if no session's frames can cross in it.
  claim @link(robot) is some(after)
    and after.silence_began == now
    and after.robot_heard == now
    and after.ping is none
    and after.is_silent
      == not (@sessions.has(robot) or (old self).link(robot)?.ping?.is_in_session == true)
  claim @leaves_others_alone(old self, robot)
  claim @remembers_drops(old self, now)
  claim @respects_plans(robot) and @respects_setting(robot)

  link = @live_link(robot)
  ping = link.ping else panic("the caller has checked that a ping is out")
  if not link.was_held_up { @pace.survive(ping.silence) }

  // A late answer can bring the farm to its set interval while another robot is being tested.
  if @test is some(test) and (test.robot == robot or @pace.is_needless(test.silence)) {
    @test = none
  }

  @begin_silence(robot, link.id, not ping.is_in_session, now)

  // A ping that was held up for so long has told the robot the wrong time for its turn.
  if ping.is_early and now > ping.at + @policy.grace { @want(robot) }
}

// A link is drained if no frame of an earlier session can still be on it.
fn Farm.begin_silence(edit self, robot: RobotName, id: LinkId, is_drained: Bool, now: Moment) {
  proved require not @is_testing(robot)

  claim @respects_plans(robot) and @respects_setting(robot)

  // A test that's running is left to finish.
  claim if old @test is not none { @test == old @test }
  claim @remembers_drops(old self, now)

  @show_reach(now)
  must_rest = @inquiry is not none or @is_summoned()
  var promise = Promise { silence: @allowed_silence(robot), was_long: false }
  if is_drained
      and @test is none
      and @sessions.is_empty()
      and @pace.next_test(@policy, must_rest, now) is some(silence)
      and not @must_put_off(robot, silence, now) {
    promise = Promise { silence, was_long: @is_long(silence) }
    @test = Test { robot, silence }
  }

  @robots[robot].presence = :linked(Link {
    id,
    promise,
    silence_began: now,
    relay_heard: now,
    frame_sent: now,
    robot_heard: now,
    is_silent: is_drained and not @sessions.has(robot),
  })
}

// Records input other than the answer to a ping.
pub fn Farm.hear(edit self, robot: RobotName, now: Moment) {
  claim @link(robot) is some(after) and not after.is_silent and after.relay_heard == now
  claim @remembers_drops(old self, now)

  // The link is alive, so the robot has heard all that it was sent, even if it has yet to answer.
  link = @live_link(robot)
  robot_heard = max(link.frame_sent, link.ping?.at else link.frame_sent)
  @robots[robot].presence =
    :linked(Link { ..link, relay_heard: now, robot_heard, is_silent: false })
  @show_reach(now)
}

// Records that frames other than a ping are going out. The robot is taken to hear them, unless they
// follow a ping that's unanswered.
pub fn Farm.send(edit self, robot: RobotName, now: Moment) {
  link = @live_link(robot)
  robot_heard = if link.ping is none { now } else { link.robot_heard }
  @robots[robot].presence = :linked(Link { ..link, frame_sent: now, robot_heard })
}

// Records that the router is seeing less of this silence than the relay is. A loss in it still
// counts, since a router that forgets in part of a silence would forget in all of it.
pub fn Farm.hold_up(edit self, robot: RobotName) {
  @robots[robot].presence = :linked(Link { ..@live_link(robot), was_held_up: true })
}

fn Farm.want(edit self, robot: RobotName) {
  @robots[robot].presence = :linked(Link { ..@live_link(robot), is_wanted: true })
}
