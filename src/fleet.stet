// The state that all connections share. Nothing here waits, and each method is given the time.
//
// This file has the state, and the claims that every method keeps. Each subject has a part in
// fleet/. What concerns just one farm is in the part of the same name in farm/.
part fleet/links, fleet/whereabouts, fleet/witnesses, fleet/verdicts
part fleet/sessions, fleet/lines, fleet/visits, fleet/settings

import shared_state { SharedState, Table, Tx, Visitor }
import tasks
import ./booking { Booking }
import ./farm { Ending, Farm, Inquiry, Ticket }
import ./frames { FromRobot, ToRobot, Violation }
import ./link { Link, LinkId }
import ./outage { Loss, Testimony, Window }
import ./pace { Jitter, Lesson, Pace, Setting }
import ./policy { Policy }
import ./roster { RobotName, farm_of }
import ./session { Session, SessionId, Stage }
import ./summons
import ./turns { Turn }

const farm_changed = tasks.Notify.new()
const session_changed = tasks.Notify.new()
const came_first = tasks.Notify.new()

pub shared port Shared = SharedState<Fleet>

pub type Fleet {
  policy: Policy,
  farms: Table<Text, Farm> = Table(),
  regions: Table<Text, List<Text>> = Table(),           // The names of each region's farms.
  outboxes: Table<RobotName, List<ToRobot>> = Table(),  // One for each robot that's connected.
  sessions: Table<SessionId, Session> = Table(),        // Each is kept until its technician leaves.
  roll_calls: Table<Text, Moment> = Table(),            // When each region's latest one ends.
  last_id: Int = 0,
}
  // A region lists all of its farms, once each, and no others.
  claim every region: Text, farm: Text {
    (@regions.get(region)?.count_of(farm) else 0)
      == Int(@farms.has(farm) and roster.region_of(farm) == region)
  }

  // No session's id is used again.
  claim every id: SessionId {
    if @sessions.has(id) { Int(id) <= @last_id }
  }
  claim every method except [farm_to_edit, session_to_edit] { @last_id >= old @last_id }

  // A session has its robot to itself, and the robot's farm knows of it.
  claim every id: SessionId {
    if @sessions.get(id) is some(session) and session.stage is :knocking | :open {
      @session_of(session.robot) == id and @link_of(session.robot) is not none
    }
  }
  claim every robot: RobotName {
    if @session_of(robot) is some(id) {
      @sessions.get(id) is some(session)
        and session.robot == robot
        and session.stage is :knocking | :open
    }
  }

  // A link that a session's frames may cross is credited with no silence.
  claim every id: SessionId {
    if @sessions.get(id) is some(session) and session.stage is :open { @is_carrying(session.robot) }
  }
  claim every robot: RobotName {
    if @outbox(robot).any(frame => frame.is_for_session()) { @is_carrying(robot) }
  }

  // Only a verdict or a setting shortens a farm's interval.
  claim every method except [conclude, set, farm_to_edit, session_to_edit] {
    every name: Text {
      if (old self).farms.get(name) is some(before) {
        @farms.get(name) is some(after)
          and after.pace.interval() >= before.pace.interval()
          and after.pace.survived >= before.pace.survived
      }
    }
  }

  // Only a technician changes a farm's setting.
  claim every method except [set, farm_to_edit, session_to_edit] {
    every name: Text {
      @farms.get(name)?.pace.setting == (old self).farms.get(name)?.pace.setting
    }
  }

  // Only a robot's answer adds to what a farm has survived, or opens a session.
  claim every method except [receive, receive_pong, farm_to_edit, session_to_edit] {
    every name: Text { @survived(name) <= (old self).survived(name) }
  }
  claim every method except [receive, receive_pong, open_session, farm_to_edit, session_to_edit] {
    every id: SessionId {
      if @stage_of(id) == :open { (old self).stage_of(id) == :open }
    }
  }

  // A robot keeps its turn.
  claim every method except [farm_to_edit, session_to_edit] {
    every robot: RobotName { @turn_of(robot) == (old self).turn_of(robot) }
  }

  // A robot is given out only by `knock`, and only technicians change its line.
  claim every method except [knock, farm_to_edit, session_to_edit] {
    every robot: RobotName {
      @session_of(robot) is none or @session_of(robot) == (old self).session_of(robot)
    }
  }
  claim every method except [join_line, leave_line, farm_to_edit, session_to_edit] {
    every robot: RobotName { @line_for(robot) == (old self).line_for(robot) }
  }

  // A session never changes robots, and only these methods move its bytes. Each says how.
  claim every method except [farm_to_edit, session_to_edit] {
    every id: SessionId {
      if @robot_of(id) is some(robot) and Int(id) <= old @last_id {
        (old self).robot_of(id) == robot
      }
    }
  }
  claim every method except [receive, collect, leave, farm_to_edit, session_to_edit] {
    every id: SessionId {
      @bytes_for_technician(id) == (old self).bytes_for_technician(id)
    }
  }
  claim every method except [
    forward,
    tell,
    poll,
    connect,
    disconnect,
    cut_off,
    farm_to_edit,
    session_to_edit,
  ] {
    every robot: RobotName { @data_for(robot) == (old self).data_for(robot) }
  }

  // Only these methods change what a robot has yet to acknowledge, or say that it ended a session.
  claim every method except [forward, receive, leave, farm_to_edit, session_to_edit] {
    every id: SessionId { @unacknowledged(id) == (old self).unacknowledged(id) }
  }
  claim every method except [receive, end_session, farm_to_edit, session_to_edit] {
    every id: SessionId {
      if @stage_of(id) == :closed { (old self).stage_of(id) == :closed }
    }
  }

spec fn Fleet.turn_of(self, robot: RobotName) -> Turn? {
  @farms.get(farm_of(robot))?.robots.get(robot)?.turn
}

spec fn Fleet.is_turn_in(self, robot: RobotName, wait: Duration, now: Moment) -> Bool {
  @turn_of(robot) is some(turn) and wait == turn.next_after(now) - now
}

spec fn Fleet.robot_of(self, id: SessionId) -> RobotName? { @sessions.get(id)?.robot }

spec fn Fleet.bytes_for_technician(self, id: SessionId) -> [u8] {
  if @sessions.get(id) is some(session) { session.from_robot } else { [] }
}

spec fn Fleet.unacknowledged(self, id: SessionId) -> Int {
  session.window - (@sessions.get(id)?.room else session.window)
}

spec fn data_in(frames: [ToRobot]) -> [ToRobot] { frames.filter(frame => frame is :data(_, _)) }

spec fn Fleet.data_for(self, robot: RobotName) -> [ToRobot] { data_in(@outbox(robot)) }

spec fn Fleet.keeps_other_outboxes(self, before: Fleet, robot: RobotName) -> Bool {
  every other: RobotName {
    other == robot or identical(@outboxes.get(other), before.outboxes.get(other))
  }
}

spec fn Fleet.survived(self, farm: Text) -> Duration { @farms.get(farm)?.pace.survived else 0s }

spec fn Fleet.stage_of(self, id: SessionId) -> Stage? { @sessions.get(id)?.stage }

spec fn Fleet.link_of(self, robot: RobotName) -> Link? {
  :linked(link) = try @farms.get(farm_of(robot))?.robots.get(robot)?.presence else return none
  link
}

spec fn Fleet.session_of(self, robot: RobotName) -> SessionId? {
  @farms.get(farm_of(robot))?.sessions.get(robot)
}

spec fn Fleet.line_for(self, robot: RobotName) -> [Ticket] {
  if @farms.get(farm_of(robot)) is some(farm) { farm.line(robot) } else { [] }
}

spec fn Fleet.outbox(self, robot: RobotName) -> [ToRobot] { @outboxes.get(robot) else [] }

// The link isn't silent now. If a ping is out, neither the silence before it nor the one after
// its answer will count.
spec fn Fleet.is_carrying(self, robot: RobotName) -> Bool {
  @link_of(robot) is some(link)
    and not link.is_silent
    and if link.ping is some(ping) { ping.silence == 0s and ping.is_in_session }
}

pub fn Fleet.visit_tables(edit self, edit visitor: Visitor) {
  @farms.visit(edit visitor)
  @regions.visit(edit visitor)
  @outboxes.visit(edit visitor)
  @sessions.visit(edit visitor)
  @roll_calls.visit(edit visitor)
}

pub fn Fleet.new(
  policy: Policy,
  turns: Map<RobotName, Turn>,
  lessons: Map<Text, Lesson>,
  now: Moment,
) -> Fleet {
  claim every robot, turn in turns { result.turn_of(robot) == turn }

  var fleet = Fleet { policy }
  members = turns.keys().group_by(robot => farm_of(robot))
  for name, robots in members {
    invariant every robot, turn in turns {
      _rest.has(farm_of(robot)) or fleet.turn_of(robot) == turn
    }

    invariant every done: Text {
      if fleet.farms.has(done) { not _rest.has(done) }
    }

    invariant every region: Text, farm: Text {
      (fleet.regions.get(region)?.count_of(farm) else 0)
        == Int(fleet.farms.has(farm) and roster.region_of(farm) == region)
    }

    lesson = lessons.get(name) else Lesson {}
    pairs = robots.map(robot => (robot, turns[robot]))
    prove every robot, _ in turns {
      if farm_of(robot) == name { robots.has(robot) }
    }

    prove every pair in pairs { turns.get(pair.0) == pair.1 }
    added = Farm(policy, pairs, lesson, now)
    prove every index in 0..robots.size {
      pairs[index].0 == robots[index] and added.robots.has(robots[index])
    }

    prove every robot in robots { added.robots.get(robot)?.turn == turns.get(robot) }
    fleet.farms.put(name, added)
    fleet.regions.get_or_insert(roster.region_of(name), []).push(name)
  }

  fleet
}

pub fn Fleet.has(self, robot: RobotName) -> Bool {
  @farms.get(farm_of(robot)) is some(farm) and farm.robots.has(robot)
}

pub fn Fleet.has_farm(self, farm: Str) -> Bool { @farms.has(farm) }

pub fn Fleet.pace(self, farm: Str) -> Pace { @farms.at(farm).pace }

// Returns each farm's lesson, if it isn't the one in `saved`.
pub fn Fleet.new_lessons(self, saved: Map<Text, Lesson>) -> List<(Text, Lesson)> {
  @farms
    .keys_where((name, farm) => farm.pace.lesson() != (saved.get(name) else Lesson {}))
    .map(name => (name, @pace(name).lesson()))
}

fn Fleet.farm(self, robot: RobotName) -> read Farm { @farms.at(farm_of(robot)) }

// Every change to a farm goes through this. A change to one robot can bring another's ping forward,
// so it wakes them all, and any technician who is waiting on the farm. A caller that turns that off
// says why nobody needs waking.
fn Fleet.farm_to_edit(edit self, edit tx: Tx, farm: Text, wakes: Bool = true) -> edit Farm {
  if wakes { tx.wake_all(farm_news(farm)) }
  @farms.at_to_edit(farm)
}

pub fn farm_news(farm: Str) -> tasks.Notify { farm_changed.derive_from_text(farm) }

pub fn news_for(robot: RobotName) -> tasks.Notify { farm_news(farm_of(robot)) }

fn Fleet.new_id(edit self) -> Int {
  @last_id += 1
  @last_id
}

fn Fleet.tell(edit self, edit tx: Tx, robot: RobotName, take frame: ToRobot) {
  proved require if frame.is_for_session() { @is_carrying(robot) }

  claim @outbox(robot) == (old self).outbox(robot) + [old frame]
  claim @keeps_other_outboxes(old self, robot)

  @outboxes.at_to_edit(robot).push(frame)
  tx.wake_all(news_for(robot))
}
