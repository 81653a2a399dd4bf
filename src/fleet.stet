// The state that all connections share. Nothing here waits, and each method is given the time.
part witnesses, verdicts

import shared_state { SharedState, Table, Tx, Visitor }
import tasks
import ./booking { Booking }
import ./farm { Ending, Farm, Inquiry, Ticket }
import ./frames { FromRobot, ToRobot, Violation }
import ./link { Link, LinkId }
import ./outage { Loss, Testimony, Window }
import ./pace { Jitter, Lesson, Pace, Setting }
import ./policy { Policy }
import ./roster { RobotName, farm_of }
import ./session { Session, SessionId, Stage }
import ./summons
import ./turns { Turn }

const farm_changed = tasks.Notify.new()
const session_changed = tasks.Notify.new()
const came_first = tasks.Notify.new()

pub shared port Shared = SharedState<Fleet>

pub type Fleet {
  policy: Policy,
  farms: Table<Text, Farm> = Table(),
  regions: Table<Text, List<Text>> = Table(),           // The names of each region's farms.
  outboxes: Table<RobotName, List<ToRobot>> = Table(),  // One for each robot that's connected.
  sessions: Table<SessionId, Session> = Table(),        // Each is kept until its technician leaves.
  roll_calls: Table<Text, Moment> = Table(),            // When each region's latest one ends.
  last_id: Int = 0,
}
  // A region lists all of its farms, once each, and no others.
  claim every region: Text, farm: Text {
    (@regions.get(region)?.count_of(farm) else 0)
      == Int(@farms.has(farm) and roster.region_of(farm) == region)
  }

  // No session's id is used again.
  claim every id: SessionId {
    if @sessions.has(id) { Int(id) <= @last_id }
  }
  claim every method except [farm_to_edit, session_to_edit] { @last_id >= old @last_id }

  // A session has its robot to itself, and the robot's farm knows of it.
  claim every id: SessionId {
    if @sessions.get(id) is some(session) and session.stage is :knocking | :open {
      @session_of(session.robot) == id and @link_of(session.robot) is not none
    }
  }
  claim every robot: RobotName {
    if @session_of(robot) is some(id) {
      @sessions.get(id) is some(session)
        and session.robot == robot
        and session.stage is :knocking | :open
    }
  }

  // A link that a session's frames may cross is credited with no silence.
  claim every id: SessionId {
    if @sessions.get(id) is some(session) and session.stage is :open { @is_carrying(session.robot) }
  }
  claim every robot: RobotName {
    if @outbox(robot).any(frame => frame.is_for_session()) { @is_carrying(robot) }
  }

  // Only a verdict or a setting shortens a farm's interval.
  claim every method except [conclude, set, farm_to_edit, session_to_edit] {
    every name: Text {
      if (old self).farms.get(name) is some(before) {
        @farms.get(name) is some(after)
          and after.pace.interval() >= before.pace.interval()
          and after.pace.survived >= before.pace.survived
      }
    }
  }

  // Only a technician changes a farm's setting.
  claim every method except [set, farm_to_edit, session_to_edit] {
    every name: Text {
      @farms.get(name)?.pace.setting == (old self).farms.get(name)?.pace.setting
    }
  }

  // Only a robot's answer adds to what a farm has survived, or opens a session.
  claim every method except [receive, receive_pong, farm_to_edit, session_to_edit] {
    every name: Text { @survived(name) <= (old self).survived(name) }
  }
  claim every method except [receive, receive_pong, open_session, farm_to_edit, session_to_edit] {
    every id: SessionId {
      if @stage_of(id) == :open { (old self).stage_of(id) == :open }
    }
  }

  // A robot keeps its turn.
  claim every method except [farm_to_edit, session_to_edit] {
    every robot: RobotName { @turn_of(robot) == (old self).turn_of(robot) }
  }

  // A robot is given out only by `knock`, and only technicians change its line.
  claim every method except [knock, farm_to_edit, session_to_edit] {
    every robot: RobotName {
      @session_of(robot) is none or @session_of(robot) == (old self).session_of(robot)
    }
  }
  claim every method except [join_line, leave_line, farm_to_edit, session_to_edit] {
    every robot: RobotName { @line_for(robot) == (old self).line_for(robot) }
  }

  // A session never changes robots, and only these methods move its bytes. Each says how.
  claim every method except [farm_to_edit, session_to_edit] {
    every id: SessionId {
      if @robot_of(id) is some(robot) and Int(id) <= old @last_id {
        (old self).robot_of(id) == robot
      }
    }
  }
  claim every method except [receive, collect, leave, farm_to_edit, session_to_edit] {
    every id: SessionId {
      @bytes_for_technician(id) == (old self).bytes_for_technician(id)
    }
  }
  claim every method except [
    forward,
    tell,
    poll,
    connect,
    disconnect,
    cut_off,
    farm_to_edit,
    session_to_edit,
  ] {
    every robot: RobotName { @data_for(robot) == (old self).data_for(robot) }
  }

  // Only these methods change what a robot has yet to acknowledge, or say that it ended a session.
  claim every method except [forward, receive, leave, farm_to_edit, session_to_edit] {
    every id: SessionId { @unacknowledged(id) == (old self).unacknowledged(id) }
  }
  claim every method except [receive, end_session, farm_to_edit, session_to_edit] {
    every id: SessionId {
      if @stage_of(id) == :closed { (old self).stage_of(id) == :closed }
    }
  }

spec fn Fleet.turn_of(self, robot: RobotName) -> Turn? {
  @farms.get(farm_of(robot))?.robots.get(robot)?.turn
}

spec fn Fleet.is_turn_in(self, robot: RobotName, wait: Duration, now: Moment) -> Bool {
  @turn_of(robot) is some(turn) and wait == turn.next_after(now) - now
}

spec fn Fleet.robot_of(self, id: SessionId) -> RobotName? { @sessions.get(id)?.robot }

spec fn Fleet.bytes_for_technician(self, id: SessionId) -> [u8] {
  if @sessions.get(id) is some(session) { session.from_robot } else { [] }
}

spec fn Fleet.unacknowledged(self, id: SessionId) -> Int {
  session.window - (@sessions.get(id)?.room else session.window)
}

spec fn data_in(frames: [ToRobot]) -> [ToRobot] { frames.filter(frame => frame is :data(_, _)) }

spec fn Fleet.data_for(self, robot: RobotName) -> [ToRobot] { data_in(@outbox(robot)) }

spec fn Fleet.keeps_other_outboxes(self, before: Fleet, robot: RobotName) -> Bool {
  every other: RobotName {
    other == robot or identical(@outboxes.get(other), before.outboxes.get(other))
  }
}

spec fn Fleet.survived(self, farm: Text) -> Duration { @farms.get(farm)?.pace.survived else 0s }

spec fn Fleet.stage_of(self, id: SessionId) -> Stage? { @sessions.get(id)?.stage }

spec fn Fleet.link_of(self, robot: RobotName) -> Link? {
  :linked(link) = try @farms.get(farm_of(robot))?.robots.get(robot)?.presence else return none
  link
}

spec fn Fleet.session_of(self, robot: RobotName) -> SessionId? {
  @farms.get(farm_of(robot))?.sessions.get(robot)
}

spec fn Fleet.line_for(self, robot: RobotName) -> [Ticket] {
  if @farms.get(farm_of(robot)) is some(farm) { farm.line(robot) } else { [] }
}

spec fn Fleet.outbox(self, robot: RobotName) -> [ToRobot] { @outboxes.get(robot) else [] }

// The link isn't silent now. If a ping is out, neither the silence before it nor the one after
// its answer will count.
spec fn Fleet.is_carrying(self, robot: RobotName) -> Bool {
  @link_of(robot) is some(link)
    and not link.is_silent
    and if link.ping is some(ping) { ping.silence == 0s and ping.is_in_session }
}

pub fn Fleet.visit_tables(edit self, edit visitor: Visitor) {
  @farms.visit(edit visitor)
  @regions.visit(edit visitor)
  @outboxes.visit(edit visitor)
  @sessions.visit(edit visitor)
  @roll_calls.visit(edit visitor)
}

pub fn Fleet.new(
  policy: Policy,
  turns: Map<RobotName, Turn>,
  lessons: Map<Text, Lesson>,
  now: Moment,
) -> Fleet {
  claim every robot, turn in turns { result.turn_of(robot) == turn }

  var fleet = Fleet { policy }
  members = turns.keys().group_by(robot => farm_of(robot))
  for name, robots in members {
    invariant every robot, turn in turns {
      _rest.has(farm_of(robot)) or fleet.turn_of(robot) == turn
    }

    invariant every done: Text {
      if fleet.farms.has(done) { not _rest.has(done) }
    }

    invariant every region: Text, farm: Text {
      (fleet.regions.get(region)?.count_of(farm) else 0)
        == Int(fleet.farms.has(farm) and roster.region_of(farm) == region)
    }

    lesson = lessons.get(name) else Lesson {}
    pairs = robots.map(robot => (robot, turns[robot]))
    prove every robot, _ in turns {
      if farm_of(robot) == name { robots.has(robot) }
    }

    prove every pair in pairs { turns.get(pair.0) == pair.1 }
    added = Farm(policy, pairs, lesson, now)
    prove every index in 0..robots.size {
      pairs[index].0 == robots[index] and added.robots.has(robots[index])
    }

    prove every robot in robots { added.robots.get(robot)?.turn == turns.get(robot) }
    fleet.farms.put(name, added)
    fleet.regions.get_or_insert(roster.region_of(name), []).push(name)
  }

  fleet
}

pub fn Fleet.pace(self, farm: Str) -> Pace { @farms.at(farm).pace }

// Returns each farm's lesson, if it isn't the one in `saved`.
pub fn Fleet.new_lessons(self, saved: Map<Text, Lesson>) -> List<(Text, Lesson)> {
  @farms
    .keys_where((name, farm) => farm.pace.lesson() != (saved.get(name) else Lesson {}))
    .map(name => (name, @pace(name).lesson()))
}

fn Fleet.farm(self, robot: RobotName) -> read Farm { @farms.at(farm_of(robot)) }

// Every change to a farm goes through this. A change to one robot can bring another's ping forward,
// so it wakes them all, and any technician who is waiting on the farm. A caller that turns that off
// says why nobody needs waking.
fn Fleet.farm_to_edit(edit self, edit tx: Tx, farm: Text, wakes: Bool = true) -> edit Farm {
  if wakes { tx.wake_all(farm_news(farm)) }
  @farms.at_to_edit(farm)
}

pub fn farm_news(farm: Str) -> tasks.Notify { farm_changed.derive_from_text(farm) }

pub fn news_for(robot: RobotName) -> tasks.Notify { farm_news(farm_of(robot)) }

fn Fleet.new_id(edit self) -> Int {
  @last_id += 1
  @last_id
}

fn Fleet.tell(edit self, edit tx: Tx, robot: RobotName, take frame: ToRobot) {
  proved require if frame.is_for_session() { @is_carrying(robot) }

  claim @outbox(robot) == (old self).outbox(robot) + [old frame]
  claim @keeps_other_outboxes(old self, robot)

  @outboxes.at_to_edit(robot).push(frame)
  tx.wake_all(news_for(robot))
}

// ## Robots

// Names one connection of a robot. It has no effect once the robot has made another.
pub data Seat { robot: RobotName, link: LinkId }

// What to send to a robot now, and when to ask again.
pub data Orders { frames: List<ToRobot>, due: Moment }

spec fn Fleet.is_seated(self, seat: Seat) -> Bool { @link_of(seat.robot)?.id == seat.link }

fn Fleet.is_current(self, seat: Seat) -> Bool {
  @farm(seat.robot).link(seat.robot)?.id == seat.link
}

pub fn Fleet.connect(edit self, edit tx: Tx, robot: RobotName, now: Moment) -> Seat {
  claim @outbox(robot).first() is some(:welcome(_, cycle, until_turn))
    and @turn_of(robot) is some(turn)
    and cycle == turn.cycle
    and until_turn == turn.next_after(now) - now

  // A new link gets nothing of an earlier link's session.
  claim @is_seated(result) and result.robot == robot and Int(result.link) > old @last_id
  claim @session_of(robot) is none and @data_for(robot).is_empty()
  claim @keeps_other_outboxes(old self, robot)

  @cut_off(edit tx, robot)
  link = LinkId(@new_id())
  spec before = self
  @farm_to_edit(edit tx, farm_of(robot)).connect(robot, link, now)
  prove @session_of(robot) is none
  prove every other: RobotName {
    other == robot or @session_of(other) == before.session_of(other)
  }

  prove every other: RobotName { other == robot or @link_of(other) == before.link_of(other) }
  @watch_deciding_test(edit tx, robot)

  turn = @farm(robot).robots[robot].turn
  @outboxes.put(robot, [
    :welcome(@policy.grace, turn.cycle, turn.next_after(now) - now),
    :quiet(@farm(robot).live_link(robot).promise.silence),
  ])
  Seat { robot, link }
}

pub fn Fleet.disconnect(edit self, edit tx: Tx, seat: Seat, ending: Ending, now: Moment) {
  claim if (old self).is_seated(seat) {
    @session_of(seat.robot) is none and @outbox(seat.robot).is_empty()
  } else {
    identical(self, old self)
  }

  claim @keeps_other_outboxes(old self, seat.robot)

  if not @is_current(seat) { return }
  @cut_off(edit tx, seat.robot)
  spec before = self
  @farm_to_edit(edit tx, farm_of(seat.robot)).lose(seat.robot, ending, now)
  prove every other: RobotName {
    other == seat.robot or @session_of(other) == before.session_of(other)
  }

  prove every other: RobotName {
    other == seat.robot or @link_of(other) == before.link_of(other)
  }
}

// Drops what was waiting for a link that's ending, and tells the robot's technician, if it has one.
fn Fleet.cut_off(edit self, edit tx: Tx, robot: RobotName) {
  claim @session_of(robot) is none and @outbox(robot).is_empty()
  claim @keeps_other_outboxes(old self, robot)

  @outboxes.remove(robot)
  id = @farm(robot).sessions.get(robot) else return
  @end_session(edit tx, id, if @stage(id) is :knocking { :unanswered } else { :cut_off })
}

// Does whatever is due, and returns none if the link is over.
pub fn Fleet.poll(edit self, edit tx: Tx, seat: Seat, now: Moment) -> Orders? {
  // The robot's current link is handed all that was waiting for it, once and in order.
  claim if result is some(orders) {
    (old self).is_seated(seat)
      and (old self).outbox(seat.robot).is_prefix_of(orders.frames)
      and orders.frames[(old self).outbox(seat.robot).size..].all(frame => {
        frame is :ping(until_turn) and @is_turn_in(seat.robot, until_turn, now)
      })
      and @outbox(seat.robot).is_empty()
  }

  claim if not (old self).is_seated(seat) { identical(self, old self) }
  claim if result is none and (old self).is_seated(seat) {
    @session_of(seat.robot) is none and @outbox(seat.robot).is_empty()
  }

  claim @keeps_other_outboxes(old self, seat.robot)

  if not @is_current(seat) { return none }
  robot = seat.robot
  var frames = replace(edit @outboxes.at_to_edit(robot), [])
  if not frames.is_empty() { @record_sending(edit tx, robot, now) }
  if now >= @farm(robot).due(robot) {
    if @farm(robot).live_link(robot).ping is not none {
      @disconnect(edit tx, seat, :silently, now)
      return none
    }

    frames.push(@make_ping(edit tx, robot, now))
  }

  if @roll_call_for(robot) is some(call) and now >= call.due { @call_roll(edit tx, call) }
  Orders { frames, due: @due(robot) }
}

fn Fleet.record_sending(edit self, edit tx: Tx, robot: RobotName, now: Moment) {
  claim @link_of(robot)?.id == (old self).link_of(robot)?.id

  // This changes only when the robot would give up on its link.
  @farm_to_edit(edit tx, farm_of(robot), wakes: false).send(robot, now)
}

// Records a ping, and returns its frame. It has to go out behind all that was waiting.
fn Fleet.make_ping(edit self, edit tx: Tx, robot: RobotName, now: Moment) -> ToRobot {
  proved require @outbox(robot).is_empty()

  claim result is :ping(until_turn) and @is_turn_in(robot, until_turn, now)

  spec before = self
  @farm_to_edit(edit tx, farm_of(robot)).ping(robot, now)
  prove every other: RobotName { @session_of(other) == before.session_of(other) }
  prove every other: RobotName { other == robot or @link_of(other) == before.link_of(other) }
  prove if before.is_carrying(robot) and @session_of(robot) is not none { @is_carrying(robot) }
  :ping(@farm(robot).robots[robot].turn.next_after(now) - now)
}

fn Fleet.due(self, robot: RobotName) -> Moment {
  due = @farm(robot).due(robot)
  if @roll_call_for(robot) is some(call) { min(due, call.due) } else { due }
}

// Returns whether `poll` should be called before the time that it gave.
pub fn Fleet.has_news(self, seat: Seat, due: Moment) -> Bool {
  not @is_current(seat) or not @outboxes.at(seat.robot).is_empty() or @due(seat.robot) < due
}

// Records that something has arrived, which may be only part of a frame.
pub fn Fleet.hear(edit self, edit tx: Tx, seat: Seat, now: Moment) {
  claim if (old self).is_seated(seat) { @link_of(seat.robot)?.is_silent == false }
  claim @link_of(seat.robot)?.ping == (old self).link_of(seat.robot)?.ping

  if @is_current(seat) {
    @farm_to_edit(edit tx, farm_of(seat.robot)).hear(seat.robot, now)
  }
}

// Records that the frame which announced this silence is taking too long to arrive.
pub fn Fleet.hold_up(edit self, edit tx: Tx, seat: Seat) {
  claim if (old self).is_seated(seat) { @link_of(seat.robot)?.was_held_up == true }

  if @is_current(seat) {
    @farm_to_edit(edit tx, farm_of(seat.robot)).hold_up(seat.robot)
  }
}

// The robot is on this farm, and has a ping out that ended a silence of this length.
spec fn Fleet.has_pinged(self, robot: RobotName, farm: Text, silence: Duration) -> Bool {
  farm_of(robot) == farm and @link_of(robot)?.ping?.silence == silence
}

// What this frame, on this connection, has for this session.
spec fn Fleet.bytes_in(self, frame: FromRobot, seat: Seat, id: SessionId) -> [u8] {
  :data(named, bytes) = frame else return []
  is_own = named == id and @robot_of(id) == seat.robot and @is_seated(seat)
  if is_own and @stage_of(id) == :open { bytes } else { [] }
}

// How many of this session's bytes this frame, on this connection, acknowledges.
spec fn Fleet.acknowledged_in(self, frame: FromRobot, seat: Seat, id: SessionId) -> Int {
  :ack(named, size) = frame else return 0
  if named == id and @robot_of(id) == seat.robot and @is_seated(seat) { size } else { 0 }
}

pub fn Fleet.receive(edit self, edit tx: Tx, seat: Seat, frame: FromRobot, now: Moment) {
  spec is_answer = frame is :pong and (old self).is_seated(seat)

  // Any frame but an answer spoils the silence that it arrives in.
  claim if frame is not :pong and (old self).is_seated(seat) {
    @link_of(seat.robot)?.is_silent == false
  }

  claim every name: Text {
    if @survived(name) > (old self).survived(name) {
      is_answer and (old self).has_pinged(seat.robot, name, @survived(name))
    }
  }

  // Bytes reach a technician only from their own robot's current link, and all of those do.
  claim if succeeds {
    every id: SessionId {
      @bytes_for_technician(id)
        == (old self).bytes_for_technician(id) + (old self).bytes_in(frame, seat, id)
    }
  }

  // A session opens when its own robot answers on its current link, and at no other time.
  claim if succeeds {
    every id: SessionId {
      (@stage_of(id) == :open and (old self).stage_of(id) != :open)
        == (is_answer
          and (old self).stage_of(id) == :knocking
          and (old self).session_of(seat.robot) == id)
    }
  }

  // Only a session's own robot, on its current link, can acknowledge its bytes or close it.
  claim every id: SessionId {
    @unacknowledged(id)
      >= (old self).unacknowledged(id) - (old self).acknowledged_in(frame, seat, id)
  }

  claim every id: SessionId {
    if @stage_of(id) == :closed and (old self).stage_of(id) != :closed {
      frame == :close(id) and (old self).robot_of(id) == seat.robot and (old self).is_seated(seat)
    }
  }

  if not @is_current(seat) { return }
  @hear(edit tx, seat, now)

  // A frame for any other session is dropped, since it may have crossed with that session's CLOSE.
  robot = seat.robot
  match frame {
    :pong => @receive_pong(edit tx, robot, now)
    :data(id, bytes) => if @is_open(robot, id) {
      if not @session_to_edit(edit tx, id).add_from_robot(bytes) { fail Violation {} }
    }
    :ack(id, size) => if @is_open(robot, id) {
      if not @session_to_edit(edit tx, id).acknowledge(size) { fail Violation {} }
    }
    :close(id) => if @is_open(robot, id) { @end_session(edit tx, id, :closed) }
  }
}

fn Fleet.receive_pong(edit self, edit tx: Tx, robot: RobotName, now: Moment) {
  claim every name: Text {
    if @survived(name) > (old self).survived(name) {
      (old self).has_pinged(robot, name, @survived(name))
    }
  }

  claim if succeeds {
    every id: SessionId {
      @stage_of(id)
        == if (old self).session_of(robot) == id {
          some(Stage.open)
        } else {
          (old self).stage_of(id)
        }
    }
  }

  before = @farm(robot).live_link(robot)
  if before.ping is none { fail Violation {} }
  was_in_doubt = @farm(robot).pace.is_in_doubt()
  @farm_to_edit(edit tx, farm_of(robot)).answer(robot, now)
  if was_in_doubt { @dismiss_witnesses(edit tx, robot) }
  @watch_deciding_test(edit tx, robot)

  promised = @farm(robot).live_link(robot).promise.silence
  if promised != before.promise.silence { @tell(edit tx, robot, :quiet(promised)) }

  prove @session_of(robot) == (old self).session_of(robot)
  prove every id: SessionId { @stage_of(id) == (old self).stage_of(id) }
  if @farm(robot).sessions.get(robot) is some(id) and @stage(id) is :knocking {
    @open_session(edit tx, robot, id)
  }
}

// ## Technicians

pub type AwayReason =
  | unseen     // It hasn't connected since the relay started.
  | arriving   // It's connected, but its farm has no interval yet, or it hasn't answered a request.
  | redialing  // It was lost, and its turn hasn't come yet.
  | overdue    // It has missed its turn.
  | outage     // Other farms that vanished with it are still away too.

pub type Whereabouts = online(interval: Duration) | away(AwayReason, back_in: Duration)

pub fn Fleet.has(self, robot: RobotName) -> Bool {
  @farms.get(farm_of(robot)) is some(farm) and farm.robots.has(robot)
}

pub fn Fleet.locate(self, robot: RobotName, now: Moment) -> Whereabouts {
  farm = @farm(robot)
  until_turn = farm.robots[robot].turn.next_after(now) - now
  match farm.robots[robot].presence {
    :unseen => :away(:unseen, until_turn)
    :linked(_) if farm.has_interval() => :online(farm.pace.interval())
    :linked(_) => :away(:arriving, max(farm.due(robot) - now, 0s))
    :away(absence) => {
      is_overdue = now >= absence.back_by
      back_in = if is_overdue { until_turn } else { absence.back_by - now }
      own = farm_of(robot)
      neighbors = @regions.at(roster.region_of(robot)).filter_map(name => if name == own {
        none
      } else {
        @farms.at(name).testify_now(absence.loss)
      })

      if outage.is_shared(neighbors) { return :away(:outage, back_in) }
      :away(if is_overdue { :overdue } else { :redialing }, back_in)
    }
  }
}

// ## Visits

pub fn Fleet.has_farm(self, farm: Str) -> Bool { @farms.has(farm) }

pub fn Fleet.bookings(self, farm: Str) -> Map<Text, Booking> { @farms.at(farm).bookings }

pub fn Fleet.book(
  edit self,
  edit tx: Tx,
  farm: Text,
  technician: Text,
  visit: Booking,
  now: Moment,
) {
  @farm_to_edit(edit tx, farm).book(technician, visit, now)
}

pub fn Fleet.unbook(edit self, edit tx: Tx, farm: Text, technician: Text) {
  // Tests resume with the next heartbeat, which is no sooner for this.
  @farm_to_edit(edit tx, farm, wakes: false).unbook(technician)
}

pub fn Fleet.is_calling_off(self, farm: Str, visit: Booking) -> Bool {
  @farms.at(farm).is_calling_off(visit)
}

pub fn Fleet.ready_for(self, farm: Str, visit: Booking) -> Moment {
  @farms.at(farm).ready_for(visit)
}

// ## Settings

pub fn Fleet.set(edit self, edit tx: Tx, farm: Text, setting: Setting?) {
  // No other farm is touched, and this one forgets nothing.
  claim @farms.get(farm)?.pace.setting == setting
  claim @farms.get(farm)?.pace.lesson() == (old self).farms.get(farm)?.pace.lesson()
  claim every other: Text {
    other == farm or identical(@farms.get(other), (old self).farms.get(other))
  }

  @farm_to_edit(edit tx, farm).set(setting)
}

// ## Lines

pub fn ticket_news(ticket: Ticket) -> tasks.Notify { came_first.derive(Int(ticket)) }

pub fn Fleet.join_line(edit self, edit tx: Tx, robot: RobotName) -> Ticket {
  // A newcomer goes last, with a ticket that nobody has had.
  claim @line_for(robot) == (old self).line_for(robot) + [result]
  claim old @last_id < Int(result) <= @last_id
  claim every other: RobotName {
    other == robot or @line_for(other) == (old self).line_for(other)
  }

  ticket = Ticket(@new_id())

  // A line only keeps later tests from beginning.
  @farm_to_edit(edit tx, farm_of(robot), wakes: false).join_line(robot, ticket)
  ticket
}

// It's safe to repeat.
pub fn Fleet.leave_line(edit self, edit tx: Tx, robot: RobotName, ticket: Ticket) {
  claim @line_for(robot) == (old self).line_for(robot).filter(other => other != ticket)
  claim every other: RobotName {
    other == robot or @line_for(other) == (old self).line_for(other)
  }

  // Only the next in line is waiting for this, and they're woken by their ticket.
  @farm_to_edit(edit tx, farm_of(robot), wakes: false).leave_line(robot, ticket)
  if @farm(robot).first_in_line(robot) is some(next) { tx.wake_all(ticket_news(next)) }
}

pub fn Fleet.is_first(self, robot: RobotName, ticket: Ticket) -> Bool {
  @farm(robot).first_in_line(robot) == ticket
}

// Returns whether somebody else has the robot, or is ahead of this ticket. Anyone in line is ahead
// of a technician who has none.
pub fn Fleet.is_taken(self, robot: RobotName, ticket: Ticket?) -> Bool {
  @farm(robot).sessions.has(robot) or @farm(robot).first_in_line(robot) != ticket
}

// ## Sessions

pub type Knock = knocking(SessionId) | busy | away(Whereabouts)

pub fn session_news(id: SessionId) -> tasks.Notify { session_changed.derive(Int(id)) }

pub fn Fleet.stage(self, id: SessionId) -> Stage { @sessions.at(id).stage }

fn Fleet.session_to_edit(edit self, edit tx: Tx, id: SessionId) -> edit Session {
  tx.wake_all(session_news(id))
  @sessions.at_to_edit(id)
}

fn Fleet.is_open(self, robot: RobotName, id: SessionId) -> Bool {
  @farm(robot).sessions.get(robot) == id and @stage(id) is :open
}

// A silent link may be dead, so a session begins with a ping.
pub fn Fleet.knock(
  edit self,
  edit tx: Tx,
  robot: RobotName,
  now: Moment,
  ticket: Ticket? = none,
) -> Knock {
  spec is_online = old (@link_of(robot) is not none and @survived(farm_of(robot)) > 0s)

  // A technician is turned away only from a robot that's in use, has somebody ahead of them in its
  // line, or isn't online.
  claim match result {
    :knocking(id) => is_online
      and (old self).stage_of(id) is none
      and @stage_of(id) == :knocking
      and @session_of(robot) == id
      and @link_of(robot)?.is_wanted == true
    :busy =>
      (old self).session_of(robot) is not none or (old self).line_for(robot).first() != ticket
    :away(whereabouts) => not is_online and whereabouts is :away(_, _)
  }

  // While anyone is in line for a robot, it goes to nobody but the first of them.
  claim every other: RobotName {
    if @session_of(other) != (old self).session_of(other) {
      other == robot and (old self).line_for(robot).first() == ticket
    }
  }

  whereabouts = @locate(robot, now)
  if whereabouts is not :online(_) { return :away(whereabouts) }
  if @is_taken(robot, ticket) { return :busy }

  id = SessionId(@new_id())
  @farm_to_edit(edit tx, farm_of(robot)).begin_session(robot, id)
  @sessions.put(id, Session(robot))
  :knocking(id)
}

// What to send to a technician now, and how much may be read from them.
pub data Delivery { bytes: List<u8>, stage: Stage, room: Int }

pub fn Fleet.collect(edit self, edit tx: Tx, id: SessionId) -> Delivery {
  claim result.bytes == (old self).bytes_for_technician(id)
  claim result.stage == @stage_of(id) and result.room == session.window - @unacknowledged(id)
  claim every other: SessionId {
    @bytes_for_technician(other)
      == if other == id { [] } else { (old self).bytes_for_technician(other) }
  }

  bytes = @sessions.at_to_edit(id).take_from_robot()
  Session { robot, stage, room, .. } = @sessions.at(id)
  if stage is :open and not bytes.is_empty() { @tell(edit tx, robot, :ack(id, bytes.size)) }
  Delivery { bytes, stage, room }
}

// Returns whether there's more to collect than the last time, when there was this much room.
pub fn Fleet.has_delivery(self, id: SessionId, room: Int) -> Bool {
  session = @sessions.at(id)
  session.stage is not :open or not session.from_robot.is_empty() or session.room != room
}

// Passes on a technician's bytes, unless the session has just ended.
pub fn Fleet.forward(edit self, edit tx: Tx, id: SessionId, bytes: [u8]) {
  // They go to the session's own robot, whole and behind what it was sent before, and to no other.
  claim every robot: RobotName {
    if (old self).robot_of(id) == robot and (old self).stage_of(id) == :open {
      @outbox(robot).size == (old self).outbox(robot).size + 1
        and (old self).outbox(robot).is_prefix_of(@outbox(robot))
        and @outbox(robot).last() is some(:data(named, sent))
        and named == id
        and sent == bytes
    } else {
      @outbox(robot) == (old self).outbox(robot)
    }
  }

  // Each byte is owed an acknowledgment, even if it came too late to be sent.
  claim every other: SessionId {
    @unacknowledged(other)
      == (old self).unacknowledged(other) + if other == id { bytes.size } else { 0 }
  }

  @sessions.at_to_edit(id).use_room(bytes.size)
  if @stage(id) is not :open { return }
  @tell(edit tx, @sessions.at(id).robot, :data(id, bytes))
}

// This session has come to this stage, and no other session or link has changed.
spec fn Fleet.has_moved_to(self, before: Fleet, id: SessionId, stage: Stage) -> Bool {
  @stage_of(id) == stage
    and (every other: SessionId { other == id or @stage_of(other) == before.stage_of(other) })
    and every robot: RobotName { @link_of(robot) == before.link_of(robot) }
}

fn Fleet.open_session(edit self, edit tx: Tx, robot: RobotName, id: SessionId) {
  proved require @session_of(robot) == id and @is_carrying(robot)

  claim @has_moved_to(old self, id, :open)

  @session_to_edit(edit tx, id).stage = :open
  @tell(edit tx, robot, :open(id))
}

// Frees the session's robot, and leaves the session at this stage for its technician to find.
fn Fleet.end_session(edit self, edit tx: Tx, id: SessionId, stage: Stage) {
  require @stage(id) is :knocking | :open, stage is not :knocking | :open

  claim @has_moved_to(old self, id, stage)
  claim @session_of((old self).sessions.at(id).robot) is none

  robot = @sessions.at(id).robot
  @farm_to_edit(edit tx, farm_of(robot)).end_session(robot)

  // The fleet's claims don't hold again until the stage is set, so this can't call
  // `session_to_edit`.
  @sessions.at_to_edit(id).stage = stage
  tx.wake_all(session_news(id))
}

// Forgets a session whose technician is done. It's safe to repeat.
pub fn Fleet.leave(edit self, edit tx: Tx, id: SessionId) {
  claim @robot_of(id) is none
  claim every other: SessionId {
    other == id or @bytes_for_technician(other) == (old self).bytes_for_technician(other)
  }

  claim every other: SessionId {
    other == id or @unacknowledged(other) == (old self).unacknowledged(other)
  }

  robot = @sessions.get(id)?.robot else return
  if @stage(id) is :open { @tell(edit tx, robot, :close(id)) }
  if @stage(id) is :open | :knocking { @end_session(edit tx, id, :closed) }
  @sessions.remove(id)
}

pub proof fn no_test_in_a_session(fleet: Fleet, id: SessionId) {
  claim if fleet.sessions.get(id) is some(session) and session.stage is :knocking | :open {
    fleet.farms.get(farm_of(session.robot)) is some(farm) and farm.test is none
  }
}

// Whatever a robot says in a session, it makes no difference to what any technician is told of any
// robot. Nothing calls this, since it's only here to be proved.
pub fn hides_session(
  take fleet: Fleet,
  edit tx: Tx,
  id: SessionId,
  bytes: [u8],
  robot: RobotName,
  now: Moment,
) -> Bool fails nothing {
  claim result

  var other = copy fleet
  _ = other.sessions.at_to_edit(id).add_from_robot(bytes)
  fleet.locate(robot, now) == other.locate(robot, now)
    and fleet.knock(edit tx, robot, now) == other.knock(edit tx, robot, now)
}
