// What a robot's connection asks of the fleet: to begin and end, to send frames and to receive
// them.
part of fleet

// Names one connection of a robot. It has no effect once the robot has made another.
pub data Seat { robot: RobotName, link: LinkId }

// What to send to a robot now, and when to ask again.
pub data Orders { frames: List<ToRobot>, due: Moment }

spec fn Fleet.is_seated(self, seat: Seat) -> Bool { @link_of(seat.robot)?.id == seat.link }

fn Fleet.is_current(self, seat: Seat) -> Bool {
  @farm(seat.robot).link(seat.robot)?.id == seat.link
}

pub fn Fleet.connect(edit self, edit tx: Tx, robot: RobotName, now: Moment) -> Seat {
  claim @outbox(robot).first() is some(:welcome(_, cycle, until_turn))
    and @turn_of(robot) is some(turn)
    and cycle == turn.cycle
    and until_turn == turn.next_after(now) - now

  // A new link gets nothing of an earlier link's session.
  claim @is_seated(result) and result.robot == robot and Int(result.link) > old @last_id
  claim @session_of(robot) is none and @data_for(robot).is_empty()
  claim @keeps_other_outboxes(old self, robot)

  @cut_off(edit tx, robot)
  link = LinkId(@new_id())
  spec before = self
  @farm_to_edit(edit tx, farm_of(robot)).connect(robot, link, now)
  prove @session_of(robot) is none
  prove every other: RobotName {
    other == robot or @session_of(other) == before.session_of(other)
  }

  prove every other: RobotName { other == robot or @link_of(other) == before.link_of(other) }
  @watch_deciding_test(edit tx, robot)

  turn = @farm(robot).robots[robot].turn
  @outboxes.put(robot, [
    :welcome(@policy.grace, turn.cycle, turn.next_after(now) - now),
    :quiet(@farm(robot).live_link(robot).promise.silence),
  ])
  Seat { robot, link }
}

pub fn Fleet.disconnect(edit self, edit tx: Tx, seat: Seat, ending: Ending, now: Moment) {
  claim if (old self).is_seated(seat) {
    @session_of(seat.robot) is none and @outbox(seat.robot).is_empty()
  } else {
    identical(self, old self)
  }

  claim @keeps_other_outboxes(old self, seat.robot)

  if not @is_current(seat) { return }
  @cut_off(edit tx, seat.robot)
  spec before = self
  @farm_to_edit(edit tx, farm_of(seat.robot)).lose(seat.robot, ending, now)
  prove every other: RobotName {
    other == seat.robot or @session_of(other) == before.session_of(other)
  }

  prove every other: RobotName {
    other == seat.robot or @link_of(other) == before.link_of(other)
  }
}

// Drops what was waiting for a link that's ending, and tells the robot's technician, if it has one.
fn Fleet.cut_off(edit self, edit tx: Tx, robot: RobotName) {
  claim @session_of(robot) is none and @outbox(robot).is_empty()
  claim @keeps_other_outboxes(old self, robot)

  @outboxes.remove(robot)
  id = @farm(robot).sessions.get(robot) else return
  @end_session(edit tx, id, if @stage(id) is :knocking { :unanswered } else { :cut_off })
}

// Does whatever is due, and returns none if the link is over.
pub fn Fleet.poll(edit self, edit tx: Tx, seat: Seat, now: Moment) -> Orders? {
  // The robot's current link is handed all that was waiting for it, once and in order.
  claim if result is some(orders) {
    (old self).is_seated(seat)
      and (old self).outbox(seat.robot).is_prefix_of(orders.frames)
      and orders.frames[(old self).outbox(seat.robot).size..].all(frame => {
        frame is :ping(until_turn) and @is_turn_in(seat.robot, until_turn, now)
      })
      and @outbox(seat.robot).is_empty()
  }

  claim if not (old self).is_seated(seat) { identical(self, old self) }
  claim if result is none and (old self).is_seated(seat) {
    @session_of(seat.robot) is none and @outbox(seat.robot).is_empty()
  }

  claim @keeps_other_outboxes(old self, seat.robot)

  if not @is_current(seat) { return none }
  robot = seat.robot
  var frames = replace(edit @outboxes.at_to_edit(robot), [])
  if not frames.is_empty() { @record_sending(edit tx, robot, now) }
  if now >= @farm(robot).due(robot) {
    if @farm(robot).live_link(robot).ping is not none {
      @disconnect(edit tx, seat, :silently, now)
      return none
    }

    frames.push(@make_ping(edit tx, robot, now))
  }

  if @roll_call_for(robot) is some(call) and now >= call.due { @call_roll(edit tx, call) }
  Orders { frames, due: @due(robot) }
}

fn Fleet.record_sending(edit self, edit tx: Tx, robot: RobotName, now: Moment) {
  claim @link_of(robot)?.id == (old self).link_of(robot)?.id

  // This changes only when the robot would give up on its link.
  @farm_to_edit(edit tx, farm_of(robot), wakes: false).send(robot, now)
}

// Records a ping, and returns its frame. It has to go out behind all that was waiting.
fn Fleet.make_ping(edit self, edit tx: Tx, robot: RobotName, now: Moment) -> ToRobot {
  proved require @outbox(robot).is_empty()

  claim result is :ping(until_turn) and @is_turn_in(robot, until_turn, now)

  spec before = self
  @farm_to_edit(edit tx, farm_of(robot)).ping(robot, now)
  prove every other: RobotName { @session_of(other) == before.session_of(other) }
  prove every other: RobotName { other == robot or @link_of(other) == before.link_of(other) }
  prove if before.is_carrying(robot) and @session_of(robot) is not none { @is_carrying(robot) }
  :ping(@farm(robot).robots[robot].turn.next_after(now) - now)
}

fn Fleet.due(self, robot: RobotName) -> Moment {
  due = @farm(robot).due(robot)
  if @roll_call_for(robot) is some(call) { min(due, call.due) } else { due }
}

// Returns whether `poll` should be called before the time that it gave.
pub fn Fleet.has_news(self, seat: Seat, due: Moment) -> Bool {
  not @is_current(seat) or not @outboxes.at(seat.robot).is_empty() or @due(seat.robot) < due
}

// Records that something has arrived, which may be only part of a frame.
pub fn Fleet.hear(edit self, edit tx: Tx, seat: Seat, now: Moment) {
  claim if (old self).is_seated(seat) { @link_of(seat.robot)?.is_silent == false }
  claim @link_of(seat.robot)?.ping == (old self).link_of(seat.robot)?.ping

  if @is_current(seat) {
    @farm_to_edit(edit tx, farm_of(seat.robot)).hear(seat.robot, now)
  }
}

// Records that the frame which announced this silence is taking too long to arrive.
pub fn Fleet.hold_up(edit self, edit tx: Tx, seat: Seat) {
  claim if (old self).is_seated(seat) { @link_of(seat.robot)?.was_held_up == true }

  if @is_current(seat) {
    @farm_to_edit(edit tx, farm_of(seat.robot)).hold_up(seat.robot)
  }
}

// The robot is on this farm, and has a ping out that ended a silence of this length.
spec fn Fleet.has_pinged(self, robot: RobotName, farm: Text, silence: Duration) -> Bool {
  farm_of(robot) == farm and @link_of(robot)?.ping?.silence == silence
}

// What this frame, on this connection, has for this session.
spec fn Fleet.bytes_in(self, frame: FromRobot, seat: Seat, id: SessionId) -> [u8] {
  :data(named, bytes) = frame else return []
  is_own = named == id and @robot_of(id) == seat.robot and @is_seated(seat)
  if is_own and @stage_of(id) == :open { bytes } else { [] }
}

// How many of this session's bytes this frame, on this connection, acknowledges.
spec fn Fleet.acknowledged_in(self, frame: FromRobot, seat: Seat, id: SessionId) -> Int {
  :ack(named, size) = frame else return 0
  if named == id and @robot_of(id) == seat.robot and @is_seated(seat) { size } else { 0 }
}

pub fn Fleet.receive(edit self, edit tx: Tx, seat: Seat, frame: FromRobot, now: Moment) {
  spec is_answer = frame is :pong and (old self).is_seated(seat)

  // Any frame but an answer spoils the silence that it arrives in.
  claim if frame is not :pong and (old self).is_seated(seat) {
    @link_of(seat.robot)?.is_silent == false
  }

  claim every name: Text {
    if @survived(name) > (old self).survived(name) {
      is_answer and (old self).has_pinged(seat.robot, name, @survived(name))
    }
  }

  // Bytes reach a technician only from their own robot's current link, and all of those do.
  claim if succeeds {
    every id: SessionId {
      @bytes_for_technician(id)
        == (old self).bytes_for_technician(id) + (old self).bytes_in(frame, seat, id)
    }
  }

  // A session opens when its own robot answers on its current link, and at no other time.
  claim if succeeds {
    every id: SessionId {
      (@stage_of(id) == :open and (old self).stage_of(id) != :open)
        == (is_answer
          and (old self).stage_of(id) == :knocking
          and (old self).session_of(seat.robot) == id)
    }
  }

  // Only a session's own robot, on its current link, can acknowledge its bytes or close it.
  claim every id: SessionId {
    @unacknowledged(id)
      >= (old self).unacknowledged(id) - (old self).acknowledged_in(frame, seat, id)
  }

  claim every id: SessionId {
    if @stage_of(id) == :closed and (old self).stage_of(id) != :closed {
      frame == :close(id) and (old self).robot_of(id) == seat.robot and (old self).is_seated(seat)
    }
  }

  if not @is_current(seat) { return }
  @hear(edit tx, seat, now)

  // A frame for any other session is dropped, since it may have crossed with that session's CLOSE.
  robot = seat.robot
  match frame {
    :pong => @receive_pong(edit tx, robot, now)
    :data(id, bytes) => if @is_open(robot, id) {
      if not @session_to_edit(edit tx, id).add_from_robot(bytes) { fail Violation {} }
    }
    :ack(id, size) => if @is_open(robot, id) {
      if not @session_to_edit(edit tx, id).acknowledge(size) { fail Violation {} }
    }
    :close(id) => if @is_open(robot, id) { @end_session(edit tx, id, :closed) }
  }
}

fn Fleet.receive_pong(edit self, edit tx: Tx, robot: RobotName, now: Moment) {
  claim every name: Text {
    if @survived(name) > (old self).survived(name) {
      (old self).has_pinged(robot, name, @survived(name))
    }
  }

  claim if succeeds {
    every id: SessionId {
      @stage_of(id)
        == if (old self).session_of(robot) == id {
          some(Stage.open)
        } else {
          (old self).stage_of(id)
        }
    }
  }

  before = @farm(robot).live_link(robot)
  if before.ping is none { fail Violation {} }
  was_in_doubt = @farm(robot).pace.is_in_doubt()
  @farm_to_edit(edit tx, farm_of(robot)).answer(robot, now)
  if was_in_doubt { @dismiss_witnesses(edit tx, robot) }
  @watch_deciding_test(edit tx, robot)

  promised = @farm(robot).live_link(robot).promise.silence
  if promised != before.promise.silence { @tell(edit tx, robot, :quiet(promised)) }

  prove @session_of(robot) == (old self).session_of(robot)
  prove every id: SessionId { @stage_of(id) == (old self).stage_of(id) }
  if @farm(robot).sessions.get(robot) is some(id) and @stage(id) is :knocking {
    @open_session(edit tx, robot, id)
  }
}
