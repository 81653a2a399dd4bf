// A session's life, from a technician's request to their leaving, and the bytes that it holds.
part of fleet

pub type Knock = knocking(SessionId) | busy | away(Whereabouts)

pub fn session_news(id: SessionId) -> tasks.Notify { session_changed.derive(Int(id)) }

pub fn Fleet.stage(self, id: SessionId) -> Stage { @sessions.at(id).stage }

fn Fleet.session_to_edit(edit self, edit tx: Tx, id: SessionId) -> edit Session {
  tx.wake_all(session_news(id))
  @sessions.at_to_edit(id)
}

fn Fleet.is_open(self, robot: RobotName, id: SessionId) -> Bool {
  @farm(robot).sessions.get(robot) == id and @stage(id) is :open
}

// A silent link may be dead, so a session begins with a ping.
pub fn Fleet.knock(
  edit self,
  edit tx: Tx,
  robot: RobotName,
  now: Moment,
  ticket: Ticket? = none,
) -> Knock {
  spec is_online = old (@link_of(robot) is not none and @survived(farm_of(robot)) > 0s)

  // A technician is turned away only from a robot that's in use, has somebody ahead of them in its
  // line, or isn't online.
  claim match result {
    :knocking(id) => is_online
      and (old self).stage_of(id) is none
      and @stage_of(id) == :knocking
      and @session_of(robot) == id
      and @link_of(robot)?.is_wanted == true
    :busy =>
      (old self).session_of(robot) is not none or (old self).line_for(robot).first() != ticket
    :away(whereabouts) => not is_online and whereabouts is :away(_, _)
  }

  // While anyone is in line for a robot, it goes to nobody but the first of them.
  claim every other: RobotName {
    if @session_of(other) != (old self).session_of(other) {
      other == robot and (old self).line_for(robot).first() == ticket
    }
  }

  whereabouts = @locate(robot, now)
  if whereabouts is not :online(_) { return :away(whereabouts) }
  if @is_taken(robot, ticket) { return :busy }

  id = SessionId(@new_id())
  @farm_to_edit(edit tx, farm_of(robot)).begin_session(robot, id)
  @sessions.put(id, Session(robot))
  :knocking(id)
}

// What to send to a technician now, and how much may be read from them.
pub data Delivery { bytes: List<u8>, stage: Stage, room: Int }

pub fn Fleet.collect(edit self, edit tx: Tx, id: SessionId) -> Delivery {
  claim result.bytes == (old self).bytes_for_technician(id)
  claim result.stage == @stage_of(id) and result.room == session.window - @unacknowledged(id)
  claim every other: SessionId {
    @bytes_for_technician(other)
      == if other == id { [] } else { (old self).bytes_for_technician(other) }
  }

  bytes = @sessions.at_to_edit(id).take_from_robot()
  Session { robot, stage, room, .. } = @sessions.at(id)
  if stage is :open and not bytes.is_empty() { @tell(edit tx, robot, :ack(id, bytes.size)) }
  Delivery { bytes, stage, room }
}

// Returns whether there's more to collect than the last time, when there was this much room.
pub fn Fleet.has_delivery(self, id: SessionId, room: Int) -> Bool {
  session = @sessions.at(id)
  session.stage is not :open or not session.from_robot.is_empty() or session.room != room
}

// Passes on a technician's bytes, unless the session has just ended.
pub fn Fleet.forward(edit self, edit tx: Tx, id: SessionId, bytes: [u8]) {
  // They go to the session's own robot, whole and behind what it was sent before, and to no other.
  claim every robot: RobotName {
    if (old self).robot_of(id) == robot and (old self).stage_of(id) == :open {
      @outbox(robot).size == (old self).outbox(robot).size + 1
        and (old self).outbox(robot).is_prefix_of(@outbox(robot))
        and @outbox(robot).last() is some(:data(named, sent))
        and named == id
        and sent == bytes
    } else {
      @outbox(robot) == (old self).outbox(robot)
    }
  }

  // Each byte is owed an acknowledgment, even if it came too late to be sent.
  claim every other: SessionId {
    @unacknowledged(other)
      == (old self).unacknowledged(other) + if other == id { bytes.size } else { 0 }
  }

  @sessions.at_to_edit(id).use_room(bytes.size)
  if @stage(id) is not :open { return }
  @tell(edit tx, @sessions.at(id).robot, :data(id, bytes))
}

// This session has come to this stage, and no other session or link has changed.
spec fn Fleet.has_moved_to(self, before: Fleet, id: SessionId, stage: Stage) -> Bool {
  @stage_of(id) == stage
    and (every other: SessionId { other == id or @stage_of(other) == before.stage_of(other) })
    and every robot: RobotName { @link_of(robot) == before.link_of(robot) }
}

fn Fleet.open_session(edit self, edit tx: Tx, robot: RobotName, id: SessionId) {
  proved require @session_of(robot) == id and @is_carrying(robot)

  claim @has_moved_to(old self, id, :open)

  @session_to_edit(edit tx, id).stage = :open
  @tell(edit tx, robot, :open(id))
}

// Frees the session's robot, and leaves the session at this stage for its technician to find.
fn Fleet.end_session(edit self, edit tx: Tx, id: SessionId, stage: Stage) {
  require @stage(id) is :knocking | :open, stage is not :knocking | :open

  claim @has_moved_to(old self, id, stage)
  claim @session_of((old self).sessions.at(id).robot) is none

  robot = @sessions.at(id).robot
  @farm_to_edit(edit tx, farm_of(robot)).end_session(robot)

  // The fleet's claims don't hold again until the stage is set, so this can't call
  // `session_to_edit`.
  @sessions.at_to_edit(id).stage = stage
  tx.wake_all(session_news(id))
}

// Forgets a session whose technician is done. It's safe to repeat.
pub fn Fleet.leave(edit self, edit tx: Tx, id: SessionId) {
  claim @robot_of(id) is none
  claim every other: SessionId {
    other == id or @bytes_for_technician(other) == (old self).bytes_for_technician(other)
  }

  claim every other: SessionId {
    other == id or @unacknowledged(other) == (old self).unacknowledged(other)
  }

  robot = @sessions.get(id)?.robot else return
  if @stage(id) is :open { @tell(edit tx, robot, :close(id)) }
  if @stage(id) is :open | :knocking { @end_session(edit tx, id, :closed) }
  @sessions.remove(id)
}

pub proof fn no_test_in_a_session(fleet: Fleet, id: SessionId) {
  claim if fleet.sessions.get(id) is some(session) and session.stage is :knocking | :open {
    fleet.farms.get(farm_of(session.robot)) is some(farm) and farm.test is none
  }
}

// Whatever a robot says in a session, it makes no difference to what any technician is told of any
// robot. Nothing calls this, since it's only here to be proved.
pub fn hides_session(
  take fleet: Fleet,
  edit tx: Tx,
  id: SessionId,
  bytes: [u8],
  robot: RobotName,
  now: Moment,
) -> Bool fails nothing {
  claim result

  var other = copy fleet
  _ = other.sessions.at_to_edit(id).add_from_robot(bytes)
  fleet.locate(robot, now) == other.locate(robot, now)
    and fleet.knock(edit tx, robot, now) == other.knock(edit tx, robot, now)
}
