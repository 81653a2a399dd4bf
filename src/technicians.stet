// Serves a technician's connection, once they have signed in.
import net
import shared_state
import tasks
import server/listener
import ./commands { Command }
import ./diary
import ./farm { Ticket }
import ./fleet { Delivery, Shared, Whereabouts }
import ./frames { milliseconds }
import ./policy { Policy }
import ./roster { RobotName }
import ./saved { Unsaved }
import ./session { SessionId }
import ./settings
import ./steady { SteadyClock }

const max_line_size = 256

// How long a technician may be silent outside a session or a line.
pub const max_idle = 10m

// Once a technician has closed, how long the robot may go without acknowledging more of their
// bytes.
const linger = 1m

// How much of their upload is then read ahead, which has to fit in a connection's memory.
const max_read_ahead = 1 << 20

// Once a robot has closed, how long its technician may go without receiving more of its bytes. When
// all of those have arrived, it's how long they have to read them and close.
const max_stall = 1m

// How often a long wait for a technician stops to see whether the relay is shutting down.
const shutdown_check = 250ms

// How long what they sent in line is held back, at most, in case they have hung up.
const max_round_trip = 5s

pub data Limits {
  policy: Policy,      // Which intervals may be set.
  max_wait: Duration,  // How long a robot has to answer a request, whatever else it sends.
  max_lull: Duration,  // How long a session may go with nothing happening in it.
}

// A command named a robot or a farm that isn't in the token file.
data Unknown {}

// However the connection ends, even in a panic, the robot is free again.
unique type HeldSession { id: SessionId } cleanup leave(id)

fn leave(id: SessionId) {
  shared_state.change(Shared, (state, tx) => state.leave(edit tx, id))
}

// Nor does a technician who has gone hold up a line.
unique type Place { robot: RobotName, ticket: Ticket } cleanup leave_line(robot, ticket)

fn leave_line(robot: RobotName, ticket: Ticket) {
  shared_state.change(Shared, (state, tx) => state.leave_line(edit tx, robot, ticket))
}

// The robot has ended the session. Or else the technician's input has been read to its end, and
// since the last of it was passed on, the robot has been seen to owe no acknowledgment.
spec fn has_finished() -> Bool {
  last fleet.Fleet.collect returned delivery
    and (delivery.stage is :closed
      or (delivery.room == session.window
        and listener.Connection.fill_buffer failed :closed
        and last listener.Connection.buffered_size returned 0
        and after fleet.Fleet.forward returned _ { fleet.Fleet.collect returned _ }))
}

pub fn serve(
  edit connection: listener.Connection,
  technician: Str,
  limits: Limits,
  clock: SteadyClock,
) {
  // A session is closed cleanly only if it has finished.
  claim before Net.shutdown(_) { has_finished() }

  socket = connection.socket
  connection.idle_timeout = max_idle
  connection.send("OK\n")
  loop {
    connection.mark_idle()
    line = connection.read_line(max_line_size).utf8_lossy()
    command = commands.parse(line, limits.policy) else return connection.send("ERR bad\n")
    opened = answer(edit connection, command, technician, limits.max_wait, clock) catch e {
      match e {
        Unknown(_) => connection.send("ERR unknown\n")
        Unsaved(_) => return connection.send("ERR later\n")
        listener.EndReason(reason) => fail reason
      }

      continue
    }

    held = opened else continue
    tasks.cancel_when(
      () => relay(edit connection, held.id, limits.max_lull) catch e {
        if e is not :closed { fail listener.EndReason.aborted }
        finish(edit connection, held.id)
      },
      () => discard_late_input(socket, held.id),
    )

    Net.shutdown(socket)
    break
  }

  wait_for_close(socket)
}

// Replies to a command, and returns the session if it has opened one.
fn answer(
  edit connection: listener.Connection,
  command: Command,
  technician: Str,
  max_wait: Duration,
  clock: SteadyClock,
) -> HeldSession? {
  match command {
    :status(robot) => connection.send(describe(locate(known_robot(robot), clock)))
    :connect(robot) =>
      return knock(edit connection, known_robot(robot), technician, max_wait, clock)
    :wait(robot, limit) =>
      return wait_in_line(edit connection, known_robot(robot), technician, limit, clock)
    :book(farm, start, length) => {
      connection.flush()
      connection.send(diary.book(known_farm(farm), technician, start, length, max_wait, clock))
    }
    :unbook(farm) => {
      connection.flush()
      connection.send(diary.unbook(known_farm(farm), technician, clock))
    }
    :visits(farm) => connection.send(diary.list(known_farm(farm), clock.now()))
    :set(farm, setting) => {
      connection.flush()
      settings.put(known_farm(farm), setting)
      connection.send("OK\n")
    }
  }

  none
}

fn locate(robot: RobotName, clock: SteadyClock) -> Whereabouts {
  shared_state.read(Shared, state => state.locate(robot, clock.now()))
}

fn known_robot(name: Str) -> RobotName {
  robot = RobotName.of(name) else fail Unknown {}
  if shared_state.read(Shared, state => state.has(robot)) { robot } else { fail Unknown {} }
}

fn known_farm(name: Str) -> Text {
  if shared_state.read(Shared, state => state.has_farm(name)) { name } else { fail Unknown {} }
}

fn describe(whereabouts: Whereabouts) -> Text {
  match whereabouts {
    :online(interval) => "ONLINE {milliseconds(interval)}\n"
    :away(reason, back_in) => "AWAY {reason.name} {milliseconds(back_in)}\n"
  }
}

// Answers a CONNECT, and returns the session if it has opened.
fn knock(
  edit connection: listener.Connection,
  robot: RobotName,
  technician: Str,
  max_wait: Duration,
  clock: SteadyClock,
) -> HeldSession? {
  match shared_state.change(Shared, (state, tx) => state.knock(edit tx, robot, clock.now())) {
    :busy => connection.send("BUSY\n")
    :away(whereabouts) => connection.send(describe(whereabouts))
    :knocking(id) => {
      held = HeldSession { id }
      connection.flush()
      _ = fleet.session_news(id).wait_until(max_wait, () => stage(id) is not :knocking)
      if tasks.is_canceled() { fail listener.EndReason.draining }
      if has_opened(id) {
        announce(edit connection, robot, technician)
        return held
      }

      connection.send(describe_unanswered(locate(robot, clock)))
    }
  }

  none
}

fn has_opened(id: SessionId) -> Bool { stage(id) is not :knocking | :unanswered }

fn announce(edit connection: listener.Connection, robot: RobotName, technician: Str) {
  // Only a finished session is closed cleanly. Any other ending resets it, even a crash.
  Net.reset_on_close(connection.socket)
  connection.send("CONNECTED\n")
  Log.line("connected {technician} to {robot}")
}

// If the robot is online, it has just dialed again or has yet to answer, and the technician can ask
// again at once.
fn describe_unanswered(whereabouts: Whereabouts) -> Text {
  describe(if whereabouts is :online(_) { :away(:arriving, 0s) } else { whereabouts })
}

// Answers a WAIT, and returns the session if it has opened.
fn wait_in_line(
  edit connection: listener.Connection,
  robot: RobotName,
  technician: Str,
  limit: Duration,
  clock: SteadyClock,
) -> HeldSession? {
  deadline = Clock.monotonic() + limit
  connection.flush()
  ticket = shared_state.change(Shared, (state, tx) => state.join_line(edit tx, robot))
  place = Place { robot, ticket }
  if wait_for_robot(edit connection, place, deadline, clock) is some(held) {
    announce(edit connection, robot, technician)
    if connection.buffered_size() > 0 { check_for_hang_up(edit connection) }
    return held
  }

  whereabouts = locate(robot, clock)
  is_busy = whereabouts is :online(_) and is_taken(place)
  connection.send(if is_busy { "BUSY\n" } else { describe_unanswered(whereabouts) })
  none
}

// Asks for the robot whenever it's free, and returns the session once it has answered.
fn wait_for_robot(
  edit connection: listener.Connection,
  place: Place,
  deadline: MonotonicTime,
  clock: SteadyClock,
) -> HeldSession? {
  (robot, ticket) = (place.robot, place.ticket)

  // Each frame of a session is news of its farm, so only the first in line listens for that.
  stand_by(edit connection, fleet.ticket_news(ticket), deadline, () => is_first(place))
  while Clock.monotonic() < deadline {
    knocked =
      shared_state.change(Shared, (state, tx) => state.knock(edit tx, robot, clock.now(), ticket))
    :knocking(id) = knocked else {
      stand_by(edit connection, fleet.news_for(robot), deadline, () => {
        not is_taken(place) and locate(robot, clock) is :online(_)
      })

      continue
    }

    held = HeldSession { id }
    stand_by(edit connection, fleet.session_news(id), deadline, () => stage(id) is not :knocking)

    // The technician's close may have come just as the robot's answer did.
    stand_by(edit connection, fleet.session_news(id), Clock.monotonic(), () => false)
    if has_opened(id) { return held }
  }

  none
}

// TCP holds a close back behind input that there's no room for. But if the technician has hung up,
// their machine answers CONNECTED with a reset, so this waits to see how it's received.
fn check_for_hang_up(edit connection: listener.Connection) {
  connection.flush()
  deadline = Clock.monotonic() + max_round_trip
  while Net.peek(connection.socket) is not :broken {
    if Net.unacked_bytes(connection.socket) == 0 or Clock.monotonic() >= deadline { return }
    if tasks.sleep(5ms) is not :woke { break }
  }

  fail listener.EndReason.aborted
}

// Waits until `test` holds or the deadline comes, and fails if the technician closes.
fn stand_by(
  edit connection: listener.Connection,
  news: tasks.Notify,
  deadline: MonotonicTime,
  test: concurrent nonblocking fn() -> Bool,
) {
  loop {
    time_left = max(deadline - Clock.monotonic(), 0s)
    match connection.wait_for(news, min(time_left, shutdown_check), test) {
      :condition_met => return
      :peer_closed => fail listener.EndReason.closed
      :timed_out if listener.is_draining() => fail listener.EndReason.draining
      :timed_out => if time_left <= shutdown_check { return }
    }
  }
}

fn is_first(place: Place) -> Bool {
  shared_state.read(Shared, state => state.is_first(place.robot, place.ticket))
}

fn is_taken(place: Place) -> Bool {
  shared_state.read(Shared, state => state.is_taken(place.robot, place.ticket))
}

fn stage(id: SessionId) -> session.Stage { shared_state.read(Shared, state => state.stage(id)) }

// Carries bytes both ways. It returns if the robot ends the session, and fails with `:closed` if
// the technician closes.
fn relay(edit connection: listener.Connection, id: SessionId, max_lull: Duration) {
  claim if succeeds { has_finished() }

  loop {
    Delivery { bytes, stage, room } = collect(id)
    deliver(edit connection, bytes)
    if stage is :closed { return }
    if stage is :cut_off { fail listener.EndReason.aborted }

    news = fleet.session_news(id)
    if room == 0 {
      match connection.wait_for(news, max_lull, () => has_delivery(id, room)) {
        :condition_met => {}
        :peer_closed => fail listener.EndReason.closed
        :timed_out => fail listener.EndReason.aborted
      }
    } else {
      match connection.wait_for_input_or(news, max_lull, () => has_delivery(id, room)) {
        :condition_met => {}
        :input => forward(id, connection.read_some(min(room, frames.max_data_size)))
        :timed_out => fail listener.EndReason.aborted
      }
    }
  }
}

// Carries on after the technician has closed. It returns once the robot has acknowledged all that
// they sent, or has ended the session.
fn finish(edit connection: listener.Connection, id: SessionId) {
  claim if succeeds { has_finished() } else { fails :aborted }

  var deadline = Clock.monotonic() + linger, known_room = session.window, is_all_read = false

  // If they closed both ways, the robot's bytes break their connection. Their upload goes on
  // regardless, which is why it's read ahead of each write.
  var is_broken = false
  loop {
    invariant if is_all_read { listener.Connection.fill_buffer failed :closed }

    while not is_all_read and not is_broken and connection.buffered_size() < max_read_ahead {
      connection.fill_buffer() catch e {
        if e is :closed { is_all_read = true } else { is_broken = true }
      }
    }

    Delivery { bytes, stage, room } = collect(id)
    now = Clock.monotonic()
    if room > known_room { deadline = now + linger }
    if not is_broken {
      deliver(edit connection, bytes) catch _ { is_broken = true }
    }

    unsent = connection.buffered_size()
    is_all_sent = unsent == 0 and (is_all_read or is_broken)
    if stage is :closed or (is_all_sent and room == session.window) { break }
    if stage is :cut_off or now >= deadline or tasks.is_canceled() {
      fail listener.EndReason.aborted
    }

    size = min(unsent, min(room, frames.max_data_size))
    known_room = room - size
    if size > 0 {
      forward(id, connection.buffered()[..size])
      connection.skip(size)
    } else {
      news = fleet.session_news(id)
      _ = news.wait_until(deadline - Clock.monotonic(), () => has_delivery(id, room))
    }
  }

  if is_broken { fail listener.EndReason.aborted }
}

fn collect(id: SessionId) -> Delivery {
  shared_state.change(Shared, (state, tx) => state.collect(edit tx, id))
}

fn deliver(edit connection: listener.Connection, bytes: [u8]) {
  connection.send(bytes)
  connection.flush()
  connection.mark_idle()
}

fn forward(id: SessionId, input: [u8]) {
  shared_state.change(Shared, (state, tx) => state.forward(edit tx, id, input))
}

fn has_delivery(id: SessionId, room: Int) -> Bool {
  shared_state.read(Shared, state => state.has_delivery(id, room))
}

// Once the robot has closed, this takes the technician's input until it's canceled. They may not
// read until they have finished sending, and then the robot's last bytes would never get through.
fn discard_late_input(socket: net.Conn, id: SessionId) {
  if not fleet.session_news(id).wait_until(forever, () => stage(id) is :closed) { return }
  discard_input(socket)
  _ = tasks.sleep(forever)
}

// A closed socket answers input with a reset, which would cost the technician what they have yet to
// read. So it's kept open until they close, or stall.
fn wait_for_close(socket: net.Conn) {
  var on_its_way = Net.unacked_bytes(socket), deadline = Clock.monotonic() + max_stall
  while Clock.monotonic() < deadline and not listener.is_draining() and not tasks.is_canceled() {
    if tasks.within(shutdown_check, () => discard_input(socket)) is :whole(_) { return }
    before = replace(edit on_its_way, Net.unacked_bytes(socket))
    if on_its_way < before { deadline = Clock.monotonic() + max_stall }
  }
}

// Reads to the end, and passes nothing on.
fn discard_input(socket: net.Conn) {
  var input = List<u8>()
  while Net.read(socket, edit input, frames.max_data_size) is :ok(_) { input.clear() }
}
