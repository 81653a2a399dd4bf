// Serves a technician's connection, once they have signed in.
import shared_state
import tasks
import server/listener
import ./commands { Command }
import ./diary
import ./farm { Ticket }
import ./fleet { Shared, Whereabouts }
import ./frames { milliseconds }
import ./policy { Policy }
import ./roster { RobotName }
import ./saved { Unsaved }
import ./session { SessionId }
import ./settings
import ./steady { SteadyClock }
import ./tunnel { HeldSession, shutdown_check, stage }

const max_line_size = 256

// How long a technician may be silent outside a session or a line.
pub const max_idle = 10m

// How long what they sent in line is held back, at most, in case they have hung up.
const max_round_trip = 5s

pub data Limits {
  policy: Policy,      // Which intervals may be set.
  max_wait: Duration,  // How long a robot has to answer a request, whatever else it sends.
  max_lull: Duration,  // How long a session may go with nothing happening in it.
}

// A command named a robot or a farm that isn't in the token file.
data Unknown {}

// However the connection ends, even in a panic, its technician doesn't hold up a line.
unique type Place { robot: RobotName, ticket: Ticket } cleanup leave_line(robot, ticket)

fn leave_line(robot: RobotName, ticket: Ticket) {
  shared_state.change(Shared, (state, tx) => state.leave_line(edit tx, robot, ticket))
}

pub fn serve(
  edit connection: listener.Connection,
  technician: Str,
  limits: Limits,
  clock: SteadyClock,
) {
  // A session is closed cleanly only if it has finished.
  claim before Net.shutdown(_) { tunnel.has_finished() }

  connection.idle_timeout = max_idle
  connection.send("OK\n")
  held = answer_commands(edit connection, technician, limits, clock) else return
  tunnel.run(edit connection, held, limits.max_lull)
}

// Returns the session once a command has opened one, or none after an error that ends the
// connection.
fn answer_commands(
  edit connection: listener.Connection,
  technician: Str,
  limits: Limits,
  clock: SteadyClock,
) -> HeldSession? {
  loop {
    connection.mark_idle()
    line = connection.read_line(max_line_size).utf8_lossy()
    command = commands.parse(line, limits.policy) else {
      connection.send("ERR bad\n")
      return none
    }

    opened = answer(edit connection, command, technician, limits.max_wait, clock) catch e {
      match e {
        Unknown(_) => {
          connection.send("ERR unknown\n")
          continue
        }
        Unsaved(_) => {
          connection.send("ERR later\n")
          return none
        }
        listener.EndReason(reason) => fail reason
      }
    }

    if opened is not none { return opened }
  }
}

// Replies to a command, and returns the session if it has opened one.
fn answer(
  edit connection: listener.Connection,
  command: Command,
  technician: Str,
  max_wait: Duration,
  clock: SteadyClock,
) -> HeldSession? {
  match command {
    :status(robot) => connection.send(describe(locate(known_robot(robot), clock)))
    :connect(robot) =>
      return knock(edit connection, known_robot(robot), technician, max_wait, clock)
    :wait(robot, limit) =>
      return wait_in_line(edit connection, known_robot(robot), technician, limit, clock)
    :book(farm, start, length) => {
      connection.flush()
      connection.send(diary.book(known_farm(farm), technician, start, length, max_wait, clock))
    }
    :unbook(farm) => {
      connection.flush()
      connection.send(diary.unbook(known_farm(farm), technician, clock))
    }
    :visits(farm) => connection.send(diary.list(known_farm(farm), clock.now()))
    :set(farm, setting) => {
      connection.flush()
      settings.put(known_farm(farm), setting)
      connection.send("OK\n")
    }
  }

  none
}

fn locate(robot: RobotName, clock: SteadyClock) -> Whereabouts {
  shared_state.read(Shared, state => state.locate(robot, clock.now()))
}

fn known_robot(name: Str) -> RobotName {
  robot = RobotName.of(name) else fail Unknown {}
  if shared_state.read(Shared, state => state.has(robot)) { robot } else { fail Unknown {} }
}

fn known_farm(name: Str) -> Text {
  if shared_state.read(Shared, state => state.has_farm(name)) { name } else { fail Unknown {} }
}

fn describe(whereabouts: Whereabouts) -> Text {
  match whereabouts {
    :online(interval) => "ONLINE {milliseconds(interval)}\n"
    :away(reason, back_in) => "AWAY {reason.name} {milliseconds(back_in)}\n"
  }
}

// Answers a CONNECT, and returns the session if it has opened.
fn knock(
  edit connection: listener.Connection,
  robot: RobotName,
  technician: Str,
  max_wait: Duration,
  clock: SteadyClock,
) -> HeldSession? {
  match shared_state.change(Shared, (state, tx) => state.knock(edit tx, robot, clock.now())) {
    :busy => connection.send("BUSY\n")
    :away(whereabouts) => connection.send(describe(whereabouts))
    :knocking(id) => {
      held = HeldSession(id)
      connection.flush()
      _ = fleet.session_news(id).wait_until(max_wait, () => stage(id) is not :knocking)
      if tasks.is_canceled() { fail listener.EndReason.draining }
      if has_opened(id) {
        announce(edit connection, robot, technician)
        return held
      }

      connection.send(describe_unanswered(locate(robot, clock)))
    }
  }

  none
}

fn has_opened(id: SessionId) -> Bool { stage(id) is not :knocking | :unanswered }

fn announce(edit connection: listener.Connection, robot: RobotName, technician: Str) {
  // Only a finished session is closed cleanly. Any other ending resets it, even a crash.
  Net.reset_on_close(connection.socket)
  connection.send("CONNECTED\n")
  Log.line("connected {technician} to {robot}")
}

// If the robot is online, it has just dialed again or has yet to answer, and the technician can ask
// again at once.
fn describe_unanswered(whereabouts: Whereabouts) -> Text {
  describe(if whereabouts is :online(_) { :away(:arriving, 0s) } else { whereabouts })
}

// Answers a WAIT, and returns the session if it has opened.
fn wait_in_line(
  edit connection: listener.Connection,
  robot: RobotName,
  technician: Str,
  limit: Duration,
  clock: SteadyClock,
) -> HeldSession? {
  deadline = Clock.monotonic() + limit
  connection.flush()
  ticket = shared_state.change(Shared, (state, tx) => state.join_line(edit tx, robot))
  place = Place { robot, ticket }
  if wait_for_robot(edit connection, place, deadline, clock) is some(held) {
    announce(edit connection, robot, technician)
    if connection.buffered_size() > 0 { check_for_hang_up(edit connection) }
    return held
  }

  whereabouts = locate(robot, clock)
  is_busy = whereabouts is :online(_) and is_taken(place)
  connection.send(if is_busy { "BUSY\n" } else { describe_unanswered(whereabouts) })
  none
}

// Asks for the robot whenever it's free, and returns the session once it has answered.
fn wait_for_robot(
  edit connection: listener.Connection,
  place: Place,
  deadline: MonotonicTime,
  clock: SteadyClock,
) -> HeldSession? {
  (robot, ticket) = (place.robot, place.ticket)

  // Each frame of a session is news of its farm, so only the first in line listens for that.
  stand_by(edit connection, fleet.ticket_news(ticket), deadline, () => is_first(place))
  while Clock.monotonic() < deadline {
    knocked =
      shared_state.change(Shared, (state, tx) => state.knock(edit tx, robot, clock.now(), ticket))
    :knocking(id) = knocked else {
      stand_by(edit connection, fleet.news_for(robot), deadline, () => {
        not is_taken(place) and locate(robot, clock) is :online(_)
      })

      continue
    }

    held = HeldSession(id)
    stand_by(edit connection, fleet.session_news(id), deadline, () => stage(id) is not :knocking)

    // The technician's close may have come just as the robot's answer did.
    stand_by(edit connection, fleet.session_news(id), Clock.monotonic(), () => false)
    if has_opened(id) { return held }
  }

  none
}

// TCP holds a close back behind input that there's no room for. But if the technician has hung up,
// their machine answers CONNECTED with a reset, so this waits to see how it's received.
fn check_for_hang_up(edit connection: listener.Connection) {
  connection.flush()
  deadline = Clock.monotonic() + max_round_trip
  while Net.peek(connection.socket) is not :broken {
    if Net.unacked_bytes(connection.socket) == 0 or Clock.monotonic() >= deadline { return }
    if tasks.sleep(5ms) is not :woke { break }
  }

  fail listener.EndReason.aborted
}

// Waits until `test` holds or the deadline comes, and fails if the technician closes.
fn stand_by(
  edit connection: listener.Connection,
  news: tasks.Notify,
  deadline: MonotonicTime,
  test: concurrent nonblocking fn() -> Bool,
) {
  loop {
    time_left = max(deadline - Clock.monotonic(), 0s)
    match connection.wait_for(news, min(time_left, shutdown_check), test) {
      :condition_met => return
      :peer_closed => fail listener.EndReason.closed
      :timed_out if listener.is_draining() => fail listener.EndReason.draining
      :timed_out => if time_left <= shutdown_check { return }
    }
  }
}

fn is_first(place: Place) -> Bool {
  shared_state.read(Shared, state => state.is_first(place.robot, place.ticket))
}

fn is_taken(place: Place) -> Bool {
  shared_state.read(Shared, state => state.is_taken(place.robot, place.ticket))
}
