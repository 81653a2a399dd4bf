// Answers the commands that ask for a robot, or after one: STATUS, CONNECT and WAIT.
import net
import shared_state
import tasks
import server/listener
import ./farm { Ticket }
import ./fleet { Shared, Whereabouts }
import ./frames { milliseconds }
import ./policy { Policy }
import ./roster { RobotName }
import ./session { SessionId }
import ./steady { SteadyClock }
import ./tunnel { HeldSession, shutdown_check, stage }

// How long what they sent in line is held back, at most, in case they have hung up.
const max_round_trip = 5s

// ## STATUS

pub fn status(robot: RobotName, clock: SteadyClock) -> Text { describe(locate(robot, clock)) }

fn locate(robot: RobotName, clock: SteadyClock) -> Whereabouts {
  shared_state.read(Shared, state => state.locate(robot, clock.now()))
}

fn describe(whereabouts: Whereabouts) -> Text {
  match whereabouts {
    :online(interval) => "ONLINE {milliseconds(interval)}\n"
    :away(reason, back_in) => "AWAY {reason.name} {milliseconds(back_in)}\n"
  }
}

// ## Knocking, for CONNECT and WAIT alike

type Attempt = opened(HeldSession) | unanswered | busy | away(Whereabouts)

// Asks for the robot once. If it's free it's pinged, and has `timeout` to answer. Only a technician
// who is in its line has a ticket.
fn knock(
  edit connection: listener.Connection,
  robot: RobotName,
  ticket: Ticket?,
  timeout: Duration,
  clock: SteadyClock,
) -> Attempt {
  knocked =
    shared_state.change(Shared, (state, tx) => state.knock(edit tx, robot, clock.now(), ticket))
  match knocked {
    :busy => :busy
    :away(whereabouts) => :away(whereabouts)
    :knocking(id) => {
      held = HeldSession(id)
      wait_for_answer(edit connection, id, timeout, is_in_line: ticket is not none)
      if stage(id) is :knocking | :unanswered { :unanswered } else { :opened(held) }
    }
  }
}

// A technician who closes in line has left it. After CONNECT, a close only ends their upload, so
// it's left for the session to find.
fn wait_for_answer(
  edit connection: listener.Connection,
  id: SessionId,
  timeout: Duration,
  is_in_line: Bool,
) {
  news = fleet.session_news(id)
  if is_in_line {
    stand_by(edit connection, news, Clock.monotonic() + timeout, () => stage(id) is not :knocking)
    check_for_close(edit connection)  // It may have come just as the robot's answer did.
  } else {
    connection.flush()
    _ = news.wait_until(timeout, () => stage(id) is not :knocking)
    if tasks.is_canceled() { fail listener.EndReason.draining }
  }
}

fn announce(edit connection: listener.Connection, robot: RobotName, technician: Str) {
  // Only a finished session is closed cleanly. Any other ending resets it, even a crash.
  Net.reset_on_close(connection.socket)
  connection.send("CONNECTED\n")
  Log.line("connected {technician} to {robot}")
}

// If the robot is online, it has just dialed again or has yet to answer, and the technician can ask
// again at once.
fn describe_unanswered(whereabouts: Whereabouts) -> Text {
  describe(if whereabouts is :online(_) { :away(:arriving, 0s) } else { whereabouts })
}

// ## CONNECT

// Answers a CONNECT, and returns the session if it has opened.
pub fn connect(
  edit connection: listener.Connection,
  robot: RobotName,
  technician: Str,
  policy: Policy,
  clock: SteadyClock,
) -> HeldSession? {
  match knock(edit connection, robot, none, policy.answer_timeout(), clock) {
    :opened(held) => {
      announce(edit connection, robot, technician)
      return held
    }
    :unanswered => connection.send(describe_unanswered(locate(robot, clock)))
    :busy => connection.send("BUSY\n")
    :away(whereabouts) => connection.send(describe(whereabouts))
  }

  none
}

// ## WAIT

// However the connection ends, even in a panic, its technician doesn't hold up a line.
unique type Place { robot: RobotName, ticket: Ticket } cleanup leave_line(robot, ticket)

fn leave_line(robot: RobotName, ticket: Ticket) {
  shared_state.change(Shared, (state, tx) => state.leave_line(edit tx, robot, ticket))
}

// Answers a WAIT, and returns the session if it has opened.
pub fn wait_in_line(
  edit connection: listener.Connection,
  robot: RobotName,
  technician: Str,
  limit: Duration,
  clock: SteadyClock,
) -> HeldSession? {
  deadline = Clock.monotonic() + limit
  connection.flush()
  ticket = shared_state.change(Shared, (state, tx) => state.join_line(edit tx, robot))
  place = Place { robot, ticket }
  if wait_for_robot(edit connection, place, deadline, clock) is some(held) {
    announce(edit connection, robot, technician)
    if connection.buffered_size() > 0 { check_for_hang_up(edit connection) }
    return held
  }

  whereabouts = locate(robot, clock)
  is_busy = whereabouts is :online(_) and is_taken(place)
  connection.send(if is_busy { "BUSY\n" } else { describe_unanswered(whereabouts) })
  none
}

// Asks for the robot whenever it's free, and returns the session once it has answered.
fn wait_for_robot(
  edit connection: listener.Connection,
  place: Place,
  deadline: MonotonicTime,
  clock: SteadyClock,
) -> HeldSession? {
  (robot, ticket) = (place.robot, place.ticket)

  // Each frame of a session is news of its farm, so only the first in line listens for that.
  stand_by(edit connection, fleet.ticket_news(ticket), deadline, () => is_first(place))
  while Clock.monotonic() < deadline {
    match knock(edit connection, robot, ticket, deadline - Clock.monotonic(), clock) {
      :opened(held) => return held
      :unanswered => {}
      :busy | :away(_) => stand_by(edit connection, fleet.news_for(robot), deadline, () => {
        not is_taken(place) and locate(robot, clock) is :online(_)
      })
    }
  }

  none
}

// Waits until `test` holds or the deadline comes, and fails if the technician closes.
fn stand_by(
  edit connection: listener.Connection,
  news: tasks.Notify,
  deadline: MonotonicTime,
  test: concurrent nonblocking fn() -> Bool,
) {
  loop {
    time_left = max(deadline - Clock.monotonic(), 0s)
    match connection.wait_for(news, min(time_left, shutdown_check), test) {
      :condition_met => return
      :peer_closed => fail listener.EndReason.closed
      :timed_out if listener.is_draining() => fail listener.EndReason.draining
      :timed_out => if time_left <= shutdown_check { return }
    }
  }
}

const no_news = tasks.Notify.new()

// Fails if the technician has closed, or the relay is stopping. The listener looks at the socket
// only in a wait, so this is one that takes no time, for nothing.
fn check_for_close(edit connection: listener.Connection) {
  if connection.wait_for(no_news, 0s, () => false) is :peer_closed {
    fail listener.EndReason.closed
  }

  if listener.is_draining() { fail listener.EndReason.draining }
}

// TCP holds a close back behind input that there's no room for. But if the technician has hung up,
// their machine answers CONNECTED with a reset, so this waits to see how it's received.
fn check_for_hang_up(edit connection: listener.Connection) {
  connection.flush()
  deadline = Clock.monotonic() + max_round_trip
  while Net.peek(connection.socket) is not :broken {
    if Net.unacked_bytes(connection.socket) == 0 or Clock.monotonic() >= deadline { return }
    if tasks.sleep(5ms) is not :woke { break }
  }

  fail listener.EndReason.aborted
}

fn is_first(place: Place) -> Bool {
  shared_state.read(Shared, state => state.is_first(place.robot, place.ticket))
}

fn is_taken(place: Place) -> Bool {
  shared_state.read(Shared, state => state.is_taken(place.robot, place.ticket))
}
