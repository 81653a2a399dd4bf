// Serves a technician's connection, once they have signed in.
import shared_state
import server/listener
import ./commands { Command }
import ./diary
import ./fleet { Shared }
import ./policy { Policy }
import ./requests
import ./roster { RobotName }
import ./saved { Unsaved }
import ./settings
import ./steady { SteadyClock }
import ./tunnel { HeldSession }

const max_line_size = 256

// How long a technician may be silent outside a session or a line.
pub const max_idle = 10m

// A command named a robot or a farm that isn't in the token file.
data Unknown {}

// Answers their commands until one opens a session, and then runs that.
pub fn serve(
  edit connection: listener.Connection,
  technician: Str,
  policy: Policy,
  max_lull: Duration,
  clock: SteadyClock,
) {
  // A session is closed cleanly only if it has finished.
  claim before Net.shutdown(_) { tunnel.has_finished() }

  connection.idle_timeout = max_idle
  connection.send("OK\n")
  held = answer_commands(edit connection, technician, policy, clock) else return
  tunnel.run(edit connection, held, max_lull)
}

// Returns the session once a command has opened one, or none after an error that ends the
// connection.
fn answer_commands(
  edit connection: listener.Connection,
  technician: Str,
  policy: Policy,
  clock: SteadyClock,
) -> HeldSession? {
  loop {
    connection.mark_idle()
    line = connection.read_line(max_line_size).utf8_lossy()
    command = commands.parse(line, policy) else {
      connection.send("ERR bad\n")
      return none
    }

    opened = answer(edit connection, command, technician, policy, clock) catch e {
      match e {
        Unknown(_) => {
          connection.send("ERR unknown\n")
          continue
        }
        Unsaved(_) => {
          connection.send("ERR later\n")
          return none
        }
        listener.EndReason(reason) => fail reason
      }
    }

    if opened is not none { return opened }
  }
}

// Replies to a command, and returns the session if it has opened one.
fn answer(
  edit connection: listener.Connection,
  command: Command,
  technician: Str,
  policy: Policy,
  clock: SteadyClock,
) -> HeldSession? {
  match command {
    :status(robot) => connection.send(requests.status(known_robot(robot), clock))
    :connect(robot) =>
      return requests.connect(edit connection, known_robot(robot), technician, policy, clock)
    :wait(robot, limit) =>
      return requests.wait_in_line(edit connection, known_robot(robot), technician, limit, clock)
    :book(farm, start, length) => {
      connection.flush()
      timeout = policy.answer_timeout()
      connection.send(diary.book(known_farm(farm), technician, start, length, timeout, clock))
    }
    :unbook(farm) => {
      connection.flush()
      connection.send(diary.unbook(known_farm(farm), technician, clock))
    }
    :visits(farm) => connection.send(diary.list(known_farm(farm), clock.now()))
    :set(farm, setting) => {
      connection.flush()
      settings.put(known_farm(farm), setting)
      connection.send("OK\n")
    }
  }

  none
}

fn known_robot(name: Str) -> RobotName {
  robot = RobotName.of(name) else fail Unknown {}
  if shared_state.read(Shared, state => state.has(robot)) { robot } else { fail Unknown {} }
}

fn known_farm(name: Str) -> Text {
  if shared_state.read(Shared, state => state.has_farm(name)) { name } else { fail Unknown {} }
}
