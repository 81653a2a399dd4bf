// Serves a technician's connection, once they have signed in.
import shared_state
import server/listener
import ./fleet { Shared, Whereabouts }
import ./frames { milliseconds }
import ./roster { RobotName }
import ./steady { SteadyClock }

const max_line_size = 256

pub fn serve(edit connection: listener.Connection, clock: SteadyClock) {
  connection.idle_timeout = 10m
  connection.send("OK\n")
  loop {
    connection.mark_idle()
    line = connection.read_line(max_line_size).utf8_lossy()
    ["STATUS", name] = line.words().list() else return connection.send("ERR bad\n")
    robot = known_robot(name) else {
      connection.send("ERR unknown\n")
      continue
    }

    connection.send(describe(shared_state.read(Shared, state => state.locate(robot, clock.now()))))
  }
}

fn known_robot(name: Str) -> RobotName? {
  robot = try RobotName.of(name)
  if shared_state.read(Shared, state => state.has(robot)) { robot } else { none }
}

fn describe(whereabouts: Whereabouts) -> Text {
  match whereabouts {
    :online(interval) => "ONLINE {milliseconds(interval)}\n"
    :away(reason, back_in) => "AWAY {reason.name} {milliseconds(back_in)}\n"
  }
}
