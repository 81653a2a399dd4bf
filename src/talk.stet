// Signs a connection in, and hands it to the code for robots or for technicians.
import net
import sockets
import tasks
import tls
import server/auth
import server/auth_throttle
import server/config
import server/credentials
import server/listener
import ./policy { Policy, max_silence }
import ./robots
import ./roster
import ./steady { SteadyClock }
import ./technicians

const max_hello_size = 512

// What a connection may hold for itself.
const own_memory = 8 << 20

// Its changes to the fleet count against its limit too, and a roll call copies each farm in a
// region. That takes under 2 KB for a farm with one robot, the longest names and a full history.
const memory_per_name = 4 << 10

pub fn options(tokens: config.Tokens) -> listener.Options {
  memory = own_memory + tokens.names().size * memory_per_name
  listener.Options {
    idle_timeout: 30s,
    request_read_timeout: 60s,
    shutdown_timeout: 4s,
    files_per_connection: 0,
    limits: tasks.Limits { cpu: :per_slice(10s), memory },
  }
}

pub fn handle_connection(
  edit connection: listener.Connection,
  tokens: config.Tokens,
  identity: tls.Identity?,
  policy: Policy,
  clock: SteadyClock,
) {
  // A caller is served only as the owner of the token that it gave, and only in that token's role.
  claim before technicians.serve(_, who, _, _, _) {
    last auth_throttle.verify_token_text returned :valid(name)
      and name == who
      and last auth.by_token returned :known(owner)
      and owner.role == 2
  }

  claim before robots.serve(_, robot, _) {
    last auth_throttle.verify_token_text returned :valid(name)
      and name == robot
      and last auth.by_token returned :known(owner)
      and owner.role == 1
  }

  // No robot is probed by the kernel. A secured socket's options can't be set, so with TLS that's
  // settled before it's known who is calling.
  claim before robots.serve(_, _, _) { Sockets.set_option(what: :keepalive_idle) returned :done }
  claim before Sockets.set_option(_, _, _) { listener.Connection.start_tls never called }

  if identity is some(own) {
    postpone_keepalive(connection)
    connection.start_tls(socket => Tls.accept(socket, own, [], none) is :secured)
  }

  connection.mark_idle()
  line = connection.read_line(max_hello_size).utf8_lossy()
  token = line.strip_prefix("HELLO ") else return connection.send("ERR bad\n")
  match auth_throttle.verify_token_text(connection.socket, token, tokens) {
    :valid(name) => match roster.caller(name, role_of(token, tokens)) {
      some(:robot(robot)) => {
        if identity is none { postpone_keepalive(connection) }
        robots.serve(edit connection, robot, clock)
      }
      some(:technician(who)) =>
        technicians.serve(edit connection, who, policy, max_lull(identity), clock)
      none => connection.send("ERR denied\n")
    }
    :invalid => connection.send("ERR denied\n")
    :try_later => connection.send("ERR later\n")
  }
}

// Nothing slows down guesses here, so this is only for a token that has been verified.
fn role_of(token: Str, tokens: config.Tokens) -> Int {
  :known(owner) = auth.by_token(credentials.any_from_text(token), tokens)
    else panic("the token has been verified")
  owner.role
}

// Returns how long a session may go with nothing happening in it. Without TCP's probes, only a lull
// shows that a technician has vanished.
fn max_lull(identity: tls.Identity?) -> Duration {
  if identity is none { forever } else { technicians.max_idle }
}

// TCP's own probes would cost the farm data, and would keep the router awake during a test.
fn postpone_keepalive(connection: listener.Connection) {
  idle = max_silence + 1h
  if Sockets.set_option(connection.socket, :keepalive_idle, :time(idle)) is :failed(error) {
    Log.line("can't turn off TCP keepalive: {error}")
    fail listener.EndReason.aborted
  }
}

// In a session the connection carries the robot's own bytes, so most endings have no message.
pub fn send_goodbye(socket: net.Conn, reason: listener.EndReason) {
  match reason {
    :full => if Net.bytes_written(socket) == 0 { _ = Net.write(socket, "ERR later\n") }
    :draining | :idle | :too_long | :stopped(_) | :closed | :aborted => {}
  }
}
