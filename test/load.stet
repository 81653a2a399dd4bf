// Runs the built relay on real sockets. 500 robots learn their farms' intervals, while a technician
// sends 32 MB through one more robot that echoes it.
import exec
import io
import net
import settings
import tasks
import server/listener

const robot_count = 500
const chunk_size = 16 << 10
const chunk_count = 2048

fn name_of(robot: Int) -> Text { "region-{robot / 100}/farm-{robot / 2}/robot-{robot}" }
fn token_of(name: Str) -> Text { "token-for-the-load-test-{name}" }

fn chunk(index: Int) -> List<u8> { List.filled_by(chunk_size, at => u8((index + at) % 251)) }

fn read_words(edit connection: listener.Connection) -> List<Text> {
  connection.read_line(256).utf8_lossy().words().map(word => "{word}")
}

// Answers pings until the relay has settled on nine tenths of its longest silence.
fn learn(port: net.Port, name: Str) {
  socket = net.connect("127.0.0.1", port)
  var connection = listener.wrap_outgoing(socket.id(), 30s)
  connection.send("HELLO {token_of(name)}\n")
  loop {
    match read_words(edit connection) {
      ["QUIET", "1800"] => return
      ["WELCOME", ..] | ["QUIET", _] => {}
      ["PING", _] => connection.send("PONG\n")
      else => panic("a robot got an unexpected frame")
    }
  }
}

// Echoes one session. The technician sends a chunk at a time, so the window never fills.
fn echo(port: net.Port, name: Str) {
  socket = net.connect("127.0.0.1", port)
  var connection = listener.wrap_outgoing(socket.id(), 30s)
  connection.send("HELLO {token_of(name)}\n")
  loop {
    match read_words(edit connection) {
      ["CLOSE", _] => return
      ["WELCOME", ..] | ["QUIET", _] | ["OPEN", _] | ["ACK", _, _] => {}
      ["PING", _] => connection.send("PONG\n")
      ["DATA", id, size] => {
        bytes = connection.read_exact(size.to_int() else panic("a frame has no size"))
        connection.send(concat(["ACK {id} {size}\nDATA {id} {size}\n", bytes]))
      }
      else => panic("the echoing robot got an unexpected frame")
    }
  }
}

fn check_echo(port: net.Port, robot: Str) {
  socket = net.connect("127.0.0.1", port)
  var connection = listener.wrap_outgoing(socket.id(), 30s)
  connection.send("HELLO {token_of("tess")}\n")
  if read_words(edit connection) != ["OK"] { panic("the technician wasn't let in") }
  loop {
    connection.send("CONNECT {robot}\n")
    match read_words(edit connection) {
      ["CONNECTED"] => break
      ["AWAY", "unseen" | "arriving", _] => _ = tasks.sleep(100ms)
      else => panic("the technician wasn't connected")
    }
  }

  for index in 0..chunk_count {
    connection.send(chunk(index))
    if connection.read_exact(chunk_size) != chunk(index) { panic("the echo is wrong") }
  }
}

fn main() {
  program = Env.get("PROGRAM") else panic("PROGRAM isn't set")
  port = settings.port("PORT") else panic("PORT isn't set")
  names = List.filled_by(robot_count, name_of)
  echoing = name_of(robot_count)
  lines = (names + [echoing]).map(name => "{name} 1 {token_of(name)}\n")
  io.save("tokens", lines.join("") + "tess 2 {token_of("tess")}\n")

  command = exec.any_program(program, [
    "--listen=127.0.0.1:{port}",
    "--tokens=tokens",
    "--shortest=500ms",
    "--longest=2s",
  ])
  :started(server) = exec.start(command, exec.Start { output: :pipe, error: :inherit })
    else panic("the relay didn't start")
  if Exec.stream(server, :output)?.next() is none { panic("the relay didn't start") }

  _ = tasks.all(
    () => tasks.map(names, name => learn(port, name)),
    () => echo(port, echoing),
    () => check_echo(port, echoing),
  )
  if exec.stop(server, :term, 10s) is not :exited(0) { panic("the relay didn't stop cleanly") }
}
