// relay --listen HOST:PORT --tokens FILE
//
// A reverse tunnel server for milking robots. README.md describes its protocol.
import cli
import net
import system
import tasks
import server/config
import server/listener
import ./roster
import ./talk
import ./turns

// Keeps milking robots reachable with as few heartbeats as their farms' routers allow.
data Options is cli.Cli {
  listen: net.Address,  // where robots and technicians connect
  tokens: cli.File,  // lines of NAME ROLE TOKEN, with role 1 for a robot and 2 for a technician
  cycle: turns.Cycle = 2m,  // how often each robot's turn to dial back comes
}

// The exit code is 2 for a bad option, and 1 for any other failure.
fn main() {
  system.private_file_modes()  // so that this machine's other users can't read what it saves
  options = cli.read<Options>("relay")
  tokens = config.tokens_from_file(options.tokens.path())
  robots = roster.robots_in(tokens)
  schedule = turns.assign(robots, options.cycle)
  has_listened = listener.serve(
    options.listen.host,
    options.listen.port,
    talk.options,
    port => Console.line("listening on {options.listen.line_with_port(port)}"),
    connection => talk.handle_connection(edit connection, tokens, schedule),
    talk.send_goodbye,
  )
  if not has_listened { tasks.quit(1) }
}
