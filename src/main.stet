// relay --listen HOST:PORT --tokens FILE [--data DIR] [--certificate FILE --key FILE]
//
// A reverse tunnel server for milking robots. README.md describes its protocol.
import cli
import net
import shared_state
import system
import tasks
import tls
import server/config
import server/listener
import server/saved_state
import ./diary
import ./fleet { Fleet, Shared }
import ./policy { Grace, Policy, Silence }
import ./robots
import ./roster
import ./saved { database }
import ./settings
import ./steady { SteadyClock }
import ./talk
import ./technicians
import ./turns
import ./upkeep

const defaults = Policy {}

// Keeps milking robots reachable with as few heartbeats as their farms' routers allow.
data Options is cli.Cli {
  listen: net.Address,  // where robots and technicians connect
  tokens: cli.File,  // lines of NAME ROLE TOKEN, for robots (1) and technicians (2)
  data: cli.File?,  // the folder for lessons, bookings and settings (data by default)
  certificate: cli.File?,  // a PEM certificate chain, which turns TLS on
  key: cli.File?,  // the certificate's private key
  shortest: Silence = defaults.shortest,  // the silence that a farm starts from
  longest: Silence = defaults.longest,  // the longest silence to test
  grace: Grace = defaults.grace,  // how late a ping or its answer may be
  cycle: turns.Cycle = 2m,  // how often each robot's turn to dial back comes
}
  where shortest <= longest, "--shortest is above --longest",
    (certificate is none) == (key is none), "--certificate and --key go together"

// There's no way to a robot but as a technician, and no way to be one but by signing in.
claim never uses Fleet.knock except [technicians.serve]
claim never uses Fleet.forward except [technicians.serve]
claim never uses Fleet.collect except [technicians.serve]
claim never uses technicians.serve except [talk.handle_connection]

// The same goes for standing in line, and for changing a booking or a setting.
claim never uses Fleet.join_line except [technicians.serve]
claim never uses saved.save_booking except [technicians.serve]
claim never uses saved.save_setting except [technicians.serve]

// And for speaking as a robot.
claim never uses Fleet.connect except [robots.serve]
claim never uses robots.serve except [talk.handle_connection]

// The exit code is 2 for a bad option, 3 if the data is in use, 4 if it's damaged, and 1 for any
// other failure.
fn main() {
  system.private_file_modes()  // so that this machine's other users can't read what it saves
  options = cli.read<Options>("relay")
  tokens = config.tokens_from_file(options.tokens.path())
  identity = load_identity(options)
  policy = Policy { shortest: options.shortest, longest: options.longest, grace: options.grace }
  schedule = turns.assign(roster.robots_in(tokens), options.cycle)
  data: Path = options.data?.path() else "data"
  with saved_state.Store = database.open_in(data, saved_state.Options {}) {
    clock = SteadyClock()
    fleet = Fleet(policy, schedule, saved.load_lessons(), clock.now())
    with Shared = shared_state.new(fleet, Fleet.visit_tables) {
      diary.restore(clock)
      settings.restore(policy)
      database.upkeep().run(() => {
        serve(options.listen, tokens, identity, policy, clock)
        upkeep.save_lessons()
      })
    }
  }
}

fn load_identity(options: Options) -> tls.Identity? {
  chain = try options.certificate?.path()
  key = try options.key?.path()
  match Tls.load_identity(chain, key) {
    :ok(identity) => identity
    :refused(reason) => fail config.exit_error(2, "can't use the certificate: {reason.name}")
    :timed_out | :canceled | :malformed => fail NoAnswer {}
  }
}

fn serve(
  address: net.Address,
  tokens: config.Tokens,
  identity: tls.Identity?,
  policy: Policy,
  clock: SteadyClock,
) {
  has_listened = listener.serve(
    address.host,
    address.port,
    talk.options(tokens),
    port => Console.line("listening on {address.line_with_port(port)}"),
    connection => talk.handle_connection(edit connection, tokens, identity, policy, clock),
    talk.send_goodbye,
    background: () => upkeep.run(policy, clock),
  )
  if not has_listened { tasks.quit(1) }
}
