// These tests run the real main on a simulated network, disk and clock.
import random
import tasks
import server/scenarios {
  checkpoint, close, move_clock, power_loss, run_command, send_sigterm, set_disk_fault, start,
  start_command, wait, write_bytes, write_bytes_until,
}
import ./relays { Flags, full_name, token_of, with_relay, with_tokens }

with scenarios

const moor = "south/moor/a"
const four_robots: [Str] = ["hill", "hill/b", "vale", moor]

// The relay's defaults, except that farms settle at 18 seconds.
const unhurried = Flags { longest: 20s }

// Sends text on the named connection, which stays open, and returns what arrives within 200 ms.
fn send(connection: Str, text: Str) -> Text {
  write_bytes(connection, text, 200ms).bytes().utf8_lossy()
}

// Each caller's connection is named after them.
fn sign_in(caller: Str) -> Text { sign_in_on(caller, caller) }

fn sign_in_on(connection: Str, caller: Str) -> Text {
  send(connection, "HELLO {token_of(caller)}\n")
}

test "a token says whether the caller is a robot or a technician" {
  with_relay(four_robots, unhurried, () => {
    expect sign_in("hill").starts_with("WELCOME 20000 120000 ")
    expect sign_in("tess") == "OK\n"
  })
}

test "a stranger is turned away" {
  with_relay(four_robots, unhurried, () => {
    (line, answer) = each(
      ("HELLO guess\n", "ERR denied\n"),
      ("HELLO \n", "ERR denied\n"),
      ("CONNECT north/hill/a\n", "ERR bad\n"),
    )
    reply = write_bytes("stranger", line, 1s)
    expect reply.bytes() == answer.bytes
    expect reply.is_closed()
  })
}

test "the relay doesn't start if a name doesn't suit its role" {
  entry = each("hill/a 1", "north//a 1", "North/hill/a 1", "north/hill/a 2", "tess 1", "tess 3")
  with_tokens("{entry} token-0123456789abcdef\n", autostart: false, () => {
    expect run_command(Flags {}.words().join(" ")).exit_code == 2
  })
}

test "a token with no role doesn't borrow one from another token of the same name" {
  with_tokens("tess 2 token-of-tess-0123456789\ntess 0 token-of-old-0123456789\n", () => {
    expect sign_in("tess") == "OK\n"
    expect sign_in("old") == "ERR denied\n"
  })
}

test "a name may have two tokens, as while one replaces the other" {
  with_tokens("tess 2 token-of-tess-0123456789\ntess 2 token-of-old-0123456789\n", () => {
    for token in ["tess", "old"] { expect sign_in(token) == "OK\n" }
  })
}

type Owner = tess | theo | hill | vale
type Role = Int where 0 <= it <= 3
data Entry { owner: Owner, role: Role }
type Entries = List<Entry> where 1 <= it.size <= 4

fn Entry.name(self) -> Text {
  if @owner is :hill | :vale { "north/{@owner.name}/a" } else { @owner.name }
}

table first_word(owner: Owner, role: Role) -> Str {
  :hill or :vale | 1 => "WELCOME"
  :tess or :theo | 2 => "OK"
  _              | _ => "ERR"
}

test "whatever else is in the token file, a token gets just what its own line gives it" (
  entries: Entries,
) {
  var file = ""
  for line, entry in entries {
    file.add("{entry.name()} {entry.role} token-of-{line}-0123456789\n")
  }

  expected = entries.map(entry => first_word(entry.owner, entry.role))
  with_tokens(file, autostart: false, () => {
    relay = start_command(Flags {}.words().join(" "))
    if relay.wait_for_exit(1s) is some(code) {
      expect code == 2 and expected.has("ERR")
    } else {
      for line, word in expected { expect sign_in("{line}").words().first() == word }
    }
  })
}

// ## Heartbeats

// Waits for the relay to say something, or to hang up.
fn hear(connection: Str, timeout: Duration) -> Text {
  reply = write_bytes(connection, "", timeout)
  reply.bytes().utf8_lossy() + if reply.is_closed() { "(closed)" } else { "" }
}

test "a robot is pinged when it was told, and dropped if it doesn't answer within the grace" {
  with_relay(four_robots, unhurried, () => {
    expect sign_in("hill").ends_with("\nQUIET 1000\n")
    expect hear("hill", 800ms) == ""
    expect hear("hill", 200ms).starts_with("PING ")
    expect hear("hill", 19s) == ""
    expect hear("hill", 2s) == "(closed)"
  })
}

test "each robot is told its own turn" {
  with_relay(four_robots, unhurried, () => {
    seconds_into_cycle = ["hill", "hill/b", moor, "vale"].map(robot => {
      now = checkpoint().at
      until_turn = sign_in(robot).words().get(3)?.to_int() else panic("there's no turn")
      (now + until_turn + 500) % 120_000 / 1000
    })

    expect seconds_into_cycle == [0, 30, 60, 90]
  })
}

test "a robot that dials again loses its old connection" {
  with_relay(four_robots, unhurried, () => {
    _ = sign_in("hill")
    expect sign_in_on("again", "hill").starts_with("WELCOME ")
    expect hear("hill", 100ms) == "(closed)"
    expect hear("again", 1s).starts_with("PING ")
  })
}

test "a robot that breaks the protocol is dropped" {
  with_relay(four_robots, unhurried, () => {
    _ = sign_in("hill")
    reply = write_bytes("hill", each("PONG\n", "STATUS north/hill/b\n", "x".repeat(64)), 200ms)
    expect reply.bytes() == "ERR bad\n"
    expect reply.is_closed()
  })
}

test "a shutdown doesn't wait for a silent robot" {
  with_relay(four_robots, unhurried, () => {
    _ = sign_in("hill")
    since = checkpoint()
    send_sigterm()
    expect since.exit_codes() == [0]
    expect checkpoint().at - since.at < 1000
  })
}

// Answers the robot's next ping, and returns what the relay says then.
fn beat(robot: Str) -> Text {
  expect hear(robot, 5m).starts_with("PING ")
  send(robot, "PONG\n")
}

test "silences lengthen as a robot survives them, and then settle" {
  with_relay(four_robots, unhurried, () => {
    _ = sign_in("hill")
    for silence in [2000, 4000, 8000, 16000, 20000, 18000] {
      expect beat("hill") == "QUIET {silence}\n"
    }

    expect beat("hill") == ""
  })
}

test "a silence shows nothing if even part of a frame arrives in it" {
  with_relay(four_robots, unhurried, () => {
    _ = sign_in("hill")
    expect beat("hill") == "QUIET 2000\n"
    _ = send("hill", "PO")
    expect hear("hill", 3s).starts_with("PING ")

    // It's given the same test again.
    expect send("hill", "NG\n") == ""
    expect beat("hill") == "QUIET 4000\n"
  })
}

test "a lost test is put down to an outage only if a neighbor vanished too" {
  with_relay(four_robots, unhurried, () => {
    (neighbor, verdict) = each(("vale", "regional_outage"), (moor, "idle_timeout"))
    since = checkpoint()
    _ = sign_in("hill")
    expect beat("hill") == "QUIET 2000\n"
    _ = sign_in(neighbor)
    close(neighbor)

    expect hear("hill", 3s).starts_with("PING ")
    expect hear("hill", 21s) == "(closed)"
    close("hill")
    _ = sign_in("hill")
    wait(1m)
    expect since.was_logged("lost north/hill/a in a test of 2s: {verdict}")
  })
}

// ## Technicians

fn status(robot: Str) -> Text { send("tess", "STATUS {robot}\n") }

// Returns why the robot is away, and how far into a cycle it should be back, to the nearest second.
fn expected_return(command: Str) -> (Text, Int) {
  reply = write_bytes("tess", "{command}\n", 30s).bytes().utf8_lossy()
  ["AWAY", reason, back_in] = reply.words().list() else panic("it isn't away")
  (reason, (checkpoint().at + (back_in.to_int() else panic("no time")) + 500) % 120_000 / 1000)
}

test "a technician is told where a robot is, and when it should be back" {
  with_relay(four_robots, unhurried, () => {
    _ = sign_in("tess")
    expect expected_return("STATUS north/vale/a") == ("unseen", 90)
    _ = sign_in("vale")
    expect status("north/vale/a").starts_with("AWAY arriving ")
    _ = beat("vale")
    expect status("north/vale/a") == "ONLINE 900\n"

    close("vale")
    wait(1s)
    expect expected_return("STATUS north/vale/a") == ("redialing", 90)
    wait(2m)
    expect expected_return("STATUS north/vale/a") == ("overdue", 90)
  })
}

test "a technician is told of an outage until the neighbors are back" {
  with_relay(four_robots, unhurried, () => {
    for robot in ["hill", "vale", moor] { _ = sign_in(robot) }
    wait(30s)
    _ = sign_in("tess")
    expect expected_return("STATUS north/vale/a") == ("outage", 90)
    expect expected_return("STATUS south/moor/a") == ("redialing", 60)

    _ = sign_in_on("again", "hill")
    expect expected_return("STATUS north/vale/a") == ("redialing", 90)
  })
}

test "a technician can ask again after an unknown robot, but not after a bad command" {
  with_relay(four_robots, unhurried, () => {
    _ = sign_in("tess")
    for name in ["north/hill/c", "west/hill/a", "theo"] { expect status(name) == "ERR unknown\n" }
    expect write_bytes("tess", "PONG\n", 1s).is_closed()
  })
}

// ## Sessions

// Signs the robot in, and lets it survive silences of up to 8 seconds.
fn bring_online(robot: Str) {
  _ = sign_in(robot)
  for _ in 0..4 { _ = beat(robot) }
}

// Connects a technician who has signed in, and returns the session's number.
fn open_session(technician: Str, robot: Str) -> Text {
  expect send(technician, "CONNECT {full_name(robot)}\n") == ""
  expect hear(robot, 100ms).starts_with("PING ")
  id = send(robot, "PONG\n").cut_text("OPEN ").1 else panic("no session was opened")
  expect hear(technician, 100ms) == "CONNECTED\n"
  id.trim()
}

test "a session opens once the robot answers, and either end can close it" {
  with_relay(four_robots, unhurried, () => {
    bring_online("hill")
    _ = tasks.map(["tess", "theo"], sign_in)
    first = open_session("tess", "hill")
    expect send("theo", "CONNECT north/hill/a\n") == "BUSY\n"
    close("tess")
    expect hear("hill", 1s) == "CLOSE {first}\n"

    second = open_session("theo", "hill")
    _ = send("hill", "CLOSE {second}\n")
    expect hear("theo", 1s) == "(closed)"
  })
}

test "a technician who finds the tunnel dead is told when the robot should be back" {
  with_relay(four_robots, unhurried, () => {
    bring_online("vale")
    _ = sign_in("tess")
    expect expected_return("CONNECT north/vale/a") == ("redialing", 90)
    expect expected_return("CONNECT north/hill/b") == ("unseen", 30)
  })
}

test "a robot that keeps talking but never answers doesn't keep a technician waiting" {
  with_relay(four_robots, unhurried, () => {
    bring_online("hill")
    _ = tasks.map(["tess", "theo"], sign_in)
    expect send("tess", "CONNECT north/hill/a\n") == ""
    for _ in 0..6 {
      wait(10s)
      _ = send("hill", "CLOSE 0\n")
    }

    expect hear("tess", 100ms) == "AWAY arriving 0\n"

    // It's free for whoever asks next, and they get it if it answers after all.
    expect send("theo", "CONNECT north/hill/a\n") == ""
    expect send("hill", "PONG\n").contains("OPEN ")
    expect hear("theo", 100ms) == "CONNECTED\n"
  })
}

// What a robot may send, other than an answer. The last begins a frame that never ends.
table Noise | text: Str {
  close     | "CLOSE 0\n"
  ack       | "ACK 0 1\n"
  data      | "DATA 0 1\nx"
  long_data | "DATA 0 16384\n"
}

type Pause = Int where 1 <= it <= 25
data Remark { after_seconds: Pause, noise: Noise }
type Remarks = List<Remark> where it.size <= 8

test "whatever a robot sends in place of an answer, a technician is told within two graces" (
  remarks: Remarks,
) {
  with_relay(four_robots, unhurried, () => {
    bring_online("hill")
    _ = sign_in("tess")
    (reply, _) = tasks.all(
      () => write_bytes("tess", "CONNECT north/hill/a\n", 41s).bytes(),
      () => for remark in remarks {
        wait(remark.after_seconds * 1s)
        if write_bytes("hill", remark.noise.text, 1ms).is_closed() { break }
      },
    )
    expect reply.starts_with("AWAY ")
  })
}

test "a robot that's lost in a session ends it, and is free for the next" {
  with_relay(four_robots, unhurried, () => {
    bring_online("hill")
    _ = tasks.map(["tess", "theo"], sign_in)
    _ = open_session("tess", "hill")
    expect hear("tess", 1m) == "(closed)"

    close("hill")
    _ = sign_in("hill")
    _ = open_session("theo", "hill")
  })
}

test "no robot on the farm is tested during a session" {
  with_relay(four_robots, unhurried, () => {
    _ = sign_in("tess")
    bring_online("hill")
    expect sign_in("hill/b").ends_with("QUIET 7200\n")
    _ = open_session("tess", "hill/b")

    // The test of 16 seconds that hill-a had begun is cut short.
    expect hear("hill", 7s).starts_with("PING ")
    expect send("hill", "PONG\n") == "QUIET 7200\n"
    expect beat("hill/b") == ""

    close("tess")
    expect beat("hill") == "QUIET 16000\n"
  })
}

test "setting the machine's clock neither lengthens a silence that's cut short nor delays a ping" {
  with_relay(four_robots, unhurried, () => {
    bring_online("hill")
    _ = tasks.map(["tess", "theo"], sign_in)
    move_clock(each(1h, -1h))

    // This ends a test of 16 seconds that has only just begun.
    _ = open_session("tess", "hill")
    expect send("theo", "STATUS north/hill/a\n") == "ONLINE 7200\n"
    expect hear("hill", 8s).starts_with("PING ")
  })
}

test "of two technicians who want a robot at once, one gets it" {
  with_relay(four_robots, unhurried, () => {
    bring_online("hill")
    _ = tasks.map(["tess", "theo"], sign_in)
    (replies, _) = simulate(
      only: [],
      () => tasks.all(
        () => tasks.map(
          ["tess", "theo"],
          who => write_bytes(who, "CONNECT north/hill/a\n", 5s).bytes().utf8_lossy(),
        ),
        () => {
          wait(1s)
          beat("hill")
        },
      ),
    )
    expect replies.sorted() == ["BUSY\n", "CONNECTED\n"]
  })
}

// ## Data

fn with_session(scene: fn(Text)) {
  with_relay(four_robots, unhurried, () => {
    bring_online("hill")
    _ = tasks.map(["tess", "theo"], sign_in)
    scene(open_session("tess", "hill"))
  })
}

fn full_frame(id: Str) -> Text { "DATA {id} 16384\n" + "x".repeat(16384) }

test "bytes pass both ways, however they're split and whatever they look like" {
  with_session(id => {
    _ = send("tess", "PING 1\n")
    expect hear("hill", 1s) == "DATA {id} 7\nPING 1\n"

    expect send("hill", "DATA {id} 5\nPO") == ""
    expect send("hill", "NG\n") == "ACK {id} 5\n"
    _ = send("hill", "DATA {id} 3\nbyeCLOSE {id}\n")
    expect hear("tess", 1s) == "PONG\nbye(closed)"
  })
}

test "nothing reaches a technician from another robot, or from an earlier session" {
  with_session(first => {
    _ = sign_in("vale")
    _ = send("vale", "DATA {first} 4\nevilCLOSE {first}\n")
    expect hear("tess", 100ms) == ""

    close("tess")
    expect hear("hill", 1s) == "CLOSE {first}\n"
    second = open_session("theo", "hill")
    _ = send("hill", "DATA {first} 3\noldCLOSE {first}\nDATA {second} 3\nnew")
    expect hear("theo", 1s) == "new"
  })
}

test "a robot is sent one window at a time, and all that a technician sent before leaving" {
  with_session(id => {
    _ = send("tess", "x".repeat(70_000))
    close("tess")
    expect hear("hill", 1s).count("x") == 65_536
    rest = send("hill", "ACK {id} 65536\n")
    expect rest.count("x") == 70_000 - 65_536
    expect not rest.contains("CLOSE")
    expect send("hill", "ACK {id} {70_000 - 65_536}\n") == "CLOSE {id}\n"
  })
}

test "a robot that never makes room is freed soon after its technician leaves" {
  with_session(id => {
    _ = send("tess", "x".repeat(70_000))
    close("tess")
    expect closes_within(90s, "hill", id)
  })
}

// Answers the robot's pings for up to this long, and returns whether its session was closed.
fn closes_within(time: Duration, robot: Str, id: Str) -> Bool {
  end = checkpoint().at + time.ms()
  while checkpoint().at < end {
    heard = hear(robot, 5s)
    if heard.contains("CLOSE {id}") { return true }
    if heard.contains("PING") and send(robot, "PONG\n").contains("CLOSE {id}") { return true }
  }

  false
}

test "over TLS alone, a session ends after ten minutes in which neither end does anything" {
  (has_tls, size) = (each(false, true), each(1, 70_000))
  with_relay(four_robots, Flags { has_tls }, () => {
    bring_online("hill")
    _ = sign_in("tess")
    id = open_session("tess", "hill")
    expect not closes_within(9m, "hill", id)
    _ = send("tess", "x".repeat(size))
    expect not closes_within(9m, "hill", id)
    _ = send("hill", "DATA {id} 1\nx")
    expect not closes_within(9m, "hill", id)
    expect closes_within(2m, "hill", id) == has_tls
  })
}

test "a technician who stops reading doesn't hold up the robot's heartbeats" {
  with_session(id => {
    var room = 65_536
    while room > 0 {
      room -= 16_384
      room += 16_384 * send("hill", full_frame(id)).count("ACK")
    }

    expect beat("hill") == ""
    expect send("theo", "STATUS north/hill/a\n") == "ONLINE 7200\n"
    expect send("hill", "DATA {id} 1\nx") == "ERR bad\n"
  })
}

test "a robot can't acknowledge more than it was sent" {
  with_session(id => {
    _ = send("tess", "abc")
    expect send("hill", "ACK {id} 4\n").ends_with("ERR bad\n")
    expect hear("tess", 1s) == "(closed)"
  })
}

// ## Several sessions at once

// Plays a robot until its session is closed. It echoes the technician's bytes, in pieces of any
// size, and sends each piece to the other session too. Returns all that it was sent.
fn echo(robot: Str, id: Str, other_id: Str, seed: u32) -> List<u8> {
  var rng = random.new(seed), input = List<u8>(), output = List<u8>(), received = List<u8>()
  loop {
    piece = output.first_items(1 + rng.below(40_000))
    reply = write_bytes(robot, piece, if piece.size < output.size { 1ms } else { 1s })
    expect not reply.is_closed()
    output.remove_range(0, piece.size)
    input.extend(reply.bytes())

    while input.find('\n') is some(end) {
      var frame_size = end + 1
      match input[..end].utf8_lossy().words().list() {
        ["PING", _] => output.extend("PONG\n")
        ["QUIET", _] => {}
        ["ACK", named, _] => expect named == id
        ["CLOSE", named] if named == id => return received
        ["DATA", named, size] if named == id => {
          frame_size += size.to_int() else panic("that's no size")
          bytes = input.slice(end + 1, frame_size) else break
          received.extend(bytes)
          output.extend("ACK {id} {size}\n")
          for to in [other_id, id] { output.extend(concat(["DATA {to} {size}\n", bytes])) }
        }
        else => panic("the robot got a frame that isn't its own")
      }

      input.remove_range(0, frame_size)
    }
  }
}

// Sends random bytes in bursts of these sizes, expects each back, and returns them all.
fn chat(technician: Str, sizes: [Burst], seed: u32) -> List<u8> {
  var rng = random.new(seed), sent = List<u8>()
  for size in sizes {
    burst = List.filled_by(size, _ => u8(rng.below(256)))
    reply = write_bytes_until(technician, burst, 10s, so_far => so_far.bytes().size >= size)
    expect reply.bytes() == burst
    sent.extend(burst)
  }

  close(technician)
  sent
}

type Burst = Int where 1 <= it <= 30_000
type Bursts = List<Burst> where it.size <= 5

test "two sessions at once each carry just their own bytes" (
  first: Bursts,
  second: Bursts,
  seed: u32,
  is_same_farm: Bool,
) {
  with_relay(four_robots, unhurried, () => {
    other = if is_same_farm { "hill/b" } else { "vale" }
    _ = tasks.map(["hill", other], robot => (sign_in(robot), beat(robot)))
    _ = tasks.map(["tess", "theo"], sign_in)
    (ours, theirs) =
      tasks.all(() => open_session("tess", "hill"), () => open_session("theo", other))

    ((tess_sent, we_got), (theo_sent, they_got)) = tasks.all(
      () => tasks.all(() => chat("tess", first, seed), () => echo("hill", ours, theirs, seed)),
      () => tasks.all(() => chat("theo", second, ~seed), () => echo(other, theirs, ours, ~seed)),
    )
    expect we_got == tess_sent and they_got == theo_sent
  })
}

test "while a session's bytes wait in the relay, nobody else is told anything of them" {
  with_session(id => {
    filler = each("x", "secret")
    _ = send("tess", filler)

    // Tess reads nothing from here on, and her connection has room for five frames.
    for count in 1..=each(1, 6) {
      reply = send("hill", "DATA {id} 16380\n" + filler.repeat(16380 / filler.size))
      expect reply.contains("ACK") == (count <= 5)
    }

    expect send("theo", "CONNECT north/hill/a\n") == "BUSY\n"
    expect send("theo", "STATUS north/hill/a\n") == "ONLINE 7200\n"
    expect send("stranger", "HELLO token-of-tess-0123456780\n") == "ERR denied\n"
    expect sign_in("hill/b").words().count() == 6

    // Nor is whoever takes the robot's place.
    expect sign_in_on("again", "hill").words().count() == 6
    expect hear("again", 1s) == ""
  })
}

// ## Rechecks

// The north's line. Times are a checkpoint's, in milliseconds.
shared port North = Line { add_drop, delay }

type Line { drops: List<(Int, Int)> = [] }

fn Line.add_drop(edit self, from: Int, until: Int) { @drops.push((from, until)) }

// Returns how long what's sent at this time has to wait.
fn Line.delay(self, now: Int) -> Duration {
  (_, until) = @drops.first_where(((from, until)) => from <= now < until) else return 0s
  (until - now) * 1ms
}

// Farms settle at 14.4 seconds within the first minute, and are then put through ten more.
const settled_at = 60_000
const finished_at = 660_000

const brisk = Flags { longest: 16s, grace: 1s, cycle: 2s }

fn time_since(origin: Int) -> Int { checkpoint().at - origin }

// What goes wrong for a robot once its farm has settled.
type Trouble = no_trouble | forgets_after_5s | drops_on_each_ping

// Plays a robot that answers pings and echoes a session's lines. Returns how often it dialed.
fn play(robot: Str, trouble: Trouble, origin: Int) -> Int {
  var dials = 0
  while time_since(origin) < finished_at {
    dials += 1
    play_link(robot, trouble, origin)
    close(robot)
    wait(North.delay(time_since(origin)) + 500ms)
  }

  dials
}

fn play_link(robot: Str, trouble: Trouble, origin: Int) {
  var output = "HELLO token-of-{robot}-0123456789\n", quiet = 0
  while time_since(origin) < finished_at {
    before = time_since(origin)
    reply = write_bytes(robot, output, 20s)
    if reply.is_closed() { return }
    output = ""
    now = time_since(origin)
    if trouble is :forgets_after_5s and now > settled_at and now - before >= 5000 {
      expect hear(robot, 2s) == "(closed)"
      return
    }

    wait(North.delay(now))
    for line in reply.bytes().utf8_lossy().lines() {
      match line.words().list() {
        ["PING", _] => output.add("PONG\n")
        ["QUIET", silence] => quiet = silence.to_int() else panic("that's no time")
        ["DATA", id, size] => output.add("ACK {id} {size}\nDATA {id} {size}\n")
        ["line", _] => output.add("{line}\n")
        else => {}
      }
    }

    if trouble is :drops_on_each_ping and now > settled_at and quiet >= 2000 {
      North.add_drop(now + quiet - 50, now + quiet + 1050)
    }
  }
}

test "drops that fall on one farm's pings are blamed on the region" with North = Line {} {
  with_relay(four_robots, brisk, () => {
    since = checkpoint()
    _ = tasks.all(
      () => play("hill", :drops_on_each_ping, since.at),
      () => {
        wait(4s)
        play("vale", :no_trouble, since.at)
      },
      () => {
        _ = sign_in("tess")
        wait(1m)
        while time_since(since.at) < finished_at {
          for robot in ["north/hill/a", "north/vale/a"] {
            reply = status(robot)
            expect reply == "ONLINE 14400\n" or reply.starts_with("AWAY ")
          }
        }
      },
    )
    expect since.was_logged("lost north/hill/a in a test of 2s: regional_outage")
    expect not since.was_logged("idle_timeout")
  })
}

test "a farm adapts while its only neighbor is in a session, and the session is unharmed"
    with North = Line {} {
  with_relay(four_robots, brisk, () => {
    origin = checkpoint().at
    pause = each(300ms, 20s)
    (_, neighbor_dials, _) = tasks.all(
      () => play("hill", :forgets_after_5s, origin),
      () => play("vale", :no_trouble, origin),
      () => {
        _ = tasks.map(["tess", "theo"], sign_in)
        wait(55s)
        expect write_bytes("theo", "CONNECT north/vale/a\n", 1s).bytes() == "CONNECTED\n"
        while time_since(origin) < finished_at - 1000 {
          line = "line {time_since(origin)}\n"
          expect write_bytes("theo", line, 1s).bytes() == line.bytes
          expect status("north/vale/a") == "ONLINE 14400\n"

          // Soon after this, hill loses its link to a try of its ceiling.
          if finished_at - 60_000 < time_since(origin) < finished_at - 30_000 {
            interval = status("north/hill/a").strip_prefix("ONLINE ")?.trim().to_int()
            expect interval is some(ms) and 4000 <= ms <= 4500
          }

          wait(pause)
        }
      },
    )
    expect neighbor_dials == 1
  })
}

// ## Restarts

// Restarts the relay, and returns the interval that hill-b is told while hill-a is under test.
fn interval_after_restart() -> Text {
  start([])
  _ = sign_in_on("a", "hill")
  sign_in_on("b", "hill/b").cut_text("QUIET ").1 else panic("no interval")
}

test "what a farm has learned outlasts a shutdown, or a power cut a little later" {
  with_relay(four_robots, unhurried, () => {
    bring_online("hill")
    if each(true, false) {
      send_sigterm()
    } else {
      wait(20s)
      power_loss()
    }

    expect interval_after_restart() == "7200\n"
  })
}

test "a neighbor that's still out of reach after a restart counts as vanished"
    with North = Line {} {
  with_relay(four_robots, brisk, () => {
    _ = sign_in("vale")
    _ = beat("vale")
    send_sigterm()
    start([])

    since = checkpoint()
    _ = play("hill", :drops_on_each_ping, since.at)
    expect since.was_logged("lost north/hill/a in a test of 2s: regional_outage")
    expect not since.was_logged("idle_timeout")
  })
}

test "heartbeats go on while the disk is full, and the lesson is saved later" {
  with_relay(four_robots, unhurried, () => {
    set_disk_fault(:full)
    bring_online("hill")
    expect beat("hill") == "QUIET 20000\n"
    expect beat("hill") == "QUIET 18000\n"
    wait(10s)
    set_disk_fault(:ok)
    wait(20s)
    power_loss()
    expect interval_after_restart() == "18000\n"
  })
}

test "whatever fails during a save, a farm restarts with an interval that it had" {
  with_relay(four_robots, unhurried, () => {
    bring_online("hill")
    expect beat("hill") == "QUIET 20000\n"  // The save at 20 seconds had a silence of 8.
    simulate(() => wait(15s))
    power_loss()
    expect interval_after_restart() is "7200\n" | "14400\n"
  })
}
