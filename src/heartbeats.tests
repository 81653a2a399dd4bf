// A robot's link and its pings, on the whole server.
import server/scenarios { checkpoint, close, send_sigterm, wait, write_bytes }
import ./dialogs { beat, hear, send, sign_in, sign_in_on }
import ./relays { four_robots, moor, unhurried, with_relay }

with scenarios

test "a robot is pinged when it was told, and dropped if it doesn't answer within the grace" {
  with_relay(four_robots, unhurried, () => {
    expect sign_in("hill").ends_with("\nQUIET 1000\n")
    expect hear("hill", 800ms) == ""
    expect hear("hill", 200ms).starts_with("PING ")
    expect hear("hill", 19s) == ""
    expect hear("hill", 2s) == "(closed)"
  })
}

test "each robot is told its own turn" {
  with_relay(four_robots, unhurried, () => {
    seconds_into_cycle = ["hill", "hill/b", moor, "vale"].map(robot => {
      now = checkpoint().at
      until_turn = sign_in(robot).words().get(3)?.to_int() else panic("there's no turn")
      (now + until_turn + 500) % 120_000 / 1000
    })

    expect seconds_into_cycle == [0, 30, 60, 90]
  })
}

test "a robot that dials again loses its old connection" {
  with_relay(four_robots, unhurried, () => {
    _ = sign_in("hill")
    expect sign_in_on("again", "hill").starts_with("WELCOME ")
    expect hear("hill", 100ms) == "(closed)"
    expect hear("again", 1s).starts_with("PING ")
  })
}

test "a robot that breaks the protocol is dropped" {
  with_relay(four_robots, unhurried, () => {
    _ = sign_in("hill")
    reply = write_bytes("hill", each("PONG\n", "STATUS north/hill/b\n", "x".repeat(64)), 200ms)
    expect reply.bytes() == "ERR bad\n"
    expect reply.is_closed()
  })
}

test "a shutdown doesn't wait for a silent robot" {
  with_relay(four_robots, unhurried, () => {
    _ = sign_in("hill")
    since = checkpoint()
    send_sigterm()
    expect since.exit_codes() == [0]
    expect checkpoint().at - since.at < 1000
  })
}

test "silences lengthen as a robot survives them, and then settle" {
  with_relay(four_robots, unhurried, () => {
    _ = sign_in("hill")
    for silence in [2000, 4000, 8000, 16000, 20000, 18000] {
      expect beat("hill") == "QUIET {silence}\n"
    }

    expect beat("hill") == ""
  })
}

test "a silence shows nothing if even part of a frame arrives in it" {
  with_relay(four_robots, unhurried, () => {
    _ = sign_in("hill")
    expect beat("hill") == "QUIET 2000\n"
    _ = send("hill", "PO")
    expect hear("hill", 3s).starts_with("PING ")

    // It's given the same test again.
    expect send("hill", "NG\n") == ""
    expect beat("hill") == "QUIET 4000\n"
  })
}

test "a lost test is put down to an outage only if a neighbor vanished too" {
  with_relay(four_robots, unhurried, () => {
    (neighbor, verdict) = each(("vale", "regional_outage"), (moor, "idle_timeout"))
    since = checkpoint()
    _ = sign_in("hill")
    expect beat("hill") == "QUIET 2000\n"
    _ = sign_in(neighbor)
    close(neighbor)

    expect hear("hill", 3s).starts_with("PING ")
    expect hear("hill", 21s) == "(closed)"
    close("hill")
    _ = sign_in("hill")
    wait(1m)
    expect since.was_logged("lost north/hill/a in a test of 2s: {verdict}")
  })
}
