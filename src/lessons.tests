// Saving what farms have learned, on the whole server.
import server/scenarios { power_loss, send_sigterm, set_disk_fault, start, wait }
import ./dialogs { beat, bring_online, sign_in_on }
import ./relays { four_robots, unhurried, with_relay }

with scenarios

// Restarts the relay, and returns the interval that hill-b is told while hill-a is under test.
fn interval_after_restart() -> Text {
  start([])
  _ = sign_in_on("a", "hill")
  sign_in_on("b", "hill/b").cut_text("QUIET ").1 else panic("no interval")
}

test "what a farm has learned outlasts a shutdown, or a power cut a little later" {
  with_relay(four_robots, unhurried, () => {
    bring_online("hill")
    if each(true, false) {
      send_sigterm()
    } else {
      wait(20s)
      power_loss()
    }

    expect interval_after_restart() == "7200\n"
  })
}

test "heartbeats go on while the disk is full, and the lesson is saved later" {
  with_relay(four_robots, unhurried, () => {
    set_disk_fault(:full)
    bring_online("hill")
    expect beat("hill") == "QUIET 20000\n"
    expect beat("hill") == "QUIET 18000\n"
    wait(10s)
    set_disk_fault(:ok)
    wait(20s)
    power_loss()
    expect interval_after_restart() == "18000\n"
  })
}

test "whatever fails during a save, a farm restarts with an interval that it had" {
  with_relay(four_robots, unhurried, () => {
    bring_online("hill")
    expect beat("hill") == "QUIET 20000\n"  // The save at 20 seconds had a silence of 8.
    simulate(() => wait(15s))
    power_loss()
    expect interval_after_restart() is "7200\n" | "14400\n"
  })
}
