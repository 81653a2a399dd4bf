// Serves a robot's connection, once it has signed in.
import net
import shared_state
import tls
import server/listener
import ./farm { Ending }
import ./fleet { Seat, Shared }
import ./frames { Violation }
import ./link
import ./roster { RobotName }
import ./steady { SteadyClock }

// However the connection ends, even in a panic, the fleet hears of it.
unique type Occupant { seat: Seat, clock: SteadyClock } cleanup disconnect(seat, :silently, clock)

fn disconnect(seat: Seat, ending: Ending, clock: SteadyClock) {
  shared_state.change(Shared, (state, tx) => state.disconnect(edit tx, seat, ending, clock.now()))
}

pub fn serve(edit connection: listener.Connection, robot: RobotName, clock: SteadyClock) {
  seat = shared_state.change(Shared, (state, tx) => state.connect(edit tx, robot, clock.now()))
  occupant = Occupant { seat, clock }
  exchange_frames(edit connection, occupant.seat, clock) catch e {
    match e {
      Violation(_) => {
        disconnect(seat, :openly, clock)
        connection.send("ERR bad\n")
      }
      listener.EndReason(reason) => {
        // A reset may come from a router that has forgotten the link, and then the robot sees none.
        if reason is :closed or Tls.ending(connection.socket) is some(:closed_without_notify) {
          disconnect(seat, :openly, clock)
        }

        fail reason
      }
    }
  }
}

fn exchange_frames(edit connection: listener.Connection, seat: Seat, clock: SteadyClock) {
  var arrives_by: Moment? = none  // When the latest QUIET should have reached the robot.
  loop {
    if arrives_by is some(time) and clock.now() >= time {
      arrives_by = none
      if Net.unacked_bytes(connection.socket) > 0 {
        shared_state.change(Shared, (state, tx) => state.hold_up(edit tx, seat))
      }
    }

    orders =
      shared_state.change(Shared, (state, tx) => state.poll(edit tx, seat, clock.now())) else return
    connection.send(orders.frames.flat_map(frame => frames.encode(frame)))
    for frame in orders.frames {
      if frame is :quiet(silence) { arrives_by = clock.now() + link.time_to_arrive(silence) }
    }

    connection.mark_idle()
    outcome = connection.wait_for_more_input_or(
      fleet.news_for(seat.robot),
      min(orders.due, arrives_by else orders.due) - clock.now(),
      () => shared_state.read(Shared, state => state.has_news(seat, orders.due)),
    )
    if outcome is :input { receive_frames(edit connection, seat, clock) }
  }
}

fn receive_frames(edit connection: listener.Connection, seat: Seat, clock: SteadyClock) {
  while frames.decode(connection.buffered()) is some((frame, size)) {
    connection.skip(size)
    shared_state.change(Shared, (state, tx) => state.receive(edit tx, seat, frame, clock.now()))
  }

  if connection.buffered_size() > 0 {
    shared_state.change(Shared, (state, tx) => state.hear(edit tx, seat, clock.now()))
  }
}
