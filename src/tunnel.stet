// Carries an open session's bytes on its technician's connection, and then ends that connection.
import net
import shared_state
import tasks
import server/listener
import ./fleet { Delivery, Shared }
import ./frames
import ./session { SessionId }

// Once a technician has closed, how long the robot may go without acknowledging more of their
// bytes.
const linger = 1m

// How much of their upload is then read ahead, which has to fit in a connection's memory.
const max_read_ahead = 1 << 20

// Once a robot has closed, how long its technician may go without receiving more of its bytes. When
// all of those have arrived, it's how long they have to read them and close.
const max_stall = 1m

// How often a long wait for a technician stops to see whether the relay is shutting down.
pub const shutdown_check = 250ms

// However the connection ends, even in a panic, the robot is free again.
pub unique type HeldSession { id: SessionId } cleanup leave(id)

pub fn HeldSession.new(id: SessionId) -> HeldSession { HeldSession { id } }

fn leave(id: SessionId) {
  shared_state.change(Shared, (state, tx) => state.leave(edit tx, id))
}

// ## How a session ends

type Outcome =
  | robot_closed  // The robot sent CLOSE, and all of its bytes have been passed on.
  | acknowledged  // The technician closed, and the robot has acknowledged all that they sent.
  | link_lost     // The robot's link ended first.
  | timed_out     // Nothing happened for `max_lull`, or the robot's `linger` ran out.
  | interrupted   // The technician's connection failed, or the relay is stopping.

// A technician gets a clean close after these, and otherwise a reset.
table is_clean(outcome: Outcome) -> Bool {
  :robot_closed or :acknowledged           => true
  :link_lost or :timed_out or :interrupted => false
}

// The robot has ended the session. Or else the technician's input has been read to its end, and
// since the last of it was passed on, the robot has been seen to owe no acknowledgment.
pub spec fn has_finished() -> Bool {
  last fleet.Fleet.collect returned delivery
    and (delivery.stage is :closed
      or (delivery.room == session.window
        and listener.Connection.fill_buffer failed :closed
        and last listener.Connection.buffered_size returned 0
        and after fleet.Fleet.forward returned _ { fleet.Fleet.collect returned _ }))
}

// Runs a session to its end. It may go for `max_lull` with nothing happening in it.
pub fn run(edit connection: listener.Connection, take held: HeldSession, max_lull: Duration) {
  (socket, id) = (connection.socket, held.id)
  (outcome, _) = tasks.all(
    () => {
      ended = carry(edit connection, id, max_lull)
      tasks.cancel_siblings()
      ended
    },
    () => discard_late_input(socket, id),
  )
  if not is_clean(outcome) { fail listener.EndReason.aborted }

  Net.shutdown(socket)
  _ = take held  // The robot is free at once, however long the technician takes to close.
  wait_for_close(socket)
}

// Once the robot has closed, this reads the technician's input and drops it. They may not read
// until they have finished sending, and then the robot's last bytes would never get through.
fn discard_late_input(socket: net.Conn, id: SessionId) {
  has_closed = fleet.session_news(id).wait_until(() => stage(id) is :closed)
  if has_closed { discard_input(socket) }
}

// A closed socket answers input with a reset, which would cost the technician what they have yet to
// read. So it's kept open until they close, or stall.
fn wait_for_close(socket: net.Conn) {
  var on_its_way = Net.unacked_bytes(socket), deadline = Clock.monotonic() + max_stall
  while Clock.monotonic() < deadline and not listener.is_draining() and not tasks.is_canceled() {
    if tasks.within(shutdown_check, () => discard_input(socket)) is :whole(_) { return }
    before = replace(edit on_its_way, Net.unacked_bytes(socket))
    if on_its_way < before { deadline = Clock.monotonic() + max_stall }
  }
}

// Reads to the end, and passes nothing on.
fn discard_input(socket: net.Conn) {
  var input = List<u8>()
  while Net.read(socket, edit input, frames.max_data_size) is :ok(_) { input.clear() }
}

// ## Carrying its bytes

fn carry(edit connection: listener.Connection, id: SessionId, max_lull: Duration) -> Outcome {
  claim if is_clean(result) { has_finished() }

  carry_both_ways(edit connection, id, max_lull) catch e {
    if e is :closed { finish_upload(edit connection, id) } else { :interrupted }
  }
}

// This fails with `:closed` if the technician closes.
fn carry_both_ways(
  edit connection: listener.Connection,
  id: SessionId,
  max_lull: Duration,
) -> Outcome {
  claim if succeeds and is_clean(result) { has_finished() }

  loop {
    Delivery { bytes, stage, room } = collect(id)
    deliver(edit connection, bytes)
    if stage is :closed { return :robot_closed }
    if stage is :cut_off { return :link_lost }

    news = fleet.session_news(id)
    if room == 0 {
      match connection.wait_for(news, max_lull, () => has_delivery(id, room)) {
        :condition_met => {}
        :peer_closed => fail listener.EndReason.closed
        :timed_out => return :timed_out
      }
    } else {
      match connection.wait_for_input_or(news, max_lull, () => has_delivery(id, room)) {
        :condition_met => {}
        :input => forward(id, connection.read_some(min(room, frames.max_data_size)))
        :timed_out => return :timed_out
      }
    }
  }
}

// Carries on after the technician has closed, until the robot has acknowledged all that they sent.
fn finish_upload(edit connection: listener.Connection, id: SessionId) -> Outcome {
  claim if is_clean(result) { has_finished() }

  var deadline = Clock.monotonic() + linger, known_room = session.window, is_all_read = false

  // If they closed both ways, the robot's bytes break their connection. Their upload goes on
  // regardless, which is why it's read ahead of each write.
  var is_broken = false
  loop {
    invariant if is_all_read { listener.Connection.fill_buffer failed :closed }

    while not is_all_read and not is_broken and connection.buffered_size() < max_read_ahead {
      connection.fill_buffer() catch e {
        if e is :closed { is_all_read = true } else { is_broken = true }
      }
    }

    Delivery { bytes, stage, room } = collect(id)
    now = Clock.monotonic()
    if room > known_room { deadline = now + linger }
    if not is_broken {
      deliver(edit connection, bytes) catch _ { is_broken = true }
    }

    unsent = connection.buffered_size()
    is_all_sent = unsent == 0 and (is_all_read or is_broken)
    if stage is :closed or (is_all_sent and room == session.window) {
      if is_broken { return :interrupted }
      return if stage is :closed { :robot_closed } else { :acknowledged }
    }

    if stage is :cut_off { return :link_lost }
    if now >= deadline { return :timed_out }
    if tasks.is_canceled() { return :interrupted }

    size = min(unsent, min(room, frames.max_data_size))
    known_room = room - size
    if size > 0 {
      forward(id, connection.buffered()[..size])
      connection.skip(size)
    } else {
      news = fleet.session_news(id)
      _ = news.wait_until(deadline - Clock.monotonic(), () => has_delivery(id, room))
    }
  }
}

pub fn stage(id: SessionId) -> session.Stage { shared_state.read(Shared, state => state.stage(id)) }

fn collect(id: SessionId) -> Delivery {
  shared_state.change(Shared, (state, tx) => state.collect(edit tx, id))
}

fn deliver(edit connection: listener.Connection, bytes: [u8]) {
  connection.send(bytes)
  connection.flush()
  connection.mark_idle()
}

fn forward(id: SessionId, input: [u8]) {
  shared_state.change(Shared, (state, tx) => state.forward(edit tx, id, input))
}

fn has_delivery(id: SessionId, room: Int) -> Bool {
  shared_state.read(Shared, state => state.has_delivery(id, room))
}
