// Gives out places in a robot's line, and says who is first. Each farm keeps its own lines.
part of fleet

pub fn ticket_news(ticket: Ticket) -> tasks.Notify { came_first.derive(Int(ticket)) }

pub fn Fleet.join_line(edit self, edit tx: Tx, robot: RobotName) -> Ticket {
  // A newcomer goes last, with a ticket that nobody has had.
  claim @line_for(robot) == (old self).line_for(robot) + [result]
  claim old @last_id < Int(result) <= @last_id
  claim every other: RobotName {
    other == robot or @line_for(other) == (old self).line_for(other)
  }

  ticket = Ticket(@new_id())

  // A line only keeps later tests from beginning.
  @farm_to_edit(edit tx, farm_of(robot), wakes: false).join_line(robot, ticket)
  ticket
}

// It's safe to repeat.
pub fn Fleet.leave_line(edit self, edit tx: Tx, robot: RobotName, ticket: Ticket) {
  claim @line_for(robot) == (old self).line_for(robot).filter(other => other != ticket)
  claim every other: RobotName {
    other == robot or @line_for(other) == (old self).line_for(other)
  }

  // Only the next in line is waiting for this, and they're woken by their ticket.
  @farm_to_edit(edit tx, farm_of(robot), wakes: false).leave_line(robot, ticket)
  if @farm(robot).first_in_line(robot) is some(next) { tx.wake_all(ticket_news(next)) }
}

pub fn Fleet.is_first(self, robot: RobotName, ticket: Ticket) -> Bool {
  @farm(robot).first_in_line(robot) == ticket
}

// Returns whether somebody else has the robot, or is ahead of this ticket. Anyone in line is ahead
// of a technician who has none.
pub fn Fleet.is_taken(self, robot: RobotName, ticket: Ticket?) -> Bool {
  @farm(robot).sessions.has(robot) or @farm(robot).first_in_line(robot) != ticket
}
