// The technicians who are waiting for each robot.
part of farm

// A place in a robot's line.
pub type Ticket = distinct Int

pub fn Farm.first_in_line(self, robot: RobotName) -> Ticket? { @lines.get(robot)?.first() }

pub spec fn Farm.line(self, robot: RobotName) -> [Ticket] { @lines.get(robot) else [] }

pub fn Farm.join_line(edit self, robot: RobotName, ticket: Ticket) {
  claim every name: RobotName {
    @line(name)
      == if name == robot { (old self).line(name) + [ticket] } else { (old self).line(name) }
  }

  @lines.get_or_insert(robot, []).push(ticket)
}

pub fn Farm.leave_line(edit self, robot: RobotName, ticket: Ticket) {
  claim @line(robot) == (old self).line(robot).filter(other => other != ticket)
  claim every name: RobotName { name == robot or @line(name) == (old self).line(name) }

  edit line = @lines.get(robot) else return
  line.retain(other => other != ticket)
  if line.is_empty() { @lines.swap_remove(robot) }
}
