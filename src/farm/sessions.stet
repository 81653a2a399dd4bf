// Which of the farm's robots a technician has asked for.
part of farm

// Calls off the farm's test, and makes this robot's ping due at once. So is the ping of a robot
// that the test has kept silent for longer than the interval.
pub fn Farm.begin_session(edit self, robot: RobotName, id: SessionId) {
  require @has_interval(), not @sessions.has(robot)

  claim @sessions.get(robot) == id

  @test = none
  @sessions[robot] = id
  @want(robot)
}

pub fn Farm.end_session(edit self, robot: RobotName) { @sessions.swap_remove(robot) }
