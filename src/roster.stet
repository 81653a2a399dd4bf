// Who may sign in. The token file names every robot and technician, and a robot's name says which
// farm and region it's in.
import server/config

const robot_role = 1
const technician_role = 2

pub type RobotName = Text where is_robot_name(it)

pub type Caller = robot(RobotName) | technician(Text)

// A robot's name is REGION/FARM/ROBOT.
fn is_robot_name(text: Str) -> Bool { text.count("/") == 2 and text.split('/').all(is_name_part) }

fn is_name_part(text: Str) -> Bool {
  1 <= text.size <= 64 and text.bytes.all(c => c is 'a'..='z' | '0'..='9' | '-')
}

// Returns each robot's name once, and fails unless every name in the file has a role that suits it.
pub fn robots_in(tokens: config.Tokens) -> List<RobotName> {
  technicians = Set.of(tokens.names_with(technician_role))
  for name in technicians {
    if name.has('/') {
      fail config.exit_error(2, "the technician {name} has a / in their name")
    }
  }

  var robots = List<RobotName>()
  for name in Set.of(tokens.names_with(robot_role)) {
    robots.push(
      RobotName.of(name) else fail config.exit_error(2, "the robot {name} isn't REGION/FARM/ROBOT")
    )
  }

  if robots.size + technicians.size != tokens.names().size {
    fail config.exit_error(2, "a token's role has to be 1 for a robot or 2 for a technician")
  }

  robots
}

// Says who a token signs in as. A name may have several tokens, and each has a role of its own.
pub fn caller(name: Str, role: Int) -> Caller? {
  if role == technician_role { return :technician(name) }
  if role == robot_role { :robot(try RobotName.of(name)) } else { none }
}

pub fn region_of(robot_or_farm: Str) -> Text { robot_or_farm.cut('/').0 }

// A farm's name is REGION/FARM.
pub fn farm_of(robot: RobotName) -> Text { robot.cut_last('/').0 }
