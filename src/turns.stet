// Staggered times for dialing back. A robot that has lost the relay can't be told when to return,
// so each is given a turn in advance, which comes around once in every cycle.
import ./roster { RobotName }

pub type Cycle = Duration where 1s <= it <= 1h

// Cycles are counted from 1970, so a turn means the same after the relay restarts.
pub data Turn { offset: Duration, cycle: Cycle } where 0s <= offset < cycle

// Returns the first time after `now` that this turn comes.
pub fn Turn.next_after(self, now: Moment) -> Moment {
  spec is_ordinary_date = 0 <= now.micros() <= 1 << 58

  claim if is_ordinary_date { now < result <= now + @cycle }
  claim if is_ordinary_date { result.micros() % @cycle.micros() == @offset.micros() }

  in_this_cycle = now.round_down(@cycle) + @offset
  if in_this_cycle > now { in_this_cycle } else { in_this_cycle + @cycle }
}

// Returns the turn of the robot at this place in a line of `count`.
fn turn_at(place: Size, count: Size, cycle: Cycle) -> Turn {
  require place < count

  Turn { offset: place * cycle.micros() / count * 1us, cycle }
}

// Two places in the line are at least an even share of the cycle apart, whichever way around.
pub proof fn turns_are_spread(first: Size, second: Size, count: Size, cycle: Cycle) {
  require first < second < count

  spec gap =
    turn_at(second, count, cycle).offset.micros() - turn_at(first, count, cycle).offset.micros()
  spec share = cycle.micros() / count

  claim share <= gap <= cycle.micros() - share
}

// These are at least a share of the cycle apart, whichever way around.
spec fn are_apart(first: Turn, second: Turn, share: Int) -> Bool {
  gap = max(first.offset, second.offset).micros() - min(first.offset, second.offset).micros()
  share <= gap <= first.cycle.micros() - share and first.cycle == second.cycle
}

// Gives every robot a turn.
pub fn assign(robots: [RobotName], cycle: Cycle) -> Map<RobotName, Turn> {
  claim every robot in robots { result.has(robot) }
  claim every first, ours in result {
    every second, theirs in result {
      first == second or are_apart(ours, theirs, cycle.micros() / max(robots.size, 1))
    }
  }

  line = line_up(robots)
  var turns = Map<RobotName, Turn>()
  for place, robot in line {
    invariant every done in line[..place] { turns.has(done) }
    invariant every name, turn in turns {
      any earlier in 0..place {
        line[earlier] == name
          and turn.cycle == cycle
          and turn.offset.micros() == earlier * cycle.micros() / line.size
      }
    }

    turns[robot] = turn_at(place, line.size, cycle)
  }

  prove every second in 0..line.size {
    every first in 0..second {
      cycle.micros() / line.size
        <= second * cycle.micros() / line.size - first * cycle.micros() / line.size
        <= cycle.micros() - cycle.micros() / line.size
    }
  }

  turns
}

// Interleaves the regions, so that one that comes back by itself is spread over the whole cycle
// too.
fn line_up(robots: [RobotName]) -> List<RobotName> {
  claim is_permutation(result, robots)

  var fractions = Map<RobotName, F64>()
  regions = robots.sorted().group_by(robot => roster.region_of(robot)).values()
  for size, alike in regions.group_by(members => members.size) {
    // Regions of one size would all want the same places, so they're dealt out in rotation.
    for rank, members in alike {
      for index, robot in members {
        fractions[robot] = (F64(index * alike.size + rank) + 0.5) / F64(size * alike.size)
      }
    }
  }

  var line = copy robots
  line.sort_by(robot => (fractions[robot], robot[..]))
  line
}
