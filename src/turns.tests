import random

fn region(name: Str, size: Size) -> List<RobotName> {
  List.filled_by(size, farm => RobotName.of("{name}/{farm}/a") else panic("that's a name"))
}

test "a turn comes around once in every cycle" {
  turn = Turn { offset: 20s, cycle: 1m }
  for (now, next) in [(0, 20), (19, 20), (20, 80), (79, 80), (600, 620)] {
    expect turn.next_after(Moment.from_seconds(now)) == Moment.from_seconds(next)
  }
}

test "the fleet's turns are evenly spaced, whatever order it's listed in" {
  robots = region("north", 4) + region("south", 2)
  turns = assign(robots, 1m)
  expect turns.values().map(turn => turn.offset).sorted() == [0s, 10s, 20s, 30s, 40s, 50s]
  expect assign(robots.reversed(), 1m) == turns
  expect assign([], 1m).is_empty()
}

test "a small region beside a large one is spread over the cycle" {
  turns = assign(region("large", each(0, 50, 500)) + region("small", 10), 100s)
  offsets = region("small", 10).map(robot => turns[robot].offset).sorted()
  for index in 1..offsets.size { expect offsets[index] - offsets[index - 1] >= 9s }
}

fn regions(count: Size, size: Size) -> List<RobotName> {
  List.filled_by(count, number => number).flat_map(number => region("region-{size}-{number}", size))
}

test "a region beside many smaller ones is spread over the cycle too" {
  turns = assign(regions(990, 1) + region("north", 10), 100s)
  offsets = region("north", 10).map(robot => turns[robot].offset).sorted()
  for index in 1..offsets.size { expect offsets[index] - offsets[index - 1] >= 9s }
}

type RegionSize = Int where 1 <= it <= 12
type RegionCount = Int where 1 <= it <= 100
type Mix = Map<RegionSize, RegionCount> where it.size <= 4

// Each size of region that the fleet has may put a gap out by one place in the line.
test "whatever other regions there are, each one's turns are evenly spaced" (mix: Mix) {
  robots = mix.entry_list().flat_map(entry => regions(entry.value, entry.key))
  turns = assign(robots, 2m)
  for _, members in robots.group_by(robot => roster.region_of(robot)) {
    (even, slack) = (2m / members.size, 2m * mix.size / robots.size + 2us)
    offsets = members.map(robot => turns[robot].offset).sorted()
    for index, offset in offsets {
      next = offsets.get(index + 1) else (offsets[0] + 2m)
      expect even - slack <= next - offset <= even + slack
    }
  }
}

type Sizes = List<u8> where it.size <= 8

// Robots are told their turns in whole milliseconds.
test "any fleet's turns are told apart, and stay the same if it's listed in another order" (
  sizes: Sizes,
  seed: u32,
) {
  var robots = List<RobotName>(), rng = random.new(seed)
  for number, size in sizes { robots.append(region("region-{number}", Int(size))) }
  turns = assign(robots, 2m)
  expect Set.of(turns.values().map(turn => turn.offset.ms())).size == robots.size

  rng.shuffle(edit robots)
  expect assign(robots, 2m) == turns
}
