// Which farms are called to show that the region's line is up, and when they're let go.
part of fleet

// Calling and dismissing witnesses leaves their links, tests, sessions and paces alone.
spec fn Fleet.differs_only_in_witnesses(self, other: Fleet) -> Bool {
  every name: Text {
    match (@farms.get(name), other.farms.get(name)) {
      (some(ours), some(theirs)) => identical(
        (ours.robots, ours.test, ours.sessions, ours.pace),
        (theirs.robots, theirs.test, theirs.sessions, theirs.pace),
      )
      (none, none) => true
      else => false
    }
  }
}

spec fn Fleet.is_connected(self, name: Text) -> Bool {
  @farms.get(name) is some(farm) and farm.is_connected()
}

spec fn Fleet.is_watching(self, name: Text, window: Window) -> Bool {
  @farms.get(name) is some(farm) and farm.is_summoned_until(window.until)
}

// A summons for a whole region, which goes out if a ping is still unanswered at `due`.
data RollCall { region: Text, window: Window, due: Moment }

// Returns the roll call that this robot's ping needs, unless one that has gone out covers it.
fn Fleet.roll_call_for(self, robot: RobotName) -> RollCall? {
  Window { from, until } = try @farm(robot).ping_at_stake(robot)
  region = roster.region_of(robot)
  if @roll_calls.get(region) is some(covered) and until < covered { return none }

  // One drop can hold up a ping on every farm. The rounding lets those share a few roll calls.
  pause = summons.pause(@policy.grace)
  RollCall {
    region,
    window: Window { from, until: until.round_down(pause) + pause },
    due: from + pause,
  }
}

// The farm whose ping it is gets a summons too, since it's a witness for any that share the call.
fn Fleet.call_roll(edit self, edit tx: Tx, call: RollCall) {
  claim @differs_only_in_witnesses(old self)
  claim every name: Text {
    if roster.region_of(name) == call.region and @is_connected(name) {
      @is_watching(name, call.window)
    }
  }

  @roll_calls.put(call.region, call.window.until)
  @summon(edit tx, @regions.at(call.region), call.window)
}

// If this robot has just begun the test that decides a recheck, summons witnesses for all of it.
fn Fleet.watch_deciding_test(edit self, edit tx: Tx, robot: RobotName) {
  claim @differs_only_in_witnesses(old self)
  claim if (old self).farm(robot).deciding_test(robot) is some(window) {
    every name in (old self).pick_witnesses(robot) { @is_watching(name, window) }
  }

  window = @farm(robot).deciding_test(robot) else return
  @summon(edit tx, @pick_witnesses(robot), window)
}

// Returns the fewest neighbors that could show an outage. A witness can't test, so farms that have
// rechecks of their own come last.
fn Fleet.pick_witnesses(self, robot: RobotName) -> List<Text> {
  spec region = @regions.at(roster.region_of(robot))
  spec neighbors = region.count(name => name != farm_of(robot))
  spec connected = region.count(name => name != farm_of(robot) and @is_connected(name))

  // They're a twentieth of the neighbors, or else all that are connected.
  claim 20 * result.size >= neighbors or result.size == connected
  claim every name: Text {
    result.count_of(name)
      <= Int(region.has(name) and name != farm_of(robot) and @is_connected(name))
  }

  own = farm_of(robot)
  names = @regions.at(roster.region_of(robot))
  var willing = List<Text>(), doubting = List<Text>()
  for index, name in names {
    invariant willing.size + doubting.size
      == names[..index].count(other => other != own and @is_connected(other))
    invariant every other: Text {
      willing.count_of(other) + doubting.count_of(other)
        == if other != own and @is_connected(other) { names[..index].count_of(other) } else { 0 }
    }

    farm = @farms.at(name)
    if name == own or not farm.is_connected() { continue }
    if farm.pace.is_in_doubt() { doubting.push(name) } else { willing.push(name) }
  }

  (willing + doubting).first_items(outage.quorum(names.count(name => name != own)))
}

fn Fleet.summon(edit self, edit tx: Tx, names: [Text], window: Window) {
  claim @differs_only_in_witnesses(old self)
  claim every name in names {
    if @is_connected(name) { @is_watching(name, window) }
  }

  for index, name in names {
    invariant @differs_only_in_witnesses(old self)
    invariant every done in names[..index] {
      if @is_connected(done) { @is_watching(done, window) }
    }

    // Editing a farm copies it, and a region may have far more farms than the relay has links.
    if not @farms.at(name).is_connected() { continue }
    @farm_to_edit(edit tx, name).summon(window)
  }
}

// Ends every summons in this robot's region, unless some farm's interval is still in doubt.
fn Fleet.dismiss_witnesses(edit self, edit tx: Tx, robot: RobotName) {
  claim @differs_only_in_witnesses(old self)

  // No recheck loses a witness, in this region or another.
  claim every doubter: Text, name: Text {
    if (old self).farms.get(doubter) is some(farm)
        and farm.pace.is_in_doubt()
        and roster.region_of(name) == roster.region_of(doubter) {
      identical(@farms.get(name), (old self).farms.get(name))
    }
  }

  region = roster.region_of(robot)
  if @farm(robot).pace.is_in_doubt() { return }  // That's the usual case, and is quick to see.
  if @regions.at(region).any(name => @farms.at(name).pace.is_in_doubt()) { return }
  prove every name in @regions.at(region) { @farms.get(name)?.pace.recheck is none }
  @roll_calls.remove(region)
  for name in copy @regions.at(region) {
    invariant @differs_only_in_witnesses(old self)
    invariant every other: Text {
      roster.region_of(other) == region or identical(@farms.get(other), (old self).farms.get(other))
    }

    // This only puts a witness's next ping off.
    if @farms.at(name).is_summoned() { @farm_to_edit(edit tx, name, wakes: false).dismiss() }
  }
}
