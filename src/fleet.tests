// These call the fleet directly. Each farm has one robot, and has settled at 7.2 seconds.
fn at(seconds: Int) -> Moment { Moment.from_seconds(seconds) }

fn robot_on(farm: Str) -> RobotName { RobotName.of("{farm}/a") else panic("that's a name") }

fn settled(farms: [Str]) -> Fleet {
  lessons = Map.of(farms, farm => ("{farm}", Lesson { survived: 8s }))
  Fleet(Policy { longest: 8s }, turns.assign(farms.map(robot_on), 2m), lessons, at(0))
}

fn Fleet.seat(self, farm: Str) -> Seat {
  Seat { robot: robot_on(farm), link: @farms.at(farm).live_link(robot_on(farm)).id }
}

fn Fleet.dial(edit self, farm: Str, now: Moment) {
  var tx = Tx.for_test()
  _ = @connect(edit tx, robot_on(farm), now)
}

// Sends the farm a ping, which has to be due.
fn Fleet.ping(edit self, farm: Str, now: Moment) {
  var tx = Tx.for_test()
  expect @poll(edit tx, @seat(farm), now)?.frames.last() is some(:ping(_))
}

fn Fleet.beat(edit self, farm: Str, now: Moment) {
  var tx = Tx.for_test()
  @ping(farm, now)
  @receive(edit tx, @seat(farm), :pong, now)
}

// A robot that dials again has lost its link, and two losses start a recheck.
fn Fleet.start_recheck(edit self, farm: Str, now: Moment) {
  for _ in 0..3 { @dial(farm, now) }
  expect @pace(farm).is_in_doubt()
}

// Has the farm start a recheck at 1 second, lose its first test at 3 and dial straight back.
fn Fleet.lose_test(edit self, farm: Str) {
  @start_recheck(farm, at(1))
  @ping(farm, at(3))
  @dial(farm, at(3))
}

// ## Verdicts

test "a verdict waits for the last neighbor to be heard from, and for nobody in another region" {
  var fleet = settled(["north/hill", "north/dale", "north/vale", "south/moor"])
  for farm in ["north/dale", "north/vale", "south/moor"] { fleet.dial(farm, at(0)) }
  fleet.lose_test("north/hill")
  fleet.beat("north/hill", at(4))

  for farm in each(["north/dale", "north/vale"], ["north/vale", "north/dale"]) {
    expect fleet.due_hearings(at(8)).is_empty()
    fleet.beat(farm, at(8))
  }

  expect fleet.due_hearings(at(8)).map(hearing => hearing.farm) == ["north/hill"]
}

// Gives the verdicts that are due, and returns whether the farm's lost test counted as a timeout.
fn Fleet.times_out(edit self, farm: Str, now: Moment) -> Bool {
  var tx = Tx.for_test()
  for hearing in @due_hearings(now) { @conclude(edit tx, hearing, 0, now) }
  expect @farms.at(farm).inquiry is none
  @pace(farm).hangs_on(2s)
}

test "a neighbor whose dead link is found only after the robot is back still spoils its test" {
  (lost, is_timeout) = each(("north/vale", false), ("south/moor", true))
  farms = ["north/hill", "north/dale", "north/vale", "south/moor"]
  var fleet = settled(farms)
  for farm in farms[1..] { fleet.dial(farm, at(0)) }
  fleet.lose_test("north/hill")
  for farm in farms {
    if farm == lost { fleet.dial(farm, at(8)) } else { fleet.beat(farm, at(8)) }
  }

  expect fleet.times_out("north/hill", at(8)) == is_timeout
}

// ## Witnesses

fn Fleet.witnesses(self) -> List<Text> {
  @farms.keys_where((_, farm) => farm.is_summoned()).sorted()
}

// Hill's test has timed out once, and its second try begins when it's next heard from.
fn before_deciding_test() -> Fleet {
  farms = ["north/hill", "north/dale", "north/vale", "south/moor"]
  var fleet = settled(farms)
  for farm in farms[1..] { fleet.dial(farm, at(0)) }
  fleet.lose_test("north/hill")
  for farm in farms { fleet.beat(farm, at(8)) }
  expect fleet.times_out("north/hill", at(8))
  fleet
}

test "a farm that's gone is passed over as a witness" {
  (gone, present) = each(("north/dale", "north/vale"), ("north/vale", "north/dale"))
  var fleet = before_deciding_test(), tx = Tx.for_test()
  fleet.disconnect(edit tx, fleet.seat(gone), :openly, at(8))
  if each(true, false) { fleet.beat("north/hill", at(9)) } else { fleet.dial("north/hill", at(9)) }
  expect fleet.witnesses() == [present]
}

test "the end of one farm's recheck doesn't dismiss the witnesses of another's" {
  var fleet = before_deciding_test()

  // Vale's recheck ends while hill's deciding test is running.
  fleet.start_recheck("north/vale", at(8))
  for time in [10, 14] { fleet.beat("north/vale", at(time)) }
  fleet.beat("north/hill", at(21))
  fleet.beat("north/vale", at(22))
  expect not fleet.pace("north/vale").is_in_doubt()
  expect fleet.witnesses() == ["north/dale"]

  for time in [23, 27, 35] { fleet.beat("north/hill", at(time)) }
  expect fleet.witnesses().is_empty()
}

test "the verdict that ends the last recheck lets its witnesses go" {
  var fleet = before_deciding_test(), tx = Tx.for_test()
  fleet.beat("north/hill", at(9))
  fleet.ping("north/hill", at(11))
  fleet.dial("north/hill", at(11))
  for farm in ["north/hill", "north/dale", "north/vale"] { fleet.beat(farm, at(16)) }
  expect fleet.witnesses() == ["north/dale"]

  for hearing in fleet.due_hearings(at(16)) { fleet.conclude(edit tx, hearing, 0, at(16)) }
  expect fleet.pace("north/hill").interval() == 900ms
  expect fleet.witnesses().is_empty()
}

// Polls the farm, and returns when it next has to be.
fn Fleet.next_poll(edit self, farm: Str, now: Moment) -> Moment? {
  var tx = Tx.for_test()
  @poll(edit tx, @seat(farm), now)?.due
}

test "a roll call for one late ping is extended for another that has longer to be answered" {
  var fleet = settled(["north/hill", "north/dale", "north/vale"])
  fleet.dial("north/dale", at(0))
  fleet.start_recheck("north/hill", at(1))
  fleet.ping("north/hill", at(3))
  fleet.start_recheck("north/vale", at(6))
  fleet.ping("north/vale", at(8))
  expect fleet.next_poll("north/hill", at(8)) == at(23)
  expect fleet.next_poll("north/vale", at(13)) == at(28)

  // Dale is asked every five seconds until both pings have run out, and then has its interval.
  for time in [13, 18, 23, 28, 33] { fleet.beat("north/dale", at(time)) }
  expect fleet.next_poll("north/dale", at(33)) == at(33) + 7.2s
}
