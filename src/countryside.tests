// Runs a fleet for days against a model of the countryside. The model knows each router's true
// timeout and every outage, and its robots go only by the frames that reach them.
import random
import shared_state { Tx }
import ./booking { Booking }
import ./fleet { Fleet, Seat }
import ./policy { Policy }
import ./roster { RobotName }
import ./turns

const cycle = 2m
const start = Moment.epoch()
const booked_farm = "north/0"

// While an outage lasts nothing gets through, and afterward the routers have forgotten every link.
data Outage { farms: List<Text>, from: Moment, until: Moment }

data Router { timeout: Duration, longest_survived: Duration = 0s, pings: Int = 0, dials: Int = 0 }

data Robot {
  name: RobotName,
  seat: Seat? = none,     // The relay's end of the link, which may be dead without its knowing.
  due: Moment = start,    // When the relay asked to be polled.
  heard: Moment = start,  // When a frame last got through.
  quiet: Duration = 0s,
  grace: Duration = 0s,
  dials_at: Moment = start,   // When the robot will dial, unless it hears more.
  is_overlong: Bool = false,  // It's in a silence over the interval, or due back from one.
}

type World {
  fleet: Fleet,
  routers: Map<Text, Router>,
  robots: List<Robot>,
  outages: List<Outage> = [],
  promises: Map<Text, Booking> = Map(),  // What each technician has been told of the first farm.
  setting: Duration? = none,             // The first farm's.
  now: Moment = start,
  rng: random.Rng = random.new(1),
}

fn farm_name(number: Int) -> Text { "north/{number}" }

// Makes one region, with a farm for each timeout.
fn World.new(timeouts: [Duration], robots_per_farm: Int) -> World {
  var names = List<RobotName>(), routers = Map<Text, Router>()
  for number, timeout in timeouts {
    routers[farm_name(number)] = Router { timeout }
    for robot in 0..robots_per_farm {
      names.push(RobotName.of("{farm_name(number)}/{robot}") else panic("that's a name"))
    }
  }

  fleet = Fleet(Policy {}, turns.assign(names, cycle), Map(), start)
  World { fleet, routers, robots: names.map(name => Robot { name }) }
}

fn World.is_cut(self, farm: Str, since: Moment) -> Bool {
  @outages.any(outage => outage.from <= @now and since < outage.until and outage.farms.has(farm))
}

fn World.run_for(edit self, time: Duration) {
  end = @now + time
  while @now < end {
    for index in 0..@robots.size { @step(index) }
    for hearing in @fleet.due_hearings(@now) {
      var tx = Tx.for_test()
      @fleet.conclude(edit tx, hearing, @rng.below(1000), @now)
    }

    for index in 0..@robots.size { @step(index) }
    for farm, router in @routers {
      expect @fleet.pace(farm).interval() <= router.longest_survived
    }

    if @setting is some(setting) { expect @fleet.pace(booked_farm).interval() <= setting }

    var next = end
    for robot in @robots {
      next = min(next, robot.dials_at)
      if robot.seat is not none { next = min(next, robot.due) }
    }

    if @promises.any((_, promise) => promise.from < next and @now < promise.until) {
      expect not @robots.any(
        robot => robot.is_overlong and roster.farm_of(robot.name) == booked_farm
      )
    }

    @now = next
  }
}

fn World.step(edit self, index: Size) {
  var robot = @robots[index], tx = Tx.for_test()
  farm = roster.farm_of(robot.name)
  if @now >= robot.dials_at {
    robot.dials_at += cycle
    robot.is_overlong = false
    if not @is_cut(farm, @now) {
      // A robot that can get through does so just when a technician would have been told.
      if @fleet.locate(robot.name, @now - 1ms) is :away(reason, back_in) and reason is not :unseen {
        expect back_in == 1ms
      }

      robot.seat = @fleet.connect(edit tx, robot.name, @now)
      robot.heard = @now
      @routers[farm].dials += 1
    }
  }

  var has_heard = false
  while robot.seat is some(seat) and (@now >= robot.due or @fleet.has_news(seat, robot.due)) {
    orders = @fleet.poll(edit tx, seat, @now) else {
      robot.seat = none
      break
    }

    robot.due = orders.due
    silence = @now - robot.heard
    if silence >= @routers[farm].timeout or @is_cut(farm, robot.heard) { continue }
    for frame in orders.frames {
      robot.heard = @now
      match frame {
        :welcome(grace, _, until_turn) => (robot.grace, robot.dials_at) = (grace, @now + until_turn)
        :open(_) | :data(_, _) | :ack(_, _) | :close(_) => panic("there are no technicians here")
        :quiet(quiet) => robot.quiet = quiet
        :ping(until_turn) => {
          expect silence <= robot.quiet
          robot.dials_at = @now + until_turn
          edit router = @routers[farm]
          router.pings += 1
          router.longest_survived = max(router.longest_survived, silence)
          @fleet.receive(edit tx, seat, :pong, @now)
          robot.due = @now
        }
      }
    }

    if not orders.frames.is_empty() {
      has_heard = true
      robot.is_overlong = 0s < @fleet.pace(farm).interval() < robot.quiet
    }

    while robot.dials_at <= robot.heard + robot.quiet + robot.grace { robot.dials_at += cycle }
  }

  if has_heard and farm == booked_farm and @setting is some(setting) {
    expect robot.quiet <= if @is_at(setting) { setting } else { setting * 10 / 9 }
  }

  @robots[index] = robot
}

fn World.intervals(self) -> List<Duration> {
  @routers.keys().map(farm => @fleet.pace(farm).interval())
}

// Expects each farm to work a little short of its router's timeout, or of the longest silence.
fn World.expect_settled(self) {
  for farm, router in @routers {
    limit = min(router.timeout, 1h)
    expect limit * 4 / 5 <= @fleet.pace(farm).interval() <= limit * 9 / 10
  }
}

fn settled(timeouts: [Duration], robots_per_farm: Int) -> World {
  var world = World(timeouts, robots_per_farm)
  world.run_for(24h)
  world.expect_settled()
  world
}

test "each farm finds its own interval, and then stays connected on few heartbeats" {
  var world = settled([90s, 5m, 30m, 24h], each(1, 3))
  before = copy world.routers
  world.run_for(24h)
  for farm, router in world.routers {
    // Only these two have a try of their ceilings that day, which costs a dial.
    expect router.dials == before[farm].dials + Int(router.timeout <= 5m)
    beats = 24h / (min(router.timeout, 1h) * 4 / 5) + 1
    expect router.pings - before[farm].pings <= beats * world.robots.size / 4
  }
}

test "farms with the same router, which all fail the same tests together, still settle" {
  _ = settled(List.filled(12, 10m), 1)
}

test "a farm whose router is replaced adapts, whether it allows less or more" {
  var world = settled([20m, 20m, 40m], each(1, 2))
  world.routers["north/0"].timeout = 3m
  world.run_for(12h)
  world.expect_settled()

  world.routers["north/0"].timeout = 45m
  world.run_for(24h * 8)
  world.expect_settled()
}

type Limit = Int where 20 <= it <= 600
type Hours = Int where 2 <= it <= 48

// Whatever the trouble was, the relay took it for a router that allows less.
test "a farm outlives any trouble by no more than it lasted, and a hundred times its ceiling" (
  seconds: Limit,
  hours: Hours,
  was_settled: Bool,
  has_two: Bool,
) {
  var world = World([2h, 2h], if has_two { 2 } else { 1 })
  if was_settled { world.run_for(6h) }
  world.routers["north/0"].timeout = seconds * 1s
  world.run_for(hours * 1h)

  // A first ceiling may still be awaiting its verdict. The climb from it takes a few hours.
  ceiling = world.fleet.pace("north/0").ceiling?.silence else seconds * 2s
  expect ceiling <= seconds * 2s
  world.routers["north/0"].timeout = 2h
  world.run_for(hours * 1h + ceiling * 100 + 4h)
  world.expect_settled()
}

// Farms that time out together look like an outage, so each has to wait until it fails alone.
test "a region adapts within days when its carrier cuts every farm's timeout at once" {
  var world = settled(List.filled(6, 30m), each(1, 2))
  for _, edit router in world.routers { router.timeout = 5m }
  world.run_for(24h * 4)
  world.expect_settled()
}

type Minutes = Int where 1 <= it <= 90
data Gust { calm: Minutes, length_seconds: u8, spares_half: Bool }

test "a storm of shared outages never shortens an interval" (gusts: List<Gust>, has_two: Bool) {
  var world = World([10m, 20m, 40m, 2h], if has_two { 2 } else { 1 })
  for gust in gusts.first_items(12) {
    from = world.now + gust.calm * 1m
    farms = world.routers.keys().first_items(if gust.spares_half { 2 } else { 4 })
    world.outages.push(Outage { farms, from, until: from + (1 + Int(gust.length_seconds)) * 1s })
    world.run_without_shortening(gust.calm)
  }

  world.run_without_shortening(180)
}

fn World.run_without_shortening(edit self, minutes: Int) {
  for _ in 0..minutes {
    before = @intervals()
    @run_for(1m)
    for number, interval in @intervals() { expect interval >= before[number] }
  }
}

test "settled farms come through a day of repeated outages, which change no interval" {
  var world = settled([10m, 20m, 40m, 2h], each(1, 2))
  (period, hit) = (each(3m, 7m, 31m), each(2, 4))
  for _ in 0..24h / period {
    farms = world.routers.keys().last_items(hit)
    world.outages = world.outages.last_items(30)
      + [Outage { farms, from: world.now + 1s, until: world.now + 10s }]
    before = world.routers.keys().map(farm => (farm, world.fleet.pace(farm)))
    world.run_for(period)
    for (farm, pace) in before {
      // A try of a ceiling can lengthen the interval, if a summons cuts it short.
      is_due = pace.ceiling is some(ceiling) and ceiling.found + ceiling.wait <= world.now
      interval = world.fleet.pace(farm).interval()
      expect interval == pace.interval() or (is_due and interval > pace.interval())
    }
  }

  world.expect_settled()
}

// Cuts off every farm for `length` once in each period, and expects no interval to change.
fn World.flap(edit self, period: Duration, length: Duration) {
  before = @intervals()
  for _ in 0..2h / period {
    outage = Outage { farms: @routers.keys(), from: @now + 1s, until: @now + 1s + length }
    @outages = @outages.last_items(30) + [outage]
    @run_for(period)
    expect @intervals() == before
  }
}

// Here the neighbors are often still waiting for their turns when a farm is lost again.
test "a line that flaps faster than robots can dial back shortens nothing" {
  var world = settled(List.filled(each(2, 4), 10m), each(1, 2))
  (period, length) = each((23s, 5s), (47s, 1s), (50s, 25s), (97s, 60s))
  world.flap(period, length)
}

type Seconds = Int where 10 <= it <= 900

test "nor does one that flaps at any other rate" (up: Seconds, down: Seconds, has_two: Bool) {
  var world = settled([30m, 2h], if has_two { 2 } else { 1 })
  world.flap((up + down) * 1s, down * 1s)
}

// ## Visits

// Books the first farm, and waits for the reply as a technician would.
fn World.book(edit self, technician: Text, visit: Booking) {
  var tx = Tx.for_test()
  arrival = @now
  @promises.swap_remove(technician)
  @fleet.book(edit tx, booked_farm, technician, visit, @now)
  while @fleet.is_calling_off(booked_farm, visit) { @run_for(1s) }
  expect @now - arrival <= 21s

  ready = @fleet.ready_for(booked_farm, visit)
  expect visit.from <= ready <= max(visit.from, arrival + 1h + 20s + cycle)
  if ready < visit.until { @promises[technician] = Booking { ..visit, from: ready } }
}

type Event = tess_books | theo_books | tess_unbooks | outage | new_router | set | unset
data Happening { after: Seconds, event: Event, start: u8, length: Minutes }

test "whatever is booked and lost, no robot is in a long silence in a visit, or due back from one" (
  happenings: List<Happening>,
  timeout: Limit,
  has_three: Bool,
) {
  var world = World([timeout * 3s, 2h], if has_three { 3 } else { 1 })
  for Happening { after, event, start: soon, length } in happenings.first_items(30) {
    world.run_for(after * 1s)
    from = world.now + Int(soon) * 3s
    visit = Booking { from, until: from + length * 10s }
    match event {
      :tess_books => world.book("tess", visit)
      :theo_books => world.book("theo", Booking { ..visit, from: world.now })
      :tess_unbooks => {
        var tx = Tx.for_test()
        world.fleet.unbook(edit tx, booked_farm, "tess")
        world.promises.swap_remove("tess")
      }
      :outage =>
        world.outages.push(Outage { farms: world.routers.keys(), from, until: from + length * 1s })
      :new_router => world.routers[booked_farm].timeout = length * 20s
      :set => world.set(length * length * 400ms + 600ms)
      :unset => world.set(none)
    }
  }

  world.run_for(1h)
}

// ## Settings

// Sets the first farm's interval. While that stands, `run_for` checks what its robots are told.
fn World.set(edit self, setting: Duration?) {
  var tx = Tx.for_test()
  @setting = setting
  @fleet.set(edit tx, booked_farm, setting)
}

fn World.is_at(self, setting: Duration) -> Bool {
  @fleet.pace(booked_farm).interval().round_up(1ms) == setting
}

test "a router that allows five minutes costs six links to find, and none if the farm is set" {
  (setting, losses) = each((none, 6), (some(4m), 0))
  var world = World([5m, 2h], 1)
  world.set(setting)
  world.run_for(6h)
  expect world.routers[booked_farm].dials == 1 + losses
  expect world.intervals() == [setting else 259.2s, 54m]
}

data Change { after: Seconds, setting: Seconds?, has_outage: Bool }

test "whatever is set and lost, a farm forgets nothing, and gets to its last setting and stays" (
  changes: List<Change>,
  last: Seconds,
  has_two: Bool,
) {
  var world = World([20m, 2h], if has_two { 2 } else { 1 }), survived = 0s
  for Change { after, setting, has_outage } in changes.first_items(20) {
    if has_outage {
      outage = Outage { farms: world.routers.keys(), from: world.now + 1s, until: world.now + 10s }
      world.outages.push(outage)
    }

    world.set(setting.map(seconds => seconds * 1s))
    world.run_for(after * 1s)
    expect world.fleet.pace(booked_farm).survived >= survived
    survived = world.fleet.pace(booked_farm).survived
  }

  world.set(last * 1s)
  world.run_for(12h)

  // Outages that catch both farms in the same test can leave a ceiling, until that's tried.
  if world.fleet.pace(booked_farm).ceiling is some(ceiling) and ceiling.silence < 20m {
    world.run_for(ceiling.wait)
  }

  dials = world.routers[booked_farm].dials
  world.run_for(1h)
  expect world.is_at(last * 1s) and world.routers[booked_farm].dials == dials
}
