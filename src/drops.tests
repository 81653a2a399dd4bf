// Runs a fleet against a model of one region's line. Unlike in countryside.tests, frames take time,
// and what's sent in a drop waits for its end. So a link can outlast a drop that ends another.
import random
import shared_state { Tx }
import ./farm { Ending }
import ./fleet { Fleet, Seat }
import ./frames { ToRobot }
import ./pace { Ceiling, Lesson }
import ./policy { Policy }
import ./roster { RobotName }
import ./turns { Cycle }

const start = Moment.epoch()

data Drop { from: Moment, until: Moment }

// A farm's router, and the robots behind it.
data Site {
  robots: Int = 1,
  first_dial: Duration = 0s,
  timeout: Duration = 24h,
  slack: Duration = 0s,     // Up to this much is added to the timeout, anew for each silence.
  ends: Ending? = none,     // How it ends an idle link at both ends, if it doesn't just forget it.
  latency: Duration = 0s,   // One way.
  forgets: Bool = false,    // Whether a drop makes the router forget its links.
  resets: Bool = false,     // Whether it resets a link that it has forgotten, or just ignores it.
  is_spared: Bool = false,  // Whether it's on a part of the line that never drops.
}

// A frame on its way to a robot, or with none, the end of its connection.
data Packet { arrives: Moment, frame: ToRobot? }

data Robot {
  name: RobotName,
  site: Size,
  turn: Moment,         // When its turn to dial next comes.
  seat: Seat? = none,   // The relay's end of the link.
  due: Moment = start,  // When the relay asked to be polled.
  inbound: Deque<Packet> = Deque(),
  pongs: Deque<Moment> = Deque(),  // When each will reach the relay.
  crossed: Moment = start,         // When the router last passed anything on.
  slack: Duration = 0s,            // What the router adds to its timeout in this silence.
  gives_up: Moment = start,        // When the robot will take its link for dead.
  quiet: Duration = 0s,
  answered: Moment = start,  // When the relay began the current silence.
  promised: Duration = 0s,   // How long it said that would be.
  pings: List<Moment> = [],
  dials: Int = 0,
}

type Region {
  policy: Policy,
  cycle: Cycle,
  lesson: Lesson,  // What each farm had learned at the start.
  fleet: Fleet,
  sites: List<Site>,
  robots: List<Robot>,
  drops: List<Drop> = [],
  needless_pings: Int = 0,  // Those that cut a silence short while no farm was in doubt.
  now: Moment = start,
  rng: random.Rng = random.new(1),
}

// The first farm is hill, and the others are its neighbors.
fn farm_name(site: Int) -> Text { "north/{site}" }

fn Region.new(policy: Policy, cycle: Cycle, lesson: Lesson, sites: [Site]) -> Region {
  var robots = List<Robot>(), lessons = Map<Text, Lesson>()
  for index, site in sites {
    lessons[farm_name(index)] = lesson
    for number in 0..site.robots {
      name = RobotName.of("{farm_name(index)}/{number}") else panic("that's a name")
      robots.push(Robot { name, site: index, turn: start + site.first_dial + number * 700ms })
    }
  }

  fleet = Fleet(policy, turns.assign(robots.map(robot => robot.name), cycle), lessons, start)
  Region { policy, cycle, lesson, fleet, sites, robots }
}

fn Region.current_drop(self, robot: Robot) -> Drop? {
  if @sites[robot.site].is_spared { return none }
  @drops.first_where(drop => drop.from <= @now < drop.until)
}

fn Region.add_drop(edit self, from: Moment, length: Duration) {
  @drops = @drops.last_items(30) + [Drop { from, until: from + length }]
}

fn Region.expiry(self, robot: Robot) -> Moment {
  robot.crossed + @sites[robot.site].timeout + robot.slack
}

fn Region.draw_slack(edit self, index: Size) {
  most = @sites[@robots[index].site].slack
  if most > 0s { @robots[index].slack = @between(0s, most) }
}

// Ends the robot's link so that it can tell at once. The relay takes a reset for a silent ending.
fn Region.end_link(edit self, index: Size, ending: Ending) {
  var tx = Tx.for_test()
  edit robot = @robots[index]
  @fleet.disconnect(edit tx, robot.seat.take() else return, ending, @now)
  robot.inbound.clear()
  robot.pongs.clear()
  robot.gives_up = @now
}

fn Region.is_forgotten(self, robot: Robot) -> Bool {
  site = @sites[robot.site]
  @now >= @expiry(robot)
    or (site.forgets
      and not site.is_spared
      and @drops.any(drop => robot.crossed < drop.from <= @now))
}

fn Region.has_doubt(self) -> Bool {
  @robots.any(robot => @fleet.pace(farm_name(robot.site)).is_in_doubt())
}

fn Region.dial(edit self, index: Size) {
  var tx = Tx.for_test()
  is_cut = @current_drop(@robots[index]) is not none
  edit robot = @robots[index]
  robot.turn += @cycle
  if is_cut or @now < robot.gives_up { return }

  robot.seat = @fleet.connect(edit tx, robot.name, @now)
  robot.inbound.clear()
  robot.pongs.clear()
  (robot.due, robot.crossed, robot.gives_up) = (@now, @now, @now + @policy.grace)
  robot.answered = @now
  robot.dials += 1
  @draw_slack(index)
}

fn Region.poll(edit self, index: Size, seat: Seat) {
  var tx = Tx.for_test()
  has_doubt = @has_doubt()
  edit robot = @robots[index]
  arrives = @now + @sites[robot.site].latency
  orders = @fleet.poll(edit tx, seat, @now) else {
    robot.seat = none
    robot.inbound.push_back(Packet { arrives, frame: none })
    return
  }

  robot.due = orders.due
  for frame in orders.frames {
    if frame is :ping(_) {
      robot.pings.push(@now)

      // One that follows an answer at once is there to correct the robot's turn.
      is_extra = robot.answered < @now < robot.answered + robot.promised
      if is_extra and not has_doubt { @needless_pings += 1 }
    }

    if frame is :quiet(silence) { robot.promised = silence }
    robot.inbound.push_back(Packet { arrives, frame })
  }
}

fn Region.deliver_frame(edit self, index: Size) {
  (drop, is_forgotten) = (@current_drop(@robots[index]), @is_forgotten(@robots[index]))
  edit robot = @robots[index]
  latency = @sites[robot.site].latency
  if drop is some(current) {
    robot.inbound[0].arrives = current.until + latency
    return
  }

  packet = robot.inbound.pop_front() else panic("a packet has arrived")
  if is_forgotten and @sites[robot.site].resets and robot.seat.take() is some(seat) {
    var tx = Tx.for_test()
    @fleet.disconnect(edit tx, seat, :silently, @now)
  }

  if is_forgotten or @now > robot.gives_up { return }
  frame = packet.frame else {
    robot.gives_up = @now
    return
  }

  match frame {
    :welcome(_, _, until_turn) => robot.turn = @now + until_turn
    :quiet(quiet) => robot.quiet = quiet
    :ping(until_turn) => {
      robot.turn = @now + until_turn
      robot.pongs.push_back(@now + latency)
    }
    :open(_) | :data(_, _) | :ack(_, _) | :close(_) => panic("there are no technicians here")
  }

  (robot.crossed, robot.gives_up) = (@now, @now + robot.quiet + @policy.grace)
}

fn Region.deliver_pong(edit self, index: Size) {
  var tx = Tx.for_test()
  (drop, is_forgotten) = (@current_drop(@robots[index]), @is_forgotten(@robots[index]))
  edit robot = @robots[index]
  if drop is some(current) {
    robot.pongs[0] = current.until + @sites[robot.site].latency
    return
  }

  robot.pongs.pop_front()
  if is_forgotten { return }
  @fleet.receive(edit tx, robot.seat else return, :pong, @now)
  (robot.due, robot.crossed, robot.answered) = (@now, @now, @now)
  @draw_slack(index)
}

// Does one thing that's due for this robot, or returns false if there's none.
fn Region.step(edit self, index: Size) -> Bool {
  robot = @robots[index]
  if robot.seat is not none and @sites[robot.site].ends is some(how) and @expiry(robot) <= @now {
    @end_link(index, how)
  } else if robot.inbound.first() is some(packet) and packet.arrives <= @now {
    @deliver_frame(index)
  } else if robot.pongs.first() is some(arrives) and arrives <= @now {
    @deliver_pong(index)
  } else if robot.seat is some(seat) and (robot.due <= @now or @fleet.has_news(seat, robot.due)) {
    @poll(index, seat)
  } else if robot.turn <= @now {
    @dial(index)
  } else {
    return false
  }

  true
}

// Moves on to the next thing that happens, or to `end`, and does all that's due then.
fn Region.advance(edit self, end: Moment) {
  var next = end, is_busy = true, tx = Tx.for_test()
  for robot in @robots {
    next = min(next, robot.turn)
    if robot.seat is not none {
      next = min(next, robot.due)
      if @sites[robot.site].ends is not none { next = min(next, @expiry(robot)) }
    }

    if robot.inbound.first() is some(packet) { next = min(next, packet.arrives) }
    if robot.pongs.first() is some(arrives) { next = min(next, arrives) }
  }

  @now = next
  for hearing in @fleet.due_hearings(@now) {
    @fleet.conclude(edit tx, hearing, @rng.below(1000), @now)
  }

  while is_busy {
    is_busy = false
    for index in 0..@robots.size {
      while @step(index) { is_busy = true }
    }
  }
}

fn Region.run_for(edit self, time: Duration) {
  end = @now + time
  while @now < end { @advance(end) }
}

fn Region.interval(self, site: Int) -> Duration { @fleet.pace(farm_name(site)).interval() }

// Returns a region of farms that have settled at 14.4 seconds, with a grace of one second.
fn brisk(sites: [Site]) -> Region {
  policy = Policy { shortest: 1s, longest: 16s, grace: 1s }
  var region = Region(policy, 2s, Lesson { survived: 16s }, sites)
  region.run_for(20s)
  region
}

fn hill_and_dales(count: Size) -> Region {
  brisk([Site {}] + List.filled(count, Site { first_dial: 4s }))
}

test "with no drops and no changes, a robot gets its heartbeats and no other pings" {
  var region = hill_and_dales(1)
  region.run_for(10m)
  for robot in region.robots {
    first_dial = start + region.sites[robot.site].first_dial
    expect robot.pings == List.filled_by((region.now - first_dial) / 14.4s, beat => {
      first_dial + (beat + 1) * 14.4s
    })
  }
}

test "a farm whose router begins to allow less adapts, and its neighbor stays connected" {
  var region = hill_and_dales(1)
  region.sites[0].timeout = 5s
  region.run_for(10m)
  expect 4s <= region.interval(0) <= 4.5s
  expect region.interval(1) == 14.4s and region.robots[1].dials == 1
}

// Advances, and expects that no farm's interval or ceiling has changed, and no ping was needless.
fn Region.advance_unshaken(edit self, end: Moment) {
  @advance(end)
  for site in 0..@sites.size { expect @fleet.pace(farm_name(site)).lesson() == @lesson }
  expect @needless_pings == 0
}

fn Region.run_unshaken(edit self, time: Duration) {
  end = @now + time
  while @now < end { @advance_unshaken(end) }
}

// A drop that begins `lead` before a ping.
data Strike { lead: Duration, length: Duration }

// Waits until hill begins a silence that `is_target` picks, and has a drop fall on the ping that
// will end it. It gives up at `end`.
fn Region.strike(edit self, strike: Strike, end: Moment, is_target: fn(Duration) -> Bool) {
  while @now < end {
    before = @robots[0].answered
    @advance_unshaken(end)
    Robot { answered, promised, .. } = @robots[0]
    if answered != before and is_target(promised) {
      from = max(answered + promised - strike.lead, @now)
      @add_drop(from, strike.length)
      return
    }
  }
}

const brief_strike = Strike { lead: 50ms, length: 1.1s }

test "drops that take two heartbeats and two tests of one farm shorten nothing" {
  var region = hill_and_dales(each(1, 29))
  for silence in [14.4s, 14.4s, 2s, 2s] {
    region.strike(brief_strike, region.now + 1m, promised => promised == silence)
  }

  region.run_unshaken(1m)
}

test "nor do ten minutes of drops on each of its pings that ends a silence of two seconds or more" {
  var region = hill_and_dales(1)
  end = region.now + 10m
  while region.now < end { region.strike(brief_strike, end, promised => promised >= 2s) }
  region.run_unshaken(1m)
}

// ## Witnesses

// Has hill's router allow a little less than this, until that has cost it one test of this silence.
fn Region.time_out_once(edit self, silence: Duration) {
  @sites[0].timeout = silence - 1s
  while not @fleet.pace(farm_name(0)).hangs_on(silence) { @run_for(100ms) }
}

test "one neighbor in twenty watches the line through the test that decides a recheck" {
  (count, witnesses) = each((1, 1), (20, 1), (21, 2), (45, 3))
  var region = hill_and_dales(count)
  region.time_out_once(8s)
  while region.robots[0].promised != 8s { region.run_for(100ms) }
  region.run_for(7s)
  expect region.robots.count(robot => robot.pings.count(at => at > region.now - 5s) > 1)
    == witnesses
}

test "a drop in the middle of that test spoils it, though only the farm's own router forgets" {
  var region = hill_and_dales(each(1, 21, 45))
  region.time_out_once(8s)
  (region.sites[0].timeout, region.sites[0].forgets) = (24h, true)
  region.strike(Strike { lead: 4s, length: 760ms }, region.now + 1m, promised => promised == 8s)
  region.run_unshaken(5m)
  expect region.robots[0].dials == 5 and not region.has_doubt()
}

test "a drop that catches just the start or the end of a slow answer shortens nothing" {
  var region = brisk([Site { latency: 300ms }, Site { first_dial: 4s }])
  strike = Strike { lead: each(-550ms, 550ms), length: 1.1s }
  end = region.now + 10m
  while region.now < end { region.strike(strike, end, promised => promised >= 2s) }
  region.run_unshaken(1h)
  expect not region.has_doubt()
}

// Most of this time goes on the two lost heartbeats that start the recheck.
test "asking witnesses doesn't slow a farm down, whether it has none or their heartbeats are rare" {
  sites = List.filled_by(each(1, 2, 30), site => Site { first_dial: site * 100s, latency: 50ms })
  var region = Region(Policy {}, 2m, Lesson { survived: 1h }, sites)
  region.run_for(1h)
  region.sites[0].timeout = 5m
  region.run_for(150m)
  expect region.interval(0) < 5m
}

test "witnesses are let go as soon as no interval is in doubt" {
  var region = brisk([Site { robots: each(1, 2) }, Site { first_dial: 4s }])
  region.time_out_once(14.4s)
  region.sites[0].timeout = 24h
  region.run_unshaken(5m)
  expect not region.has_doubt()
}

// ## Any drops

fn Region.between(edit self, least: Duration, most: Duration) -> Duration {
  least + @rng.below((most - least).ms() + 1) * 1ms
}

type Latency = Int where 0 <= it <= 100
data Draw { has_two: Bool, latency_ms: Latency, phase: u8 }
type Neighbors = List<Draw> where 1 <= it.size <= 3

fn Draw.site(self, forgets: Bool) -> Site {
  Site {
    robots: if @has_two { 2 } else { 1 },
    first_dial: Int(@phase) * 50ms,
    latency: @latency_ms * 1ms,
    forgets,
  }
}

// Here the drops begin and end close to a ping and its deadline, on either side of each.
test "however drops fall among a farm's pings, they shorten nothing" (
  hill: Draw,
  dales: Neighbors,
  seed: u32,
) {
  (forget, least) = (each(false, true), each(2s, 8s))
  var region = brisk(([hill] + dales).map(farm => farm.site(forget)))
  region.rng = random.new(seed)
  end = region.now + 10m
  while region.now < end {
    lead = region.between(-200ms, 300ms)
    strike = Strike { lead, length: lead + region.between(700ms, 1.6s) }
    region.strike(strike, end, promised => promised >= least)
  }

  region.run_unshaken(1m)
}

// Which routers forget their links in a drop.
type Forgetful = nobody | everybody | only_hill

table Headcount | farms: Int {
  two           | 2
  four          | 4
  eight         | 8
}

// At the default options, the line is up for one to three minutes, and then down for up to two.
test "twelve hours of a line that keeps dropping shorten nothing" (
  seed: u32,
  headcount: Headcount,
  has_two: Bool,
) {
  forgetful = each(Forgetful.all)
  var rng = random.new(seed)
  sites = List.filled_by(headcount.farms, site => Site {
    robots: if has_two { 2 } else { 1 },
    first_dial: rng.below(259) * 1s,
    timeout: 5m,
    latency: rng.below(500) * 1ms,
    forgets: forgetful is :everybody or (forgetful is :only_hill and site == 0),
  })

  lesson = Lesson { survived: 288s, ceiling: Ceiling { silence: 320s, found: start } }
  var region = Region(Policy {}, 2m, lesson, sites)
  region.rng = rng
  region.run_unshaken(10m)
  while region.now < start + 12h {
    (up, down) = (region.between(60s, 180s), region.between(40s, 120s))
    region.add_drop(region.now + up, down)
    region.run_unshaken(up + down)
  }

  region.run_unshaken(1h)
}

// ## Part of a large region

type Crowd = Int where 21 <= it <= 61

// Hill has this many neighbors, and shares its part of the line with `cut_off` of them.
fn crowded(neighbors: Crowd, cut_off: Size, site: Site, seed: u32) -> Region {
  var rng = random.new(seed)
  var dales = List.filled_by(neighbors, number => Site {
    ..site,
    robots: if number < cut_off { 1 + rng.below(2) } else { 1 },
    first_dial: rng.below(14_000) * 1ms,
    latency: rng.below(100) * 1ms,
    is_spared: number >= cut_off,
  })

  rng.shuffle(edit dales)
  var region = brisk([site] + dales)
  region.rng = rng
  region
}

// Has a drop fall in each of hill's silences of two seconds or more, for three minutes.
fn Region.strike_often(edit self, least_lead: Duration, most_lead: Duration) {
  end = @now + 3m
  while @now < end {
    strike = Strike { lead: @between(least_lead, most_lead), length: 1.1s }
    @strike(strike, end, promised => promised >= 2s)
  }
}

// Only the roll call can show these drops, since the neighbors' links outlast them.
test "drops on a farm's pings shorten nothing if they cut off a twentieth of its neighbors" (
  neighbors: Crowd,
  seed: u32,
) {
  var region = crowded(neighbors, neighbors.ceil_div(20), Site {}, seed)
  region.strike_often(10ms, 90ms)
  region.run_unshaken(30s)
  expect region.robots[0].dials >= 5
}

// A ping that's reset is never late, so there's no roll call. The verdict has to wait until the
// neighbors' own links are found dead.
test "nor do drops between its pings, if that twentieth forgets its links too" (
  neighbors: Crowd,
  resets: Bool,
  seed: u32,
) {
  var region = crowded(neighbors, neighbors.ceil_div(20), Site { forgets: true, resets }, seed)
  region.strike_often(1.2s, 1.9s)
  region.run_unshaken(30s)
  expect region.robots[0].dials >= 5
}

test "a neighbor that keeps vanishing doesn't stop a farm from adapting, if twenty others stay" {
  var region = crowded(each(21, 41), 1, Site { forgets: true }, 1)
  (region.sites[0].is_spared, region.sites[0].timeout) = (true, 5s)
  for _ in 0..60 {
    region.add_drop(region.now, 1s)
    region.run_for(5s)
  }

  expect 4s <= region.interval(0) <= 4.5s
}

// ## Restarts

// Starts a new relay from what the farms have learned. The robots find out at their next pings.
fn Region.restart(edit self) {
  lessons = Map.of_pairs(@fleet.new_lessons(Map()))
  @fleet = Fleet(@policy, turns.assign(@robots.map(robot => robot.name), @cycle), lessons, @now)
  for edit robot in @robots {
    robot.seat = none
    robot.inbound.clear()
    robot.pongs.clear()
  }
}

test "a restart doesn't hide an outage that the neighbors have yet to come back from" {
  var region = hill_and_dales(each(1, 3))
  region.restart()
  for edit robot in region.robots[1..] { robot.turn += 1h }

  end = region.now + 10m
  while region.now < end { region.strike(brief_strike, end, promised => promised >= 2s) }
  expect region.robots[0].dials >= 5
}

test "restarts among the drops shorten nothing" (hill: Draw, dales: Neighbors, seed: u32) {
  forget = each(false, true)
  var region = brisk(([hill] + dales).map(farm => farm.site(forget)))
  region.rng = random.new(seed)
  for _ in 0..3 {
    region.restart()
    for edit robot in region.robots[1..] { robot.turn += region.rng.below(120) * region.cycle }
    end = region.now + region.between(1s, 3m)
    while region.now < end { region.strike(brief_strike, end, promised => promised >= 2s) }
  }

  region.run_unshaken(1m)
}

// ## Routers that close or reset idle links

const quick = Policy { shortest: 100ms, longest: 3200ms, grace: 300ms }

// A router forgets an idle link, closes it or resets it.
fn each_router() -> Ending? { each(none, some(Ending.openly), some(Ending.silently)) }

fn Region.dials(self, site: Int) -> Int {
  @robots.filter(robot => robot.site == site).sum(robot => robot.dials)
}

type Doublings = Int where 0 <= it <= 4
type Percent = Int where 91 <= it <= 180

// Many of these timeouts are just short of a silence that the farm has survived, or will test.
test "a farm settles, whatever it had learned and however its router ends idle links" (
  survived: Doublings,
  allowed: Doublings,
  percent: Percent,
  has_two: Bool,
) {
  timeout = 1ms * (percent << allowed) + 500us
  hill = Site { robots: if has_two { 2 } else { 1 }, timeout, ends: each_router() }
  var region = Region(quick, 1s, Lesson { survived: 100ms * (1 << survived) }, [hill, Site {}])
  region.run_for(5m)

  // From now on it loses a link only to a try of its ceiling, and those get rarer.
  (dials, interval) = (region.dials(0), region.interval(0))
  region.run_for(5m)
  expect region.dials(0) <= dials + 2 and region.interval(0) == interval
  expect timeout * 4 / 5 <= interval < timeout
  expect region.interval(1) == 2880ms and region.dials(1) == 1
}

test "so does a new farm whose router's timer isn't exact" (seed: u32) {
  hill = Site { timeout: 745ms, slack: 65ms, ends: each_router() }
  var region = Region(quick, 1s, Lesson {}, [hill, Site {}])
  region.rng = random.new(seed)
  region.run_for(3m)
  expect region.dials(0) <= 25 and 600ms <= region.interval(0) < 745ms
}

test "so do neighbors with the same router, whose links end together" {
  sites = List.filled(each(2, 12), Site { timeout: 760ms, ends: each_router() })
  var region = Region(quick, 1s, Lesson { survived: 800ms }, sites)
  region.run_for(150s)
  for site in 0..sites.size {
    expect region.dials(site) <= 15 and region.interval(site) == 720ms
    expect region.fleet.pace(farm_name(site)).ceiling?.silence == 900ms
  }
}

test "links that are reset together shorten nothing, at any point in their silences" {
  var region = Region(quick, 1s, Lesson { survived: 3200ms }, [Site {}, Site {}])
  idle = each(95ms, 190ms, 380ms, 760ms, 1s, 1500ms)
  for _ in 0..each(4, 12) {
    while region.robots.any(robot => robot.seat is none or region.now - robot.crossed < idle) {
      region.run_unshaken(5ms)
    }

    for index in 0..2 { region.end_link(index, :silently) }
  }

  region.run_unshaken(1m)
}
