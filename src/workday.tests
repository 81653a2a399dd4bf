// Takes random steps with robots, technicians and restarts, in two regions. A frame waits on its
// link until a step delivers it, so frames cross in every order. After each step the rules are
// checked against what the callers have sent and been told.
import random
import shared_state { Tx }
import ./fleet { Fleet, Seat }
import ./frames { FromRobot, ToRobot }
import ./pace { Lesson }
import ./policy { Policy }
import ./roster { RobotName }
import ./session { SessionId, Stage }
import ./turns

const names: List<RobotName> = ["north/hill/a", "north/hill/b", "north/vale/a", "south/hill/a"]
const options = Policy { shortest: 1s, longest: 64s, grace: 2s }
const cycle = 4s
const start = Moment.epoch()

// One connection of a robot.
data Wire {
  seat: Seat,
  due: Moment,             // When the relay asked to be polled.
  answered: Moment,        // When the robot signed in, or its last PONG arrived.
  heard: Moment,           // When anything last arrived from it.
  crossed: Moment,         // When anything last crossed, either way.
  ping: Duration? = none,  // If a ping is out, the silence that really came before it.
  down: Deque<ToRobot> = Deque(),
  up: Deque<FromRobot> = Deque(),
  session: SessionId? = none,  // The one that the robot takes to be open.
}

data Robot {
  wire: Wire? = none,
  old_seat: Seat? = none,  // That of a connection which has ended.
  turn: Duration? = none,  // How far into a cycle it has been told that its turn is.
}

// A technician's request for a robot, which the relay has taken up.
data Request {
  robot: Size,
  asked: Moment,
  stage: Stage = :knocking,  // What it should be.
  has_left: Bool = false,
  room: Int = 0,
  to_robot: List<u8> = [],  // What the technician has sent, and the robot hasn't got yet.
  to_technician: List<u8> = [],
}

fn Request.is_active(self) -> Bool { not @has_left and @stage is :knocking | :open }

type Day {
  fleet: Fleet,
  rng: random.Rng,
  robots: List<Robot> = List.filled(names.size, Robot {}),
  requests: Map<SessionId, Request> = Map(),
  survived: Map<Text, Duration> = Map(),  // The longest silence that each farm has really survived.
  saved: Map<Text, Lesson> = Map(),
  now: Moment = start,
  bytes_carried: Int = 0,
}

fn Day.new(seed: u32) -> Day {
  Day { fleet: Fleet(options, turns.assign(names, cycle), Map(), start), rng: random.new(seed) }
}

fn farm_of(robot: Size) -> Text { roster.farm_of(names[robot]) }

fn Day.some_bytes(edit self) -> List<u8> {
  List.filled_by(1 + @rng.below(4), _ => u8(@rng.below(256)))
}

fn Day.place_in_cycle(self, wait: Duration) -> Duration {
  (@now + wait) - (@now + wait).round_down(cycle)
}

// ## Robots

fn Day.dial(edit self, robot: Size) {
  var tx = Tx.for_test()
  @end_wire(robot)
  seat = @fleet.connect(edit tx, names[robot], @now)
  @robots[robot].wire = Wire { seat, due: @now, answered: @now, heard: @now, crossed: @now }
}

fn Day.hang_up(edit self, robot: Size) {
  var tx = Tx.for_test()
  @fleet.disconnect(edit tx, @robots[robot].wire?.seat else return, :openly, @now)
  @end_wire(robot)
}

fn Day.end_wire(edit self, robot: Size) {
  wire = @robots[robot].wire.take() else return
  @robots[robot].old_seat = wire.seat
  for _, edit request in @requests {
    if request.robot == robot and request.is_active() {
      request.stage = if request.stage is :open { :cut_off } else { :unanswered }
    }
  }
}

// Polls the fleet if a robot's connection would.
fn Day.poll(edit self, robot: Size) {
  var tx = Tx.for_test(), wire = @robots[robot].wire else return
  if @now < wire.due and not @fleet.has_news(wire.seat, wire.due) { return }
  orders = @fleet.poll(edit tx, wire.seat, @now) else return @end_wire(robot)
  wire.due = orders.due
  for frame in orders.frames {
    if frame is :welcome(_, _, until_turn) | :ping(until_turn) { @note_turn(robot, until_turn) }
    if frame is :ping(_) {
      is_busy = wire.down.any(earlier => earlier is not :welcome(_, _, _) | :quiet(_))
      wire.ping = if is_busy { 0s } else { @now - wire.crossed }
    }

    wire.crossed = @now
    wire.down.push_back(frame)
  }

  @robots[robot].wire = wire
}

// A robot's turn never moves, and is an even share of the cycle from every other's.
fn Day.note_turn(edit self, robot: Size, until_turn: Duration) {
  turn = @place_in_cycle(until_turn)
  for index, other in @robots {
    if other.turn is some(theirs) {
      gap = max(turn - theirs, theirs - turn)
      expect if index == robot { gap == 0s } else { 1s <= gap <= cycle - 1s }
    }
  }

  @robots[robot].turn = turn
}

fn Day.deliver_down(edit self, robot: Size) {
  edit wire = @robots[robot].wire else return
  frame = wire.down.pop_front() else return

  // These go out as a silence begins. The relay can't tell how long they take.
  if frame is not :welcome(_, _, _) | :quiet(_) { wire.crossed = @now }
  match frame {
    :welcome(_, _, _) | :quiet(_) => {}
    :ping(_) => wire.up.push_back(:pong)
    :open(id) => {
      expect wire.session is none and @requests[id].robot == robot
      wire.session = id
    }
    :data(id, bytes) => {
      expect @requests[id].robot == robot and @requests[id].to_robot.starts_with(bytes)
      @requests[id].to_robot.remove_range(0, bytes.size)
      @bytes_carried += bytes.size
      if wire.session == id { wire.up.push_back(:ack(id, bytes.size)) }
    }
    :ack(id, _) => expect @requests[id].robot == robot
    :close(id) => {
      expect @requests[id].robot == robot and @requests[id].to_robot.is_empty()
      wire.session = none
    }
  }
}

fn Day.deliver_up(edit self, robot: Size) {
  var tx = Tx.for_test()
  edit wire = @robots[robot].wire else return
  frame = wire.up.pop_front() else return
  @fleet.receive(edit tx, wire.seat, frame, @now)
  (wire.heard, wire.crossed) = (@now, @now)
  if frame is :pong {
    edit longest = @survived.get_or_insert(farm_of(robot), 0s)
    longest = max(longest, wire.ping.take() else panic("a ping is out"))
    (wire.answered, wire.due) = (@now, @now)
  }

  for id, edit request in @requests {
    if request.robot != robot or not request.is_active() { continue }
    match (request.stage, frame) {
      (:knocking, :pong) => request.stage = :open
      (:open, :data(named, bytes)) if named == id => request.to_technician.extend(bytes)
      (:open, :close(named)) if named == id => request.stage = :closed
      else => {}
    }
  }
}

fn Day.speak(edit self, robot: Size, is_done: Bool) {
  bytes = @some_bytes()
  edit wire = @robots[robot].wire else return
  id = wire.session else return
  wire.up.push_back(if is_done { :close(id) } else { :data(id, bytes) })
  if is_done { wire.session = none }
}

// Has a robot name a session that's another's, or name any on a connection that has ended.
fn Day.meddle(edit self, robot: Size) {
  var tx = Tx.for_test()
  id = @rng.choice(@requests.keys().last_items(4)) else return
  frame = if @rng.below(2) == 0 { FromRobot.close(id) } else { FromRobot.data(id, @some_bytes()) }
  if @robots[robot].old_seat is some(seat) {
    @fleet.receive(edit tx, seat, frame, @now)
    expect @fleet.poll(edit tx, seat, @now) is none
    @fleet.disconnect(edit tx, seat, :silently, @now)
  }

  if @requests[id].robot != robot and edit @robots[robot].wire is some(wire) {
    wire.up.push_back(frame)
  }
}

// ## Technicians

fn Day.knock(edit self, robot: Size) {
  var tx = Tx.for_test()
  is_linked = @robots[robot].wire is not none
  is_online = is_linked and @fleet.pace(farm_of(robot)).interval() > 0s
  is_busy = @requests.any((_, request) => request.robot == robot and request.is_active())
  match @fleet.knock(edit tx, names[robot], @now) {
    :knocking(id) => {
      expect is_online and not is_busy and not @requests.has(id)
      @requests[id] = Request { robot, asked: @now }
    }
    :busy => expect is_busy
    :away(:online(_)) => panic("a technician was turned away from a robot that's online")
    :away(:away(reason, back_in)) => {
      expect not is_online and (reason is :arriving) == is_linked
      expect 0s < back_in <= options.longest + options.grace + cycle
      if not is_linked and @robots[robot].turn is some(turn) {
        expect @place_in_cycle(back_in) == turn
      }
    }
  }
}

// Returns one of this robot's requests whose technician is still there.
fn Day.pick_session(edit self, robot: Size) -> SessionId? {
  ids = @requests.keys().filter(id => @requests[id].robot == robot and not @requests[id].has_left)
  @rng.choice(ids)
}

fn Day.type_in(edit self, id: SessionId) {
  var tx = Tx.for_test()
  bytes = @some_bytes()
  @fleet.forward(edit tx, id, bytes)
  if @requests[id].stage is :open { @requests[id].to_robot.extend(bytes) }
}

fn Day.read_out(edit self, id: SessionId) {
  var tx = Tx.for_test()
  edit request = @requests[id]
  if not request.to_technician.is_empty() { expect @fleet.has_delivery(id, request.room) }
  delivery = @fleet.collect(edit tx, id)
  expect delivery.bytes == replace(edit request.to_technician, [])
  request.room = delivery.room
  @bytes_carried += delivery.bytes.size
}

fn Day.leave(edit self, id: SessionId) {
  var tx = Tx.for_test()
  @fleet.leave(edit tx, id)
  @requests[id].has_left = true
}

// ## The relay

// Lets up to a few seconds pass, but stops when the relay has something to do.
fn Day.wait(edit self) {
  var next = @now + (1 + @rng.below(8000)) * 1ms, tx = Tx.for_test()
  for robot in @robots { next = min(next, robot.wire?.due else next) }
  @now = next
  for hearing in @fleet.due_hearings(@now) {
    @fleet.conclude(edit tx, hearing, @rng.below(1000), @now)
  }
}

fn Day.save(edit self) {
  for (farm, lesson) in @fleet.new_lessons(@saved) { @saved[farm] = lesson }
}

fn Day.restart(edit self) {
  @fleet = Fleet(options, turns.assign(names.reversed(), cycle), @saved, @now)
  for edit robot in @robots { robot = Robot { turn: robot.turn } }
  @requests.clear()
}

// ## The rules

fn Day.expect_rules(self) {
  for robot in 0..names.size {
    farm = farm_of(robot)
    survived = @survived.get(farm) else 0s
    expect @fleet.pace(farm).survived <= survived

    // A robot is under test if its next ping comes after more than its farm is known to survive.
    tested = List.filled_by(names.size, other => other).count(other => {
      farm_of(other) == farm
        and @robots[other].wire is some(wire)
        and wire.ping is none
        and wire.due - wire.answered > max(survived, options.shortest)
    })

    is_in_session =
      @requests.any((_, request) => farm_of(request.robot) == farm and request.is_active())
    expect tested <= if is_in_session { 0 } else { 1 }
  }

  for id, request in @requests {
    if request.has_left { continue }
    expect @fleet.stage(id) == request.stage

    // A technician who is waiting has had a ping sent, and hears within the grace what came of it.
    if request.stage is :knocking {
      wire = @robots[request.robot].wire else panic("a robot that's lost ends the wait")
      expect wire.ping is not none and wire.due <= max(request.asked, wire.heard) + options.grace
    }
  }
}

table Step     | weight: Int {
  deliver_down | 300
  deliver_up   | 300
  catch_up     | 60
  wait         | 80
  dial         | 4
  hang_up      | 2
  speak        | 30
  robot_closes | 4
  meddle       | 10
  knock        | 14
  type_in      | 30
  read_out     | 20
  leave        | 30
  save         | 4
  restart      | 1
}

const steps: List<Step> = Step.all.flat_map(step => List.filled(step.weight, step))

fn Day.take_step(edit self) {
  robot = @rng.below(names.size)
  match steps[@rng.below(steps.size)] {
    :deliver_down => @deliver_down(robot)
    :deliver_up => @deliver_up(robot)
    :catch_up => for each in 0..names.size { @catch_up(each) }
    :wait => @wait()
    :dial => @dial(robot)
    :hang_up => @hang_up(robot)
    :speak => @speak(robot, false)
    :robot_closes => @speak(robot, true)
    :meddle => @meddle(robot)
    :knock => @knock(robot)
    :type_in => if @pick_session(robot) is some(id) { @type_in(id) }
    :read_out => if @pick_session(robot) is some(id) { @read_out(id) }
    :leave => if @pick_session(robot) is some(id) { @leave(id) }
    :save => @save()
    :restart => @restart()
  }

  // One robot's poll can summon another that has been polled already.
  for _ in 0..2 {
    for index in 0..names.size { @poll(index) }
  }

  @expect_rules()
}

// Has a robot dial if it's away, or else delivers all that's on its link.
fn Day.catch_up(edit self, robot: Size) {
  if @robots[robot].wire is none { return @dial(robot) }
  while @robots[robot].wire?.down.size != 0 { @deliver_down(robot) }
  while @robots[robot].wire?.up.size != 0 {
    @deliver_up(robot)
    @poll(robot)
    if @robots[robot].wire is none { return }
  }
}

fn run_day(seed: u32, step_count: Int) -> Day {
  var day = Day(seed)
  for _ in 0..step_count { day.take_step() }
  day
}

test "the rules hold however sessions, losses and restarts fall" (seed: u32) {
  _ = run_day(seed, 2000)
}

test "in such a day, farms learn and sessions carry bytes" {
  day = run_day(1, 20_000)
  expect day.bytes_carried > 200
  expect day.survived.size == 3 and day.survived.all((_, silence) => silence >= 4s)
}
