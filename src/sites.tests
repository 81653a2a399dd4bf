// Plays a farm's one robot, which dials at its turn, and the router that it's behind.
import tasks
import server/scenarios { wait }
import ./callers { Robot, ask }

// A robot's router, and what else goes wrong for it.
pub data Site {
  farm: Text,
  timeout: Duration = 24h,
  timeout_from: Moment = Moment.epoch(),  // Until then, it never forgets.
  closes: Bool = false,  // It closes a link at the timeout, and doesn't just forget it.
  hangs_up: Bool = false,  // For a minute from 10 seconds on, it does so 350 ms after each dial.
  drops: Int = 0,  // How many of its tests of 800 ms are lost in a drop.
  echoes: Bool = false,  // It sends a session's bytes back.
}

fn Site.closing_time(self, idle_since: Moment) -> Moment? {
  if @closes { max(idle_since, @timeout_from) + @timeout } else { none }
}

// A silence that a robot was told to expect, and when. Times are from the start of the play.
pub data Notice { at: Duration, silence: Duration, is_sign_in: Bool }

pub fn deliver_at_once(edit robot: Robot) { robot.read_frames() }

// Plays the site's robot for this long. `deliver` has it read what its router has let through.
pub fn play(
  take site: Site,
  length: Duration,
  deliver: fn(edit Robot) = deliver_at_once,
) -> List<Notice> {
  origin = Clock.now()
  var notices = List<Notice>()
  while Clock.now() < origin + length {
    var robot = Robot(site.farm)
    robot.echoes = site.echoes
    play_link(edit robot, edit site, edit notices, origin, origin + length, deliver)
    var turn = robot.turn else panic("it wasn't welcomed")
    while turn < Clock.now() { turn += robot.cycle }
    Net.close(robot.line.socket)
    wait(turn - Clock.now())
  }

  notices
}

fn play_link(
  edit robot: Robot,
  edit site: Site,
  edit notices: List<Notice>,
  origin: Moment,
  end: Moment,
  deliver: fn(edit Robot),
) {
  var crossed = Clock.now(), until = end, timeout = site.timeout
  if site.hangs_up and crossed < origin + 70s { until = max(crossed + 350ms, origin + 10s) }
  while robot.line.listen(min(until, site.closing_time(crossed) else until) - Clock.now()) {
    if Clock.now() - max(crossed, site.timeout_from) >= timeout {
      wait_until(crossed + robot.quiet + robot.grace)
      expect robot.line.news().1 is not :open  // The relay has given up on it too.
      return
    }

    before = robot.quiet
    deliver(edit robot)
    crossed = Clock.now()
    if robot.quiet != before {
      notices.push(Notice { at: crossed - origin, silence: robot.quiet, is_sign_in: before == 0s })
    }

    if robot.quiet == 800ms and site.drops > 0 { (site.drops, timeout) = (site.drops - 1, 0s) }
  }
}

pub fn status(farm: Str) -> Text { ask("STATUS north/{farm}/a") }

// Asks after the farm each second for this long, and expects this interval whenever it's online.
pub fn watch(farm: Str, interval: Int, length: Duration) {
  end = Clock.now() + length
  while Clock.now() < end {
    reply = status(farm)
    expect reply == "ONLINE {interval}" or reply.starts_with("AWAY ")
    wait(1s)
  }
}

// Returns when the robot was told of each test of this silence.
pub fn tests_of(silence: Duration, notices: [Notice]) -> List<Duration> {
  notices.filter(notice => notice.silence == silence).map(notice => notice.at)
}

pub const hill = Site { farm: "hill" }

// Hill's first test of 3200 begins about 3.1 seconds after it dials.
pub const mid_test = 5100ms

// Plays hill and dale beside the scene, which is given their start. Returns what each was told.
pub fn with_farms(site: Site, length: Duration, scene: fn(Moment)) -> (List<Notice>, List<Notice>) {
  origin = Clock.now()
  (_, ours, theirs) = tasks.all(
    () => scene(origin),
    () => play(site, length),
    () => play(Site { farm: "dale" }, length),
  )
  (ours, theirs)
}

pub fn wait_until(time: Moment) { wait(time - Clock.now()) }

// Expects the farm to be online with this interval, from now until that time.
pub fn expect_steady(farm: Str, interval: Int, until: Moment) {
  while Clock.now() < until - 250ms {
    expect status(farm) == "ONLINE {interval}"
    wait(200ms)
  }

  wait_until(until)
}
