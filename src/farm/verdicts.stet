// What this farm can say of a neighbor's loss, and what a verdict on its own does.
part of farm

// A lost test that has no verdict yet. The farm tries nothing new until it has one.
pub data Inquiry {
  test: Test,
  loss: Loss,
  back_by: Moment,
  was_cut_short: Bool,  // The robot was pinged early, as a witness.
  came_back_on_time: Bool = false,
}

// Returns the time up to which all of this farm's losses are known.
pub fn Farm.accounted_until(self, now: Moment) -> Moment {
  claim every _, robot in @robots {
    if robot.presence is :linked(link) { result <= link.relay_heard }
  }

  var earliest = now
  for _, robot in @robots {
    if robot.presence is :linked(link) { earliest = min(earliest, link.relay_heard) }
  }

  earliest
}

// The farm had no link at some time in this loss, and had lost its last one within a day.
spec fn Farm.is_blacked_out(self, loss: Loss, now: Moment) -> Bool {
  @last_link_lost is some(last)
    and not loss.is_expected
    and last.window.until <= loss.window.until
    and loss.window.from <= min(now, last.window.until + 24h)
}

// The farm lost a link at the time, or had none, or was a witness and was cut off for most of the
// grace, even if it kept its links.
pub spec fn Farm.has_vanished(self, loss: Loss, now: Moment) -> Bool {
  @history.explains(loss)
    or @is_blacked_out(loss, now)
    or any drop: Window { @is_unheard_through(drop, loss, now) }
}

// Says what became of this farm at the time of another's loss.
pub fn Farm.testify(self, loss: Loss, now: Moment) -> Testimony {
  claim if @has_vanished(loss, now) { result is :vanished }

  is_blacked_out = @last_link_lost is some(last) and last.blackout(now).explains(loss)
  is_silent = @summons?.gap(@policy.grace, now) is some(gap) and gap.explains(loss)
  @testimony(is_blacked_out or is_silent or @history.explains(loss))
}

// The same, but a farm whose robots have come back no longer counts as vanished.
pub fn Farm.testify_now(self, loss: Loss) -> Testimony {
  @testimony(@robots.any((_, robot) => {
    robot.presence is :away(absence) and absence.loss.explains(loss)
  }))
}

fn Farm.testimony(self, has_vanished: Bool) -> Testimony {
  if has_vanished { return :vanished }
  if @is_connected() { :stayed } else { :absent }
}

// A verdict waits for the robot, and for each neighbor's next heartbeat. That costs no data.
pub fn Inquiry.is_ready(self, region_accounted_until: Moment, now: Moment) -> Bool {
  region_accounted_until > @loss.window.until and (@came_back_on_time or now > @back_by)
}

// Ends the inquiry, given the testimony of every other farm in the region.
pub fn Farm.conclude(edit self, neighbors: [Testimony], jitter: Jitter, now: Moment) -> Verdict {
  spec vanished = neighbors.count(farm => farm is :vanished)
  spec stayed = neighbors.count(farm => farm is :stayed)

  // A loss that a twentieth of the neighbors shared teaches nothing about the router.
  claim if vanished >= 1 and stayed <= 19 * vanished {
    @pace.survived == old @pace.survived and @pace.ceiling == old @pace.ceiling
  }

  // A shorter interval is one that a recheck has just survived.
  claim @pace.survived == old @pace.survived or @pace.survived == old @pace.recheck

  // A try of the ceiling shortens nothing. Only a timeout in a whole one puts off the next.
  claim if old @inquiry is some(lost) and old @pace.ceiling?.silence == lost.test.silence {
    @pace.survived == old @pace.survived
      and if lost.was_cut_short or result is not :idle_timeout {
        @pace.ceiling == old @pace.ceiling
      } else {
        old @pace.ceiling is some(tried)
          and @pace.ceiling?.found == now
          and @pace.ceiling?.wait == min(tried.wait * 2, 168h)
      }
  }

  inquiry = @inquiry.take() else panic("the caller has checked that there's an inquiry")
  verdict = outage.judge(neighbors, inquiry.came_back_on_time)
  match verdict {
    :idle_timeout if inquiry.was_cut_short and @pace.is_retry(inquiry.test.silence) => {}
    :idle_timeout => @pace.time_out(inquiry.test.silence, now)
    :regional_outage | :local_outage => {
      @pace.set_back(inquiry.loss.window.until - inquiry.loss.window.from, jitter, now)
    }
  }

  verdict
}
