// Where a robot is, and when one that's away should be back.
part of fleet

pub type AwayReason =
  | unseen     // It hasn't connected since the relay started.
  | arriving   // It's connected, but its farm has no interval yet, or it hasn't answered a request.
  | redialing  // It was lost, and its turn hasn't come yet.
  | overdue    // It has missed its turn.
  | outage     // Other farms that vanished with it are still away too.

pub type Whereabouts = online(interval: Duration) | away(AwayReason, back_in: Duration)

pub fn Fleet.locate(self, robot: RobotName, now: Moment) -> Whereabouts {
  farm = @farm(robot)
  until_turn = farm.robots[robot].turn.next_after(now) - now
  match farm.robots[robot].presence {
    :unseen => :away(:unseen, until_turn)
    :linked(_) if farm.has_interval() => :online(farm.pace.interval())
    :linked(_) => :away(:arriving, max(farm.due(robot) - now, 0s))
    :away(absence) => {
      is_overdue = now >= absence.back_by
      back_in = if is_overdue { until_turn } else { absence.back_by - now }
      own = farm_of(robot)
      neighbors = @regions.at(roster.region_of(robot)).filter_map(name => if name == own {
        none
      } else {
        @farms.at(name).testify_now(absence.loss)
      })

      if outage.is_shared(neighbors) { return :away(:outage, back_in) }
      :away(if is_overdue { :overdue } else { :redialing }, back_in)
    }
  }
}
