// When a lost test is judged, and on what testimony.
part of fleet

// A farm whose lost test can be judged, and the time up to which its region's losses are known.
pub data Hearing { farm: Text, accounted_until: Moment }

// Every link in the region has been heard from at this time or later.
spec fn Fleet.is_heard_until(self, region: Text, time: Moment) -> Bool {
  every name: Text {
    if @farms.get(name) is some(farm) and roster.region_of(name) == region {
      every _, robot in farm.robots {
        if robot.presence is :linked(link) { time <= link.relay_heard }
      }
    }
  }
}

// The whole region has been heard from since the farm's test was lost.
spec fn Fleet.may_judge(self, hearing: Hearing) -> Bool {
  @farms.get(hearing.farm)?.inquiry is some(inquiry)
    and inquiry.loss.window.until < hearing.accounted_until
    and @is_heard_until(roster.region_of(hearing.farm), hearing.accounted_until)
}

pub fn Fleet.due_hearings(self, now: Moment) -> List<Hearing> {
  // A link that died with the farm's has been missed by the time of the verdict.
  claim every hearing in result { @may_judge(hearing) }

  var hearings = List<Hearing>()
  for region in @regions.keys() {
    invariant every hearing in hearings { @may_judge(hearing) }

    names = @regions.at(region)
    accounted_until = names.map(name => @farms.at(name).accounted_until(now)).min()
      else panic("a region has a farm")
    prove every other in names { accounted_until <= @farms.at(other).accounted_until(now) }
    prove @is_heard_until(region, accounted_until)
    for name in names {
      invariant every hearing in hearings { @may_judge(hearing) }

      hearing = Hearing { farm: name, accounted_until }
      prove roster.region_of(name) == region
      if @ready_inquiry(hearing, now) is not none { hearings.push(hearing) }
    }
  }

  hearings
}

fn Fleet.ready_inquiry(self, hearing: Hearing, now: Moment) -> Inquiry? {
  inquiry = try @farms.at(hearing.farm).inquiry
  if inquiry.is_ready(hearing.accounted_until, now) { inquiry } else { none }
}

spec fn Fleet.count_vanished(self, names: [Text], own: Text, loss: Loss, now: Moment) -> Int {
  names.count(
    name => name != own and @farms.get(name) is some(farm) and farm.has_vanished(loss, now)
  )
}

// Asks every other farm in the region what became of it at the time of this one's loss.
fn Fleet.gather_testimony(self, own: Text, loss: Loss, now: Moment) -> List<Testimony> {
  spec region = @regions.at(roster.region_of(own))

  claim result.size == region.count(name => name != own)
  claim result.count(farm => farm is :vanished) >= @count_vanished(region, own, loss, now)

  names = @regions.at(roster.region_of(own))
  var neighbors = List<Testimony>()
  for index, name in names {
    invariant neighbors.size == names[..index].count(other => other != own)
    invariant neighbors.count(farm => farm is :vanished)
      >= @count_vanished(names[..index], own, loss, now)

    if name != own { neighbors.push(@farms.at(name).testify(loss, now)) }
  }

  neighbors
}

// At least a twentieth of the region's other farms vanished when this one lost its test.
spec fn Fleet.is_loss_shared(self, own: Text, now: Moment) -> Bool {
  inquiry = @farms.get(own)?.inquiry else return false
  names = @regions.get(roster.region_of(own)) else return false
  vanished = @count_vanished(names, own, inquiry.loss, now)
  vanished >= 1 and 20 * vanished >= names.count(name => name != own)
}

pub fn Fleet.conclude(edit self, edit tx: Tx, hearing: Hearing, jitter: Jitter, now: Moment) {
  // A verdict teaches nothing to any other farm, nor to this one if its loss was shared.
  claim every name: Text {
    if name != hearing.farm or (old self).is_loss_shared(name, now) {
      @farms.get(name)?.pace.survived == (old self).farms.get(name)?.pace.survived
        and @farms.get(name)?.pace.ceiling == (old self).farms.get(name)?.pace.ceiling
    }
  }

  inquiry = @ready_inquiry(hearing, now) else return  // A recheck has begun since.
  neighbors = @gather_testimony(hearing.farm, inquiry.loss, now)
  prove neighbors.count(farm => farm is :vanished) + neighbors.count(farm => farm is :stayed)
    <= neighbors.size
  was_in_doubt = @pace(hearing.farm).is_in_doubt()
  verdict = @farm_to_edit(edit tx, hearing.farm).conclude(neighbors, jitter, now)
  if was_in_doubt { @dismiss_witnesses(edit tx, inquiry.test.robot) }
  tx.log_after_commit(
    "lost {inquiry.test.robot} in a test of {inquiry.test.silence}: {verdict.name}"
  )
}
