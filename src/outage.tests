fn loss(from: Int, until: Int, is_expected: Bool = false) -> Loss {
  Loss {
    window: Window { from: Moment.from_seconds(from), until: Moment.from_seconds(until) },
    is_expected,
  }
}

fn neighbors(vanished: Size, stayed: Size, absent: Size = 0) -> List<Testimony> {
  List.filled(vanished, Testimony.vanished)
    + List.filled(stayed, Testimony.stayed)
    + List.filled(absent, Testimony.absent)
}

test "a loss is shared if one in twenty of the other connected farms vanished" {
  expect judge(neighbors(1, 0), true) == :regional_outage
  expect judge(neighbors(1, 19, 50), true) == :regional_outage
  expect judge(neighbors(50, 950), false) == :regional_outage
  expect judge(neighbors(1, 20), true) == :idle_timeout
  expect judge(neighbors(0, 3), true) == :idle_timeout
}

test "a farm with no neighbors is judged by whether its robot dialed straight back" {
  expect judge([], true) == :idle_timeout
  expect judge([], false) == :local_outage
}

test "losses are related if they could have happened at the same moment" {
  expect loss(0, 10).explains(loss(10, 20))
  expect loss(12, 13).explains(loss(10, 20))
  expect not loss(0, 9).explains(loss(10, 20))
  expect not loss(21, 30).explains(loss(10, 20))
}

test "two expected losses at the same time aren't an outage" {
  (theirs, ours) = (each(false, true), each(false, true))
  expect loss(0, 10, theirs).explains(loss(0, 10, ours)) == not (theirs and ours)
}

test "a long history stays small, and still has its first loss" {
  var history = History()
  for index in 0..100 { history.add(loss(index * 10, index * 10 + 1)) }
  expect history.losses.size == max_losses_kept
  expect history.explains(loss(0, 0))
  expect not history.explains(loss(985, 986))
}
