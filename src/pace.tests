test "tests double until they reach the longest silence" {
  var pace = Pace(), tested = List<Duration>()
  pace.survive(1s)
  while pace.next_test(Policy { longest: 20s }) is some(silence) {
    tested.push(silence)
    pace.survive(silence)
  }

  expect tested == [2s, 4s, 8s, 16s, 20s]
  expect pace.interval() == 18s
}

test "a new farm has no interval, and nothing to test yet" {
  expect Pace().interval() == 0s
  expect Pace().next_test(Policy {}) is none
}
