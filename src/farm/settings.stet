// The interval that a technician has set.
part of farm

// If the farm is at its set interval, the robot hasn't been told to expect a longer silence.
spec fn Farm.respects_setting(self, robot: RobotName) -> Bool {
  @robots.get(robot)?.presence is some(:linked(link))
    and not @pace.defies_setting(link.promise.silence)
}

// Replaces or removes the setting, and calls off a test that it has no use for.
pub fn Farm.set(edit self, setting: Setting?) {
  claim @pace.setting == setting
  claim @pace.lesson() == old @pace.lesson() and @pace.recheck == old @pace.recheck
  claim @differs_only_in_wants(old self) and identical(@sessions, old @sessions)

  // A test ends just if it's needless now, and then its robot is wanted at once.
  claim if old @test is some(test) {
    if @pace.is_needless(test.silence) {
      @test is none and @is_wanted(test.robot)
    } else {
      @test == test
    }
  }

  @pace.set(setting)
  test = @test else return
  if not @pace.is_needless(test.silence) { return }
  @test = none
  @want(test.robot)
}
