// Passes each setting to its farm. The rules are in farm/settings.stet and pace.stet.
part of fleet

pub fn Fleet.set(edit self, edit tx: Tx, farm: Text, setting: Setting?) {
  // No other farm is touched, and this one forgets nothing.
  claim @farms.get(farm)?.pace.setting == setting
  claim @farms.get(farm)?.pace.lesson() == (old self).farms.get(farm)?.pace.lesson()
  claim every other: Text {
    other == farm or identical(@farms.get(other), (old self).farms.get(other))
  }

  @farm_to_edit(edit tx, farm).set(setting)
}
