// Keeps each farm's setting the same on the disk and in the fleet.
import shared_state
import ./fleet { Shared }
import ./pace { Setting }
import ./policy { Policy }
import ./saved { Unsaved }

// Gives the fleet the settings that were saved. The token file and the options may have changed.
pub fn restore(policy: Policy) {
  settings = saved.load_settings()
  shared_state.change(Shared, (state, tx) => {
    for farm, setting in settings {
      if state.has_farm(farm) { state.set(edit tx, farm, nearest_in_range(setting, policy)) }
    }
  })
}

// Some options leave no setting in range, and then the upper end wins.
fn nearest_in_range(setting: Setting, policy: Policy) -> Setting {
  min(max(setting, policy.shortest), pace.longest_setting(policy))
}

expect nearest_in_range(2s, Policy { shortest: 1s, longest: 1s }) == 900ms

// Replaces or removes the farm's setting, on the disk and then in the fleet.
pub fn put(farm: Text, setting: Setting?) {
  // Nothing is changed or confirmed until it has been saved.
  claim if succeeds { saved.save_setting returned _ }
  claim before shared_state.change(_, _) { saved.save_setting returned _ }

  saved.save_setting(farm, setting) catch e {
    Log.line("can't save the setting of {farm}: {e}")
    fail Unsaved {}
  }

  // Another technician may have replaced it already.
  latest = saved.load_setting(farm)
  shared_state.change(Shared, (state, tx) => state.set(edit tx, farm, latest))
}
