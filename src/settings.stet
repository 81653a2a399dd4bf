// Answers the commands that set a farm's interval, and remove the setting.
import shared_state
import ./fleet { Shared }
import ./pace { Setting }

// Replaces or removes the farm's setting.
pub fn put(farm: Text, setting: Setting?) {
  shared_state.change(Shared, (state, tx) => state.set(edit tx, farm, setting))
}
