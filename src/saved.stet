// What each farm has learned, its setting and who has booked a visit, kept across restarts. Links,
// doubts and lines don't outlast the process.
import server/rules
import server/saved_state
import server/store
import ./booking { Booking }
import ./pace { Lesson, Setting }

// A technician's change couldn't be saved.
pub data Unsaved {}

pub type State {
  lessons: store.Table<Text, Lesson> = store.Table(),
  // By farm and technician. The times are by the machine's clock, which the next start will go by.
  bookings: store.Table<(Text, Text), Booking> = store.Table(),
  settings: store.Table<Text, Setting> = store.Table(),
}

pub State is store.Tables

pub State is saved_state.Stored {
  fn rules(_before: State, _after: State, edit _tx: saved_state.Tx) {}
}

pub const database = saved_state.Database<State>.new()

pub fn load_lessons() -> Map<Text, Lesson> { database.state().lessons.all().to_map() }

pub fn save_lessons(lessons: [(Text, Lesson)]) {
  database.change(rules.no_caller(), (state, _) => {
    for (farm, lesson) in lessons { state.lessons.put(farm, lesson) }
  })
}

pub fn load_bookings() -> Map<(Text, Text), Booking> { database.state().bookings.all().to_map() }

pub fn load_booking(farm: Text, technician: Text) -> Booking? {
  database.state().bookings.get((farm, technician))
}

// Replaces or removes the technician's booking, and drops any of the farm's that have ended.
pub fn save_booking(farm: Text, technician: Text, visit: Booking?) {
  database.change(rules.no_caller(), (state, tx) => {
    for key in state.bookings.keys_in(:under(farm)) {
      if state.bookings.get(key) is some(other) and other.has_ended(tx.now) {
        state.bookings.remove(key)
      }
    }

    match visit {
      some(booked) => state.bookings.put((farm, technician), booked)
      none => state.bookings.remove((farm, technician))
    }
  })
}

pub fn load_settings() -> Map<Text, Setting> { database.state().settings.all().to_map() }

pub fn load_setting(farm: Text) -> Setting? { database.state().settings.get(farm) }

pub fn save_setting(farm: Text, setting: Setting?) {
  database.change(rules.no_caller(), (state, _) => {
    match setting {
      some(interval) => state.settings.put(farm, interval)
      none => state.settings.remove(farm)
    }
  })
}
