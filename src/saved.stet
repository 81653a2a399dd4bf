// What each farm has learned, kept across restarts. Links and doubts don't outlast the process.
import server/rules
import server/saved_state
import server/store
import ./pace { Lesson }

pub type State { lessons: store.Table<Text, Lesson> = store.Table() }
pub State is store.Tables

pub State is saved_state.Stored {
  fn rules(_before: State, _after: State, edit _tx: saved_state.Tx) {}
}

pub const database = saved_state.Database<State>.new()

pub fn load() -> Map<Text, Lesson> { database.state().lessons.all().to_map() }

pub fn save(lessons: [(Text, Lesson)]) {
  database.change(rules.no_caller(), (state, _) => {
    for (farm, lesson) in lessons { state.lessons.put(farm, lesson) }
  })
}
