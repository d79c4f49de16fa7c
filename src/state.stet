// The saved data, and the rules that every change to it has to follow.
import server/saved_state
import server/store
import ./layout { Layout }

pub type State {
  // Every layout that has been applied is counted, but only the last is kept, under its number.
  pub readonly layout_number: Size = 0,
  layouts: store.Table<Int, Layout> = store.Table(),
}

pub State is store.Tables

pub const database = saved_state.Database<State>.new()

pub State is saved_state.Stored {
  fn rules(_before: State, _after: State, edit _tx: saved_state.Tx) {}
}

// Returns none only until the first layout is applied, which is before any request is answered.
pub fn State.layout(self) -> Layout? { @layouts.get(@layout_number) }

pub fn State.apply_layout(edit self, layout: Layout) {
  @layouts.remove(@layout_number)
  @layout_number += 1
  @layouts.insert(@layout_number, layout)
}
