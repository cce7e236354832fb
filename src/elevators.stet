// Which elevators are working. This is all that the server saves.
import server/saved_state
import server/store

pub type Condition = open | closed

// An elevator's marks are numbered from 1, in the order that they were made.
pub data Mark { condition: Condition, number: Size }

pub type State { marks: store.Table<Text, Mark> = store.Table() }
pub State is store.Tables

pub State is saved_state.Stored {
  fn rules(_before: State, _after: State, edit _tx: saved_state.Tx) {}
}

pub const database = saved_state.Database<State>.new()

pub fn State.latest_mark(self, elevator: Str) -> Mark {
  @marks.get(elevator) else Mark { condition: :open, number: 0 }
}
