// The stored data, and the rules that every change to it has to pass.
import unicode
import server/saved_state { Tx }
import server/store

pub type Name = Text
  where not unicode.trim(it).is_empty() and it.char_count() <= 200, "must be 1 to 200 characters"

pub data Board { title: Name }

pub type State { pub boards: store.Table<Text, Board> = store.Table() }
pub State is store.Tables

pub const database = saved_state.Database<State>.new()

pub State is saved_state.Stored {
  keeps_members = true

  fn rules(_before: State, _after: State, edit _tx: Tx) {}
}
