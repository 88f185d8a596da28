// The stored data, and the rules that every change to it has to follow.
import server/saved_state { Tx }
import server/store
import ./books { Books }

// The library's role for the account that manages users and desks.
pub const admin_role = 1

pub type State { pub books: Books = Books() }
pub State is store.Tables

pub const database = saved_state.Database<State>.new()

pub State is saved_state.Stored {
  keeps_members = true

  fn rules(_before: State, _after: State, edit _tx: Tx) {}
}
