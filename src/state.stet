// The stored data, and the rules that every change to it has to follow.
import server/saved_state { Tx }
import server/store
import ./access { admin_role, Roles }
import ./books { Books }

pub type State { pub roles: Roles = Roles(), pub books: Books = Books() }
pub State is store.Tables

pub const database = saved_state.Database<State>.new()

pub State is saved_state.Stored {
  keeps_members = true

  fn rules(before: State, after: State, edit tx: Tx) {
    State { roles, books: _ } = after
    is_admin = tx.role >= admin_role
    tx.guard_rule("only an admin gives out roles", is_admin or roles.is_same_as(before.roles))
  }
}
