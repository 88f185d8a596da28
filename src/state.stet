// The stored data, and the rules that every change to it has to follow.
import server/saved_state { Tx }
import server/store
import ./access { admin_role, Roles }
import ./books { Books }

pub type State { pub roles: Roles = Roles(), pub books: Books = Books() }
pub State is store.Tables

pub const database = saved_state.Database<State>.new()

pub State is saved_state.Stored {
  keeps_members = true

  fn rules(before: State, after: State, edit tx: Tx) {
    State { roles, books: ledger } = after

    are_final =
      tx.keeps_rule("a signed-off day never changes", ledger.keeps_signed_days(before.books))
    proved require are_final

    may_sign = before.roles.is_controller(tx.user_id) or ledger.signs_nothing(before.books)
    by_controller = tx.keeps_rule("only a controller signs off a day", may_sign)
    proved require by_controller

    may_post = before.roles.is_system(tx.user_id) or ledger.posts_nothing(before.books)
    by_system = tx.keeps_rule("only a system posts", may_post)
    proved require by_system

    are_kept =
      tx.keeps_rule("a trade is never altered or removed", ledger.keeps_trades(before.books))
    proved require are_kept

    are_on_record = tx.keeps_rule(
      "a late posting's record never changes",
      ledger.keeps_late_postings(before.books),
    )
    proved require are_on_record

    are_raised =
      tx.keeps_rule("a change to a desk raises its revision", ledger.raises_revisions(before.books))
    proved require are_raised

    is_admin = tx.role >= admin_role
    by_admin =
      tx.keeps_rule("only an admin gives out roles", is_admin or roles.is_same_as(before.roles))
    proved require by_admin

    // This one is only proved, since testing it would read all of the books.
    if not tx.skips_proof {
      proved require if before.books.carries_totals_forward() { ledger.carries_totals_forward() }
    }
  }
}
