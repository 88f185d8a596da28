// Who may do what. Handlers don't test a caller's role themselves.
import error
import server/http
import server/store

// A system is a program that posts trades and market data. The admin has none of these roles.
pub type Role = trader(desk: Text) | controller | system

pub type Roles { by_user: store.Table<Text, Role> = store.Table() }
pub Roles is store.Tables { may edit }

pub fn Roles.new() -> Roles { Roles {} }

pub fn Roles.role_of(self, user_id: Str) -> Role? { @by_user.get(user_id) }
pub fn Roles.assign(edit self, user_id: Str, take role: Role) { @by_user.put(user_id, role) }
pub fn Roles.remove(edit self, user_id: Str) { @by_user.remove(user_id) }

pub fn Roles.is_same_as(self, before: Roles) -> Bool {
  @by_user.all_changes(before.by_user, (_, _, _) => false)
}

pub fn Roles.is_system(self, user_id: Str) -> Bool {
  claim result == (@by_user.row(user_id) == :system)

  @by_user.get(user_id) is some(:system)
}

pub fn Roles.check_is_system(self, user_id: Str) {
  if not @is_system(user_id) { fail error.forbidden("only a system may post") }
}

pub fn Roles.is_controller(self, user_id: Str) -> Bool {
  claim result == (@by_user.row(user_id) == :controller)

  @by_user.get(user_id) is some(:controller)
}

pub fn Roles.check_is_controller(self, user_id: Str) {
  if not @is_controller(user_id) { fail error.forbidden("only a controller may do that") }
}

// The right to read one desk's books. Only `desk_reader` makes one.
pub check DeskReader { pub readonly desk: Text }

// Another desk gets 403 whether or not there is one.
pub fn Roles.desk_reader(self, caller: http.SignedIn<Text>, desk: Str) -> DeskReader {
  claim succeeds
    == (@by_user.row(caller.id) is some(:controller) or @by_user.row(caller.id) == :trader(desk))
  claim if succeeds { result.desk == desk }

  match @by_user.get(caller.id) {
    some(:controller) => DeskReader { desk }
    some(:trader(own)) if own == desk => DeskReader { desk }
    else => fail error.forbidden("only a desk's traders and the controllers may read its books")
  }
}

// A trader isn't told which other desks there are.
pub fn Roles.may_list_desk(self, caller: http.SignedIn<Text>, desk: Str) -> Bool {
  claim if @by_user.row(caller.id) is some(:trader(own)) { result == (own == desk) }

  match @by_user.get(caller.id) {
    some(:trader(own)) => own == desk
    some(:controller | :system) => true
    none => caller.role >= admin_role
  }
}

// The server library's role for the account that manages users and desks.
pub const admin_role = 1
