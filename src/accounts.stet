// Logging in, and the admin's routes for users. Nobody can sign themselves up.
import error
import json { Json }
import server/account { Password }
import server/http { Anyone, NoLimit, Request, Response, SignedIn, Staff }
import server/members { Member }
import server/verbs { Verbs }
import ./access { Role }
import ./books { Name }
import ./state { database, State }

pub fn add_routes(edit router: http.Router<Text>) {
  router.write("POST /logout", log_out)
  router.read("GET /users", list_users)
  router.write("PUT /users/:id/role", change_role)
  router.write("DELETE /users/:id", remove_user)

  // These hash a password, so they get a longer time limit.
  router.with(members.slow, group => {
    group.write("POST /login", log_in)
    group.write("POST /password", change_password)
    group.write("POST /users", add_user)
  })
}

// server/members limits the rate of guesses itself.
fn log_in(_: Anyone<NoLimit>, request: Request) -> Response {
  members.log_in(request, members.login_in(request, "name"), database, (draft, member) => {
    http.json_of(200, user_reply(draft.state, member))
  })
}

fn log_out(caller: SignedIn<Text>, request: Request) -> Response {
  members.log_out(request, caller, database)
}

data PasswordChange is Json { password: Password, new_password: Password }

fn change_password(caller: SignedIn<Text>, request: Request, body: PasswordChange) -> Response {
  members.new_password(
    request,
    caller,
    body.password,
    body.new_password,
    database,
    (draft, member) => { http.json_of(200, user_reply(draft.state, member)) },
  )
}

data UserReply is Json { id: Text, name: Text, role: Text, desk: Text? }
data UsersReply is Json { users: List<UserReply> }

fn user_reply(state: State, member: Member) -> UserReply {
  reply = UserReply { id: member.id, name: member.name, role: "admin", desk: none }
  match state.roles.role_of(member.id) {
    some(:trader(desk)) => UserReply { ..reply, role: "trader", desk }
    some(:controller) => UserReply { ..reply, role: "controller" }
    some(:system) => UserReply { ..reply, role: "system" }
    none => reply
  }
}

fn list_users(_: Staff<Text>, request: Request) -> UsersReply {
  everyone = database.members().list().items
  database.read(request, state => UsersReply {
    users: everyone.map(member => user_reply(state, member)),
  })
}

type RoleName = trader | controller | system

fn role_from(state: State, name: RoleName, desk: Name?) -> Role {
  match (name, desk) {
    (:trader, some(own)) if state.books.has_desk(own) => :trader(own)
    (:trader, _) => fail error.with_field(error.bad_request("must name a desk"), "desk")
    (_, some(_)) => fail error.with_field(error.bad_request("is only for a trader"), "desk")
    (:controller, none) => :controller
    (:system, none) => :system
  }
}

data NewUser is Json { name: Text, password: Text, role: RoleName, desk: Name? }

fn add_user(admin: Staff<Text>, request: Request, new: NewUser) -> Response {
  hash = members.hash_password(new.password, database)
  database.write(request, admin, (state, tx) => {
    role = role_from(state, new.role, new.desk)
    member = members.add_account(edit tx, new.name, hash, database).to_member()
    state.roles.assign(member.id, role)
    http.json_of(201, user_reply(state, member))
  })
}

data NewRole is Json { role: RoleName, desk: Name? }

fn change_role(admin: Staff<Text>, request: Request, id: Str, new: NewRole) -> Response {
  database.write(request, admin, (state, tx) => {
    member = error.found(tx.members.get(id))

    // This refuses another admin's id, or the caller's own, so an admin never gets a second role.
    members.end_sessions(edit tx, id, members.as_staff(admin), database)
    tx.withhold_stored_responses(id)
    state.roles.assign(id, role_from(state, new.role, new.desk))
    http.json_of(200, user_reply(state, member))
  })
}

fn remove_user(admin: Staff<Text>, request: Request, id: Str) -> Response {
  database.write(request, admin, (state, tx) => {
    members.remove_account(edit tx, id, members.as_staff(admin), database)
    state.roles.remove(id)
    http.empty(204)
  })
}
