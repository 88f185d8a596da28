// The routes that set up and list desks.
import json { Json }
import time { Date }
import server/http { Request, Response, SignedIn, Staff }
import server/verbs { Verbs }
import ./books { Desk, Name }
import ./calendar { Day }
import ./state { database }

pub fn add_routes(edit router: http.Router<Text>) {
  router.read("GET /desks", list)
  router.write("PUT /desks/:desk", set_up)
}

data DeskSetUp is Json { first_day: Day }
data DeskReply is Json { name: Text, first_day: Date, open_day: Date }
data DesksReply is Json { desks: List<DeskReply> }

fn desk_reply(name: Str, desk: Desk) -> DeskReply {
  DeskReply { name, first_day: desk.first_day, open_day: desk.open_day }
}

fn list(caller: SignedIn<Text>, request: Request) -> DesksReply {
  database.read(request, state => {
    visible = state.books.all_desks().filter(((name, _)) => state.roles.may_list_desk(caller, name))
    DesksReply { desks: visible.map(((name, desk)) => desk_reply(name, desk)) }
  })
}

fn set_up(admin: Staff<Text>, request: Request, desk: Name, body: DeskSetUp) -> Response {
  database.write(request, admin, (state, _) => {
    saved = state.books.set_up_desk(desk, body.first_day)
    http.json_of(200, desk_reply(desk, saved))
  })
}
