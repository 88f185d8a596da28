// The routes that set up desks.
import json { Json }
import time { Date }
import server/http { Request, Response, Staff }
import server/verbs { Verbs }
import ./books { Name }
import ./calendar { Day }
import ./state { database }

pub fn add_routes(edit router: http.Router<Text>) { router.write("PUT /desks/:desk", set_up) }

data DeskSetUp is Json { first_day: Day }
data DeskReply is Json { name: Text, first_day: Date }

fn set_up(admin: Staff<Text>, request: Request, desk: Name, body: DeskSetUp) -> Response {
  database.write(request, admin, (state, _) => {
    saved = state.books.set_up_desk(desk, body.first_day)
    http.json_of(200, DeskReply { name: desk, first_day: saved.first_day })
  })
}
