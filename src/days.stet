// The routes for a day's reports.
import format { Flat }
import json { Json }
import time { Date }
import server/http { Request, SignedIn }
import server/verbs { Verbs }
import ./books { Name }
import ./calendar { Day }
import ./report { Report }
import ./state { database }

pub fn add_routes(edit router: http.Router<Text>) {
  router.read("GET /desks/:desk/days/:day", show)
}

data DayReply is Json { desk: Text, day: Date, report: Flat<Report> }

fn show(caller: SignedIn<Text>, request: Request, desk: Name, day: Day) -> DayReply {
  database.read(request, state => {
    reader = state.roles.desk_reader(caller, desk)
    DayReply { desk, day, report: Flat(state.books.report(reader, day)) }
  })
}
