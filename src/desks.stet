// The routes that set up desks, and list them and their trades.
import format { Flat }
import json { Json }
import time { Date }
import server/http { Request, Response, SignedIn, Staff }
import server/verbs { Verbs }
import ./books { DeskStatus, Name, Terms, Trade }
import ./calendar { Day }
import ./page_query { PageQuery }
import ./state { database }

pub fn add_routes(edit router: http.Router<Text>) {
  router.read("GET /desks", list)
  router.write("PUT /desks/:desk", set_up)
  router.read("GET /desks/:desk/trades", list_trades)
}

data DeskSetUp is Json { first_day: Day }
data DeskReply is Json { name: Text, first_day: Date, open_day: Date }
data DesksReply is Json { desks: List<DeskReply> }

fn desk_reply(name: Str, status: DeskStatus) -> DeskReply {
  DeskReply { name, first_day: status.first_day, open_day: status.open_day }
}

fn list(caller: SignedIn<Text>, request: Request) -> DesksReply {
  database.read(request, state => {
    visible = state.books.all_desks().filter(((name, _)) => state.roles.may_list_desk(caller, name))
    DesksReply { desks: visible.map(((name, status)) => desk_reply(name, status)) }
  })
}

fn set_up(admin: Staff<Text>, request: Request, desk: Name, body: DeskSetUp) -> Response {
  database.write(request, admin, (state, _) => {
    saved = state.books.set_up_desk(desk, body.first_day)
    http.json_of(200, desk_reply(desk, saved))
  })
}

data TradeReply { id: Text, terms: Flat<Terms>, posted_at: Moment, cancelled_at: Moment? }
TradeReply is Json { writes_null = true }

data TradesReply { trades: List<TradeReply>, next: Text? }
TradesReply is Json { writes_null = true }

fn list_trades(
  caller: SignedIn<Text>,
  request: Request,
  desk: Name,
  query: PageQuery,
) -> TradesReply {
  database.read(request, state => {
    reader = state.roles.desk_reader(caller, desk)
    page = state.books.list_trades(reader, query.instrument, query.from, query.limit)
    trades = page.items.map(((id, Trade { terms, posted_at, cancelled_at, .. })) => {
      TradeReply { id, terms: Flat(terms), posted_at, cancelled_at }
    })

    TradesReply { trades, next: page.next }
  })
}
