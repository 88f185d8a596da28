// The routes for reading a day's report, explaining its corrections, finding its stale prices and
// signing it off.
import error
import format { Flat }
import json { Json }
import time { Date }
import server/http { Request, Response, SignedIn }
import server/verbs { Verbs }
import ./books { Name, Signature }
import ./calendar { Day }
import ./causes { Cause, Kind, Totals }
import ./fraction { Fraction }
import ./late { LatePosting }
import ./money { Money }
import ./page_query { PageQuery }
import ./report { Profit, Report, StalePosition }
import ./side { Side }
import ./state { database }

pub fn add_routes(edit router: http.Router<Text>) {
  // Replaying a million trades takes about a second, and 200 MB if all their lots stay open.
  // With a time limit, the CPU limit is on each stretch that holds the core, and not on the total.
  // A read shares the core, so the long replies are turned into JSON inside it.
  router.with(http.Options { time_limit: 60s, memory: 2 << 30 }, group => {
    group.read("GET /desks/:desk/days/:day", show)
    group.read("GET /desks/:desk/days/:day/corrections", list_causes)
    group.read("GET /days/:day/stale-prices", list_stale)
  })

  // A sign-off works the report out again, and then has to save it, which may hold the core.
  router.with(http.Options { time_limit: 3m, cpu: 60s, memory: 4 << 30 }, group => {
    group.write("POST /desks/:desk/days/:day/sign-off", sign_off)
  })
}

data DayReply { desk: Text, day: Date, sign_off: Signature?, revision: Int?, report: Flat<Report> }

DayReply is Json { writes_null = true }

fn show(caller: SignedIn<Text>, request: Request, desk: Name, day: Day) -> Response {
  database.read(request, state => {
    found = state.books.day(state.roles.desk_reader(caller, desk), day)
    http.json_of(200, DayReply {
      desk,
      day,
      sign_off: found.signature,
      revision: found.revision,
      report: Flat(found.report),
    })
  })
}

// A field that's none is left out. `was` is null for a date that had no close, and `now` for a
// close that was withdrawn.
data CauseReply is Json {
  kind: Kind,
  instrument: Text,
  amount: Money,
  date: Date? = none,
  posted_at: Moment? = none,
  posted_by: Text? = none,
  id: Text? = none,
  side: Side? = none,
  quantity: Fraction? = none,
  price: Fraction? = none,
  was: Fraction?? = none,
  now: Fraction?? = none,
}

fn cause_reply(cause: Cause) -> CauseReply {
  bare = CauseReply { kind: cause.kind, instrument: cause.instrument, amount: cause.amount }
  LatePosting { date, change, stamp } = cause.posting else return bare
  posted = CauseReply { ..bare, date, posted_at: stamp.posted_at, posted_by: stamp.posted_by }
  match change {
    :trade(deal) | :cancellation(deal) => {
      side = Side.of_shares(deal.shares)
      CauseReply {
        ..posted,
        id: deal.id,
        side,
        quantity: if side is :sell { deal.shares.negated() } else { deal.shares },
        price: deal.price,
      }
    }
    :close(was, now) => CauseReply { ..posted, was: some(was), now: some(now) }
    :split(was, now) => CauseReply { ..posted, was: some(some(was)), now: some(some(now)) }
  }
}

data CausesReply {
  desk: Text,
  day: Date,
  revision: Int?,
  totals: Totals,
  causes: List<CauseReply>,
  next: Text?,
}

CausesReply is Json { writes_null = true }

fn list_causes(
  caller: SignedIn<Text>,
  request: Request,
  desk: Name,
  day: Day,
  query: PageQuery,
) -> Response {
  database.read(request, state => {
    found = state.books.causes(state.roles.desk_reader(caller, desk), day, query.instrument)
    page = causes.page_of(found.causes, "{desk}~{day}", query.from, query.limit)
    http.json_of(200, CausesReply {
      desk,
      day,
      revision: found.revision,
      totals: causes.totals_of(found.causes),
      causes: page.items.map(cause => cause_reply(cause)),
      next: page.next,
    })
  })
}

// The handler requires the revision, so that someone who may not sign off gets 403 first.
data Seen { revision: Int? }
Seen is http.Query { null_is_none = false }

data SignOffReply is Json { desk: Text, day: Date, sign_off: Signature, profit: Profit }

fn sign_off(
  caller: SignedIn<Text>,
  request: Request,
  desk: Name,
  day: Day,
  seen: Seen,
) -> Response {
  (revision, draft) = database.read(request, state => {
    state.roles.check_is_controller(caller.id)
    named = error.check_field("revision", seen.revision, "must be in the query, as ?revision=")
    (named, state.books.draft_to_sign(state.roles.desk_reader(caller, desk), day))
  })

  database.write(request, caller, (state, tx) => {
    state.roles.check_is_controller(tx.user_id)
    controller = tx.members.get(tx.user_id) else panic("a removed member's change doesn't run")
    signature = Signature { signed_by: controller.name, signed_at: tx.now }
    profit = state.books.sign_off(desk, day, draft, revision, signature)
    http.json_of(201, SignOffReply { desk, day, sign_off: signature, profit })
  })
}

// With no desk, it asks about all that have started.
data StaleQuery is http.Query { desk: Name? }

data StaleReply is Json { day: Date, positions: List<StalePosition> }

fn list_stale(caller: SignedIn<Text>, request: Request, day: Day, query: StaleQuery) -> Response {
  database.read(request, state => {
    state.roles.check_is_controller(caller.id)
    books.check_has_report(day)
    started = state.books.all_desks().filter(((_, status)) => status.first_day <= day)
    names: List<Text> = if query.desk is some(name) {
      [name]
    } else {
      started.map(((name, _)) => name)
    }

    positions = names.flat_map(name => {
      found = state.books.day(state.roles.desk_reader(caller, name), day)
      found.report.stale_positions(name, day)
    })

    http.json_of(200, StaleReply { day, positions })
  })
}
