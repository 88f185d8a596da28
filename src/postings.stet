// The routes that systems post to. Each takes a batch, and saves all of it or none.
import error
import json { Json }
import time { Date }
import server/http { Request, Response, SignedIn }
import server/verbs { Verbs }
import ./books { Books, Name, Price, Ratio, Terms }
import ./calendar { Day }
import ./fraction { LongFraction }
import ./late { Stamp }
import ./side { Side }
import ./state { database }
import ./trade_time { TradeTime }

const max_batch_size = 1_000

pub fn add_routes(edit router: http.Router<Text>) {
  // When the store's log grows quickly, a change helps to compact it. So any posting may have to
  // write out a large holding, which takes longer than the usual CPU limit.
  router.with(http.Options { max_body: 1 << 20, cpu: 10s }, group => {
    // A full batch has a megabyte of quantities, if they're as long as they may be.
    group.with(http.Options { max_body: 2 << 20 }, long => long.write("POST /trades", post_trades))
    group.write("POST /cancellations", post_cancellations)
    group.write("POST /prices", post_prices)
    group.write("POST /withdrawals", post_withdrawals)
    group.write("POST /splits", post_splits)
  })
}

// A Quantity is a Fraction, which a request may write in only 32 characters. This takes 1,000, and
// repeats Quantity's rule so that a request which breaks it gets 400 with the field.
type NewQuantity = LongFraction where it.value.sign() > 0, "must be over 0"

// It has the fields of Terms, which can't be read from a request because of that limit on Quantity.
data NewTrade {
  id: Name,
  desk: Name,
  instrument: Name,
  side: Side,
  quantity: NewQuantity,
  price: Price,
  date: Day,
  time: TradeTime? = none,
}

fn NewTrade.terms(self) -> Terms {
  NewTrade { desk, instrument, side, quantity, price, date, time, .. } = self
  Terms { desk, instrument, side, quantity: quantity.value, price, date, time }
}

data Trades is Json { trades: List<NewTrade> }

fn post_trades(caller: SignedIn<Text>, request: Request, body: Trades) -> Response {
  post_all(caller, request, "trades", body.trades, (ledger, trade, stamp) => {
    ledger.post_trade(trade.id, trade.terms(), stamp)
  })
}

data Cancellation { id: Name }
data Cancellations is Json { cancellations: List<Cancellation> }

fn post_cancellations(caller: SignedIn<Text>, request: Request, body: Cancellations) -> Response {
  post_all(caller, request, "cancellations", body.cancellations, (ledger, cancellation, stamp) => {
    ledger.cancel_trade(cancellation.id, stamp)
  })
}

data Close { instrument: Name, date: Day, price: Price }
data Closes is Json { prices: List<Close> }

fn post_prices(caller: SignedIn<Text>, request: Request, body: Closes) -> Response {
  post_last_of_each(
    caller,
    request,
    "prices",
    body.prices,
    key: close => (close.instrument, close.date),
    check: (close, stamp) => books.check_has_begun(close.date, stamp.posted_at),
    post: (ledger, close, stamp) => ledger.post_close(
      close.instrument, close.date, close.price, stamp,
    ),
  )
}

data Withdrawal { instrument: Name, date: Day }
data Withdrawals is Json { withdrawals: List<Withdrawal> }

fn post_withdrawals(caller: SignedIn<Text>, request: Request, body: Withdrawals) -> Response {
  post_all(caller, request, "withdrawals", body.withdrawals, (ledger, withdrawal, stamp) => {
    ledger.post_close(withdrawal.instrument, withdrawal.date, none, stamp)
  })
}

data Split { instrument: Name, date: Day, ratio: Ratio }
data Splits is Json { splits: List<Split> }

fn post_splits(caller: SignedIn<Text>, request: Request, body: Splits) -> Response {
  post_last_of_each(
    caller,
    request,
    "splits",
    body.splits,
    key: split => (split.instrument, split.date),
    check: (_, _) => {},  // The books refuse no split.
    post: (ledger, split, stamp) => ledger.post_split(
      split.instrument, split.date, split.ratio, stamp,
    ),
  )
}

// Posts only the batch's last item for each instrument and date. If the others counted, sending the
// batch again would undo the last and then redo it.
//
// They're given to `check` instead, which has to refuse whatever `post` would. An error then names
// the batch's first bad item, whether or not that one counts.
fn post_last_of_each<T: Copy>(
  caller: SignedIn<Text>,
  request: Request,
  field: Str,
  items: [T],
  key: fn(T) -> (Text, Date),
  check: pure fn(T, Stamp) fails error.Error,
  post: pure fn(edit Books, T, Stamp) -> Bool fails error.Error,
) -> Response {
  var last = Map<(Text, Date), Int>()
  for at, item in items { last[key(item)] = at }
  marked = List.filled_by(items.size, at => (items[at], last.get(key(items[at])) == at))
  post_all(caller, request, field, marked, (ledger, (item, is_last), stamp) => {
    if is_last { return post(edit ledger, item, stamp) }
    check(item, stamp)
    false
  })
}

data Receipt is Json { recorded: Int, already_known: Int }

// `field` is the batch's name in the request, for an error to say which item is at fault.
fn post_all<T>(
  caller: SignedIn<Text>,
  request: Request,
  field: Str,
  items: [T],
  post: pure fn(edit Books, T, Stamp) -> Bool fails error.Error,
) -> Response {
  if items.size > max_batch_size {
    fail error.with_field(error.bad_request("can have up to {max_batch_size} items"), field)
  }

  database.write(request, caller, (state, tx) => {
    state.roles.check_is_system(tx.user_id)
    poster = tx.members.get(tx.user_id) else panic("a removed member's change doesn't run")
    stamp = Stamp { posted_at: tx.now, posted_by: poster.name }
    var recorded = 0
    for at, item in items {
      is_news = post(edit state.books, item, stamp) catch e {
        fail error.with_field(e, "{field}[{at}].{error.field_of(e)}")
      }

      if is_news { recorded += 1 }
    }

    http.json_of(200, Receipt { recorded, already_known: items.size - recorded })
  })
}
