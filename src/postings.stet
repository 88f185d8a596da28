// The routes that systems post to. Each takes a batch, and saves all of it or none.
import error
import json { Json }
import time { Date }
import server/http { Request, Response, SignedIn }
import server/verbs { Verbs }
import ./books { Books, Name, Price, Ratio, Terms }
import ./calendar { Day }
import ./fraction { LongFraction }
import ./late { Stamp }
import ./side { Side }
import ./state { database }
import ./trade_time { TradeTime }

const max_batch_size = 1_000

pub fn add_routes(edit router: http.Router<Text>) {
  // When the store's log grows quickly, a change helps to compact it. So any posting may have to
  // write out a large holding, which takes longer than the usual CPU limit.
  router.with(http.Options { max_body: 1 << 20, cpu: 10s }, group => {
    // A full batch has a megabyte of quantities, if they're as long as they may be.
    group.with(http.Options { max_body: 2 << 20 }, long => long.write("POST /trades", post_trades))
    group.write("POST /cancellations", post_cancellations)
    group.write("POST /prices", post_prices)
    group.write("POST /withdrawals", post_withdrawals)
    group.write("POST /splits", post_splits)
  })
}

type NewQuantity = LongFraction where it.value.sign() > 0, "must be over 0"

data NewTrade {
  id: Name,
  desk: Name,
  instrument: Name,
  side: Side,
  quantity: NewQuantity,
  price: Price,
  date: Day,
  time: TradeTime? = none,
}

fn NewTrade.terms(self) -> Terms {
  NewTrade { desk, instrument, side, quantity, price, date, time, .. } = self
  Terms { desk, instrument, side, quantity: quantity.value, price, date, time }
}

data Trades is Json { trades: List<NewTrade> }

fn post_trades(caller: SignedIn<Text>, request: Request, body: Trades) -> Response {
  post_all(caller, request, "trades", body.trades, (ledger, trade, stamp) => {
    ledger.post_trade(trade.id, trade.terms(), stamp)
  })
}

data Cancellation { id: Name }
data Cancellations is Json { cancellations: List<Cancellation> }

fn post_cancellations(caller: SignedIn<Text>, request: Request, body: Cancellations) -> Response {
  post_all(caller, request, "cancellations", body.cancellations, (ledger, cancellation, stamp) => {
    ledger.cancel_trade(cancellation.id, stamp)
  })
}

data Close { instrument: Name, date: Day, price: Price }
data Closes is Json { prices: List<Close> }

fn post_prices(caller: SignedIn<Text>, request: Request, body: Closes) -> Response {
  closes = marking_last(body.prices, close => (close.instrument, close.date))
  post_all(caller, request, "prices", closes, (ledger, (close, is_last), stamp) => {
    books.check_has_begun(close.date, stamp.posted_at)
    is_last and ledger.post_close(close.instrument, close.date, close.price, stamp)
  })
}

data Withdrawal { instrument: Name, date: Day }
data Withdrawals is Json { withdrawals: List<Withdrawal> }

fn post_withdrawals(caller: SignedIn<Text>, request: Request, body: Withdrawals) -> Response {
  post_all(caller, request, "withdrawals", body.withdrawals, (ledger, withdrawal, stamp) => {
    ledger.post_close(withdrawal.instrument, withdrawal.date, none, stamp)
  })
}

data Split { instrument: Name, date: Day, ratio: Ratio }
data Splits is Json { splits: List<Split> }

fn post_splits(caller: SignedIn<Text>, request: Request, body: Splits) -> Response {
  splits = marking_last(body.splits, split => (split.instrument, split.date))
  post_all(caller, request, "splits", splits, (ledger, (split, is_last), stamp) => {
    is_last and ledger.post_split(split.instrument, split.date, split.ratio, stamp)
  })
}

// Each item, and whether it's the batch's last for its instrument and date. Only that one counts.
// If the others did, sending the batch again would undo the last and then redo it.
fn marking_last<T: Copy>(items: [T], key: fn(T) -> (Text, Date)) -> List<(T, Bool)> {
  var last = Map<(Text, Date), Int>()
  for at, item in items { last[key(item)] = at }
  List.filled_by(items.size, at => (items[at], last.get(key(items[at])) == at))
}

data Receipt is Json { recorded: Int, already_known: Int }

// `field` is the batch's name in the request, for an error to say which item is at fault.
fn post_all<T>(
  caller: SignedIn<Text>,
  request: Request,
  field: Str,
  items: [T],
  post: pure fn(edit Books, T, Stamp) -> Bool fails error.Error,
) -> Response {
  if items.size > max_batch_size {
    fail error.with_field(error.bad_request("can have up to {max_batch_size} items"), field)
  }

  database.write(request, caller, (state, tx) => {
    state.roles.check_is_system(tx.user_id)
    poster = tx.members.get(tx.user_id) else panic("a removed member's change doesn't run")
    stamp = Stamp { posted_at: tx.now, posted_by: poster.name }
    var recorded = 0
    for at, item in items {
      is_news = post(edit state.books, item, stamp) catch e {
        fail error.with_field(e, "{field}[{at}].{error.field_of(e)}")
      }

      if is_news { recorded += 1 }
    }

    http.json_of(200, Receipt { recorded, already_known: items.size - recorded })
  })
}
