import json { Json }
import random
import ./model

// ## A trade's time

data Posted is Json { terms: Terms }

// The time is read from JSON, as a request's is.
fn purchase_at(time: Str) -> Terms {
  untimed = json.encode(Posted { terms: purchase() })
  json.decode<Posted>(untimed.replace("}}", `,"time":"` + time + `"}}`)).terms
}

test "times that differ at all are other terms, and decide the order" (
  a: Nanosecond,
  b: Nanosecond,
) {
  var ledger = books_of_one_desk()
  (first, second) = (purchase_at(clock_text(a)), purchase_at(clock_text(b)))
  for (id, terms) in [("untimed", purchase()), ("a", first), ("b", second)] {
    _ = ledger.post_trade(id, terms, by_feed())
  }

  expect ledger.trade_ids_after("rates", none, none, 3).join(" ")
    == if a <= b { "a b untimed" } else { "b a untimed" }
  expect json.decode<Posted>(json.encode(Posted { terms: first })).terms == first
  expect not ledger.post_trade("a", first, by_feed())
  if a != b {
    expect ledger.post_trade("a", second, by_feed()) fails error.Error { status: 409, .. }
  }
}

test "a trade that was saved to the millisecond is known when its feed sends it again" {
  var ledger = Books()
  ledger.trades.insert("t1", Trade {
    terms: purchase_at("09:30:00.123"),
    sequence: 0,
    posted_at: now,
  })

  expect not ledger.post_trade("t1", purchase_at("09:30:00.123456"), by_feed())
  expect ledger.post_trade("t1", purchase_at("09:30:00.124"), by_feed()) fails error.Error {
    status: 409,
    ..,
  }
}

// ## What splits leave

type Units = Int where 1 <= it <= 1_000_000_000_000
type Denominator = Int where 1 <= it <= 10_000

// Any number that may be posted.
type Ordinary = billionths(Units) | ratio(Units, Denominator)
type Ratios = List<Ordinary> where it.size <= 4

fn Ordinary.value(self) -> Fraction {
  match self {
    :billionths(units) => Fraction.ratio(units, 1_000_000_000)
    :ratio(above, below) => Fraction.ratio(above, below)
  }
}

fn World.shares(self, day: Date) -> Fraction {
  @report(day).lines.first()?.shares else Fraction.whole(0)
}

test "whatever splits make of a purchase, it can be sold" (bought: Ordinary, ratios: Ratios) {
  var world = world_of_one_desk()
  _ = world.ledger.post_trade("bought", Terms { ..purchase(), quantity: bought.value() }, by_feed())
  for at, ratio in ratios {
    _ = world.ledger.post_split("ACME", date_of(4 + at), ratio.value(), by_feed())
  }

  friday = date_of(7)
  sale = Terms { ..purchase(), side: :sell, quantity: world.shares(friday), date: friday }
  expect world.ledger.post_trade("sold", sale, by_feed())
  expect world.shares(friday).is_zero()
}

// Whether it can be traded on that day, if ACME has a 1-for-3 split on day 4.
fn is_tradable(instrument: Name, quantity: Str, day: Int) -> Bool {
  var ledger = books_of_one_desk()
  _ = ledger.post_split("ACME", date_of(4), Fraction.ratio(1, 3), by_feed())
  shares = Fraction.read(quantity) else panic("that's a number")
  terms = Terms { ..purchase(), instrument, quantity: shares, date: date_of(day) }
  ledger.post_trade("t1", terms, by_feed()) catch error.Error { status: 400, .. } { false }
}

test is_tradable {
  "ACME", "1/30000", 4             => true
  "ACME", "1/30000", 3             => false
  "ACME.B", "1/30000", 4           => false
  "ACME", "1/90000", 4             => false
  "ACME", "0.30000000000000004", 4 => false
}

// ## Late postings

test "news is recorded as late just if it's dated on or before the last signed-off day" {
  (days_signed, day) = (each(0, 1, 5), each(0, 3, 4, 7, 8))
  (date, two) = (date_of(day), Fraction.whole(2))
  var world = world_of_one_desk()
  for _ in 0..days_signed { world.sign_off_with_models() }
  for _ in 0..2 {
    _ = world.ledger.post_trade("t1", Terms { ..purchase(), date }, by_feed())
    _ = world.ledger.cancel_trade("t1", by_feed())
    _ = world.ledger.post_close("ACME", date, two, by_feed())
    _ = world.ledger.post_split("ACME", date, two, by_feed())
  }

  for _ in 0..2 { _ = world.ledger.post_close("ACME", date, none, by_feed()) }

  deal = purchase().deal("t1")
  changes: List<Change> = if days_signed > 0 and day <= weekdays[days_signed] {
    [
      :close(none, two),
      :split(Fraction.whole(1), two),
      :close(two, none),
      :trade(deal),
      :cancellation(deal),
    ]
  } else {
    []
  }

  expect world.ledger.late_postings.all().values()
    == changes.map(change => LatePosting { date, change, stamp: by_feed() })
}

// ## Withdrawing a close

// Both worlds get the same postings and sign-offs. One also gets a close, which is withdrawn later.
test "a close that's posted and withdrawn leaves the profit to date as it would have been" (
  seed: u32,
) {
  set_time_limit(120s)
  var rng = random.new(seed), plain = world_of_three_desks()
  for _ in 0..rng.below(20) { plain.post_something(edit rng) }

  date = date_of(rng.below(model.last_day + 1))
  _ = plain.ledger.post_close("ACME", date, none, by_feed())
  var mistaken = copy plain
  expect mistaken.ledger.post_close("ACME", date, Fraction.whole(250), by_feed())
  for _ in 0..rng.below(weekdays.size - 1) {
    terms = Terms { ..purchase(), date: date_of(rng.below(model.last_day + 1)) }
    id = "extra-{plain.ledger.trades.size()}"
    _ = plain.ledger.post_trade(id, terms, by_feed())
    _ = mistaken.ledger.post_trade(id, terms, by_feed())
    _ = plain.ledger.sign_off_open_day("rates")
    _ = mistaken.ledger.sign_off_open_day("rates")
  }

  expect mistaken.ledger.post_close("ACME", date, none, by_feed())
  for day in weekdays.map(number => date_of(number)) {
    if day < plain.status().open_day { continue }
    expect mistaken.report(day).to_date == plain.report(day).to_date
  }
}
