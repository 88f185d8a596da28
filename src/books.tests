import random
import server/saved_state
import ./access { Roles }
import ./model { Figures, Model, ModelTrade }
import ./money { Money }
import ./state { State }

const monday = Date { year: 2027, month: 2, day: 22 }
const now = Date { year: 2027, month: 6, day: 1 }.start_of_day()

// ## The rules
// These break each rule on purpose. No route does, so nothing else would notice a weakened one.

fn purchase() -> Terms {
  one = Fraction.whole(1)
  Terms { desk: "rates", instrument: "ACME", side: :buy, quantity: one, price: one, date: monday }
}

fn blank_day(signed_by: Str) -> SignedDay {
  SignedDay { report: Report(), signature: Signature { signed_by, signed_at: now } }
}

// Whether the user may make this edit to books that have a trade, a cancelled one and a signed day.
fn is_allowed(user_id: Str, make_edit: fn(edit Books) fails error.Error) -> Bool {
  var roles = Roles(), before = Books()
  roles.assign("feed", :system)
  roles.assign("cora", :controller)
  _ = before.set_up_desk("rates", monday)
  for id in ["live", "cancelled"] { _ = before.post_trade(id, purchase(), now) }
  _ = before.cancel_trade("cancelled", now)
  before.signed_days.put(("rates", monday), blank_day("cora"))

  var after = copy before, tx = saved_state.fake_tx(user_id, now)
  make_edit(edit after)
  saved_state.run_rules(
    State { roles: copy roles, books: before },
    State { roles, books: after },
    edit tx,
  )
  tx.broken_rule is none
}

test "a signed-off day never changes" {
  expect not is_allowed("cora", it => it.signed_days.put(("rates", monday), blank_day("al")))
  expect not is_allowed("cora", it => it.signed_days.remove(("rates", monday)))
}

test "only a controller signs off a day" {
  user = each("cora", "feed", "")
  expect is_allowed(user, it => it.signed_days.put(("metals", monday), blank_day(user)))
    == (user == "cora")
}

test "only a system posts" {
  user = each("cora", "feed", "")
  two = Fraction.whole(2)
  expect is_allowed(user, it => { _ = it.post_trade("new", purchase(), now) }) == (user == "feed")
  expect is_allowed(user, it => { _ = it.cancel_trade("live", now) }) == (user == "feed")
  expect is_allowed(user, it => { _ = it.post_close("ACME", monday, two, now) }) == (user == "feed")
  expect is_allowed(user, it => { _ = it.post_split("ACME", monday, two) }) == (user == "feed")
}

test "a trade is never altered, removed or brought back" {
  expect not is_allowed("feed", it => it.trades.remove("live"))
  expect not is_allowed("feed", it => {
    _ = it.trades.update("live", trade => { trade.terms.side = :sell })
  })

  expect not is_allowed("feed", it => {
    _ = it.trades.update("cancelled", trade => { trade.cancelled_at = none })
  })
}

// ## Against a plain model

// The model's day 0 is the Friday before the desk's first day.
fn date_of(day: Int) -> Date { monday.plus_days(day - 3) else panic("it's near Monday") }

const weekdays = [0, 3, 4, 5, 6, 7, 10, 11, 12]
const instruments: List<Text> = ["ACME", "ACME.B"]

// The books, and a model of each of the rates desk's positions.
type World {
  ledger: Books = Books(),
  models: List<Model> = [Model {}, Model {}],
  days_signed: Int = 0,
  profit_signed: Int = 0,
}

fn World.post_something(edit self, edit rng: random.Rng) {
  (which, day, mills) = (rng.below(2), rng.below(model.last_day + 1), rng.below(20_000))
  (instrument, date, price) = (instruments[which], date_of(day), Fraction.ratio(mills, 1000))
  edit plain = @models[which]
  match rng.below(10) {
    0..=4 => {
      (size, is_sale) = (1 + rng.below(9), rng.below(2) == 0)
      side: Side = if is_sale { :sell } else { :buy }
      terms = Terms { desk: "rates", instrument, side, quantity: Fraction.whole(size), price, date }
      id = "{which}-{plain.trades.size}"
      _ = @ledger.post_trade(id, terms, now)
      _ = @ledger.post_trade("other-{id}", Terms { ..terms, desk: "rates2" }, now)
      plain.trades.push(ModelTrade { day, shares: if is_sale { -size } else { size }, mills })
    }
    5 => if not plain.trades.is_empty() {
      at = rng.below(plain.trades.size)
      _ = @ledger.cancel_trade("{which}-{at}", now)
      plain.trades[at].is_cancelled = true
    }
    6 => {
      (new_shares, old_shares) = (1 + rng.below(3), 1 + rng.below(3))
      _ = @ledger.post_split(instrument, date, Fraction.ratio(new_shares, old_shares))
      plain.splits[day] = (new_shares, old_shares)
    }
    else => {
      _ = @ledger.post_close(instrument, date, price, now)
      plain.closes[day] = mills
    }
  }
}

fn World.desk(self) -> Desk { @ledger.desks.get("rates") else panic("it was set up") }
fn World.draft(self, day: Date) -> Draft { @ledger.work_out("rates", @desk(), day) }

fn World.sign_off(edit self) {
  day = @desk().open_day
  signature = Signature { signed_by: "cora", signed_at: now }
  @profit_signed += cents(@ledger.sign_off("rates", day, @draft(day), none, signature).total)
  @days_signed += 1
}

fn cents(amount: Money) -> Int {
  amount.cents.to_int() else panic("the model's numbers are small")
}

fn figures_of(balance: Balance) -> Figures {
  Figures {
    realized: cents(balance.realized),
    unrealized: cents(balance.unrealized),
    cash: cents(balance.cash),
    value: cents(balance.value),
  }
}

// Compares the report of an open day, given by its place in `weekdays`.
fn World.compare(self, at: Int) {
  (eve, day) = (weekdays[at - 1], weekdays[at])
  before = @models.sum(plain => plain.figures(eve, eve).profit())
  without_trading = @models.sum(plain => plain.figures(day, eve).profit())
  after = @models.sum(plain => plain.figures(day, day).profit())
  corrections = if at == @days_signed + 1 { before - @profit_signed } else { 0 }

  found = @draft(date_of(day)).report
  expect cents(found.profit.market) == without_trading - before
  expect cents(found.profit.trading) == after - without_trading
  expect cents(found.profit.corrections) == corrections
  expect cents(found.profit.total) == after - before + corrections
  expect cents(found.to_date.profit()) == after

  var listed = found.closed_earlier
  for line in found.lines {
    plain = @models[instruments.find(line.instrument) else panic("only those are traded")]
    expect figures_of(line.to_date) == plain.figures(day, day)
    listed = listed.plus(line.to_date)
  }

  expect listed == found.to_date
  expect found.lines.sum(line => cents(line.profit.total)) == cents(found.profit.total)
}

test "whatever is posted and signed off, every open day agrees with the model" (seed: u32) {
  set_time_limit(120s)
  var rng = random.new(seed), world = World {}
  for desk in ["rates", "rates2"] { _ = world.ledger.set_up_desk(desk, monday) }
  while world.days_signed < weekdays.size - 1 {
    desk = world.desk()
    seen = world.draft(desk.open_day).report
    if rng.below(6) == 0 { world.sign_off() } else { world.post_something(edit rng) }
    if world.desk().revision == desk.revision { expect world.draft(desk.open_day).report == seen }
    for at in world.days_signed + 1..weekdays.size { world.compare(at) }
  }
}

test "a holding that a sign-off has no room for isn't carried, but its balance is saved" {
  var holding = Holding()
  holding.trade(Fraction.whole(1), Fraction.whole(1))
  (was, position) = (
    Position { signed: Balance.zero() },
    Position { signed: holding.balance(none), carried: holding },
  )
  var draft = Draft {
    revision: 0,
    report: Report(),
    positions: [],
    lots_to_save: max_lots_to_save - 1,
  }

  for instrument in ["A", "B"] { draft.carry(instrument, was, position) }
  expect draft.positions.map(((_, saved)) => saved)
    == [position, Position { signed: position.signed }]
}
