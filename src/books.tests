// What the tests of the books' parts share. Each part's own tests are in the file of its name.
import big { Integer }
import random
import ./model { Figures, Model, ModelMark, ModelTrade }
import ./report { StalePosition }

const monday = Date { year: 2027, month: 2, day: 22 }
const now = Date { year: 2027, month: 6, day: 1 }.start_of_day()

fn by_feed() -> Stamp { Stamp { posted_at: now, posted_by: "feed" } }
fn by_cora() -> Signature { Signature { signed_by: "cora", signed_at: now } }

fn purchase() -> Terms {
  one = Fraction.whole(1)
  Terms { desk: "rates", instrument: "ACME", side: :buy, quantity: one, price: one, date: monday }
}

type Nanosecond = Int where 0 <= it < 86_400_000_000_000

fn clock_text(at: Nanosecond) -> Text {
  second = at / 1_000_000_000
  whole = [second / 3600, second / 60 % 60, second % 60].map(part => part.zero_pad(2)).join(":")
  "{whole}.{(at % 1_000_000_000).zero_pad(9)}"
}

fn time_of(at: Nanosecond) -> TradeTime {
  TradeTime.read(clock_text(at)) else panic("that's a time")
}

fn books_of_one_desk() -> Books {
  var ledger = Books()
  _ = ledger.set_up_desk("rates", monday)
  ledger
}

// Returns the report that was signed.
fn Books.sign_off_open_day(edit self, name: Str) -> Report {
  desk = @desks.get(name) else panic("it was set up")
  draft = @work_out(name, desk, desk.open_day)
  expect @sign_off(name, desk.open_day, draft, desk.revision, by_cora()) == draft.report.profit
  draft.report
}

// ## Against a plain model

// The model's day 0 is the Friday before the desk's first day.
fn date_of(day: Int) -> Date { monday.plus_days(day - 3) else panic("it's near Monday") }

const weekdays = [0, 3, 4, 5, 6, 7, 10, 11, 12]
const instruments: List<Text> = ["ACME", "ACME.B"]

// They hold what the rates desk does, and come before and after it among an instrument's holders.
const other_desks: List<Text> = ["metals", "rates2"]

// The first and last times of a day are here, since a trade with no time has to come after both.
const times: List<Nanosecond?> = [
  none,
  none,
  0,
  34_200_000_000_000,
  34_200_000_000_001,
  34_200_001_000_000,
  86_399_999_999_999,
]

const nothing = Figures { realized: 0, unrealized: 0, cash: 0, value: 0 }

// The books, and a model of each of the rates desk's positions.
type World {
  ledger: Books,
  models: List<Model> = [Model {}, Model {}],
  signed_figures: List<Figures> = [nothing, nothing],  // each model's, at the last sign-off
  signed_reports: List<Report> = [],
  which: Int = 0,  // the instrument and the day of the last posting
  day: Int = 0,
}

fn world_of_one_desk() -> World { World { ledger: books_of_one_desk() } }

fn world_of_three_desks() -> World {
  var world = world_of_one_desk()
  for desk in other_desks { _ = world.ledger.set_up_desk(desk, monday) }
  world
}

fn World.post_something(edit self, edit rng: random.Rng) {
  // Postings often share a day and an instrument, so that their order within the day matters.
  if rng.below(3) > 0 {
    @which = rng.below(2)
    @day = rng.below(model.last_day + 1)
  }

  (which, day, mills) = (@which, @day, rng.below(20_000))
  (instrument, date, price) = (instruments[which], date_of(day), Fraction.ratio(mills, 1000))
  edit plain = @models[which]
  match rng.below(13) {
    0..=4 => {
      size = (1 + rng.below(9)) * if rng.below(2) == 0 { 6 } else { 1 }
      (is_sale, time) = (rng.below(2) == 0, times[rng.below(times.size)])
      terms = Terms {
        desk: "rates",
        instrument,
        side: if is_sale { :sell } else { :buy },
        quantity: Fraction.ratio(size, 6),
        price,
        date,
        time: time.map(at => time_of(at)),
      }

      id = trade_id(which, plain.trades.size)
      _ = @ledger.post_trade(id, terms, by_feed())
      for desk in other_desks {
        _ = @ledger.post_trade("{desk}-{id}", Terms { ..terms, desk }, by_feed())
      }

      plain.trades.push(ModelTrade { day, time, sixths: if is_sale { -size } else { size }, mills })
    }
    5 => if not plain.trades.is_empty() {
      at = rng.below(plain.trades.size)
      _ = @ledger.cancel_trade(trade_id(which, at), by_feed())
      plain.trades[at].is_cancelled = true
    }
    6 => {
      (new_shares, old_shares) = (1 + rng.below(3), 1 + rng.below(3))
      _ = @ledger.post_split(instrument, date, Fraction.ratio(new_shares, old_shares), by_feed())
      plain.splits[day] = (new_shares, old_shares)
    }
    7 | 8 => {
      // Few days have a close, so this usually goes to one that does.
      priced = plain.closes.keys()
      @day = priced.get(rng.below(priced.size + 1)) else day
      is_news = @ledger.post_close(instrument, date_of(@day), none, by_feed())
      expect is_news == (plain.closes.swap_remove(@day) is not none)
    }
    else => @post_close(which, day, mills)
  }
}

fn World.post_close(edit self, which: Int, day: Int, mills: Int) {
  _ = @ledger.post_close(instruments[which], date_of(day), Fraction.ratio(mills, 1000), by_feed())
  @models[which].closes[day] = mills
}

// Ids don't sort in the order that trades arrive.
fn trade_id(which: Int, number: Int) -> Text { "{which}-{number * 7 % 10}-{number}" }

fn World.desk(self) -> Desk { @ledger.desks.get("rates") else panic("it was set up") }
fn World.draft(self, day: Date) -> Draft { @ledger.work_out("rates", @desk(), day) }

fn World.report(self, day: Date) -> Report {
  signed = @ledger.signed_days.get(("rates", day)) else return @draft(day).report
  @ledger.signed_report("rates", day, signed)
}

fn World.days_signed(self) -> Int { @signed_reports.size }

// Signs off the rates desk's open day in the books and in the models, which have to agree.
fn World.sign_off_with_models(edit self) {
  day = weekdays[@days_signed() + 1]
  @signed_reports.push(@ledger.sign_off_open_day("rates"))
  @signed_figures = @models.map(plain => plain.figures(day, day))
  expect @signed_reports.sum(signed => cents(signed.profit.total))
    == @signed_figures.sum(figures => figures.profit())
}

fn cents(amount: Money) -> Int {
  amount.cents.to_int() else panic("the model's numbers are small")
}

fn figures_of(balance: Balance) -> Figures {
  Figures {
    realized: cents(balance.realized),
    unrealized: cents(balance.unrealized),
    cash: cents(balance.cash),
    value: cents(balance.value),
  }
}

// Market movement, new trading, corrections and their total.
fn causes_of(profit: Profit) -> List<Int> {
  [profit.market, profit.trading, profit.corrections, profit.total].map(amount => cents(amount))
}

fn mark_of(plain: ModelMark) -> Mark {
  Mark { price: Fraction.ratio(plain.above, plain.below), date: date_of(plain.day) }
}

// Compares the report of an open day, given by its place in `weekdays`.
fn World.compare(self, at: Int) {
  (eve, day) = (weekdays[at - 1], weekdays[at])
  found = @draft(date_of(day)).report
  var totals = [0; 4], to_date = 0, listed = List<Text>(), stale = List<StalePosition>()
  for which, plain in @models {
    (opening, closing) = (plain.figures(eve, eve), plain.figures(day, day))
    reported = if at == @days_signed() + 1 { @signed_figures[which] } else { opening }
    without_trading = plain.figures(day, eve).profit()
    causes: List<Int> = [
      without_trading - opening.profit(),
      closing.profit() - without_trading,
      opening.profit() - reported.profit(),
      closing.profit() - reported.profit(),
    ]

    for cause, amount in causes { totals[cause] += amount }
    to_date += closing.profit()
    (above, below) = plain.shares(day)
    (shares, mark) = (Fraction.ratio(above, below), plain.mark(day).map(it => mark_of(it)))
    if plain.is_stale(eve, day) {
      stale.push(StalePosition {
        desk: "rates",
        instrument: instruments[which],
        shares,
        value: Money { cents: Integer.from_int(closing.value) },
        mark,
        age_in_days: plain.mark(day).map(it => day - it.day),
      })
    }

    if above == 0 and causes.all(amount => amount == 0) and closing == reported { continue }

    line = found.lines.get(listed.size) else panic("the report has too few lines")
    listed.push(instruments[which])
    expect line.shares == shares and line.mark == mark
    expect causes_of(line.profit) == causes
    expect figures_of(line.to_date) == closing
  }

  expect found.lines.map(line => line.instrument) == listed
  expect causes_of(found.profit) == totals
  expect cents(found.to_date.profit()) == to_date
  expect found.stale_positions("rates", date_of(day)) == stale

  var added_up = found.closed_earlier
  for line in found.lines { added_up = added_up.plus(line.to_date) }
  expect added_up == found.to_date
}

test "whatever is posted and signed off, every open day agrees with the model" (seed: u32) {
  set_time_limit(120s)
  var rng = random.new(seed), world = world_of_three_desks()
  while world.days_signed() < weekdays.size - 1 {
    desk = world.desk()
    seen = world.draft(desk.open_day).report
    if rng.below(6) == 0 { world.sign_off_with_models() } else { world.post_something(edit rng) }
    if world.desk().revision == desk.revision { expect world.draft(desk.open_day).report == seen }
    for at in world.days_signed() + 1..weekdays.size { world.compare(at) }
  }

  expect weekdays[1..].map(day => world.report(date_of(day))) == world.signed_reports
}

test "a day that was saved with its lines in one row is read as it was" {
  var world = world_of_one_desk()
  _ = world.ledger.post_trade("t1", purchase(), by_feed())
  report = world.draft(monday).report
  world.ledger.signed_days.put(("rates", monday), SignedDay { report, signature: by_cora() })
  expect report.lines.size == 1 and world.report(monday) == report
}

// ACME's profit and balance on that day, if it has a line.
fn World.figures(self, day: Date) -> (Profit, Balance)? {
  line = try @report(day).lines.first_where(each_line => each_line.instrument == "ACME")
  (line.profit, line.to_date)
}

// This doesn't use the rule for what's stale. It tries the close, and sees whether anything moves.
test "if a day's missing close could change a position's figures, it's signed off as stale" (
  seed: u32,
) {
  var rng = random.new(seed), world = world_of_three_desks()
  for _ in 0..rng.below(6) { _ = world.ledger.sign_off_open_day("rates") }
  for _ in 0..rng.below(20) { world.post_something(edit rng) }

  day = world.desk().open_day
  _ = world.ledger.post_close("ACME", day, none, by_feed())
  held = world.report(day).lines.first_where(line => line.instrument == "ACME")?.shares
  if held is some(shares) and not shares.is_zero() and rng.below(3) > 0 {
    (side, quantity) = if shares.sign() > 0 {
      (Side.sell, shares)
    } else {
      (Side.buy, shares.negated())
    }

    _ = world.ledger.post_trade("out", Terms { ..purchase(), side, quantity, date: day }, by_feed())
  }

  var priced = copy world
  _ = priced.ledger.post_close("ACME", day, Fraction.whole(1_000_000), by_feed())
  _ = world.ledger.sign_off_open_day("rates")
  if priced.figures(day) != world.figures(day) {
    expect world.report(day).stale_positions("rates", day).any(stale => stale.instrument == "ACME")
  }
}

test "a holding that a sign-off has no room for isn't carried, but its balance is saved" {
  var movement = Movement(Holding(), none, none)
  movement.trade(Fraction.whole(1), Fraction.whole(1))
  position = Position { signed: movement.holding.balance(none), carried: movement.holding }
  (lots_to_save, bytes_to_save) =
    each((max_lots_to_save - 1, 0), (0, max_bytes_to_save - movement.holding.max_lot_bytes()))
  var draft = Draft { revision: 0, report: Report(), changes: [], lots_to_save, bytes_to_save }

  for instrument in ["A", "B"] {
    draft.add(instrument, Position { signed: Balance.zero() }, movement)
  }

  expect draft.changes.map(change => change.position)
    == [position, Position { signed: position.signed }]
}

test "a draft isn't signed off over other balances than those it was worked out from" {
  var world = world_of_one_desk()
  _ = world.ledger.post_trade("t1", purchase(), by_feed())
  draft = world.draft(monday)
  _ = world.ledger.positions.update(("rates", "ACME"), saved => {
    saved.signed = draft.report.to_date
  })

  seen = world.desk().revision
  expect world.ledger.sign_off("rates", monday, draft, seen, by_cora()) fails error.Error {
    status: 409,
    ..,
  }
}

// ## The causes of corrections

data ModelCause { instrument: Text, kind: Kind, cents: Int, date: Date? = none }

// The causes that the books give for one of the rates desk's days.
fn World.causes(self, day: Date) -> List<ModelCause> {
  @ledger.explain("rates", day, @report(day).lines, none).map(cause => ModelCause {
    instrument: cause.instrument,
    kind: cause.kind,
    cents: cents(cause.amount),
    date: cause.posting?.date,
  })
}

// The open day's correction for an instrument, by the model.
fn World.correction(self, which: Int) -> Int {
  eve = weekdays[@days_signed()]
  @models[which].figures(eve, eve).profit() - @signed_figures[which].profit()
}

// Each instrument's whole correction, as one cause.
fn World.lumps(self, kind: Kind) -> List<ModelCause> {
  all = List.filled_by(2, which => ModelCause {
    instrument: instruments[which],
    kind,
    cents: @correction(which),
  })

  all.filter(cause => cause.cents != 0)
}

// Posts something, and returns the cause that it should be, if any.
fn World.post_and_explain(edit self, edit rng: random.Rng) -> ModelCause? {
  (models, corrections) = (copy @models, [@correction(0), @correction(1)])
  @post_something(edit rng)
  (was, plain) = (models[@which], @models[@which])
  moved = @correction(@which) - corrections[@which]
  (kind, day) = if plain.trades.size > was.trades.size {
    (Kind.trade, @day)
  } else if plain.trades != was.trades {
    var at = 0
    while plain.trades[at] == was.trades[at] { at += 1 }
    (Kind.cancellation, plain.trades[at].day)
  } else {
    if moved == 0 { return none }
    (if plain.closes != was.closes { Kind.close } else { Kind.split }, @day)
  }

  if day > weekdays[@days_signed()] { return none }
  ModelCause { instrument: instruments[@which], kind, cents: moved, date: date_of(day) }
}

// Leaves the books as they're read from a version that kept no late postings.
fn Books.forget_late_postings(edit self) {
  @late_postings.clear()
  for key in @signed_days.all().keys() {
    _ = @signed_days.update(key, signed => { signed.late_count = 0 })
  }
}

test "whatever is posted and signed off, every day's causes agree with the model" (seed: u32) {
  set_time_limit(120s)
  var rng = random.new(seed), world = world_of_three_desks()

  // Until the upgrade, nothing is recorded.
  var open = List<ModelCause>(), signed = List<List<ModelCause>>(), steps_to_upgrade = rng.below(40)
  while world.days_signed() < weekdays.size - 1 {
    match rng.below(10) {
      0 => {
        world.sign_off_with_models()
        signed.push(replace(edit open, []))
      }
      1 => {
        _ = world.ledger.sign_off_open_day(other_desks[rng.below(2)])
      }
      else => if world.post_and_explain(edit rng) is some(cause) { open.push(cause) }
    }

    if world.days_signed() == 0 {
      open = world.lumps(:opening)
    } else if steps_to_upgrade > 0 {
      steps_to_upgrade -= 1
      world.ledger.forget_late_postings()
      open = world.lumps(:unrecorded)
    }

    open.sort_by(cause => cause.instrument[..])
    expect world.causes(world.desk().open_day) == open
    expect world.causes(calendar.next_weekday(world.desk().open_day)).is_empty()
    for at, listed in signed { expect world.causes(date_of(weekdays[at + 1])) == listed }
  }
}

// Whatever reads those gets slower with every day that the desk trades.
test "corrected closes are explained without the trades of any other day" (seed: u32) {
  var rng = random.new(seed), world = world_of_three_desks()
  for _ in 0..rng.below(30) { world.post_something(edit rng) }
  for which in 0..instruments.size { world.post_close(which, 0, 7_000) }
  for _ in 0..=rng.below(6) { _ = world.ledger.sign_off_open_day("rates") }
  Desk { open_day: day, .. } = world.desk()
  for _ in 0..=rng.below(5) {
    world.post_close(rng.below(2), rng.below(model.last_day + 1), rng.below(20_000))
  }

  listed = world.causes(day)
  if rng.below(2) == 0 {
    _ = world.ledger.sign_off_open_day("rates")
    for _ in 0..rng.below(30) { world.post_something(edit rng) }
  }

  for (id, Trade { terms, .. }) in world.ledger.trades.all().to_list() {
    if not calendar.previous_weekday(day) < terms.date <= day { world.ledger.trades.remove(id) }
  }

  expect world.causes(day) == listed
}

test "what arose before late postings were recorded is one cause, ahead of the rest" {
  var world = world_of_one_desk()
  for (id, shares, tenths) in [("t1", 100, 100), ("t2", 50, 104)] {
    terms = Terms {
      ..purchase(),
      quantity: Fraction.whole(shares),
      price: Fraction.ratio(tenths, 10),
    }

    _ = world.ledger.post_trade(id, terms, by_feed())
  }

  _ = world.ledger.post_close("ACME", monday, Fraction.whole(11), by_feed())
  _ = world.ledger.sign_off_open_day("rates")
  _ = world.ledger.cancel_trade("t2", by_feed())
  world.ledger.forget_late_postings()
  _ = world.ledger.post_close("ACME", monday, Fraction.ratio(21, 2), by_feed())
  expect world.causes(date_of(4)) == [
    ModelCause { instrument: "ACME", kind: :unrecorded, cents: -3_000 },
    ModelCause { instrument: "ACME", kind: :close, cents: -5_000, date: monday },
  ]
}
