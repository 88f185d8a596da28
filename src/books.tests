// What the tests of the books' parts share. Each part's own tests are in the file of its name.
import random
import ./model { Figures, Model, ModelTrade }

const monday = Date { year: 2027, month: 2, day: 22 }
const now = Date { year: 2027, month: 6, day: 1 }.start_of_day()

fn by_feed() -> Stamp { Stamp { posted_at: now, posted_by: "feed" } }
fn by_cora() -> Signature { Signature { signed_by: "cora", signed_at: now } }

fn purchase() -> Terms {
  one = Fraction.whole(1)
  Terms { desk: "rates", instrument: "ACME", side: :buy, quantity: one, price: one, date: monday }
}

type Nanosecond = Int where 0 <= it < 86_400_000_000_000

fn clock_text(at: Nanosecond) -> Text {
  second = at / 1_000_000_000
  whole = [second / 3600, second / 60 % 60, second % 60].map(part => part.zero_pad(2)).join(":")
  "{whole}.{(at % 1_000_000_000).zero_pad(9)}"
}

fn time_of(at: Nanosecond) -> TradeTime {
  TradeTime.read(clock_text(at)) else panic("that's a time")
}

fn books_of_one_desk() -> Books {
  var ledger = Books()
  _ = ledger.set_up_desk("rates", monday)
  ledger
}

// Returns the report that was signed, which has to be the one that a reader was shown.
fn Books.sign_off_open_day(edit self, desk: Str) -> Report {
  status = @desks.get(desk) else panic("it was set up")
  draft = @draft(desk, status)
  expect draft.report == @work_out(desk, status, status.open_day)
  expect @sign_off(desk, status.open_day, draft, status.revision, by_cora()) == draft.report.profit
  draft.report
}

// A signed-off day with its lines in its own row, as an earlier version saved it.
fn legacy_day(report: Report, signature: Signature) -> SignedDay {
  Report { profit, to_date, closed_earlier, lines, .. } = report
  SignedDay { summary: Summary { profit, to_date, closed_earlier, legacy_lines: lines }, signature }
}

// ## Against a plain model

// The model's day 0 is the Friday before the desk's first day.
fn date_of(day: Int) -> Date { monday.plus_days(day - 3) else panic("it's near Monday") }

const weekdays = [0, 3, 4, 5, 6, 7, 10, 11, 12]
const instruments: List<Text> = ["ACME", "ACME.B"]

// They hold what the rates desk does, and come before and after it among an instrument's holders.
const other_desks: List<Text> = ["metals", "rates2"]

// The first and last times of a day are here, since a trade with no time has to come after both.
const times: List<Nanosecond?> = [
  none,
  none,
  0,
  34_200_000_000_000,
  34_200_000_000_001,
  34_200_001_000_000,
  86_399_999_999_999,
]

const nothing = Figures { realized: 0, unrealized: 0, cash: 0, value: 0 }

// The books, and a model of each of the rates desk's positions.
type World {
  ledger: Books,
  models: List<Model> = [Model {}, Model {}],
  signed_figures: List<Figures> = [nothing, nothing],  // each model's, at the last sign-off
  signed_reports: List<Report> = [],
  which: Int = 0,  // the instrument and the day of the last posting
  day: Int = 0,
}

fn world_of_one_desk() -> World { World { ledger: books_of_one_desk() } }

fn world_of_three_desks() -> World {
  var world = world_of_one_desk()
  for desk in other_desks { _ = world.ledger.set_up_desk(desk, monday) }
  world
}

fn World.post_something(edit self, edit rng: random.Rng) {
  // Postings often share a day and an instrument, so that their order within the day matters.
  if rng.below(3) > 0 {
    @which = rng.below(2)
    @day = rng.below(model.last_day + 1)
  }

  (which, day, mills) = (@which, @day, rng.below(20_000))
  (instrument, date, price) = (instruments[which], date_of(day), Fraction.ratio(mills, 1000))
  edit plain = @models[which]
  match rng.below(13) {
    0..=4 => {
      size = (1 + rng.below(9)) * if rng.below(2) == 0 { 6 } else { 1 }
      (is_sale, time) = (rng.below(2) == 0, times[rng.below(times.size)])
      terms = Terms {
        desk: "rates",
        instrument,
        side: if is_sale { :sell } else { :buy },
        quantity: Fraction.ratio(size, 6),
        price,
        date,
        time: time.map(at => time_of(at)),
      }

      id = trade_id(which, plain.trades.size)
      _ = @ledger.post_trade(id, terms, by_feed())
      for desk in other_desks {
        _ = @ledger.post_trade("{desk}-{id}", Terms { ..terms, desk }, by_feed())
      }

      plain.trades.push(ModelTrade { day, time, sixths: if is_sale { -size } else { size }, mills })
    }
    5 => if not plain.trades.is_empty() {
      at = rng.below(plain.trades.size)
      _ = @ledger.cancel_trade(trade_id(which, at), by_feed())
      plain.trades[at].is_cancelled = true
    }
    6 => {
      (new_shares, old_shares) = (1 + rng.below(3), 1 + rng.below(3))
      _ = @ledger.post_split(instrument, date, Fraction.ratio(new_shares, old_shares), by_feed())
      plain.splits[day] = (new_shares, old_shares)
    }
    7 | 8 => {
      // Few days have a close, so this usually goes to one that does.
      priced = plain.closes.keys()
      @day = priced.get(rng.below(priced.size + 1)) else day
      is_news = @ledger.post_close(instrument, date_of(@day), none, by_feed())
      expect is_news == (plain.closes.swap_remove(@day) is not none)
    }
    else => @post_close(which, day, mills)
  }
}

fn World.post_close(edit self, which: Int, day: Int, mills: Int) {
  _ = @ledger.post_close(instruments[which], date_of(day), Fraction.ratio(mills, 1000), by_feed())
  @models[which].closes[day] = mills
}

// Ids don't sort in the order that trades arrive.
fn trade_id(which: Int, number: Int) -> Text { "{which}-{number * 7 % 10}-{number}" }

fn World.status(self) -> DeskStatus { @ledger.desks.get("rates") else panic("it was set up") }

fn World.report(self, day: Date) -> Report {
  signed =
    @ledger.signed_days.get(("rates", day)) else return @ledger.work_out("rates", @status(), day)
  @ledger.signed_report("rates", day, signed)
}

fn World.days_signed(self) -> Int { @signed_reports.size }

// Signs off the rates desk's open day in the books and in the models, which have to agree.
fn World.sign_off_with_models(edit self) {
  day = weekdays[@days_signed() + 1]
  @signed_reports.push(@ledger.sign_off_open_day("rates"))
  @signed_figures = @models.map(plain => plain.figures(day, day))
  expect @signed_reports.sum(signed => cents(signed.profit.total))
    == @signed_figures.sum(figures => figures.profit())
}

fn cents(amount: Money) -> Int {
  amount.cents.to_int() else panic("the model's numbers are small")
}
