import random
import ./late { Change, Stamp }
import ./model { Model, ModelTrade }

fn date_of(day: Int) -> Date {
  Date { year: 2027, month: 1, day: 1 }.plus_days(day) else panic("it's in January")
}

fn price_of(mills: Int) -> Fraction { Fraction.ratio(mills, 1000) }
fn ratio_of(shares: (Int, Int)) -> Fraction { Fraction.ratio(shares.0, shares.1) }

fn deal_of(plain: Model, at: Size) -> Deal {
  trade = plain.trades[at]
  Deal { id: "t{at}", shares: Fraction.ratio(trade.sixths, 6), price: price_of(trade.mills) }
}

// Makes a random change to the model, and returns its day and its record.
fn change_something(edit plain: Model, edit rng: random.Rng, may_close: Bool) -> (Int, Change) {
  (day, mills, at) = (rng.below(5), rng.below(20_000), rng.below(plain.trades.size + 1))
  match rng.below(12) {
    0 | 1 if plain.trades.get(at)?.is_cancelled == false => {
      plain.trades[at].is_cancelled = true
      (plain.trades[at].day, :cancellation(deal_of(plain, at)))
    }
    2 => {
      ratio = (1 + rng.below(3), 1 + rng.below(3))
      was = plain.splits.put(day, ratio) else (1, 1)
      (day, :split(ratio_of(was), ratio_of(ratio)))
    }
    3 | 4 if may_close =>
      (day, :close(plain.closes.put(day, mills).map(was => price_of(was)), price_of(mills)))
    5 if not plain.closes.is_empty() => {
      priced = plain.closes.keys()[rng.below(plain.closes.size)]
      (priced, :close(plain.closes.swap_remove(priced).map(was => price_of(was)), none))
    }
    else => {
      sixths = (1 + rng.below(30)) * if rng.below(2) == 0 { 1 } else { -1 }
      plain.trades.push(ModelTrade { day, time: none, sixths, mills })
      (day, :trade(deal_of(plain, plain.trades.size - 1)))
    }
  }
}

fn rewind_of(plain: Model) -> Rewind {
  var rewind = Rewind(
    plain.splits.map((day, ratio) => (date_of(day), ratio_of(ratio))),
    plain.closes.map((day, mills) => (date_of(day), price_of(mills))),
  )

  places = List.filled_by(plain.trades.size, at => at)
  for at in places.sorted_by(place => plain.trades[place].day) {
    trade = plain.trades[at]
    rewind.add_trade(date_of(trade.day), deal_of(plain, at), trade.is_cancelled)
  }

  rewind
}

test "taking postings back gives the profit that the model had before each" (seed: u32) {
  var rng = random.new(seed), plain = Model {}, history = List<(Int, LatePosting)>()
  stamp = Stamp { posted_at: Moment.epoch(), posted_by: "feed" }
  first_close = rng.below(60)
  for step in 0..40 {
    before = plain.figures(model.last_day, model.last_day).profit()
    (day, change) = change_something(edit plain, edit rng, step >= first_close)
    history.push((before, LatePosting { date: date_of(day), change, stamp }))
  }

  var rewind = rewind_of(plain)
  for (before, posting) in history.reversed() {
    rewind.take_back(posting)

    // A later day's postings are taken back without asking for the profit.
    if rng.below(4) > 0 { expect rewind.profit().cents.to_int() == before }
  }
}
