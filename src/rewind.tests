import random
import ./late { Stamp }
import ./model { Model, ModelTrade }

fn date_of(day: Int) -> Date {
  Date { year: 2027, month: 1, day: 1 }.plus_days(day) else panic("it's in January")
}

fn price_of(mills: Int) -> Fraction { Fraction.ratio(mills, 1000) }
fn ratio_of(shares: (Int, Int)) -> Fraction { Fraction.ratio(shares.0, shares.1) }

fn deal_of(plain: Model, at: Size) -> Deal {
  trade = plain.trades[at]
  Deal { id: "t{at}", shares: Fraction.ratio(trade.sixths, 6), price: price_of(trade.mills) }
}

// Makes a random change to the model, and returns its day and its record.
fn change_something(edit plain: Model, edit rng: random.Rng, may_close: Bool) -> (Int, Change) {
  (day, mills, at) = (rng.below(eve + 2), rng.below(20_000), rng.below(plain.trades.size + 1))
  match rng.below(12) {
    0 | 1 if plain.trades.get(at)?.is_cancelled == false => {
      plain.trades[at].is_cancelled = true
      (plain.trades[at].day, :cancellation(deal_of(plain, at)))
    }
    2 => {
      ratio = (1 + rng.below(3), 1 + rng.below(3))
      was = plain.splits.put(day, ratio) else (1, 1)
      (day, :split(ratio_of(was), ratio_of(ratio)))
    }
    3 | 4 if may_close =>
      (day, :close(plain.closes.put(day, mills).map(was => price_of(was)), price_of(mills)))
    5 if not plain.closes.is_empty() => {
      priced = plain.closes.keys()[rng.below(plain.closes.size)]
      (priced, :close(plain.closes.swap_remove(priced).map(was => price_of(was)), none))
    }
    else => {
      sixths = (1 + rng.below(30)) * if rng.below(2) == 0 { 1 } else { -1 }
      plain.trades.push(ModelTrade { day, time: none, sixths, mills })
      (day, :trade(deal_of(plain, plain.trades.size - 1)))
    }
  }
}

// The day that's rewound. The model's postings go up to the day after.
const eve = 4

// It's given only the trades that are dated from `first_day` on.
fn records_of(plain: Model, first_day: Int) -> Records {
  var records = Records(
    date_of(eve),
    date_of(eve + 1),
    plain.splits.map((day, ratio) => (date_of(day), ratio_of(ratio))),
    plain.closes.filter_map((day, mills) => if day <= eve {
      (date_of(day), price_of(mills))
    } else {
      none
    }),
  )

  for trade in plain.trades {
    if trade.day >= first_day and not trade.is_cancelled {
      records.add_trade(date_of(trade.day), Fraction.ratio(trade.sixths, 6))
    }
  }

  records
}

// In the order that they're matched.
fn trades_on_side(plain: Model, side: Side) -> List<PastTrade> {
  all = List.filled_by(plain.trades.size, at => PastTrade {
    date: date_of(plain.trades[at].day),
    deal: deal_of(plain, at),
    is_cancelled: plain.trades[at].is_cancelled,
  })

  all
    .filter(
      trade => trade.date <= date_of(eve) and (trade.deal.shares.sign() > 0) == (side is :buy)
    )
    .sorted_by(trade => trade.date)
}

test "each posting's amount is what it added to the model's profit" (seed: u32) {
  var rng = random.new(seed), plain = Model {}
  stamp = Stamp { posted_at: Moment.epoch(), posted_by: "feed" }
  first_close = rng.below(70)

  // Some postings come before those that are explained, and some after.
  start = rng.below(20)
  end = start + rng.below(41)
  var postings = List<LatePosting>(), amounts = List<Int?>(), first_day = eve + 1
  for step in 0..end {
    before = plain.figures(eve, eve).profit()
    (day, change) = change_something(edit plain, edit rng, step >= first_close)
    if step < start or day > eve { continue }
    if change is :split(_, _) { first_day = min(first_day, day) }
    postings.push(LatePosting { date: date_of(day), change, stamp })
    amounts.push(plain.figures(eve, eve).profit() - before)
  }

  (above, below) = plain.shares(eve + 1)
  var later = List<LatePosting>()
  for _ in 0..rng.below(20) {
    (day, change) = change_something(edit plain, edit rng, true)
    later.push(LatePosting { date: date_of(day), change, stamp })
  }

  (shares, records) = (Fraction.ratio(above, below), records_of(plain, first_day))
  var purchases = trades_on_side(plain, :buy), sales = trades_on_side(plain, :sell)
  found = amounts_of(postings, later, shares, records, side => {
    (if side is :buy { purchases.pop() } else { sales.pop() }) else panic("it asked for too many")
  })

  expect found.map(amount => amount.cents.to_int()) == amounts
}
