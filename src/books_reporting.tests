import big { Integer }
import random
import ./model { Figures, ModelMark }
import ./report { StalePosition }

// ## Against the model

fn figures_of(balance: Balance) -> Figures {
  Figures {
    realized: cents(balance.realized),
    unrealized: cents(balance.unrealized),
    cash: cents(balance.cash),
    value: cents(balance.value),
  }
}

// Market movement, new trading, corrections and their total.
fn causes_of(profit: Profit) -> List<Int> {
  [profit.market, profit.trading, profit.corrections, profit.total].map(amount => cents(amount))
}

fn mark_of(plain: ModelMark) -> Mark {
  Mark { price: Fraction.ratio(plain.above, plain.below), date: date_of(plain.day) }
}

// Compares the report of an open day, given by its place in `weekdays`.
fn World.compare(self, at: Int) {
  (eve, day) = (weekdays[at - 1], weekdays[at])
  found = @report(date_of(day))
  var totals = [0; 4], to_date = 0, listed = List<Text>(), stale = List<StalePosition>()
  for which, plain in @models {
    (opening, closing) = (plain.figures(eve, eve), plain.figures(day, day))
    reported = if at == @days_signed() + 1 { @signed_figures[which] } else { opening }
    without_trading = plain.figures(day, eve).profit()
    causes: List<Int> = [
      without_trading - opening.profit(),
      closing.profit() - without_trading,
      opening.profit() - reported.profit(),
      closing.profit() - reported.profit(),
    ]

    for cause, amount in causes { totals[cause] += amount }
    to_date += closing.profit()
    (above, below) = plain.shares(day)
    (shares, mark) = (Fraction.ratio(above, below), plain.mark(day).map(it => mark_of(it)))
    if plain.is_stale(eve, day) {
      stale.push(StalePosition {
        desk: "rates",
        instrument: instruments[which],
        shares,
        value: Money { cents: Integer.from_int(closing.value) },
        mark,
        age_in_days: plain.mark(day).map(it => day - it.day),
      })
    }

    if above == 0 and causes.all(amount => amount == 0) and closing == reported { continue }

    line = found.lines.get(listed.size) else panic("the report has too few lines")
    listed.push(instruments[which])
    expect line.shares == shares and line.mark == mark
    expect causes_of(line.profit) == causes
    expect figures_of(line.to_date) == closing
  }

  expect found.lines.map(line => line.instrument) == listed
  expect causes_of(found.profit) == totals
  expect cents(found.to_date.profit()) == to_date
  expect found.stale_positions("rates", date_of(day)) == stale

  var added_up = found.closed_earlier
  for line in found.lines { added_up = added_up.plus(line.to_date) }
  expect added_up == found.to_date
}

test "whatever is posted and signed off, every open day agrees with the model" (seed: u32) {
  set_time_limit(120s)
  var rng = random.new(seed), world = world_of_three_desks()
  while world.days_signed() < weekdays.size - 1 {
    status = world.status()
    seen = world.report(status.open_day)
    if rng.below(6) == 0 { world.sign_off_with_models() } else { world.post_something(edit rng) }
    if world.status().revision == status.revision { expect world.report(status.open_day) == seen }

    for at in world.days_signed() + 1..weekdays.size { world.compare(at) }
  }

  expect weekdays[1..].map(day => world.report(date_of(day))) == world.signed_reports
}

// ## Stale prices

// ACME's profit and balance on that day, if it has a line.
fn World.figures(self, day: Date) -> (Profit, Balance)? {
  line = try @report(day).lines.first_where(each_line => each_line.instrument == "ACME")
  (line.profit, line.to_date)
}

// This doesn't use the rule for what's stale. It tries the close, and sees whether anything moves.
test "if a day's missing close could change a position's figures, it's signed off as stale" (
  seed: u32,
) {
  var rng = random.new(seed), world = world_of_three_desks()
  for _ in 0..rng.below(6) { _ = world.ledger.sign_off_open_day("rates") }
  for _ in 0..rng.below(20) { world.post_something(edit rng) }

  day = world.status().open_day
  _ = world.ledger.post_close("ACME", day, none, by_feed())
  held = world.report(day).lines.first_where(line => line.instrument == "ACME")?.shares
  if held is some(shares) and not shares.is_zero() and rng.below(3) > 0 {
    (side, quantity) = if shares.sign() > 0 {
      (Side.sell, shares)
    } else {
      (Side.buy, shares.negated())
    }

    _ = world.ledger.post_trade("out", Terms { ..purchase(), side, quantity, date: day }, by_feed())
  }

  var priced = copy world
  _ = priced.ledger.post_close("ACME", day, Fraction.whole(1_000_000), by_feed())
  _ = world.ledger.sign_off_open_day("rates")
  if priced.figures(day) != world.figures(day) {
    expect world.report(day).stale_positions("rates", day).any(stale => stale.instrument == "ACME")
  }
}
