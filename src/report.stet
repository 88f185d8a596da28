// A desk's report for one day.
import json { Json }
import time { Date }
import ./balance { Balance }
import ./fraction { Fraction }
import ./money { Money }

pub data Profit { market: Money, trading: Money, corrections: Money, total: Money }

pub spec fn Profit.adds_up(self) -> Bool {
  @market.exact() + @trading.exact() + @corrections.exact() == @total.exact()
}

pub spec fn Profit.is_sum(self, a: Profit, b: Profit) -> Bool {
  @market.exact() == a.market.exact() + b.market.exact()
    and @trading.exact() == a.trading.exact() + b.trading.exact()
    and @corrections.exact() == a.corrections.exact() + b.corrections.exact()
    and @total.exact() == a.total.exact() + b.total.exact()
}

fn Profit.zero() -> Profit {
  zero = Money.zero()
  Profit { market: zero, trading: zero, corrections: zero, total: zero }
}

fn Profit.plus(self, other: Profit) -> Profit {
  Profit {
    market: @market.plus(other.market),
    trading: @trading.plus(other.trading),
    corrections: @corrections.plus(other.corrections),
    total: @total.plus(other.total),
  }
}

// The latest close of an instrument, divided by the ratio of any splits since its date.
pub data Mark { price: Fraction, date: Date }

pub fn Mark.split(edit self, ratio: Fraction) {
  require ratio.sign() > 0
  claim @price.exact().times(ratio.exact()) == (old @price).exact() and @date == old @date

  @price = @price.divided_by(ratio)
}

pub data Line { instrument: Text, shares: Fraction, mark: Mark?, profit: Profit, to_date: Balance }
pub Line is Json { writes_null = true }

// A position that had shares at the day's start, and has none at its end. Its mark still decides
// how much of its profit is market movement, so it can be stale.
pub data SoldOut { instrument: Text, mark: Mark? }

// `closed_earlier` adds up the instruments that have no line, since they're closed and nothing
// happened to them on this day. With the lines, it adds up to `to_date`.
pub data Report {
  profit: Profit,
  to_date: Balance,
  closed_earlier: Balance,
  lines: List<Line>,
  sold_out: List<SoldOut> = [],  // This is for the stale prices. One of these may have no line.
}

pub Report is Json { skip sold_out }

// Whether every line's three causes add up, and the desk's figures are the sums of its lines'.
pub spec fn Report.adds_up(self) -> Bool {
  @profit.adds_up()
    and (every line in @lines { line.profit.adds_up() })
    and @profit.market.exact() == @lines.sum(line => line.profit.market.exact())
    and @profit.trading.exact() == @lines.sum(line => line.profit.trading.exact())
    and @profit.corrections.exact() == @lines.sum(line => line.profit.corrections.exact())
    and @to_date.exact_profit()
      == @closed_earlier.exact_profit() + @lines.sum(line => line.to_date.exact_profit())
}

pub fn Report.new() -> Report {
  claim result.adds_up() and result.lines.size == 0
  claim result.profit.total.exact() == 0 and result.to_date.exact_profit() == 0

  Report {
    profit: Profit.zero(),
    to_date: Balance.zero(),
    closed_earlier: Balance.zero(),
    lines: [],
  }
}

// `reported` is the position's balance where the reports of earlier days left it, and `held_shares`
// is what it had at the day's start.
pub fn Report.add(edit self, line: Line, reported: Balance, held_shares: Fraction) {
  claim @profit.is_sum(old @profit, line.profit) and @to_date.is_sum(old @to_date, line.to_date)
  claim if (old self).adds_up() and line.profit.adds_up() { @adds_up() }

  // An open position always has a line.
  claim if line.shares.exact().sign() != 0 { @lines == old @lines + [line] }

  @profit = @profit.plus(line.profit)
  @to_date = @to_date.plus(line.to_date)
  if line.shares.is_zero() and not held_shares.is_zero() {
    @sold_out.push(SoldOut { instrument: line.instrument, mark: line.mark })
  }

  if line.shares.is_zero() and line.profit == Profit.zero() and line.to_date == reported {
    @closed_earlier = @closed_earlier.plus(line.to_date)
  } else {
    @lines.push(line)
  }
}

// An instrument with no close up to that day has no mark and no age.
pub data StalePosition {
  desk: Text,
  instrument: Text,
  shares: Fraction,
  value: Money,
  mark: Mark?,
  age_in_days: Int?,
}

pub StalePosition is Json { writes_null = true }

// The positions that had shares at the day's start or its end, and lack that day's own close.
pub fn Report.stale_positions(self, desk: Str, day: Date) -> List<StalePosition> {
  var stale = List<StalePosition>()
  for Line { instrument, shares, mark, to_date, .. } in @lines {
    if shares.is_zero() or not is_stale(mark, day) { continue }
    age_in_days = age_of(mark, day)
    stale.push(StalePosition { desk, instrument, shares, value: to_date.value, mark, age_in_days })
  }

  for SoldOut { instrument, mark } in @sold_out {
    if not is_stale(mark, day) { continue }
    (shares, value, age_in_days) = (Fraction.whole(0), Money.zero(), age_of(mark, day))
    stale.push(StalePosition { desk, instrument, shares, value, mark, age_in_days })
  }

  stale.sort_by(position => position.instrument[..])
  stale
}

fn is_stale(mark: Mark?, day: Date) -> Bool { mark?.date != day }

fn age_of(mark: Mark?, day: Date) -> Int? {
  mark.map(latest => time.days_between(latest.date, day))
}
