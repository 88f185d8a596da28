// A desk's report for one day, and the arithmetic that splits its profit by cause.
import json { Json }
import time { Date }
import ./balance { Balance }
import ./fraction { Fraction }
import ./money { Money, worth }

pub data Profit { market: Money, trading: Money, corrections: Money, total: Money }

spec fn Profit.adds_up(self) -> Bool {
  @market.exact() + @trading.exact() + @corrections.exact() == @total.exact()
}

fn Profit.zero() -> Profit {
  zero = Money.zero()
  Profit { market: zero, trading: zero, corrections: zero, total: zero }
}

fn Profit.plus(self, other: Profit) -> Profit {
  Profit {
    market: @market.plus(other.market),
    trading: @trading.plus(other.trading),
    corrections: @corrections.plus(other.corrections),
    total: @total.plus(other.total),
  }
}

// What happened to one position in a day.
pub data Movement {
  reported: Balance,      // where the reports of earlier days left it
  opening: Balance,       // where they would have left it, had they known all that's known now
  held_shares: Fraction,  // the opening shares, after any split during the day
  closing_price: Fraction?,
  closing: Balance,
}

// Market movement is what the desk would have made without trading. New trading is what the day's
// trades added to that, in cash and in shares at the closing price.
pub fn Movement.profit(self) -> Profit {
  claim result.adds_up()
  claim result.total.exact() == @closing.profit().exact() - @reported.profit().exact()
  claim if @opening == @reported { result.corrections.exact() == 0 }

  held_value = if @closing_price is some(price) {
    worth(@held_shares, price)
  } else {
    @opening.value
  }

  Profit {
    market: held_value.minus(@opening.value),
    trading: @closing.value.minus(held_value).plus(@closing.cash).minus(@opening.cash),
    corrections: @opening.profit().minus(@reported.profit()),
    total: @closing.profit().minus(@reported.profit()),
  }
}

// The latest close of an instrument, divided by the ratio of any splits since its date.
pub data Mark { price: Fraction, date: Date }

pub data Line { instrument: Text, shares: Fraction, mark: Mark?, profit: Profit, to_date: Balance }
pub Line is Json { writes_null = true }

// `closed_earlier` adds up the instruments that have no line, since they're closed and nothing
// happened to them on this day. With the lines, it adds up to `to_date`.
pub data Report { profit: Profit, to_date: Balance, closed_earlier: Balance, lines: List<Line> }

pub fn Report.new() -> Report {
  Report {
    profit: Profit.zero(),
    to_date: Balance.zero(),
    closed_earlier: Balance.zero(),
    lines: [],
  }
}

pub fn Report.add(edit self, instrument: Str, shares: Fraction, mark: Mark?, movement: Movement) {
  claim if (old @profit).adds_up() { @profit.adds_up() }
  claim @profit.total.exact()
    == (old @profit).total.exact()
      + movement.closing.profit().exact()
      - movement.reported.profit().exact()

  profit = movement.profit()
  @profit = @profit.plus(profit)
  @to_date = @to_date.plus(movement.closing)
  if shares.is_zero() and profit == Profit.zero() and movement.closing == movement.reported {
    @closed_earlier = @closed_earlier.plus(movement.closing)
  } else {
    @lines.push(Line { instrument, shares, mark, profit, to_date: movement.closing })
  }
}

// Whether the position is open, and valued at anything but that day's own close.
pub fn Line.is_stale(self, day: Date) -> Bool { not @shares.is_zero() and @mark?.date != day }
