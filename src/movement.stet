// One position as trades, splits and closes move it, and the arithmetic that splits its profit by
// cause. A report changes a holding or its price only through this type.
import time { Date }
import ./balance { Balance }
import ./fraction { Fraction }
import ./holding { Holding }
import ./money { exact_worth, worth }
import ./rational
import ./report { Line, Mark, Profit }

pub type Movement {
  pub readonly holding: Holding,
  pub readonly mark: Mark?,
  pub readonly reported: Balance,  // where the reports of earlier days left it
  opening: Balance,  // where they would have left it, had they known all that's known now
  pub readonly held_shares: Fraction,  // the opening shares, after any splits since
}

// ## What each figure means, in cents

// A holding that has no price is worth what it cost.
pub spec fn Movement.value(self) -> Int {
  mark = @mark else return @holding.exact_realized() - @holding.exact_cash()
  exact_worth(@holding.shares.exact(), mark.price.exact())
}

pub spec fn Movement.to_date(self) -> Int { @holding.exact_cash() + @value() }

// Market movement is what the desk would have made without trading.
pub spec fn Movement.market(self) -> Int {
  mark = @mark else return 0
  exact_worth(@held_shares.exact(), mark.price.exact()) - @opening.value.exact()
}

// New trading is the rest of what it has made since the opening.
pub spec fn Movement.trading(self) -> Int { @to_date() - @opening.exact_profit() - @market() }

pub spec fn Movement.corrections(self) -> Int { @opening.exact_profit() - @reported.exact_profit() }

// The profit that earlier reports have already counted.
pub spec fn Movement.counted(self) -> Int { @reported.exact_profit() }

pub spec fn Movement.is_untraded(self) -> Bool {
  @holding.shares.exact() == @held_shares.exact()
    and @holding.exact_cash() == @opening.cash.exact()
    and (@mark is not none or @value() == @opening.value.exact())
}

// Whether the two have the same balance, and the same profit from each cause.
pub spec fn Movement.has_figures_of(self, other: Movement) -> Bool {
  @holding.exact_cash() == other.holding.exact_cash()
    and @holding.exact_realized() == other.holding.exact_realized()
    and @value() == other.value()
    and @market() == other.market()
    and @trading() == other.trading()
    and @corrections() == other.corrections()
}

// ## Moving it

// Opens a period, with the holding and the mark as they're now known to have been. Corrections are
// measured from `reported`, and without it there are none.
pub fn Movement.new(take holding: Holding, take mark: Mark?, reported: Balance?) -> Movement {
  claim identical(result.holding, holding) and result.mark == mark
  claim result.market() == 0 and result.trading() == 0 and result.is_untraded()
  claim result.counted()
    == if reported is some(was) { was.exact_profit() } else { result.to_date() }
  claim result.corrections() == result.to_date() - result.counted()

  opening = holding.balance(mark?.price)
  Movement { reported: reported else opening, held_shares: holding.shares, opening, holding, mark }
}

// Buys shares, or sells them if they're negative.
pub fn Movement.trade(edit self, shares: Fraction, price: Fraction) {
  claim @holding.shares.exact() == (old @holding).shares.exact().plus(shares.exact())
  claim identical(self, Movement { ..old self, holding: @holding })

  // All that it makes is new trading: what it adds to the position's value, less what it cost.
  claim @market() == (old self).market() and @corrections() == (old self).corrections()
  claim @trading() - (old self).trading()
    == @value() - (old self).value() - exact_worth(shares.exact(), price.exact())

  @holding.trade(shares, price)
}

// Turns each share into `ratio` shares, in the holding, the opening shares and the mark.
pub fn Movement.split(edit self, ratio: Fraction) {
  require ratio.sign() > 0

  // A split makes no profit and no loss.
  claim @has_figures_of(old self)
  claim @opening == old @opening and @reported == old @reported
  claim @holding.shares.exact() == (old @holding).shares.exact().times(ratio.exact())
  claim @held_shares.exact() == (old @held_shares).exact().times(ratio.exact())
  claim @mark?.date == (old @mark)?.date
  claim if (old self).is_untraded() { @is_untraded() }

  if edit @mark is some(mark) {
    mark.split(ratio)
    proof rational.ratio_moves_over(@holding.shares.exact(), ratio.exact(), mark.price.exact())
    proof rational.ratio_moves_over(@held_shares.exact(), ratio.exact(), mark.price.exact())
  }

  @holding.split(ratio)
  @held_shares = @held_shares.times(ratio)
}

pub fn Movement.close_at(edit self, date: Date, price: Fraction) {
  claim identical(self, Movement { ..old self, mark: Mark { price, date } })
  claim if (old self).is_untraded() { @is_untraded() }

  @mark = Mark { price, date }
}

pub fn Movement.line(self, instrument: Str) -> Line {
  claim result.instrument == instrument
    and result.shares == @holding.shares
    and result.mark == @mark
  claim result.to_date.cash.exact() == @holding.exact_cash()
  claim result.to_date.realized.exact() == @holding.exact_realized()
  claim result.to_date.value.exact() == @value()
  claim result.profit.market.exact() == @market()
  claim result.profit.trading.exact() == @trading()
  claim result.profit.corrections.exact() == @corrections()
  claim result.profit.adds_up()
  claim result.profit.total.exact() == result.to_date.exact_profit() - @counted()

  // However prices move, a desk that didn't trade is shown no profit from trading.
  claim if @is_untraded() { result.profit.trading.exact() == 0 }

  closing = @holding.balance(@mark?.price)
  held_value = if @mark is some(mark) { worth(@held_shares, mark.price) } else { @opening.value }
  profit = Profit {
    market: held_value.minus(@opening.value),
    trading: closing.value.minus(held_value).plus(closing.cash).minus(@opening.cash),
    corrections: @opening.profit().minus(@reported.profit()),
    total: closing.profit().minus(@reported.profit()),
  }

  Line { instrument, shares: @holding.shares, mark: @mark, profit, to_date: closing }
}
