// A slow, plain version of one position, for books.tests to compare with. It's written from the
// spec's words and shares no code with the service. Days are small numbers, and money is in cents.

// The quantity is in sixths of a share, and a sale's is negative. The time is in nanoseconds.
pub data ModelTrade { day: Int, time: Int?, sixths: Int, mills: Int, is_cancelled: Bool = false }

pub data Model {
  trades: List<ModelTrade> = [],
  closes: Map<Int, Int> = Map(),         // in thousandths
  splits: Map<Int, (Int, Int)> = Map(),  // new shares for old, neither of them over 3
}

pub data Figures { realized: Int, unrealized: Int, cash: Int, value: Int }

pub fn Figures.profit(self) -> Int { @realized + @unrealized }

pub const last_day = 12

// The model never splits a lot. It counts parts of the company, which a split leaves alone, and
// there are enough of them for a sixth of a share to be a whole number of parts on any day.
fn Model.parts_per_share(self, day: Int) -> Int {
  var parts = 6.pow(last_day + 2)
  for date, (new_shares, old_shares) in @splits {
    if date <= day { parts = parts * old_shares / new_shares }
  }

  parts
}

fn Model.cents(self, parts: Int, mills: Int, day: Int) -> Int {
  parts.mul_div(mills, 10 * @parts_per_share(day), :half_even)
    else panic("the model's numbers are small")
}

fn Model.parts_in(self, trade: ModelTrade) -> Int {
  trade.sixths * (@parts_per_share(trade.day) / 6)
}

// In the order that they're matched. The sort is stable, so ties stay as they arrived.
fn Model.trades_through(self, day: Int) -> List<ModelTrade> {
  @trades
    .filter(trade => not trade.is_cancelled and trade.day <= day)
    .sorted_by(trade => (trade.day, trade.time is none, trade.time else 0))
}

// The shares at the end of `day`, as a numerator and a denominator.
pub fn Model.shares(self, day: Int) -> (Int, Int) {
  (@trades_through(day).sum(trade => @parts_in(trade)), @parts_per_share(day))
}

// The price is `above` over `below`, and comes from the close on `day`.
pub data ModelMark { day: Int, above: Int, below: Int }

pub fn Model.mark(self, day: Int) -> ModelMark? {
  var mark: ModelMark? = none
  for date in 0..=day {
    if edit mark is some(earlier) and @splits.get(date) is some((new_shares, old_shares)) {
      earlier.above *= old_shares
      earlier.below *= new_shares
    }

    if @closes.get(date) is some(mills) {
      mark = ModelMark { day: date, above: mills, below: 1000 }
    }
  }

  mark
}

// The day starts at the end of `eve`.
pub fn Model.is_stale(self, eve: Int, day: Int) -> Bool {
  not @closes.has(day) and (@shares(eve).0 != 0 or @shares(day).0 != 0)
}

// What's still open of a trade.
data ModelLot { parts: Int, trade: ModelTrade }

// Where the position stands at the end of `day`, if the desk stops trading after
// `last_trading_day`.
pub fn Model.figures(self, day: Int, last_trading_day: Int) -> Figures {
  var lots = List<ModelLot>(), cash = 0
  for trade in @trades_through(last_trading_day) {
    var parts = @parts_in(trade)
    cash -= @cents(parts, trade.mills, trade.day)
    for edit lot in lots {
      if lot.parts.sign() * parts.sign() >= 0 { continue }
      closed = min(lot.parts.abs(), parts.abs())
      lot.parts -= closed * lot.parts.sign()
      parts -= closed * parts.sign()
    }

    lots.push(ModelLot { parts, trade })
  }

  cost = lots.sum(lot => @cents(lot.parts, lot.trade.mills, lot.trade.day))
  var value = cost
  for date in 0..=day {
    if @closes.get(date) is some(mills) { value = @cents(lots.sum(lot => lot.parts), mills, date) }
  }

  Figures { realized: cash + cost, unrealized: value - cost, cash, value }
}
