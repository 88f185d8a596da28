// A slow, plain version of one position, for books.tests to compare with. It's written from the
// spec's words and shares no code with the service. Days are small numbers, and money is in cents.

// A sale's shares are negative.
pub data ModelTrade { day: Int, shares: Int, mills: Int, is_cancelled: Bool = false }

pub data Model {
  trades: List<ModelTrade> = [],
  closes: Map<Int, Int> = Map(),         // in thousandths
  splits: Map<Int, (Int, Int)> = Map(),  // new shares for old, neither of them over 3
}

pub data Figures { realized: Int, unrealized: Int, cash: Int, value: Int }

pub fn Figures.profit(self) -> Int { @realized + @unrealized }

pub const last_day = 12

// The model never splits a lot. It counts parts of the company, which a split leaves alone, and
// there are enough of them for a share to be a whole number of parts on any day.
fn Model.parts_per_share(self, day: Int) -> Int {
  var parts = 6.pow(last_day + 1)
  for date, (new_shares, old_shares) in @splits {
    if date <= day { parts = parts * old_shares / new_shares }
  }

  parts
}

fn Model.cents(self, parts: Int, mills: Int, day: Int) -> Int {
  scaled(parts, mills, 10 * @parts_per_share(day))
}

fn scaled(amount: Int, part: Int, whole: Int) -> Int {
  amount.mul_div(part, whole, :half_even) else panic("the model's numbers are small")
}

// Where the position stands at the end of `day`, if the desk stops trading after
// `last_trading_day`.
pub fn Model.figures(self, day: Int, last_trading_day: Int) -> Figures {
  var lots = List<(Int, Int)>(), cash = 0  // Each lot has its parts and its cost.
  for trade in @trades.sorted_by(trade => trade.day) {
    if trade.is_cancelled or trade.day > last_trading_day { continue }
    var parts = trade.shares * @parts_per_share(trade.day)
    cash -= @cents(parts, trade.mills, trade.day)
    for edit lot in lots {
      if lot.0.sign() * parts.sign() >= 0 { continue }
      closed = min(lot.0.abs(), parts.abs())
      lot = (lot.0 - closed * lot.0.sign(), scaled(lot.1, lot.0.abs() - closed, lot.0.abs()))
      parts -= closed * parts.sign()
    }

    lots.push((parts, @cents(parts, trade.mills, trade.day)))
  }

  cost = lots.sum(lot => lot.1)
  var value = cost
  for date in 0..=day {
    if @closes.get(date) is some(mills) { value = @cents(lots.sum(lot => lot.0), mills, date) }
  }

  Figures { realized: cash + cost, unrealized: value - cost, cash, value }
}
