// One position at the end of a signed-off day, from which late postings are taken back, newest
// first, to see what each did to its profit. It starts from the shares in the next day's report,
// and asks for older trades only to find what the open lots cost, since there may be millions.
//
// Shares are counted here as they were before any split, and are called units.
import sorted { SortedMap }
import time { Date }
import ./fraction { Fraction }
import ./late { Deal, LatePosting }
import ./money { Money, worth }
import ./newest_trades { NewestTrades, PastTrade }
import ./side { Side }
import ./split_history { SplitHistory }

pub type Rewind {
  eve: Date,  // the signed-off day
  splits: SplitHistory,
  closes: SortedMap<Date, Fraction>,
  cash: Money = Money.zero(),  // what taking postings back has added
  traded: Map<Date, Fraction> = Map(),  // each date's net shares, of the trades that it knows
  other_units: Fraction = Fraction.whole(0),  // what the rest come to
  units: Fraction? = none,  // all of them, once that has been needed and until a split changes it
  is_counted: Map<Text, Bool> = Map(),  // for each trade that a posting names, by its id
  purchases: NewestTrades = NewestTrades(),
  sales: NewestTrades = NewestTrades(),
}

// The splits go up to the next day, and the closes up to `eve`.
pub fn Rewind.new(eve: Date, splits: [(Date, Fraction)], closes: [(Date, Fraction)]) -> Rewind {
  var rewind = Rewind { eve, splits: SplitHistory(splits), closes: SortedMap() }
  for (date, price) in closes { _ = rewind.closes.put(date, price) }
  rewind
}

// It has to be given the next day's trades, and all since any split that it's to explain.
pub fn Rewind.add_trade(edit self, date: Date, shares: Fraction) {
  if edit @units is some(units) { units = units.plus(@splits.units(shares, date)) }
  edit net = @traded.get_or_insert(date, Fraction.whole(0))
  net = net.plus(shares)
}

fn Rewind.set_counted(edit self, date: Date, deal: Deal, is_counted: Bool) {
  @is_counted[deal.id] = is_counted
  edit lots = if deal.shares.sign() > 0 { @purchases } else { @sales }
  lots.resize(deal.id, if is_counted { deal.shares } else { Fraction.whole(0) }, @splits)
  shares = if is_counted { deal.shares } else { deal.shares.negated() }
  @cash = @cash.minus(worth(shares, deal.price))
  @add_trade(date, shares)
}

pub fn Rewind.take_back(edit self, posting: LatePosting) {
  date = posting.date
  match posting.change {
    :trade(deal) => @set_counted(date, deal, false)
    :cancellation(deal) => @set_counted(date, deal, true)
    :close(_, _) if date > @eve => {}
    :close(some(was), _) => { _ = @closes.put(date, was) }
    :close(none, _) => { _ = @closes.remove(date) }
    :split(was, _) => {
      @splits.set(date, was)
      @units = none
      @purchases.forget_open()
      @sales.forget_open()
    }
  }
}

// Gives it the shares in the next day's report, once all that came after that has been taken back.
pub fn Rewind.start_from(edit self, day: Date, shares: Fraction) {
  @other_units = @splits.units(shares, day).plus(@traded_units().negated())
  @traded.retain((date, _) => date <= @eve)
}

// What each posting added to the profit. They're in the order that they arrived. Each call of
// `next_older` gives the next of the purchases or of the sales, going back from the end of `eve`.
pub fn Rewind.amounts_of(
  edit self,
  postings: [LatePosting],
  next_older: fn(Side) -> PastTrade,
) -> List<Money> {
  for posting in postings {
    if posting.change is :trade(deal) { @is_counted[deal.id] = true }
    if posting.change is :cancellation(deal) { @is_counted[deal.id] = false }
  }

  var amounts = List<Money>(), after = @profit(next_older)
  for _, posting in reverse postings {
    @take_back(posting)
    before = @profit(next_older)
    amounts.push(after.minus(before))
    after = before
  }

  amounts.reverse()
  amounts
}

// Realized plus unrealized, less the cash that the position has now. One with no close is worth
// what it cost.
fn Rewind.profit(edit self, next_older: fn(Side) -> PastTrade) -> Money {
  units = @units else @other_units.plus(@traded_units())
  @units = units
  if @closes.last() is some(close) {
    return @cash.plus(worth(units, @splits.unit_price(close.value, close.key)))
  }

  side = Side.of_shares(units)
  edit lots = if side is :buy { @purchases } else { @sales }
  @cash.plus(lots.cost_of(units, @splits, @is_counted, () => next_older(side)))
}

fn Rewind.traded_units(self) -> Fraction {
  var units = Fraction.whole(0)
  for date, shares in @traded { units = units.plus(@splits.units(shares, date)) }
  units
}
