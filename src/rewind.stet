// One position at the end of a signed-off day, from which late postings are taken back, newest
// first, to see what each did to its profit. It starts from the shares in the next day's report,
// and asks for older trades only to find what the open lots cost, since there may be millions.
//
// Shares are counted here as they were before any split, and are called units.
import sorted { SortedMap }
import time { Date }
import ./fraction { Fraction }
import ./late { Deal, LatePosting }
import ./money { Money, worth }

pub type Rewind {
  eve: Date,  // the signed-off day
  splits: Splits,
  closes: SortedMap<Date, Fraction>,
  cash: Money = Money.zero(),  // what taking postings back has added
  traded: Map<Date, Fraction> = Map(),  // each date's net shares, of the trades that it knows
  other_units: Fraction = Fraction.whole(0),  // what the rest come to
  units: Fraction? = none,  // all of them, once that has been needed and until a split changes it
  is_counted: Map<Text, Bool> = Map(),  // for each trade that a posting names, by its id
  purchases: Lots = Lots {},
  sales: Lots = Lots {},
}

pub data PastTrade { date: Date, deal: Deal, is_cancelled: Bool }

// The splits go up to the next day, and the closes up to `eve`.
pub fn Rewind.new(eve: Date, splits: [(Date, Fraction)], closes: [(Date, Fraction)]) -> Rewind {
  var rewind = Rewind { eve, splits: Splits(splits), closes: SortedMap() }
  for (date, price) in closes { _ = rewind.closes.put(date, price) }
  rewind
}

// It has to be given the next day's trades, and all since any split that it's to explain.
pub fn Rewind.add_trade(edit self, date: Date, shares: Fraction) {
  if edit @units is some(units) { units = units.plus(@splits.units(shares, date)) }
  edit net = @traded.get_or_insert(date, Fraction.whole(0))
  net = net.plus(shares)
}

fn Rewind.set_counted(edit self, date: Date, deal: Deal, is_counted: Bool) {
  @is_counted[deal.id] = is_counted
  edit lots = if deal.shares.sign() > 0 { @purchases } else { @sales }
  lots.resize(deal.id, if is_counted { deal.shares } else { Fraction.whole(0) }, @splits)
  shares = if is_counted { deal.shares } else { deal.shares.negated() }
  @cash = @cash.minus(worth(shares, deal.price))
  @add_trade(date, shares)
}

pub fn Rewind.take_back(edit self, posting: LatePosting) {
  date = posting.date
  match posting.change {
    :trade(deal) => @set_counted(date, deal, false)
    :cancellation(deal) => @set_counted(date, deal, true)
    :close(_, _) if date > @eve => {}
    :close(some(was), _) => { _ = @closes.put(date, was) }
    :close(none, _) => { _ = @closes.remove(date) }
    :split(was, _) => {
      @splits.set(date, was)
      @units = none
      @purchases.close_all()
      @sales.close_all()
    }
  }
}

// Gives it the shares in the next day's report, once all that came after that has been taken back.
pub fn Rewind.start_from(edit self, day: Date, shares: Fraction) {
  @other_units = @splits.units(shares, day).plus(@traded_units().negated())
  @traded.retain((date, _) => date <= @eve)
}

// What each posting added to the profit. They're in the order that they arrived. Each call of
// `next_older` gives the next of the purchases or of the sales, going back from the end of `eve`.
pub fn Rewind.amounts_of(
  edit self,
  postings: [LatePosting],
  next_older: fn(Bool) -> PastTrade,
) -> List<Money> {
  for posting in postings {
    if posting.change is :trade(deal) { @is_counted[deal.id] = true }
    if posting.change is :cancellation(deal) { @is_counted[deal.id] = false }
  }

  var amounts = List<Money>(), after = @profit(next_older)
  for _, posting in reverse postings {
    @take_back(posting)
    before = @profit(next_older)
    amounts.push(after.minus(before))
    after = before
  }

  amounts.reverse()
  amounts
}

// Realized plus unrealized, less the cash that the position has now. One with no close is worth
// what it cost.
fn Rewind.profit(edit self, next_older: fn(Bool) -> PastTrade) -> Money {
  units = @units else @other_units.plus(@traded_units())
  @units = units
  if @closes.last() is some(close) {
    return @cash.plus(worth(units, @splits.unit_price(close.value, close.key)))
  }

  is_owned = units.sign() > 0
  edit lots = if is_owned { @purchases } else { @sales }
  @cash.plus(lots.cost_of_newest(units, @splits, @is_counted, () => next_older(is_owned)))
}

fn Rewind.traded_units(self) -> Fraction {
  var units = Fraction.whole(0)
  for date, shares in @traded { units = units.plus(@splits.units(shares, date)) }
  units
}

// ## What's open

// A trade that doesn't count has no shares.
data Lot { date: Date, shares: Fraction, price: Fraction }

// A position's purchases or its sales, newest first, as far back as they've been needed. The oldest
// are closed first, so what's open is just enough of the newest to make up the position. Those that
// were last found open are kept, since a posting seldom opens or closes many.
type Lots {
  all: List<Lot> = [],
  places: Map<Text, Size> = Map(),  // by id, for the trades that a posting names
  open_count: Size = 0,
  open_cost: Money = Money.zero(),
  held: Fraction = Fraction.whole(0),    // the units that they were last to make up
  excess: Fraction = Fraction.whole(0),  // their own units, less those
}

// A cancelled trade that no posting names will never count, so it isn't kept.
fn Lots.add_older(edit self, trade: PastTrade, is_counted: Map<Text, Bool>) {
  PastTrade { date, deal, is_cancelled } = trade
  if is_counted.get(deal.id) is some(counts) {
    @places[deal.id] = @all.size
    @all.push(Lot {
      date,
      shares: if counts { deal.shares } else { Fraction.whole(0) },
      price: deal.price,
    })
  } else if not is_cancelled {
    @all.push(Lot { date, shares: deal.shares, price: deal.price })
  }
}

fn Lots.resize(edit self, id: Str, shares: Fraction, splits: Splits) {
  at = @places.get(id) else return
  if at < @open_count {
    @tally(at, -1, splits)
    @all[at].shares = shares
    @tally(at, 1, splits)
  } else {
    @all[at].shares = shares
  }
}

// Adds a lot to the sums of what's open, or with a `sign` of -1 takes it out.
fn Lots.tally(edit self, at: Int, sign: Int, splits: Splits) {
  Lot { date, shares, price } = @all[at]
  signed = if sign > 0 { shares } else { shares.negated() }
  @excess = @excess.plus(splits.units(signed, date))
  @open_cost = @open_cost.plus(worth(signed, price))
}

fn Lots.close_all(edit self) {
  @open_count = 0
  @open_cost = Money.zero()
  @excess = @held.negated()
}

// Each lot's cost is rounded by itself, as in a Holding.
fn Lots.cost_of_newest(
  edit self,
  units: Fraction,
  splits: Splits,
  is_counted: Map<Text, Bool>,
  next_older: fn() -> PastTrade,
) -> Money {
  if units.is_zero() { return Money.zero() }

  @excess = @excess.plus(@held.plus(units.negated()))
  @held = units

  // Close lots until the open ones fall short, and then open just enough.
  while @excess.sign() != -units.sign() {
    @open_count -= 1
    @tally(@open_count, -1, splits)
  }

  while @excess.sign() == -units.sign() {
    while @open_count == @all.size { @add_older(next_older(), is_counted) }
    @tally(@open_count, 1, splits)
    @open_count += 1
  }

  Lot { date, shares, price } = @all[@open_count - 1]
  left = splits.units(shares, date).plus(@excess.negated())
  @open_cost.minus(worth(shares, price)).plus(worth(left, splits.unit_price(price, date)))
}

// ## Splits

// `shares_per_unit` is the product of the ratios up to each split's date.
type Splits { ratios: SortedMap<Date, Fraction>, shares_per_unit: List<(Date, Fraction)> = [] }

fn Splits.new(ratios: [(Date, Fraction)]) -> Splits {
  var splits = Splits { ratios: SortedMap() }
  for (date, ratio) in ratios { _ = splits.ratios.put(date, ratio) }
  splits.multiply_out()
  splits
}

fn Splits.set(edit self, date: Date, ratio: Fraction) {
  _ = @ratios.put(date, ratio)
  @multiply_out()
}

fn Splits.multiply_out(edit self) {
  var product = Fraction.whole(1)
  @shares_per_unit.clear()
  for (date, ratio) in @ratios.pairs() {
    product = product.times(ratio)
    @shares_per_unit.push((date, product))
  }
}

// A date's trades and close are in the shares that its own split made.
fn Splits.scale(self, date: Date) -> read Fraction? {
  past = @shares_per_unit.partition_point(((split_on, _)) => split_on <= date)
  if past == 0 { none } else { @shares_per_unit[past - 1].1 }
}

fn Splits.units(self, shares: Fraction, date: Date) -> Fraction {
  if @scale(date) is some(scale) { shares.divided_by(scale) } else { shares }
}

fn Splits.unit_price(self, price: Fraction, date: Date) -> Fraction {
  if @scale(date) is some(scale) { price.times(scale) } else { price }
}
