// One position at the end of a signed-off day, from which late postings are taken back, newest
// first, to see what each did to its profit. A replay for each would take too long.
//
// Shares are counted here as they were before any split, and are called units.
import sorted { SortedMap }
import time { Date }
import ./fraction { Fraction }
import ./late { Deal, LatePosting }
import ./money { Money, worth }

pub type Rewind {
  splits: Splits,
  closes: SortedMap<Date, Fraction>,
  cash: Money = Money.zero(),
  traded: Map<Date, Fraction> = Map(),  // each date's net shares
  units: Fraction? = none,  // their sum, once it has been needed and until a split changes it
  purchases: Lots = Lots {},
  sales: Lots = Lots {},
}

pub fn Rewind.new(splits: [(Date, Fraction)], closes: [(Date, Fraction)]) -> Rewind {
  var rewind = Rewind { splits: Splits(splits), closes: SortedMap() }
  for (date, price) in closes { _ = rewind.closes.put(date, price) }
  rewind
}

// Trades are added in the order that they're matched, before anything is taken back.
pub fn Rewind.add_trade(edit self, date: Date, deal: Deal, is_cancelled: Bool) {
  edit lots = if deal.shares.sign() > 0 { @purchases } else { @sales }
  lots.add(deal.id, Lot { date, shares: Fraction.whole(0), price: deal.price })
  if not is_cancelled { @set_counted(date, deal, true) }
}

fn Rewind.set_counted(edit self, date: Date, deal: Deal, is_counted: Bool) {
  edit lots = if deal.shares.sign() > 0 { @purchases } else { @sales }
  lots.resize(deal.id, if is_counted { deal.shares } else { Fraction.whole(0) }, @splits)
  shares = if is_counted { deal.shares } else { deal.shares.negated() }
  @cash = @cash.minus(worth(shares, deal.price))
  if edit @units is some(units) { units = units.plus(@splits.units(shares, date)) }
  edit net = @traded.get_or_insert(date, Fraction.whole(0))
  net = net.plus(shares)
}

pub fn Rewind.take_back(edit self, posting: LatePosting) {
  date = posting.date
  match posting.change {
    :trade(deal) => @set_counted(date, deal, false)
    :cancellation(deal) => @set_counted(date, deal, true)
    :close(some(was), _) => { _ = @closes.put(date, was) }
    :close(none, _) => { _ = @closes.remove(date) }
    :split(was, _) => {
      @splits.set(date, was)
      @units = none
      @purchases.close_all()
      @sales.close_all()
    }
  }
}

// Realized plus unrealized. A position with no close is worth what it cost.
pub fn Rewind.profit(edit self) -> Money {
  units = @units else @count_units()
  @units = units
  if @closes.last() is some(close) {
    return @cash.plus(worth(units, @splits.unit_price(close.value, close.key)))
  }

  edit lots = if units.sign() > 0 { @purchases } else { @sales }
  @cash.plus(lots.cost_of_newest(units, @splits))
}

fn Rewind.count_units(self) -> Fraction {
  var units = Fraction.whole(0)
  for date, shares in @traded { units = units.plus(@splits.units(shares, date)) }
  units
}

// ## What's open

// A trade that doesn't count has no shares.
data Lot { date: Date, shares: Fraction, price: Fraction }

// A position's purchases or its sales, in the order that they're matched. The oldest are closed
// first, so what's open is just enough of the newest to make up the position. Those that were last
// found open are kept, since a posting seldom opens or closes many.
type Lots {
  all: List<Lot> = [],
  places: Map<Text, Size> = Map(),  // by the trade's id
  open_count: Size = 0,
  open_cost: Money = Money.zero(),
  held: Fraction = Fraction.whole(0),    // the units that they were last to make up
  excess: Fraction = Fraction.whole(0),  // their own units, less those
}

fn Lots.add(edit self, id: Str, take lot: Lot) {
  require @open_count == 0

  @places[id] = @all.size
  @all.push(lot)
}

fn Lots.oldest_open(self) -> Int { @all.size - @open_count }

fn Lots.resize(edit self, id: Str, shares: Fraction, splits: Splits) {
  at = @places.get(id) else panic("no trade is ever removed")
  if at >= @oldest_open() {
    @tally(at, -1, splits)
    @all[at].shares = shares
    @tally(at, 1, splits)
  } else {
    @all[at].shares = shares
  }
}

// Adds a lot to the sums of what's open, or with a `sign` of -1 takes it out.
fn Lots.tally(edit self, at: Int, sign: Int, splits: Splits) {
  Lot { date, shares, price } = @all[at]
  signed = if sign > 0 { shares } else { shares.negated() }
  @excess = @excess.plus(splits.units(signed, date))
  @open_cost = @open_cost.plus(worth(signed, price))
}

fn Lots.close_all(edit self) {
  @open_count = 0
  @open_cost = Money.zero()
  @excess = @held.negated()
}

// Each lot's cost is rounded by itself, as in a Holding.
fn Lots.cost_of_newest(edit self, units: Fraction, splits: Splits) -> Money {
  if units.is_zero() { return Money.zero() }

  @excess = @excess.plus(@held.plus(units.negated()))
  @held = units

  // Close lots until the open ones fall short, and then open just enough.
  while @excess.sign() != -units.sign() {
    @tally(@oldest_open(), -1, splits)
    @open_count -= 1
  }

  while @excess.sign() == -units.sign() {
    @open_count += 1
    @tally(@oldest_open(), 1, splits)
  }

  Lot { date, shares, price } = @all[@oldest_open()]
  left = splits.units(shares, date).plus(@excess.negated())
  @open_cost.minus(worth(shares, price)).plus(worth(left, splits.unit_price(price, date)))
}

// ## Splits

// `shares_per_unit` is the product of the ratios up to each split's date.
type Splits { ratios: SortedMap<Date, Fraction>, shares_per_unit: List<(Date, Fraction)> = [] }

fn Splits.new(ratios: [(Date, Fraction)]) -> Splits {
  var splits = Splits { ratios: SortedMap() }
  for (date, ratio) in ratios { _ = splits.ratios.put(date, ratio) }
  splits.multiply_out()
  splits
}

fn Splits.set(edit self, date: Date, ratio: Fraction) {
  _ = @ratios.put(date, ratio)
  @multiply_out()
}

fn Splits.multiply_out(edit self) {
  var product = Fraction.whole(1)
  @shares_per_unit.clear()
  for (date, ratio) in @ratios.pairs() {
    product = product.times(ratio)
    @shares_per_unit.push((date, product))
  }
}

// A date's trades and close are in the shares that its own split made.
fn Splits.scale(self, date: Date) -> read Fraction? {
  past = @shares_per_unit.partition_point(((split_on, _)) => split_on <= date)
  if past == 0 { none } else { @shares_per_unit[past - 1].1 }
}

fn Splits.units(self, shares: Fraction, date: Date) -> Fraction {
  if @scale(date) is some(scale) { shares.divided_by(scale) } else { shares }
}

fn Splits.unit_price(self, price: Fraction, date: Date) -> Fraction {
  if @scale(date) is some(scale) { price.times(scale) } else { price }
}
