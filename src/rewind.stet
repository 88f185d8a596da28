// One position at the end of a signed-off day, from which late postings are taken back, newest
// first, to see what each did to its profit. A replay for each would take too long.
//
// Shares are counted here as they were before any split, and are called units.
import sorted { SortedMap }
import time { Date }
import ./fraction { Fraction }
import ./late { Deal, LatePosting }
import ./money { Money, worth }

pub type Rewind {
  splits: Splits,
  closes: SortedMap<Date, Fraction>,
  cash: Money = Money.zero(),
  units: Fraction = Fraction.whole(0),
  traded: Map<Date, Fraction> = Map(),  // each date's net shares, to count again after a split
}

pub fn Rewind.new(splits: [(Date, Fraction)], closes: [(Date, Fraction)]) -> Rewind {
  var rewind = Rewind { splits: Splits(splits), closes: SortedMap() }
  for (date, price) in closes { _ = rewind.closes.put(date, price) }
  rewind
}

pub fn Rewind.add_trade(edit self, date: Date, deal: Deal, is_cancelled: Bool) {
  if not is_cancelled { @count(date, deal.shares, deal.price) }
}

fn Rewind.count(edit self, date: Date, shares: Fraction, price: Fraction) {
  @cash = @cash.minus(worth(shares, price))
  @units = @units.plus(@splits.units(shares, date))
  edit net = @traded.get_or_insert(date, Fraction.whole(0))
  net = net.plus(shares)
}

pub fn Rewind.take_back(edit self, posting: LatePosting) {
  date = posting.date
  match posting.change {
    :trade(deal) => @count(date, deal.shares.negated(), deal.price)
    :cancellation(deal) => @count(date, deal.shares, deal.price)
    :close(some(was), _) => { _ = @closes.put(date, was) }
    :close(none, _) => { _ = @closes.remove(date) }
    :split(was, _) => {
      @splits.set(date, was)
      @units = Fraction.whole(0)
      for traded_on, shares in @traded { @units = @units.plus(@splits.units(shares, traded_on)) }
    }
  }
}

// Realized plus unrealized. The position has to have a close.
pub fn Rewind.profit(edit self) -> Money {
  close = @closes.last() else panic("it has a close")
  @cash.plus(worth(@units, @splits.unit_price(close.value, close.key)))
}

// `shares_per_unit` is the product of the ratios up to each split's date.
type Splits { ratios: SortedMap<Date, Fraction>, shares_per_unit: List<(Date, Fraction)> = [] }

fn Splits.new(ratios: [(Date, Fraction)]) -> Splits {
  var splits = Splits { ratios: SortedMap() }
  for (date, ratio) in ratios { _ = splits.ratios.put(date, ratio) }
  splits.multiply_out()
  splits
}

fn Splits.set(edit self, date: Date, ratio: Fraction) {
  _ = @ratios.put(date, ratio)
  @multiply_out()
}

fn Splits.multiply_out(edit self) {
  var product = Fraction.whole(1)
  @shares_per_unit.clear()
  for (date, ratio) in @ratios.pairs() {
    product = product.times(ratio)
    @shares_per_unit.push((date, product))
  }
}

// A date's trades and close are in the shares that its own split made.
fn Splits.scale(self, date: Date) -> read Fraction? {
  past = @shares_per_unit.partition_point(((split_on, _)) => split_on <= date)
  if past == 0 { none } else { @shares_per_unit[past - 1].1 }
}

fn Splits.units(self, shares: Fraction, date: Date) -> Fraction {
  if @scale(date) is some(scale) { shares.divided_by(scale) } else { shares }
}

fn Splits.unit_price(self, price: Fraction, date: Date) -> Fraction {
  if @scale(date) is some(scale) { price.times(scale) } else { price }
}
