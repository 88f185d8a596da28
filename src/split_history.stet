// An instrument's splits, for comparing shares and prices of different dates. A share as it was
// before any split is called a unit.
import sorted { SortedMap }
import time { Date }
import ./fraction { Fraction }

// `shares_per_unit` is the product of the ratios up to each split's date.
pub type SplitHistory {
  ratios: SortedMap<Date, Fraction>,
  shares_per_unit: List<(Date, Fraction)> = [],
}

pub fn SplitHistory.new(ratios: [(Date, Fraction)]) -> SplitHistory {
  var splits = SplitHistory { ratios: SortedMap() }
  for (date, ratio) in ratios { _ = splits.ratios.put(date, ratio) }
  splits.multiply_out()
  splits
}

pub fn SplitHistory.set(edit self, date: Date, ratio: Fraction) {
  _ = @ratios.put(date, ratio)
  @multiply_out()
}

fn SplitHistory.multiply_out(edit self) {
  var product = Fraction.whole(1)
  @shares_per_unit.clear()
  for (date, ratio) in @ratios.pairs() {
    product = product.times(ratio)
    @shares_per_unit.push((date, product))
  }
}

// A date's trades and close are in the shares that its own split made.
fn SplitHistory.scale(self, date: Date) -> read Fraction? {
  past = @shares_per_unit.partition_point(((split_on, _)) => split_on <= date)
  if past == 0 { none } else { @shares_per_unit[past - 1].1 }
}

pub fn SplitHistory.units(self, shares: Fraction, date: Date) -> Fraction {
  if @scale(date) is some(scale) { shares.divided_by(scale) } else { shares }
}

pub fn SplitHistory.unit_price(self, price: Fraction, date: Date) -> Fraction {
  if @scale(date) is some(scale) { price.times(scale) } else { price }
}
