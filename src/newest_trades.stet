// What a position's open lots cost, found without replaying it. The oldest lots are closed first,
// so what's open is just enough of the newest purchases, or sales, to make up the position.
import time { Date }
import ./fraction { Fraction }
import ./late { Deal }
import ./money { Money, worth }
import ./split_history { SplitHistory }

pub data PastTrade { date: Date, deal: Deal, is_cancelled: Bool }

// A whole trade, as it was made. It has no shares while it doesn't count.
data CountedTrade { date: Date, shares: Fraction, price: Fraction }

// A position's purchases or its sales, newest first, as far back as they've been needed.
//
// The first `open_count` made up the last position that was asked about, which was `needed_units`.
// The next answer starts from those, since a posting seldom opens or closes many. They come to
// `spare_units` more than was needed. That's kept in place of their sum, because its sign says
// whether they're enough, and comparing two long fractions for each trade would be slow.
pub type NewestTrades {
  trades: List<CountedTrade> = [],
  places: Map<Text, Size> = Map(),  // by id, for the trades that a posting names
  open_count: Size = 0,
  open_cost: Money = Money.zero(),  // of those trades, whole
  needed_units: Fraction = Fraction.whole(0),
  spare_units: Fraction = Fraction.whole(0),
}

pub fn NewestTrades.new() -> NewestTrades { NewestTrades {} }

// What the lots that make up `units` cost, each rounded by itself as in a Holding. `is_counted`
// says, by id, whether each trade that a posting names counts for now.
pub fn NewestTrades.cost_of(
  edit self,
  units: Fraction,
  splits: SplitHistory,
  is_counted: Map<Text, Bool>,
  next_older: fn() -> PastTrade,
) -> Money {
  if units.is_zero() { return Money.zero() }

  @spare_units = @spare_units.plus(@needed_units.plus(units.negated()))
  @needed_units = units

  // Close trades until the open ones fall short, and then open just enough.
  while not @falls_short() {
    @open_count -= 1
    @tally(@open_count, -1, splits)
  }

  while @falls_short() {
    while @open_count == @trades.size { @add_older(next_older(), is_counted) }
    @tally(@open_count, 1, splits)
    @open_count += 1
  }

  // The spare units are the part of the oldest that has been closed.
  CountedTrade { date, shares, price } = @trades[@open_count - 1]
  left = splits.units(shares, date).plus(@spare_units.negated())
  @open_cost.minus(worth(shares, price)).plus(worth(left, splits.unit_price(price, date)))
}

// Gives a trade that a posting names these shares, if it has been read yet.
pub fn NewestTrades.resize(edit self, id: Str, shares: Fraction, splits: SplitHistory) {
  at = @places.get(id) else return
  if at < @open_count {
    @tally(at, -1, splits)
    @trades[at].shares = shares
    @tally(at, 1, splits)
  } else {
    @trades[at].shares = shares
  }
}

// For when the splits have changed, and the open trades' units with them.
pub fn NewestTrades.forget_open(edit self) {
  @open_count = 0
  @open_cost = Money.zero()
  @needed_units = Fraction.whole(0)
  @spare_units = Fraction.whole(0)
}

fn NewestTrades.falls_short(self) -> Bool { @spare_units.sign() == -@needed_units.sign() }

// A cancelled trade that no posting names will never count, so it isn't kept.
fn NewestTrades.add_older(edit self, trade: PastTrade, is_counted: Map<Text, Bool>) {
  PastTrade { date, deal, is_cancelled } = trade
  if is_counted.get(deal.id) is some(counts) {
    @places[deal.id] = @trades.size
    shares = if counts { deal.shares } else { Fraction.whole(0) }
    @trades.push(CountedTrade { date, shares, price: deal.price })
  } else if not is_cancelled {
    @trades.push(CountedTrade { date, shares: deal.shares, price: deal.price })
  }
}

// Adds a trade to the sums of what's open, or with a `sign` of -1 takes it out.
fn NewestTrades.tally(edit self, at: Int, sign: Int, splits: SplitHistory) {
  CountedTrade { date, shares, price } = @trades[at]
  signed = if sign > 0 { shares } else { shares.negated() }
  @spare_units = @spare_units.plus(splits.units(signed, date))
  @open_cost = @open_cost.plus(worth(signed, price))
}
