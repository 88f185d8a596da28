// One desk's holding of one instrument, in which each trade closes the oldest lots first.
import server/store
import ./balance { Balance }
import ./fraction { Fraction }
import ./money { Money, worth }

// What's still open of one trade. For a short sale, both numbers are negative.
data Lot { shares: Fraction, cost: Money }

// The lots are oldest first, are all owned or all owed, and add up to `shares`.
pub type Holding { lots: Deque<Lot>, pub readonly shares: Fraction, cash: Money, realized: Money }
  claim @realized.exact() == @cash.exact() + @lots.items().sum(lot => lot.cost.exact())

pub Holding is Equal

pub fn Holding.new() -> Holding {
  Holding { lots: Deque(), shares: Fraction.whole(0), cash: Money.zero(), realized: Money.zero() }
}

// Buys shares, or sells them if they're negative. What's left once the opposite lots are closed
// opens a new lot, so one trade can swing the holding from owning to owing.
pub fn Holding.trade(edit self, shares: Fraction, price: Fraction) {
  claim @cash.exact() == (old @cash).exact() - worth(shares, price).exact()

  paid = worth(shares, price)
  (left, closed_cost) = close_oldest(edit @lots, shares)
  opened = Lot { shares: left, cost: worth(left, price) }
  paid_to_close = paid.minus(opened.cost)
  if not left.is_zero() { @lots.push_back(opened) }
  @shares = @shares.plus(shares)
  @cash = @cash.minus(paid)
  @realized = @realized.minus(paid_to_close).minus(closed_cost)
}

// Sets a trade's shares against the oldest lots on the other side. Returns the shares that are left
// over, and the cost of those that were closed.
fn close_oldest(edit lots: Deque<Lot>, shares: Fraction) -> (Fraction, Money) {
  claim result.1.exact() + lots.items().sum(lot => lot.cost.exact())
    == (old lots).items().sum(lot => lot.cost.exact())

  var left = shares, closed_cost = Money.zero()
  while lots.first() is some(oldest) and oldest.shares.sign() * left.sign() < 0 {
    net = oldest.shares.plus(left)
    if net.sign() == oldest.shares.sign() {
      kept = Lot { shares: net, cost: oldest.cost.portion(net, oldest.shares) }
      closed_cost = closed_cost.plus(oldest.cost).minus(kept.cost)
      lots.set(0, kept)
      return (Fraction.whole(0), closed_cost)
    }

    closed_cost = closed_cost.plus(oldest.cost)
    lots.pop_front()
    left = net
  }

  (left, closed_cost)
}

// Turns each share into `ratio` shares. Every lot keeps its cost and its place in the queue.
pub fn Holding.split(edit self, ratio: Fraction) {
  claim @shares.is_product(old @shares, ratio)
  claim @cash == old @cash and @realized == old @realized

  @lots = Deque.of(@lots.map(lot => Lot { ..lot, shares: lot.shares.times(ratio) }))
  @shares = @shares.times(ratio)
}

// Values the holding at a price, or at its cost if there has never been one.
pub fn Holding.balance(self, price: Fraction?) -> Balance {
  claim result.realized == @realized and result.cash == @cash
  claim if price is some(close) {
    result.value.exact() == worth(@shares, close).exact()
  } else {
    result.unrealized.exact() == 0
  }

  cost = total_cost(@lots)
  value = if price is some(close) { worth(@shares, close) } else { copy cost }
  Balance(@realized, value.minus(cost), @cash, value)
}

fn total_cost(lots: Deque<Lot>) -> Money {
  claim result.exact() == lots.items().sum(lot => lot.cost.exact())

  var cost = Money.zero()
  for at, lot in lots {
    invariant cost.exact() == lots.items()[..at].sum(each => each.cost.exact())

    cost = cost.plus(lot.cost)
  }

  cost
}

pub fn Holding.lot_count(self) -> Size { @lots.size }

data SavedHolding { lots: Deque<Lot>, shares: Fraction, cash: Money, realized: Money }
pub SavedHolding is store.Row

// A saved holding that doesn't balance isn't read back.
pub Holding is StandIn {
  fn stand_in(self) -> SavedHolding {
    SavedHolding { lots: @lots, shares: @shares, cash: @cash, realized: @realized }
  }

  fn from_stand_in(take saved: SavedHolding) -> Holding? {
    SavedHolding { lots, shares, cash, realized } = take saved
    if not realized.minus(cash).minus(total_cost(lots)).is_zero() { return none }
    Holding { lots, shares, cash, realized }
  }
}

// This is only here to be proved: splitting any holding, and dividing its price by the same ratio,
// changes neither its profit nor its value.
pub fn split_makes_no_profit(
  take holding: Holding,
  price: Fraction?,
  ratio: Fraction,
) -> ProofOnly<Bool> {
  require ratio.sign() > 0
  claim result

  spec shares = holding.shares
  before = holding.balance(price)
  holding.split(ratio)
  new_price = price.map(close => close.divided_by(ratio))
  after = holding.balance(new_price)
  if price is some(close) and new_price is some(lower) {
    proof money.worth_survives_split(shares, close, ratio, holding.shares, lower)
  }

  proof_only(
    after.realized.exact() == before.realized.exact()
      and after.unrealized.exact() == before.unrealized.exact()
      and after.value.exact() == before.value.exact()
  )
}
