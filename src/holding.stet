// One desk's holding of one instrument, in which each trade closes the oldest lots first.
part proofs/holding

import server/store
import ./balance { Balance }
import ./fraction { Fraction }
import ./money { Money, exact_worth, worth }
import ./rational { Rational }

// What's still open of one trade, and its price after any splits. A short sale's shares are
// negative.
data Lot { shares: Fraction, price: Fraction }

spec fn Lot.exact_cost(self) -> Int { exact_worth(@shares.exact(), @price.exact()) }

// It's rounded from the exact price each time, so that no error builds up as a lot is sold in
// parts.
fn Lot.cost(self) -> Money {
  claim result.exact() == @exact_cost()

  worth(@shares, @price)
}

// The lots are oldest first, are all owned or all owed, and add up to `shares`.
pub type Holding { lots: Deque<Lot>, pub readonly shares: Fraction, cash: Money, realized: Money }
  claim @realized.exact() == @cash.exact() + @lots.items().sum(lot => lot.exact_cost())
  claim are_on_side(@lots.items(), @shares.exact().sign())
  claim shares_in(@lots.items()) == @shares.exact()

pub Holding is Equal

pub spec fn Holding.exact_cash(self) -> Int { @cash.exact() }
pub spec fn Holding.exact_realized(self) -> Int { @realized.exact() }

// Whether the lots are all owned, if `side` is 1, or all owed, if it's -1. No lot is empty.
spec fn are_on_side(lots: [Lot], side: Int) -> Bool {
  every lot in lots { lot.shares.exact().sign() == side and side != 0 }
}

spec fn shares_in(lots: [Lot]) -> Rational {
  oldest = lots.first() else return rational.zero()
  oldest.shares.exact().plus(shares_in(lots[1..]))
}

pub fn Holding.new() -> Holding {
  Holding { lots: Deque(), shares: Fraction.whole(0), cash: Money.zero(), realized: Money.zero() }
}

// Buys shares, or sells them if they're negative. What's left once the opposite lots are closed
// opens a new lot, so one trade can swing the holding from owning to owing.
pub fn Holding.trade(edit self, shares: Fraction, price: Fraction) {
  claim @cash.exact() == (old @cash).exact() - exact_worth(shares.exact(), price.exact())
  claim @shares.exact() == (old @shares).exact().plus(shares.exact())

  // Adding to a holding puts a lot at the back, and leaves the others alone.
  claim if shares.sign() != 0 and (old @shares).sign() != -shares.sign() {
    @lots.items() == (old @lots).items() + [Lot { shares, price }]
  }

  // Reducing it takes from the oldest lots.
  claim if shares.sign() == 0 or @shares.sign() != shares.sign() {
    are_newest_of(@lots.items(), (old @lots).items())
  }

  // Swinging it closes every lot, and opens one at the trade's price.
  claim if @shares.sign() * (old @shares).sign() < 0 {
    @lots.items().size == 1 and @lots.items()[0].price == price
  }

  paid = worth(shares, price)
  spec side = @shares.exact().sign()
  (left, closed_cost) = close_oldest(edit @lots, shares, proof_only(side))
  spec rest = @lots.items()
  opened = Lot { shares: left, price }
  paid_to_close = paid.minus(opened.cost())
  spec newest = opened
  proof after_closing(rest, side, newest)
  if not left.is_zero() { @lots.push_back(opened) }
  prove if left.is_zero() { newest.exact_cost() == 0 }

  // The lots are now those that weren't closed, and then any that the trade opened.
  prove @lots.items() == if left.is_zero() { rest } else { rest + [newest] }
  @shares = @shares.plus(shares)
  @cash = @cash.minus(paid)
  @realized = @realized.minus(paid_to_close).minus(closed_cost)
}

// Whether `left` is `lots` without some of the oldest. Only the oldest that's left may have been
// part closed, and then it has kept its price.
spec fn are_newest_of(left: [Lot], lots: [Lot]) -> Bool {
  closed = lots.size - left.size
  oldest = left.first() else return true
  closed >= 0
    and left[1..] == lots[closed + 1..]
    and (oldest == lots[closed] or oldest.is_part_of(lots[closed]))
}

spec fn Lot.is_part_of(self, whole: Lot) -> Bool {
  @shares.exact().is_between(rational.zero(), whole.shares.exact()) and @price == whole.price
}

// Sets a trade's shares against the oldest lots on the other side. Returns the shares that are left
// over, and the cost of those that were closed.
fn close_oldest(
  edit lots: Deque<Lot>,
  shares: Fraction,
  side: ProofOnly<Int>,
) -> (Fraction, Money) {
  proved require are_on_side(lots.items(), side)
  claim are_on_side(lots.items(), side)
  claim shares_in(lots.items()).plus(result.0.exact())
    == shares_in((old lots).items()).plus(shares.exact())
  claim are_newest_of(lots.items(), (old lots).items())
  claim result.0.exact().sign() == 0 or result.0.exact().sign() == shares.exact().sign()
  claim if shares.exact().sign() * side >= 0 or (old lots).items().size == 0 {
    lots.items() == (old lots).items() and result.0 == shares
  }

  claim lots.items().size == 0 or result.0.exact().sign() * side >= 0
  claim result.1.exact() + lots.items().sum(lot => lot.exact_cost())
    == (old lots).items().sum(lot => lot.exact_cost())

  var left = shares, closed_cost = Money.zero()
  while lots.first() is some(oldest) and oldest.shares.sign() * left.sign() < 0 {
    // The prover can find this one, but only by a long search.
    invariant closed_cost.exact() + lots.items().sum(lot => lot.exact_cost())
      == (old lots).items().sum(lot => lot.exact_cost())

    // So far, only whole lots have been closed, and all from the front.
    invariant lots.items().size <= (old lots).items().size
      and lots.items() == (old lots).items()[(old lots).items().size - lots.items().size..]
    invariant shares_in(lots.items()).plus(left.exact())
      == shares_in((old lots).items()).plus(shares.exact())

    spec newer = lots.items()[1..]
    proof netting_keeps_total(oldest.shares.exact(), shares_in(newer), left.exact())
    proof rational.sum_of_opposites(oldest.shares.exact(), left.exact())
    net = oldest.shares.plus(left)
    if net.sign() == oldest.shares.sign() {
      kept = Lot { ..oldest, shares: net }
      closed_cost = closed_cost.plus(oldest.cost()).minus(kept.cost())
      lots.set(0, kept)
      prove lots.items()[1..] == newer
      return (Fraction.whole(0), closed_cost)
    }

    closed_cost = closed_cost.plus(oldest.cost())
    lots.pop_front()
    left = net
  }

  (left, closed_cost)
}

// Turns each share into `ratio` shares. Every lot keeps its cost and its place in the queue.
pub fn Holding.split(edit self, ratio: Fraction) {
  require ratio.sign() > 0
  claim @shares.exact() == (old @shares).exact().times(ratio.exact())
  claim @cash == old @cash and @realized == old @realized
  claim are_split(@lots.items(), (old @lots).items(), ratio.exact())

  spec before = @lots.items()
  split_lots(edit @lots, ratio)
  proof splitting_scales(before, @lots.items(), ratio.exact(), @shares.exact().sign())
  proof rational.sign_of_product(@shares.exact(), ratio.exact())
  @shares = @shares.times(ratio)
}

// Whether these are the same lots in the same order, each with `ratio` times the shares, and a
// price that's as much lower.
spec fn are_split(after: [Lot], before: [Lot], ratio: Rational) -> Bool {
  after.size == before.size
    and every at in 0..before.size { after[at].is_split_of(before[at], ratio) }
}

spec fn Lot.is_split_of(self, before: Lot, ratio: Rational) -> Bool {
  @shares.exact() == before.shares.exact().times(ratio)
    and @price.exact().times(ratio) == before.price.exact()
    and @exact_cost() == before.exact_cost()
}

fn Lot.split(self, ratio: Fraction) -> Lot {
  require ratio.sign() > 0
  claim result.is_split_of(self, ratio.exact())

  price = @price.divided_by(ratio)
  proof rational.ratio_moves_over(@shares.exact(), ratio.exact(), price.exact())
  Lot { shares: @shares.times(ratio), price }
}

fn split_lots(edit lots: Deque<Lot>, ratio: Fraction) {
  require ratio.sign() > 0
  claim are_split(lots.items(), (old lots).items(), ratio.exact())

  spec before = lots.items()
  for done in 0..lots.size {
    invariant every at in done..before.size { lots.items()[at] == before[at] }
    invariant every at in 0..done { lots.items()[at].is_split_of(before[at], ratio.exact()) }

    lots.set(done, lots[done].split(ratio))
  }
}

// Values the holding at a price, or at its cost if there has never been one.
pub fn Holding.balance(self, price: Fraction?) -> Balance {
  claim result.realized == @realized and result.cash == @cash
  claim if price is some(close) {
    result.value.exact() == exact_worth(@shares.exact(), close.exact())
  } else {
    result.unrealized.exact() == 0
  }

  cost = @realized.minus(@cash)  // This is the open lots' cost, by the type's first claim.
  value = if price is some(close) { worth(@shares, close) } else { copy cost }
  Balance(@realized, value.minus(cost), @cash, value)
}

fn total_cost(lots: Deque<Lot>) -> Money {
  claim result.exact() == lots.items().sum(lot => lot.exact_cost())

  var cost = Money.zero()
  for at, lot in lots {
    invariant cost.exact() == lots.items()[..at].sum(each => each.exact_cost())

    cost = cost.plus(lot.cost())
  }

  cost
}

fn total_shares(lots: Deque<Lot>) -> fraction.Total {
  claim result.exact() == shares_in(lots.items())

  var shares = fraction.Total()
  for at, lot in lots {
    invariant shares.exact() == shares_in(lots.items()[..at])

    proof adding_a_lot(lots.items()[..at], lot)
    shares.add(lot.shares)
  }

  shares
}

pub fn Holding.lot_count(self) -> Size { @lots.size }

// What the store may add to a lot's two numbers.
const max_bytes_around_lot = 16

// At least the bytes that its lots take when they're saved. Each split makes their numbers longer.
pub fn Holding.max_lot_bytes(self) -> Int {
  var bytes = 0
  for lot in @lots {
    bytes += lot.shares.max_text_size() + lot.price.max_text_size() + max_bytes_around_lot
  }

  bytes
}

data SavedHolding { lots: Deque<Lot>, shares: Fraction, cash: Money, realized: Money }
pub SavedHolding is store.Row

// A saved holding isn't read back unless it balances, and its lots are on one side and add up.
pub Holding is StandIn {
  fn stand_in(self) -> SavedHolding {
    SavedHolding { lots: @lots, shares: @shares, cash: @cash, realized: @realized }
  }

  fn from_stand_in(take saved: SavedHolding) -> Holding? {
    claim (result is not none)
      == (saved.realized.exact()
          == saved.cash.exact() + saved.lots.items().sum(lot => lot.exact_cost())
        and are_on_side(saved.lots.items(), saved.shares.exact().sign())
        and shares_in(saved.lots.items()) == saved.shares.exact())

    SavedHolding { lots, shares, cash, realized } = take saved
    if not realized.minus(cash).minus(total_cost(lots)).is_zero() { return none }
    if not lots.all(lot => lot.shares.sign() * shares.sign() > 0) { return none }
    if not total_shares(lots).is_equal_to(shares) { return none }
    Holding { lots, shares, cash, realized }
  }
}
