// What each late posting did to one position's profit at the end of a signed-off day, found by
// taking the postings back, newest first. It starts from the shares in the next day's report, and
// asks for older trades only to find what the open lots cost, since there may be millions.
//
// The position is counted in units, which are shares as they were before any split.
import sorted { SortedMap }
import time { Date }
import ./fraction { Fraction }
import ./late { Change, Deal, LatePosting }
import ./money { Money, worth }
import ./newest_trades { NewestTrades, PastTrade }
import ./side { Side }
import ./split_history { SplitHistory }

// What each of `postings` added to the profit at the end of the signed-off day.
//
// The next day's report counted them all, and has `shares`. `later` are the late postings that have
// arrived since, and both lists are in the order of arrival. Each call of `next_older` gives the
// next trade on that side, going back from the end of the signed-off day.
pub fn amounts_of(
  postings: [LatePosting],
  later: [LatePosting],
  shares: Fraction,
  take records: Records,
  next_older: fn(Side) -> PastTrade,
) -> List<Money> {
  for _, posting in reverse later { records.take_back(posting) }

  var position = Rewind(records, shares, counted_between(postings, later))
  var amounts = List<Money>(), value_after = position.value(next_older)
  for _, posting in reverse postings {
    position.take_back(posting)
    value_before = position.value(next_older)
    amounts.push(cash_from(posting.change).plus(value_after).minus(value_before))
    value_after = value_before
  }

  amounts.reverse()
  amounts
}

fn cash_from(change: Change) -> Money {
  match change {
    :trade(deal) => worth(deal.shares.negated(), deal.price)
    :cancellation(deal) => worth(deal.shares, deal.price)
    :close(_, _) | :split(_, _) => Money.zero()
  }
}

// Whether each trade that they name counted after all of `postings`, and before any of `later`.
fn counted_between(postings: [LatePosting], later: [LatePosting]) -> Map<Text, Bool> {
  var is_counted = Map<Text, Bool>()
  for _, posting in reverse later {
    if posting.change is :trade(deal) { is_counted[deal.id] = false }
    if posting.change is :cancellation(deal) { is_counted[deal.id] = true }
  }

  for posting in postings {
    if posting.change is :trade(deal) { is_counted[deal.id] = true }
    if posting.change is :cancellation(deal) { is_counted[deal.id] = false }
  }

  is_counted
}

// ## What's on record

// `eve` is the signed-off day, and `day` the next. The splits go up to `day`, and the closes up to
// `eve`. `traded` has each date's net shares, up to `day`. It has to cover all the trades after
// `eve`, and all since the date of any split that's to be explained.
pub type Records {
  eve: Date,
  day: Date,
  splits: SplitHistory,
  closes: SortedMap<Date, Fraction>,
  traded: Map<Date, Fraction> = Map(),
}

pub fn Records.new(
  eve: Date,
  day: Date,
  splits: [(Date, Fraction)],
  closes: [(Date, Fraction)],
) -> Records {
  var records = Records { eve, day, splits: SplitHistory(splits), closes: SortedMap() }
  for (date, price) in closes { _ = records.closes.put(date, price) }
  records
}

pub fn Records.add_trade(edit self, date: Date, shares: Fraction) {
  edit net = @traded.get_or_insert(date, Fraction.whole(0))
  net = net.plus(shares)
}

fn Records.take_back(edit self, posting: LatePosting) {
  date = posting.date
  match posting.change {
    :trade(deal) => @add_trade(date, deal.shares.negated())
    :cancellation(deal) => @add_trade(date, deal.shares)
    :close(_, _) if date > @eve => {}
    :close(some(was), _) => { _ = @closes.put(date, was) }
    :close(none, _) => { _ = @closes.remove(date) }
    :split(was, _) => @splits.set(date, was)
  }
}

fn Records.units_traded(self, is_wanted: fn(Date) -> Bool) -> Fraction {
  var units = Fraction.whole(0)
  for date, shares in @traded {
    if is_wanted(date) { units = units.plus(@splits.units(shares, date)) }
  }

  units
}

// ## The position

// The position at the end of the signed-off day, without the postings that have been taken back.
type Rewind {
  records: Records,
  units: Fraction,
  is_counted: Map<Text, Bool>,  // for each trade that a posting names, by its id
  purchases: NewestTrades = NewestTrades(),
  sales: NewestTrades = NewestTrades(),
}

// `shares` is what the records come to at the end of the next day.
fn Rewind.new(take records: Records, shares: Fraction, take is_counted: Map<Text, Bool>) -> Rewind {
  traded_next_day = records.units_traded(date => date > records.eve)
  units = records.splits.units(shares, records.day).plus(traded_next_day.negated())
  Rewind { records, units, is_counted }
}

fn Rewind.take_back(edit self, posting: LatePosting) {
  match posting.change {
    :trade(deal) => @recount(posting.date, deal, is_counted: false)
    :cancellation(deal) => @recount(posting.date, deal, is_counted: true)
    :close(_, _) => {}
    :split(was, now) => @rescale(posting.date, now.divided_by(was))
  }

  @records.take_back(posting)
}

fn Rewind.recount(edit self, date: Date, deal: Deal, is_counted: Bool) {
  @is_counted[deal.id] = is_counted
  units = @records.splits.units(deal.shares, date)
  @units = @units.plus(if is_counted { units } else { units.negated() })
  edit trades = if Side.of_shares(deal.shares) is :buy { @purchases } else { @sales }
  trades.resize(deal.id, if is_counted { deal.shares } else { Fraction.whole(0) }, @records.splits)
}

// With another ratio for a split, the shares that were traded from its date on come to `factor`
// times as many units.
fn Rewind.rescale(edit self, split_on: Date, factor: Fraction) {
  traded = @records.units_traded(date => split_on <= date <= @records.eve)
  @units = @units.plus(traded.times(factor.plus(Fraction.whole(-1))))
  @purchases.forget_open()
  @sales.forget_open()
}

// A position with no close is worth what it cost.
fn Rewind.value(edit self, next_older: fn(Side) -> PastTrade) -> Money {
  if @records.closes.last() is some(close) {
    return worth(@units, @records.splits.unit_price(close.value, close.key))
  }

  side = Side.of_shares(@units)
  edit trades = if side is :buy { @purchases } else { @sales }
  trades.cost_of(@units, @records.splits, @is_counted, () => next_older(side))
}
