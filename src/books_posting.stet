// What systems post. Posting what the books already hold changes nothing.
part of books

// How fine it may be depends on the instrument's splits, so `check_quantity` tests that.
pub type Quantity = Fraction where it.sign() > 0, "must be over 0"

pub type Ratio = Fraction
  where it.sign() > 0 and it.is_ordinary(),
    "must be over 0, with up to 9 decimal places or a denominator of up to 10,000"

pub type Price = Fraction
  where it.sign() >= 0 and it.is_ordinary(),
    "must be 0 or more, with up to 9 decimal places or a denominator of up to 10,000"

pub data Terms {
  desk: Name,
  instrument: Name,
  side: Side,
  quantity: Quantity,
  price: Price,
  date: Day,
  time: TradeTime? = none,
}

pub Terms is store.Row {
  version = 2
  fn upgrade(take old: TermsV1) -> Terms {
    Terms {
      desk: old.desk,
      instrument: old.instrument,
      side: old.side,
      quantity: old.quantity,
      price: old.price,
      date: old.date,
      time: old.time.map(time => TradeTime(time)),
    }
  }
}

data TermsV1 {
  desk: Name,
  instrument: Name,
  side: Side,
  quantity: Quantity,
  price: Price,
  date: Day,
  time: TimeOfDay? = none,
}

pub TermsV1 is store.Row

// The shares that it adds to a holding.
fn Terms.signed_quantity(self) -> Fraction {
  claim result.exact()
    == if @side is :sell { @quantity.exact().negated() } else { @quantity.exact() }

  if @side is :buy { @quantity } else { @quantity.negated() }
}

fn Terms.deal(self, id: Str) -> Deal { Deal { id, shares: @signed_quantity(), price: @price } }

// `sequence` counts the whole bank's trades in the order that they arrived, so no reply may show
// it. A cancelled trade stays, so that its id can't be used again.
pub data Trade {
  terms: Terms,
  sequence: Int,
  posted_at: Moment,
  cancelled_at: Moment? = none,
  is_time_exact: Bool = false,  // One that was saved with TermsV1 kept only the milliseconds.
}

fn Trade.was_posted_with(self, terms: Terms) -> Bool {
  claim if @is_time_exact { result == (@terms == terms) }
  claim if result { @terms == Terms { ..terms, time: @terms.time } }

  if @is_time_exact { return @terms == terms }
  @terms == Terms { ..terms, time: terms.time.map(time => time.to_the_millisecond()) }
}

// By desk and instrument, and then in the order that trades are matched.
type Place = (Text, Text, Date, Int, Int)

fn Trade.place_in_order(self) -> Place {
  nanoseconds = @terms.time?.nanoseconds else trade_time.nanoseconds_per_day
  (@terms.desk, @terms.instrument, @terms.date, nanoseconds, @sequence)
}

data TradeIndexes { in_order: store.Index<Place> }

TradeIndexes is store.Indexes<Text, Trade> {
  fn add_keys(edit self, _id: Text, trade: Trade) { @in_order.add(trade.place_in_order()) }
}

// ## Postings
// Each of these returns whether the posting was news.

pub fn Books.post_trade(edit self, id: Str, terms: Terms, stamp: Stamp) -> Bool {
  claim if succeeds {
    @trades.row(id) is some(trade) and trade.was_posted_with(terms)
  }

  claim if (old self).carries_totals_forward() { @carries_totals_forward() }

  // However often it's sent, it counts once.
  claim if (old @trades).row(id) is some(earlier) {
    identical(self, old self)
      and succeeds == earlier.was_posted_with(terms)
      and (fails or not result)
  } else {
    fails
      or (result
        and @trades.row(id) is some(new)
        and new.is_time_exact
        and new.cancelled_at is none)
  }

  // A new trade is refused only for its desk, its date, too fine a quantity or the limit on
  // instruments.
  claim if (old @trades).row(id) is none
      and (old @desks).row(terms.desk) is not none
      and calendar.has_begun(terms.date, stamp.posted_at)
      and terms.quantity.is_ordinary()
      and ((old @positions).row((terms.desk, terms.instrument)) is not none
        or (old @positions).count_under(terms.desk) < 20_000) {
    succeeds
  }

  // A report goes through the desk's positions, so a trade without one would be missed.
  claim if succeeds and result { @positions.row((terms.desk, terms.instrument)) is not none }
  claim if succeeds and result {
    @has_noted(old self, terms.desk, terms.date)
      and @replays(terms.desk, terms.instrument, terms.date)
  }

  claim if succeeds and result and (old self).is_late_for(terms.desk, terms.date) {
    @has_recorded(old self, terms.instrument, terms.desk, LatePosting {
      date: terms.date,
      change: :trade(terms.deal(id)),
      stamp,
    })
  } else {
    identical(@late_postings, old @late_postings)
  }

  if @trades.get(id) is some(earlier) {
    if earlier.was_posted_with(terms) { return false }
    fail error.with_field(error.conflict("belongs to another trade", code: "id_taken"), "id")
  }

  if not @desks.has(terms.desk) {
    fail error.with_field(error.bad_request("must name a desk"), "desk")
  }

  check_has_begun(terms.date, stamp.posted_at)
  @check_quantity(terms)
  @open_position(terms.desk, terms.instrument)
  @trades.insert(id, Trade {
    terms,
    sequence: @trades.size(),
    posted_at: stamp.posted_at,
    is_time_exact: true,
  })

  @note_for_desk(terms, :trade(terms.deal(id)), stamp)
  true
}

pub fn Books.cancel_trade(edit self, id: Str, stamp: Stamp) -> Bool {
  claim succeeds == ((old @trades).row(id) is not none)
  claim if succeeds { @trades.row(id)?.cancelled_at is not none }
  claim if (old @trades).row(id) is some(Trade { terms, cancelled_at: none, .. }) {
    @has_noted(old self, terms.desk, terms.date)
      and @replays(terms.desk, terms.instrument, terms.date)
  }

  claim if (old self).carries_totals_forward() { @carries_totals_forward() }

  claim if (old @trades).row(id) is some(Trade { terms, cancelled_at: none, .. })
      and (old self).is_late_for(terms.desk, terms.date) {
    @has_recorded(old self, terms.instrument, terms.desk, LatePosting {
      date: terms.date,
      change: :cancellation(terms.deal(id)),
      stamp,
    })
  } else {
    identical(@late_postings, old @late_postings)
  }

  trade = @trades.get(id) else fail error.with_field(error.not_found("must name a trade"), "id")
  if trade.cancelled_at is not none { return false }
  @trades.put(id, Trade { ..trade, cancelled_at: stamp.posted_at })
  @note_for_desk(trade.terms, :cancellation(trade.terms.deal(id)), stamp)
  true
}

// It replaces any other close for that instrument and date, and with no price it withdraws that.
pub fn Books.post_close(
  edit self,
  instrument: Str,
  date: Day,
  price: Price?,
  stamp: Stamp,
) -> Bool {
  claim succeeds == calendar.has_begun(date, stamp.posted_at)
  claim if succeeds { @closes.row((instrument, date)) == price }
  claim if succeeds { result == ((old @closes).row((instrument, date)) != price) }
  claim if fails or (old @closes).row((instrument, date)) == price { identical(self, old self) }

  // It leaves every other close alone, and all else that a report is worked out from.
  claim every other: (Text, Date) {
    other == (instrument, date) or @closes.row(other) == (old @closes).row(other)
  }

  claim @has_holdings_of(old self)

  // A change reaches every desk that has traded the instrument.
  claim if succeeds and (old @closes).row((instrument, date)) != price {
    every desk: Text {
      if (old @positions).row((desk, instrument)) is not none { @has_noted(old self, desk, date) }
    }
  }

  // If it's late for any of them, it's recorded with the close that it replaced.
  claim if succeeds and (old @closes).row((instrument, date)) != price {
    every desk: Text {
      if (old @positions).row((desk, instrument)) is not none
          and (old self).is_late_for(desk, date) {
        @has_recorded(old self, instrument, every_desk, LatePosting {
          date,
          change: :close((old @closes).row((instrument, date)), price),
          stamp,
        })
      }
    }
  }

  check_has_begun(date, stamp.posted_at)
  was = @closes.get((instrument, date))
  if was == price { return false }
  match price {
    some(now) => @closes.put((instrument, date), now)
    none => @closes.remove((instrument, date))
  }

  @note_for_holders(instrument, date, :close(was, price), stamp)
  true
}

// A split takes effect at the start of its date, which may be in the future. It replaces any other
// for that instrument and date, so a ratio of 1 withdraws a mistake.
pub fn Books.post_split(edit self, instrument: Str, date: Day, ratio: Ratio, stamp: Stamp) -> Bool {
  claim (@splits.row((instrument, date)) else Fraction.whole(1)) == ratio
  claim if (old @splits).row((instrument, date)) == ratio { identical(self, old self) }
  claim if (old self).carries_totals_forward() { @carries_totals_forward() }

  // A new one reaches every desk that has traded the instrument.
  claim if ((old @splits).row((instrument, date)) else Fraction.whole(1)) != ratio {
    every desk: Text {
      if (old @positions).row((desk, instrument)) is not none {
        @has_noted(old self, desk, date) and @replays(desk, instrument, date)
      }
    }
  }

  // If it's late for any of them, it's recorded with the ratio that it replaced.
  spec replaced = (old @splits).row((instrument, date)) else Fraction.whole(1)
  claim if replaced != ratio {
    every desk: Text {
      if (old @positions).row((desk, instrument)) is not none
          and (old self).is_late_for(desk, date) {
        @has_recorded(old self, instrument, every_desk, LatePosting {
          date,
          change: :split(replaced, ratio),
          stamp,
        })
      }
    }
  }

  was = @splits.get((instrument, date)) else Fraction.whole(1)
  if was == ratio { return false }
  @splits.put((instrument, date), ratio)
  @note_for_holders(instrument, date, :split(was, ratio), stamp)
  true
}

// ## What's checked

// Splits can leave a finer fraction than any that was bought, and that has to be sold too. So a
// quantity is tested with their denominators multiplied out.
fn Books.check_quantity(self, terms: Terms) {
  claim if terms.quantity.is_ordinary() { succeeds }

  if terms.quantity.is_ordinary() { return }
  splits = @splits.all().under(terms.instrument).through((terms.instrument, terms.date))
  var scaled: Fraction = terms.quantity
  for row in splits.reversed() {
    scaled = scaled.times_denominator_of(row.value())
    if scaled.is_ordinary() { return }
  }

  refusal = error.bad_request(
    "must have up to 9 decimal places or a denominator of up to 10,000, unless a split made it finer"
  )
  fail error.with_field(refusal, "quantity")
}

// A report goes through every instrument that the desk has ever traded, within one request's time
// and memory. So a desk without a limit could outgrow being read and signed off.
const max_instruments_per_desk = 20_000

fn Books.open_position(edit self, desk: Str, instrument: Str) {
  claim if (old self).carries_totals_forward() { @carries_totals_forward() }

  if @positions.has((desk, instrument)) { return }
  if @positions.count_under(desk) >= max_instruments_per_desk {
    refusal = error.conflict(
      "a desk can trade up to {max_instruments_per_desk} instruments",
      code: "too_many_instruments",
    )
    fail error.with_field(refusal, "instrument")
  }

  @positions.insert((desk, instrument), Position { signed: Balance.zero() })
}

// A trade or a price with a mistyped year would otherwise be missing from every report.
pub fn check_has_begun(date: Date, now: Moment) {
  if not calendar.has_begun(date, now) {
    fail error.with_field(error.bad_request("can't be in the future"), "date")
  }
}

// ## What a posting does to the desks

// A trade or its cancellation reaches the trade's own desk.
fn Books.note_for_desk(edit self, terms: Terms, take change: Change, stamp: Stamp) {
  claim if (old @positions).row((terms.desk, terms.instrument)) is not none {
    @positions.row((terms.desk, terms.instrument)) is not none
  }

  claim if (old self).carries_totals_forward() { @carries_totals_forward() }

  if @note_change(terms.desk, terms.instrument, terms.date, change) is :late {
    @record_late(terms.instrument, terms.desk, LatePosting { date: terms.date, change, stamp })
  }
}

// A close or a split reaches every desk that has traded its instrument.
fn Books.note_for_holders(
  edit self,
  instrument: Str,
  date: Date,
  take change: Change,
  stamp: Stamp,
) {
  claim every desk: Text {
    if (old @positions).row((desk, instrument)) is not none {
      @has_noted(old self, desk, date)
        and (change is :close(_, _) or @replays(desk, instrument, date))
    }
  }

  claim every desk: Text {
    if (old @positions).row((desk, instrument)) is not none and (old self).is_late_for(desk, date) {
      @has_recorded(old self, instrument, every_desk, LatePosting {
        date,
        change: old change,
        stamp,
      })
    }
  }

  claim if change is :close(_, _) { @has_holdings_of(old self) }
  claim if (old self).carries_totals_forward() { @carries_totals_forward() }

  holders = @positions_in(instrument)
  var is_late = false
  for done, (desk, _) in holders {
    invariant @keeps_open_days(old self)
    invariant every at in 0..done { @has_noted(old self, holders[at].0, date) }
    invariant every at in 0..done { is_late or not (old self).is_late_for(holders[at].0, date) }
    invariant if change is :close(_, _) {
      identical(@positions, old @positions)
    } else {
      every at in 0..done { @replays(holders[at].0, instrument, date) }
    }

    // This keeps the proof of every route from depending on a long search.
    invariant if (old self).carries_totals_forward() { @carries_totals_forward() }

    if @note_change(desk, instrument, date, change) is :late { is_late = true }
  }

  if is_late {
    @record_late(instrument, every_desk, LatePosting { date, change, stamp })
  }
}

fn Books.positions_in(self, instrument: Str) -> List<(Text, Text)> {
  claim every desk: Text {
    result.has((desk, instrument)) == (@positions.row((desk, instrument)) is not none)
  }

  claim every key in result { key.1 == instrument }

  @positions.all_with_key(it => it.instrument, instrument).keys()
}

type Arrival = in_time | late

// Raises the desk's revision, and drops a carried holding that the change has put out of date.
fn Books.note_change(edit self, desk: Str, instrument: Str, date: Date, change: Change) -> Arrival {
  claim (result is :late) == (old self).is_late_for(desk, date)
  claim if (old self).carries_totals_forward() { @carries_totals_forward() }

  // Postings for later days leave the revision alone, so that they don't get in a sign-off's way.
  status = @desks.get(desk) else panic("no desk is ever removed")
  if date <= status.open_day {
    @desks.put(desk, DeskStatus { ..status, revision: status.revision + 1 })
  }

  if change.moves_shares() and date <= status.last_signed_day() {
    _ = @positions.update((desk, instrument), position => { position.carried = none })
  }

  if status.has_signed_off(date) { :late } else { :in_time }
}

// Its amount isn't worked out here. That can take a replay on every desk, and a change that holds
// up the other writers for long is refused.
fn Books.record_late(edit self, instrument: Str, desk: Str, take posting: LatePosting) {
  @late_postings.insert((instrument, desk, @late_postings.size()), posting)
}
