// Working out a day's report from what has been posted.
part of books

// Only the day to sign off next has a revision.
pub data DeskDay { report: Report, signature: Signature? = none, revision: Int? = none }

pub fn Books.day(self, reader: DeskReader, day: Day) -> DeskDay {
  claim if @signed_days.row((reader.desk, day)) is some(signed) {
    succeeds
      and @has_saved(reader.desk, day, signed, result.report)
      and result.signature == signed.signature
      and result.revision is none
  }

  // No profit is lost or counted twice. With the signed-off days, the first open day makes up the
  // whole profit to date, and no later day has corrections.
  claim if succeeds and result.signature is none {
    result.report.adds_up()
      and if @desks.row(reader.desk)?.open_day == day {
        not @carries_totals_forward()
          or @signed_totals(reader.desk) + result.report.profit.total.exact()
            == result.report.to_date.exact_profit()
      } else {
        result.report.profit.corrections.exact() == 0
      }
  }

  if @signed_days.get((reader.desk, day)) is some(signed) {
    return DeskDay { report: @signed_report(reader.desk, day, signed), signature: signed.signature }
  }

  status = error.found(@desks.get(reader.desk))
  if day < status.first_day { fail error.not_found("that's before the desk's first day") }
  check_has_report(day)
  draft = @work_out(reader.desk, status, day)
  Draft { report, revision, .. } = take draft
  DeskDay { report, revision }
}

pub fn check_has_report(day: Date) {
  if not calendar.is_weekday(day) { fail error.not_found("a weekend is in Monday's report") }
}

// An open day's report, with the positions that signing it off would change. Only the day to sign
// off next has a revision, and its total is exactly what those changes add to the signed balances.
pub type Draft {
  revision: Int?,
  report: Report,
  changes: List<PositionChange>,
  lots_to_save: Int = 0,
  bytes_to_save: Int = 0,
}
  claim @report.adds_up()
  claim @revision is none or @report.profit.total.exact() == @changes.sum(change => change.gain())

data PositionChange { instrument: Text, was_signed: Balance, position: Position }

spec fn PositionChange.gain(self) -> Int {
  @position.signed.exact_profit() - @was_signed.exact_profit()
}

// These keep a sign-off short, and each position within the store's 64 MiB for a row. A holding
// that doesn't fit isn't carried, and is replayed from its first trade until a later sign-off has
// room.
const max_lots_to_save = 200_000
const max_bytes_to_save = 60 << 20

fn Draft.add(edit self, instrument: Str, was: Position, movement: Movement) {
  proved require @revision is none or movement.counted() == was.signed.exact_profit()
  claim @revision == old @revision
  claim @report.to_date.exact_profit() == (old @report).to_date.exact_profit() + movement.to_date()
  claim @report.profit.total.exact()
    == (old @report).profit.total.exact() + movement.to_date() - movement.counted()
  claim @report.profit.market.exact() == (old @report).profit.market.exact() + movement.market()
  claim @report.profit.corrections.exact()
    == (old @report).profit.corrections.exact() + movement.corrections()

  line = movement.line(instrument)
  @report.add(line, movement.reported, movement.held_shares)
  var position = Position { signed: line.to_date, carried: movement.holding }
  if position == was { return }
  (lots, bytes) = (movement.holding.lot_count(), movement.holding.max_lot_bytes())
  if @lots_to_save + lots <= max_lots_to_save and @bytes_to_save + bytes <= max_bytes_to_save {
    @lots_to_save += lots
    @bytes_to_save += bytes
  } else {
    position.carried = none
  }

  @changes.push(PositionChange { instrument, was_signed: was.signed, position })
}

// The day has to be open. Its report covers all that's dated after the weekday before it.
fn Books.work_out(self, desk: Str, status: DeskStatus, day: Date) -> Draft {
  claim if day == status.open_day {
    result.revision == status.revision
      and result.report.profit.total.exact()
        == result.report.to_date.exact_profit() - @signed_balances(desk)
  } else {
    result.revision is none and result.report.profit.corrections.exact() == 0
  }

  // Corrections belong to the first open day alone.
  is_next = day == status.open_day
  eve = calendar.previous_weekday(day)
  revision: Int? = if is_next { status.revision } else { none }
  var draft = Draft { revision, report: Report(), changes: [] }
  keys = @position_keys(desk)
  for done, key in keys {
    invariant if is_next {
      draft.report.to_date.exact_profit() - draft.report.profit.total.exact()
        == keys[..done].sum(each => @signed_balance(each))
    } else {
      draft.report.profit.corrections.exact() == 0
    }

    (instrument, position) = (key.1, @positions.get(key) else panic("its key was just listed"))
    (holding, mark) = @standing(desk, status, instrument, position, eve)
    var movement = Movement(holding, mark, if is_next { position.signed } else { none })
    @replay(edit movement, desk, instrument, eve, day)
    draft.add(instrument, position, movement)
  }

  draft
}

// Each of the desk's positions, once.
fn Books.position_keys(self, desk: Str) -> List<(Text, Text)> {
  claim result.sum(key => @signed_balance(key)) == @signed_balances(desk)

  keys = @positions.all().under(desk).keys()
  prove @positions.entries().all_distinct(row => row.0)
  proof keys_cover_rows(self, desk, @positions.entries(), keys)
  keys
}

// A position's holding and mark at the end of `end`, which isn't before the last signed-off day.
fn Books.standing(
  self,
  desk: Str,
  status: DeskStatus,
  instrument: Str,
  position: Position,
  end: Date,
) -> (Holding, Mark?) {
  start = if position.carried is none { calendar.before_all } else { status.last_signed_day() }
  (holding, mark) = (position.carried else Holding(), @mark(instrument, start))
  if start == end { return (holding, mark) }

  var past = Movement(holding, mark, none)
  @replay(edit past, desk, instrument, start, end)
  (past.holding, past.mark)
}

// Brings a position from the end of `start` to the end of `end`. A day's split comes before its
// trades.
fn Books.replay(self, edit movement: Movement, desk: Str, instrument: Str, start: Date, end: Date) {
  claim movement.counted() == (old movement).counted()
  claim movement.corrections() == (old movement).corrections()

  // However many splits there are, it takes a trade or a close to make a profit.
  claim if Movement.trade.calls.size == 0 and Movement.close_at.calls.size == 0 {
    movement.has_figures_of(old movement)
  }

  var news = Deque.of(@market_news(instrument, start, end))
  in_order = @trades.all_by(it => it.in_order)
  for row in in_order.after((desk, instrument, start)).through((desk, instrument, end)) {
    Trade { terms, cancelled_at, .. } = row.value()
    if cancelled_at is not none { continue }
    while news.first() is some((date, item)) and date <= terms.date {
      apply(edit movement, date, item)
      news.pop_front()
    }

    movement.trade(terms.signed_quantity(), terms.price)
  }

  for (date, item) in news { apply(edit movement, date, item) }
}

type News = split(Ratio) | close(Price)

fn apply(edit movement: Movement, date: Date, news: News) {
  match news {
    :split(ratio) => movement.split(ratio)
    :close(price) => movement.close_at(date, price)
  }
}

// The splits and the last close that are dated after `start`, up to `end`, in order. A day's close
// is in new shares, so it comes after that day's split.
fn Books.market_news(self, instrument: Str, start: Date, end: Date) -> List<(Date, News)> {
  splits = @splits.all().after((instrument, start)).through((instrument, end))
  var news = splits.map(row => (row.key().1, News.split(row.value())))
  if @latest_close(instrument, end) is some((date, price)) and date > start {
    news.insert(news.count(((split_on, _)) => split_on <= date), (date, :close(price)))
  }

  news
}

fn Books.latest_close(self, instrument: Str, day: Date) -> (Date, Price)? {
  latest = @closes.all().under(instrument).through((instrument, day)).reversed().limit(1).to_list()
  ((_, date), price) = try latest.first()
  (date, price)
}

fn Books.mark(self, instrument: Str, day: Date) -> Mark? {
  (date, price) = try @latest_close(instrument, day)
  var mark = Mark { price, date }
  for row in @splits.all().after((instrument, date)).through((instrument, day)) {
    mark.split(row.value())
  }

  mark
}
