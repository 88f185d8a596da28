// Working out a day's report from what has been posted.
part of books

// Only the day to sign off next has a revision.
pub data DeskDay { report: Report, signature: Signature? = none, revision: Int? = none }

pub fn Books.day(self, reader: DeskReader, day: Day) -> DeskDay {
  claim if @signed_days.row((reader.desk, day)) is some(signed) {
    succeeds
      and @has_saved(reader.desk, day, signed, result.report)
      and result.signature == signed.signature
      and result.revision is none
  }

  claim if succeeds and result.signature is none {
    @desks.row(reader.desk) is some(status)
      and result.revision == if day == status.open_day { some(status.revision) } else { none }
  }

  // No profit is lost or counted twice. With the signed-off days, the first open day makes up the
  // whole profit to date, and no later day has corrections.
  claim if succeeds and result.signature is none {
    result.report.adds_up()
      and if @desks.row(reader.desk)?.open_day == day {
        not @carries_totals_forward()
          or @signed_totals(reader.desk) + result.report.profit.total.exact()
            == result.report.to_date.exact_profit()
      } else {
        result.report.profit.corrections.exact() == 0
      }
  }

  if @signed_days.get((reader.desk, day)) is some(signed) {
    return DeskDay { report: @signed_report(reader.desk, day, signed), signature: signed.signature }
  }

  status = error.found(@desks.get(reader.desk))
  if day < status.first_day { fail error.not_found("that's before the desk's first day") }
  check_has_report(day)
  revision: Int? = if day == status.open_day { status.revision } else { none }
  DeskDay { report: @work_out(reader.desk, status, day), revision }
}

pub fn check_has_report(day: Date) {
  if not calendar.is_weekday(day) { fail error.not_found("a weekend is in Monday's report") }
}

// The report of a day that isn't signed off.
fn Books.work_out(self, desk: Str, status: DeskStatus, day: Date) -> Report {
  claim result.adds_up()
  claim if day == status.open_day {
    result.profit.total.exact() == result.to_date.exact_profit() - @signed_balances(desk)
  } else {
    result.profit.corrections.exact() == 0
  }

  var report = Report()
  keys = @position_keys(desk)
  for done, key in keys {
    invariant if day == status.open_day {
      report.to_date.exact_profit() - report.profit.total.exact()
        == keys[..done].sum(each => @signed_balance(each))
    } else {
      report.profit.corrections.exact() == 0
    }

    (instrument, position) = (key.1, @positions.get(key) else panic("its key was just listed"))
    movement = @movement_on(desk, status, instrument, position, day)
    report.add(movement.line(instrument), movement.reported, movement.held_shares)
  }

  report
}

// Each of the desk's positions, once.
fn Books.position_keys(self, desk: Str) -> List<(Text, Text)> {
  claim result.sum(key => @signed_balance(key)) == @signed_balances(desk)

  keys = @positions.all().under(desk).keys()
  prove @positions.entries().all_distinct(row => row.0)
  proof keys_cover_rows(self, desk, @positions.entries(), keys)
  keys
}

// How a position moves on a day that isn't signed off, which covers all that's dated after the
// weekday before it.
fn Books.movement_on(
  self,
  desk: Str,
  status: DeskStatus,
  instrument: Str,
  position: Position,
  day: Date,
) -> Movement {
  // Corrections belong to the first open day alone.
  claim if day == status.open_day {
    result.counted() == position.signed.exact_profit()
  } else {
    result.corrections() == 0
  }

  eve = calendar.previous_weekday(day)
  (holding, mark) = @standing(desk, status, instrument, position, eve)
  var movement =
    Movement(holding, mark, if day == status.open_day { position.signed } else { none })
  @replay(edit movement, desk, instrument, eve, day)
  movement
}

// A position's holding and mark at the end of `end`, which isn't before the last signed-off day.
fn Books.standing(
  self,
  desk: Str,
  status: DeskStatus,
  instrument: Str,
  position: Position,
  end: Date,
) -> (Holding, Mark?) {
  start = if position.carried is none { calendar.before_all } else { status.last_signed_day() }
  (holding, mark) = (position.carried else Holding(), @mark(instrument, start))
  if start == end { return (holding, mark) }

  var past = Movement(holding, mark, none)
  @replay(edit past, desk, instrument, start, end)
  (past.holding, past.mark)
}

// Brings a position from the end of `start` to the end of `end`. A day's split comes before its
// trades.
fn Books.replay(self, edit movement: Movement, desk: Str, instrument: Str, start: Date, end: Date) {
  claim movement.counted() == (old movement).counted()
  claim movement.corrections() == (old movement).corrections()

  // However many splits there are, it takes a trade or a close to make a profit.
  claim if Movement.trade.calls.size == 0 and Movement.close_at.calls.size == 0 {
    movement.has_figures_of(old movement)
  }

  var news = Deque.of(@market_news(instrument, start, end))
  in_order = @trades.all_by(it => it.in_order)
  for row in in_order.after((desk, instrument, start)).through((desk, instrument, end)) {
    Trade { terms, cancelled_at, .. } = row.value()
    if cancelled_at is not none { continue }
    while news.first() is some((date, item)) and date <= terms.date {
      apply(edit movement, date, item)
      news.pop_front()
    }

    movement.trade(terms.signed_quantity(), terms.price)
  }

  for (date, item) in news { apply(edit movement, date, item) }
}

type News = split(Ratio) | close(Price)

fn apply(edit movement: Movement, date: Date, news: News) {
  match news {
    :split(ratio) => movement.split(ratio)
    :close(price) => movement.close_at(date, price)
  }
}

// The splits and the last close that are dated after `start`, up to `end`, in order. A day's close
// is in new shares, so it comes after that day's split.
fn Books.market_news(self, instrument: Str, start: Date, end: Date) -> List<(Date, News)> {
  splits = @splits.all().after((instrument, start)).through((instrument, end))
  var news = splits.map(row => (row.key().1, News.split(row.value())))
  if @latest_close(instrument, end) is some((date, price)) and date > start {
    news.insert(news.count(((split_on, _)) => split_on <= date), (date, :close(price)))
  }

  news
}

fn Books.latest_close(self, instrument: Str, day: Date) -> (Date, Price)? {
  latest = @closes.all().under(instrument).through((instrument, day)).reversed().limit(1).to_list()
  ((_, date), price) = try latest.first()
  (date, price)
}

fn Books.mark(self, instrument: Str, day: Date) -> Mark? {
  (date, price) = try @latest_close(instrument, day)
  var mark = Mark { price, date }
  for row in @splits.all().after((instrument, date)).through((instrument, day)) {
    mark.split(row.value())
  }

  mark
}
