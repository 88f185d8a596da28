// What `State.rules` asks about a change to the books.
part of books

pub fn Books.keeps_signed_days(self, before: Books) -> Bool {
  @signed_days.all_old_rows(before.signed_days, _ => false)
    and @signed_lines.all_old_rows(before.signed_lines, _ => false)
    and @signed_sold_out.all_old_rows(before.signed_sold_out, _ => false)
}

pub fn Books.signs_nothing(self, before: Books) -> Bool {
  @signed_days.all_changes(before.signed_days, (_, _, _) => false)
    and @signed_lines.all_changes(before.signed_lines, (_, _, _) => false)
    and @signed_sold_out.all_changes(before.signed_sold_out, (_, _, _) => false)
}

pub fn Books.posts_nothing(self, before: Books) -> Bool {
  @trades.all_changes(before.trades, (_, _, _) => false)
    and @closes.all_changes(before.closes, (_, _, _) => false)
    and @splits.all_changes(before.splits, (_, _, _) => false)
    and @late_postings.all_changes(before.late_postings, (_, _, _) => false)
}

pub fn Books.keeps_late_postings(self, before: Books) -> Bool {
  @late_postings.all_old_rows(before.late_postings, _ => false)
}

// All that may happen to a trade is to be cancelled, once.
pub fn Books.keeps_trades(self, before: Books) -> Bool {
  @trades.all_changes(before.trades, (_, old_trade, new_trade) => match (old_trade, new_trade) {
    (none, _) => true
    (some(_), none) => false
    (some(was), some(trade)) =>
      was.cancelled_at is none and trade.terms == was.terms and trade.sequence == was.sequence
  })
}

// This keeps a revision that was read for one day from signing off another.
pub fn Books.raises_revisions(self, before: Books) -> Bool {
  @desks.all_changes(before.desks, (_, old_status, new_status) => match (old_status, new_status) {
    (none, _) => true
    (some(_), none) => false
    (some(was), some(status)) => status.revision > was.revision
  })
}

// Whether the desk's revision has gone up, unless `date` is too late to affect its open day.
spec fn Books.has_noted(self, before: Books, desk: Str, date: Date) -> Bool {
  before.desks.row(desk) is some(was)
    and @desks.row(desk) is some(status)
    and (date > was.open_day or status.revision > was.revision)
}

// Whether a posting with that date is late for the desk.
spec fn Books.is_late_for(self, desk: Str, date: Date) -> Bool {
  @desks.row(desk) is some(status)
    and status.first_day != status.open_day
    and date <= calendar.previous_weekday(status.open_day)
}

// Whether this is the one late posting that has been recorded since.
spec fn Books.has_recorded(
  self,
  before: Books,
  instrument: Str,
  desk: Str,
  posting: LatePosting,
) -> Bool {
  @late_postings.row((instrument, desk, before.late_postings.size())) == posting
    and @late_postings.size() == before.late_postings.size() + 1
}

// Whether each desk has the same first and open days, and no lower a revision.
spec fn Books.keeps_open_days(self, before: Books) -> Bool {
  every desk: Text {
    match (before.desks.row(desk), @desks.row(desk)) {
      (some(was), some(status)) => status.first_day == was.first_day
        and status.open_day == was.open_day
        and status.revision >= was.revision
      (none, none) => true
      else => false
    }
  }
}

// Whether all that reports are worked out from is the same, apart from the closes.
spec fn Books.has_holdings_of(self, before: Books) -> Bool {
  identical(@trades, before.trades)
    and identical(@splits, before.splits)
    and identical(@positions, before.positions)
    and identical(@signed_days, before.signed_days)
    and identical(@signed_lines, before.signed_lines)
    and identical(@signed_sold_out, before.signed_sold_out)
    and @keeps_open_days(before)
}

// Whether the position's reports go back over `date`, and don't start from a holding after it.
spec fn Books.replays(self, desk: Str, instrument: Str, date: Date) -> Bool {
  @desks.row(desk) is some(status)
    and (date > status.last_signed_day() or @positions.row((desk, instrument))?.carried is none)
}

// Whether this is the report that's saved for a signed-off day, in its row and its lists' rows.
spec fn Books.has_saved(self, desk: Str, day: Date, signed: SignedDay, report: Report) -> Bool {
  in_row = signed.summary.legacy_lines.size
  report.profit == signed.summary.profit
    and report.to_date == signed.summary.to_date
    and report.closed_earlier == signed.summary.closed_earlier
    and report.lines.size == in_row + signed.line_count
    and report.lines[..in_row] == signed.summary.legacy_lines
    and day_lists.holds(@signed_lines, desk, day, report.lines[in_row..])
    and report.sold_out.size == signed.sold_out_count
    and day_lists.holds(@signed_sold_out, desk, day, report.sold_out)
}

// The profit that a desk's signed-off days have reported, in cents.
spec fn Books.signed_totals(self, desk: Str) -> Int {
  @signed_days.entries()
    .sum(row => if row.0.0 == desk { row.1.summary.profit.total.exact() } else { 0 })
}

// The profit in the balances that its next day is measured from.
spec fn Books.signed_balances(self, desk: Str) -> Int {
  @positions.entries().sum(row => if row.0.0 == desk { row.1.signed.exact_profit() } else { 0 })
}

spec fn Books.signed_balance(self, key: (Text, Text)) -> Int {
  if @positions.row(key) is some(position) { position.signed.exact_profit() } else { 0 }
}

// Whether each desk's next day starts from exactly the profit that has been signed off.
pub spec fn Books.carries_totals_forward(self) -> Bool {
  every desk: Text { @signed_totals(desk) == @signed_balances(desk) }
}

pub proof fn new_books_carry_totals_forward() { claim Books {}.carries_totals_forward() }
