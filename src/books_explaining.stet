// Finding what caused a day's corrections.
//
// No amount is saved, so that neither a posting nor a sign-off has more to do for them. They're
// worked out from the shares in the day's report, by taking back the late postings that it counted,
// which gives the same answers whatever has arrived since.
part of books

// `revision` is the report's.
pub data DayCauses { revision: Int?, causes: List<Cause> }

pub fn Books.causes(self, reader: DeskReader, day: Day, only: Str?) -> DayCauses {
  DeskDay { report, revision, .. } = @day(reader, day)
  DayCauses { revision, causes: @explain(reader.desk, day, report.lines, only) }
}

// The causes of the corrections in that day's lines, in the report's order of instruments.
fn Books.explain(self, desk: Str, day: Date, lines: [Line], only: Str?) -> List<Cause> {
  claim if only is none {
    causes.exact_sum(result) == lines.sum(line => line.profit.corrections.exact())
  }

  claim every wanted: Text {
    causes.exact_sum_in(result, wanted)
      == if only is none or only == wanted { correction_in(lines, wanted) } else { 0 }
  }

  status = @desks.get(desk) else panic("a desk that has a report exists")
  rest: Kind = if day == status.first_day { :opening } else { :unrecorded }
  period = @period(desk, day)

  // A position can have causes and no line.
  var found = List<Cause>(), lines_done = 0
  for (_, instrument) in @position_keys(desk) {
    invariant if only is none {
      causes.exact_sum(found) == lines[..lines_done].sum(line => line.profit.corrections.exact())
    }

    invariant every wanted: Text {
      causes.exact_sum_in(found, wanted)
        == if only is none or only == wanted {
          correction_in(lines[..lines_done], wanted)
        } else {
          0
        }
    }

    var correction = Money.zero(), shares = Fraction.whole(0)
    if lines.get(lines_done) is some(line) and line.instrument == instrument {
      correction = line.profit.corrections
      shares = line.shares
      lines_done += 1
    }

    if only is none or only == instrument {
      recorded = @late_causes(desk, instrument, day, shares, period)
      found.append(causes.making_up(correction, instrument, rest, recorded))
    }
  }

  if lines_done != lines.size { panic("a report's lines are in its positions' order") }
  found
}

spec fn correction_in(lines: [Line], instrument: Text) -> Int {
  lines.sum(line => if line.instrument == instrument { line.profit.corrections.exact() } else { 0 })
}

// The late postings that are numbered from `start` and before `end`, and dated up to `last_date`.
data Period { last_date: Date, start: Int, end: Int }

// A day's postings are those that arrived after the day before was signed off, and before it was.
fn Books.period(self, desk: Str, day: Date) -> Period {
  eve = calendar.previous_weekday(day)
  end = @signed_days.read((desk, day), signed => signed.late_count) else @late_postings.size()
  start = @signed_days.read((desk, eve), signed => signed.late_count) else end
  Period { last_date: eve, start, end }
}

// `shares` is what the position has in that day's report.
fn Books.late_causes(
  self,
  desk: Str,
  instrument: Str,
  day: Date,
  shares: Fraction,
  period: Period,
) -> List<Cause> {
  claim every cause in result { cause.instrument == instrument }

  postings = @late_postings_in(desk, instrument, period)
  if postings.is_empty() { return [] }

  since = Period { last_date: day, start: period.end, end: @late_postings.size() }
  later = @late_postings_in(desk, instrument, since)
  amounts = @amounts_of(desk, instrument, day, shares, postings, later)
  var found = List<Cause>()
  for at, posting in take postings {
    cause = causes.of_posting(instrument, amounts[at], posting)
    if cause.is_listed() { found.push(cause) }
  }

  found
}

// In the order that they arrived.
fn Books.late_postings_in(self, desk: Str, instrument: Str, period: Period) -> List<LatePosting> {
  var found = List<(Int, LatePosting)>()
  for owner in [desk, every_desk] {
    rows = @late_postings.all().from((instrument, owner, period.start))
    for row in rows.before((instrument, owner, period.end)) {
      posting = row.value()
      if posting.date <= period.last_date { found.push((row.key().2, posting)) }
    }
  }

  found.sort_by_int(((number, _)) => number)
  var postings = List<LatePosting>()
  for (_, posting) in take found { postings.push(posting) }
  postings
}

// Gives `rewind.amounts_of` what it needs of the tables.
fn Books.amounts_of(
  self,
  desk: Str,
  instrument: Str,
  day: Date,
  shares: Fraction,
  postings: [LatePosting],
  later: [LatePosting],
) -> List<Money> {
  records = @records_for(desk, instrument, day, postings, later.size)
  var purchases = @trades
    .all_by(it => it.in_order)
    .under((desk, instrument))
    .through((desk, instrument, calendar.previous_weekday(day)))
    .reversed()
  var sales = copy purchases
  rewind.amounts_of(postings, later, shares, records, side => {
    edit rows = if side is :buy { purchases } else { sales }
    while rows.next() is some(row) {
      Trade { terms, cancelled_at, .. } = row.value()
      if terms.side == side {
        return PastTrade {
          date: terms.date,
          deal: terms.deal(row.key()),
          is_cancelled: cancelled_at is not none,
        }
      }
    }

    panic("a position's shares come from its trades")
  })
}

// What's now known of the position around the start of `day`, as far as `postings` need it. Each
// one that's taken back removes at most one close, so only the last few can come to be its mark.
fn Books.records_for(
  self,
  desk: Str,
  instrument: Str,
  day: Date,
  postings: [LatePosting],
  later_count: Size,
) -> Records {
  eve = calendar.previous_weekday(day)
  splits = @splits.all().under(instrument).through((instrument, day))
  closes = @closes.all().under(instrument).through((instrument, eve)).reversed()
  var records = Records(
    eve,
    day,
    splits.map(row => (row.key().1, row.value())),
    closes.limit(postings.size + later_count + 1).map(row => (row.key().1, row.value())),
  )

  split_dates =
    postings.filter_map(posting => if posting.change is :split(_, _) { posting.date } else { none })
  rows = @trades.all_by(it => it.in_order).through((desk, instrument, day))
  recent = match split_dates.min() {
    some(first) => rows.from((desk, instrument, first))
    none => rows.after((desk, instrument, eve))
  }

  for row in recent {
    Trade { terms, cancelled_at, .. } = row.value()
    if cancelled_at is none { records.add_trade(terms.date, terms.signed_quantity()) }
  }

  records
}
