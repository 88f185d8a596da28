// Finding what caused a day's corrections.
//
// No amount is saved, so that neither a posting nor a sign-off has more to do for them. They're
// worked out by taking back every late posting since the day before was signed off, which gives the
// same answers whatever has arrived since.
part of books

// `revision` is the report's.
pub data DayCauses { revision: Int?, causes: List<Cause> }

pub fn Books.causes(self, reader: DeskReader, day: Day, only: Str?) -> DayCauses {
  DeskDay { report, revision, .. } = @day(reader, day)
  DayCauses { revision, causes: @explain(reader.desk, day, report.lines, only) }
}

// The causes of the corrections in that day's lines, in the report's order of instruments.
fn Books.explain(self, name: Str, day: Date, lines: [Line], only: Str?) -> List<Cause> {
  claim if only is none {
    causes.exact_sum(result) == lines.sum(line => line.profit.corrections.exact())
  }

  claim every wanted: Text {
    causes.exact_sum_in(result, wanted)
      == if only is none or only == wanted { correction_in(lines, wanted) } else { 0 }
  }

  desk = @desks.get(name) else panic("a desk that has a report exists")
  rest: Kind = if day == desk.first_day { :opening } else { :unrecorded }
  period = @period(name, day)

  // A position can have causes and no line.
  var found = List<Cause>(), lines_done = 0
  for (_, instrument) in @position_keys(name) {
    invariant if only is none {
      causes.exact_sum(found) == lines[..lines_done].sum(line => line.profit.corrections.exact())
    }

    invariant every wanted: Text {
      causes.exact_sum_in(found, wanted)
        == if only is none or only == wanted {
          correction_in(lines[..lines_done], wanted)
        } else {
          0
        }
    }

    var correction = Money.zero()
    if lines.get(lines_done) is some(line) and line.instrument == instrument {
      correction = line.profit.corrections
      lines_done += 1
    }

    if only is none or only == instrument {
      recorded = @late_causes(name, instrument, period)
      found.append(causes.making_up(correction, instrument, rest, recorded))
    }
  }

  if lines_done != lines.size { panic("a report's lines are in its positions' order") }
  found
}

spec fn correction_in(lines: [Line], instrument: Text) -> Int {
  lines.sum(line => if line.instrument == instrument { line.profit.corrections.exact() } else { 0 })
}

// The late postings that are numbered from `start` and before `end`, and dated up to `eve`.
data Period { eve: Date, start: Int, end: Int }

// A day's postings are those that arrived after the day before was signed off, and before it was.
fn Books.period(self, desk: Str, day: Date) -> Period {
  eve = calendar.previous_weekday(day)
  end = @signed_days.read((desk, day), signed => signed.late_count) else @late_postings.size()
  Period { eve, start: @signed_days.read((desk, eve), signed => signed.late_count) else end, end }
}

fn Books.late_causes(self, desk: Str, instrument: Str, period: Period) -> List<Cause> {
  claim every cause in result { cause.instrument == instrument }

  var postings = @late_postings_in(desk, instrument, period)
  if postings.is_empty() { return [] }

  since = Period { ..period, start: period.end, end: @late_postings.size() }
  later = @late_postings_in(desk, instrument, since)
  var past = @rewind(desk, instrument, period.eve, postings.size + later.size)
  for _, (_, posting) in reverse later { past.take_back(posting) }

  var found = List<Cause>(), after = past.profit()
  while postings.pop() is some((_, posting)) {
    past.take_back(posting)
    before = past.profit()
    cause = causes.of_posting(instrument, after.minus(before), posting)
    if cause.is_listed() { found.push(cause) }
    after = before
  }

  found.reverse()
  found
}

// With their numbers, in the order that they arrived.
fn Books.late_postings_in(
  self,
  desk: Str,
  instrument: Str,
  period: Period,
) -> List<(Int, LatePosting)> {
  var found = List<(Int, LatePosting)>()
  for owner in [desk, every_desk] {
    rows = @late_postings.all().from((instrument, owner, period.start))
    for row in rows.before((instrument, owner, period.end)) {
      posting = row.value()
      if posting.date <= period.eve { found.push((row.key().2, posting)) }
    }
  }

  found.sort_by_int(((number, _)) => number)
  found
}

// The position at the end of `end`, as it's now known. Each posting that's taken back removes at
// most one close, so only the last few can come to be its mark.
fn Books.rewind(self, desk: Str, instrument: Str, end: Date, to_take_back: Int) -> Rewind {
  splits = @splits.all().under(instrument).through((instrument, end))
  closes = @closes.all().under(instrument).through((instrument, end)).reversed()
  var past = Rewind(
    splits.map(row => (row.key().1, row.value())),
    closes.limit(to_take_back + 1).map(row => (row.key().1, row.value())),
  )

  in_order = @trades.all_by(it => it.in_order)
  for row in in_order.under((desk, instrument)).through((desk, instrument, end)) {
    Trade { terms, cancelled_at, .. } = row.value()
    past.add_trade(terms.date, terms.deal(row.key()), is_cancelled: cancelled_at is not none)
  }

  past
}
