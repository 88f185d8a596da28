// Signing off a day. The report is worked out in a read, since a change holds up every other
// writer, and it's saved only if the desk's revision is still the same.
part of books

// ## A signed-off day

pub data Signature { signed_by: Text, signed_at: Moment }

// `signed_report` puts the day's report together from its summary, and from that many rows of
// `signed_lines` and `signed_sold_out`.
//
// `late_count` is how many late postings the bank had recorded. The next day's causes start there.
data SignedDay {
  summary: Summary,
  signature: Signature,
  late_count: Int = 0,
  line_count: Size = 0,
  sold_out_count: Size = 0,
}

SignedDay is store.Row { summary as "report" }

// The desk's own figures in a report. It's saved as a whole Report once was, so it has two lists.
data Summary {
  profit: Profit,
  to_date: Balance,
  closed_earlier: Balance,
  legacy_lines: List<Line>,    // These are empty, unless an earlier version signed the day off.
  unused: List<SoldOut> = [],  // Dropping it would stop an earlier version from opening the data.
}

Summary is store.Row {
  legacy_lines as "lines"
  unused as "sold_out"
}

fn Books.signed_report(self, desk: Str, day: Date, signed: SignedDay) -> Report {
  claim @has_saved(desk, day, signed, result)

  Summary { profit, to_date, closed_earlier, legacy_lines, .. } = signed.summary
  lines = legacy_lines + day_lists.load(@signed_lines, desk, day, signed.line_count)
  sold_out = day_lists.load(@signed_sold_out, desk, day, signed.sold_out_count)
  Report { profit, to_date, closed_earlier, lines, sold_out }
}

fn Books.save_day(edit self, desk: Str, day: Date, report: Report, signature: Signature) {
  Report { profit, to_date, closed_earlier, lines, sold_out } = report
  @signed_days.insert((desk, day), SignedDay {
    summary: Summary { profit, to_date, closed_earlier, legacy_lines: [] },
    signature,
    late_count: @late_postings.size(),
    line_count: lines.size,
    sold_out_count: sold_out.size,
  })

  day_lists.save(edit @signed_lines, desk, day, lines)
  day_lists.save(edit @signed_sold_out, desk, day, sold_out)
}

// ## The draft

// The open day's report, with the positions that signing it off would change. Its total is exactly
// what those changes add to the signed balances.
pub type Draft { revision: Int, report: Report, changes: List<PositionChange> }
  claim @report.adds_up()
  claim @report.profit.total.exact() == @changes.sum(change => change.gain())

data PositionChange { instrument: Text, was_signed: Balance, position: Position }

spec fn PositionChange.gain(self) -> Int {
  @position.signed.exact_profit() - @was_signed.exact_profit()
}

// What a sign-off may still save of the holdings. The limits keep it short, and each position
// within the store's 64 MiB for a row. A holding that doesn't fit isn't carried, and is replayed
// from its first trade until a later sign-off has room.
data Room { lots: Int = 200_000, bytes: Int = 60 << 20 }

// Returns false, and uses none of the room, if the holding doesn't fit.
fn Room.reserve(edit self, holding: Holding) -> Bool {
  (lots, bytes) = (holding.lot_count(), holding.max_lot_bytes())
  if lots > @lots or bytes > @bytes { return false }
  @lots -= lots
  @bytes -= bytes
  true
}

// Returns none unless `day` is the one to sign off next.
pub fn Books.draft_to_sign(self, reader: DeskReader, day: Date) -> Draft? {
  status = try @desks.get(reader.desk)
  if day == status.open_day { @draft(reader.desk, status) } else { none }
}

// It makes the same report as `work_out`. Each holding is kept or dropped as soon as it's known,
// since all of them might not fit in memory.
fn Books.draft(self, desk: Str, status: DeskStatus) -> Draft {
  claim result.revision == status.revision
  claim result.report.profit.total.exact()
    == result.report.to_date.exact_profit() - @signed_balances(desk)

  var draft = Draft { revision: status.revision, report: Report(), changes: [] }, room = Room {}
  keys = @position_keys(desk)
  for done, key in keys {
    invariant draft.report.to_date.exact_profit() - draft.report.profit.total.exact()
      == keys[..done].sum(each => @signed_balance(each))

    (instrument, position) = (key.1, @positions.get(key) else panic("its key was just listed"))
    movement = @movement_on(desk, status, instrument, position, status.open_day)
    draft.add(instrument, position, movement, edit room)
  }

  draft
}

fn Draft.add(edit self, instrument: Str, was: Position, movement: Movement, edit room: Room) {
  proved require movement.counted() == was.signed.exact_profit()
  claim @revision == old @revision
  claim @report.to_date.exact_profit() == (old @report).to_date.exact_profit() + movement.to_date()
  claim @report.profit.total.exact()
    == (old @report).profit.total.exact() + movement.to_date() - movement.counted()
  claim @report.profit.market.exact() == (old @report).profit.market.exact() + movement.market()
  claim @report.profit.corrections.exact()
    == (old @report).profit.corrections.exact() + movement.corrections()

  line = movement.line(instrument)
  @report.add(line, movement.reported, movement.held_shares)
  var position = Position { signed: line.to_date, carried: movement.holding }
  if position == was { return }
  if not room.reserve(movement.holding) { position.carried = none }
  @changes.push(PositionChange { instrument, was_signed: was.signed, position })
}

// ## Signing it

// `seen` is the revision that the controller looked at.
pub fn Books.sign_off(
  edit self,
  desk: Str,
  day: Date,
  draft: Draft?,
  seen: Int,
  signature: Signature,
) -> Profit {
  claim if succeeds {
    draft is some(signed)
      and @signed_days.row((desk, day)) is some(saved)
      and @has_saved(desk, day, saved, signed.report)
      and saved.signature == signature
      and saved.late_count == @late_postings.size()
      and result == signed.report.profit
  }

  // Days are signed off once and in order, and only at the revision that was worked out and seen.
  claim if succeeds {
    (old @desks).row(desk) is some(was)
      and was.open_day == day
      and (old @signed_days).row((desk, day)) is none
      and draft?.revision == was.revision
      and seen == was.revision
      and @desks.row(desk)?.open_day == calendar.next_weekday(day)
  }

  claim if succeeds and (old self).carries_totals_forward() { @carries_totals_forward() }

  status = error.found(@desks.get(desk))
  if @signed_days.has((desk, day)) {
    fail error.conflict("that day is already signed off", code: "already_signed_off")
  }

  if day != status.open_day {
    fail error.conflict("the day to sign off next is the desk's open_day", code: "not_open_day")
  }

  if day.start_of_day() > signature.signed_at {
    fail error.conflict("that day hasn't begun", code: "too_early")
  }

  current = draft else fail report_changed()
  if current.revision != status.revision or seen != status.revision { fail report_changed() }

  @save_day(desk, day, current.report, signature)
  @save_positions(desk, current.changes)
  @desks.put(desk, DeskStatus {
    ..status,
    open_day: calendar.next_weekday(day),
    revision: status.revision + 1,
  })

  current.report.profit
}

// The revision has already shown that the draft is current. Comparing the balances as well lets the
// proof that no profit is lost stand without it.
fn Books.save_positions(edit self, desk: Str, changes: [PositionChange]) {
  claim identical(self, Books { ..old self, positions: @positions })
  claim if succeeds {
    every other: Text {
      @signed_balances(other) - (old self).signed_balances(other)
        == if other == desk { changes.sum(change => change.gain()) } else { 0 }
    }
  }

  for done, change in changes {
    invariant every other: Text {
      @signed_balances(other) - (old self).signed_balances(other)
        == if other == desk { changes[..done].sum(each => each.gain()) } else { 0 }
    }

    key = (copy desk, change.instrument)
    if @positions.read(key, saved => copy saved.signed) != change.was_signed {
      fail report_changed()
    }

    @put_position(key, change.position)
  }
}

fn report_changed() -> error.Error {
  error.conflict("something new was posted, so look at the report again", code: "report_changed")
}
