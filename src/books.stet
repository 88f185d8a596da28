// The bank's books. The tables are private, so everything that reads or changes them is here.
part books_explaining, books_listing, books_posting, books_reporting, books_rules, books_signing
part proofs/books

import error
import time { Date, TimeOfDay }
import server/store
import ./access { DeskReader }
import ./balance { Balance }
import ./calendar { Day }
import ./causes { Cause, Kind }
import ./day_lists { DayLists }
import ./fraction { Fraction }
import ./holding { Holding }
import ./late { Change, Deal, LatePosting, Stamp }
import ./money { Money }
import ./movement { Movement }
import ./newest_trades { PastTrade }
import ./report { Line, Mark, Profit, Report, SoldOut }
import ./rewind { Records }
import ./side { Side }
import ./trade_time { TradeTime }

// The name of a desk or an instrument, or a trade's id. It can be used in a URL as it is.
pub type Name = Text
  where is_name(it),
    "must be 1 to 64 letters, digits or the marks - _ . : and start with a letter or a digit"

const name_characters = ascii_set_where(c => c.is_letter() or c.is_digit() or "-_.:".has(c))

fn is_name(text: Str) -> Bool {
  first = text.bytes.first() else return false
  (first.is_letter() or first.is_digit())
    and text.size <= 64
    and text.bytes.all(c => name_characters.has(c))
}

// How far a desk has got. `open_day` is the first day that isn't signed off, and `revision` goes up
// whenever that day's report may have changed.
pub data DeskStatus { first_day: Date, open_day: Date, revision: Int }

// Until the desk's first day is signed off, this is the weekday before that.
fn DeskStatus.last_signed_day(self) -> Date { calendar.previous_weekday(@open_day) }

// Whether a posting with that date is late. None is, until the desk's first day is signed off.
fn DeskStatus.has_signed_off(self, date: Date) -> Bool {
  @open_day != @first_day and date <= @last_signed_day()
}

// A desk has one for each instrument that it has ever traded. `signed` is its balance in the last
// report that was signed off, which corrections are measured from.
//
// `carried` saves replaying old trades. It's the holding at the end of the last signed-off day, and
// is dropped when a trade, a cancellation or a split is dated on or before that day.
data Position { signed: Balance, carried: Holding? = none }

// Lots that were saved as "carried" have no prices, so they're skipped and their trades replayed.
Position is store.Row {
  carried as "holding"
  removed = ["carried"]
}

data PositionIndexes { instrument: store.Index<Text> }

PositionIndexes is store.Indexes<(Text, Text), Position> {
  fn add_keys(edit self, key: (Text, Text), _position: Position) { @instrument.add(key.1) }
}

pub type Books {
  desks: store.Table<Text, DeskStatus> = store.Table(),
  trades: store.Table<Text, Trade, store.InMemory, TradeIndexes> = store.Table(),  // by id
  // by desk and instrument
  positions: store.Table<(Text, Text), Position, store.InMemory, PositionIndexes> = store.Table(),
  closes: store.Table<(Text, Date), Price> = store.Table(),  // by instrument and date
  splits: store.Table<(Text, Date), Ratio> = store.Table(),  // the new shares for each old one
  signed_days: store.Table<(Text, Date), SignedDay> = store.Table(),  // by desk and day
  signed_lines: DayLists<Line> = store.Table(),
  signed_sold_out: DayLists<SoldOut> = store.Table(),
  // by instrument, desk and how many arrived before it. That counts the whole bank's, so no reply
  // may show it.
  late_postings: store.Table<(Text, Text, Int), LatePosting> = store.Table(),
}

// A late close or split is kept once, under this in place of a desk, however many hold it.
const every_desk = ""

pub Books is store.Tables { may edit }

pub fn Books.new() -> Books { Books {} }

pub fn Books.has_desk(self, desk: Str) -> Bool { @desks.has(desk) }
pub fn Books.all_desks(self) -> List<(Text, DeskStatus)> { @desks.all().to_list() }

// Adds a desk, or moves the first day of one that has nothing signed off.
pub fn Books.set_up_desk(edit self, desk: Str, first_day: Day) -> DeskStatus {
  if not calendar.is_weekday(first_day) {
    fail error.with_field(error.bad_request("must be a weekday"), "first_day")
  }

  var status = DeskStatus { first_day, open_day: first_day, revision: 0 }
  if @desks.get(desk) is some(earlier) {
    if earlier.first_day == first_day { return earlier }
    if earlier.open_day != earlier.first_day {
      fail error.conflict("the desk's first day is signed off", code: "already_signed_off")
    }

    status.revision = earlier.revision + 1
  }

  @desks.put(desk, status)
  status
}

fn Books.put_position(edit self, key: (Text, Text), take position: Position) {
  claim identical(self, Books { ..old self, positions: @positions })
  claim every desk: Text {
    @signed_balances(desk) - (old self).signed_balances(desk)
      == if desk == key.0 {
        (old position).signed.exact_profit() - (old self).signed_balance(key)
      } else {
        0
      }
  }

  @positions.put(key, position)
}
