// The bank's books. The tables are private, so everything that reads or changes them is here.
part books_posting, books_reporting

import error
import time { Date, TimeOfDay }
import server/store
import ./access { DeskReader }
import ./balance { Balance }
import ./calendar { Day }
import ./fraction { Fraction }
import ./holding { Holding }
import ./report { Mark, Movement, Report }

// The name of a desk or an instrument, or a trade's id. It can be used in a URL as it is.
pub type Name = Text
  where is_name(it),
    "must be 1 to 64 letters, digits or the marks - _ . : and start with a letter or a digit"

const name_characters = ascii_set_where(c => c.is_letter() or c.is_digit() or "-_.:".has(c))

fn is_name(text: Str) -> Bool {
  first = text.bytes.first() else return false
  (first.is_letter() or first.is_digit())
    and text.size <= 64
    and text.bytes.all(c => name_characters.has(c))
}

pub data Desk { first_day: Date }

// A desk has one for each instrument that it has ever traded.
data Position {}

pub type Books {
  desks: store.Table<Text, Desk> = store.Table(),
  trades: store.Table<Text, Trade, store.InMemory, TradeIndexes> = store.Table(),  // by id
  positions: store.Table<(Text, Text), Position> = store.Table(),  // by desk and instrument
  closes: store.Table<(Text, Date), Price> = store.Table(),  // by instrument and date
  splits: store.Table<(Text, Date), Quantity> = store.Table(),  // the new shares for each old one
}

pub Books is store.Tables { may edit }

pub fn Books.new() -> Books { Books {} }

pub fn Books.has_desk(self, name: Str) -> Bool { @desks.has(name) }
pub fn Books.all_desks(self) -> List<(Text, Desk)> { @desks.all().to_list() }

// Adds a desk, or moves the first day of one that's there.
pub fn Books.set_up_desk(edit self, name: Str, first_day: Day) -> Desk {
  if not calendar.is_weekday(first_day) {
    fail error.with_field(error.bad_request("must be a weekday"), "first_day")
  }

  desk = Desk { first_day }
  @desks.put(name, desk)
  desk
}
