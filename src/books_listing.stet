// Listing a desk's trades, a page at a time.
part of books

pub type PageSize = Int where 1 <= it <= 1_000

// A page of a desk's trades, with the cancelled ones, by instrument and then in matching order.
//
// The cursor is the id of the last trade on the page before. The store's own cursor would show that
// trade's sequence, which counts the other desks' trades too.
pub fn Books.list_trades(
  self,
  reader: DeskReader,
  instrument: Str?,
  cursor: Str,
  limit: PageSize,
) -> store.Page<(Text, Trade)> {
  claim succeeds == (@desks.row(reader.desk) is not none)
  claim if succeeds {
    every (id, trade) in result.items {
      trade.terms.desk == reader.desk and @trades.row(id) == trade
    }
  }

  if not @desks.has(reader.desk) { fail error.not_found() }
  start = @place_of_cursor(reader.desk, instrument, cursor)
  ids = @trade_ids_after(reader.desk, instrument, start, limit + 1)
  var items = List<(Text, Trade)>()
  for id in ids.first_items(limit) {
    items.push((id, @trades.get(id) else panic("its id was just listed")))
  }

  store.Page { items, next: if ids.size > limit { ids[limit - 1] } else { none } }
}

fn Books.trade_ids_after(
  self,
  desk: Str,
  instrument: Str?,
  start: Place?,
  limit: Int,
) -> List<Text> {
  claim every id in result { @trades.row(id) is some(trade) and trade.terms.desk == desk }

  var rows = @trades.all_by(it => it.in_order)
  if instrument is some(only) { rows = rows.under((desk, only)) }
  rows.after(start).under(desk).limit(limit).keys()
}

// A trade that isn't in this list is treated as an unknown one, and gets the first page.
fn Books.place_of_cursor(self, desk: Str, instrument: Str?, cursor: Str) -> Place? {
  claim if @trades.row(cursor)?.terms.desk != desk { result is none }

  last = try @trades.get(cursor)
  is_listed =
    last.terms.desk == desk and (instrument is none or instrument == last.terms.instrument)
  if is_listed { last.place_in_order() } else { none }
}
