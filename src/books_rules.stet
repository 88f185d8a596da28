// What `State.rules` asks about a change to the books.
part of books

pub fn Books.keeps_signed_days(self, before: Books) -> Bool {
  @signed_days.all_old_rows(before.signed_days, _ => false)
}

pub fn Books.signs_nothing(self, before: Books) -> Bool {
  @signed_days.all_changes(before.signed_days, (_, _, _) => false)
}

pub fn Books.posts_nothing(self, before: Books) -> Bool {
  @trades.all_changes(before.trades, (_, _, _) => false)
    and @closes.all_changes(before.closes, (_, _, _) => false)
    and @splits.all_changes(before.splits, (_, _, _) => false)
}

// All that may happen to a trade is to be cancelled, once.
pub fn Books.keeps_trades(self, before: Books) -> Bool {
  @trades.all_changes(before.trades, (_, old_trade, new_trade) => match (old_trade, new_trade) {
    (none, _) => true
    (some(_), none) => false
    (some(was), some(trade)) =>
      was.cancelled_at is none and trade.terms == was.terms and trade.sequence == was.sequence
  })
}
