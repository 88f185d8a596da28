// Lemmas about the books' tables.
part of books

// A sum over a desk's keys is a sum over its rows, if they name each of those once.
proof fn keys_cover_rows(
  ledger: Books,
  desk: Str,
  rows: [((Text, Text), Position)],
  keys: [(Text, Text)],
) {
  decreases rows.size
  require rows.all_distinct(row => row.0), keys.all_distinct(key => key)
  require every row in rows { ledger.signed_balance(row.0) == row.1.signed.exact_profit() }
  require every row in rows { row.0.0 != desk or keys.has(row.0) }
  require every key in keys {
    key.0 == desk and any row in rows { row.0 == key }
  }

  claim keys.sum(key => ledger.signed_balance(key))
    == rows.sum(row => if row.0.0 == desk { row.1.signed.exact_profit() } else { 0 })

  if rows.first() is some(first) {
    if keys.find(first.0) is some(at) {
      keys_cover_rows(ledger, desk, rows[1..], keys.without(at))
    } else {
      keys_cover_rows(ledger, desk, rows[1..], keys)
    }
  }
}

// Withdrawing a date's first close leaves nothing of it for a report to find.
pub fn withdrawal_undoes_close(
  before: Books,
  instrument: Str,
  date: Day,
  price: Price,
  stamps: (Stamp, Stamp),
) -> ProofOnly<Bool> {
  require not before.closes.has((instrument, date))
  claim if succeeds { result }

  var after = copy before

  // allow(lost-edit): only the proof reads it
  _ = after.post_close(instrument, date, price, stamps.0)
  _ = after.post_close(instrument, date, none, stamps.1)
  proof_only(
    after.has_holdings_of(before)
      and every key: (Text, Date) { after.closes.row(key) == before.closes.row(key) }
  )
}
