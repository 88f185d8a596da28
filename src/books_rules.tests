// These break each rule on purpose. No route does, so nothing else would notice a weakened one.
import server/saved_state
import ./access { Roles }
import ./state { State }

fn blank_day(signed_by: Str) -> SignedDay {
  legacy_day(Report(), Signature { signed_by, signed_at: now })
}

fn blank_line(instrument: Str) -> Line { Movement(Holding(), none, none).line(instrument) }

fn late_purchase(id: Str) -> LatePosting {
  LatePosting { date: monday, change: :trade(purchase().deal(id)), stamp: by_feed() }
}

// Whether the user may make this edit to books that have a trade, a cancelled one, a close, a
// signed day and a late posting.
fn is_allowed(user_id: Str, make_edit: fn(edit Books) fails error.Error) -> Bool {
  var roles = Roles(), before = books_of_one_desk()
  roles.assign("feed", :system)
  roles.assign("cora", :controller)
  for id in ["live", "cancelled"] { _ = before.post_trade(id, purchase(), by_feed()) }
  _ = before.cancel_trade("cancelled", by_feed())
  _ = before.post_close("ACME", monday, Fraction.whole(1), by_feed())
  before.signed_days.put(("rates", monday), blank_day("cora"))
  before.signed_lines.put(("rates", monday, 0), blank_line("ACME"))
  before.signed_sold_out.put(("rates", monday, 0), SoldOut { instrument: "ACME", mark: none })
  before.record_late("ACME", "rates", late_purchase("live"))

  var after = copy before, tx = saved_state.fake_tx(user_id, now)
  make_edit(edit after)
  saved_state.run_rules(
    State { roles: copy roles, books: before },
    State { roles, books: after },
    edit tx,
  )
  tx.broken_rule is none
}

test "a signed-off day never changes" {
  expect not is_allowed("cora", it => it.signed_days.put(("rates", monday), blank_day("al")))
  expect not is_allowed("cora", it => it.signed_days.remove(("rates", monday)))
  expect not is_allowed("cora", it => it.signed_lines.put(("rates", monday, 0), blank_line("ZINC")))
  expect not is_allowed("cora", it => it.signed_lines.remove(("rates", monday, 0)))
  expect not is_allowed("cora", it => it.signed_sold_out.remove(("rates", monday, 0)))
}

test "only a controller signs off a day" {
  user = each("cora", "feed", "")
  expect is_allowed(user, it => it.signed_days.put(("metals", monday), blank_day(user)))
    == (user == "cora")
  expect is_allowed(user, it => it.signed_lines.put(("metals", monday, 0), blank_line("ACME")))
    == (user == "cora")
}

test "only a system posts" {
  user = each("cora", "feed", "")
  two = Fraction.whole(2)
  expect is_allowed(user, it => { _ = it.post_trade("new", purchase(), by_feed()) })
    == (user == "feed")
  expect is_allowed(user, it => { _ = it.cancel_trade("live", by_feed()) }) == (user == "feed")
  expect is_allowed(user, it => { _ = it.post_close("ACME", monday, two, by_feed()) })
    == (user == "feed")
  expect is_allowed(user, it => { _ = it.post_close("ACME", monday, none, by_feed()) })
    == (user == "feed")
  expect is_allowed(user, it => { _ = it.post_split("ACME", monday, two, by_feed()) })
    == (user == "feed")
}

test "a trade is never altered, removed or brought back" {
  expect not is_allowed("feed", it => it.trades.remove("live"))
  expect not is_allowed("feed", it => {
    _ = it.trades.update("live", trade => { trade.terms.side = :sell })
  })

  expect not is_allowed("feed", it => {
    _ = it.trades.update("cancelled", trade => { trade.cancelled_at = none })
  })
}

test "only a system records a late posting, and nobody alters or removes one" {
  user = each("cora", "feed", "")
  key: (Text, Text, Int) = ("ACME", "rates", 0)
  expect is_allowed(user, it => it.record_late("ACME", "rates", late_purchase("new")))
    == (user == "feed")
  expect not is_allowed(user, it => it.late_postings.put(key, late_purchase("other")))
  expect not is_allowed(user, it => it.late_postings.remove(key))
}

test "a change to a desk raises its revision" {
  tuesday = date_of(4)
  step = each(-1, 0, 1)
  expect is_allowed("cora", it => {
    _ = it.desks.update("rates", status => {
      status.open_day = tuesday
      status.revision += step
    })
  }) == (step > 0)

  expect not is_allowed("cora", it => it.desks.remove("rates"))
}
