// These break each of the books' rules on purpose. No route does, so nothing else would notice if a
// rule were weakened.

import server/saved_state
import ./access { Roles }
import ./state { State }

const monday = Date { year: 2027, month: 2, day: 22 }
const now = Date { year: 2027, month: 6, day: 1 }.start_of_day()

fn purchase() -> Terms {
  one = Fraction.whole(1)
  Terms { desk: "rates", instrument: "ACME", side: :buy, quantity: one, price: one, date: monday }
}

fn blank_day(signed_by: Str) -> SignedDay {
  SignedDay { report: Report(), signature: Signature { signed_by, signed_at: now } }
}

// Whether the user may make this edit to books that have a trade, a cancelled one and a signed day.
fn is_allowed(user_id: Str, make_edit: fn(edit Books) fails error.Error) -> Bool {
  var roles = Roles(), before = Books()
  roles.assign("feed", :system)
  roles.assign("cora", :controller)
  _ = before.set_up_desk("rates", monday)
  for id in ["live", "cancelled"] { _ = before.post_trade(id, purchase(), now) }
  _ = before.cancel_trade("cancelled", now)
  before.signed_days.put(("rates", monday), blank_day("cora"))

  var after = copy before, tx = saved_state.fake_tx(user_id, now)
  make_edit(edit after)
  saved_state.run_rules(
    State { roles: copy roles, books: before },
    State { roles, books: after },
    edit tx,
  )
  tx.broken_rule is none
}

test "a signed-off day never changes" {
  expect not is_allowed("cora", it => it.signed_days.put(("rates", monday), blank_day("al")))
  expect not is_allowed("cora", it => it.signed_days.remove(("rates", monday)))
}

test "only a controller signs off a day" {
  user = each("cora", "feed", "")
  expect is_allowed(user, it => it.signed_days.put(("metals", monday), blank_day(user)))
    == (user == "cora")
}

test "only a system posts" {
  user = each("cora", "feed", "")
  two = Fraction.whole(2)
  expect is_allowed(user, it => { _ = it.post_trade("new", purchase(), now) }) == (user == "feed")
  expect is_allowed(user, it => { _ = it.cancel_trade("live", now) }) == (user == "feed")
  expect is_allowed(user, it => { _ = it.post_close("ACME", monday, two, now) }) == (user == "feed")
  expect is_allowed(user, it => { _ = it.post_split("ACME", monday, two) }) == (user == "feed")
}

test "a trade is never altered, removed or brought back" {
  expect not is_allowed("feed", it => it.trades.remove("live"))
  expect not is_allowed("feed", it => {
    _ = it.trades.update("live", trade => { trade.terms.side = :sell })
  })

  expect not is_allowed("feed", it => {
    _ = it.trades.update("cancelled", trade => { trade.cancelled_at = none })
  })
}
