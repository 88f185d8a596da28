test "a day that was saved with its lines in one row is read as it was" {
  var world = world_of_one_desk()
  _ = world.ledger.post_trade("t1", purchase(), by_feed())
  report = world.report(monday)
  world.ledger.signed_days.put(("rates", monday), legacy_day(report, by_cora()))
  expect report.lines.size == 1 and world.report(monday) == report
}

test "a holding that a sign-off has no room for isn't carried, but its balance is saved" {
  var movement = Movement(Holding(), none, none)
  movement.trade(Fraction.whole(1), Fraction.whole(1))
  position = Position { signed: movement.holding.balance(none), carried: movement.holding }
  var room = each(Room { lots: 1 }, Room { bytes: movement.holding.max_lot_bytes() })
  var draft = Draft { revision: 0, report: Report(), changes: [] }
  for instrument in ["A", "B"] {
    draft.add(instrument, Position { signed: Balance.zero() }, movement, edit room)
  }

  expect draft.changes.map(change => change.position)
    == [position, Position { signed: position.signed }]
}

test "a draft isn't signed off over other balances than those it was worked out from" {
  var world = world_of_one_desk()
  _ = world.ledger.post_trade("t1", purchase(), by_feed())
  draft = world.ledger.draft("rates", world.status())
  _ = world.ledger.positions.update(("rates", "ACME"), saved => {
    saved.signed = draft.report.to_date
  })

  seen = world.status().revision
  expect world.ledger.sign_off("rates", monday, draft, seen, by_cora()) fails error.Error {
    status: 409,
    ..,
  }
}
