import ./holding { Holding }

fn Profit.text(self) -> Text { "{@market} + {@trading} + {@corrections} = {@total}" }

fn bought(shares: Int, price: Int) -> Holding {
  var holding = Holding()
  holding.trade(Fraction.whole(shares), Fraction.whole(price))
  holding
}

test "a day's profit is split into market movement, new trading and corrections" {
  // Yesterday's report missed 20 of the 100 shares that were bought at 10 and closed at 11.
  var holding = bought(100, 10)
  opening = holding.balance(Fraction.whole(11))
  holding.trade(Fraction.whole(-30), Fraction.whole(15))
  movement = Movement {
    reported: bought(80, 10).balance(Fraction.whole(11)),
    opening,
    held_shares: Fraction.whole(100),
    closing_price: Fraction.whole(13),
    closing: holding.balance(Fraction.whole(13)),
  }

  expect movement.profit().text() == "200.00 + 60.00 + 20.00 = 280.00"
}

test "a position that was closed earlier has no line, but still counts to date" {
  var holding = bought(100, 10)
  holding.trade(Fraction.whole(-100), Fraction.whole(12))
  (balance, shares) = (holding.balance(none), holding.shares)
  quiet = Movement {
    reported: balance,
    opening: balance,
    held_shares: shares,
    closing_price: none,
    closing: balance,
  }

  var report = Report()
  report.add("OLD", shares, none, quiet)
  report.add("NEW", shares, none, Movement {
    ..quiet,
    reported: Balance.zero(),
    opening: Balance.zero(),
  })

  expect report.lines.map(line => line.instrument) == ["NEW"]
  expect report.profit.text() == "0.00 + 200.00 + 0.00 = 200.00"
  expect "{report.closed_earlier.realized} of {report.to_date.realized}" == "200.00 of 400.00"
}
