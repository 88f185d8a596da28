import ./holding { Holding }

const monday = Date { year: 2027, month: 2, day: 22 }
const tuesday = Date { year: 2027, month: 2, day: 23 }

fn Movement.text(self) -> Text {
  profit = @line("ACME").profit
  "{profit.market} + {profit.trading} + {profit.corrections} = {profit.total}"
}

fn bought(shares: Int, price: Int) -> Holding {
  var holding = Holding()
  holding.trade(Fraction.whole(shares), Fraction.whole(price))
  holding
}

// Monday's report missed 20 of the 100 shares that were bought at 10 and closed at 11.
fn tuesday_morning() -> Movement {
  mark = Mark { price: Fraction.whole(11), date: monday }
  Movement(bought(100, 10), mark, bought(80, 10).balance(mark.price))
}

test "a day's profit is split into market movement, new trading and corrections" {
  var movement = tuesday_morning()
  movement.trade(Fraction.whole(-30), Fraction.whole(15))
  movement.close_at(tuesday, Fraction.whole(13))
  expect movement.text() == "200.00 + 60.00 + 20.00 = 280.00"
}

test "the same day in split shares has the same profit" {
  var movement = tuesday_morning()
  movement.split(Fraction.whole(3))
  expect movement.text() == "0.00 + 0.00 + 20.00 = 20.00"
  movement.trade(Fraction.whole(-90), Fraction.whole(5))
  movement.close_at(tuesday, Fraction.ratio(13, 3))
  expect movement.text() == "200.00 + 60.00 + 20.00 = 280.00"
}
