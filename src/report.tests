import ./holding { Holding }
import ./movement { Movement }

fn Profit.text(self) -> Text { "{@market} + {@trading} + {@corrections} = {@total}" }

test "a position that was closed earlier has no line, but still counts to date" {
  var movement = Movement(Holding(), none, none)
  movement.trade(Fraction.whole(100), Fraction.whole(10))
  movement.trade(Fraction.whole(-100), Fraction.whole(12))
  quiet = Movement(movement.holding, none, none)

  var report = Report()
  report.add(quiet.line("OLD"), quiet.reported, quiet.held_shares)
  report.add(movement.line("NEW"), movement.reported, movement.held_shares)

  expect report.lines.map(line => line.instrument) == ["NEW"]
  expect report.profit.text() == "0.00 + 200.00 + 0.00 = 200.00"
  expect "{report.closed_earlier.realized} of {report.to_date.realized}" == "200.00 of 400.00"
}
