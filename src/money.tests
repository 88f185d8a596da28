fn number(text: Str) -> Fraction { Fraction.read(text) else panic("that's a number") }

fn worth_of(shares: Str, price: Str) -> Text { "{worth(number(shares), number(price))}" }

test worth_of {
  "100", "10.25"                   => "1025.00"
  "1/3", "10"                      => "3.33"
  "-2/3", "0.1"                    => "-0.07"
  "1", "0.005"                     => "0.00"
  "1", "0.015"                     => "0.02"
  "-1", "0.015"                    => "-0.02"
  "-1", "0.001"                    => "0.00"
  "1000000000000000", "1000000000" => "1000000000000000000000000.00"
}

test "an amount reads back as it was saved" (cents: Int) {
  amount = Money { cents: Integer.from_int(cents) }
  expect Money.read("{amount}") == amount
}
