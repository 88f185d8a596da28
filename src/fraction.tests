fn reread(text: Str) -> Text { Fraction.read(text).map(number => "{number}") else "refused" }

test reread {
  "100"                               => "100"
  "100.00"                            => "100"
  "-0.050"                            => "-0.05"
  "6/4"                               => "1.5"
  "-200/6"                            => "-100/3"
  "0/7"                               => "0"
  "0.0000000001"                      => "1/10000000000"
  ""                                  => "refused"
  "."                                 => "refused"
  ".-5"                               => "refused"
  "1/0"                               => "refused"
  "1/-3"                              => "refused"
  "1e3"                               => "refused"
  "123456789012345678901234567890123" => "refused"
}

type Denominator = Int where it >= 1

test "a fraction reads back as it was saved" (numerator: Int, denominator: Denominator) {
  number = Fraction.ratio(numerator, denominator)
  expect Fraction.read_saved("{number}") == number
}

test "sums and products are exact and in lowest terms" (a: i16, b: u8, c: i16, d: u8) {
  (below_a, below_c) = (Int(b) + 1, Int(d) + 1)
  (x, y) = (Fraction.ratio(a, below_a), Fraction.ratio(c, below_c))
  expect x.plus(y) == Fraction.ratio(a * below_c + c * below_a, below_a * below_c)
  expect x.times(y) == Fraction.ratio(Int(a) * c, below_a * below_c)
  expect x.plus(x.negated()) == Fraction.whole(0)
  if c > 0 { expect x.times(y).divided_by(y) == x }
}
