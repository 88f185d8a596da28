import json

fn reread(text: Str) -> Text { Fraction.read(text).map(number => "{number}") else "refused" }

test reread {
  "100"                               => "100"
  "100.00"                            => "100"
  "-0.050"                            => "-0.05"
  "6/4"                               => "1.5"
  "-200/6"                            => "-100/3"
  "0/7"                               => "0"
  "0.0000000001"                      => "1/10000000000"
  ""                                  => "refused"
  "."                                 => "refused"
  ".-5"                               => "refused"
  "1/0"                               => "refused"
  "1/-3"                              => "refused"
  "123456789012345678901234567890123" => "refused"
}

type Denominator = Int where it >= 1

test "a fraction reads back as it was saved" (numerator: Int, denominator: Denominator) {
  number = Fraction.ratio(numerator, denominator)
  expect Fraction.read_saved("{number}") == number
}

test "a fraction's text is never longer than was allowed for" (factors: List<(i32, u16)>) {
  var number = Fraction.whole(1)
  for (above, below) in factors {
    number = number.times(Fraction.ratio(above, Int(below) + 1))
    expect "{number}".size <= number.max_text_size()
  }
}

test "sums and products are exact and in lowest terms" (a: i16, b: u8, c: i16, d: u8) {
  (below_a, below_c) = (Int(b) + 1, Int(d) + 1)
  (x, y) = (Fraction.ratio(a, below_a), Fraction.ratio(c, below_c))
  expect x.plus(y) == Fraction.ratio(a * below_c + c * below_a, below_a * below_c)
  expect x.times(y) == Fraction.ratio(Int(a) * c, below_a * below_c)
  expect x.times_denominator_of(y) == x.times(Fraction.whole(below_c / below_c.gcd(c)))
  expect x.plus(x.negated()) == Fraction.whole(0)
  if c > 0 { expect x.times(y).divided_by(y) == x }
}

// ## Exponents

test reread {
  "1e3"                               => "1000"
  "-2.50E+1"                          => "-25"
  "1.e1"                              => "10"
  "1e00000000000000000000000000001"   => "10"
  "1e0000000000000000000000000000001" => "refused"
  "0.000000000000000000000000001e58"  => "10000000000000000000000000000000"
  "0.000000000000000000000000001e59"  => "refused"
  "1000000000000000000000000000e-58"  => "1/10000000000000000000000000000000"
  "1000000000000000000000000000e-59"  => "refused"
  "0e999999999"                       => "0"
  "0.0e-99999999999999999999"         => "0"
  "1e99999999999999999999"            => "refused"
  "1.5e-9223372036854775808"          => "refused"
  "e3"                                => "refused"
  ".e3"                               => "refused"
  "0e"                                => "refused"
  "1e+"                               => "refused"
  "1e+-3"                             => "refused"
  "1e 3"                              => "refused"
  "1e1.0"                             => "refused"
  "1e1e1"                             => "refused"
  "1/2e3"                             => "refused"
  "1e2/3"                             => "refused"
}

type Significant = Int where it >= 1 and it % 10 != 0
type Shift = Int where -12 <= it <= 12

// The shortest plain decimal for `digits` times 10 to the `power`, such as 500, 1.5 or .05.
fn written_out(digits: Significant, power: Int) -> Text {
  if power >= 0 { return "{digits}{"0".repeat(power)}" }
  padded = digits.zero_pad(-power)
  "{padded[..padded.size + power]}.{padded[padded.size + power..]}"
}

// The same number, with its point `shift` places from the end of its digits.
fn with_exponent(digits: Significant, power: Int, shift: Shift, is_padded: Bool) -> Text {
  (decimal, exponent) = (written_out(digits, shift), power - shift)
  if not is_padded { return "{decimal}e{exponent}" }
  (before, after) =
    (if decimal.starts_with(".") { "0" } else { "" }, if shift < 0 { "0" } else { ".0" })
  "{before}{decimal}{after}E{if exponent < 0 { "-" } else { "+" }}{exponent.abs().zero_pad(2)}"
}

test "a number means the same wherever its point is" (
  digits: Significant,
  shift: Shift,
  is_padded: Bool,
) {
  for power in -40..=40 {
    text = with_exponent(digits, power, shift, is_padded)
    plain = if text.size <= 32 { Fraction.read(written_out(digits, power)) } else { none }
    expect Fraction.read(text) == plain
    expect json.try_decode<Fraction>(json.quote(text)) == plain

    // JSON's own numbers need a digit before the point.
    if not text.starts_with(".") { expect json.try_decode<Fraction>(text) == plain }
  }
}

test "a long number means the same wherever its point is, if it's under 1e32" (
  digits: Significant,
  shift: Shift,
  is_padded: Bool,
) {
  for power in [-1_000, -999, -998, -40, 0, 12, 13, 20, 31, 32, 999] {
    plain = written_out(digits, power)
    is_allowed = plain.size <= 1_000 and "{digits}".size + power <= 32
    wanted = if is_allowed { Fraction.read_saved(plain) } else { none }
    expect LongFraction.read(plain)?.value == wanted
    expect LongFraction.read(with_exponent(digits, power, shift, is_padded))?.value == wanted
  }
}
