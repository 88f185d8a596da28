// Amounts of money, in whole cents and of any size, so that no total can overflow.
import big { Integer }
import ./fraction { Fraction }

pub data Money { cents: Integer }

// The number of cents, for claims.
pub spec fn Money.exact(self) -> Int { @cents.value() }

pub fn Money.zero() -> Money { Money { cents: Integer.from_int(0) } }
pub fn Money.is_zero(self) -> Bool { @cents.is_zero() }
pub fn Money.plus(self, other: Money) -> Money { Money { cents: @cents.add(other.cents) } }
pub fn Money.minus(self, other: Money) -> Money { Money { cents: @cents.sub(other.cents) } }

// What some shares are worth at a price, to the nearest cent. Shares that are owed are negative.
pub fn worth(shares: Fraction, price: Fraction) -> Money {
  claim big.is_rounded_quotient(
    result.exact(),
    100 * shares.numerator.value() * price.numerator.value(),
    shares.denominator.value() * price.denominator.value(),
    :half_even,
  )

  rounded(
    shares.numerator.mul(price.numerator).mul_int(100),
    shares.denominator.mul(price.denominator),
  )
}

// The share of this amount that `part` is of `whole`, to the nearest cent.
pub fn Money.portion(self, part: Fraction, whole: Fraction) -> Money {
  require not whole.is_zero()

  rounded(@cents.mul(part.numerator).mul(whole.denominator), part.denominator.mul(whole.numerator))
}

fn rounded(cents: Integer, divisor: Integer) -> Money {
  Money { cents: cents.div_rounded(divisor, :half_even) else panic("no caller divides by 0") }
}

pub Money is Shown {
  fn text(self) -> Text { fraction.with_point(@cents, 2) }
}

pub Money is FromText {
  fn read(text: Str) -> Money? {
    (whole, after_point) = text.cut('.')
    cents = try after_point
    if cents.size != 2 { return none }
    Money { cents: try Integer.parse_decimal("{whole}{cents}", text.size) }
  }
}
