// Amounts of money, in whole cents and of any size, so that no total can overflow.
import big { Integer }
import ./fraction { Fraction }
import ./rational { Rational }

pub data Money { cents: Integer }

// The number of cents, for claims.
pub spec fn Money.exact(self) -> Int { @cents.value() }

pub fn Money.zero() -> Money { Money { cents: Integer.from_int(0) } }
pub fn Money.is_zero(self) -> Bool { @cents.is_zero() }
pub fn Money.plus(self, other: Money) -> Money { Money { cents: @cents.add(other.cents) } }
pub fn Money.minus(self, other: Money) -> Money { Money { cents: @cents.sub(other.cents) } }

// `worth` in cents, for claims.
pub spec fn exact_worth(shares: Rational, price: Rational) -> Int { in_cents(shares.times(price)) }

spec fn in_cents(amount: Rational) -> Int {
  opaque

  claim big.is_rounded_quotient(result, 100 * amount.above, amount.below, :half_even)

  down = (100 * amount.above).floor_div(amount.below)
  twice_left = 2 * (100 * amount.above - down * amount.below)
  if twice_left < amount.below or (twice_left == amount.below and down % 2 == 0) {
    down
  } else {
    down + 1
  }
}

// What some shares are worth at a price, to the nearest cent. Shares that are owed are negative.
pub fn worth(shares: Fraction, price: Fraction) -> Money {
  claim big.is_rounded_quotient(
    result.exact(),
    100 * shares.numerator.value() * price.numerator.value(),
    shares.denominator.value() * price.denominator.value(),
    :half_even,
  )
  claim result.exact() == exact_worth(shares.exact(), price.exact()) by {
    worth_goes_by_value(result.exact(), shares, price)
  }

  cents = shares.numerator.mul(price.numerator).mul_int(100)
  divisor = shares.denominator.mul(price.denominator)
  Money { cents: cents.div_rounded(divisor, :half_even) else panic("a denominator isn't 0") }
}

pub Money is Shown {
  fn text(self) -> Text { fraction.with_point(@cents, 2) }
}

pub Money is FromText {
  fn read(text: Str) -> Money? {
    (whole, after_point) = text.cut('.')
    cents = try after_point
    if cents.size != 2 { return none }
    Money { cents: try Integer.parse_decimal("{whole}{cents}", text.size) }
  }
}

// ## Proofs

proof fn worth_goes_by_value(cents: Int, shares: Fraction, price: Fraction) {
  spec (a, b) = (shares.numerator.value(), shares.denominator.value())
  spec (c, d) = (price.numerator.value(), price.denominator.value())

  require big.is_rounded_quotient(cents, 100 * a * c, b * d, :half_even)

  claim cents == exact_worth(shares.exact(), price.exact())

  rational.product_of_ratios(shares.exact(), a, b, price.exact(), c, d)
  amount = shares.exact().times(price.exact())
  equal_fractions_round_alike(
    cents,
    100 * a * c,
    b * d,
    in_cents(amount),
    100 * amount.above,
    amount.below,
  )
}

// `x` is a/b rounded, and `y` is c/d rounded.
proof fn equal_fractions_round_alike(x: Int, a: Int, b: Int, y: Int, c: Int, d: Int) {
  require b > 0, d > 0, a * d == c * b
  require big.is_rounded_quotient(x, a, b, :half_even), big.is_rounded_quotient(y, c, d, :half_even)
  claim x == y
}
