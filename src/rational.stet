// Rational numbers for claims to talk about. None of this is built, so it shares nothing with the
// arithmetic in fraction.stet that it describes.

// It's in lowest terms, so `==` compares values.
pub spec type Rational { pub readonly above: Int, pub readonly below: Int }
  claim @below > 0 and common_factor(@above, @below) == 1

// Whether this is `above` over `below`.
pub spec fn Rational.is_ratio(self, above: Int, below: Int) -> Bool {
  below > 0 and @above * below == above * @below
}

// It has no `require`, since the prover then learns nothing of a table whose rows' claims call it.
pub spec fn ratio(above: Int, below: Int) -> Rational {
  opaque

  claim if below > 0 { result.is_ratio(above, below) }

  if below <= 0 { return Rational { above: 0, below: 1 } }
  factor = common_factor(above, below)
  proof factor_divides(above, below)
  proof factor_scales(above / factor, below / factor, factor)
  Rational { above: above / factor, below: below / factor }
}

pub spec fn zero() -> Rational { ratio(0, 1) }

pub spec fn Rational.sign(self) -> Int {
  if @above > 0 { 1 } else if @above < 0 { -1 } else { 0 }
}

spec fn Rational.is_below(self, other: Rational) -> Bool {
  @above * other.below < other.above * @below
}

// Whether it's strictly between the two, which may be in either order.
pub spec fn Rational.is_between(self, a: Rational, b: Rational) -> Bool {
  (a.is_below(self) and @is_below(b)) or (b.is_below(self) and @is_below(a))
}

pub spec fn Rational.negated(self) -> Rational { ratio(-@above, @below) }

pub spec fn Rational.plus(self, other: Rational) -> Rational {
  opaque
  ratio(@above * other.below + other.above * @below, @below * other.below)
}

pub spec fn Rational.times(self, other: Rational) -> Rational {
  opaque
  ratio(@above * other.above, @below * other.below)
}

spec fn common_factor(a: Int, b: Int) -> Int {
  decreases b
  claim if b > 0 { result > 0 }

  if b <= 0 { a } else { common_factor(b, a.floor_mod(b)) }
}

proof fn factor_scales(a: Int, b: Int, k: Int) {
  decreases b
  require k > 0, b >= 0
  claim common_factor(k * a, k * b) == k * common_factor(a, b)

  if b > 0 {
    prove (k * a).floor_mod(k * b) == k * a.floor_mod(b)
    factor_scales(b, a.floor_mod(b), k)
  }
}

proof fn factor_divides(a: Int, b: Int) {
  decreases b
  require b > 0
  claim a / common_factor(a, b) * common_factor(a, b) == a
  claim b / common_factor(a, b) * common_factor(a, b) == b

  if a.floor_mod(b) > 0 { factor_divides(b, a.floor_mod(b)) }
}

pub proof fn same_value(x: Rational, y: Rational, above: Int, below: Int) {
  require x.is_ratio(above, below), y.is_ratio(above, below)
  claim x == y

  factor_scales(x.above, x.below, y.below)
  factor_scales(y.above, y.below, x.below)
}

pub proof fn sum_of_ratios(x: Rational, a: Int, b: Int, y: Rational, c: Int, d: Int) {
  require x.is_ratio(a, b), y.is_ratio(c, d)
  claim x.plus(y).is_ratio(a * d + c * b, b * d)
}

pub proof fn product_of_ratios(x: Rational, a: Int, b: Int, y: Rational, c: Int, d: Int) {
  require x.is_ratio(a, b), y.is_ratio(c, d)
  claim x.times(y).is_ratio(a * c, b * d)
}

pub proof fn equal_ratios(a: Int, b: Int, c: Int, d: Int) {
  require b > 0, d > 0, a * d == c * b
  claim ratio(a, b) == ratio(c, d)

  same_value(ratio(a, b), ratio(c, d), a, b)
}

pub proof fn ratios_add(a: Int, b: Int, c: Int, d: Int) {
  require b > 0, d > 0
  claim ratio(a, b).plus(ratio(c, d)) == ratio(a * d + c * b, b * d)

  sum_of_ratios(ratio(a, b), a, b, ratio(c, d), c, d)
  same_value(ratio(a, b).plus(ratio(c, d)), ratio(a * d + c * b, b * d), a * d + c * b, b * d)
}

pub proof fn ratios_multiply(a: Int, b: Int, c: Int, d: Int) {
  require b > 0, d > 0
  claim ratio(a, b).times(ratio(c, d)) == ratio(a * c, b * d)

  product_of_ratios(ratio(a, b), a, b, ratio(c, d), c, d)
  same_value(ratio(a, b).times(ratio(c, d)), ratio(a * c, b * d), a * c, b * d)
}

// ## The laws of arithmetic

pub proof fn adding_zero(x: Rational) {
  claim x.plus(zero()) == x and zero().plus(x) == x

  same_value(x.plus(zero()), x, x.above, x.below)
}

pub proof fn sum_regroups(x: Rational, y: Rational, z: Rational) {
  claim x.plus(y).plus(z) == x.plus(y.plus(z))

  (a, b, c, d, e, f) = (x.above, x.below, y.above, y.below, z.above, z.below)
  sum_of_ratios(x.plus(y), a * d + c * b, b * d, z, e, f)
  sum_of_ratios(x, a, b, y.plus(z), c * f + e * d, d * f)
  same_value(x.plus(y).plus(z), x.plus(y.plus(z)), (a * d + c * b) * f + e * (b * d), b * d * f)
}

pub proof fn product_distributes(x: Rational, y: Rational, z: Rational) {
  claim x.plus(y).times(z) == x.times(z).plus(y.times(z))

  (a, b, c, d, e, f) = (x.above, x.below, y.above, y.below, z.above, z.below)
  product_of_ratios(x.plus(y), a * d + c * b, b * d, z, e, f)
  sum_of_ratios(x.times(z), a * e, b * f, y.times(z), c * e, d * f)
  same_value(x.plus(y).times(z), x.times(z).plus(y.times(z)), (a * d + c * b) * e, b * d * f)
}

// More shares at one price come to the same as the old shares at a price that's as much higher.
pub proof fn ratio_moves_over(x: Rational, y: Rational, z: Rational) {
  claim x.times(y).times(z) == x.times(z.times(y))

  (a, b, c, d, e, f) = (x.above, x.below, y.above, y.below, z.above, z.below)
  product_of_ratios(x.times(y), a * c, b * d, z, e, f)
  product_of_ratios(x, a, b, z.times(y), e * c, f * d)
  same_value(x.times(y).times(z), x.times(z.times(y)), a * c * e, b * d * f)
}

pub proof fn sign_of_sum(x: Rational, y: Rational) {
  claim if x.sign() == y.sign() { x.plus(y).sign() == x.sign() }
}

pub proof fn sum_of_opposites(x: Rational, y: Rational) {
  require x.sign() * y.sign() < 0
  claim if x.plus(y).sign() == x.sign() { x.plus(y).is_between(zero(), x) }
}

pub proof fn sign_of_product(x: Rational, y: Rational) {
  claim x.times(y).sign() == x.sign() * y.sign()
}

pub proof fn only_zero_has_no_sign(x: Rational) { claim (x.sign() == 0) == (x == zero()) }
