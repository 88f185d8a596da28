// Exact numbers for shares and prices. A 1-for-3 split leaves a third of a share and a 3-for-1 a
// third of a price, and rounding either would make a profit out of nothing.
import big { Integer }
import ./rational { Rational }

// It's always in lowest terms, so `==` compares values.
pub type Fraction { pub readonly numerator: Integer, pub readonly denominator: Integer }
  claim @denominator.value() > 0

pub Fraction is Equal

// Its value, for claims.
pub spec fn Fraction.exact(self) -> Rational {
  rational.ratio(@numerator.value(), @denominator.value())
}

spec fn Fraction.equals(self, numerator: Int, denominator: Int) -> Bool {
  @numerator.value() * denominator == numerator * @denominator.value()
}

pub fn Fraction.whole(n: Int) -> Fraction {
  claim result.exact() == rational.ratio(n, 1)

  Fraction { numerator: Integer.from_int(n), denominator: Integer.from_int(1) }
}

pub fn Fraction.ratio(numerator: Int, denominator: Int) -> Fraction {
  require denominator > 0

  reduced(Integer.from_int(numerator), Integer.from_int(denominator))
}

fn reduced(take numerator: Integer, take denominator: Integer) -> Fraction {
  proved require denominator.value() > 0
  claim result.equals(numerator.value(), denominator.value())
  claim result.exact() == rational.ratio(numerator.value(), denominator.value()) by {
    rational.equal_ratios(
      result.numerator.value(),
      result.denominator.value(),
      numerator.value(),
      denominator.value(),
    )
  }

  if denominator.to_int() == 1 { return Fraction { numerator, denominator } }
  common = numerator.magnitude.gcd(denominator.magnitude).to_integer()
  Fraction { numerator: divided(numerator, common), denominator: divided(denominator, common) }
}

fn divided(number: Integer, factor: Integer) -> Integer {
  claim factor.value() != 0 and result.value() * factor.value() == number.value()

  division = number.div_rem_floor(factor) else panic("a common factor isn't 0")
  if not division.remainder.is_zero() { panic("a common factor leaves no remainder") }
  division.quotient
}

pub fn Fraction.sign(self) -> Int {
  claim result == @exact().sign()

  @numerator.sign()
}

pub fn Fraction.is_zero(self) -> Bool {
  claim result == (@exact().sign() == 0)

  @numerator.is_zero()
}

pub fn Fraction.negated(self) -> Fraction {
  claim result.exact() == @exact().negated()

  proof rational.equal_ratios(
    -@numerator.value(),
    @denominator.value(),
    -@exact().above,
    @exact().below,
  )
  Fraction { numerator: @numerator.neg(), denominator: @denominator }
}

pub fn Fraction.plus(self, other: Fraction) -> Fraction {
  claim result.exact() == @exact().plus(other.exact())

  spec (a, b) = (@numerator.value(), @denominator.value())
  spec (c, d) = (other.numerator.value(), other.denominator.value())
  proof rational.ratios_add(a, b, c, d)
  if @denominator == other.denominator {
    proof rational.equal_ratios(a + c, b, a * d + c * b, b * d)
    return reduced(@numerator.add(other.numerator), copy @denominator)
  }

  // Both are in lowest terms, so only a factor that their denominators share can cancel. A
  // holding's denominator may have thousands of digits, and reducing by all of it would be slow.
  common = @denominator.magnitude.gcd(other.denominator.magnitude).to_integer()
  (own_rest, other_rest) = (divided(@denominator, common), divided(other.denominator, common))
  top = @numerator.mul(other_rest).add(other.numerator.mul(own_rest))
  over_common = reduced(top, common)
  denominator = over_common.denominator.mul(own_rest).mul(other_rest)
  proof rational.equal_ratios(
    over_common.numerator.value(),
    denominator.value(),
    a * d + c * b,
    b * d,
  )
  Fraction { numerator: over_common.numerator, denominator }
}

pub fn Fraction.times(self, other: Fraction) -> Fraction {
  claim result.exact() == @exact().times(other.exact())

  proof rational.ratios_multiply(
    @numerator.value(),
    @denominator.value(),
    other.numerator.value(),
    other.denominator.value(),
  )
  reduced(@numerator.mul(other.numerator), @denominator.mul(other.denominator))
}

pub fn Fraction.divided_by(self, other: Fraction) -> Fraction {
  require other.sign() > 0
  claim result.exact().times(other.exact()) == @exact()

  spec (a, b) = (@numerator.value(), @denominator.value())
  spec (c, d) = (other.numerator.value(), other.denominator.value())
  proof rational.ratios_multiply(a * d, b * c, c, d)
  proof rational.equal_ratios(a * d * c, b * c * d, a, b)
  reduced(@numerator.mul(other.denominator), @denominator.mul(other.numerator))
}

// Only a factor of `other`'s short denominator can cancel, and looking for any other would be slow.
pub fn Fraction.times_denominator_of(self, other: Fraction) -> Fraction {
  Fraction { numerator: rest, denominator } = reduced(copy other.denominator, copy @denominator)
  Fraction { numerator: @numerator.mul(rest), denominator }
}

// Whether it has up to nine decimal places, or a small denominator. A sum of any number of such
// fractions has a denominator of bounded size, so taking only these keeps arithmetic quick.
pub fn Fraction.is_ordinary(self) -> Bool {
  @denominator.to_int() is some(below) and (below <= 10_000 or 10.pow(max_places) % below == 0)
}

// ## Long sums

// A running total that isn't kept in lowest terms. Reducing it after each term takes seconds when
// there are thousands of different denominators.
pub type Total { numerator: Integer, denominator: Integer }
  claim @denominator.value() > 0

pub spec fn Total.exact(self) -> Rational {
  rational.ratio(@numerator.value(), @denominator.value())
}

pub fn Total.new() -> Total {
  claim result.exact() == rational.zero()

  Total { numerator: Integer.from_int(0), denominator: Integer.from_int(1) }
}

pub fn Total.add(edit self, term: Fraction) {
  claim @exact() == (old self).exact().plus(term.exact())

  spec (a, b) = (@numerator.value(), @denominator.value())
  spec (c, d) = (term.numerator.value(), term.denominator.value())
  proof rational.ratios_add(a, b, c, d)
  division = @denominator.div_rem_floor(term.denominator) else panic("a denominator isn't 0")
  if division.remainder.is_zero() {
    @numerator = @numerator.add(term.numerator.mul(division.quotient))
  } else {
    common = division.remainder.magnitude.gcd(term.denominator.magnitude).to_integer()
    scale = divided(term.denominator, common)
    @numerator = @numerator.mul(scale).add(term.numerator.mul(divided(@denominator, common)))
    @denominator = @denominator.mul(scale)
  }

  proof rational.equal_ratios(@numerator.value(), @denominator.value(), a * d + c * b, b * d)
}

pub fn Total.is_equal_to(self, other: Fraction) -> Bool {
  claim result == (@exact() == other.exact())

  spec (a, b) = (@numerator.value(), @denominator.value())
  spec (c, d) = (other.numerator.value(), other.denominator.value())
  prove if a * d == c * b { @exact() == other.exact() } by { rational.equal_ratios(a, b, c, d) }
  @numerator.mul(other.denominator).sub(other.numerator.mul(@denominator)).is_zero()
}

// ## As text

const max_places = 9
const max_characters = 32
const max_long_characters = 1_000
const max_whole_digits = 32  // A LongFraction is under 10 to this power.
const exponent_marks = ascii_set("eE")

// It's written as 100, 12.5 or, if nine decimal places can't hold it, 100/3.
pub Fraction is Shown {
  fn text(self) -> Text {
    if @denominator.to_int() == 1 { return @numerator.decimal() }
    scaled = @times(Fraction.whole(10.pow(max_places)))
    if scaled.denominator.to_int() != 1 { return "{@numerator}/{@denominator}" }
    copy with_point(scaled.numerator, max_places).trim_end_chars("0")
  }
}

// At least the size of its text, and much quicker to find. A digit holds over 3.3 bits.
pub fn Fraction.max_text_size(self) -> Int {
  bits = @numerator.magnitude.bit_length() + @denominator.magnitude.bit_length()
  bits * 10 / 33 + max_places + "-0.".size
}

pub Fraction is FromText {
  is_number = true
  misfit = "must be a number such as 100, 12.5 or \"1/3\", of up to 32 characters"

  fn read(text: Str) -> Fraction? { read_within(text, max_characters) }
  fn read_saved(text: Str) -> Fraction? { parse(text) }
}

// A number that may be written at length, as what splits leave has to be. The extra characters are
// for a finer number than a Fraction's own 32 can hold, and not a larger one.
pub type LongFraction { pub readonly value: Fraction }

pub LongFraction is Shown {
  fn text(self) -> Text { "{@value}" }
}

pub LongFraction is FromText {
  is_number = true
  misfit = "must be a number under 1e32 such as 100, 12.5 or \"1/3\", of up to 1,000 characters"

  fn read(text: Str) -> LongFraction? {
    value = try read_within(text, max_long_characters)
    too_large = value.denominator.mul(Integer.from_int(10).pow(max_whole_digits))
    if value.numerator.compare(too_large) < 0 { LongFraction { value } } else { none }
  }
}

fn read_within(text: Str, max_size: Size) -> Fraction? {
  if text.size > max_size { return none }
  mark = text.bytes.find_in(exponent_marks) else return parse(text)
  plain = try shortest_decimal(text[..mark], text[mark + 1..], max_size)
  if plain.size <= max_size { parse(plain) } else { none }
}

// Writes a count of tenths, hundredths or the like as a decimal.
pub fn with_point(units: Integer, places: Size) -> Text {
  digits = units.magnitude.decimal().pad_start(places + 1, '0')
  point = digits.size - places
  sign = if units.negative { "-" } else { "" }
  "{sign}{digits[..point]}.{digits[point..]}"
}

// Writes out a decimal times a power of ten with no spare characters, as 1000 or .00005.
fn shortest_decimal(decimal: Str, exponent: Str, max_size: Size) -> Text? {
  (units, places) = try parse_units(decimal)
  power = try parse_integer(exponent)
  if units.is_zero() { return "0" }

  // With a larger exponent, any input but 0 is too long when it's written out.
  tens = try power.to_int()
  if not -2 * max_size <= tens <= 2 * max_size { return none }
  shift = tens - places
  scaled = units.mul(Integer.from_int(10).pow(max(shift, 0)))
  copy with_point(scaled, max(-shift, 0)).trim_chars("0").trim_suffix(".")
}

fn parse(text: Str) -> Fraction? {
  if text.cut('/') is (above, some(below)) {
    denominator = try parse_integer(below)
    if denominator.sign() <= 0 { return none }
    return reduced(try parse_integer(above), denominator)
  }

  (units, places) = try parse_units(text)
  reduced(units, Integer.from_int(10).pow(places))
}

// Reads a decimal as a count of tenths, hundredths or the like, and its number of places.
fn parse_units(text: Str) -> (Integer, Size)? {
  (whole, after_point) = text.cut('.')
  decimals = after_point else ""
  if not decimals.bytes.all(c => c.is_digit()) { return none }
  (try parse_integer("{whole}{decimals}"), decimals.size)
}

fn parse_integer(text: Str) -> Integer? { Integer.parse_decimal(text, text.size) }
