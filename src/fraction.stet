// Exact fractions of any size. A model's weight is a long product, which a float would round.

import big { Nat }
import system
import ./factors { are_coprime, divide_exactly, greatest_common_factor }

// Always in lowest terms, so that `==` compares values.
pub type Fraction { pub readonly numerator: Nat, pub readonly denominator: Nat }
  claim @denominator.value() > 0
  claim are_coprime(@numerator.value(), @denominator.value())

pub spec fn Fraction.is_ratio(self, top: Int, bottom: Int) -> Bool {
  @numerator.value() * bottom == top * @denominator.value()
}

pub spec fn Fraction.is_below(self, other: Fraction) -> Bool {
  @numerator.value() * other.denominator.value() < other.numerator.value() * @denominator.value()
}

// The claim on ties in `top` speaks of ratios that are `==`.
pub proof fn equal_just_if_same_value(a: Fraction, b: Fraction) {
  claim (a == b) == a.is_ratio(b.numerator.value(), b.denominator.value())

  if a.is_ratio(b.numerator.value(), b.denominator.value()) {
    // Both are in lowest terms, so they have the same parts.
    factors.lowest_terms_are_unique(
      a.numerator.value(),
      a.denominator.value(),
      b.numerator.value(),
      b.denominator.value(),
    )
    a.numerator.equals_by_value(b.numerator)
    a.denominator.equals_by_value(b.denominator)
  }
}

pub fn Fraction.zero() -> Fraction {
  claim result.is_ratio(0, 1)

  Fraction(Nat.zero(), Nat.from_u64(1))
}

pub fn Fraction.one() -> Fraction {
  claim result.is_ratio(1, 1)

  proof factors.coprime_by(1, 1, 1, 0)
  Fraction { numerator: Nat.from_u64(1), denominator: Nat.from_u64(1) }
}

pub fn Fraction.new(numerator: Nat, denominator: Nat) -> Fraction {
  require not denominator.is_zero()
  claim result.is_ratio(numerator.value(), denominator.value())

  common = greatest_common_factor(numerator, denominator)
  (top, bottom) = (divide_exactly(numerator, common), divide_exactly(denominator, common))

  // Nothing is left to cancel.
  proof factors.quotients_are_coprime(top.value(), bottom.value(), common.value())
  Fraction { numerator: top, denominator: bottom }
}

// Reads a decimal such as 0.25, or a ratio such as 1/3.
pub fn parse(text: Str) -> Fraction? {
  if text.cut('/') is (top, some(bottom)) {
    denominator = try parse_whole(bottom)
    if denominator.is_zero() { return none }
    return Fraction(try parse_whole(top), denominator)
  }

  (whole, after_point) = text.cut('.')
  places = after_point else ""
  Fraction(try parse_whole("{whole}{places}"), power_of_ten(places.size))
}

pub fn parse_whole(digits: Str) -> Nat? { Nat.parse_decimal(digits, system.no_limit) }

fn power_of_ten(exponent: Size) -> Nat { Nat.from_u64(10).pow(exponent) }

// Reducing a long fraction is slow, so this adds over the least common denominator.
pub fn Fraction.plus(self, other: Fraction) -> Fraction {
  claim result.is_ratio(
    @numerator.value() * other.denominator.value() + other.numerator.value() * @denominator.value(),
    @denominator.value() * other.denominator.value(),
  )

  if @numerator.is_zero() { return other }
  ratio = Fraction(@denominator, other.denominator)
  Fraction(
    @numerator.mul(ratio.denominator).add(other.numerator.mul(ratio.numerator)),
    @denominator.mul(ratio.denominator),
  )
}

// Cancels before it multiplies, which is far quicker than reducing a long product afterward.
pub fn Fraction.times(self, other: Fraction) -> Fraction {
  claim result.is_ratio(
    @numerator.value() * other.numerator.value(),
    @denominator.value() * other.denominator.value(),
  )

  left = Fraction(@numerator, other.denominator)
  right = Fraction(other.numerator, @denominator)
  proof product_is_in_lowest_terms(self, other, left, right)
  Fraction {
    numerator: left.numerator.mul(right.numerator),
    denominator: left.denominator.mul(right.denominator),
  }
}

proof fn product_is_in_lowest_terms(a: Fraction, b: Fraction, left: Fraction, right: Fraction) {
  require left.is_ratio(a.numerator.value(), b.denominator.value())
  require right.is_ratio(b.numerator.value(), a.denominator.value())
  claim are_coprime(
    left.numerator.value() * right.numerator.value(),
    left.denominator.value() * right.denominator.value(),
  )

  (p, q) = (left.numerator.value(), left.denominator.value())
  (r, s) = (right.numerator.value(), right.denominator.value())
  left_factor = factors.canceled(p, q, a.numerator.value(), b.denominator.value())
  right_factor = factors.canceled(r, s, b.numerator.value(), a.denominator.value())
  factors.factors_are_coprime(p, left_factor, s, right_factor)
  factors.factors_are_coprime(r, right_factor, q, left_factor)

  // Neither numerator shares a factor with either denominator, so nor do their products.
  factors.product_is_coprime(p, r, q)
  factors.product_is_coprime(p, r, s)

  // The next step needs the denominators first.
  factors.coprime_either_way(p * r, q)
  factors.coprime_either_way(p * r, s)

  // The same step again, now for the denominators.
  factors.product_is_coprime(q, s, p * r)
  factors.coprime_either_way(q * s, p * r)
}

pub fn Fraction.over(self, divisor: Fraction) -> Fraction {
  require not divisor.numerator.is_zero()
  claim result.is_ratio(
    @numerator.value() * divisor.denominator.value(),
    @denominator.value() * divisor.numerator.value(),
  )

  proof factors.coprime_either_way(divisor.numerator.value(), divisor.denominator.value())
  @times(Fraction { numerator: divisor.denominator, denominator: divisor.numerator })
}

// Returns -1, 0 or 1, as this is less than, equal to or greater than `other`.
pub fn Fraction.compare(self, other: Fraction) -> Int {
  claim -1 <= result <= 1
  claim (result < 0) == @is_below(other) and (result > 0) == other.is_below(self)

  if @denominator == other.denominator { return @numerator.compare(other.numerator) }
  @numerator.mul(other.denominator).compare(other.numerator.mul(@denominator))
}

// The exact value: a decimal if there is one, and otherwise a ratio.
pub Fraction is Shown {
  fn text(self) -> Text { @decimal() else "{@numerator}/{@denominator}" }
}

// Returns none if the digits would go on forever.
fn Fraction.decimal(self) -> Text? {
  // A denominator has fewer twos, and fewer fives, than it has bits.
  places = @denominator.bit_length()
  scale = try power_of_ten(places).div_rem(@denominator)
  if not scale.remainder.is_zero() { return none }

  digits = @numerator.mul(scale.quotient).decimal().pad_start(places + 1, '0')
  point = digits.size - places
  "{digits[..point]}.{digits[point..]}".without_trailing_zeros()
}

const significant_digits = 6

// Rounds a weight for people to read, as in 0.0333333 or 1.5e-12.
pub fn Fraction.rounded(self) -> Text {
  require @numerator.compare(@denominator) <= 0

  if @numerator.is_zero() { return "0" }
  var zeros = @denominator.decimal().size - @numerator.decimal().size
  if @numerator.mul(power_of_ten(zeros)).compare(@denominator) < 0 { zeros += 1 }
  places = zeros + significant_digits - 1
  scaled = @numerator.mul(power_of_ten(places)).to_integer()
  quotient = scaled.div_rounded(@denominator.to_integer(), :half_even) else panic("it isn't over 0")

  // Rounding up can add a digit.
  mantissa_places = quotient.decimal().size - 1
  exponent = mantissa_places - places
  if exponent >= -4 {
    return "{Fraction(quotient.magnitude, power_of_ten(places))}"
  }

  "{Fraction(quotient.magnitude, power_of_ten(mantissa_places))}e{exponent}"
}
