// Exact fractions of any size. A model's weight is a long product, which a float would round.

import big { Nat }
import system

// Always in lowest terms, so that `==` compares values.
pub type Fraction { pub readonly numerator: Nat, pub readonly denominator: Nat }
  claim @denominator.value() > 0

pub spec fn Fraction.is_ratio(self, top: Int, bottom: Int) -> Bool {
  @numerator.value() * bottom == top * @denominator.value()
}

pub fn Fraction.one() -> Fraction {
  Fraction { numerator: Nat.from_u64(1), denominator: Nat.from_u64(1) }
}

pub fn Fraction.new(numerator: Nat, denominator: Nat) -> Fraction {
  require not denominator.is_zero()
  claim result.is_ratio(numerator.value(), denominator.value())

  common = numerator.gcd(denominator)
  Fraction {
    numerator: divide_exactly(numerator, common),
    denominator: divide_exactly(denominator, common),
  }
}

// For a divisor that's known to be a factor.
pub fn divide_exactly(number: Nat, factor: Nat) -> Nat {
  claim factor.value() > 0 and result.value() * factor.value() == number.value()

  division = number.div_rem(factor) else panic("a factor isn't zero")
  if not division.remainder.is_zero() { panic("a factor leaves no remainder") }
  division.quotient
}

// Reads a decimal such as 0.25, or a ratio such as 1/3.
pub fn parse(text: Str) -> Fraction? {
  if text.cut('/') is (top, some(bottom)) {
    denominator = try parse_whole(bottom)
    if denominator.is_zero() { return none }
    return Fraction(try parse_whole(top), denominator)
  }

  (whole, after_point) = text.cut('.')
  places = after_point else ""
  Fraction(try parse_whole("{whole}{places}"), power_of_ten(places.size))
}

pub fn parse_whole(digits: Str) -> Nat? { Nat.parse_decimal(digits, system.no_limit) }

fn power_of_ten(exponent: Size) -> Nat { Nat.from_u64(10).pow(exponent) }

// Cancels before it multiplies, which is far quicker than reducing a long product afterward.
pub fn Fraction.times(self, other: Fraction) -> Fraction {
  claim result.is_ratio(
    @numerator.value() * other.numerator.value(),
    @denominator.value() * other.denominator.value(),
  )

  left = Fraction(@numerator, other.denominator)
  right = Fraction(other.numerator, @denominator)
  Fraction {
    numerator: left.numerator.mul(right.numerator),
    denominator: left.denominator.mul(right.denominator),
  }
}

pub fn Fraction.over(self, divisor: Fraction) -> Fraction {
  require not divisor.numerator.is_zero()

  @times(Fraction { numerator: divisor.denominator, denominator: divisor.numerator })
}

// Returns -1, 0 or 1, as this is less than, equal to or greater than `other`.
pub fn Fraction.compare(self, other: Fraction) -> Int {
  @numerator.mul(other.denominator).compare(other.numerator.mul(@denominator))
}

// The exact value: a decimal if there is one, and otherwise a ratio.
pub Fraction is Shown {
  fn text(self) -> Text { @decimal() else "{@numerator}/{@denominator}" }
}

// Returns none if the digits would go on forever.
fn Fraction.decimal(self) -> Text? {
  // A denominator has fewer twos, and fewer fives, than it has bits.
  places = @denominator.bit_length()
  scale = try power_of_ten(places).div_rem(@denominator)
  if not scale.remainder.is_zero() { return none }

  digits = @numerator.mul(scale.quotient).decimal().pad_start(places + 1, '0')
  point = digits.size - places
  "{digits[..point]}.{digits[point..]}".without_trailing_zeros()
}

const significant_digits = 6

// Rounds a weight for people to read, as in 0.0333333 or 1.5e-12.
pub fn Fraction.rounded(self) -> Text {
  require not @numerator.is_zero() and @numerator.compare(@denominator) <= 0

  var zeros = @denominator.decimal().size - @numerator.decimal().size
  if @numerator.mul(power_of_ten(zeros)).compare(@denominator) < 0 { zeros += 1 }
  places = zeros + significant_digits - 1
  scaled = @numerator.mul(power_of_ten(places)).to_integer()
  quotient = scaled.div_rounded(@denominator.to_integer(), :half_even) else panic("it isn't over 0")

  // Rounding up can add a digit.
  mantissa_places = quotient.decimal().size - 1
  exponent = mantissa_places - places
  if exponent >= -4 {
    return "{Fraction(quotient.magnitude, power_of_ten(places))}"
  }

  "{Fraction(quotient.magnitude, power_of_ten(mantissa_places))}e{exponent}"
}
