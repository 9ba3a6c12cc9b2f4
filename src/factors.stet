// Common factors, and what it takes to prove that a fraction is in lowest terms.

import big { Nat }

pub spec data Multipliers { x: Int, y: Int }

// Whatever divides both `a` and `b` divides such a sum too.
pub spec fn is_combination(sum: Int, a: Int, b: Int) -> Bool {
  any m: Multipliers { a * m.x + b * m.y == sum }
}

// So these share no factor but 1.
pub spec fn are_coprime(a: Int, b: Int) -> Bool { is_combination(1, a, b) }

pub spec fn euclid(a: Int, b: Int) -> Int {
  require a >= 0 and b >= 0
  claim is_combination(result, a, b)
  decreases b

  if b == 0 {
    combination_by(a, b, Multipliers { x: 1, y: 0 })
    return a
  }

  common = euclid(b, a % b)
  prove every m: Multipliers {
    if b * m.x + (a % b) * m.y == common { is_combination(common, a, b) }
  } by {
    combination_by(a, b, Multipliers { x: m.y, y: m.x - a / b * m.y })
  }

  common
}

// `Nat.gcd` has no claims, so a proof could say nothing of its result.
pub fn greatest_common_factor(a: Nat, b: Nat) -> Nat {
  claim result.value() == euclid(a.value(), b.value())

  var left = copy a, right = copy b
  loop {
    invariant euclid(left.value(), right.value()) == euclid(a.value(), b.value())

    if left.to_u64() is some(left_word) and right.to_u64() is some(right_word) {
      return Nat.from_u64(common_factor_of_words(left_word, right_word))
    }

    division = left.div_rem(right) else return left
    left = replace(edit right, take division.remainder)
  }
}

// Most weights are this small, and listing models is mainly reducing them.
fn common_factor_of_words(a: u64, b: u64) -> u64 {
  claim result == euclid(a, b)

  var left = a, right = b
  while right != 0 {
    remainder = left % right
    left = replace(edit right, remainder)
  }

  left
}

// For a divisor that's known to be a factor.
pub fn divide_exactly(number: Nat, factor: Nat) -> Nat {
  claim factor.value() > 0 and result.value() * factor.value() == number.value()

  if factor.to_u64() == 1 { return number }
  division = number.div_rem(factor) else panic("a factor isn't zero")
  if not division.remainder.is_zero() { panic("a factor leaves no remainder") }
  division.quotient
}

proof fn combination_by(a: Int, b: Int, m: Multipliers) {
  claim is_combination(a * m.x + b * m.y, a, b)
}

pub proof fn coprime_by(a: Int, b: Int, x: Int, y: Int) {
  require a * x + b * y == 1
  claim are_coprime(a, b)

  combination_by(a, b, Multipliers { x, y })
}

pub proof fn coprime_either_way(a: Int, b: Int) {
  require are_coprime(a, b)
  claim are_coprime(b, a)

  prove every m: Multipliers {
    if a * m.x + b * m.y == 1 { are_coprime(b, a) }
  } by {
    coprime_by(b, a, m.y, m.x)
  }
}

pub proof fn quotients_are_coprime(a: Int, b: Int, common: Int) {
  require common > 0 and is_combination(common, a * common, b * common)
  claim are_coprime(a, b)
}

pub proof fn factors_are_coprime(a: Int, j: Int, b: Int, k: Int) {
  require are_coprime(a * j, b * k)
  claim are_coprime(a, b)

  prove every m: Multipliers {
    if a * j * m.x + b * k * m.y == 1 { are_coprime(a, b) }
  } by {
    coprime_by(a, b, j * m.x, k * m.y)
  }
}

pub proof fn product_is_coprime(a: Int, b: Int, c: Int) {
  require are_coprime(a, c) and are_coprime(b, c)
  claim are_coprime(a * b, c)

  prove every m: Multipliers {
    every n: Multipliers {
      if a * m.x + c * m.y == 1 and b * n.x + c * n.y == 1 { are_coprime(a * b, c) }
    }
  } by {
    coprime_by(a * b, c, m.x * n.x, a * m.x * n.y + m.y)
  }
}

// If a / b is top / bottom in lowest terms, this is the factor that was canceled.
pub spec fn canceled(a: Int, b: Int, top: Int, bottom: Int) -> Int {
  require b > 0 and are_coprime(a, b) and a * bottom == top * b
  claim a * result == top and b * result == bottom

  prove every m: Multipliers {
    if a * m.x + b * m.y == 1 { bottom % b == 0 }
  } by {
    prove bottom == b * (top * m.x + bottom * m.y)
  }

  bottom / b
}

pub proof fn lowest_terms_are_unique(a: Int, b: Int, c: Int, d: Int) {
  require b > 0 and d > 0 and are_coprime(a, b) and are_coprime(c, d) and a * d == c * b
  claim a == c and b == d

  prove d == b * canceled(a, b, c, d) and b == d * canceled(c, d, a, b)
  prove b <= d and d <= b
}
