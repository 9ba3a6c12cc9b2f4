// The weights at one choice.

part proofs/weights

import big { Nat }
import ./factors { divide_exactly }
import ./fraction { Fraction }

// Each weight is a whole share of the total, so removing one leaves the others' ratios alone. The
// shares aren't kept, as each is about as long as all the denominators together.
pub type Weights { pub readonly fractions: List<Fraction>, pub readonly total: Nat }
  claim are_over(@fractions, @total.value())

  // The weights add up to exactly one, and none of them is zero.
  claim @total.value() == shares_of(@fractions, @total.value()).sum()
  claim @total.value() > 0
  claim every share in shares_of(@fractions, @total.value()) { share > 0 }

pub type WeightsError = zero(position: Int) | wrong_sum(Fraction)

pub spec fn Weights.shares(self) -> [Int] { shares_of(@fractions, @total.value()) }

spec fn shares_of(fractions: [Fraction], total: Int) -> [Int] {
  fractions.map(each => share_of(each, total))
}

spec fn share_of(weight: Fraction, total: Int) -> Int {
  weight.numerator.value() * total / weight.denominator.value()
}

// Whether each is a whole share of `total`.
spec fn are_over(fractions: [Fraction], total: Int) -> Bool {
  every each in fractions { each.is_ratio(share_of(each, total), total) }
}

pub fn Weights.new(written: [Fraction]) -> Weights {
  // Weights that are off are never rescaled to fit.
  claim if succeeds { result.fractions == written }

  // And weights that are right are never refused.
  claim every right: Weights {
    if right.fractions == written { succeeds }
  }

  if written.find_where(weight => weight.numerator.is_zero()) is some(position) {
    fail WeightsError.zero(position)
  }

  (sum, total) = add_up(written)
  prove every right: Weights {
    if right.fractions == written { sum.value() == total.value() }
  } by {
    same_sum(written, total.value(), right.total.value())
  }

  if sum.compare(total) != 0 { fail WeightsError.wrong_sum(Fraction(sum, total)) }
  proof are_above_zero(written, total.value())
  Weights { fractions: written, total }
}

// Returns the sum over the least common denominator, and that denominator. Adding each half first
// keeps most of the numbers short.
fn add_up(fractions: [Fraction]) -> (Nat, Nat) {
  claim result.1.value() > 0 and are_over(fractions, result.1.value())
  claim result.0.value() == shares_of(fractions, result.1.value()).sum()

  if fractions.is_empty() { return (Nat.zero(), Nat.from_u64(1)) }
  if fractions is [only] { return (only.numerator, only.denominator) }

  (left, right) = (fractions[..fractions.size / 2], fractions[fractions.size / 2..])
  (left_sum, left_total) = add_up(left)
  (right_sum, right_total) = add_up(right)
  common = left_total.gcd(right_total)
  left_scale = divide_exactly(right_total, common)
  right_scale = divide_exactly(left_total, common)
  total = left_total.mul(left_scale)
  proof scaled_up(left, left_total.value(), left_scale.value(), total.value())
  proof scaled_up(right, right_total.value(), right_scale.value(), total.value())
  prove shares_of(fractions, total.value())
    == shares_of(left, total.value()) + shares_of(right, total.value())
  (left_sum.mul(left_scale).add(right_sum.mul(right_scale)), total)
}

pub fn Weights.at(self, position: Size) -> Fraction {
  require position < @fractions.size
  claim result.is_ratio(@shares()[position], @total.value())

  @fractions[position]
}

pub fn Weights.share(self, position: Size) -> Nat {
  require position < @fractions.size
  claim result.value() == @shares()[position]

  weight = @fractions[position]
  divide_exactly(weight.numerator.mul(@total), weight.denominator)
}

// Removes one weight, and scales the others up to add up to one again.
pub fn Weights.without(self, position: Size) -> Weights {
  require position < @fractions.size and @fractions.size >= 2

  // Every other share is as it was, and so is the ratio of any two.
  claim result.shares() == @shares()[..position] + @shares()[position + 1..]

  spec shares = @shares()[..position] + @shares()[position + 1..]
  total = @total.checked_sub(@share(position)) else panic("a share is part of the total")
  scale = Fraction(@total, total)
  kept = @fractions[..position] + @fractions[position + 1..]
  var fractions = List<Fraction>()
  for at, weight in kept {
    invariant are_over(fractions, total.value())
      and shares_of(fractions, total.value()) == shares[..at]

    scaled = weight.times(scale)
    proof keeps_its_share(weight, scale, scaled, shares[at], @total.value(), total.value())
    fractions.push(scaled)
  }

  Weights { fractions, total }
}

// The harm to rule out, in terms of the weights that are printed: a modeler who trusted one
// alternative three times as much as another still does after a third is removed.
pub proof fn removal_preserves_ratios(before: Weights, removed: Size, a: Size, b: Size) {
  require removed < before.fractions.size
    and a < before.fractions.size
    and b < before.fractions.size
  require a != removed and b != removed

  claim if before.without(removed) returns after
      and before.at(a) returns old_a
      and before.at(b) returns old_b
      and after.at(if a < removed { a } else { a - 1 }) returns new_a
      and after.at(if b < removed { b } else { b - 1 }) returns new_b {
    are_in_proportion(old_a, old_b, new_a, new_b)
  }

  if before.without(removed) returns after
      and before.at(a) returns old_a
      and before.at(b) returns old_b
      and after.at(if a < removed { a } else { a - 1 }) returns new_a
      and after.at(if b < removed { b } else { b - 1 }) returns new_b {
    totals_cancel(
      old_a,
      old_b,
      new_a,
      new_b,
      before.shares()[a],
      before.shares()[b],
      before.total.value(),
      after.total.value(),
    )
  }
}

// a / b == c / d, with the denominators cleared.
spec fn are_in_proportion(a: Fraction, b: Fraction, c: Fraction, d: Fraction) -> Bool {
  a.numerator.value() * b.denominator.value() * c.denominator.value() * d.numerator.value()
    == a.denominator.value() * b.numerator.value() * c.numerator.value() * d.denominator.value()
}

// (x / s) / (y / s) == (x / t) / (y / t)
proof fn totals_cancel(
  a: Fraction,
  b: Fraction,
  c: Fraction,
  d: Fraction,
  x: Int,
  y: Int,
  s: Int,
  t: Int,
) {
  require s > 0 and t > 0
  require a.is_ratio(x, s) and b.is_ratio(y, s) and c.is_ratio(x, t) and d.is_ratio(y, t)
  claim are_in_proportion(a, b, c, d)

  prove a.numerator.value() * s * d.numerator.value() * t
    == x * a.denominator.value() * y * d.denominator.value()
}
