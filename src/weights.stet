// The weights at one choice.

import big { Nat }
import ./factors { divide_exactly }
import ./fraction { Fraction }

// Each weight is a whole share of the total, so removing one leaves the others' ratios alone.
pub type Weights { pub readonly shares: List<Nat>, pub readonly total: Nat }
  // The weights add up to exactly one, and none of them is zero.
  claim @total.value() == @shares.sum(share => share.value())
  claim @total.value() > 0
  claim every share in @shares { share.value() > 0 }

pub type WeightsError = zero(position: Int) | wrong_sum(Fraction)

spec fn Weights.are(self, written: [Fraction]) -> Bool {
  @shares.size == written.size
    and every at, weight in written { weight.is_ratio(@shares[at].value(), @total.value()) }
}

pub fn Weights.new(written: [Fraction]) -> Weights {
  // Weights that are off are never rescaled to fit.
  claim if succeeds { result.are(written) }

  // And weights that are right are never refused.
  claim every right: Weights {
    if right.are(written) { succeeds }
  }

  total = common_denominator(written)
  var shares = List<Nat>(), sum = Nat.zero()
  for position, weight in written {
    invariant shares.size == position and sum.value() == shares.sum(share => share.value())

    if weight.numerator.is_zero() { fail WeightsError.zero(position) }
    share = weight.numerator.mul(divide_exactly(total, weight.denominator))
    sum = sum.add(share)
    shares.push(share)
  }

  prove every right: Weights {
    if right.are(written) { sum.value() == total.value() }
  } by {
    same_sum(right, written, shares, total.value())
  }

  if sum.compare(total) != 0 { fail WeightsError.wrong_sum(Fraction(sum, total)) }
  Weights { shares, total }
}

// Weights that add up to one over some denominator do over any other.
proof fn same_sum(right: Weights, written: [Fraction], shares: [Nat], total: Int) {
  require right.are(written) and shares.size == written.size
  require every at, share in shares { written[at].is_ratio(share.value(), total) }
  claim shares.sum(share => share.value()) == total

  sums_are_in_proportion(shares, right.shares, right.total.value(), total)
}

proof fn sums_are_in_proportion(a: [Nat], b: [Nat], j: Int, k: Int) {
  require a.size == b.size and every at, each in a { each.value() * j == b[at].value() * k }
  claim a.sum(each => each.value()) * j == b.sum(each => each.value()) * k

  if a.size > 0 {
    sums_are_in_proportion(a[..a.size - 1], b[..a.size - 1], j, k)
  }
}

fn common_denominator(fractions: [Fraction]) -> Nat {
  var common = Nat.from_u64(1)
  for each in fractions {
    common = common.mul(Fraction(common, each.denominator).denominator)
  }

  common
}

pub fn Weights.at(self, position: Size) -> Fraction {
  require position < @shares.size
  claim result.is_ratio(@shares[position].value(), @total.value())

  Fraction(@shares[position], @total)
}

// Removes one weight, and scales the others up to add up to one again.
pub fn Weights.without(self, position: Size) -> Weights {
  require position < @shares.size and @shares.size >= 2

  // Every other share is as it was, and so is the ratio of any two.
  claim result.shares == @shares[..position] + @shares[position + 1..]

  var shares = @shares
  removed = shares.remove(position)
  total = @total.checked_sub(removed) else panic("a share is part of the total")
  Weights { shares, total }
}

// The harm to rule out, in terms of the weights that are printed: a modeler who trusted one
// alternative three times as much as another still does after a third is removed.
pub proof fn removal_preserves_ratios(before: Weights, removed: Size, a: Size, b: Size) {
  require removed < before.shares.size and a < before.shares.size and b < before.shares.size
  require a != removed and b != removed

  claim if before.without(removed) returns after
      and before.at(a) returns old_a
      and before.at(b) returns old_b
      and after.at(if a < removed { a } else { a - 1 }) returns new_a
      and after.at(if b < removed { b } else { b - 1 }) returns new_b {
    are_in_proportion(old_a, old_b, new_a, new_b)
  }

  if before.without(removed) returns after
      and before.at(a) returns old_a
      and before.at(b) returns old_b
      and after.at(if a < removed { a } else { a - 1 }) returns new_a
      and after.at(if b < removed { b } else { b - 1 }) returns new_b {
    totals_cancel(
      old_a,
      old_b,
      new_a,
      new_b,
      before.shares[a].value(),
      before.shares[b].value(),
      before.total.value(),
      after.total.value(),
    )
  }
}

// a / b == c / d, with the denominators cleared.
spec fn are_in_proportion(a: Fraction, b: Fraction, c: Fraction, d: Fraction) -> Bool {
  a.numerator.value() * b.denominator.value() * c.denominator.value() * d.numerator.value()
    == a.denominator.value() * b.numerator.value() * c.numerator.value() * d.denominator.value()
}

// (x / s) / (y / s) == (x / t) / (y / t)
proof fn totals_cancel(
  a: Fraction,
  b: Fraction,
  c: Fraction,
  d: Fraction,
  x: Int,
  y: Int,
  s: Int,
  t: Int,
) {
  require s > 0 and t > 0
  require a.is_ratio(x, s) and b.is_ratio(y, s) and c.is_ratio(x, t) and d.is_ratio(y, t)
  claim are_in_proportion(a, b, c, d)

  prove a.numerator.value() * s * d.numerator.value() * t
    == x * a.denominator.value() * y * d.denominator.value()
}
