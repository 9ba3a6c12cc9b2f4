// The weights at one choice.

import big { Nat }
import ./fraction { Fraction, divide_exactly }

// Each weight is a whole share of the total, so removing one leaves the others' ratios alone.
pub type Weights { pub readonly shares: List<Nat>, pub readonly total: Nat }
  // The weights add up to exactly one, and none of them is zero.
  claim @total.value() == @shares.sum(share => share.value())
  claim @total.value() > 0
  claim every share in @shares { share.value() > 0 }

pub type WeightsError = zero(position: Int) | wrong_sum(Fraction)

pub fn Weights.new(written: [Fraction]) -> Weights {
  // Weights that are off are never rescaled to fit.
  claim if succeeds {
    result.shares.size == written.size and every at, weight in written {
      weight.is_ratio(result.shares[at].value(), result.total.value())
    }
  }

  total = common_denominator(written)
  var shares = List<Nat>(), sum = Nat.zero()
  for position, weight in written {
    if weight.numerator.is_zero() { fail WeightsError.zero(position) }
    share = weight.numerator.mul(divide_exactly(total, weight.denominator))
    sum = sum.add(share)
    shares.push(share)
  }

  if sum.compare(total) != 0 { fail WeightsError.wrong_sum(Fraction(sum, total)) }
  Weights { shares, total }
}

fn common_denominator(fractions: [Fraction]) -> Nat {
  var common = Nat.from_u64(1)
  for each in fractions {
    common = common.mul(Fraction(common, each.denominator).denominator)
  }

  common
}

pub fn Weights.at(self, position: Size) -> Fraction {
  require position < @shares.size
  claim result.is_ratio(@shares[position].value(), @total.value())

  Fraction(@shares[position], @total)
}
