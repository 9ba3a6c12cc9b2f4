// What becomes of the shares when their total changes.

part of weights

proof fn is_its_share(weight: Fraction, share: Int, total: Int) {
  require weight.is_ratio(share, total)
  claim share_of(weight, total) == share
}

proof fn are_above_zero(fractions: [Fraction], total: Int) {
  require total > 0 and are_over(fractions, total)
  require every each in fractions { each.numerator.value() > 0 }
  claim every each in fractions { share_of(each, total) > 0 }
}

proof fn scaled_up(fractions: [Fraction], before: Int, factor: Int, after: Int) {
  require are_over(fractions, before) and before > 0 and after == before * factor
  claim are_over(fractions, after)
  claim shares_of(fractions, after).sum() == shares_of(fractions, before).sum() * factor

  prove every each in fractions { each.is_ratio(share_of(each, after), after) } by {
    is_its_share(each, share_of(each, before) * factor, after)
  }

  same_sum(fractions, before, after)
}

// Fractions have the same sum over one denominator as over any other.
proof fn same_sum(fractions: [Fraction], a: Int, b: Int) {
  require are_over(fractions, a) and are_over(fractions, b)
  claim shares_of(fractions, a).sum() * b == shares_of(fractions, b).sum() * a

  last = fractions.last() else return
  before = fractions[..fractions.size - 1]
  same_sum(before, a, b)
  same_share(last, share_of(last, a), a, share_of(last, b), b)
  prove shares_of(fractions, a) == shares_of(before, a) + [share_of(last, a)]
  prove shares_of(fractions, b) == shares_of(before, b) + [share_of(last, b)]
}

proof fn same_share(weight: Fraction, x: Int, a: Int, y: Int, b: Int) {
  require weight.is_ratio(x, a) and weight.is_ratio(y, b)
  claim x * b == y * a
}

proof fn keeps_its_share(
  weight: Fraction,
  scale: Fraction,
  scaled: Fraction,
  share: Int,
  before: Int,
  after: Int,
) {
  require weight.is_ratio(share, before) and scale.is_ratio(before, after)
  require scaled.is_ratio(
    weight.numerator.value() * scale.numerator.value(),
    weight.denominator.value() * scale.denominator.value(),
  )
  claim scaled.is_ratio(share, after) and share_of(scaled, after) == share

  bottom = weight.denominator.value() * scale.denominator.value()
  prove scaled.numerator.value() * after * bottom == share * scaled.denominator.value() * bottom
}
