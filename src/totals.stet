// A running total whose copies take little memory, however long it is. If one alternative has very
// many models, all those after it have a long total that differs only in its last digits.

import big { Nat }

// Copies share `long`, until so much has been added that `short` no longer is.
pub type Total { long: Frozen<Nat>?, short: Nat }

// Each copy holds at most these 64 bytes of its own, which is little beside what an alternative
// takes anyway. Most trees' counts are shorter, and so never need `long`.
const unshared_bits = 512

pub spec fn Total.value(self) -> Int {
  @short.value() + if @long is some(long) { long.value.value() } else { 0 }
}

pub fn Total.zero() -> Total {
  claim result.value() == 0

  Total { long: none, short: Nat.zero() }
}

pub fn Total.plus(self, more: Nat) -> Total {
  claim result.value() == @value() + more.value()

  sum = Total { long: @long, short: @short.add(more) }
  if sum.short.bit_length() <= unshared_bits { return sum }
  Total { long: Frozen.of(sum.whole()), short: Nat.zero() }
}

pub fn Total.whole(self) -> Nat {
  claim result.value() == @value()

  if @long is some(long) { @short.add(long.value) } else { @short }
}

// Returns how many of some rising totals are at most `limit`.
pub fn count_up_to(totals: [Total], limit: Nat) -> Size {
  claim result <= totals.size
  claim result == 0 or totals[result - 1].value() <= limit.value()
  claim result == totals.size or totals[result].value() > limit.value()

  totals.partition_point(total => total.is_at_most(limit))
}

fn Total.is_at_most(self, limit: Nat) -> Bool {
  claim result == (@value() <= limit.value())

  if @long is none { @short.compare(limit) <= 0 } else { @whole().compare(limit) <= 0 }
}
