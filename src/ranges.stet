// A range of models' numbers that's narrowed once for each choice on a path.
//
// The numbers are about as long as the path, so working on them at each choice would take the
// square of its length. The steps are gathered in short numbers instead, and applied together.

import big { Nat }
import ./factors { divide_exactly }

// `size` numbers from `first` on are cut into equal `parts`. So many of those are `skipped`, and
// the range is the next ones, that are `kept`.
pub type Range { first: Nat, size: Nat, parts: Nat, skipped: Nat, kept: Nat }

// How long `parts` may grow before the steps are applied. With fewer bits the long numbers are
// worked on more often, and with more each step is slower. Samples were quickest at about this.
const batch_bits = 1024

// Whether the parts come out even. Only `bounds` checks that.
pub spec fn Range.is_even(self) -> Bool {
  @parts.value() > 0 and @part_size() * @parts.value() == @size.value()
}

spec fn Range.part_size(self) -> Int {
  claim result >= 0

  if @parts.value() > 0 { @size.value() / @parts.value() } else { 0 }
}

pub spec fn Range.start(self) -> Int { @first.value() + @part_size() * @skipped.value() }

pub spec fn Range.count(self) -> Int {
  claim result >= 0

  @part_size() * @kept.value()
}

pub fn Range.new(take first: Nat, take size: Nat) -> Range {
  claim result.is_even() and result.start() == first.value() and result.count() == size.value()

  Range { first, size, parts: Nat.from_u64(1), skipped: Nat.zero(), kept: Nat.from_u64(1) }
}

// Cuts each part into so many `pieces`.
pub fn Range.cut(edit self, pieces: Nat) {
  claim if @is_even() {
    (old self).is_even() and @start() == (old self).start() and @count() == (old self).count()
  }

  @parts = @parts.mul(pieces)
  @skipped = @skipped.mul(pieces)
  @kept = @kept.mul(pieces)
  prove if @is_even() { (old self).part_size() == @part_size() * pieces.value() }
}

// Of so many equal `slices` of the range, passes over `before`, and keeps the next `within`. The
// parts have to be fine enough for that.
pub fn Range.narrow(edit self, slices: Nat, before: Nat, within: Nat) {
  claim slices.value() > 0 and @is_even() == (old self).is_even()
  claim @start() == (old self).start() + (old self).count() / slices.value() * before.value()
  claim @count() == (old self).count() / slices.value() * within.value()

  slice = divide_exactly(@kept, slices)
  prove @count() / slices.value() == @part_size() * slice.value()
  @skipped = @skipped.add(slice.mul(before))
  @kept = slice.mul(within)
}

// Whether the steps so far should be applied, by starting a new range from its `bounds`.
pub fn Range.is_due(self) -> Bool { @parts.bit_length() > batch_bits }

// Returns the first number, and how many there are.
pub fn Range.bounds(self) -> (Nat, Nat) {
  claim @is_even() and result.0.value() == @start() and result.1.value() == @count()

  part = divide_exactly(@size, @parts)
  (@first.add(part.mul(@skipped)), part.mul(@kept))
}
