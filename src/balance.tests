import ./fraction { Fraction }
import ./helpers { nat }

// Returns the position that each point takes.
fn positions(shares: [Int], points: Points) -> List<Size> {
  weights = Weights(shares.map(share => Fraction(nat(share), nat(shares.sum()))))
  Scale(weights).runs(points).flat_map(run => List.filled(run.end - run.start, run.position))
}

test "a point that's just at a running total takes the next alternative" {
  expect positions([1, 1], Points { count: 4, offset: nat(0), span: nat(1) }) == [0, 0, 1, 1]
  expect positions([1, 1], Points { count: 3, offset: nat(1), span: nat(2) }) == [0, 1, 1]
}

test "nothing is rounded, down to the last bit of a hash" {
  span = nat(1).shl(256)
  third = (try span.div_rem(nat(3))).quotient
  expect positions([1, 2], Points { count: 1, offset: third, span }) == [0]
  expect positions([1, 2], Points { count: 1, offset: third.add(nat(1)), span }) == [1]
}

test "each point takes the first alternative whose running total is greater" (
  first: u8,
  others: List<u8>,
  count: u8,
  offset: u8,
) {
  shares = ([first] + others).map(share => Int(share) % 12 + 1)
  taken = positions(shares, Points { count, offset: nat(offset), span: nat(256) })
  expect taken.size == count
  for at, position in taken {
    point = (at * 256 + offset) * shares.sum()
    expect shares[..position].sum() * 256 * count <= point
    expect shares[..=position].sum() * 256 * count > point
  }
}
