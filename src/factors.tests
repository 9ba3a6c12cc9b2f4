test "the greatest common factor is the library's, for numbers of any size" (
  a: List<u8>,
  b: List<u8>,
  shared_bytes: List<u8>,
) {
  factor = Nat.from_bytes(shared_bytes)
  (left, right) = (Nat.from_bytes(a).mul(factor), Nat.from_bytes(b).mul(factor))
  expect greatest_common_factor(left, right) == left.gcd(right)
}

test "a common factor may be longer than a word" {
  factor = Nat.from_u64(7).pow(100)
  (left, right) = (Nat.from_u64(2).pow(300).mul(factor), Nat.from_u64(3).pow(200).mul(factor))
  expect greatest_common_factor(left, right) == factor
}
