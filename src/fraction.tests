fn ratio(top: u64, bottom: u64) -> Fraction { Fraction(Nat.from_u64(top), Nat.from_u64(bottom)) }

type Positive = u16 where it > 0

test "decimals and ratios are read exactly" {
  expect parse("0.25") == ratio(1, 4)
  expect parse(".50") == ratio(1, 2)
  expect parse("2/6") == ratio(1, 3)
  expect parse("1") == Fraction.one()
  expect parse("0.3333333333333333333333333333333333333333") != ratio(1, 3)
}

test "anything else isn't a fraction" {
  expect parse(each("", ".", "-1", "+1", "1e-3", "1/0", "1/", "/2", "0.5/2", "1/2/3", "1.2.3"))
    is none
}

test "a fraction prints as a decimal if it has one" {
  expect "{ratio(1, 8)} {ratio(3, 1000)} {ratio(2, 6)}" == "0.125 0.003 1/3"
  expect "{ratio(0, 7)} {ratio(7, 7)} {ratio(100, 1)} {ratio(11, 10)}" == "0 1 100 1.1"
}

test "what's printed reads back the same" (top: u16, bottom: Positive) {
  expect parse("{ratio(top, bottom)}") == ratio(top, bottom)
}

test "arithmetic agrees with small integers" (a: u16, b: Positive, c: Positive, d: Positive) {
  expect ratio(a, b).plus(ratio(c, d)) == ratio(u64(a) * d + u64(c) * b, u64(b) * d)
  expect ratio(a, b).times(ratio(c, d)) == ratio(u64(a) * c, u64(b) * d)
  expect ratio(a, b).over(ratio(c, d)) == ratio(u64(a) * d, u64(b) * c)
  expect ratio(a, b).compare(ratio(c, d)) == (Int(a) * d - Int(c) * b).sign()
}

test "a weight is rounded to six digits, however small it is" {
  expect Fraction.zero().rounded() == "0"
  expect ratio(1, 1).rounded() == "1"
  expect ratio(2, 3).rounded() == "0.666667"
  expect ratio(1, 3000).rounded() == "0.000333333"
  expect ratio(3, 200_000).rounded() == "1.5e-5"
  expect ratio(9_999_999, 10_000_000).rounded() == "1"
  expect ratio(9_999_999, 1_000_000_000_000).rounded() == "1e-5"
  expect Fraction(Nat.from_u64(1), Nat.from_u64(2).pow(2000)).rounded() == "8.70981e-603"
}

test "a tie is rounded to an even digit" {
  expect ratio(1_234_565, 10_000_000).rounded() == "0.123456"
  expect ratio(1_234_575, 10_000_000).rounded() == "0.123458"
}

test "a rounded weight is the nearest with six digits" (top: Positive, rest: u32) {
  bottom = i128(top) + rest
  var scale: i128 = 1
  while top * scale < 100_000 * bottom { scale *= 10 }

  // What's printed, in units of the weight's sixth digit.
  printed = ratio(top, u64(bottom)).rounded()
  (mantissa, exponent) = printed.cut_text("e-")
  shift = ratio(u64(scale), u64(10).pow(try (exponent else "0").to_int()))
  units = try "{(try parse(mantissa)).times(shift)}".to_int()
  expect 2 * (units * bottom - top * scale).abs() <= bottom
}
