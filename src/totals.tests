test "a total is the sum of what was added, short or long" (powers: List<u8>) {
  var total = Total.zero(), sum = Nat.zero()
  for power in powers {
    more = Nat.from_u64(7).pow(power)
    total = total.plus(more)
    sum = sum.add(more)
    expect total.whole() == sum and total.short.bit_length() <= unshared_bits
  }
}
