test "a divisor gives what division does" (n: Int, value: Int, near_power: u8) {
  power = 1 << (near_power % 62 + 1)
  for d in [value, power, power + 1, power - 1, Int.max_value()] {
    divisor = Divisor.of(d) else continue
    top = Int.max_value() / d * d
    for dividend in [n, n / d * d, top, top - 1, Int.max_value(), Int.min_value()] {
      expect divisor.quotient(dividend) == dividend / d
      expect divisor.remainder(dividend) == dividend % d
    }
  }
}
