import ./samples { sample_lanes }

const largest = (1 << small_bits) - 1

test "small integers are divided exactly" (dividend: u32, divisor: u32) {
  var a = Column { kind: :int }, b = Column {}, out = Column {}
  n = each(max(Int(divisor) / 2, 1), 1, 2, 7, 1 << 30, (1 << 30) + 1, largest)
  m = Int(dividend) / 2
  dividends = [m, m / n * n, max(m / n * n - 1, 0), largest / n * n - 1, largest]
  a.words[..5].copy_from(dividends)
  b.fill(:int(n))
  expect try_calculate(:divide, a, b, edit out, 5)
  expect out.words[..5] == dividends.map(word => word / n)
  expect try_calculate(:remainder, a, b, edit out, 5)
  expect out.words[..5] == dividends.map(word => word % n)
}

test "one lane that isn't small is noticed" {
  var a = Column { kind: :int }, b = Column {}, out = Column {}
  a.words[7] = each(-1, largest + 1, 1 << 32)
  b.fill(:int(3))
  expect not try_calculate(each(Arithmetic.all), a, b, edit out, sample_lanes)
}

test "leaping gives what single steps do" (start: u32, factor: u32, amount: u32, modulus: u32) {
  var factors = Column {}, amounts = Column {}, out = Column {}
  factors.fill(:int(factor / 2))
  amounts.fill(:int(amount / 2))
  divisor = Divisor.of(each(max(Int(modulus) / 2, 2), largest + 1)) else panic("it's at least 2")
  var expected = Int(start) / 2
  expect try_scramble(expected, factors, amounts, divisor, edit out, sample_lanes)
  for word in out.words[..sample_lanes] {
    expected = (expected * factors.words[0] + amounts.words[0]) % divisor.value
    expect word == expected
  }
}
