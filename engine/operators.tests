const largest = Value.int(Int.max_value())
const smallest = Value.int(Int.min_value())

test "integers stay integers, and a float makes a float" {
  expect add(:int(2), :int(3)) == :int(5) and add(:int(2), :float(3.0)) == :float(5.0)
  expect subtract(:int(2), :int(3)) == :int(-1) and subtract(:float(2.5), :int(3)) == :float(-0.5)
  expect multiply(:int(2), :int(3)) == :int(6) and multiply(:float(0.5), :int(3)) == :float(1.5)
  expect divide(:int(-7), :int(2)) == :int(-3) and divide(:int(7), :float(2.0)) == :float(3.5)
  expect remainder(:int(-7), :int(2)) == :int(-1) and remainder(smallest, :int(-1)) == :int(0)
}

test "an integer result that doesn't exist is a fault" {
  expect add(largest, :int(1)) fails :overflow
  expect subtract(smallest, :int(1)) fails :overflow
  expect multiply(largest, :int(2)) fails :overflow
  expect divide(smallest, :int(-1)) fails :overflow
  expect divide(:int(1), :int(0)) fails :division_by_zero
  expect remainder(:int(1), :int(0)) fails :division_by_zero
  expect divide(:float(1.0), :int(0)) == :float(F64.infinity())
}

test "a gap isn't treated as zero" {
  expect add(:int(1), :gap) fails :not_a_number(:gap)
  expect is_less(:gap, :int(1)) fails :not_a_number(:gap)
  expect is_at_most(:float(1.0), :gap) fails :not_a_number(:gap)
  expect not is_equal(:gap, :int(0)) and not is_equal(:float(0.0), :gap) and is_equal(:gap, :gap)
}

test "an integer and a float are compared exactly" {
  rounded = Value.float(F64(1 << 53))
  expect is_equal(:int(1 << 53), rounded) and is_at_most(rounded, :int(1 << 53))
  expect not is_equal(rounded, :int((1 << 53) + 1)) and is_less(rounded, :int((1 << 53) + 1))
  expect is_less(largest, :float(F64(Int.max_value())))
  expect is_equal(smallest, :float(F64(Int.min_value())))
  expect is_less(:int(1), :float(1.5)) and not is_less(:float(1.5), :int(1))
}

test "NaN is neither less than, more than nor equal to anything" {
  nan = Value.float(F64.nan())
  other = each(nan, Value.int(1), Value.float(1.0))
  expect not is_at_most(nan, other) and not is_at_most(other, nan) and not is_equal(nan, other)
}
