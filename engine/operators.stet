// Arithmetic and comparisons on values. Two integers give an integer, and a float on either side
// gives a float.

import ../arrays/holey { Index, Length }
import ../fault { Fault }
import ../value { ArrayId, Value, type_of }

pub inline fn as_int(value: Value) -> Int fails Fault {
  :int(n) = value else fail Fault.wrong_type(:int, type_of(value))
  n
}

pub inline fn as_bool(value: Value) -> Bool fails Fault {
  :bool(truth) = value else fail Fault.wrong_type(:bool, type_of(value))
  truth
}

pub inline fn as_array(value: Value) -> ArrayId fails Fault {
  :array(id) = value else fail Fault.wrong_type(:array, type_of(value))
  id
}

pub inline fn check_index(index: Int) -> Index fails Fault {
  Index.of(index) else fail Fault.bad_index(index)
}

pub inline fn as_index(value: Value) -> Index fails Fault { check_index(as_int(value)) }

pub fn as_length(value: Value) -> Length fails Fault {
  length = as_int(value)
  Length.of(length) else fail Fault.bad_length(length)
}

inline fn as_float(value: Value) -> F64 fails Fault {
  if value is :float(x) { return x }
  :int(n) = value else fail Fault.not_a_number(type_of(value))
  F64(n)
}

pub inline fn add(a: Value, b: Value) -> Value fails Fault {
  if a is :int(m) and b is :int(n) { return :int(m.checked_add(n) else fail Fault.overflow) }
  :float(as_float(a) + as_float(b))
}

pub inline fn subtract(a: Value, b: Value) -> Value fails Fault {
  if a is :int(m) and b is :int(n) { return :int(m.checked_sub(n) else fail Fault.overflow) }
  :float(as_float(a) - as_float(b))
}

pub inline fn multiply(a: Value, b: Value) -> Value fails Fault {
  if a is :int(m) and b is :int(n) { return :int(m.checked_mul(n) else fail Fault.overflow) }
  :float(as_float(a) * as_float(b))
}

pub inline fn divide(a: Value, b: Value) -> Value fails Fault {
  if a is :int(m) and b is :int(n) {
    if n == 0 { fail Fault.division_by_zero }
    return :int(m.checked_div(n) else fail Fault.overflow)
  }

  :float(as_float(a) / as_float(b))
}

pub inline fn remainder(a: Value, b: Value) -> Value fails Fault {
  m = as_int(a)
  n = as_int(b)
  if n == 0 { fail Fault.division_by_zero }

  // The processor traps on the smallest integer and -1, though the answer fits.
  :int(if n == -1 { 0 } else { m % n })
}

pub inline fn is_less(a: Value, b: Value) -> Bool fails Fault {
  if a is :int(m) and b is :int(n) { return m < n }
  if a is :float(x) and b is :float(y) { return x < y }
  compare_unlike(a, b) is :less
}

pub inline fn is_at_most(a: Value, b: Value) -> Bool fails Fault {
  if a is :int(m) and b is :int(n) { return m <= n }
  if a is :float(x) and b is :float(y) { return x <= y }
  compare_unlike(a, b) is :less | :equal
}

// Numbers are equal by their exact value, and an array only to itself.
pub inline fn is_equal(a: Value, b: Value) -> Bool {
  if a is :int(m) and b is :int(n) { return m == n }
  if a is :int(n) and b is :float(x) { return compare_exactly(n, x) is :equal }
  if a is :float(x) and b is :int(n) { return compare_exactly(n, x) is :equal }
  a == b
}

type Order = less | equal | greater | unordered

// Compares two values that aren't both integers or both floats.
fn compare_unlike(a: Value, b: Value) -> Order fails Fault {
  if a is :int(n) and b is :float(x) { return compare_exactly(n, x) }
  if a is :float(x) and b is :int(n) { return opposite(compare_exactly(n, x)) }
  fail Fault.not_a_number(type_of(if a is :int(_) | :float(_) { b } else { a }))
}

table opposite(order: Order) -> Order {
  :less      => :greater
  :equal     => :equal
  :greater   => :less
  :unordered => :unordered
}

// Past 2^53 an integer is rounded on its way to a float, so a tie has to be settled in integers.
fn compare_exactly(n: Int, x: F64) -> Order {
  if x.is_nan() { return :unordered }
  if F64(n) != x {
    return if F64(n) < x { :less } else { :greater }
  }

  whole = x.to_int() else return :less  // x is 2^63.
  if n < whole { :less } else if n > whole { :greater } else { :equal }
}
