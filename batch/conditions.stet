// Conditions on columns. A column of bools has a word of 1 for true, and 0 for false.

import ../engine/operators
import ../script { Comparison }
import ../value { Value }
import ../word { float_of }
import ./column { Column, Lanes }

// Returns how many lanes it worked out, which is none if the types can't be compared.
pub fn compare(
  comparison: Comparison,
  a: Column,
  b: Column,
  edit out: Column,
  count: Lanes,
) -> Lanes {
  first = compare_one(comparison, a.at(0), b.at(0)) else return 0
  if is_settled_by_one_lane(a, b, count) {
    out.fill(:bool(first))
    return count
  }

  out.start(:bool)
  if a.kind is :int | :float and a.kind == b.kind {
    compare_alike(comparison, a, b, edit out, count)
    return count
  }

  for lane in 0..count {
    out.words[lane] = Int(compare_one(comparison, a.at(lane), b.at(lane)) else return lane)
  }

  count
}

pub simd fn negate(a: Column, edit out: Column, count: Lanes) {
  if a.is_constant() { return out.fill(:bool(a.words[0] == 0)) }
  out.start(:bool)
  _ = out.map(a, count, (_, word) => word ^ 1)
}

pub simd fn combine(a: Column, b: Column, needs_both: Bool, edit out: Column, count: Lanes) {
  out.start(:bool)
  if needs_both {
    _ = out.zip(a, b, count, (m, n) => m & n)
  } else {
    _ = out.zip(a, b, count, (m, n) => m | n)
  }
}

fn compare_one(comparison: Comparison, a: Value, b: Value) -> Bool? {
  match comparison {
    :less => operators.is_less(a, b)
    :at_most => operators.is_at_most(a, b)
    :greater => operators.is_less(b, a)
    :at_least => operators.is_at_most(b, a)
    :equal => operators.is_equal(a, b)
  } catch _ {
    none
  }
}

// Two columns of integers with strides are straight lines. If one is below the other at both ends,
// it's below it throughout.
fn is_settled_by_one_lane(a: Column, b: Column, count: Lanes) -> Bool {
  if a.is_constant() and b.is_constant() { return true }
  if a.kind is not :int or b.kind is not :int or a.stride is none or b.stride is none {
    return false
  }

  last = count - 1
  (a.words[0] < b.words[0] and a.word(last) < b.word(last))
    or (a.words[0] > b.words[0] and a.word(last) > b.word(last))
}

simd fn compare_alike(
  comparison: Comparison,
  a: Column,
  b: Column,
  edit out: Column,
  count: Lanes,
) {
  match comparison {
    :less => each_pair(a, b, edit out, count, (m, n) => m < n, (x, y) => x < y)
    :at_most => each_pair(a, b, edit out, count, (m, n) => m <= n, (x, y) => x <= y)
    :greater => each_pair(a, b, edit out, count, (m, n) => m > n, (x, y) => x > y)
    :at_least => each_pair(a, b, edit out, count, (m, n) => m >= n, (x, y) => x >= y)
    :equal => each_pair(a, b, edit out, count, (m, n) => m == n, (x, y) => x == y)
  }
}

inline fn each_pair(
  a: Column,
  b: Column,
  edit out: Column,
  count: Lanes,
  on_ints: fn(Int, Int) -> Bool,
  on_floats: fn(F64, F64) -> Bool,
) {
  if a.kind is :int {
    _ = out.zip(a, b, count, (m, n) => Int(on_ints(m, n)))
  } else {
    _ = out.zip(a, b, count, (m, n) => Int(on_floats(float_of(m), float_of(n))))
  }
}
