// Quicker arithmetic for integers from 0 to 2^31 - 1. Their sums and products can't overflow, and a
// vector can multiply several at once. Each function returns false if it meets any other integer.

import ../script { Arithmetic }
import ./column { Column, Lanes }
import ./divisor { Divisor }

const small_bits = 31

inline fn is_small(n: Int) -> Bool { n >> small_bits == 0 }

// Only a word's low half is used, and the answers are dropped if that wasn't all of it.
inline fn low_half(word: Int) -> u64 { u64(u32.wrap(word)) }

pub inline fn try_calculate(
  operator: Arithmetic,
  a: Column,
  b: Column,
  edit out: Column,
  count: Lanes,
) -> Bool {
  is_small(a.words[0] | b.words[0]) and is_small(calculate(operator, a, b, edit out, count))
}

// Returns the bits that any operand has.
simd fn calculate(
  operator: Arithmetic,
  a: Column,
  b: Column,
  edit out: Column,
  count: Lanes,
) -> Int {
  match operator {
    :add => each_pair(a, b, edit out, count, (m, n) => m +% n)
    :subtract => each_pair(a, b, edit out, count, (m, n) => m -% n)
    :multiply => each_pair(a, b, edit out, count, (m, n) => Int.wrap(low_half(m) * low_half(n)))
    :divide | :remainder => {
      divisor = b.constant_int() else return -1
      if divisor < 1 { return -1 }
      divide(a, u32(divisor), wants_remainder: operator is :remainder, edit out, count)
    }
  }
}

inline fn each_pair(
  a: Column,
  b: Column,
  edit out: Column,
  count: Lanes,
  apply: fn(Int, Int) -> Int,
) -> Int {
  var bits = 0
  _ = out.zip(a, b, count, (m, n) => {
    bits |= m | n
    apply(m, n)
  })

  bits
}

// This is Divisor's method, with a reciprocal of 32 bits.
inline fn divide(
  a: Column,
  divisor: u32,
  wants_remainder: Bool,
  edit out: Column,
  count: Lanes,
) -> Int {
  shift = small_bits + (divisor - 1).bit_width()
  reciprocal = u32((u64(1) << shift) / u64(divisor) + 1)
  var bits = 0
  _ = out.map(a, count, (_, word) => {
    bits |= word
    quotient = Int.wrap((low_half(word) * u64(reciprocal)) >> shift)
    if wants_remainder { word -% Int.wrap(low_half(quotient) * u64(divisor)) } else { quotient }
  })

  bits
}

// How many lanes `try_scramble` goes at once.
const leap = 8

// Gives each lane `(previous * factor + amount) % modulus`. Several such steps make one of the same
// form, so a lane can come from one further back, and needn't wait for its neighbor.
pub fn try_scramble(
  start: Int,
  factors: Column,
  amounts: Column,
  modulus: Divisor,
  edit out: Column,
  count: Lanes,
) -> Bool {
  factor = factors.constant_int() else return false
  amount = amounts.constant_int() else return false
  if not is_small(start | factor | amount | (modulus.value - 1)) { return false }
  var previous = start, leap_factor = 1, leap_amount = 0
  for lane in 0..leap {
    previous = modulus.remainder(previous * factor + amount)
    leap_factor = modulus.remainder(leap_factor * factor)
    leap_amount = modulus.remainder(leap_amount * factor + amount)
    out.words[lane] = previous
  }

  for lane in leap..count {
    out.words[lane] = modulus.remainder(out.words[lane - leap] * leap_factor + leap_amount)
  }

  true
}
