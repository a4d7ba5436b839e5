// Divides many numbers by one, with a multiplication in place of the processor's slow division.
// The method is Granlund and Montgomery's, from "Division by invariant integers using
// multiplication", and is exact for every dividend that isn't negative.

pub type Divisor { pub readonly value: Int, reciprocal: u64, shift: Shift }

type Shift = Int where 0 <= it < 63

// Returns none for a divisor below 2.
pub fn Divisor.of(value: Int) -> Divisor? {
  if value < 2 { return none }
  shift = u64(value - 1).bit_width() - 1
  (quotient, _) = (u64(1) << shift).div_wide(0, u64(value))
  Divisor { value, reciprocal: quotient + 1, shift }
}

pub inline fn Divisor.quotient(self, n: Int) -> Int {
  if n < 0 { n / @value } else { Int.wrap(u64(n).mul_high(@reciprocal) >> @shift) }
}

// The product is no further from zero than n, so nothing here can wrap.
pub inline fn Divisor.remainder(self, n: Int) -> Int { n -% @quotient(n) *% @value }
