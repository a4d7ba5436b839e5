import random

import ../arrays/samples { is_same }
import ./samples as columns { any_column, any_mask, any_number, sample_lanes }

test "a column's arithmetic is that of its lanes, up to the first fault" (seed: u64) {
  var rng = random.new(seed), out = Column {}
  for operator in Arithmetic.all {
    a = any_column(edit rng)
    b = any_column(edit rng)
    count = calculate(operator, a, b, edit out, sample_lanes)
    for lane in 0..count {
      expect calculate_one(operator, a.at(lane), b.at(lane)) is some(expected)
        and is_same(out.at(lane), expected)
      if out.stride is some(stride) and lane > 0 {
        expect i128(out.word(lane)) - out.word(lane - 1) == stride
      }
    }

    // The smallest integer has a remainder by -1, though it has no quotient.
    expect count == sample_lanes
      or calculate_one(operator, a.at(count), b.at(count)) is none
      or (operator is :remainder and a.word(count) == Int.min_value() and b.word(count) == -1)
  }
}

test "dividing by a reciprocal is exact" (dividend: u32, divisor: u32) {
  var a = Column { kind: :int }, b = Column {}, out = Column {}
  n = max(Int(divisor), 1)
  dividends = [Int(dividend), dividend / n * n, dividend / n * n - 1, (1 << 32) / n * n - 1]
  a.words[..4].copy_from(dividends)
  b.fill(:int(n))
  expect calculate(:divide, a, b, edit out, 4) == 4
  expect out.words[..4] == dividends.map(m => m / n)
}

test "a running total is that of one pass after another" (seed: u64, is_subtracting: Bool) {
  var rng = random.new(seed), out = Column {}
  var total = any_number(edit rng, rng.below(2) == 0)
  amounts = any_column(edit rng)
  mask = any_mask(edit rng)
  is_masked = rng.below(2) == 0
  count = if is_masked {
    running_total(total, is_subtracting, amounts, mask, edit out, sample_lanes)
  } else {
    running_total(total, is_subtracting, amounts, none, edit out, sample_lanes)
  }

  for lane in 0..count {
    if not is_masked or mask.word(lane) == 1 {
      operator: Arithmetic = if is_subtracting { :subtract } else { :add }
      total = calculate_one(operator, total, amounts.at(lane)) else panic("it should have stopped")
    }

    expect is_same(out.at(lane), total)
  }
}
