// Columns for the tests of the functions that work on them.

import random { Rng }

import ../value { Value }
import ../word { word_of }
import ./column { Column }

pub const sample_lanes = 20

const ints = [0, 1, -1, 2, 7, 255, (1 << 32) - 1, 1 << 32, (1 << 53) + 1, 1 << 62, -(1 << 62)]
const extremes = [Int.min_value(), Int.max_value()]
const floats = [0.0, -0.0, 0.1, 1.0, -7.0, 9_007_199_254_740_992.0, F64.infinity(), F64.nan()]

fn any_int(edit rng: Rng) -> Int {
  (if rng.below(20) == 0 { rng.choice(extremes) } else { rng.choice(ints) }) else 0
}

pub fn any_number(edit rng: Rng, is_float: Bool) -> Value {
  if is_float { :float(rng.choice(floats) else 0.0) } else { :int(any_int(edit rng)) }
}

pub fn any_mask(edit rng: Rng) -> Column {
  var column = Column { kind: :bool }
  if rng.below(4) == 0 { column.stride = 0 }
  for lane in 0..sample_lanes { column.words[lane] = rng.below(2) }
  column
}

pub fn any_column(edit rng: Rng) -> Column {
  var column = Column {}
  is_float = rng.below(3) == 0
  match rng.below(10) {
    0 => return any_mask(edit rng)
    1 | 2 | 3 => column.fill(any_number(edit rng, is_float))
    4 | 5 | 6 if column.count_from(any_int(edit rng), any_int(edit rng), sample_lanes) => {}
    else => {
      column.start(if is_float { :float } else { :int })
      for lane in 0..sample_lanes { column.words[lane] = word_of(any_number(edit rng, is_float)) }
    }
  }

  column
}
