// Values and comparisons that several test files share.

import ../value { ArrayId, TextId, Value }

// These sit on the edges between storages, or are easily changed by a careless conversion.
pub const tricky_values: List<Value> = [
  :int(0),
  :int(255),
  :int(256),
  :int(-1),
  :int((1 << 53) + 1),
  :int(Int.min_value()),
  :int(Int.max_value()),
  :float(0.0),
  :float(-0.0),
  :float(1.0),
  :float(F64.infinity()),
  :float(F64.from_bits(0x7ff8_0000_0000_0001)),
  :float(F64.from_bits(0xfff7_ffff_ffff_ffff)),
  :bool(false),
  :text(TextId(0)),
  :array(ArrayId { slot: 0, generation: 0 }),
]

// Unlike ==, this tells the two zeros apart, and one NaN from another.
pub fn is_same(a: Value, b: Value) -> Bool {
  if a is :float(x) and b is :float(y) { x.bits() == y.bits() } else { a == b }
}
