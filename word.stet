// A value taken apart into its type and 64 bits, for keeping many side by side.

import ./value { ArrayId, TextId, Type, Value }

pub inline fn word_of(value: Value) -> Int {
  match value {
    :gap => 0
    :bool(truth) => Int(truth)
    :int(n) => n
    :float(x) => word_of_float(x)
    :text(id) => Int(id)
    :array(id) => Int.wrap(u64(id.generation) << 32 | u64(id.slot))
  }
}

pub inline fn value_of(kind: Type, word: Int) -> Value {
  match kind {
    :gap => :gap
    :bool => :bool(word != 0)
    :int => :int(word)
    :float => :float(float_of(word))
    :text => :text(TextId(word))
    :array => :array(array_of(word))
  }
}

pub inline fn word_of_float(x: F64) -> Int { Int.wrap(x.bits()) }
pub inline fn float_of(word: Int) -> F64 { F64.from_bits(u64.wrap(word)) }

pub inline fn array_of(word: Int) -> ArrayId {
  ArrayId { slot: u32.wrap(word), generation: u32.wrap(word >> 32) }
}
