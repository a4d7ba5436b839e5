// Arrays of numbers in no order, in each storage.

import morph { Machine, Value }

pub type Kind = bytes | ints | floats | mixed

fn Kind.value(self, draw: Int) -> Value {
  match self {
    :bytes => :int(draw % 255)
    :ints => :int(draw)
    :floats => :float(F64(draw))
    :mixed => if draw % 2 == 0 { :int(draw) } else { :float(F64(draw)) }
  }
}

// A value of this kind that is never drawn.
pub fn Kind.absent(self) -> Value {
  match self {
    :bytes => :int(255)
    :ints | :mixed => :int(-1)
    :floats => :float(-1.0)
  }
}

pub fn draws(edit machine: Machine, kind: Kind, count: Int) -> Value {
  array = machine.new_array()
  var draw = 1
  for index in 0..count {
    draw = draw * 48271 % 2147483647
    machine.set(array, index, kind.value(draw))
  }

  array
}
