// Hands out the registers of one function while it's being compiled.

import ../value { Type, Value, type_of }
import ../word { word_of }
import ./code { Register }

type Variable { register: Register, is_assigned: Bool }

pub type FrameLayout {
  pub readonly frame: List<Value> = [],
  variables: Map<Text, Variable> = Map(),
  constants: Map<(Type, Int), Register> = Map(),
  // The first `temporaries_in_use` of these are taken.
  pub readonly temporaries: List<Register> = [],
  pub readonly temporaries_in_use: Size = 0,
}

pub fn FrameLayout.new() -> FrameLayout { FrameLayout {} }

fn FrameLayout.add_register(edit self, value: Value) -> Register {
  @frame.push(value)
  u32(@frame.size - 1)
}

pub fn FrameLayout.variable_to_read(edit self, name: Str) -> Register {
  if @variables.get(name) is some(variable) { return variable.register }
  register = @add_register(:gap)
  @variables[name] = Variable { register, is_assigned: false }
  register
}

pub fn FrameLayout.variable_to_assign(edit self, name: Str) -> Register {
  register = @variable_to_read(name)
  @variables[name] = Variable { register, is_assigned: true }
  register
}

pub fn FrameLayout.find_variable(self, name: Str) -> Register? { @variables.get(name)?.register }

// Returns a name that's read and never assigned, which is most likely misspelled.
pub fn FrameLayout.unassigned_name(self) -> Text? {
  for name, variable in @variables {
    if not variable.is_assigned { return name }
  }

  none
}

// Constants share a register only if their bits are the same, so 0.0 and -0.0 don't.
pub fn FrameLayout.constant(edit self, value: Value) -> Register {
  key = (type_of(value), word_of(value))
  if @constants.get(key) is some(register) { return register }
  register = @add_register(value)
  @constants[key] = register
  register
}

// A temporary is only taken once it has been written, so that none in use has an old value.
pub fn FrameLayout.next_temporary(edit self) -> Register {
  if @temporaries_in_use == @temporaries.size { @temporaries.push(@add_register(:gap)) }
  @temporaries[@temporaries_in_use]
}

pub fn FrameLayout.take_temporary(edit self) { @temporaries_in_use += 1 }

// Frees the temporaries that were taken since `temporaries_in_use` had this value.
pub fn FrameLayout.free_temporaries(edit self, in_use: Size) { @temporaries_in_use = in_use }
