// The register code that programs are compiled to.

import ../value { Value }

// A position in the running function's frame.
pub type Register = u32

// A position in the program's instructions.
pub type Address = u32

// An instruction that has a result puts it in its first register.
pub type Instruction =
  | move(Register, Register)
  | add(Register, Register, Register)
  | subtract(Register, Register, Register)
  | multiply(Register, Register, Register)
  | divide(Register, Register, Register)
  | remainder(Register, Register, Register)
  | give_back(Register)

pub data Routine {
  name: Text,
  parameter_count: Size,
  start: Address,
  // The registers at the start of a call. Parameters come first, and constants have their values,
  // so no instruction has to load one.
  frame: List<Value>,
}

pub data Code {
  instructions: List<Instruction> = [],
  routines: List<Routine> = [],
  routine_numbers: Map<Text, u32> = Map(),
}
