// The register code that programs are compiled to.

import ../batch/plan { Plan }
import ../value { Type, Value }
import ./pages { Page }
import ./quick_code { Quick }

// A position in the running function's frame.
pub type Register = u32

// A position in the program's instructions.
pub type Address = u32

// An instruction that has a result puts it in its first register.
pub type Instruction =
  | move(Register, Register)
  | add(Register, Register, Register)
  | subtract(Register, Register, Register)
  | multiply(Register, Register, Register)
  | divide(Register, Register, Register)
  | remainder(Register, Register, Register)
  // The number is the site's.
  | new_array(Register, u32)
  // In these, the array comes before the index, the value or the length.
  | get(Register, Register, Register)
  | length(Register, Register)
  | pop(Register, Register)
  | set(Register, Register, Register)
  | push(Register, Register)
  | resize(Register, Register)
  // Adds a constant to a literal's array. It takes no register, since a table may have thousands.
  | push_constant(Register, Value)
  // In these, the array is followed by the start and the end of a range.
  | slice(Register, Register, Register, Register, u32)  // The number is the site's.
  | find(Register, Register, Register, Register, Register)
  | fill(Register, Register, Register, Register)
  | splice(Register, Register, Register, Register)
  | remove(Register, Register, Register)
  | sort(Register, Register, Register)
  // Takes an array, an index and a value.
  | insert(Register, Register, Register)
  // Takes the routine's number, and where the registers of its arguments start in Code.arguments.
  | call(Register, u32, u32)
  | give_back(Register)
  // In a shared frame, this comes before a call first uses a variable or a temporary in the page.
  | take_page(Page)
  | jump(Address)
  // These jump if the answer to their test is the Bool.
  | jump_if(Register, Bool, Address)
  | jump_if_less(Register, Register, Bool, Address)
  | jump_if_at_most(Register, Register, Bool, Address)
  | jump_if_equal(Register, Register, Bool, Address)
  | jump_if_type(Register, Type, Bool, Address)
  // Comes before a loop's test, and runs as many passes as it can by the plan with this number.
  | batch(u32)
  // Takes a variable, a counter and an end. Unless the counter has reached the end, it copies the
  // counter to the variable, adds one to it, and jumps to the loop's body.
  | next_in_range(Register, Register, Register, Address)
  // Takes variables for an index and an item, an array, and the index to search from. If it finds
  // an element, it sets the variables, moves the search past it, and jumps to the loop's body.
  | next_element(Register, Register, Register, Register, Address)
  // The same for a backward loop, with the index to search below.
  | previous_element(Register, Register, Register, Register, Address)

// A collection that's due comes before any of these. Even popping or resizing can take memory, by
// letting outliers join the cells and convert them.
pub fn Instruction.may_take_memory(self) -> Bool {
  self is :new_array(_, _)
    | :pop(_, _)
    | :set(_, _, _)
    | :push(_, _)
    | :push_constant(_, _)
    | :resize(_, _)
    | :batch(_)
    | :slice(_, _, _, _, _)
    | :fill(_, _, _, _)
    | :splice(_, _, _, _)
    | :remove(_, _, _)
    | :sort(_, _, _)
    | :insert(_, _, _)
}

pub fn Instruction.set_target(edit self, target: Address) {
  match edit self {
    :jump(address)
      | :jump_if(_, _, address)
      | :jump_if_less(_, _, _, address)
      | :jump_if_at_most(_, _, _, address)
      | :jump_if_equal(_, _, _, address)
      | :jump_if_type(_, _, _, address)
      | :next_in_range(_, _, _, address)
      | :next_element(_, _, _, _, address)
      | :previous_element(_, _, _, _, address) => address = target
    else => panic("only a jump has a target")
  }
}

// Where a routine's registers are as it runs. Either way, parameters come first, and constants have
// their values from the start, so no instruction has to load one.
pub type FrameKind =
  // Each call copies these onto the top of the stack.
  | copied(List<Value>)
  // Its calls share the registers from this one on in `Code.shared_frames`, as pages.stet
  // describes.
  | shared(Size)

pub data Routine {
  name: Text,
  parameter_count: Size,
  start: Address,
  frame: FrameKind,
  // The registers that hold the parts of expressions and the state of loops, in ascending order.
  temporaries: List<Register>,
}

pub data SiteName { function: Text, label: Text }

pub data Code {
  instructions: List<Instruction> = [],
  quick: List<Quick> = [],
  // For each instruction, how many of its routine's first temporaries are still needed as it runs.
  temporaries_in_use: List<u32> = [],
  arguments: List<Register> = [],
  plans: List<Plan> = [],
  routines: List<Routine> = [],
  // The registers of each shared frame as a call starts, in whole pages.
  shared_frames: List<Value> = [],
  routine_numbers: Map<Text, u32> = Map(),
  sites: List<SiteName> = [],
}

// How far the lists that grow while a routine is being compiled have come.
pub type Extent { instructions: Size, arguments: Size, plans: Size, sites: Size }

pub fn Code.extent(self) -> Extent {
  Extent {
    instructions: @instructions.size,
    arguments: @arguments.size,
    plans: @plans.size,
    sites: @sites.size,
  }
}

// Drops what has been added for a routine that wasn't finished.
pub fn Code.cut_back(edit self, extent: Extent) {
  @instructions.truncate(extent.instructions)
  @temporaries_in_use.truncate(extent.instructions)
  @arguments.truncate(extent.arguments)
  @plans.truncate(extent.plans)
  @sites.truncate(extent.sites)
}
