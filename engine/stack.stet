// The registers of the calls in progress. Script calls don't use the native stack, so only memory
// limits their depth.

import ../value { Value }
import ./code { Address, Code, Register }
import ./quick_code { near_count }

// A call in progress. Its registers are those from `base` to `end` in the stack.
pub data Frame { routine: u32, next: Address, base: Size, end: Size }

// A frame that's waiting for a call, and the register that will get the answer.
type Caller { routine: u32, next: Address, to: Register }

// After a deep recursion, the stack's memory is given back.
const max_idle_registers = 1 << 14

// This is kept from one of the host's calls to the next, so that a short one allocates nothing.
pub type Stack { pub registers: List<Value> = [], callers: List<Caller> = [] }

pub fn Stack.new() -> Stack { Stack {} }

// The stack always reaches as far past a frame's base as a quick form could.
pub inline fn Stack.open_frame(edit self, code: Code, routine: u32, base: Size) -> Frame {
  callee = code.routines[routine]
  end = base + callee.frame.size
  if end + near_count > @registers.size { @registers.grow_to(end + 2 * near_count, :gap) }
  @registers[base..end].copy_from(callee.frame)
  Frame { routine, next: callee.start, base, end }
}

// Leaves a frame waiting, and returns the one that it calls.
pub inline fn Stack.call(
  edit self,
  code: Code,
  frame: Frame,
  to: Register,
  routine: u32,
  first_argument: u32,
) -> Frame {
  callee = @open_frame(code, routine, frame.end)
  for position in 0..code.routines[routine].parameter_count {
    argument = code.arguments[first_argument + position]
    @registers[callee.base + position] = @registers[frame.base + argument]
  }

  @callers.push(Caller { routine: frame.routine, next: frame.next, to })
  callee
}

// Gives a frame's answer to the one that called it, and returns that. If the host called it, this
// changes nothing and returns none.
pub inline fn Stack.give_back(edit self, code: Code, frame: Frame, answer: Register) -> Frame? {
  Caller { routine, next, to } = try @callers.pop()
  base = frame.base - code.routines[routine].frame.size
  @registers[base + to] = @registers[frame.base + answer]
  Frame { routine, next, base, end: frame.base }
}

// Empties the temporaries that the calls in progress have finished with, so that a collection
// doesn't spare what was left in them. Each frame is at the instruction before its next.
pub fn Stack.forget_spent_values(edit self, code: Code, frame: Frame) {
  var base = 0
  for caller in @callers {
    empty_spent(code, caller.routine, caller.next - 1, edit @registers[base..])
    base += code.routines[caller.routine].frame.size
  }

  empty_spent(code, frame.routine, frame.next - 1, edit @registers[frame.base..])
}

fn empty_spent(code: Code, routine: u32, at: Address, edit registers: [Value]) {
  spent = code.routines[routine].temporaries[code.temporaries_in_use[at]..]
  for register in spent { registers[register] = :gap }
}

pub fn Stack.clear(edit self) {
  @callers.clear()
  if @registers.size > max_idle_registers { self = Stack {} }
}
