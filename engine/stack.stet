// The registers of the calls in progress. Script calls don't use the native stack, so only memory
// limits their depth.

import ../arrays/heap { Heap }
import ../value { Value }
import ./code { Address, Code, Register }
import ./pages { Page, Pages, page_size }
import ./quick_code { near_count }

// A call in progress. Its registers start at `base`, and the next call's may start at `end`.
pub data Frame { routine: u32, next: Address, base: Size, end: Size }

// A frame that's waiting for a call, and the register that will get the answer.
type Caller { routine: u32, next: Address, to: Register }

// After a deep recursion, the stack's memory is given back.
const max_idle_registers = 1 << 14

// This is kept from one of the host's calls to the next, so that a short one allocates nothing.
// The shared frames come first in its registers.
pub type Stack { pub registers: List<Value>, callers: List<Caller> = [], pages: Pages }

pub fn Stack.new(code: Code) -> Stack {
  Stack { registers: code.shared_frames, pages: Pages.new(code.shared_frames.size) }
}

// Starts the host's call.
pub inline fn Stack.start(edit self, code: Code, routine: u32, arguments: [Value]) -> Frame {
  frame = @open_frame(code, routine, code.shared_frames.size)
  @registers[frame.base..frame.base + arguments.size].copy_from(arguments)
  @enter(code, frame)
}

// The stack always reaches as far past a frame's base as a quick form could.
inline fn Stack.open_frame(edit self, code: Code, routine: u32, base: Size) -> Frame {
  callee = code.routines[routine]
  end = base + callee.frame.size
  if end + near_count > @registers.size { @registers.grow_to(end + 2 * near_count, :gap) }
  @registers[base..end].copy_from(callee.frame)
  Frame { routine, next: callee.start, base, end }
}

// Takes a new frame that has its arguments. If its routine's frame is shared, they move there.
inline fn Stack.enter(edit self, code: Code, frame: Frame) -> Frame {
  routine = code.routines[frame.routine]
  home = routine.home else return frame
  for position in 0..routine.parameter_count {
    @take_page(code, u32((home + position) / page_size))
    @registers[home + position] = replace(edit @registers[frame.base + position], :gap)
  }

  Frame { ..frame, base: home }
}

pub inline fn Stack.take_page(edit self, code: Code, page: Page) {
  @pages.take(page, @callers.size, code.shared_frames, edit @registers)
}

// Leaves a frame waiting, and returns the one that it calls.
pub inline fn Stack.call(
  edit self,
  code: Code,
  frame: Frame,
  to: Register,
  routine: u32,
  first_argument: u32,
) -> Frame {
  callee = @open_frame(code, routine, frame.end)
  for position in 0..code.routines[routine].parameter_count {
    argument = code.arguments[first_argument + position]
    @registers[callee.base + position] = @registers[frame.base + argument]
  }

  @callers.push(Caller { routine: frame.routine, next: frame.next, to })
  @enter(code, callee)
}

// Gives a frame's answer to the one that called it, and returns that. If the host called it, this
// changes nothing and returns none.
pub inline fn Stack.give_back(edit self, code: Code, frame: Frame, answer: Register) -> Frame? {
  Caller { routine, next, to } = try @callers.pop()
  value = @registers[frame.base + answer]
  end = if frame.base < code.shared_frames.size { @leave_shared(code, frame) } else { frame.base }
  caller = code.routines[routine]
  base = caller.home else (end - caller.frame.size)
  @registers[base + to] = value
  Frame { routine, next, base, end }
}

// Takes a call that has returned, and gives where its arguments were put on the stack.
fn Stack.leave_shared(edit self, code: Code, frame: Frame) -> Size {
  @pages.give_back(@callers.size + 1, code.shared_frames, edit @registers)
  frame.end - code.routines[frame.routine].frame.size
}

// Frees the arrays that neither the host nor a call in progress can reach.
pub fn Stack.collect(edit self, code: Code, frame: Frame, edit heap: Heap) {
  // The running call counts as a waiting one for this.
  @callers.push(Caller { routine: frame.routine, next: frame.next, to: 0 })
  @forget_spent_values(code)
  _ = @callers.pop()
  if @pages.set_aside.is_empty() { return heap.collect(@registers[..frame.end]) }
  heap.collect(@registers[..frame.end] + @pages.set_aside)
}

// Empties the temporaries that the waiting calls have finished with, so that a collection doesn't
// spare what was left in them.
fn Stack.forget_spent_values(edit self, code: Code) {
  var base = code.shared_frames.size
  for caller in @callers {
    routine = code.routines[caller.routine]
    end = base + routine.frame.size
    if routine.home is none { caller.empty_spent(code, 0, edit @registers[base..end]) }
    base = end
  }

  @pages.each_held(edit @registers, (depth, page, edit values) => {
    caller = @callers[depth]
    home = code.routines[caller.routine].home else panic("only a shared frame has pages")
    caller.empty_spent(code, Int(page) * page_size - home, edit values)
  })
}

// `values` has its registers from `first` on. It's at the instruction before its next.
fn Caller.empty_spent(self, code: Code, first: Int, edit values: [Value]) {
  spent = code.routines[@routine].temporaries[code.temporaries_in_use[@next - 1]..]
  for register in spent[spent.partition_point(each => each < first)..] {
    if register - first >= values.size { break }
    values[register - first] = :gap
  }
}

pub fn Stack.clear(edit self, code: Code) {
  @callers.clear()
  @pages.give_back(0, code.shared_frames, edit @registers)

  // Starting over copies the shared frames, so it waits for a recursion that has cost as much.
  grown = @registers.size - code.shared_frames.size + @pages.most_set_aside
  if grown > max(max_idle_registers, code.shared_frames.size) { self = Stack.new(code) }
}
