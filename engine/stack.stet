// The registers of the calls in progress. Script calls don't use the native stack, so only memory
// limits their depth.

import ../arrays/heap { Heap }
import ../value { Value }
import ./code { Address, Code, Register }
import ./pages { Depth, Page, Pages, page_size }
import ./quick_code { near_count }

// A call in progress. Its registers start at `base`, and the stack is free from `top` on.
pub data Frame { routine: u32, next: Address, base: Size, top: Size }

// A frame that's waiting for a call, and the register that will get the answer.
type Caller { routine: u32, next: Address, to: Register }

// After a deep recursion, the stack's memory is given back.
const max_idle_registers = 1 << 14

// This is kept from one of the host's calls to the next, so that a short one allocates nothing.
// The shared frames come first in its registers.
pub type Stack { pub registers: List<Value>, callers: List<Caller> = [], pages: Pages }

pub fn Stack.new(code: Code) -> Stack {
  Stack { registers: code.shared_frames, pages: Pages.new(code.shared_frames.size) }
}

// Starts the host's call.
pub inline fn Stack.start(edit self, code: Code, routine: u32, arguments: [Value]) -> Frame {
  @open_frame(code, routine, code.shared_frames.size, (_, position) => arguments[position])
}

// Leaves a frame waiting, and returns the one that it calls.
pub inline fn Stack.call(
  edit self,
  code: Code,
  frame: Frame,
  to: Register,
  routine: u32,
  first_argument: u32,
) -> Frame {
  @callers.push(Caller { routine: frame.routine, next: frame.next, to })
  @open_frame(code, routine, frame.top, (registers, position) => {
    registers[frame.base + code.arguments[first_argument + position]]
  })
}

// `argument` takes the stack's registers and a parameter's position.
inline fn Stack.open_frame(
  edit self,
  code: Code,
  routine: u32,
  top: Size,
  argument: fn([Value], Int) -> Value,
) -> Frame {
  callee = code.routines[routine]
  count = callee.parameter_count
  match callee.frame {
    :copied(fresh) => {
      @make_room(top + fresh.size)
      @registers[top..top + fresh.size].copy_from(fresh)
      for position in 0..count { @registers[top + position] = argument(@registers, position) }
      Frame { routine, next: callee.start, base: top, top: top + fresh.size }
    }
    :shared(base) => {
      // The arguments wait above the top, since they may be in the pages that are about to be
      // taken.
      @make_room(top + count)
      for position in 0..count { @registers[top + position] = argument(@registers, position) }
      for position in 0..count {
        @take_page(code, u32((base + position) / page_size))
        @registers[base + position] = @registers[top + position]
      }

      Frame { routine, next: callee.start, base, top }
    }
  }
}

// The stack always reaches as far past a frame's base as a quick form could.
inline fn Stack.make_room(edit self, top: Size) {
  if top + near_count > @registers.size { @registers.grow_to(top + 2 * near_count, :gap) }
}

pub inline fn Stack.take_page(edit self, code: Code, page: Page) {
  @pages.take(page, @callers.size, code.shared_frames, edit @registers)
}

// Gives a frame's answer to the one that called it, and returns that. If the host called it, this
// changes nothing and returns none.
pub inline fn Stack.give_back(edit self, code: Code, frame: Frame, answer: Register) -> Frame? {
  Caller { routine, next, to } = try @callers.pop()
  value = @registers[frame.base + answer]
  top = match code.routines[frame.routine].frame {
    :copied(_) => frame.base
    :shared(_) => {
      @pages.release(@callers.size + 1, code.shared_frames, edit @registers)
      frame.top
    }
  }

  base = match code.routines[routine].frame {
    :copied(fresh) => top - fresh.size
    :shared(first) => first
  }

  @registers[base + to] = value
  Frame { routine, next, base, top }
}

// Frees the arrays that neither the host nor a call in progress can reach.
pub fn Stack.collect(edit self, code: Code, running: Frame, edit heap: Heap) {
  @forget_spent_values(code, running)
  if @pages.set_aside.is_empty() { return heap.collect(@registers[..running.top]) }
  heap.collect(@registers[..running.top] + @pages.set_aside)
}

// Empties the temporaries that each call has finished with, so that a collection doesn't spare what
// was left in them.
fn Stack.forget_spent_values(edit self, code: Code, running: Frame) {
  var base = code.shared_frames.size
  for depth in 0..=@callers.size {
    place = place_at(depth, @callers, running)
    :copied(fresh) = code.routines[place.routine].frame else continue
    place.empty_spent(code, 0, edit @registers[base..base + fresh.size])
    base += fresh.size
  }

  @pages.each_held(edit @registers, (depth, page, edit values) => {
    place = place_at(depth, @callers, running)
    :shared(first) = code.routines[place.routine].frame else panic("only a shared frame has pages")
    place.empty_spent(code, Int(page) * page_size - first, edit values)
  })
}

// The instruction that a call is in the middle of.
type Place { routine: u32, address: Address }

fn place_at(depth: Depth, callers: [Caller], running: Frame) -> Place {
  caller = callers.get(depth)
    else return Place { routine: running.routine, address: running.next - 1 }
  Place { routine: caller.routine, address: caller.next - 1 }
}

// `values` has the call's registers from `first` on.
fn Place.empty_spent(self, code: Code, first: Int, edit values: [Value]) {
  spent = code.routines[@routine].temporaries[code.temporaries_in_use[@address]..]
  for register in spent[spent.partition_point(each => each < first)..] {
    if register - first >= values.size { break }
    values[register - first] = :gap
  }
}

pub fn Stack.clear(edit self, code: Code) {
  @callers.clear()
  @pages.release(0, code.shared_frames, edit @registers)

  // Starting over copies the shared frames, so it waits for a recursion that has cost as much.
  grown = @registers.size - code.shared_frames.size + @pages.most_set_aside
  if grown > max(max_idle_registers, code.shared_frames.size) { self = Stack.new(code) }
}
