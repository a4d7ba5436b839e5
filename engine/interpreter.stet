// Runs register code.

import ../arrays/heap { Heap }
import ../batch/runner { Runner }
import ../fault { CallFailed, Fault }
import ../value { Value, type_of }
import ./code { Address, Code, Register }
import ./operators { as_array, as_bool, as_index, as_int, as_length, is_at_most, is_equal, is_less }
import ./quick
import ./quick_code { near_count }

// A call in progress. Its registers are those from `base` to `end` in the stack.
type Frame { routine: u32, next: Address, base: Size, end: Size }

// A frame that's waiting for a call, and the register that will get the answer.
type Caller { routine: u32, next: Address, to: Register }

// Why a frame stopped running. Each of these needs more of the stack than the frame's own part.
type Pause = call(Register, u32, u32) | give_back(Register) | collect

// After a deep recursion, the stack's memory is given back.
const max_idle_registers = 1 << 14

// Script calls don't use the native stack, so only memory limits their depth. This is kept from one
// of the host's calls to the next, so that a short one allocates nothing.
pub type Interpreter { stack: List<Value> = [], callers: List<Caller> = [], runner: Runner }

pub fn Interpreter.new(code: Code) -> Interpreter {
  Interpreter { runner: Runner.new(code.plans.size) }
}

pub fn Interpreter.run(
  edit self,
  code: Code,
  edit heap: Heap,
  routine: u32,
  arguments: [Value],
) -> Value fails CallFailed {
  var frame = @open_frame(code, routine, 0)
  @stack[..arguments.size].copy_from(arguments)
  answer = @run_to_end(code, edit heap, edit frame) catch fault {
    @tidy_up()
    fail CallFailed { function: code.routines[frame.routine].name, fault }
  }

  @tidy_up()
  answer
}

fn Interpreter.tidy_up(edit self) {
  @callers.clear()
  if @stack.size > max_idle_registers { (@stack, @callers) = ([], []) }
}

// The stack always reaches as far past a frame's base as a quick form could.
inline fn Interpreter.open_frame(edit self, code: Code, routine: u32, base: Size) -> Frame {
  callee = code.routines[routine]
  end = base + callee.frame.size
  if end + near_count > @stack.size { @stack.grow_to(end + 2 * near_count, :gap) }
  @stack[base..end].copy_from(callee.frame)
  Frame { routine, next: callee.start, base, end }
}

inline fn Interpreter.run_to_end(edit self, code: Code, edit heap: Heap, edit frame: Frame) -> Value
    fails Fault {
  loop {
    match run_frame(code, edit frame.next, edit @stack[frame.base..], edit heap, edit @runner) {
      :call(to, number, first_argument) => {
        callee = @open_frame(code, number, frame.end)
        for position in 0..code.routines[number].parameter_count {
          argument = code.arguments[first_argument + position]
          @stack[callee.base + position] = @stack[frame.base + argument]
        }

        @callers.push(Caller { routine: frame.routine, next: frame.next, to })
        frame = callee
      }
      :give_back(register) => {
        answer = @stack[frame.base + register]
        Caller { routine, next, to } = @callers.pop() else return answer
        base = frame.base - code.routines[routine].frame.size
        frame = Frame { routine, next, base, end: frame.base }
        @stack[base + to] = answer
      }
      :collect => heap.collect(@stack[..frame.end])
    }
  }
}

inline fn run_frame(
  code: Code,
  edit next: Address,
  edit registers: [Value],
  edit heap: Heap,
  edit runner: Runner,
) -> Pause fails Fault {
  loop {
    if code.quick[next] is not :general {
      next =
        quick.run(code.quick, next, edit registers[..near_count], edit heap, edit runner.backoffs)
    }

    instruction = code.instructions[next]
    next += 1
    match instruction {
      :move(to, from) => registers[to] = registers[from]
      :add(to, a, b) => registers[to] = operators.add(registers[a], registers[b])
      :subtract(to, a, b) => registers[to] = operators.subtract(registers[a], registers[b])
      :multiply(to, a, b) => registers[to] = operators.multiply(registers[a], registers[b])
      :divide(to, a, b) => registers[to] = operators.divide(registers[a], registers[b])
      :remainder(to, a, b) => registers[to] = operators.remainder(registers[a], registers[b])
      :new_array(to, site) => {
        registers[to] = :array(heap.create(site))
        if heap.is_collection_due() { return :collect }
      }
      :get(to, array, index) => {
        registers[to] = heap.array(as_array(registers[array])).get(as_index(registers[index]))
      }
      :length(to, array) => registers[to] = :int(heap.array(as_array(registers[array])).length())
      :pop(to, array) => registers[to] = heap.pop(as_array(registers[array]))
      :set(array, index, item) => {
        heap.set(as_array(registers[array]), as_index(registers[index]), registers[item])
      }
      :push(array, item) => {
        if not heap.push(as_array(registers[array]), registers[item]) {
          fail Fault.bad_index(Int.max_value())
        }
      }
      :resize(array, length) =>
        heap.resize(as_array(registers[array]), as_length(registers[length]))
      :call(to, number, first_argument) => return :call(to, number, first_argument)
      :give_back(value) => return :give_back(value)
      :jump(target) => next = target
      :jump_if(condition, wanted, target) => {
        if as_bool(registers[condition]) == wanted { next = target }
      }
      :jump_if_less(a, b, wanted, target) => {
        if is_less(registers[a], registers[b]) == wanted { next = target }
      }
      :jump_if_at_most(a, b, wanted, target) => {
        if is_at_most(registers[a], registers[b]) == wanted { next = target }
      }
      :jump_if_equal(a, b, wanted, target) => {
        if is_equal(registers[a], registers[b]) == wanted { next = target }
      }
      :jump_if_type(value, kind, wanted, target) => {
        if (type_of(registers[value]) == kind) == wanted { next = target }
      }
      :batch(plan) => runner.run(code.plans, plan, edit registers, edit heap)
      :next_in_range(variable, counter, end, body) => {
        count = as_int(registers[counter])
        if count < as_int(registers[end]) {
          registers[variable] = :int(count)
          registers[counter] = :int(count + 1)
          next = body
        }
      }
      :next_element(index, item, array, cursor, body) => {
        source = as_array(registers[array])
        if heap.first_from(source, as_int(registers[cursor])) is some(element) {
          registers[index] = :int(element.index)
          registers[item] = element.value
          registers[cursor] = :int(element.index + 1)
          next = body
        }
      }
    }
  }
}
