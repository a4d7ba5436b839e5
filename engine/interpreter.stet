// Runs register code.

import ../arrays/heap { Heap }
import ../fault { CallFailed, Fault }
import ../value { Value, type_of }
import ./code { Address, Code, Instruction, Register }
import ./operators { as_array, as_bool, as_index, as_int, as_length, is_at_most, is_equal, is_less }

// A call in progress. Its registers start at `base` in the stack.
type Frame { routine: u32, base: Size, next: Address }

// A frame that's waiting for a call, and the register that will get the answer.
type Caller { frame: Frame, to: Register }

// Why a frame stopped running. Each of these needs more of the stack than the frame's own part.
type Pause = call(Register, u32, u32) | give_back(Register) | collect

// Script calls don't use the native stack, so only memory limits their depth.
pub fn run(code: Code, edit heap: Heap, routine: u32, arguments: [Value]) -> Value
    fails CallFailed {
  var stack = copy code.routines[routine].frame, callers = List<Caller>()
  var frame = Frame { routine, base: 0, next: code.routines[routine].start }
  stack[..arguments.size].copy_from(arguments)
  loop {
    pause = run_frame(
      code.instructions,
      edit frame.next,
      edit stack[frame.base..],
      edit heap,
    ) catch fault {
      fail CallFailed { function: code.routines[frame.routine].name, fault }
    }

    match pause {
      :call(to, number, first_argument) => {
        callee = code.routines[number]
        base = stack.size
        stack.extend(callee.frame)
        for position in 0..callee.parameter_count {
          stack[base + position] = stack[frame.base + code.arguments[first_argument + position]]
        }

        callers.push(Caller { frame, to })
        frame = Frame { routine: number, base, next: callee.start }
      }
      :give_back(register) => {
        answer = stack[frame.base + register]
        caller = callers.pop() else return answer
        stack.truncate(frame.base)
        frame = caller.frame
        stack[frame.base + caller.to] = answer
      }
      :collect => heap.collect(stack)
    }
  }
}

inline fn run_frame(
  instructions: [Instruction],
  edit next: Address,
  edit registers: [Value],
  edit heap: Heap,
) -> Pause fails Fault {
  loop {
    instruction = instructions[next]
    next += 1
    match instruction {
      :move(to, from) => registers[to] = registers[from]
      :add(to, a, b) => registers[to] = operators.add(registers[a], registers[b])
      :subtract(to, a, b) => registers[to] = operators.subtract(registers[a], registers[b])
      :multiply(to, a, b) => registers[to] = operators.multiply(registers[a], registers[b])
      :divide(to, a, b) => registers[to] = operators.divide(registers[a], registers[b])
      :remainder(to, a, b) => registers[to] = operators.remainder(registers[a], registers[b])
      :new_array(to, site) => {
        registers[to] = :array(heap.create(site))
        if heap.is_collection_due() { return :collect }
      }
      :get(to, array, index) => {
        registers[to] = heap.array(as_array(registers[array])).get(as_index(registers[index]))
      }
      :length(to, array) => registers[to] = :int(heap.array(as_array(registers[array])).length())
      :pop(to, array) => registers[to] = heap.pop(as_array(registers[array]))
      :set(array, index, item) => {
        heap.set(as_array(registers[array]), as_index(registers[index]), registers[item])
      }
      :push(array, item) => {
        if not heap.push(as_array(registers[array]), registers[item]) {
          fail Fault.bad_index(Int.max_value())
        }
      }
      :resize(array, length) =>
        heap.resize(as_array(registers[array]), as_length(registers[length]))
      :call(to, number, first_argument) => return :call(to, number, first_argument)
      :give_back(value) => return :give_back(value)
      :jump(target) => next = target
      :jump_if(condition, wanted, target) => {
        if as_bool(registers[condition]) == wanted { next = target }
      }
      :jump_if_less(a, b, wanted, target) => {
        if is_less(registers[a], registers[b]) == wanted { next = target }
      }
      :jump_if_at_most(a, b, wanted, target) => {
        if is_at_most(registers[a], registers[b]) == wanted { next = target }
      }
      :jump_if_equal(a, b, wanted, target) => {
        if is_equal(registers[a], registers[b]) == wanted { next = target }
      }
      :jump_if_type(value, kind, wanted, target) => {
        if (type_of(registers[value]) == kind) == wanted { next = target }
      }
      :next_in_range(variable, counter, end, body) => {
        count = as_int(registers[counter])
        if count < as_int(registers[end]) {
          registers[variable] = :int(count)
          registers[counter] = :int(count + 1)
          next = body
        }
      }
      :next_element(index, item, array, cursor, body) => {
        source = as_array(registers[array])
        if heap.first_from(source, as_int(registers[cursor])) is some(element) {
          registers[index] = :int(element.index)
          registers[item] = element.value
          registers[cursor] = :int(element.index + 1)
          next = body
        }
      }
    }
  }
}
