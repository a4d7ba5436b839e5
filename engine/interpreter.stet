// Runs register code.

import ../arrays/heap { Heap }
import ../fault { CallFailed, Fault }
import ../value { Value, type_of }
import ./code { Code, Instruction }
import ./operators {
  as_array, as_bool, as_index, as_int, as_length, check_index, is_at_most, is_equal, is_less,
}

pub fn run(code: Code, edit heap: Heap, routine_number: u32, arguments: [Value]) -> Value
    fails CallFailed {
  routine = code.routines[routine_number]
  var registers = copy routine.frame
  registers[..arguments.size].copy_from(arguments)
  run_frame(code.instructions, routine.start, edit registers, edit heap) catch fault {
    fail CallFailed { function: routine.name, fault }
  }
}

fn run_frame(
  instructions: [Instruction],
  start: Int,
  edit registers: [Value],
  edit heap: Heap,
) -> Value fails Fault {
  var next = start
  loop {
    instruction = instructions[next]
    next += 1
    match instruction {
      :move(to, from) => registers[to] = registers[from]
      :add(to, a, b) => registers[to] = operators.add(registers[a], registers[b])
      :subtract(to, a, b) => registers[to] = operators.subtract(registers[a], registers[b])
      :multiply(to, a, b) => registers[to] = operators.multiply(registers[a], registers[b])
      :divide(to, a, b) => registers[to] = operators.divide(registers[a], registers[b])
      :remainder(to, a, b) => registers[to] = operators.remainder(registers[a], registers[b])
      :new_array(to, site) => {
        if heap.is_collection_due() { heap.collect(registers) }
        registers[to] = :array(heap.create(site))
      }
      :get(to, array, index) => {
        registers[to] = heap.array(as_array(registers[array])).get(as_index(registers[index]))
      }
      :length(to, array) => registers[to] = :int(heap.array(as_array(registers[array])).length)
      :pop(to, array) => registers[to] = heap.pop(as_array(registers[array]))
      :set(array, index, item) => {
        heap.set(as_array(registers[array]), as_index(registers[index]), registers[item])
      }
      :push(array, item) => {
        id = as_array(registers[array])
        heap.set(id, check_index(heap.array(id).length), registers[item])
      }
      :resize(array, length) =>
        heap.resize(as_array(registers[array]), as_length(registers[length]))
      :give_back(value) => return registers[value]
      :jump(target) => next = target
      :jump_if(condition, wanted, target) => if as_bool(registers[condition]) == wanted {
        next = target
      }
      :jump_if_less(a, b, wanted, target) => if is_less(registers[a], registers[b]) == wanted {
        next = target
      }
      :jump_if_at_most(a, b, wanted, target) => if is_at_most(registers[a], registers[b])
          == wanted {
        next = target
      }
      :jump_if_equal(a, b, wanted, target) => if is_equal(registers[a], registers[b]) == wanted {
        next = target
      }
      :jump_if_type(value, kind, wanted, target) => if (type_of(registers[value]) == kind)
          == wanted {
        next = target
      }
      :next_in_range(variable, counter, end, body) => {
        count = as_int(registers[counter])
        if count < as_int(registers[end]) {
          registers[variable] = :int(count)
          registers[counter] = :int(count + 1)
          next = body
        }
      }
      :next_element(index, item, array, cursor, body) => {
        source = heap.array(as_array(registers[array]))
        if source.first_from(as_int(registers[cursor])) is some(element) {
          registers[index] = :int(element.index)
          registers[item] = element.value
          registers[cursor] = :int(element.index + 1)
          next = body
        }
      }
    }
  }
}
