// Runs register code.

import ../fault { CallFailed, Fault }
import ../value { Value, type_of }
import ./code { Code, Instruction }
import ./operators { as_bool, as_int, is_at_most, is_equal, is_less }

pub fn run(code: Code, routine_number: u32, arguments: [Value]) -> Value fails CallFailed {
  routine = code.routines[routine_number]
  var registers = copy routine.frame
  registers[..arguments.size].copy_from(arguments)
  run_frame(code.instructions, routine.start, edit registers) catch fault {
    fail CallFailed { function: routine.name, fault }
  }
}

fn run_frame(instructions: [Instruction], start: Int, edit registers: [Value]) -> Value
    fails Fault {
  var next = start
  loop {
    instruction = instructions[next]
    next += 1
    match instruction {
      :move(to, from) => registers[to] = registers[from]
      :add(to, a, b) => registers[to] = operators.add(registers[a], registers[b])
      :subtract(to, a, b) => registers[to] = operators.subtract(registers[a], registers[b])
      :multiply(to, a, b) => registers[to] = operators.multiply(registers[a], registers[b])
      :divide(to, a, b) => registers[to] = operators.divide(registers[a], registers[b])
      :remainder(to, a, b) => registers[to] = operators.remainder(registers[a], registers[b])
      :give_back(value) => return registers[value]
      :jump(target) => next = target
      :jump_if(condition, wanted, target) => if as_bool(registers[condition]) == wanted {
        next = target
      }
      :jump_if_less(a, b, wanted, target) => if is_less(registers[a], registers[b]) == wanted {
        next = target
      }
      :jump_if_at_most(a, b, wanted, target) => if is_at_most(registers[a], registers[b])
          == wanted {
        next = target
      }
      :jump_if_equal(a, b, wanted, target) => if is_equal(registers[a], registers[b]) == wanted {
        next = target
      }
      :jump_if_type(value, kind, wanted, target) => if (type_of(registers[value]) == kind)
          == wanted {
        next = target
      }
      :next_in_range(variable, counter, end, body) => {
        count = as_int(registers[counter])
        if count < as_int(registers[end]) {
          registers[variable] = :int(count)
          registers[counter] = :int(count + 1)
          next = body
        }
      }
    }
  }
}
