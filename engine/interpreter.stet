// Runs register code.

import ../fault { CallFailed, Fault }
import ../value { Value }
import ./code { Code, Instruction }
import ./operators

pub fn run(code: Code, routine_number: u32, arguments: [Value]) -> Value fails CallFailed {
  routine = code.routines[routine_number]
  var registers = copy routine.frame
  registers[..arguments.size].copy_from(arguments)
  run_frame(code.instructions, routine.start, edit registers) catch fault {
    fail CallFailed { function: routine.name, fault }
  }
}

fn run_frame(instructions: [Instruction], start: Int, edit registers: [Value]) -> Value
    fails Fault {
  var next = start
  loop {
    instruction = instructions[next]
    next += 1
    match instruction {
      :move(to, from) => registers[to] = registers[from]
      :add(to, a, b) => registers[to] = operators.add(registers[a], registers[b])
      :subtract(to, a, b) => registers[to] = operators.subtract(registers[a], registers[b])
      :multiply(to, a, b) => registers[to] = operators.multiply(registers[a], registers[b])
      :divide(to, a, b) => registers[to] = operators.divide(registers[a], registers[b])
      :remainder(to, a, b) => registers[to] = operators.remainder(registers[a], registers[b])
      :give_back(value) => return registers[value]
    }
  }
}
