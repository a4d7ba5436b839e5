// A script machine whose arrays change their storage to fit what they hold. Build its program with
// the calls in script.stet.

pub module

import ./engine/code { Code }
import ./engine/compiler
import ./engine/interpreter
import ./engine/texts { Texts }
import ./fault as faults
import ./script { Function }
import ./value as values

pub type ArrayId = values.ArrayId

pub type Value = values.Value
pub type Type = values.Type
pub type TextId = values.TextId
pub type Fault = faults.Fault
pub type CallFailed = faults.CallFailed
pub type Mistake = faults.Mistake
pub type InvalidProgram = faults.InvalidProgram

pub type Machine { code: Code, texts: Texts }

pub fn Machine.new(program: [Function]) -> Machine fails InvalidProgram {
  (code, texts) = compiler.compile(program)
  Machine { code, texts }
}

// Runs one of the program's functions, and returns what it gives back.
pub fn Machine.call(edit self, function: Str, arguments: [Value] = []) -> Value fails CallFailed {
  number = @check_call(function, arguments) catch fault { fail CallFailed { function, fault } }
  interpreter.run(@code, number, arguments)
}

// Returns the value that stands for a text. The machine keeps each distinct text for good.
pub fn Machine.text(edit self, contents: Str) -> Value { :text(@texts.intern(contents)) }

pub fn Machine.read_text(self, value: Value) -> Str fails Fault {
  :text(id) = value else fail Fault.wrong_type(:text, values.type_of(value))
  @texts.get(id) else fail Fault.unknown_text
}

// Returns the number of the function, if it can be called with these arguments.
fn Machine.check_call(self, function: Str, arguments: [Value]) -> u32 fails Fault {
  number = @code.routine_numbers.get(function) else fail Fault.unknown_function
  if arguments.size != @code.routines[number].parameter_count { fail Fault.wrong_argument_count }
  for argument in arguments { @check(argument) }
  number
}

// Every value from the host passes through here, so the rest of the machine can trust its ids.
fn Machine.check(self, value: Value) fails Fault {
  if value is :text(id) and @texts.get(id) is none { fail Fault.unknown_text }
}
