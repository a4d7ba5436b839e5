// Turns a program's functions into register code.

import ../fault { InvalidProgram, Mistake }
import ../script { Expr, Function, Statement }
import ./code { Address, Code, Instruction, Register, Routine }
import ./frame_layout { FrameLayout }
import ./texts { Texts }

type Compiler { code: Code, texts: Texts, layout: FrameLayout }

pub fn compile(functions: [Function]) -> (Code, Texts) fails InvalidProgram {
  var compiler = Compiler { code: Code {}, texts: Texts.new(), layout: FrameLayout.new() }
  for number, function in functions {
    if compiler.code.routine_numbers.has(function.name) {
      fail InvalidProgram { function: function.name, mistake: :duplicate_function }
    }

    compiler.code.routine_numbers[function.name] = u32(number)
  }

  for function in functions {
    compiler.function(function) catch mistake {
      fail InvalidProgram { function: function.name, mistake }
    }
  }

  (take compiler.code, take compiler.texts)
}

fn Compiler.function(edit self, function: Function) fails Mistake {
  @layout = FrameLayout.new()
  for position, name in function.parameters {
    if @layout.variable_to_assign(name) != position { fail Mistake.duplicate_parameter(name) }
  }

  start = @next_address()
  @block(function.body)
  @statement(:give_back(:gap))
  if @layout.unassigned_name() is some(name) { fail Mistake.unknown_variable(name) }
  @code.routines.push(Routine {
    name: function.name,
    parameter_count: function.parameters.size,
    start,
    frame: @layout.frame,
  })
}

fn Compiler.block(edit self, statements: [Statement]) {
  for statement in statements { @statement(statement) }
}

fn Compiler.statement(edit self, statement: Statement) {
  in_use = @layout.temporaries_in_use
  match statement {
    :assign(name, value) => @evaluate_into(@layout.variable_to_assign(name), value)
    :give_back(value) => @emit(:give_back(@operand(value)))
  }

  @layout.free_temporaries(in_use)
}

// Returns a register that will have the expression's value. A variable needs no copy, because no
// expression can assign to it.
fn Compiler.operand(edit self, expr: Expr) -> Register {
  match expr {
    :gap => @layout.constant(:gap)
    :bool(truth) => @layout.constant(:bool(truth))
    :int(n) => @layout.constant(:int(n))
    :float(x) => @layout.constant(:float(x))
    :text(contents) => @layout.constant(:text(@texts.intern(contents)))
    :local(name) => @layout.variable_to_read(name)
    else => {
      register = @layout.temporary()
      @evaluate_into(register, expr)
      register
    }
  }
}

// The expression may read the variable that `to` belongs to, so `to` is only written at the end.
fn Compiler.evaluate_into(edit self, to: Register, expr: Expr) {
  in_use = @layout.temporaries_in_use
  match expr {
    :gap | :bool(_) | :int(_) | :float(_) | :text(_) | :local(_) => @emit(:move(to, @operand(expr)))
    :arithmetic(operator, left, right) => {
      a = @operand(left)
      b = @operand(right)
      @emit(match operator {
        :add => :add(to, a, b)
        :subtract => :subtract(to, a, b)
        :multiply => :multiply(to, a, b)
        :divide => :divide(to, a, b)
        :remainder => :remainder(to, a, b)
      })
    }
  }

  @layout.free_temporaries(in_use)
}

fn Compiler.next_address(self) -> Address { u32(@code.instructions.size) }
fn Compiler.emit(edit self, instruction: Instruction) { @code.instructions.push(instruction) }
