// Turns a program's functions into register code.

import ../batch/plan { Source }
import ../batch/planner { plan_loop }
import ../fault { InvalidProgram, Mistake, max_nesting }
import ../script { Expr, Function, Statement }
import ../value { Value }
import ./code { Address, Code, Instruction, Register, Routine, SiteName }
import ./frame_layout { FrameLayout, TooLargeToCopy }
import ./nesting
import ./quick_code { quick_form }
import ./texts { Texts }

// The addresses of jumps that are waiting to be told where they go.
type Jumps = List<Address>

// The target that a jump has until then.
const unknown: Address = 0xffff_ffff

type Compiler {
  code: Code,
  texts: Texts,
  parameter_counts: List<Size>,
  function_name: Text = "",
  layout: FrameLayout,
  // The jumps out of each loop that's being compiled, with the innermost last.
  loop_exits: List<Jumps> = [],
}

pub fn compile(functions: [Function]) -> (Code, Texts) fails InvalidProgram {
  var compiler = Compiler {
    code: Code {},
    texts: Texts.new(),
    parameter_counts: functions.map(function => function.parameters.size),
    layout: FrameLayout.copied(),
  }

  for number, function in functions {
    if compiler.code.routine_numbers.has(function.name) {
      fail InvalidProgram { function: function.name, mistake: :duplicate_function }
    }

    compiler.code.routine_numbers[function.name] = u32(number)
  }

  for function in functions {
    compiler.function(function) catch mistake {
      fail InvalidProgram { function: function.name, mistake }
    }
  }

  (take compiler.code, take compiler.texts)
}

// It takes compiling a function to count its registers. So each starts out with a copied frame, and
// starts over with a shared one as soon as it has too many.
fn Compiler.function(edit self, function: Function) fails Mistake {
  if not nesting.block_fits(function.body, max_nesting) { fail Mistake.nested_too_deep }
  before = @code.extent()
  @routine(function, FrameLayout.copied()) catch TooLargeToCopy(_) {
    @code.cut_back(before)
    @routine(function, FrameLayout.shared(@code.shared_frames.size)) catch TooLargeToCopy(_) {
      panic("a shared frame has no limit")
    }
  }
}

fn Compiler.routine(edit self, function: Function, take layout: FrameLayout) {
  @function_name = function.name
  @layout = layout
  @loop_exits.clear()
  for position, name in function.parameters {
    if @layout.variable_to_assign(name) != position { fail Mistake.duplicate_parameter(name) }
    _ = @layout.page_to_take(u32(position))  // A call takes these as it starts.
  }

  start = @next_address()
  @block(function.body)
  @statement(:give_back(:gap))
  if @layout.unassigned_name() is some(name) { fail Mistake.unknown_variable(name) }
  @code.quick.append(@code.instructions[start..].map(each => quick_form(each, @layout.registers)))
  frame = @layout.finish(edit @code.shared_frames)
  @code.routines.push(Routine {
    name: function.name,
    parameter_count: function.parameters.size,
    start,
    frame,
    temporaries: @layout.temporaries,
  })
}

// Emits code that a call may skip, so what comes after can't count on the pages that it takes.
inline fn Compiler.skippable<R: Owned, E>(edit self, emit: fn(edit Compiler) -> R fails E) -> R {
  page_count = @layout.pages_taken()
  result = emit(edit self)
  @layout.forget_pages(page_count)
  result
}

fn Compiler.block(edit self, statements: [Statement]) {
  for statement in statements { @statement(statement) }
}

fn Compiler.statement(edit self, statement: Statement) {
  in_use = @layout.temporaries_in_use
  match statement {
    :assign(name, value) => @evaluate_into(@variable(name), value)
    :give_back(value) => @emit(:give_back(@operand(value)))
    :evaluate(expr) => _ = @operand(expr)
    :set(array, index, item) => @emit(:set(@operand(array), @operand(index), @operand(item)))
    :push(array, item) => @emit(:push(@operand(array), @operand(item)))
    :resize(array, length) => @emit(:resize(@operand(array), @operand(length)))
    :splice(array, start, end, source) =>
      @emit(:splice(@operand(array), @operand(start), @operand(end), @operand(source)))
    :insert(array, index, item) => @emit(:insert(@operand(array), @operand(index), @operand(item)))
    :remove(array, start, end) => @emit(:remove(@operand(array), @operand(start), @operand(end)))
    :sort(array, start, end) => @emit(:sort(@operand(array), @operand(start), @operand(end)))
    :fill(array, start, end, item) =>
      @emit(:fill(@operand(array), @operand(start), @operand(end), @operand(item)))
    :when(condition, then, otherwise) => {
      to_otherwise = @branch(condition, false)
      @skippable((edit compiler) => compiler.block(then))
      to_end: Jumps = if otherwise.is_empty() { [] } else { @emit_jump(:jump(unknown)) }
      @land(to_otherwise)
      @skippable((edit compiler) => compiler.block(otherwise))
      @land(to_end)
    }
    :repeat_while(condition, body) => {
      start = @loop_body(statement, :endless, body)
      @close_loop(@branch(condition, true), start)
    }
    :for_range(name, first, end, body) => {
      variable = @variable(name)
      counter = @temporary_with(first)
      limit = @temporary_with(end)
      start = @loop_body(statement, :range(counter, limit), body)
      @close_loop(@emit_jump(:next_in_range(variable, counter, limit, unknown)), start)
    }
    :for_each(index_name, item_name, source, body) => {
      index = @variable(index_name)
      item = @variable(item_name)
      array = @temporary_with(source)
      cursor = @temporary_with(:int(0))
      start = @loop_body(statement, :elements(cursor, array), body)
      @close_loop(@emit_jump(:next_element(index, item, array, cursor, unknown)), start)
    }
    :for_each_backward(index_name, item_name, source, body) => {
      index = @variable(index_name)
      item = @variable(item_name)
      array = @temporary_with(source)
      cursor = @temporary_with(:int(Int.max_value()))  // Every index is below this.
      start = @loop_body(statement, none, body)
      @close_loop(@emit_jump(:previous_element(index, item, array, cursor, unknown)), start)
    }
    :leave_loop => {
      jump = @emit_jump(:jump(unknown))
      edit exits = @loop_exits.last() else fail Mistake.leave_outside_loop
      exits.append(jump)
    }
  }

  @layout.free_temporaries(in_use)
}

// A loop's test comes after its body, so that each pass takes only one jump. This emits a jump to
// the test and then the body, and returns the body's address. A loop with no source isn't batched.
fn Compiler.loop_body(
  edit self,
  statement: Statement,
  source: Source?,
  body: [Statement],
) -> Address {
  to_test = @emit_jump(:jump(unknown))
  start = @next_address()
  @loop_exits.push([])
  body_end = @skippable((edit compiler) => compiler.body_and_batch(statement, source, body))

  // In a shared frame the first batch comes after a pass, so that a loop with none takes no pages.
  @aim(to_test, if @layout.is_shared() { @next_address() } else { body_end })
  start
}

// Returns the address after the body, which is that of the instruction for any batches.
inline fn Compiler.body_and_batch(
  edit self,
  statement: Statement,
  source: Source?,
  body: [Statement],
) -> Address {
  first_site = u32(@code.sites.size)
  @block(body)
  body_end = @next_address()
  sites = (first_site, u32(@code.sites.size))
  if source is some(passes) and plan_loop(statement, passes, sites, @layout, @texts) is some(plan) {
    for register in plan.registers() { _ = @use(register) }
    @emit(:batch(u32(@code.plans.size)))
    @code.plans.push(plan)
  }

  body_end
}

fn Compiler.close_loop(edit self, repeats: Jumps, start: Address) {
  @aim(repeats, start)
  @land(@loop_exits.pop() else panic("loop_body opened the loop"))
}

// Emits code that jumps if the condition is `wanted`, and otherwise carries on.
// allow(may-not-terminate): within three calls, the recursion is on a part of the expression.
fn Compiler.branch(edit self, condition: Expr, wanted: Bool) -> Jumps {
  in_use = @layout.temporaries_in_use
  jumps = match condition {
    :compare(comparison, left, right) => {
      a = @operand(left)
      b = @operand(right)
      @emit_jump(match comparison {
        :less => :jump_if_less(a, b, wanted, unknown)
        :at_most => :jump_if_at_most(a, b, wanted, unknown)
        :greater => :jump_if_less(b, a, wanted, unknown)
        :at_least => :jump_if_at_most(b, a, wanted, unknown)
        :equal => :jump_if_equal(a, b, wanted, unknown)
      })
    }
    :type_test(value, kind) => @emit_jump(:jump_if_type(@operand(value), kind, wanted, unknown))
    :negated(inner) => @branch(inner, not wanted)
    :both(first, second) => @branch_on_pair(first, second, false, wanted)
    :either(first, second) => @branch_on_pair(first, second, true, wanted)
    else => @emit_jump(:jump_if(@operand(condition), wanted, unknown))
  }

  @layout.free_temporaries(in_use)
  jumps
}

// If the first condition is `decisive`, that's the pair's answer, and the second is skipped.
fn Compiler.branch_on_pair(
  edit self,
  first: Expr,
  second: Expr,
  decisive: Bool,
  wanted: Bool,
) -> Jumps {
  decided = @branch(first, decisive)
  jumps = @skippable((edit compiler) => compiler.branch(second, wanted))
  if decisive == wanted { return decided + jumps }
  @land(decided)
  jumps
}

// Returns a register that will have the expression's value. A variable needs no copy, because no
// expression can assign to it.
fn Compiler.operand(edit self, expr: Expr) -> Register {
  if @constant_value(expr) is some(value) { return @layout.constant(value) }
  if expr is :local(name) { @use(@layout.variable_to_read(name)) } else { @temporary_with(expr) }
}

fn Compiler.constant_value(edit self, expr: Expr) -> Value? {
  match expr {
    :gap => :gap
    :bool(truth) => :bool(truth)
    :int(n) => :int(n)
    :float(x) => :float(x)
    :text(contents) => :text(@texts.intern(contents))
    else => none
  }
}

fn Compiler.temporary_with(edit self, expr: Expr) -> Register {
  register = @use(@layout.next_temporary())
  @evaluate_into(register, expr)
  @layout.take_temporary()
  register
}

// The expression may read the variable that `to` belongs to, or use it as a temporary for one of
// its parts, so its value only goes there at the end.
fn Compiler.evaluate_into(edit self, to: Register, expr: Expr) {
  in_use = @layout.temporaries_in_use
  match expr {
    :gap | :bool(_) | :int(_) | :float(_) | :text(_) | :local(_) => @emit(:move(to, @operand(expr)))
    :arithmetic(operator, left, right) => {
      a = @operand(left)
      b = @operand(right)
      @emit(match operator {
        :add => :add(to, a, b)
        :subtract => :subtract(to, a, b)
        :multiply => :multiply(to, a, b)
        :divide => :divide(to, a, b)
        :remainder => :remainder(to, a, b)
      })
    }
    :compare(_, _, _) | :type_test(_, _) | :negated(_) | :both(_, _) | :either(_, _) => {
      if_false = @branch(expr, false)
      @evaluate_into(to, :bool(true))
      to_end = @emit_jump(:jump(unknown))
      @land(if_false)
      @evaluate_into(to, :bool(false))
      @land(to_end)
    }
    :array_of(items, label) => @array_into(to, items, label)
    :element(array, index) => @emit(:get(to, @operand(array), @operand(index)))
    :length_of(array) => @emit(:length(to, @operand(array)))
    :pop_from(array) => @emit(:pop(to, @operand(array)))
    :slice_of(array, start, end, label) =>
      @emit(:slice(to, @operand(array), @operand(start), @operand(end), @new_site(label)))
    :find_in(array, start, end, item) =>
      @emit(:find(to, @operand(array), @operand(start), @operand(end), @operand(item)))
    :call(name, arguments) => @call_into(to, name, arguments)
  }

  @layout.free_temporaries(in_use)
}

fn Compiler.array_into(edit self, to: Register, items: [Expr], label: Str) {
  array = if items.is_empty() { to } else { @use(@layout.next_temporary()) }
  @emit(:new_array(array, @new_site(label)))
  if items.is_empty() { return }
  @layout.take_temporary()
  in_use = @layout.temporaries_in_use
  for item in items {
    if @constant_value(item) is some(value) {
      @emit(:push_constant(array, value))
    } else {
      @emit(:push(array, @operand(item)))
    }

    @layout.free_temporaries(in_use)
  }

  if array != to { @emit(:move(to, array)) }
}

fn Compiler.new_site(edit self, label: Str) -> u32 {
  @code.sites.push(SiteName { function: @function_name, label })
  u32(@code.sites.size - 1)
}

fn Compiler.call_into(edit self, to: Register, name: Str, arguments: [Expr]) {
  number = @code.routine_numbers.get(name) else fail Mistake.unknown_function(name)
  if arguments.size != @parameter_counts[number] { fail Mistake.wrong_argument_count(name) }
  in_use = @layout.temporaries_in_use
  var registers = List<Register>()
  for argument in arguments { registers.push(@operand(argument)) }
  @layout.free_temporaries(in_use)  // The caller doesn't hold its arguments as it waits.
  @emit(:call(to, number, u32(@code.arguments.size)))
  @code.arguments.append(registers)
}

fn Compiler.variable(edit self, name: Str) -> Register { @use(@layout.variable_to_assign(name)) }

// Every variable and temporary passes through here before an instruction names it.
fn Compiler.use(edit self, register: Register) -> Register {
  if @layout.page_to_take(register) is some(page) { @emit(:take_page(page)) }
  register
}

fn Compiler.next_address(self) -> Address { u32(@code.instructions.size) }

fn Compiler.emit(edit self, instruction: Instruction) {
  @code.instructions.push(instruction)
  @code.temporaries_in_use.push(u32(@layout.temporaries_in_use))
}

fn Compiler.emit_jump(edit self, jump: Instruction) -> Jumps {
  address = @next_address()
  @emit(jump)
  [address]
}

fn Compiler.aim(edit self, jumps: Jumps, target: Address) {
  for address in jumps { @code.instructions[address].set_target(target) }
}

// Aims jumps at the next instruction that will be emitted.
fn Compiler.land(edit self, jumps: Jumps) { @aim(jumps, @next_address()) }
