// Runs register code.

import ../arrays/heap { Heap }
import ../batch/runner { Runner }
import ../batch/sizing { Budget }
import ../fault { CallFailed, Fault }
import ../value { Value, type_of }
import ./code { Code }
import ./operators { as_array, as_bool, as_index, as_int, as_length, is_at_most, is_equal, is_less }
import ./quick
import ./ranges { as_range }
import ./stack { Frame, Stack }
import ./texts { Texts }
import ./walk { Walk }

pub type Interpreter { stack: Stack, runner: Runner }

pub fn Interpreter.new(code: Code) -> Interpreter {
  Interpreter { stack: Stack.new(code), runner: Runner.new(code.plans.size) }
}

pub fn Interpreter.run(
  edit self,
  code: Code,
  texts: Texts,
  edit heap: Heap,
  routine: u32,
  arguments: [Value],
) -> Value fails CallFailed {
  @runner.budget = Budget.new()
  var frame = @stack.start(code, routine, arguments)
  answer = @run_to_end(code, texts, edit heap, edit frame) catch fault {
    @stack.clear(code)
    fail CallFailed { function: code.routines[frame.routine].name, fault }
  }

  @stack.clear(code)
  answer
}

inline fn Interpreter.run_to_end(
  edit self,
  code: Code,
  texts: Texts,
  edit heap: Heap,
  edit frame: Frame,
) -> Value fails Fault {
  loop {
    if code.quick[frame.next] is not :general {
      frame = quick.run(code, frame, edit @stack, edit heap, edit @runner.backoffs)
    }

    instruction = code.instructions[frame.next]
    frame.next += 1
    if heap.is_collection_due() and instruction.may_take_memory() {
      @stack.collect(code, frame, edit heap)
    }

    edit registers = @stack.registers[frame.base..]
    match instruction {
      :move(to, from) => registers[to] = registers[from]
      :add(to, a, b) => registers[to] = operators.add(registers[a], registers[b])
      :subtract(to, a, b) => registers[to] = operators.subtract(registers[a], registers[b])
      :multiply(to, a, b) => registers[to] = operators.multiply(registers[a], registers[b])
      :divide(to, a, b) => registers[to] = operators.divide(registers[a], registers[b])
      :remainder(to, a, b) => registers[to] = operators.remainder(registers[a], registers[b])
      :new_array(to, site) => registers[to] = :array(heap.create(site))
      :get(to, array, index) => {
        registers[to] = heap.array(as_array(registers[array])).get(as_index(registers[index]))
      }
      :length(to, array) => registers[to] = :int(heap.array(as_array(registers[array])).length())
      :pop(to, array) => registers[to] = heap.pop(as_array(registers[array]))
      :set(array, index, item) => {
        heap.set(as_array(registers[array]), as_index(registers[index]), registers[item])
      }
      :push(array, item) => {
        if not heap.push(as_array(registers[array]), registers[item]) {
          fail Fault.bad_index(Int.max_value())
        }
      }
      :push_constant(array, item) => {
        if not heap.push(as_array(registers[array]), item) { panic("no literal is that long") }
      }
      :resize(array, length) =>
        heap.resize(as_array(registers[array]), as_length(registers[length]))
      :slice(to, array, start, end, site) => {
        range = as_range(registers[array], registers[start], registers[end])
        registers[to] = :array(range.slice(edit heap, site))
      }
      :find(to, array, start, end, item) => {
        range = as_range(registers[array], registers[start], registers[end])
        registers[to] = range.find(edit heap, registers[item])
      }
      :fill(array, start, end, item) => {
        range = as_range(registers[array], registers[start], registers[end])
        range.fill(edit heap, registers[item])
      }
      :splice(array, start, end, source) => {
        range = as_range(registers[array], registers[start], registers[end])
        range.splice(edit heap, as_array(registers[source]))
      }
      :remove(array, start, end) =>
        as_range(registers[array], registers[start], registers[end]).remove(edit heap)
      :sort(array, start, end) =>
        as_range(registers[array], registers[start], registers[end]).sort(edit heap, texts)
      :insert(array, index, item) => {
        range = as_range(registers[array], registers[index], registers[index])
        range.insert(edit heap, registers[item])
      }
      :call(to, number, first_argument) =>
        frame = @stack.call(code, frame, to, number, first_argument)
      :give_back(value) => {
        frame =
          @stack.give_back(code, frame, value) else return @stack.registers[frame.base + value]
      }
      :take_page(page) => @stack.take_page(code, page)
      :jump(target) => frame.next = target
      :jump_if(condition, wanted, target) => {
        if as_bool(registers[condition]) == wanted { frame.next = target }
      }
      :jump_if_less(a, b, wanted, target) => {
        if is_less(registers[a], registers[b]) == wanted { frame.next = target }
      }
      :jump_if_at_most(a, b, wanted, target) => {
        if is_at_most(registers[a], registers[b]) == wanted { frame.next = target }
      }
      :jump_if_equal(a, b, wanted, target) => {
        if is_equal(registers[a], registers[b]) == wanted { frame.next = target }
      }
      :jump_if_type(value, kind, wanted, target) => {
        if (type_of(registers[value]) == kind) == wanted { frame.next = target }
      }
      :batch(plan) => @runner.run(code.plans, plan, edit registers, edit heap)
      :next_in_range(variable, counter, end, body) => {
        count = as_int(registers[counter])
        if count < as_int(registers[end]) {
          registers[variable] = :int(count)
          registers[counter] = :int(count + 1)
          frame.next = body
        }
      }
      :next_element(index, item, array, cursor, body) => {
        source = as_array(registers[array])
        from = as_int(registers[cursor])
        if (Walk { index, item, cursor }).step(source, from, edit registers, edit heap) {
          frame.next = body
        }
      }
      :previous_element(index, item, array, cursor, body) => {
        source = as_array(registers[array])
        end = as_int(registers[cursor])
        if (Walk { index, item, cursor }).step_back(source, end, edit registers, edit heap) {
          frame.next = body
        }
      }
    }
  }
}
