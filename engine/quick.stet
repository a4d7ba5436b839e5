// Runs the quick forms of instructions. It never faults or collects: an instruction that would is
// left undone, for the interpreter to run in full.

import ../arrays/heap { Heap }
import ../arrays/holey { Index }
import ../batch/sizing { Backoff }
import ../value { Value, type_of }
import ./code { Address, Code }
import ./operators { is_at_most, is_equal, is_less }
import ./quick_code { Quick, near_count }
import ./stack { Frame, Stack }
import ./walk { Walk }

// Returns the frame that it stopped in, whose next instruction is the first that it couldn't run.
pub fn run(
  code: Code,
  start: Frame,
  edit stack: Stack,
  edit heap: Heap,
  edit backoffs: [Backoff],
) -> Frame {
  var frame = start
  loop {
    edit registers = stack.registers[frame.base..frame.base + near_count]
    frame.next = run_frame(code.quick, frame.next, edit registers, edit heap, edit backoffs)
    match code.quick[frame.next] {
      :call(to, number, first_argument) => {
        frame.next += 1
        frame = stack.call(code, frame, to, number, first_argument)
      }
      :give_back(answer) => frame = stack.give_back(code, frame, answer) else return frame
      :take_page(page) => {
        frame.next += 1
        stack.take_page(code, page)
      }
      else => return frame
    }
  }
}

// Returns the address of the first instruction that it couldn't run, or that needs the stack.
inline fn run_frame(
  code: [Quick],
  start: Address,
  edit registers: [Value],
  edit heap: Heap,
  edit backoffs: [Backoff],
) -> Address {
  require registers.size == near_count

  var at = Int(start)
  loop {
    match code[at] {
      :general | :call(_, _, _) | :give_back(_) | :take_page(_) => break
      :move(to, from) => registers[to] = registers[from]
      :add(to, a, b) => registers[to] = operators.add(registers[a], registers[b]) catch _ { break }
      :subtract(to, a, b) => {
        registers[to] = operators.subtract(registers[a], registers[b]) catch _ { break }
      }
      :multiply(to, a, b) => {
        registers[to] = operators.multiply(registers[a], registers[b]) catch _ { break }
      }
      :divide(to, a, b) => {
        registers[to] = operators.divide(registers[a], registers[b]) catch _ { break }
      }
      :remainder(to, a, b) => {
        registers[to] = operators.remainder(registers[a], registers[b]) catch _ { break }
      }
      :add_int(to, a, n) => registers[to] = operators.add(registers[a], :int(n)) catch _ { break }
      :subtract_int(to, a, n) => {
        registers[to] = operators.subtract(registers[a], :int(n)) catch _ { break }
      }
      :multiply_int(to, a, n) => {
        registers[to] = operators.multiply(registers[a], :int(n)) catch _ { break }
      }
      :divide_int(to, a, n) => {
        registers[to] = operators.divide(registers[a], :int(n)) catch _ { break }
      }
      :remainder_int(to, a, n) => {
        registers[to] = operators.remainder(registers[a], :int(n)) catch _ { break }
      }
      :new_array(to, site) => {
        if heap.is_collection_due() { break }
        registers[to] = :array(heap.create(site))
      }
      :get(to, array, index) => {
        :array(id) = registers[array] else break
        registers[to] = heap.array(id).get(index_in(registers[index]) else break)
      }
      :length(to, array) => {
        :array(id) = registers[array] else break
        registers[to] = :int(heap.array(id).length())
      }
      :pop(to, array) => {
        if heap.is_collection_due() { break }
        :array(id) = registers[array] else break
        registers[to] = heap.pop(id)
      }
      :set(array, index, item) => {
        if heap.is_collection_due() { break }
        :array(id) = registers[array] else break
        heap.set(id, index_in(registers[index]) else break, registers[item])
      }
      :push(array, item) => {
        if heap.is_collection_due() { break }
        :array(id) = registers[array] else break
        if not heap.push(id, registers[item]) { break }
      }
      :push_constant(array, item) => {
        if heap.is_collection_due() { break }
        :array(id) = registers[array] else break
        if not heap.push(id, item) { break }
      }
      :jump(target) => {
        at = target
        continue
      }
      :jump_if(condition, wanted, target) => {
        :bool(truth) = registers[condition] else break
        if truth == wanted {
          at = target
          continue
        }
      }
      :jump_if_less(a, b, wanted, target) => {
        if (is_less(registers[a], registers[b]) catch _ { break }) == wanted {
          at = target
          continue
        }
      }
      :jump_if_at_most(a, b, wanted, target) => {
        if (is_at_most(registers[a], registers[b]) catch _ { break }) == wanted {
          at = target
          continue
        }
      }
      :jump_if_equal(a, b, wanted, target) => {
        if is_equal(registers[a], registers[b]) == wanted {
          at = target
          continue
        }
      }
      :jump_if_equal_int(a, wanted, target, n) => {
        if is_equal(registers[a], :int(n)) == wanted {
          at = target
          continue
        }
      }
      :jump_if_type(value, kind, target) => if type_of(registers[value]) == kind {
        at = target
        continue
      }
      :jump_unless_type(value, kind, target) => if type_of(registers[value]) != kind {
        at = target
        continue
      }
      :batch(plan) => if backoffs[plan].wait > 0 { backoffs[plan].wait -= 1 } else { break }
      :next_in_range(variable, counter, end, body) => {
        :int(count) = registers[counter] else break
        :int(limit) = registers[end] else break
        if count < limit {
          registers[variable] = :int(count)
          registers[counter] = :int(count + 1)
          at = body
          continue
        }
      }
      :next_element(index, item, array, cursor, body) => {
        :array(id) = registers[array] else break
        :int(from) = registers[cursor] else break
        if (Walk { index, item, cursor }).step(id, from, edit registers, edit heap) {
          at = body
          continue
        }
      }
      :previous_element(index, item, array, cursor, body) => {
        :array(id) = registers[array] else break
        :int(end) = registers[cursor] else break
        if (Walk { index, item, cursor }).step_back(id, end, edit registers, edit heap) {
          at = body
          continue
        }
      }
    }

    at += 1
  }

  u32(at)
}

inline fn index_in(value: Value) -> Index? {
  if value is :int(n) { Index.of(n) } else { none }
}
