// The quick form of each instruction, which covers what it usually does. Each is at the address of
// the instruction that it stands for, so the machine can fall back on that at any point.

import ../value { Type, Value }
import ./code { Address, Instruction, Register }
import ./pages { Page }

// These only reach a frame's first registers, so that their numbers need no check.
pub const near_count = 256

type Near = u8

pub type Quick =
  | general  // The instruction has no quick form.
  | move(Near, Near)
  | add(Near, Near, Near)
  | subtract(Near, Near, Near)
  | multiply(Near, Near, Near)
  | divide(Near, Near, Near)
  | remainder(Near, Near, Near)
  // These carry a constant as their last operand.
  | add_int(Near, Near, Int)
  | subtract_int(Near, Near, Int)
  | multiply_int(Near, Near, Int)
  | divide_int(Near, Near, Positive)
  | remainder_int(Near, Near, Positive)
  | new_array(Near, u32)
  | get(Near, Near, Near)
  | length(Near, Near)
  | pop(Near, Near)
  | set(Near, Near, Near)
  | push(Near, Near)
  | push_constant(Near, Value)
  | call(Near, u32, u32)
  | give_back(Near)
  | take_page(Page)
  | jump(Address)
  | jump_if(Near, Bool, Address)
  | jump_if_less(Near, Near, Bool, Address)
  | jump_if_at_most(Near, Near, Bool, Address)
  | jump_if_equal(Near, Near, Bool, Address)
  | jump_if_equal_int(Near, Bool, Address, Int)
  | jump_if_type(Near, Type, Address)
  | jump_unless_type(Near, Type, Address)
  | batch(u32)
  | next_in_range(Near, Near, Near, Address)
  | next_element(Near, Near, Near, Near, Address)
  | previous_element(Near, Near, Near, Near, Address)

type Positive = Int where it > 0

// `frame` has the registers at the start of a call, where only a constant isn't a gap.
pub fn quick_form(instruction: Instruction, frame: [Value]) -> Quick {
  with_constant(instruction, frame) else with_registers(instruction) else :general
}

fn near(register: Register) -> Near? { u8.of(register) }

fn with_constant(instruction: Instruction, frame: [Value]) -> Quick? {
  match instruction {
    :add(to, a, b) if frame[b] is :int(n) => :add_int(try near(to), try near(a), n)
    :add(to, a, b) if frame[a] is :int(n) => :add_int(try near(to), try near(b), n)
    :subtract(to, a, b) if frame[b] is :int(n) => :subtract_int(try near(to), try near(a), n)
    :multiply(to, a, b) if frame[b] is :int(n) => :multiply_int(try near(to), try near(a), n)
    :multiply(to, a, b) if frame[a] is :int(n) => :multiply_int(try near(to), try near(b), n)
    :divide(to, a, b) if frame[b] is :int(n) and n > 0 => :divide_int(try near(to), try near(a), n)
    :remainder(to, a, b) if frame[b] is :int(n) and n > 0 =>
      :remainder_int(try near(to), try near(a), n)
    :jump_if_equal(a, b, wanted, target) if frame[b] is :int(n) =>
      :jump_if_equal_int(try near(a), wanted, target, n)
    else => none
  }
}

fn with_registers(instruction: Instruction) -> Quick? {
  match instruction {
    :move(to, from) => :move(try near(to), try near(from))
    :add(to, a, b) => :add(try near(to), try near(a), try near(b))
    :subtract(to, a, b) => :subtract(try near(to), try near(a), try near(b))
    :multiply(to, a, b) => :multiply(try near(to), try near(a), try near(b))
    :divide(to, a, b) => :divide(try near(to), try near(a), try near(b))
    :remainder(to, a, b) => :remainder(try near(to), try near(a), try near(b))
    :new_array(to, site) => :new_array(try near(to), site)
    :get(to, array, index) => :get(try near(to), try near(array), try near(index))
    :length(to, array) => :length(try near(to), try near(array))
    :pop(to, array) => :pop(try near(to), try near(array))
    :set(array, index, item) => :set(try near(array), try near(index), try near(item))
    :push(array, item) => :push(try near(array), try near(item))
    :push_constant(array, item) => :push_constant(try near(array), item)
    :call(to, number, first_argument) => :call(try near(to), number, first_argument)
    :give_back(answer) => :give_back(try near(answer))
    :take_page(page) => :take_page(page)
    :jump(target) => :jump(target)
    :jump_if(condition, wanted, target) => :jump_if(try near(condition), wanted, target)
    :jump_if_less(a, b, wanted, target) => :jump_if_less(try near(a), try near(b), wanted, target)
    :jump_if_at_most(a, b, wanted, target) =>
      :jump_if_at_most(try near(a), try near(b), wanted, target)
    :jump_if_equal(a, b, wanted, target) => :jump_if_equal(try near(a), try near(b), wanted, target)
    :jump_if_type(value, kind, true, target) => :jump_if_type(try near(value), kind, target)
    :jump_if_type(value, kind, false, target) => :jump_unless_type(try near(value), kind, target)
    :batch(plan) => :batch(plan)
    :next_in_range(variable, counter, end, body) =>
      :next_in_range(try near(variable), try near(counter), try near(end), body)
    :next_element(index, item, array, cursor, body) =>
      :next_element(try near(index), try near(item), try near(array), try near(cursor), body)
    :previous_element(index, item, array, cursor, body) =>
      :previous_element(try near(index), try near(item), try near(array), try near(cursor), body)
    :resize(_, _)
      | :slice(_, _, _, _, _)
      | :find(_, _, _, _, _)
      | :fill(_, _, _, _)
      | :splice(_, _, _, _)
      | :remove(_, _, _)
      | :sort(_, _, _)
      | :insert(_, _, _) => none
  }
}
