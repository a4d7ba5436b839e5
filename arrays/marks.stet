// The slots that a collection has reached so far.

import bitset { BitSet }

import ../value { Value }

// `pending` has those whose children may not have been reached.
pub type Marks { pub readonly reached: BitSet, pub readonly pending: List<u32> }

pub fn Marks.new() -> Marks { Marks { reached: BitSet.new(), pending: [] } }

pub inline fn Marks.reach_slot(edit self, number: u32) {
  claim @reached.has(number) and @adds_to(old self)

  if @reached.add(number) { @pending.push(number) }
}

pub inline fn Marks.reach(edit self, value: Value) {
  claim @has_reached(value) and @adds_to(old self)

  if value is :array(id) { @reach_slot(id.slot) }
}

pub inline fn Marks.reach_all(edit self, values: [Value]) {
  claim @adds_to(old self) and every value in values { @has_reached(value) }

  for value in values { @reach(value) }
}

pub inline fn Marks.take_pending(edit self) -> u32? {
  claim identical(@reached, old @reached) and (result is not none or @pending.is_empty())
  claim every number: u32 {
    @is_pending(number) or result == number or not (old self).is_pending(number)
  }

  @pending.pop()
}

pub spec fn Marks.is_pending(self, number: u32) -> Bool { @pending.has(number) }

pub spec fn Marks.has_reached(self, value: Value) -> Bool {
  if value is :array(id) { @reached.has(id.slot) } else { true }
}

// Nothing has been forgotten, and each slot that has been reached since is pending.
pub spec fn Marks.adds_to(self, before: Marks) -> Bool {
  every number: u32 {
    if before.reached.has(number) {
      @reached.has(number) and (@is_pending(number) or not before.is_pending(number))
    } else {
      @is_pending(number) or not @reached.has(number)
    }
  }
}
