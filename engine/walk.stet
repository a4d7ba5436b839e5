// A loop over an array's elements. Its only state is a cursor, which is the index to search from,
// so a conversion can't make it lose its place.

import ../arrays/heap { Heap }
import ../arrays/holey { Length }
import ../arrays/next { is_next, is_previous }
import ../value { ArrayId, Value }
import ./code { Register }

// The registers of the loop's two variables, and of its cursor.
pub data Walk { index: Register, item: Register, cursor: Register }

// Sets the variables for the next pass and moves the cursor past it, or returns false at the end.
pub inline fn Walk.step(
  self,
  id: ArrayId,
  from: Length,
  edit registers: [Value],
  edit heap: Heap,
) -> Bool {
  spec array = (old heap).array_at(id)

  claim heap.has_only_read(old heap, id)
  claim if result {
    registers[@cursor] is :int(next)
      and is_next(at => array.has(at), from, next - 1)
      and (@item == @cursor or identical(registers[@item], array.value_at(next - 1)))
      and (@index == @item or @index == @cursor or registers[@index] == :int(next - 1))
  } else {
    is_next(at => array.has(at), from, none)
  }

  element = heap.first_from(id, from) else return false
  registers[@index] = :int(element.index)
  registers[@item] = element.value
  registers[@cursor] = :int(element.index + 1)
  true
}

// The same for a backward loop, whose cursor is the index to search below.
pub inline fn Walk.step_back(
  self,
  id: ArrayId,
  end: Length,
  edit registers: [Value],
  edit heap: Heap,
) -> Bool {
  spec array = (old heap).array_at(id)

  claim heap.has_only_read(old heap, id)
  claim if result {
    registers[@cursor] is :int(index)
      and is_previous(at => array.has(at), end, index)
      and (@item == @cursor or identical(registers[@item], array.value_at(index)))
      and (@index == @item or registers[@index] == :int(index))
  } else {
    is_previous(at => array.has(at), end, none)
  }

  element = heap.last_before(id, end) else return false
  registers[@index] = :int(element.index)
  registers[@item] = element.value
  registers[@cursor] = :int(element.index)
  true
}
