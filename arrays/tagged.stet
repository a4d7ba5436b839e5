// Mixed values, with their types in one list and their words in another.

import ../value { Type, Value, type_of }
import ../word { value_of, word_of }

pub type StoredType = Type where it is not :gap

pub type Tagged { pub readonly types: List<StoredType>, pub readonly words: List<Int> }
  claim @types.size == @words.size

pub fn Tagged.of(kind: StoredType, take words: List<Int>) -> Tagged {
  Tagged { types: List.filled(words.size, kind), words }
}

pub inline fn Tagged.get(self, index: Int) -> Value? {
  value_of(try @types.get(index), @words[index])
}

pub inline fn Tagged.at(self, index: Int) -> Value { value_of(@types[index], @words[index]) }

pub inline fn Tagged.set(edit self, index: Int, value: Value) {
  @types[index] = type_of(value)
  @words[index] = word_of(value)
}

pub inline fn Tagged.push(edit self, value: Value) {
  @types.push(type_of(value))
  @words.push(word_of(value))
}

pub fn Tagged.extend(edit self, kind: StoredType, words: [Int]) {
  @types.grow_by(words.size, kind)
  @words.extend(words)
}

pub inline fn Tagged.pop(edit self) -> Value? { value_of(try @types.pop(), try @words.pop()) }

pub fn Tagged.resize(edit self, count: Size) {
  resize_list(edit @types, count, :int)
  resize_list(edit @words, count, 0)
}

pub fn Tagged.move_tail(edit self, from: Size, to: Size) {
  move_list_tail(edit @types, from, to, :int)
  move_list_tail(edit @words, from, to, 0)
}

pub inline fn move_list_tail<T: Plain>(edit items: List<T>, from: Size, to: Size, filler: T) {
  if from == to { return }
  count = items.size - from
  items.grow_to(to + count, filler)
  items.copy_items(from, to, count)
  resize_list(edit items, to + count, filler)
}

// Gives the spare memory back after a large cut.
pub fn resize_list<T: Copy + Owned>(edit items: List<T>, size: Size, filler: T) {
  if size > items.size { return items.grow_to(size, filler) }
  is_large_cut = size < items.size / 2
  items.truncate(size)
  if is_large_cut { items.shrink_to_fit() }
}
