// Mixed values, with their types in one list and their words in another.

import ../value { Type, Value, type_of }
import ../word { value_of, word_of }
import ./lists

pub type StoredType = Type where it is not :gap

pub type Tagged { pub readonly types: List<StoredType>, pub readonly words: List<Int> }
  claim @types.size == @words.size

pub fn Tagged.of(kind: StoredType, take words: List<Int>) -> Tagged {
  Tagged { types: List.filled(words.size, kind), words }
}

pub inline fn Tagged.get(self, index: Int) -> Value? {
  value_of(try @types.get(index), @words[index])
}

// Returns how far into a range the first value that passes a test is.
pub inline fn Tagged.find(self, from: Size, to: Size, test: fn(Value) -> Bool) -> Int? {
  (types, words) = (@types[from..to], @words[from..to])
  for offset, word in words {
    // Most were ints before the cells turned mixed, and a branch is quicker than a jump.
    if types[offset] is :int {
      if test(:int(word)) { return offset }
    } else if test(value_of(types[offset], word)) {
      return offset
    }
  }

  none
}

pub inline fn Tagged.set(edit self, index: Int, value: Value) {
  @types[index] = type_of(value)
  @words[index] = word_of(value)
}

pub inline fn Tagged.push(edit self, value: Value) {
  @types.push(type_of(value))
  @words.push(word_of(value))
}

pub fn Tagged.extend(edit self, kind: StoredType, words: [Int]) {
  @types.grow_by(words.size, kind)
  @words.extend(words)
}

pub inline fn Tagged.pop(edit self) -> Value? { value_of(try @types.pop(), try @words.pop()) }

pub fn Tagged.resize(edit self, count: Size) {
  lists.resize(edit @types, count, :int)
  lists.resize(edit @words, count, 0)
}

pub fn Tagged.move_tail(edit self, from: Size, to: Size) {
  lists.move_tail(edit @types, from, to, :int)
  lists.move_tail(edit @words, from, to, 0)
}

pub inline fn Tagged.put_each(edit self, start: Size, count: Size, value_at: fn(Int) -> Value) {
  lists.put_each(edit @types, start, count, at => StoredType(type_of(value_at(at))))
  lists.put_each(edit @words, start, count, at => word_of(value_at(at)))
}

pub fn Tagged.put_copies(edit self, start: Size, count: Size, value: Value) {
  lists.put_copies(edit @types, start, count, type_of(value))
  lists.put_copies(edit @words, start, count, word_of(value))
}
