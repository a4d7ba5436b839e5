// Stores many values of one type at once. Each function stops at the first that needs more than a
// plain store, and returns how many it stored.

import ../value { Type, Value }
import ../word { value_of, word_of_float }
import ./cells { Cells }

pub simd fn push_words(edit cells: Cells, kind: Type, words: [Int]) -> Size {
  spec first = (old cells).count()

  claim result <= words.size and (result == 0 or kind is not :gap)
  claim cells.storage() == (old cells).storage() and cells.count() == first + result
  claim every at in 0..first { identical(cells.get(at), (old cells).get(at)) }
  claim every at in first..first + result {
    identical(cells.get(at), some(value_of(kind, words[at - first])))
  }

  match edit cells {
    :bytes(items) if kind is :int => {
      count = leading_bytes(words)
      end = items.size
      items.grow_by(count, 0)
      for at, edit item in items[end..end + count] { item = u8.wrap(words[at]) }
      return count
    }
    :ints(stored) if kind is :int => stored.extend(words)
    :floats(stored) if kind is :float => stored.extend(words)
    :mixed(items) if kind is not :gap => for word in words { items.push(value_of(kind, word)) }
    :tagged(tagged) if kind is not :gap => tagged.extend(kind, words)
    else => return 0
  }

  words.size
}

// Which of the first `count` indexes is the last to equal this one. Its word is the one that stays.
pub spec fn last_store(indexes: [Int], count: Int, index: Int) -> Int? {
  require count <= indexes.size
  claim if result is some(found) { 0 <= found < count and indexes[found] == index }

  if count <= 0 { return none }
  if indexes[count - 1] == index { count - 1 } else { last_store(indexes, count - 1, index) }
}

pub proof fn finds_stores(indexes: [Int], count: Int) {
  require count <= indexes.size
  claim every k in 0..count { last_store(indexes, count, indexes[k]) is not none }

  if count > 0 { finds_stores(indexes, count - 1) }
}

pub proof fn stores_carry_on(indexes: [Int], done: Int, count: Int) {
  require 0 <= done, 0 <= count, done + count <= indexes.size
  claim every index: Int {
    if last_store(indexes[done..], count, index) is some(found) {
      last_store(indexes, done + count, index) is some(later) and later == done + found
    } else {
      last_store(indexes, done + count, index) == last_store(indexes, done, index)
    }
  }

  if count > 0 { stores_carry_on(indexes, done, count - 1) }
}

// A proof's lists may hold numbers that are too large to be words.
pub spec fn value_from(kind: Type, word: Int) -> Value {
  if Int.min_value() <= word <= Int.max_value() { value_of(kind, word) } else { :gap }
}

// What an index has after the first `count` stores, if it had `before`.
pub spec fn after_stores(
  indexes: [Int],
  kind: Type,
  words: [Int],
  count: Int,
  index: Int,
  before: Value,
) -> Value {
  require count <= indexes.size, count <= words.size

  if last_store(indexes, count, index) is some(found) {
    value_from(kind, words[found])
  } else {
    before
  }
}

pub fn replace_words(edit cells: Cells, indexes: [Int], kind: Type, words: [Int]) -> Size {
  require indexes.size == words.size
  claim result <= words.size and (result == 0 or kind is not :gap)
  claim cells.storage() == (old cells).storage() and cells.count() == (old cells).count()
  claim every at in 0..result { 0 <= indexes[at] < cells.count() }
  claim every index in 0..cells.count() {
    before = (old cells).get(index) else :gap
    identical(cells.get(index), some(after_stores(indexes, kind, words, result, index, before)))
  }

  match edit cells {
    :bytes(items) if kind is :int => scatter(edit items, indexes, words, word => u8.of(word))
    :ints(stored) if kind is :int => scatter(edit stored, indexes, words, word => word)
    :floats(stored) if kind is :float => scatter(edit stored, indexes, words, word => word)
    else => {
      for at, index in indexes {
        invariant at == 0 or kind is not :gap
        invariant cells.storage() == (old cells).storage() and cells.count() == (old cells).count()
        invariant every done in 0..at { 0 <= indexes[done] < cells.count() }
        invariant every cell in 0..cells.count() {
          before = (old cells).get(cell) else :gap
          identical(cells.get(cell), some(after_stores(indexes, kind, words, at, cell, before)))
        }

        if not cells.try_set(index, value_of(kind, words[at])) { return at }
      }

      words.size
    }
  }
}

// The indexes that start at `from`, and go up by `stride`. There's at least one, and each is an
// Int.
pub data Steps { from: Int, stride: Int, count: Size }

pub spec fn Steps.at(self, step: Int) -> Int { @from + step * @stride }

pub spec fn Steps.has(self, index: Int) -> Bool {
  any step in 0..@count { @at(step) == index }
}

// Stores a number at each of the indexes, or at none if any of them needs more than a plain store.
pub fn try_replace_steps(edit cells: Cells, steps: Steps, value: Value) -> Bool {
  claim cells.storage() == (old cells).storage() and cells.count() == (old cells).count()
  claim if result {
    value is not :gap and every step in 0..steps.count { 0 <= steps.at(step) < cells.count() }
  }

  claim every at: Int {
    identical(
      cells.get(at),
      if result and steps.has(at) { some(value) } else { (old cells).get(at) },
    )
  }

  match edit cells {
    :bytes(items) if value is :int(n) and 0 <= n <= 255 => put_at_steps(edit items, steps, u8(n))
    :ints(words) if value is :int(n) => put_at_steps(edit words, steps, n)
    :floats(words) if value is :float(x) => put_at_steps(edit words, steps, word_of_float(x))
    else => false
  }
}

inline fn put_at_steps<T: Plain>(edit items: [T], steps: Steps, item: T) -> Bool {
  claim if result {
    every step in 0..steps.count { 0 <= steps.at(step) < items.size }
  }

  claim every at in 0..items.size {
    identical(items[at], if result and steps.has(at) { item } else { (old items)[at] })
  }

  Steps { from, stride, count } = steps
  last = i128(from) + i128(stride) * (count - 1)
  if not (0 <= from < items.size and 0 <= last < items.size) { return false }
  for step in 0..count { items[from + step * stride] = item }

  true
}

// Counts the words at the start that are from 0 to 255.
inline fn leading_bytes(words: [Int]) -> Size {
  words.find_where(word => not 0 <= word <= 255) else words.size
}

inline fn scatter<T: Plain>(
  edit items: [T],
  indexes: [Int],
  words: [Int],
  narrow: fn(Int) -> T?,
) -> Size {
  require indexes.size == words.size
  claim result <= words.size and every at in 0..result { 0 <= indexes[at] < items.size }
  claim every cell in 0..items.size {
    identical(
      some(items[cell]),
      if last_store(indexes, result, cell) is some(found) {
        narrow(words[found])
      } else {
        some((old items)[cell])
      },
    )
  }

  for at, index in indexes {
    if not 0 <= index < items.size { return at }
    items[index] = narrow(words[at]) else return at
  }

  words.size
}
