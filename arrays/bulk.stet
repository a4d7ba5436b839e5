// Stores many values of one type at once. Each function stops at the first that needs more than a
// plain store, and returns how many it stored.

import ../value { Type, Value }
import ../word { value_of, word_of_float }
import ./cells { Cells }

pub simd fn push_words(edit cells: Cells, kind: Type, words: [Int]) -> Size {
  match edit cells {
    :bytes(items) if kind is :int => {
      count = leading_bytes(words)
      end = items.size
      items.grow_by(count, 0)
      for at, edit item in items[end..end + count] { item = u8.wrap(words[at]) }
      return count
    }
    :ints(stored) if kind is :int => stored.extend(words)
    :floats(stored) if kind is :float => stored.extend(words)
    :mixed(items) if kind is not :gap => for word in words { items.push(value_of(kind, word)) }
    :tagged(tagged) if kind is not :gap => tagged.extend(kind, words)
    else => return 0
  }

  words.size
}

pub fn replace_words(edit cells: Cells, indexes: [Int], kind: Type, words: [Int]) -> Size {
  require indexes.size == words.size

  match edit cells {
    :bytes(items) if kind is :int => scatter(edit items, indexes, words, word => u8.of(word))
    :ints(stored) if kind is :int => scatter(edit stored, indexes, words, word => word)
    :floats(stored) if kind is :float => scatter(edit stored, indexes, words, word => word)
    else => {
      for at, index in indexes {
        if not cells.try_set(index, value_of(kind, words[at])) { return at }
      }

      words.size
    }
  }
}

// The indexes that start at `from`, and go up by `stride`. There's at least one, and each is an
// Int.
pub data Steps { from: Int, stride: Int, count: Size }

// Stores a number at each of the indexes, or at none if any of them needs more than a plain store.
pub fn try_fill(edit cells: Cells, steps: Steps, value: Value) -> Bool {
  match edit cells {
    :bytes(items) if value is :int(n) and 0 <= n <= 255 => fill(edit items, steps, u8(n))
    :ints(words) if value is :int(n) => fill(edit words, steps, n)
    :floats(words) if value is :float(x) => fill(edit words, steps, word_of_float(x))
    else => false
  }
}

inline fn fill<T: Plain>(edit items: [T], steps: Steps, item: T) -> Bool {
  Steps { from, stride, count } = steps
  last = i128(from) + i128(stride) * (count - 1)
  if not (0 <= from < items.size and 0 <= last < items.size) { return false }
  for step in 0..count { items[from + step * stride] = item }
  true
}

// Counts the words at the start that are from 0 to 255.
inline fn leading_bytes(words: [Int]) -> Size {
  words.find_where(word => not 0 <= word <= 255) else words.size
}

inline fn scatter<T: Plain>(
  edit items: [T],
  indexes: [Int],
  words: [Int],
  narrow: fn(Int) -> T?,
) -> Size {
  require indexes.size == words.size

  for at, index in indexes {
    if not 0 <= index < items.size { return at }
    items[index] = narrow(words[at]) else return at
  }

  words.size
}
