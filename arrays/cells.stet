// A run of values in one of the four storages. It has no gaps.

import ../engine/operators { is_equal }
import ../value { Value }
import ../word { float_of, value_of, word_of_float }
import ./counting { count_below }
import ./lists
import ./next { is_first }
import ./storage { Storage }
import ./tagged { StoredType, Tagged }

pub type Stored = Value where it is not :gap

// Floats are kept as words. A long run of them, or of ints, can then turn mixed by adding a list of
// types, and needn't be copied. That's `tagged`, which is mixed storage too.
pub type Cells =
  | bytes(List<u8>)
  | floats(List<Int>)
  | ints(List<Int>)
  | mixed(List<Stored>)
  | tagged(Box<Tagged>)

// A shorter run is copied, which takes fewer allocations.
const min_tagged_count = 32

pub fn Cells.new(storage: Storage) -> Cells {
  match storage {
    :bytes => :bytes([])
    :floats => :floats([])
    :ints => :ints([])
    :mixed => :mixed([])
  }
}

pub inline fn Cells.storage(self) -> Storage {
  match self {
    :bytes(_) => :bytes
    :floats(_) => :floats
    :ints(_) => :ints
    :mixed(_) | :tagged(_) => :mixed
  }
}

pub inline fn Cells.count(self) -> Size {
  match self {
    :bytes(items) => items.size
    :floats(words) | :ints(words) => words.size
    :mixed(items) => items.size
    :tagged(tagged) => tagged.words.size
  }
}

// Roughly how many words of memory they take.
pub inline fn Cells.weight(self) -> Size {
  if self is :bytes(items) { items.size / 8 } else { @count() }
}

pub spec fn Cells.can_hold(self, value: Value) -> Bool {
  value is not :gap and @storage().fits(value)
}

// How many of the first `end` cells have exactly this value.
pub spec fn Cells.times_below(self, end: Int, value: Value) -> Int {
  count_below(end, at => @holds(at, value))
}

pub spec fn Cells.holds(self, index: Int, value: Value) -> Bool {
  0 <= index < @count() and identical(@get(index), some(value))
}

pub inline fn Cells.get(self, index: Int) -> Value? {
  match self {
    :bytes(items) => :int(try items.get(index))
    :floats(words) => :float(float_of(try words.get(index)))
    :ints(words) => :int(try words.get(index))
    :mixed(items) => try items.get(index)
    :tagged(tagged) => tagged.get(index)
  }
}

pub inline fn Cells.prefetch(self, index: Int) {
  match self {
    :bytes(items) => items.prefetch(index)
    :floats(words) | :ints(words) => words.prefetch(index)
    :mixed(items) => items.prefetch(index)
    :tagged(tagged) => tagged.words.prefetch(index)
  }
}

// Returns the first cell in a range whose value equals this one.
pub simd fn Cells.find(self, from: Size, to: Size, wanted: Value) -> Int? {
  require from <= to <= @count()
  claim is_first(at => is_equal(@get(at) else :gap, wanted), from, to, result)

  offset = match self {
    :bytes(_) | :ints(_) | :floats(_) if wanted is not (:int(_) | :float(_)) => none
    :bytes(items) if wanted is :int(n) => items[from..to].find(try u8.of(n))
    :bytes(items) => items[from..to].find_where(n => is_equal(:int(n), wanted))
    :ints(words) if wanted is :int(n) => words[from..to].find(n)
    :ints(words) => words[from..to].find_where(n => is_equal(:int(n), wanted))
    :floats(words) if wanted is :float(x) => words[from..to].find_where(word => float_of(word) == x)
    :floats(words) => words[from..to].find_where(word => is_equal(:float(float_of(word)), wanted))
    :mixed(items) => items[from..to].find_where(item => is_equal(item, wanted))
    :tagged(tagged) if wanted is :int(n) => tagged.find(from, to, item => is_equal(item, :int(n)))
    :tagged(tagged) => tagged.find(from, to, item => is_equal(item, wanted))
  }

  from + try offset
}

// Overwrites a cell, or returns false if there's no such cell or the value doesn't fit.
pub inline fn Cells.try_set(edit self, index: Int, value: Value) -> Bool {
  claim result == (0 <= index < (old self).count() and (old self).can_hold(value))
  claim @storage() == (old self).storage() and @count() == (old self).count()
  claim every at: Int {
    identical(@get(at), if result and at == index { some(value) } else { (old self).get(at) })
  }

  match edit self {
    :bytes(items) if value is :int(n) and 0 <= n <= 255 and 0 <= index < items.size => {
      items[index] = u8(n)
    }
    :floats(words) if value is :float(x) and 0 <= index < words.size => {
      words[index] = word_of_float(x)
    }
    :ints(words) if value is :int(n) and 0 <= index < words.size => words[index] = n
    :mixed(items) if value is not :gap and 0 <= index < items.size => items[index] = value
    :tagged(tagged) if value is not :gap and 0 <= index < tagged.words.size => {
      tagged.set(index, value)
    }
    else => return false
  }

  true
}

pub inline fn Cells.copy_cell(edit self, from: Size, to: Size) {
  claim @storage() == (old self).storage() and @count() == (old self).count()
  claim every at: Int {
    identical(@get(at), (old self).get(if at == to { from } else { at }))
  }

  match edit self {
    :bytes(items) => items[to] = items[from]
    :floats(words) | :ints(words) => words[to] = words[from]
    :mixed(items) => items[to] = items[from]
    :tagged(tagged) => tagged.set(to, value_of(tagged.types[from], tagged.words[from]))
  }
}

// Adds a cell at the end, or returns false if the value doesn't fit.
pub inline fn Cells.try_push(edit self, value: Value) -> Bool {
  spec end = (old self).count()

  claim result == (old self).can_hold(value)
  claim @storage() == (old self).storage() and @count() == end + Int(result)
  claim every at: Int {
    identical(@get(at), if result and at == end { some(value) } else { (old self).get(at) })
  }

  match edit self {
    :bytes(items) if value is :int(n) and 0 <= n <= 255 => items.push(u8(n))
    :floats(words) if value is :float(x) => words.push(word_of_float(x))
    :ints(words) if value is :int(n) => words.push(n)
    :mixed(items) if value is not :gap => items.push(value)
    :tagged(tagged) if value is not :gap => tagged.push(value)
    else => return false
  }

  true
}

pub inline fn Cells.pop(edit self) -> Value? {
  spec last = (old self).count() - 1

  claim identical(result, (old self).get(last))
  claim @storage() == (old self).storage() and @count() == max(last, 0)
  claim every at: Int {
    identical(@get(at), if at == last { none } else { (old self).get(at) })
  }

  match edit self {
    :bytes(items) => :int(try items.pop())
    :floats(words) => :float(float_of(try words.pop()))
    :ints(words) => :int(try words.pop())
    :mixed(items) => try items.pop()
    :tagged(tagged) => tagged.pop()
  }
}

// With no cells there's nothing to keep, so the new value alone decides the storage.
pub inline fn Cells.make_fit(edit self, value: Value) {
  claim @storage() == (old self).storage().after_storing(value, is_empty: @count() == 0)
  claim @count() == (old self).count()
  claim every at: Int { identical(@get(at), (old self).get(at)) }

  if not @storage().fits(value) {
    @convert_to(@storage().after_storing(value, is_empty: @count() == 0))
  }
}

// Only cells that are empty can take a storage that isn't wider.
pub inline fn Cells.convert_to(edit self, storage: Storage) {
  require @count() == 0 or storage.covers(@storage())
  claim @storage() == storage and @count() == (old self).count()
  claim every at: Int { identical(@get(at), (old self).get(at)) }

  if storage == @storage() { return }
  if @count() == 0 { self = Cells.new(storage) } else { @widen_to(storage) }
}

fn Cells.widen_to(edit self, storage: Storage) {
  proved require storage != @storage(), storage.covers(@storage())
  claim @storage() == storage and @count() == (old self).count()
  claim every at: Int { identical(@get(at), (old self).get(at)) }

  self = match edit self {
    :bytes(items) if storage is :ints => :ints(items.map(n => Int(n)))
    :bytes(items) => mixed_from(:int, items.map(n => Int(n)))
    :floats(words) => mixed_from(:float, words.take())
    :ints(words) => mixed_from(:int, words.take())
    :mixed(_) | :tagged(_) => return
  }
}

fn mixed_from(kind: StoredType, take words: List<Int>) -> Cells {
  if words.size < min_tagged_count {
    return :mixed(words.map(word => Stored(value_of(kind, word))))
  }

  :tagged(Box.of(Tagged.of(kind, words)))
}

// Drops cells from the end, or adds ones whose contents mean nothing.
pub fn Cells.resize(edit self, count: Size) {
  claim @storage() == (old self).storage() and @count() == count
  claim every at in 0..min(count, (old self).count()) { identical(@get(at), (old self).get(at)) }

  match edit self {
    :bytes(items) => lists.resize(edit items, count, 0)
    :floats(words) | :ints(words) => lists.resize(edit words, count, 0)
    :mixed(items) => lists.resize(edit items, count, :int(0))
    :tagged(tagged) => tagged.resize(count)
  }
}

// Moves the cells from one index on, so that they start at another. Any that this opens up have
// contents that mean nothing.
pub fn Cells.move_tail(edit self, from: Size, to: Size) {
  require from <= @count()
  claim @storage() == (old self).storage() and @count() == (old self).count() - from + to
  claim every at in 0..min(from, to) { identical(@get(at), (old self).get(at)) }
  claim every at in to..@count() { identical(@get(at), (old self).get(at - to + from)) }

  match edit self {
    :bytes(items) => lists.move_tail(edit items, from, to, 0)
    :floats(words) | :ints(words) => lists.move_tail(edit words, from, to, 0)
    :mixed(items) => lists.move_tail(edit items, from, to, :int(0))
    :tagged(tagged) => tagged.move_tail(from, to)
  }
}

// These two overwrite the cells from `start` on with values that fit, and add more if they run out.
pub inline fn Cells.put_each(edit self, start: Size, count: Size, value_at: fn(Int) -> Value) {
  require start <= @count()
  claim @has_put(old self, start, count, value_at)

  match edit self {
    :bytes(items) => lists.put_each(edit items, start, count, at => u8(int_word(value_at(at))))
    :floats(words) => lists.put_each(edit words, start, count, at => float_word(value_at(at)))
    :ints(words) => lists.put_each(edit words, start, count, at => int_word(value_at(at)))
    :mixed(items) => lists.put_each(edit items, start, count, at => Stored(value_at(at)))
    :tagged(tagged) => tagged.put_each(start, count, value_at)
  }
}

pub inline fn Cells.put_copies(edit self, start: Size, count: Size, value: Stored) {
  require start <= @count()
  claim @has_put(old self, start, count, _ => value)

  match edit self {
    :bytes(items) => lists.put_copies(edit items, start, count, u8(int_word(value)))
    :floats(words) => lists.put_copies(edit words, start, count, float_word(value))
    :ints(words) => lists.put_copies(edit words, start, count, int_word(value))
    :mixed(items) => lists.put_copies(edit items, start, count, value)
    :tagged(tagged) => tagged.put_copies(start, count, value)
  }
}

pub spec fn Cells.has_put(
  self,
  before: Cells,
  start: Int,
  count: Int,
  value_at: fn(Int) -> Value,
) -> Bool {
  @storage() == before.storage()
    and @count() == max(before.count(), start + count)
    and every at: Int {
      identical(
        @get(at),
        if start <= at < start + count { some(value_at(at - start)) } else { before.get(at) },
      )
    }
}

inline fn int_word(value: Value) -> Int {
  if value is :int(n) { n } else { panic("the value fits the cells") }
}

inline fn float_word(value: Value) -> Int {
  if value is :float(x) { word_of_float(x) } else { panic("the value fits the cells") }
}
