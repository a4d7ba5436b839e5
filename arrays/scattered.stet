// Elements whose indexes lie far apart, in a hash table. outliers.stet shows where this fits in.
//
// If an index's bucket is full it goes in a sorted map, so no choice of indexes makes a lookup
// slower than a search of a tree.

import sorted { SortedMap }

import ../value { Value }
import ./additions { Additions }
import ./counting { count_below, counts_agree, counts_differ_at, index_limit }
import ./marks { Marks }
import ./storage { Storage, narrowest_for }
import ./table { Table }

// With this many elements for each bucket, about one in 40 has overflowed.
const max_load = 5

// How many indexes ahead of a run of lookups to start loading.
pub const lookahead = 16

type Overflow = SortedMap<Int, Value>

pub type Scattered { table: Table, overflow: Overflow, pub readonly count: Int }
  claim are_apart(@table, @overflow)
  claim every at: Int {
    value_among(@table, @overflow, at) is :gap or 0 <= at < index_limit
  }
  claim @count == count_among(@table, @overflow)

pub fn Scattered.new(bucket_count: Size = 1, storage: Storage = :bytes) -> Scattered {
  claim result.count == 0 and every at: Int { not result.has(at) }

  table = Table.new(bucket_count, storage)
  overflow = Overflow.new()
  Scattered { table, overflow, count: 0 }
}

pub spec fn Scattered.value_at(self, index: Int) -> Value {
  opaque

  claim result is :gap or 0 <= index < index_limit

  value_among(@table, @overflow, index)
}

pub spec fn Scattered.has(self, index: Int) -> Bool { @value_at(index) is not :gap }

// `count` is the number of indexes that have an element.
pub proof fn Scattered.counts_elements(self) {
  claim @count == count_below(index_limit, at => @has(at))
  claim if @count == 0 {
    every at: Int { not @has(at) }
  }

  counts_agree(index_limit, at => value_among(@table, @overflow, at) is not :gap, at => @has(at))
}

pub inline fn Scattered.get(self, index: Int) -> Value {
  claim identical(result, @value_at(index))

  if @table.find(index) is some(place) { return @table.value_in(place) }
  if @table.may_have_refused(index) { @overflow.get(index) else :gap } else { :gap }
}

// It stops at an index that has no integer.
pub fn Scattered.read_ints(self, indexes: [Int], edit out: [Int]) -> Size {
  require out.size == indexes.size
  claim result <= indexes.size
  claim every at in 0..result { @value_at(indexes[at]) is :int(n) and n == out[at] }

  for at, index in indexes {
    if indexes.get(at + lookahead) is some(later) { @prefetch(later) }
    :int(n) = @get(index) else return at
    out[at] = n
  }

  indexes.size
}

// The quick way to replace an element. It returns false, and changes nothing, if more is needed.
pub inline fn Scattered.try_replace(edit self, index: Int, value: Value) -> Bool {
  claim @count == old @count and (not result or ((old self).has(index) and value is not :gap))
  claim every at: Int {
    identical(@value_at(at), if result and at == index { value } else { (old self).value_at(at) })
  }

  is_done = @table.find(index) is some(place) and @table.try_set(place, value)
  is_done
}

// It stops at an index that isn't from `lowest` to `highest`.
pub fn Scattered.add_words(edit self, additions: Additions, lowest: Int, highest: Int) -> Size {
  proved require lowest >= 0, highest < index_limit
  claim result <= additions.indexes.size and @count >= old @count
  claim every at: Int {
    if (old self).has(at) { @has(at) } else { not @has(at) or lowest <= at <= highest }
  }

  claim every at in 0..result { lowest <= additions.indexes[at] <= highest }
  claim every at: Int {
    additions.turn(result, at, (old self).value_at(at), @value_at(at))
  }

  for done, index in additions.indexes {
    invariant @count >= old @count
    invariant every at: Int {
      if (old self).has(at) { @has(at) } else { not @has(at) or lowest <= at <= highest }
    }

    invariant every at: Int {
      additions.turn(done, at, (old self).value_at(at), @value_at(at))
    }

    if additions.indexes.get(done + lookahead) is some(later) { @prefetch(later) }
    if not (lowest <= index <= highest and @try_addition(additions, done)) { return done }
  }

  additions.indexes.size
}

inline fn Scattered.try_addition(edit self, additions: Additions, number: Size) -> Bool {
  require number < additions.indexes.size
  proved require 0 <= additions.indexes[number] < index_limit
  spec target = additions.indexes[number]

  claim @count >= old @count
  claim every at: Int {
    (result and at == target) or identical(@value_at(at), (old self).value_at(at))
  }

  claim if result {
    @value_at(target) is :int(sum) and match (old self).value_at(target) {
      :gap => additions.fills_gaps and sum == additions.firsts[number]
      :int(n) => sum == n + additions.amounts[number]
      else => false
    }
  }

  index = additions.indexes[number]
  if @table.find(index) is some(place) {
    :int(n) = @table.value_in(place) else return false
    is_done =
      @table.try_set(place, :int(n.checked_add(additions.amounts[number]) else return false))
    proof same_indexes(old @table, old @overflow, @table, @overflow)
    return is_done
  }

  if @table.may_have_refused(index) and @overflow.get(index) is some(stored) {
    :int(n) = stored else return false
    _ = @put(index, :int(n.checked_add(additions.amounts[number]) else return false))
    return true
  }

  if not additions.fills_gaps or @is_full() { return false }
  add(edit @table, edit @overflow, index, :int(additions.firsts[number]))
  @count += 1
  proof one_index(old @table, old @overflow, @table, @overflow, index)
  true
}

// Returns whether the index is new.
pub fn Scattered.put(edit self, index: Int, value: Value) -> Bool {
  proved require 0 <= index < index_limit, value is not :gap
  claim result == not (old self).has(index) and @count == old @count + Int(result)
  claim every at: Int {
    identical(@value_at(at), if at == index { value } else { (old self).value_at(at) })
  }

  // With no elements there's nothing to keep, so the new value alone decides the storage.
  if @count == 0 and not @table.storage().fits(value) {
    proof @counts_elements()
    self = Scattered.new(1, narrowest_for(value))
  }

  @store(index, value)
}

inline fn Scattered.store(edit self, index: Int, value: Value) -> Bool {
  proved require 0 <= index < index_limit, value is not :gap
  claim result == not (old self).has(index) and @count == old @count + Int(result)
  claim every at: Int {
    identical(@value_at(at), if at == index { value } else { (old self).value_at(at) })
  }

  if @table.find(index) is some(place) {
    @table.set(place, value)
    return false
  }

  if @table.may_have_refused(index) and edit @overflow.get(index) is some(stored) {
    stored = value
    proof same_indexes(old @table, old @overflow, @table, @overflow)
    return false
  }

  if @is_full() { grow(edit @table, edit @overflow) }
  add(edit @table, edit @overflow, index, value)
  @count += 1
  proof one_index(old @table, old @overflow, @table, @overflow, index)
  true
}

// Returns whether there was an element.
pub fn Scattered.remove(edit self, index: Int) -> Bool {
  claim result == (old self).has(index) and @count == old @count - Int(result)
  claim every at: Int {
    identical(@value_at(at), if at == index { :gap } else { (old self).value_at(at) })
  }

  is_found = @table.remove(index) or @overflow.remove(index) is not none
  if not is_found {
    proof same_indexes(old @table, old @overflow, @table, @overflow)
    return false
  }

  @count -= 1
  proof one_index(old @table, old @overflow, @table, @overflow, index)
  if @count < @table.bucket_count() / 2 { @rehash(@table.bucket_count() / 4 + 1) }
  true
}

pub inline fn Scattered.weight(self) -> Int { @table.weight() }

// Whether another element would make the table grow.
pub fn Scattered.is_full(self) -> Bool { @count >= @table.bucket_count() * max_load }

// Lists each index once, in no particular order.
pub fn Scattered.indexes(self) -> List<Int> {
  claim every at: Int { result.has(at) == @has(at) }
  claim every j in 0..result.size {
    every i in 0..j { result[i] != result[j] }
  }

  var listed = @table.list_indexes(@count)
  spec in_table = listed
  spec entries = @overflow.entries()
  spec var done = 0
  for entry in @overflow.iter() {
    invariant 0 <= done <= entries.size and identical(_rest.entries(), entries[done..])
    invariant listed == in_table + entries[..done].map(each => each.key)

    listed.push(entry.key)
    spec done += 1
  }

  proof @overflow.is_ascending_when_valid()
  listed
}

pub fn Scattered.mark_children(self, edit marks: Marks) {
  claim marks.adds_to(old marks) and every at: Int { marks.has_reached(@value_at(at)) }

  @table.mark_children(edit marks)
  spec entries = @overflow.entries()
  spec var done = 0
  for entry in @overflow.iter() {
    invariant 0 <= done <= entries.size and identical(_rest.entries(), entries[done..])
    invariant marks.adds_to(old marks) and every at: Int { marks.has_reached(@table.value_at(at)) }
    invariant every at in 0..done { marks.has_reached(entries[at].value) }

    marks.reach(entry.value)
    spec done += 1
  }
}

pub inline fn Scattered.prefetch(self, index: Int) { @table.prefetch(index) }

fn Scattered.rehash(edit self, bucket_count: Size) {
  claim @count == old @count
  claim every at: Int { identical(@value_at(at), (old self).value_at(at)) }

  var table = Table.new(bucket_count, @table.storage()), overflow = Overflow.new()
  indexes = @indexes()
  for done, index in indexes {
    invariant every at: Int {
      identical(
        value_among(table, overflow, at),
        if indexes[..done].has(at) { @value_at(at) } else { :gap },
      )
    }

    add(edit table, edit overflow, index, @get(index))
  }

  proof same_indexes(@table, @overflow, table, overflow)
  (@table, @overflow) = (table, overflow)
}

// Adds an index that isn't there yet.
inline fn add(edit table: Table, edit overflow: Overflow, index: Int, value: Value) {
  proved require are_apart(table, overflow)
  proved require value_among(table, overflow, index) is :gap, value is not :gap
  claim are_apart(table, overflow)
  claim every at: Int {
    identical(
      value_among(table, overflow, at),
      if at == index { value } else { value_among(old table, old overflow, at) },
    )
  }

  if not table.try_add(index, value) { _ = overflow.put(index, value) }
}

fn grow(edit table: Table, edit overflow: Overflow) {
  proved require are_apart(table, overflow)
  claim are_apart(table, overflow)
  claim every at: Int {
    identical(value_among(table, overflow, at), value_among(old table, old overflow, at))
  }

  table.grow()
  var waiting = replace(edit overflow, Overflow.new())
  while waiting.pop_first() is some(entry) {
    invariant are_apart(table, overflow) and waiting.is_valid()
    invariant every at: Int {
      before = value_among(old table, old overflow, at)
      if waiting.get(at) is some(value) {
        value is not :gap and identical(value, before) and value_among(table, overflow, at) is :gap
      } else {
        identical(value_among(table, overflow, at), before)
      }
    }

    add(edit table, edit overflow, entry.key, entry.value)
  }
}

// The claims above are in these terms.

spec fn value_among(table: Table, overflow: Overflow, index: Int) -> Value {
  if table.value_at(index) is not :gap {
    table.value_at(index)
  } else {
    overflow.get(index) else :gap
  }
}

spec fn are_apart(table: Table, overflow: Overflow) -> Bool {
  overflow.is_valid() and every at: Int {
    if overflow.get(at) is some(value) {
      value is not :gap and table.value_at(at) is :gap and table.was_full_for(at)
    }
  }
}

spec fn count_among(table: Table, overflow: Overflow) -> Int {
  count_below(index_limit, at => value_among(table, overflow, at) is not :gap)
}

proof fn same_indexes(table: Table, overflow: Overflow, new_table: Table, new_overflow: Overflow) {
  require every at: Int {
    (value_among(table, overflow, at) is :gap) == (value_among(new_table, new_overflow, at) is :gap)
  }

  claim count_among(new_table, new_overflow) == count_among(table, overflow)
}

proof fn one_index(
  table: Table,
  overflow: Overflow,
  new_table: Table,
  new_overflow: Overflow,
  index: Int,
) {
  require 0 <= index < index_limit
  require every at: Int {
    at == index
      or (value_among(table, overflow, at) is :gap)
        == (value_among(new_table, new_overflow, at) is :gap)
  }

  claim count_among(new_table, new_overflow)
      + Int(value_among(new_table, new_overflow, index) is :gap)
    == count_among(table, overflow) + Int(value_among(table, overflow, index) is :gap)

  counts_differ_at(
    index_limit,
    index,
    at => value_among(table, overflow, at) is not :gap,
    at => value_among(new_table, new_overflow, at) is not :gap,
  )
}
