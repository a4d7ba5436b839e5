// Elements that lie close together, with a cell for each index up to the last of them.
//
// Every bit pattern of a byte, an integer or a float is a value that a script may store, so none is
// free to mean "gap". Gaps are kept in a bit set instead, which costs nothing until there is one.

import bitset { BitSet }

import ../value { Type, Value }
import ./additions { Additions }
import ./bulk
import ./cells { Cells }
import ./storage { Storage, narrowest_for }

// The last cell always has an element, and the contents of a gap's cell mean nothing.
pub type Dense { cells: Cells, gaps: BitSet, gap_count: Int }
  claim every at: Int {
    if @gaps.has(at) { at < @cells.count() - 1 } else { @cells.get(at) is not some(:gap) }
  }

pub fn Dense.new(storage: Storage) -> Dense {
  claim result.storage() == storage and result.cell_count() == 0

  Dense { cells: Cells.new(storage), gaps: BitSet.new(), gap_count: 0 }
}

// Takes cells that have no gaps.
pub fn Dense.of(take cells: Cells) -> Dense { Dense { cells, gaps: BitSet.new(), gap_count: 0 } }
pub fn Dense.into_cells(take self) -> Cells { take @cells }

pub fn Dense.storage(self) -> Storage { @cells.storage() }
pub fn Dense.cell_count(self) -> Size { @cells.count() }
pub fn Dense.element_count(self) -> Int { @cells.count() - @gap_count }

// Returns none past the last cell.
pub inline fn Dense.get(self, index: Int) -> Value? {
  if @gaps.has(index) { :gap } else { @cells.get(index) }
}

pub inline fn Dense.at(self, index: Int) -> Value { @get(index) else :gap }
pub spec fn Dense.value_at(self, index: Int) -> Value { @get(index) else :gap }

// Returns the first index, at or after this one, that has an element.
pub inline fn Dense.first_from(self, from: Int) -> Int? {
  var index = from
  while @gaps.has(index) { index += 1 }
  if index < @cells.count() { index } else { none }
}

// Lists the next elements' indexes plus `start`, as far as there's room, and returns how many.
pub fn Dense.list_indexes(self, from: Size, start: Int, edit out: [Int]) -> Size {
  var count = 0
  for index in from..@cells.count() {
    if count == out.size { break }
    out[count] = start + index
    count += Int(not @gaps.has(index))
  }

  count
}

// Reads the integers at some indexes, until one has something else, and returns how many it read.
// The first cell has the index `start`.
pub fn Dense.read_ints(self, indexes: [Int], start: Int, edit out: [Int]) -> Size {
  require start >= 0, out.size == indexes.size

  for at, index in indexes {
    if index < start or @gaps.has(index - start) { return at }
    out[at] = match @cells {
      :bytes(items) => Int(items.get(index - start) else return at)
      :ints(words) => words.get(index - start) else return at
      else => return at
    }
  }

  indexes.size
}

// Returns the cells if those in the range are all elements.
pub inline fn Dense.cells_without_gaps(self, from: Size, to: Size) -> read Cells? {
  is_part = to - from < @cells.count()
  is_clear = @gap_count == 0 or (is_part and @gaps.count_in(from, to) == 0)
  if is_clear { @cells } else { none }
}

// Visits the elements in order of index.
pub inline fn Dense.each(self, visit: fn(Int, Value)) {
  for index in 0..@cells.count() {
    if @get(index) is some(value) and value is not :gap { visit(index, value) }
  }
}

// The quick way to replace an element. It returns false, and changes nothing, if more is needed.
pub inline fn Dense.try_replace(edit self, index: Int, value: Value) -> Bool {
  claim @storage() == (old self).storage() and @cell_count() == (old self).cell_count()
  claim if result { 0 <= index < @cell_count() }
  claim every at: Int {
    identical(@get(at), if result and at == index { some(value) } else { (old self).get(at) })
  }

  not @gaps.has(index) and @cells.try_set(index, value)
}

// The quick way to add an element after the last one. It returns false, and changes nothing, if
// more is needed.
pub inline fn Dense.try_push(edit self, value: Value) -> Bool {
  spec end = (old self).cell_count()

  claim @storage() == (old self).storage() and @cell_count() == end + Int(result)
  claim every at: Int {
    identical(@get(at), if result and at == end { some(value) } else { (old self).get(at) })
  }

  @cells.try_push(value)
}

// The quick way to remove the last element. It returns none, and changes nothing, if there isn't
// one or a gap comes just before it.
pub inline fn Dense.try_pop(edit self) -> Value? {
  spec last = (old self).cell_count() - 1

  claim @storage() == (old self).storage()
  claim if result is not none {
    identical(result, (old self).get(last)) and @cell_count() == last
  } else {
    @cell_count() == last + 1
  }

  claim every at: Int {
    identical(@get(at), if result is not none and at == last { none } else { (old self).get(at) })
  }

  if @gaps.has(@cells.count() - 2) { none } else { @cells.pop() }
}

// These two store words in turn, until one needs more than a plain store, and return how many they
// stored. The first adds cells, and the second uses those that are there, even a gap's.
pub fn Dense.push_words(edit self, kind: Type, words: [Int]) -> Size {
  bulk.push_words(edit @cells, kind, words)
}

pub fn Dense.replace_words(edit self, indexes: [Int], kind: Type, words: [Int]) -> Size {
  count = bulk.replace_words(edit @cells, indexes, kind, words)
  for index in indexes[..count] { @gap_count -= Int(@gaps.remove(index)) }
  count
}

// The first cell has the index `start`, and those below `lowest` are left alone.
pub fn Dense.add_words(edit self, additions: Additions, start: Int, lowest: Int) -> Size {
  (count, filled) = additions.make(edit @cells, edit @gaps, start, lowest)
  @gap_count -= filled
  count
}

// Stores an element, converting the storage and adding cells up to the index as needed.
pub fn Dense.put(edit self, index: Size, value: Value) {
  require value is not :gap
  claim @cell_count() == max((old self).cell_count(), index + 1)
  claim @storage() == (old self).storage_after(value)
  claim every at: Int {
    identical(@value_at(at), if at == index { value } else { (old self).value_at(at) })
  }

  end = @cells.count()
  @cells.make_fit(value)
  if index >= end {
    @cells.resize(index + 1)
    add_gaps(edit @gaps, end, index)
    @gap_count += index - end
  } else if @gaps.remove(index) {
    @gap_count -= 1
  }

  if not @cells.try_set(index, value) { panic("the cells were just made to fit") }
}

pub spec fn Dense.storage_after(self, value: Value) -> Storage {
  if @storage().fits(value) {
    @storage()
  } else if @cell_count() == 0 {
    narrowest_for(value)
  } else {
    @storage().widened_for(value)
  }
}

// Leaves a gap in place of an element.
pub fn Dense.remove(edit self, index: Size) {
  require index < @cell_count()
  claim @storage() == (old self).storage() and @cell_count() <= (old self).cell_count()
  claim every at: Int {
    identical(@value_at(at), if at == index { :gap } else { (old self).value_at(at) })
  }

  if index == @cells.count() - 1 { return @truncate(index) }
  if @gaps.add(index) { @gap_count += 1 }
}

// Removes the elements from an index on, and the cells of any gaps that would be left at the end.
pub fn Dense.truncate(edit self, from: Size) {
  require from <= @cell_count()
  claim @storage() == (old self).storage() and @cell_count() <= from
  claim every at: Int {
    identical(@value_at(at), if at >= from { :gap } else { (old self).value_at(at) })
  }

  var end = from
  while end > 0 and @gaps.has(end - 1) {
    invariant every at in end..from { @gaps.has(at) }

    end -= 1
  }

  @gap_count -= remove_gaps(edit @gaps, end, @cells.count())
  @cells.resize(end)
}

fn add_gaps(edit gaps: BitSet, from: Size, to: Size) {
  claim every at: Int { gaps.has(at) == (from <= at < to or (old gaps).has(at)) }

  if from < to { _ = gaps.add_range(from, to) }
}

// Returns how many there were.
fn remove_gaps(edit gaps: BitSet, from: Size, to: Size) -> Int {
  claim every at: Int { gaps.has(at) == (not from <= at < to and (old gaps).has(at)) }

  var count = 0
  for index in from..to { count += Int(gaps.remove(index)) }

  count
}
