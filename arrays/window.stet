// Cells for far elements that lie close together. outliers.stet shows where this fits in.

import ../value { Value }
import ./additions { Additions }
import ./counting { count_below, count_moves, index_limit }
import ./dense { Dense }
import ./marks { Marks }
import ./next { are_next, is_next, is_previous }
import ./values { Values }

// The first cell has the index `start`, and the first element the index `first`. The cells between
// them aren't used again, so that the search for a new first passes each gap only once.
pub type Window { start: Int, pub readonly first: Int, cells: Dense }
  claim 0 <= @start <= @first and @start + @cells.cell_count() <= index_limit
  claim @cells.cell_count() == 0 or @cells.has(@first - @start)
  claim every at in 0..@first - @start { not @cells.has(at) }

pub fn Window.new() -> Window {
  claim result.cell_count() == 0

  Window { start: 0, first: 0, cells: Dense.new(:bytes) }
}

pub fn Window.of(start: Int, take cells: Dense) -> Window {
  proved require 0 <= start <= index_limit - cells.cell_count(), cells.has(0)
  claim result.first == start and result.end() == start + cells.cell_count()
  claim result.cell_count() == cells.cell_count()
  claim every at in start..result.end() {
    identical(result.value_at(at), cells.value_at(at - start))
  }

  Window { start, first: start, cells }
}

pub inline fn Window.cell_count(self) -> Size { @cells.cell_count() }
pub inline fn Window.count(self) -> Int { @cells.element_count() }
pub inline fn Window.weight(self) -> Size { @cells.weight() }

// The index after the last cell.
pub inline fn Window.end(self) -> Int { @start + @cells.cell_count() }

// Whether an element at this index would be kept here.
pub inline fn Window.covers(self, index: Int) -> Bool { @first <= index < @end() }

pub spec fn Window.has_cell(self, index: Int) -> Bool { @start <= index < @end() }

pub spec fn Window.value_at(self, index: Int) -> Value {
  opaque

  claim result is :gap or @covers(index)
  claim if @cell_count() > 0 and (index == @first or index == @end() - 1) { result is not :gap }

  if @has_cell(index) { @cells.value_at(index - @start) } else { :gap }
}

pub spec fn Window.has(self, index: Int) -> Bool { @value_at(index) is not :gap }

// `count` is the number of indexes that have an element.
pub proof fn Window.counts_elements(self) {
  claim @count() == count_below(index_limit, at => @has(at))

  @cells.counts_elements(@cell_count())
  count_moves(@cell_count(), @start, at => @cells.has(at), at => @has(at))
}

pub inline fn Window.get(self, index: Int) -> Value {
  proved require @covers(index)
  claim identical(result, @value_at(index))

  @cells.at(index - @start)
}

pub fn Window.read_ints(self, indexes: [Int], edit out: [Int]) -> Size {
  claim result <= indexes.size and out.size == indexes.size
  claim every at in 0..result { @value_at(indexes[at]) is :int(n) and n == out[at] }

  @cells.read_ints(indexes, @start, edit out)
}

pub fn Window.values_in(self, from: Int, to: Int) -> Values? {
  claim if result is some(values) { values.are_range(at => @value_at(at), from, to) }

  @cells.values_in(from - @start, to - @start)
}

pub inline fn Window.first_from(self, from: Int) -> Int {
  proved require @covers(from)
  claim is_next(at => @has(at), from, result)

  @start + (@cells.first_from(from - @start) else panic("the last cell has an element"))
}

pub inline fn Window.last_before(self, end: Int) -> Int {
  proved require @covers(end - 1)
  claim is_previous(at => @has(at), end, result)

  @start + (@cells.last_before(end - @start) else panic("the first element is before the end"))
}

pub fn Window.list_indexes(self, from: Int, edit out: [Int]) -> Size {
  proved require @covers(from)
  claim are_next(at => @has(at), from, out, result)

  @cells.list_indexes(from - @start, @start, edit out)
}

pub fn Window.mark_children(self, edit marks: Marks) {
  claim marks.adds_to(old marks) and every at: Int { marks.has_reached(@value_at(at)) }

  @cells.mark_children(edit marks)
}

pub inline fn Window.try_replace(edit self, index: Int, value: Value) -> Bool {
  proved require @covers(index)
  claim @has_same_cells(old self) and @count() == (old self).count()
  claim if result { (old self).has(index) and value is not :gap }
  claim every at: Int {
    identical(@value_at(at), if result and at == index { value } else { (old self).value_at(at) })
  }

  @cells.try_replace(index - @start, value)
}

pub fn Window.add_words(edit self, additions: Additions) -> Size {
  claim @has_same_cells(old self) and @count() >= (old self).count()
  claim result <= additions.indexes.size and every k in 0..result { @covers(additions.indexes[k]) }
  claim every at: Int { @has(at) or not (old self).has(at) }
  claim every at: Int {
    additions.turn(result, at, (old self).value_at(at), @value_at(at))
  }

  count = @cells.add_words(additions, @start, @first)
  prove every at: Int {
    if not @first <= at < @start + @cells.cell_count() { additions.turn(count, at, :gap, :gap) }
  } by {
    additions.leave_others(count, at, :gap)
  }

  count
}

// Stores an element in one of the cells, or in a new one just after them.
pub fn Window.put(edit self, index: Int, value: Value) {
  proved require @cell_count() > 0, @first <= index <= @end(), index < index_limit
  claim @first == old @first and @end() == max((old self).end(), index + 1)
  claim @cell_count() == (old self).cell_count() + Int(index == (old self).end())
  claim @count() == (old self).count() + Int(not (old self).has(index))
  claim every at: Int {
    identical(@value_at(at), if at == index { value } else { (old self).value_at(at) })
  }

  @cells.put(index - @start, value)
}

pub fn Window.remove(edit self, index: Int) {
  proved require @covers(index)
  claim every at: Int { (old self).covers(at) or not @covers(at) }
  claim every at: Int { (old self).has_cell(at) or not @has_cell(at) }
  claim every at: Int {
    identical(@value_at(at), if at == index { :gap } else { (old self).value_at(at) })
  }

  @cells.remove(index - @start)
  @first = @start + (@cells.first_from(@first - @start) else 0)
}

pub spec fn Window.has_same_cells(self, before: Window) -> Bool {
  @first == before.first and @end() == before.end() and @cell_count() == before.cell_count()
}
