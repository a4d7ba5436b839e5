// One or more outliers. outliers.stet shows how the types that keep them fit together.
//
// If they lie close together they get cells of their own, in a window that starts at the first of
// them. Any that are outside the window go in a hash table.

import ../value { Value }
import ./additions { Additions }
import ./counting { count_below, index_limit }
import ./dense { Dense }
import ./marks { Marks }
import ./next { are_next, is_next, is_previous }
import ./ordered_table { OrderedTable }
import ./scattered { lookahead }
import ./values { Values }
import ./window { Window }

// A window is made when it would have an element in one cell of 8, and given up at one in 16.
const cells_per_joining_element = 8
const max_cells_per_element = 16

pub type Far { parts: WindowAndTable, pub readonly first: Int, pub readonly last: Int }
  claim @parts.spans(@first, @last)
  claim @parts.window.cell_count() <= 16 * @parts.window.count()

type WindowAndTable { window: Window, table: OrderedTable }
  claim every at: Int { not (@window.covers(at) and @table.has(at)) }

pub fn Far.of(index: Int, value: Value) -> Far {
  proved require 0 <= index < index_limit, value is not :gap
  claim every at: Int {
    identical(result.value_at(at), if at == index { value } else { :gap })
  }

  claim every at: Int { not result.has_cell(at) }

  var table = OrderedTable.new()
  table.put(index, value)
  Far { parts: WindowAndTable { window: Window.new(), table }, first: index, last: index }
}

pub spec fn Far.value_at(self, index: Int) -> Value {
  opaque

  claim result is :gap or 0 <= @first <= index <= @last < index_limit
  claim if index == @first or index == @last { result is not :gap }

  @parts.value_at(index)
}

pub spec fn Far.has(self, index: Int) -> Bool { @value_at(index) is not :gap }
pub spec fn Far.has_cell(self, index: Int) -> Bool { @parts.window.has_cell(index) }
pub spec fn Far.cell_count(self) -> Int { @parts.window.cell_count() }

pub spec fn Far.true_count(self) -> Int { count_below(index_limit, at => @has(at)) }

pub fn Far.count(self) -> Int {
  claim result == @true_count()

  proof @counts_elements()
  @parts.count()
}

pub inline fn Far.weight(self) -> Int { @parts.window.weight() + @parts.table.elements.weight() }

pub proof fn Far.counts_elements(self) {
  claim @parts.window.count() + @parts.table.elements.count == @true_count()
  claim @cell_count() <= 16 * @true_count()

  @parts.counts_elements()
}

pub inline fn Far.get(self, index: Int) -> Value {
  claim identical(result, @value_at(index))

  @parts.get(index)
}

pub fn Far.read_ints(self, indexes: [Int], edit out: [Int]) -> Size {
  claim result <= indexes.size and out.size == indexes.size
  claim every at in 0..result { @value_at(indexes[at]) is :int(n) and n == out[at] }

  if @parts.window.covers(indexes[0]) { return @parts.window.read_ints(indexes, edit out) }
  @parts.table.elements.read_ints(indexes, edit out)
}

pub fn Far.values_in(self, from: Int, to: Int) -> Values? {
  claim if result is some(values) { values.are_range(at => @value_at(at), from, to) }

  @parts.window.values_in(from, to)
}

pub inline fn Far.try_replace(edit self, index: Int, value: Value) -> Bool {
  claim if result { (old self).has(index) and value is not :gap }
  claim every at: Int { @has_cell(at) == (old self).has_cell(at) }
  claim every at: Int {
    identical(@value_at(at), if result and at == index { value } else { (old self).value_at(at) })
  }

  if @parts.window.covers(index) { return @parts.window.try_replace(index, value) }
  @parts.table.try_replace(index, value)
}

// It only adds elements between the first and the last.
pub fn Far.add_words(edit self, additions: Additions) -> Size {
  claim result <= additions.indexes.size and @first == old @first and @last == old @last
  claim every k in 0..result { @first <= additions.indexes[k] <= @last }
  claim every at: Int {
    additions.turn(result, at, (old self).value_at(at), @value_at(at))
  }

  next = additions.indexes[0]
  window = @parts.window
  count = if window.covers(next) {
    @parts.window.add_words(additions)
  } else {
    lowest = if window.cell_count() > 0 and next >= window.end() { window.end() } else { @first }
    highest = if window.cell_count() > 0 and next < window.first { window.first - 1 } else { @last }
    @parts.table.add_words(additions, lowest, highest)
  }

  prove every at: Int {
    value = (old self).value_at(at)
    if @parts.window.covers(at) != @parts.window.covers(next) {
      additions.turn(count, at, value, value)
    }
  } by {
    additions.leave_others(count, at, (old self).value_at(at))
  }

  count
}

// Visits the elements in no particular order.
pub fn Far.each(self, visit: fn(Int, Value)) {
  for index in @parts.window.first..@parts.window.end() {
    value = @parts.window.get(index)
    if value is not :gap { visit(index, value) }
  }

  for index in @parts.table.elements.indexes() { visit(index, @parts.table.elements.get(index)) }
}

pub fn Far.mark_children(self, edit marks: Marks) {
  claim marks.adds_to(old marks) and every at: Int { marks.has_reached(@value_at(at)) }

  @parts.window.mark_children(edit marks)
  @parts.table.elements.mark_children(edit marks)
}

// Returns the first index, at or after this one, that has an element.
pub inline fn Far.first_from(edit self, from: Int) -> Int? {
  claim @is_same_as(old self) and is_next(at => @has(at), from, result)

  if from <= @first { return @first }
  if from > @last { return none }
  @parts.first_from(from)
}

// Returns the last index before this one that has an element.
pub inline fn Far.last_before(edit self, end: Int) -> Int? {
  claim @is_same_as(old self) and is_previous(at => @has(at), end, result)

  if end > @last { return @last }
  if end <= @first { return none }
  @parts.last_before(end)
}

// Lists the indexes of the next few elements, and returns how many. It stops at the window's edges.
pub fn Far.list_indexes(edit self, from: Int, edit out: [Int]) -> Size {
  claim @is_same_as(old self) and are_next(at => @has(at), from, out, result)

  next = @first_from(from) else return 0
  if @parts.window.covers(next) { return @parts.window.list_indexes(next, edit out) }
  is_before_window = next < @parts.window.first and @parts.window.cell_count() > 0
  highest = if is_before_window { @parts.window.first - 1 } else { @last }
  @parts.table.list(next, highest, edit out)
}

pub inline fn Far.prefetch(self, index: Int) {
  if not @parts.window.covers(index) { @parts.table.elements.prefetch(index) }
}

pub fn Far.put(edit self, index: Int, value: Value) {
  proved require 0 <= index < index_limit, value is not :gap
  claim every at: Int {
    identical(@value_at(at), if at == index { value } else { (old self).value_at(at) })
  }

  // The window never stretches out to an index, unless that's just after the last element.
  claim every at: Int {
    if @has_cell(at) and not (old self).has_cell(at) {
      old @first <= at <= old @last or at == index == old @last + 1
    }
  }

  // This comes first, so that a distant write can't add to the window.
  if @parts.is_window_due(@first, @last) { @parts.gather(@first, @last) }

  proof @parts.table.elements.counts_elements()
  is_next_cell = index == @parts.window.end() and @parts.table.elements.count == 0
  if @parts.window.covers(index) or is_next_cell {
    @parts.window.put(index, value)
  } else {
    @parts.table.put(index, value)
  }

  @first = min(@first, index)
  @last = max(@last, index)
}

// Removes an element, which mustn't be the only one.
pub fn Far.remove(edit self, index: Int) {
  proved require not @first == index == @last
  claim every at: Int {
    identical(@value_at(at), if at == index { :gap } else { (old self).value_at(at) })
  }

  claim every at: Int {
    if @has_cell(at) and not (old self).has_cell(at) { old @first <= at <= old @last }
  }

  @parts.remove(index)
  if index == @first {
    @first = @parts.first_from(index) else panic("it wasn't the only one")
  }

  if index == @last { @last = @parts.last() }
  if @parts.window.cell_count() <= @parts.window.count() * max_cells_per_element { return }

  // A queue's elements move along, and leave gaps behind them. Its window follows.
  if @parts.are_close_together(@first, @last) {
    @parts.gather(@first, @last)
  } else {
    @parts.scatter()
  }
}

// Stores each element in cells that have none at its index.
pub fn Far.copy_into(self, edit dense: Dense) {
  proved require @first >= dense.cell_count()
  claim dense.cell_count() == @last + 1 and dense.is_widened_as_needed(old dense)
  claim every at: Int {
    identical(dense.value_at(at), if @has(at) { @value_at(at) } else { (old dense).value_at(at) })
  }

  @parts.copy_into(edit dense, 0, @first, @last)
}

pub spec fn Far.is_same_as(self, before: Far) -> Bool {
  every at: Int { identical(@value_at(at), before.value_at(at)) }
}

spec fn WindowAndTable.value_at(self, index: Int) -> Value {
  if @window.covers(index) { @window.value_at(index) } else { @table.value_at(index) }
}

spec fn WindowAndTable.has(self, index: Int) -> Bool { @value_at(index) is not :gap }

spec fn WindowAndTable.spans(self, first: Int, last: Int) -> Bool {
  0 <= first <= last < index_limit
    and @has(first)
    and @has(last)
    and every at: Int { not @has(at) or first <= at <= last }
}

spec fn WindowAndTable.is_same_as(self, before: WindowAndTable) -> Bool {
  every at: Int { identical(@value_at(at), before.value_at(at)) }
}

fn WindowAndTable.count(self) -> Int { @window.count() + @table.elements.count }

proof fn WindowAndTable.counts_elements(self) {
  claim @window.count() + @table.elements.count == count_below(index_limit, at => @has(at))
  claim @table.elements.count >= 0

  @window.counts_elements()
  @table.elements.counts_elements()
}

inline fn WindowAndTable.get(self, index: Int) -> Value {
  claim identical(result, @value_at(index))

  if @window.covers(index) { @window.get(index) } else { @table.elements.get(index) }
}

fn WindowAndTable.first_from(edit self, from: Int) -> Int? {
  claim @is_same_as(old self) and identical(@window, old @window)
  claim is_next(at => @has(at), from, result)

  if @window.covers(from) { return @window.first_from(from) }
  found = @table.first_from(from)
  if from >= @window.first or @window.cell_count() == 0 { return found }
  min(found else @window.first, @window.first)
}

fn WindowAndTable.last_before(edit self, end: Int) -> Int? {
  require end > 0
  claim @is_same_as(old self) and identical(@window, old @window)
  claim is_previous(at => @has(at), end, result)

  if @window.covers(end - 1) { return @window.last_before(end) }
  found = @table.last_before(end)
  if end <= @window.first or @window.cell_count() == 0 { return found }
  max(found else -1, @window.end() - 1)
}

// Returns the highest index that has an element, or -1.
fn WindowAndTable.last(edit self) -> Int {
  claim @is_same_as(old self) and identical(@window, old @window)
  claim (result == -1 or @has(result)) and every at: Int { not @has(at) or at <= result }

  in_table = @table.last() else -1
  if @window.cell_count() == 0 { in_table } else { max(in_table, @window.end() - 1) }
}

fn WindowAndTable.remove(edit self, index: Int) {
  claim every at: Int { (old @window).has_cell(at) or not @window.has_cell(at) }
  claim every at: Int {
    identical(@value_at(at), if at == index { :gap } else { (old self).value_at(at) })
  }

  if @window.covers(index) { @window.remove(index) } else { @table.remove(index) }
}

// It copies the old window too, so it waits until the table has a fair share of the elements.
inline fn WindowAndTable.is_window_due(self, first: Int, last: Int) -> Bool {
  @table.elements.is_full()
    and @are_close_together(first, last)
    and @table.elements.count >= @count() / 2
}

fn WindowAndTable.are_close_together(self, first: Int, last: Int) -> Bool {
  last - first < @count() * cells_per_joining_element
}

// Puts all of the elements in a new window.
fn WindowAndTable.gather(edit self, first: Int, last: Int) {
  proved require @spans(first, last)
  claim @is_same_as(old self) and @window.count() == (old self).count()
  claim @window.first == first
    and @window.end() == last + 1
    and @window.cell_count() == last + 1 - first

  var cells = Dense.new(:bytes)
  @copy_into(edit cells, first, first, last)
  self = WindowAndTable { window: Window.of(first, cells), table: OrderedTable.new() }
  proof {
    (old self).counts_elements()
    @window.counts_elements()
  }
}

// Puts all of the elements in the table.
fn WindowAndTable.scatter(edit self) {
  claim @is_same_as(old self) and @window.cell_count() == 0

  window = replace(edit @window, Window.new())
  for index in window.first..window.end() {
    invariant every at: Int {
      identical(
        @table.value_at(at),
        if at < index and window.has(at) { window.value_at(at) } else { (old @table).value_at(at) },
      )
    }

    value = window.get(index)
    if value is not :gap { @table.put(index, value) }
  }
}

// The first cell has the index `start`. The first element goes first, since it may choose the
// storage. The last then adds all of the cells.
fn WindowAndTable.copy_into(self, edit dense: Dense, start: Int, first: Int, last: Int) {
  proved require @spans(first, last), start >= 0, first - start >= dense.cell_count()
  claim dense.cell_count() == last + 1 - start and dense.is_widened_as_needed(old dense)
  claim every at in 0..index_limit - start {
    identical(
      dense.value_at(at),
      if @has(start + at) { @value_at(start + at) } else { (old dense).value_at(at) },
    )
  }

  spec before = dense
  @copy_one(edit dense, start, first, proof_only(before))
  @copy_one(edit dense, start, last, proof_only(before))
  for index in @window.first..@window.end() {
    invariant every at in @window.first..index { not @has(at) or dense.has(at - start) }

    if @window.get(index) is not :gap { @copy_one(edit dense, start, index, proof_only(before)) }
  }

  indexes = @table.elements.indexes()
  for done, index in indexes {
    invariant dense.cell_count() == last + 1 - start and @is_partly_in(dense, start, before)
    invariant every at: Int { not @window.has(at) or dense.has(at - start) }
    invariant every k in 0..done { dense.has(indexes[k] - start) }

    if indexes.get(done + lookahead) is some(later) { dense.prefetch(later - start) }
    @copy_one(edit dense, start, index, proof_only(before))
  }
}

inline fn WindowAndTable.copy_one(
  self,
  edit dense: Dense,
  start: Int,
  index: Int,
  before: ProofOnly<Dense>,
) {
  proved require @has(index),
    start >= 0,
    index - start >= before.cell_count(),
    @is_partly_in(dense, start, before)
  claim @is_partly_in(dense, start, before)
  claim dense.cell_count() == max((old dense).cell_count(), index + 1 - start)
  claim every at: Int {
    dense.has(at) == (at == index - start or (old dense).has(at))
  }

  dense.put(index - start, @get(index))
}

// Whether the cells have what they had before, and some of these elements.
spec fn WindowAndTable.is_partly_in(self, dense: Dense, start: Int, before: Dense) -> Bool {
  start >= 0 and dense.is_widened_as_needed(before) and every at in 0..index_limit - start {
    identical(dense.value_at(at), before.value_at(at))
      or (at >= before.cell_count() and identical(dense.value_at(at), @value_at(start + at)))
  }
}
