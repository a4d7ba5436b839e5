// An array that may have gaps.
//
// The elements near its start are dense. It becomes sparse when it also has outliers, which leaves
// the dense part as it was, so a distant write costs the same however large the array is.

import ../value { ArrayId, Type, Value }
import ./additions { Additions }
import ./cells { Cells }
import ./dense { Dense }
import ./outliers { Element, Outliers }
import ./storage { Storage }

// The largest Int is left out, so that the length of any array is an Int too.
pub type Index = Int where 0 <= it < Int.max_value()
pub type Length = Int where 0 <= it

// A write that would skip more indexes than this doesn't get a cell.
const max_skip = 64

// The dense part is given up when fewer than one cell in 8 has an element, and outliers join it
// when they would fill one in 4. The distance between the two keeps an array from going back and
// forth with each write.
const max_cells_per_element = 8
const cells_per_joining_outlier = 4

// The first gap that's opened costs a bit for each cell before it. So once the gaps are filled,
// their bit set is kept until there has been a change for each this many cells.
const cells_per_change = 512

pub type HoleyArray {
  dense: Dense,
  outliers: Outliers,
  pub readonly length: Length,
  changes: Int = 0,
}

pub fn HoleyArray.new(storage: Storage) -> HoleyArray {
  claim result.length == 0 and result.storage() == storage
  claim every at: Int { result.get(at) is :gap }

  HoleyArray { dense: Dense.new(storage), outliers: Outliers.new(), length: 0 }
}

// Takes cells that have no gaps.
pub fn HoleyArray.of(take cells: Cells) -> HoleyArray {
  length = cells.count()
  HoleyArray { dense: Dense.of(cells), outliers: Outliers.new(), length }
}

pub fn HoleyArray.has_no_gaps(self) -> Bool { @length == @dense.element_count() }

// Counts a change, and returns whether there have been enough to pay for a new bit set.
pub inline fn HoleyArray.count_change(edit self) -> Bool {
  @changes += 1
  @changes >= @dense.cell_count() / cells_per_change
}

// Empties an array that has no gaps.
pub fn HoleyArray.take_cells(edit self) -> Cells {
  replace(edit self, HoleyArray.new(:bytes)).dense.into_cells()
}

pub fn HoleyArray.storage(self) -> Storage { @dense.storage() }
pub fn HoleyArray.cell_count(self) -> Size { @dense.cell_count() }
pub fn HoleyArray.outlier_count(self) -> Int { @outliers.count() }

pub inline fn HoleyArray.get(self, index: Int) -> Value {
  @dense.get(index) else @outliers.get(index)
}

// Reads the first few of one or more indexes, and returns how many. It stops at one that has no
// integer, or is in another part of the array.
pub fn HoleyArray.read_ints(self, indexes: [Int], edit out: [Int]) -> Size {
  if indexes[0] < @dense.cell_count() { return @dense.read_ints(indexes, 0, edit out) }
  @outliers.read_ints(indexes, edit out)
}

// Returns the first element at or after an index. A loop that keeps only an index can't lose its
// place, whatever happens to the storage between two calls.
pub inline fn HoleyArray.first_from(edit self, from: Length) -> Element? {
  tested claim @has_same_contents(old self)
  tested claim if result is some(found) {
    found.index >= from and found.value is not :gap and identical(found.value, @get(found.index))
  }

  tested claim every at: Int {
    if at >= from and @get(at) is not :gap { result is some(found) and found.index <= at }
  }

  var index = from
  while @dense.get(index) is some(value) {
    if value is not :gap { return Element { index, value } }
    index += 1
  }

  @outliers.first_from(index)
}

// Lists the indexes of the next few elements, and returns how many. It stops at the last cell.
pub fn HoleyArray.list_indexes(edit self, from: Length, edit out: [Int]) -> Size {
  if from < @dense.cell_count() { return @dense.list_indexes(from, 0, edit out) }
  @outliers.list_indexes(from, edit out)
}

// Starts to load what reading an outlier will need.
pub inline fn HoleyArray.prefetch(self, index: Int) {
  if index >= @dense.cell_count() { @outliers.prefetch(index) }
}

pub inline fn HoleyArray.cells_without_gaps(self, from: Size, to: Size) -> read Cells? {
  @dense.cells_without_gaps(from, to)
}

// Lists the elements in order of index.
pub fn HoleyArray.elements(self) -> List<Element> {
  var elements = List<Element>()
  @dense.each((index, value) => elements.push(Element { index, value }))
  @outliers.each((index, value) => elements.push(Element { index, value }))
  elements[@dense.element_count()..].sort_by_int(element => element.index)
  elements
}

// Visits each array that this one holds. Narrow storage can't hold any, so it isn't read.
pub fn HoleyArray.each_child(self, visit: fn(ArrayId)) {
  if @storage() is :mixed {
    for index in 0..@dense.cell_count() {
      if @dense.get(index) is some(:array(child)) { visit(child) }
    }
  }

  @outliers.each((_, value) => if value is :array(child) { visit(child) })
}

// The three try_ methods are quick ways to make the commonest changes. They never convert the
// array, and if more is needed they change nothing and return false or none.
pub inline fn HoleyArray.try_replace(edit self, index: Int, value: Value) -> Bool {
  tested claim @has_parts_in_order()
  claim @length == old @length and @storage() == (old self).storage()
  tested claim if result { index < @length }
  claim every at: Int {
    identical(@get(at), if result and at == index { value } else { (old self).get(at) })
  }

  if index < @dense.cell_count() { return @dense.try_replace(index, value) }
  @outliers.try_replace(index, value)
}

pub inline fn HoleyArray.try_push(edit self, value: Value) -> Bool {
  tested claim @has_parts_in_order()
  claim @length == old @length + Int(result) and @storage() == (old self).storage()
  claim every at: Int {
    identical(@get(at), if result and at == old @length { value } else { (old self).get(at) })
  }

  if @length != @dense.cell_count() or not @dense.try_push(value) { return false }
  @length += 1
  true
}

pub inline fn HoleyArray.try_pop(edit self) -> Value? {
  tested claim @has_parts_in_order()
  claim @length == old @length - Int(result is not none) and @storage() == (old self).storage()
  claim if result is some(last) { identical(last, (old self).get(@length)) }
  tested claim every at: Int {
    identical(@get(at), if at >= @length { :gap } else { (old self).get(at) })
  }

  if @length != @dense.cell_count() { return none }
  if is_thin(@length - 1, @dense.element_count() - 1) { return none }
  last = try @dense.try_pop()
  @length -= 1
  last
}

pub fn HoleyArray.append_words(edit self, kind: Type, words: [Int]) -> Size {
  tested claim @has_parts_in_order()

  if @outliers.count() > 0 { return 0 }
  count = @dense.push_words(kind, words)
  @length = max(@length, @dense.cell_count())
  count
}

// Filling a gap can't make the cells thin or the outliers join them, so this needn't rebalance.
pub fn HoleyArray.replace_words(edit self, indexes: [Int], kind: Type, words: [Int]) -> Size {
  tested claim @has_parts_in_order()

  @dense.replace_words(indexes, kind, words)
}

// Gaps are only filled here while that can't be what makes the outliers join the cells.
pub fn HoleyArray.add_words(edit self, additions: Additions) -> Size {
  tested claim @has_parts_in_order()

  is_join_near = @is_join_due(@outliers.count() + additions.indexes.size)
  allowed = Additions { ..additions, fills_gaps: additions.fills_gaps and not is_join_near }
  if additions.indexes[0] < @dense.cell_count() { return @dense.add_words(allowed, 0, 0) }
  @outliers.add_words(allowed)
}

// Stores a value, or removes the element if the value is a gap. Either way, the length grows to
// include the index.
pub fn HoleyArray.set(edit self, index: Index, value: Value) {
  tested claim @has_parts_in_order()
  tested claim @length == max(old @length, index + 1)
  tested claim every at: Int {
    identical(@get(at), if at == index { value } else { (old self).get(at) })
  }

  // A write that skips more than 64 indexes past the last element adds no cells, and converts none.
  tested claim if index > 64 and every at: Int { at < index - 65 or (old self).get(at) is :gap } {
    @cell_count() == (old self).cell_count() and @storage() == (old self).storage()
  }

  is_distant = index - @end() > max_skip
  @length = max(@length, index + 1)
  if value is :gap {
    if index < @dense.cell_count() { @dense.remove(index) } else { @outliers.remove(index) }
  } else if @belongs_in_dense(index) {
    @dense.put(index, value)
  } else {
    @outliers.put(index, value)
  }

  if not is_distant { @rebalance() }
}

// Removes the elements from `length` on, or adds gaps, which take no memory.
pub fn HoleyArray.resize(edit self, length: Length) {
  tested claim @has_parts_in_order()
  tested claim @length == length
  tested claim every at: Int {
    identical(@get(at), if at >= length { :gap } else { (old self).get(at) })
  }

  @length = length
  @outliers.truncate(length)
  if length < @dense.cell_count() { @dense.truncate(length) }
  @rebalance()
}

// Returns the index after the last element, which is less than the length if gaps follow it.
fn HoleyArray.end(self) -> Length {
  tested claim result >= @dense.cell_count() and (result == 0 or @get(result - 1) is not :gap)

  if @outliers.last_index() is some(last) { last + 1 } else { @dense.cell_count() }
}

fn HoleyArray.belongs_in_dense(self, index: Index) -> Bool {
  cell_count = @dense.cell_count()
  if index < cell_count { return true }
  if @outliers.first_index() is some(first) and first <= index { return false }
  index - cell_count <= max_skip and not is_thin(index + 1, @dense.element_count() + 1)
}

fn is_thin(cell_count: Int, element_count: Int) -> Bool {
  cell_count > element_count * max_cells_per_element + max_skip
}

// Keeps the memory in proportion to the number of elements, and as many as it can of them dense.
fn HoleyArray.rebalance(edit self) {
  tested claim @has_same_contents(old self)

  if is_thin(@dense.cell_count(), @dense.element_count()) { @give_up_cells() }
  if @is_join_due(@outliers.count()) { @join_outliers() }
}

fn HoleyArray.is_join_due(self, outlier_count: Int) -> Bool {
  @outliers.last_index() is some(last)
    and last - @dense.cell_count() < outlier_count * cells_per_joining_outlier
}

fn HoleyArray.give_up_cells(edit self) {
  tested claim @has_same_contents(old self)

  dense = replace(edit @dense, Dense.new(@dense.storage()))
  dense.each((index, value) => @outliers.put(index, value))
}

fn HoleyArray.join_outliers(edit self) {
  tested claim @has_same_contents(old self)

  outliers = replace(edit @outliers, Outliers.new())
  outliers.move_into(edit @dense)
}

// Once it's proved, this belongs on the type. As a `tested claim` there, it keeps the prover from
// trying the heap's claims.
spec fn HoleyArray.has_parts_in_order(self) -> Bool {
  @dense.cell_count() <= @length and every at: Int {
    if @outliers.get(at) is not :gap { @dense.cell_count() <= at < @length }
  }
}

spec fn HoleyArray.has_same_contents(self, other: HoleyArray) -> Bool {
  @length == other.length and every at: Int { identical(@get(at), other.get(at)) }
}
