// An array that may have gaps.
//
// The elements near its start are dense. It becomes sparse when it also has outliers, which leaves
// the dense part as it was, so a distant write costs the same however large the array is.

part overwrite

import ../engine/operators { is_equal }
import ../value { Type, Value }
import ../word { value_of }
import ./additions { Additions }
import ./bulk { after_stores }
import ./cells { Cells }
import ./counting { count_below, index_limit }
import ./dense { Dense }
import ./marks { Marks }
import ./next { are_next, is_first, is_next, is_previous }
import ./outliers { Element, Outliers }
import ./runs { Piece, Run, Runs }
import ./storage { Storage }
import ./values { Values }

// The largest Int is left out, so that the length of any array is an Int too.
pub type Index = Int where 0 <= it < Int.max_value()
pub type Length = Int where 0 <= it

// A write that would skip more indexes than this doesn't get a cell.
const max_skip = 64

// The dense part is given up when fewer than one cell in 8 has an element, and outliers join it
// when they would fill one in 4. The distance between the two keeps an array from going back and
// forth with each write.
const max_cells_per_element = 8
const cells_per_joining_outlier = 4

// The first gap that's opened costs a bit for each cell before it. So once the gaps are filled,
// their bit set is kept until there has been a change for each this many cells.
const cells_per_change = 512

// Roughly how many words of memory one of these takes before it has any cells.
const box_weight = 16

pub type HoleyArray {
  dense: Dense,
  outliers: Outliers,
  pub readonly length: Length,
  changes: Int = 0,
}
  claim are_in_order(@dense, @outliers, @length)
  claim @dense.cell_count() <= 8 * @dense.element_count() + 64

pub fn HoleyArray.new(storage: Storage) -> HoleyArray {
  claim result.length == 0 and result.cell_count() == 0 and result.storage() == storage
  claim every at: Int { result.value_at(at) is :gap }

  HoleyArray { dense: Dense.new(storage), outliers: Outliers.new(), length: 0 }
}

// Takes cells that have no gaps.
pub fn HoleyArray.of(take cells: Cells) -> HoleyArray {
  claim result.length == cells.count() and result.cell_count() == cells.count()
  claim result.storage() == cells.storage() and result.outlier_total() == 0
  claim every at: Int { identical(result.value_at(at), cells.get(at) else :gap) }
  claim every at: Int { not result.has_window_cell(at) }

  length = cells.count()
  HoleyArray { dense: Dense.of(cells), outliers: Outliers.new(), length }
}

pub fn HoleyArray.has_no_gaps(self) -> Bool { @length == @dense.element_count() }

// Counts a change, and returns whether there have been enough to pay for a new bit set.
pub inline fn HoleyArray.count_change(edit self) -> Bool {
  @changes += 1
  @changes >= @dense.cell_count() / cells_per_change
}

// Empties an array that has no gaps.
pub fn HoleyArray.take_cells(edit self) -> Cells {
  proved require @has_no_gaps()
  claim result.count() == old @length == (old self).cell_count()
  claim result.storage() == (old self).storage()
  claim every at: Int { identical(result.get(at) else :gap, (old self).value_at(at)) }

  replace(edit self, HoleyArray.new(:bytes)).dense.into_cells()
}

pub fn HoleyArray.storage(self) -> Storage { @dense.storage() }
pub fn HoleyArray.cell_count(self) -> Size { @dense.cell_count() }
pub fn HoleyArray.outlier_count(self) -> Int { @outliers.count() }
pub inline fn HoleyArray.weight(self) -> Int { box_weight + @dense.weight() + @outliers.weight() }

pub spec fn HoleyArray.value_at(self, index: Int) -> Value {
  claim result is :gap or 0 <= index < @length

  value_among(@dense, @outliers, index)
}

pub spec fn HoleyArray.has(self, index: Int) -> Bool { @value_at(index) is not :gap }
pub spec fn HoleyArray.has_window_cell(self, index: Int) -> Bool { @outliers.has_cell(index) }
pub spec fn HoleyArray.window_cell_count(self) -> Int { @outliers.cell_count() }
pub spec fn HoleyArray.outlier_total(self) -> Int { @outliers.true_count() }

pub proof fn HoleyArray.has_few_cells(self) {
  spec count = count_below(index_limit, at => @has(at))

  claim @cell_count() <= 8 * (count - @outlier_total()) + 64
  claim @window_cell_count() <= 16 * @outlier_total()

  @dense.counts_elements(index_limit)
  @outliers.counts_elements()
}

pub inline fn HoleyArray.get(self, index: Int) -> Value {
  claim identical(result, @value_at(index))

  @dense.get(index) else @outliers.get(index)
}

// Reads the first few of one or more indexes, and returns how many. It stops at one that has no
// integer, or is in another part of the array.
pub fn HoleyArray.read_ints(self, indexes: [Int], edit out: [Int]) -> Size {
  claim result <= indexes.size and result <= out.size
  claim every at in 0..result { @value_at(indexes[at]) is :int(n) and n == out[at] }

  if indexes[0] < @dense.cell_count() { return @dense.read_ints(indexes, 0, edit out) }
  @outliers.read_ints(indexes, edit out)
}

// Returns the first element at or after an index. A loop that keeps only an index can't lose its
// place, whatever happens to the storage between two calls.
pub inline fn HoleyArray.first_from(edit self, from: Length) -> Element? {
  claim @is_same_as(old self) and is_next(at => @has(at), from, result?.index)
  claim if result is some(found) { identical(found.value, @value_at(found.index)) }

  if from >= @dense.cell_count() { return @outliers.first_from(from) }
  index = @dense.first_from(from) else panic("the last cell has an element")
  Element { index, value: @dense.at(index) }
}

// Returns the last element before an index.
pub inline fn HoleyArray.last_before(edit self, end: Length) -> Element? {
  claim @is_same_as(old self) and is_previous(at => @has(at), end, result?.index)
  claim if result is some(found) { identical(found.value, @value_at(found.index)) }

  if end > @dense.cell_count() and @outliers.last_before(end) is some(found) { return found }
  index = try @dense.last_before(end)
  Element { index, value: @dense.at(index) }
}

// Lists the indexes of the next few elements, and returns how many. It stops at the last cell.
pub fn HoleyArray.list_indexes(edit self, from: Length, edit out: [Int]) -> Size {
  claim @is_same_as(old self) and are_next(at => @has(at), from, out, result)

  if from < @dense.cell_count() { return @dense.list_indexes(from, 0, edit out) }
  @outliers.list_indexes(from, edit out)
}

// Returns the first element in a range that equals a value.
pub fn HoleyArray.find(edit self, from: Length, to: Length, wanted: Value) -> Int? {
  proved require wanted is not :gap
  claim @is_same_as(old self) and is_first(at => is_equal(@value_at(at), wanted), from, to, result)

  if @dense.find(from, to, wanted) is some(index) { return index }
  var next = from
  while @outliers.first_in(next, to) is some(element) {
    invariant @outliers.is_same_as(old @outliers) and next >= from

    if is_equal(element.value, wanted) { return element.index }
    next = element.index + 1
  }

  none
}

pub fn HoleyArray.find_gap(self, from: Length, to: Length) -> Int? {
  claim is_first(at => not @has(at), from, to, result)

  var next = from
  if @dense.at(from) is not :gap and @dense.run_in(from, to) is some((_, end)) { next = end }
  while next < to and @outliers.get(next) is not :gap { next += 1 }

  if next < to { next } else { none }
}

// Returns the values in a range, if they're all in the cells or all in the window, with no gaps.
pub fn HoleyArray.values_in(self, from: Length, to: Length) -> Values? {
  claim if result is some(values) { values.are_range(at => @value_at(at), from, to) }

  if from < @dense.cell_count() {
    @dense.values_in(from, to)
  } else {
    @outliers.values_in(from, to)
  }
}

// Adds the elements of a range to a piece, each with `shift` added to its index.
pub fn HoleyArray.copy_range(edit self, from: Length, to: Length, shift: Int, edit piece: Piece) {
  proved require piece.end() <= from + shift
  claim @is_same_as(old self) and piece.has_added(old piece, at => @value_at(at), from, to, shift)

  @dense.copy_range(from, to, shift, edit piece)
  var next = from
  while @outliers.first_in(next, to) is some(element) {
    spec done = max(next, min(to, @cell_count()))

    invariant @outliers.is_same_as(old @outliers) and from <= next <= max(from, to)
    invariant piece.has_added(old piece, at => (old self).value_at(at), from, done, shift)

    piece.add_one(element.index + shift, element.value)
    next = element.index + 1
  }
}

// Starts to load what reading an outlier will need.
pub inline fn HoleyArray.prefetch(self, index: Int) {
  if index >= @dense.cell_count() { @outliers.prefetch(index) }
}

pub inline fn HoleyArray.cells_without_gaps(self, from: Size, to: Size) -> read Cells? {
  claim if result is some(cells) {
    cells.count() == @cell_count() and every at in from..min(to, @cell_count()) {
      identical(cells.get(at), some(@value_at(at))) and @has(at)
    }
  }

  @dense.cells_without_gaps(from, to)
}

// Lists the elements in order of index.
pub fn HoleyArray.elements(self) -> List<Element> {
  var elements = List<Element>()
  @dense.each((index, value) => elements.push(Element { index, value }))
  @outliers.each((index, value) => elements.push(Element { index, value }))
  elements[@dense.element_count()..].sort_by_int(element => element.index)
  elements
}

pub fn HoleyArray.mark_children(self, edit marks: Marks) {
  claim marks.adds_to(old marks) and every at: Int { marks.has_reached(@value_at(at)) }

  @dense.mark_children(edit marks)
  @outliers.mark_children(edit marks)
}

// The three try_ methods are quick ways to make the commonest changes. They never convert the
// array, and if more is needed they change nothing and return false or none.
pub inline fn HoleyArray.try_replace(edit self, index: Int, value: Value) -> Bool {
  claim @length == old @length and @storage() == (old self).storage()
  claim @cell_count() == (old self).cell_count()
  claim if result { (old self).has(index) and value is not :gap }
  claim every at: Int { @has_window_cell(at) == (old self).has_window_cell(at) }
  claim every at: Int {
    identical(@value_at(at), if result and at == index { value } else { (old self).value_at(at) })
  }

  if index < @dense.cell_count() { return @dense.try_replace(index, value) }
  @outliers.try_replace(index, value)
}

pub inline fn HoleyArray.try_push(edit self, value: Value) -> Bool {
  claim @length == old @length + Int(result) and @storage() == (old self).storage()
  claim @cell_count() == (old self).cell_count() + Int(result)
  claim if result {
    @length == @cell_count() and (old @length == 0 or (old self).has(old @length - 1))
  }

  claim every at: Int { @has_window_cell(at) == (old self).has_window_cell(at) }
  claim every at: Int {
    identical(
      @value_at(at),
      if result and at == old @length { value } else { (old self).value_at(at) },
    )
  }

  if @length != @dense.cell_count() or not @dense.try_push(value) { return false }
  @length += 1
  true
}

pub inline fn HoleyArray.try_pop(edit self) -> Value? {
  claim @length == old @length - Int(result is not none) and @storage() == (old self).storage()
  claim if result is some(last) { identical(last, (old self).value_at(@length)) }
  claim every at: Int {
    identical(@value_at(at), if at >= @length { :gap } else { (old self).value_at(at) })
  }

  if @length != @dense.cell_count() { return none }
  if is_thin(@length - 1, @dense.element_count() - 1) { return none }
  last = try @dense.try_pop()
  @length -= 1
  last
}

pub fn HoleyArray.append_words(edit self, kind: Type, words: [Int]) -> Size {
  spec end = (old self).cell_count()

  claim result <= words.size and @storage() == (old self).storage()
  claim @length == max(old @length, end + result)
  claim every at: Int {
    identical(
      @value_at(at),
      if end <= at < end + result {
        value_of(kind, words[at - end])
      } else {
        (old self).value_at(at)
      },
    )
  }

  if @outliers.count() > 0 { return 0 }
  count = @dense.push_words(kind, words)
  @length = max(@length, @dense.cell_count())
  count
}

// Filling a gap can't make the cells thin or the outliers join them, so this needn't rebalance.
pub fn HoleyArray.replace_words(edit self, indexes: [Int], kind: Type, words: [Int]) -> Size {
  claim result <= words.size and result <= indexes.size
  claim @length == old @length and @storage() == (old self).storage()
  claim every k in 0..result { 0 <= indexes[k] < @length }
  claim every at: Int {
    identical(
      @value_at(at),
      after_stores(indexes, kind, words, result, at, (old self).value_at(at)),
    )
  }

  @dense.replace_words(indexes, kind, words)
}

// Gaps are only filled here while that can't be what makes the outliers join the cells.
pub fn HoleyArray.add_words(edit self, additions: Additions) -> Size {
  claim result <= additions.indexes.size
  claim @length == old @length and @storage() == (old self).storage()
  claim every k in 0..result { 0 <= additions.indexes[k] < @length }
  claim every at: Int {
    additions.turn(result, at, (old self).value_at(at), @value_at(at))
  }

  is_join_near = is_join_due(@dense, @outliers, @outliers.count() + additions.indexes.size)
  allowed = Additions { ..additions, fills_gaps: additions.fills_gaps and not is_join_near }
  is_dense = additions.indexes[0] < @dense.cell_count()
  count = if is_dense { @dense.add_words(allowed, 0, 0) } else { @outliers.add_words(allowed) }
  prove every at: Int {
    value = (old self).value_at(at)
    if (0 <= at < @dense.cell_count()) != is_dense { additions.turn(count, at, value, value) }
  } by {
    additions.leave_others(count, at, (old self).value_at(at))
  }

  count
}

// Stores a value, or removes the element if the value is a gap. Either way, the length grows to
// include the index.
pub fn HoleyArray.set(edit self, index: Index, value: Value) {
  claim @length == max(old @length, index + 1)
  claim every at: Int {
    identical(@value_at(at), if at == index { value } else { (old self).value_at(at) })
  }

  claim @is_widened_as_needed(old self)

  // These two are the halves of `Array.has_skipped_gap`.
  claim if index > 64 and every at: Int { at < index - 65 or not (old self).has(at) } {
    @cell_count() == (old self).cell_count()
      and @storage() == (old self).storage()
      and every at: Int {
        at < index - 65 or (old self).has_window_cell(at) or not @has_window_cell(at)
      }
  }

  claim if index > (old self).cell_count() + 64 {
    @cell_count() <= (old self).cell_count() + 4 * ((old self).outlier_total() + 1)
  }

  is_distant = index - @end() > max_skip
  @length = max(@length, index + 1)
  if value is :gap {
    if index < @dense.cell_count() { @dense.remove(index) } else { @outliers.remove(index) }
  } else if @belongs_in_dense(index) {
    @dense.put(index, value)
  } else {
    @outliers.put(index, value)
  }

  spec stored = @dense
  if not is_distant { rebalance(edit @dense, edit @outliers) }
  proof if value is not :gap { @dense.keeps_widening(stored, old @dense) }
}

// Removes the elements from `length` on, or adds gaps, which take no memory.
pub fn HoleyArray.resize(edit self, length: Length) {
  claim @length == length and @is_widened_as_needed(old self)
  claim every at: Int {
    identical(@value_at(at), if at >= length { :gap } else { (old self).value_at(at) })
  }

  @length = length
  @outliers.truncate(length)
  if length < @dense.cell_count() { @dense.truncate(length) }
  rebalance(edit @dense, edit @outliers)
}

// Converts the cells, and leaves the outliers as they are.
pub fn HoleyArray.convert_to(edit self, storage: Storage) {
  claim @storage() == storage
  claim @length == old @length and @cell_count() == (old self).cell_count()
  claim every at: Int { @has_window_cell(at) == (old self).has_window_cell(at) }
  claim every at: Int { identical(@value_at(at), (old self).value_at(at)) }

  @dense.convert_to(storage)
}

// Returns the index after the last element, which is less than the length if gaps follow it.
fn HoleyArray.end(self) -> Length {
  claim result >= @dense.cell_count() and (result == 0 or @has(result - 1))

  if @outliers.last_index() is some(last) { last + 1 } else { @dense.cell_count() }
}

fn HoleyArray.belongs_in_dense(self, index: Index) -> Bool {
  cell_count = @dense.cell_count()
  if index < cell_count { return true }
  if @outliers.first_index() is some(first) and first <= index { return false }
  index - cell_count <= max_skip and not is_thin(index + 1, @dense.element_count() + 1)
}

fn is_thin(cell_count: Int, element_count: Int) -> Bool {
  cell_count > element_count * max_cells_per_element + max_skip
}

// Keeps the memory in proportion to the number of elements, and as many as it can of them dense.
fn rebalance(edit dense: Dense, edit outliers: Outliers) {
  proved require are_apart(dense, outliers)
  spec was_thin = (old dense).cell_count() > 8 * (old dense).element_count() + 64

  claim are_apart(dense, outliers) and dense.cell_count() <= 8 * dense.element_count() + 64
  claim every at: Int {
    identical(value_among(dense, outliers, at), value_among(old dense, old outliers, at))
  }

  claim dense.is_widened_as_needed(old dense)
  claim was_thin or dense.cell_count() <= (old dense).cell_count() + 4 * (old outliers).true_count()
  claim was_thin or every at in 0..(old dense).cell_count() {
    identical(dense.value_at(at), (old dense).value_at(at))
  }

  if is_thin(dense.cell_count(), dense.element_count()) { give_up_cells(edit dense, edit outliers) }
  if is_join_due(dense, outliers, outliers.count()) {
    replace(edit outliers, Outliers.new()).move_into(edit dense)
  }
}

fn is_join_due(dense: Dense, outliers: Outliers, outlier_count: Int) -> Bool {
  outliers.last_index() is some(last) and would_join(dense.cell_count(), last, outlier_count)
}

fn would_join(cell_count: Int, last: Int, outlier_count: Int) -> Bool {
  last - cell_count < outlier_count * cells_per_joining_outlier
}

fn give_up_cells(edit dense: Dense, edit outliers: Outliers) {
  proved require are_apart(dense, outliers)
  claim dense.cell_count() == 0 and dense.storage() == (old dense).storage()
  claim every at: Int {
    identical(outliers.value_at(at), value_among(old dense, old outliers, at))
  }

  cells = replace(edit dense, Dense.new(dense.storage()))
  for index in 0..cells.cell_count() {
    invariant every at: Int {
      identical(
        outliers.value_at(at),
        if at < index { cells.value_at(at) } else { (old outliers).value_at(at) },
      )
    }

    value = cells.at(index)
    if value is not :gap { outliers.put(index, value) }
  }
}

// The claims above are in these terms.

spec fn value_among(dense: Dense, outliers: Outliers, index: Int) -> Value {
  if index < dense.cell_count() { dense.value_at(index) } else { outliers.value_at(index) }
}

spec fn are_apart(dense: Dense, outliers: Outliers) -> Bool {
  every at: Int { at >= dense.cell_count() or not outliers.has(at) }
}

spec fn are_in_order(dense: Dense, outliers: Outliers, length: Int) -> Bool {
  dense.cell_count() <= length and every at: Int {
    if outliers.has(at) { dense.cell_count() <= at < length }
  }
}

pub spec fn HoleyArray.is_same_as(self, before: HoleyArray) -> Bool {
  @length == before.length
    and @storage() == before.storage()
    and every at: Int { identical(@value_at(at), before.value_at(at)) }
}

pub spec fn HoleyArray.is_widened_as_needed(self, before: HoleyArray) -> Bool {
  @storage() == before.storage()
    or (not @cells_would_fit(before.storage()) and every other: Storage {
      if @cells_would_fit(other) and before.cells_would_fit(other) { other.covers(@storage()) }
    })
}

pub spec fn HoleyArray.cells_would_fit(self, storage: Storage) -> Bool {
  every at in 0..@cell_count() { not @has(at) or storage.fits(@value_at(at)) }
}
