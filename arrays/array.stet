// An array that can hold any value at any index.
//
// Most arrays have no gaps, and so need only their cells. One that gets a gap moves into a box that
// keeps track of them, and moves out again when the last is filled, or a while later if it's long.
// Its form never shows: storage and layout are always what they would be in the box.

import bitset { BitSet }

import ../value { ArrayId, Type, Value }
import ./additions { Additions }
import ./bulk { Steps }
import ./cells { Cells }
import ./holey { HoleyArray, Index, Length }
import ./outliers { Element }
import ./short { Short, short_capacity }
import ./storage { Storage }

pub type Form = packed(Cells) | short(Short) | holey(Box<HoleyArray>)

pub type Array { pub readonly form: Form }

pub inline fn Array.new(storage: Storage) -> Array {
  claim result.length() == 0 and result.storage() == storage
  claim every at: Int { result.get(at) is :gap }

  Array { form: :short(Short.new(storage)) }
}

pub inline fn Array.of_short(short: Short) -> Array { Array { form: :short(short) } }

pub inline fn Array.length(self) -> Length {
  if @form is :holey(holey) { holey.length } else { @cell_count() }
}

pub inline fn Array.storage(self) -> Storage {
  match @form {
    :packed(cells) => cells.storage()
    :short(short) => short.storage
    :holey(holey) => holey.storage()
  }
}

pub inline fn Array.cell_count(self) -> Size {
  match @form {
    :packed(cells) => cells.count()
    :short(short) => Int(short.count)
    :holey(holey) => holey.cell_count()
  }
}

pub inline fn Array.outlier_count(self) -> Int {
  if @form is :holey(holey) { holey.outlier_count() } else { 0 }
}

pub inline fn Array.get(self, index: Int) -> Value {
  match @form {
    :packed(cells) => cells.get(index) else :gap
    :short(short) => short.get(index)
    :holey(holey) => holey.get(index)
  }
}

// Returns the first element at or after an index. A loop that keeps only an index can't lose its
// place, whatever happens to the storage between two calls.
pub inline fn Array.first_from(edit self, from: Length) -> Element? {
  tested claim @length() == (old self).length() and @storage() == (old self).storage()
  tested claim every at: Int { identical(@get(at), (old self).get(at)) }
  tested claim if result is some(found) {
    found.index >= from and found.value is not :gap and identical(found.value, @get(found.index))
  }

  tested claim every at: Int {
    if at >= from and @get(at) is not :gap { result is some(found) and found.index <= at }
  }

  match edit @form {
    :packed(cells) => Element { index: from, value: try cells.get(from) }
    :short(short) => if from < short.count {
      Element { index: from, value: short.get(from) }
    } else {
      none
    }
    :holey(holey) => holey.first_from(from)
  }
}

// Lists the indexes of the next few elements, and returns how many.
pub fn Array.list_indexes(edit self, from: Length, edit out: [Int]) -> Size {
  if edit @form is :holey(holey) { return holey.list_indexes(from, edit out) }
  count = (@cell_count() - from).clamp(0, out.size)
  for at in 0..count { out[at] = from + at }
  count
}

// Returns the cells, for reading many at once, if those in the range are all elements.
pub inline fn Array.cells_without_gaps(self, from: Size, to: Size) -> read Cells? {
  match @form {
    :packed(cells) => cells
    :short(_) => none
    :holey(holey) => holey.cells_without_gaps(from, to)
  }
}

// Lists the elements in order of index.
pub fn Array.elements(self) -> List<Element> {
  if @form is :holey(holey) { return holey.elements() }
  List.filled_by(@cell_count(), index => Element { index, value: @get(index) })
}

// A quick test, which reads no more than the array's own slot.
pub inline fn Array.may_have_children(self) -> Bool {
  match @form {
    :packed(cells) => cells.storage() is :mixed
    :short(short) => short.has_child()
    :holey(_) => true
  }
}

// Visits each array that this one holds. Narrow storage can't hold any, so it isn't read.
pub inline fn Array.each_child(self, visit: fn(ArrayId)) {
  if @form is :holey(holey) { return holey.each_child(visit) }
  if @form is :packed(:mixed(items)) {
    for item in items {
      if item is :array(child) { visit(child) }
    }

    return
  }

  if @storage() is not :mixed { return }
  for index in 0..@cell_count() {
    if @get(index) is :array(child) { visit(child) }
  }
}

// The three try_ methods are quick ways to make the commonest changes. They never convert the
// array, and if more is needed they change nothing and return false or none.
pub inline fn Array.try_replace(edit self, index: Int, value: Value) -> Bool {
  claim @length() == (old self).length() and @storage() == (old self).storage()
  tested claim if result { index < @length() }
  claim every at: Int {
    identical(@get(at), if result and at == index { value } else { (old self).get(at) })
  }

  match edit @form {
    :packed(cells) => cells.try_set(index, value)
    :short(short) => short.try_replace(index, value)
    :holey(holey) => holey.try_replace(index, value)
  }
}

pub inline fn Array.try_push(edit self, value: Value) -> Bool {
  spec end = (old self).length()

  claim @length() == end + Int(result) and @storage() == (old self).storage()
  claim every at: Int {
    identical(@get(at), if result and at == end { value } else { (old self).get(at) })
  }

  match edit @form {
    :packed(cells) => cells.try_push(value)
    :short(short) => short.try_push(value)
    :holey(holey) => holey.try_push(value)
  }
}

pub inline fn Array.try_pop(edit self) -> Value? {
  claim @length() == (old self).length() - Int(result is not none)
  claim @storage() == (old self).storage()
  claim if result is some(last) { identical(last, (old self).get(@length())) }
  tested claim every at: Int {
    identical(@get(at), if at >= @length() { :gap } else { (old self).get(at) })
  }

  match edit @form {
    :packed(cells) => cells.pop()
    :short(short) => short.pop()
    :holey(holey) => holey.try_pop()
  }
}

// These two store values of one type, until one needs more than a plain store, and return how many
// they stored. The first puts them in new cells, after the last.
pub fn Array.append_words(edit self, kind: Type, words: [Int]) -> Size {
  if @form is :holey(_) {
    return @edit_holey((edit holey) => holey.append_words(kind, words))
  }

  @outgrow_slot()
  if edit @form is :packed(cells) { bulk.push_words(edit cells, kind, words) } else { 0 }
}

pub fn Array.replace_words(edit self, indexes: [Int], kind: Type, words: [Int]) -> Size {
  match edit @form {
    :packed(cells) => bulk.replace_words(edit cells, indexes, kind, words)
    :short(_) => 0
    :holey(_) => @edit_holey((edit holey) => holey.replace_words(indexes, kind, words))
  }
}

pub fn Array.add_words(edit self, additions: Additions) -> Size {
  var no_gaps = BitSet.new()
  match edit @form {
    :packed(cells) => additions.make(edit cells, edit no_gaps, 0, 0).0
    :short(_) => 0
    :holey(_) => @edit_holey((edit holey) => holey.add_words(additions))
  }
}

pub fn Array.try_fill(edit self, steps: Steps, value: Value) -> Bool {
  edit @form is :packed(cells) and bulk.try_fill(edit cells, steps, value)
}

// Stores a value, or removes the element if the value is a gap. Either way, the length grows to
// include the index.
pub fn Array.set(edit self, index: Index, value: Value) {
  tested claim @length() == max((old self).length(), index + 1)
  tested claim every at: Int {
    identical(@get(at), if at == index { value } else { (old self).get(at) })
  }

  // This is the part of that which doesn't rest on the outliers.
  claim if old @form is not :holey(_) and value is not :gap and index <= (old self).length() {
    @length() == max((old self).length(), index + 1) and every at: Int {
      identical(@get(at), if at == index { value } else { (old self).get(at) })
    }
  }

  // A write that skips more than 64 indexes past the last element adds no cells, and converts none.
  tested claim if index > 64 and every at: Int { at < index - 65 or (old self).get(at) is :gap } {
    @cell_count() == (old self).cell_count() and @storage() == (old self).storage()
  }

  if @form is :holey(_) or value is :gap or index > @length() {
    return @edit_holey((edit holey) => holey.set(index, value))
  }

  if index >= short_capacity { @outgrow_slot() }
  if edit @form is :packed(cells) { cells.make_fit(value) }
  if edit @form is :short(short) { short.make_fit(value) }
  is_stored = if index == @length() { @try_push(value) } else { @try_replace(index, value) }
  if not is_stored { panic("the array was just made to fit") }
}

// Removes the elements from `length` on, or adds gaps, which take no memory.
pub fn Array.resize(edit self, length: Length) {
  tested claim @length() == length
  tested claim every at: Int {
    identical(@get(at), if at >= length { :gap } else { (old self).get(at) })
  }

  @outgrow_slot()
  if edit @form is :packed(cells) and length <= cells.count() { return cells.resize(length) }
  @edit_holey((edit holey) => holey.resize(length))
}

fn Array.outgrow_slot(edit self) {
  if @form is :short(short) { @form = :packed(short.to_cells()) }
}

// Makes a change that may leave gaps, or fill the last of them.
inline fn Array.edit_holey<R: Plain>(edit self, apply: fn(edit HoleyArray) -> R) -> R {
  if @form is not :holey(_) { @move_into_box() }
  :holey(holey) = edit @form else panic("it was just boxed")
  answer = apply(edit holey)
  if holey.count_change() and holey.has_no_gaps() { @form = :packed(holey.take_cells()) }
  answer
}

fn Array.move_into_box(edit self) {
  @outgrow_slot()
  if edit @form is :packed(cells) {
    @form = :holey(Box.of(HoleyArray.of(replace(edit cells, Cells.new(:bytes)))))
  }
}
