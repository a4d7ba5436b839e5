// An array that can hold any value at any index.
//
// Most arrays have no gaps, and so need only their cells. One that gets a gap moves into a box that
// keeps track of them, and moves out again when the last is filled, or a while later if it's long.
// Its form never shows: storage and layout are always what they would be in the box.

import ../engine/operators { is_equal }
import ../value { Type, Value }
import ../word { value_of }
import ./additions { Additions }
import ./bulk { Steps, after_stores, value_from }
import ./cells { Cells }
import ./counting { count_below, count_stops_at, counts_agree, index_limit, none_or_all }
import ./gaps { Gaps }
import ./holey { HoleyArray, Index, Length }
import ./marks { Marks }
import ./next { are_next, is_first, is_next, is_previous }
import ./outliers { Element }
import ./runs { Piece }
import ./short { Short, short_capacity }
import ./storage { Storage }
import ./values { Values }

pub type Form = packed(Cells) | short(Short) | holey(Box<HoleyArray>)

pub type Array { pub readonly form: Form }

pub inline fn Array.new(storage: Storage) -> Array {
  claim result.length() == 0 and result.storage() == storage
  claim every at: Int { result.value_at(at) is :gap }

  Array { form: :short(Short.new(storage)) }
}

pub inline fn Array.of_short(short: Short) -> Array { Array { form: :short(short) } }

pub inline fn Array.length(self) -> Length {
  if @form is :holey(holey) { holey.length } else { @cell_count() }
}

pub inline fn Array.storage(self) -> Storage {
  match @form {
    :packed(cells) => cells.storage()
    :short(short) => short.storage
    :holey(holey) => holey.storage()
  }
}

pub inline fn Array.cell_count(self) -> Size {
  match @form {
    :packed(cells) => cells.count()
    :short(short) => Int(short.count)
    :holey(holey) => holey.cell_count()
  }
}

pub inline fn Array.outlier_count(self) -> Int {
  if @form is :holey(holey) { holey.outlier_count() } else { 0 }
}

// Roughly how many words of memory it takes, outside its slot.
pub inline fn Array.weight(self) -> Int {
  match @form {
    :packed(cells) => cells.weight()
    :short(_) => 0
    :holey(holey) => holey.weight()
  }
}

// What's stored at an index. The claims on reading and writing are all in these terms.
pub spec fn Array.value_at(self, index: Int) -> Value {
  opaque

  claim result is :gap or 0 <= index < @length()

  match @form {
    :packed(cells) => cells.get(index) else :gap
    :short(short) => short.get(index)
    :holey(holey) => holey.value_at(index)
  }
}

pub spec fn Array.has(self, index: Int) -> Bool { @value_at(index) is not :gap }

pub inline fn Array.get(self, index: Int) -> Value {
  claim identical(result, @value_at(index))

  match @form {
    :packed(cells) => cells.get(index) else :gap
    :short(short) => short.get(index)
    :holey(holey) => holey.get(index)
  }
}

// Returns the first element at or after an index. A loop that keeps only an index can't lose its
// place, whatever happens to the storage between two calls.
pub inline fn Array.first_from(edit self, from: Length) -> Element? {
  claim @is_same_as(old self) and is_next(at => @has(at), from, result?.index)
  claim if result is some(found) { identical(found.value, @value_at(found.index)) }

  match edit @form {
    :packed(cells) => Element { index: from, value: try cells.get(from) }
    :short(short) => if from < short.count {
      Element { index: from, value: short.get(from) }
    } else {
      none
    }
    :holey(holey) => holey.first_from(from)
  }
}

// Returns the last element before an index, which may be past the array's length.
pub inline fn Array.last_before(edit self, end: Length) -> Element? {
  claim @is_same_as(old self) and is_previous(at => @has(at), end, result?.index)
  claim if result is some(found) { identical(found.value, @value_at(found.index)) }

  if edit @form is :holey(holey) { return holey.last_before(end) }
  index = min(end, @cell_count()) - 1
  if index >= 0 { Element { index, value: @get(index) } } else { none }
}

// Lists the indexes of the next few elements, and returns how many.
pub fn Array.list_indexes(edit self, from: Length, edit out: [Int]) -> Size {
  claim @is_same_as(old self) and are_next(at => @has(at), from, out, result)

  if edit @form is :holey(holey) { return holey.list_indexes(from, edit out) }
  count = (@cell_count() - from).clamp(0, out.size)
  for at in 0..count { out[at] = from + at }
  count
}

// Returns the first index in a range whose value equals this one, which may be a gap.
pub fn Array.find(edit self, from: Length, to: Length, wanted: Value) -> Int? {
  require from <= to <= @length()
  claim @is_same_as(old self) and is_first(at => is_equal(@value_at(at), wanted), from, to, result)

  match edit @form {
    :packed(cells) => cells.find(from, to, wanted)
    :short(short) => from + try short.values()[from..to].find_where(item => is_equal(item, wanted))
    :holey(holey) => if wanted is :gap {
      holey.find_gap(from, to)
    } else {
      holey.find(from, to, wanted)
    }
  }
}

// Returns the cells, for reading many at once, if those in the range are all elements.
pub inline fn Array.cells_without_gaps(self, from: Size, to: Size) -> read Cells? {
  claim if result is some(cells) {
    cells.count() == @cell_count() and every at in from..min(to, @cell_count()) {
      identical(cells.get(at), some(@value_at(at))) and @has(at)
    }
  }

  match @form {
    :packed(cells) => cells
    :short(_) => none
    :holey(holey) => holey.cells_without_gaps(from, to)
  }
}

// Returns the values in a range, if they lie side by side with no gaps.
inline fn Array.values_in(self, from: Length, to: Length) -> Values? {
  require from <= to <= @length()
  claim if result is some(values) { values.are_range(at => @value_at(at), from, to) }

  match @form {
    :packed(cells) => Values.of(cells).part(from, to)
    :short(short) => :mixed(short.values()[from..to])
    :holey(holey) => holey.values_in(from, to)
  }
}

// Adds the elements of a range to a piece, each with `shift` added to its index.
pub fn Array.copy_range(edit self, from: Length, to: Length, shift: Int, edit piece: Piece) {
  require from <= to <= @length()
  proved require piece.end() <= from + shift
  claim @is_same_as(old self) and piece.has_added(old piece, at => @value_at(at), from, to, shift)

  if @values_in(from, to) is some(values) { return piece.add(from + shift, values) }
  if edit @form is :holey(holey) { holey.copy_range(from, to, shift, edit piece) }
}

// Lists the elements in order of index.
pub fn Array.elements(self) -> List<Element> {
  if @form is :holey(holey) { return holey.elements() }
  List.filled_by(@cell_count(), index => Element { index, value: @get(index) })
}

// Marks each array that this one holds. Narrow storage can't hold any, so it isn't read.
pub inline fn Array.mark_children(self, edit marks: Marks) {
  claim marks.adds_to(old marks) and every at: Int { marks.has_reached(@value_at(at)) }

  match @form {
    :holey(holey) => holey.mark_children(edit marks)
    :short(short) => marks.reach_all(short.values())
    :packed(:mixed(items)) => marks.reach_all(items)
    :packed(:tagged(tagged)) => for index in 0..tagged.words.size { marks.reach(@get(index)) }
    :packed(:bytes(_) | :floats(_) | :ints(_)) => {}
  }
}

// The three try_ methods are quick ways to make the commonest changes. They never convert the
// array, and if more is needed they change nothing and return false or none.
pub inline fn Array.try_replace(edit self, index: Int, value: Value) -> Bool {
  claim @length() == (old self).length() and @storage() == (old self).storage()
  claim @cell_count() == (old self).cell_count() and @has_no_new_window_cells(old self, 0)
  claim if result { (old self).has(index) and value is not :gap }
  claim every at: Int {
    identical(@value_at(at), if result and at == index { value } else { (old self).value_at(at) })
  }

  match edit @form {
    :packed(cells) => cells.try_set(index, value)
    :short(short) => short.try_replace(index, value)
    :holey(holey) => holey.try_replace(index, value)
  }
}

pub inline fn Array.try_push(edit self, value: Value) -> Bool {
  spec end = (old self).length()

  claim @length() == end + Int(result) and @storage() == (old self).storage()
  claim @cell_count() == (old self).cell_count() + Int(result)
    and @has_no_new_window_cells(old self, 0)
  claim if result {
    end == (old self).cell_count() and (end == 0 or (old self).has(end - 1))
  }

  claim every at: Int {
    identical(@value_at(at), if result and at == end { value } else { (old self).value_at(at) })
  }

  match edit @form {
    :packed(cells) => cells.try_push(value)
    :short(short) => short.try_push(value)
    :holey(holey) => holey.try_push(value)
  }
}

pub inline fn Array.try_pop(edit self) -> Value? {
  claim @length() == (old self).length() - Int(result is not none)
  claim @storage() == (old self).storage()
  claim if result is some(last) { identical(last, (old self).value_at(@length())) }
  claim every at: Int {
    identical(@value_at(at), if at >= @length() { :gap } else { (old self).value_at(at) })
  }

  match edit @form {
    :packed(cells) => cells.pop()
    :short(short) => short.pop()
    :holey(holey) => holey.try_pop()
  }
}

// These two store values of one type, until one needs more than a plain store, and return how many
// they stored. The first puts them in new cells, after the last.
pub fn Array.append_words(edit self, kind: Type, words: [Int]) -> Size {
  spec end = (old self).cell_count()

  claim result <= words.size and @storage() == (old self).storage()
  claim @length() == max((old self).length(), end + result)
  claim every at: Int {
    identical(
      @value_at(at),
      if end <= at < end + result {
        value_of(kind, words[at - end])
      } else {
        (old self).value_at(at)
      },
    )
  }

  if @form is :holey(_) {
    return @edit_holey((edit holey) => holey.append_words(kind, words))
  }

  @outgrow_slot()
  if edit @form is :packed(cells) { bulk.push_words(edit cells, kind, words) } else { 0 }
}

pub fn Array.replace_words(edit self, indexes: [Int], kind: Type, words: [Int]) -> Size {
  claim result <= words.size and result <= indexes.size
  claim @length() == (old self).length() and @storage() == (old self).storage()
  claim every k in 0..result { 0 <= indexes[k] < @length() }
  claim every at: Int {
    identical(
      @value_at(at),
      after_stores(indexes, kind, words, result, at, (old self).value_at(at)),
    )
  }

  match edit @form {
    :packed(cells) => bulk.replace_words(edit cells, indexes, kind, words)
    :short(_) => 0
    :holey(_) => @edit_holey((edit holey) => holey.replace_words(indexes, kind, words))
  }
}

pub fn Array.add_words(edit self, additions: Additions) -> Size {
  claim result <= additions.indexes.size
  claim @length() == (old self).length() and @storage() == (old self).storage()
  claim every k in 0..result { 0 <= additions.indexes[k] < @length() }
  claim every at: Int {
    additions.turn(result, at, (old self).value_at(at), @value_at(at))
  }

  if @form is :holey(_) {
    return @edit_holey((edit holey) => holey.add_words(additions))
  }

  :packed(cells) = edit @form else return 0
  var no_gaps = Gaps.new()
  (count, _) = additions.make(edit cells, edit no_gaps, 0, 0)
  prove every at: Int {
    if not 0 <= at < cells.count() { additions.turn(count, at, :gap, :gap) }
  } by {
    additions.leave_others(count, at, :gap)
  }

  count
}

pub fn Array.try_replace_steps(edit self, steps: Steps, value: Value) -> Bool {
  claim if result { @has_replaced_steps(old self, steps, value) } else { @is_same_as(old self) }

  edit @form is :packed(cells) and bulk.try_replace_steps(edit cells, steps, value)
}

// Stores a value, or removes the element if the value is a gap. Either way, the length grows to
// include the index.
pub fn Array.set(edit self, index: Index, value: Value) {
  claim @has_stored(old self, index, value)
  claim @is_widened_as_needed(old self)
  claim @has_skipped_gap(old self, index)

  if @form is :holey(_) or value is :gap or index > @length() {
    return @edit_holey((edit holey) => holey.set(index, value))
  }

  prove index == 0 or @has(index - 1)
  @set_without_gaps(index, value)
}

inline fn Array.set_without_gaps(edit self, index: Index, value: Value) {
  proved require @form is not :holey(_), value is not :gap, index <= @length()
  claim @has_stored(old self, index, value) and @form is not :holey(_)
  claim @storage() == (old self).storage().after_storing(value, is_empty: (old self).length() == 0)
  claim @is_widened_as_needed(old self) by {
    prove @cell_count() > index and identical(@value_at(index), value)
    prove (old self).length() == 0
      or ((old self).has(0) and (old self).storage().fits((old self).value_at(0)))
  }

  if index >= short_capacity { @outgrow_slot() }
  if edit @form is :packed(cells) { cells.make_fit(value) }
  if edit @form is :short(short) { short.make_fit(value) }
  is_stored = if index == @length() { @try_push(value) } else { @try_replace(index, value) }
  if not is_stored { panic("the array was just made to fit") }
}

// Removes the elements from `length` on, or adds gaps, which take no memory.
pub fn Array.resize(edit self, length: Length) {
  claim @has_resized(old self, length)
  claim @is_widened_as_needed(old self)

  if @form is :holey(_) or length > @length() {
    return @edit_holey((edit holey) => holey.resize(length))
  }

  @outgrow_slot()
  if edit @form is :packed(cells) { cells.resize(length) }
}

// Puts values at the start of a range, and gaps in the rest of it. The length grows to include it.
pub fn Array.overwrite(edit self, from: Length, to: Length, values: Values) {
  require from < to, values.count() <= to - from
  proved require values.has_no_gaps()
  claim @has_overwritten(old self, from, to, at => values.value_at(at))

  if @form is not :holey(_) and from <= @length() and values.count() == to - from {
    return @splice_without_gaps(from, min(to, @length()), values)
  }

  @edit_holey((edit holey) => holey.overwrite(from, to, values))
}

// Replaces the range `start..end` with the range `from..to` of another array, gaps and all, and
// moves what follows up or down. The new length has to be an Int.
pub fn Array.splice(
  edit self,
  start: Length,
  end: Length,
  edit source: Array,
  from: Length,
  to: Length,
) {
  require start <= end <= @length(), from <= to <= source.length()
  claim source.is_same_as(old source)
  claim @has_spliced(old self, start, end, to - from, at => source.value_at(from + at))

  growth = (to - from) - (end - start)
  if source.values_in(from, to) is some(values) {
    if @form is not :holey(_) { return @splice_without_gaps(start, end, values) }
    if from < to and (growth == 0 or (growth > 0 and end == @length())) {
      return @overwrite(start, end + growth, values)
    }
  }

  length = @length() + growth
  var piece = Piece.new()
  source.copy_range(from, to, start - from, edit piece)
  if growth != 0 { @copy_range(end, @length(), growth, edit piece) }
  changes_end = if growth == 0 { end } else { max(@length(), length) }
  @edit_holey((edit holey) => holey.put_runs(start, changes_end, piece.runs(), length))
}

inline fn Array.splice_without_gaps(edit self, start: Size, end: Size, values: Values) {
  proved require @form is not :holey(_)
  proved require start <= end <= @length()
  claim @has_spliced(old self, start, end, values.count(), at => values.value_at(at))

  if @form is :short(short) and short.spliced(start, end, values) is some(spliced) {
    @form = :short(spliced)
    return
  }

  if @form is :short(_) { @outgrow_slot() }
  if edit @form is :packed(cells) { values.splice_into(edit cells, start, end) }
}

pub fn Array.widen_to_ints(edit self) {
  proved require @storage() is :bytes
  claim @storage() is :ints and @length() == (old self).length()
  claim @cell_count() == (old self).cell_count() and @has_no_new_window_cells(old self, 0)
  claim every at: Int { identical(@value_at(at), (old self).value_at(at)) }

  match edit @form {
    :packed(cells) => cells.convert_to(:ints)
    :short(short) => short.widen_to(:ints)
    :holey(holey) => holey.convert_to(:ints)
  }
}

fn Array.outgrow_slot(edit self) {
  claim @is_same_as(old self) and @cell_count() == (old self).cell_count()
  claim if old @form is :short(_) { @form is :packed(_) } else { identical(self, old self) }

  if @form is :short(short) { @form = :packed(short.to_cells()) }
}

// Makes a change that may leave gaps, or fill the last of them.
inline fn Array.edit_holey<R: Plain>(edit self, apply: fn(edit HoleyArray) -> R) -> R {
  @enter_box()
  :holey(holey) = edit @form else panic("it was just boxed")
  answer = apply(edit holey)
  @leave_box_if_due()
  answer
}

inline fn Array.enter_box(edit self) {
  claim @form is :holey(holey) and (old self).stands_for(holey)
  claim @outlier_total() == (old self).outlier_total()
  claim @has_no_new_window_cells(old self, 0)

  if @form is not :holey(_) { @move_into_box() }
  proof if @form is :holey(holey) { (old self).reads_as(holey) }
}

fn Array.move_into_box(edit self) {
  proved require @form is not :holey(_)
  claim @is_same_as(old self) and @cell_count() == (old self).cell_count()
  claim @form is :holey(holey) and holey.outlier_total() == 0
  claim every at: Int { not @has_window_cell(at) }

  @outgrow_slot()
  if edit @form is :packed(cells) {
    @form = :holey(Box.of(HoleyArray.of(replace(edit cells, Cells.new(:bytes)))))
  }
}

inline fn Array.leave_box_if_due(edit self) {
  claim if old @form is :holey(holey) { @stands_for(holey) }
  claim @has_no_new_window_cells(old self, 0)

  if edit @form is :holey(holey) and holey.count_change() and holey.has_no_gaps() {
    @form = :packed(holey.take_cells())
  }
}

spec fn Array.stands_for(self, holey: HoleyArray) -> Bool {
  @length() == holey.length
    and @storage() == holey.storage()
    and @cell_count() == holey.cell_count()
    and (every at: Int { identical(@value_at(at), holey.value_at(at)) })
    and every storage: Storage { @cells_would_fit(storage) == holey.cells_would_fit(storage) }
}

proof fn Array.reads_as(self, holey: HoleyArray) {
  require @length() == holey.length,
    @storage() == holey.storage(),
    @cell_count() == holey.cell_count()
  require every at: Int { identical(@value_at(at), holey.value_at(at)) }
  claim @stands_for(holey)
}

// The claims above compare the array with what it was before, in these terms.

pub spec fn Array.is_same_as(self, before: Array) -> Bool {
  @length() == before.length()
    and @storage() == before.storage()
    and every at: Int { identical(@value_at(at), before.value_at(at)) }
}

pub spec fn Array.has_stored(self, before: Array, index: Int, value: Value) -> Bool {
  @length() == max(before.length(), index + 1) and every at: Int {
    identical(@value_at(at), if at == index { value } else { before.value_at(at) })
  }
}

pub spec fn Array.has_stored_run(self, before: Array, from: Int, kind: Type, words: [Int]) -> Bool {
  @length() == max(before.length(), if words.size == 0 { 0 } else { from + words.size })
    and every at: Int {
      identical(
        @value_at(at),
        if from <= at < from + words.size {
          value_from(kind, words[at - from])
        } else {
          before.value_at(at)
        },
      )
    }
}

// Whether the first `count` words have been stored at their indexes, in turn.
pub spec fn Array.has_stored_each(
  self,
  before: Array,
  indexes: [Int],
  kind: Type,
  words: [Int],
  count: Int,
) -> Bool {
  0 <= count <= min(indexes.size, words.size)
    and @length() >= before.length()
    and (every k in 0..count { 0 <= indexes[k] < @length() })
    and (@length() == before.length() or any k in 0..count { indexes[k] == @length() - 1 })
    and every at: Int {
      identical(@value_at(at), after_stores(indexes, kind, words, count, at, before.value_at(at)))
    }
}

pub spec fn Array.has_replaced_steps(self, before: Array, steps: Steps, value: Value) -> Bool {
  @length() == before.length()
    and @storage() == before.storage()
    and (every step in 0..steps.count { 0 <= steps.at(step) < @length() })
    and every at: Int {
      identical(@value_at(at), if steps.has(at) { value } else { before.value_at(at) })
    }
}

// `value_at` counts from the start of the range.
pub spec fn Array.has_overwritten(
  self,
  before: Array,
  from: Int,
  to: Int,
  value_at: fn(Int) -> Value,
) -> Bool {
  @length() == (if from < to { max(before.length(), to) } else { before.length() })
    and every at: Int {
      identical(
        @value_at(at),
        if from <= at < to { value_at(at - from) } else { before.value_at(at) },
      )
    }
}

// Whether `count` values or gaps have taken the place of a range, and what followed it has moved.
pub spec fn Array.has_spliced(
  self,
  before: Array,
  start: Int,
  end: Int,
  count: Int,
  value_at: fn(Int) -> Value,
) -> Bool {
  @length() == before.length() - (end - start) + count and every at in 0..@length() {
    identical(
      @value_at(at),
      if at < start {
        before.value_at(at)
      } else if at < start + count {
        value_at(at - start)
      } else {
        before.value_at(at - (start + count) + end)
      },
    )
  }
}

// How many indexes in a range have exactly this value.
pub spec fn Array.times_in(self, from: Int, to: Int, value: Value) -> Int {
  count_below(to, at => @holds(at, value)) - count_below(from, at => @holds(at, value))
}

pub spec fn Array.holds(self, index: Int, value: Value) -> Bool {
  identical(@value_at(index), value)
}

// A range has each element as many times as it did, with its gaps last, and the rest is as it was.
pub spec fn Array.has_rearranged(self, before: Array, from: Int, to: Int) -> Bool {
  @length() == before.length()
    and (every at: Int {
      from <= at < to or identical(@value_at(at), before.value_at(at))
    })
    and (every at in from + 1..to { @has(at - 1) or not @has(at) })
    and every value: Value {
      value is :gap or @times_in(from, to, value) == before.times_in(from, to, value)
    }
}

pub spec fn Array.is_slice_of(self, source: Array, from: Int, to: Int) -> Bool {
  @length() == to - from
    and every at in 0..to - from { identical(@value_at(at), source.value_at(from + at)) }
}

pub spec fn Array.has_resized(self, before: Array, length: Int) -> Bool {
  @length() == length and every at: Int {
    identical(@value_at(at), if at >= length { :gap } else { before.value_at(at) })
  }
}

// The storage has only changed if an element in the cells doesn't fit the old one, and then to the
// narrowest that holds those from before and after.
pub spec fn Array.is_widened_as_needed(self, before: Array) -> Bool {
  @storage() == before.storage()
    or (not @cells_would_fit(before.storage()) and every other: Storage {
      if @cells_would_fit(other) and before.cells_would_fit(other) { other.covers(@storage()) }
    })
}

pub spec fn Array.cells_would_fit(self, storage: Storage) -> Bool {
  every at in 0..@cell_count() { not @has(at) or storage.fits(@value_at(at)) }
}

// A write that skips more than 64 indexes past the last element converts nothing, and gives no cell
// to any index in between, even in a window. One that lands over 64 past the last cell, wherever
// the outliers are, adds at most 4 cells for each of them.
pub spec fn Array.has_skipped_gap(self, before: Array, index: Int) -> Bool {
  is_distant = index > 64 and every at: Int { at < index - 65 or not before.has(at) }
  is_in_gap = index > before.cell_count() + 64
  (not is_distant
      or (@cell_count() == before.cell_count()
        and @storage() == before.storage()
        and @has_no_new_window_cells(before, index - 65)))
    and (not is_in_gap or @cell_count() <= before.cell_count() + 4 * (before.outlier_total() + 1))
}

pub spec fn Array.has_no_new_window_cells(self, before: Array, from: Int) -> Bool {
  every at: Int {
    at < from or before.has_window_cell(at) or not @has_window_cell(at)
  }
}

pub spec fn Array.has_window_cell(self, index: Int) -> Bool {
  @form is :holey(holey) and holey.has_window_cell(index)
}

pub spec fn Array.outlier_total(self) -> Int {
  if @form is :holey(holey) { holey.outlier_total() } else { 0 }
}

// A range that has just what some cells do, and then gaps, has each value as many times.
pub proof fn Array.counts_like(self, cells: Cells, from: Int, to: Int, value: Value) {
  require value is not :gap, 0 <= from, from + cells.count() <= to <= index_limit
  require every at in from..to { identical(@value_at(at), cells.get(at - from) else :gap) }
  claim @times_in(from, to, value) == cells.times_below(cells.count(), value)

  counting.counts_follow(
    cells.count(),
    from,
    0,
    at => @holds(at, value),
    at => cells.holds(at, value),
  )
}

// However an array was written to, it has at most 8 cells for each element that's in them, plus 64,
// and its window at most 16 for each outlier.
pub proof fn Array.has_few_cells(self) {
  spec element_count = count_below(index_limit, at => @has(at))

  claim @cell_count() <= 8 * (element_count - @outlier_total()) + 64
  claim if @form is :holey(holey) { holey.window_cell_count() <= 16 * @outlier_total() }

  if @form is :holey(holey) {
    holey.has_few_cells()
    counts_agree(index_limit, at => holey.has(at), at => @has(at))
  } else {
    none_or_all(@cell_count(), at => @has(at))
    count_stops_at(@cell_count(), index_limit, at => @has(at))
  }
}
