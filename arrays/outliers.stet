// The elements of a sparse array that lie too far out to be given cells.
//
// They pass through these types, each of which adds one thing to those below it:
//
//     Outliers            may have none, and then takes no memory (this file)
//       Far               knows the first and last index, and when to make a window (far.stet)
//         WindowAndTable  sends each index to one of these two (far.stet)
//           Window        has cells for a stretch that lies close together (window.stet)
//           OrderedTable  sorts the others' indexes when a loop needs them (ordered_table.stet)
//             Scattered   grows the table, and keeps what a full bucket can't (scattered.stet)
//               Table     has the buckets, their indexes and their values (table.stet)
//
// The documents call the last three "the hash table". holey.stet decides which elements are
// outliers.

import ../value { Value }
import ./additions { Additions }
import ./counting { count_below, counts_agree, counts_differ_at, index_limit }
import ./dense { Dense }
import ./far { Far }
import ./marks { Marks }
import ./next { are_next, is_first, is_next, is_previous }
import ./storage { Storage }
import ./values { Values }

pub data Element { index: Int, value: Value }

// Roughly how many words of memory the box takes, apart from its window's cells and its table.
const box_weight = 56

// Most arrays have no outliers, so they're boxed, and the box only exists while there are some.
pub type Outliers { far: Box<Far>? }

pub fn Outliers.new() -> Outliers {
  claim every at: Int { not result.has(at) }

  Outliers { far: none }
}

pub spec fn Outliers.value_at(self, index: Int) -> Value {
  opaque

  claim result is :gap or 0 <= index < index_limit

  if @far is some(far) { far.value_at(index) } else { :gap }
}

pub spec fn Outliers.has(self, index: Int) -> Bool { @value_at(index) is not :gap }

// These two are about the window.
pub spec fn Outliers.has_cell(self, index: Int) -> Bool {
  @far is some(far) and far.has_cell(index)
}

pub spec fn Outliers.cell_count(self) -> Int {
  if @far is some(far) { far.cell_count() } else { 0 }
}

pub spec fn Outliers.true_count(self) -> Int { count_below(index_limit, at => @has(at)) }

pub fn Outliers.count(self) -> Int {
  claim result == @true_count()
  claim if result == 0 {
    every at: Int { not @has(at) }
  }

  proof @counts_elements()
  proof counting.none_or_all(index_limit, at => @has(at))
  if @far is some(far) { far.count() } else { 0 }
}

pub inline fn Outliers.weight(self) -> Int {
  if @far is some(far) { box_weight + far.weight() } else { 0 }
}

pub proof fn Outliers.counts_elements(self) {
  claim @true_count() == if @far is some(far) { far.true_count() } else { 0 }
  claim @cell_count() <= 16 * @true_count()

  if @far is some(far) {
    far.counts_elements()
    counts_agree(index_limit, at => far.has(at), at => @has(at))
  }
}

pub inline fn Outliers.get(self, index: Int) -> Value {
  claim identical(result, @value_at(index))

  if @far is some(far) { far.get(index) } else { :gap }
}

pub fn Outliers.read_ints(self, indexes: [Int], edit out: [Int]) -> Size {
  claim result <= indexes.size and result <= out.size
  claim every at in 0..result { @value_at(indexes[at]) is :int(n) and n == out[at] }

  if @far is some(far) { far.read_ints(indexes, edit out) } else { 0 }
}

pub fn Outliers.values_in(self, from: Int, to: Int) -> Values? {
  claim if result is some(values) { values.are_range(at => @value_at(at), from, to) }

  (try @far).values_in(from, to)
}

// The quick way to replace an element. It returns false, and changes nothing, if more is needed.
pub inline fn Outliers.try_replace(edit self, index: Int, value: Value) -> Bool {
  claim if result { (old self).has(index) and value is not :gap }
  claim every at: Int { @has_cell(at) == (old self).has_cell(at) }
  claim every at: Int {
    identical(@value_at(at), if result and at == index { value } else { (old self).value_at(at) })
  }

  value is not :gap and edit @far is some(far) and far.try_replace(index, value)
}

// It only adds elements between two that are there.
pub fn Outliers.add_words(edit self, additions: Additions) -> Size {
  claim result <= additions.indexes.size
  claim every k in 0..result { (old self).surrounds(additions.indexes[k]) }
  claim every at: Int {
    if @has(at) { (old self).surrounds(at) }
  }

  claim every at: Int {
    additions.turn(result, at, (old self).value_at(at), @value_at(at))
  }

  if edit @far is some(far) { far.add_words(additions) } else { 0 }
}

// These four edit only the bookkeeping that makes the next search quick.
pub inline fn Outliers.first_from(edit self, index: Int) -> Element? {
  claim @is_same_as(old self) and is_next(at => @has(at), index, result?.index)
  claim if result is some(found) { identical(found.value, @value_at(found.index)) }

  edit far = @far else return none
  found = try far.first_from(index)
  Element { index: found, value: far.get(found) }
}

pub inline fn Outliers.last_before(edit self, end: Int) -> Element? {
  claim @is_same_as(old self) and is_previous(at => @has(at), end, result?.index)
  claim if result is some(found) { identical(found.value, @value_at(found.index)) }

  edit far = @far else return none
  found = try far.last_before(end)
  Element { index: found, value: far.get(found) }
}

pub inline fn Outliers.first_in(edit self, from: Int, to: Int) -> Element? {
  claim @is_same_as(old self) and is_first(at => @has(at), from, to, result?.index)
  claim if result is some(found) { identical(found.value, @value_at(found.index)) }

  if from >= to { return none }
  found = try @first_from(from)
  if found.index < to { found } else { none }
}

pub fn Outliers.list_indexes(edit self, from: Int, edit out: [Int]) -> Size {
  claim @is_same_as(old self) and are_next(at => @has(at), from, out, result)

  if edit @far is some(far) { far.list_indexes(from, edit out) } else { 0 }
}

pub inline fn Outliers.prefetch(self, index: Int) {
  if @far is some(far) { far.prefetch(index) }
}

pub fn Outliers.first_index(self) -> Int? {
  claim if result is some(first) { @has(first) }
  claim every at: Int {
    if @has(at) { result is some(first) and first <= at }
  }

  (try @far).first
}

pub fn Outliers.last_index(self) -> Int? {
  claim if result is some(last) { @has(last) }
  claim every at: Int {
    if @has(at) { result is some(last) and at <= last }
  }

  (try @far).last
}

// Visits the elements in no particular order.
pub fn Outliers.each(self, visit: fn(Int, Value)) {
  if @far is some(far) { far.each(visit) }
}

pub fn Outliers.fit(self, storage: Storage) -> Bool {
  var all_fit = true
  @each((_, value) => { all_fit = all_fit and storage.fits(value) })
  all_fit
}

pub fn Outliers.mark_children(self, edit marks: Marks) {
  claim marks.adds_to(old marks) and every at: Int { marks.has_reached(@value_at(at)) }

  if @far is some(far) { far.mark_children(edit marks) }
}

pub fn Outliers.move_into(take self, edit dense: Dense) {
  proved require every at in 0..dense.cell_count() { not @has(at) }
  claim dense.cell_count() == (old dense).cell_count() or @has(dense.cell_count() - 1)
  claim dense.element_count() == (old dense).element_count() + @true_count()
  claim dense.is_widened_as_needed(old dense)
  claim every at: Int {
    identical(dense.value_at(at), if @has(at) { @value_at(at) } else { (old dense).value_at(at) })
  }

  spec before = dense
  if @far is some(far) { far.copy_into(edit dense) }
  proof {
    before.counts_elements(index_limit)
    dense.counts_elements(index_limit)
    counting.counts_add_up(index_limit, at => before.has(at), at => @has(at), at => dense.has(at))
  }
}

pub fn Outliers.put(edit self, index: Int, value: Value) {
  require value is not :gap
  proved require 0 <= index < index_limit
  claim @true_count() <= (old self).true_count() + 1
  claim every at: Int {
    identical(@value_at(at), if at == index { value } else { (old self).value_at(at) })
  }

  claim every at: Int {
    if @has_cell(at) and not (old self).has_cell(at) {
      (old self).surrounds(at) or (at == index and (old self).has(index - 1))
    }
  }

  if edit @far is some(far) { far.put(index, value) } else { @far = Box.of(Far.of(index, value)) }
  proof counts_differ_at(index_limit, index, at => (old self).has(at), at => @has(at))
}

pub fn Outliers.put_run(edit self, start: Int, values: Values) {
  proved require start >= 0, start + values.count() <= index_limit
  claim every at: Int {
    identical(
      @value_at(at),
      if start <= at < start + values.count() {
        values.value_at(at - start)
      } else {
        (old self).value_at(at)
      },
    )
  }

  for position in 0..values.count() {
    invariant every at: Int {
      identical(
        @value_at(at),
        if start <= at < start + position {
          values.value_at(at - start)
        } else {
          (old self).value_at(at)
        },
      )
    }

    @put(start + position, values.at(position))
  }
}

pub fn Outliers.remove(edit self, index: Int) {
  proved require 0 <= index < index_limit
  claim @true_count() <= (old self).true_count()
  claim every at: Int {
    identical(@value_at(at), if at == index { :gap } else { (old self).value_at(at) })
  }

  claim every at: Int {
    if @has_cell(at) and not (old self).has_cell(at) { (old self).surrounds(at) }
  }

  edit far = @far else return
  if far.first == index == far.last { @far = none } else { far.remove(index) }
  proof counts_differ_at(index_limit, index, at => (old self).has(at), at => @has(at))
}

pub fn Outliers.remove_range(edit self, from: Int, to: Int) {
  claim every at: Int {
    identical(@value_at(at), if from <= at < to { :gap } else { (old self).value_at(at) })
  }

  if @far is some(far) and from <= far.first and far.last < to { @far = none }
  while @first_in(from, to) is some(element) {
    invariant every at: Int {
      from <= at < to or identical(@value_at(at), (old self).value_at(at))
    }

    @remove(element.index)
  }
}

// Removes the elements from an index on.
pub fn Outliers.truncate(edit self, from: Int) {
  claim every at: Int {
    identical(@value_at(at), if at >= from { :gap } else { (old self).value_at(at) })
  }

  if @first_index() is some(first) and first >= from { @far = none }
  while @last_index() is some(last) and last >= from {
    invariant every at: Int {
      at >= from or identical(@value_at(at), (old self).value_at(at))
    }

    @remove(last)
  }
}

// Whether an index is from the first outlier to the last.
pub spec fn Outliers.surrounds(self, index: Int) -> Bool {
  claim if result { @far is some(far) and @has(far.first) and @has(far.last) }

  @far is some(far) and far.first <= index <= far.last
}

pub spec fn Outliers.is_same_as(self, before: Outliers) -> Bool {
  every at: Int { identical(@value_at(at), before.value_at(at)) }
}
