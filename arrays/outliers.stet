// The elements of a sparse array that lie too far out to be given cells.

import ../value { Value }
import ./additions { Additions }
import ./dense { Dense }
import ./far { Far }

pub data Element { index: Int, value: Value }

// Most arrays have no outliers, so they're boxed, and the box only exists while there are some.
pub type Outliers { far: Box<Far>? }

pub fn Outliers.new() -> Outliers {
  claim every at: Int { result.get(at) is :gap }

  Outliers { far: none }
}

pub fn Outliers.count(self) -> Int {
  if @far is some(far) { far.count() } else { 0 }
}

pub inline fn Outliers.get(self, index: Int) -> Value {
  if @far is some(far) { far.get(index) } else { :gap }
}

pub fn Outliers.read_ints(self, indexes: [Int], edit out: [Int]) -> Size {
  if @far is some(far) { far.read_ints(indexes, edit out) } else { 0 }
}

// The quick way to replace an element. It returns false, and changes nothing, if more is needed.
pub inline fn Outliers.try_replace(edit self, index: Int, value: Value) -> Bool {
  claim every at: Int {
    identical(@get(at), if result and at == index { value } else { (old self).get(at) })
  }

  value is not :gap and edit @far is some(far) and far.try_replace(index, value)
}

pub fn Outliers.add_words(edit self, additions: Additions) -> Size {
  if edit @far is some(far) { far.add_words(additions) } else { 0 }
}

// This edits only the bookkeeping that makes the next search quick.
pub inline fn Outliers.first_from(edit self, index: Int) -> Element? {
  tested claim every at: Int { identical(@get(at), (old self).get(at)) }
  tested claim if result is some(found) {
    found.index >= index and found.value is not :gap and identical(found.value, @get(found.index))
  }

  tested claim every at: Int {
    if at >= index and @get(at) is not :gap { result is some(found) and found.index <= at }
  }

  edit far = @far else return none
  found = try far.first_from(index)
  Element { index: found, value: far.get(found) }
}

pub fn Outliers.list_indexes(edit self, from: Int, edit out: [Int]) -> Size {
  if edit @far is some(far) { far.list_indexes(from, edit out) } else { 0 }
}

pub inline fn Outliers.prefetch(self, index: Int) {
  if @far is some(far) { far.prefetch(index) }
}

pub fn Outliers.first_index(self) -> Int? {
  tested claim every at: Int {
    if @get(at) is not :gap { result is some(first) and first <= at }
  }

  (try @far).first
}

pub fn Outliers.last_index(self) -> Int? {
  tested claim if result is some(last) { @get(last) is not :gap }
  tested claim every at: Int {
    if @get(at) is not :gap { result is some(last) and at <= last }
  }

  (try @far).last
}

// Visits the elements in no particular order.
pub fn Outliers.each(self, visit: fn(Int, Value)) {
  if @far is some(far) { far.each(visit) }
}

// The first one goes first, since it may choose the storage. The last then adds all of the cells.
pub fn Outliers.move_into(take self, edit dense: Dense) {
  tested claim every at: Int {
    identical(
      dense.value_at(at),
      if (old self).get(at) is :gap { (old dense).value_at(at) } else { (old self).get(at) },
    )
  }

  if @far is some(far) { far.copy_into(edit dense) }
}

pub fn Outliers.put(edit self, index: Int, value: Value) {
  require value is not :gap
  tested claim every at: Int {
    identical(@get(at), if at == index { value } else { (old self).get(at) })
  }

  if edit @far is some(far) { far.put(index, value) } else { @far = Box.of(Far.of(index, value)) }
}

pub fn Outliers.remove(edit self, index: Int) {
  tested claim every at: Int {
    identical(@get(at), if at == index { :gap } else { (old self).get(at) })
  }

  edit far = @far else return
  if far.first == index == far.last { @far = none } else { far.remove(index) }
}

// Removes the elements from an index on.
pub fn Outliers.truncate(edit self, from: Int) {
  tested claim every at: Int {
    identical(@get(at), if at >= from { :gap } else { (old self).get(at) })
  }

  if @first_index() is some(first) and first >= from { @far = none }
  while @last_index() is some(last) and last >= from { @remove(last) }
}
