// The elements of a sparse array that lie too far out to be given cells, in order of index.

import sorted { SortedMap }

import ../value { Value }
import ./dense { Dense }

pub data Element { index: Int, value: Value }

// Most arrays have no outliers, so the map is boxed and only exists while it has some.
pub type Outliers { map: Box<SortedMap<Int, Value>>? }
  claim if @map is some(map) {
    map.is_valid() and every entry in map.entries() { entry.value is not :gap }
  }

pub fn Outliers.new() -> Outliers {
  claim every at: Int { result.get(at) is :gap }

  Outliers { map: none }
}

pub fn Outliers.count(self) -> Int {
  if @map is some(map) { map.size } else { 0 }
}

pub fn Outliers.get(self, index: Int) -> Value {
  map = @map else return :gap
  map.get(index) else :gap
}

pub fn Outliers.first_from(self, index: Int) -> Element? {
  claim if result is some(found) {
    found.index >= index and found.value is not :gap and identical(found.value, @get(found.index))
  }

  claim every at: Int {
    if at >= index and @get(at) is not :gap { result is some(found) and found.index <= at }
  }

  map = try @map
  entry = try map.iter().at_least(index).first()
  Element { index: entry.key, value: entry.value }
}

pub fn Outliers.first_index(self) -> Int? {
  claim every at: Int {
    if @get(at) is not :gap { result is some(first) and first <= at }
  }

  (try @map).first()?.key
}

pub fn Outliers.last_index(self) -> Int? {
  claim if result is some(last) { @get(last) is not :gap }
  claim every at: Int {
    if @get(at) is not :gap { result is some(last) and at <= last }
  }

  (try @map).last()?.key
}

pub fn Outliers.each_value(self, visit: fn(Value)) {
  map = @map else return
  for entry in map.iter() { visit(entry.value) }
}

pub fn Outliers.copy_into(self, edit dense: Dense) {
  claim every at: Int {
    identical(
      dense.value_at(at),
      if @get(at) is :gap { (old dense).value_at(at) } else { @get(at) },
    )
  }

  map = @map else return
  for entry in map.iter() {
    invariant every later in _rest.entries() {
      identical(later.value, @get(later.key)) and later.value is not :gap
    }

    invariant every at: Int {
      if @get(at) is :gap {
        identical(dense.value_at(at), (old dense).value_at(at))
      } else {
        identical(dense.value_at(at), @get(at)) or any later in _rest.entries() { later.key == at }
      }
    }

    dense.put(entry.key, entry.value)
  }
}

pub fn Outliers.put(edit self, index: Int, value: Value) {
  require value is not :gap
  claim every at: Int {
    identical(@get(at), if at == index { value } else { (old self).get(at) })
  }

  if @map is none { @map = Box.of(SortedMap<Int, Value>.new()) }
  if edit @map is some(map) { _ = map.put(index, value) }
}

pub fn Outliers.remove(edit self, index: Int) {
  claim every at: Int {
    identical(@get(at), if at == index { :gap } else { (old self).get(at) })
  }

  edit map = @map else return
  _ = map.remove(index)
  if map.is_empty() { @map = none }
}

// Removes the elements from an index on.
pub fn Outliers.truncate(edit self, from: Int) {
  claim every at: Int {
    identical(@get(at), if at >= from { :gap } else { (old self).get(at) })
  }

  while @last_index() is some(last) and last >= from {
    invariant every at: Int { at >= from or identical(@get(at), (old self).get(at)) }

    @remove(last)
  }
}
