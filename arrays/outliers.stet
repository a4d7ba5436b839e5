// The elements of a sparse array that lie too far out to be given cells, in order of index.

import sorted { SortedMap }

import ../value { Value }

pub data Element { index: Int, value: Value }

// Most arrays have no outliers, so the map is boxed and only exists while it has some.
pub type Outliers { map: Box<SortedMap<Int, Value>>? }

pub fn Outliers.new() -> Outliers { Outliers { map: none } }
pub fn Outliers.is_empty(self) -> Bool { @map is none }

pub fn Outliers.count(self) -> Int {
  if @map is some(map) { map.size } else { 0 }
}

pub fn Outliers.get(self, index: Int) -> Value {
  map = @map else return :gap
  map.get(index) else :gap
}

pub fn Outliers.first_from(self, index: Int) -> Element? {
  map = try @map
  entry = try map.iter().at_least(index).first()
  Element { index: entry.key, value: entry.value }
}

pub fn Outliers.first_index(self) -> Int? { (try @map).first()?.key }
pub fn Outliers.last_index(self) -> Int? { (try @map).last()?.key }

// Visits the elements in order of index.
pub fn Outliers.each(self, visit: fn(Int, Value)) {
  map = @map else return
  for entry in map.iter() { visit(entry.key, entry.value) }
}

pub fn Outliers.put(edit self, index: Int, value: Value) {
  if @map is none { @map = Box.of(SortedMap<Int, Value>.new()) }
  if edit @map is some(map) { _ = map.put(index, value) }
}

pub fn Outliers.remove(edit self, index: Int) {
  edit map = @map else return
  _ = map.remove(index)
  if map.is_empty() { @map = none }
}

// Removes the elements from an index on.
pub fn Outliers.truncate(edit self, from: Int) {
  while @last_index() is some(last) and last >= from { @remove(last) }
}
