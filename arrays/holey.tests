import random

import ./samples { is_same, tricky_values }

fn counting_array(count: Int) -> HoleyArray {
  var array = HoleyArray.new(:bytes)
  for index in 0..count { array.set(index, :int(index % 256)) }
  array
}

test "a distant write allocates no cells, and converts none" {
  var array = counting_array(1000)
  index = each(1065, 1500, 1 << 40, Int.max_value() - 1)
  array.set(index, :float(0.5))
  expect array.cell_count() == 1000 and array.outlier_count() == 1 and array.storage() == :bytes
  expect array.get(index) == :float(0.5) and array.get(index - 1) == :gap
  expect array.length == index + 1
}

test "a write into the middle of a huge gap adds no cells" {
  var array = counting_array(1000)
  for n in 0..1000 { array.set((1 << 40) + n, :int(1)) }
  array.set(each(1065, 1 << 39, (1 << 40) - 100), :float(0.5))
  expect array.cell_count() == 1000 and array.outlier_count() == 1001 and array.storage() == :bytes
}

test "a write into a gap turns the array dense if it makes the outliers fill one cell in 4" {
  var array = HoleyArray.new(:bytes)
  for index in 301..401 { array.set(index, :int(1)) }
  expect array.cell_count() == 0
  array.set(150, :int(1))
  expect array.cell_count() == 401 and array.outlier_count() == 0
}

test "a small gap stays dense" {
  var array = counting_array(1000)
  array.set(1064, :int(0))
  expect array.cell_count() == 1065 and array.outlier_count() == 0
}

test "many small gaps make an array sparse" {
  var array = HoleyArray.new(:bytes)
  for n in 0..1000 { array.set(n * 60, :int(1)) }
  expect array.cell_count() < 100
}

test "an array that's filled backward ends up dense and narrow" {
  var array = HoleyArray.new(:bytes)
  for index in reverse 0..1000 { array.set(index, :int(index % 256)) }
  expect array.outlier_count() == 0 and array.storage() == :bytes
  expect List.filled_by(1000, index => array.get(index) == :int(index % 256)).all(ok => ok)
}

test "an array that loses most of its elements gives up their cells" {
  var array = counting_array(1000)
  for index in 1..999 { array.set(index, :gap) }
  expect array.cell_count() == 0 and array.outlier_count() == 2
  expect array.get(0) == :int(0) and array.get(999) == :int(999 % 256) and array.length == 1000
}

test "growing adds gaps, and doesn't bring back what was cut off" {
  var array = counting_array(10)
  array.set(1 << 40, :int(1))
  array.resize(5)
  array.resize(1 << 50)
  expect array.cell_count() == 5 and array.outlier_count() == 0
  expect array.get(5) == :gap and array.get(1 << 40) == :gap
}

// The plain version: a hash map, with no storages at all.
type Model { elements: Map<Int, Value> = Map(), length: Int = 0, ever_stored: List<Value> = [] }

fn Model.set(edit self, index: Int, value: Value) {
  if value is :gap { _ = @elements.swap_remove(index) } else { @elements[index] = value }
  if value is not :gap and not @ever_stored.any(each => is_same(each, value)) {
    @ever_stored.push(value)
  }

  @length = max(@length, index + 1)
}

fn Model.resize(edit self, length: Int) {
  @elements.retain((index, _) => index < length)
  @length = length
}

// Whether the values that were stored give an array a reason to have changed to this storage.
fn Model.calls_for(self, storage: Storage) -> Bool {
  values = @ever_stored
  match storage {
    :bytes => values.any(value => value is :int(0..=255))
    :floats => values.any(value => value is :float(_))
    :ints => values.any(value => value is :int(n) and not 0 <= n <= 255)
    :mixed =>
      not values.all(value => value is :int(_)) and not values.all(value => value is :float(_))
  }
}

fn expect_same(edit array: HoleyArray, model: Model) {
  expect array.length == model.length
  var from = 0
  for index in model.elements.keys().sorted() {
    stored = model.elements.get(index) else panic("it's a key")
    found = array.first_from(from)
    expect found is some(next) and next.index == index and is_same(next.value, stored)
    expect is_same(array.get(index), stored)
    expect model.elements.has(index + 1) or array.get(index + 1) == :gap
    from = index + 1
  }

  expect array.first_from(from) is none
  expect array.elements().map(element => element.index) == model.elements.keys().sorted()
  expect array.dense.element_count() + array.outlier_count() == model.elements.size
  expect array.cell_count() <= 8 * model.elements.size + 64
}

const distant_skips = [65, 66, 1000, 1 << 50]

// Runs of writes are what push an array over its thresholds, so each step makes one.
test "an array agrees with a hash map" (seed: u64, start: Storage) {
  set_time_limit(120s)
  var rng = random.new(seed), array = HoleyArray.new(start), model = Model {}
  usual = rng.choice(tricky_values) else :gap
  for _ in 0..12 {
    first = rng.choice([0, rng.below(100), rng.below(400), array.cell_count(), 1 << 40]) else 0
    if rng.below(8) == 0 {
      for _ in 0..rng.below(100) {
        last = array.try_pop() else break
        expect is_same(last, model.elements.get(model.length - 1) else :gap)
        model.resize(model.length - 1)
      }
    } else if rng.below(8) == 0 {
      array.resize(first)
      model.resize(first)
    } else {
      stride = rng.choice([1, 1, 1, -1, -1, 2, 5, 9, 65]) else 1
      value = rng.choice([usual, usual, :gap, :gap, rng.choice(tricky_values) else :gap]) else :gap
      for n in 0..(rng.choice([1, 10, 120]) else 1) {
        index = first + n * stride
        if index < 0 { break }
        is_done =
          array.try_replace(index, value) or (index == array.length and array.try_push(value))
        if not is_done { array.set(index, value) }
        model.set(index, value)
      }
    }

    expect_same(edit array, model)
    expect array.storage() == start or model.calls_for(array.storage())

    var stretched = copy array
    last = model.elements.keys().max() else -1
    stretched.set(last + distant_skips[rng.below(distant_skips.size)] + 1, usual)
    expect stretched.cell_count() == array.cell_count() and stretched.storage() == array.storage()
  }
}

test "reading many integers gives what reading each does, and stops at anything else" (seed: u64) {
  var rng = random.new(seed), array = HoleyArray.new(:bytes)
  top = rng.choice([256, 1000]) else 0
  parts = [(0, 2), (5000, 2), (1 << 30, 1 << 30)]  // Cells, a window and the hash table.
  for (start, stride) in parts {
    for n in 0..12 { array.set(start + n * stride, :int(rng.below(top))) }
  }

  for (start, stride) in parts {
    // The window is made from the first five of its run.
    var indexes = List.filled_by(8, _ => start + rng.below(5) * stride), words = [0; 9]
    indexes.push(rng.choice([-1, Int.min_value(), start + 1, Int.max_value()]) else 0)
    expect array.read_ints(indexes, edit words) == 8
    for at in 0..8 { expect array.get(indexes[at]) == :int(words[at]) }
  }
}
