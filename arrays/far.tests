import random

import ./samples { is_same, tricky_values }

const billion = 1_000_000_000

test "outliers that lie close together get a window, and a distant write doesn't stretch it" {
  var far = Far.of(billion, :int(1))
  for n in 1..200 { far.put(billion + n * 37 % 200, :int(1)) }
  cell_count = far.parts.window.cell_count()
  expect cell_count > 150 and far.count() == 200
  for n in 2..100 { far.put(n * billion, :int(1)) }
  expect far.parts.window.cell_count() == cell_count
}

test "a window is given up with most of its elements" {
  var far = Far.of(billion, :int(1))
  for n in 1..200 { far.put(billion + n, :int(n)) }
  for n in 1..199 { far.remove(billion + n) }
  expect far.parts.window.cell_count() == 0 and far.get(billion + 199) == :int(199)
}

test "a window follows a queue" {
  var far = Far.of(billion, :int(0))
  for n in 1..1000 {
    far.put(billion + n, :int(n))
    if n >= 10 { far.remove(billion + n - 10) }
  }

  expect far.parts.window.count() == 10 and far.parts.window.cell_count() <= 160
  expect far.first == billion + 990 and far.get(far.first) == :int(990)
}

test "the gaps before a window's first element aren't used or searched again" {
  var far = Far.of(billion, :int(1))
  for n in 1..200 { far.put(billion + n, :int(n)) }
  for n in 0..100 { far.remove(billion + n) }
  far.put(billion, :int(7))
  expect far.parts.window.first == billion + 100 and far.parts.table.elements.count == 1
  expect far.get(billion) == :int(7) and far.first_from(billion + 1) == billion + 100
  expect far.last_before(each(billion + 1, billion + 50, billion + 100)) == billion
}

test "outliers agree with a Map" (seed: u64) {
  var rng = random.new(seed), far = Far.of(billion, :int(1))
  var model = Map.of_pairs([(billion, Value.int(1))])
  for _ in 0..10 {
    first = rng.choice([billion, billion, far.first, far.last, billion + rng.below(300)]) else 0
    stride = rng.choice([1, 1, -1, -1, 3, 20, 1000]) else 1
    value = rng.choice([Value.int(7), :int(7), :gap, :gap, rng.choice(tricky_values) else :gap])
    for n in 0..(rng.choice([1, 10, 100]) else 1) {
      index = first + n * stride
      if value is some(item) and item is not :gap {
        if not far.try_replace(index, item) { far.put(index, item) }
        model[index] = item
      } else if model.size > 1 {
        far.remove(index)
        _ = model.swap_remove(index)
      }
    }

    indexes = model.keys().sorted()
    expect far.first == indexes.first() and far.last == indexes.last()
    expect far.count() == model.size and far.parts.window.cell_count() <= 16 * model.size
    if rng.below(2) == 0 { continue }  // A search would keep the order from being dropped.

    var from = 0
    for index in indexes {
      expect far.first_from(from) == index and is_same(far.get(index), model.get(index) else :gap)
      from = index + 1
    }

    expect far.first_from(from) is none

    var end = Int.max_value()
    for index in reverse indexes {
      expect far.last_before(end) == index and far.last_before(index + 1) == index
      end = index
    }

    expect far.last_before(end) is none

    var listed = List<Int>(), some_indexes = [0; 50]
    while listed.size < indexes.size {
      count = far.list_indexes((listed.last() else -1) + 1, edit some_indexes)
      expect count > 0
      listed.extend(some_indexes[..count])
    }

    expect listed == indexes
  }
}
