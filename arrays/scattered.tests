import random

import ./bucket { bucket_size }
import ./samples { is_same, tricky_values }

fn expect_same(scattered: Scattered, model: Map<Int, Value>) {
  expect scattered.indexes().sorted() == model.keys().sorted() and scattered.count == model.size
  for index, value in model { expect is_same(scattered.get(index), value) }
}

test "indexes that all want one bucket overflow, and are still found" {
  var scattered = Scattered.new(16), model = Map<Int, Value>(), index = 0
  while model.size < 30 {
    index += 1
    if scattered.table.bucket_of(index) != 0 { continue }
    expect scattered.put(index, :int(index))
    model[index] = :int(index)
  }

  expect scattered.overflow.size == 30 - bucket_size
  expect_same(scattered, model)

  // The bucket now has room, which mustn't hide the ones that overflowed.
  for early in model.keys()[..bucket_size] {
    expect scattered.remove(early)
    _ = model.swap_remove(early)
  }

  amounts = [5, Int.max_value()]
  additions = Additions { indexes: [index, index], amounts, firsts: amounts, fills_gaps: true }
  expect scattered.add_words(additions, 0, index) == 1 and scattered.get(index) == :int(index + 5)

  expect not scattered.put(index, :float(0.5))
  model[index] = :float(0.5)
  expect_same(scattered, model)
}

test "a table keeps values of every storage as it grows" {
  var scattered = Scattered.new(), model = Map<Int, Value>()
  odd_one = each(Value.int(1), :int(-1), :float(-0.0))
  position = each(0, 30)
  for n in 0..200 {
    value: Value = if n == position { odd_one } else { :int(n) }
    expect scattered.put(n << 20, value)
    model[n << 20] = value
  }

  expect_same(scattered, model)
}

test "a table that only has floats keeps them as floats" {
  var scattered = Scattered.new()
  for n in 0..100 { _ = scattered.put(n << 20, :float(0.5)) }
  expect scattered.table.storage() == :floats
}

test "a table's storage is only as wide as its values since it was empty have needed" (seed: u64) {
  var rng = random.new(seed), scattered = Scattered.new(), widest = Storage.bytes
  for _ in 0..4 {
    values = List.filled_by(1 + rng.below(2), _ => rng.choice(tricky_values) else :gap)
    for _ in 0..rng.below(100) {
      value = rng.choice(values) else :gap
      widest = widest.after_storing(value, is_empty: scattered.count == 0)
      _ = scattered.put(rng.below(100) << 30, value)
      expect widest.covers(scattered.table.storage())
    }

    left = min(rng.below(3), scattered.count)
    for index in scattered.indexes()[left..] {
      expect scattered.remove(index)
      expect widest.covers(scattered.table.storage())
    }
  }
}

test "a table shrinks as it's emptied" {
  var scattered = Scattered.new()
  for n in 0..1000 { _ = scattered.put(n << 20, :int(1)) }
  for n in 1..1000 { expect scattered.remove(n << 20) }
  expect scattered.table.bucket_count() < 4 and scattered.get(0) == :int(1)
}

test "a table agrees with a Map" (seed: u64) {
  var rng = random.new(seed), scattered = Scattered.new(), model = Map<Int, Value>()
  for removals_in_8 in [1, 7, 3] {
    for _ in 0..200 {
      index = rng.below(150) << 30
      value = if rng.below(200) == 0 { rng.choice(tricky_values) else :gap } else { :int(7) }
      expect is_same(scattered.get(index), model.get(index) else :gap)
      if rng.below(8) < removals_in_8 {
        expect scattered.remove(index) == (model.swap_remove(index) is not none)
      } else {
        is_new = not scattered.try_replace(index, value) and scattered.put(index, value)
        expect is_new == not model.has(index)
        model[index] = value
      }
    }

    expect_same(scattered, model)
  }
}
