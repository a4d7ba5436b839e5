import random

import ./samples { is_same, tricky_values }

test "an array moves out of its slot, into a box and out again" {
  var array = Array.new(:bytes)
  for index in 0..3 { array.set(index, :int(1000)) }
  expect array.form is :short(_) and array.storage() == :ints
  array.set(3, :int(3))
  expect array.form is :packed(_)
  array.set(5, :int(5))
  expect array.form is :holey(_)
  array.set(4, :int(4))
  expect array.form is :packed(_) and array.get(2) == :int(1000) and array.get(5) == :int(5)
}

test "an array's form never shows" (seed: u64, start: Storage) {
  var rng = random.new(seed), array = Array.new(start), plain = HoleyArray.new(start)
  usual = rng.choice(tricky_values) else :gap
  for _ in 0..60 {
    end = array.length()
    index =
      rng.choice([end, end, end, rng.below(end + 1), rng.below(end + 3), rng.below(90)]) else 0
    odd = if rng.below(2) == 0 { :gap } else { rng.choice(tricky_values) else :gap }
    value = if rng.below(10) == 0 { odd } else { usual }
    if rng.below(6) == 0 {
      length = rng.below(min(end + 2, 6))
      array.resize(length)
      plain.resize(length)
    } else if rng.below(6) == 0 and array.try_pop() is some(last) {
      expect is_same(last, plain.get(end - 1))
      plain.resize(end - 1)
    } else {
      is_done = array.try_replace(index, value) or (index == end and array.try_push(value))
      if not is_done { array.set(index, value) }
      plain.set(index, value)
    }

    expect array.length() == plain.length and array.storage() == plain.storage()
    expect array.cell_count() == plain.cell_count()
    expect array.outlier_count() == plain.outlier_count()
    expect array.first_from(index)?.index == plain.first_from(index)?.index
    expect array.elements().size == plain.elements().size
    expect plain.elements().all(element => is_same(array.get(element.index), element.value))
  }
}
