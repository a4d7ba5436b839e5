import random

import ../value { type_of }
import ../word { word_of }
import ./samples { is_same, tricky_values }

test "an array moves out of its slot, into a box and out again" {
  var array = Array.new(:bytes)
  for index in 0..3 { array.set(index, :int(1000)) }
  expect array.form is :short(_) and array.storage() == :ints
  array.set(3, :int(3))
  expect array.form is :packed(_)
  array.set(5, :int(5))
  expect array.form is :holey(_)
  array.set(4, :int(4))
  expect array.form is :packed(_) and array.get(2) == :int(1000) and array.get(5) == :int(5)
}

test "a long array that keeps reopening its only gap seldom moves out of its box" {
  var array = Array.new(:bytes), moves = 0
  expect array.append_words(:int, List.filled(20 * 512, 1)) == 20 * 512
  for index in 10_000..10_050 {
    array.set(index, :gap)
    array.set(index, :int(2))
    moves += Int(array.form is :packed(_))
  }

  expect moves == 5
}

test "an array's form never shows" (seed: u64, start: Storage) {
  set_time_limit(120s)
  var rng = random.new(seed), array = Array.new(start), plain = HoleyArray.new(start)
  usual = rng.choice(tricky_values) else :gap
  for _ in 0..60 {
    end = array.length()
    index =
      rng.choice([end, end, end, rng.below(end + 1), rng.below(end + 3), rng.below(90)]) else 0
    odd = if rng.below(2) == 0 { :gap } else { rng.choice(tricky_values) else :gap }
    value = if rng.below(10) == 0 { odd } else { usual }
    if rng.below(6) == 0 {
      length = rng.below(min(end + 2, 6))
      array.resize(length)
      plain.resize(length)
    } else if rng.below(6) == 0 and array.try_pop() is some(last) {
      expect is_same(last, plain.get(end - 1))
      plain.resize(end - 1)
    } else {
      is_distant = index - (array.elements().last()?.index else -1) > 65
      before = (array.cell_count(), array.storage())
      is_done = array.try_replace(index, value) or (index == end and array.try_push(value))
      if not is_done { array.set(index, value) }
      if is_distant { expect (array.cell_count(), array.storage()) == before }
      plain.set(index, value)
    }

    expect array.length() == plain.length and array.storage() == plain.storage()
    expect array.cell_count() == plain.cell_count()
    expect array.outlier_count() == plain.outlier_count()
    expect array.first_from(index)?.index == plain.first_from(index)?.index
    expect array.last_before(index)?.index == plain.last_before(index)?.index
    expect array.elements().size == plain.elements().size
    expect plain.elements().all(element => is_same(array.get(element.index), element.value))
  }
}

test "many stores at once are the same as one at a time" (seed: u64) {
  var rng = random.new(seed), array = Array.new(:bytes)
  for index in [0, 5, 20, rng.choice([20, 1000]) else 0] { array.set(index, :int(1)) }
  var plain = copy array
  for _ in 0..4 {
    value = rng.choice([Value.int(7), :int(7), :gap, rng.choice(tricky_values) else :gap]) else :gap
    indexes = List.filled_by(20, _ => rng.below(22))
    count = array.replace_words(indexes, type_of(value), List.filled(20, word_of(value)))
    for index in indexes[..count] { plain.set(index, value) }
    expect array.cell_count() == plain.cell_count() and array.storage() == plain.storage()
    expect (array.form is :packed(_)) == (plain.form is :packed(_))
    for index in 0..22 { expect is_same(array.get(index), plain.get(index)) }
    if indexes.get(count) is some(index) {
      array.set(index, value)
      plain.set(index, value)
    }
  }
}

fn Array.add_plainly(edit self, index: Int, amount: Int, first: Int) {
  @set(index, :int(if @get(index) is :int(n) { n + amount } else { first }))
}

test "many additions at once are the same as one at a time" (seed: u64) {
  var rng = random.new(seed), array = Array.new(:bytes), plain = Array.new(:bytes)
  for _ in 0..4 {
    start = rng.choice([0, 0, 150, 1 << 30]) else 0
    stride = rng.choice([1, 1, 3, 1000]) else 1
    width = rng.choice([5, 100, 300]) else 1
    indexes = List.filled_by(80, _ => start + rng.below(width) * stride)
    amounts = List.filled_by(80, _ => if rng.below(100) == 0 { 250 } else { rng.below(3) })
    firsts = List.filled_by(80, _ => rng.below(9))
    additions = Additions { indexes, amounts, firsts, fills_gaps: rng.below(4) > 0 }
    var done = 0
    while done < 80 {
      count = array.add_words(additions.after(done))
      if count == 0 {
        array.add_plainly(indexes[done], amounts[done], firsts[done])
      }

      for at in done..done + max(count, 1) {
        expect count == 0 or additions.fills_gaps or plain.get(indexes[at]) is not :gap
        plain.add_plainly(indexes[at], amounts[at], firsts[at])
      }

      done += max(count, 1)
      expect array.cell_count() == plain.cell_count() and array.storage() == plain.storage()
    }

    expect array.elements() == plain.elements() and array.length() == plain.length()
    expect array.outlier_count() == plain.outlier_count()
  }
}
