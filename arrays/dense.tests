import ./samples { is_same, tricky_values }

test "a gap isn't zero, and doesn't widen the storage" {
  value = each(tricky_values)
  var dense = Dense.new(:bytes)
  dense.put(2, value)
  expect dense.storage() == narrowest_for(value)
  expect dense.get(0) == :gap and dense.get(1) == :gap and dense.get(3) is none
  expect dense.get(2) is some(found) and is_same(found, value)
  expect dense.element_count() == 1
}

test "gaps stay gaps through each conversion" {
  var dense = Dense.new(:bytes)
  dense.put(1, :int(0))
  dense.put(3, :int(1000))
  expect dense.storage() == :ints
  dense.put(4, :float(0.0))
  expect dense.storage() == :mixed
  expect List.filled_by(5, at => dense.get(at) else :bool(false))
    == [:gap, :int(0), :gap, :int(1000), :float(0.0)]
}

test "a removed element doesn't come back when the cells grow again" {
  var dense = Dense.new(:bytes)
  for index in 0..4 { dense.put(index, :int(9)) }
  dense.remove(2)
  dense.remove(3)
  expect dense.cell_count() == 2 and dense.element_count() == 2
  dense.put(4, :int(1))
  expect dense.get(2) == :gap and dense.get(3) == :gap and dense.element_count() == 3
}

test "once its last element is gone, it takes the narrowest storage for the next" {
  var dense = Dense.new(:ints)
  dense.put(5, :int(1000))
  dense.remove(5)
  dense.put(0, :float(0.5))
  expect dense.storage() == :floats
}

test "a backward search passes gaps, and may start past the last cell" {
  var dense = Dense.new(:bytes)
  expect dense.last_before(Int.max_value()) is none
  for index in [2, 3, 300] { dense.put(index, :int(0)) }
  expect dense.last_before(each(301, Int.max_value())) == 300
  expect dense.last_before(300) == 3 and dense.last_before(3) == 2
  expect dense.last_before(2) is none and dense.last_before(0) is none
}
