import morph { CallFailed, Element, Layout, Machine }
import morph/script { function }

test "the host's arrays take the narrowest storage too" {
  var machine = Machine.new([])
  array = machine.new_array([:int(0), :gap, :int(255)])
  expect machine.layout(array) == Layout { storage: :bytes, cell_count: 3, outlier_count: 0 }
  machine.set(array, 1 << 40, :float(0.5))
  expect machine.layout(array).is_sparse() and machine.length(array) == (1 << 40) + 1
  expect machine.get(array, 0) == :int(0) and machine.get(array, 1) == :gap
  expect machine.elements(array) == [
    Element { index: 0, value: :int(0) },
    Element { index: 2, value: :int(255) },
    Element { index: 1 << 40, value: :float(0.5) },
  ]
}

test "a bad index or array is refused, and changes nothing" {
  var machine = Machine.new([])
  array = machine.new_array()
  expect machine.set(array, -1, :int(1)) fails :bad_index(-1)
  expect machine.set(array, Int.max_value(), :int(1)) fails :bad_index(_)
  expect machine.get(array, -1) fails :bad_index(-1)
  expect machine.get(:int(0), 0) fails :wrong_type(:array, :int)
  expect machine.length(array) == 0
}

test "a freed array is refused everywhere, even once its slot is reused" {
  var machine = Machine.new([function("ignore", ["x"], [])])
  freed = machine.new_array([:int(1)])
  machine.release(freed)
  expect machine.release(freed) fails :not_kept
  machine.collect()
  other = machine.new_array([:int(2)])
  expect machine.get(freed, 0) fails :unknown_array
  expect machine.set(other, 0, freed) fails :unknown_array
  expect machine.new_array([freed]) fails :unknown_array
  expect machine.keep(freed) fails :unknown_array
  expect machine.release(freed) fails :unknown_array
  expect machine.call("ignore", [freed]) fails CallFailed { fault: :unknown_array, .. }
}

test "a text that this machine never saw is refused" {
  var machine = Machine.new([]), other = Machine.new([])
  expect machine.new_array([other.text("stray")]) fails :unknown_text
}

test "a nested array lasts while it's held or kept" {
  var machine = Machine.new([])
  inner = machine.new_array([:int(7)])
  outer = machine.new_array([inner])
  machine.release(inner)
  machine.collect()
  machine.keep(machine.get(outer, 0))
  machine.release(outer)
  machine.collect()
  expect machine.array_count() == 1 and machine.get(inner, 0) == :int(7)
}

test "released arrays are freed without being asked" {
  var machine = Machine.new([])
  for _ in 0..20_000 { machine.release(machine.new_array()) }
  expect machine.array_count() < 10_000
}

test "a collection that comes while an array is being created spares its items" {
  var machine = Machine.new([])
  first = machine.new_array()
  var chain = first
  for _ in 0..20_000 {
    machine.release(chain)
    chain = machine.new_array([chain])
  }

  expect machine.array_count() == 20_001 and machine.length(first) == 0
}
