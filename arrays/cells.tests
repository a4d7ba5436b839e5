import ./samples { is_same, tricky_values }
import ./storage { narrowest_for }

test "any two values read back exactly after a conversion" {
  first = each(tricky_values)
  second = each(tricky_values)
  var cells = Cells.new(narrowest_for(first))
  expect cells.try_push(first)
  cells.make_fit(second)
  expect cells.try_push(second)
  expect cells.get(0) is some(a) and is_same(a, first)
  expect cells.get(1) is some(b) and is_same(b, second)
  expect cells.get(2) is none and cells.get(-1) is none
}

test "a value that doesn't fit is refused, and not cut down" {
  var cells = Cells.bytes([7])
  expect not cells.try_set(0, :int(256)) and not cells.try_push(:float(1.0))
  expect not cells.try_set(1, :int(1))
  expect cells == :bytes([7])
}

test "a long run turns mixed without losing a value, and can still be changed" {
  first = each(Value.int(7), :int(-7), :float(-0.0))
  second = each(tricky_values)
  var cells = Cells.new(narrowest_for(first))
  for _ in 0..min_tagged_count { expect cells.try_push(first) }
  cells.convert_to(:mixed)
  expect cells is :tagged(_) and cells.storage() == :mixed
  expect cells.try_set(1, second) and cells.try_push(second) and not cells.try_push(:gap)
  expect cells.pop() is some(last) and is_same(last, second)
  cells.resize(2)
  expect cells.get(0) is some(a) and is_same(a, first)
  expect cells.get(1) is some(b) and is_same(b, second) and cells.get(2) is none
}
