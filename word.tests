import ./arrays/samples { is_same, tricky_values }
import ./value { type_of }

test "a tricky value can be put back together" {
  value = each(tricky_values)
  expect is_same(value_of(type_of(value), word_of(value)), value)
}

test "so can any other" (value: Value) {
  expect is_same(value_of(type_of(value), word_of(value)), value)
}
