test "outliers are found in order of index, however they arrived" {
  var outliers = Outliers.new()
  for index in [1 << 40, 7, 500] { outliers.put(index, :int(index)) }
  expect outliers.first_index() == 7 and outliers.last_index() == 1 << 40
  expect outliers.first_from(8) == Element { index: 500, value: :int(500) }
  expect outliers.first_from(500)?.index == 500 and outliers.first_from((1 << 40) + 1) is none
  expect outliers.last_before(1 << 40) == Element { index: 500, value: :int(500) }
  expect outliers.last_before(500)?.index == 7 and outliers.last_before(7) is none
  expect outliers.get(7) == :int(7) and outliers.get(8) == :gap
}

test "the box is dropped with its last element" {
  var outliers = Outliers.new()
  for index in [3, 9, 27] { outliers.put(index, :int(0)) }
  outliers.truncate(9)
  expect outliers.count() == 1
  outliers.remove(3)
  expect outliers.far is none
}
