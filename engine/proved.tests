// The claims only cover calls that return.
test "a loop that converts its array, removes an element and adds a far one runs to its end" {
  var heap = Heap.new(0)
  id = heap.create(none)
  heap.push_all(id, :int, [1, 2, 3, 4])
  passes: List<List<Store>> = [
    [Store { array: id, index: 0, value: :float(0.5) }, Store { array: id, index: 2, value: :gap }],
    [Store { array: id, index: 1 << 40, value: :int(5) }],
  ]

  expect visits_of(id, passes, edit heap) == [0, 1, 3, 1 << 40]
}
