// The claims only cover calls that return.
test "a loop that converts its array, removes an element and adds a far one runs to its end" {
  var heap = Heap.new(0)
  id = heap.create(none)
  heap.push_all(id, :int, [1, 2, 3, 4])
  passes: List<List<Store>> = [
    [Store { array: id, index: 0, value: :float(0.5) }, Store { array: id, index: 2, value: :gap }],
    [Store { array: id, index: 1 << 40, value: :int(5) }],
  ]

  expect visits_of(id, passes, edit heap) == [0, 1, 3, 1 << 40]
}

test "so does a backward loop that converts it, removes an element and adds one below" {
  var heap = Heap.new(0)
  id = heap.create(none)
  heap.push_all(id, :int, [1, 2, 3])
  heap.set(id, 1 << 40, :int(4))
  passes: List<List<Store>> = [
    [Store { array: id, index: 0, value: :float(0.5) }, Store { array: id, index: 1, value: :gap }],
    [Store { array: id, index: 1, value: :int(5) }, Store { array: id, index: 9, value: :int(6) }],
  ]

  expect backward_visits_of(id, passes, edit heap) == [1 << 40, 2, 1, 0]
  (forward, backward) = seen_both_ways(id, edit heap)
  expect forward.size == 5 and backward == forward.reversed()
}
