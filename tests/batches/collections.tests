// Batches don't keep garbage from being freed.

import morph { Machine, plans_of }
import morph/script {
  array_of, assign, for_range, function, give_back, int, local, new_array, when,
}

test "a batched loop pauses for collections, which spare what it still holds" {
  i = local("i")
  body = [
    assign("held", array_of([array_of([int(7)])])),
    for_range("i", int(0), int(50_000), [assign("x", array_of([i, i]))]),
    // Creating an array here would start a collection, and hide that the loop hadn't.
    give_back(local("held").at(int(0)).at(int(0)).plus(local("x").at(int(1)))),
  ]

  var machine = Machine.new([function("main", [], body)])
  expect plans_of(machine) is [plan] and plan.literals.size == 1
  expect machine.call("main") == :int(7 + 49_999)
  expect machine.array_count() < 8000
}

test "the elements that batches store count toward the next collection" {
  i = local("i")
  xs = local("xs")
  key = i.times(int(7919)).remainder(int(10_000)).times(int(1 << 30))
  store = each(
    xs.push(i),
    xs.set(i, i),
    xs.set(key, i),
    when(xs.at(key).has_type(:gap), [xs.set(key, int(1))], [xs.set(key, xs.at(key).plus(int(1)))]),
  )

  fill = [assign("xs", new_array()), for_range("i", int(0), int(10_000), [store])]
  var machine = Machine.new([function("main", [], [for_range("k", int(0), int(20), fill)])])
  expect plans_of(machine).size == 1
  _ = machine.call("main")
  expect machine.array_count() <= 9
}
