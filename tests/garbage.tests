// Dropped arrays don't pile up as a script stores, and those that it can reach are never freed.

import morph { Machine }
import morph/script {
  Statement, array_of, assign, for_each, for_range, function, give_back, int, local, new_array,
}

import ./helpers { run }

const i = local("i")
const row = local("row")
const total = local("total")

fn push_to_row(count: Int) -> Statement {
  for_range("i", int(1000), int(1000 + count), [row.push(i)])
}

test "the rows that a host has released are freed as a script fills the others" {
  var machine = Machine.new([function("fill", ["row"], [push_to_row(100_000)])])
  for array in List.filled_by(20, _ => machine.new_array()) {
    _ = machine.call("fill", [array])
    machine.release(array)
  }

  expect machine.array_count() <= 3
}

test "the host's own get and set free nothing" {
  var machine = Machine.new([])
  array = machine.new_array()
  machine.release(machine.new_array())
  for index in 0..200_000 { machine.set(array, index, :int(index)) }
  expect machine.get(array, 7) == :int(7) and machine.array_count() == 2
}

test "a loop's array isn't freed as its passes store, though no variable holds it" {
  set_time_limit(120s)
  literal = array_of([1, 2, 3].map(n => array_of([int(n)])))
  answer = run([
    assign("row", new_array()),
    assign("total", int(0)),
    for_each("k", "x", literal, [
      push_to_row(5_000_000),
      assign("total", total.plus(local("x").at(int(0)))),
    ]),
    give_back(total),
  ])

  expect answer == :int(6)
}
