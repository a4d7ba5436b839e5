// Runs a program with batches and quick forms and without them, and compares all that a host can
// see, down to faults, layouts and what the sites have learned.

import morph { Machine, Value, hasten_collection, slow_down }
import morph/script {
  Function, Statement, array_of, assign, for_range, function, give_back, int, local, new_array,
}

// The program's "main" takes xs, ys and rows. Each list becomes an array in rows, and the first two
// are xs and ys. xs also gets an element at each far index.
pub data Inputs {
  lists: List<List<Value>>,
  far_indexes: List<Int> = [],
  // How much weight the machine that has batches adds before its first collection.
  allowance: Int? = none,
}

// The second call starts with what the first left in the arrays and taught the sites.
pub fn expect_same_either_way(program: [Function], inputs: Inputs) {
  var machine = Machine.new(program), slow = Machine.new(program)
  slow_down(edit slow)
  arrays = arguments(edit machine, inputs)
  slow_arrays = arguments(edit slow, inputs)
  if inputs.allowance is some(weight) { hasten_collection(edit machine, weight) }
  for _ in 0..2 {
    expect outcome(edit machine, arrays) == outcome(edit slow, slow_arrays)
    expect machine.sites() == slow.sites()
  }
}

// Does that for a loop on i, with 60 bytes in xs and in ys. It also compares the variables a, b and
// c, which start as 0. The function "make" gives back an empty array.
pub fn expect_same_loop(setup: [Statement], pass: [Statement], pass_count: Int = 30) {
  names: List<Text> = ["a", "b", "c"]
  body = names.map(name => assign(name, int(0))) + setup + [
    for_range("i", int(0), int(pass_count), pass),
    give_back(array_of(names.map(name => local(name)))),
  ]

  program = [
    function("make", [], [give_back(new_array())]),
    function("main", ["xs", "ys", "rows"], body),
  ]

  bytes = List.filled_by(60, n => Value.int(n))
  expect_same_either_way(program, Inputs { lists: [bytes, bytes] })
}

fn arguments(edit machine: Machine, inputs: Inputs) -> List<Value> {
  arrays = inputs.lists.map(items => machine.new_array(items))
  for index in inputs.far_indexes { machine.set(arrays[0], index, :int(index % 7)) }
  [arrays[0], arrays[1], machine.new_array(arrays)]
}

// Unlike ==, the text tells the two zeros apart, and finds NaN equal to itself. An array that was
// already seen is given by its number, since a loop can nest one in exponentially many ways.
fn describe(machine: Machine, value: Value, edit seen: Map<Text, Int>) -> Text {
  if value is not :array(_) { return "{value}" }
  if seen.get("{value}") is some(number) { return "#{number}" }
  seen["{value}"] = seen.size
  elements =
    machine.elements(value).map(each => "{each.index}: {describe(machine, each.value, edit seen)}")
  "{machine.layout(value)} {machine.length(value)} {elements.join(", ")}."
}

fn outcome(edit machine: Machine, arrays: [Value]) -> Text {
  var seen = Map<Text, Int>()
  answer = machine.call("main", arrays) catch failure {
    return "{failure} {describe(machine, arrays[2], edit seen)}"
  }

  "{describe(machine, answer, edit seen)} {describe(machine, arrays[2], edit seen)}"
}
