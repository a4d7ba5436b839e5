// Loops that go over an array from its end.

import morph { Machine }
import morph/script {
  Statement, array_of, assign, for_each, for_each_backward, function, gap, give_back, int,
  leave_loop, local, new_array, when,
}

import ./caller { Caller }
import ./helpers { items_of }

const xs = local("xs")
const i = local("i")
const x = local("x")
const seen = local("seen")

// `passes` has each pass's value and index, as in "5@0". `left` is what the array ends up with.
data Outcome { passes: Text, left: Text }

// Loops backward over an array that's given in words, as in `5 _ 2.5 pear`.
fn outcome(words: Str, body: [Statement] = []) -> Outcome {
  visit = for_each_backward("i", "x", xs, [seen.push(array_of([x, i]))] + body)
  machine = Machine.new([function("main", ["xs", "seen"], [visit])])
  var caller = Caller { machine, is_script: true }
  (array, log) = (caller.array(words), caller.array(""))
  _ = caller.call("main", [array, log])
  passes = caller.machine.elements(log).map(pass => caller.show(pass.value).replace(" ", "@"))
  Outcome { passes: passes.join(" "), left: caller.show(array) }
}

fn on_first_pass(take body: List<Statement>) -> Statement {
  when(seen.length().equals(int(1)), body)
}

test "a backward loop starts at the highest index, and gives a gap no pass" {
  expect outcome("5 _ 0 2.5 x").passes == "x@4 2.5@3 0@2 5@0"
  expect outcome("_ 5 _ _").passes == "5@1"
}

test "a backward loop over no elements leaves its variables as they were" {
  expect items_of([
    assign("i", int(7)),
    assign("x", int(8)),
    for_each_backward("i", "x", each(new_array(), array_of([gap(), gap()])), [assign("i", int(0))]),
    give_back(array_of([i, x])),
  ]) == [:int(7), :int(8)]
}

test "a backward loop over anything but an array is a fault" {
  var machine = Machine.new([function("main", [], [for_each_backward("i", "x", int(5), [])])])
  message = "{machine.call("main")}" catch failure { "{failure.fault}" }
  expect message == "expected array but found int"
}

test "a backward loop can remove elements as it meets them" {
  remove_negative = when(x.is_less_than(int(0)), [xs.remove(i, i.plus(int(1)))])
  expect outcome("3 -1 -2 4 -5", [remove_negative])
    == Outcome { passes: "-5@4 4@3 -2@2 -1@1 3@0", left: "3 4" }
}

test "a backward loop doesn't go back for what's pushed" {
  expect outcome("10 20 30", [xs.push(x)])
    == Outcome { passes: "30@2 20@1 10@0", left: "10 20 30 30 20 10" }
}

test "a backward loop sees what's stored below its place" {
  change = on_first_pass([xs.set(int(1), int(20)), xs.set(int(2), gap())])
  expect outcome("10 _ 30 40", [change]).passes == "40@3 20@1 10@0"
}

test "a backward loop goes on by index when its array is cut short or moved up" {
  expect outcome("10 20 30 40", [on_first_pass([xs.resize(int(1))])]).passes == "40@3 10@0"
  expect outcome("10 20 30 40", [xs.resize(int(0))]).passes == "40@3"
  expect outcome("10 20 30 40", [on_first_pass([xs.insert(int(0), int(5))])]).passes
    == "40@3 20@2 10@1 5@0"
}

test "a backward loop's variables keep their last values, whether or not it's left early" {
  (wanted, index) = each((7, 2), (1, 0))
  expect items_of([
    for_each_backward("i", "x", array_of([7, 8, 7, 9].map(n => int(n))), [
      when(x.equals(int(wanted)), [leave_loop()]),
    ]),
    give_back(array_of([i, x])),
  ]) == [:int(index), :int(7)]
}

test "a backward loop isn't moved by assigning to its variables, or to its array's" {
  change = each(assign("i", int(0)), assign("x", int(0)), assign("xs", new_array()))
  expect outcome("7 8 7 9", [change]).passes == "9@3 7@2 8@1 7@0"
}

test "a backward loop's array is worked out once" {
  expect items_of([
    assign("xs", array_of([array_of([int(1)]), array_of([int(2), int(3)])])),
    assign("seen", new_array()),
    for_each_backward("i", "x", xs.pop(), [seen.push(x)]),
    seen.push(xs.length()),
    give_back(seen),
  ]) == [:int(3), :int(2), :int(1)]
}

test "a backward loop can hold a forward one over the same array" {
  values = items_of([
    assign("xs", array_of([int(1), int(2)])),
    assign("seen", new_array()),
    for_each_backward("i", "x", xs, [
      for_each("j", "y", xs, [seen.push(x), seen.push(local("y"))]),
    ]),
    give_back(seen),
  ])

  expect values.map(value => "{value}").join(" ") == "2 1 2 2 1 1 1 2"
}
