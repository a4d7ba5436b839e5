import morph { CallFailed, Element, InvalidProgram, Machine, Value }
import morph/script {
  array_of, assign, call, evaluate, for_each, for_range, function, give_back, int, leave_loop,
  local, new_array, when,
}

import ./helpers { run }

const n = local("n")

test "a function can call itself" {
  var machine = Machine.new([
    function(
      "fibonacci",
      ["n"],
      [
        when(n.is_less_than(int(2)), [give_back(n)]),
        give_back(call("fibonacci", [n.minus(int(1))]).plus(call("fibonacci", [n.minus(int(2))]))),
      ],
    ),
  ])

  expect machine.call("fibonacci", [:int(15)]) == :int(610)
}

test "arguments keep their order, and each call has fresh variables" {
  var machine = Machine.new([
    function("main", [], [give_back(call("minus", [int(10), call("minus", [int(3), int(2)])]))]),
    function(
      "minus",
      ["a", "b"],
      [
        when(local("answer").has_type(:gap), [assign("answer", local("a").minus(local("b")))]),
        give_back(local("answer")),
      ],
    ),
  ])

  expect machine.call("main") == :int(9)
}

test "a function with hundreds of variables can call and be called" {
  count = each(1, 126, 127, 128, 300)
  variables = List.filled_by(count, number => assign("v{number}", n.plus(int(number))))
  var machine = Machine.new([
    function("narrow", ["n"], [give_back(call("wide", [n]))]),
    function(
      "wide",
      ["n"],
      [when(n.equals(int(0)), [give_back(n)])] + variables + [
        assign("rest", call("narrow", [n.minus(int(1))])),
        give_back(local("rest").plus(local("v{count - 1}"))),
      ],
    ),
  ])

  expect machine.call(each("narrow", "wide"), [:int(4)]) == :int(10 + 4 * (count - 1))
}

test "a function that turns out to be large, anywhere in a loop, lists each of its sites once" {
  count = each(55..65)
  variables = List.filled_by(count, number => assign("v{number}", new_array("late")))
  body = [
    assign("xs", new_array("early")),
    for_range("i", int(0), int(20), [local("xs").push(array_of([n], "batched"))]),
    for_range("i", int(0), int(2), [when(local("i").equals(n), [leave_loop()])] + variables),
    give_back(call("length", [local("xs")]).plus(local("i"))),
  ]

  var machine = Machine.new([
    function("length", ["xs"], [give_back(array_of([local("xs")], "first").at(int(0)).length())]),
    function("wide", ["n"], body),
  ])

  expect machine.call("wide", [:int(1)]) == :int(21)
  counts = machine.sites().map(site => "{site.label} {site.arrays_created}")
  expect counts.join(", ") == "first 1, early 1, batched 20" + ", late 1".repeat(count)
}

test "a function with many parameters can pass them to itself in another order" {
  count = each(8, 9, 40, 300)
  names = List.filled_by(count, number => "p{number}")
  rotated = List.filled_by(count, number => local(names[(number + 1) % count]))
  var machine = Machine.new([
    function("rotate", names + ["n"], [
      when(n.equals(int(0)), [give_back(int(0))]),
      give_back(call("rotate", rotated + [n.minus(int(1))]).times(int(10)).plus(local("p1"))),
    ]),
  ])

  arguments = List.filled_by(count, number => Value.int(number)) + [:int(4)]
  expect machine.call("rotate", arguments) == :int(4321)
}

test "a fault names the innermost function, and leaves the machine usable" {
  var machine = Machine.new([
    function("outer", ["xs", "n"], [local("xs").push(n), give_back(call("inner", [n]))]),
    function("inner", ["n"], [give_back(int(6).divided_by(n))]),
  ])

  xs = machine.new_array()
  expect machine.call("outer", [xs, :int(0)]) fails CallFailed { function: "inner", .. }
  expect machine.call("outer", [xs, :int(2)]) == :int(3) and machine.length(xs) == 2
}

test "a fault deep in a recursion leaves nothing in the variables of later calls" {
  count = each(3, 100, 300)
  (x, xs) = (local("x"), local("xs"))
  push_last = xs.push(local("v{count}"))
  body = [push_last] + List.filled_by(count, number => assign("v{number + 1}", n)) + [
    when(n.equals(int(0)), [give_back(int(1).divided_by(x))]),
    evaluate(call("f", [n.minus(int(1)), x, xs])),
    push_last,
  ]

  var machine = Machine.new([function("f", ["n", "x", "xs"], body)])
  array = machine.new_array()
  expect machine.call("f", [:int(2), :int(0), array]) fails CallFailed {
    fault: :division_by_zero,
    ..,
  }

  expect machine.length(array) == 3 and machine.elements(array).is_empty()
  expect machine.call("f", [:int(2), :int(1), array]) == :gap and machine.length(array) == 8
  expect machine.elements(array)
    == [Element { index: 6, value: :int(1) }, Element { index: 7, value: :int(2) }]
}

test "an array that only a waiting caller's loop holds isn't freed" {
  var machine = Machine.new([
    function(
      "main",
      [],
      [
        assign("n", int(0)),
        for_each("_", "item", array_of([int(1), int(2)]), [
          evaluate(call("churn")),
          assign("n", n.plus(local("item"))),
        ]),
        give_back(n),
      ],
    ),
    function("churn", [], [for_range("i", int(0), int(10_000), [evaluate(new_array())])]),
  ])

  expect machine.call("main") == :int(3)
}

test "a bad call is found when the program is loaded" {
  expect run([evaluate(call("missing"))]) fails InvalidProgram {
    mistake: :unknown_function("missing"),
    ..,
  }

  expect run([evaluate(call("main", [int(1)]))]) fails InvalidProgram {
    mistake: :wrong_argument_count("main"),
    ..,
  }
}
