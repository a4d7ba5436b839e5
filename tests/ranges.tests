// Slice, splice, fill, find and sort, for scripts and for the host.

import morph { Layout, Value }

import ./caller { Caller, either_caller }

const operations: List<Text> = ["find", "fill"]
const trillion = 1_000_000_000_000

test "find gives the lowest index in the range with an equal value, or a gap" {
  var caller = either_caller()
  xs = caller.array("_ _ 0 _ _ _ _")
  expect caller.apply("find", xs, 0, 7, :float(0.0)) == :int(2)
  expect caller.apply("find", xs, 2, 7, :gap) == :int(3)
  expect caller.apply("find", xs, 0, 7, :int(1)) == :gap
  expect caller.apply("find", xs, 2, 3, :gap) == :gap
  expect caller.apply("find", xs, 7, 9, :gap) == :gap
}

test "find compares as scripts do, in every storage" {
  var caller = either_caller()
  (filler, held, equal, unequal) = each(
    ("7", "0", "-0.0", "256"),
    ("7", "255", "255", "-1"),
    ("7", "9007199254740993", "9007199254740993", "9007199254740992.0"),
    ("7.5", "9007199254740992.0", "9007199254740992", "9007199254740993"),
    ("NaN", "-0.0", "0.0", "NaN"),
    ("true", "1.0", "1", "_"),
    ("7", "pear", "pear", "true"),
  )

  count = each(1, 5, 100)
  xs = caller.array("{filler} ".repeat(count) + "{held} {held}")
  expect caller.apply("find", xs, 0, 999, caller.value(equal)) == :int(count)
  expect caller.apply("find", xs, count + 1, 999, caller.value(equal)) == :int(count + 1)
  expect caller.apply("find", xs, 0, count, caller.value(equal)) == :gap
  expect caller.apply("find", xs, 0, 999, caller.value(unequal)) == :gap
}

fn Caller.three_far_apart(edit self) -> Value {
  xs = @array("3")
  @machine.set(xs, trillion, :int(2))
  @machine.set(xs, 2 * trillion, :int(1))
  xs
}

test "find passes over gaps, and finds those among far elements" {
  var caller = either_caller()
  xs = caller.three_far_apart()
  expect caller.apply("find", xs, 0, Int.max_value(), :int(1)) == :int(2 * trillion)
  expect caller.apply("find", xs, 0, 2 * trillion, :int(1)) == :gap
  expect caller.apply("find", xs, trillion, 3 * trillion, :gap) == :int(trillion + 1)
  expect caller.apply("find", xs, 2 * trillion, 3 * trillion, :gap) == :gap
}

test "fill stores a value at every index, and a gap removes their elements" {
  var caller = either_caller()
  xs = caller.array("")
  _ = caller.apply("fill", xs, 2, 5, :int(0))
  expect caller.show(xs) == "_ _ 0 0 0"
  _ = caller.apply("fill", xs, 3, 7, :gap)
  expect caller.show(xs) == "_ _ 0 _ _ _ _"
  _ = caller.apply("fill", xs, 20, 20, each(Value.gap, :float(0.5)))
  expect caller.show(xs) == "_ _ 0 _ _ _ _" and caller.machine.layout(xs).storage == :bytes
}

test "a distant fill allocates nothing in between, and converts nothing" {
  var caller = either_caller()
  xs = caller.array("1 2 3")
  start = each(1000, trillion, Int.max_value() - 100)
  _ = caller.apply("fill", xs, start, start + 100, :float(0.5))
  expect caller.machine.layout(xs) == Layout { storage: :bytes, cell_count: 3, outlier_count: 100 }
  _ = caller.apply("fill", xs, 2, Int.max_value(), :gap)
  expect caller.machine.layout(xs) == Layout { storage: :bytes, cell_count: 2, outlier_count: 0 }
  expect caller.machine.length(xs) == Int.max_value()
}

test "a fill turns an array dense or sparse just where its loop would" {
  var caller = either_caller()
  (xs, ys) = (caller.array("1 2 3"), caller.array("1 2 3"))
  start = each(67, 68, 303)
  end = start + each(1, 21, 22, 99, 100, 101)
  _ = caller.apply("fill", xs, start, end, :int(1000))
  for index in start..end { caller.machine.set(ys, index, :int(1000)) }
  expect caller.machine.layout(xs) == caller.machine.layout(ys)
}

test "a fill that leaves no old element needn't hold their kind" {
  var caller = either_caller()
  (words, end, storage) =
    each(("1 2", 2, "floats"), ("1 2 3 4", 5, "floats"), ("_ 2", 2, "floats"), ("1 2", 1, "mixed"))
  xs = caller.array(words)
  _ = caller.apply("fill", xs, 0, end, :float(0.5))
  expect caller.machine.layout(xs).storage.name == storage
}

test "a negative start, or an end before the start, is a fault that gives both" {
  var caller = either_caller()
  name = each(operations)
  xs = caller.array("3 2 1")
  expect caller.apply(name, xs, 9, 8, xs) fails :bad_range(9, 8)
  expect caller.apply(name, xs, -1, 2, xs) fails :bad_range(-1, 2)
  expect caller.apply(name, :int(0), 9, 8, xs) fails :wrong_type(:array, :int)
  expect caller.show(xs) == "3 2 1"
}

test "operands are checked in order" {
  var caller = Caller.new(true)
  name = each(operations)
  xs = caller.array("1 2 3")
  (one, truth) = (Value.float(1.0), Value.bool(true))
  expect caller.call(name, [:gap, one, truth, :gap]) fails :wrong_type(:array, :gap)
  expect caller.call(name, [xs, one, truth, :gap]) fails :wrong_type(:int, :float)
  expect caller.call(name, [xs, :int(-1), truth, :gap]) fails :wrong_type(:int, :bool)
  expect caller.call(name, [xs, :int(-1), :int(0), :gap]) fails :bad_range(-1, 0)
}
