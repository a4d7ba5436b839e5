// Slice, splice, fill, find and sort, for scripts and for the host.

import morph { Element, Layout, Machine, Site, Value }
import morph/script {
  Statement, array_of, assign, float, for_each, for_range, function, gap, give_back, int, local,
  new_array, when,
}

import ./caller { Caller, either_caller }
import ./helpers { items_of }

const operations: List<Text> = ["slice", "find", "fill", "splice", "remove", "sort"]
const trillion = 1_000_000_000_000

test "find gives the lowest index in the range with an equal value, or a gap" {
  var caller = either_caller()
  xs = caller.array("_ _ 0 _ _ _ _")
  expect caller.apply("find", xs, 0, 7, :float(0.0)) == :int(2)
  expect caller.apply("find", xs, 2, 7, :gap) == :int(3)
  expect caller.apply("find", xs, 0, 7, :int(1)) == :gap
  expect caller.apply("find", xs, 2, 3, :gap) == :gap
  expect caller.apply("find", xs, 7, 9, :gap) == :gap
}

test "find compares as scripts do, in every storage" {
  var caller = either_caller()
  (filler, held, equal, unequal) = each(
    ("7", "0", "-0.0", "256"),
    ("7", "255", "255", "-1"),
    ("7", "9007199254740993", "9007199254740993", "9007199254740992.0"),
    ("7.5", "9007199254740992.0", "9007199254740992", "9007199254740993"),
    ("NaN", "-0.0", "0.0", "NaN"),
    ("true", "1.0", "1", "_"),
    ("7", "pear", "pear", "true"),
  )

  count = each(1, 5, 100)
  xs = caller.array("{filler} ".repeat(count) + "{held} {held}")
  expect caller.apply("find", xs, 0, 999, caller.value(equal)) == :int(count)
  expect caller.apply("find", xs, count + 1, 999, caller.value(equal)) == :int(count + 1)
  expect caller.apply("find", xs, 0, count, caller.value(equal)) == :gap
  expect caller.apply("find", xs, 0, 999, caller.value(unequal)) == :gap
}

fn Caller.three_far_apart(edit self) -> Value {
  xs = @array("3")
  @machine.set(xs, trillion, :int(2))
  @machine.set(xs, 2 * trillion, :int(1))
  xs
}

test "find passes over gaps, and finds those among far elements" {
  var caller = either_caller()
  xs = caller.three_far_apart()
  expect caller.apply("find", xs, 0, Int.max_value(), :int(1)) == :int(2 * trillion)
  expect caller.apply("find", xs, 0, 2 * trillion, :int(1)) == :gap
  expect caller.apply("find", xs, trillion, 3 * trillion, :gap) == :int(trillion + 1)
  expect caller.apply("find", xs, 2 * trillion, 3 * trillion, :gap) == :gap
}

test "fill stores a value at every index, and a gap removes their elements" {
  var caller = either_caller()
  xs = caller.array("")
  _ = caller.apply("fill", xs, 2, 5, :int(0))
  expect caller.show(xs) == "_ _ 0 0 0"
  _ = caller.apply("fill", xs, 3, 7, :gap)
  expect caller.show(xs) == "_ _ 0 _ _ _ _"
  _ = caller.apply("fill", xs, 20, 20, each(Value.gap, :float(0.5)))
  expect caller.show(xs) == "_ _ 0 _ _ _ _" and caller.machine.layout(xs).storage == :bytes
}

test "a distant fill allocates nothing in between, and converts nothing" {
  var caller = either_caller()
  xs = caller.array("1 2 3")
  start = each(1000, trillion, Int.max_value() - 100)
  _ = caller.apply("fill", xs, start, start + 100, :float(0.5))
  expect caller.machine.layout(xs) == Layout { storage: :bytes, cell_count: 3, outlier_count: 100 }
  _ = caller.apply("fill", xs, 2, Int.max_value(), :gap)
  expect caller.machine.layout(xs) == Layout { storage: :bytes, cell_count: 2, outlier_count: 0 }
  expect caller.machine.length(xs) == Int.max_value()
}

test "a fill of more elements than any memory could hold is a fault" {
  var caller = either_caller()
  xs = caller.array("1 2 3")
  end = each((1 << 56) + 2, Int.max_value())
  expect caller.apply("fill", xs, 1, end, :int(0)) fails :too_many_elements(_)
  expect caller.show(xs) == "1 2 3"
}

test "a fill turns an array dense or sparse just where its loop would" {
  var caller = either_caller()
  (xs, ys) = (caller.array("1 2 3"), caller.array("1 2 3"))
  start = each(67, 68, 303)
  end = start + each(1, 21, 22, 99, 100, 101)
  _ = caller.apply("fill", xs, start, end, :int(1000))
  for index in start..end { caller.machine.set(ys, index, :int(1000)) }
  expect caller.machine.layout(xs) == caller.machine.layout(ys)
}

test "a long fill gives cells to the gap before it only if it would fill one in 4" {
  var caller = either_caller()
  (start, end, cell_count) = each((100, 1000, 1000), (1000, 1100, 0))
  xs = caller.array("")
  _ = caller.apply("fill", xs, start, end, :int(1))
  expect caller.machine.layout(xs).cell_count == cell_count
}

test "a short fill counts all of its elements at once, so it can stay dense where its loop can't" {
  var caller = either_caller()
  (xs, ys) = (caller.array(""), caller.array(""))
  for array in [xs, ys] { caller.machine.set(array, 64, :int(1)) }
  _ = caller.apply("fill", xs, 120, 130, :int(1))
  for index in 120..130 { caller.machine.set(ys, index, :int(1)) }
  expect caller.machine.layout(xs) == Layout { storage: :bytes, cell_count: 130, outlier_count: 0 }
  expect caller.machine.layout(ys) == Layout { storage: :bytes, cell_count: 65, outlier_count: 10 }
}

test "later arrays from a site skip a conversion, even one that overwrote every element" {
  (xs, end) = (local("xs"), int(9))
  items = each([1, 2].map(n => int(n)), [1, 2, 3, 4].map(n => int(n)), [gap(), int(2)].list())
  change = each(xs.fill(int(0), end, float(0.5)), xs.splice(int(0), end, array_of([float(0.5)])))
  var machine =
    Machine.new([function("main", [], [assign("xs", array_of(items)), change, give_back(xs)])])
  for _ in 0..3 {
    answer = machine.call("main")
    expect machine.layout(answer).storage == :mixed
  }

  expect machine.sites()[0].storage == :mixed and machine.sites()[0].conversions == 1
}

test "an operation converts the cells once, for all the values that reach them" {
  var machine = Machine.new([function("main", [], [give_back(array_of([int(1)]))])])
  xs = machine.call("main")
  second = machine.new_array([:int(1000), each(Value.gap, :int(0)), :float(0.5)])
  if each(false, true) {
    machine.splice(xs, 1, 1, second)
  } else {
    machine.set(xs, trillion, :int(1000))
    machine.set(xs, trillion + 1, :float(0.5))
    machine.splice(xs, 1, trillion, machine.new_array())
  }

  expect machine.sites()[0].storage == :mixed and machine.sites()[0].conversions == 1
}

test "splice replaces a range with a second array, and storage follows its values" {
  var caller = either_caller()
  xs = caller.array("1 2 3 4")
  second = caller.array(each("9 _ 8", "once _ 8"))
  caller.machine.set(second, 0, :int(9))
  for (name, start, end, other, expected) in [
    ("splice", 1, 3, second, "1 9 _ 8 4"),
    ("splice", 2, 2, xs, "1 9 1 9 _ 8 4 _ 8 4"),
    ("remove", 0, 8, Value.gap, "8 4"),
    ("insert", 50, 50, Value.int(7), "8 4 7"),
    ("insert", 1, 1, Value.gap, "8 _ 4 7"),
  ] {
    _ = caller.apply(name, xs, start, end, other)
    expect caller.show(xs) == expected and caller.machine.layout(xs).storage == :bytes
  }

  expect caller.show(second) == "9 _ 8"
}

test "a splice that overflows, or has no second array, changes nothing" {
  var caller = either_caller()
  xs = caller.array("1 2 3")
  caller.machine.set(xs, Int.max_value() - 1, :gap)
  before = caller.machine.elements(xs)
  expect caller.apply("insert", xs, 0, 0, :int(0)) fails :overflow
  expect caller.apply("splice", xs, 1, Int.max_value(), xs) fails :overflow
  expect caller.apply("splice", xs, 0, 1, :int(7)) fails :wrong_type(:array, :int)
  expect caller.apply("insert", xs, -1, -1, :int(0)) fails :bad_range(-1, -1)
  expect caller.machine.elements(xs) == before and caller.machine.length(xs) == Int.max_value()
  _ = caller.apply("splice", xs, 0, 1, caller.array("7"))
  expect caller.machine.elements(xs).map(element => element.value) == [:int(7), :int(2), :int(3)]
  expect caller.machine.length(xs) == Int.max_value()
}

test "a trillion gaps make an array sparse, and removing them makes it dense again" {
  var caller = either_caller()
  xs = caller.machine.new_array(List.filled_by(1000, n => Value.int(n)))
  before = (caller.machine.elements(xs), caller.machine.layout(xs))
  gaps = caller.array("")
  caller.machine.set(gaps, trillion - 1, :gap)
  _ = caller.apply("splice", xs, 500, 500, gaps)
  expect caller.machine.get(xs, trillion + 500) == :int(500)
  expect caller.machine.layout(xs) == Layout { storage: :ints, cell_count: 500, outlier_count: 500 }
  _ = caller.apply("remove", xs, 500, trillion + 500)
  expect (caller.machine.elements(xs), caller.machine.layout(xs)) == before
  expect caller.machine.length(xs) == 1000
}

test "a short shift doesn't make an array sparse for a long gap that it already had" {
  var caller = either_caller()
  xs = caller.array("1 ".repeat(200))
  _ = caller.apply("fill", xs, 100, 199, :gap)
  _ = caller.apply(each("insert", "remove"), xs, 0, 2, :int(1))
  expect not caller.machine.layout(xs).is_sparse()
}

// Returns each index and item that a loop over [10, 20, 30, 40] sees.
fn seen_after(take first_pass: Statement) -> List<Value> {
  (i, seen) = (local("i"), local("seen"))
  items_of([
    assign("xs", array_of([10, 20, 30, 40].map(n => int(n)))),
    assign("seen", new_array()),
    for_each("i", "x", local("xs"), [
      when(i.equals(int(0)), [first_pass]),
      seen.push(i),
      seen.push(local("x")),
    ]),
    give_back(seen),
  ])
}

test "a loop goes on by index when a pass moves or overwrites elements" {
  xs = local("xs")
  expect seen_after(xs.remove(int(0), int(1))).map(value => "{value}").join(" ") == "0 10 1 30 2 40"
  expect seen_after(xs.fill(int(2), int(3), float(0.5))).map(value => "{value}").join(" ")
    == "0 10 1 20 2 0.5 3 40"
}

test "the short forms create no array" {
  xs = local("xs")
  var machine = Machine.new([
    function(
      "main",
      ["xs"],
      [
        for_range("i", int(0), int(20_000), [xs.insert(int(0), local("i"))]),
        xs.remove(int(0), int(0)),
      ],
    ),
  ])
  array = machine.new_array()
  _ = machine.call("main", [array])
  expect machine.array_count() == 1 and machine.sites().is_empty()
  expect machine.elements(array).map(element => element.value)
    == List.filled_by(20_000, at => Value.int(19_999 - at))
}

test "a slice has the elements and gaps of its range, in the storage that they need" {
  var caller = either_caller()
  xs = caller.array("5 _ 0 2.5 x")
  (start, end, expected, storage) = each(
    (1, 4, "_ 0 2.5", "mixed"),
    (3, 99, "2.5 x", "mixed"),
    (7, 9, "", "bytes"),
    (0, 2, "5 _", "bytes"),
    (3, 4, "2.5", "floats"),
  )

  slice = caller.apply("slice", xs, start, end)
  expect caller.show(slice) == expected and caller.machine.layout(slice).storage.name == storage
  caller.machine.set(slice, 0, :int(1))
  expect caller.show(xs) == "5 _ 0 2.5 x"
}

test "a slice shares the arrays that it holds, and is kept until it's released" {
  var caller = either_caller()
  inner = caller.array("7")
  outer = caller.machine.new_array([:int(0), inner])
  slice = caller.apply("slice", outer, 1, 2)
  for array in [inner, outer] { caller.machine.release(array) }
  caller.machine.collect()
  expect caller.machine.get(slice, 0) == inner and caller.show(inner) == "7"
  caller.machine.release(slice)
  caller.machine.collect()
  expect caller.machine.array_count() == 0
}

test "each slice in a program is a site, which learns" {
  (xs, two) = (local("xs"), int(2))
  var machine = Machine.new([
    function("first", ["xs"], [give_back(xs.slice(int(0), two, "pair"))]),
    function("second", ["xs"], [give_back(xs.slice(int(0), two))]),
  ])

  for last in [1000, 2] {
    slice = machine.call("first", [machine.new_array([:int(1), :int(last)])])
    expect machine.layout(slice).storage == :ints
  }

  expect machine.sites() == [
    Site { function: "first", label: "pair", storage: :ints, arrays_created: 2, conversions: 0 },
    Site { function: "second", label: "", storage: :bytes, arrays_created: 0, conversions: 0 },
  ]
}

test "a slice passes over gaps" {
  var caller = either_caller()
  slice = caller.apply("slice", caller.three_far_apart(), 1, 2 * trillion + 1)
  expect caller.machine.length(slice) == 2 * trillion
  expect caller.machine.elements(slice) == [
    Element { index: 999_999_999_999, value: :int(2) },
    Element { index: 1_999_999_999_999, value: :int(1) },
  ]
}

test "sort puts numbers in order by exact value, then NaN, and then the gaps" {
  var caller = either_caller()
  (words, expected) = each(
    (
      "3 _ NaN 1.0 9007199254740993 9007199254740992.0 1 0 -0.0",
      "0 -0.0 1.0 1 3 9007199254740992.0 9007199254740993 NaN _",
    ),
    ("NaN 0.0 -1.5 -0.0 0.0 -2.5", "-2.5 -1.5 0.0 -0.0 0.0 NaN"),
    ("1000 -1 _ 0", "-1 0 1000 _"),
    ("_ _", "_ _"),
  )

  xs = caller.array(words)
  _ = caller.apply("sort", xs, 0, 99)
  expect caller.show(xs) == expected
}

test "sort puts texts in order by their bytes, and only looks at its range" {
  var caller = either_caller()
  xs = caller.array("true pear _ Zoo apple 0")
  _ = caller.apply("sort", xs, 1, 5)
  expect caller.show(xs) == "true Zoo apple pear _ 0"
  ys = caller.array("😀 ｚ é zz z")
  _ = caller.apply("sort", ys, 0, 5)
  expect caller.show(ys) == "z zz é ｚ 😀"
}

test "a sort faults at the first element that isn't a number, and changes nothing" {
  var caller = either_caller()
  (words, found) =
    each(("2 1 a", "text"), ("b _ a true", "text"), ("2 _ true a", "bool"), ("true", "bool"))
  xs = caller.array(words)
  message = "{caller.apply("sort", xs, 0, 9)}" catch fault { "{fault}" }
  expect message == "expected a number but found {found}" and caller.show(xs) == words
}

test "a sort gathers far elements, and leaves the length as it was" {
  var caller = either_caller()
  xs = caller.three_far_apart()
  _ = caller.apply("sort", xs, 0, 3 * trillion)
  expect caller.show(caller.machine.slice(xs, 0, 4)) == "1 2 3 _"
  expect caller.machine.layout(xs) == Layout { storage: :bytes, cell_count: 3, outlier_count: 0 }
  expect caller.machine.length(xs) == 2 * trillion + 1
}

test "a negative start, or an end before the start, is a fault that gives both" {
  var caller = either_caller()
  name = each(operations)
  xs = caller.array("3 2 1")
  expect caller.apply(name, xs, 9, 8, xs) fails :bad_range(9, 8)
  expect caller.apply(name, xs, -1, 2, xs) fails :bad_range(-1, 2)
  expect caller.apply(name, :int(0), 9, 8, xs) fails :wrong_type(:array, :int)
  expect caller.show(xs) == "3 2 1"
}

test "operands are checked in order" {
  var caller = Caller.new(true)
  name = each(operations)
  xs = caller.array("1 2 3")
  (one, truth) = (Value.float(1.0), Value.bool(true))
  expect caller.call(name, [:gap, one, truth, :gap]) fails :wrong_type(:array, :gap)
  expect caller.call(name, [xs, one, truth, :gap]) fails :wrong_type(:int, :float)
  expect caller.call(name, [xs, :int(-1), truth, :gap]) fails :wrong_type(:int, :bool)
  expect caller.call(name, [xs, :int(-1), :int(0), :gap]) fails :bad_range(-1, 0)
}
