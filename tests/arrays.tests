import morph { CallFailed, Machine, Site }
import morph/script {
  array_of, assign, bool, call, evaluate, float, for_range, function, gap, give_back, int, local,
  new_array, when,
}

import ./helpers { items_of, run, value_of }

const xs = local("xs")

test "each element keeps its value and type as the array is converted" {
  items = items_of([
    assign("xs", array_of([int(1), gap(), int(0)])),
    xs.push(int((1 << 53) + 1)),
    xs.set(int(5), float(1.0)),
    xs.push(bool(false)),
    give_back(xs),
  ])

  expect items == [:int(1), :gap, :int(0), :int((1 << 53) + 1), :gap, :float(1.0), :bool(false)]
}

test "a literal can read the variable that it's assigned to" {
  expect items_of([assign("xs", int(1)), assign("xs", array_of([xs, xs])), give_back(xs)])
    == [:int(1), :int(1)]
}

test "two variables can share one array" {
  expect items_of([
    assign("xs", new_array()),
    assign("ys", xs),
    local("ys").push(int(1)),
    give_back(xs),
  ]) == [:int(1)]
  expect value_of(new_array().equals(new_array())) == :bool(false)
}

test "popping and resizing move the end, and leave gaps where there was nothing" {
  items = items_of([
    assign("xs", array_of([int(1), int(2), int(3)])),
    xs.resize(int(2)),
    xs.resize(int(3)),
    evaluate(xs.length()),
    give_back(array_of([xs.pop(), xs.pop(), xs.length(), xs.pop(), xs.pop(), xs.length()])),
  ])

  expect items == [:gap, :int(2), :int(1), :int(1), :gap, :int(0)]
}

test "a bad index, length or array is a fault" {
  expect value_of(new_array().at(int(-1))) fails CallFailed { fault: :bad_index(-1), .. }
  expect value_of(new_array().at(float(0.0))) fails CallFailed {
    fault: :wrong_type(:int, :float),
    ..,
  }

  expect value_of(gap().length()) fails CallFailed { fault: :wrong_type(:array, :gap), .. }
  expect run([new_array().resize(int(-1))]) fails CallFailed { fault: :bad_length(-1), .. }
  expect run([
    assign("xs", new_array()),
    xs.set(int(Int.max_value() - 1), int(1)),
    xs.push(int(2)),
  ]) fails CallFailed { fault: :bad_index(_), .. }
}

test "a site learns from one call for the next, and each site learns alone" {
  var machine = Machine.new([
    function("pair", ["x"], [give_back(array_of([int(1), local("x")], "pair"))]),
    function("single", [], [give_back(array_of([int(1)]))]),
  ])

  expect machine.layout(machine.call("pair", [:int(2)])).storage == :bytes
  for _ in 0..10 { _ = machine.call("pair", [:int(1000)]) }
  expect machine.layout(machine.call("pair", [:int(2)])).storage == :ints
  expect machine.layout(machine.call("single")).storage == :bytes
  expect machine.sites() == [
    Site { function: "pair", label: "pair", storage: :ints, arrays_created: 12, conversions: 1 },
    Site { function: "single", label: "", storage: :bytes, arrays_created: 1, conversions: 0 },
  ]
}

test "a site's later arrays skip the conversion, even if they hold floats for a while first" {
  var machine = Machine.new([
    function(
      "reuse",
      [],
      [
        assign("xs", array_of([float(0.5)])),
        xs.resize(int(0)),
        for_range("i", int(0), int(300), [xs.push(local("i"))]),
      ],
    ),
  ])

  for _ in 0..10 { _ = machine.call("reuse") }
  expect machine.sites() is [site] and site.storage == :ints
  expect machine.sites()[0].conversions == 1
}

test "an array that's emptied of floats takes ints only if its site has learned them" {
  var machine = Machine.new([
    function("make", [], [give_back(new_array())]),
    function("reuse", ["xs"], [xs.push(float(0.5)), evaluate(xs.pop()), xs.push(int(1))]),
  ])

  machine.set(machine.call("make"), 0, :int(1000))
  (second, hosts) = (machine.call("make"), machine.new_array())
  for array in [second, hosts] { _ = machine.call("reuse", [array]) }
  expect machine.layout(second).storage == :ints and machine.layout(hosts).storage == :bytes
  expect machine.sites()
    == [Site { function: "make", label: "", storage: :ints, arrays_created: 2, conversions: 0 }]
}

test "an array in a loop gets the storage that its site had learned by its first element" {
  (i, ys) = (local("i"), local("ys"))
  is_late = each(false, true)
  pass = if is_late {
    [when(i.is_at_least(int(300)), [ys.push(int(1))]), xs.push(i)]
  } else {
    [xs.push(i), ys.push(int(1))]
  }

  var machine = Machine.new([
    function("make", [], [give_back(new_array())]),
    function(
      "main",
      [],
      [
        call("make").push(float(0.5)),
        assign("xs", call("make")),
        assign("ys", call("make")),
        for_range("i", int(0), int(1000), pass),
        give_back(array_of([xs, ys])),
      ],
    ),
  ])

  both = machine.call("main")
  (first, second) = (machine.get(both, 0), machine.get(both, 1))
  expect machine.layout(first).storage == :ints and machine.sites()[0].storage == :ints
  expect machine.layout(second).storage == if is_late { :ints } else { :bytes }
  expect machine.length(second) == if is_late { 700 } else { 1000 }
}
