// Dropped arrays don't pile up as a script stores, and those that it can reach are never freed.

import morph { Machine }
import morph/script {
  Statement, array_of, assign, call, evaluate, float, for_each, for_each_backward, for_range,
  function, gap, give_back, int, leave_loop, local, new_array, when,
}

import ./helpers { run }

const i = local("i")
const row = local("row")
const total = local("total")

test "a script's garbage is freed as it runs, and what it still holds isn't" {
  xs = local("xs")
  var machine = Machine.new([
    function(
      "churn",
      [],
      [
        assign("xs", array_of([array_of([int(7)])])),
        for_range("i", int(0), int(20_000), [assign("pair", array_of([xs, array_of([i])]))]),
        give_back(array_of([xs.at(int(0)).at(int(0)), local("pair").at(int(1)).at(int(0))])),
      ],
    ),
  ])

  answer = machine.call("churn")
  expect machine.array_count() < 10_000
  machine.collect()
  expect machine.elements(answer).map(element => element.value) == [:int(7), :int(19_999)]
  expect machine.array_count() == 1
}

test "a long array of bytes doesn't let sparse garbage pile up" {
  (xs, ys) = (local("xs"), local("ys"))
  var machine = Machine.new([
    function(
      "churn",
      [],
      [
        assign("xs", new_array()),
        for_range("i", int(0), int(500_000), [xs.push(int(1))]),
        for_range("i", int(0), int(20_000), [assign("ys", new_array()), ys.set(int(1000), int(1))]),
      ],
    ),
  ])

  // Each of these takes over 500 bytes, so 2000 take twice as much as the long one.
  _ = machine.call("churn")
  expect machine.array_count() < 2000
}

fn push_to_row(count: Int) -> Statement {
  for_range("i", int(1000), int(1000 + count), [row.push(i)])
}

test "the rows that a host has released are freed as a script fills the others" {
  var machine = Machine.new([function("fill", ["row"], [push_to_row(100_000)])])
  for array in List.filled_by(20, _ => machine.new_array()) {
    _ = machine.call("fill", [array])
    machine.release(array)
  }

  expect machine.array_count() <= 3
}

test "the host's own get and set free nothing" {
  var machine = Machine.new([])
  array = machine.new_array()
  machine.release(machine.new_array())
  for index in 0..200_000 { machine.set(array, index, :int(index)) }
  expect machine.get(array, 7) == :int(7) and machine.array_count() == 2
}

test "a loop's array isn't freed as its passes store, though no variable holds it" {
  set_time_limit(120s)
  literal = array_of([1, 2, 3].map(n => array_of([int(n)])))
  body: List<Statement> = [
    push_to_row(5_000_000),
    assign("total", total.plus(local("x").at(int(0)))),
  ]
  answer = run([
    assign("row", new_array()),
    assign("total", int(0)),
    each(for_each("k", "x", literal, body), for_each_backward("k", "x", literal, body)),
    give_back(total),
  ])

  expect answer == :int(6)
}

const row_count = 40
const row_size = 20_000
const far = int(1 << 40)

fn each_index(take body: List<Statement>) -> Statement {
  for_range("i", int(0), int(row_size), body)
}

// `prepare` is run on every row first. `grow` then makes one take some 160 KB more, or over.
data Growth { prepare: List<Statement> = [], grow: List<Statement> }

// A pass that pops can't be batched.
fn growths(is_batched: Bool) -> List<Growth> {
  extra: List<Statement> = if is_batched { [] } else { [evaluate(local("empty").pop())] }
  key = i.times(int(7919)).remainder(int(row_size)).times(int(1 << 30))
  item = i.plus(int(1000))
  stores = [
    row.push(item),
    row.set(i, item),
    row.set(int(row_size).minus(i), item),
    row.set(far.plus(i), item),
    row.set(key, item),
    when(row.at(key).has_type(:gap), [row.set(key, item)], [row.set(key, row.at(key).plus(item))]),
  ]

  // These floats join the cells, and so convert them, once the far element is gone.
  about_to_join: List<Statement> = [
    each_index([row.push(int(1))]),
    row.set(far, int(1)),
    for_range("i", int(row_size + 70), int(row_size + 100), [row.set(i, float(0.5))]),
  ]

  stores.map(store => Growth { grow: [each_index([store] + extra)] }) + [
    Growth { prepare: [each_index([row.push(int(1))])], grow: [row.push(float(0.5))] },
    Growth { prepare: [each_index([row.set(far.plus(i), int(1))])], grow: [row.set(far, int(-1))] },
    Growth { prepare: about_to_join, grow: [row.set(far, gap())] },
    Growth { prepare: about_to_join, grow: [row.resize(far)] },
    Growth { prepare: about_to_join, grow: [evaluate(row.pop())] },
  ]
}

fn range_growths() -> List<Growth> {
  (zero, size, large) = (int(0), int(row_size), int(1000))
  bytes = row.fill(zero, size, int(1))
  [
    Growth { grow: [row.fill(zero, size, large)] },
    Growth { grow: [row.fill(far, far.plus(size), large)] },
    Growth { grow: [each_index([row.insert(i, large)])] },
    Growth { prepare: [row.push(large)], grow: List.filled(15, row.splice(zero, zero, row)) },
    Growth { prepare: [bytes, row.set(far, large)], grow: [row.remove(size, far)] },
    Growth { prepare: [bytes, row.set(far, large)], grow: [row.sort(zero, row.length())] },
  ]
}

// Calls `main` until it has taken every row from a list and dropped it, and returns the most that a
// call left unfreed. The function "grow" gives back the row that it's given.
fn unfreed_rows(growth: Growth, main: [Statement], hold: [Statement] = []) -> Int {
  var machine = Machine.new([
    function("hold", ["row"], hold),
    function("prepare", ["row"], growth.prepare),
    function("grow", ["row", "empty"], growth.grow + [give_back(row)]),
    function("main", ["rows", "empty", "row"], main),
  ])

  _ = machine.call("hold", [machine.new_array()])
  prepared = List.filled_by(row_count, _ => machine.new_array())
  for array in prepared { _ = machine.call("prepare", [array]) }
  arguments = [machine.new_array(prepared), machine.new_array(), :gap]
  for array in prepared { machine.release(array) }
  machine.collect()
  var most = 0
  while machine.length(arguments[0]) > 0 {
    _ = machine.call("main", arguments)
    most = max(most, machine.array_count() - 3 - machine.length(arguments[0]))
  }

  most
}

const rows = local("rows")
const grow_next = call("grow", [rows.pop(), local("empty")])

test "dropped rows are freed, whatever kind of store makes the others grow" {
  set_time_limit(120s)
  var growth = each(growths(true) + growths(false) + range_growths())

  // Past a function's first 256 registers, its instructions have no quick forms.
  padding = List.filled_by(each(0, 256), n => assign("v{n}", gap()))
  growth.grow = padding + growth.grow
  expect unfreed_rows(growth, [evaluate(grow_next)]) <= row_count / 4
}

test "rows that a fill or a splice overwrites are freed" {
  (zero, one) = (int(0), int(1))
  main = [
    evaluate(call("grow", [rows.at(zero), local("empty")])),
    each(rows.fill(zero, one, zero), rows.splice(zero, one, array_of([zero]))),
    rows.remove(zero, one),
  ]

  expect unfreed_rows(range_growths()[0], main) <= row_count / 4
}

test "dropped slices are freed, and the array that's being sliced isn't" {
  var machine = Machine.new([function("main", ["row"], [evaluate(row.slice(int(0), far))])])
  is_script = each(false, true)
  var last = machine.new_array()
  machine.fill(last, 0, row_size, :int(1000))
  for _ in 0..row_count {
    if is_script {
      _ = machine.call("main", [last])
    } else {
      machine.release(last)
      last = machine.slice(last, 0, row_size)
    }

    expect machine.array_count() <= row_count / 4
  }

  expect machine.get(last, row_size - 1) == :int(1000)
}

test "the host's splice, fill, find and sort free nothing" {
  var machine = Machine.new([])
  array = machine.new_array()
  machine.release(machine.new_array())
  for _ in 0..2 {
    machine.fill(array, 0, 100_000, :int(1000))
    machine.splice(array, 0, 0, array)
    machine.sort(array, 0, 10)
    expect machine.find(array, 0, 10, :int(1000)) == :int(0)
  }

  expect machine.array_count() == 2
}

test "what's held doesn't let more garbage pile up for the form that it's in" {
  index = each(i, i.times(int(2)), far.plus(i), far.plus(i.times(int(2))))
  hold = for_range("i", int(0), int(8 * row_size), [row.set(index, int(1))])
  expect unfreed_rows(Growth { grow: [push_to_row(row_size)] }, [evaluate(grow_next)], [hold])
    <= row_count / 4
}

test "a row isn't held by an expression, a loop or a call that has finished with it" {
  set_time_limit(120s)
  var sum = int(0), nest = evaluate(int(0))
  for _ in 0..row_count {
    sum = sum.plus(grow_next.length())
    nest = for_range("k", int(0), int(1), [nest, for_each("j", "x", grow_next, [leave_loop()])])
  }

  stop = when(rows.length().equals(int(0)), [give_back(int(0))])
  recurse = give_back(call("main", [rows, local("empty"), gap()]).plus(int(1)))
  bodies: List<List<Statement>> = [
    [evaluate(sum)],
    [nest],
    [stop, evaluate(grow_next), recurse],
    [stop, for_each("j", "x", grow_next, [leave_loop()]), recurse],
    [stop, assign("row", gap()), evaluate(call("main", [rows, local("empty"), grow_next]))],
  ]

  // With these, the function's calls share its frame.
  padding = List.filled_by(each(0, 100), n => assign("v{n}", gap()))
  main = if each(false, true) { padding + each(bodies) } else { each(bodies) + padding }
  expect unfreed_rows(Growth { grow: [push_to_row(row_size)] }, main) <= row_count / 4
}

test "dropped literals don't pile up, whatever they hold and however a loop drops them" {
  set_time_limit(120s)
  (count, size) = each((1, 4), (1, 200), (1, 2000), (20, 100))
  items = match each(0..3) {
    0 => List.filled(size, float(0.5))
    1 => List.filled(size, i)
    else => List.filled(size - 1, gap()) + [i]
  }

  literals = List.filled(count, array_of(items))
  body: List<Statement> = match each(0..3) {
    0 => literals.map(literal => assign("row", literal))
    1 => [assign("row", array_of(literals))]
    else => [local("rows").set(int(0), array_of(literals))]
  }

  main = [assign("rows", new_array()), for_range("i", int(0), local("passes"), body)]
  var machine = Machine.new([function("main", ["passes"], main)])

  // A call that ends just after a batch shows what that left behind.
  for passes in [100, 500] {
    _ = machine.call("main", [:int(passes)])
    expect machine.array_count() * size <= 400_000
  }
}
