// A batch makes its reads and stores in another order than its passes would, which never shows.

import morph { CallFailed, Machine, plans_of }
import morph/script {
  Statement, array_of, assign, float, for_each, for_range, function, gap, give_back, int, local,
  new_array, when,
}

import ./either_way { expect_same_loop }

// Each way for a pass to touch an array. One that reads it adds what it saw to the variable.
fn touches(name: Str) -> List<List<Statement>> {
  i = local("i")
  xs = local("xs")
  key = i.times(i).remainder(int(71))
  seen = local("seen_{name}")
  sum = for_range("k_{name}", int(0), int(4), [
    assign("seen_{name}", seen.plus(xs.at(local("k_{name}")))),
  ])
  reads = [xs.at(i), xs.at(i.plus(int(1))), xs.at(int(5)), xs.length()]
  reads.map(item => List.filled(1, assign(name, local(name).plus(item)))) + [
    [assign("seen_{name}", int(0)), sum, assign(name, local(name).plus(seen))],
    [xs.set(i, i.plus(int(100)))],
    [xs.set(i.plus(int(50)), int(7))],
    [xs.push(i)],
    [
      when(
        xs.at(key).has_type(:gap),
        [xs.set(key, int(1))],
        [xs.set(key, xs.at(key).plus(int(1)))],
      ),
    ],
  ]
}

// Random loops seldom have two statements that get in each other's way, and nothing else that does.
test "a batch keeps the order of any three statements that touch one array" {
  set_time_limit(120s)
  for first in touches("a") {
    for second in touches("b") {
      for third in touches("c") { expect_same_loop([], first + second + third) }
    }
  }
}

test "a loop that only looks fit for batches gives the same answers" {
  (a, b, c, i, k, xs) = (local("a"), local("b"), local("c"), local("i"), local("k"), local("xs"))
  key = i.times(i).remainder(int(3))
  sum_rows: List<Statement> = [
    assign("a", int(0)),
    for_range("k", int(0), int(2), [assign("a", a.plus(local("rows").at(k).at(int(0))))]),
    assign("b", b.plus(a)),
  ]

  swap_twice = for_range("k", int(0), int(2), [assign("c", a), assign("a", b), assign("b", c)])
  bodies: List<List<Statement>> = [
    // Only the first pass of the inner loop reads the array that's changed.
    sum_rows + [xs.set(int(0), i)],
    sum_rows + [xs.set(key, xs.at(key).plus(int(1)))],
    // A branch that's left to the interpreter has a site, before the batch's own.
    [when(i.equals(int(99)), [assign("a", new_array())]), xs.push(array_of([i]))],
    [when(i.equals(int(99)), [assign("a", xs.slice(i, i))]), xs.push(array_of([i]))],
    // An inner loop carries each variable in the other.
    [assign("a", i), assign("b", int(7)), swap_twice, xs.push(b)],
    // A tally's variable, or one that moves by a fixed amount, is assigned twice.
    [assign("c", int(5)), assign("c", xs.at(key)), xs.set(key, c.plus(int(1)))],
    [xs.push(a), assign("a", a.plus(int(1))), assign("a", a.plus(int(2)))],
    // A new array is read in the pass that creates it.
    [assign("a", array_of([i])), local("ys").push(a.at(int(0)))],
    [
      assign("a", array_of([i])),
      for_range("k", int(0), int(1), [assign("b", a.length()), assign("a", k.plus(b))]),
    ],
  ]

  expect_same_loop([], each(bodies))
}

test "a batched loop goes on by index when a rare pass works on a range of its array" {
  (xs, ys, j, x) = (local("xs"), local("ys"), local("j"), local("x"))
  (start, end) = (each(int(0), j.plus(int(5))), j.plus(int(20)))
  rare = each(
    xs.remove(start, end),
    xs.insert(start, gap()),
    xs.splice(start, end, xs.slice(j, end)),
    xs.fill(start, end, float(0.5)),
    xs.sort(start, end),
    ys.push(xs.find(start, end, x)),
  )

  expect_same_loop(
    [
      for_range("j", int(0), int(1500), [xs.push(int(1500).minus(j))]),
      for_each("j", "x", xs, [when(j.remainder(int(600)).equals(int(99)), [rare]), ys.push(x)]),
    ],
    [],
  )
}

test "a batch doesn't push past the greatest length" {
  xs = local("xs")
  expect_same_loop([xs.resize(int(Int.max_value() - 20))], [xs.push(local("i"))])
}

test "a tally that overflows keeps the passes before the fault" {
  xs = local("xs")
  key = local("i").remainder(int(3))
  add = xs.set(key, xs.at(key).plus(int(1 << 58)))
  body = [for_range("i", int(0), int(200), [add, local("log").push(local("i"))])]
  var machine = Machine.new([function("main", ["xs", "log"], body)])
  counts = machine.new_array([:int(0), :int(0), :int(0)])
  log = machine.new_array()
  expect machine.call("main", [counts, log]) fails CallFailed { fault: :overflow, .. }
  expect machine.length(log) == 93 and machine.get(counts, 2) == :int(31 << 58)
}

test "two inner loops that start from the same total don't share it" {
  total = local("total")
  sum: List<Statement> = [
    assign("total", int(0)),
    for_range("k", int(0), int(3), [assign("total", total.plus(local("i")))]),
  ]

  body = [for_range("i", int(0), int(20), sum + sum), give_back(total)]
  var machine = Machine.new([function("main", [], body)])
  expect plans_of(machine).any(plan => plan.inner_loops.size == 2)
  expect machine.call("main") == :int(3 * 19)
}
