// A fault doesn't wait for work that would have come after it. One that did would run these tests
// out of time.

import morph { CallFailed, Machine, Value }
import morph/script { Expr, Statement, assign, for_range, function, int, local, when }

const xs = local("xs")
const ys = local("ys")
const i = local("i")
const j = local("j")
const total = local("total")
const trillion = int(1_000_000_000_000)

fn sum_to(end: Expr) -> List<Statement> {
  add = assign("total", total.plus(i.plus(j).remainder(int(7))))
  [assign("total", int(0)), for_range("j", int(0), end, [add])]
}

// Runs a loop that has to fault, and returns the fault and what's left in xs and ys.
fn outcome(pass: [Statement]) -> (Text, List<Value>, List<Value>) {
  body = [for_range("i", int(0), int(1000), pass)]
  var machine = Machine.new([function("main", ["xs", "ys"], body)])
  arrays = [machine.new_array(), machine.new_array()]
  _ = machine.call("main", arrays) catch failure {
    left = arrays.map(array => machine.elements(array).map(element => element.value))
    return ("{failure.fault}", left[0], left[1])
  }

  panic("it didn't fault")
}

test "a bad store faults before the inner loop that follows it" {
  rest = sum_to(trillion) + [ys.set(i, total)]
  expect outcome([xs.set(i.minus(int(1)), int(1))] + rest) == ("-1 can't be an index", [], [])
  expect outcome([int(5).push(int(1))] + rest) == ("expected array but found int", [], [])
}

test "so does one in a later pass, which is the first to have a long inner loop" {
  sum = each(
    sum_to(int(3).plus(i.divided_by(int(3)).times(trillion))),
    [when(i.is_less_than(int(3)), [assign("n", int(3))], [assign("n", trillion)])]
      + sum_to(local("n")),
  )

  expect outcome([xs.set(int(2).minus(i), int(1))] + sum + [ys.set(i, total)])
    == ("-1 can't be an index", [:int(1), :int(1), :int(1)], [:int(3), :int(6), :int(9)])
}

test "a loop whose batches have to grow still runs each of its passes once" {
  set_time_limit(120s)
  n = 40_000

  // The first sum can be batched by itself, and the second only across the outer loop's passes.
  term = each(j.plus(i), total.times(int(0)).plus(j).plus(i))
  sum: List<Statement> = [
    assign("total", int(0)),
    for_range("j", int(0), int(n), [assign("total", total.plus(term))]),
  ]

  body = [for_range("i", int(0), int(500), sum + [ys.set(int(449).minus(i), total)])]
  var machine = Machine.new([function("main", ["ys"], body)])
  sums = machine.new_array()
  expect machine.call("main", [sums]) fails CallFailed { fault: :bad_index(-1), .. }
  for pass in 0..450 {
    expect machine.get(sums, 449 - pass) == :int(n * (n - 1) / 2 + n * pass)
  }
}

test "so does one with two inner loops, wherever the second gets its length" {
  set_time_limit(120s)
  n = 40_000
  term = total.times(int(0)).plus(j).plus(i)  // This keeps them from having batches of their own.
  add = assign("total", total.plus(term))
  end = each(int(n), local("half").times(int(2)), xs.length(), xs.at(int(n - 1)), j.plus(int(1)))
  pass: List<Statement> = [
    assign("total", int(0)),
    for_range("j", int(0), int(n), [add]),
    for_range("j", int(0), end, [add]),
    ys.set(int(99).minus(i), total),
  ]

  start: List<Statement> = [assign("half", int(n / 2)), xs.set(int(n - 1), int(n))]
  body = start + [for_range("i", int(0), int(500), pass)]
  var machine = Machine.new([function("main", ["xs", "ys"], body)])
  arrays = [machine.new_array(), machine.new_array()]
  expect machine.call("main", arrays) fails CallFailed { fault: :bad_index(-1), .. }
  for number in 0..100 {
    expect machine.get(arrays[1], 99 - number) == :int(n * (n - 1) + 2 * n * number)
  }
}

test "a batch doesn't go by a length that its pass replaces before the inner loop" {
  earlier: List<Statement> = each([], sum_to(int(3)))
  shortened = [xs.set(int(0), int(3))] + sum_to(xs.at(int(0))) + [xs.set(int(0), trillion)]
  last = ys.set(int(500).minus(i), int(1))
  expect outcome(earlier + shortened + [last]).0 == "-1 can't be an index"
}
