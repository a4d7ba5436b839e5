// A fault doesn't wait for work that would have come after it, and yet batches of long passes grow.

import morph { Machine, Value }
import morph/script {
  Expr, Statement, assign, call, evaluate, float, for_range, function, int, local, when,
}

import ../bench/suite { Suite, ensure, ensure_little_cost, ensure_within_a_second, time }
import ../bench/words { add, i, j, n, one, xs, zero }

pub fn offer_checks(edit suite: Suite) {
  for last in [0, 1, 20, 300] {
    suite.job("faults_are_prompt/pass_{last}", () => check_faults(last))
  }

  suite.job("faults_are_prompt/two_inner_loops", () => check_fault_after_two_loops())
  suite.job("batches_grow/same_lengths", () => check_growth(n))
  suite.job("batches_grow/other_lengths", () => check_growth(n.plus(one)))
}

// Leaves twice i in t, and then twice that in u. Neither inner loop can be batched by itself.
fn two_inner_loops(second_end: Expr, take store: Statement) -> Machine {
  halve = float(0.5)
  pass: List<Statement> = [
    assign("t", float(0.0)),
    for_range("j", zero, n, [assign("t", local("t").times(halve).plus(i))]),
    assign("u", float(0.0)),
    for_range("j", zero, second_end, [assign("u", local("u").times(halve).plus(local("t")))]),
    store,
  ]

  Machine.new([function("main", ["xs", "n"], [for_range("i", zero, int(500), pass)])])
}

// One pass at a time, this would take some three seconds.
fn check_growth(second_end: Expr) {
  var machine = two_inner_loops(second_end, xs.push(local("u")))
  array = machine.new_array()
  ensure_within_a_second("500 passes", () => { _ = machine.call("main", [array, :int(200_000)]) })
  ensure(machine.layout(array).storage is :floats, "an array of floats")
  expected = List.filled_by(500, pass => Value.float(F64(4 * pass)))
  ensure(machine.elements(array).map(each => each.value) == expected, "4 times each pass's number")
}

fn check_fault_after_two_loops() {
  var machine = two_inner_loops(n, xs.set(one.minus(i), local("u")))
  array = machine.new_array()
  ensure_within_a_second("a fault in the third pass", () => {
    ending = "{machine.call("main", [array, :int(2_000_000)])}" catch failure { "{failure.fault}" }
    ensure(ending == "-1 can't be an index", "a bad index, and not {ending}")
  })

  left = machine.elements(array).map(each => each.value)
  ensure(left == [:float(4.0), :float(0.0)], "what the first two passes stored")
}

// Each place in a pass for a fault to come, when i is `last`. The inner loops have n passes.
fn faulting_passes(last: Int) -> List<List<Statement>> {
  left = int(last).minus(i)
  sum: List<Statement> = [
    assign("total", zero),
    for_range("j", zero, n, [add(i.plus(j).remainder(int(7)))]),
  ]
  store = xs.set(left.minus(one), one)
  divisor = left.times(n).plus(n.divided_by(int(2))).minus(j)
  [
    [store] + sum,
    sum + [store],
    sum + [store] + sum,
    sum + sum + [store],
    [when(left.equals(zero), [one.push(one)])] + sum,
    sum + [evaluate(one.divided_by(left))],
    sum + [evaluate(int(Int.max_value() - last).plus(i).plus(one))],
    [for_range("j", zero, n, [assign("total", one.divided_by(divisor))])],
  ]
}

// A call in the body has a loop go one pass at a time, which does nothing ahead of a fault.
fn check_faults(last: Int) {
  for place, pass in faulting_passes(last) {
    ensure_little_cost("a fault at place {place} of pass {last}", is_batched => {
      body = if is_batched { pass } else { pass + [evaluate(call("nothing"))] }
      var machine = Machine.new([
        function("nothing", [], []),
        function("main", ["xs", "n"], [for_range("i", zero, int(1000), body)]),
      ])

      arguments = [machine.new_array(), :int(20_000_000 / (last + 1))]
      time(() => {
        answer: Value? = machine.call("main", arguments) catch _ { none }
        ensure(answer is none, "a fault")
      })
    })
  }
}
