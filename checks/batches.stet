// A fault doesn't wait for work that would have come after it.

import morph { Machine, Value }
import morph/script { Statement, assign, call, evaluate, for_range, function, int, when }

import ../bench/suite { Suite, ensure, ensure_little_cost, time }
import ../bench/words { add, i, j, n, one, xs, zero }

pub fn offer_checks(edit suite: Suite) {
  for last in [0, 1, 20, 300] {
    suite.job("faults_are_prompt/pass_{last}", () => check_faults(last))
  }
}

// Each place in a pass for a fault to come, when i is `last`. The inner loops have n passes.
fn faulting_passes(last: Int) -> List<List<Statement>> {
  left = int(last).minus(i)
  sum: List<Statement> = [
    assign("total", zero),
    for_range("j", zero, n, [add(i.plus(j).remainder(int(7)))]),
  ]
  store = xs.set(left.minus(one), one)
  divisor = left.times(n).plus(n.divided_by(int(2))).minus(j)
  [
    [store] + sum,
    sum + [store],
    sum + [store] + sum,
    sum + sum + [store],
    [when(left.equals(zero), [one.push(one)])] + sum,
    sum + [evaluate(one.divided_by(left))],
    sum + [evaluate(int(Int.max_value() - last).plus(i).plus(one))],
    [for_range("j", zero, n, [assign("total", one.divided_by(divisor))])],
  ]
}

// A call in the body has a loop go one pass at a time, which does nothing ahead of a fault.
fn check_faults(last: Int) {
  for place, pass in faulting_passes(last) {
    ensure_little_cost("a fault at place {place} of pass {last}", is_batched => {
      body = if is_batched { pass } else { pass + [evaluate(call("nothing"))] }
      var machine = Machine.new([
        function("nothing", [], []),
        function("main", ["xs", "n"], [for_range("i", zero, int(1000), body)]),
      ])

      arguments = [machine.new_array(), :int(20_000_000 / (last + 1))]
      time(() => {
        answer: Value? = machine.call("main", arguments) catch _ { none }
        ensure(answer is none, "a fault")
      })
    })
  }
}
