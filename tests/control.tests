import morph { CallFailed, InvalidProgram, Value }
import morph/script {
  Expr, Statement, array_of, assign, bool, both, either, float, for_range, gap, give_back, int,
  leave_loop, local, negated, repeat_while, when,
}

import ./helpers { items_of, run, value_of }

fn add_to_total(name: Str) -> Statement { assign("total", local("total").plus(local(name))) }

test "each comparison gives the right answer" {
  a = each(1, 2, 3)
  expect value_of(int(a).is_less_than(int(2))) == :bool(a < 2)
  expect value_of(int(a).is_at_most(float(2.0))) == :bool(a <= 2)
  expect value_of(int(a).is_greater_than(int(2))) == :bool(a > 2)
  expect value_of(int(a).is_at_least(int(2))) == :bool(a >= 2)
  expect value_of(int(a).equals(float(2.0))) == :bool(a == 2)
}

test "a script can tell a gap from zero, and an integer from a float" {
  expect value_of(gap().equals(int(0))) == :bool(false)
  expect value_of(int(1).has_type(:int)) == :bool(true)
  expect value_of(float(1.0).has_type(:int)) == :bool(false)
}

test "conditions combine, and skip what they don't need" {
  a = each(false, true)
  b = each(false, true)
  expect value_of(both(bool(a), bool(b))) == :bool(a and b)
  expect value_of(either(bool(a), bool(b))) == :bool(a or b)
  expect value_of(negated(both(bool(a), bool(b)))) == :bool(not (a and b))
  expect value_of(negated(either(bool(a), bool(b)))) == :bool(not (a or b))
  expect value_of(both(bool(false), gap())) == :bool(false)
  expect value_of(either(bool(true), gap())) == :bool(true)
  expect value_of(both(bool(true), int(0))) fails CallFailed { fault: :wrong_type(:bool, :int), .. }
}

test "a while loop counts the Collatz steps of 27" {
  n = local("n")
  steps = run([
    assign("n", int(27)),
    assign("steps", int(0)),
    repeat_while(n.is_greater_than(int(1)), [
      when(
        n.remainder(int(2)).equals(int(0)),
        [assign("n", n.divided_by(int(2)))],
        [assign("n", n.times(int(3)).plus(int(1)))],
      ),
      assign("steps", local("steps").plus(int(1))),
    ]),
    give_back(local("steps")),
  ])

  expect steps == :int(111)
}

test "a range is fixed when its loop starts" {
  total = run([
    assign("total", int(0)),
    assign("end", int(4)),
    for_range("i", int(1), local("end"), [
      add_to_total("i"),
      assign("i", int(100)),
      assign("end", int(0)),
    ]),
    for_range("i", int(5), int(5), [add_to_total("i")]),
    give_back(local("total")),
  ])

  expect total == :int(6)
}

// Gives how many passes a loop over the range makes, and what it leaves in its variable.
fn passes_of(start: Expr, end: Expr) -> List<Value> {
  items_of([
    assign("total", int(0)),
    for_range("i", start, end, [assign("total", local("total").plus(int(1)))]),
    give_back(array_of([local("total"), local("i")])),
  ])
}

test "a range may end at the largest integer or be empty, but has to be of integers" {
  largest = Int.max_value()
  expect passes_of(int(largest - 600), int(largest)) == [:int(600), :int(largest - 1)]
  expect passes_of(int(5), int(2)) == [:int(0), :gap]
  expect passes_of(int(0), float(3.0)) fails CallFailed { fault: :wrong_type(:int, :float), .. }
}

test "leave_loop ends only the innermost loop" {
  total = run([
    assign("total", int(0)),
    for_range("i", int(0), int(3), [
      repeat_while(bool(true), [add_to_total("i"), leave_loop()]),
      add_to_total("i"),
    ]),
    give_back(local("total")),
  ])

  expect total == :int(6)
  expect run([leave_loop()]) fails InvalidProgram { mistake: :leave_outside_loop, .. }
}
