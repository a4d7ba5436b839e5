import morph { CallFailed, InvalidProgram }
import morph/script {
  Statement, assign, bool, both, either, float, for_range, gap, give_back, int, leave_loop, local,
  negated, repeat_while, when,
}

import ./helpers { run, value_of }

fn add_to_total(name: Str) -> Statement { assign("total", local("total").plus(local(name))) }

test "each comparison gives the right answer" {
  a = each(1, 2, 3)
  expect value_of(int(a).is_less_than(int(2))) == :bool(a < 2)
  expect value_of(int(a).is_at_most(float(2.0))) == :bool(a <= 2)
  expect value_of(int(a).is_greater_than(int(2))) == :bool(a > 2)
  expect value_of(int(a).is_at_least(int(2))) == :bool(a >= 2)
  expect value_of(int(a).equals(float(2.0))) == :bool(a == 2)
}

test "a script can tell a gap from zero, and an integer from a float" {
  expect value_of(gap().equals(int(0))) == :bool(false)
  expect value_of(int(1).has_type(:int)) == :bool(true)
  expect value_of(float(1.0).has_type(:int)) == :bool(false)
}

test "conditions combine, and skip what they don't need" {
  a = each(false, true)
  b = each(false, true)
  expect value_of(both(bool(a), bool(b))) == :bool(a and b)
  expect value_of(either(bool(a), bool(b))) == :bool(a or b)
  expect value_of(negated(both(bool(a), bool(b)))) == :bool(not (a and b))
  expect value_of(negated(either(bool(a), bool(b)))) == :bool(not (a or b))
  expect value_of(both(bool(false), gap())) == :bool(false)
  expect value_of(either(bool(true), gap())) == :bool(true)
  expect value_of(both(bool(true), int(0))) fails CallFailed { fault: :wrong_type(:bool, :int), .. }
}

test "a while loop counts the Collatz steps of 27" {
  n = local("n")
  steps = run([
    assign("n", int(27)),
    assign("steps", int(0)),
    repeat_while(n.is_greater_than(int(1)), [
      when(
        n.remainder(int(2)).equals(int(0)),
        [assign("n", n.divided_by(int(2)))],
        [assign("n", n.times(int(3)).plus(int(1)))],
      ),
      assign("steps", local("steps").plus(int(1))),
    ]),
    give_back(local("steps")),
  ])

  expect steps == :int(111)
}

test "a range is fixed when its loop starts" {
  total = run([
    assign("total", int(0)),
    assign("end", int(4)),
    for_range("i", int(1), local("end"), [
      add_to_total("i"),
      assign("i", int(100)),
      assign("end", int(0)),
    ]),
    for_range("i", int(5), int(5), [add_to_total("i")]),
    give_back(local("total")),
  ])

  expect total == :int(6)
}

test "leave_loop ends only the innermost loop" {
  total = run([
    assign("total", int(0)),
    for_range("i", int(0), int(3), [
      repeat_while(bool(true), [add_to_total("i"), leave_loop()]),
      add_to_total("i"),
    ]),
    give_back(local("total")),
  ])

  expect total == :int(6)
  expect run([leave_loop()]) fails InvalidProgram { mistake: :leave_outside_loop, .. }
}
