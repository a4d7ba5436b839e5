// A loop's step costs about the same however many gaps it passes.

import morph/script {
  Expr, Statement, assign, for_each, for_each_backward, for_range, gap, int, leave_loop, local,
  when,
}

import ../bench/operations { sum_below }
import ../bench/suite { Suite, ensure_little_cost }
import ../bench/words { add, each_index, i, k, n, one, xs, zero }
import ../bench/workload { Workload, ensure_steady_cost }
import ./forms { Form }
import ./writes { put_back_each }

const billion = int(1_000_000_000)

pub fn offer_checks(edit suite: Suite) {
  take_lowest = for_each("i", "x", xs, [add(i), xs.set(i, gap()), leave_loop()])
  offer(edit suite, "take_first", size => worklist(size, zero, [take_lowest]))
  offer(edit suite, "take_first_again", size => {
    worklist(size, zero, [take_lowest, xs.set(zero, one), take_lowest])
  })

  offer(edit suite, "take_second", size => worklist(size, zero, [take_after(zero)]))
  offer(edit suite, "take_second_far", size => worklist(size, billion, [take_after(billion)]))

  offer(edit suite, "backward_take", size => worklist(size, zero, [take_before(int(size - 1))]))
  offer(edit suite, "backward_take_again", size => {
    last = int(size - 1)
    worklist(size, zero, [xs.set(last, gap()), take_before(last), xs.set(last, i)])
  })

  offer(edit suite, "backward_take_far", size => {
    worklist(size, billion, [take_before(billion.plus(int(size - 1)))])
  })

  for form in Form.all {
    // A loop takes its steps one at a time among 2 elements, and in batches among 200.
    offer(edit suite, "cross_{form.name}", size => crossing(size, form, 2))
    offer(edit suite, "cross_{form.name}_in_batches", size => crossing(size, form, 200))
    offer(
      edit suite,
      "backward_cross_{form.name}",
      size => crossing(size, form, 2, is_backward: true),
    )
  }

  suite.job("loop_passes_gaps_freely/long_gap", () => {
    ensure_little_cost("loops over a long gap, at about the cost of writes,", is_looping => {
      (if is_looping { find_first(500_000) } else { put_back_each(500_000) }).run()
    })
  })
}

fn offer(edit suite: Suite, name: Str, workload: fn(Int) -> Workload) {
  suite.job("loop_passes_gaps_freely/{name}", () => {
    ensure_steady_cost((100_000, 2_000_000), workload)
  })
}

// Takes the first element after the index `start`, and adds how far past that it was.
fn take_after(start: Expr) -> Statement {
  for_each("i", "x", xs, [
    when(i.is_greater_than(start), [add(i.minus(start)), xs.set(i, gap()), leave_loop()]),
  ])
}

// Takes the last element before the index `end`, and adds how far short of that it was.
fn take_before(end: Expr) -> Statement {
  for_each_backward("i", "x", xs, [
    when(i.is_less_than(end), [add(end.minus(i)), xs.set(i, gap()), leave_loop()]),
  ])
}

// Fills the indexes from `start` on, and then has as many rounds to empty them in.
fn worklist(size: Int, start: Expr, take round: List<Statement>) -> Workload {
  body = [each_index([xs.set(start.plus(i), one)]), for_range("k", zero, n, round)]
  Workload.of(size, body, sum_below(size))
}

// Empties the first three quarters of an array, apart from a few elements that are spread evenly.
// Each round puts one back somewhere among the gaps, loops across them all, and takes it out again.
// There are as many steps as elements, so a longer array only gives each step more gaps to pass.
// For a backward loop, it's all mirrored.
fn crossing(size: Int, form: Form, spared: Int, is_backward: Bool = false) -> Workload {
  end = size - size / 4
  spacing = int(end / spared + 1)
  places = [i, k.times(int(7919)).remainder(int(end)), int(end)]
  indexes = places.map(at => form.index(if is_backward { int(size - 1).minus(at) } else { at }))
  (emptied, returned, goal) = (indexes[0], indexes[1], indexes[2])
  cross = if is_backward {
    for_each_backward("i", "x", xs, [when(i.is_at_most(goal), [leave_loop()])])
  } else {
    for_each("i", "x", xs, [when(i.is_at_least(goal), [leave_loop()])])
  }

  body: List<Statement> = [
    each_index([xs.set(form.index(i), one)]),
    for_range("i", zero, int(end), [
      when(i.remainder(spacing).is_greater_than(zero), [xs.set(emptied, gap())]),
    ]),
    for_range("k", zero, int(size / spared), [
      assign("was", xs.at(returned)),
      xs.set(returned, one),
      cross,
      xs.set(returned, local("was")),
      add(one),
    ]),
  ]

  Workload.of(size, body, size / spared)
}

// Finds the first element 2000 times, when half of the array before it is gaps.
fn find_first(size: Int) -> Workload {
  body: List<Statement> = [
    each_index([xs.push(one)]),
    for_range("i", zero, n.divided_by(int(2)), [xs.set(i, gap())]),
    for_range("k", zero, int(2000), [for_each("i", "x", xs, [add(i), leave_loop()])]),
  ]

  Workload.of(size, body, 2000 * (size / 2))
}
