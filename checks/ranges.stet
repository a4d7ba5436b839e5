// An operation on a range costs only what it works on.

import morph/script { Expr, Statement, array_of, assign, for_range, gap, int }

import ../bench/suite { Suite }
import ../bench/words { add, i, n, one, xs, ys, zero }
import ../bench/workload { Workload, ensure_steady_cost }
import ./forms { Form }

pub fn offer_checks(edit suite: Suite) {
  sizes = (100_000, 2_000_000)
  for form in Form.all {
    suite.job("range_spans_gaps_freely/{form.name}", () => {
      ensure_steady_cost(sizes, size => spanning(size, form))
    })
  }

  for (name, first) in [("elements", one), ("gaps", gap())] {
    suite.job("append_costs_what_is_added/{name}", () => {
      ensure_steady_cost(sizes, size => appending(size, [first, one]))
    })
  }
}

// Leaves a long gap before an array's last two elements. Each round works on ranges that span it,
// and moves those two, so a longer array only gives it more gaps to span.
fn spanning(size: Int, form: Form) -> Workload {
  (start, end) = (form.index(int(size / 4)), form.index(n))
  body: List<Statement> = [
    for_range("i", zero, n.plus(int(2)), [xs.set(form.index(i), one)]),
    xs.fill(start, end, gap()),
    for_range("k", zero, int(size / 10), [
      xs.insert(start, int(2)),
      assign("ys", xs.slice(start, xs.length())),
      add(xs.find(start.plus(one), xs.length(), one).minus(end)),
      xs.sort(start, end),
      xs.fill(start.plus(one), end, gap()),
      xs.splice(start, xs.length(), ys),
      xs.remove(start, start.plus(one)),
    ]),
  ]

  Workload.of(size, body, size / 10)
}

// Adds to the end of an array in each way, with these two items at a time.
fn appending(size: Int, take items: List<Expr>) -> Workload {
  end = xs.length()
  body: List<Statement> = [
    assign("ys", array_of(items)),
    for_range("k", zero, int(size / 4), [
      xs.splice(end, end, ys),
      xs.insert(end, one),
      xs.fill(end, end.plus(one), one),
    ]),
    add(end),
  ]

  Workload.of(size, body, size / 4 * 4)
}
