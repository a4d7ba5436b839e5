// An operation on a range costs only what it works on.

import morph { Machine }
import morph/script { Expr, Statement, array_of, assign, for_range, gap, int }

import ../bench/suite { Suite, ensure, ensure_within_a_second }
import ../bench/words { add, i, n, one, xs, ys, zero }
import ../bench/workload { Workload, ensure_steady_cost }
import ./forms { Form }

const trillion = 1_000_000_000_000

pub fn offer_checks(edit suite: Suite) {
  sizes = (100_000, 2_000_000)
  for form in Form.all {
    suite.job("range_spans_gaps_freely/{form.name}", () => {
      ensure_steady_cost(sizes, size => spanning(size, form))
    })
  }

  // The array that the gaps are opened in takes 8 MB.
  suite.job_within("range_spans_gaps_freely/a_trillion", 100, () => {
    open_and_close_gaps()
    ensure_within_a_second("a thousand rounds", () => span_trillions())
  })

  for (name, first) in [("elements", one), ("gaps", gap())] {
    suite.job("append_costs_what_is_added/{name}", () => {
      ensure_steady_cost(sizes, size => appending(size, [first, one]))
    })
  }
}

// Leaves a long gap before an array's last two elements. Each round works on ranges that span it,
// and moves those two, so a longer array only gives it more gaps to span.
fn spanning(size: Int, form: Form) -> Workload {
  (start, end) = (form.index(int(size / 4)), form.index(n))
  body: List<Statement> = [
    for_range("i", zero, n.plus(int(2)), [xs.set(form.index(i), one)]),
    xs.fill(start, end, gap()),
    for_range("k", zero, int(size / 10), [
      xs.insert(start, int(2)),
      assign("ys", xs.slice(start, xs.length())),
      add(xs.find(start.plus(one), xs.length(), one).minus(end)),
      xs.sort(start, end),
      xs.fill(start.plus(one), end, gap()),
      xs.splice(start, xs.length(), ys),
      xs.remove(start, start.plus(one)),
    ]),
  ]

  Workload.of(size, body, size / 10)
}

// Adds to the end of an array in each way, with these two items at a time.
fn appending(size: Int, take items: List<Expr>) -> Workload {
  end = xs.length()
  body: List<Statement> = [
    assign("ys", array_of(items)),
    for_range("k", zero, int(size / 4), [
      xs.splice(end, end, ys),
      xs.insert(end, one),
      xs.fill(end, end.plus(one), one),
    ]),
    add(end),
  ]

  Workload.of(size, body, size / 4 * 4)
}

fn open_and_close_gaps() {
  var machine = Machine.new([])
  (array, gaps) = (machine.new_array(), machine.new_array())
  for index in 0..1_000_000 { machine.set(array, index, :int(index)) }
  before = machine.layout(array)
  machine.fill(gaps, 0, trillion, :gap)
  machine.splice(array, 500_000, 500_000, gaps)
  ensure(machine.get(array, trillion + 500_000) == :int(500_000), "an element past the gaps")
  machine.splice(array, 500_000, trillion + 500_000, machine.new_array())
  for index in 0..1_000_000 {
    ensure(machine.get(array, index) == :int(index), "each element back in its place")
  }

  ensure(machine.layout(array) == before, "the layout that it started with")
  ensure(machine.length(array) == 1_000_000, "the length that it started with")
}

fn span_trillions() {
  var machine = Machine.new([])
  for _ in 0..1000 {
    array = machine.new_array([:int(3)])
    for step in 1..3 { machine.set(array, step * trillion, :int(3 - step)) }
    end = machine.length(array)
    ensure(machine.length(machine.slice(array, 1, end)) == 2 * trillion, "a slice with its gaps")
    ensure(machine.find(array, 0, end, :int(1)) == :int(2 * trillion), "a match past the gaps")
    machine.sort(array, 0, end)
  }
}
