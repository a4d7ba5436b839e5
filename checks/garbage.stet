// Dropped arrays don't pile up.

import morph { Machine }
import morph/script {
  Function, Statement, array_of, assign, call, float, for_each, for_range, function, gap, give_back,
  int, local, new_array,
}

import ../bench/suite { Suite, ensure }
import ../bench/words { add, i, k, total, x, xs, zero }

const row_size = 1_000_000
const row_sum = 500_999_500_000

const row = local("row")
const rows = local("rows")
const item = i.plus(int(1000))

pub fn offer_checks(edit suite: Suite) {
  // One row takes 8 MB, or 46 if it's spread out.
  suite.job_within("garbage_is_freed/pushed_rows", 80, () => drop_rows(100, row.push(item)))
  suite.job_within("garbage_is_freed/rows_written_downward", 80, () => {
    drop_rows(30, row.set(int(row_size - 1).minus(i), item))
  })

  suite.job_within("garbage_is_freed/spread_rows", 200, () => {
    drop_rows(30, row.set(i.times(int(1000)), item))
  })

  suite.job_within("garbage_is_freed/released_rows", 80, () => release_rows(100))
  suite.job_within("garbage_is_freed/long_literals", 40, () => drop_literals(100_000))
  suite.job_within("garbage_is_freed/short_literals", 20, () => drop_literals(10_000))
}

fn fill(take store: Statement) -> Function {
  function(
    "fill",
    ["row"],
    [
      for_range("i", zero, int(row_size), [store]),
      assign("total", zero),
      for_each("i", "x", row, [add(x)]),
      give_back(total),
    ],
  )
}

// In these two, all of the rows are created first, and each is dropped before the next is filled.
fn drop_rows(count: Int, take store: Statement) {
  body: List<Statement> = [
    assign("rows", new_array()),
    for_range("k", zero, int(count), [rows.push(new_array())]),
    assign("total", zero),
    for_range("k", zero, int(count), [
      assign("row", rows.at(k)),
      rows.set(k, gap()),
      add(call("fill", [row])),
    ]),
    give_back(total),
  ]

  var machine = Machine.new([function("main", [], body), fill(store)])
  ensure(machine.call("main") == :int(count * row_sum), "the sum of the rows")
}

fn release_rows(count: Int) {
  var machine = Machine.new([fill(row.push(item))])
  for array in List.filled_by(count, _ => machine.new_array()) {
    ensure(machine.call("fill", [array]) == :int(row_sum), "the sum of a row")
    machine.release(array)
  }
}

fn drop_literals(size: Size) {
  assign_row = assign("xs", array_of(List.filled(size, float(0.0))))
  body = [for_range("i", zero, int(2000), [assign_row]), give_back(xs.length())]
  var machine = Machine.new([function("main", [], body)])
  ensure(machine.call("main") == :int(size), "a row of {size}")
}
