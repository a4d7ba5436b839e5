// Dropped arrays don't pile up.

import morph { Machine }
import morph/script {
  Function, Statement, array_of, assign, call, evaluate, float, for_each, for_range, function, gap,
  give_back, int, local, new_array,
}

import ../bench/operations
import ../bench/suite { Suite, ensure }
import ../bench/words { add, each_index, far, i, k, n, total, x, xs, ys, zero }
import ../bench/workload { Workload }
import ./draws { draws }

const row_size = 1_000_000
const row_sum = 500_999_500_000

const row = local("row")
const rows = local("rows")
const item = i.plus(int(1000))

pub fn offer_checks(edit suite: Suite) {
  offer_small_arrays(edit suite)
  offer_large_arrays(edit suite)
}

fn offer_small_arrays(edit suite: Suite) {
  operations.drop_arrays(5_000_000).offer_within(edit suite, "garbage_is_freed/one_by_one", 30)

  // Without pausing for collections, this would take 765 MB.
  batched = operations.drop_arrays_in_batches(20_000_000)
  batched.offer_within(edit suite, "garbage_is_freed/in_batches", 30)

  // Whatever form garbage has, it takes no more than a few times the 20 MB that these hold.
  forms: List<(Text, List<Statement>)> = [
    ("empty", []),
    ("cells", List.filled(4, ys.push(i))),
    ("gaps", [ys.set(int(64), i)]),
    ("hash_table", [ys.set(far, i)]),
    ("window", List.filled_by(6, at => ys.set(far.plus(int(at * 7)), i))),
  ]

  for (form, stores) in forms {
    litter(20_000_000, stores).offer_within(edit suite, "garbage_is_freed/{form}", 80)
  }
}

fn offer_large_arrays(edit suite: Suite) {
  // One row takes 8 MB, or 46 if it's spread out.
  suite.job_within("garbage_is_freed/pushed_rows", 80, () => drop_rows(100, row.push(item)))
  suite.job_within("garbage_is_freed/rows_written_downward", 80, () => {
    drop_rows(30, row.set(int(row_size - 1).minus(i), item))
  })

  suite.job_within("garbage_is_freed/spread_rows", 200, () => {
    drop_rows(30, row.set(i.times(int(1000)), item))
  })

  suite.job_within("garbage_is_freed/released_rows", 80, () => release_rows(100))
  suite.job_within("garbage_is_freed/script_slices", 80, () => drop_slices(is_script: true))
  suite.job_within("garbage_is_freed/host_slices", 80, () => drop_slices(is_script: false))
  suite.job_within("garbage_is_freed/long_literals", 40, () => drop_literals(100_000))
  suite.job_within("garbage_is_freed/short_literals", 20, () => drop_literals(10_000))
}

// Holds an array of bytes, while it makes a tenth as many small ones in ys and drops them.
fn litter(size: Int, stores: [Statement]) -> Workload {
  make = for_range("i", zero, n.divided_by(int(10)), [assign("ys", new_array())] + stores)
  Workload.of(size, [each_index([xs.push(zero)]), make], 0)
}

fn fill(take store: Statement) -> Function {
  function(
    "fill",
    ["row"],
    [
      for_range("i", zero, int(row_size), [store]),
      assign("total", zero),
      for_each("i", "x", row, [add(x)]),
      give_back(total),
    ],
  )
}

// In these two, all of the rows are created first, and each is dropped before the next is filled.
fn drop_rows(count: Int, take store: Statement) {
  body: List<Statement> = [
    assign("rows", new_array()),
    for_range("k", zero, int(count), [rows.push(new_array())]),
    assign("total", zero),
    for_range("k", zero, int(count), [
      assign("row", rows.at(k)),
      rows.set(k, gap()),
      add(call("fill", [row])),
    ]),
    give_back(total),
  ]

  var machine = Machine.new([function("main", [], body), fill(store)])
  ensure(machine.call("main") == :int(count * row_sum), "the sum of the rows")
}

fn release_rows(count: Int) {
  var machine = Machine.new([fill(row.push(item))])
  for array in List.filled_by(count, _ => machine.new_array()) {
    ensure(machine.call("fill", [array]) == :int(row_sum), "the sum of a row")
    machine.release(array)
  }
}

fn drop_literals(size: Size) {
  assign_row = assign("xs", array_of(List.filled(size, float(0.0))))
  body = [for_range("i", zero, int(2000), [assign_row]), give_back(xs.length())]
  var machine = Machine.new([function("main", [], body)])
  ensure(machine.call("main") == :int(size), "a row of {size}")
}

fn drop_slices(is_script: Bool) {
  body = [for_range("k", zero, int(1000), [evaluate(xs.slice(zero, xs.length()))])]
  var machine = Machine.new([function("main", ["xs"], body)])
  array = draws(edit machine, :ints, row_size)
  if is_script {
    _ = machine.call("main", [array])
  } else {
    for _ in 0..1000 { machine.release(machine.slice(array, 0, row_size)) }
  }

  machine.sort(array, 0, row_size)
  ensure(machine.get(array, 0) == :int(376), "the lowest draw first")
}
