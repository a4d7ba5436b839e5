// Workloads that are whole scripts, as a host would write them.

import morph/script {
  Expr, Function, Statement, array_of, assign, call, float, for_each, for_range, function,
  give_back, int, local, new_array, repeat_while, text, when,
}

import ./words { add, add_elements, i, j, k, n, one, total, x, xs, zero }
import ./workload { Workload }

fn main_function(take body: List<Statement>) -> Function { function("main", ["n"], body) }

// Counts the primes below n.
pub fn sieve() -> Workload {
  program = [
    main_function([
      assign("xs", array_of([zero, zero])),
      for_range("i", int(2), n, [xs.push(one)]),
      assign("i", int(2)),
      repeat_while(i.times(i).is_less_than(n), [
        when(xs.at(i).equals(one), [
          assign("j", i.times(i)),
          repeat_while(j.is_less_than(n), [xs.set(j, zero), assign("j", j.plus(i))]),
        ]),
        assign("i", i.plus(one)),
      ]),
      assign("total", zero),
      add_elements(),
      give_back(total),
    ]),
  ]

  Workload { program, size: 20_000_000, expected: :int(1_270_607) }
}

// Multiplies two n by n matrices, and sums the product.
pub fn matrices() -> Workload {
  row = local("row")
  rows = local("rows")
  program = [
    function(
      "matrix",
      ["n", "scale"],
      [
        assign("rows", new_array()),
        for_range("i", zero, n, [
          assign("row", new_array()),
          for_range("j", zero, n, [row.push(i.plus(j).remainder(int(7)).times(local("scale")))]),
          rows.push(row),
        ]),
        give_back(rows),
      ],
    ),
    function(
      "product",
      ["a", "b", "n"],
      [
        assign("rows", new_array()),
        for_range("i", zero, n, [
          assign("left", local("a").at(i)),
          assign("row", new_array()),
          for_range("j", zero, n, [
            assign("total", float(0.0)),
            for_range("k", zero, n, [add(local("left").at(k).times(local("b").at(k).at(j)))]),
            row.push(total),
          ]),
          rows.push(row),
        ]),
        give_back(rows),
      ],
    ),
    main_function([
      assign("a", call("matrix", [n, float(0.5)])),
      assign("b", call("matrix", [n, float(0.25)])),
      assign("total", float(0.0)),
      for_each("i", "row", call("product", [local("a"), local("b"), n]), [
        for_each("j", "x", row, [add(x)]),
      ]),
      give_back(total),
    ]),
  ]

  Workload { program, size: 400, expected: :float(71999300.625) }
}

// Makes n short-lived arrays of the first 100 squares.
pub fn squares() -> Workload {
  program = [
    function(
      "sum_of_squares",
      [],
      [
        assign("xs", new_array()),
        for_range("i", zero, int(100), [xs.push(i.times(i))]),
        assign("total", zero),
        add_elements(),
        give_back(total),
      ],
    ),
    main_function([
      assign("total", zero),
      for_range("i", zero, n, [add(call("sum_of_squares"))]),
      give_back(total),
    ]),
  ]

  Workload { program, size: 500_000, expected: :int(164_175_000_000) }
}

// Builds a table of n records, and sums one field.
pub fn records() -> Workload {
  program = [
    main_function([
      assign("xs", new_array()),
      for_range("i", zero, n, [xs.push(array_of([i, i.times(float(0.5)), text("name")]))]),
      assign("total", float(0.0)),
      for_each("i", "x", xs, [add(x.at(one))]),
      give_back(total),
    ]),
  ]

  Workload { program, size: 3_000_000, expected: :float(2_249_999.25e6) }
}

// Sums n small integers, and converts their array twice on the way.
pub fn conversions() -> Workload {
  program = [
    main_function([
      assign("xs", new_array()),
      for_range("i", zero, n, [xs.push(i.remainder(int(100)))]),
      assign("first", n.divided_by(int(3))),
      assign("second", local("first").times(int(2))),
      assign("total", zero),
      for_each("i", "x", xs, [
        add(x),
        when(i.equals(local("first")), [xs.set(i, int(1 << 40))]),
        when(i.equals(local("second")), [xs.set(i, float(0.5))]),
      ]),
      give_back(total),
    ]),
  ]

  Workload { program, size: 20_000_000, expected: :int(990_000_000) }
}

// Draws n numbers below a million, and tallies the key that each k stands for.
fn tally(size: Int, key: Expr) -> Workload {
  seed = local("seed")
  program = [
    main_function([
      assign("xs", new_array()),
      assign("seed", one),
      for_range("i", zero, n, [
        assign("seed", seed.times(int(48_271)).remainder(int(2_147_483_647))),
        assign("k", seed.remainder(int(1_000_000))),
        assign("j", key),
        assign("x", xs.at(j)),
        when(x.has_type(:gap), [xs.set(j, one)], [xs.set(j, x.plus(one))]),
      ]),
      assign("total", zero),
      for_each("j", "x", xs, [add(x)]),
      give_back(total),
    ]),
  ]

  Workload { program, size, expected: :int(size) }
}

pub fn tally_near() -> Workload { tally(10_000_000, k) }
pub fn tally_far() -> Workload { tally(3_000_000, k.plus(int(1_000_000_000))) }

pub fn tally_spread() -> Workload {
  tally(3_000_000, k.times(int(618_033_988_749)).remainder(int(1_000_000_000_000)))
}
