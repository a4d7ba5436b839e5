// Times the machine on whole scripts, as a host would build and run them, and checks each answer.
// With no argument it runs them all, and otherwise the ones that are named.

import morph { Machine, Value }
import morph/script {
  Expr, Function, Statement, array_of, assign, call, float, for_each, for_range, function,
  give_back, int, local, new_array, repeat_while, text, when,
}

const n = local("n")
const i = local("i")
const j = local("j")
const k = local("k")
const x = local("x")
const xs = local("xs")
const total = local("total")

// The program's "main" is called with `size`, and has to give back `expected`.
data Job { name: Text, program: List<Function>, size: Int, expected: Value }

fn main_function(take body: List<Statement>) -> Function { function("main", ["n"], body) }
fn add(amount: Expr) -> Statement { assign("total", total.plus(amount)) }

// Counts the primes below n.
fn sieve() -> List<Function> {
  [
    main_function([
      assign("xs", array_of([int(0), int(0)])),
      for_range("i", int(2), n, [xs.push(int(1))]),
      assign("i", int(2)),
      repeat_while(i.times(i).is_less_than(n), [
        when(xs.at(i).equals(int(1)), [
          assign("j", i.times(i)),
          repeat_while(j.is_less_than(n), [xs.set(j, int(0)), assign("j", j.plus(i))]),
        ]),
        assign("i", i.plus(int(1))),
      ]),
      assign("total", int(0)),
      for_each("i", "x", xs, [add(x)]),
      give_back(total),
    ]),
  ]
}

// Multiplies two n by n matrices, and sums the product.
fn matrices() -> List<Function> {
  row = local("row")
  rows = local("rows")
  [
    function(
      "matrix",
      ["n", "scale"],
      [
        assign("rows", new_array()),
        for_range("i", int(0), n, [
          assign("row", new_array()),
          for_range("j", int(0), n, [row.push(i.plus(j).remainder(int(7)).times(local("scale")))]),
          rows.push(row),
        ]),
        give_back(rows),
      ],
    ),
    function(
      "product",
      ["a", "b", "n"],
      [
        assign("rows", new_array()),
        for_range("i", int(0), n, [
          assign("left", local("a").at(i)),
          assign("row", new_array()),
          for_range("j", int(0), n, [
            assign("total", float(0.0)),
            for_range("k", int(0), n, [add(local("left").at(k).times(local("b").at(k).at(j)))]),
            row.push(total),
          ]),
          rows.push(row),
        ]),
        give_back(rows),
      ],
    ),
    main_function([
      assign("a", call("matrix", [n, float(0.5)])),
      assign("b", call("matrix", [n, float(0.25)])),
      assign("total", float(0.0)),
      for_each("i", "row", call("product", [local("a"), local("b"), n]), [
        for_each("j", "x", row, [add(x)]),
      ]),
      give_back(total),
    ]),
  ]
}

// Makes n short-lived arrays of the first 100 squares.
fn squares() -> List<Function> {
  [
    function(
      "sum_of_squares",
      [],
      [
        assign("xs", new_array()),
        for_range("i", int(0), int(100), [xs.push(i.times(i))]),
        assign("total", int(0)),
        for_each("i", "x", xs, [add(x)]),
        give_back(total),
      ],
    ),
    main_function([
      assign("total", int(0)),
      for_range("i", int(0), n, [add(call("sum_of_squares"))]),
      give_back(total),
    ]),
  ]
}

// Builds a table of n records, and sums one field.
fn records() -> List<Function> {
  [
    main_function([
      assign("xs", new_array()),
      for_range("i", int(0), n, [xs.push(array_of([i, i.times(float(0.5)), text("name")]))]),
      assign("total", float(0.0)),
      for_each("i", "x", xs, [add(x.at(int(1)))]),
      give_back(total),
    ]),
  ]
}

// Sums n small integers, and converts their array twice on the way.
fn conversions() -> List<Function> {
  [
    main_function([
      assign("xs", new_array()),
      for_range("i", int(0), n, [xs.push(i.remainder(int(100)))]),
      assign("first", n.divided_by(int(3))),
      assign("second", local("first").times(int(2))),
      assign("total", int(0)),
      for_each("i", "x", xs, [
        add(x),
        when(i.equals(local("first")), [xs.set(i, int(1 << 40))]),
        when(i.equals(local("second")), [xs.set(i, float(0.5))]),
      ]),
      give_back(total),
    ]),
  ]
}

// Draws n numbers below a million, and tallies the key that each k stands for.
fn tally(key: Expr) -> List<Function> {
  seed = local("seed")
  [
    main_function([
      assign("xs", new_array()),
      assign("seed", int(1)),
      for_range("i", int(0), n, [
        assign("seed", seed.times(int(48_271)).remainder(int(2_147_483_647))),
        assign("k", seed.remainder(int(1_000_000))),
        assign("j", key),
        assign("x", xs.at(j)),
        when(x.has_type(:gap), [xs.set(j, int(1))], [xs.set(j, x.plus(int(1)))]),
      ]),
      assign("total", int(0)),
      for_each("j", "x", xs, [add(x)]),
      give_back(total),
    ]),
  ]
}

fn jobs() -> List<Job> {
  offset = k.plus(int(1_000_000_000))
  spread = k.times(int(618_033_988_749)).remainder(int(1_000_000_000_000))
  [
    Job { name: "sieve", program: sieve(), size: 20_000_000, expected: :int(1_270_607) },
    Job { name: "matrices", program: matrices(), size: 400, expected: :float(71999300.625) },
    Job { name: "squares", program: squares(), size: 500_000, expected: :int(164_175_000_000) },
    Job { name: "records", program: records(), size: 3_000_000, expected: :float(2_249_999.25e6) },
    Job { name: "convert", program: conversions(), size: 20_000_000, expected: :int(990_000_000) },
    Job { name: "tally", program: tally(k), size: 10_000_000, expected: :int(10_000_000) },
    Job { name: "offset", program: tally(offset), size: 3_000_000, expected: :int(3_000_000) },
    Job { name: "spread", program: tally(spread), size: 3_000_000, expected: :int(3_000_000) },
  ]
}

fn main() -> u8 {
  names = Env.args()
  chosen = jobs().filter(job => names.is_empty() or names.any(name => name == job.name))
  if chosen.size < names.size {
    Log.line("usage: load [JOB]..., from {jobs().map(job => job.name).join(" ")}")
    return 2
  }

  for job in chosen {
    start = Clock.monotonic()
    var machine = Machine.new(job.program)
    answer = machine.call("main", [:int(job.size)])
    milliseconds = (Clock.monotonic() - start).float_seconds() * 1e3
    if answer != job.expected {
      Log.line("{job.name} gave {answer}, and not {job.expected}")
      return 1
    }

    Console.print("{job.name.pad_end(10)} {milliseconds.to_fixed(0).pad_start(5)} ms")
  }

  0
}
