// A call's time and memory follow the code that it runs.

import morph { Machine }
import morph/script {
  Expr, Statement, array_of, assign, call, evaluate, float, for_range, function, give_back, int,
  negated, new_array, repeat_while, text, when,
}

import ../bench/suite { Suite, ensure, ensure_little_cost, ensure_within_a_second, time }
import ../bench/words { add, i, n, one, total, x, xs, zero }

pub fn offer_checks(edit suite: Suite) {
  suite.job("skipped_code_is_free/lookup_table", () => check_lookups())
  suite.job_within("skipped_code_is_free/base_case", 40, () => check_base_case())

  // One program takes under 30 MB, and the allocator keeps some more.
  suite.job_within("skipped_code_is_free/every_kind", 60, () => check_branches())
}

fn integers(first: Int, count: Size) -> Expr {
  array_of(List.filled_by(count, at => int(first + at)))
}

fn check_lookups() {
  fill = xs.splice(zero, zero, integers(1000, 65_536))
  entry = call("look", [xs, i.remainder(int(65_536))])
  var machine = Machine.new([
    function("look", ["xs", "i"], [when(xs.length().equals(zero), [fill]), give_back(xs.at(i))]),
    function(
      "main",
      [],
      [
        assign("xs", new_array()),
        assign("total", zero),
        for_range("i", zero, int(5_000_000), [add(entry)]),
        give_back(total),
      ],
    ),
  ])

  ensure_within_a_second("five million lookups", () => {
    answer = machine.call("main")
    ensure(answer == :int(168_391_808_096), "another sum than {answer}")
  })
}

fn check_base_case() {
  var machine = Machine.new([
    function(
      "depth",
      ["n"],
      [
        when(n.equals(zero), [give_back(integers(1000, 1000).length())]),
        give_back(one.plus(call("depth", [n.minus(one)]))),
      ],
    ),
  ])

  ensure(machine.call("depth", [:int(100_000)]) == :int(101_000), "a depth of 101,000")
}

const bulk_size = 1000

// Each kind of thing that a long stretch of code can have many of.
fn bulks() -> List<(Text, List<Statement>)> {
  numbers = List.filled_by(bulk_size, at => 1000 + at)
  sums = numbers.map(number => n.plus(int(number)))
  var nest = n
  for _ in numbers { nest = n.plus(n).plus(nest) }
  [
    ("integers", [evaluate(integers(1000, bulk_size))]),
    ("texts", [evaluate(array_of(numbers.map(number => text("{number}"))))]),
    ("rows", [evaluate(array_of(numbers.map(number => array_of([float(F64(number))]))))]),
    ("sums", [evaluate(array_of(sums))]),
    ("pushes", numbers.map(number => n.push(int(number)))),
    ("cases", numbers.map(number => when(n.equals(int(-number)), [give_back(int(number))]))),
    ("variables", numbers.map(number => assign("v{number}", n))),
    ("arguments", [evaluate(call("wide", List.filled(bulk_size, n.plus(n))))]),
    ("operands", [evaluate(nest)]),
  ]
}

// Each way for a function to pass over some code. It calls itself n deep, and gives back n.
fn bypasses(bulk: [Statement]) -> List<List<Statement>> {
  is_negative = n.is_less_than(zero)
  rest: List<Statement> = [
    when(n.equals(zero), [give_back(zero)]),
    assign("x", call("depth", [n.minus(one)])),
    give_back(x.plus(one)),
  ]

  [
    [when(is_negative, bulk)] + rest,
    [when(negated(is_negative), rest, bulk)],
    rest + bulk,
    [repeat_while(is_negative, bulk)] + rest,
    [for_range("i", zero, one, [when(is_negative, bulk)] + rest)],
    [when(is_negative, bulk), when(is_negative, bulk)] + rest,
  ]
}

fn check_branches() {
  wide = function("wide", List.filled_by(bulk_size, at => "v{at}"), [])
  for (name, bulk) in bulks() {
    for way, lean in bypasses([]) {
      ensure_little_cost("calls that pass over {name} in way {way}", is_bulky => {
        body = if is_bulky { bypasses(bulk)[way] } else { lean }
        var machine = Machine.new([function("depth", ["n"], body), wide])
        time(() => {
          ensure(machine.call("depth", [:int(100_000)]) == :int(100_000), "the depth")
          for _ in 0..100_000 { _ = machine.call("depth", [:int(1)]) }
        })
      })
    }
  }
}
