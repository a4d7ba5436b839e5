// Checks that time and memory follow what a script does and holds. Its argument names the check to
// run. Each one times itself, and test/large.sh watches its peak memory.

import morph { Machine, Value }
import morph/script {
  Expr, Function, Statement, array_of, assign, call, evaluate, float, for_range, function,
  give_back, int, local, negated, new_array, repeat_while, text, when,
}

const xs = local("xs")
const x = local("x")
const n = local("n")
const i = local("i")
const zero = int(0)
const one = int(1)

type Missed { what: Text }

Missed is Shown {
  fn text(self) -> Text { "expected {@what}" }
}

fn ensure(is_met: Bool, what: Str) {
  if not is_met { fail Missed { what } }
}

fn ensure_within_a_second(what: Str, start: MonotonicTime) {
  taken = Clock.monotonic() - start
  ensure(taken < 1s, "{what} within a second, and it took {taken}")
}

// `time` takes whether to include something that should cost little or nothing. The limit leaves
// room for caches, and the best of three tries for a busy machine.
fn ensure_little_cost<E>(what: Str, time: fn(Bool) -> Duration fails E) {
  limit = min(time(false), time(false)) * 4 + 2ms
  var taken = time(true)
  for _ in 0..2 {
    if taken >= limit { taken = time(true) }
  }

  ensure(taken < limit, "{what} within {limit}, and it took {taken}")
}

// Finds each x in turn, and gives back how many there were and the index of the last.
fn find_each() -> Function {
  function(
    "find_each",
    ["xs", "x"],
    [
      assign("count", zero),
      assign("i", xs.find(zero, xs.length(), x)),
      repeat_while(i.has_type(:int), [
        assign("count", local("count").plus(one)),
        assign("last", i),
        assign("i", xs.find(i.plus(one), xs.length(), x)),
      ]),
      give_back(array_of([local("count"), local("last")])),
    ],
  )
}

fn check_late_gap() {
  var machine = Machine.new([find_each()])
  cases: List<(Int, Value, Value)> = [
    (4_000_000, :float(0.5), :float(1.5)),
    (4_000_000, machine.text("word"), :int(10)),
    (20_000_000, :int(97), :int(10)),
  ]

  for (size, usual, rare) in cases {
    array = machine.new_array()
    machine.fill(array, 0, size, usual)
    for index in 0..size by 40 { machine.set(array, index, rare) }
    machine.set(array, size - 2, :gap)
    start = Clock.monotonic()
    answer = machine.call("find_each", [array, rare])
    ensure_within_a_second("each {rare} among {size}", start)
    ensure(machine.get(answer, 0) == :int(size / 40), "a match at every 40th index")
    ensure(machine.get(answer, 1) == :int(size - 40), "the last match at {size - 40}")
    ensure(machine.find(array, 0, size, :gap) == :int(size - 2), "a gap at {size - 2}")
  }
}

// Tries every storage in every form of array, with gaps in any place past the match.
fn check_finds() {
  size = 300_000
  var machine = Machine.new([])
  pairs: List<(Value, Value)> = [
    (:int(97), :int(10)),
    (:int(1000), :int(10)),
    (:int(1000), :float(10.0)),
    (:float(0.5), :float(1.5)),
    (machine.text("word"), :int(10)),
    (:int(97), :gap),
  ]

  // These give cells, a window and a hash table.
  for (first, stride) in [(0, 1), (1 << 40, 1), (0, 1000)] {
    for (usual, rare) in pairs {
      array = machine.new_array()
      for at in 0..size { machine.set(array, first + at * stride, usual) }
      goal = first + 20 * stride
      machine.set(array, goal, rare)
      for gap_at in [size, size - 2, size / 2, 100] {
        machine.set(array, first + gap_at * stride, :gap)
        ensure_little_cost("finds of {rare} among {usual}, with a gap at {gap_at},", is_long => {
          end = if is_long { machine.length(array) } else { goal + 1 }
          start = Clock.monotonic()
          for _ in 0..20_000 { _ = machine.find(array, first, end, rare) }
          Clock.monotonic() - start
        })
      }

      machine.release(array)
    }
  }
}

fn integers(first: Int, count: Size) -> Expr {
  array_of(List.filled_by(count, at => int(first + at)))
}

fn check_lookups() {
  total = local("total")
  fill = xs.splice(zero, zero, integers(1000, 65_536))
  entry = call("look", [xs, i.remainder(int(65_536))])
  var machine = Machine.new([
    function("look", ["xs", "i"], [when(xs.length().equals(zero), [fill]), give_back(xs.at(i))]),
    function(
      "main",
      [],
      [
        assign("xs", new_array()),
        assign("total", zero),
        for_range("i", zero, int(5_000_000), [assign("total", total.plus(entry))]),
        give_back(total),
      ],
    ),
  ])

  start = Clock.monotonic()
  answer = machine.call("main")
  ensure_within_a_second("five million lookups", start)
  ensure(answer == :int(168_391_808_096), "another sum than {answer}")
}

fn check_base_case() {
  var machine = Machine.new([
    function(
      "depth",
      ["n"],
      [
        when(n.equals(zero), [give_back(integers(1000, 1000).length())]),
        give_back(one.plus(call("depth", [n.minus(one)]))),
      ],
    ),
  ])

  ensure(machine.call("depth", [:int(100_000)]) == :int(101_000), "a depth of 101,000")
}

const bulk_size = 1000

// Each kind of thing that a long stretch of code can have many of.
fn bulks() -> List<(Text, List<Statement>)> {
  numbers = List.filled_by(bulk_size, at => 1000 + at)
  sums = numbers.map(number => n.plus(int(number)))
  var nest = n
  for _ in numbers { nest = n.plus(n).plus(nest) }
  [
    ("integers", [evaluate(integers(1000, bulk_size))]),
    ("texts", [evaluate(array_of(numbers.map(number => text("{number}"))))]),
    ("rows", [evaluate(array_of(numbers.map(number => array_of([float(F64(number))]))))]),
    ("sums", [evaluate(array_of(sums))]),
    ("pushes", numbers.map(number => n.push(int(number)))),
    ("cases", numbers.map(number => when(n.equals(int(-number)), [give_back(int(number))]))),
    ("variables", numbers.map(number => assign("v{number}", n))),
    ("arguments", [evaluate(call("wide", List.filled(bulk_size, n.plus(n))))]),
    ("operands", [evaluate(nest)]),
  ]
}

// Each way for a function to pass over some code. It calls itself n deep, and gives back n.
fn bypasses(bulk: [Statement]) -> List<List<Statement>> {
  is_negative = n.is_less_than(zero)
  rest: List<Statement> = [
    when(n.equals(zero), [give_back(zero)]),
    assign("x", call("depth", [n.minus(one)])),
    give_back(x.plus(one)),
  ]

  [
    [when(is_negative, bulk)] + rest,
    [when(negated(is_negative), rest, bulk)],
    rest + bulk,
    [repeat_while(is_negative, bulk)] + rest,
    [for_range("i", zero, one, [when(is_negative, bulk)] + rest)],
    [when(is_negative, bulk), when(is_negative, bulk)] + rest,
  ]
}

fn check_branches() {
  wide = function("wide", List.filled_by(bulk_size, at => "v{at}"), [])
  for (name, bulk) in bulks() {
    for way, lean in bypasses([]) {
      ensure_little_cost("calls that pass over {name} in way {way}", is_bulky => {
        body = if is_bulky { bypasses(bulk)[way] } else { lean }
        var machine = Machine.new([function("depth", ["n"], body), wide])
        start = Clock.monotonic()
        ensure(machine.call("depth", [:int(100_000)]) == :int(100_000), "the depth")
        for _ in 0..100_000 { _ = machine.call("depth", [:int(1)]) }
        Clock.monotonic() - start
      })
    }
  }
}

fn check_dropped_rows(size: Size) {
  assign_row = assign("xs", array_of(List.filled(size, float(0.0))))
  body = [for_range("i", zero, int(2000), [assign_row]), give_back(xs.length())]
  var machine = Machine.new([function("main", [], body)])
  ensure(machine.call("main") == :int(size), "a row of {size}")
}

// Each place in a pass for a fault to come, when i is `last`. The inner loops have n passes.
fn faulting_passes(last: Int) -> List<List<Statement>> {
  (j, total, left) = (local("j"), local("total"), int(last).minus(i))
  sum = List.filled(1, assign("total", zero))
    + [for_range("j", zero, n, [assign("total", total.plus(i.plus(j).remainder(int(7))))])]
  store = xs.set(left.minus(one), one)
  divisor = left.times(n).plus(n.divided_by(int(2))).minus(j)
  [
    [store] + sum,
    sum + [store],
    sum + [store] + sum,
    sum + sum + [store],
    [when(left.equals(zero), [one.push(one)])] + sum,
    sum + [evaluate(one.divided_by(left))],
    sum + [evaluate(int(Int.max_value() - last).plus(i).plus(one))],
    [for_range("j", zero, n, [assign("total", one.divided_by(divisor))])],
  ]
}

// A call in the body has a loop go one pass at a time, which does nothing ahead of a fault.
fn check_faults() {
  for last in [0, 1, 20, 300] {
    for place, pass in faulting_passes(last) {
      ensure_little_cost("a fault at place {place} of pass {last}", is_batched => {
        body = if is_batched { pass } else { pass + [evaluate(call("nothing"))] }
        var machine = Machine.new([
          function("nothing", [], []),
          function("main", ["xs", "n"], [for_range("i", zero, int(1000), body)]),
        ])

        arguments = [machine.new_array(), :int(20_000_000 / (last + 1))]
        start = Clock.monotonic()
        answer: Value? = machine.call("main", arguments) catch _ { none }
        ensure(answer is none, "a fault")
        Clock.monotonic() - start
      })
    }
  }
}

fn main() -> u8 {
  match Env.args() {
    [name] if name == "late_gap" => check_late_gap()
    [name] if name == "finds" => check_finds()
    [name] if name == "lookups" => check_lookups()
    [name] if name == "base_case" => check_base_case()
    [name] if name == "branches" => check_branches()
    [name] if name == "faults" => check_faults()
    [name] if name == "long_rows" => check_dropped_rows(100_000)
    [name] if name == "short_rows" => check_dropped_rows(10_000)
    else => {
      Log.line("usage: costs CHECK")
      return 2
    }
  }

  0
}
