// Times each operation on a range against the loop that it replaces, and checks that they agree.
// With an argument, it runs one of the large cases at the end, whose memory test/large.sh checks.

import morph { Machine, Value }
import morph/script {
  Expr, Function, Statement, assign, call, evaluate, for_range, function, gap, give_back, int,
  leave_loop, local, new_array, repeat_while, when,
}

const xs = local("xs")
const ys = local("ys")
const n = local("n")
const i = local("i")
const j = local("j")
const x = local("x")
const zero = int(0)
const one = int(1)

fn each_index(take body: List<Statement>) -> Statement { for_range("i", zero, n, body) }

// Both bodies start with n elements in xs, the same in ys, and in x a value of their kind that
// isn't among them. `times_as_fast` is for ints.
data Contest {
  name: Text,
  at_once: List<Statement>,
  by_loop: List<Statement>,
  times_as_fast: Int = 1,
}

fn contests() -> List<Contest> {
  last = xs.length().minus(one)
  below = last.minus(i)
  [
    Contest {
      name: "slice",
      at_once: [assign("ys", xs.slice(zero, n))],
      by_loop: [assign("ys", new_array()), each_index([ys.push(xs.at(i))])],
    },
    Contest {
      name: "append",
      at_once: [xs.splice(xs.length(), xs.length(), ys)],
      by_loop: [each_index([xs.push(ys.at(i))])],
    },
    Contest {
      name: "replace",
      at_once: [xs.splice(zero, n, ys)],
      by_loop: [each_index([xs.set(i, ys.at(i))])],
    },
    Contest {
      name: "shift",
      at_once: [xs.insert(zero, x), xs.remove(zero, one)],
      by_loop: [
        xs.push(x),
        each_index([xs.set(below, xs.at(below.minus(one)))]),
        xs.set(zero, x),
        each_index([xs.set(i, xs.at(i.plus(one)))]),
        evaluate(xs.pop()),
      ],
      times_as_fast: 10,
    },
    Contest { name: "fill", at_once: [xs.fill(zero, n, x)], by_loop: [each_index([xs.set(i, x)])] },
    Contest {
      name: "grow",
      at_once: [xs.fill(xs.length(), xs.length().plus(n), x)],
      by_loop: [each_index([xs.push(x)])],
    },
    Contest {
      name: "find",
      at_once: [assign("found", xs.find(zero, n, x))],
      by_loop: [each_index([when(xs.at(i).equals(x), [assign("found", i), leave_loop()])])],
    },
    Contest {
      name: "sort",
      at_once: [assign("xs", ys.slice(zero, n)), xs.sort(zero, n)],
      by_loop: [assign("xs", ys.slice(zero, n)), evaluate(call("quicksort", [xs, zero, last]))],
      times_as_fast: 2,
    },
  ]
}

fn quicksort() -> Function {
  (low, high, pivot) = (local("low"), local("high"), local("pivot"))
  (up, down) = (assign("i", i.plus(one)), assign("j", j.minus(one)))
  function(
    "quicksort",
    ["xs", "low", "high"],
    [
      when(low.is_at_least(high), [give_back(gap())]),
      assign("pivot", xs.at(low.plus(high).divided_by(int(2)))),
      assign("i", low),
      assign("j", high),
      repeat_while(i.is_at_most(j), [
        repeat_while(xs.at(i).is_less_than(pivot), [up]),
        repeat_while(xs.at(j).is_greater_than(pivot), [down]),
        when(i.is_at_most(j), [assign("x", xs.at(i)), xs.set(i, xs.at(j)), xs.set(j, x), up, down]),
      ]),
      evaluate(call("quicksort", [xs, low, j])),
      evaluate(call("quicksort", [xs, i, high])),
    ],
  )
}

type Kind = bytes | ints | floats | mixed

fn Kind.value(self, draw: Int) -> Value {
  match self {
    :bytes => :int(draw % 255)
    :ints => :int(draw)
    :floats => :float(F64(draw))
    :mixed => if draw % 2 == 0 { :int(draw) } else { :float(F64(draw)) }
  }
}

fn Kind.absent(self) -> Value {
  match self {
    :bytes => :int(255)
    :ints | :mixed => :int(-1)
    :floats => :float(-1.0)
  }
}

fn draws(edit machine: Machine, kind: Kind, count: Int) -> Value {
  array = machine.new_array()
  var draw = 1
  for index in 0..count {
    draw = draw * 48271 % 2147483647
    machine.set(array, index, kind.value(draw))
  }

  array
}

// Returns the nanoseconds for each element, and a sample of what xs has afterward.
fn time(body: [Statement], kind: Kind, size: Int) -> (F64, List<Value>) {
  rounds = 1_000_000 / size
  repeats = for_range("k", zero, int(rounds), body)
  var machine =
    Machine.new([function("main", ["xs", "ys", "n", "x"], [repeats, give_back(xs)]), quicksort()])
  (first, second) = (draws(edit machine, kind, size), draws(edit machine, kind, size))
  start = Clock.monotonic()
  answer = machine.call("main", [first, second, :int(size), kind.absent()])
  nanoseconds = (Clock.monotonic() - start).float_seconds() * 1e9 / F64(rounds * size)
  (nanoseconds, List.filled_by(100, at => machine.get(answer, machine.length(answer) * at / 100)))
}

// Where both just wait for fresh memory they tie, so an operation that only has to be as fast as
// its loop is allowed a quarter more. It gets ten tries, for a busy machine.
fn Contest.is_won(self, kind: Kind, size: Int) -> Bool {
  share = if kind is :ints and @times_as_fast > 1 { 1.0 / F64(@times_as_fast) } else { 1.25 }
  for _ in 0..10 {
    (at_once, sample) = time(@at_once, kind, size)
    (by_loop, expected) = time(@by_loop, kind, size)
    Console.print(
      "{@name} {size} {kind.name}: {at_once.to_fixed(2)} ns each, and {by_loop.to_fixed(2)} by a loop"
    )
    if sample != expected { return false }
    if at_once <= share * by_loop { return true }
  }

  false
}

fn drops_slices(is_script: Bool) -> Bool {
  var machine = Machine.new([
    function(
      "main",
      ["xs"],
      [for_range("k", zero, int(1000), [evaluate(xs.slice(zero, xs.length()))])],
    ),
  ])
  array = draws(edit machine, :ints, 1_000_000)
  if is_script {
    _ = machine.call("main", [array])
  } else {
    for _ in 0..1000 { machine.release(machine.slice(array, 0, 1_000_000)) }
  }

  machine.sort(array, 0, 1_000_000)
  machine.get(array, 0) == :int(376)
}

const trillion = 1_000_000_000_000

fn opens_and_closes_gaps() -> Bool {
  var machine = Machine.new([])
  (array, gaps) = (machine.new_array(), machine.new_array())
  for index in 0..1_000_000 { machine.set(array, index, :int(index)) }
  before = machine.layout(array)
  machine.fill(gaps, 0, trillion, :gap)
  machine.splice(array, 500_000, 500_000, gaps)
  if machine.get(array, trillion + 500_000) != :int(500_000) { return false }
  machine.splice(array, 500_000, trillion + 500_000, machine.new_array())
  for index in 0..1_000_000 {
    if machine.get(array, index) != :int(index) { return false }
  }

  machine.layout(array) == before and machine.length(array) == 1_000_000
}

// A thousand rounds get a second between them.
fn spans_trillions() -> Bool {
  var machine = Machine.new([])
  start = Clock.monotonic()
  for _ in 0..1000 {
    array = machine.new_array([:int(3)])
    for step in 1..3 { machine.set(array, step * trillion, :int(3 - step)) }
    end = machine.length(array)
    if machine.length(machine.slice(array, 1, end)) != 2 * trillion { return false }
    if machine.find(array, 0, end, :int(1)) != :int(2 * trillion) { return false }
    machine.sort(array, 0, end)
  }

  Clock.monotonic() - start < 1s
}

fn main() -> u8 {
  is_right = match Env.args() {
    [] => contests().all(contest => {
      Kind.all.all(kind => [1000, 1_000_000].all(size => contest.is_won(kind, size)))
    })
    [name] if name == "script_slices" => drops_slices(true)
    [name] if name == "host_slices" => drops_slices(false)
    [name] if name == "gaps" => opens_and_closes_gaps() and spans_trillions()
    else => {
      Log.line("usage: ranges [script_slices|host_slices|gaps]")
      return 2
    }
  }

  if not is_right { Log.line("an answer was wrong, or took too long") }
  if is_right { 0 } else { 1 }
}
