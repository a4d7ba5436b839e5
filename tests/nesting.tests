// However deeply a program is nested, loading it gives a machine or an error.

import morph { Machine }
import morph/script {
  Expr, Statement, array_of, assign, bool, both, call, either, evaluate, for_each,
  for_each_backward, for_range, function, give_back, int, local, negated, repeat_while, when,
}
import random

import ./helpers { run }

fn long_sum(additions: Int) -> Statement {
  var sum = int(0)
  for _ in 0..additions { sum = sum.plus(int(1)) }
  give_back(sum)
}

fn nested(count: Int, around: fn(take Statement) -> Statement) -> Statement {
  var statement = give_back(int(0))
  for _ in 0..count { statement = around(statement) }
  statement
}

fn loop_around(take inner: Statement) -> Statement { for_range("i", int(0), int(1), [inner]) }

// Returns why a program can't be loaded, if its second function has this statement.
fn refusal(take statement: Statement) -> Text? {
  program = [function("flat", ["a", "b"], []), function("deep", [], [statement])]
  _ = Machine.new(program) catch failure { return "{failure}" }

  none
}

const too_deep = "deep is nested more than 10,000 deep"

test "a sum that's too deep is refused, and the host carries on" {
  set_time_limit(120s)
  expect refusal(long_sum(each(9999, 1_000_000))) == too_deep
  expect run([long_sum(9998)]) == :int(9998)
}

test "loops and branches that are too deep are refused" {
  set_time_limit(120s)
  expect run([nested(9998, loop_around)]) == :int(0)
  expect refusal(nested(9999, loop_around)) == too_deep
  expect run([nested(9997, inner => for_each_backward("i", "x", array_of([one]), [inner]))])
    == :int(0)
  expect refusal(nested(300_000, inner => when(bool(true), [inner]))) == too_deep
}

test "the limit isn't on a function's length, or on the depth of its calls" {
  set_time_limit(120s)
  n = local("n")
  count = [assign("n", int(0))] + List.filled(1_000_000, assign("n", n.plus(int(1))))
  expect run(count + [give_back(n)]) == :int(1_000_000)

  descend = give_back(call("depth", [n.minus(int(1))]).plus(int(1)))
  var machine =
    Machine.new([function("depth", ["n"], [when(n.equals(int(0)), [give_back(n)]), descend])])
  expect machine.call("depth", [:int(1_000_000)]) == :int(1_000_000)
}

test "an inner loop with very many variables loads" {
  inner = for_range("j", int(0), int(1), List.filled_by(200_000, n => assign("v{n}", int(n))))
  expect run([loop_around(inner), give_back(local("v199999"))]) == :int(199_999)
}

// These three have every place where one part of a program can hold another.
const one = int(1)
const operand_places = 25
const expression_places = 33
const block_places = 6

fn as_operand(place: Int, take inner: Expr) -> Expr {
  match place {
    0 => inner.plus(one)
    1 => one.plus(inner)
    2 => inner.equals(one)
    3 => one.equals(inner)
    4 => inner.has_type(:int)
    5 => negated(inner)
    6 => both(inner, one)
    7 => both(one, inner)
    8 => either(inner, one)
    9 => either(one, inner)
    10 => array_of([inner])
    11 => array_of([one, inner])
    12 => inner.at(one)
    13 => one.at(inner)
    14 => inner.length()
    15 => inner.pop()
    16 => call("flat", [inner, one])
    17 => inner.find(one, one, one)
    18 => one.find(inner, one, one)
    19 => one.find(one, inner, one)
    20 => one.find(one, one, inner)
    21 => inner.slice(one, one)
    22 => one.slice(inner, one)
    23 => one.slice(one, inner)
    else => call("flat", [one, inner])
  }
}

fn in_statement(place: Int, take inner: Expr) -> Statement {
  match place {
    0 => assign("x", inner)
    1 => give_back(inner)
    2 => when(inner, [])
    3 => repeat_while(inner, [])
    4 => for_range("i", inner, one, [])
    5 => for_range("i", one, inner, [])
    6 => for_each("i", "x", inner, [])
    7 => evaluate(inner)
    8 => inner.set(one, one)
    9 => one.set(inner, one)
    10 => one.set(one, inner)
    11 => inner.push(one)
    12 => one.push(inner)
    13 => inner.resize(one)
    14 => inner.fill(one, one, one)
    15 => one.fill(inner, one, one)
    16 => one.fill(one, inner, one)
    17 => one.fill(one, one, inner)
    18 => inner.splice(one, one, one)
    19 => one.splice(inner, one, one)
    20 => one.splice(one, inner, one)
    21 => one.splice(one, one, inner)
    22 => inner.insert(one, one)
    23 => one.insert(inner, one)
    24 => one.insert(one, inner)
    25 => inner.remove(one, one)
    26 => one.remove(inner, one)
    27 => one.remove(one, inner)
    28 => inner.sort(one, one)
    29 => one.sort(inner, one)
    30 => one.sort(one, inner)
    31 => for_each_backward("i", "x", inner, [])
    else => one.resize(inner)
  }
}

fn in_block(place: Int, take inner: Statement) -> Statement {
  match place {
    0 => when(one, [inner])
    1 => when(one, [], [evaluate(one), inner])
    2 => repeat_while(one, [inner])
    3 => for_range("i", one, one, [inner, evaluate(one)])
    4 => for_each_backward("i", "x", one, [inner])
    else => for_each("i", "x", one, [inner])
  }
}

// Nests some blocks, and then operands for the rest of the depth. Each kind of place is drawn from
// a few, so that it may also be the same all the way down.
fn any_nest(seed: u64, depth: Int) -> Statement {
  var rng = random.new(seed)
  operands = List.filled_by(1 + rng.below(3), _ => rng.below(operand_places))
  blocks = List.filled_by(1 + rng.below(3), _ => rng.below(block_places))
  block_count = [0, 1, depth / 2, depth - 2][rng.below(4)]
  var expr = one
  for _ in 0..depth - 2 - block_count {
    expr = as_operand(operands[rng.below(operands.size)], expr)
  }

  var statement = in_statement(rng.below(expression_places), expr)
  for _ in 0..block_count {
    statement = in_block(blocks[rng.below(blocks.size)], statement)
  }

  statement
}

test "whatever is nested in whatever, 10,000 deep loads and any more is refused" (seed: u64) {
  set_time_limit(120s)
  expect refusal(any_nest(seed, 10_000)) is none
  expect refusal(any_nest(seed, 10_001)) == too_deep
}
