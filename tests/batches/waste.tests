// A loop whose passes depend on each other through an array doesn't run inner loops for batches
// that it then throws away.

import morph { Machine, Value, lost_passes }
import morph/script { Expr, Function, Statement, assign, for_range, function, int, local, when }

import ../dice { Dice }
import ./either_way { Inputs, expect_same_either_way }

const xs = local("xs")
const i = local("i")
const j = local("j")
const t = local("t")
const x = local("x")

// Either kind leaves a number that isn't negative in t. Only the sum has batches of its own.
fn inner_loop(edit dice: Dice, term: Expr) -> Statement {
  hash = t.times(int(31)).plus(term).remainder(int(1009))
  next = dice.pick([hash, t.plus(term.remainder(int(7)))])
  end = dice.pick([int(2), int(5), int(33), j.plus(int(1))])
  for_range("j", int(0), end, [assign("t", next)])
}

// Returns a read of xs, and a store that may change what a later pass reads.
fn dependence(edit dice: Dice, index: Expr) -> (Expr, Statement) {
  target = dice.pick([xs, xs, local("alias"), local("rows").at(int(0))])
  item = t.plus(x).remainder(int(1000))
  key = index.remainder(int(5))
  dice.pick([
    (xs.at(i), target.set(i.plus(int(1)), item)),
    (xs.at(int(0)), target.set(int(0), item)),
    (xs.at(key), target.set(key, item)),
    (xs.at(xs.length().minus(int(1))), target.push(item)),
    (xs.length(), target.push(item)),
    (xs.length(), target.set(xs.length().plus(key), item)),
  ])
}

// The read may come before, in or after any of the inner loops, and the store anywhere after it.
// Its index and any condition on the store may need what they work out.
fn dependent_loop(edit dice: Dice, pass_count: Int) -> List<Function> {
  (seen, store) = dependence(edit dice, dice.pick([i, local("first")]))
  var pass = List.filled_by(1 + dice.below(3), _ => inner_loop(edit dice, j))
  pass.insert(1, assign("first", t))
  place = dice.below(pass.size + 1)
  pass.insert(place, dice.pick([assign("x", seen), inner_loop(edit dice, seen)]))
  is_stored = dice.pick([
    t.is_at_least(int(0)),
    t.remainder(int(3)).is_at_least(int(1)),
    i.is_at_least(int(pass_count / 3)),
  ])
  pass.insert(place + 1 + dice.below(pass.size - place), dice.pick([
    store,
    when(is_stored, [store]),
    when(is_stored, [store], [store]),
  ]))

  // A conditional store is only batched if its array is used before the first inner loop.
  program_for([assign("x", dice.pick([i, xs.length()]))] + pass, pass_count)
}

fn program_for(pass: List<Statement>, pass_count: Int) -> List<Function> {
  start: List<Statement> = [assign("t", i), assign("first", i), assign("j", int(3))]
  loop_on_i = for_range("i", int(0), int(pass_count), start + pass)
  [function("main", ["xs", "ys", "rows"], [assign("alias", xs), loop_on_i])]
}

// Returns how many passes were lost.
fn run(program: [Function], items: [Value]) -> Int {
  var machine = Machine.new(program)
  array = machine.new_array(items)
  _ = machine.call("main", [array, machine.new_array(), machine.new_array([array])])
  lost_passes(machine)
}

test "passes that depend on each other through an array are seldom run twice" (seed: u64) {
  set_time_limit(120s)
  var dice = Dice.new(seed)
  for _ in 0..4 {
    pass_count = dice.pick([13, 24, 60, 200, 600])
    program = dependent_loop(edit dice, pass_count)
    items = List.filled(pass_count, Value.int(1))
    expect run(program, items) <= pass_count / 16
    expect_same_either_way(program, Inputs { lists: [items, []] })
  }
}

test "a batch that risks a rare store gives the same answers" (seed: u64) {
  set_time_limit(120s)
  var dice = Dice.new(seed)
  (seen, store) = dependence(edit dice, dice.pick([i, t]))
  is_rare = t.plus(i.times(i)).remainder(int(dice.pick([23, 307]))).equals(int(0))
  pass: List<Statement> = [
    assign("x", xs.length()),
    inner_loop(edit dice, j),
    assign("x", seen),
    when(is_rare, [store]),
  ]

  items = List.filled(1000, Value.int(1))
  expect_same_either_way(program_for(pass, 1000), Inputs { lists: [items, []] })
}

test "no pass is lost to a long inner loop whose length is only known after the first" {
  pass: List<Statement> = [
    assign("x", xs.length()),
    for_range("j", int(0), int(33), [assign("t", t.times(int(31)).remainder(int(1009)))]),
    for_range("j", int(0), j.plus(int(1)), [assign("t", t.plus(each(j, xs.at(int(0)))))]),
    when(i.is_at_least(int(20)), [xs.push(t.plus(x))]),
  ]

  expect run(program_for(pass, 200), [:int(1)]) == 0
}
