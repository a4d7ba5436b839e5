// In these loops, variables hold arrays, so it takes a run to tell which one a statement touches.

import morph { Machine }
import morph/script {
  Expr, Statement, array_of, assign, for_range, function, int, local, new_array, when,
}

import ../dice { Dice }
import ./either_way { expect_same_loop }

test "a pass sees what the last one stored in an array that an inner loop left in a variable" {
  (row, previous, total) = (local("row"), local("previous"), local("total"))
  pass: List<Statement> = [
    assign("row", local("spare")),
    assign("total", int(1)),
    for_range("k", int(0), int(2), [
      assign("previous", row),
      assign("row", local("rows").at(local("k"))),
      assign("total", total.plus(row.at(int(0)))),
    ]),
    when(total.is_greater_than(int(0)), [previous.set(int(0), total)]),
  ]

  body = [assign("spare", new_array()), for_range("i", int(0), int(30), pass)]
  var machine = Machine.new([function("main", ["rows"], body)])
  counter = machine.new_array([:int(0)])
  _ = machine.call("main", [machine.new_array([counter, machine.new_array([:int(0)])])])
  expect machine.get(counter, 0) == :int(30)
}

type AliasWriter { dice: Dice }

fn AliasWriter.array(edit self) -> Expr { local(@dice.pick(["a", "b", "b", "c"])) }

fn AliasWriter.sum(edit self, array: Expr) -> Statement {
  item = @dice.pick([array.at(int(0)), array.at(int(0)), array.at(local("i")), array.length()])
  assign("total", local("total").plus(item).remainder(int(1009)))
}

fn AliasWriter.store(edit self) -> Statement {
  (i, total, array) = (local("i"), local("total"), @array())
  store = @dice.pick([
    array.set(int(0), total),
    array.set(int(0), total),
    array.set(i, total),
    array.push(total),
  ])
  if @dice.below(4) == 0 { store } else { when(i.is_at_least(int(@dice.pick([0, 20]))), [store]) }
}

// Passes an array along the variables, and reads from one somewhere in between.
fn AliasWriter.moves(edit self, number: Expr) -> List<Statement> {
  row = local("rows").at(number.remainder(int(2)))
  var moves: List<Statement> = [assign("b", local("a")), assign("a", row)]
  if @dice.below(4) == 0 { moves.insert(@dice.below(3), assign("c", @array())) }
  moves.insert(@dice.below(moves.size + 1), @sum(@dice.pick([row, row, @array()])))
  moves
}

fn AliasWriter.pass(edit self) -> List<Statement> {
  var body: List<Statement> = [assign("total", local("i"))]
  for name in ["a"] + @dice.pick([List<Text>(), [], ["b"], ["c"]]) {
    body.push(assign(name, local(@dice.pick(["xs", "ys", "spare", "spare"]))))
  }

  for _ in 0..@dice.pick([1, 1, 1, 2]) {
    if @dice.below(8) == 0 { body.push(@store()) }
    if @dice.below(4) == 0 {
      body.append(@moves(@dice.pick([local("i"), int(1)])))
    } else {
      body.push(for_range("k", int(0), int(@dice.pick([1, 2, 2, 3])), @moves(local("k"))))
    }

    body.push(@store())
  }

  body
}

test "a batch keeps reads and stores in order, whichever variables hold the arrays" (seed: u64) {
  set_time_limit(120s)
  var writer = AliasWriter { dice: Dice.new(seed) }
  setup =
    [assign("spare", array_of([int(0)]))] + ["a", "b", "c"].map(name => assign(name, local("ys")))
  for _ in 0..10 { expect_same_loop(setup, writer.pass()) }
}
