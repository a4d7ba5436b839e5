// Random loops give the same with batches as without them.

import morph { Value }
import morph/script {
  Arithmetic, Comparison, Expr, Function, Statement, array_of, assign, both, either, float,
  for_each, for_each_backward, for_range, function, gap, give_back, int, leave_loop, local, negated,
  new_array, repeat_while, when,
}

import ../dice { Dice }
import ./either_way { Inputs, expect_same_either_way }

// `extra` is added to the lengths of loops and arrays.
type LoopWriter { dice: Dice, extra: Int }

// A pass for something rare to happen in. In a long loop, it may be at the edge of a batch.
fn LoopWriter.rare_pass(edit self, among: Int) -> Expr {
  int(
    if @extra > 0 and @dice.below(2) == 0 {
      510 + @dice.below(5)
    } else {
      @dice.below(among + @extra)
    }
  )
}

fn LoopWriter.array(edit self) -> Expr {
  if @dice.below(6) > 0 { return local(@dice.pick(["xs", "ys"])) }
  local("rows").at(@dice.pick([int(1), local("i").remainder(int(3))]))
}

fn LoopWriter.index(edit self) -> Expr {
  i = local("i")
  @dice.pick([
    i,
    i,
    i,
    i,
    i.plus(int(1)),
    i.times(int(2)),
    i.remainder(int(3)),
    int(0),
    int(40 + @extra).minus(i),
  ])
}

fn LoopWriter.number(edit self, depth: Int) -> Expr {
  match @dice.below(if depth > 0 { 9 } else { 6 }) {
    4 => @array().at(@index())
    5 => if @dice.below(3) == 0 { @array().length() } else { @array().at(local("i")) }
    0 => int(@dice.pick([1, 2, 3, 7, 20, -1, 255, 1 << 58]))
    1 => @dice.pick([local("step"), local("step"), float(0.1)])
    2 | 3 => local("i")
    else => :arithmetic(@dice.pick(Arithmetic.all), @number(depth - 1), @number(depth - 1))
  }
}

fn LoopWriter.change(edit self, take name: Text) -> Statement {
  amount = @dice.pick([@number(1), local("x")])
  assign(name, @dice.pick([
    local(name).plus(amount),
    amount.plus(local(name)),
    local(name).minus(amount),
  ]))
}

fn LoopWriter.scramble(edit self, take name: Text) -> Statement {
  product = @dice.pick([local(name), local(name).times(int(48_271)), @number(0).times(local(name))])
  sum = @dice.pick([product, product.plus(@number(0)), local("x").plus(product)])
  assign(name, sum.remainder(@dice.pick([int(97), int(2_147_483_647), local("step")])))
}

fn LoopWriter.condition(edit self, depth: Int) -> Expr {
  match @dice.below(if depth > 0 { 8 } else { 5 }) {
    0 => local("i").equals(@rare_pass(40))
    1 => local("i").remainder(int(3)).equals(int(0))
    2 => @dice.pick([local("x").has_type(:int), local("x").has_type(:float), local("last")])
    3 | 4 => :compare(@dice.pick(Comparison.all), @number(1), @number(0))
    5 => negated(@condition(depth - 1))
    6 => both(@condition(depth - 1), @condition(depth - 1))
    else => either(@condition(depth - 1), @condition(depth - 1))
  }
}

fn LoopWriter.target(edit self) -> Expr { @dice.pick([@array(), local("out"), local("out")]) }

fn LoopWriter.literal(edit self) -> Expr { array_of(List.filled_by(@dice.below(5), _ => @item())) }

fn LoopWriter.item(edit self) -> Expr {
  if @dice.below(4) == 0 { return @literal() }
  @dice.pick([@number(1), @number(1), local("x"), local("total"), @condition(0), gap()])
}

fn LoopWriter.statement(edit self, depth: Int) -> Statement {
  match @dice.below(if depth > 0 { 12 } else { 9 }) {
    5 | 6 => @target().push(@dice.pick([@item(), @item(), local("last")]))
    7 | 8 => @target().set(
      @dice.pick([@index(), local("i"), local("i").times(int(70))]),
      @dice.pick([@item(), @item(), @item(), local("step")]),
    )
    0 => assign(@dice.pick(["x", "last", "step"]), @number(2))
    1 => assign("last", @dice.pick([local("total"), local("other"), @condition(0), @literal()]))
    2 => @scramble(@dice.pick(["total", "other"]))
    3 | 4 => @change(@dice.pick(["total", "total", "other", "other", "x"]))
    9 => when(local("i").equals(@rare_pass(60)), [@dice.pick([leave_loop(), @statement(0)])])
    else => when(@condition(1), @block(1, depth - 1), @block(0, depth - 1))
  }
}

fn LoopWriter.block(edit self, at_least: Int, depth: Int) -> List<Statement> {
  List.filled_by(at_least + @dice.below(2), _ => @statement(depth))
}

// Adds to an element in one of the usual ways, or in a way that only looks like one.
fn LoopWriter.tally(edit self) -> List<Statement> {
  i = local("i")
  array = @target()
  key = @dice.pick([i, local("x"), i.times(i)]).remainder(int(@dice.pick([5, 37, 300])))
  index =
    @dice.pick([key, key, key.times(int(3)).plus(int(1000)), key.times(int(1 << 30)), @index()])
  has_variable = @dice.below(2) == 0
  reads = if has_variable {
    [local("seen"), local("seen"), array.at(index)]
  } else {
    List.filled(3, array.at(index))
  }

  amount = @dice.pick([int(1), int(1), int(100), float(0.5), @number(1)])
  seen = @dice.pick(reads)
  add = array.set(index, @dice.pick([seen.plus(amount), seen.plus(amount), amount.plus(seen)]))
  start =
    array.set(@dice.pick([index, index, index, i]), @dice.pick([int(0), int(0), amount, @item()]))
  is_gap = @dice.pick([@dice.pick(reads).has_type(:gap), @dice.pick(reads).equals(gap())])
  additions: List<Statement> = match @dice.below(6) {
    0 => [add]
    1 => [when(negated(is_gap), [add], [start])]
    2 => [when(is_gap, [start]), add]
    3 => [when(is_gap, [assign("seen", int(0))]), add]
    else => [when(is_gap, [start], [add])]
  }

  if has_variable { [assign("seen", array.at(index))] + additions } else { additions }
}

fn LoopWriter.inner_loop(edit self) -> List<Statement> {
  k = local("k")
  body = List.filled_by(1 + @dice.below(2), _ => {
    row = local("rows").at(k.remainder(int(3)))
    term =
      @dice.pick([k, @array().at(k), row.at(local("i")), row.length(), local("last"), @number(1)])
    name = @dice.pick(["total", "total", "last", "other", "k"])
    assign(name, @dice.pick([local(name).plus(term), local("total").minus(term.times(k)), term]))
  })

  end = @dice.pick([int(0), int(1), int(4), int(4), int(4), int(33), local("i").remainder(int(4))])
  [
    assign("total", @dice.pick([int(0), float(0.0), local("i")])),
    assign(@dice.pick(["last", "last", "other"]), @number(0)),
    for_range("k", int(0), end, body),
    @target().push(local("total")),
  ]
}

fn LoopWriter.any_loop(edit self) -> Statement {
  i = local("i")
  body = [assign("x", @number(1).plus(i))] + match @dice.below(4) {
    0 => @block(0, 1) + @tally() + @block(0, 0)
    1 => @block(0, 0)
      + @inner_loop()
      + (if @dice.below(4) == 0 { @inner_loop() } else { @block(0, 1) })
    else => @block(1 + @dice.below(2), 2)
  }

  end = int(200 + @extra)
  far = int(1000 + @extra)
  is_past_end =
    either(both(i.is_at_least(end), i.is_less_than(far)), i.is_at_least(int(1100 + @extra)))
  match @dice.below(8) {
    2 | 3 => for_each("i", "x", @array(), [when(is_past_end, [leave_loop()])] + body[1..])
    4 => for_each_backward("i", "x", @array(), body[1..])
    0 => repeat_while(i.is_less_than(end), body + [assign("i", i.plus(int(1)))])
    1 => repeat_while(i.is_at_least(int(-400 - 2 * @extra)), [assign("i", i.minus(int(2)))] + body)
    else =>
      for_range("i", int(@dice.pick([0, 1, 1, -15])), int(@dice.pick([5, 30, 60]) + @extra), body)
  }
}

const variables: List<Text> = ["i", "x", "step", "total", "other", "last", "seen", "k"]

fn LoopWriter.function(edit self) -> Function {
  var body = variables.map(name => assign(name, @dice.pick([int(0), int(1), int(3), float(0.5)])))
  body.push(assign("out", new_array()))
  if @dice.below(4) == 0 { body.push(local("out").resize(int(30))) }
  body.push(@any_loop())
  body.push(give_back(array_of(variables.map(name => local(name)) + [local("out")])))
  function("main", ["xs", "ys", "rows"], body)
}

// Most arrays are all of one storage, and the rest have a few other values or gaps.
fn LoopWriter.items(edit self) -> List<Value> {
  kind = @dice.below(4)
  size = if @dice.below(4) == 0 { 3 } else { 130 + @extra }
  var items = List.filled_by(size, n => match kind {
    0 => Value.float(F64(n) / 8.0)
    1 => :int(n * 1000 + 1)
    else => :int(n % 50 + 1)
  })

  for _ in 0..@dice.pick([0, 0, 1, 3]) {
    items[@dice.below(items.size)] = @dice.pick([Value.gap, :float(2.5), :float(2.5), :int(-3)])
  }

  items
}

fn expect_same_for_random_loop(seed: u64, extra: Int) {
  var writer = LoopWriter { dice: Dice.new(seed), extra }
  program = [writer.function()]
  lists = List.filled_by(3, _ => writer.items())
  edit dice = writer.dice
  stride = dice.pick([1, 2, 50])
  far_indexes = List.filled_by(dice.pick([0, 0, 30]), n => 1000 + extra + n * 11 % 30 * stride)
  allowance: Int? = if dice.below(2) == 0 { dice.below(300 + 8 * extra) } else { none }
  expect_same_either_way(program, Inputs { lists, far_indexes, allowance })
}

test "batches, quick forms and collections change nothing that a host can see" (seed: u64) {
  expect_same_for_random_loop(seed, 0)
}

// The shortest ranges are of one or two full batches, and about a pass more.
test "nor do they in a loop that takes several batches" (seed: u64) {
  set_time_limit(120s)
  expect_same_for_random_loop(seed, if seed % 2 == 0 { 508 } else { 1020 })
}
