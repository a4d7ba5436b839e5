// Random programs give the same on the machine as on its plain version.

import morph/script {
  Arithmetic, Comparison, Expr, Function, Statement, Type, array_of, assign, bool, both, call,
  either, evaluate, float, for_each, for_each_backward, for_range, function, gap, give_back, int,
  leave_loop, local, negated, repeat_while, text, when,
}

import ./dice { Dice }
import ./twins { Twins, junk }

// Programs mostly use each variable for one type, so that few of them stop early with a fault: xs
// and ys are arrays, i and j are integers, and v is anything.
type Writer { dice: Dice, may_call: Bool, may_churn: Bool }

fn Writer.array(edit self) -> Expr { local(@dice.pick(["xs", "ys"])) }

fn Writer.index(edit self) -> Expr {
  match @dice.below(7) {
    0 | 1 => int(@dice.below(6))
    2 => int(@dice.pick([70, 100, 1 << 40]))
    3 => @array().length()
    4 => local("i").times(int(@dice.pick([1, 3, 70])))
    else => local(@dice.pick(["i", "j"]))
  }
}

// It's seldom a fault.
fn Writer.range(edit self) -> (Expr, Expr) {
  start = @dice.pick([int(0), @index(), @index()])
  (start, if @dice.below(30) == 0 { @index() } else { start.plus(@index()) })
}

fn Writer.number(edit self, depth: Int) -> Expr {
  match @dice.below(if depth > 0 { 5 } else { 3 }) {
    0 => int(@dice.pick([1, 2, 255, 256, -1, (1 << 53) + 1]))
    1 => float(@dice.pick([0.0, -0.0, 0.5, 1.0]))
    2 => @index()
    3 => @index().remainder(int(7))
    else => :arithmetic(
      @dice.pick([Arithmetic.add, :subtract, :multiply, :divide]),
      @number(depth - 1),
      @number(depth - 1),
    )
  }
}

fn Writer.condition(edit self, depth: Int) -> Expr {
  match @dice.below(if depth > 0 { 7 } else { 4 }) {
    0 => bool(@dice.below(2) == 0)
    1 => :compare(@dice.pick(Comparison.all), @number(depth - 1), @number(depth - 1))
    2 => @any(depth - 1).equals(@any(depth - 1))
    3 => @any(depth - 1).has_type(@dice.pick(Type.all))
    4 => negated(@condition(depth - 1))
    5 => both(@condition(depth - 1), @condition(depth - 1))
    else => either(@condition(depth - 1), @condition(depth - 1))
  }
}

fn Writer.any(edit self, depth: Int) -> Expr {
  if @may_churn and @dice.below(6) == 0 { return call("churn", [@any(depth), junk]) }
  match @dice.below(if depth > 0 { 14 } else { 8 }) {
    0 => @dice.pick([gap(), gap(), text("a"), text("b")])
    1 => @dice.pick([local("v"), local("v"), local("xs")])
    2 => @array().at(@index())
    3 => @array().pop()
    8 => @condition(depth)
    9 => @literal(depth - 1)
    10 if @may_call => call("helper", [@array(), @literal(depth - 1), @any(depth - 1), junk])
    11 => {
      (start, end) = @range()
      @array().find(start, end, @any(depth - 1))
    }
    12 => {
      (start, end) = @range()
      @dice.pick([@array(), @array(), @literal(depth - 1)]).slice(start, end)
    }
    else => @number(depth)
  }
}

fn Writer.literal(edit self, depth: Int) -> Expr {
  array_of(List.filled_by(@dice.below(4), _ => @any(depth)))
}

fn Writer.statement(edit self, depth: Int, is_in_loop: Bool) -> Statement {
  match @dice.below(if depth > 0 { 18 } else { 10 }) {
    0 => assign("v", @any(2))
    1 => if @dice.below(4) == 0 { assign("ys", @literal(1)) } else { assign("j", @index()) }
    2 => if @dice.below(3) == 0 { @array().resize(@index()) } else { evaluate(@any(2)) }
    3 if is_in_loop =>
      when(@condition(1), [@dice.pick([leave_loop(), leave_loop(), give_back(local("v"))])])
    4 | 5 => @array().push(@any(2))
    6 if @dice.below(20) == 0 => @any(0).set(@any(0), @any(0))
    8 | 9 => @range_statement()
    10 | 11 => when(@condition(2), @block(depth - 1, is_in_loop), @block(depth - 1, is_in_loop))
    12 => repeat_while(@condition(2), @loop_body(depth - 1))
    13 => for_range("i", int(0), @index(), @loop_body(depth - 1))
    14 | 15 => for_each("j", "v", @array(), @loop_body(depth - 1))
    16 | 17 => for_each_backward("j", "v", @array(), @loop_body(depth - 1))
    else => @array().set(@index(), @any(1))
  }
}

fn Writer.range_statement(edit self) -> Statement {
  (start, end) = @range()
  match @dice.below(7) {
    0 => @array().fill(start, end, gap())
    1 => @array().splice(start, end, @literal(1))
    2 => @array().insert(start, @any(1))
    3 => @array().remove(start, end)
    // This could double an array's length with each pass of a loop, or each call of the helper.
    4 => {
      (target, source) = (@array(), @array())
      is_due = local("fuel").remainder(int(40)).equals(int(0))
      is_bounded = either(bool(@may_call), source.length().is_less_than(int(500)))
      when(both(is_due, is_bounded), [target.splice(start, end, source)])
    }
    5 => @array().sort(start, end)
    // A value's range is kept short, since it takes memory for each index.
    else => @array().fill(start, start.plus(int(@dice.pick([-1, 0, 1, 2, 3, 5, 5, 40]))), @any(1))
  }
}

fn Writer.block(edit self, depth: Int, is_in_loop: Bool) -> List<Statement> {
  List.filled_by(@dice.below(4), _ => @statement(depth, is_in_loop))
}

// Each pass uses up some of the call's fuel, so that every loop ends.
fn Writer.loop_body(edit self, depth: Int) -> List<Statement> {
  fuel = local("fuel")
  [assign("fuel", fuel.minus(int(1))), when(fuel.is_less_than(int(0)), [leave_loop()])]
    + @block(depth, true)
}

fn Writer.function(edit self, name: Str, fuel: Int, size: Int) -> Function {
  var body: List<Statement> = [assign("fuel", int(fuel)), assign("i", int(1)), assign("j", int(2))]
  for _ in 0..size { body.push(@statement(2, false)) }
  body.push(give_back(array_of(["ys", "v", "i", "j"].map(variable => local(variable)))))
  function(name, ["xs", "ys", "v", "junk"], body)
}

fn expect_agreement(seed: u64, may_churn: Bool) {
  var writer = Writer { dice: Dice.new(seed), may_call: false, may_churn }
  helper = writer.function("helper", 3, 3)
  writer.may_call = true
  var twins = Twins.new([helper, writer.function("main", 80, 10)])

  // The second call starts with what the sites learned in the first, and reuses its freed slots.
  for _ in 0..2 { twins.expect_same_call("main", [:array(0), :array(1), :gap]) }
}

test "the machine agrees with its plain version" (seed: u64) { expect_agreement(seed, false) }

test "it still does with collections in the middle of its expressions and loops" (seed: u64) {
  set_time_limit(120s)
  expect_agreement(seed, true)
}
