// These random functions have too many variables to copy for each call. They call themselves and
// each other, and each call only comes to some of its variables, in any order.

import morph/script {
  Expr, Function, Statement, array_of, assign, bool, call, either, evaluate, for_range, function,
  gap, give_back, int, local, when,
}

import ./dice { Dice }
import ./twins { Twins, junk }

type WideWriter { dice: Dice, may_churn: Bool }

// The variables that are used lie far apart in the frame.
fn WideWriter.variable(edit self) -> Text { "v{5 * @dice.below(20)}" }

fn WideWriter.value(edit self, depth: Int) -> Expr {
  match @dice.below(if depth > 0 { 9 } else { 4 }) {
    0 => @dice.pick([local("left"), int(@dice.below(1000))])
    1 | 2 | 3 => local(@variable())
    4 | 5 => array_of(List.filled_by(3, _ => @value(depth - 1)))
    6 => either(@condition(depth - 1), @condition(depth - 1))
    7 if @may_churn and @dice.below(8) == 0 => call("churn", [@value(depth - 1), junk])
    else => call(@dice.pick(["first", "second", "narrow"]), [
      local("left").minus(int(1)),
      local("xs"),
      @value(depth - 1),
      junk,
    ])
  }
}

fn WideWriter.condition(edit self, depth: Int) -> Expr {
  @dice.pick([@value(depth).has_type(:gap), local("left").equals(int(@dice.below(3)))])
}

fn WideWriter.statement(edit self, depth: Int) -> Statement {
  (name, other) = (@variable(), @variable())
  match @dice.below(if depth > 0 { 10 } else { 7 }) {
    0 | 1 | 2 => assign(name, @value(2))
    3 | 4 => local("xs").push(@value(2))
    // This one is run in batches, and may only take its branch in one.
    5 => for_range(name, int(0), int(@dice.pick([0, 1, 20])), [
      assign(@variable(), local(other)),
      when(local(name).is_greater_than(int(9)), [local("xs").push(local(@variable()))]),
    ])
    6 if @dice.below(8) == 0 => @dice.pick([give_back(local(name)), evaluate(local(name).length())])
    7 | 8 => when(@condition(1), @block(depth - 1, 2), @block(depth - 1, 1))
    9 => for_range(name, int(0), int(@dice.below(3)), @block(depth - 1, 2))
    else => assign(name, local(other))
  }
}

fn WideWriter.block(edit self, depth: Int, size: Int) -> List<Statement> {
  List.filled_by(size, _ => @statement(depth))
}

fn WideWriter.function(edit self, name: Str) -> Function {
  var body: List<Statement> = [
    when(bool(false), List.filled_by(100, number => assign("v{number}", gap()))),
    when(local("left").equals(int(0)), [give_back(local("v0"))]),
  ]

  body.append(@block(2, 5))
  body.push(give_back(array_of(List.filled_by(4, _ => @value(0)))))
  function(name, ["left", "xs", "v0", "junk"], body)
}

test "each call of a large function has its own variables" (seed: u64) {
  set_time_limit(120s)
  var writer = WideWriter { dice: Dice.new(seed), may_churn: seed % 4 == 0 }
  arguments = ["left", "xs", "v0", "junk"].map(name => local(name))
  var twins = Twins.new([
    writer.function("first"),
    writer.function("second"),
    function("narrow", ["left", "xs", "v0", "junk"], [give_back(call("first", arguments))]),
  ])

  // The later calls find the machine as the first left it, even if that faulted.
  for name in ["first", "narrow", "second"] {
    twins.expect_same_call(name, [:int(3), :array(0), :gap])
  }
}
