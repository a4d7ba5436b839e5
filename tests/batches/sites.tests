// A batch teaches each site, and gives each array its storage, just as its passes would.

import morph { Machine, plans_of }
import morph/script {
  Expr, Statement, array_of, assign, call, float, for_range, function, gap, give_back, int, local,
  when,
}

import ../dice { Dice }
import ./either_way { expect_same_loop }

test "a batch doesn't hide from a site what a tally in one of its older arrays teaches it" {
  xs = local("xs")
  key = local("i").times(local("i")).remainder(int(2))
  body = [xs.set(key, xs.at(key).plus(int(100))), local("made").push(array_of([int(0), int(0)]))]
  fill = for_range("i", int(0), local("count"), body)
  var machine = Machine.new([function("fill", ["xs", "made", "count"], [fill])])
  expect plans_of(machine) is [plan] and plan.tally is not none
  made = machine.new_array()
  _ = machine.call("fill", [machine.new_array([:int(0)]), made, :int(1)])
  _ = machine.call("fill", [machine.get(made, 0), made, :int(20)])
  storages = machine.elements(made)[4..6].map(each => machine.layout(each.value).storage)
  expect storages == [:bytes, :ints]
}

test "a batch doesn't hide from a site what one of its older arrays learns" {
  fill =
    for_range("i", int(0), int(20), [assign("x", array_of([int(1)])), local("xs").push(local("x"))])
  var machine = Machine.new([function("fill", ["xs"], [fill, give_back(local("x"))])])
  older = machine.call("fill", [machine.new_array()])
  _ = machine.call("fill", [older])
  storages = machine.elements(older)[1..4].map(each => machine.layout(each.value).storage)
  expect storages == [:bytes, :mixed, :mixed]
}

// In these loops, the arrays come from one site, so a store in one can teach it something that
// changes the storage of another. Each starts in a form where its next few stores may convert it.
type SiblingWriter { dice: Dice }

fn SiblingWriter.setup(edit self, array: Expr) -> List<Statement> {
  item = @dice.pick([int(1), int(1), float(0.5), float(0.5), int(1000)])
  far = array.set(int(@dice.pick([70, 100, 300])), item)
  match @dice.below(6) {
    0 => [
      array.fill(int(0), int(@dice.pick([1, 20, 100])), @dice.pick([float(0.5), float(0.5), item])),
    ]
    1 => [far]
    2 => [
      array.fill(int(0), int(@dice.pick([1, 30])), float(0.5)),
      array.set(int(500), item),
      array.fill(int(100), int(150), item),
    ]
    else => []
  }
}

fn SiblingWriter.store(edit self, array: Expr) -> Statement {
  i = local("i")
  late = i.divided_by(int(@dice.pick([20, 60]))).times(int(200))
  item = @dice.pick([int(1), int(1), late, late, int(1000), float(0.5), gap(), i.equals(i)])
  key = @dice.pick([i, i.plus(int(70)), int(119).minus(i), i.times(i).remainder(int(37))])
  add = array.set(key, array.at(key).plus(@dice.pick([int(1), int(100), float(0.5)])))
  store = match @dice.below(7) {
    0 | 1 => array.push(item)
    2 | 3 => array.set(key, item)
    4 => array.set(
      i.times(int(@dice.pick([1, 5]))).plus(int(@dice.pick([0, 470]))).remainder(int(505)),
      gap(),
    )
    5 => return when(array.at(key).has_type(:gap), [array.set(key, item)], [add])
    else => return when(array.at(key).has_type(:gap), [array.set(key, int(1))], [add])
  }

  if @dice.below(2) == 0 {
    store
  } else {
    when(i.is_at_least(int(@dice.pick([15, 50, 90]))), [store])
  }
}

const siblings: List<Text> = ["a", "b", "c"]

// The site's first array gets `first`, and its next three are in a, b and c.
fn expect_same_for_siblings(first: Expr, setup: [Statement], pass: [Statement]) {
  start = [call("make").push(first)] + siblings.map(name => assign(name, call("make")))
  expect_same_loop(start + setup, pass, pass_count: 120)
}

test "a batch gives arrays that share a site the storage that its passes would" (seed: u64) {
  set_time_limit(120s)
  var writer = SiblingWriter { dice: Dice.new(seed) }
  for _ in 0..10 {
    first = writer.dice.pick([float(0.5), float(0.5), float(0.5), int(1)])
    setup = siblings.flat_map(name => writer.setup(local(name)))
    pass = siblings[..2 + writer.dice.below(2)].map(name => writer.store(local(name)))
    expect_same_for_siblings(first, setup, pass)
  }
}

test "so it does when removing an array's floats lets its far integers in" {
  (a, b, i) = (local("a"), local("b"), local("i"))
  setup = [
    b.push(int(1)),
    a.push(float(0.5)),
    a.set(int(5000), int(1)),
    a.fill(int(101), int(150), int(1)),
  ]
  remove = a.set(i.times(int(100)), gap())  // The integers join the cells in pass 50.
  teach = when(i.is_at_least(int(each(20, 80))), [b.push(int(1000))])
  expect_same_for_siblings(float(0.5), setup, each([remove, teach], [teach, remove]))
}
