// Runs random loops with batches and quick forms and without them, and compares all that a host can
// see, down to faults, layouts and what the sites have learned.

import ./script {
  Arithmetic, Comparison, Expr, Statement, array_of, assign, both, call, either, float, for_each,
  for_each_backward, for_range, function, gap, give_back, int, leave_loop, local, negated,
  new_array, repeat_while, when,
}
import ./tests/dice { Dice }

// Leaves the machine to run each instruction by itself, in full.
fn Machine.slow_down(edit self) {
  @code.quick.fill(:general)
  for address, edit instruction in @code.instructions {
    if instruction is :batch(_) { instruction = :jump(u32(address + 1)) }
  }
}

// Leaves the next collection to come after this much more weight has been added.
fn Machine.hasten_collection(edit self, weight: Int) {
  @collect()
  @heap.push_all(@heap.create(none), :int, List.filled(65_536 - weight, 0))
}

// `extra` is added to the lengths of loops and arrays.
type Writer { dice: Dice, extra: Int }

// A pass for something rare to happen in. In a long loop, it may be at the edge of a batch.
fn Writer.rare_pass(edit self, among: Int) -> Expr {
  int(
    if @extra > 0 and @dice.below(2) == 0 {
      510 + @dice.below(5)
    } else {
      @dice.below(among + @extra)
    }
  )
}

fn Writer.array(edit self) -> Expr {
  if @dice.below(6) > 0 { return local(@dice.pick(["xs", "ys"])) }
  local("rows").at(@dice.pick([int(1), local("i").remainder(int(3))]))
}

fn Writer.index(edit self) -> Expr {
  i = local("i")
  @dice.pick([
    i,
    i,
    i,
    i,
    i.plus(int(1)),
    i.times(int(2)),
    i.remainder(int(3)),
    int(0),
    int(40 + @extra).minus(i),
  ])
}

fn Writer.number(edit self, depth: Int) -> Expr {
  match @dice.below(if depth > 0 { 9 } else { 6 }) {
    4 => @array().at(@index())
    5 => if @dice.below(3) == 0 { @array().length() } else { @array().at(local("i")) }
    0 => int(@dice.pick([1, 2, 3, 7, 20, -1, 255, 1 << 58]))
    1 => @dice.pick([local("step"), local("step"), float(0.1)])
    2 | 3 => local("i")
    else => :arithmetic(@dice.pick(Arithmetic.all), @number(depth - 1), @number(depth - 1))
  }
}

fn Writer.change(edit self, take name: Text) -> Statement {
  amount = @dice.pick([@number(1), local("x")])
  assign(name, @dice.pick([
    local(name).plus(amount),
    amount.plus(local(name)),
    local(name).minus(amount),
  ]))
}

fn Writer.scramble(edit self, take name: Text) -> Statement {
  product = @dice.pick([local(name), local(name).times(int(48_271)), @number(0).times(local(name))])
  sum = @dice.pick([product, product.plus(@number(0)), local("x").plus(product)])
  assign(name, sum.remainder(@dice.pick([int(97), int(2_147_483_647), local("step")])))
}

fn Writer.condition(edit self, depth: Int) -> Expr {
  match @dice.below(if depth > 0 { 8 } else { 5 }) {
    0 => local("i").equals(@rare_pass(40))
    1 => local("i").remainder(int(3)).equals(int(0))
    2 => @dice.pick([local("x").has_type(:int), local("x").has_type(:float), local("last")])
    3 | 4 => :compare(@dice.pick(Comparison.all), @number(1), @number(0))
    5 => negated(@condition(depth - 1))
    6 => both(@condition(depth - 1), @condition(depth - 1))
    else => either(@condition(depth - 1), @condition(depth - 1))
  }
}

fn Writer.target(edit self) -> Expr { @dice.pick([@array(), local("out"), local("out")]) }

fn Writer.literal(edit self) -> Expr { array_of(List.filled_by(@dice.below(5), _ => @item())) }

fn Writer.item(edit self) -> Expr {
  if @dice.below(4) == 0 { return @literal() }
  @dice.pick([@number(1), @number(1), local("x"), local("total"), @condition(0), gap()])
}

fn Writer.statement(edit self, depth: Int) -> Statement {
  match @dice.below(if depth > 0 { 12 } else { 9 }) {
    5 | 6 => @target().push(@dice.pick([@item(), @item(), local("last")]))
    7 | 8 => @target().set(
      @dice.pick([@index(), local("i"), local("i").times(int(70))]),
      @dice.pick([@item(), @item(), @item(), local("step")]),
    )
    0 => assign(@dice.pick(["x", "last", "step"]), @number(2))
    1 => assign("last", @dice.pick([local("total"), local("other"), @condition(0), @literal()]))
    2 => @scramble(@dice.pick(["total", "other"]))
    3 | 4 => @change(@dice.pick(["total", "total", "other", "other", "x"]))
    9 => when(local("i").equals(@rare_pass(60)), [@dice.pick([leave_loop(), @statement(0)])])
    else => when(@condition(1), @block(1, depth - 1), @block(0, depth - 1))
  }
}

fn Writer.block(edit self, at_least: Int, depth: Int) -> List<Statement> {
  List.filled_by(at_least + @dice.below(2), _ => @statement(depth))
}

// Adds to an element in one of the usual ways, or in a way that only looks like one.
fn Writer.tally(edit self) -> List<Statement> {
  i = local("i")
  array = @target()
  key = @dice.pick([i, local("x"), i.times(i)]).remainder(int(@dice.pick([5, 37, 300])))
  index =
    @dice.pick([key, key, key.times(int(3)).plus(int(1000)), key.times(int(1 << 30)), @index()])
  has_variable = @dice.below(2) == 0
  reads = if has_variable {
    [local("seen"), local("seen"), array.at(index)]
  } else {
    List.filled(3, array.at(index))
  }

  amount = @dice.pick([int(1), int(1), int(100), float(0.5), @number(1)])
  seen = @dice.pick(reads)
  add = array.set(index, @dice.pick([seen.plus(amount), seen.plus(amount), amount.plus(seen)]))
  start =
    array.set(@dice.pick([index, index, index, i]), @dice.pick([int(0), int(0), amount, @item()]))
  is_gap = @dice.pick([@dice.pick(reads).has_type(:gap), @dice.pick(reads).equals(gap())])
  additions: List<Statement> = match @dice.below(6) {
    0 => [add]
    1 => [when(negated(is_gap), [add], [start])]
    2 => [when(is_gap, [start]), add]
    3 => [when(is_gap, [assign("seen", int(0))]), add]
    else => [when(is_gap, [start], [add])]
  }

  if has_variable { [assign("seen", array.at(index))] + additions } else { additions }
}

fn Writer.inner_loop(edit self) -> List<Statement> {
  k = local("k")
  body = List.filled_by(1 + @dice.below(2), _ => {
    row = local("rows").at(k.remainder(int(3)))
    term =
      @dice.pick([k, @array().at(k), row.at(local("i")), row.length(), local("last"), @number(1)])
    name = @dice.pick(["total", "total", "last", "other", "k"])
    assign(name, @dice.pick([local(name).plus(term), local("total").minus(term.times(k)), term]))
  })

  end = @dice.pick([int(0), int(1), int(4), int(4), int(4), int(33), local("i").remainder(int(4))])
  [
    assign("total", @dice.pick([int(0), float(0.0), local("i")])),
    assign(@dice.pick(["last", "last", "other"]), @number(0)),
    for_range("k", int(0), end, body),
    @target().push(local("total")),
  ]
}

fn Writer.any_loop(edit self) -> Statement {
  i = local("i")
  body = [assign("x", @number(1).plus(i))] + match @dice.below(4) {
    0 => @block(0, 1) + @tally() + @block(0, 0)
    1 => @block(0, 0)
      + @inner_loop()
      + (if @dice.below(4) == 0 { @inner_loop() } else { @block(0, 1) })
    else => @block(1 + @dice.below(2), 2)
  }

  end = int(200 + @extra)
  far = int(1000 + @extra)
  is_past_end =
    either(both(i.is_at_least(end), i.is_less_than(far)), i.is_at_least(int(1100 + @extra)))
  match @dice.below(8) {
    2 | 3 => for_each("i", "x", @array(), [when(is_past_end, [leave_loop()])] + body[1..])
    4 => for_each_backward("i", "x", @array(), body[1..])
    0 => repeat_while(i.is_less_than(end), body + [assign("i", i.plus(int(1)))])
    1 => repeat_while(i.is_at_least(int(-400 - 2 * @extra)), [assign("i", i.minus(int(2)))] + body)
    else =>
      for_range("i", int(@dice.pick([0, 1, 1, -15])), int(@dice.pick([5, 30, 60]) + @extra), body)
  }
}

const variables: List<Text> = ["i", "x", "step", "total", "other", "last", "seen", "k"]

fn Writer.function(edit self) -> Function {
  var body = variables.map(name => assign(name, @dice.pick([int(0), int(1), int(3), float(0.5)])))
  body.push(assign("out", new_array()))
  if @dice.below(4) == 0 { body.push(local("out").resize(int(30))) }
  body.push(@any_loop())
  body.push(give_back(array_of(variables.map(name => local(name)) + [local("out")])))
  function("main", ["xs", "ys", "rows"], body)
}

// Most arrays are all of one storage, and the rest have a few other values or gaps.
fn Writer.items(edit self) -> List<Value> {
  kind = @dice.below(4)
  size = if @dice.below(4) == 0 { 3 } else { 130 + @extra }
  var items = List.filled_by(size, n => match kind {
    0 => Value.float(F64(n) / 8.0)
    1 => :int(n * 1000 + 1)
    else => :int(n % 50 + 1)
  })

  for _ in 0..@dice.pick([0, 0, 1, 3]) {
    items[@dice.below(items.size)] = @dice.pick([Value.gap, :float(2.5), :float(2.5), :int(-3)])
  }

  items
}

fn arguments(edit machine: Machine, lists: [List<Value>], far_indexes: [Int]) -> List<Value> {
  arrays = lists.map(items => machine.new_array(items))
  for index in far_indexes { machine.set(arrays[0], index, :int(index % 7)) }
  [arrays[0], arrays[1], machine.new_array(arrays)]
}

// Unlike ==, the text tells the two zeros apart, and finds NaN equal to itself. An array that was
// already seen is given by its number, since a loop can nest one in exponentially many ways.
fn describe(machine: Machine, value: Value, edit seen: Map<Text, Int>) -> Text {
  if value is not :array(_) { return "{value}" }
  if seen.get("{value}") is some(number) { return "#{number}" }
  seen["{value}"] = seen.size
  elements =
    machine.elements(value).map(each => "{each.index}: {describe(machine, each.value, edit seen)}")
  "{machine.layout(value)} {machine.length(value)} {elements.join(", ")}."
}

fn outcome(edit machine: Machine, arrays: [Value]) -> Text {
  var seen = Map<Text, Int>()
  answer = machine.call("main", arrays) catch failure {
    return "{failure} {describe(machine, arrays[2], edit seen)}"
  }

  "{describe(machine, answer, edit seen)} {describe(machine, arrays[2], edit seen)}"
}

fn expect_same_either_way(seed: u64, extra: Int) {
  var writer = Writer { dice: Dice.new(seed), extra }
  program = [writer.function()]
  lists = List.filled_by(3, _ => writer.items())
  stride = writer.dice.pick([1, 2, 50])
  far_indexes =
    List.filled_by(writer.dice.pick([0, 0, 30]), n => 1000 + extra + n * 11 % 30 * stride)
  var machine = Machine.new(program), slow = Machine.new(program)
  slow.slow_down()
  arrays = arguments(edit machine, lists, far_indexes)
  slow_arrays = arguments(edit slow, lists, far_indexes)
  if writer.dice.below(2) == 0 {
    machine.hasten_collection(writer.dice.below(300 + 8 * extra))
  }

  for _ in 0..2 {
    expect outcome(edit machine, arrays) == outcome(edit slow, slow_arrays)
    expect machine.sites() == slow.sites()
  }
}

test "batches, quick forms and collections change nothing that a host can see" (seed: u64) {
  expect_same_either_way(seed, 0)
}

// The shortest ranges are of one or two full batches, and about a pass more.
test "nor do they in a loop that takes several batches" (seed: u64) {
  set_time_limit(120s)
  expect_same_either_way(seed, if seed % 2 == 0 { 508 } else { 1020 })
}

// Runs a loop over two arrays of 60 bytes both ways, and returns whether that left the same.
fn is_same_either_way(setup: [Statement], body: [Statement]) -> Bool {
  names: List<Text> = ["a", "b", "c"]
  start = names.map(name => assign(name, int(0))) + setup
  finish = give_back(array_of(names.map(name => local(name))))
  program = [
    function("main", ["xs", "ys", "rows"], start + [for_range("i", int(0), int(30), body), finish]),
  ]
  var machine = Machine.new(program), slow = Machine.new(program)
  slow.slow_down()
  lists = List.filled(2, List.filled_by(60, n => Value.int(n)))
  outcome(edit machine, arguments(edit machine, lists, []))
      == outcome(edit slow, arguments(edit slow, lists, []))
    and machine.sites() == slow.sites()
}

// Each way for a pass to touch an array. One that reads it adds what it saw to the variable.
fn touches(name: Str) -> List<List<Statement>> {
  i = local("i")
  xs = local("xs")
  key = i.times(i).remainder(int(71))
  seen = local("seen_{name}")
  sum = for_range("k_{name}", int(0), int(4), [
    assign("seen_{name}", seen.plus(xs.at(local("k_{name}")))),
  ])
  reads = [xs.at(i), xs.at(i.plus(int(1))), xs.at(int(5)), xs.length()]
  reads.map(item => List.filled(1, assign(name, local(name).plus(item)))) + [
    [assign("seen_{name}", int(0)), sum, assign(name, local(name).plus(seen))],
    [xs.set(i, i.plus(int(100)))],
    [xs.set(i.plus(int(50)), int(7))],
    [xs.push(i)],
    [
      when(
        xs.at(key).has_type(:gap),
        [xs.set(key, int(1))],
        [xs.set(key, xs.at(key).plus(int(1)))],
      ),
    ],
  ]
}

// Random loops seldom have two statements that get in each other's way, and nothing else that does.
test "a batch keeps the order of any three statements that touch one array" {
  set_time_limit(120s)
  for first in touches("a") {
    for second in touches("b") {
      for third in touches("c") { expect is_same_either_way([], first + second + third) }
    }
  }
}

test "a loop that only looks fit for batches gives the same answers" {
  (a, b, c, i, k, xs) = (local("a"), local("b"), local("c"), local("i"), local("k"), local("xs"))
  key = i.times(i).remainder(int(3))
  sum_rows: List<Statement> = [
    assign("a", int(0)),
    for_range("k", int(0), int(2), [assign("a", a.plus(local("rows").at(k).at(int(0))))]),
    assign("b", b.plus(a)),
  ]

  swap_twice = for_range("k", int(0), int(2), [assign("c", a), assign("a", b), assign("b", c)])
  bodies: List<List<Statement>> = [
    // Only the first pass of the inner loop reads the array that's changed.
    sum_rows + [xs.set(int(0), i)],
    sum_rows + [xs.set(key, xs.at(key).plus(int(1)))],
    // A branch that's left to the interpreter has a site, before the batch's own.
    [when(i.equals(int(99)), [assign("a", new_array())]), xs.push(array_of([i]))],
    [when(i.equals(int(99)), [assign("a", xs.slice(i, i))]), xs.push(array_of([i]))],
    // An inner loop carries each variable in the other.
    [assign("a", i), assign("b", int(7)), swap_twice, xs.push(b)],
    // A tally's variable, or one that moves by a fixed amount, is assigned twice.
    [assign("c", int(5)), assign("c", xs.at(key)), xs.set(key, c.plus(int(1)))],
    [xs.push(a), assign("a", a.plus(int(1))), assign("a", a.plus(int(2)))],
    // A new array is read in the pass that creates it.
    [assign("a", array_of([i])), local("ys").push(a.at(int(0)))],
    [
      assign("a", array_of([i])),
      for_range("k", int(0), int(1), [assign("b", a.length()), assign("a", k.plus(b))]),
    ],
  ]

  expect is_same_either_way([], each(bodies))
}

test "a batched loop goes on by index when a rare pass works on a range of its array" {
  (xs, ys, j, x) = (local("xs"), local("ys"), local("j"), local("x"))
  (start, end) = (each(int(0), j.plus(int(5))), j.plus(int(20)))
  rare = each(
    xs.remove(start, end),
    xs.insert(start, gap()),
    xs.splice(start, end, xs.slice(j, end)),
    xs.fill(start, end, float(0.5)),
    xs.sort(start, end),
    ys.push(xs.find(start, end, x)),
  )

  expect is_same_either_way(
    [
      for_range("j", int(0), int(1500), [xs.push(int(1500).minus(j))]),
      for_each("j", "x", xs, [when(j.remainder(int(600)).equals(int(99)), [rare]), ys.push(x)]),
    ],
    [],
  )
}

test "a batch doesn't push past the greatest length" {
  xs = local("xs")
  expect is_same_either_way([xs.resize(int(Int.max_value() - 20))], [xs.push(local("i"))])
}

test "a batch doesn't hide from a site what a tally in one of its older arrays teaches it" {
  xs = local("xs")
  key = local("i").times(local("i")).remainder(int(2))
  body = [xs.set(key, xs.at(key).plus(int(100))), local("made").push(array_of([int(0), int(0)]))]
  fill = for_range("i", int(0), local("count"), body)
  var machine = Machine.new([function("fill", ["xs", "made", "count"], [fill])])
  expect machine.code.plans is [plan] and plan.tally is not none
  made = machine.new_array()
  _ = machine.call("fill", [machine.new_array([:int(0)]), made, :int(1)])
  _ = machine.call("fill", [machine.get(made, 0), made, :int(20)])
  storages = machine.elements(made)[4..6].map(each => machine.layout(each.value).storage)
  expect storages == [:bytes, :ints]
}

test "a batch doesn't hide from a site what one of its older arrays learns" {
  fill =
    for_range("i", int(0), int(20), [assign("x", array_of([int(1)])), local("xs").push(local("x"))])
  var machine = Machine.new([function("fill", ["xs"], [fill, give_back(local("x"))])])
  older = machine.call("fill", [machine.new_array()])
  _ = machine.call("fill", [older])
  storages = machine.elements(older)[1..4].map(each => machine.layout(each.value).storage)
  expect storages == [:bytes, :mixed, :mixed]
}

test "a tally that overflows keeps the passes before the fault" {
  xs = local("xs")
  key = local("i").remainder(int(3))
  add = xs.set(key, xs.at(key).plus(int(1 << 58)))
  body = [for_range("i", int(0), int(200), [add, local("log").push(local("i"))])]
  var machine = Machine.new([function("main", ["xs", "log"], body)])
  counts = machine.new_array([:int(0), :int(0), :int(0)])
  log = machine.new_array()
  expect machine.call("main", [counts, log]) fails CallFailed { fault: :overflow, .. }
  expect machine.length(log) == 93 and machine.get(counts, 2) == :int(31 << 58)
}

test "two inner loops that start from the same total don't share it" {
  total = local("total")
  sum: List<Statement> = [
    assign("total", int(0)),
    for_range("k", int(0), int(3), [assign("total", total.plus(local("i")))]),
  ]

  body = [for_range("i", int(0), int(20), sum + sum), give_back(total)]
  var machine = Machine.new([function("main", [], body)])
  expect machine.code.plans.any(plan => plan.inner_loops.size == 2)
  expect machine.call("main") == :int(3 * 19)
}

test "a batched loop pauses for collections, which spare what it still holds" {
  i = local("i")
  body = [
    assign("held", array_of([array_of([int(7)])])),
    for_range("i", int(0), int(50_000), [assign("x", array_of([i, i]))]),
    // Creating an array here would start a collection, and hide that the loop hadn't.
    give_back(local("held").at(int(0)).at(int(0)).plus(local("x").at(int(1)))),
  ]

  var machine = Machine.new([function("main", [], body)])
  expect machine.code.plans is [plan] and plan.literals.size == 1
  expect machine.call("main") == :int(7 + 49_999)
  expect machine.array_count() < 8000
}

test "the elements that batches store count toward the next collection" {
  i = local("i")
  xs = local("xs")
  key = i.times(int(7919)).remainder(int(10_000)).times(int(1 << 30))
  store = each(
    xs.push(i),
    xs.set(i, i),
    xs.set(key, i),
    when(xs.at(key).has_type(:gap), [xs.set(key, int(1))], [xs.set(key, xs.at(key).plus(int(1)))]),
  )

  fill = [assign("xs", new_array()), for_range("i", int(0), int(10_000), [store])]
  var machine = Machine.new([function("main", [], [for_range("k", int(0), int(20), fill)])])
  expect machine.code.plans.size == 1
  _ = machine.call("main")
  expect machine.array_count() <= 9
}

test "a pass sees what the last one stored in an array that an inner loop left in a variable" {
  (row, previous, total) = (local("row"), local("previous"), local("total"))
  pass: List<Statement> = [
    assign("row", local("spare")),
    assign("total", int(1)),
    for_range("k", int(0), int(2), [
      assign("previous", row),
      assign("row", local("rows").at(local("k"))),
      assign("total", total.plus(row.at(int(0)))),
    ]),
    when(total.is_greater_than(int(0)), [previous.set(int(0), total)]),
  ]

  body = [assign("spare", new_array()), for_range("i", int(0), int(30), pass)]
  var machine = Machine.new([function("main", ["rows"], body)])
  counter = machine.new_array([:int(0)])
  _ = machine.call("main", [machine.new_array([counter, machine.new_array([:int(0)])])])
  expect machine.get(counter, 0) == :int(30)
}

// In these loops, variables hold arrays, so it takes a run to tell which one a statement touches.
fn Writer.alias(edit self) -> Expr { local(@dice.pick(["a", "b", "b", "c"])) }

fn Writer.alias_read(edit self, array: Expr) -> Statement {
  item = @dice.pick([array.at(int(0)), array.at(int(0)), array.at(local("i")), array.length()])
  assign("total", local("total").plus(item).remainder(int(1009)))
}

fn Writer.alias_store(edit self) -> Statement {
  (i, total, array) = (local("i"), local("total"), @alias())
  store = @dice.pick([
    array.set(int(0), total),
    array.set(int(0), total),
    array.set(i, total),
    array.push(total),
  ])
  if @dice.below(4) == 0 { store } else { when(i.is_at_least(int(@dice.pick([0, 20]))), [store]) }
}

// Passes an array along the variables, and reads from one somewhere in between.
fn Writer.alias_moves(edit self, number: Expr) -> List<Statement> {
  row = local("rows").at(number.remainder(int(2)))
  var moves: List<Statement> = [assign("b", local("a")), assign("a", row)]
  if @dice.below(4) == 0 { moves.insert(@dice.below(3), assign("c", @alias())) }
  moves.insert(@dice.below(moves.size + 1), @alias_read(@dice.pick([row, row, @alias()])))
  moves
}

fn Writer.alias_pass(edit self) -> List<Statement> {
  var body: List<Statement> = [assign("total", local("i"))]
  for name in ["a"] + @dice.pick([List<Text>(), [], ["b"], ["c"]]) {
    body.push(assign(name, local(@dice.pick(["xs", "ys", "spare", "spare"]))))
  }

  for _ in 0..@dice.pick([1, 1, 1, 2]) {
    if @dice.below(8) == 0 { body.push(@alias_store()) }
    if @dice.below(4) == 0 {
      body.append(@alias_moves(@dice.pick([local("i"), int(1)])))
    } else {
      body.push(for_range("k", int(0), int(@dice.pick([1, 2, 2, 3])), @alias_moves(local("k"))))
    }

    body.push(@alias_store())
  }

  body
}

test "a batch keeps reads and stores in order, whichever variables hold the arrays" (seed: u64) {
  set_time_limit(120s)
  var writer = Writer { dice: Dice.new(seed), extra: 0 }
  setup =
    [assign("spare", array_of([int(0)]))] + ["a", "b", "c"].map(name => assign(name, local("ys")))
  for _ in 0..10 { expect is_same_either_way(setup, writer.alias_pass()) }
}

// In these loops, the arrays come from one site, so a store in one can teach it something that
// changes the storage of another. Each starts in a form where its next few stores may convert it.
fn Writer.sibling_setup(edit self, array: Expr) -> List<Statement> {
  item = @dice.pick([int(1), int(1), float(0.5), float(0.5), int(1000)])
  far = array.set(int(@dice.pick([70, 100, 300])), item)
  match @dice.below(6) {
    0 => [
      array.fill(int(0), int(@dice.pick([1, 20, 100])), @dice.pick([float(0.5), float(0.5), item])),
    ]
    1 => [far]
    2 => [
      array.fill(int(0), int(@dice.pick([1, 30])), float(0.5)),
      array.set(int(500), item),
      array.fill(int(100), int(150), item),
    ]
    else => []
  }
}

fn Writer.sibling_store(edit self, array: Expr) -> Statement {
  i = local("i")
  late = i.divided_by(int(@dice.pick([20, 60]))).times(int(200))
  item = @dice.pick([int(1), int(1), late, late, int(1000), float(0.5), gap(), i.equals(i)])
  key = @dice.pick([i, i.plus(int(70)), int(119).minus(i), i.times(i).remainder(int(37))])
  add = array.set(key, array.at(key).plus(@dice.pick([int(1), int(100), float(0.5)])))
  store = match @dice.below(7) {
    0 | 1 => array.push(item)
    2 | 3 => array.set(key, item)
    4 => array.set(
      i.times(int(@dice.pick([1, 5]))).plus(int(@dice.pick([0, 470]))).remainder(int(505)),
      gap(),
    )
    5 => return when(array.at(key).has_type(:gap), [array.set(key, item)], [add])
    else => return when(array.at(key).has_type(:gap), [array.set(key, int(1))], [add])
  }

  if @dice.below(2) == 0 {
    store
  } else {
    when(i.is_at_least(int(@dice.pick([15, 50, 90]))), [store])
  }
}

const siblings: List<Text> = ["a", "b", "c"]

// The site's first array gets `first`, and its next three are in a, b and c.
fn expect_same_for_siblings(first: Expr, setup: [Statement], pass: [Statement]) {
  start = [call("make").push(first)] + siblings.map(name => assign(name, call("make")))
  finish = give_back(array_of(siblings.map(name => local(name))))
  body = start + setup + [for_range("i", int(0), int(120), pass), finish]
  program = [
    function("make", [], [give_back(new_array())]),
    function("main", ["xs", "ys", "rows"], body),
  ]

  var machine = Machine.new(program), slow = Machine.new(program)
  slow.slow_down()
  expect outcome(edit machine, arguments(edit machine, [[], []], []))
    == outcome(edit slow, arguments(edit slow, [[], []], []))
  expect machine.sites() == slow.sites()
}

test "a batch gives arrays that share a site the storage that its passes would" (seed: u64) {
  set_time_limit(120s)
  var writer = Writer { dice: Dice.new(seed), extra: 0 }
  for _ in 0..10 {
    first = writer.dice.pick([float(0.5), float(0.5), float(0.5), int(1)])
    setup = siblings.flat_map(name => writer.sibling_setup(local(name)))
    pass = siblings[..2 + writer.dice.below(2)].map(name => writer.sibling_store(local(name)))
    expect_same_for_siblings(first, setup, pass)
  }
}

test "so it does when removing an array's floats lets its far integers in" {
  (a, b, i) = (local("a"), local("b"), local("i"))
  setup = [
    b.push(int(1)),
    a.push(float(0.5)),
    a.set(int(5000), int(1)),
    a.fill(int(101), int(150), int(1)),
  ]
  remove = a.set(i.times(int(100)), gap())  // The integers join the cells in pass 50.
  teach = when(i.is_at_least(int(each(20, 80))), [b.push(int(1000))])
  expect_same_for_siblings(float(0.5), setup, each([remove, teach], [teach, remove]))
}
