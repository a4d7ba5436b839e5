// Works out whether a loop's passes can be run in batches, and how.

import ../engine/code { Register }
import ../engine/frame_layout { FrameLayout }
import ../engine/texts { Texts }
import ../script { Expr, Statement }
import ../value { Value, type_of }
import ../word { word_of }
import ./plan {
  IfGap, InnerLoop, Tally, Literal, Mask, Node, Plan, Remainder, Source, Step, Stepping, Total,
  Write,
}
import ./shapes {
  Change, TallyShape, tally_of, can_be_masked, change_to, is_pure, is_simple, max_depth,
  scramble_of,
}

// A longer loop is left to the interpreter, since its columns wouldn't stay in the cache.
const max_steps = 64

type Planner {
  plan: Plan,
  layout: read FrameLayout,
  texts: read Texts,
  next_site: u32,
  // How many places in the loop assign to each variable.
  assignments: Map<Text, Int> = Map(),
  // What's given to each variable that a statement outside any branch assigns to.
  new_values: Map<Text, Expr> = Map(),
  // The variables that have a column at this point in the pass.
  known: Map<Text, Node> = Map(),
  // Whether each column is likely to have a stride.
  is_regular: List<Bool> = [],
}

type Unsuitable {}

// The loop's body has to have been compiled, so that its variables have registers. Its sites have
// the numbers from the first of `sites` to just before the second.
pub fn plan_loop(
  statement: Statement,
  source: Source,
  sites: (u32, u32),
  layout: FrameLayout,
  texts: Texts,
) -> Plan? {
  var planner = Planner { plan: Plan { source }, layout, texts, next_site: sites.0 }
  planner.plan_passes(statement) catch _ { return none }

  // If a branch that's left to the interpreter has a site too, the plan's numbers may be off.
  if not planner.plan.literals.is_empty() and planner.next_site != sites.1 { return none }
  take planner.plan
}

fn Planner.plan_passes(edit self, statement: Statement) fails Unsuitable {
  match (statement, @plan.source) {
    (:for_range(name, _, _, body), :range(counter, _)) => {
      @bind(name, @add(:counter(counter)))
      @note_body(body)
      @block(body, none)
    }
    (:for_each(index_name, item_name, _, body), :elements(cursor, array)) => {
      indexes = @add(:next_indexes(cursor, array))
      items = @add(:element(@add(:register(array)), indexes))
      @bind(index_name, indexes)
      @bind(item_name, items)
      @note_body(body)
      @block(body, none)
    }
    (:repeat_while(condition, body), :endless) => {
      if not is_pure(condition) { fail Unsuitable {} }
      @note_body(body)
      _ = @add(:stop_at(@condition(condition), false))
      @block(body, none)
    }
    else => panic("the source is the loop's own")
  }

  if not @suits_inner_loops() { fail Unsuitable {} }
  for name, node in @known { @plan.results.push((@register_of(name), node)) }
}

// Each of an inner loop's passes checks its reads against the arrays that the batch will change, so
// those have to be settled before any column that a pass can move. And inner loops may be long, so
// nothing after one should be likely to end the batch and waste it, as two stores in one array
// would.
fn Planner.suits_inner_loops(self) -> Bool {
  first_late = @plan.stages.find(:late) else return true
  sure_targets = @plan.writes.filter(write => write.mask is none).map(write => write.array)
  @plan.tally is none
    and @plan.writes.all(write => write.array < first_late)
    and Set.of(sure_targets).size == sure_targets.size
    and not @plan.steps[first_late..].any(step => step is :stop_at(_, _))
}

// Gives one of the loop's own variables its column.
fn Planner.bind(edit self, name: Str, node: Node) {
  @known[name] = node
  @assignments.increment(name)
}

fn Planner.note_body(edit self, body: [Statement]) fails Unsuitable {
  if not body.all(is_simple) { fail Unsuitable {} }
  @count_assignments(body, max_depth)
  for statement in body {
    if statement is :assign(name, value) { @new_values[name] = value }
  }
}

fn Planner.count_assignments(edit self, body: [Statement], depth: Int) fails Unsuitable {
  if depth == 0 { fail Unsuitable {} }
  for statement in body {
    if statement is :assign(name, _) { @assignments.increment(name) }
    if statement is :for_range(name, _, _, inner) {
      // These count twice, since they may be assigned many times in one pass.
      for each_name in [name] + assigned_names(inner) {
        @assignments.get_or_insert(each_name, 0) += 2
      }
    }

    if statement is :when(_, then, otherwise) {
      if can_be_masked(then) { @count_assignments(then, depth - 1) }
      if can_be_masked(otherwise) { @count_assignments(otherwise, depth - 1) }
    }
  }
}

fn Planner.block(edit self, body: [Statement], mask: Mask) fails Unsuitable {
  var planned = 0
  for position, statement in body {
    if position < planned { continue }
    if mask is none and tally_of(body[position..]) is some(shape) and @try_tally(shape) {
      planned = position + shape.statement_count
      continue
    }

    match statement {
      :assign(name, value) => @known[name] = @assigned_column(name, value, mask)
      :evaluate(expr) => _ = @column(expr)
      :for_range(name, start, end, inner) => {
        @add_targets(body[position..])
        @inner_loop(name, @column(start), @column(end), inner, @has_own_batches(statement))
      }
      :push(array, item) => @write(@column(array), none, @stored(item), mask)
      :set(array, index, item) => @write(@column(array), @column(index), @stored(item), mask)
      :when(condition, then, otherwise) => {
        truths = @condition(condition)
        if not then.is_empty() { @branch(then, truths, mask) }
        if not otherwise.is_empty() { @branch(otherwise, @add(:negated(truths)), mask) }
      }
      else => fail Unsuitable {}
    }
  }
}

// An inner loop has to check that it doesn't read an array that the batch will change, so those
// arrays are worked out before it.
fn Planner.add_targets(edit self, body: [Statement]) fails Unsuitable {
  for statement in body {
    if statement is :push(array, _) | :set(array, _, _) { _ = @column(array) }
  }
}

fn Planner.inner_loop(
  edit self,
  name: Str,
  start: Node,
  end: Node,
  body: [Statement],
  has_own_batches: Bool,
) fails Unsuitable {
  var sources = Set<Node>()
  for bound in [start, end] { @add_sources(bound, edit sources) }
  is_late = @plan.is_late(start) or @plan.is_late(end)
  var carried = List<(Text, Node)>()
  for variable in assigned_names(body) {
    before = @known.get(variable) else continue
    if @plan.steps[before] is :literal(_) { fail Unsuitable {} }
    carried.push((variable, @add_unshared(:carried(before))))
  }

  for (variable, node) in carried { @known[variable] = node }
  @known[name] = @add(:inner_loop(@plan.inner_loops.size))
  first_step = @plan.steps.size
  for statement in body {
    :assign(variable, value) = statement else fail Unsuitable {}
    @known[variable] = @column(value)
  }

  // One carried column can't be copied from another, which may have been overwritten already.
  carries = carried.map(((variable, node)) => (node, @known.get(variable) else node))
  if carries.any(((_, next)) => next < first_step) { fail Unsuitable {} }
  @plan.inner_loops.push(InnerLoop {
    start,
    end,
    bound_steps: sources.keys(),
    known_before: if is_late { @plan.inner_loops.size } else { 0 },
    first_step,
    end_step: @plan.steps.size,
    arrays_read: @plan.steps[first_step..].filter_map(step => step.array_read()),
    carries,
    has_own_batches,
  })
}

// Adds a step, and those that it comes from.
// allow(may-not-terminate): a step only reads earlier columns.
fn Planner.add_sources(self, node: Node, edit sources: Set<Node>) {
  if sources.has(node) { return }
  sources.add(node)
  for source in @plan.steps[node].sources() { @add_sources(source, edit sources) }
}

// The plan is never run, so any registers will do for its source.
fn Planner.has_own_batches(self, inner: Statement) -> Bool {
  plan_loop(inner, :range(0, 0), (0, 0), @layout, @texts) is some(plan)
    and not plan.steps.any(step => step is :running_remainder(_))
}

fn assigned_names(body: [Statement]) -> List<Text> {
  var names = Set<Text>()
  for statement in body {
    if statement is :assign(name, _) { names.add(name) }
  }

  names.keys()
}

// A tally may end the batch as it takes effect, so there can only be one. Its variable has no
// column, and so the loop is unsuitable if anything else reads it.
fn Planner.try_tally(edit self, shape: TallyShape) -> Bool fails Unsuitable {
  if @plan.tally is not none { return false }
  if shape.variable is some(name) and @assignments.get(name) != 1 { return false }
  array = @column(shape.array)
  index = @column(shape.index)
  if shape.if_gap is :fault and @is_regular[index] { return false }  // Plain columns are quicker.
  if_gap: IfGap<Node> = match shape.if_gap {
    :fault => :fault
    :store(item) => :store(@column(item))
    :store_zero => :store_zero
    :assign_zero => :assign_zero
  }

  variable: Register? = if shape.variable is some(name) { @register_of(name) } else { none }
  @plan.tally = Tally { array, index, amount: @column(shape.amount), if_gap, variable }
  true
}

fn Planner.write(edit self, array: Node, index: Node?, item: Node, mask: Mask) fails Unsuitable {
  if @plan.writes.size == max_steps { fail Unsuitable {} }
  @plan.writes.push(Write { array, index, item, mask, steps_before: @plan.steps.size })
}

// A branch that batches can't run is left to the interpreter, in the hope that it's seldom taken.
fn Planner.branch(edit self, body: [Statement], truths: Node, outer: Mask) fails Unsuitable {
  mask = if outer is some(node) { @add(:both(node, truths)) } else { truths }
  if can_be_masked(body) { @block(body, mask) } else { _ = @add(:stop_at(mask, true)) }
}

fn Planner.assigned_column(edit self, name: Str, value: Expr, mask: Mask) -> Node fails Unsuitable {
  is_carried = not @known.has(name) and @assignments.get(name) == 1
  if is_carried and change_to(name, value) is some(Change { is_subtracting, amount }) {
    total = Total { variable: @register_of(name), is_subtracting, amount: @column(amount), mask }
    return @add(:running_total(total))
  }

  if mask is not none { fail Unsuitable {} }
  if is_carried and scramble_of(name, value) is some(scramble) {
    return @add(:running_remainder(Remainder {
      variable: @register_of(name),
      factor: @column(scramble.factor),
      amount: @column(scramble.amount),
      modulus: @column(scramble.modulus),
    }))
  }

  @stored(value)
}

// A variable that's read before it's assigned has what the last pass left, which a batch only knows
// in advance if it moves by a fixed amount.
// allow(may-not-terminate): that amount has no variable that moves, and other calls go into a part.
fn Planner.variable(edit self, name: Str) -> Node fails Unsuitable {
  if @known.get(name) is some(node) { return node }
  if not @assignments.has(name) { return @add(:register(@register_of(name))) }
  node = @add(:stepping(@stepping(name)))
  @known[name] = node
  node
}

fn Planner.stepping(edit self, name: Str) -> Stepping fails Unsuitable {
  value = copy (@new_values.get(name) else fail Unsuitable {})
  Change { is_subtracting, amount } = change_to(name, value) else fail Unsuitable {}
  is_fixed = amount is :int(_) or (amount is :local(other) and not @assignments.has(other))
  if not is_fixed or @assignments.get(name) != 1 { fail Unsuitable {} }
  Stepping { variable: @register_of(name), is_subtracting, amount: @column(amount) }
}

fn Planner.condition(edit self, expr: Expr) -> Node fails Unsuitable {
  node = @column(expr)
  if expr is not (:compare(_, _, _)
      | :type_test(_, _)
      | :negated(_)
      | :both(_, _)
      | :either(_, _)) {
    _ = @add(:need_bools(node))
  }

  node
}

// Returns the column of a value that's only stored, which may be of new arrays.
fn Planner.stored(edit self, expr: Expr) -> Node fails Unsuitable {
  if expr is :local(name) { return @variable(name) }
  :array_of(exprs, _) = expr else return @column(expr)
  site = @next_site
  @next_site += 1
  items = exprs.map(item => @stored(item))
  node = @add(:literal(site))
  @plan.literals.push(Literal { node, site, items })
  node
}

// Every lane works out both sides of a pair of conditions. If the second would fault where it isn't
// needed, that only ends the batch.
fn Planner.column(edit self, expr: Expr) -> Node fails Unsuitable {
  match expr {
    :gap => @constant(:gap)
    :bool(truth) => @constant(:bool(truth))
    :int(n) => @constant(:int(n))
    :float(x) => @constant(:float(x))
    :text(contents) => @constant(:text(@texts.find(contents) else fail Unsuitable {}))
    :local(name) => {
      node = @variable(name)
      if @plan.steps[node] is :literal(_) { fail Unsuitable {} }
      node
    }
    :arithmetic(operator, a, b) => @add(:arithmetic(operator, @column(a), @column(b)))
    :compare(comparison, a, b) => @add(:compare(comparison, @column(a), @column(b)))
    :type_test(a, kind) => @add(:type_test(@column(a), kind))
    :negated(a) => @add(:negated(@condition(a)))
    :both(a, b) => @add(:both(@condition(a), @condition(b)))
    :either(a, b) => @add(:either(@condition(a), @condition(b)))
    :element(array, index) => @add(:element(@column(array), @column(index)))
    :length_of(array) => @add(:length(@column(array)))
    else => fail Unsuitable {}
  }
}

fn Planner.constant(edit self, value: Value) -> Node fails Unsuitable {
  @add(:constant(type_of(value), word_of(value)))
}

fn Planner.register_of(self, name: Str) -> Register fails Unsuitable {
  @layout.find_variable(name) else fail Unsuitable {}
}

// A step that's repeated shares its column, unless it reads an element and a write came between.
fn Planner.add(edit self, step: Step) -> Node fails Unsuitable {
  oldest = if step is :element(_, _) { @plan.writes.last()?.steps_before else 0 } else { 0 }
  if @plan.steps.find_last(step) is some(node) and node >= oldest { return node }
  @add_unshared(step)
}

fn Planner.add_unshared(edit self, step: Step) -> Node fails Unsuitable {
  if @plan.steps.size == max_steps { fail Unsuitable {} }
  is_late = step is :carried(_) | :inner_loop(_) or step.sources().any(node => @plan.is_late(node))
  @plan.steps.push(step)
  @plan.stages.push(if is_late { :late } else { :early })
  @is_regular.push(match step {
    :constant(_, _)
      | :register(_)
      | :inner_loop(_)
      | :counter(_)
      | :next_indexes(_, _)
      | :stepping(_) => true
    :arithmetic(:add | :subtract | :multiply, a, b) => @is_regular[a] and @is_regular[b]
    else => false
  })

  @plan.steps.size - 1
}
