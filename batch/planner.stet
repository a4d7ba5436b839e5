// Works out whether a loop's passes can be run in batches, and how.

import ../engine/code { Register }
import ../engine/frame_layout { FrameLayout }
import ../engine/texts { Texts }
import ../script { Expr, Statement }
import ./plan { Node, Plan, Source, Step, Total }

// A longer loop is left to the interpreter, since its columns wouldn't stay in the cache.
const max_steps = 64

type Planner {
  plan: Plan,
  // The registers of the function's variables and constants.
  layout: read FrameLayout,
  texts: read Texts,
  // What each statement that assigns to a variable would give it.
  assignments: Map<Text, List<Expr>> = Map(),
  // The variables that have a column at this point in the pass.
  known: Map<Text, Node> = Map(),
}

type Unsuitable {}

// The loop has to have been compiled, so that its variables and constants have registers.
pub fn plan_loop(statement: Statement, source: Source, layout: FrameLayout, texts: Texts) -> Plan? {
  var planner = Planner { plan: Plan { source }, layout, texts }
  planner.plan_passes(statement) catch _ { return none }
  for name, node in planner.known {
    if planner.assignments.has(name) { planner.plan.results.push((layout.variable(name), node)) }
  }

  take planner.plan
}

fn Planner.plan_passes(edit self, statement: Statement) fails Unsuitable {
  match (statement, @plan.source) {
    (:for_range(name, _, _, body), :range(counter, _)) => {
      @bind(name, :counter(counter))
      @note_assignments(body)
      @block(body)
    }
    else => panic("the source is the loop's own")
  }
}

// Gives one of the loop's own variables its column.
fn Planner.bind(edit self, name: Str, step: Step) fails Unsuitable {
  @known[name] = @add(step)
  @assignments.get_or_insert(name, []).push(:gap)
}

fn Planner.note_assignments(edit self, body: [Statement]) fails Unsuitable {
  for statement in body {
    if not is_simple(statement) { fail Unsuitable {} }
    if statement is :assign(name, value) { @assignments.get_or_insert(name, []).push(value) }
  }
}

fn Planner.block(edit self, body: [Statement]) fails Unsuitable {
  for statement in body {
    match statement {
      :assign(name, value) => @known[name] = @assigned_column(name, value)
      :evaluate(expr) => _ = @column(expr)
      else => fail Unsuitable {}
    }
  }
}

fn Planner.assigned_column(edit self, name: Str, value: Expr) -> Node fails Unsuitable {
  if @known.has(name) or @assignments.get(name)?.size != 1 { return @column(value) }
  Change { is_subtracting, amount } = change_to(name, value) else return @column(value)
  total = Total { variable: @layout.variable(name), is_subtracting, amount: @column(amount) }
  @add(:running_total(total))
}

fn Planner.column(edit self, expr: Expr) -> Node fails Unsuitable {
  match expr {
    :gap | :bool(_) | :int(_) | :float(_) | :text(_) | :local(_) => {
      if expr is :local(name) and @known.get(name) is some(node) { return node }
      @add(:register(@fixed_register(expr) else fail Unsuitable {}))
    }
    :arithmetic(operator, a, b) => @add(:arithmetic(operator, @column(a), @column(b)))
    else => fail Unsuitable {}
  }
}

// Returns the register of a constant, or of a variable that no pass assigns to.
fn Planner.fixed_register(self, expr: Expr) -> Register? {
  match expr {
    :gap => @layout.known_constant(:gap)
    :bool(truth) => @layout.known_constant(:bool(truth))
    :int(n) => @layout.known_constant(:int(n))
    :float(x) => @layout.known_constant(:float(x))
    :text(contents) => @layout.known_constant(:text(try @texts.find(contents)))
    :local(name) if not @assignments.has(name) => @layout.variable(name)
    else => none
  }
}

fn Planner.add(edit self, step: Step) -> Node fails Unsuitable {
  if @plan.steps.find(step) is some(node) { return node }
  if @plan.steps.size == max_steps { fail Unsuitable {} }
  @plan.steps.push(step)
  @plan.steps.size - 1
}

data Change { is_subtracting: Bool, amount: read Expr }

// Returns what a new value adds to the variable or subtracts from it, if that's all it does.
fn change_to(name: Str, value: Expr) -> Change? {
  :arithmetic(operator, a, b) = value else return none
  if operator is :add | :subtract and a is :local(first) and first == name {
    return Change { is_subtracting: operator is :subtract, amount: b }
  }

  if operator is :add and b is :local(second) and second == name {
    return Change { is_subtracting: false, amount: a }
  }

  none
}

// Whether a statement is of a kind that batches can run.
fn is_simple(statement: Statement) -> Bool {
  match statement {
    :assign(_, expr) | :evaluate(expr) => is_pure(expr, max_steps)
    else => false
  }
}

// Whether an expression changes nothing, and is nested no deeper than `depth`.
fn is_pure(expr: Expr, depth: Int) -> Bool {
  depth > 0 and match expr {
    :gap | :bool(_) | :int(_) | :float(_) | :text(_) | :local(_) => true
    :arithmetic(_, a, b) => is_pure(a, depth - 1) and is_pure(b, depth - 1)
    else => false
  }
}
