// Which statements and expressions batches can run, as far as their form alone can say.

import ../script { Expr, Statement }
import ./plan { IfGap }

// Anything that's nested deeper is left to the interpreter, so that planning takes little stack.
pub const max_depth = 32

pub data Change { is_subtracting: Bool, amount: read Expr }

// Returns what a new value adds to the variable or subtracts from it, if that's all it does.
pub fn change_to(name: Str, value: Expr) -> Change? {
  :arithmetic(operator, a, b) = value else return none
  if operator is :add | :subtract and a is :local(first) and first == name {
    return Change { is_subtracting: operator is :subtract, amount: b }
  }

  if operator is :add and b is :local(second) and second == name {
    return Change { is_subtracting: false, amount: a }
  }

  none
}

pub data Scramble { factor: Expr, amount: Expr, modulus: Expr }

// Matches `(variable * factor + amount) % modulus`, where the factor or the amount may be left out.
pub fn scramble_of(name: Str, value: Expr) -> Scramble? {
  :arithmetic(:remainder, sum, modulus) = value else return none
  :arithmetic(:add, a, b) = sum
    else return Scramble { factor: try factor_of(name, sum), amount: :int(0), modulus }

  if factor_of(name, a) is some(factor) { return Scramble { factor, amount: b, modulus } }
  Scramble { factor: try factor_of(name, b), amount: a, modulus }
}

fn factor_of(name: Str, term: Expr) -> Expr? {
  match term {
    :local(found) if found == name => :int(1)
    :arithmetic(:multiply, :local(found), factor) if found == name => factor
    :arithmetic(:multiply, factor, :local(found)) if found == name => factor
    else => none
  }
}

// A `when` only needs a simple condition, since either branch can be left to the interpreter.
pub fn is_simple(statement: Statement) -> Bool {
  match statement {
    :evaluate(expr) | :when(expr, _, _) => is_pure(expr)
    :assign(_, value) => is_storable(value)
    :push(array, item) => is_pure(array) and is_storable(item)
    :set(array, index, item) => is_pure(array) and is_pure(index) and is_storable(item)
    :for_range(_, start, end, body) => is_pure(start)
      and is_pure(end)
      and body.all(inner => inner is :assign(_, value) and is_pure(value))
    else => false
  }
}

// Whether a branch can be run for only some of a batch's lanes.
pub fn can_be_masked(body: [Statement]) -> Bool {
  body.all(statement => {
    is_simple(statement) and match statement {
      :assign(name, value) => change_to(name, value) is not none
      :push(_, item) | :set(_, _, item) => is_pure(item)
      :for_range(_, _, _, _) => false
      else => true
    }
  })
}

fn is_storable(expr: Expr, depth: Int = max_depth) -> Bool {
  :array_of(items, _) = expr else return is_pure(expr, depth)
  depth > 0 and items.all(item => is_storable(item, depth - 1))
}

// Whether an expression changes nothing.
pub fn is_pure(expr: Expr, depth: Int = max_depth) -> Bool {
  depth > 0 and match expr {
    :gap | :bool(_) | :int(_) | :float(_) | :text(_) | :local(_) => true
    :type_test(a, _) | :negated(a) | :length_of(a) => is_pure(a, depth - 1)
    :arithmetic(_, a, b) | :compare(_, a, b) | :both(a, b) | :either(a, b) | :element(a, b) =>
      is_pure(a, depth - 1) and is_pure(b, depth - 1)
    else => false
  }
}

// Statements that add to an element, perhaps after reading it into a variable. `if_gap` is what
// they do first if they find a gap.
pub data TallyShape {
  array: read Expr,
  index: read Expr,
  variable: Str?,
  amount: read Expr,
  if_gap: IfGap<Expr>,
  statement_count: Size,
}

// Matches the statements at the start of a block.
pub fn tally_of(body: [Statement]) -> TallyShape? {
  first = try body.first()
  if first is :assign(name, :element(array, index)) {
    shape = try additions_to(Cell { array, index, variable: name }, body[1..])
    return TallyShape { ..shape, statement_count: shape.statement_count + 1 }
  }

  :set(array, index, _) =
    (if first is :when(_, [inner], _) { inner } else { first }) else return none
  if not (is_pure(array) and is_pure(index)) { return none }
  additions_to(Cell { array, index, variable: none }, body)
}

// An element, and any variable that it has been read into.
data Cell { array: read Expr, index: read Expr, variable: Str? }

fn additions_to(cell: Cell, body: [Statement]) -> TallyShape? {
  match body {
    [:when(test, [if_gap], [otherwise]), ..] if cell.is_gap_test(test) =>
      cell.tally(otherwise, :store(try cell.stored_by(if_gap)), 1)
    [:when(:negated(test), [otherwise], [if_gap]), ..] if cell.is_gap_test(test) =>
      cell.tally(otherwise, :store(try cell.stored_by(if_gap)), 1)
    [:when(test, [:assign(name, :int(0))], []), next, ..]
      if cell.is_gap_test(test) and cell.variable == name => if cell.adds_to_variable(next) {
        cell.tally(next, :assign_zero, 2)
      } else {
        none
      }
    [:when(test, [if_gap], []), next, ..]
      if cell.is_gap_test(test)
        and cell.stored_by(if_gap) is some(:int(0)) => if cell.adds_to_variable(next) {
          none
        } else {
          cell.tally(next, :store_zero, 2)
        }
    [only, ..] => cell.tally(only, :fault, 1)
    else => none
  }
}

fn Cell.tally(
  self,
  statement: Statement,
  take if_gap: IfGap<Expr>,
  statement_count: Size,
) -> TallyShape? {
  :arithmetic(:add, a, b) = try @stored_by(statement) else return none
  if not (@is_read_by(a) or @is_read_by(b)) { return none }
  amount = if @is_read_by(a) { b } else { a }
  TallyShape { array: @array, index: @index, variable: @variable, amount, if_gap, statement_count }
}

fn Cell.stored_by(self, statement: Statement) -> read Expr? {
  :set(array, index, item) = statement else return none
  if array == @array and index == @index and is_pure(item) { item } else { none }
}

fn Cell.adds_to_variable(self, statement: Statement) -> Bool {
  statement is :set(_, _, :arithmetic(_, a, b)) and (@is_variable(a) or @is_variable(b))
}

fn Cell.is_gap_test(self, test: Expr) -> Bool {
  test is :type_test(tested_value, :gap) | :compare(:equal, tested_value, :gap)
    and @is_read_by(tested_value)
}

fn Cell.is_variable(self, expr: Expr) -> Bool { expr is :local(name) and @variable == name }

fn Cell.is_read_by(self, expr: Expr) -> Bool {
  @is_variable(expr) or (expr is :element(array, index) and array == @array and index == @index)
}
