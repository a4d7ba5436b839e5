// Measures how deeply a function is nested, before the compiler recurses into it. A function's own
// statements are at depth 1, and each part of one is a level deeper than what holds it.

import ../script { Expr, Statement }

// Whether a block takes no more than this many levels. These never recurse any deeper than that.
pub fn block_fits(block: [Statement], levels: Int) -> Bool {
  block.all(statement => statement_fits(statement, levels))
}

fn statement_fits(statement: Statement, levels: Int) -> Bool {
  left = levels - 1
  left >= 0 and match statement {
    :leave_loop => true
    :assign(_, a) | :give_back(a) | :evaluate(a) => fits(a, left)
    :push(a, b) | :resize(a, b) => fits(a, left) and fits(b, left)
    :set(a, b, c) | :insert(a, b, c) | :remove(a, b, c) | :sort(a, b, c) =>
      fits(a, left) and fits(b, left) and fits(c, left)
    :splice(a, b, c, d) | :fill(a, b, c, d) =>
      fits(a, left) and fits(b, left) and fits(c, left) and fits(d, left)
    :when(a, then, otherwise) =>
      fits(a, left) and block_fits(then, left) and block_fits(otherwise, left)
    :repeat_while(a, body) | :for_each(_, _, a, body) | :for_each_backward(_, _, a, body) =>
      fits(a, left) and block_fits(body, left)
    :for_range(_, a, b, body) => fits(a, left) and fits(b, left) and block_fits(body, left)
  }
}

fn fits(expr: Expr, levels: Int) -> Bool {
  left = levels - 1
  left >= 0 and match expr {
    :gap | :bool(_) | :int(_) | :float(_) | :text(_) | :local(_) => true
    :type_test(a, _) | :negated(a) | :length_of(a) | :pop_from(a) => fits(a, left)
    :arithmetic(_, a, b) | :compare(_, a, b) | :both(a, b) | :either(a, b) | :element(a, b) =>
      fits(a, left) and fits(b, left)
    :slice_of(a, b, c, _) => fits(a, left) and fits(b, left) and fits(c, left)
    :find_in(a, b, c, d) => fits(a, left) and fits(b, left) and fits(c, left) and fits(d, left)
    :array_of(items, _) | :call(_, items) => items.all(item => fits(item, left))
  }
}
