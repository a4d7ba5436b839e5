// The variables and statements that the scripts of the benchmarks and the checks have in common.

import morph/script { Expr, Statement, assign, for_each, for_range, int, local }

pub const n = local("n")
pub const i = local("i")
pub const j = local("j")
pub const k = local("k")
pub const x = local("x")
pub const xs = local("xs")
pub const ys = local("ys")
pub const total = local("total")
pub const zero = int(0)
pub const one = int(1)
pub const far = int(1 << 40)

pub fn each_index(take body: List<Statement>) -> Statement { for_range("i", zero, n, body) }
pub fn add(amount: Expr) -> Statement { assign("total", total.plus(amount)) }
pub fn add_elements() -> Statement { for_each("i", "x", xs, [add(x)]) }
