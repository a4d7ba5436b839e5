// The calls that build a program. A program is a list of functions, which `Machine.new` loads.
//
//     function("double", ["n"], [give_back(local("n").times(int(2)))])
//
// Expressions are evaluated from left to right.

pub module

pub data Function { name: Text, parameters: List<Text>, body: List<Statement> }

pub type Arithmetic = add | subtract | multiply | divide | remainder

pub type Expr =
  | gap
  | bool(Bool)
  | int(Int)
  | float(F64)
  | text(Text)
  | local(Text)
  | arithmetic(Arithmetic, Expr, Expr)

pub type Statement = assign(Text, Expr) | give_back(Expr)

// A function that reaches the end of its body gives back a gap.
pub fn function(
  take name: Text,
  take parameters: List<Text>,
  take body: List<Statement>,
) -> Function {
  Function { name, parameters, body }
}

// What an array has wherever nothing is stored.
pub fn gap() -> Expr { :gap }
pub fn bool(truth: Bool) -> Expr { :bool(truth) }
pub fn int(n: Int) -> Expr { :int(n) }
pub fn float(x: F64) -> Expr { :float(x) }
pub fn text(take contents: Text) -> Expr { :text(contents) }

// Reads a parameter or a variable. A variable belongs to its whole function, and is a gap until
// it's assigned.
pub fn local(take name: Text) -> Expr { :local(name) }

// Two integers give an integer, or a fault if it doesn't fit. A float on either side gives a float.
pub fn Expr.plus(take self, take other: Expr) -> Expr { :arithmetic(:add, self, other) }
pub fn Expr.minus(take self, take other: Expr) -> Expr { :arithmetic(:subtract, self, other) }
pub fn Expr.times(take self, take other: Expr) -> Expr { :arithmetic(:multiply, self, other) }

// A quotient of integers is rounded toward zero.
pub fn Expr.divided_by(take self, take other: Expr) -> Expr { :arithmetic(:divide, self, other) }

// Takes only integers, and has the sign of the first.
pub fn Expr.remainder(take self, take other: Expr) -> Expr { :arithmetic(:remainder, self, other) }

pub fn assign(take name: Text, take value: Expr) -> Statement { :assign(name, value) }

// Returns from the function.
pub fn give_back(take value: Expr) -> Statement { :give_back(value) }
