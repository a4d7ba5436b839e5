// The calls that build a program. A program is a list of functions, which `Machine.new` loads.
//
//     function("double", ["n"], [give_back(local("n").times(int(2)))])
//
// Expressions are evaluated from left to right.

pub module

import ./value

pub type Type = value.Type

pub data Function { name: Text, parameters: List<Text>, body: List<Statement> }

pub type Arithmetic = add | subtract | multiply | divide | remainder
pub type Comparison = less | at_most | greater | at_least | equal

pub type Expr =
  | gap
  | bool(Bool)
  | int(Int)
  | float(F64)
  | text(Text)
  | local(Text)
  | arithmetic(Arithmetic, Expr, Expr)
  | compare(Comparison, Expr, Expr)
  | type_test(Expr, Type)
  | negated(Expr)
  | both(Expr, Expr)
  | either(Expr, Expr)
  | array_of(List<Expr>, Text)
  | element(Expr, Expr)
  | length_of(Expr)
  | pop_from(Expr)
  | find_in(Expr, Expr, Expr, Expr)
  | slice_of(Expr, Expr, Expr, Text)
  | call(Text, List<Expr>)

pub type Statement =
  | assign(Text, Expr)
  | give_back(Expr)
  | when(Expr, List<Statement>, List<Statement>)
  | repeat_while(Expr, List<Statement>)
  | for_range(Text, Expr, Expr, List<Statement>)
  | for_each(Text, Text, Expr, List<Statement>)
  | for_each_backward(Text, Text, Expr, List<Statement>)
  | leave_loop
  | evaluate(Expr)
  | set(Expr, Expr, Expr)
  | push(Expr, Expr)
  | resize(Expr, Expr)
  | splice(Expr, Expr, Expr, Expr)
  | insert(Expr, Expr, Expr)
  | remove(Expr, Expr, Expr)
  | fill(Expr, Expr, Expr, Expr)
  | sort(Expr, Expr, Expr)

// A function that reaches the end of its body gives back a gap.
pub fn function(
  take name: Text,
  take parameters: List<Text>,
  take body: List<Statement>,
) -> Function {
  Function { name, parameters, body }
}

// What an array has wherever nothing is stored.
pub fn gap() -> Expr { :gap }
pub fn bool(truth: Bool) -> Expr { :bool(truth) }
pub fn int(n: Int) -> Expr { :int(n) }
pub fn float(x: F64) -> Expr { :float(x) }
pub fn text(take contents: Text) -> Expr { :text(contents) }

// Reads a parameter or a variable. A variable belongs to its whole function, and is a gap until
// it's assigned.
pub fn local(take name: Text) -> Expr { :local(name) }

// Two integers give an integer, or a fault if it doesn't fit. A float on either side gives a float.
pub fn Expr.plus(take self, take other: Expr) -> Expr { :arithmetic(:add, self, other) }
pub fn Expr.minus(take self, take other: Expr) -> Expr { :arithmetic(:subtract, self, other) }
pub fn Expr.times(take self, take other: Expr) -> Expr { :arithmetic(:multiply, self, other) }

// A quotient of integers is rounded toward zero.
pub fn Expr.divided_by(take self, take other: Expr) -> Expr { :arithmetic(:divide, self, other) }

// Takes only integers, and has the sign of the first.
pub fn Expr.remainder(take self, take other: Expr) -> Expr { :arithmetic(:remainder, self, other) }

// These take only numbers, and compare an integer with a float exactly.
pub fn Expr.is_less_than(take self, take other: Expr) -> Expr { :compare(:less, self, other) }
pub fn Expr.is_at_most(take self, take other: Expr) -> Expr { :compare(:at_most, self, other) }
pub fn Expr.is_greater_than(take self, take other: Expr) -> Expr { :compare(:greater, self, other) }
pub fn Expr.is_at_least(take self, take other: Expr) -> Expr { :compare(:at_least, self, other) }

// Takes any two values. 1 equals 1.0, a gap equals only a gap, and an array only itself.
pub fn Expr.equals(take self, take other: Expr) -> Expr { :compare(:equal, self, other) }
pub fn Expr.has_type(take self, wanted: Type) -> Expr { :type_test(self, wanted) }

// Conditions have to be bools. The second of two is only evaluated if it's needed.
pub fn negated(take condition: Expr) -> Expr { :negated(condition) }
pub fn both(take first: Expr, take second: Expr) -> Expr { :both(first, second) }
pub fn either(take first: Expr, take second: Expr) -> Expr { :either(first, second) }

// Creates an array. Each place where this appears in a program is a site, which learns the storage
// that its arrays turn into. The label is only for finding it in `Machine.sites`.
pub fn new_array(take label: Text = "") -> Expr { :array_of([], label) }
pub fn array_of(take items: List<Expr>, take label: Text = "") -> Expr { :array_of(items, label) }

// Reads an element, which is a gap if nothing is stored there. A negative index is a fault.
pub fn Expr.at(take self, take index: Expr) -> Expr { :element(self, index) }
pub fn Expr.length(take self) -> Expr { :length_of(self) }

// Shortens an array by one, and gives what was at its end. An empty array gives a gap.
pub fn Expr.pop(take self) -> Expr { :pop_from(self) }

// Stores a value, or removes the element if it's a gap. The length grows to include the index.
pub fn Expr.set(take self, take index: Expr, take item: Expr) -> Statement {
  :set(self, index, item)
}

pub fn Expr.push(take self, take item: Expr) -> Statement { :push(self, item) }

// Cuts an array short, or lengthens it with gaps, which take no memory.
pub fn Expr.resize(take self, take length: Expr) -> Statement { :resize(self, length) }

// The calls below take a range, from `start` to just before `end`. Except in `fill`, a start or an
// end past the array's length counts as its length. A negative start, or an end before the start,
// is a fault. One that faults changes nothing.

// Creates an array as long as the range, with its elements and gaps. Any arrays among them are
// shared. Each place where this appears is a site, as it is for `new_array`.
pub fn Expr.slice(take self, take start: Expr, take end: Expr, take label: Text = "") -> Expr {
  :slice_of(self, start, end, label)
}

// Gives the lowest index in the range whose value `equals` the item, or a gap if there's none.
pub fn Expr.find(take self, take start: Expr, take end: Expr, take item: Expr) -> Expr {
  :find_in(self, start, end, item)
}

// Replaces the range with all of a second array, including its gaps up to its length. What follows
// moves up or down, and the length changes to match, or overflows. If the second array is the
// first, it's taken as it was before.
pub fn Expr.splice(take self, take start: Expr, take end: Expr, take source: Expr) -> Statement {
  :splice(self, start, end, source)
}

// These two are splices that create no array. The first has an empty range at the index.
pub fn Expr.insert(take self, take index: Expr, take item: Expr) -> Statement {
  :insert(self, index, item)
}

pub fn Expr.remove(take self, take start: Expr, take end: Expr) -> Statement {
  :remove(self, start, end)
}

// Stores a value at every index of the range, or removes their elements if it's a gap. The length
// grows to include them, so an empty range changes nothing.
pub fn Expr.fill(take self, take start: Expr, take end: Expr, take item: Expr) -> Statement {
  :fill(self, start, end, item)
}

// Puts the range's elements in ascending order at its start, and its gaps after them. Numbers go by
// exact value with NaN last, and equal ones keep their order, as do NaNs. If all of them are texts,
// they go by their UTF-8 bytes. Otherwise the first that isn't a number is a fault.
pub fn Expr.sort(take self, take start: Expr, take end: Expr) -> Statement {
  :sort(self, start, end)
}

// Calls one of the program's functions. Arrays are passed by reference.
pub fn call(take name: Text, take arguments: List<Expr> = []) -> Expr { :call(name, arguments) }

// Evaluates an expression for its effects, and drops its value.
pub fn evaluate(take expr: Expr) -> Statement { :evaluate(expr) }

pub fn assign(take name: Text, take value: Expr) -> Statement { :assign(name, value) }

// Returns from the function.
pub fn give_back(take value: Expr) -> Statement { :give_back(value) }

pub fn when(
  take condition: Expr,
  take then: List<Statement>,
  take otherwise: List<Statement> = [],
) -> Statement {
  :when(condition, then, otherwise)
}

pub fn repeat_while(take condition: Expr, take body: List<Statement>) -> Statement {
  :repeat_while(condition, body)
}

// Runs the body with the variable set to each integer from `start` to just before `end`. The range
// is worked out once, and assigning to the variable doesn't change which comes next.
pub fn for_range(
  take variable: Text,
  take start: Expr,
  take end: Expr,
  take body: List<Statement>,
) -> Statement {
  :for_range(variable, start, end, body)
}

// Runs the body for each element in order of index, and skips the gaps. The body may change the
// array: each pass takes the first element that is then after the last one's index.
pub fn for_each(
  take index: Text,
  take item: Text,
  take array: Expr,
  take body: List<Statement>,
) -> Statement {
  :for_each(index, item, array, body)
}

// Does the same from the highest index down: each later pass takes the element that is then nearest
// below the last one's index. So a pass can remove its own element, and none is skipped.
pub fn for_each_backward(
  take index: Text,
  take item: Text,
  take array: Expr,
  take body: List<Statement>,
) -> Statement {
  :for_each_backward(index, item, array, body)
}

// Ends the innermost loop.
pub fn leave_loop() -> Statement { :leave_loop }
