// How to run many passes of a loop at once.
//
// Each step works out one column, for all of a batch's lanes, and changes nothing else. A step that
// meets anything unusual in a lane ends the batch just before it. Only when the number of lanes is
// settled does the batch take effect, and the interpreter then runs the unusual pass by itself.

import ../engine/code { Register }
import ../script { Arithmetic, Comparison }
import ../value { Type }

// The number of a step, and of the column that it works out. A step only reads earlier columns.
pub type Node = Size

pub type Step =
  | constant(Type, Int)  // As a word, since 0.0 would equal -0.0.
  | register(Register)   // One that no pass changes.
  | counter(Register)
  | next_indexes(Register, Register)  // As in `Source.elements`.
  | stepping(Stepping)
  | arithmetic(Arithmetic, Node, Node)
  | running_total(Total)
  | running_remainder(Remainder)
  | compare(Comparison, Node, Node)
  | type_test(Node, Type)
  | negated(Node)
  | both(Node, Node)
  | either(Node, Node)
  // In these, the array comes before the index.
  | element(Node, Node)
  | length(Node)
  // Has the site's number. The arrays aren't created until the batch takes effect, so no other step
  // may read this column.
  | literal(u32)
  // Comes before the steps of a loop inside the batch's own, and has the number of its pass.
  | inner_loop(Size)
  // A variable that an inner loop changes. It starts as this column, and has what a pass starts
  // with.
  | carried(Node)
  // These work out no column, and only end the batch: if a column isn't bools, or at the first
  // lane that has this bool.
  | need_bools(Node)
  | stop_at(Node, Bool)

// A step is late if it needs what an inner loop works out. A batch works out all of the early ones
// first, wherever they come in a pass.
pub type Stage = early | late

// Lists the columns that a step reads.
pub fn Step.sources(self) -> List<Node> {
  match self {
    :constant(_, _) | :register(_) | :counter(_) | :next_indexes(_, _) => []
    :literal(_) | :inner_loop(_) => []
    :type_test(a, _) | :negated(a) | :length(a) | :carried(a) => [a]
    :need_bools(a) | :stop_at(a, _) => [a]
    :arithmetic(_, a, b) | :compare(_, a, b) | :element(a, b) => [a, b]
    :both(a, b) | :either(a, b) => [a, b]
    :running_total(Total { amount, mask: some(bools), .. }) => [amount, bools]
    :running_total(Total { amount, .. }) | :stepping(Stepping { amount, .. }) => [amount]
    :running_remainder(Remainder { factor, amount, modulus, .. }) => [factor, amount, modulus]
  }
}

// Returns the column of the arrays whose elements or lengths a step reads, if it does.
pub fn Step.array_read(self) -> Node? {
  if self is :element(array, _) | :length(array) { array } else { none }
}

// A variable that each pass sets to `(variable * factor + amount) % modulus`.
pub data Remainder { variable: Register, factor: Node, amount: Node, modulus: Node }

// A variable that each pass moves by the same amount. Its column has what the pass starts with.
pub data Stepping { variable: Register, is_subtracting: Bool, amount: Node }

// A column of bools that says which lanes take a branch, or none outside any branch.
pub type Mask = Node?

// A variable that each pass adds to or subtracts from. Its column has what the pass leaves there.
pub data Total { variable: Register, is_subtracting: Bool, amount: Node, mask: Mask }

// A range has the registers of its counter and its end, and an array's elements have those of the
// index to search from and the array. The first step gives each pass its number or its index. A
// while loop is endless, and has a step that stops it.
pub type Source = range(Register, Register) | elements(Register, Register) | endless

// Sets an element, or pushes one if there's no index. In a pass, it comes after that many steps.
pub data Write { array: Node, index: Node?, item: Node, mask: Mask, steps_before: Size }

pub data Literal { node: Node, site: u32, items: List<Node> }

// Adds to an element, as in counting keys. Passes may share an index, so it's done lane by lane.
pub data Tally { array: Node, index: Node, amount: Node, if_gap: IfGap<Node>, variable: Register? }

// A script may store something else in place of the sum, or first put a zero in the element or in
// the variable that it was read into.
pub type IfGap<Item: Owned> = fault | store(Item) | store_zero | assign_zero

// A range loop that every lane runs in step, so its bounds have to be the same for all. Its steps
// are those from `first_step` to just before `end_step`, and they change no array.
pub data InnerLoop {
  start: Node,
  end: Node,
  // The steps that those two come from.
  bound_steps: List<Node>,
  // The number of the inner loop before which they're known. That's the first, so that a batch
  // starts none that it can't finish, unless they need what an earlier one leaves.
  known_before: Size,
  first_step: Node,
  end_step: Node,
  // The columns of the arrays whose elements or lengths it reads.
  arrays_read: List<Node>,
  // Each `carried` step, with the column that a pass leaves its variable with.
  carries: List<(Node, Node)>,
  // Whether it can be run in batches by itself, which don't have to go lane by lane.
  has_own_batches: Bool,
}

pub data Plan {
  source: Source,
  steps: List<Step> = [],
  stages: List<Stage> = [],  // One for each step.
  inner_loops: List<InnerLoop> = [],
  literals: List<Literal> = [],
  writes: List<Write> = [],
  tally: Tally? = none,
  // The column whose last lane each variable is left with.
  results: List<(Register, Node)> = [],
}

pub fn Plan.is_late(self, node: Node) -> Bool { @stages[node] is :late }

// Lists the registers that a batch reads or changes, apart from its source's.
pub fn Plan.registers(self) -> List<Register> {
  var registers = @results.map(((variable, _)) => variable)
  for step in @steps {
    if step is :register(register) { registers.push(register) }
  }

  if @tally is some(tally) and tally.variable is some(variable) { registers.push(variable) }
  registers
}
