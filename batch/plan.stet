// How to run many passes of a loop at once.
//
// Each step works out one column, for all of a batch's lanes, and changes nothing else. A step that
// meets anything unusual in a lane ends the batch just before it. Only when the number of lanes is
// settled does the batch take effect, and the interpreter then runs the unusual pass by itself.

import ../engine/code { Register }
import ../script { Arithmetic }

// The number of a step, and of the column that it works out. A step only reads earlier columns.
pub type Node = Size

pub type Step =
  | register(Register)  // One that no pass changes.
  | counter(Register)
  | arithmetic(Arithmetic, Node, Node)
  | running_total(Total)

// A variable that each pass adds to or subtracts from. Its column has what the pass leaves there.
pub data Total { variable: Register, is_subtracting: Bool, amount: Node }

// A range has the registers of its counter and its end.
pub type Source = range(Register, Register)

pub data Plan {
  source: Source,
  steps: List<Step> = [],
  // The column whose last lane each variable is left with.
  results: List<(Register, Node)> = [],
}
