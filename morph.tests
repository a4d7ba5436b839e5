// Lets the tests in tests/batches/ reach inside a machine.

import ./arrays/heap { set_allowance }
import ./batch/plan { Plan }
import ./engine/interpreter { budget_of }

// Lists the plan of each loop that may be run in batches.
pub fn plans_of(machine: Machine) -> [Plan] { machine.code.plans }

// Counts the passes whose inner loops a batch started for nothing in the host's last call, less any
// that one risked and kept.
pub fn lost_passes(machine: Machine) -> Int { budget_of(machine.interpreter).lost_passes }

// Leaves the machine to run each instruction by itself, in full.
pub fn slow_down(edit machine: Machine) {
  machine.code.quick.fill(:general)
  for address, edit instruction in machine.code.instructions {
    if instruction is :batch(_) { instruction = :jump(u32(address + 1)) }
  }
}

// Leaves the next collection to come after this much more weight has been added.
pub fn hasten_collection(edit machine: Machine, weight: Int) {
  set_allowance(edit machine.heap, weight)
}
