// Times whole scripts and single operations, and checks each answer. The rules on time and memory
// are in checks/.

import ./operations
import ./scripts
import ./suite as suites { Suite }
import ./workload { Workload }

const size = 5_000_000

fn main() -> u8 {
  suites.run((edit suite) => {
    offer_scripts(edit suite)
    offer_operations(edit suite)
  })
}

fn offer_scripts(edit suite: Suite) {
  offer(edit suite, "script/sieve", scripts.sieve())
  offer(edit suite, "script/matrices", scripts.matrices())
  offer(edit suite, "script/squares", scripts.squares())
  offer(edit suite, "script/records", scripts.records())
  offer(edit suite, "script/conversions", scripts.conversions())
  offer(edit suite, "script/tally_near", scripts.tally_near())
  offer(edit suite, "script/tally_far", scripts.tally_far())
  offer(edit suite, "script/tally_spread", scripts.tally_spread())
}

fn offer_operations(edit suite: Suite) {
  offer(edit suite, "operation/bare_loop", operations.bare_loop(size))
  offer(edit suite, "operation/push_bytes", operations.push_bytes(size))
  offer(edit suite, "operation/push_ints", operations.push_ints(size))
  offer(edit suite, "operation/push_floats", operations.push_floats(size))
  offer(edit suite, "operation/push_mixed", operations.push_mixed(size))
  offer(edit suite, "operation/update_by_index", operations.update_by_index(size))
  offer(edit suite, "operation/stack", operations.stack(size))
  offer(edit suite, "operation/queue", operations.queue(size))
  offer(edit suite, "operation/write_downward", operations.write_downward(size))
  offer(edit suite, "operation/write_in_pairs", operations.write_shuffled(size, 2, 1))
  offer(edit suite, "operation/write_scattered", operations.write_scattered(1_000_000))
  offer(edit suite, "operation/scattered_queue", operations.scattered_queue(1_000_000))
  offer(edit suite, "operation/sum_in_backward_loop", operations.sum_in_backward_loop(size))
  offer(edit suite, "operation/remove_in_backward_loop", operations.remove_in_backward_loop(size))
  offer(edit suite, "operation/drop_arrays", operations.drop_arrays(size))
  offer(edit suite, "operation/drop_arrays_in_batches", operations.drop_arrays_in_batches(size))
  offer(edit suite, "operation/nest_arrays", operations.nest_arrays(size))
  offer(edit suite, "operation/calls", operations.calls(size))
  offer(edit suite, "operation/recursion", operations.recursion(size))
}

fn offer(edit suite: Suite, name: Str, workload: Workload) {
  suite.job(name, () => {
    seconds = workload.run().float_seconds()
    (in_all, for_each) =
      ((seconds * 1e3).to_fixed(1), (seconds * 1e9 / F64(workload.size)).to_fixed(1))
    Console.print("{name.pad_end(34)} {in_all.pad_start(7)} ms, {for_each} ns for each n")
  })
}
