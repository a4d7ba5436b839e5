// Checks the rules on time and memory, which only a built program shows. A job's topic names its
// rule. Run this by run.py, which also watches the limits on memory.

import ../bench/suite as suites
import ./batches
import ./calls
import ./finds
import ./garbage
import ./loops
import ./ranges
import ./running_totals
import ./storage
import ./writes

fn main() -> u8 {
  suites.run((edit suite) => {
    storage.offer_checks(edit suite)
    garbage.offer_checks(edit suite)
    writes.offer_checks(edit suite)
    loops.offer_checks(edit suite)
    ranges.offer_checks(edit suite)
    finds.offer_checks(edit suite)
    calls.offer_checks(edit suite)
    batches.offer_checks(edit suite)
    running_totals.offer_checks(edit suite)
  })
}
