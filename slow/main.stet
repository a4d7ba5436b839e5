// The checks on time that take too long for the gate, or need a quiet machine.

import ../bench/suite as suites
import ../checks/contests
import ../checks/running_totals
import ../checks/writes

fn main() -> u8 {
  suites.run((edit suite) => {
    writes.offer_slow_checks(edit suite)
    contests.offer_slow_checks(edit suite)
    running_totals.offer_slow_checks(edit suite)
  })
}
