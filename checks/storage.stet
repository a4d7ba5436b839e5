// An array takes only the memory that its storage and its elements need.

import ../bench/operations
import ../bench/scripts
import ../bench/suite { Suite }

const size = 20_000_000

pub fn offer_checks(edit suite: Suite) {
  // As ints these would take 153 MB, and as mixed values 172.
  operations.push_bytes(size).offer_within(edit suite, "storage_is_narrow/bytes", 40)
  operations.push_ints(size).offer_within(edit suite, "storage_is_narrow/ints", 165)
  operations.push_floats(size).offer_within(edit suite, "storage_is_narrow/floats", 165)

  // Each record fits in its slot of 40 bytes.
  scripts.records().offer_within(edit suite, "storage_is_narrow/records", 165)

  // Copying its ints as they turned mixed would take 324 MB.
  scripts.conversions().offer_within(edit suite, "storage_is_narrow/conversions", 200)

  operations.write_scattered(100_000).offer_within(edit suite, "gaps_take_no_memory/scattered", 40)
  operations.queue(5_000_000).offer_within(edit suite, "gaps_take_no_memory/queue", 30)
  scripts.tally_spread().offer_within(edit suite, "gaps_take_no_memory/tally", 45)
}
