import random

import ./samples { any_column, sample_lanes }

test "a column's comparisons are those of its lanes" (seed: u64) {
  var rng = random.new(seed), out = Column {}
  for comparison in Comparison.all {
    a = any_column(edit rng)
    b = any_column(edit rng)
    count = compare(comparison, a, b, edit out, sample_lanes)
    expect count == sample_lanes or compare_one(comparison, a.at(count), b.at(count)) is none
    for lane in 0..count {
      expect compare_one(comparison, a.at(lane), b.at(lane)) is some(truth)
        and out.at(lane) == :bool(truth)
    }
  }
}
