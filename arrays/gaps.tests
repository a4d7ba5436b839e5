import random

// The claim on `has_none_in` would let it always say no, which would only be slow.
test "a range is clear right up to a gap, on either side and across words" {
  var gaps = Gaps.new()
  gap = each(0, 63, 64, 200)
  expect gaps.add(gap)
  expect gaps.has_none_in(0, gap) and gaps.has_none_in(gap + 1, 1000)
  expect not gaps.has_none_in(gap, gap + 1)
}

// The longest runs fill words at three levels.
test "a search passes runs of gaps of any length, as they're opened and filled" (seed: u64) {
  var rng = random.new(seed), gaps = Gaps.new()
  from = rng.below(200)
  to = from + [63, 64, 128, 4096, 8192, 600_000][rng.below(6)]
  gaps.add_range(from, to)
  for _ in 0..10 {
    filled = from + rng.below(to - from)
    expect gaps.remove(filled)
    expect gaps.skip(from) == filled and gaps.skip(filled + 1) == to
    expect gaps.skip_back(to) == filled + 1 and gaps.skip_back(filled) == from
    expect gaps.add(filled)
    expect gaps.skip(from) == to and gaps.skip_back(to) == from
  }
}

test "a backward search stops at the start, and at the edge of a word" {
  var gaps = Gaps.new()
  (from, to) = (each(0, 1, 63, 64), each(64, 65, 128, 4096, 4097))
  gaps.add_range(from, to)
  expect gaps.skip_back(to) == from and gaps.skip_back(to + 1) == to + 1 and gaps.skip_back(0) == 0
}
