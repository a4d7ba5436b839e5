// For claims that a count which is kept in a field is the true one.

import ./gaps { Gaps }

// Every index is below this.
pub const index_limit = Int.max_value()

// How many of the indexes below `end` pass a test.
pub spec fn count_below(end: Int, test: fn(Int) -> Bool) -> Int {
  opaque

  claim 0 <= result <= max(end, 0)

  if end <= 0 { 0 } else { count_below(end - 1, test) + Int(test(end - 1)) }
}

pub proof fn counts_agree(end: Int, a: fn(Int) -> Bool, b: fn(Int) -> Bool) {
  require every at in 0..end { a(at) == b(at) }
  claim count_below(end, a) == count_below(end, b)

  if end > 0 { counts_agree(end - 1, a, b) }
}

pub proof fn counts_differ_at(end: Int, index: Int, a: fn(Int) -> Bool, b: fn(Int) -> Bool) {
  require 0 <= index < end, every at in 0..end { at == index or a(at) == b(at) }
  claim count_below(end, a) - Int(a(index)) == count_below(end, b) - Int(b(index))

  if index < end - 1 { counts_differ_at(end - 1, index, a, b) }
}

// The indexes from `from` on add nothing if none of them passes.
pub proof fn count_stops_at(from: Int, end: Int, test: fn(Int) -> Bool) {
  require 0 <= from <= end, every at in from..end { not test(at) }
  claim count_below(end, test) == count_below(from, test)

  if from < end { count_stops_at(from, end - 1, test) }
}

pub proof fn none_or_all(end: Int, test: fn(Int) -> Bool) {
  require end >= 0
  claim if count_below(end, test) == 0 {
    every at in 0..end { not test(at) }
  }

  claim if count_below(end, test) == end {
    every at in 0..end { test(at) }
  }

  claim if every at in 0..end { test(at) } { count_below(end, test) == end }

  if end > 0 { none_or_all(end - 1, test) }
}

pub proof fn counts_add_up(end: Int, a: fn(Int) -> Bool, b: fn(Int) -> Bool, sum: fn(Int) -> Bool) {
  require every at in 0..end { Int(sum(at)) == Int(a(at)) + Int(b(at)) }
  claim count_below(end, sum) == count_below(end, a) + count_below(end, b)

  if end > 0 { counts_add_up(end - 1, a, b, sum) }
}

pub proof fn count_moves(end: Int, start: Int, test: fn(Int) -> Bool, moved: fn(Int) -> Bool) {
  require end >= 0, start >= 0, start + end <= index_limit
  require every at in 0..start + end { moved(at) == (at >= start and test(at - start)) }
  claim count_below(start + end, moved) == count_below(end, test)

  if end > 0 { count_moves(end - 1, start, test, moved) }
}

// How many of the first cells aren't gaps.
pub spec fn count_filled(gaps: Gaps, end: Int) -> Int { count_below(end, at => not gaps.has(at)) }

pub proof fn gap_changes(before: Gaps, after: Gaps, end: Int, index: Int) {
  require 0 <= index < end <= 1 << 62
  require every at in 0..end { at == index or after.has(at) == before.has(at) }
  claim count_filled(after, end)
    == count_filled(before, end) + Int(before.has(index)) - Int(after.has(index))
}

pub proof fn gaps_follow(before: Gaps, after: Gaps, from: Int, end: Int) {
  require 0 <= from <= end <= 1 << 62
  require every at in 0..end { after.has(at) == (at >= from or before.has(at)) }
  claim count_filled(after, end) == count_filled(before, from)
}

pub proof fn elements_follow(gaps: Gaps, from: Int, end: Int) {
  require 0 <= from <= end <= 1 << 62, every at in from..end { not gaps.has(at) }
  claim count_filled(gaps, end) == count_filled(gaps, from) + end - from

  if from < end { elements_follow(gaps, from, end - 1) }
}

// The cells from `from` to just before `to` were elements, and are now gaps.
pub proof fn gaps_open(before: Gaps, after: Gaps, from: Int, to: Int, end: Int) {
  require 0 <= from <= to, 0 <= end <= 1 << 62
  require every at in 0..end {
    if from <= at < to {
      after.has(at) and not before.has(at)
    } else {
      after.has(at) == before.has(at)
    }
  }

  claim count_filled(after, end) == count_filled(before, end) - (min(to, end) - min(from, end))

  if end > 0 { gaps_open(before, after, from, to, end - 1) }
}

// Two stretches of indexes that pass their tests alike add the same to their counts.
pub proof fn counts_follow(
  size: Int,
  a_from: Int,
  b_from: Int,
  a: fn(Int) -> Bool,
  b: fn(Int) -> Bool,
) {
  require size >= 0,
    a_from >= 0,
    b_from >= 0,
    a_from + size <= index_limit,
    b_from + size <= index_limit
  require every at in 0..size { a(a_from + at) == b(b_from + at) }
  claim count_below(a_from + size, a) - count_below(a_from, a)
    == count_below(b_from + size, b) - count_below(b_from, b)

  if size > 0 { counts_follow(size - 1, a_from, b_from, a, b) }
}

pub proof fn counts_items<T: Exact>(
  items: [T],
  end: Int,
  is_wanted: fn(T) -> Bool,
  test: fn(Int) -> Bool,
) {
  require 0 <= end <= items.size,
    end <= index_limit,
    every at in 0..end { test(at) == is_wanted(items[at]) }
  claim count_below(end, test) == items[..end].count(is_wanted)

  if end > 0 { counts_items(items, end - 1, is_wanted, test) }
}
