// Adds integers to many elements, in order. Each part of an array has a loop for that, which stops
// at the first addition that needs more than a plain store, and returns how many it made.

import ../value { Value }
import ./cells { Cells }
import ./counting { count_filled, gap_changes }
import ./gaps { Gaps }

// If `fills_gaps`, an index that has no element gets its word from `firsts`.
pub data Additions { indexes: [Int], amounts: [Int], firsts: [Int], fills_gaps: Bool }
  where amounts.size == indexes.size and firsts.size == indexes.size

pub fn Additions.after(self, count: Size) -> Additions {
  Additions {
    indexes: @indexes[count..],
    amounts: @amounts[count..],
    firsts: @firsts[count..],
    fills_gaps: @fills_gaps,
  }
}

// Whether the first `count` additions take an index from one value to the other.
pub spec fn Additions.turn(self, count: Int, index: Int, before: Value, after: Value) -> Bool {
  0 <= count <= @indexes.size
    and identical(summed(@indexes, @amounts, @firsts, count, index, before), some(after))
    and (@fills_gaps or before is not :gap or after is :gap)
}

// It's none if an addition would overflow, or meets something other than an integer or a gap.
pub spec fn summed(
  indexes: [Int],
  amounts: [Int],
  firsts: [Int],
  count: Int,
  index: Int,
  before: Value,
) -> Value? {
  require count <= indexes.size, count <= amounts.size, count <= firsts.size

  if count <= 0 { return before }
  so_far = try summed(indexes, amounts, firsts, count - 1, index, before)
  if indexes[count - 1] != index { return so_far }
  match so_far {
    :gap => :int(try Int.of(firsts[count - 1]))
    :int(n) => :int(try Int.of(n + amounts[count - 1]))
    else => none
  }
}

pub proof fn Additions.leave_others(self, count: Int, index: Int, value: Value) {
  require 0 <= count <= @indexes.size, every at in 0..count { @indexes[at] != index }
  claim @turn(count, index, value, value)

  if count > 0 { @leave_others(count - 1, index, value) }
}

pub spec fn value_in(cells: Cells, gaps: Gaps, cell: Int) -> Value {
  if gaps.has(cell) { :gap } else { cells.get(cell) else :gap }
}

// The first cell has the index `start`, and those below `lowest` are left alone. It also returns
// how many gaps it filled.
pub fn Additions.make(
  self,
  edit cells: Cells,
  edit gaps: Gaps,
  start: Int,
  lowest: Int,
) -> (Size, Int) {
  spec end = (old cells).count()

  claim cells.storage() == (old cells).storage() and cells.count() == end
  claim result.0 <= @indexes.size and result.1 >= 0
  claim every at in 0..result.0 { start <= lowest <= @indexes[at] < start + end }
  claim every cell: Int { (old gaps).has(cell) or not gaps.has(cell) }
  claim count_filled(gaps, end) == count_filled(old gaps, end) + result.1
  claim every cell in 0..end {
    @turn(result.0, start + cell, value_in(old cells, old gaps, cell), value_in(cells, gaps, cell))
  }

  match edit cells {
    :bytes(items) => @make_in(edit items, edit gaps, start, lowest, n => Int(n), sum => u8.of(sum))
    :ints(words) => @make_in(edit words, edit gaps, start, lowest, n => n, sum => sum)
    else => (0, 0)
  }
}

inline fn Additions.make_in<T: Plain>(
  self,
  edit items: [T],
  edit gaps: Gaps,
  start: Int,
  lowest: Int,
  widen: fn(T) -> Int,
  narrow: fn(Int) -> T?,
) -> (Size, Int) {
  require 0 <= start <= lowest
  claim result.0 <= @indexes.size

  var filled = 0
  for at, index in @indexes {
    invariant every cell: Int { (old gaps).has(cell) or not gaps.has(cell) }
    invariant count_filled(gaps, items.size) == count_filled(old gaps, items.size) + filled

    spec earlier_gaps = gaps
    if index < lowest or index - start >= items.size { return (at, filled) }
    cell = index - start
    was_gap = gaps.try_remove(cell) else return (at, filled)

    // A branch here would be as hard to predict as the keys.
    kept = Int(was_gap) - 1
    amount = (@amounts[at] & kept) | (@firsts[at] & ~kept)
    prove amount == if was_gap { @firsts[at] } else { @amounts[at] }
    prove (widen(items[cell]) & kept) == if was_gap { 0 } else { widen(items[cell]) }
    if (@fills_gaps or not was_gap)
        and (widen(items[cell]) & kept).checked_add(amount) is some(sum)
        and narrow(sum) is some(item) {
      items[cell] = item
      filled += Int(was_gap)
      proof gap_changes(earlier_gaps, gaps, items.size, cell)
    } else {
      if was_gap { _ = gaps.add(cell) }
      proof gap_changes(earlier_gaps, gaps, items.size, cell)
      return (at, filled)
    }
  }

  (@indexes.size, filled)
}
