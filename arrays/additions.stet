// Adds integers to many elements, in order. Each part of an array has a loop for that, which stops
// at the first addition that needs more than a plain store, and returns how many it made.

import bitset { BitSet }

import ./cells { Cells }

// If `fills_gaps`, an index that has no element gets its word from `firsts`.
pub data Additions { indexes: [Int], amounts: [Int], firsts: [Int], fills_gaps: Bool }
  where amounts.size == indexes.size and firsts.size == indexes.size

pub fn Additions.after(self, count: Size) -> Additions {
  Additions {
    indexes: @indexes[count..],
    amounts: @amounts[count..],
    firsts: @firsts[count..],
    fills_gaps: @fills_gaps,
  }
}

// The first cell has the index `start`, and those below `lowest` are left alone. It also returns
// how many gaps it filled.
pub fn Additions.make(
  self,
  edit cells: Cells,
  edit gaps: BitSet,
  start: Int,
  lowest: Int,
) -> (Size, Int) {
  match edit cells {
    :bytes(items) => @make_in(edit items, edit gaps, start, lowest, n => Int(n), sum => u8.of(sum))
    :ints(words) => @make_in(edit words, edit gaps, start, lowest, n => n, sum => sum)
    else => (0, 0)
  }
}

inline fn Additions.make_in<T: Plain>(
  self,
  edit items: [T],
  edit gaps: BitSet,
  start: Int,
  lowest: Int,
  widen: fn(T) -> Int,
  narrow: fn(Int) -> T?,
) -> (Size, Int) {
  require 0 <= start <= lowest

  var filled = 0
  for at, index in @indexes {
    if index < lowest or index - start >= items.size { return (at, filled) }
    cell = index - start
    was_gap = gaps.remove(cell)

    // A branch here would be as hard to predict as the keys.
    kept = Int(was_gap) - 1
    amount = (@amounts[at] & kept) | (@firsts[at] & ~kept)
    if (@fills_gaps or not was_gap)
        and (widen(items[cell]) & kept).checked_add(amount) is some(sum)
        and narrow(sum) is some(item) {
      items[cell] = item
      filled += Int(was_gap)
    } else {
      if was_gap { gaps.add(cell) }
      return (at, filled)
    }
  }

  (@indexes.size, filled)
}
