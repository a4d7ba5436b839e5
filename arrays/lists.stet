// Changes a range of one of the lists that cells are kept in.

import ./tagged { resize_list }

// Moves the items from one index on, so that they start at another.
pub inline fn move_tail<T: Plain>(edit items: List<T>, from: Size, to: Size, filler: T) {
  count = items.size - from
  items.grow_to(to + count, filler)
  items.copy_items(from, to, count)
  resize_list(edit items, to + count, filler)
}

// These three overwrite the items from `start` on, and add more if they run out.
pub inline fn put_all<T: Plain>(edit items: List<T>, start: Size, source: [T]) {
  overlap = min(source.size, items.size - start)
  items[start..start + overlap].copy_from(source[..overlap])
  items.extend(source[overlap..])
}

pub inline fn put_copies<T: Plain>(edit items: List<T>, start: Size, count: Size, item: T) {
  items[start..min(start + count, items.size)].fill(item)
  items.grow_to(start + count, item)
}

pub inline fn put_each<T: Plain>(
  edit items: List<T>,
  start: Size,
  count: Size,
  item_at: fn(Int) -> T,
) {
  require count > 0

  items.grow_to(start + count, item_at(0))
  for at, edit item in items[start..start + count] { item = item_at(at) }
}
