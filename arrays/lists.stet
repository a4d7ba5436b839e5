// Changes the size or a range of one of the lists that cells are kept in.

// Gives the spare memory back after a large cut.
pub fn resize<T: Copy + Owned>(edit items: List<T>, size: Size, filler: T) {
  if size > items.size { return items.grow_to(size, filler) }
  is_large_cut = size < items.size / 2
  items.truncate(size)
  if is_large_cut { items.shrink_to_fit() }
}

// Moves the items from one index on, so that they start at another.
pub inline fn move_tail<T: Plain>(edit items: List<T>, from: Size, to: Size, filler: T) {
  count = items.size - from
  items.grow_to(to + count, filler)
  items.copy_items(from, to, count)
  resize(edit items, to + count, filler)
}

// These three overwrite the items from `start` on, and add more if they run out.
pub inline fn put_all<T: Plain>(edit items: List<T>, start: Size, source: [T]) {
  overlap = min(source.size, items.size - start)
  items[start..start + overlap].copy_from(source[..overlap])
  items.extend(source[overlap..])
}

pub inline fn put_copies<T: Plain>(edit items: List<T>, start: Size, count: Size, item: T) {
  items[start..min(start + count, items.size)].fill(item)
  items.grow_to(start + count, item)
}

pub inline fn put_each<T: Plain>(
  edit items: List<T>,
  start: Size,
  count: Size,
  item_at: fn(Int) -> T,
) {
  require count > 0

  items.grow_to(start + count, item_at(0))
  for at, edit item in items[start..start + count] { item = item_at(at) }
}
