// A set of indexes in rising order. They're kept in short blocks, so that a change moves few.

import sorted/numbers

const block_size = 128

// No block is empty. The bookmark is where the last search ended, which may be stale by now.
pub type IndexOrder { blocks: List<List<Int>>, bookmark: Position }

data Position { block: Size = 0, offset: Size = 0 }

// Most sets are only read, so they stay in one long block until the first change.
pub fn IndexOrder.of(take indexes: List<Int>) -> IndexOrder {
  numbers.sort_ints(edit indexes)
  IndexOrder { blocks: if indexes.is_empty() { [] } else { [indexes] }, bookmark: Position {} }
}

pub fn IndexOrder.last(self) -> Int? { last_of(try @blocks.last()) }

// A loop nearly always wants the index after its last, so that's tried before a search.
pub inline fn IndexOrder.first_from(edit self, from: Int) -> Int? {
  Position { block, offset } = @bookmark
  is_next = @blocks.get(block) is some(indexes)
    and offset + 1 < indexes.size
    and indexes[offset] < from <= indexes[offset + 1]
  @bookmark = if is_next { Position { block, offset: offset + 1 } } else { @position_of(from) }
  @upcoming(0)
}

// Returns the index that's this many after the last one found, if it's in the same block.
pub inline fn IndexOrder.upcoming(self, steps: Int) -> Int? {
  try (try @blocks.get(@bookmark.block)).get(@bookmark.offset + steps)
}

// Lists the indexes from `lowest` to `highest`, as far as there's room, and returns how many.
pub fn IndexOrder.list(self, lowest: Int, highest: Int, edit out: [Int]) -> Size {
  start = @position_of(lowest)
  var count = 0, offset = start.offset
  for block in @blocks[start.block..] {
    for index in block[offset..] {
      if count == out.size or index > highest { return count }
      out[count] = index
      count += 1
    }

    offset = 0
  }

  count
}

// Adds an index that isn't in the set.
pub fn IndexOrder.add(edit self, index: Int) {
  if @blocks.is_empty() { return @blocks.push([index]) }
  @split_long_block()
  number = min(@block_for(index), @blocks.size - 1)
  edit block = @blocks[number]
  block.insert(block.partition_point(each => each < index), index)
  if block.size >= 2 * block_size {
    upper_half = block.split_off(block_size)
    @blocks.insert(number + 1, upper_half)
  }
}

// Removes an index that's in the set.
pub fn IndexOrder.remove(edit self, index: Int) {
  @split_long_block()
  Position { block, offset } = @position_of(index)
  @blocks[block].remove(offset)
  if @blocks[block].is_empty() { @blocks.remove(block) }
}

fn IndexOrder.split_long_block(edit self) {
  if @blocks is [only] and only.size >= 2 * block_size {
    @blocks = only.chunks(block_size).map(chunk => copy chunk)
  }
}

// Finds the first index at or after this one. If there's none, the block is past the last.
fn IndexOrder.position_of(self, index: Int) -> Position {
  block = @block_for(index)
  indexes = @blocks.get(block) else return Position { block }
  Position { block, offset: indexes.partition_point(each => each < index) }
}

fn IndexOrder.block_for(self, index: Int) -> Size {
  @blocks.partition_point(block => last_of(block) < index)
}

fn last_of(block: [Int]) -> Int { block[block.size - 1] }
