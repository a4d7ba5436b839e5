// A set of indexes in rising order. They're kept in short blocks, so that a change moves few.

import sorted/numbers

// A change shifts part of a block, and about one change in this many shifts the list of blocks.
// The second only costs more than the first past some 30 million indexes.
const block_size = 512

// The bookmark is where the last search ended, which may be stale by now.
pub type IndexOrder { blocks: List<List<Int>>, bookmark: Position }
  claim are_in_order(@blocks)

data Position { block: Size = 0, offset: Size = 0 }

// Most sets are only read, so they stay in one long block until the first change.
pub fn IndexOrder.of(take indexes: List<Int>) -> IndexOrder {
  proved require every j in 0..indexes.size {
    every i in 0..j { indexes[i] != indexes[j] }
  }

  claim every at: Int { result.has(at) == indexes.has(at) }

  spec unsorted = indexes
  numbers.sort_ints(edit indexes)
  prove is_rising(indexes)
  prove every at: Int { indexes.has(at) == unsorted.has(at) }
  IndexOrder { blocks: if indexes.is_empty() { [] } else { [indexes] }, bookmark: Position {} }
}

pub spec fn IndexOrder.has(self, index: Int) -> Bool {
  opaque

  is_among(@blocks, index)
}

pub fn IndexOrder.last(self) -> Int? {
  claim if result is some(last) { @has(last) }
  claim every at: Int {
    if @has(at) { result is some(last) and at <= last }
  }

  last_of(try @blocks.last())
}

// A loop nearly always wants the index after its last, so that's tried before a search.
pub inline fn IndexOrder.first_from(edit self, from: Int) -> Int? {
  claim every at: Int { @has(at) == (old self).has(at) }
  claim if result is some(found) { found >= from and @has(found) }
  claim every at: Int {
    if at >= from and @has(at) { result is some(found) and found <= at }
  }

  Position { block, offset } = @bookmark
  is_next = @blocks.get(block) is some(indexes)
    and offset + 1 < indexes.size
    and indexes[offset] < from <= indexes[offset + 1]
  @bookmark = if is_next { Position { block, offset: offset + 1 } } else { @position_of(from) }
  @upcoming(0)
}

// The same for a backward loop, which nearly always wants the index before its last.
pub inline fn IndexOrder.last_before(edit self, end: Int) -> Int? {
  claim every at: Int { @has(at) == (old self).has(at) }
  claim if result is some(found) { found < end and @has(found) }
  claim every at: Int {
    if at < end and @has(at) { result is some(found) and at <= found }
  }

  Position { block, offset } = @bookmark
  is_at_end = @blocks.get(block) is some(indexes)
    and 0 < offset < indexes.size
    and indexes[offset - 1] < end <= indexes[offset]
  @bookmark = try @position_before(if is_at_end { @bookmark } else { @position_of(end) })
  @upcoming(0)
}

// Returns the index that's this many after the last one found, or before it if that's negative, if
// it's in the same block.
pub inline fn IndexOrder.upcoming(self, steps: Int) -> Int? {
  try (try @blocks.get(@bookmark.block)).get(@bookmark.offset + steps)
}

// Lists the indexes from `lowest` to `highest`, as far as there's room, and returns how many.
pub fn IndexOrder.list(self, lowest: Int, highest: Int, edit out: [Int]) -> Size {
  claim result <= out.size and @lists(lowest, highest, out, result)

  start = @position_of(lowest)
  var count = 0, first = start.offset
  for number in start.block..@blocks.size {
    invariant count <= out.size and @lists(lowest, highest, out, count)
    invariant is_position_of(
      @blocks,
      if count == 0 { lowest } else { out[count - 1] + 1 },
      number,
      first,
    )

    block = @blocks[number]
    for offset in first..block.size {
      spec next = if count == 0 { lowest } else { out[count - 1] + 1 }

      invariant count <= out.size and @lists(lowest, highest, out, count)
      invariant if offset < block.size {
        is_position_of(@blocks, next, number, offset)
      } else {
        next == block[block.size - 1] + 1
      }

      if count == out.size or block[offset] > highest { return count }
      out[count] = block[offset]
      count += 1
    }

    first = 0
  }

  count
}

// Adds an index that isn't in the set.
pub fn IndexOrder.add(edit self, index: Int) {
  proved require not @has(index)
  claim every at: Int { @has(at) == (at == index or (old self).has(at)) }

  if @blocks.is_empty() { return @blocks.push([index]) }
  split_long_block(edit @blocks)
  number = min(block_for(@blocks, index), @blocks.size - 1)
  insert_in(edit @blocks, number, index)
  if @blocks[number].size >= 2 * block_size { halve(edit @blocks, number) }
}

// Removes an index that's in the set.
pub fn IndexOrder.remove(edit self, index: Int) {
  proved require @has(index)
  claim every at: Int { @has(at) == (at != index and (old self).has(at)) }

  split_long_block(edit @blocks)
  Position { block, offset } = @position_of(index)
  if @blocks[block].size == 1 {
    drop_block(edit @blocks, block)
  } else {
    remove_from(edit @blocks, block, offset)
  }
}

// Finds the first index at or after this one. If there's none, the block is past the last.
fn IndexOrder.position_of(self, index: Int) -> Position {
  claim is_position_of(@blocks, index, result.block, result.offset)

  block = block_for(@blocks, index)
  indexes = @blocks.get(block) else return Position { block }
  Position { block, offset: indexes.partition_point(each => each < index) }
}

inline fn IndexOrder.position_before(self, position: Position) -> Position? {
  Position { block, offset } = position
  if offset > 0 { return Position { block, offset: offset - 1 } }
  if block == 0 { return none }
  Position { block: block - 1, offset: @blocks[block - 1].size - 1 }
}

fn block_for(blocks: [List<Int>], index: Int) -> Size {
  proved require are_in_order(blocks)
  claim result <= blocks.size
  claim every number in 0..result {
    every each in blocks[number] { each < index }
  }

  claim result == blocks.size or blocks[result][blocks[result].size - 1] >= index

  blocks.partition_point(block => last_of(block) < index)
}

fn last_of(block: [Int]) -> Int { block[block.size - 1] }

fn insert_in(edit blocks: [List<Int>], number: Size, index: Int) {
  proved require are_in_order(blocks), number < blocks.size, not is_among(blocks, index)
  proved require every other in 0..number {
    every each in blocks[other] { each < index }
  }

  proved require every other in number + 1..blocks.size {
    every each in blocks[other] { each > index }
  }

  claim are_in_order(blocks)
  claim every at: Int {
    is_among(blocks, at) == (at == index or is_among(old blocks, at))
  }

  offset = blocks[number].partition_point(each => each < index)
  blocks[number].insert(offset, index)
}

fn remove_from(edit blocks: [List<Int>], number: Size, offset: Size) {
  proved require are_in_order(blocks), number < blocks.size, blocks[number].size > max(offset, 1)
  spec index = (old blocks)[number][offset]

  claim are_in_order(blocks)
  claim every at: Int {
    is_among(blocks, at) == (at != index and is_among(old blocks, at))
  }

  blocks[number].remove(offset)
}

fn drop_block(edit blocks: List<List<Int>>, number: Size) {
  proved require are_in_order(blocks), number < blocks.size
  claim are_in_order(blocks)
  claim every at: Int {
    is_among(blocks, at) == (not (old blocks)[number].has(at) and is_among(old blocks, at))
  }

  blocks.remove(number)
}

fn halve(edit blocks: List<List<Int>>, number: Size) {
  proved require are_in_order(blocks), number < blocks.size, blocks[number].size > block_size
  claim are_in_order(blocks)
  claim every at: Int { is_among(blocks, at) == is_among(old blocks, at) }

  upper_half = blocks[number].split_off(block_size)
  blocks.insert(number + 1, upper_half)
}

fn split_long_block(edit blocks: List<List<Int>>) {
  proved require are_in_order(blocks)
  claim are_in_order(blocks) and blocks.size >= (old blocks).size
  claim every at: Int { is_among(blocks, at) == is_among(old blocks, at) }

  if blocks is [only] and only.size >= 2 * block_size { blocks = blocks_of(only) }
}

fn blocks_of(indexes: [Int]) -> List<List<Int>> {
  proved require is_rising(indexes)
  claim are_in_order(result) and (indexes.size == 0 or result.size > 0)
  claim every at: Int { is_among(result, at) == indexes.has(at) }

  blocks = List.filled_by(indexes.size.ceil_div(block_size), number => {
    copy indexes[number * block_size..min((number + 1) * block_size, indexes.size)]
  })

  prove every at in 0..indexes.size { blocks[at / block_size][at % block_size] == indexes[at] }

  blocks
}

// The claims above are in these terms.

// Whether the first `count` of some indexes are those of the set from `lowest` on, with none
// missed.
pub spec fn IndexOrder.lists(self, lowest: Int, highest: Int, listed: [Int], count: Int) -> Bool {
  0 <= count <= listed.size and every k in 0..count {
    next = if k == 0 { lowest } else { listed[k - 1] + 1 }
    next <= listed[k] <= highest
      and @has(listed[k])
      and every at in next..listed[k] { not @has(at) }
  }
}

spec fn is_among(blocks: [List<Int>], index: Int) -> Bool {
  any number in 0..blocks.size { blocks[number].has(index) }
}

spec fn is_rising(indexes: [Int]) -> Bool {
  every j in 0..indexes.size {
    every i in 0..j { indexes[i] < indexes[j] }
  }
}

spec fn are_in_order(blocks: [List<Int>]) -> Bool {
  every number in 0..blocks.size {
    blocks[number].size > 0 and is_rising(blocks[number]) and every earlier in 0..number {
      every a in blocks[earlier] {
        every b in blocks[number] { a < b }
      }
    }
  }
}

// All that comes before the position is less than the index, and what's there isn't.
spec fn is_position_of(blocks: [List<Int>], index: Int, block: Int, offset: Int) -> Bool {
  0 <= block <= blocks.size
    and (every earlier in 0..block {
      every each in blocks[earlier] { each < index }
    })
    and (block == blocks.size
      or (0 <= offset < blocks[block].size
        and blocks[block][offset] >= index
        and every at in 0..offset { blocks[block][at] < index }))
}
