// Elements that lie close together, with a cell for each index up to the last of them.
//
// Every bit pattern of a byte, an integer or a float is a value that a script may store, so none is
// free to mean "gap". Gaps are kept in a bit set instead, which costs nothing until there is one.

import ../engine/operators { is_equal }
import ../value { Type, Value }
import ../word { value_of }
import ./additions { Additions }
import ./bulk { after_stores }
import ./cells { Cells }
import ./counting {
  count_below, count_filled, elements_follow, gap_changes, gaps_follow, gaps_open,
}
import ./gaps { Gaps }
import ./marks { Marks }
import ./next { is_first, is_previous }
import ./runs { Piece }
import ./storage { Storage, narrowest_for }
import ./values { Values }

// How many cells ahead a find looks for a gap, before it has examined any.
const first_reach = 256

// The last cell always has an element, and the contents of a gap's cell mean nothing.
pub type Dense { cells: Cells, gaps: Gaps, gap_count: Int }
  claim every at: Int {
    if @gaps.has(at) { at < @cells.count() - 1 } else { @cells.get(at) is not some(:gap) }
  }
  claim @cells.count() - @gap_count == count_filled(@gaps, @cells.count())

pub fn Dense.new(storage: Storage) -> Dense {
  claim result.storage() == storage and result.cell_count() == 0

  Dense { cells: Cells.new(storage), gaps: Gaps.new(), gap_count: 0 }
}

// Takes cells that have no gaps.
pub fn Dense.of(take cells: Cells) -> Dense {
  claim result.storage() == cells.storage()
  claim result.cell_count() == cells.count() and result.element_count() == cells.count()
  claim every at: Int { identical(result.value_at(at), cells.get(at) else :gap) }

  gaps = Gaps.new()
  Dense { cells, gaps, gap_count: 0 }
}

pub fn Dense.into_cells(take self) -> Cells {
  claim result.storage() == @storage() and result.count() == @cell_count()
  claim if @element_count() == @cell_count() {
    every at: Int { identical(result.get(at) else :gap, @value_at(at)) }
  }

  take @cells
}

pub fn Dense.storage(self) -> Storage { @cells.storage() }
pub fn Dense.cell_count(self) -> Size { @cells.count() }
pub inline fn Dense.weight(self) -> Size { @cells.weight() }

pub fn Dense.element_count(self) -> Int {
  claim 0 <= result <= @cell_count()

  @cells.count() - @gap_count
}

// Returns none past the last cell.
pub inline fn Dense.get(self, index: Int) -> Value? {
  claim identical(result, if 0 <= index < @cell_count() { some(@value_at(index)) } else { none })

  if @gaps.has(index) { :gap } else { @cells.get(index) }
}

pub inline fn Dense.at(self, index: Int) -> Value { @get(index) else :gap }

pub inline fn Dense.prefetch(self, index: Int) { @cells.prefetch(index) }

pub spec fn Dense.value_at(self, index: Int) -> Value {
  opaque

  claim result is :gap or (0 <= index < @cell_count() and @storage().fits(result))
  claim if 0 <= index == @cell_count() - 1 { result is not :gap }

  if not 0 <= index < @cells.count() or @gaps.has(index) {
    :gap
  } else {
    @cells.get(index) else :gap
  }
}

pub spec fn Dense.has(self, index: Int) -> Bool { @value_at(index) is not :gap }

// `element_count` is the number of indexes that have an element.
pub proof fn Dense.counts_elements(self, end: Int) {
  require end >= @cell_count()
  claim @element_count() == count_below(end, at => @has(at))
}

// Returns the first index, at or after this one, that has an element.
pub inline fn Dense.first_from(self, from: Size) -> Int? {
  claim (result is none) == (from >= @cell_count())
  claim if result is some(found) {
    found >= from and @has(found) and every at in from..found { not @has(at) }
  }

  index = @gaps.skip(from)
  if index < @cells.count() { index } else { none }
}

// Returns the last index before this one that has an element.
pub inline fn Dense.last_before(self, end: Int) -> Int? {
  require end >= 0
  claim is_previous(at => @has(at), end, result)

  after = @gaps.skip_back(min(end, @cells.count()))
  if after > 0 { after - 1 } else { none }
}

// Returns the start and the end of the first run of elements in a range, which may reach past the
// last cell.
pub inline fn Dense.run_in(self, from: Int, to: Int) -> (Size, Size)? {
  require from >= 0
  claim if result is some((first, after)) {
    from <= first < after <= min(to, @cell_count())
      and (every at in from..first { not @has(at) })
      and (every at in first..after { @has(at) })
      and (after == to or not @has(after))
  } else {
    every at in from..to { not @has(at) }
  }

  end = min(to, @cells.count())
  if from >= end { return none }
  start = @gaps.skip(from)
  if start >= end { return none }
  (start, @gaps.first_in(start, end))
}

pub fn Dense.count_in(self, from: Int, to: Int) -> Int {
  var count = 0, next = from
  while @run_in(next, to) is some((start, end)) {
    count += end - start
    next = end
  }

  count
}

// Returns the first element in a range that equals a value.
pub fn Dense.find(self, from: Int, to: Int, wanted: Value) -> Int? {
  proved require wanted is not :gap
  claim is_first(at => is_equal(@value_at(at), wanted), from, to, result)

  // A run of elements may end far past the match, so the search for its end only looks about as far
  // ahead as the number of elements that have been examined.
  limit = min(to, @cells.count())
  var next = from, reach = first_reach
  while next < limit {
    invariant next >= from and every at in from..next { not is_equal(@value_at(at), wanted) }

    start = @gaps.skip(next)
    if start >= limit { break }
    end = @gaps.first_in(start, min(limit, start + reach))
    if @cells.find(start, end, wanted) is some(index) { return index }
    reach += end - start
    next = end
  }

  none
}

// Lists the next elements' indexes plus `start`, as far as there's room, and returns how many.
pub fn Dense.list_indexes(self, from: Size, start: Int, edit out: [Int]) -> Size {
  claim result <= out.size
  claim every k in 0..result {
    previous = if k == 0 { from } else { out[k - 1] - start + 1 }
    out[k] - start >= previous
      and @has(out[k] - start)
      and every at in previous..out[k] - start { not @has(at) }
  }

  var count = 0, index: Int = from
  while index < @cells.count() and count < out.size {
    spec next = if count == 0 { from } else { out[count - 1] - start + 1 }

    invariant count <= out.size and next <= index and every at in next..index { not @has(at) }

    out[count] = start + index
    count += Int(not @gaps.has(index))
    index += 1

    // Within a word, it's quicker to try each cell than to branch on its gaps.
    if index & 63 == 0 { index = @gaps.skip(index) }
  }

  count
}

// Reads the integers at some indexes, until one has something else, and returns how many it read.
// The first cell has the index `start`.
pub fn Dense.read_ints(self, indexes: [Int], start: Int, edit out: [Int]) -> Size {
  require start >= 0, out.size == indexes.size
  claim result <= indexes.size
  claim every at in 0..result { @value_at(indexes[at] - start) is :int(n) and n == out[at] }

  for at, index in indexes {
    if index < start or @gaps.has(index - start) { return at }
    out[at] = match @cells {
      :bytes(items) => Int(items.get(index - start) else return at)
      :ints(words) => words.get(index - start) else return at
      else => return at
    }
  }

  indexes.size
}

// Returns the cells if those in the range are all elements.
pub inline fn Dense.cells_without_gaps(self, from: Size, to: Size) -> read Cells? {
  claim if result is some(cells) {
    cells.count() == @cell_count()
      and every at in from..min(to, @cell_count()) { identical(cells.get(at), some(@value_at(at))) }
  }

  is_part = to - from < @cells.count()
  is_clear = @gap_count == 0 or (is_part and @gaps.has_none_in(from, to))
  if is_clear { @cells } else { none }
}

// Returns the values in a range, if each of its indexes has an element.
pub fn Dense.values_in(self, from: Int, to: Int) -> Values? {
  claim if result is some(values) { values.are_range(at => @value_at(at), from, to) }

  if not 0 <= from <= to <= @cells.count() or not @gaps.has_none_in(from, to) { return none }
  Values.of(@cells).part(from, to)
}

// Adds the elements of a range to a piece, each with `shift` added to its index.
pub fn Dense.copy_range(self, from: Int, to: Int, shift: Int, edit piece: Piece) {
  proved require piece.end() <= from + shift
  claim piece.has_added(old piece, at => @value_at(at), from, to, shift)
  claim piece.end() <= max(from, min(to, @cell_count())) + shift

  var next = from
  while @run_in(next, to) is some((start, end)) {
    invariant from <= next <= max(from, min(to, @cell_count()))
    invariant piece.has_added(old piece, at => @value_at(at), from, next, shift)

    piece.add(start + shift, Values.of(@cells).part(start, end))
    next = end
  }
}

// Visits the elements in order of index.
pub inline fn Dense.each(self, visit: fn(Int, Value)) {
  for index in 0..@cells.count() {
    if @get(index) is some(value) and value is not :gap { visit(index, value) }
  }
}

// Narrow storage can't hold an array, so it isn't read.
pub fn Dense.mark_children(self, edit marks: Marks) {
  claim marks.adds_to(old marks) and every at: Int { marks.has_reached(@value_at(at)) }

  if @storage() is not :mixed { return }
  for index in 0..@cell_count() {
    invariant marks.adds_to(old marks) and every at in 0..index { marks.has_reached(@value_at(at)) }

    marks.reach(@at(index))
  }
}

// The quick way to replace an element. It returns false, and changes nothing, if more is needed.
pub inline fn Dense.try_replace(edit self, index: Int, value: Value) -> Bool {
  claim @storage() == (old self).storage() and @cell_count() == (old self).cell_count()
  claim @element_count() == (old self).element_count()
  claim if result { (old self).has(index) and value is not :gap }
  claim every at: Int {
    identical(@value_at(at), if result and at == index { value } else { (old self).value_at(at) })
  }

  not @gaps.has(index) and @cells.try_set(index, value)
}

// The quick way to add an element after the last one. It returns false, and changes nothing, if
// more is needed.
pub inline fn Dense.try_push(edit self, value: Value) -> Bool {
  spec end = (old self).cell_count()

  claim @storage() == (old self).storage() and @cell_count() == end + Int(result)
  claim @element_count() == (old self).element_count() + Int(result)
  claim every at: Int {
    identical(@value_at(at), if result and at == end { value } else { (old self).value_at(at) })
  }

  @cells.try_push(value)
}

// The quick way to remove the last element. It returns none, and changes nothing, if there isn't
// one or a gap comes just before it.
pub inline fn Dense.try_pop(edit self) -> Value? {
  spec last = (old self).cell_count() - 1

  claim @storage() == (old self).storage()
  claim @cell_count() == last + Int(result is none)
  claim @element_count() == (old self).element_count() - Int(result is not none)
  claim if result is some(popped) { identical(popped, (old self).value_at(last)) }
  claim every at: Int {
    identical(@value_at(at), if at >= @cell_count() { :gap } else { (old self).value_at(at) })
  }

  if @gaps.has(@cells.count() - 2) { none } else { @cells.pop() }
}

// These two store words in turn, until one needs more than a plain store, and return how many they
// stored. The first adds cells, and the second uses those that are there, even a gap's.
pub fn Dense.push_words(edit self, kind: Type, words: [Int]) -> Size {
  spec end = (old self).cell_count()

  claim result <= words.size
  claim @storage() == (old self).storage() and @cell_count() == end + result
  claim @element_count() == (old self).element_count() + result
  claim every at: Int {
    identical(
      @value_at(at),
      if end <= at < end + result {
        value_of(kind, words[at - end])
      } else {
        (old self).value_at(at)
      },
    )
  }

  count = bulk.push_words(edit @cells, kind, words)
  proof elements_follow(@gaps, end, end + count)
  count
}

pub fn Dense.replace_words(edit self, indexes: [Int], kind: Type, words: [Int]) -> Size {
  claim result <= words.size and result <= indexes.size
  claim @storage() == (old self).storage() and @cell_count() == (old self).cell_count()
  claim @element_count() >= (old self).element_count()
  claim every at in 0..result { 0 <= indexes[at] < @cell_count() }
  claim every at: Int {
    identical(
      @value_at(at),
      after_stores(indexes, kind, words, result, at, (old self).value_at(at)),
    )
  }

  count = bulk.replace_words(edit @cells, indexes, kind, words)
  for done, index in indexes[..count] {
    invariant every at: Int {
      @gaps.has(at) == ((old @gaps).has(at) and bulk.last_store(indexes, done, at) is none)
    }

    spec before = @gaps
    @gap_count -= Int(@gaps.remove(index))
    proof gap_changes(before, @gaps, @cells.count(), index)
  }

  count
}

// The first cell has the index `start`, and those below `lowest` are left alone.
pub fn Dense.add_words(edit self, additions: Additions, start: Int, lowest: Int) -> Size {
  claim result <= additions.indexes.size
  claim @storage() == (old self).storage() and @cell_count() == (old self).cell_count()
  claim @element_count() >= (old self).element_count()
  claim every at in 0..result {
    start <= lowest <= additions.indexes[at] < start + @cell_count()
  }

  claim every at: Int { @has(at) or not (old self).has(at) }
  claim every at in 0..@cell_count() {
    additions.turn(result, start + at, (old self).value_at(at), @value_at(at))
  }

  (count, filled) = additions.make(edit @cells, edit @gaps, start, lowest)
  @gap_count -= filled
  count
}

pub fn Dense.convert_to(edit self, storage: Storage) {
  claim @storage() == storage
  claim @cell_count() == (old self).cell_count() and @element_count() == (old self).element_count()
  claim every at: Int { identical(@value_at(at), (old self).value_at(at)) }

  @cells.convert_to(storage)
}

// Stores an element, converting the storage and adding cells up to the index as needed.
pub fn Dense.put(edit self, index: Size, value: Value) {
  require value is not :gap
  claim @cell_count() == max((old self).cell_count(), index + 1)
  claim @storage() == (old self).storage_after(value)
  claim @is_widened_as_needed(old self)
  claim @element_count() == (old self).element_count() + Int(not (old self).has(index))
  claim every at: Int {
    identical(@value_at(at), if at == index { value } else { (old self).value_at(at) })
  }

  end = @cells.count()
  @cells.make_fit(value)
  if index >= end {
    @cells.resize(index + 1)
    @gaps.add_range(end, index)
    @gap_count += index - end
    proof gaps_follow(old @gaps, @gaps, end, index)
    proof elements_follow(@gaps, index, index + 1)
  } else {
    @gap_count -= Int(@gaps.remove(index))
    proof gap_changes(old @gaps, @gaps, end, index)
  }

  if not @cells.try_set(index, value) { panic("the cells were just made to fit") }
  prove identical(@value_at(index), value) and (end == 0 or (old self).has(end - 1))
}

// Stores one or more elements that fit the storage, adding cells as needed.
pub fn Dense.put_run(edit self, start: Size, values: Values) {
  require values.count() > 0
  claim @cell_count() == max((old self).cell_count(), start + values.count())
  claim every at: Int {
    identical(
      @value_at(at),
      if start <= at < start + values.count() {
        values.value_at(at - start)
      } else {
        (old self).value_at(at)
      },
    )
  }

  (cell_count, end) = (@cells.count(), start + values.count())
  if start > cell_count {
    @cells.resize(start)
    @gaps.add_range(cell_count, start)
    @gap_count += start - cell_count
    proof gaps_follow(old @gaps, @gaps, cell_count, start)
  }

  spec opened = @gaps
  spec total = max(cell_count, end)
  proof elements_follow(@gaps, max(cell_count, start), total)

  var next = @gaps.first_in(start, end)
  while next < end {
    invariant start <= next <= end and (next == end or @gaps.has(next))
    invariant every at: Int { @gaps.has(at) == (opened.has(at) and not start <= at < next) }
    invariant total - @gap_count == count_filled(@gaps, total)

    spec before = @gaps
    after_gaps = min(@gaps.skip(next), end)
    _ = remove_gaps(edit @gaps, next, after_gaps)
    @gap_count -= after_gaps - next
    proof gaps_open(@gaps, before, next, after_gaps, total)
    next = @gaps.first_in(after_gaps, end)
  }

  values.copy_to(edit @cells, start)
}

pub spec fn Dense.storage_after(self, value: Value) -> Storage {
  if @storage().fits(value) {
    @storage()
  } else if @cell_count() == 0 {
    narrowest_for(value)
  } else {
    @storage().widened_for(value)
  }
}

// The storage has only changed if an element doesn't fit the old one, and then to the narrowest
// that holds the elements from before and after.
pub spec fn Dense.is_widened_as_needed(self, before: Dense) -> Bool {
  @storage() == before.storage()
    or (not @would_fit(before.storage()) and every other: Storage {
      if @would_fit(other) and before.would_fit(other) { other.covers(@storage()) }
    })
}

pub spec fn Dense.would_fit(self, storage: Storage) -> Bool {
  every at: Int { not @has(at) or storage.fits(@value_at(at)) }
}

// That still holds after another change, if the change only adds elements.
pub proof fn Dense.keeps_widening(self, middle: Dense, before: Dense) {
  require middle.is_widened_as_needed(before), @is_widened_as_needed(middle)
  require every at: Int {
    not middle.has(at) or identical(@value_at(at), middle.value_at(at))
  }

  claim @is_widened_as_needed(before)
}

// Leaves a gap in place of an element.
pub fn Dense.remove(edit self, index: Size) {
  require index < @cell_count()
  claim @storage() == (old self).storage() and @cell_count() <= (old self).cell_count()
  claim every at: Int {
    identical(@value_at(at), if at == index { :gap } else { (old self).value_at(at) })
  }

  if index == @cells.count() - 1 { return @truncate(index) }
  if @gaps.add(index) { @gap_count += 1 }
}

// The range may reach past the last cell.
pub fn Dense.remove_range(edit self, from: Int, to: Int) {
  claim @cell_count() <= (old self).cell_count()
  claim every at: Int {
    identical(@value_at(at), if from <= at < to { :gap } else { (old self).value_at(at) })
  }

  if from < @cells.count() <= to { return @truncate(from) }
  var next = from
  while @run_in(next, to) is some((start, end)) {
    invariant next >= from and (next == from or next <= to) and identical(@cells, old @cells)
    invariant every at: Int { @gaps.has(at) == ((old @gaps).has(at) or from <= at < next) }

    spec before = @gaps
    @gaps.add_range(start, end)
    @gap_count += end - start
    proof gaps_open(before, @gaps, start, end, @cells.count())
    next = end
  }
}

// Removes the elements from an index on, and the cells of any gaps that would be left at the end.
pub fn Dense.truncate(edit self, from: Size) {
  require from <= @cell_count()
  claim @storage() == (old self).storage() and @cell_count() <= from
  claim every at: Int {
    identical(@value_at(at), if at >= from { :gap } else { (old self).value_at(at) })
  }

  var end = from
  while end > 0 and @gaps.has(end - 1) {
    invariant every at in end..from { @gaps.has(at) }

    end -= 1
  }

  @gap_count -= remove_gaps(edit @gaps, end, @cells.count())
  @cells.resize(end)
}

// Returns how many there were.
fn remove_gaps(edit gaps: Gaps, from: Size, to: Size) -> Int {
  proved require from <= to
  claim every at: Int { gaps.has(at) == (not from <= at < to and (old gaps).has(at)) }
  claim count_filled(gaps, from) == count_filled(old gaps, to) + result - (to - from)

  var count = 0
  for index in from..to {
    invariant count_filled(gaps, to) == count_filled(old gaps, to) + count

    spec before = gaps
    count += Int(gaps.remove(index))
    proof gap_changes(before, gaps, to, index)
  }

  proof elements_follow(gaps, from, to)
  count
}
