// Says when a batch may store. It makes its stores one statement at a time, and not one pass at a
// time, after all of its reads. So it may only make them where that order can't show.

import ../arrays/heap { Heap }
import ../arrays/holey { Index }
import ../value { Type }
import ../word { array_of }
import ./column { Column, Lanes, lane_count }
import ./plan { Node, Plan, Tally, Write }
import ./writes { first_lane }

// Only the answer for `all_known` lets a batch store. The other two are forecasts from its early
// columns, so that it doesn't run inner loops for nothing. They take a late condition or index to
// be the best or the worst that it could be, and a late item or array to be harmless.
pub type Outlook = all_known | best | worst

// A batch that hasn't taken effect yet.
type Batch { plan: read Plan, columns: [Column], heap: read Heap, outlook: Outlook, count: Lanes }

// Returns how many lanes can be run. The batch ends before the first store that isn't safe.
pub inline fn safe_lanes(
  plan: Plan,
  columns: [Column],
  heap: Heap,
  outlook: Outlook,
  asked: Lanes,
) -> Lanes {
  var batch = Batch { plan, columns, heap, outlook, count: asked }
  for write in plan.writes {
    first = batch.first_lane_of(write)
    if first < batch.count and not batch.may_write(write) { batch.count = first }
  }

  if batch.count > 0 and plan.tally is some(tally) and not batch.may_tally(tally) { return 0 }
  batch.count
}

inline fn Batch.knows(self, node: Node) -> Bool {
  @outlook is :all_known or not @plan.is_late(node)
}

inline fn Batch.first_lane_of(self, write: Write) -> Lanes {
  if write.mask is some(mask) and not @knows(mask) {
    return if @outlook is :worst { 0 } else { @count }
  }

  first_lane(write, @columns, @count)
}

// A write mustn't fault. Its pass may read the length if that stays the same, or read an element
// and then replace it if no other pass has the same index.
inline fn Batch.may_write(self, write: Write) -> Bool {
  kind: Type? = if @knows(write.item) { @columns[write.item].kind } else { none }
  target = @sole_target(write.array, kind) else return false
  if write.index is some(index) and not @knows(index) {
    return @outlook is :best or @are_reads_harmless(target, _ => false)
  }

  length = @heap.array(array_of(target)).length()
  highest = match write.index {
    some(index) => highest_index(@columns[index], @count) else return false
    none => length.checked_add(lane_count) else return false
  }

  @are_reads_harmless(target, node => {
    :element(_, index) = @plan.steps[node] else return highest < length
    is_distinct = @plan.steps[index] is :next_indexes(_, _) or (@columns[index].stride else 0) != 0
    write.index == index and is_distinct and node < write.steps_before
  })
}

// Passes may share a tally's index, so nothing else may read its array. It finds its own faults.
inline fn Batch.may_tally(self, tally: Tally) -> Bool {
  target = @sole_target(tally.array, :int) else return false
  @columns[tally.index].kind is :int
    and @columns[tally.amount].kind is :int | :float
    and @are_reads_harmless(target, _ => false)
}

// Returns the word of the array that a store of this type goes to, if that's the same in every lane
// and no other store changes it. Nor may the store teach a site that the batch creates arrays at,
// or depend on what a store in another array teaches their site.
inline fn Batch.sole_target(self, arrays: Node, kind: Type?) -> Int? {
  if @columns[arrays].kind is not :array or not @columns[arrays].is_constant() { return none }
  target = @columns[arrays].words[0]
  id = array_of(target)
  if @count_stores(other => other.has_array(target, @count)) > 1
      or @plan.literals.any(literal => @heap.site_of(id) == literal.site)
      or (kind is some(known)
        and @heap.may_heed_site(id, known)
        and @count_stores(other => @is_sibling(other, target)) > 0) {
    return none
  }

  target
}

// Counts the stores that some lane makes, and whose column of arrays passes a test.
inline fn Batch.count_stores(self, test: fn(Column) -> Bool) -> Int {
  Int(@plan.tally is some(tally) and test(@columns[tally.array])) + @plan.writes.count(write => {
    test(@columns[write.array]) and @first_lane_of(write) < @count
  })
}

// The first lane is enough, since a store that goes to several arrays ends the batch anyway.
fn Batch.is_sibling(self, arrays: Column, target: Int) -> Bool {
  arrays.kind is :array
    and arrays.words[0] != target
    and @heap.site_of(array_of(arrays.words[0])) == @heap.site_of(array_of(target))
}

// Whether each step that reads an array's elements or its length passes a test.
inline fn Batch.are_reads_harmless(self, target: Int, is_harmless: fn(Node) -> Bool) -> Bool {
  for node, step in @plan.steps {
    arrays = step.array_read() else continue
    if not @knows(arrays) { continue }
    if @columns[arrays].has_array(target, @count) and not is_harmless(node) { return false }
  }

  true
}

// Returns none if any lane isn't an index.
simd fn highest_index(indexes: Column, count: Lanes) -> Index? {
  if indexes.kind is not :int { return none }
  var lowest = min(indexes.words[0], indexes.word(count - 1))
  var highest = max(indexes.words[0], indexes.word(count - 1))
  if indexes.stride is none {
    for lane in 0..count {
      lowest = min(lowest, indexes.words[lane])
      highest = max(highest, indexes.words[lane])
    }
  }

  if lowest < 0 { none } else { Index.of(highest) }
}
