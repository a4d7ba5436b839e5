// The operations on a range of an array, which scripts and the host share. Each makes all of its
// checks before it changes anything.

import ../arrays/array { Array }
import ../arrays/heap { Heap }
import ../arrays/holey { Length }
import ../arrays/values { Values }
import ../fault { Fault }
import ../value { ArrayId, Value }
import ./operators { as_array, as_int }
import ./sorting
import ./texts { Texts }

// It runs from `start` to just before `end`, and may reach past the array's length.
pub data Range { array: ArrayId, start: Length, end: Length } where start <= end

pub inline fn check_range(array: ArrayId, start: Int, end: Int) -> Range fails Fault {
  if not 0 <= start <= end { fail Fault.bad_range(start, end) }
  Range { array, start, end }
}

pub inline fn as_range(array: Value, start: Value, end: Value) -> Range fails Fault {
  check_range(as_array(array), as_int(start), as_int(end))
}

// Returns the start and the end, cut to the array's length.
inline fn Range.bounds(self, heap: Heap) -> (Length, Length) {
  length = heap.array(@array).length()
  (min(@start, length), min(@end, length))
}

pub fn Range.slice(self, edit heap: Heap, site: u32?) -> ArrayId {
  (start, end) = @bounds(heap)
  heap.slice(site, @array, start, end)
}

pub fn Range.find(self, edit heap: Heap, wanted: Value) -> Value {
  (start, end) = @bounds(heap)
  if heap.find(@array, start, end, wanted) is some(index) { :int(index) } else { :gap }
}

pub fn Range.fill(self, edit heap: Heap, value: Value) fails Fault {
  count = @end - @start
  if value is not :gap and Size.of(count) is none { fail Fault.too_many_elements(count) }
  heap.fill(@array, @start, @end, value)
}

pub fn Range.sort(self, edit heap: Heap, texts: Texts) fails Fault {
  spec before = (old heap).array_at(@array)

  claim heap.has_changed_only(old heap, @array)
  claim if fails {
    heap.array_at(@array).is_same_as(before)
  } else {
    heap.array_at(@array)
        .has_rearranged(before, min(@start, before.length()), min(@end, before.length()))
      and heap.has_told_site(old heap, @array)
  }

  (start, end) = @bounds(heap)
  var elements = heap.gather(@array, start, end)
  sorting.sort(edit elements, texts)
  heap.overwrite(@array, start, end, Values.of(elements))
  prove every value: Value {
    if value is not :gap {
      heap.array_at(@array).times_in(start, end, value)
        == elements.times_below(elements.count(), value)
    }
  } by {
    heap.array_at(@array).counts_like(elements, start, end, value)
  }
}

pub fn Range.splice(self, edit heap: Heap, source: ArrayId) fails Fault {
  (start, end) = @bounds_to_replace(heap, heap.array(source).length())
  heap.splice(@array, start, end, source)
}

// These two are splices whose second array is never put in the heap.
pub fn Range.insert(self, edit heap: Heap, value: Value) fails Fault {
  spec before = (old heap).array_at(@array)

  claim fails == (@count_in(before) == 0 and before.length() == Int.max_value())
  claim if fails { identical(heap, old heap) }
  claim if succeeds {
    @has_replaced(heap.array_at(@array), before, 1, _ => value)
      and heap.has_changed_only(old heap, @array)
  }

  (start, end) = @bounds_to_replace(heap, 1)
  if start == heap.array(@array).length() and heap.push(@array, value) { return }
  var source = Array.new(:mixed)
  if not source.try_push(value) { source.set(0, value) }
  heap.splice_array(@array, start, end, source)
}

pub fn Range.remove(self, edit heap: Heap) {
  claim @has_replaced(heap.array_at(@array), (old heap).array_at(@array), 0, _ => :gap)
  claim heap.has_changed_only(old heap, @array)

  (start, end) = @bounds(heap)
  heap.splice_array(@array, start, end, Array.new(:bytes))
}

// Fails if this many indexes in place of the range would make the array too long.
inline fn Range.bounds_to_replace(self, heap: Heap, count: Length) -> (Length, Length) fails Fault {
  (start, end) = @bounds(heap)
  if count - (end - start) > Int.max_value() - heap.array(@array).length() { fail Fault.overflow }
  (start, end)
}

// The claims above are in these terms.

// How many of the range's indexes are below an array's length.
spec fn Range.count_in(self, array: Array) -> Int {
  min(@end, array.length()) - min(@start, array.length())
}

spec fn Range.has_replaced(
  self,
  after: Array,
  before: Array,
  count: Int,
  value_at: fn(Int) -> Value,
) -> Bool {
  after.has_spliced(
    before,
    min(@start, before.length()),
    min(@end, before.length()),
    count,
    value_at,
  )
}
