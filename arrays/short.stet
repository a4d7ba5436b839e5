// The elements of an array that has so few that they fit in its own slot, with nothing allocated.

import ../value { Value }
import ./cells { Cells }
import ./storage { Storage }
import ./values { Values }

// Three values take no more room than the list that would point to them.
pub const short_capacity = 3

type Count = u8 where it <= short_capacity

pub type Short {
  pub readonly storage: Storage,
  pub readonly count: Count,
  items: [Value; short_capacity],
}
  claim every at in 0..Int(@count) { @items[at] is not :gap and @storage.fits(@items[at]) }

// Filling these in anew for each array would stall the copy into its slot.
const no_items: [Value; short_capacity] = [:gap; short_capacity]

pub inline fn Short.new(storage: Storage) -> Short { Short { storage, count: 0, items: no_items } }

// Returns none if there are too many values, or one is a gap or doesn't fit the storage.
pub inline fn Short.of(storage: Storage, count: Size, value_at: fn(Int) -> Value) -> Short? {
  if count > short_capacity { return none }
  first = if count > 0 { value_at(0) } else { :gap }
  second = if count > 1 { value_at(1) } else { :gap }
  third = if count > 2 { value_at(2) } else { :gap }
  Short.of_first(storage, u8(count), [first, second, third])
}

inline fn Short.of_first(storage: Storage, count: Count, items: [Value; short_capacity]) -> Short? {
  for at in 0..short_capacity {
    if at < count and (items[at] is :gap or not storage.fits(items[at])) { return none }
  }

  Short { storage, count, items }
}

pub inline fn Short.get(self, index: Int) -> Value {
  if 0 <= index < @count { @items[index] } else { :gap }
}

pub inline fn Short.values(self) -> [Value] { @items[..@count] }

// Overwrites an element, or returns false if there's no such element or the value doesn't fit.
pub inline fn Short.try_replace(edit self, index: Int, value: Value) -> Bool {
  if not (0 <= index < @count and value is not :gap and @storage.fits(value)) { return false }
  @items[index] = value
  true
}

// Adds an element at the end, or returns false if there's no room or the value doesn't fit.
pub inline fn Short.try_push(edit self, value: Value) -> Bool {
  if not (@count < short_capacity and value is not :gap and @storage.fits(value)) { return false }
  @items[@count] = value
  @count += 1
  true
}

pub inline fn Short.pop(edit self) -> Value? {
  if @count == 0 { return none }
  @count -= 1
  @items[@count]
}

// Changes the storage, if the value doesn't fit it.
pub fn Short.make_fit(edit self, value: Value) {
  @storage = @storage.after_storing(value, is_empty: @count == 0)
}

pub fn Short.widen_to(edit self, storage: Storage) {
  require storage.covers(@storage)

  @storage = storage
}

// Returns these elements with a range of them replaced, or none if that makes too many.
pub fn Short.spliced(self, start: Size, end: Size, values: Values) -> Short? {
  require start <= end <= @count
  spec after_values = start + values.count()

  claim if result is some(spliced) {
    spliced.count == @count - end + after_values and every at in 0..Int(spliced.count) {
      identical(
        spliced.get(at),
        if at < start {
          @get(at)
        } else if at < after_values {
          values.value_at(at - start)
        } else {
          @get(at - after_values + end)
        },
      )
    }
  }

  after = start + values.count()
  count = after + (@count - end)
  if count > short_capacity { return none }
  storage = @storage.after_storing_all(each => values.fit(each), is_empty: @count == 0)
  Short.of(storage, count, at => {
    if at < start {
      @get(at)
    } else if at < after {
      values.at(at - start)
    } else {
      @get(at - after + end)
    }
  })
}

pub fn Short.to_cells(self) -> Cells {
  claim result.storage() == @storage and result.count() == @count
  claim every at: Int { identical(result.get(at) else :gap, @get(at)) }

  var cells = Cells.new(@storage)
  for index in 0..Int(@count) {
    invariant cells.storage() == @storage and cells.count() == index
    invariant every at in 0..index { identical(cells.get(at), some(@items[at])) }

    if not cells.try_push(@items[index]) { panic("the items fit their storage") }
  }

  cells
}
