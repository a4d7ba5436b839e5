// A run of values in one of the four storages. It knows nothing of gaps.

import ../value { Value }
import ./storage { Storage, narrowest_for }

pub type Stored = Value where it is not :gap
pub type Cells = bytes(List<u8>) | floats(List<F64>) | ints(List<Int>) | mixed(List<Stored>)

pub fn Cells.new(storage: Storage) -> Cells {
  match storage {
    :bytes => :bytes([])
    :floats => :floats([])
    :ints => :ints([])
    :mixed => :mixed([])
  }
}

pub fn Cells.storage(self) -> Storage {
  match self {
    :bytes(_) => :bytes
    :floats(_) => :floats
    :ints(_) => :ints
    :mixed(_) => :mixed
  }
}

pub fn Cells.count(self) -> Size {
  match self {
    :bytes(items) => items.size
    :floats(items) => items.size
    :ints(items) => items.size
    :mixed(items) => items.size
  }
}

pub spec fn Cells.can_hold(self, value: Value) -> Bool {
  value is not :gap and @storage().fits(value)
}

pub inline fn Cells.get(self, index: Int) -> Value? {
  match self {
    :bytes(items) => :int(try items.get(index))
    :floats(items) => :float(try items.get(index))
    :ints(items) => :int(try items.get(index))
    :mixed(items) => try items.get(index)
  }
}

pub inline fn Cells.prefetch(self, index: Int) {
  match self {
    :bytes(items) => items.prefetch(index)
    :floats(items) => items.prefetch(index)
    :ints(items) => items.prefetch(index)
    :mixed(items) => items.prefetch(index)
  }
}

// Overwrites a cell, or returns false if there's no such cell or the value doesn't fit.
pub inline fn Cells.try_set(edit self, index: Int, value: Value) -> Bool {
  claim result == (0 <= index < (old self).count() and (old self).can_hold(value))
  claim @storage() == (old self).storage() and @count() == (old self).count()
  claim every at: Int {
    identical(@get(at), if result and at == index { some(value) } else { (old self).get(at) })
  }

  match edit self {
    :bytes(items) if value is :int(n) and 0 <= n <= 255 and 0 <= index < items.size => {
      items[index] = u8(n)
    }
    :floats(items) if value is :float(x) and 0 <= index < items.size => items[index] = x
    :ints(items) if value is :int(n) and 0 <= index < items.size => items[index] = n
    :mixed(items) if value is not :gap and 0 <= index < items.size => items[index] = value
    else => return false
  }

  true
}

// Adds a cell at the end, or returns false if the value doesn't fit.
pub inline fn Cells.try_push(edit self, value: Value) -> Bool {
  spec end = (old self).count()

  claim result == (old self).can_hold(value)
  claim @storage() == (old self).storage() and @count() == end + Int(result)
  claim every at: Int {
    identical(@get(at), if result and at == end { some(value) } else { (old self).get(at) })
  }

  match edit self {
    :bytes(items) if value is :int(n) and 0 <= n <= 255 => items.push(u8(n))
    :floats(items) if value is :float(x) => items.push(x)
    :ints(items) if value is :int(n) => items.push(n)
    :mixed(items) if value is not :gap => items.push(value)
    else => return false
  }

  true
}

pub inline fn Cells.pop(edit self) -> Value? {
  spec last = (old self).count() - 1

  claim identical(result, (old self).get(last))
  claim @storage() == (old self).storage() and @count() == max(last, 0)
  claim every at: Int {
    identical(@get(at), if at == last { none } else { (old self).get(at) })
  }

  match edit self {
    :bytes(items) => :int(try items.pop())
    :floats(items) => :float(try items.pop())
    :ints(items) => :int(try items.pop())
    :mixed(items) => try items.pop()
  }
}

// With no cells there's nothing to keep, so the new value alone decides the storage.
pub inline fn Cells.make_fit(edit self, value: Value) {
  if @storage().fits(value) { return }
  if @count() == 0 { self = Cells.new(narrowest_for(value)) } else { @widen_for(value) }
}

// Converts the cells to a wider storage, if the value doesn't fit the one that they have.
pub fn Cells.widen_for(edit self, value: Value) {
  claim @storage() == (old self).storage().widened_for(value)
  claim @count() == (old self).count()
  claim every at: Int { identical(@get(at), (old self).get(at)) }

  if @storage().fits(value) { return }
  self = match self {
    :bytes(items) if value is :int(_) => :ints(items.map(n => Int(n)))
    :bytes(items) => :mixed(items.map(n => Stored(:int(n))))
    :floats(items) => :mixed(items.map(x => Stored(:float(x))))
    :ints(items) => :mixed(items.map(n => Stored(:int(n))))
    :mixed(_) => return
  }
}

// Drops cells from the end, or adds ones whose contents mean nothing.
pub fn Cells.resize(edit self, count: Size) {
  claim @storage() == (old self).storage() and @count() == count
  claim every at in 0..min(count, (old self).count()) { identical(@get(at), (old self).get(at)) }

  match edit self {
    :bytes(items) => resize_list(edit items, count, 0)
    :floats(items) => resize_list(edit items, count, 0.0)
    :ints(items) => resize_list(edit items, count, 0)
    :mixed(items) => resize_list(edit items, count, :int(0))
  }
}

fn resize_list<T: Copy + Owned>(edit items: List<T>, size: Size, filler: T) {
  if size > items.size { return items.grow_to(size, filler) }
  is_large_cut = size < items.size / 2
  items.truncate(size)
  if is_large_cut { items.shrink_to_fit() }
}
