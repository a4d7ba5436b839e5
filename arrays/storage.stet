// The four ways to store elements, and which values each of them can hold.

import ../value { Value }

pub type Storage = bytes | floats | ints | mixed

// Floats can't hold an integer, even a small one, because it would read back as a float.
pub fn Storage.fits(self, value: Value) -> Bool {
  match self {
    :bytes => value is :int(0..=255)
    :floats => value is :float(_)
    :ints => value is :int(_)
    :mixed => true
  }
}

pub fn narrowest_for(value: Value) -> Storage {
  claim result.fits(value)
  claim every other: Storage {
    if other.fits(value) { other.covers(result) }
  }

  match value {
    :int(0..=255) => :bytes
    :int(_) => :ints
    :float(_) => :floats
    :gap | :bool(_) | :text(_) | :array(_) => :mixed
  }
}

// Whether this storage can hold every value that the other can.
pub table Storage.covers(self, other: Storage) -> Bool {
  :mixed  | _               => true
  :ints   | :bytes or :ints => true
  :bytes  | :bytes          => true
  :floats | :floats         => true
  _       | _               => false
}

claim every wide: Storage, narrow: Storage, value: Value {
  if wide.covers(narrow) and narrow.fits(value) { wide.fits(value) }
}

// Returns the narrowest storage that can hold this one's values and the new value too.
pub fn Storage.widened_for(self, value: Value) -> Storage {
  claim result.fits(value) and result.covers(self)
  claim every held: Value {
    if @fits(held) { result.fits(held) }
  }

  claim every other: Storage {
    if other.fits(value) and other.covers(self) { other.covers(result) }
  }

  if @fits(value) { self } else if self is :bytes and value is :int(_) { :ints } else { :mixed }
}

// With no elements there's nothing to keep, so the new value alone decides.
pub fn Storage.after_storing(self, value: Value, is_empty: Bool) -> Storage {
  if is_empty and not @fits(value) { narrowest_for(value) } else { @widened_for(value) }
}

// The same for many values at once. `all_fit` says whether a storage can hold them.
pub inline fn Storage.after_storing_all(
  self,
  all_fit: fn(Storage) -> Bool,
  is_empty: Bool,
) -> Storage {
  if all_fit(self) { return self }
  if is_empty and all_fit(:bytes) { return :bytes }
  if is_empty and all_fit(:floats) { return :floats }
  if (is_empty or self is :bytes) and all_fit(:ints) { :ints } else { :mixed }
}
