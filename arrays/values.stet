// Values that are on their way into cells. They're borrowed from wherever they are, in the form
// that they have there, so that a run of them can be copied at once.

import ../value { Value }
import ../word { float_of, value_of }
import ./cells { Cells, Stored }
import ./lists
import ./storage { Storage }
import ./tagged { StoredType }

pub type Values =
  | bytes([u8])
  | floats([Int])
  | ints([Int])
  | mixed([Value])
  | tagged([StoredType], [Int])
  | repeated(Stored, Size)

pub inline fn Values.of(cells: Cells) -> Values {
  claim result.count() == cells.count() and result.has_no_gaps()
  claim every at: Int { identical(result.value_at(at), cells.get(at) else :gap) }

  match cells {
    :bytes(items) => :bytes(items)
    :floats(words) => :floats(words)
    :ints(words) => :ints(words)
    :mixed(items) => :mixed(items)
    :tagged(tagged) => :tagged(tagged.types, tagged.words)
  }
}

pub inline fn Values.count(self) -> Size {
  match self {
    :bytes(items) => items.size
    :floats(words) | :ints(words) | :tagged(_, words) => words.size
    :mixed(items) => items.size
    :repeated(_, count) => count
  }
}

pub spec fn Values.value_at(self, position: Int) -> Value {
  opaque

  claim result is :gap or 0 <= position < @count()

  if not 0 <= position < @count() { return :gap }
  match self {
    :bytes(items) => :int(items[position])
    :floats(words) => :float(float_of(words[position]))
    :ints(words) => :int(words[position])
    :mixed(items) => items[position]
    :tagged(types, words) => if position < types.size {
      value_of(types[position], words[position])
    } else {
      :gap
    }
    :repeated(value, _) => value
  }
}

pub inline fn Values.at(self, position: Int) -> Stored {
  claim if 0 <= position < @count() { identical(result, @value_at(position)) }

  match self {
    :bytes(items) => :int(items[position])
    :floats(words) => :float(float_of(words[position]))
    :ints(words) => :int(words[position])
    :mixed(items) => items[position]
    :tagged(types, words) => value_of(types[position], words[position])
    :repeated(value, _) => value
  }
}

pub inline fn Values.part(self, from: Size, to: Size) -> Values {
  require from <= to <= @count()
  claim result.count() == to - from
  claim every at in 0..to - from { identical(result.value_at(at), @value_at(from + at)) }

  match self {
    :bytes(items) => :bytes(items[from..to])
    :floats(words) => :floats(words[from..to])
    :ints(words) => :ints(words[from..to])
    :mixed(items) => :mixed(items[from..to])
    :tagged(types, words) => :tagged(types[from..to], words[from..to])
    :repeated(value, _) => :repeated(value, to - from)
  }
}

// It only reads them if the storage that they come from doesn't settle it.
pub inline fn Values.fit(self, storage: Storage) -> Bool {
  if storage is :mixed or @count() == 0 { return true }
  match self {
    :bytes(_) => storage is not :floats
    :floats(_) => storage is :floats
    :ints(_) if storage is :ints => true
    :repeated(value, _) => storage.fits(value)
    else => @each_fits(storage)
  }
}

simd fn Values.each_fits(self, storage: Storage) -> Bool {
  match self {
    :ints(words) if storage is :bytes => words.find_where(n => not 0 <= n <= 255) is none
    :mixed(items) => items.all(item => storage.fits(item))
    :tagged(types, _) if storage is :ints => types.all(kind => kind is :int)
    :tagged(types, _) if storage is :floats => types.all(kind => kind is :float)
    else => {
      for position in 0..@count() {
        if not storage.fits(@at(position)) { return false }
      }

      true
    }
  }
}

// Replaces a range of cells with these values, and moves the later ones up or down.
pub inline fn Values.splice_into(self, edit cells: Cells, start: Size, end: Size) {
  require start <= end <= cells.count()
  spec after_values = start + @count()

  claim cells.count() == (old cells).count() - end + after_values
  claim every at in 0..start { identical(cells.get(at), (old cells).get(at)) }
  claim every at in start..after_values { identical(cells.get(at), some(@value_at(at - start))) }
  claim every at in after_values..cells.count() {
    identical(cells.get(at), (old cells).get(at - after_values + end))
  }

  if not @fit(cells.storage()) { @make_fit(edit cells) }
  after = start + @count()
  if after != end and min(after, end) < cells.count() { cells.move_tail(end, after) }
  @copy_to(edit cells, start)
}

fn Values.make_fit(self, edit cells: Cells) {
  claim cells.count() == (old cells).count()
  claim every at: Int { identical(cells.get(at), (old cells).get(at)) }

  is_empty = cells.count() == 0
  cells.convert_to(cells.storage().after_storing_all(each => @fit(each), is_empty))
}

// Overwrites the cells from `start` on, and adds more if they run out. The values have to fit them.
pub simd fn Values.copy_to(self, edit cells: Cells, start: Size) {
  require start <= cells.count()
  claim cells.has_put(old cells, start, @count(), at => @value_at(at))

  count = @count()
  if count == 0 { return }
  match edit cells {
    :bytes(items) if self is :bytes(source) => lists.put_all(edit items, start, source)
    :ints(words) if self is :ints(source) => lists.put_all(edit words, start, source)
    :floats(words) if self is :floats(source) => lists.put_all(edit words, start, source)
    else => match self {
      :bytes(items) => cells.put_each(start, count, at => :int(items[at]))
      :floats(words) => cells.put_each(start, count, at => :float(float_of(words[at])))
      :ints(words) => cells.put_each(start, count, at => :int(words[at]))
      :mixed(items) => cells.put_each(start, count, at => items[at])
      :tagged(types, words) => {
        kinds = types[..count]
        cells.put_each(start, count, at => value_of(kinds[at], words[at]))
      }
      :repeated(value, _) => cells.put_copies(start, count, value)
    }
  }
}

// Whether these are just what a range has, where it has no gaps.
pub spec fn Values.are_range(self, source: fn(Int) -> Value, from: Int, to: Int) -> Bool {
  @count() == to - from and every at in 0..@count() {
    identical(@value_at(at), source(from + at)) and @value_at(at) is not :gap
  }
}

pub spec fn Values.has_no_gaps(self) -> Bool {
  every at in 0..@count() { @value_at(at) is not :gap }
}
