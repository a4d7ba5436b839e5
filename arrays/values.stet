// Values that are on their way into cells. They're borrowed from wherever they are, in the form
// that they have there, so that a run of them can be copied at once.

import ../value { Value }
import ../word { float_of, value_of, word_of_float }
import ./cells { Cells, Stored }
import ./storage { Storage }
import ./tagged { StoredType }

pub type Values =
  | bytes([u8])
  | floats([Int])
  | ints([Int])
  | mixed([Value])
  | tagged([StoredType], [Int])
  | repeated(Stored, Size)

pub inline fn Values.of(cells: Cells) -> Values {
  match cells {
    :bytes(items) => :bytes(items)
    :floats(words) => :floats(words)
    :ints(words) => :ints(words)
    :mixed(items) => :mixed(items)
    :tagged(tagged) => :tagged(tagged.types, tagged.words)
  }
}

pub inline fn Values.count(self) -> Size {
  match self {
    :bytes(items) => items.size
    :floats(words) | :ints(words) | :tagged(_, words) => words.size
    :mixed(items) => items.size
    :repeated(_, count) => count
  }
}

pub inline fn Values.at(self, position: Int) -> Stored {
  match self {
    :bytes(items) => :int(items[position])
    :floats(words) => :float(float_of(words[position]))
    :ints(words) => :int(words[position])
    :mixed(items) => items[position]
    :tagged(types, words) => value_of(types[position], words[position])
    :repeated(value, _) => value
  }
}

pub inline fn Values.part(self, from: Size, to: Size) -> Values {
  require from <= to <= @count()

  match self {
    :bytes(items) => :bytes(items[from..to])
    :floats(words) => :floats(words[from..to])
    :ints(words) => :ints(words[from..to])
    :mixed(items) => :mixed(items[from..to])
    :tagged(types, words) => :tagged(types[from..to], words[from..to])
    :repeated(value, _) => :repeated(value, to - from)
  }
}

// It only reads them if the storage that they come from doesn't settle it.
pub fn Values.fit(self, storage: Storage) -> Bool {
  if storage is :mixed or @count() == 0 { return true }
  match self {
    :bytes(_) => storage is not :floats
    :floats(_) => storage is :floats
    :ints(words) => storage is :ints or words.all(n => storage.fits(:int(n)))
    :repeated(value, _) => storage.fits(value)
    :mixed(_) | :tagged(_, _) => {
      for position in 0..@count() {
        if not storage.fits(@at(position)) { return false }
      }

      true
    }
  }
}

// Replaces a range of cells with these values, and moves the later ones up or down.
pub fn Values.splice_into(self, edit cells: Cells, start: Size, end: Size) {
  require start <= end <= cells.count()

  storage =
    cells.storage().after_storing_all(each => @fit(each), is_empty: end - start == cells.count())

  if end - start == cells.count() and storage != cells.storage() {
    cells = Cells.new(storage)
    cells.resize(@count())
  } else {
    cells.widen_to(storage)
    cells.move_tail(end, start + @count())
  }

  @copy_to(edit cells, start)
}

// Overwrites cells, which the values have to fit.
pub fn Values.copy_to(self, edit cells: Cells, start: Size) {
  if @count() == 0 { return }
  end = start + @count()
  match edit cells {
    :bytes(items) if self is :bytes(source) => items[start..end].copy_from(source)
    :bytes(items) if self is :repeated(:int(n), _) => items[start..end].fill(u8(n))
    :bytes(items) if self is :ints(source) => {
      for at, edit item in items[start..end] { item = u8(source[at]) }
    }
    :ints(words) if self is :ints(source) => words[start..end].copy_from(source)
    :ints(words) if self is :repeated(:int(n), _) => words[start..end].fill(n)
    :ints(words) if self is :bytes(source) => {
      for at, edit word in words[start..end] { word = source[at] }
    }
    :floats(words) if self is :floats(source) => words[start..end].copy_from(source)
    :floats(words) if self is :repeated(:float(x), _) => words[start..end].fill(word_of_float(x))
    else => for position in 0..@count() {
      if not cells.try_set(start + position, @at(position)) { panic("the values fit the cells") }
    }
  }
}
