// The values that an expression has in many passes of a loop. Each pass is a lane, and all of a
// column's lanes have one type.

import ../value { Type, Value, type_of }
import ../word { value_of, word_of }

// Enough to make the cost of starting a step small, and few enough to keep columns in the cache.
pub const lane_count = 512

pub type Lanes = Int where 0 <= it <= lane_count

pub data Column {
  kind: Type = :gap,
  // How much each word is more than the one before, if that's known to be the same throughout.
  stride: Int? = none,
  words: [Int; lane_count] = [0; lane_count],
}

pub inline fn Column.is_constant(self) -> Bool { @stride == 0 }
pub inline fn Column.at(self, lane: Int) -> Value { value_of(@kind, @words[lane]) }

// Readies the column for words that follow no pattern.
pub inline fn Column.start(edit self, kind: Type) {
  @kind = kind
  @stride = none
}

pub simd fn Column.fill(edit self, value: Value, count: Lanes) {
  @kind = type_of(value)
  @stride = 0
  word = word_of(value)
  for lane in 0..count { @words[lane] = word }
}

// Fills the column with integers that go up in strides, unless the last of them would overflow.
pub simd fn Column.count_from(edit self, first: Int, stride: Int, count: Lanes) -> Bool {
  if Int.of(i128(first) + i128(stride) * (count - 1)) is none { return false }
  @kind = :int
  @stride = stride

  // Only a word that's past the last lane can wrap.
  var word = first
  for lane in 0..count {
    @words[lane] = word
    word = word +% stride
  }

  true
}

// Returns the first lane that has the word, or `count` if none does.
pub simd fn Column.find(self, word: Int, count: Lanes) -> Lanes {
  for lane in 0..(if @is_constant() { min(count, 1) } else { count }) {
    if @words[lane] == word { return lane }
  }

  count
}

// Copies the lanes where a column of bools is true, and returns how many there are.
pub fn Column.select(edit self, source: Column, mask: Column, count: Lanes) -> Lanes {
  @start(source.kind)
  var selected = 0
  for lane in 0..count {
    @words[selected] = source.words[lane]
    selected += mask.words[lane]
  }

  selected
}

pub inline fn Column.has_array(self, word: Int, count: Lanes) -> Bool {
  @kind is :array and if @is_constant() { @words[0] == word } else { @find(word, count) < count }
}
