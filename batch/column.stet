// The values that an expression has in many passes of a loop. Each pass is a lane, and all of a
// column's lanes have one type.

import ../value { Type, Value, type_of }
import ../word { value_of, word_of }

// Enough to make the cost of starting a step small, and few enough to keep columns in the cache.
pub const lane_count = 512

pub type Lanes = Int where 0 <= it <= lane_count

pub data Column {
  kind: Type = :gap,
  // How much each word is more than the one before, if that's known to be the same throughout. Then
  // only the first word is sure to be stored.
  stride: Int? = none,
  words: [Int; lane_count] = [0; lane_count],
}

pub inline fn Column.is_constant(self) -> Bool { @stride == 0 }
pub inline fn Column.at(self, lane: Int) -> Value { value_of(@kind, @word(lane)) }

// `count_from` checked that the answer fits, though the product alone may not.
pub inline fn Column.word(self, lane: Int) -> Int {
  if @stride is some(stride) { @words[0] +% stride *% lane } else { @words[lane] }
}

pub inline fn Column.constant_int(self) -> Int? {
  if @kind is :int and @is_constant() { @words[0] } else { none }
}

// Readies the column for words that follow no pattern.
pub inline fn Column.start(edit self, kind: Type) {
  @kind = kind
  @stride = none
}

pub inline fn Column.fill(edit self, value: Value) {
  @kind = type_of(value)
  @stride = 0
  @words[0] = word_of(value)
}

// Fills the column with integers that go up in strides, unless the last of them would overflow.
pub inline fn Column.count_from(edit self, first: Int, stride: Int, count: Lanes) -> Bool {
  if Int.of(i128(first) + i128(stride) * (count - 1)) is none { return false }
  @kind = :int
  @stride = stride
  @words[0] = first
  true
}

pub fn Column.copy_lanes(edit self, source: Column, count: Lanes) {
  @kind = source.kind
  @stride = source.stride
  stored = if source.stride is none { count } else { 1 }
  @words[..stored].copy_from(source.words[..stored])
}

// Works out each lane's word from its number and its word in another column, until `apply` gives
// none. Returns how many it worked out.
pub inline fn Column.map(edit self, a: Column, count: Lanes, apply: fn(Int, Int) -> Int?) -> Lanes {
  claim result <= count and @kind == old @kind and @stride == old @stride
  claim every lane in 0..result { apply(lane, a.word(lane)) == @words[lane] }

  if a.stride is some(stride) {
    var word = a.words[0]
    for lane in 0..count {
      invariant word == a.word(lane)
      invariant every done in 0..lane { apply(done, a.word(done)) == @words[done] }

      @words[lane] = apply(lane, word) else return lane
      proof takes_a_stride(a.words[0], stride, lane)
      word = word +% stride  // Only a word that's past the last lane can wrap.
    }
  } else {
    for lane in 0..count {
      invariant every done in 0..lane { apply(done, a.word(done)) == @words[done] }

      @words[lane] = apply(lane, a.words[lane]) else return lane
    }
  }

  count
}

// Does the same from a lane's words in two columns.
pub inline fn Column.zip(
  edit self,
  a: Column,
  b: Column,
  count: Lanes,
  apply: fn(Int, Int) -> Int?,
) -> Lanes {
  if b.is_constant() {
    n = b.words[0]
    return @map(a, count, (_, m) => apply(m, n))
  }

  if b.stride is none { return @map(a, count, (lane, m) => apply(m, b.words[lane])) }
  stride = a.stride else return @map(b, count, (lane, n) => apply(a.words[lane], n))

  // A loop that follows two strides isn't vectorized, so one side is written out here first.
  _ = @map(b, count, (_, n) => n)
  var m = a.words[0]
  for lane in 0..count {
    @words[lane] = apply(m, @words[lane]) else return lane
    m = m +% stride
  }

  count
}

// Returns the first lane that has the word, or `count` if none does.
pub inline fn Column.find(self, word: Int, count: Lanes) -> Lanes {
  claim result <= count and every lane in 0..result { @word(lane) != word }
  claim result == count or @word(result) == word

  if not @is_constant() { return @search(word, count) }
  if @words[0] == word { 0 } else { count }
}

// Only integers have strides other than 0, and nothing searches for one.
simd fn Column.search(self, word: Int, count: Lanes) -> Lanes {
  require @stride is none

  for lane in 0..count {
    if @words[lane] == word { return lane }
  }

  count
}

// Stores every lane's word, for code that needs them side by side.
pub simd fn Column.write_out(edit self, count: Lanes) {
  claim @kind == old @kind and @stride == old @stride and @words[0] == old @words[0]
  claim @stride is not none or @words == old @words
  claim every lane in 0..count { @words[lane] == (old self).word(lane) }

  stride = @stride else return
  var word = @words[0]
  for lane in 0..count {
    invariant word == (old self).word(lane) and @words[0] == old @words[0]

    @words[lane] = word
    word = word +% stride
  }
}

// Copies the lanes where a column of bools is true, and returns how many there are.
pub fn Column.select(edit self, source: Column, mask: Column, count: Lanes) -> Lanes {
  claim if mask.are_bools(count) { @words[..result] == source.words_where(mask, count) }

  @start(source.kind)
  var selected = 0
  for lane in 0..count {
    @words[selected] = source.word(lane)
    selected += mask.word(lane)
  }

  selected
}

pub inline fn Column.has_array(self, word: Int, count: Lanes) -> Bool {
  @kind is :array and @find(word, count) < count
}

pub spec fn Column.are_bools(self, count: Lanes) -> Bool {
  every lane in 0..count { 0 <= @word(lane) <= 1 }
}

// The words of the first lanes.
pub spec fn Column.first_words(self, count: Lanes) -> [Int] {
  claim result.size == count and every lane in 0..count { result[lane] == @word(lane) }

  if count == 0 { [] } else { @first_words(count - 1) + [@word(count - 1)] }
}

// The same, for those where a column of bools is true.
pub spec fn Column.words_where(self, mask: Column, count: Lanes) -> [Int] {
  claim result.size <= count

  if count == 0 { return [] }
  earlier = @words_where(mask, count - 1)
  if mask.word(count - 1) == 1 { earlier + [@word(count - 1)] } else { earlier }
}

pub proof fn Column.picks_all_or_none(self, mask: Column, count: Lanes) {
  claim if every lane in 0..count { mask.word(lane) == 1 } {
    @words_where(mask, count) == @first_words(count)
  }

  claim if every lane in 0..count { mask.word(lane) != 1 } { @words_where(mask, count).size == 0 }

  if count > 0 { @picks_all_or_none(mask, count - 1) }
}

proof fn takes_a_stride(first: Int, stride: Int, lane: Lanes) {
  claim (first +% stride *% lane) +% stride == first +% stride *% (lane + 1)
}
