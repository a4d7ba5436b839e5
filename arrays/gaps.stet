// Which cells are gaps, as a bit for each. The library's bit set can't tell a proof that a range is
// clear, and batches rely on that to read a run of cells at once.

// `full_words` has the numbers of the words that are all gaps. It's a set of the same kind, so each
// level lets a search pass 64 times as many gaps at once. It only exists once a word has been full.
pub type Gaps { words: List<u64>, full_words: Box<Gaps>? }
  claim every number: Int { lists(@full_words, number) == is_full_word(@words, number) }

pub fn Gaps.new() -> Gaps {
  claim every at: Int { not result.has(at) }

  Gaps { words: [], full_words: none }
}

pub inline fn Gaps.has(self, index: Int) -> Bool {
  @words.get(index >> 6) is some(word) and (word >> (index & 63)) & 1 == 1
}

// These two return whether they changed anything.
pub inline fn Gaps.add(edit self, index: Size) -> Bool {
  claim result == not (old self).has(index)
  claim every at: Int { @has(at) == (at == index or (old self).has(at)) }

  is_new = not @has(index)
  if index >> 6 >= @words.size { @words.grow_to((index >> 6) + 1, 0) }
  @words[index >> 6] = with_bits(@words[index >> 6], index & 63, (index & 63) + 1)
  if is_full(@words[index >> 6]) { note_full(edit @full_words, index >> 6) }
  is_new
}

pub inline fn Gaps.remove(edit self, index: Int) -> Bool {
  claim result == (old self).has(index)
  claim every at: Int { @has(at) == (at != index and (old self).has(at)) }

  if @try_remove(index) is some(was_set) { return was_set }
  @words[index >> 6] = without_bit(@words[index >> 6], index & 63)
  note_not_full(edit @full_words, index >> 6)
  true
}

// The quick way, for a loop that has to make no calls. If the index's word is full, it changes
// nothing and returns none.
pub inline fn Gaps.try_remove(edit self, index: Int) -> Bool? {
  claim if result is some(was_gap) { was_gap == (old self).has(index) }
  claim every at: Int {
    @has(at) == ((result is none or at != index) and (old self).has(at))
  }

  edit word = @words.get(index >> 6) else return false
  if is_full(word) { return none }
  was_set = (word >> (index & 63)) & 1 == 1
  word = without_bit(word, index & 63)
  was_set
}

pub fn Gaps.add_range(edit self, from: Size, to: Size) {
  claim every at: Int { @has(at) == (from <= at < to or (old self).has(at)) }

  if from >= to { return }
  end = (to + 63) >> 6
  if end > @words.size { @words.grow_to(end, 0) }
  for number in from >> 6..end {
    @words[number] = with_bits(@words[number], from - number * 64, to - number * 64)
    if is_full(@words[number]) { note_full(edit @full_words, number) }
  }
}

pub fn Gaps.has_none_in(self, from: Size, to: Size) -> Bool {
  claim if result {
    every at in from..to { not @has(at) }
  }

  for number in from >> 6..min((to + 63) >> 6, @words.size) {
    if has_bits(@words[number], from - number * 64, to - number * 64) { return false }
  }

  true
}

// Returns the first gap in a range, or the range's end if it has none.
pub fn Gaps.first_in(self, from: Size, to: Size) -> Size {
  require from <= to
  claim from <= result <= to and (result == to or @has(result))
  claim every at in from..result { not @has(at) }

  for number in from >> 6..min((to + 63) >> 6, @words.size) {
    if first_set(@words[number], from - number * 64) is some(bit) {
      return min(number * 64 + bit, to)
    }
  }

  to
}

// Returns the first index, at or after this one, that isn't a gap.
pub inline fn Gaps.skip(self, from: Size) -> Int {
  claim result >= from and not @has(result) and every at in from..result { @has(at) }

  if not @has(from) { return from }
  if first_clear(@words[from >> 6], from & 63) is some(bit) { return (from >> 6) * 64 + bit }
  @skip_words((from >> 6) + 1)
}

// Does the same from the start of a word.
fn Gaps.skip_words(self, first: Size) -> Int {
  claim result >= first * 64 and not @has(result) and every at in first * 64..result { @has(at) }

  number = if @full_words is some(full) { full.skip(first) } else { first }
  word = @words.get(number) else return number * 64
  number * 64 + (first_clear(word, 0) else panic("the word isn't full"))
}

// Returns where the run of gaps that ends just before this index starts.
pub inline fn Gaps.skip_back(self, end: Size) -> Size {
  claim result <= end and not @has(result - 1) and every at in result..end { @has(at) }

  last = end - 1
  if not @has(last) { return end }
  if last_clear(@words[last >> 6], last & 63) is some(bit) { return (last >> 6) * 64 + bit + 1 }
  @skip_words_back(last >> 6)
}

// Does the same from the start of a word.
fn Gaps.skip_words_back(self, end: Size) -> Size {
  require end <= @words.size
  claim result <= end * 64 and not @has(result - 1) and every at in result..end * 64 { @has(at) }

  first_full = if @full_words is some(full) { full.skip_back(end) } else { end }
  if first_full == 0 { return 0 }
  number = first_full - 1
  number * 64 + (last_clear(@words[number], 63) else panic("the word isn't full")) + 1
}

fn note_full(edit full_words: Box<Gaps>?, number: Size) {
  claim every at: Int {
    lists(full_words, at) == (at == number or lists(old full_words, at))
  }

  if full_words is none { full_words = Box.of(Gaps.new()) }
  if edit full_words is some(full) { _ = full.add(number) }
}

fn note_not_full(edit full_words: Box<Gaps>?, number: Int) {
  claim every at: Int {
    lists(full_words, at) == (at != number and lists(old full_words, at))
  }

  if edit full_words is some(full) { _ = full.remove(number) }
}

spec fn lists(full_words: Box<Gaps>?, number: Int) -> Bool {
  full_words is some(full) and full.has(number)
}

spec fn is_full_word(words: [u64], number: Int) -> Bool {
  0 <= number < words.size and words[number] == u64.max_value()
}

inline fn is_full(word: u64) -> Bool {
  claim if result {
    every at in 0..64 { has_bit(word, at) }
  }

  word == u64.max_value()
}

// Returns the first bit, at or after this one, that isn't set.
inline fn first_clear(word: u64, from: Int) -> Int? {
  require 0 <= from < 64
  claim if result is some(bit) { from <= bit < 64 and not has_bit(word, bit) }
  claim every at in 0..64 { has_bit(word, at) or not from <= at < (result else 64) }

  clear = ~word & bits_from(from)
  if clear == 0 { none } else { clear.trailing_zeros() }
}

// Returns the last bit, at or before this one, that isn't set.
inline fn last_clear(word: u64, from: Int) -> Int? {
  require 0 <= from < 64
  claim if result is some(bit) { 0 <= bit <= from and not has_bit(word, bit) }
  claim every at in 0..64 { has_bit(word, at) or not (result else -1) < at <= from }

  clear = ~word & ~bits_from(from + 1)
  if clear == 0 { none } else { 63 - clear.leading_zeros() }
}

// Returns the first bit, at or after this one, that is set.
inline fn first_set(word: u64, from: Int) -> Int? {
  claim if result is some(bit) { max(from, 0) <= bit < 64 and has_bit(word, bit) }
  claim every at in 0..64 { not has_bit(word, at) or not from <= at < (result else 64) }

  set = word & bits_from(from)
  if set == 0 { none } else { set.trailing_zeros() }
}

inline fn without_bit(word: u64, bit: Int) -> u64 {
  require 0 <= bit < 64
  claim every at in 0..64 { has_bit(result, at) == (at != bit and has_bit(word, at)) }

  word & ~(u64(1) << bit)
}

// In these, the range may reach past either end of the word.
inline fn with_bits(word: u64, from: Int, to: Int) -> u64 {
  claim every at in 0..64 {
    has_bit(result, at) == (from <= at < to or has_bit(word, at))
  }

  word | (bits_from(from) & ~bits_from(to))
}

inline fn has_bits(word: u64, from: Int, to: Int) -> Bool {
  claim result or every at in 0..64 { not (from <= at < to and has_bit(word, at)) }

  word & bits_from(from) & ~bits_from(to) != 0
}

inline fn bits_from(first: Int) -> u64 {
  if first >= 64 { 0 } else { u64.max_value() <<% max(first, 0) }
}
