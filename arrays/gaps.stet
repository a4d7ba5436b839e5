// Which cells are gaps, as a bit for each. The library's bit set can't tell a proof that a range is
// clear, and batches rely on that to read a run of cells at once.

pub type Gaps { words: List<u64> }

pub fn Gaps.new() -> Gaps {
  claim every at: Int { not result.has(at) }

  Gaps { words: [] }
}

pub inline fn Gaps.has(self, index: Int) -> Bool {
  @words.get(index >> 6) is some(word) and (word >> (index & 63)) & 1 == 1
}

// These two return whether they changed anything.
pub inline fn Gaps.add(edit self, index: Size) -> Bool {
  claim result == not (old self).has(index)
  claim every at: Int { @has(at) == (at == index or (old self).has(at)) }

  is_new = not @has(index)
  if index >> 6 >= @words.size { @words.grow_to((index >> 6) + 1, 0) }
  @words[index >> 6] = with_bits(@words[index >> 6], index & 63, (index & 63) + 1)
  is_new
}

pub inline fn Gaps.remove(edit self, index: Int) -> Bool {
  claim result == (old self).has(index)
  claim every at: Int { @has(at) == (at != index and (old self).has(at)) }

  edit word = @words.get(index >> 6) else return false
  was_set = (word >> (index & 63)) & 1 == 1
  word = without_bit(word, index & 63)
  was_set
}

pub fn Gaps.add_range(edit self, from: Size, to: Size) {
  claim every at: Int { @has(at) == (from <= at < to or (old self).has(at)) }

  if from >= to { return }
  end = (to + 63) >> 6
  if end > @words.size { @words.grow_to(end, 0) }
  for number in from >> 6..end {
    @words[number] = with_bits(@words[number], from - number * 64, to - number * 64)
  }
}

pub fn Gaps.has_none_in(self, from: Size, to: Size) -> Bool {
  claim if result {
    every at in from..to { not @has(at) }
  }

  for number in from >> 6..min((to + 63) >> 6, @words.size) {
    if has_bits(@words[number], from - number * 64, to - number * 64) { return false }
  }

  true
}

// Returns the first index, at or after this one, that isn't a gap.
pub inline fn Gaps.skip(self, from: Size) -> Int {
  claim result >= from and not @has(result) and every at in from..result { @has(at) }

  var index: Int = from
  while @has(index) {
    index += if index & 63 == 0 and is_full(@words[index >> 6]) { 64 } else { 1 }
  }

  index
}

inline fn is_full(word: u64) -> Bool {
  claim if result {
    every at in 0..64 { has_bit(word, at) }
  }

  word == u64.max_value()
}

inline fn without_bit(word: u64, bit: Int) -> u64 {
  require 0 <= bit < 64
  claim every at in 0..64 { has_bit(result, at) == (at != bit and has_bit(word, at)) }

  word & ~(u64(1) << bit)
}

// In these, the range may reach past either end of the word.
inline fn with_bits(word: u64, from: Int, to: Int) -> u64 {
  claim every at in 0..64 {
    has_bit(result, at) == (from <= at < to or has_bit(word, at))
  }

  word | (bits_from(from) & ~bits_from(to))
}

inline fn has_bits(word: u64, from: Int, to: Int) -> Bool {
  claim result or every at in 0..64 { not (from <= at < to and has_bit(word, at)) }

  word & bits_from(from) & ~bits_from(to) != 0
}

inline fn bits_from(first: Int) -> u64 {
  if first >= 64 { 0 } else { u64.max_value() <<% max(first, 0) }
}
