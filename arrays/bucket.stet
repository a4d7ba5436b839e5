// One bucket of a hash table, which has a byte for each of its eight places. The byte is
// `never_used` or `emptied`, or if the place is taken, a fingerprint of its index with the top bit
// set. A search then seldom reads an index in vain.

pub const bucket_size = 8

pub const never_used: u8 = 0
pub const emptied: u8 = 1

const low_bits: u64 = 0x0101_0101_0101_0101
const top_bits: u64 = 0x8080_8080_8080_8080

pub type Bucket { bytes: u64 }

pub inline fn Bucket.new() -> Bucket {
  claim every place in 0..8 { result.byte(place) == never_used }

  Bucket { bytes: 0 }
}

pub spec fn Bucket.byte(self, place: Int) -> u8 {
  opaque

  require 0 <= place < 8

  u8.wrap(@bytes >> (8 * place))
}

pub spec fn Bucket.is_taken(self, place: Int) -> Bool { 0 <= place < 8 and @byte(place) >= 0x80 }

pub inline fn Bucket.set(edit self, place: Int, byte: u8) {
  proved require 0 <= place < 8
  claim every at in 0..8 {
    @byte(at) == if at == place { byte } else { (old self).byte(at) }
  }

  shift = (place & 7) * 8
  @bytes = (@bytes & ~(u64(0xff) << shift)) | (u64(byte) << shift)
}

// Places are taken in order, so a bucket has only ever been full if its last one has been used.
pub inline fn Bucket.may_have_been_full(self) -> Bool {
  claim result == (@byte(7) != never_used)

  @bytes >> 56 != 0
}

pub inline fn Bucket.taken(self) -> Places {
  claim every place in 0..8 { result.has(place) == @is_taken(place) }

  Places { bits: @bytes & top_bits }
}

pub inline fn Bucket.free(self) -> Places {
  claim every place in 0..8 { result.has(place) == not @is_taken(place) }

  Places { bits: ~@bytes & top_bits }
}

pub inline fn Bucket.matching(self, byte: u8) -> Places {
  claim every place in 0..8 { result.has(place) == (@byte(place) == byte) }

  differences = @bytes ^ (u64(byte) * low_bits)
  Places { bits: ~(((differences & ~top_bits) + ~top_bits) | differences) & top_bits }
}

// Some of a bucket's places, each as the top bit of its byte.
pub type Places { bits: u64 }
  claim @bits & ~top_bits == 0

pub spec fn Places.has(self, place: Int) -> Bool {
  opaque

  claim if result { 0 <= place < 8 }

  0 <= place < 8 and (@bits >> (8 * place + 7)) & 1 == 1
}

pub inline fn Places.first(self) -> Size? {
  claim if result is some(first) { @has(first) }
  claim every place in 0..8 {
    if @has(place) { result is some(first) and first <= place }
  }

  if @bits == 0 { none } else { @bits.trailing_zeros() / 8 }
}

pub inline fn Places.pop_first(edit self) -> Size? {
  claim if result is some(first) { (old self).has(first) }
  claim every place in 0..8 {
    if (old self).has(place) { result is some(first) and first <= place }
  }

  claim every place in 0..8 { @has(place) == ((old self).has(place) and result != place) }

  first = try @first()
  @bits &= @bits - 1
  first
}
