// Elements whose indexes lie far apart, in a hash table.
//
// An index can only be in one bucket of eight places. If that's full it goes in a sorted map, so no
// choice of indexes makes a lookup slower than a search of a tree.

import sorted { SortedMap }

import ../value { Value }
import ./additions { Additions }
import ./cells { Cells }

const bucket_size = 8

// With this many elements for each bucket, about one in 40 has overflowed.
const max_load = 5

// How many indexes ahead of a run of lookups to start loading.
pub const lookahead = 16

// A bucket has a byte for each of its places. That's one of these two, or if the place is taken, a
// fingerprint of its index with the top bit set. A search then seldom reads an index in vain.
const never_used: u64 = 0
const emptied: u64 = 1
const low_bits: u64 = 0x0101_0101_0101_0101
const top_bits: u64 = 0x8080_8080_8080_8080

pub type Scattered {
  buckets: List<u64>,
  indexes: List<Int>,
  values: Cells,
  overflow: SortedMap<Int, Value>,
  pub readonly count: Int,
}

pub fn Scattered.new(bucket_count: Size = 1) -> Scattered {
  Scattered {
    buckets: List.filled(bucket_count, never_used),
    indexes: List.filled(bucket_count * bucket_size, 0),
    values: Cells.bytes(List.filled(bucket_count * bucket_size, u8(0))),
    overflow: SortedMap.new(),
    count: 0,
  }
}

pub inline fn Scattered.get(self, index: Int) -> Value {
  hash = hash_of(index)
  if @find(index, hash) is some(place) { return @value_in(place) }
  if @may_have_overflowed(hash) { @overflow.get(index) else :gap } else { :gap }
}

// It stops at an index that has no integer.
pub fn Scattered.read_ints(self, indexes: [Int], edit out: [Int]) -> Size {
  require out.size == indexes.size

  for at, index in indexes {
    if indexes.get(at + lookahead) is some(later) { @prefetch(later) }
    :int(n) = @get(index) else return at
    out[at] = n
  }

  indexes.size
}

// The quick way to replace an element. It returns false, and changes nothing, if more is needed.
pub inline fn Scattered.try_replace(edit self, index: Int, value: Value) -> Bool {
  @find(index, hash_of(index)) is some(place) and @values.try_set(place, value)
}

// It stops at an index that isn't from `lowest` to `highest`.
pub fn Scattered.add_words(edit self, additions: Additions, lowest: Int, highest: Int) -> Size {
  for at, index in additions.indexes {
    if additions.indexes.get(at + lookahead) is some(later) { @prefetch(later) }
    if not lowest <= index <= highest { return at }
    hash = hash_of(index)
    if @find(index, hash) is some(place) {
      :int(n) = @value_in(place) else return at
      sum = n.checked_add(additions.amounts[at]) else return at
      if not @values.try_set(place, :int(sum)) { return at }
    } else if @may_have_overflowed(hash) and edit @overflow.get(index) is some(stored) {
      :int(n) = stored else return at
      stored = :int(n.checked_add(additions.amounts[at]) else return at)
    } else {
      if not additions.fills_gaps or @is_full() { return at }
      @add(index, hash, :int(additions.firsts[at]))
    }
  }

  additions.indexes.size
}

// Returns whether the index is new.
pub fn Scattered.put(edit self, index: Int, value: Value) -> Bool {
  hash = hash_of(index)
  if @find(index, hash) is some(place) {
    @store(place, value)
    return false
  }

  if @may_have_overflowed(hash) and edit @overflow.get(index) is some(stored) {
    stored = value
    return false
  }

  if @is_full() { @grow() }
  @add(index, hash, value)
  true
}

// Returns whether there was an element.
pub fn Scattered.remove(edit self, index: Int) -> Bool {
  if @find(index, hash_of(index)) is some(place) {
    @mark(place, emptied)
  } else if @overflow.remove(index) is none {
    return false
  }

  @count -= 1
  if @count < @buckets.size / 2 { @rehash(@buckets.size / 4 + 1) }
  true
}

// Whether another element would make the table grow.
pub fn Scattered.is_full(self) -> Bool { @count >= @buckets.size * max_load }

// Visits the elements in no particular order.
pub inline fn Scattered.each(self, visit: fn(Int, Value)) {
  for number, bucket in @buckets {
    var taken = bucket & top_bits
    while taken != 0 {
      place = first_place(number, taken)
      visit(@indexes[place], @value_in(place))
      taken &= taken - 1
    }
  }

  for entry in @overflow.iter() { visit(entry.key, entry.value) }
}

// Starts to load what a lookup of the index will read.
pub inline fn Scattered.prefetch(self, index: Int) {
  number = @bucket_for(hash_of(index))
  @buckets.prefetch(number)
  @indexes.prefetch(number * bucket_size)
  @values.prefetch(number * bucket_size)
}

inline fn Scattered.find(self, index: Int, hash: u64) -> Int? {
  number = @bucket_for(hash)
  @indexes.prefetch(number * bucket_size)
  var candidates = zero_bytes(@buckets[number] ^ (fingerprint(hash) * low_bits))
  while candidates != 0 {
    place = first_place(number, candidates)
    if @indexes[place] == index { return place }
    candidates &= candidates - 1
  }

  none
}

// Adds an index that isn't in the table.
inline fn Scattered.add(edit self, index: Int, hash: u64, value: Value) {
  @count += 1
  number = @bucket_for(hash)
  free = ~@buckets[number] & top_bits
  if free == 0 {
    _ = @overflow.put(index, value)
    return
  }

  place = first_place(number, free)
  @mark(place, fingerprint(hash))
  @indexes[place] = index
  @store(place, value)
}

// Places are taken in order, so a bucket has only ever been full if its last one has been used.
inline fn Scattered.may_have_overflowed(self, hash: u64) -> Bool {
  (@buckets[@bucket_for(hash)] >> 56) != never_used
}

inline fn Scattered.bucket_for(self, hash: u64) -> Size { Int(hash.mul_high(u64(@buckets.size))) }

inline fn Scattered.value_in(self, place: Int) -> Value {
  @values.get(place) else panic("each place has a cell")
}

inline fn Scattered.store(edit self, place: Int, value: Value) {
  @values.make_fit(value)
  if not @values.try_set(place, value) { panic("the cells were just made to fit") }
}

inline fn Scattered.mark(edit self, place: Size, byte: u64) {
  shift = place % bucket_size * 8
  edit bucket = @buckets[place / bucket_size]
  bucket = (bucket & ~(u64(0xff) << shift)) | (byte << shift)
}

// Doubles the table in place. Bucket n splits into 2n and 2n + 1, so the last has to go first.
fn Scattered.grow(edit self) {
  bucket_count = @buckets.size
  @buckets.grow_by(bucket_count, never_used)
  @indexes.grow_by(bucket_count * bucket_size, 0)
  @values.resize(@indexes.size)
  for number in reverse 0..bucket_count { @split(number) }
  overflow = replace(edit @overflow, SortedMap.new())
  @count -= overflow.size
  for entry in overflow.iter() { @add(entry.key, hash_of(entry.key), entry.value) }
}

inline fn Scattered.split(edit self, number: Size) {
  var taken = replace(edit @buckets[number], never_used) & top_bits
  while taken != 0 {
    from = first_place(number, taken)
    hash = hash_of(@indexes[from])
    half = @bucket_for(hash)
    to = first_place(half, ~@buckets[half] & top_bits)
    @mark(to, fingerprint(hash))
    @indexes[to] = @indexes[from]
    @values.copy_cell(from, to)
    taken &= taken - 1
  }
}

fn Scattered.rehash(edit self, bucket_count: Size) {
  before = replace(edit self, Scattered.new(bucket_count))
  before.each((index, value) => @add(index, hash_of(index), value))
}

// Indexes often go up in steps, and one multiplication would crowd some of those into few buckets.
inline fn hash_of(index: Int) -> u64 {
  product = u64.wrap(index) *% 0x9e37_79b9_7f4a_7c15
  (product ^ (product >> 32)) *% 0xd6e8_feb8_6659_fd93
}

inline fn fingerprint(hash: u64) -> u64 { ((hash >> 24) & 0x7f) | 0x80 }

// Sets the top bit of each byte that's zero, and clears every other bit.
inline fn zero_bytes(word: u64) -> u64 { ~(((word & ~top_bits) + ~top_bits) | word) & top_bits }

// Returns the place in a bucket that the lowest bit of a mask stands for.
inline fn first_place(bucket: Size, mask: u64) -> Size {
  bucket * bucket_size + mask.trailing_zeros() / 8
}
