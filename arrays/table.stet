// A hash table in which an index can only be in one bucket, of eight places.
// outliers.stet shows where this fits in.

import ../value { Value }
import ./bucket { Bucket, bucket_size, emptied, never_used }
import ./cells { Cells }
import ./marks { Marks }
import ./storage { Storage }

// Only proofs have `places`, which says where each index is.
pub type Table {
  buckets: List<Bucket>,
  indexes: List<Int>,
  values: Cells,
  places: ProofOnly<SpecMap<Int, Int>>,
}
  claim @buckets.size > 0
    and @indexes.size == @buckets.size * 8
    and @values.count() == @indexes.size
  claim is_laid_out(@buckets, @indexes, @places, 0)

pub fn Table.new(bucket_count: Size, storage: Storage) -> Table {
  require bucket_count > 0
  claim every at: Int { result.place_of(at) is none and result.value_at(at) is :gap }

  var values = Cells.new(storage)
  values.resize(bucket_count * bucket_size)
  Table {
    buckets: List.filled(bucket_count, Bucket.new()),
    indexes: List.filled(bucket_count * bucket_size, 0),
    values,
    places: proof_only(SpecMap<Int, Int>()),
  }
}

pub fn Table.bucket_count(self) -> Size { @buckets.size }
pub inline fn Table.storage(self) -> Storage { @values.storage() }
pub inline fn Table.weight(self) -> Int { @buckets.size + @indexes.size + @values.weight() }

pub inline fn Table.bucket_of(self, index: Int) -> Size {
  bucket_for(hash_of(index), @buckets.size)
}

pub spec fn Table.place_of(self, index: Int) -> Int? { @places.get(index) }

pub spec fn Table.value_at(self, index: Int) -> Value {
  opaque

  claim (result is :gap) == (@place_of(index) is none)

  if @places.get(index) is some(place) { @values.get(place) else :gap } else { :gap }
}

pub inline fn Table.find(self, index: Int) -> Size? {
  claim result == @place_of(index)

  hash = hash_of(index)
  number = bucket_for(hash, @buckets.size)
  @indexes.prefetch(number * bucket_size)
  var candidates = @buckets[number].matching(fingerprint(hash))
  while candidates.pop_first() is some(offset) {
    invariant every at in 0..8 {
      if candidates.has(at) { @buckets[number].is_taken(at) }
    }

    invariant if @place_of(index) is some(place) { candidates.has(place - number * 8) }

    place = number * bucket_size + offset
    if @indexes[place] == index { return place }
  }

  none
}

// The three methods that take a place need one that `find` gave.
pub inline fn Table.value_in(self, place: Size) -> Value {
  claim every at: Int {
    if @place_of(at) == place { identical(result, @value_at(at)) }
  }

  @values.get(place) else panic("each place has a cell")
}

// Returns false, and changes nothing, if the cells would have to be converted.
pub inline fn Table.try_set(edit self, place: Size, value: Value) -> Bool {
  claim @has_same_places(old self) and (value is not :gap or not result)
  claim every at: Int {
    identical(
      @value_at(at),
      if result and @place_of(at) == place { value } else { (old self).value_at(at) },
    )
  }

  @values.try_set(place, value)
}

pub inline fn Table.set(edit self, place: Size, value: Value) {
  claim @has_same_places(old self)
  claim every at: Int {
    identical(@value_at(at), if @place_of(at) == place { value } else { (old self).value_at(at) })
  }

  store(edit @values, place, value)
}

pub proof fn Table.keeps_apart(self, a: Int, b: Int) {
  about @place_of(a), @place_of(b)
  claim if @place_of(a) is not none and @place_of(a) == @place_of(b) { a == b }
}

// Returns whether there was an element.
pub inline fn Table.remove(edit self, index: Int) -> Bool {
  claim result == ((old self).value_at(index) is not :gap) and @remembers(old self)
  claim every at: Int {
    identical(@value_at(at), if at == index { :gap } else { (old self).value_at(at) })
  }

  place = @find(index) else return false
  @buckets[place / bucket_size].set(place % bucket_size, emptied)
  @places = proof_only(@places.without(index))
  true
}

// Returns false, and changes nothing, if the index's bucket is full.
pub inline fn Table.try_add(edit self, index: Int, value: Value) -> Bool {
  proved require @value_at(index) is :gap
  claim @remembers(old self) and (result or @was_full_for(index))
  claim every at: Int {
    identical(@value_at(at), if result and at == index { value } else { (old self).value_at(at) })
  }

  hash = hash_of(index)
  number = bucket_for(hash, @buckets.size)
  offset = @buckets[number].free().first() else return false
  place = number * bucket_size + offset
  @buckets[number].set(offset, fingerprint(hash))
  @indexes[place] = index
  store(edit @values, place, value)
  @places = proof_only(@places.with_entry(index, place))
  true
}

// If this is false, the index's bucket has had room ever since the table last grew.
pub inline fn Table.may_have_refused(self, index: Int) -> Bool {
  claim result == @was_full_for(index)

  @buckets[@bucket_of(index)].may_have_been_full()
}

// Starts to load what a lookup of the index will read.
pub inline fn Table.prefetch(self, index: Int) {
  number = @bucket_of(index)
  @buckets.prefetch(number)
  @indexes.prefetch(number * bucket_size)
  @values.prefetch(number * bucket_size)
}

// Lists each index once, in no particular order, and leaves room for as many as the caller expects.
pub fn Table.list_indexes(self, capacity: Size) -> List<Int> {
  claim every at: Int { result.has(at) == (@value_at(at) is not :gap) }
  claim every j in 0..result.size {
    every i in 0..j { result[i] != result[j] }
  }

  var listed = List<Int>()
  listed.reserve_exact(capacity)
  for number, bucket in @buckets {
    invariant every at: Int {
      listed.has(at) == (@place_of(at) is some(place) and place < number * 8)
    }

    var taken = bucket.taken()
    while taken.pop_first() is some(offset) {
      invariant every at in 0..8 {
        if taken.has(at) { bucket.is_taken(at) }
      }

      invariant every at: Int {
        listed.has(at)
          == (@place_of(at) is some(place)
            and place < number * 8 + 8
            and not taken.has(place - number * 8))
      }

      invariant every j in 0..listed.size {
        every i in 0..j { listed[i] != listed[j] }
      }

      listed.push(@indexes[number * bucket_size + offset])
    }
  }

  listed
}

pub fn Table.mark_children(self, edit marks: Marks) {
  claim marks.adds_to(old marks) and every at: Int { marks.has_reached(@value_at(at)) }

  if @values.storage() is not :mixed { return }
  for number, bucket in @buckets {
    invariant every at: Int {
      if @place_of(at) is some(place) and place < number * 8 { marks.has_reached(@value_at(at)) }
    }

    var taken = bucket.taken()
    while taken.pop_first() is some(offset) {
      invariant every at: Int {
        if @place_of(at) is some(place)
            and place < number * 8 + 8
            and not taken.has(place - number * 8) {
          marks.has_reached(@value_at(at))
        }
      }

      marks.reach(@value_in(number * bucket_size + offset))
    }
  }
}

// Doubles the table in place. Bucket n splits into 2n and 2n + 1, so the last has to go first.
pub fn Table.grow(edit self) {
  claim every at: Int { identical(@value_at(at), (old self).value_at(at)) }

  bucket_count = @buckets.size
  @buckets.grow_by(bucket_count, Bucket.new())
  @indexes.grow_by(bucket_count * bucket_size, 0)
  @values.resize(@indexes.size)
  prove every hash: u64 {
    bucket_for(hash, @buckets.size) / 2 == bucket_for(hash, bucket_count)
  } by {
    bucket_splits(hash, bucket_count)
  }

  for number in reverse 0..bucket_count {
    invariant @buckets.size == bucket_count * 2
      and @indexes.size == @buckets.size * 8
      and @values.count() == @indexes.size
    invariant is_laid_out(@buckets, @indexes, @places, number)
    invariant has_same_values(@places, @values, old @places, old @values)

    split(edit @buckets, edit @indexes, edit @values, edit @places, number)
  }
}

inline fn split(
  edit buckets: [Bucket],
  edit indexes: [Int],
  edit values: Cells,
  edit places: ProofOnly<SpecMap<Int, Int>>,
  number: Size,
) {
  proved require number * 2 + 1 < buckets.size, indexes.size == buckets.size * 8
  proved require values.count() == indexes.size
  proved require is_laid_out(buckets, indexes, places, number + 1)
  claim values.count() == indexes.size and is_laid_out(buckets, indexes, places, number)
  claim has_same_values(places, values, old places, old values)

  var moving = replace(edit buckets[number], Bucket.new()).taken()
  while moving.pop_first() is some(offset) {
    invariant values.count() == indexes.size
    invariant has_same_values(places, values, old places, old values)

    // An element never moves further along its bucket, so it finds room, and covers no other.
    invariant every at in 0..8 {
      if moving.has(at) {
        not buckets[number * 2].is_taken(at) and not buckets[number * 2 + 1].is_taken(at)
      }
    }

    invariant every at in 0..8 {
      if moving.has(at) {
        not buckets[number].is_taken(at) and places.get(indexes[number * 8 + at]) == number * 8 + at
      }
    }

    invariant has_no_strays(buckets, indexes, places)
    invariant every index: Int {
      if places.get(index) is some(place) {
        if moving.has(place - number * 8) {
          indexes[place] == index and bucket_for(hash_of(index), buckets.size) / 2 == number
        } else {
          is_home(buckets, indexes, index, place, number)
        }
      }
    }

    from = number * bucket_size + offset
    index = indexes[from]
    hash = hash_of(index)
    half = bucket_for(hash, buckets.size)
    free = buckets[half].free().first() else panic("each half has room for all of them")
    to = half * bucket_size + free
    buckets[half].set(free, fingerprint(hash))
    indexes[to] = index
    values.copy_cell(from, to)
    places = proof_only(places.with_entry(index, to))
  }
}

inline fn store(edit values: Cells, place: Size, value: Value) {
  claim values.count() == (old values).count()
  claim value is not :gap
  claim every at: Int {
    identical(values.get(at), if at == place { some(value) } else { (old values).get(at) })
  }

  values.make_fit(value)
  if not values.try_set(place, value) { panic("the cells were just made to fit") }
}

// Indexes often go up in steps, and one multiplication would crowd some of those into few buckets.
inline fn hash_of(index: Int) -> u64 {
  product = u64.wrap(index) *% 0x9e37_79b9_7f4a_7c15
  (product ^ (product >> 32)) *% 0xd6e8_feb8_6659_fd93
}

inline fn bucket_for(hash: u64, bucket_count: Size) -> Size {
  claim result < bucket_count or bucket_count == 0

  Int(hash.mul_high(u64(bucket_count)))
}

inline fn fingerprint(hash: u64) -> u8 {
  claim result >= 0x80

  u8.wrap(hash >> 24) | 0x80
}

// The claims above are in these terms.

pub spec fn Table.was_full_for(self, index: Int) -> Bool {
  opaque

  @buckets[@bucket_of(index)].byte(7) != never_used
}

pub spec fn Table.remembers(self, before: Table) -> Bool {
  every at: Int {
    if before.was_full_for(at) { @was_full_for(at) }
  }
}

pub spec fn Table.has_same_places(self, before: Table) -> Bool {
  @remembers(before) and every at: Int { @place_of(at) == before.place_of(at) }
}

// While the table grows, the first `unsplit` buckets still have the indexes that they had before.
spec fn is_laid_out(
  buckets: [Bucket],
  indexes: [Int],
  places: SpecMap<Int, Int>,
  unsplit: Int,
) -> Bool {
  has_no_strays(buckets, indexes, places) and every index: Int {
    if places.get(index) is some(place) { is_home(buckets, indexes, index, place, unsplit) }
  }
}

spec fn has_no_strays(buckets: [Bucket], indexes: [Int], places: SpecMap<Int, Int>) -> Bool {
  indexes.size == buckets.size * 8 and every number in 0..buckets.size {
    every at in 0..8 {
      if buckets[number].is_taken(at) { places.get(indexes[number * 8 + at]) == number * 8 + at }
    }
  }
}

spec fn is_home(buckets: [Bucket], indexes: [Int], index: Int, place: Int, unsplit: Int) -> Bool {
  after_split = bucket_for(hash_of(index), buckets.size)
  number = if after_split / 2 < unsplit { after_split / 2 } else { after_split }
  0 <= place - number * 8 < 8
    and number < buckets.size
    and place < indexes.size
    and indexes[place] == index
    and buckets[number].byte(place - number * 8) == fingerprint(hash_of(index))
}

spec fn has_same_values(
  places: SpecMap<Int, Int>,
  values: Cells,
  old_places: SpecMap<Int, Int>,
  old_values: Cells,
) -> Bool {
  every index: Int {
    match (places.get(index), old_places.get(index)) {
      (some(place), some(old_place)) => identical(values.get(place), old_values.get(old_place))
      (none, none) => true
      else => false
    }
  }
}

proof fn bucket_splits(hash: u64, bucket_count: Size) {
  require bucket_count <= 1 << 48
  claim bucket_for(hash, bucket_count * 2) / 2 == bucket_for(hash, bucket_count)
}
