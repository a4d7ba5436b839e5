// All of a machine's arrays, and the sites that they came from. Arrays that can't be reached any
// more are freed by marking and sweeping.

import bitset { BitSet }

import ../engine/operators { is_equal }
import ../value { ArrayId, Type, Value }
import ../word { value_of }
import ./additions { Additions }
import ./array { Array }
import ./bulk { Steps }
import ./cells { Cells }
import ./counting { count_below, count_stops_at, index_limit }
import ./holey { Index, Length }
import ./marks { Marks }
import ./next { are_next, is_first, is_next, is_previous }
import ./outliers { Element }
import ./runs { Piece }
import ./scattered { lookahead }
import ./short { Short }
import ./site { Site }
import ./storage { Storage }
import ./values { Values }

// Weight is a rough measure of memory, in words. The quick ways to store count 1 for each element.
const array_weight = 8

// A collection waits until this much weight has been added, or as much as the last one kept if
// that's more. So its cost is in proportion to the work that the script has done.
const min_allowance = 1 << 16

// A slot that reaches this generation isn't used again, since starting over would revive old ids.
const last_generation: u32 = 0xffff_ffff

// What the host's arrays have for a site. An optional would make each slot a fifth larger.
const no_site: u32 = 0xffff_ffff

// The generation goes up when the slot is freed and again when it's reused, so it's odd while the
// slot is vacant. No id has an odd one.
type Slot { array: Array, site: u32, generation: u32 }

fn Slot.is_vacant(self) -> Bool { @generation % 2 == 1 }

pub type Heap {
  slots: List<Slot> = [],
  vacant: List<u32> = [],
  // How many times the host is keeping the array in each slot, for those that it keeps at all.
  kept: Map<u32, Int> = Map(),
  // The weight that can still be added before a collection is due.
  allowance: Int = min_allowance,
  pub readonly sites: List<Site>,
  pub readonly array_count: Int = 0,
}
  claim are_vacant(@vacant, @slots)
  claim every _, count in @kept { count > 0 }
  claim every pub method { @has_forgotten_nothing(old self) }

pub fn Heap.new(site_count: Size) -> Heap { Heap { sites: List.filled(site_count, Site.new()) } }

// Creates an empty array. One that the host asks for has no site, and starts as bytes.
pub inline fn Heap.create(edit self, site: u32?) -> ArrayId {
  claim @has_added(old self, result) and @array_at(result).length() == 0
  claim @array_at(result).storage() == (old self).start_for(site)
  claim @site_number(result) == (site else no_site)
  claim @has_learned_nothing(old self)

  storage = if site is some(number) { @sites[number].create() } else { :bytes }
  @add(site else no_site, Short.new(storage))
}

// Does as `create` and then a `push` of each value would.
pub inline fn Heap.create_from(
  edit self,
  site: u32,
  count: Size,
  value_at: fn(Int) -> Value,
) -> ArrayId {
  spec learned = (old self).start_for(site)

  claim @has_added(old self, result) and @array_at(result).length() == count
  claim every at in 0..count { identical(@array_at(result).value_at(at), value_at(at)) }
  claim @site_number(result) == site

  // It starts with its site's storage, so values that fit that cost no conversion.
  claim if every at in 0..count { value_at(at) is :gap or learned.fits(value_at(at)) } {
    @array_at(result).storage() == learned and @has_learned_nothing(old self)
  }

  if Short.of(@sites[site].storage, count, value_at) is some(short) {
    _ = @sites[site].create()
    @allowance -= count
    return @add(site, short)
  }

  id = @create(site)
  for position in 0..count {
    invariant @has_added(old self, id) and @array_at(id).length() == position
    invariant every at in 0..position { identical(@array_at(id).value_at(at), value_at(at)) }

    _ = @push(id, value_at(position))
  }

  id
}

inline fn Heap.add(edit self, site: u32, short: Short) -> ArrayId {
  claim @has_added(old self, result) and identical(@array_at(result), Array.of_short(short))
  claim @site_number(result) == site and identical(@sites, old @sites)

  @allowance -= array_weight
  @array_count += 1
  if @vacant.pop() is some(number) {
    edit slot = @slots[number]
    slot = Slot { array: Array.of_short(short), site, generation: slot.generation + 1 }
    return ArrayId { slot: number, generation: slot.generation }
  }

  number = u32.of(@slots.size) else panic("2^32 arrays would take hundreds of gigabytes")
  @slots.push(Slot { array: Array.of_short(short), site, generation: 0 })
  ArrayId { slot: number, generation: 0 }
}

// The other methods trust their ids, so one that comes from the host has to pass this first.
pub fn Heap.has(self, id: ArrayId) -> Bool {
  @slots.get(id.slot) is some(slot) and slot.generation == id.generation and not slot.is_vacant()
}

pub inline fn Heap.array(self, id: ArrayId) -> read Array { @slots[id.slot].array }

// The same for claims, which need an answer for any id.
pub spec fn Heap.array_at(self, id: ArrayId) -> Array {
  if id.slot < @slots.size { @slots[id.slot].array } else { Array.new(:bytes) }
}

pub inline fn Heap.prefetch(self, id: ArrayId) { @slots.prefetch(id.slot) }

pub fn Heap.site_of(self, id: ArrayId) -> u32? {
  site = @slots[id.slot].site
  if site == no_site { none } else { site }
}

pub inline fn Heap.first_from(edit self, id: ArrayId, from: Length) -> Element? {
  claim @has_only_read(old self, id) and is_next(at => @array_at(id).has(at), from, result?.index)
  claim if result is some(found) { identical(found.value, @array_at(id).value_at(found.index)) }

  @slots[id.slot].array.first_from(from)
}

pub inline fn Heap.last_before(edit self, id: ArrayId, end: Length) -> Element? {
  claim @has_only_read(old self, id)
  claim is_previous(at => @array_at(id).has(at), end, result?.index)
  claim if result is some(found) { identical(found.value, @array_at(id).value_at(found.index)) }

  @slots[id.slot].array.last_before(end)
}

pub fn Heap.list_indexes(edit self, id: ArrayId, from: Length, edit out: [Int]) -> Size {
  claim @has_only_read(old self, id) and are_next(at => @array_at(id).has(at), from, out, result)

  @slots[id.slot].array.list_indexes(from, edit out)
}

pub fn Heap.find(edit self, id: ArrayId, from: Length, to: Length, wanted: Value) -> Int? {
  claim @has_only_read(old self, id)
  claim is_first(at => is_equal(@array_at(id).value_at(at), wanted), from, to, result)

  @slots[id.slot].array.find(from, to, wanted)
}

// Copies the elements of a range, without its gaps.
pub fn Heap.gather(edit self, id: ArrayId, from: Length, to: Length) -> Cells {
  spec array = (old self).array_at(id)

  claim every value: Value {
    value is :gap or result.times_below(result.count(), value) == array.times_in(from, to, value)
  }

  claim @has_only_read(old self, id)

  var piece = Piece.new()
  @slots[id.slot].array.copy_range(from, to, 0, edit piece)
  prove every value: Value {
    if value is not :gap {
      count_below(index_limit, at => piece.holds(at, value)) == array.times_in(from, to, value)
    }
  } by {
    count_stops_at(to, index_limit, at => piece.holds(at, value))
  }

  piece.into_cells()
}

pub inline fn Heap.set(edit self, id: ArrayId, index: Index, value: Value) {
  spec before = (old self).array_at(id)

  claim @array_at(id).has_stored(before, index, value)
  claim @has_widened_as_needed(old self, id) and @array_at(id).has_skipped_gap(before, index)
  claim @has_changed_only(old self, id) and @has_told_site(old self, id)
  claim @has_kept_quiet(old self, id) and @has_heeded_site(old self, id)

  edit array = @slots[id.slot].array
  if array.try_replace(index, value) { return }
  @allowance -= 1
  if index == array.length() and array.try_push(value) { return }
  @change(id, (edit changed) => changed.set(index, value))
}

// Returns false if the array already has the greatest length that there is.
pub inline fn Heap.push(edit self, id: ArrayId, value: Value) -> Bool {
  spec before = (old self).array_at(id)
  spec end = before.length()

  claim result == (end < Int.max_value())
  claim if result {
    @array_at(id).has_stored(before, end, value)
  } else {
    @array_at(id).is_same_as(before)
  }

  claim @has_widened_as_needed(old self, id)
  claim if result { @array_at(id).has_skipped_gap(before, end) }
  claim @has_changed_only(old self, id) and @has_told_site(old self, id)
  claim @has_kept_quiet(old self, id) and @has_heeded_site(old self, id)

  @allowance -= 1
  if @slots[id.slot].array.try_push(value) { return true }
  index = Index.of(@array(id).length()) else return false
  @change(id, (edit changed) => changed.set(index, value))
  true
}

pub fn Heap.resize(edit self, id: ArrayId, length: Length) {
  spec before = (old self).array_at(id)

  claim @array_at(id).has_resized(before, length) and @has_widened_as_needed(old self, id)
  claim @has_changed_only(old self, id) and @has_told_site(old self, id)
  claim @has_kept_quiet(old self, id) and @has_heeded_site(old self, id)

  @change(id, (edit array) => array.resize(length))
}

// Stores one value at each index of a range, or removes their elements if it's a gap.
pub fn Heap.fill(edit self, id: ArrayId, from: Length, to: Length, value: Value) {
  require from <= to, value is :gap or to - from <= 1 << 56
  claim @array_at(id).has_overwritten((old self).array_at(id), from, to, _ => value)
  claim @has_changed_only(old self, id) and @has_told_site(old self, id)

  if value is :gap { return @overwrite(id, from, to, :bytes([])) }
  @overwrite(id, from, to, :repeated(value, to - from))
}

// Puts values at the start of a range, and gaps in the rest of it, for a fill or a sort.
pub fn Heap.overwrite(edit self, id: ArrayId, from: Length, to: Length, values: Values) {
  proved require values.has_no_gaps()
  require values.count() <= to - from

  claim @array_at(id).has_overwritten((old self).array_at(id), from, to, at => values.value_at(at))
  claim @has_changed_only(old self, id) and @has_told_site(old self, id)

  if from < to {
    @change(id, (edit array) => array.overwrite(from, to, values))
  }
}

// Creates an array that has the elements and gaps of a range of another.
pub fn Heap.slice(edit self, site: u32?, source: ArrayId, from: Length, to: Length) -> ArrayId {
  claim if (old self).has(source) {
    @array_at(result).is_slice_of((old self).array_at(source), from, to)
  }

  claim @has(result) and not (old self).has(result) and identical(@kept, old @kept)
  claim every other: ArrayId {
    if (old self).has(other) {
      @has(other) and @array_at(other).is_same_as((old self).array_at(other))
    }
  }

  claim @site_number(result) == (site else no_site)

  id = @create(site)
  @splice_part(id, 0, 0, source, from, to)
  id
}

// Replaces a range of an array with all of another, which may be the same one.
pub fn Heap.splice(edit self, id: ArrayId, start: Length, end: Length, source: ArrayId) {
  spec second = (old self).array_at(source)

  claim @array_at(id)
    .has_spliced((old self).array_at(id), start, end, second.length(), at => second.value_at(at))
  claim @has_changed_elements_only(old self, id) and @has_told_site(old self, id)

  length = @array(source).length()
  if source.slot != id.slot { return @splice_part(id, start, end, source, 0, length) }
  @splice_array(id, start, end, copy @array(id))
}

// The same with an array that's not in the heap.
pub fn Heap.splice_array(edit self, id: ArrayId, start: Length, end: Length, take source: Array) {
  claim @array_at(id).has_spliced(
    (old self).array_at(id),
    start,
    end,
    (old source).length(),
    at => (old source).value_at(at),
  )
  claim @has_changed_only(old self, id) and @has_told_site(old self, id)

  @change(id, (edit array) => array.splice(start, end, edit source, 0, source.length()))
}

// The source is out of its slot meanwhile, so that it can be read as another slot is edited.
fn Heap.splice_part(
  edit self,
  id: ArrayId,
  start: Length,
  end: Length,
  source: ArrayId,
  from: Length,
  to: Length,
) {
  require source.slot != id.slot
  spec second = (old self).array_at(source)

  claim @array_at(id)
    .has_spliced((old self).array_at(id), start, end, to - from, at => second.value_at(from + at))
  claim @has_changed_elements_only(old self, id) and @has_told_site(old self, id)
  claim @has_forgotten_nothing(old self)

  var lent = replace(edit @slots[source.slot].array, Array.new(:bytes))
  @change(id, (edit array) => array.splice(start, end, edit lent, from, to))
  @slots[source.slot].array = lent
}

// Shortens an array by one, and returns what was at its end, or a gap if it's empty.
pub inline fn Heap.pop(edit self, id: ArrayId) -> Value {
  spec before = (old self).array_at(id)

  claim identical(result, before.value_at(before.length() - 1))
  claim @array_at(id).has_resized(before, max(before.length() - 1, 0))
  claim @has_widened_as_needed(old self, id)
  claim @has_changed_only(old self, id) and @has_told_site(old self, id)
  claim @has_kept_quiet(old self, id) and @has_heeded_site(old self, id)

  if @slots[id.slot].array.try_pop() is some(last) { return last }
  length = @array(id).length()
  if length == 0 { return :gap }
  last = @array(id).get(length - 1)
  @resize(id, length - 1)
  last
}

// These three do as `push` or `set` would for each word in turn.
pub inline fn Heap.push_all(edit self, id: ArrayId, kind: Type, words: [Int]) {
  spec before = (old self).array_at(id)

  claim @array_at(id).has_stored_run(before, before.length(), kind, words)
  claim @has_changed_only(old self, id) and @has_told_site(old self, id)

  @set_run(id, @array(id).length(), kind, words)
}

pub fn Heap.set_run(edit self, id: ArrayId, from: Index, kind: Type, words: [Int]) {
  claim @array_at(id).has_stored_run((old self).array_at(id), from, kind, words)
  claim @has_changed_only(old self, id) and @has_told_site(old self, id)

  var done = 0
  while done < words.size {
    invariant @array_at(id).has_stored_run((old self).array_at(id), from, kind, words[..done])

    if from + done == @array(id).cell_count() {
      count = @slots[id.slot].array.append_words(kind, words[done..])
      @allowance -= count
      done += count
      if done == words.size { break }
    }

    @set(id, from + done, value_of(kind, words[done]))
    done += 1
  }
}

pub fn Heap.set_all(edit self, id: ArrayId, indexes: [Int], kind: Type, words: [Int]) {
  require indexes.size == words.size
  claim @array_at(id).has_stored_each((old self).array_at(id), indexes, kind, words, words.size)
  claim @has_changed_only(old self, id) and @has_told_site(old self, id)

  var done = 0
  while done < words.size {
    invariant 0 <= done <= words.size and are_vacant(@vacant, @slots)
    invariant @array_at(id).has_stored_each((old self).array_at(id), indexes, kind, words, done)

    edit array = @slots[id.slot].array
    if indexes[done] < array.cell_count() {
      count = array.replace_words(indexes[done..], kind, words[done..])
      proof bulk.stores_carry_on(indexes, done, count)
      done += count
      prove array.has_stored_each((old self).array_at(id), indexes, kind, words, done)
      if done == words.size { break }
    } else if array.form is :holey(holey) and indexes.get(done + lookahead) is some(later) {
      holey.prefetch(later)
    }

    @set(id, indexes[done], value_of(kind, words[done]))
    done += 1
  }
}

// Makes the first few additions, of which there has to be at least one, and returns how many.
pub fn Heap.add_words(edit self, id: ArrayId, additions: Additions) -> Size {
  spec earlier = (old self).array_at(id)

  claim result <= additions.indexes.size and @has_changed_only(old self, id)
  claim @array_at(id).length() == earlier.length() and @array_at(id).storage() == earlier.storage()
  claim every k in 0..result { 0 <= additions.indexes[k] < earlier.length() }
  claim every at: Int {
    additions.turn(result, at, earlier.value_at(at), @array_at(id).value_at(at))
  }

  edit array = @slots[id.slot].array
  before = array.weight()
  count = array.add_words(additions)
  @allowance -= array.weight() - before
  count
}

// Replaces evenly spaced elements with one value, for a batch, or returns false and changes nothing
// if more is needed.
pub fn Heap.try_replace_steps(edit self, id: ArrayId, steps: Steps, value: Value) -> Bool {
  claim @has_changed_only(old self, id)
  claim if result {
    @array_at(id).has_replaced_steps((old self).array_at(id), steps, value)
  } else {
    @array_at(id).is_same_as((old self).array_at(id))
  }

  @slots[id.slot].array.try_replace_steps(steps, value)
}

// Every change that might convert an array or give it gaps goes through here, so that its site
// hears of it, and what it adds counts toward the next collection.
fn Heap.change(edit self, id: ArrayId, apply: fn(edit Array)) {
  edit slot = @slots[id.slot]
  before = slot.array.storage()
  had_elements = slot.array.cell_count() > 0
  weight = slot.array.weight()
  apply(edit slot.array)
  @allowance -= max(slot.array.weight() - weight, 0)
  if slot.array.storage() == before or slot.site == no_site { return }
  edit site = @sites[slot.site]

  // An array that was emptied of floats starts over as bytes, which its site may know won't do.
  // This is the only way that a site affects an array once it's created, and `may_heed_site` has to
  // foresee it, so change the two together.
  if slot.array.storage() is :bytes and site.rules_out_bytes() { slot.array.widen_to_ints() }
  site.learn(slot.array.storage(), had_elements)
}

// Whether `change` may leave another storage after stores of this type, if the array's site learns
// something first. Batches rely on it to reorder their stores. Only floats can go back to bytes:
// those that have no cells, or that lose them and let outliers in.
pub fn Heap.may_heed_site(self, id: ArrayId, kind: Type) -> Bool {
  array = @array(id)
  array.storage() is :floats
    and (if kind is :gap {
      array.outlier_count() > 0
    } else {
      kind is :int and array.cell_count() == 0
    })
    and @site_of(id) is some(site)
    and not @sites[site].rules_out_bytes()
}

// Stops an array from being freed until it has been released as many times as it was kept.
pub fn Heap.keep(edit self, id: ArrayId) {
  claim @has_kept(old self, id, 1) and @times_kept(id) > 0

  @kept.get_or_insert(id.slot, 0) += 1
}

// Returns false if the array wasn't being kept.
pub fn Heap.release(edit self, id: ArrayId) -> Bool {
  claim result == ((old self).times_kept(id) > 0) and @has_kept(old self, id, -Int(result))

  edit count = @kept.get(id.slot) else return false
  count -= 1
  if count == 0 { _ = @kept.swap_remove(id.slot) }
  true
}

pub fn Heap.is_collection_due(self) -> Bool { @allowance < 0 }

// Frees every array that can't be reached from the roots or from a kept array.
pub fn Heap.collect(edit self, roots: [Value]) {
  claim @has_spared_reachable(old self, roots)
  claim every id: ArrayId {
    if @has(id) { @has_spared(old self, id) }
  }

  claim identical(@kept, old @kept) and identical(@sites, old @sites)

  (marks, live_weight) = @mark(roots)
  @sweep(marks.reached)
  @allowance = max(min_allowance, live_weight + roots.size + @slots.size)
}

// Also returns the weight of the arrays that it reaches. It keeps a list and doesn't recurse,
// because a script can nest arrays to any depth.
fn Heap.mark(self, roots: [Value]) -> (Marks, Int) {
  claim @has_marked(result.0, roots) and result.0.pending.is_empty()

  var marks = Marks.new(), weight = 0
  for number, _ in @kept {
    invariant marks.adds_to(Marks.new())
    invariant every slot: u32 {
      marks.reached.has(slot) or _rest.has(slot) or not @kept.has(slot)
    }

    marks.reach_slot(number)
  }

  marks.reach_all(roots)
  while marks.take_pending() is some(number) {
    invariant @has_marked(marks, roots)

    // Arrays that are kept together were often made together, and the last is taken first.
    @slots.prefetch(Int(number) - 4 * lookahead)
    array = @slots[number].array
    weight += array_weight + array.weight()
    array.mark_children(edit marks)
  }

  (marks, weight)
}

fn Heap.sweep(edit self, reached: BitSet) {
  claim @has_swept(old self, reached)
  claim every number, slot in @slots { reached.has(number) or slot.is_vacant() }

  already_vacant = @vacant.size
  for number in 0..@slots.size {
    if reached.has(number) { continue }
    edit slot = @slots[number]
    if slot.is_vacant() { continue }
    slot.array = Array.new(:bytes)
    slot.generation += 1
    if slot.generation < last_generation { @vacant.push(u32(number)) }
    @array_count -= 1
  }

  @vacant[already_vacant..].reverse()  // The lowest slots will be reused first.
}

// The claims above compare the heap with what it was before, in these terms.

// No slot is handed out twice, or while it has an array.
spec fn are_vacant(vacant: [u32], slots: [Slot]) -> Bool {
  every at, number in vacant {
    number < slots.size
      and slots[number].is_vacant()
      and slots[number].generation < last_generation
      and every earlier in 0..at { vacant[earlier] != number }
  }
}

// Whether an array is still there, and just as it was.
pub spec fn Heap.has_spared(self, before: Heap, id: ArrayId) -> Bool {
  before.has(id)
    and @has(id)
    and identical(@array_at(id), before.array_at(id))
    and @site_number(id) == before.site_number(id)
}

// The same for a value, if it's an array that was there.
pub spec fn Heap.has_spared_any(self, before: Heap, value: Value) -> Bool {
  if value is :array(id) and before.has(id) { @has_spared(before, id) } else { true }
}

// It has spared the roots, the kept arrays, and any array that's held by one which it spared.
pub spec fn Heap.has_spared_reachable(self, before: Heap, roots: [Value]) -> Bool {
  (every root in roots { @has_spared_any(before, root) })
    and (every id: ArrayId { @has_spared(before, id) or not before.is_kept(id) })
    and every id: ArrayId {
      not @has_spared(before, id)
        or every at: Int { @has_spared_any(before, before.array_at(id).value_at(at)) }
    }
}

// How many more times an array has been kept than released.
pub spec fn Heap.times_kept(self, id: ArrayId) -> Int { @kept.get(id.slot) else 0 }

pub spec fn Heap.has_kept(self, before: Heap, id: ArrayId, change: Int) -> Bool {
  identical(@slots, before.slots) and every other: ArrayId {
    @times_kept(other) == before.times_kept(other) + if other.slot == id.slot { change } else { 0 }
  }
}

pub spec fn Heap.is_kept(self, id: ArrayId) -> Bool { @has(id) and @times_kept(id) > 0 }

// All that has been reached is pending, or has had its children reached too.
spec fn Heap.has_marked(self, marks: Marks, roots: [Value]) -> Bool {
  (every root in roots { marks.has_reached(root) }) and every number: u32 {
    (marks.reached.has(number) or not @kept.has(number))
      and (not marks.reached.has(number)
        or marks.is_pending(number)
        or number >= @slots.size
        or every at: Int { marks.has_reached(@slots[number].array.value_at(at)) })
  }
}

spec fn Heap.has_swept(self, before: Heap, reached: BitSet) -> Bool {
  identical(@kept, before.kept)
    and identical(@sites, before.sites)
    and @slots.size == before.slots.size
    and every number, slot in @slots {
      identical(slot, before.slots[number]) or (slot.is_vacant() and not reached.has(number))
    }
}

pub spec fn Heap.has_added(self, before: Heap, id: ArrayId) -> Bool {
  @has(id) and not before.has(id) and identical(@kept, before.kept) and every other: ArrayId {
    if before.has(other) { other.slot != id.slot and @has_spared(before, other) }
  }
}

pub spec fn Heap.has_changed_only(self, before: Heap, id: ArrayId) -> Bool {
  @slots.size == before.slots.size
    and identical(@kept, before.kept)
    and every number, slot in @slots {
      earlier = before.slots[number]
      slot.generation == earlier.generation
        and slot.site == earlier.site
        and (number == id.slot or identical(slot.array, earlier.array))
    }
}

// The same, except that another array may have been read, which can change its bookkeeping.
pub spec fn Heap.has_changed_elements_only(self, before: Heap, id: ArrayId) -> Bool {
  @slots.size == before.slots.size
    and identical(@kept, before.kept)
    and every number, slot in @slots {
      earlier = before.slots[number]
      slot.generation == earlier.generation
        and slot.site == earlier.site
        and (number == id.slot or slot.array.is_same_as(earlier.array))
    }
}

pub spec fn Heap.has_only_read(self, before: Heap, id: ArrayId) -> Bool {
  @has_changed_only(before, id) and @array_at(id).is_same_as(before.array_at(id))
}

spec fn Heap.site_number(self, id: ArrayId) -> u32 { @slots.get(id.slot)?.site else no_site }

// A site that has learned ints or mixed still starts its arrays at least that wide.
spec fn Heap.has_forgotten_nothing(self, before: Heap) -> Bool {
  @sites.size == before.sites.size and every number, site in @sites {
    learned = before.sites[number].storage
    learned is :bytes | :floats or site.storage.covers(learned)
  }
}

spec fn Heap.start_for(self, site: u32?) -> Storage {
  if site is some(number) and number < @sites.size { @sites[number].storage } else { :bytes }
}

spec fn Heap.has_learned_nothing(self, before: Heap) -> Bool {
  @sites.size == before.sites.size and every number, site in @sites {
    site.storage == before.sites[number].storage
      and site.conversions == before.sites[number].conversions
  }
}

// If the array has turned into ints or mixed, its site's next array will start at least that wide.
pub spec fn Heap.has_told_site(self, before: Heap, id: ArrayId) -> Bool {
  became = @array_at(id).storage()
  site = @site_number(id)
  site == no_site
    or became == before.array_at(id).storage()
    or became is :bytes | :floats
    or (@sites.get(site) is some(learned) and learned.storage.covers(became))
}

// The array has the narrowest storage that it could, unless that would be a step from floats back
// to bytes and its site has learned ints.
pub spec fn Heap.has_widened_as_needed(self, before: Heap, id: ArrayId) -> Bool {
  array = @array_at(id)
  array.is_widened_as_needed(before.array_at(id))
    or (before.has_learned_ints(id)
      and before.array_at(id).storage() is :floats
      and not array.cells_would_fit(:floats)
      and array.storage() is :ints)
}

// If its site knows that bytes won't do, the array hasn't gone back to them, only to be converted.
spec fn Heap.has_heeded_site(self, before: Heap, id: ArrayId) -> Bool {
  @array_at(id).storage() is not :bytes
    or before.array_at(id).storage() is :bytes
    or not before.has_learned_ints(id)
}

spec fn Heap.has_learned_ints(self, id: ArrayId) -> Bool {
  number = @site_number(id)
  number != no_site and @sites.get(number) is some(site) and site.storage.covers(:ints)
}

// The sites only hear of a change of storage.
spec fn Heap.has_kept_quiet(self, before: Heap, id: ArrayId) -> Bool {
  @array_at(id).storage() != before.array_at(id).storage() or identical(@sites, before.sites)
}
