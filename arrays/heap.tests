import random

import ../value { type_of }
import ./samples { is_same, tricky_values }

pub fn set_allowance(edit heap: Heap, weight: Int) { heap.allowance = weight }

fn Heap.create_with(edit self, site: u32, values: [Value]) -> ArrayId {
  id = @create(site)
  for index, value in values { @set(id, index, value) }
  id
}

test "a site's later arrays skip the conversion, and other sites aren't affected" {
  var heap = Heap.new(2)
  for _ in 0..5 { _ = heap.create_with(0, [:int(1), :int(1000)]) }
  expect heap.sites[0].conversions == 1 and heap.sites[0].arrays_created == 5
  expect heap.array(heap.create(0)).storage() == :ints
  expect heap.array(heap.create(1)).storage() == :bytes
}

test "a site learns floats without any conversion" {
  var heap = Heap.new(1)
  _ = heap.create_with(0, [:float(0.5)])
  expect heap.array(heap.create(0)).storage() == :floats and heap.sites[0].conversions == 0
}

test "a site that makes both integer and float arrays keeps them narrow" {
  var heap = Heap.new(1)
  for _ in 0..5 {
    floats = heap.create_with(0, [:float(0.5)])
    ints = heap.create_with(0, [:int(1), :int(1000)])
    expect heap.array(floats).storage() == :floats and heap.array(ints).storage() == :ints
  }

  expect heap.sites[0].conversions == 1
}

test "an older array doesn't make its site forget" {
  var heap = Heap.new(1)
  older = heap.create_with(0, [:int(1)])
  _ = heap.create_with(0, [:int(1), :bool(true)])
  heap.set(older, 1, :int(1000))
  expect heap.array(older).storage() == :ints and heap.sites[0].storage == :mixed
}

test "a site learns from the outliers that join an array, and not before" {
  var heap = Heap.new(1)
  id = heap.create(0)
  heap.set(id, 199, :int(1000))
  expect heap.sites[0].storage == :bytes
  for index in reverse 0..199 { heap.set(id, index, :int(1)) }
  expect heap.sites[0].storage == :ints
}

test "a site that fills one array at a time converts at most twice" (arrays: List<List<u8>>) {
  var heap = Heap.new(1)
  for picks in arrays {
    _ = heap.create_with(0, picks.map(pick => tricky_values[Int(pick) % tricky_values.size]))
  }

  expect heap.sites[0].conversions <= 2
}

// Leaves an array with no cells, a few or many, and perhaps with outliers that could join them.
fn Heap.create_in_each_form(edit self) -> ArrayId {
  id = @create(0)
  near = each(Value.int(1), :float(0.5))
  @set(id, 0, near)
  @resize(id, 0)
  for index in 0..each(0, 1, 30) { @set(id, index, near) }
  if each(false, true) {
    @set(id, 5000, :int(1))
    for index in 101..150 { @set(id, index, :int(1)) }
  }

  id
}

test "what a site learns changes no array's storage, except where may_heed_site says so" {
  var heap = Heap.new(1)
  id = heap.create_in_each_form()
  value = each(Value.gap, :int(1), :int(1000), :float(0.5), :bool(true))
  if heap.may_heed_site(id, type_of(value)) { return }
  var taught = copy heap
  taught.sites[0].learn(each(Storage.floats, :ints, :mixed), had_elements: false)
  for index in List.filled_by(100, at => at) + [5000] {
    heap.set(id, index, value)
    taught.set(id, index, value)
    expect heap.array(id).storage() == taught.array(id).storage()
  }
}

// Fills a new array and empties it a few times, in several ways, with one kind of value each time.
fn Heap.fill_and_empty(edit self, seed: u64) {
  var rng = random.new(seed)
  id = @create(0)
  for _ in 0..1 + rng.below(4) {
    kind = rng.below(2)
    values: List<Value> = if kind == 0 { [:float(0.5)] } else { [:int(1), :int(1), :int(1000)] }
    count = rng.choice([1, 3, 10, 100]) else 0
    is_backward = rng.below(2) == 0
    for n in 0..count {
      @set(id, if is_backward { count - n } else { n }, rng.choice(values) else :gap)
    }

    match rng.below(7) {
      0 | 1 => @resize(id, 0)
      2 | 3 => while @array(id).length() > 0 { _ = @pop(id) }
      4 | 5 => for index in 0..@array(id).length() { @set(id, index, :gap) }
      else => {}
    }
  }
}

test "an array that's treated just as its site's last one was is never converted" (seed: u64) {
  var heap = Heap.new(1)
  heap.fill_and_empty(seed)
  conversions = heap.sites[0].conversions
  heap.fill_and_empty(seed)
  expect heap.sites[0].conversions == conversions
}

test "a collection keeps what's reachable, through cells and outliers, and frees cycles" {
  var heap = Heap.new(1)
  near = heap.create_with(0, [:int(1)])
  far = heap.create_with(0, [:int(2)])
  root = heap.create_with(0, [:array(near)])
  heap.set(near, 1 << 40, :array(far))
  cycle = heap.create(0)
  heap.set(cycle, 0, :array(cycle))
  heap.collect([:int(3), :array(root)])
  expect [near, far, root].all(id => heap.has(id)) and not heap.has(cycle)
  expect heap.array(far).get(0) == :int(2) and heap.array_count == 3
}

test "an array isn't kept alive by a cell that has become a gap" {
  var heap = Heap.new(1)
  child = heap.create(0)
  parent = heap.create_with(0, [:array(child), :int(1)])
  heap.set(parent, 0, :gap)
  heap.collect([:array(parent)])
  expect not heap.has(child)
}

test "a freed array isn't mistaken for the one that takes its slot" {
  var heap = Heap.new(1)
  freed = heap.create_with(0, [:int(1)])
  heap.collect([])
  fresh = heap.create(0)
  expect fresh.slot == freed.slot and heap.has(fresh) and not heap.has(freed)
  expect heap.array(fresh).length() == 0
}

test "a slot is retired before its generation can wrap around" {
  var heap = Heap.new(1)
  _ = heap.create(0)
  heap.slots[0].generation = last_generation - 1
  heap.collect([])
  expect heap.create(0).slot == 1
}

test "an array that was kept twice has to be released twice" {
  var heap = Heap.new(1)
  id = heap.create(0)
  heap.keep(id)
  heap.keep(id)
  expect heap.release(id)
  heap.collect([])
  expect heap.has(id)
  expect heap.release(id)
  expect not heap.release(id)
  heap.collect([])
  expect not heap.has(id)
}

test "creating an array from values is the same as pushing them" (literals: List<List<u8>>) {
  var heap = Heap.new(1), plain = Heap.new(1)
  for picks in literals.first_items(8) {
    values = picks.first_items(4).map(pick => tricky_values.get(Int(pick) % 20) else :gap)
    array = heap.array(heap.create_from(0, values.size, position => values[position]))
    expected = plain.array(plain.create_with(0, values))
    expect array.storage() == expected.storage() and array.length() == values.size
    expect List.filled_by(values.size, at => is_same(array.get(at), values[at])).all(ok => ok)
    expect heap.sites == plain.sites
  }
}
