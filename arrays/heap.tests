import ./samples { tricky_values }

fn Heap.create_with(edit self, site: u32, values: [Value]) -> ArrayId {
  id = @create(site)
  for index, value in values { @set(id, index, value) }
  id
}

test "a site's later arrays skip the conversion, and other sites aren't affected" {
  var heap = Heap.new(2)
  for _ in 0..5 { _ = heap.create_with(0, [:int(1), :int(1000)]) }
  expect heap.sites[0].conversions == 1 and heap.sites[0].arrays_created == 5
  expect heap.array(heap.create(0)).storage() == :ints
  expect heap.array(heap.create(1)).storage() == :bytes
}

test "a site learns floats without any conversion" {
  var heap = Heap.new(1)
  _ = heap.create_with(0, [:float(0.5)])
  expect heap.array(heap.create(0)).storage() == :floats and heap.sites[0].conversions == 0
}

test "a site that makes both integer and float arrays keeps them narrow" {
  var heap = Heap.new(1)
  for _ in 0..5 {
    floats = heap.create_with(0, [:float(0.5)])
    ints = heap.create_with(0, [:int(1), :int(1000)])
    expect heap.array(floats).storage() == :floats and heap.array(ints).storage() == :ints
  }

  expect heap.sites[0].conversions == 1
}

test "an older array doesn't make its site forget" {
  var heap = Heap.new(1)
  older = heap.create_with(0, [:int(1)])
  _ = heap.create_with(0, [:int(1), :bool(true)])
  heap.set(older, 1, :int(1000))
  expect heap.array(older).storage() == :ints and heap.sites[0].storage == :mixed
}

test "a site learns from the outliers that join an array, and not before" {
  var heap = Heap.new(1)
  id = heap.create(0)
  heap.set(id, 199, :int(1000))
  expect heap.sites[0].storage == :bytes
  for index in reverse 0..199 { heap.set(id, index, :int(1)) }
  expect heap.sites[0].storage == :ints
}

test "a site that fills one array at a time converts at most twice" (arrays: List<List<u8>>) {
  var heap = Heap.new(1)
  for picks in arrays {
    _ = heap.create_with(0, picks.map(pick => tricky_values[Int(pick) % tricky_values.size]))
  }

  expect heap.sites[0].conversions <= 2
}
