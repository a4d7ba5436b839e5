// Workloads that each repeat one kind of operation, for as many elements as their size.

import morph/script {
  Function, Statement, array_of, assign, call, float, for_each, for_each_backward, function, gap,
  give_back, int, repeat_while, when,
}

import ./words { add, add_elements, each_index, i, n, one, x, xs, zero }
import ./workload { Workload }

pub fn sum_below(size: Int) -> Int { size * (size - 1) / 2 }

pub fn bare_loop(size: Int) -> Workload {
  Workload.of(size, [each_index([add(i)])], sum_below(size))
}

pub fn push_bytes(size: Int) -> Workload {
  Workload.of(size, [each_index([xs.push(int(3))]), add_elements()], 3 * size)
}

pub fn push_ints(size: Int) -> Workload {
  Workload.of(size, [each_index([xs.push(i)]), add_elements()], sum_below(size))
}

pub fn push_floats(size: Int) -> Workload {
  count = for_each("i", "x", xs, [when(x.is_less_than(float(1.0)), [add(one)])])
  Workload.of(size, [each_index([xs.push(float(0.5))]), count], size)
}

pub fn push_mixed(size: Int) -> Workload {
  body: List<Statement> = [
    each_index([xs.push(i)]),
    xs.set(zero, float(0.5)),
    xs.set(zero, zero),
    add_elements(),
  ]

  Workload.of(size, body, sum_below(size))
}

pub fn update_by_index(size: Int) -> Workload {
  body: List<Statement> = [
    each_index([xs.push(one)]),
    each_index([xs.set(i, xs.at(i).plus(one))]),
    each_index([add(xs.at(i))]),
  ]

  Workload.of(size, body, 2 * size)
}

pub fn stack(size: Int) -> Workload {
  Workload.of(size, [each_index([xs.push(i)]), each_index([add(xs.pop())])], sum_below(size))
}

// Only the last 100 elements are left at any time.
pub fn queue(size: Int) -> Workload {
  body: List<Statement> = [
    each_index([xs.push(i), when(i.is_at_least(int(100)), [xs.set(i.minus(int(100)), gap())])]),
    for_each("i", "x", xs, [add(one)]),
  ]

  Workload.of(size, body, min(size, 100))
}

pub fn write_downward(size: Int) -> Workload {
  Workload.of(size, [each_index([xs.set(n.minus(i), int(3))]), add_elements()], 3 * size)
}

// Gives each i another index in its own block, so a write keeps opening the array's only gaps, and
// later ones fill them. The step has to be odd, and the block a power of 2.
pub fn write_shuffled(size: Int, block: Int, step: Int) -> Workload {
  offset = i.remainder(int(block))
  index = i.minus(offset).plus(offset.plus(one).times(int(step)).remainder(int(block)))
  Workload.of(size, [each_index([xs.set(index, one)]), add_elements()], size)
}

// Its indexes go up to 2^52.
pub fn write_scattered(size: Int) -> Workload {
  index = i.times(int(2_654_435_761)).remainder(int(1 << 32)).times(int(1 << 20))
  Workload.of(size, [each_index([xs.set(index, i)]), add_elements()], sum_below(size))
}

pub fn scattered_queue(size: Int) -> Workload {
  body: List<Statement> = [
    each_index([xs.set(i.times(int(1000)), one)]),
    each_index([xs.set(i.times(int(1000)), gap())]),
    add_elements(),
  ]

  Workload.of(size, body, 0)
}

pub fn sum_in_backward_loop(size: Int) -> Workload {
  Workload.of(
    size,
    [each_index([xs.push(i)]), for_each_backward("i", "x", xs, [add(x)])],
    sum_below(size),
  )
}

pub fn remove_in_backward_loop(size: Int) -> Workload {
  remove = for_each_backward("i", "x", xs, [add(x), xs.remove(i, i.plus(one))])
  Workload.of(size, [each_index([xs.push(i)]), remove], sum_below(size))
}

pub fn drop_arrays(size: Int) -> Workload {
  Workload.of(size, [each_index([add(array_of([one, int(1000), i]).at(int(2)))])], sum_below(size))
}

pub fn drop_arrays_in_batches(size: Int) -> Workload {
  Workload.of(size, [each_index([assign("xs", array_of([i, i])), add(i)])], sum_below(size))
}

pub fn nest_arrays(size: Int) -> Workload {
  body: List<Statement> = [
    each_index([assign("xs", array_of([xs]))]),
    repeat_while(xs.length().equals(one), [assign("xs", xs.at(zero)), add(one)]),
  ]

  Workload.of(size, body, size)
}

pub fn calls(size: Int) -> Workload {
  Workload.of(size, [each_index([add(call("depth", [zero]))])], 0, [depth()])
}

pub fn recursion(size: Int) -> Workload {
  Workload.of(size, [add(call("depth", [n]))], size, [depth()])
}

// Calls itself n deep, and gives back n.
fn depth() -> Function {
  recurse = give_back(call("depth", [n.minus(one)]).plus(one))
  function("depth", ["n"], [when(n.equals(zero), [give_back(n)]), recurse])
}
