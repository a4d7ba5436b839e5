import morph { CallFailed, Element, Layout, Machine, Value }
import random
import morph/script { function }

test "the host's arrays take the narrowest storage too" {
  var machine = Machine.new([])
  array = machine.new_array([:int(0), :gap, :int(255)])
  expect machine.layout(array) == Layout { storage: :bytes, cell_count: 3, outlier_count: 0 }
  machine.set(array, 1 << 40, :float(0.5))
  expect machine.layout(array).is_sparse() and machine.length(array) == (1 << 40) + 1
  expect machine.get(array, 0) == :int(0) and machine.get(array, 1) == :gap
  expect machine.elements(array) == [
    Element { index: 0, value: :int(0) },
    Element { index: 2, value: :int(255) },
    Element { index: 1 << 40, value: :float(0.5) },
  ]
}

test "overwriting its one float leaves an array mixed, though a slice of it is narrow" {
  var machine = Machine.new([])
  array = machine.new_array([:int(1), :float(0.5), :int(3), :int(4)])
  machine.set(array, 1, :int(2))
  expect machine.layout(array).storage == :mixed
  slice = machine.slice(array, 0, 4)
  expect machine.elements(slice).map(each => each.value) == [:int(1), :int(2), :int(3), :int(4)]
  expect machine.layout(slice).storage == :bytes
}

test "a bad index or array is refused, and changes nothing" {
  var machine = Machine.new([])
  array = machine.new_array()
  expect machine.set(array, -1, :int(1)) fails :bad_index(-1)
  expect machine.set(array, Int.max_value(), :int(1)) fails :bad_index(_)
  expect machine.get(array, -1) fails :bad_index(-1)
  expect machine.get(:int(0), 0) fails :wrong_type(:array, :int)
  expect machine.length(array) == 0
}

test "a freed array is refused everywhere, even once its slot is reused" {
  var machine = Machine.new([function("ignore", ["x"], [])])
  freed = machine.new_array([:int(1)])
  machine.release(freed)
  expect machine.release(freed) fails :not_kept
  machine.collect()
  other = machine.new_array([:int(2)])
  expect machine.get(freed, 0) fails :unknown_array
  expect machine.set(other, 0, freed) fails :unknown_array
  expect machine.new_array([freed]) fails :unknown_array
  expect machine.keep(freed) fails :unknown_array
  expect machine.slice(freed, 0, 1) fails :unknown_array
  expect machine.splice(freed, 0, 1, other) fails :unknown_array
  expect machine.splice(other, 0, 1, freed) fails :unknown_array
  expect machine.fill(freed, 0, 1, :gap) fails :unknown_array
  expect machine.fill(other, 0, 1, freed) fails :unknown_array
  expect machine.find(freed, 0, 1, :gap) fails :unknown_array
  expect machine.find(other, 0, 1, freed) fails :unknown_array
  expect machine.sort(freed, 0, 1) fails :unknown_array
  expect machine.release(freed) fails :unknown_array
  expect machine.call("ignore", [freed]) fails CallFailed { fault: :unknown_array, .. }
}

test "a text that this machine never saw is refused" {
  var machine = Machine.new([]), other = Machine.new([])
  expect machine.new_array([other.text("stray")]) fails :unknown_text
}

test "a nested array lasts while it's held or kept" {
  var machine = Machine.new([])
  inner = machine.new_array([:int(7)])
  outer = machine.new_array([inner])
  machine.release(inner)
  machine.collect()
  machine.keep(machine.get(outer, 0))
  machine.release(outer)
  machine.collect()
  expect machine.array_count() == 1 and machine.get(inner, 0) == :int(7)
}

test "released arrays are freed without being asked" {
  var machine = Machine.new([])
  for _ in 0..20_000 { machine.release(machine.new_array()) }
  expect machine.array_count() < 10_000
}

test "a collection that comes while an array is being created spares its items" {
  var machine = Machine.new([])
  first = machine.new_array()
  var chain = first
  for _ in 0..20_000 {
    machine.release(chain)
    chain = machine.new_array([chain])
  }

  expect machine.array_count() == 20_001 and machine.length(first) == 0
}

// The plain version of an array that only holds others, by their positions in a list of these.
data Node { array: Value, times_kept: Int = 1, children: Map<Int, Int> = Map() }

fn reachable(nodes: [Node]) -> List<Int> {
  var found = List.filled_by(nodes.size, n => n).filter(n => nodes[n].times_kept > 0), done = 0
  while done < found.size {
    for _, child in nodes[found[done]].children { found.push_unique(child) }
    done += 1
  }

  found
}

// The claims on these calls only cover those that return, so this also looks for panics.
test "whatever the host does, a collection leaves just the arrays that it can reach" (seed: u64) {
  var rng = random.new(seed), machine = Machine.new([])
  var nodes: List<Node> = [Node { array: machine.new_array() }]
  for _ in 0..100 {
    live = reachable(nodes)
    one = rng.choice(live) else 0
    other = rng.choice(live) else 0
    index = rng.choice([0, 1, rng.below(60), 1000 + rng.below(9), rng.below(9) << 30]) else 0
    match rng.below(8) {
      0 => nodes.push(Node {
        array: machine.new_array([nodes[one].array]),
        children: Map.of_pairs([(0, one)]),
      })
      1 => nodes.push(Node { array: machine.new_array() })
      2 | 3 if one > 0 and nodes[one].times_kept > 0 => {
        machine.release(nodes[one].array)
        nodes[one].times_kept -= 1
      }
      4 => {
        machine.set(nodes[one].array, index, :gap)
        _ = nodes[one].children.swap_remove(index)
      }
      5 => {
        machine.collect()
        expect machine.array_count() == live.size
        for n, node in nodes {
          if not live.has(n) { expect machine.length(node.array) fails :unknown_array }
        }
      }
      6 if rng.below(4) == 0 => {
        machine.keep(nodes[one].array)
        nodes[one].times_kept += 1
      }
      else => {
        machine.set(nodes[one].array, index, nodes[other].array)
        nodes[one].children[index] = other
      }
    }

    for at, child in nodes[one].children {
      expect machine.get(nodes[one].array, at) == nodes[child].array
    }
  }
}
