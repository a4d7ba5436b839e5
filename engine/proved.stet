// Claims about whole loops, on functions that take the machine's own steps. Nothing calls them.

import ../arrays/array { Array }
import ../arrays/heap { Heap }
import ../arrays/holey { Index }
import ../arrays/next { is_next }
import ../arrays/outliers { Element }
import ../value { ArrayId, Value }
import ./walk { Walk }

pub data Store { array: ArrayId, index: Index, value: Value }

// Runs a loop whose nth pass makes the nth list of stores, and returns the indexes that it visited.
// The stores may go to any array, and so may convert this one, or make it sparse or dense.
pub fn visits_of(id: ArrayId, passes: [List<Store>], edit heap: Heap) -> List<Int> {
  // No element is visited twice, and none is missed unless a store removes it.
  claim every j in 0..result.size {
    every i in 0..j { result[i] < result[j] }
  }

  claim every at: Int {
    if (old heap).array_at(id).has(at) and is_never_removed(id, at, passes) { result.has(at) }
  }

  walk = Walk { index: 0, item: 1, cursor: 2 }
  var registers = [Value.int(0); 3], visited = List<Int>()
  while registers[2] is :int(from) and walk.step(id, from, edit registers, edit heap) {
    invariant registers[2] is :int(next)
      and next >= 0
      and (every index in visited { index < next })
      and every at: Int {
        if (old heap).array_at(id).has(at) and is_never_removed(id, at, passes) {
          heap.array_at(id).has(at) and (at >= next or visited.has(at))
        }
      }

    :int(index) = registers[0] else panic("the step set it")
    if visited.size < passes.size {
      for store in passes[visited.size] {
        invariant every at: Int {
          if (old heap).array_at(id).has(at) and is_never_removed(id, at, passes) {
            heap.array_at(id).has(at)
          }
        }

        heap.set(store.array, store.index, store.value)
      }
    }

    visited.push(index)
  }

  visited
}

// The same for a backward loop.
pub fn backward_visits_of(id: ArrayId, passes: [List<Store>], edit heap: Heap) -> List<Int> {
  claim every j in 0..result.size {
    every i in 0..j { result[i] > result[j] }
  }

  claim every at: Int {
    if (old heap).array_at(id).has(at) and is_never_removed(id, at, passes) { result.has(at) }
  }

  walk = Walk { index: 0, item: 1, cursor: 2 }
  var registers = [Value.int(Int.max_value()); 3], visited = List<Int>()
  while registers[2] is :int(end) and walk.step_back(id, end, edit registers, edit heap) {
    invariant registers[2] is :int(next)
      and next >= 0
      and (every index in visited { index >= next })
      and every at: Int {
        if (old heap).array_at(id).has(at) and is_never_removed(id, at, passes) {
          heap.array_at(id).has(at) and (at < next or visited.has(at))
        }
      }

    :int(index) = registers[0] else panic("the step set it")
    if visited.size < passes.size {
      for store in passes[visited.size] {
        invariant every at: Int {
          if (old heap).array_at(id).has(at) and is_never_removed(id, at, passes) {
            heap.array_at(id).has(at)
          }
        }

        heap.set(store.array, store.index, store.value)
      }
    }

    visited.push(index)
  }

  visited
}

// Runs a forward loop and then a backward one, which change nothing, and returns what each saw.
pub fn seen_both_ways(id: ArrayId, edit heap: Heap) -> (List<Element>, List<Element>) {
  spec array = (old heap).array_at(id)

  // They see the same indexes and values, in opposite orders.
  claim result.1.size == result.0.size
  claim every k in 0..result.1.size { identical(result.1[k], result.0[result.0.size - 1 - k]) }

  walk = Walk { index: 0, item: 1, cursor: 2 }
  var registers = [Value.int(0); 3], forward = List<Element>(), backward = List<Element>()
  while registers[2] is :int(from) and walk.step(id, from, edit registers, edit heap) {
    invariant heap.array_at(id).is_same_as(array) and are_first_elements(array, forward)
    invariant registers[2] is :int(next) and next == end_of(forward, forward.size)

    :int(index) = registers[0] else panic("the step set it")
    forward.push(Element { index, value: registers[1] })
  }

  registers[2] = :int(Int.max_value())
  while registers[2] is :int(end) and walk.step_back(id, end, edit registers, edit heap) {
    spec left = forward.size - backward.size

    invariant heap.array_at(id).is_same_as(array) and left >= 0
    invariant registers[2] is :int(next)
      and next == (if backward.size == 0 { Int.max_value() } else { forward[left].index })

    // So far, it has retraced the forward loop's last passes.
    invariant every k in 0..backward.size { identical(backward[k], forward[forward.size - 1 - k]) }

    :int(index) = registers[0] else panic("the step set it")
    backward.push(Element { index, value: registers[1] })
  }

  (forward, backward)
}

// Whether these are an array's first elements, in order, with none left out.
spec fn are_first_elements(array: Array, elements: [Element]) -> Bool {
  every k, element in elements {
    is_next(at => array.has(at), end_of(elements, k), element.index)
      and identical(element.value, array.value_at(element.index))
  }
}

// The index just after the first `count` of some elements.
spec fn end_of(elements: [Element], count: Int) -> Int {
  if 0 < count <= elements.size { elements[count - 1].index + 1 } else { 0 }
}

spec fn is_never_removed(id: ArrayId, index: Int, passes: [List<Store>]) -> Bool {
  every stores in passes {
    every store in stores {
      not (store.array.slot == id.slot and store.index == index and store.value is :gap)
    }
  }
}
