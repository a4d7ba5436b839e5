// A claim about a whole loop, on a function that takes the machine's own steps. Nothing calls it.

import ../arrays/heap { Heap }
import ../arrays/holey { Index }
import ../value { ArrayId, Value }
import ./walk { Walk }

pub data Store { array: ArrayId, index: Index, value: Value }

// Runs a loop whose nth pass makes the nth list of stores, and returns the indexes that it visited.
// The stores may go to any array, and so may convert this one, or make it sparse or dense.
pub fn visits_of(id: ArrayId, passes: [List<Store>], edit heap: Heap) -> List<Int> {
  // No element is visited twice, and none is missed unless a store removes it.
  claim every j in 0..result.size {
    every i in 0..j { result[i] < result[j] }
  }

  claim every at: Int {
    if (old heap).array_at(id).has(at) and is_never_removed(id, at, passes) { result.has(at) }
  }

  walk = Walk { index: 0, item: 1, cursor: 2 }
  var registers = [Value.int(0); 3], visited = List<Int>()
  while registers[2] is :int(from) and walk.step(id, from, edit registers, edit heap) {
    invariant registers[2] is :int(next)
      and next >= 0
      and (every index in visited { index < next })
      and every at: Int {
        if (old heap).array_at(id).has(at) and is_never_removed(id, at, passes) {
          heap.array_at(id).has(at) and (at >= next or visited.has(at))
        }
      }

    :int(index) = registers[0] else panic("the step set it")
    if visited.size < passes.size {
      for store in passes[visited.size] {
        invariant every at: Int {
          if (old heap).array_at(id).has(at) and is_never_removed(id, at, passes) {
            heap.array_at(id).has(at)
          }
        }

        heap.set(store.array, store.index, store.value)
      }
    }

    visited.push(index)
  }

  visited
}

spec fn is_never_removed(id: ArrayId, index: Int, passes: [List<Store>]) -> Bool {
  every stores in passes {
    every store in stores {
      not (store.array.slot == id.slot and store.index == index and store.value is :gap)
    }
  }
}
