import random

test "indexes stay in order as blocks are split and dropped" (seed: u64) {
  var rng = random.new(seed), model = Set<Int>()
  for _ in 0..rng.below(400) { model.add(rng.below(1000)) }
  var order = IndexOrder.of(model.keys())
  for _ in 0..3 {
    first = rng.below(700)
    is_adding = rng.below(2) == 0
    for index in first..first + 300 {
      if is_adding and model.add(index) { order.add(index) }
      if not is_adding and model.swap_remove(index) { order.remove(index) }
    }

    var from = rng.below(1000)
    for index in model.keys().filter(each => each >= from).sorted() {
      expect order.first_from(from) == index
      from = index + 1
    }

    expect order.first_from(from) is none and order.last() == model.keys().max()
  }
}
