import random

test "indexes stay in order as blocks are split and dropped" (seed: u64) {
  set_time_limit(120s)
  var rng = random.new(seed), model = Set<Int>()
  for _ in 0..rng.below(3 * block_size) { model.add(rng.below(8 * block_size)) }
  var order = IndexOrder.of(model.keys())
  for _ in 0..3 {
    first = rng.below(5 * block_size)
    is_adding = rng.below(2) == 0
    for index in first..first + 5 * block_size / 2 {
      if is_adding and model.add(index) { order.add(index) }
      if not is_adding and model.swap_remove(index) { order.remove(index) }
    }

    var from = rng.below(8 * block_size)
    for index in model.keys().filter(each => each >= from).sorted() {
      expect order.first_from(from) == index
      from = index + 1
    }

    expect order.first_from(from) is none and order.last() == model.keys().max()

    var end = rng.below(8 * block_size)
    for index in reverse model.keys().filter(each => each < end).sorted() {
      expect order.last_before(end) == index
      end = index
    }

    expect order.last_before(end) is none
  }
}
