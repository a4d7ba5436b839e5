// A write costs about the same however long its array is.

import morph/script { Expr, Statement, for_range, gap, int }

import ../bench/operations
import ../bench/suite { Suite }
import ../bench/words { add_elements, each_index, far, i, n, one, xs }
import ../bench/workload { Workload, ensure_steady_cost }

pub fn offer_checks(edit suite: Suite) {
  offer(edit suite, "pairs", size => operations.write_shuffled(size, 2, 1))
  offer(edit suite, "blocks", size => operations.write_shuffled(size, 8, 5))
  offer(edit suite, "put_back", put_back_each)
  offer(edit suite, "put_back_far", put_back_first_far)
  offer(edit suite, "stack", operations.stack)
  offer(edit suite, "queue", operations.queue)
  offer(edit suite, "downward", operations.write_downward)
}

// A write that cost more in proportion would take 20 times as long here.
fn offer(edit suite: Suite, name: Str, workload: fn(Int) -> Workload) {
  suite.job("write_cost_is_steady/{name}", () => ensure_steady_cost((200_000, 4_000_000), workload))
}

// This needs about 1.2 GB.
pub fn offer_slow_checks(edit suite: Suite) {
  suite.job("write_cost_is_steady/scattered_queue", () => {
    ensure_steady_cost((1_000_000, 32_000_000), operations.scattered_queue, percent: 250)
  })
}

fn put_back(index: Expr) -> List<Statement> { [xs.set(index, gap()), xs.set(index, one)] }

// Each element that's taken out is the array's only gap.
pub fn put_back_each(size: Int) -> Workload {
  body = [each_index([xs.push(one)]), each_index(put_back(i)), add_elements()]
  Workload.of(size, body, size)
}

// Takes out the first of some far elements, when a long gap has opened behind it.
fn put_back_first_far(size: Int) -> Workload {
  body: List<Statement> = [
    each_index([xs.set(far.plus(i), one)]),
    for_range("i", one, n.divided_by(int(2)), [xs.set(far.plus(i), gap())]),
    each_index(put_back(far)),
    add_elements(),
  ]

  Workload.of(size, body, size - max(size / 2 - 1, 0))
}
